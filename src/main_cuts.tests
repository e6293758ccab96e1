// Reports on histories in which the fault also became less common.
import server/scenarios
import ./command { header, report_for, rows_with, with_tool }

test "a fall doesn't hide a later rise" with scenarios {
  with_tool(() => {
    expect report_for(header + rows_with([100, 100, 2, 2, 40, 40])) == """
      Suspect: 1.5 (99.9% chance)
      Next trial: drive 1.4 and 1.5 for 23 hours each on floor epoxy with payload full, to confirm
      Cut before 1.3, where the fault became less common
      Set aside: 1.1 to 1.2 (200 h, 200 faults)

      Build  Hours  Faults  Score  Chance
      1.3      100       2      -       -
      1.4      100       2    6.7   <0.1%
      1.5      100      40   17.4   99.9%  suspect
      1.6      100      40    3.5   <0.1%

      The split just before 1.5 scores highest:
                      Before          After           Used
      Floor  Payload   hours  faults  hours  faults  hours  faults
      epoxy  full        200       4    200      80    400      84
      Total              200       4    200      80    400      84

      """
  })
}

test "a cut goes after a build that wasn't driven" with scenarios {
  with_tool(() => {
    rows = """
      1.1,epoxy,full,100,100
      1.2,epoxy,full,100,100
      1.3,,,0,0
      1.4,epoxy,full,100,2
      1.5,epoxy,full,100,2
      1.6,,,0,0
      1.7,epoxy,full,100,15
      1.8,epoxy,full,100,15
      """
    expect report_for(header + rows) == """
      Suspects: 1.6 to 1.7 (2 builds, 99.8% chance)
      Next trial: drive 1.6 for 45 hours on floor epoxy with payload full, to narrow the span
      Cut before 1.4, where the fault became less common
      Set aside: 1.1 to 1.3 (200 h, 200 faults)

      Build  Hours  Faults  Score  Chance
      1.4      100       2      -       -
      1.5      100       2    1.4   <0.1%
      1.6        0       -    4.2   49.9%  suspect, not driven
      1.7      100      15    4.2   49.9%  suspect
      1.8      100      15    0.7   <0.1%

      The split just before 1.7 scores highest:
                      Before          After           Used
      Floor  Payload   hours  faults  hours  faults  hours  faults
      epoxy  full        200       4    200      30    400      34
      Total              200       4    200      30    400      34

      """
  })
}

test "with no suspects, the builds since the fall are reported" with scenarios {
  with_tool(() => {
    expect report_for(header + rows_with([100, 100, 5, 6, 4])) == """
      No suspects yet: the chance of a rise is 24.2%, and it takes 95% to name any.
      Next trial: drive 1.3 and 1.5 for 300 hours each on floor epoxy with payload full, to look for a rise
      Cut before 1.3, where the fault became less common
      Set aside: 1.1 to 1.2 (200 h, 200 faults)

      Build  Hours  Faults  Score  Chance
      1.3      100       5      -       -
      1.4      100       6   -0.4   14.1%
      1.5      100       4   -0.6   10.0%

      The split just before 1.4 scores highest:
                      Before          After           Used
      Floor  Payload   hours  faults  hours  faults  hours  faults
      epoxy  full        100       5    200      10    300      15
      Total              100       5    200      10    300      15

      """
  })
}

test "after a fall, a new build is tried against the mended one" with scenarios {
  with_tool(() => {
    rows = """
      1.1,epoxy,full,100,40
      1.2,epoxy,full,100,40
      1.3,epoxy,full,100,2
      1.4,,,0,0
      """
    expect report_for(header + rows) == """
      No suspects yet: the chance of a rise is 50.0%, and it takes 95% to name any.
      Next trial: drive 1.3 and 1.4 for 100 hours each on floor epoxy with payload full, to look for a rise
      Cut before 1.3, where the fault became less common
      Set aside: 1.1 to 1.2 (200 h, 80 faults)

      Build  Hours  Faults  Score  Chance
      1.3      100       2      -       -  no evidence
      1.4        0       -      -   50.0%  not driven

      No split can be scored: no floor and payload has both a fault and two builds driven.

      """
  })
}

test "the newest stretch with suspects is reported" with scenarios {
  with_tool(() => {
    expect report_for(header + rows_with([400, 600, 600, 40, 80, 1])) == """
      Suspect: 1.5 (99.3% chance)
      Next trial: drive 1.4 and 1.5 for 79 hours each on floor epoxy with payload full, to confirm
      Cut before 1.4 and 1.6, where the fault became less common
      Set aside: 1.1 to 1.3 (300 h, 1,600 faults), which has suspects too
      Set aside: 1.6 (100 h, 1 fault)

      Build  Hours  Faults  Score  Chance
      1.4      100      40      -       -
      1.5      100      80    2.2   99.3%  suspect

      The split just before 1.5 scores highest:
                      Before          After           Used
      Floor  Payload   hours  faults  hours  faults  hours  faults
      epoxy  full        100      40    100      80    200     120
      Total              100      40    100      80    200     120

      """
  })
}

test "every cut is listed, and every other stretch" with scenarios {
  with_tool(() => {
    rows = rows_with([8000, 2000, 500, 500, 0]) + "1.1,steel,full,1000.25,7\n"
    expect report_for(header + rows).lines()[2..7] == [
      "Cut before 1.2, 1.3 and 1.5, where the fault became less common",
      "Set aside: 1.1 (1100.25 h, 8,007 faults)",
      "Set aside: 1.2 (100 h, 2,000 faults)",
      "Set aside: 1.5 (100 h, 0 faults)",
      "",
    ]
  })
}

test "if each stretch is one build, the whole file is reported" with scenarios {
  with_tool(() => {
    expect report_for(header + rows_with([100, 2])) == """
      No suspects yet: the chance of a rise is <0.1%, and it takes 95% to name any.
      Next trial: drive 1.1 and 1.2 for 62 hours each on floor epoxy with payload full, to look for a rise

      Build  Hours  Faults  Score  Chance
      1.1      100     100      -       -
      1.2      100       2   -3.0   <0.1%

      The split just before 1.2 scores highest:
                      Before          After           Used
      Floor  Payload   hours  faults  hours  faults  hours  faults
      epoxy  full        100     100    100       2    200     102
      Total              100     100    100       2    200     102

      """
  })
}

test "a move to an easier floor isn't a fall" with scenarios {
  with_tool(() => {
    rows = """
      1.1,steel,full,100,100
      1.2,steel,full,100,100
      1.3,epoxy,full,100,2
      1.4,epoxy,full,100,3
      """
    expect report_for(header + rows) == """
      No suspects yet: the chance of a rise is 41.1%, and it takes 95% to name any.
      Next trial: drive 1.1 and 1.4 for 32 hours each on floor steel with payload full, to look for a rise

      Build  Hours  Faults  Score  Chance
      1.1      100     100      -       -
      1.2      100     100   -0.5    6.9%
      1.3      100       2      -   19.6%
      1.4      100       3   -0.1   14.6%

      The split just before 1.4 scores highest:
                      Before          After           Used
      Floor  Payload   hours  faults  hours  faults  hours  faults
      epoxy  full        100       2    100       3    200       5
      Total              100       2    100       3    200       5
      Left out: floor steel with payload full, driven only before the split (200 h, 200 faults)

      """
  })
}

test "a file that names suspects isn't cut at a later fall" with scenarios {
  with_tool(() => {
    expect report_for(header + rows_with([2, 2, 40, 40, 2, 2])) == """
      Suspect: 1.3 (99.9% chance)
      Next trial: drive 1.2 and 1.3 for 54 hours each on floor epoxy with payload full, to confirm

      Build  Hours  Faults  Score  Chance
      1.1      100       2      -       -
      1.2      100       2    3.6   <0.1%
      1.3      100      40    8.9   99.9%  suspect
      1.4      100      40   -0.7   <0.1%
      1.5      100       2   -2.0   <0.1%
      1.6      100       2   -1.4   <0.1%

      The split just before 1.3 scores highest:
                      Before          After           Used
      Floor  Payload   hours  faults  hours  faults  hours  faults
      epoxy  full        200       4    400      84    600      88
      Total              200       4    400      84    600      88

      """
  })
}

// One good build, with five bad ones on each side.
fn dip_from(level: Int) -> List<Int> { List.filled(5, level) + [10] + List.filled(5, level) }

// These fall just short of 95%, so they're missed, as README.md says that a short dip can be.
const faint_dips: List<List<Int>> = [200, 201, 202, 203, 204].map(dip_from)

test "a dip that's short of 95% both as a fall and as a rise isn't cut" with scenarios {
  fault_counts = each(faint_dips)
  with_tool(() => {
    output = report_for(header + rows_with(fault_counts))
    expect output.starts_with("No suspects yet: the chance of a rise is 94.")
    expect not output.contains("Cut before")
  })
}

type Length = Int where 1 <= it <= 5
type Level = Int where 200 <= it <= 5000

test "a fault that was mended is found in the build where it came back" (
  before: (Length, Level),
  mended_for: Length,
  after: (Length, Level),
) with scenarios {
  until_back: List<Int> = List.filled(before.0, Int(before.1)) + List.filled(mended_for, 10)
  fault_counts = until_back + List.filled(after.0, Int(after.1))
  if faint_dips.has(fault_counts) { return }

  with_tool(() => {
    verdict = report_for(header + rows_with(fault_counts)).lines()[0]
    expect verdict.words().get(1) == "1.{until_back.size + 1}"
  })
}

test "once a fault is mended, the next trial drives no build that had it" with scenarios {
  (bad, good, not_driven) = (each(1..=3), each(1..=3), each(0..=2))
  if good + not_driven < 2 { return }

  newest = bad + good + not_driven
  var rows = rows_with(List.filled(bad, 40) + List.filled(good, each(0, 2)))
  for at in bad + good..newest { rows.add("1.{at + 1},,,0,0\n") }
  with_tool(() => {
    expect report_for(header + rows)
      .lines()[1]
      .starts_with("Next trial: drive 1.{bad + 1} and 1.{newest} ")
  })
}
