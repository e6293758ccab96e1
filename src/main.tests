// These tests run the real main on a simulated machine.
import random
import server/scenarios { CommandResult, run_command, write_file }
import ./command { header, refused, report_for, robot_header, rows_with, with_tool }
import ./findings { Finding }
import ./plain_robots
import ./plain_stretches { PlainStretch }
import ./samples { Sample, build_count, names, runs_of }
import ./series { Run }
import ./spans { Span }
import ./tally { Hours }
import ./trials { Condition }

const example: [u8] = embed "../examples/trials.csv"
const example_report: [u8] = embed "../examples/report.txt"

test "the example's report is the same from a file, from standard input and in any order"
    with scenarios {
  with_tool(() => {
    expected = CommandResult { stdout: example_report.utf8_lossy() }
    write_file("trials.csv", example)
    expect run_command("trials.csv") == expected

    text = example.utf8_lossy()
    expect run_command("", input: text) == expected
    expect run_command("", input: header + text.lines()[1..].reversed().join("\n")) == expected
  })
}

test "builds on different floors aren't compared" with scenarios {
  with_tool(() => {
    expect report_for("{header}1,epoxy,full,100,1\n2,steel,full,100,90\n") == """
      No suspects yet: the chance of a rise is 50.0%, and it takes 95% to name any.
      Next trial: drive 1 and 2 for 36 hours each on floor steel with payload full, to look for a rise

      Build  Hours  Faults  Score  Chance
      1        100       1      -       -  no evidence
      2        100      90      -   50.0%  no evidence

      No split can be scored: no floor and payload has both a fault and two builds driven.

      """
  })
}

test "a trial can be of three builds" with scenarios {
  with_tool(() => {
    input = "{header}1,,,0,0\n2,epoxy,full,100000,5000\n3,epoxy,full,8,4\n"
    expect report_for(input).lines()[1]
      == "Next trial: drive 1, 2 and 3 for 12 hours each on floor epoxy with payload full, to narrow the span"
  })
}

test "the largest counts are reported exactly" with scenarios {
  with_tool(() => {
    input = "{header}1,a,b,9223372036854.775806,1\n2,a,b,0.000001,9223372036854775806\n"
    lines = report_for(input).lines().map(line => line.words().list().join(" "))
    expect lines[0] == "Suspect: 2 (99.9% chance)"
    expect lines.has(
      "Total 9223372036854.775806 1 0.000001 9223372036854775806 9223372036854.775807 9223372036854775807"
    )
  })
}

test "input that can't be used prints no report" with scenarios {
  with_tool(() => {
    expect run_command("x") == refused(2, "\"x\": no such file or folder")
    expect run_command("", input: "{header}1.0,epoxy,full,0,1\n")
      == refused(1, "line 2: there are faults but no driving time")
    expect run_command("", input: "{header}1.0,epoxy,full,5,1\n1.0,steel,full,5,1\n")
      == refused(1, "there have to be at least two builds to compare")
    expect run_command("", input: "{header}1.0,,,0,0\n1.1,,,0,0\n")
      == refused(1, "no build has any driving time")

    write_file("latin1.csv", concat([
      header,
      "1,béton,full,1,0\r\n\n2,b",
      [0xe9],
      "ton,full,1,0\n",
    ]))
    expect run_command("latin1.csv") == refused(1, "line 4: the text isn't UTF-8")
  })
}

test "ditto marks that would swallow a row are refused" with scenarios {
  reason = "a quote isn't closed on its line, and a lone quote may be a ditto mark"
  with_tool(() => {
    at_the_end = "build,floor,payload,hours,faults,note\n"
      + "1.1,epoxy,full,100,2,dry\n"
      + "1.2,epoxy,full,100,2,\"\n"
      + "1.3,epoxy,full,100,40,\"\n"
      + "1.4,epoxy,full,100,40,wet\n"
    expect run_command("", input: at_the_end) == refused(1, "line 3: {reason}")

    in_the_middle = "build,floor,payload,note,hours,faults\r\n"
      + "1.1,epoxy,full,dry,100,2\r\n"
      + "1.1,epoxy,full,dry,50,1\r\n"
      + "1.2,epoxy,full,\",100,2\r\n"
      + "1.3,epoxy,full,\",100,40\r\n"
      + "1.4,epoxy,full,wet,100,40\r\n"
    expect run_command("", input: in_the_middle) == refused(1, "line 4: {reason}")
  })
}

test "a note can have several lines, be a quoted quote, or begin with a comma" with scenarios {
  with_tool(() => {
    input = "build,floor,payload,hours,faults,note\n"
      + "1.1,epoxy,full,100,2,\"dry,\nthen wet\"\n"
      + "1.2,epoxy,full,100,2,\"\"\"\"\n"
      + "1.3,epoxy,full,100,40,\"\"\"\"\n"
      + "1.4,epoxy,full,100,40,\", as before\"\n"
    stdout = """
      Suspect: 1.3 (99.9% chance)
      Next trial: drive 1.2 and 1.3 for 23 hours each on floor epoxy with payload full, to confirm

      Build  Hours  Faults  Score  Chance
      1.1      100       2      -       -
      1.2      100       2    6.7   <0.1%
      1.3      100      40   17.4   99.9%  suspect
      1.4      100      40    3.5   <0.1%

      The split just before 1.3 scores highest:
                      Before          After           Used
      Floor  Payload   hours  faults  hours  faults  hours  faults
      epoxy  full        200       4    200      80    400      84
      Total              200       4    200      80    400      84

      """
    expect report_for(input) == stdout
  })
}

test "--trial-suffix adds a word" with scenarios {
  with_tool(() => {
    rows = "1.0,epoxy,full,100,50\n1.0-field2,epoxy,full,100,1\n"
    expect report_for(header + rows).starts_with("No suspects yet")
    expect report_for(header + rows, "--trial-suffix field").lines()[0]
      == "Suspect: 1.0 (99.9% chance)"
    expect run_command("--trial-suffix field2").exit_code == 2
  })
}

test "a prerelease is blamed, and not the release that follows it" with scenarios {
  with_tool(() => {
    rows = """
      2.4,epoxy,full,100,40
      2.4-prerelease,epoxy,full,100,41
      2.3,epoxy,full,100,2
      2.3-Testing2,epoxy,full,100,3
      """
    expect report_for(header + rows) == """
      Suspect: 2.4-prerelease (99.9% chance)
      Next trial: drive 2.3 and 2.4-prerelease for 24 hours each on floor epoxy with payload full, to confirm

      Build           Hours  Faults  Score  Chance
      2.3-Testing2      100       3      -       -
      2.3               100       2    5.8   <0.1%
      2.4-prerelease    100      41   16.7   99.9%  suspect
      2.4               100      40    3.2   <0.1%

      The split just before 2.4-prerelease scores highest:
                      Before          After           Used
      Floor  Payload   hours  faults  hours  faults  hours  faults
      epoxy  full        200       5    200      81    400      86
      Total              200       5    200      81    400      86

      """
  })
}

test "the first beta is blamed, and not the second" with scenarios {
  with_tool(() => {
    rows = """
      2.4-arm,epoxy,full,100,40
      2.4-beta2-arm,epoxy,full,100,40
      2.4-beta.3-arm,epoxy,full,100,40
      2.4-beta-arm,epoxy,full,100,40
      2.3-arm,epoxy,full,100,2
      """
    expect report_for(header + rows) == """
      Suspect: 2.4-beta-arm (99.9% chance)
      Next trial: drive 2.3-arm and 2.4-beta-arm for 23 hours each on floor epoxy with payload full, to confirm

      Build           Hours  Faults  Score  Chance
      2.3-arm           100       2      -       -
      2.4-beta-arm      100      40   11.5   99.9%  suspect
      2.4-beta2-arm     100      40    2.3   <0.1%
      2.4-beta.3-arm    100      40    0.6   <0.1%
      2.4-arm           100      40   -0.1   <0.1%

      The split just before 2.4-beta-arm scores highest:
                      Before          After           Used
      Floor  Payload   hours  faults  hours  faults  hours  faults
      epoxy  full        100       2    400     160    500     162
      Total              100       2    400     160    500     162

      """
  })
}

test "a fall doesn't hide a later rise" with scenarios {
  with_tool(() => {
    expect report_for(header + rows_with([100, 100, 2, 2, 40, 40])) == """
      Suspect: 1.5 (99.9% chance)
      Next trial: drive 1.4 and 1.5 for 23 hours each on floor epoxy with payload full, to confirm
      Cut before 1.3, where the fault became less common
      Set aside: 1.1 to 1.2 (200 h, 200 faults)

      Build  Hours  Faults  Score  Chance
      1.3      100       2      -       -
      1.4      100       2    6.7   <0.1%
      1.5      100      40   17.4   99.9%  suspect
      1.6      100      40    3.5   <0.1%

      The split just before 1.5 scores highest:
                      Before          After           Used
      Floor  Payload   hours  faults  hours  faults  hours  faults
      epoxy  full        200       4    200      80    400      84
      Total              200       4    200      80    400      84

      """
  })
}

test "a cut goes after a build that wasn't driven" with scenarios {
  with_tool(() => {
    rows = """
      1.1,epoxy,full,100,100
      1.2,epoxy,full,100,100
      1.3,,,0,0
      1.4,epoxy,full,100,2
      1.5,epoxy,full,100,2
      1.6,,,0,0
      1.7,epoxy,full,100,15
      1.8,epoxy,full,100,15
      """
    expect report_for(header + rows) == """
      Suspects: 1.6 to 1.7 (2 builds, 99.8% chance)
      Next trial: drive 1.6 for 45 hours on floor epoxy with payload full, to narrow the span
      Cut before 1.4, where the fault became less common
      Set aside: 1.1 to 1.3 (200 h, 200 faults)

      Build  Hours  Faults  Score  Chance
      1.4      100       2      -       -
      1.5      100       2    1.4   <0.1%
      1.6        0       -    4.2   49.9%  suspect, not driven
      1.7      100      15    4.2   49.9%  suspect
      1.8      100      15    0.7   <0.1%

      The split just before 1.7 scores highest:
                      Before          After           Used
      Floor  Payload   hours  faults  hours  faults  hours  faults
      epoxy  full        200       4    200      30    400      34
      Total              200       4    200      30    400      34

      """
  })
}

test "with no suspects, the builds since the fall are reported" with scenarios {
  with_tool(() => {
    expect report_for(header + rows_with([100, 100, 5, 6, 4])) == """
      No suspects yet: the chance of a rise is 24.2%, and it takes 95% to name any.
      Next trial: drive 1.3 and 1.5 for 300 hours each on floor epoxy with payload full, to look for a rise
      Cut before 1.3, where the fault became less common
      Set aside: 1.1 to 1.2 (200 h, 200 faults)

      Build  Hours  Faults  Score  Chance
      1.3      100       5      -       -
      1.4      100       6   -0.4   14.1%
      1.5      100       4   -0.6   10.0%

      The split just before 1.4 scores highest:
                      Before          After           Used
      Floor  Payload   hours  faults  hours  faults  hours  faults
      epoxy  full        100       5    200      10    300      15
      Total              100       5    200      10    300      15

      """
  })
}

test "after a fall, a new build is tried against the mended one" with scenarios {
  with_tool(() => {
    rows = """
      1.1,epoxy,full,100,40
      1.2,epoxy,full,100,40
      1.3,epoxy,full,100,2
      1.4,,,0,0
      """
    expect report_for(header + rows) == """
      No suspects yet: the chance of a rise is 50.0%, and it takes 95% to name any.
      Next trial: drive 1.3 and 1.4 for 100 hours each on floor epoxy with payload full, to look for a rise
      Cut before 1.3, where the fault became less common
      Set aside: 1.1 to 1.2 (200 h, 80 faults)

      Build  Hours  Faults  Score  Chance
      1.3      100       2      -       -  no evidence
      1.4        0       -      -   50.0%  not driven

      No split can be scored: no floor and payload has both a fault and two builds driven.

      """
  })
}

test "the newest stretch with suspects is reported" with scenarios {
  with_tool(() => {
    expect report_for(header + rows_with([400, 600, 600, 40, 80, 1])) == """
      Suspect: 1.5 (99.3% chance)
      Next trial: drive 1.4 and 1.5 for 79 hours each on floor epoxy with payload full, to confirm
      Cut before 1.4 and 1.6, where the fault became less common
      Set aside: 1.1 to 1.3 (300 h, 1,600 faults), which has suspects too
      Set aside: 1.6 (100 h, 1 fault)

      Build  Hours  Faults  Score  Chance
      1.4      100      40      -       -
      1.5      100      80    2.2   99.3%  suspect

      The split just before 1.5 scores highest:
                      Before          After           Used
      Floor  Payload   hours  faults  hours  faults  hours  faults
      epoxy  full        100      40    100      80    200     120
      Total              100      40    100      80    200     120

      """
  })
}

test "every cut is listed, and every other stretch" with scenarios {
  with_tool(() => {
    rows = rows_with([8000, 2000, 500, 500, 0]) + "1.1,steel,full,1000.25,7\n"
    expect report_for(header + rows).lines()[2..7] == [
      "Cut before 1.2, 1.3 and 1.5, where the fault became less common",
      "Set aside: 1.1 (1100.25 h, 8,007 faults)",
      "Set aside: 1.2 (100 h, 2,000 faults)",
      "Set aside: 1.5 (100 h, 0 faults)",
      "",
    ]
  })
}

test "if each stretch is one build, the whole file is reported" with scenarios {
  with_tool(() => {
    expect report_for(header + rows_with([100, 2])) == """
      No suspects yet: the chance of a rise is <0.1%, and it takes 95% to name any.
      Next trial: drive 1.1 and 1.2 for 62 hours each on floor epoxy with payload full, to look for a rise

      Build  Hours  Faults  Score  Chance
      1.1      100     100      -       -
      1.2      100       2   -3.0   <0.1%

      The split just before 1.2 scores highest:
                      Before          After           Used
      Floor  Payload   hours  faults  hours  faults  hours  faults
      epoxy  full        100     100    100       2    200     102
      Total              100     100    100       2    200     102

      """
  })
}

test "a move to an easier floor isn't a fall" with scenarios {
  with_tool(() => {
    rows = """
      1.1,steel,full,100,100
      1.2,steel,full,100,100
      1.3,epoxy,full,100,2
      1.4,epoxy,full,100,3
      """
    expect report_for(header + rows) == """
      No suspects yet: the chance of a rise is 41.1%, and it takes 95% to name any.
      Next trial: drive 1.1 and 1.4 for 32 hours each on floor steel with payload full, to look for a rise

      Build  Hours  Faults  Score  Chance
      1.1      100     100      -       -
      1.2      100     100   -0.5    6.9%
      1.3      100       2      -   19.6%
      1.4      100       3   -0.1   14.6%

      The split just before 1.4 scores highest:
                      Before          After           Used
      Floor  Payload   hours  faults  hours  faults  hours  faults
      epoxy  full        100       2    100       3    200       5
      Total              100       2    100       3    200       5
      Left out: floor steel with payload full, driven only before the split (200 h, 200 faults)

      """
  })
}

test "a file that names suspects isn't cut at a later fall" with scenarios {
  with_tool(() => {
    expect report_for(header + rows_with([2, 2, 40, 40, 2, 2])) == """
      Suspect: 1.3 (99.9% chance)
      Next trial: drive 1.2 and 1.3 for 54 hours each on floor epoxy with payload full, to confirm

      Build  Hours  Faults  Score  Chance
      1.1      100       2      -       -
      1.2      100       2    3.6   <0.1%
      1.3      100      40    8.9   99.9%  suspect
      1.4      100      40   -0.7   <0.1%
      1.5      100       2   -2.0   <0.1%
      1.6      100       2   -1.4   <0.1%

      The split just before 1.3 scores highest:
                      Before          After           Used
      Floor  Payload   hours  faults  hours  faults  hours  faults
      epoxy  full        200       4    400      84    600      88
      Total              200       4    400      84    600      88

      """
  })
}

type Length = Int where 1 <= it <= 5
type Level = Int where 200 <= it <= 5000

test "a fault that was mended is found in the build where it came back" (
  before: (Length, Level),
  mended_for: Length,
  after: (Length, Level),
) with scenarios {
  // The rule doesn't see these faintest dips, which the next test has.
  if mended_for == 1 and before == after and before.0 == 5 and before.1 <= 204 { return }

  until_back: List<Int> = List.filled(before.0, Int(before.1)) + List.filled(mended_for, 10)
  with_tool(() => {
    rows = rows_with(until_back + List.filled(after.0, Int(after.1)))
    verdict = report_for(header + rows).lines()[0]
    expect verdict.words().get(1) == "1.{until_back.size + 1}"
  })
}

test "once a fault is mended, the next trial drives no build that had it" with scenarios {
  (bad, good, not_driven) = (each(1..=3), each(1..=3), each(0..=2))
  if good + not_driven < 2 { return }

  newest = bad + good + not_driven
  var rows = rows_with(List.filled(bad, 40) + List.filled(good, each(0, 2)))
  for at in bad + good..newest { rows.add("1.{at + 1},,,0,0\n") }
  with_tool(() => {
    expect report_for(header + rows)
      .lines()[1]
      .starts_with("Next trial: drive 1.{bad + 1} and 1.{newest} ")
  })
}

test "a dip that's short of 95% both as a fall and as a rise isn't cut" with scenarios {
  steady = List.filled(5, each(200..205))
  with_tool(() => {
    output = report_for(header + rows_with(steady + [10] + steady))
    expect output.starts_with("No suspects yet: the chance of a rise is 94.")
    expect not output.contains("Cut before")
  })
}

test "a bad robot gets a build blamed, unless the column of robots is named" with scenarios {
  with_tool(() => {
    rows = """
      1.1,epoxy,full,100,3,R1
      1.1,epoxy,full,100,2,R2
      1.2,epoxy,full,100,2,R1
      1.2,epoxy,full,100,3,R2
      1.3,epoxy,full,100,3,R1
      1.3,epoxy,full,100,2,R2
      1.3,epoxy,full,100,40,R7
      1.3,steel,full,20.5,6,R7
      """
    expect report_for(robot_header + rows, "--robot-column robot") == """
      No suspects yet: the chance of a rise is 26.7%, and it takes 95% to name any.
      Next trial: drive 1.1 and 1.3 for 600 hours each on floor epoxy with payload full, to look for a rise, without robot R7
      Bad robot: R7 (120.5 h, 46 faults), set aside for 40 faults where its peers' rates give 2.5

      Build  Hours  Faults  Score  Chance
      1.1      200       5      -       -
      1.2      200       5   -0.4   13.7%
      1.3      200       5   -0.4   13.0%

      The split just before 1.2 scores highest:
                      Before          After           Used
      Floor  Payload   hours  faults  hours  faults  hours  faults
      epoxy  full        200       5    400      10    600      15
      Total              200       5    400      10    600      15

      """
    blamed = """
      Suspect: 1.3 (99.9% chance)
      Next trial: drive 1.2 and 1.3 for 104 hours each on floor epoxy with payload full, to confirm

      Build  Hours  Faults  Score  Chance
      1.1      200       5      -       -
      1.2      200       5    2.2   <0.1%
      1.3    320.5      51    6.8   99.9%  suspect

      The split just before 1.3 scores highest:
                      Before          After           Used
      Floor  Payload   hours  faults  hours  faults  hours  faults
      epoxy  full        400      10    300      45    700      55
      Total              400      10    300      45    700      55
      Left out: floor steel with payload full, driven only after the split (20.5 h, 6 faults)

      """
    expect report_for(robot_header + rows) == blamed
  })
}

test "a build that only bad robots drove isn't counted as fault-free" with scenarios {
  with_tool(() => {
    input = """
      build,floor,payload,hours,faults, Unit\u{20}
      2.8,epoxy,full,100,2,amr-1
      2.8,epoxy,full,100,3,amr-2
      2.9,epoxy,full,100,3,amr-1
      2.9,epoxy,full,50,30,amr-3
      2.9,epoxy,full,50,30,amr-3
      2.10-rc1,epoxy,full,80,0,amr-3
      2.10-rc2,,,0,0,
      2.10,epoxy,full,100,20,amr-1
      2.10,epoxy,full,100,22,amr-2
      """
    stdout = """
      Suspects: 2.10-rc1 to 2.10 (3 builds, 99.9% chance)
      Next trial: drive 2.10-rc1 for 32 hours on floor epoxy with payload full, to narrow the span, without robot amr-3
      Bad robot: amr-3 (180 h, 60 faults), set aside for 60 faults where its peers' rates give 3.0

      Build     Hours  Faults  Score  Chance
      2.8         200       5      -       -
      2.9         100       3    4.2   <0.1%
      2.10-rc1      0       -    8.1   33.3%  suspect, driven only by bad robots
      2.10-rc2      0       -    8.1   33.3%  suspect, not driven
      2.10        200      42    8.1   33.3%  suspect

      The split just before 2.10 scores highest:
                      Before          After           Used
      Floor  Payload   hours  faults  hours  faults  hours  faults
      epoxy  full        300       8    200      42    500      50
      Total              300       8    200      42    500      50

      """
    expect report_for(input, "--robot-column UNIT") == stdout
  })
}

test "a robot that a worse one hid is found next, and both before any cut" with scenarios {
  with_tool(() => {
    rows = """
      1.1,epoxy,full,100,100,R1
      1.1,epoxy,full,100,100,R2
      1.1,steel,full,10,7,R9
      1.2,epoxy,full,100,2,R1
      1.2,epoxy,full,100,2,R2
      1.2,epoxy,full,100,30,R10
      1.2,epoxy,full,100,1200,R9
      1.3,epoxy,full,100,2,R1
      1.3,epoxy,full,100,2,R2
      1.4,epoxy,full,100,20,R1
      1.4,epoxy,full,100,21,R2
      """
    expect report_for(robot_header + rows, "--robot-column robot") == """
      Suspect: 1.4 (99.9% chance)
      Next trial: drive 1.3 and 1.4 for 56 hours each on floor epoxy with payload full, to confirm, without robots R9 and R10
      Bad robot: R9 (110 h, 1,207 faults), set aside for 1,200 faults where its peers' rates give 11.3
      Bad robot: R10 (100 h, 30 faults), set aside for 30 faults where its peers' rates give 2.0
      Cut before 1.2, where the fault became less common
      Set aside: 1.1 (200 h, 200 faults)

      Build  Hours  Faults  Score  Chance
      1.2      200       4      -       -
      1.3      200       4    3.2   <0.1%
      1.4      200      41   10.6   99.9%  suspect

      The split just before 1.4 scores highest:
                      Before          After           Used
      Floor  Payload   hours  faults  hours  faults  hours  faults
      epoxy  full        400       8    200      41    600      49
      Total              400       8    200      41    600      49

      """
  })
}

test "a robot with no driving time doesn't raise the bar" with scenarios {
  with_tool(() => {
    rows = """
      1.1,epoxy,full,100,8,A
      1.1,epoxy,full,100,0,C
      1.2,epoxy,full,100,9,B
      1.2,epoxy,full,100,0,C
      1.2,,,0,0,D
      1.2,,,0,0,E
      """
    expect report_for(robot_header + rows, "--robot-column robot") == """
      No suspects yet: the chance of a rise is 15.9%, and it takes 95% to name any.
      Next trial: drive 1.1 and 1.2 for 300 hours each on floor epoxy with payload full, to look for a rise, without robot B
      Bad robot: B (100 h, 9 faults), set aside for 9 faults where its peers' rates give 0.0

      Build  Hours  Faults  Score  Chance
      1.1      200       8      -       -
      1.2      100       0   -0.7   15.9%

      The split just before 1.2 scores highest:
                      Before          After           Used
      Floor  Payload   hours  faults  hours  faults  hours  faults
      epoxy  full        200       8    100       0    300       8
      Total              200       8    100       0    300       8

      """
  })
}

test "suspects that rest on one robot get a caution" with scenarios {
  with_tool(() => {
    rows = """
      1.1,epoxy,full,100,3,R1
      1.1,epoxy,full,50,25,R7
      1.2,epoxy,full,100,2,R2
      1.3,epoxy,full,100,30,R3
      1.3,steel,full,100,90,R4
      """
    expect report_for(robot_header + rows, "--robot-column robot") == """
      Suspect: 1.3 (99.9% chance)
      Next trial: drive 1.2 and 1.3 for 36 hours each on floor epoxy with payload full, to confirm, without robots R7 and R3
      Bad robot: R7 (50 h, 25 faults), set aside for 25 faults where its peers' rates give 1.5
      Caution: without robot R3, these builds would have no suspects

      Build  Hours  Faults  Score  Chance
      1.1      100       3      -       -
      1.2      100       2    2.1   <0.1%
      1.3      200     120    8.1   99.9%  suspect

      The split just before 1.3 scores highest:
                      Before          After           Used
      Floor  Payload   hours  faults  hours  faults  hours  faults
      epoxy  full        200       5    100      30    300      35
      Total              200       5    100      30    300      35
      Left out: floor steel with payload full, driven only after the split (100 h, 90 faults)

      """
  })
}

test "a column of robots that can't be used prints no report" with scenarios {
  with_tool(() => {
    input = "{robot_header}1.1,epoxy,full,100,3,R1\n1.2,epoxy,full,100,30, \n"
    expect run_command("--robot-column robot", input: input)
      == refused(1, "line 3: the robot is blank")
    expect run_command("--robot-column unit", input: input)
      == refused(1, "line 1: there's no column named unit")
    for name in ["Floor", "''", "' '"] {
      outcome = run_command("--robot-column {name}", input: input)
      expect outcome.exit_code == 2 and outcome.stdout == ""
      expect outcome.stderr.contains("can't be blank, or one of the five usual columns")
    }
  })
}

test "--since looks past an old rise" with scenarios {
  with_tool(() => {
    stdout = """
      Suspect: 1.7 (99.9% chance)
      Next trial: drive 1.6 and 1.7 for 23 hours each on floor epoxy with payload 300kg, to confirm
      Set aside: 1.1 to 1.4 (400 h, 84 faults), as asked

      Build  Hours  Faults  Score  Chance
      1.5      100       2      -       -
      1.6      100       2    6.7   <0.1%
      1.7      100      40   17.4   99.9%  suspect
      1.8      100      40    3.5   <0.1%

      The split just before 1.7 scores highest:
                      Before          After           Used
      Floor  Payload   hours  faults  hours  faults  hours  faults
      epoxy  300kg       200       4    200      80    400      84
      Total              200       4    200      80    400      84

      """
    rows = rows_with([2, 2, 40, 40, 2, 2, 40, 40], "300kg")
    expect report_for(header + rows, "--since 1.5") == stdout
  })
}

test "the builds from the start on can be cut, though the whole file isn't" with scenarios {
  with_tool(() => {
    stdout = """
      Suspect: 1.6 (99.9% chance)
      Next trial: drive 1.5 and 1.6 for 23 hours each on floor epoxy with payload 300kg, to confirm
      Set aside: 1.1 (100 h, 1 fault), as asked
      Cut before 1.4, where the fault became less common
      Set aside: 1.2 to 1.3 (200 h, 1,600 faults)

      Build  Hours  Faults  Score  Chance
      1.4      100       2      -       -
      1.5      100       2    6.7   <0.1%
      1.6      100      40   17.4   99.9%  suspect
      1.7      100      40    3.5   <0.1%

      The split just before 1.6 scores highest:
                      Before          After           Used
      Floor  Payload   hours  faults  hours  faults  hours  faults
      epoxy  300kg       200       4    200      80    400      84
      Total              200       4    200      80    400      84

      """
    rows = rows_with([1, 800, 800, 2, 2, 40, 40], "300kg")
    expect report_for(header + rows, "--since 1.2") == stdout
    expect not report_for(header + rows).contains("Cut before")
  })
}

test "the start is trimmed like a label, and needn't have been driven" with scenarios {
  with_tool(() => {
    rows = """
      2.10,epoxy,300kg,100,30
      2.9,epoxy,300kg,120.5,1200
      2.10-rc2,,,0,0
      2.10-rc1,steel,300kg,30.25,4
      2.10-rc10,epoxy,300kg,100,2
      2.11,epoxy,300kg,50,16
      """
    stdout = """
      Suspect: 2.10 (99.9% chance)
      Next trial: drive 2.10-rc10 and 2.10 for 32 hours each on floor epoxy with payload 300kg, to confirm
      Set aside: 2.9 to 2.10-rc1 (150.75 h, 1,204 faults), as asked

      Build      Hours  Faults  Score  Chance
      2.10-rc2       0       -      -       -  not driven
      2.10-rc10    100       2      -   <0.1%
      2.10         100      30    6.7   99.9%  suspect
      2.11          50      16    0.5   <0.1%

      The split just before 2.10 scores highest:
                      Before          After           Used
      Floor  Payload   hours  faults  hours  faults  hours  faults
      epoxy  300kg       100       2    150      46    250      48
      Total              100       2    150      46    250      48

      """
    write_file("trials.csv", header + rows)
    expect run_command("--since ' 2.10-rc2 ' trials.csv") == CommandResult { stdout }
    expect report_for(header + rows, "--since '\u{a0}2.10-rc2\t'") == stdout
  })
}

test "starting from the oldest build changes nothing" with scenarios {
  with_tool(() => {
    stdout = """
      Suspect: 1.3 (99.9% chance)
      Next trial: drive 1.2 and 1.3 for 23 hours each on floor epoxy with payload 300kg, to confirm

      Build  Hours  Faults  Score  Chance
      1.1      100       2      -       -
      1.2      100       2    4.2   <0.1%
      1.3      100      40   13.1   99.9%  suspect

      The split just before 1.3 scores highest:
                      Before          After           Used
      Floor  Payload   hours  faults  hours  faults  hours  faults
      epoxy  300kg       200       4    100      40    300      44
      Total              200       4    100      40    300      44

      """
    rows = rows_with([2, 2, 40], "300kg")
    expect report_for(header + rows, "--since 1.1") == stdout
    expect report_for(header + rows) == stdout
  })
}

test "the builds before the start are listed after the lines about robots" with scenarios {
  with_tool(() => {
    rows = """
      1.1,epoxy,300kg,100,2,R1
      1.1,epoxy,300kg,100,3,R2
      1.2,epoxy,300kg,100,2,R1
      1.2,epoxy,300kg,100,3,R2
      1.2,epoxy,300kg,100,40,R7
      1.3,epoxy,300kg,100,2,R1
      1.4,epoxy,300kg,100,30,R3
      """
    stdout = """
      Suspect: 1.4 (99.9% chance)
      Next trial: drive 1.3 and 1.4 for 35 hours each on floor epoxy with payload 300kg, to confirm, without robots R7 and R3
      Bad robot: R7 (100 h, 40 faults), set aside for 40 faults where its peers' rates give 2.5
      Caution: without robot R3, these builds would have no suspects
      Set aside: 1.1 (200 h, 5 faults), as asked

      Build  Hours  Faults  Score  Chance
      1.2      200       5      -       -
      1.3      100       2    4.1   <0.1%
      1.4      100      30   10.2   99.9%  suspect

      The split just before 1.4 scores highest:
                      Before          After           Used
      Floor  Payload   hours  faults  hours  faults  hours  faults
      epoxy  300kg       300       7    100      30    400      37
      Total              300       7    100      30    400      37

      """
    expect report_for(robot_header + rows, "--since 1.2 --robot-column robot") == stdout
  })
}

test "a bad robot's driving before the start shows it up, and is counted once" with scenarios {
  with_tool(() => {
    rows = """
      1.1,epoxy,full,100,2,R1
      1.1,epoxy,full,50,40,R7
      1.2,epoxy,full,100,2,R1
      1.3,epoxy,full,100,3,R1
      1.4,epoxy,full,20,15,R7
      1.5,,,0,0,
      """
    expect report_for(robot_header + rows, "--since 1.2 --robot-column robot").lines()[2..5] == [
      "Bad robot: R7 (70 h, 55 faults), set aside for 40 faults where its peers' rates give 1.0",
      "Set aside: 1.1 (100 h, 2 faults), as asked",
      "",
    ]
    expect run_command("--since 1.4 --robot-column robot", input: robot_header + rows)
      == refused(1, "can't start from 1.4: no driving is left to weigh from it on")
  })
}

test "builds before the start are listed even if nobody drove them" with scenarios {
  with_tool(() => {
    expect report_for("{header}1.0,,,0,0\n{rows_with([2, 40])}", "--since 1.1").lines()[2]
      == "Set aside: 1.0 (0 h, 0 faults), as asked"
  })
}

test "a start that can't be used is named, and prints no report" with scenarios {
  with_tool(() => {
    rows = rows_with([2, 2, 40], "300kg")
    expect run_command("--since 1.2.0", input: header + rows)
      == refused(1, "can't start from 1.2.0: it isn't a build in the file")
    expect run_command("--since 1.3", input: header + rows) == refused(
      1,
      "can't start from 1.3: it's the newest build, so there's none to compare it with",
    )
    expect run_command("--since 1.4", input: header + rows + "1.4,,,0,0\n1.5,,,0,0\n")
      == refused(1, "can't start from 1.4: no driving is left to weigh from it on")
    for blank in ["", " ", "\u{a0}"] {
      outcome = run_command("--since '{blank}'", input: header + rows)
      expect outcome.exit_code == 2 and outcome.stdout == ""
      expect outcome.stderr.contains("can't be blank")
    }
  })
}

test "a file that can't be used is refused for that, whatever the start" with scenarios {
  since = each("--since 1.1", "--since 1.2", "--since 9")
  with_tool(() => {
    expect run_command(since, input: "{header}1.0,epoxy,full,0,1\n" + rows_with([2, 40]))
      == refused(1, "line 2: there are faults but no driving time")
    expect run_command(since, input: header + rows_with([2]))
      == refused(1, "there have to be at least two builds to compare")
    expect run_command(since, input: "{header}1.1,,,0,0\n1.2,,,0,0\n")
      == refused(1, "no build has any driving time")
  })
}

test "a build between two rises isn't blamed alone" with scenarios {
  with_tool(() => {
    rows = """
      1.1,epoxy,full,1000,20
      1.2,epoxy,full,200,20
      1.3,epoxy,full,1000,100
      1.2,steel,full,1000,20
      1.3,steel,full,200,4
      1.4,steel,full,1000,100
      """
    expect report_for(header + rows) == """
      Suspects: 1.2 to 1.4 (3 builds, 99.9% chance)
      Next trial: drive 1.2 and 1.3 for 232 hours each on floor steel with payload full, to narrow the span

      Build  Hours  Faults  Score  Chance
      1.1     1000      20      -       -
      1.2     1200      40   12.5   <0.1%  suspect
      1.3     1200     104   17.0   99.9%  suspect
      1.4     1000     100   13.0   <0.1%  suspect

      The split just before 1.3 scores highest:
                      Before          After           Used
      Floor  Payload   hours  faults  hours  faults  hours  faults
      epoxy  full       1200      40   1000     100   2200     140
      steel  full       1000      20   1200     104   2200     124
      Total             2200      60   2200     204   4400     264

      """
  })
}

test "a build whose faults doubled isn't cleared by steeper rises elsewhere" with scenarios {
  with_tool(() => {
    rows = """
      1.1,epoxy,empty,1000,50
      1.2,epoxy,empty,1000,100
      1.1,epoxy,half,1000,20
      1.3,epoxy,half,1000,200
      1.1,epoxy,full,1000,20
      1.3,epoxy,full,1000,200
      1.1,steel,empty,1000,20
      1.3,steel,empty,1000,200
      1.1,steel,half,1000,20
      1.3,steel,half,1000,200
      1.1,steel,full,1000,20
      1.3,steel,full,1000,200
      1.1,tile,empty,1000,20
      1.3,tile,empty,1000,200
      1.1,tile,half,1000,20
      1.3,tile,half,1000,200
      1.1,tile,full,1000,20
      1.3,tile,full,1000,200
      """
    expect report_for(header + rows) == """
      Suspects: 1.2 to 1.3 (2 builds, 99.9% chance)
      Next trial: drive 1.2 and 1.3 for 58 hours each on floor epoxy with payload full, to narrow the span

      Build  Hours  Faults  Score  Chance
      1.1     9000     210      -       -
      1.2     1000     100  291.6   <0.1%  suspect
      1.3     8000    1600  295.2   99.9%  suspect

      The split just before 1.3 scores highest:
                      Before          After           Used
      Floor  Payload   hours  faults  hours  faults  hours  faults
      epoxy  full       1000      20   1000     200   2000     220
      epoxy  half       1000      20   1000     200   2000     220
      steel  empty      1000      20   1000     200   2000     220
      steel  full       1000      20   1000     200   2000     220
      steel  half       1000      20   1000     200   2000     220
      tile   empty      1000      20   1000     200   2000     220
      tile   full       1000      20   1000     200   2000     220
      tile   half       1000      20   1000     200   2000     220
      Total             8000     160   8000    1600  16000    1760
      Left out: floor epoxy with payload empty, driven only before the split (2000 h, 150 faults)

      """
  })
}

test "a widened span goes on past a build that wasn't driven" with scenarios {
  with_tool(() => {
    rows = """
      1.0,epoxy,full,500,10
      1.1,epoxy,full,500,10
      1.2,epoxy,full,1000,20
      1.3,epoxy,full,200,20
      1.4,epoxy,full,1000,100
      1.3,steel,full,1000,20
      1.4,steel,full,200,4
      1.5,,,0,0
      1.6,steel,full,1000,100
      1.7,steel,full,500,50
      """
    stdout = """
      Suspects: 1.3 to 1.6 (4 builds, 99.9% chance)
      Next trial: drive 1.3 and 1.4 for 213 hours each on floor steel with payload full, to narrow the span
      Set aside: 1.0 (500 h, 10 faults), as asked

      Build  Hours  Faults  Score  Chance
      1.1      500      10      -       -
      1.2     1000      20    3.0   <0.1%
      1.3     1200      40   16.3   <0.1%  suspect
      1.4     1200     104   22.4   99.9%  suspect
      1.5        0       -   15.4   <0.1%  suspect, not driven
      1.6     1000     100   15.4   <0.1%  suspect
      1.7      500      50    1.4   <0.1%

      The split just before 1.4 scores highest:
                      Before          After           Used
      Floor  Payload   hours  faults  hours  faults  hours  faults
      epoxy  full       1700      50   1000     100   2700     150
      steel  full       1000      20   1700     154   2700     174
      Total             2700      70   2700     254   5400     324

      """
    expect report_for(header + rows, "--since 1.1") == stdout
  })
}

test "a span is widened within the reported stretch, and without bad robots" with scenarios {
  with_tool(() => {
    rows = """
      1.0,epoxy,full,1000,9000,R1
      1.0,steel,full,1000,9000,R1
      1.1,epoxy,full,1000,20,R1
      1.2,epoxy,full,200,20,R1
      1.3,epoxy,full,1000,100,R1
      1.3,epoxy,full,100,200,R7
      1.2,steel,full,1000,20,R1
      1.3,steel,full,200,4,R1
      1.4,steel,full,1000,100,R1
      """
    expect report_for(robot_header + rows, "--robot-column robot").lines()[..5] == [
      "Suspects: 1.2 to 1.4 (3 builds, 99.9% chance)",
      "Next trial: drive 1.2 and 1.3 for 232 hours each on floor steel with payload full, to narrow the span, without robots R7 and R1",
      "Bad robot: R7 (100 h, 200 faults), set aside for 200 faults where its peers' rates give 10.0",
      "Caution: without robot R1, these builds would have no suspects",
      "Cut before 1.1, where the fault became less common",
    ]
  })
}

// The rest of this file checks whole reports against the rows that they came from.

// Every build is listed in the file, so a run's position is its place in the report.
fn file_of(runs: [Run]) -> Text {
  var input: Text = robot_header
  for run in runs {
    (place, counts) = (run.condition, run.tally)
    input.add("{names[run.build]},{place.floor},{place.payload},{counts.hours},{counts.faults},")
    input.add("{run.robot}\n")
  }

  for name in names { input.add("{name},,,0,0,\n") }
  input
}

// Returns the report's summary, its table of builds and its split, as lines with single spaces.
fn printed_parts(runs: [Run], option: Str = "") -> List<List<Text>> {
  report_for(file_of(runs), "--trial-suffix field {option}")
    .split_text("\n\n")
    .map(part => part.lines().map(line => line.words().list().join(" ")))
}

fn hours(runs: [Run]) -> Text {
  runs.sum(run => run.tally.hours).text().without_trailing_zeros()
}

fn faults(runs: [Run]) -> Int { runs.sum(run => run.tally.faults) }

fn places(runs: [Run]) -> List<Condition> { Set.of(runs.map(run => run.condition)).keys() }

fn like(runs: [Run], place: Condition) -> List<Run> {
  runs.filter(run => run.condition == place and run.tally.hours > 0)
}

fn is_telling(runs: [Run]) -> Bool {
  faults(runs) > 0 and runs.any(run => run.build != runs[0].build)
}

fn has_evidence(runs: [Run], build: Int) -> Bool {
  places(runs).any(
    place => is_telling(like(runs, place)) and like(runs, place).any(run => run.build == build)
  )
}

// Returns the first and the last suspect that the report's first line names.
fn named_suspects(line: Str, labels: [Text]) -> (Int, Int)? {
  position = match line.words().list() {
    ["Suspect:", name, ..] => (labels.find(name), labels.find(name))
    ["Suspects:", first, "to", last, ..] => (labels.find(first), labels.find(last))
    else => return none
  }

  (some(first), some(last)) = position else panic("it names a build that isn't in the file")
  (first, last)
}

// Rounds down to a tenth of a percent.
fn percent(part: Int, whole: Int) -> Text {
  tenths = min(part * 1000 / whole, 999)
  if tenths == 0 { "<0.1%" } else { "{(F64(tenths) / 10.0).to_fixed(1)}%" }
}

// The scores and weights come from `finding`, since they have their own models.
fn expect_builds(
  lines: [Text],
  labels: [Text],
  runs: [Run],
  finding: Finding,
  suspects: (Int, Int)?,
) {
  expect lines.size == 1 + labels.size
  for at, build in finding.builds {
    own = runs.filter(run => run.build == at and run.tally.hours > 0)
    var remarks = List<Text>()
    if suspects is some((first, last)) and first <= at <= last { remarks.push("suspect") }
    if not has_evidence(runs, at) {
      remarks.push(if own.is_empty() { "not driven" } else { "no evidence" })
    }

    driving = if own.is_empty() { "0 -" } else { "{hours(own)} {faults(own)}" }
    score = build.score.map(
      natural => (natural * F64(1).exp().log10()).to_fixed(1).replace("-0.0", "0.0")
    ) else "-"
    chance = if at == 0 { "-" } else { percent(build.candidate.weight, finding.total_weight()) }
    expect lines[1 + at] == "{labels[at]} {driving} {score} {chance} {remarks.join(", ")}".trim()
  }
}

fn expect_verdict(line: Str, labels: [Text], finding: Finding, suspects: Span?) {
  weights = finding.builds.map(build => build.candidate.weight)
  whole = finding.no_rise_weight + weights.sum()
  span = suspects else {
    rise = percent(weights.sum(), whole)
    expect line == "No suspects yet: the chance of a rise is {rise}, and it takes 95% to name any."
    return
  }

  held = weights[span.first..span.last + 1]
  count = if held.size == 1 { "" } else { "{held.size} builds, " }
  expect named_suspects(line, labels) == (span.first, span.last)
  expect line.ends_with(" ({count}{percent(held.sum(), whole)} chance)")
}

fn expect_next_trial(line: Str, labels: [Text], next: advice.NextTrial) {
  (builds, some(rest)) =
    line.trim_prefix("Next trial: drive ").cut_text(" for ") else panic("it has no length")
  expect builds.replace(" and ", ", ") == next.plan.builds().map(build => labels[build]).join(", ")
  expect rest.starts_with("{next.hours.with_commas()} hour")
  expect rest.contains(" each ") == (next.plan.builds().size > 1)
  expect rest.contains(
    " on floor {next.condition.floor} with payload {next.condition.payload}, to "
  )
}

fn sides(runs: [Run], build: Int) -> Text {
  groups = [
    runs.filter(run => run.build < build),
    runs.filter(run => run.build >= build),
    copy runs,
  ]
  groups.map(group => "{hours(group)} {faults(group)}").join(" ")
}

fn plain_split(labels: [Text], runs: [Run], build: Int) -> List<Text> {
  var lines: List<Text> = [
    "The split just before {labels[build]} scores highest:",
    "Before After Used",
    "Floor Payload hours faults hours faults hours faults",
  ]

  var used = List<Run>(), left_out = List<Text>()
  for place in places(runs).sorted_by(each => (each.floor, each.payload)) {
    group = like(runs, place)
    older_count = group.count(run => run.build < build)
    if 0 < older_count < group.size {
      lines.push("{place.floor} {place.payload} {sides(group, build)}")
      used.extend(group)
    } else if not group.is_empty() {
      side = if older_count > 0 { "before" } else { "after" }
      left_out.push(
        "Left out: floor {place.floor} with payload {place.payload}, driven only {side} the split "
          + "({hours(group)} h, {faults(group).with_noun("fault", "faults")})"
      )
    }
  }

  lines.push("Total {sides(used, build)}")
  lines + left_out
}

fn expect_split(lines: [Text], labels: [Text], runs: [Run], finding: Finding) {
  highest = finding.builds.filter_map(build => build.score).max() else {
    expect not places(runs).any(place => is_telling(like(runs, place)))
    expect lines
      == ["No split can be scored: no floor and payload has both a fault and two builds driven."]
    return
  }

  build = finding.builds.find_last_where(each => each.score == highest) else panic("it's one's")
  expect lines == plain_split(labels, runs, build)
}

fn plain_cut_lines(all: [PlainStretch], shown: PlainStretch) -> List<Text> {
  if shown.size == all.sum(one => one.size) { return [] }

  var cuts: Text = names[all[1].first]
  for at in 2..all.size {
    cuts.add("{if at == all.size - 1 { " and" } else { "," }} {names[all[at].first]}")
  }

  var lines: List<Text> = ["Cut before {cuts}, where the fault became less common"]
  for one in all {
    if one.first == shown.first { continue }
    end: Text = if one.size > 1 { " to {names[one.first + one.size - 1]}" } else { "" }
    lines.push(
      "Set aside: {names[one.first]}{end} "
        + "({hours(one.runs)} h, {faults(one.runs).with_noun("fault", "faults")})"
        + if one.has_suspects() { ", which has suspects too" } else { "" }
    )
  }

  lines
}

fn since_option(start: Size) -> Text {
  if start == 0 { "" } else { "--since {names[start]}" }
}

fn plain_asked_lines(runs: [Run], start: Size) -> List<Text> {
  if start == 0 { return [] }

  older = runs.filter(run => run.build < start)
  end: Text = if start > 1 { " to {names[start - 1]}" } else { "" }
  counts = "{hours(older)} h, {faults(older).with_noun("fault", "faults")}"
  ["Set aside: {names[0]}{end} ({counts}), as asked"]
}

fn expect_report(runs: [Run], start: Size = 0) {
  [summary, builds, split] =
    printed_parts(runs, since_option(start)) else panic("a report has three parts")
  whole = PlainStretch { first: 0, size: build_count, runs }.since(start)
  shown = whole.reported()
  labels = names[shown.first..shown.first + shown.size]
  finding = Finding(shown.runs, shown.size)
  expect_verdict(summary[0], labels, finding, shown.suspects())
  expect_next_trial(summary[1], labels, advice.next_trial(finding))
  expect summary[2..] == plain_asked_lines(runs, start) + plain_cut_lines(whole.cut_up(), shown)
  expect_builds(builds, labels, shown.runs, finding, named_suspects(summary[0], labels))
  expect_split(split, labels, shown.runs, finding)
}

type FewSamples = List<Sample> where it.size <= 16

test "the printed report agrees with the file's rows" (samples: FewSamples) with scenarios {
  runs = runs_of(samples)
  if runs.all(run => run.tally.hours == 0) { return }
  with_tool(() => expect_report(runs))
}

// Generated samples seldom have several falls, so this starts from a rate that keeps halving.
test "the printed report agrees with the rows of a file with falls" (
  halvings: [Bool; build_count],
  extra: [Sample; 2],
) with scenarios {
  falling = List.filled_by(build_count, at => {
    samples.run(at, :epoxy_full, 100, 3200 >> halvings[..at].count(halves => halves))
  })

  with_tool(() => expect_report(falling + runs_of(extra[..each(0, 1, 2)])))
}

fn is_driven_from(runs: [Run], start: Size) -> Bool {
  runs.any(run => run.build >= start and run.tally.hours > 0)
}

type LaterStart = Int where 1 <= it < build_count - 1

test "the printed report from a later start agrees with the file's rows" (
  samples: FewSamples,
  start: LaterStart,
) with scenarios {
  runs = runs_of(samples)
  if not is_driven_from(runs, start) { return }
  with_tool(() => expect_report(runs, start))
}

// Starts from the report that the file gets with no column of robots named, once its bad robots'
// rows are zero.
fn plain_robot_report(runs: [Run], start: Size = 0) -> List<List<Text>> {
  var robot_names = List<Text>(), lines = List<Text>()
  for bad in plain_robots.bad_robots(runs) {
    own = plain_robots.runs_by(runs, bad.name)
    robot_names.push(bad.name)
    lines.push(
      "Bad robot: {bad.name} ({hours(own)} h, {faults(own).with_commas()} faults), set aside for "
        + "{bad.shared_faults.with_commas()} faults where its peers' rates give "
        + "{bad.expected_tenths / 10}.{bad.expected_tenths % 10}"
    )
  }

  kept = plain_robots.zeroed(runs, robot_names)
  shown = PlainStretch { first: 0, size: build_count, runs: kept }.since(start).reported()
  if plain_robots.caution(shown) is some(name) {
    robot_names.push(name)
    lines.push("Caution: without robot {name}, these builds would have no suspects")
  }

  var report = printed_parts(kept, since_option(start))
  report[0][1] += match robot_names {
    [] => ""
    [only] => ", without robot {only}"
    else => {
      last = robot_names.size - 1
      ", without robots {robot_names[..last].join(", ")} and {robot_names[last]}"
    }
  }

  for at, line in lines { report[0].insert(2 + at, line) }
  for at in 0..shown.size {
    if runs.any(run => run.build == shown.first + at and run.tally.hours > 0) {
      report[1][1 + at] = report[1][1 + at].replace("not driven", "driven only by bad robots")
    }
  }

  report
}

test "the report on a fleet is that of the file without its bad robots' driving" with scenarios {
  var rng = random.new(4), cautions_with_cuts = 0, emptied_with_cuts = 0
  with_tool(() => {
    for _ in 0..150 {
      runs = samples.fleet_history(edit rng)
      report = printed_parts(runs, "--robot-column robot")
      expect report == plain_robot_report(runs)
      if report[0].any(line => line.starts_with("Cut before")) {
        cautions_with_cuts += report[0].count(line => line.starts_with("Caution"))
        emptied_with_cuts += report[1].count(line => line.ends_with("only by bad robots"))
      }
    }
  })

  expect cautions_with_cuts > 0 and emptied_with_cuts > 0
}

test "from a later start, a fleet has the whole file's bad robots and its own caution"
    with scenarios {
  var rng = random.new(5), cautions = 0, cuts = 0, bad_before_start = 0
  with_tool(() => {
    for _ in 0..100 {
      (runs, start) = (samples.fleet_history(edit rng), rng.between(1, build_count - 2))
      bad = plain_robots.bad_robots(runs).map(robot => robot.name)
      if not is_driven_from(plain_robots.zeroed(runs, bad), start) { continue }

      report = printed_parts(runs, "--robot-column robot {since_option(start)}")
      expect report == plain_robot_report(runs, start)
      cautions += report[0].count(line => line.starts_with("Caution"))
      cuts += report[0].count(line => line.starts_with("Cut before"))
      bad_before_start += runs.count(
        run => run.build < start and run.tally.faults > 0 and bad.has(run.robot)
      )
    }
  })

  expect cautions > 0 and cuts > 0 and bad_before_start > 0
}

// Draws a history with no noise, in which each floor has a few neighboring builds, and a rise of
// its own size, at a build of its own. Some floors have several payloads that go the same way.
fn uneven_rises(edit rng: random.Rng) -> List<Run> {
  var runs = List<Run>()
  for floor in 0..rng.between(2, 3) {
    culprit = rng.between(1, build_count - 1)
    (rise, payload_count) = ([2, 5, 10][rng.below(3)], [1, 1, 8][rng.below(3)])
    for build in max(culprit - 2, 0)..min(culprit + 2, build_count) {
      length = [0, 200, 1000, 1000][rng.below(4)]
      count = length / 50 * if build < culprit { 1 } else { rise }
      for payload in 0..payload_count {
        condition = Condition { floor: "hall{floor}", payload: "{payload}kg" }
        runs.push(Run { ..samples.run(build, :epoxy_full, Hours(length), count), condition })
      }
    }
  }

  runs
}

fn has_a_rise(runs: [Run]) -> Bool {
  runs.any(older => runs.any(newer => {
    older.condition == newer.condition
      and older.build < newer.build
      and older.tally.faults * newer.tally.hours.units
        < newer.tally.faults * older.tally.hours.units
  }))
}

test "wherever rates rise, one of them rose among the suspects" with scenarios {
  var rng = random.new(6), named = 0, wrong = 0
  with_tool(() => {
    for _ in 0..400 {
      runs = uneven_rises(edit rng)
      if not is_driven_from(runs, 0) { continue }

      (first, last) = named_suspects(printed_parts(runs)[0][0], names) else continue
      named += 1
      if not has_a_rise(runs.filter(run => first - 1 <= run.build <= last)) { wrong += 1 }
    }
  })

  expect named >= 300
  expect wrong == 0
}

test "the printed report agrees with the rows of a file with uneven rises" with scenarios {
  var rng = random.new(7)
  with_tool(() => {
    for _ in 0..200 {
      (runs, start) = (uneven_rises(edit rng), rng.below(2))
      if is_driven_from(runs, start) { expect_report(runs, start) }
    }
  })
}
