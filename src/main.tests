// The command's input, its exit codes and its plainest reports. Each feature's reports are in a
// file of their own, such as main_cuts.tests.
import server/scenarios { CommandResult, run_command, write_file }
import ./command { header, refused, report_for, with_tool }

const example: [u8] = embed "../examples/trials.csv"
const example_report: [u8] = embed "../examples/report.txt"

test "the example's report is the same from a file, from standard input and in any order"
    with scenarios {
  with_tool(() => {
    expected = CommandResult { stdout: example_report.utf8_lossy() }
    write_file("trials.csv", example)
    expect run_command("trials.csv") == expected

    text = example.utf8_lossy()
    expect run_command("", input: text) == expected
    expect run_command("", input: header + text.lines()[1..].reversed().join("\n")) == expected
  })
}

test "a spreadsheet's export is read, with its own order of columns and a repeated row"
    with scenarios {
  with_tool(() => {
    input = "\u{feff}Faults, Hours ,Note,Payload,Floor,Build\r\n"
      + "40,100,,full,epoxy,2.10\r\n"
      + "40,100,\"wet, cold\",full,epoxy,2.10-field3\r\n"
      + "1,50,,full,epoxy,2.9\r\n"
      + "1,50,,full,epoxy,2.9\r\n"
    expect report_for(input, "--trial-suffix field") == """
      Suspect: 2.10-field3 (99.9% chance)
      Next trial: drive 2.9 and 2.10-field3 for 23 hours each on floor epoxy with payload full, to confirm

      Build        Hours  Faults  Score  Chance
      2.9            100       2      -       -
      2.10-field3    100      40   10.2   99.9%  suspect
      2.10           100      40    1.1   <0.1%

      The split just before 2.10-field3 scores highest:
                      Before          After           Used
      Floor  Payload   hours  faults  hours  faults  hours  faults
      epoxy  full        100       2    200      80    300      82
      Total              100       2    200      80    300      82

      """
  })
}

test "builds on different floors aren't compared" with scenarios {
  with_tool(() => {
    expect report_for("{header}1,epoxy,full,100,1\n2,steel,full,100,90\n") == """
      No suspects yet: the chance of a rise is 50.0%, and it takes 95% to name any.
      Next trial: drive 1 and 2 for 36 hours each on floor steel with payload full, to look for a rise

      Build  Hours  Faults  Score  Chance
      1        100       1      -       -  no evidence
      2        100      90      -   50.0%  no evidence

      No split can be scored: no floor and payload has both a fault and two builds driven.

      """
  })
}

test "a trial can be of three builds" with scenarios {
  with_tool(() => {
    input = "{header}1,,,0,0\n2,epoxy,full,100000,5000\n3,epoxy,full,8,4\n"
    expect report_for(input).lines()[1]
      == "Next trial: drive 1, 2 and 3 for 12 hours each on floor epoxy with payload full, to narrow the span"
  })
}

test "the suspects can follow an oldest build that wasn't driven" with scenarios {
  with_tool(() => {
    rows = """
      1.1,,,0,0
      1.2,epoxy,full,100000,5000
      1.3,epoxy,full,8,4
      1.2,steel,full,30.5,3
      """
    expect report_for(header + rows) == """
      Suspects: 1.2 to 1.3 (2 builds, 96.3% chance)
      Next trial: drive 1.1, 1.2 and 1.3 for 12 hours each on floor epoxy with payload full, to narrow the span

      Build     Hours  Faults  Score  Chance
      1.1           0       -      -       -  not driven
      1.2    100030.5    5003      -    1.8%  suspect
      1.3           8       4    1.7   94.4%  suspect

      The split just before 1.3 scores highest:
                      Before          After            Used
      Floor  Payload   hours  faults  hours  faults   hours  faults
      epoxy  full     100000    5000      8       4  100008    5004
      Total           100000    5000      8       4  100008    5004
      Left out: floor steel with payload full, driven only before the split (30.5 h, 3 faults)

      """
  })
}

test "the largest counts are reported exactly" with scenarios {
  with_tool(() => {
    input = "{header}1,a,b,9223372036854.775806,1\n2,a,b,0.000001,9223372036854775806\n"
    lines = report_for(input).lines().map(line => line.words().list().join(" "))
    expect lines[0] == "Suspect: 2 (99.9% chance)"
    expect lines.has(
      "Total 9223372036854.775806 1 0.000001 9223372036854775806 9223372036854.775807 9223372036854775807"
    )
  })
}

test "input that can't be used prints no report" with scenarios {
  with_tool(() => {
    expect run_command("missing.csv") == refused(2, "\"missing.csv\": no such file or folder")
    expect run_command("x") == refused(2, "\"x\": no such file or folder")
    expect run_command("", input: "{header}1.0,epoxy,full,0,1\n")
      == refused(1, "line 2: there are faults but no driving time")
    expect run_command("", input: "{header}1.0,epoxy,full,5,1\n1.0,steel,full,5,1\n")
      == refused(1, "there have to be at least two builds to compare")
    expect run_command("", input: "{header}1.0,,,0,0\n1.1,,,0,0\n")
      == refused(1, "no build has any driving time")

    write_file("latin1.csv", concat([
      header,
      "1,béton,full,1,0\r\n\n2,b",
      [0xe9],
      "ton,full,1,0\n",
    ]))
    expect run_command("latin1.csv") == refused(1, "line 4: the text isn't UTF-8")
  })
}

test "ditto marks that would swallow a row are refused" with scenarios {
  reason = "a quote isn't closed on its line, and a lone quote may be a ditto mark"
  with_tool(() => {
    at_the_end = "build,floor,payload,hours,faults,note\n"
      + "1.1,epoxy,full,100,2,dry\n"
      + "1.2,epoxy,full,100,2,\"\n"
      + "1.3,epoxy,full,100,40,\"\n"
      + "1.4,epoxy,full,100,40,wet\n"
    expect run_command("", input: at_the_end) == refused(1, "line 3: {reason}")

    in_the_middle = "build,floor,payload,note,hours,faults\r\n"
      + "1.1,epoxy,full,dry,100,2\r\n"
      + "1.1,epoxy,full,dry,50,1\r\n"
      + "1.2,epoxy,full,\",100,2\r\n"
      + "1.3,epoxy,full,\",100,40\r\n"
      + "1.4,epoxy,full,wet,100,40\r\n"
    expect run_command("", input: in_the_middle) == refused(1, "line 4: {reason}")
  })
}

test "a row that can't be used is named before a later ditto mark" with scenarios {
  with_tool(() => {
    input = "build,floor,payload,hours,faults,note\n"
      + "1.1,epoxy,full,100,2,dry\n"
      + "1.2,epoxy,full,0,3,dry\n"
      + "1.3,epoxy,full,100,40,\"\n"
      + "1.4,epoxy,full,100,40,\"\n"
    expect run_command("", input: input)
      == refused(1, "line 3: there are faults but no driving time")
  })
}

test "a note can have several lines, be a quoted quote, or begin with a comma" with scenarios {
  with_tool(() => {
    input = "build,floor,payload,hours,faults,note\n"
      + "1.1,epoxy,full,100,2,\"dry,\nthen wet\"\n"
      + "1.2,epoxy,full,100,2,\"\"\"\"\n"
      + "1.3,epoxy,full,100,40,\"\"\"\"\n"
      + "1.4,epoxy,full,100,40,\", as before\"\n"
    stdout = """
      Suspect: 1.3 (99.9% chance)
      Next trial: drive 1.2 and 1.3 for 23 hours each on floor epoxy with payload full, to confirm

      Build  Hours  Faults  Score  Chance
      1.1      100       2      -       -
      1.2      100       2    6.7   <0.1%
      1.3      100      40   17.4   99.9%  suspect
      1.4      100      40    3.5   <0.1%

      The split just before 1.3 scores highest:
                      Before          After           Used
      Floor  Payload   hours  faults  hours  faults  hours  faults
      epoxy  full        200       4    200      80    400      84
      Total              200       4    200      80    400      84

      """
    expect report_for(input) == stdout
  })
}
