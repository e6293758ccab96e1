// These tests run the real main on a simulated machine.
import server/scenarios { CommandResult, run_command, write_file }

const header = "build,floor,payload,hours,faults\n"
const example: [u8] = embed "../examples/trials.csv"
const example_report: [u8] = embed "../examples/report.txt"

fn with_tool(scene: fn()) { scenarios.run(main, autostart: false, scene) }

fn refused(exit_code: u8, message: Str) -> CommandResult {
  CommandResult { exit_code, stderr: "whichbuild: {message}\n" }
}

fn first_line(arguments: Str, rows: Str) -> Text {
  run_command(arguments, input: "{header}{rows}").stdout.lines()[0]
}

test "the example's report is the same from a file, from standard input and in any order"
    with scenarios {
  with_tool(() => {
    expected = CommandResult { stdout: example_report.utf8_lossy() }
    write_file("trials.csv", example)
    expect run_command("trials.csv") == expected

    text = example.utf8_lossy()
    expect run_command("", input: text) == expected
    expect run_command("", input: header + text.lines()[1..].reversed().join("\n")) == expected
  })
}

test "builds on different floors aren't compared" with scenarios {
  with_tool(() => {
    expect run_command("", input: "{header}1,epoxy,full,100,1\n2,steel,full,100,90\n").stdout == """
      No suspects yet: the chance of a rise is 50.0%, and it takes 95% to name any.
      Next trial: drive 1 and 2 for 36 hours each on floor steel with payload full, to look for a rise

      Build  Hours  Faults  Score  Chance
      1        100       1      -       -  no evidence
      2        100      90      -   50.0%  no evidence

      No split can be scored: no floor and payload has both a fault and two builds driven.

      """
  })
}

test "the largest counts are reported exactly" with scenarios {
  with_tool(() => {
    input = "{header}1,a,b,9223372036854.775806,1\n2,a,b,0.000001,9223372036854775806\n"
    lines = run_command("", input: input).stdout.lines().map(line => line.words().list().join(" "))
    expect lines[0] == "Suspect: 2 (99.9% chance)"
    expect lines.has(
      "Total 9223372036854.775806 1 0.000001 9223372036854775806 9223372036854.775807 9223372036854775807"
    )
  })
}

test "input that can't be used prints no report" with scenarios {
  with_tool(() => {
    expect run_command("x") == refused(2, "\"x\": no such file or folder")
    expect run_command("", input: "{header}1.0,epoxy,full,0,1\n")
      == refused(1, "line 2: there are faults but no driving time")
    expect run_command("", input: "{header}1.0,epoxy,full,5,1\n1.0,steel,full,5,1\n")
      == refused(1, "there have to be at least two builds to compare")
    expect run_command("", input: "{header}1.0,,,0,0\n1.1,,,0,0\n")
      == refused(1, "no build has any driving time")

    write_file("latin1.csv", concat([header, [0xe9]]))
    expect run_command("latin1.csv") == refused(1, "the input isn't UTF-8")
  })
}

test "--trial-suffix adds a word" with scenarios {
  with_tool(() => {
    rows = "1.0,epoxy,full,100,50\n1.0-field2,epoxy,full,100,1\n"
    expect first_line("", rows).starts_with("No suspects yet")
    expect first_line("--trial-suffix field", rows) == "Suspect: 1.0 (99.9% chance)"
    expect run_command("--trial-suffix field2").exit_code == 2
  })
}
