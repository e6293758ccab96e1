// These tests run the real main on a simulated machine.
import server/scenarios { CommandResult, run_command, write_file }

const header = "build,floor,payload,hours,faults\n"

fn with_tool(scene: fn()) { scenarios.run(main, autostart: false, scene) }

fn refused(exit_code: u8, message: Str) -> CommandResult {
  CommandResult { exit_code, stderr: "whichbuild: {message}\n" }
}

test "trials come from a file or from standard input" with scenarios {
  with_tool(() => {
    input = "{header}1.0,epoxy,full,10,1\n1.1,epoxy,full,10,2\n"
    write_file("trials.csv", input)
    expect run_command("trials.csv") == CommandResult { stdout: "1.0 1.1\n" }
    expect run_command("", input: input) == run_command("trials.csv")
  })
}

test "input that can't be used prints no report" with scenarios {
  with_tool(() => {
    expect run_command("x") == refused(2, "\"x\": no such file or folder")
    expect run_command("", input: "{header}1.0,epoxy,full,0,1\n")
      == refused(1, "line 2: there are faults but no driving time")

    write_file("latin1.csv", concat([header, [0xe9]]))
    expect run_command("latin1.csv") == refused(1, "the input isn't UTF-8")
  })
}

test "--trial-suffix adds a word" with scenarios {
  with_tool(() => {
    input = "{header}1.0,epoxy,full,10,1\n1.0-field2,epoxy,full,10,2\n"
    expect run_command("--trial-suffix field", input: input).stdout == "1.0-field2 1.0\n"
    expect run_command("--trial-suffix field2", input: input).exit_code == 2
  })
}
