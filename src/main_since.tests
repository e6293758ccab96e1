// Reports with --since.
import server/scenarios { CommandResult, run_command, write_file }
import ./command { header, refused, report_for, robot_header, rows_with, with_tool }

test "--since looks past an old rise" with scenarios {
  with_tool(() => {
    stdout = """
      Suspect: 1.7 (99.9% chance)
      Next trial: drive 1.6 and 1.7 for 23 hours each on floor epoxy with payload 300kg, to confirm
      Set aside: 1.1 to 1.4 (400 h, 84 faults), as asked

      Build  Hours  Faults  Score  Chance
      1.5      100       2      -       -
      1.6      100       2    6.7   <0.1%
      1.7      100      40   17.4   99.9%  suspect
      1.8      100      40    3.5   <0.1%

      The split just before 1.7 scores highest:
                      Before          After           Used
      Floor  Payload   hours  faults  hours  faults  hours  faults
      epoxy  300kg       200       4    200      80    400      84
      Total              200       4    200      80    400      84

      """
    rows = rows_with([2, 2, 40, 40, 2, 2, 40, 40], "300kg")
    expect report_for(header + rows, "--since 1.5") == stdout
  })
}

test "the builds from the start on can be cut, though the whole file isn't" with scenarios {
  with_tool(() => {
    stdout = """
      Suspect: 1.6 (99.9% chance)
      Next trial: drive 1.5 and 1.6 for 23 hours each on floor epoxy with payload 300kg, to confirm
      Set aside: 1.1 (100 h, 1 fault), as asked
      Cut before 1.4, where the fault became less common
      Set aside: 1.2 to 1.3 (200 h, 1,600 faults)

      Build  Hours  Faults  Score  Chance
      1.4      100       2      -       -
      1.5      100       2    6.7   <0.1%
      1.6      100      40   17.4   99.9%  suspect
      1.7      100      40    3.5   <0.1%

      The split just before 1.6 scores highest:
                      Before          After           Used
      Floor  Payload   hours  faults  hours  faults  hours  faults
      epoxy  300kg       200       4    200      80    400      84
      Total              200       4    200      80    400      84

      """
    rows = rows_with([1, 800, 800, 2, 2, 40, 40], "300kg")
    expect report_for(header + rows, "--since 1.2") == stdout
    expect not report_for(header + rows).contains("Cut before")
  })
}

test "the start is trimmed like a label, and needn't have been driven" with scenarios {
  with_tool(() => {
    rows = """
      2.10,epoxy,300kg,100,30
      2.9,epoxy,300kg,120.5,1200
      2.10-rc2,,,0,0
      2.10-rc1,steel,300kg,30.25,4
      2.10-rc10,epoxy,300kg,100,2
      2.11,epoxy,300kg,50,16
      """
    stdout = """
      Suspect: 2.10 (99.9% chance)
      Next trial: drive 2.10-rc10 and 2.10 for 32 hours each on floor epoxy with payload 300kg, to confirm
      Set aside: 2.9 to 2.10-rc1 (150.75 h, 1,204 faults), as asked

      Build      Hours  Faults  Score  Chance
      2.10-rc2       0       -      -       -  not driven
      2.10-rc10    100       2      -   <0.1%
      2.10         100      30    6.7   99.9%  suspect
      2.11          50      16    0.5   <0.1%

      The split just before 2.10 scores highest:
                      Before          After           Used
      Floor  Payload   hours  faults  hours  faults  hours  faults
      epoxy  300kg       100       2    150      46    250      48
      Total              100       2    150      46    250      48

      """
    write_file("trials.csv", header + rows)
    expect run_command("--since ' 2.10-rc2 ' trials.csv") == CommandResult { stdout }
    expect report_for(header + rows, "--since '\u{a0}2.10-rc2\t'") == stdout
  })
}

test "starting from the oldest build changes nothing" with scenarios {
  with_tool(() => {
    stdout = """
      Suspect: 1.3 (99.9% chance)
      Next trial: drive 1.2 and 1.3 for 23 hours each on floor epoxy with payload 300kg, to confirm

      Build  Hours  Faults  Score  Chance
      1.1      100       2      -       -
      1.2      100       2    4.2   <0.1%
      1.3      100      40   13.1   99.9%  suspect

      The split just before 1.3 scores highest:
                      Before          After           Used
      Floor  Payload   hours  faults  hours  faults  hours  faults
      epoxy  300kg       200       4    100      40    300      44
      Total              200       4    100      40    300      44

      """
    rows = rows_with([2, 2, 40], "300kg")
    expect report_for(header + rows, "--since 1.1") == stdout
    expect report_for(header + rows) == stdout
  })
}

test "the builds before the start are listed after the lines about robots" with scenarios {
  with_tool(() => {
    rows = """
      1.1,epoxy,300kg,100,2,R1
      1.1,epoxy,300kg,100,3,R2
      1.2,epoxy,300kg,100,2,R1
      1.2,epoxy,300kg,100,3,R2
      1.2,epoxy,300kg,100,40,R7
      1.3,epoxy,300kg,100,2,R1
      1.4,epoxy,300kg,100,30,R3
      """
    stdout = """
      Suspect: 1.4 (99.9% chance)
      Next trial: drive 1.3 and 1.4 for 35 hours each on floor epoxy with payload 300kg, to confirm, without robots R7 and R3
      Bad robot: R7 (100 h, 40 faults), set aside for 40 faults where its peers' rates give 2.5
      Caution: without robot R3, these builds would have no suspects
      Set aside: 1.1 (200 h, 5 faults), as asked

      Build  Hours  Faults  Score  Chance
      1.2      200       5      -       -
      1.3      100       2    4.1   <0.1%
      1.4      100      30   10.2   99.9%  suspect

      The split just before 1.4 scores highest:
                      Before          After           Used
      Floor  Payload   hours  faults  hours  faults  hours  faults
      epoxy  300kg       300       7    100      30    400      37
      Total              300       7    100      30    400      37

      """
    expect report_for(robot_header + rows, "--since 1.2 --robot-column robot") == stdout
  })
}

test "a bad robot's driving before the start shows it up, and is counted once" with scenarios {
  with_tool(() => {
    rows = """
      1.1,epoxy,full,100,2,R1
      1.1,epoxy,full,50,40,R7
      1.2,epoxy,full,100,2,R1
      1.3,epoxy,full,100,3,R1
      1.4,epoxy,full,20,15,R7
      1.5,,,0,0,
      """
    expect report_for(robot_header + rows, "--since 1.2 --robot-column robot").lines()[2..5] == [
      "Bad robot: R7 (70 h, 55 faults), set aside for 40 faults where its peers' rates give 1.0",
      "Set aside: 1.1 (100 h, 2 faults), as asked",
      "",
    ]
    expect run_command("--since 1.4 --robot-column robot", input: robot_header + rows)
      == refused(1, "can't start from 1.4: no driving is left to weigh from it on")
  })
}

test "from a later start, a build can be driven only by a robot that was bad before it"
    with scenarios {
  with_tool(() => {
    rows = """
      1.1,epoxy,full,100,2,R1
      1.1,epoxy,full,50,40,R7
      1.2,epoxy,full,100,2,R1
      1.3,epoxy,full,50,20,R1
      1.3,epoxy,full,50,20,R2
      1.4,epoxy,full,20,15,R7
      """
    expect report_for(robot_header + rows, "--since 1.2 --robot-column robot") == """
      Suspect: 1.3 (99.9% chance)
      Next trial: drive 1.2 and 1.3 for 23 hours each on floor epoxy with payload full, to confirm, without robots R7 and R1
      Bad robot: R7 (70 h, 55 faults), set aside for 40 faults where its peers' rates give 1.0
      Caution: without robot R1, these builds would have no suspects
      Set aside: 1.1 (100 h, 2 faults), as asked

      Build  Hours  Faults  Score  Chance
      1.2      100       2      -       -
      1.3      100      40    8.4   99.9%  suspect
      1.4        0       -      -   <0.1%  driven only by bad robots

      The split just before 1.3 scores highest:
                      Before          After           Used
      Floor  Payload   hours  faults  hours  faults  hours  faults
      epoxy  full        100       2    100      40    200      42
      Total              100       2    100      40    200      42

      """
  })
}

test "builds before the start are listed even if nobody drove them" with scenarios {
  with_tool(() => {
    expect report_for("{header}1.0,,,0,0\n{rows_with([2, 40])}", "--since 1.1").lines()[2]
      == "Set aside: 1.0 (0 h, 0 faults), as asked"
  })
}

test "a start that can't be used is named, and prints no report" with scenarios {
  with_tool(() => {
    rows = rows_with([2, 2, 40], "300kg")
    expect run_command("--since 1.2.0", input: header + rows)
      == refused(1, "can't start from 1.2.0: it isn't a build in the file")
    expect run_command("--since 1.3", input: header + rows) == refused(
      1,
      "can't start from 1.3: it's the newest build, so there's none to compare it with",
    )
    expect run_command("--since 1.4", input: header + rows + "1.4,,,0,0\n1.5,,,0,0\n")
      == refused(1, "can't start from 1.4: no driving is left to weigh from it on")
    for blank in ["", " ", "\u{a0}"] {
      outcome = run_command("--since '{blank}'", input: header + rows)
      expect outcome.exit_code == 2 and outcome.stdout == ""
      expect outcome.stderr.contains("can't be blank")
    }
  })
}

test "a file that can't be used is refused for that, whatever the start" with scenarios {
  since = each("--since 1.1", "--since 1.2", "--since 9")
  with_tool(() => {
    expect run_command(since, input: "{header}1.0,epoxy,full,0,1\n" + rows_with([2, 40]))
      == refused(1, "line 2: there are faults but no driving time")
    expect run_command(since, input: header + rows_with([2]))
      == refused(1, "there have to be at least two builds to compare")
    expect run_command(since, input: "{header}1.1,,,0,0\n1.2,,,0,0\n")
      == refused(1, "no build has any driving time")
  })
}
