// Reports with --robot-column.
import server/scenarios { run_command }
import ./command { refused, report_for, robot_header, with_tool }

const example: [u8] = embed "../examples/robots.csv"

test "a bad robot gets a build blamed, unless the column of robots is named" with scenarios {
  with_tool(() => {
    rows = """
      1.1,epoxy,full,100,3,R1
      1.1,epoxy,full,100,2,R2
      1.2,epoxy,full,100,2,R1
      1.2,epoxy,full,100,3,R2
      1.3,epoxy,full,100,3,R1
      1.3,epoxy,full,100,2,R2
      1.3,epoxy,full,100,40,R7
      1.3,steel,full,20.5,6,R7
      """
    expect report_for(robot_header + rows, "--robot-column robot") == """
      No suspects yet: the chance of a rise is 26.7%, and it takes 95% to name any.
      Next trial: drive 1.1 and 1.3 for 600 hours each on floor epoxy with payload full, to look for a rise, without robot R7
      Bad robot: R7 (120.5 h, 46 faults), set aside for 40 faults where its peers' rates give 2.5

      Build  Hours  Faults  Score  Chance
      1.1      200       5      -       -
      1.2      200       5   -0.4   13.7%
      1.3      200       5   -0.4   13.0%

      The split just before 1.2 scores highest:
                      Before          After           Used
      Floor  Payload   hours  faults  hours  faults  hours  faults
      epoxy  full        200       5    400      10    600      15
      Total              200       5    400      10    600      15

      """
    blamed = """
      Suspect: 1.3 (99.9% chance)
      Next trial: drive 1.2 and 1.3 for 104 hours each on floor epoxy with payload full, to confirm

      Build  Hours  Faults  Score  Chance
      1.1      200       5      -       -
      1.2      200       5    2.2   <0.1%
      1.3    320.5      51    6.8   99.9%  suspect

      The split just before 1.3 scores highest:
                      Before          After           Used
      Floor  Payload   hours  faults  hours  faults  hours  faults
      epoxy  full        400      10    300      45    700      55
      Total              400      10    300      45    700      55
      Left out: floor steel with payload full, driven only after the split (20.5 h, 6 faults)

      """
    expect report_for(robot_header + rows) == blamed
  })
}

test "a build that only bad robots drove isn't counted as fault-free" with scenarios {
  with_tool(() => {
    input = """
      build,floor,payload,hours,faults, Unit\u{20}
      2.8,epoxy,full,100,2,amr-1
      2.8,epoxy,full,100,3,amr-2
      2.9,epoxy,full,100,3,amr-1
      2.9,epoxy,full,50,30,amr-3
      2.9,epoxy,full,50,30,amr-3
      2.10-rc1,epoxy,full,80,0,amr-3
      2.10-rc2,,,0,0,
      2.10,epoxy,full,100,20,amr-1
      2.10,epoxy,full,100,22,amr-2
      """
    stdout = """
      Suspects: 2.10-rc1 to 2.10 (3 builds, 99.9% chance)
      Next trial: drive 2.10-rc1 for 32 hours on floor epoxy with payload full, to narrow the span, without robot amr-3
      Bad robot: amr-3 (180 h, 60 faults), set aside for 60 faults where its peers' rates give 3.0

      Build     Hours  Faults  Score  Chance
      2.8         200       5      -       -
      2.9         100       3    4.2   <0.1%
      2.10-rc1      0       -    8.1   33.3%  suspect, driven only by bad robots
      2.10-rc2      0       -    8.1   33.3%  suspect, not driven
      2.10        200      42    8.1   33.3%  suspect

      The split just before 2.10 scores highest:
                      Before          After           Used
      Floor  Payload   hours  faults  hours  faults  hours  faults
      epoxy  full        300       8    200      42    500      50
      Total              300       8    200      42    500      50

      """
    expect report_for(input, "--robot-column UNIT") == stdout
  })
}

test "a robot that a worse one hid is found next, and both before any cut" with scenarios {
  with_tool(() => {
    rows = """
      1.1,epoxy,full,100,100,R1
      1.1,epoxy,full,100,100,R2
      1.1,steel,full,10,7,R9
      1.2,epoxy,full,100,2,R1
      1.2,epoxy,full,100,2,R2
      1.2,epoxy,full,100,30,R10
      1.2,epoxy,full,100,1200,R9
      1.3,epoxy,full,100,2,R1
      1.3,epoxy,full,100,2,R2
      1.4,epoxy,full,100,20,R1
      1.4,epoxy,full,100,21,R2
      """
    expect report_for(robot_header + rows, "--robot-column robot") == """
      Suspect: 1.4 (99.9% chance)
      Next trial: drive 1.3 and 1.4 for 56 hours each on floor epoxy with payload full, to confirm, without robots R9 and R10
      Bad robot: R9 (110 h, 1,207 faults), set aside for 1,200 faults where its peers' rates give 11.3
      Bad robot: R10 (100 h, 30 faults), set aside for 30 faults where its peers' rates give 2.0
      Cut before 1.2, where the fault became less common
      Set aside: 1.1 (200 h, 200 faults)

      Build  Hours  Faults  Score  Chance
      1.2      200       4      -       -
      1.3      200       4    3.2   <0.1%
      1.4      200      41   10.6   99.9%  suspect

      The split just before 1.4 scores highest:
                      Before          After           Used
      Floor  Payload   hours  faults  hours  faults  hours  faults
      epoxy  full        400       8    200      41    600      49
      Total              400       8    200      41    600      49

      """
  })
}

test "a robot with no driving time doesn't raise the bar" with scenarios {
  with_tool(() => {
    rows = """
      1.1,epoxy,full,100,8,A
      1.1,epoxy,full,100,0,C
      1.2,epoxy,full,100,9,B
      1.2,epoxy,full,100,0,C
      1.2,,,0,0,D
      1.2,,,0,0,E
      """
    expect report_for(robot_header + rows, "--robot-column robot") == """
      No suspects yet: the chance of a rise is 15.9%, and it takes 95% to name any.
      Next trial: drive 1.1 and 1.2 for 300 hours each on floor epoxy with payload full, to look for a rise, without robot B
      Bad robot: B (100 h, 9 faults), set aside for 9 faults where its peers' rates give 0.0

      Build  Hours  Faults  Score  Chance
      1.1      200       8      -       -
      1.2      100       0   -0.7   15.9%

      The split just before 1.2 scores highest:
                      Before          After           Used
      Floor  Payload   hours  faults  hours  faults  hours  faults
      epoxy  full        200       8    100       0    300       8
      Total              200       8    100       0    300       8

      """
  })
}

test "suspects that rest on one robot get a caution" with scenarios {
  with_tool(() => {
    expect report_for(example.utf8_lossy(), "--robot-column robot") == """
      Suspect: 1.3 (99.9% chance)
      Next trial: drive 1.2 and 1.3 for 36 hours each on floor epoxy with payload full, to confirm, without robots R7 and R3
      Bad robot: R7 (50 h, 25 faults), set aside for 25 faults where its peers' rates give 1.5
      Caution: without robot R3, these builds would have no suspects

      Build  Hours  Faults  Score  Chance
      1.1      100       3      -       -
      1.2      100       2    2.1   <0.1%
      1.3      200     120    8.1   99.9%  suspect

      The split just before 1.3 scores highest:
                      Before          After           Used
      Floor  Payload   hours  faults  hours  faults  hours  faults
      epoxy  full        200       5    100      30    300      35
      Total              200       5    100      30    300      35
      Left out: floor steel with payload full, driven only after the split (100 h, 90 faults)

      """
  })
}

test "a column of robots that can't be used prints no report" with scenarios {
  with_tool(() => {
    input = "{robot_header}1.1,epoxy,full,100,3,R1\n1.2,epoxy,full,100,30, \n"
    expect run_command("--robot-column robot", input: input)
      == refused(1, "line 3: the robot is blank")
    expect run_command("--robot-column unit", input: input)
      == refused(1, "line 1: there's no column named unit")
    for name in ["Floor", "''", "' '"] {
      outcome = run_command("--robot-column {name}", input: input)
      expect outcome.exit_code == 2 and outcome.stdout == ""
      expect outcome.stderr.contains("can't be blank, or one of the five usual columns")
    }
  })
}
