// Reports whose suspects are wider than the narrowest span.
import server/scenarios
import ./command { header, report_for, robot_header, with_tool }

test "a build between two rises isn't blamed alone" with scenarios {
  with_tool(() => {
    rows = """
      1.1,epoxy,full,1000,20
      1.2,epoxy,full,200,20
      1.3,epoxy,full,1000,100
      1.2,steel,full,1000,20
      1.3,steel,full,200,4
      1.4,steel,full,1000,100
      """
    expect report_for(header + rows) == """
      Suspects: 1.2 to 1.4 (3 builds, 99.9% chance)
      Next trial: drive 1.2 and 1.3 for 232 hours each on floor steel with payload full, to narrow the span

      Build  Hours  Faults  Score  Chance
      1.1     1000      20      -       -
      1.2     1200      40   12.5   <0.1%  suspect
      1.3     1200     104   17.0   99.9%  suspect
      1.4     1000     100   13.0   <0.1%  suspect

      The split just before 1.3 scores highest:
                      Before          After           Used
      Floor  Payload   hours  faults  hours  faults  hours  faults
      epoxy  full       1200      40   1000     100   2200     140
      steel  full       1000      20   1200     104   2200     124
      Total             2200      60   2200     204   4400     264

      """
  })
}

test "a build whose faults doubled isn't cleared by steeper rises elsewhere" with scenarios {
  with_tool(() => {
    rows = """
      1.1,epoxy,empty,1000,50
      1.2,epoxy,empty,1000,100
      1.1,epoxy,half,1000,20
      1.3,epoxy,half,1000,200
      1.1,epoxy,full,1000,20
      1.3,epoxy,full,1000,200
      1.1,steel,empty,1000,20
      1.3,steel,empty,1000,200
      1.1,steel,half,1000,20
      1.3,steel,half,1000,200
      1.1,steel,full,1000,20
      1.3,steel,full,1000,200
      1.1,tile,empty,1000,20
      1.3,tile,empty,1000,200
      1.1,tile,half,1000,20
      1.3,tile,half,1000,200
      1.1,tile,full,1000,20
      1.3,tile,full,1000,200
      """
    expect report_for(header + rows) == """
      Suspects: 1.2 to 1.3 (2 builds, 99.9% chance)
      Next trial: drive 1.2 and 1.3 for 58 hours each on floor epoxy with payload full, to narrow the span

      Build  Hours  Faults  Score  Chance
      1.1     9000     210      -       -
      1.2     1000     100  291.6   <0.1%  suspect
      1.3     8000    1600  295.2   99.9%  suspect

      The split just before 1.3 scores highest:
                      Before          After           Used
      Floor  Payload   hours  faults  hours  faults  hours  faults
      epoxy  full       1000      20   1000     200   2000     220
      epoxy  half       1000      20   1000     200   2000     220
      steel  empty      1000      20   1000     200   2000     220
      steel  full       1000      20   1000     200   2000     220
      steel  half       1000      20   1000     200   2000     220
      tile   empty      1000      20   1000     200   2000     220
      tile   full       1000      20   1000     200   2000     220
      tile   half       1000      20   1000     200   2000     220
      Total             8000     160   8000    1600  16000    1760
      Left out: floor epoxy with payload empty, driven only before the split (2000 h, 150 faults)

      """
  })
}

test "a span that's widened twice leaves out the builds beyond it" with scenarios {
  with_tool(() => {
    rows = """
      1.3,epoxy,full,1000,20
      1.4,epoxy,full,50,5
      1.6,epoxy,full,1000,100
      1.5,steel,full,1000,20
      1.7,steel,full,50,1
      1.8,steel,full,1000,100
      1.1,tile,full,1,1
      1.2,tile,full,1,1
      1.3,tile,full,1,1
      1.4,tile,full,1,1
      1.5,tile,full,1,1
      1.6,tile,full,1,1
      1.7,tile,full,1,1
      1.8,tile,full,1,1
      1.9,tile,full,1,1
      1.10,tile,full,1,1
      1.11,tile,full,1,1
      """
    expect report_for(header + rows) == """
      Suspects: 1.3 to 1.9 (7 builds, 99.9% chance)
      Next trial: drive 1.5 and 1.6 for 191 hours each on floor steel with payload full, to narrow the span

      Build  Hours  Faults  Score  Chance
      1.1        1       1      -       -
      1.2        1       1   -0.1   <0.1%
      1.3     1001      21   -0.2   <0.1%  suspect
      1.4       51       6   11.4   <0.1%  suspect
      1.5     1001      21    9.8   <0.1%  suspect
      1.6     1001     101   21.1   99.9%  suspect
      1.7       51       2   10.5   <0.1%  suspect
      1.8     1001     101   11.5   <0.1%  suspect
      1.9        1       1   -0.2   <0.1%  suspect
      1.10       1       1   -0.2   <0.1%
      1.11       1       1   -0.2   <0.1%

      The split just before 1.6 scores highest:
                      Before          After           Used
      Floor  Payload   hours  faults  hours  faults  hours  faults
      epoxy  full       1050      25   1000     100   2050     125
      steel  full       1000      20   1050     101   2050     121
      tile   full          5       5      6       6     11      11
      Total             2055      50   2056     207   4111     257

      """
  })
}

test "a widened span goes on past a build that wasn't driven" with scenarios {
  with_tool(() => {
    rows = """
      1.0,epoxy,full,500,10
      1.1,epoxy,full,500,10
      1.2,epoxy,full,1000,20
      1.3,epoxy,full,200,20
      1.4,epoxy,full,1000,100
      1.3,steel,full,1000,20
      1.4,steel,full,200,4
      1.5,,,0,0
      1.6,steel,full,1000,100
      1.7,steel,full,500,50
      """
    stdout = """
      Suspects: 1.3 to 1.6 (4 builds, 99.9% chance)
      Next trial: drive 1.3 and 1.4 for 213 hours each on floor steel with payload full, to narrow the span
      Set aside: 1.0 (500 h, 10 faults), as asked

      Build  Hours  Faults  Score  Chance
      1.1      500      10      -       -
      1.2     1000      20    3.0   <0.1%
      1.3     1200      40   16.3   <0.1%  suspect
      1.4     1200     104   22.4   99.9%  suspect
      1.5        0       -   15.4   <0.1%  suspect, not driven
      1.6     1000     100   15.4   <0.1%  suspect
      1.7      500      50    1.4   <0.1%

      The split just before 1.4 scores highest:
                      Before          After           Used
      Floor  Payload   hours  faults  hours  faults  hours  faults
      epoxy  full       1700      50   1000     100   2700     150
      steel  full       1000      20   1700     154   2700     174
      Total             2700      70   2700     254   5400     324

      """
    expect report_for(header + rows, "--since 1.1") == stdout
  })
}

test "a span is widened within the reported stretch, and without bad robots" with scenarios {
  with_tool(() => {
    rows = """
      1.0,epoxy,full,1000,9000,R1
      1.0,steel,full,1000,9000,R1
      1.1,epoxy,full,1000,20,R1
      1.2,epoxy,full,200,20,R1
      1.3,epoxy,full,1000,100,R1
      1.3,epoxy,full,100,200,R7
      1.2,steel,full,1000,20,R1
      1.3,steel,full,200,4,R1
      1.4,steel,full,1000,100,R1
      """
    expect report_for(robot_header + rows, "--robot-column robot").lines()[..5] == [
      "Suspects: 1.2 to 1.4 (3 builds, 99.9% chance)",
      "Next trial: drive 1.2 and 1.3 for 232 hours each on floor steel with payload full, to narrow the span, without robots R7 and R1",
      "Bad robot: R7 (100 h, 200 faults), set aside for 200 faults where its peers' rates give 10.0",
      "Caution: without robot R1, these builds would have no suspects",
      "Cut before 1.1, where the fault became less common",
    ]
  })
}
