// Reports in which the order of trial builds decides who is blamed.
import server/scenarios { run_command }
import ./command { header, report_for, with_tool }

test "--trial-suffix adds a word" with scenarios {
  with_tool(() => {
    rows = "1.0,epoxy,full,100,50\n1.0-field2,epoxy,full,100,1\n"
    expect report_for(header + rows).starts_with("No suspects yet")
    expect report_for(header + rows, "--trial-suffix field").lines()[0]
      == "Suspect: 1.0 (99.9% chance)"
    expect run_command("--trial-suffix field2").exit_code == 2
  })
}

test "a prerelease is blamed, and not the release that follows it" with scenarios {
  with_tool(() => {
    rows = """
      2.4,epoxy,full,100,40
      2.4-prerelease,epoxy,full,100,41
      2.3,epoxy,full,100,2
      2.3-Testing2,epoxy,full,100,3
      """
    expect report_for(header + rows) == """
      Suspect: 2.4-prerelease (99.9% chance)
      Next trial: drive 2.3 and 2.4-prerelease for 24 hours each on floor epoxy with payload full, to confirm

      Build           Hours  Faults  Score  Chance
      2.3-Testing2      100       3      -       -
      2.3               100       2    5.8   <0.1%
      2.4-prerelease    100      41   16.7   99.9%  suspect
      2.4               100      40    3.2   <0.1%

      The split just before 2.4-prerelease scores highest:
                      Before          After           Used
      Floor  Payload   hours  faults  hours  faults  hours  faults
      epoxy  full        200       5    200      81    400      86
      Total              200       5    200      81    400      86

      """
  })
}

test "the first beta is blamed, and not the second" with scenarios {
  with_tool(() => {
    rows = """
      2.4-arm,epoxy,full,100,40
      2.4-beta2-arm,epoxy,full,100,40
      2.4-beta.3-arm,epoxy,full,100,40
      2.4-beta-arm,epoxy,full,100,40
      2.3-arm,epoxy,full,100,2
      """
    expect report_for(header + rows) == """
      Suspect: 2.4-beta-arm (99.9% chance)
      Next trial: drive 2.3-arm and 2.4-beta-arm for 23 hours each on floor epoxy with payload full, to confirm

      Build           Hours  Faults  Score  Chance
      2.3-arm           100       2      -       -
      2.4-beta-arm      100      40   11.5   99.9%  suspect
      2.4-beta2-arm     100      40    2.3   <0.1%
      2.4-beta.3-arm    100      40    0.6   <0.1%
      2.4-arm           100      40   -0.1   <0.1%

      The split just before 2.4-beta-arm scores highest:
                      Before          After           Used
      Floor  Payload   hours  faults  hours  faults  hours  faults
      epoxy  full        100       2    400     160    500     162
      Total              100       2    400     160    500     162

      """
  })
}
