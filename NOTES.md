# Notes

## Rules that must always hold
1. Builds are never compared across different floors or payloads, so a change of either is never taken for a rise or a fall. A robot is only ever compared with others on the same build, floor and payload.
2. A build with no driving time is never counted as fault-free, or taken for a fall.
3. Every hour and fault of the file is counted once: under a bad robot, in the stretch that's reported, or in builds that are set aside. Those on the two sides of a split add up exactly to the totals used.
4. A trial build comes before its final release, and build 10 comes after build 9. A trial word with no number comes before that word's numbered trials of the same release, however its label goes on.
5. The span of suspects is the narrowest that the evidence supports, and nobody is blamed without that evidence. The suspects and the build before them, by themselves, always favor a rise. Widening a span to that end never drops a suspect, or changes whether there are any.
6. No row is dropped or rounded in silence. A row that can't be used stops the run, and is named. Bare ditto marks never make a row vanish in silence.
7. A file that names suspects without being cut, once any bad robots and any builds before `--since` are set aside, isn't cut.
8. No build before the one that `--since` names is ever a suspect, or part of the next trial.

## Other rules
These are the ones that neither SPEC.md nor README.md gives.

### The input
- Builds, floors, payloads and robots are matched by their exact spelling, after spaces at either end are trimmed. So `300kg` and `300 kg` are never compared, and an invisible character, such as a zero-width space, makes another name.
- Headings, and the NAME of `--robot-column`, are trimmed too, and their letters from a to z match in either case. Messages give them in lower case. Each column that's used has to be there once, but others can share a name.
- A row is refused if it has faults but no driving time, or a name that's blank or has a control character. A row with no hours can leave its floor and payload blank.
- Hours have at most six decimal places. A file's hours can total about 9 trillion, and its faults about 9 quintillion.
- The rule for ditto marks covers the header, and a quoted cell that's never properly closed. Its spaces include tabs and no-break spaces, and a CR alone is a line break. A problem on an earlier line is named first.
- The BUILD of `--since` is trimmed like a label, and messages name it that way. A file that can't be used is refused for that, whatever BUILD is. The newest build is refused as the newest, even if it has no driving either.

### The order of builds
- Builds are ordered once, for the whole file, before any are set aside.
- A trial word can be in either case. It counts if it's a whole word that follows a digit or a separator, which is a space or any punctuation or symbol but `+`. Any other suffix stays after its release, with no warning, so `2.4b1` needs `--trial-suffix b`.
- A trial word before a label's first digit is part of the product's name, as in `amr-test-2.4`, unless what's before it is a build in the file. So `orion-rc1` is a trial of `orion` if `orion` has a row. After the first digit, it counts even in the middle of a label, so `amr2-dev-1.2` is a trial of `amr2`, and comes before `amr2-1.0`.
- Separators beside a trial word, or at the end of a trial build's label, don't affect the order. But two spellings of one trial build, such as `2.4-rc1` and `2.4RC1`, are separate builds, in strverscmp's order.
- Trial words have no ranking by stage. Trial builds of one release keep strverscmp's order, so `dev` and `pre-alpha` come after `beta`.
- A second trial word makes a trial of a trial build, so `2.4-rc1-test` comes before `2.4-rc1`.
- Labels go by their spelling. `2.4` isn't the release of `2.4.0-rc1`, which comes after it, and `V2.5` comes before `v2.4`. As in strverscmp, a number with a leading zero is read as a fraction, so `1.010` comes before `1.09`.

### The report
- A build with no evidence, whether or not it was driven, is a suspect just when the next build is, unless it's the oldest or the newest of its stretch.
- If several spans are as narrow, only the one that's chosen is checked by itself, and it's widened if it fails.
- The next trial is under the condition that shows the likeliest rise best, however faintly. If there are no suspects, and no condition favors that rise by itself, it's where the stretch's oldest and newest builds have been compared least. Up to its limit, it's long enough to show that rise, or with no suspects a doubling.
- Chances are rounded down, and none is shown above 99.9%. The faults that a bad robot's peers' rates give are rounded to the nearest tenth, and a half goes up, so 0.25 prints as 0.3.
- A build that had no driving time in the file says "not driven", even if its row names a bad robot.
- The builds before `--since` get their line even if nobody drove them, with 0 h and 0 faults.
