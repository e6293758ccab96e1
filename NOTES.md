# Notes

## Open questions
- Should a ditto mark with words after it, as in `" but wet`, be refused too? If a later row has a bare `"`, the two read as one note of several lines, and the rows in it vanish, against rule 6. It's accepted, since it's spelled just as a real note is, and those have to stay accepted.

## Rules that must always hold
1. Builds are never compared across different floors or payloads.
2. A build with no driving time is never counted as fault-free.
3. Hours and faults on the two sides of a split add up exactly to the totals used.
4. A trial build comes before its final release, and build 10 comes after build 9. A trial word with no number comes before that word's numbered trials of the same release, however its label goes on.
5. The span of suspects is the narrowest that the evidence supports, and nobody is blamed without that evidence. The suspects and the build before them, by themselves, always favor a rise. Widening a span to that end never drops a suspect, or changes whether there are any.
6. No row is dropped or rounded in silence. A row that can't be used stops the run, and is named. Ditto marks never make a row vanish in silence.
7. A file that names suspects without being cut, once any bad robots and any builds before `--since` are set aside, isn't cut.
8. Every hour and fault of the file is counted once: under a bad robot, in the stretch that's reported, or in one that's set aside.
9. A change of floor or payload, or a build that wasn't driven, is never taken for a fall.
10. A robot is only ever compared with others on the same build, floor and payload.
11. Without `--robot-column`, a column of robots is ignored like any other.
12. No build before the one that `--since` names is ever a suspect, or part of the next trial.

## Other rules
- Builds, floors, payloads and robots are matched by their exact spelling, after spaces at either end are trimmed. So `300kg` and `300 kg` are never compared, and an invisible character, such as a zero-width space, makes another name.
- Column names and trial words can be in either case. Each of the five columns has to be there once, as does the column of robots if one is named, but others can share a name.
- The NAME of `--robot-column` is trimmed like a heading, and only its letters from a to z match in either case. Messages call the column by that name, in lower case.
- The faults that a bad robot's peers' rates give are rounded to the nearest tenth, and a half goes up, so 0.25 prints as 0.3.
- The BUILD of `--since` is trimmed like a label, and messages name it that way. A file that can't be used is refused for that, whatever BUILD is. The newest build is refused as the newest, even if it has no driving either.
- The builds before BUILD get their line even if nobody drove them, with 0 h and 0 faults.
- A trial word counts if it's a whole word that follows a digit or a separator, which is a space or any punctuation or symbol but `+`. Separators beside a trial word, or at the end of a trial build's label, don't affect the order.
- A trial word before a label's first digit is part of the product's name, as in `amr-test-2.4`, unless what's before it is a build in the file. So `orion-rc1` is a trial of `orion` if `orion` has a row.
- After the first digit, a trial word counts even in the middle of a label. So `amr2-dev-1.2` is a trial of `amr2`, and comes before `amr2-1.0`.
- A suffix that isn't a trial word stays after its release, with no warning. So `2.4b1` needs `--trial-suffix b`.
- Trial words have no ranking by stage. Trial builds of one release keep strverscmp's order, so `dev` and `pre-alpha` come after `beta`.
- Labels go by their spelling. `2.4` isn't the release of `2.4.0-rc1`, which comes after it, and `V2.5` comes before `v2.4`.
- A second trial word makes a trial of a trial build, so `2.4-rc1-test` comes before `2.4-rc1`.
- Two spellings of one trial build, such as `2.4-rc1` and `2.4RC1`, are separate builds, in strverscmp's order.
- As in strverscmp, a number with a leading zero is read as a fraction, so `1.010` comes before `1.09`.
- Hours have at most six decimal places. A file's hours can total about 9 trillion, and its faults about 9 quintillion.
- Rows that repeat are separate trials, and are added up.
- A blank name, or one with a control character, is refused. A row with no hours can leave its floor, payload and robot blank.
- The rule for ditto marks covers the header, and a quoted cell that's never properly closed. Its spaces include tabs and no-break spaces, and a CR alone is a line break. A problem on an earlier line is named first.
- A file is refused if it has fewer than two builds, or no driving time at all, or if a row has faults but no driving time.
- A build that had no driving time in the file says "not driven", even if its row names a bad robot.
- Builds are ordered once, for the whole file. The rules below apply to each stretch by itself, with its own oldest and newest builds.
- The oldest build is never a suspect, since there's nothing before it to compare with.
- A build has "no evidence" if each condition that it was driven under has no other build or no fault. Like one that wasn't driven, it's a suspect just when the next build is, unless it's the oldest or the newest.
- Of two spans that are equally narrow, the likelier is taken, and then the older. Only that one is checked by itself, and widened if it fails.
- Chances are rounded down, and none is shown above 99.9%.
- The next trial goes by the suspects before any widening. With several, it's of the one that divides their chance most evenly. The build before the suspects, or the last suspect, is driven too if its side of the span would otherwise have fewer hours than that one, under the trial's condition. With one suspect, it's of that build and the one before. With none, it's of the oldest and the newest.
- That trial is under the condition that shows the likeliest rise best, however faintly. If there are no suspects, and no condition favors that rise by itself, it's where the oldest and newest builds have been compared least. It's long enough to show that rise, or with no suspects a doubling, but no longer than the condition's hours so far, rounded up.
