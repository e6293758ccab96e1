# Reviews

Bugs 1 to 3 have since been fixed, as have the ditto marks and the next trial of builds known to be bad. The owner has left the other behaviors as they are.

## 2027-01-07, at 56174ce
Two bugs were found. Each blames the wrong build at 99.9%, with no warning.

### Bug 1: an unnumbered trial build comes after the second, if its label goes on
    build,floor,payload,hours,faults
    2.3-arm,epoxy,full,100,2
    2.4-beta-arm,epoxy,full,100,40
    2.4-beta2-arm,epoxy,full,100,40
    2.4-arm,epoxy,full,100,40

**The right answer** is `Suspect: 2.4-beta-arm`, with the builds in the order above. strverscmp puts `2.4-beta-arm` before `2.4-beta2-arm`. SPEC.md corrects it only to put trial builds before their release, and NOTES.md says that "trial builds of one release keep strverscmp's order". NOTES.md also says that separators beside a trial word don't affect the order, but no owner would want that to put the second beta before the first.

**The program** lists `2.4-beta2-arm` first, prints `Suspect: 2.4-beta2-arm (99.9% chance)`, and gives the guilty build `<0.1%`. With `--since 2.4-beta-arm`, it sets the newer beta aside as older.

These pairs are reversed too, against strverscmp and their real order:
- `2.4-beta-20260105` and `2.4-beta2-20260112`
- `2.4-rc-3-gabc123`, as `git describe` writes it, and `2.4-rc2`
- `fw-2.4-rc.bin` and `fw-2.4-rc2.bin`
- `2.4-beta-hotfix` and `2.4-beta2`

### Bug 2: two rises get a build between them blamed, though nothing changed there
    build,floor,payload,hours,faults
    1.1,epoxy,full,1000,20
    1.2,epoxy,full,200,20
    1.3,epoxy,full,1000,100
    1.2,steel,full,1000,20
    1.3,steel,full,200,4
    1.4,steel,full,1000,100

Faults in 100 hours go 2, 10, 10 on epoxy, and 2, 2, 10 on steel. So they rose at 1.2 on epoxy, and at 1.4 on steel.

**The right answer** names 1.2 or 1.4, or a span that holds one of them. 1.3 was driven beside 1.2 on both floors, and has exactly its rate on each. Rule 5 of NOTES.md says that nobody is blamed without evidence. README.md's limit, "one rise is named in a stretch", allows a rise to be missed, but not a build with no rise to be named.

**The program** prints `Suspect: 1.3 (99.9% chance)`, and gives 1.2 and 1.4 `<0.1%` each. With 1,000 hours in every row, at the same rates, it blames 1.4.

### For the owner to decide
Each of these was tried, follows the written rules, and could hurt a user. Counts are faults in 100 hours of each build, unless hours are given.

- **The same rows twice count as twice the evidence.** 4 and 13 give no suspects, at 81.9%. With those rows repeated, as when two exports overlap, the second build is blamed at 97.4%, with no warning.
- **Some usual labels go in the wrong order, with no warning.** `2.4-field-test1`, `2.4b1` and `2.4.0-rc1` each come after `2.4`, which is then blamed for their fault. The first has a usual trial word, so a user wouldn't think of adding one. `2.4-beta1` is likewise blamed for `2.4-dev1`.
- **Ditto marks in a column of notes swallow a row.** If two rows in a row end in a bare `"`, CSV reads the second as part of the first's note. With 2, 2, 40 and 40, and the marks on 1.2 and 1.3, 1.3 vanishes and 1.4 is blamed.
- **One robot that logs no faults gets the sound ones set aside.** Two robots each have 10 and then 40, and a third has 0 in 300 hours of each build. The two are called bad, there are no suspects, and the next trial is to be run without them.
- **Robots that drove alone can get a build blamed with no caution.** That happens if there are two of them, or if the stretch also has a real rise: with 2, 20 and 20, and one robot's 200 on 1.4, it blames 1.4. A robot that's twice as bad got a build blamed too, though with a caution.
- **A rise can stay hidden.** 2, 2, 40, 40, 2, 2, 40, 40 says nothing of the seventh build. One 2 with five 40s on each side gives no suspects.
- **A rise of under about 5% is reported as no rise, however much is driven.** In 100,000 hours each, 100,000 and 104,000 faults give "the chance of a rise is <0.1%". README.md's limits don't mention this.
- **The "as asked" brackets leave out a bad robot's driving,** as the open question in NOTES.md says.

### What was tried, with nothing else found
- 9,000 random files, with and without `--since` and `--robot-column`, against a separate model. The exit codes, suspects, cuts, bad robots, cautions and totals all agreed. 3,000 more with extreme hours and counts caused no panic.
- 24,000 histories with no noise, uneven hours and two rates shared by all floors. None had suspects that held no rise.
- Labels against glibc's own strverscmp, with trial words, dates and leading zeros.
- Odd numbers, byte-order marks, line endings, quotes, blank rows, a repeated header, bad UTF-8, a link, a pipe, and the report fed back in.
- A million rows of a thousand robots (2 seconds), 500,000 robots or conditions, 2,000 columns, 3 MB labels, and the largest totals.

## 2027-01-07, at 319920b
A second review of the same code, looking where the first didn't. One more bug was found. The two above are still open.

### Bug 3: a build whose faults doubled is cleared, if the rise is steeper under other conditions
    build,floor,payload,hours,faults
    1.1,epoxy,empty,1000,50
    1.2,epoxy,empty,1000,100
    1.1,epoxy,half,1000,20
    1.3,epoxy,half,1000,200
    1.1,epoxy,full,1000,20
    1.3,epoxy,full,1000,200
    1.1,steel,empty,1000,20
    1.3,steel,empty,1000,200
    1.1,steel,half,1000,20
    1.3,steel,half,1000,200
    1.1,steel,full,1000,20
    1.3,steel,full,1000,200
    1.1,tile,empty,1000,20
    1.3,tile,empty,1000,200
    1.1,tile,half,1000,20
    1.3,tile,half,1000,200
    1.1,tile,full,1000,20
    1.3,tile,full,1000,200

There's just one rise, at 1.2. It doubles the faults on epoxy with no load, which is the only place where 1.2 was driven. Under the other eight conditions it's tenfold.

**The right answer** is 1.2, or 1.2 to 1.3. The only trial of 1.2 shows it worse than 1.1, and no condition compares it with 1.3, so nothing clears it. SPEC.md asks for a span "that the evidence supports", as does rule 5 of NOTES.md, and README.md says that a rise's "size may differ between conditions".

**The program** prints `Suspect: 1.3 (99.9% chance)`, and gives 1.2 `<0.1%`, with no warning. The first two rows alone give `Suspect: 1.2 (99.8% chance)`. With 1.2 listed as not driven, the whole file gives `Suspects: 1.2 to 1.3`. So a trial that shows 1.2 to be bad takes it off the suspects. Running the next trial that it asks for does move the blame to 1.2.

It takes several conditions. With 20 and 40 faults in the first two rows, four others are enough, at 96.8%.

### For the owner to decide
Each of these was tried, follows the written rules, and could hurt a user. Counts are faults in 100 hours of each build, unless hours are given.

- **strverscmp itself reverses some ordinary releases, with no warning.** `fw-2.4.1.bin` comes before `fw-2.4.bin`, and is blamed for its fault at 99.9%. Endings such as `_arm` and `.Final` are reversed too. `1.0` comes after `1.01` and `1.02`, so 2, 40 and 40 are reported as a fall, with no suspects.
- **More trial builds go in the wrong order.** `orion-arm` is blamed for the fault of `orion-rc1-arm`, `2.4` for that of `rc-2.4`, and `2.4-beta-test2` for that of `2.4-beta1`.
- **A file that's cut short in its last number is accepted.** With 2, 2 and 40, losing the last digit and the newline leaves no suspects, with no warning.
- **The next trial can keep missing a rise that was since mended.** With 2, 2, 12, 2 and 2, eight trials in a row drove only the oldest and newest builds, for 21,000 hours in all, and never the third. About a third of simulated histories with a rise that might be mended still had no suspects after 40 trials.
- **The next trial can be of builds that are known to be bad.** With 40, 40, 2 and a new build that's not driven, it drives the first two.
- **A build can be cleared by floors where nothing is known to have risen.** In 1,000 hours each on epoxy, 1.1 has 20 faults and 1.3 has 400. If 1.1 and 1.2 each have 20 on eight other floors, 1.3 alone is blamed, at 95.2%, though 1.2 never drove on epoxy.
- **A build that harms three robots in ten is cleared.** Those three go from 2 to 40 together, and the rest stay at 2. All three are called bad robots, and the next trial is to be run without them, so it can't show the fault.
- **A wheel that wore lately gets a build blamed,** though with a caution. Five robots have 2 on each of 20 builds, except for one robot's 40 on the last. That build is blamed at 99.9%.
- **With just one robot in the file,** 2 and 40 give a next trial that's to be run "without robot R1".
- **Faults in bursts raise false alarms.** With five at a time and no rise, 30% of 2,000 histories of eight builds had suspects, as README.md warns.

### What was tried
- Following the printed next trial for up to 40 rounds, in 3,600 simulated histories with 1 to 30 conditions, where the rise reached all of them, reached one, or might be mended. None settled on a wrong build.
- 8,000 histories with no noise, patchy driving, and one rise of two sizes. One, with 20 conditions, had suspects that missed the rise, so files like bug 3's are rare at random.
- 4,000 with a fall on one floor, and a rise or another fall on a second. None blamed a wrong build, and shuffling the rows never changed a report.
- Labels in the styles of semantic versions, Debian, Maven, file names and code names. Line numbers in errors, after blank lines and quoted line breaks. UTF-16, and wide or combining characters.
- Repeated and empty arguments, closed streams, a full disk, and starting the program through a link, with no environment, or without main.foreign.
- 100,000 builds on one processor (8 seconds), eight such runs at once, and one that was paused and resumed. A million rows that rise and fall at every build (7 seconds), and a slow decline with 108 cuts (8 seconds).
