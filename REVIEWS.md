# Reviews

## 2027-01-07, at 56174ce
Two bugs were found. Each blames the wrong build at 99.9%, with no warning.

### Bug 1: an unnumbered trial build comes after the second, if its label goes on
    build,floor,payload,hours,faults
    2.3-arm,epoxy,full,100,2
    2.4-beta-arm,epoxy,full,100,40
    2.4-beta2-arm,epoxy,full,100,40
    2.4-arm,epoxy,full,100,40

**The right answer** is `Suspect: 2.4-beta-arm`, with the builds in the order above. strverscmp puts `2.4-beta-arm` before `2.4-beta2-arm`. SPEC.md corrects it only to put trial builds before their release, and NOTES.md says that "trial builds of one release keep strverscmp's order". NOTES.md also says that separators beside a trial word don't affect the order, but no owner would want that to put the second beta before the first.

**The program** lists `2.4-beta2-arm` first, prints `Suspect: 2.4-beta2-arm (99.9% chance)`, and gives the guilty build `<0.1%`. With `--since 2.4-beta-arm`, it sets the newer beta aside as older.

These pairs are reversed too, against strverscmp and their real order:
- `2.4-beta-20260105` and `2.4-beta2-20260112`
- `2.4-rc-3-gabc123`, as `git describe` writes it, and `2.4-rc2`
- `fw-2.4-rc.bin` and `fw-2.4-rc2.bin`
- `2.4-beta-hotfix` and `2.4-beta2`

### Bug 2: two rises get a build between them blamed, though nothing changed there
    build,floor,payload,hours,faults
    1.1,epoxy,full,1000,20
    1.2,epoxy,full,200,20
    1.3,epoxy,full,1000,100
    1.2,steel,full,1000,20
    1.3,steel,full,200,4
    1.4,steel,full,1000,100

Faults in 100 hours go 2, 10, 10 on epoxy, and 2, 2, 10 on steel. So they rose at 1.2 on epoxy, and at 1.4 on steel.

**The right answer** names 1.2 or 1.4, or a span that holds one of them. 1.3 was driven beside 1.2 on both floors, and has exactly its rate on each. Rule 5 of NOTES.md says that nobody is blamed without evidence. README.md's limit, "one rise is named in a stretch", allows a rise to be missed, but not a build with no rise to be named.

**The program** prints `Suspect: 1.3 (99.9% chance)`, and gives 1.2 and 1.4 `<0.1%` each. With 1,000 hours in every row, at the same rates, it blames 1.4.

### For the owner to decide
Each of these was tried, follows the written rules, and could hurt a user. Counts are faults in 100 hours of each build, unless hours are given.

- **The same rows twice count as twice the evidence.** 4 and 13 give no suspects, at 81.9%. With those rows repeated, as when two exports overlap, the second build is blamed at 97.4%, with no warning.
- **Some usual labels go in the wrong order, with no warning.** `2.4-field-test1`, `2.4b1` and `2.4.0-rc1` each come after `2.4`, which is then blamed for their fault. The first has a usual trial word, so a user wouldn't think of adding one. `2.4-beta1` is likewise blamed for `2.4-dev1`.
- **Ditto marks in a column of notes swallow a row.** If two rows in a row end in a bare `"`, CSV reads the second as part of the first's note. With 2, 2, 40 and 40, and the marks on 1.2 and 1.3, 1.3 vanishes and 1.4 is blamed.
- **One robot that logs no faults gets the sound ones set aside.** Two robots each have 10 and then 40, and a third has 0 in 300 hours of each build. The two are called bad, there are no suspects, and the next trial is to be run without them.
- **Robots that drove alone can get a build blamed with no caution.** That happens if there are two of them, or if the stretch also has a real rise: with 2, 20 and 20, and one robot's 200 on 1.4, it blames 1.4. A robot that's twice as bad got a build blamed too, though with a caution.
- **A rise can stay hidden.** 2, 2, 40, 40, 2, 2, 40, 40 says nothing of the seventh build. One 2 with five 40s on each side gives no suspects.
- **A rise of under about 5% is reported as no rise, however much is driven.** In 100,000 hours each, 100,000 and 104,000 faults give "the chance of a rise is <0.1%". README.md's limits don't mention this.
- **The "as asked" brackets leave out a bad robot's driving,** as the open question in NOTES.md says.

### What was tried, with nothing else found
- 9,000 random files, with and without `--since` and `--robot-column`, against a separate model. The exit codes, suspects, cuts, bad robots, cautions and totals all agreed. 3,000 more with extreme hours and counts caused no panic.
- 24,000 histories with no noise, uneven hours and two rates shared by all floors. None had suspects that held no rise.
- Labels against glibc's own strverscmp, with trial words, dates and leading zeros.
- Odd numbers, byte-order marks, line endings, quotes, blank rows, a repeated header, bad UTF-8, a link, a pipe, and the report fed back in.
- A million rows of a thousand robots (2 seconds), 500,000 robots or conditions, 2,000 columns, 3 MB labels, and the largest totals.
