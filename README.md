# whichbuild

Reads field trials of a robot's firmware builds, and finds the build in which a fault became more common. It prints the narrowest span of suspects that the evidence supports, and the trial to run next.

It needs Linux with glibc, and a C compiler to build. Keep the folder main.foreign beside the program.

    stet build
    tmp/main examples/trials.csv

That prints:

    Suspects: 2.10.0-rc2 to 2.10.0 (2 builds, 99.9% chance)
    Next trial: drive 2.10.0-rc2 for 71 hours on floor epoxy with payload 300kg, to narrow the span

    Build        Hours  Faults  Score  Chance
    2.9.0        330.5      13      -       -
    2.9.1          275       3    2.1   <0.1%
    2.10.0-rc1  290.25      15    4.0   <0.1%
    2.10.0-rc2       0       -   10.9   49.9%  suspect, not driven
    2.10.0         250      48   10.9   49.9%  suspect
    2.10.1         190      37    1.3   <0.1%
    2.10.2        75.5      25   -0.3   <0.1%

    The split just before 2.10.0 scores highest:
                       Before          After             Used
    Floor     Payload   hours  faults  hours  faults    hours  faults
    concrete  300kg       260      21     90      31      350      52
    epoxy     300kg    540.75      10    290      32   830.75      42
    Total              800.75      31    380      63  1180.75      94
    Left out: floor epoxy with payload empty, driven only before the split (95 h, 0 faults)
    Left out: floor steel with payload 300kg, driven only after the split (135.5 h, 47 faults)

## The input
The input is CSV, from a file or from standard input. It needs the columns `build`, `floor`, `payload`, `hours` and `faults`, and any others are ignored. Rows can come in any order. To list a build that nobody has driven, give it a row with 0 hours and 0 faults.

Builds go in the order of glibc's `strverscmp`, except that a trial build such as `2.4-rc1` comes before `2.4`. The trial words are alpha, beta, dev, nightly, pre, preview, rc, snapshot, test and trial. This adds one, for labels such as `2.4-field3`:

    tmp/main --trial-suffix field examples/trials.csv

It exits with 0 if it prints a report, with or without suspects, 1 if the trials can't be used, 2 for a wrong option or a file that can't be read, and 3 if the output was lost.

## The report
- **Hours** and **Faults** are a build's totals under all conditions. They're only there to check against your records.
- **Score** says how much better a rise at that build explains the faults than no rise does, as a power of ten, so 2.0 is a hundred times better. Each floor and payload is compared only with itself, before the build and from it on. A dash means that there's nothing to compare.
- **Chance** is the chance that the rise began at that build. What's left of 100% is the chance that there was none.
- **Suspects** are the narrowest span with a chance of 95% or more. "No suspects yet" doesn't mean that the builds are free of faults.
- **The last table** shows where each hour and fault went at the split with the highest score.

The chances assume one lasting rise, and faults that come independently at a steady rate under each condition. If faults come in bursts, as from one bad robot, the chances are too confident. src/scores.stet has the method.

## What's proved
Once the trials are read and their builds are numbered:
- Each trial with driving time is filed under its own floor and payload, and no other. Every split is made from one such group.
- A split has driving time on both sides. Each trial in the group is on its own build's side, and the hours and faults of the two sides add up exactly to the group's.
- Given each build's chance, the suspects hold at least 95%, and no narrower span does without parting a build that has no evidence from the next. If there's such a span, suspects are named.
- The build just before the suspects was driven, unless it's the oldest, and so was the last suspect, unless it's the newest.

Also, once labels are cut at their trial suffixes, a trial build compares as older than its release, whatever the C code answers.

## What's only tested
- Reading the CSV, finding the suffixes, `strverscmp` itself and the sorted order.
- That no split is missed, and the scores and chances, which use floating point. Scores are compared with a plain model. In simulated histories, under 5% blame a build when nothing changed, and at least 95% of the spans hold the true build.
- The next trial. Following the advice in simulation finds the true build at least 95 times in 100.
- The report's text, including its Total row.
- Size. A million trials of 100,000 builds take under ten seconds.

That the file's totals fit in exact numbers is checked as it's read.
