# whichbuild

whichbuild is for people who test firmware on warehouse robots. When a fault such as stalling has become more common, it reads the records of your field trials and finds the firmware build in which that began. It prints the narrowest span of suspect builds that the evidence supports, and the trial to run next.

It only compares trials that ran on the same floor with the same payload, so a hard floor can't get a build blamed. A build that nobody drove is never counted as free of faults.

Its sums are proved, and so is its choice of the narrowest span, given each build's chance. The chances themselves are only tested, so it isn't proved that the right build is blamed. [What's proved](#whats-proved) and [What's only tested](#whats-only-tested) have the details.

## A first run
You need Linux with glibc, Stet and a C compiler. The input is a CSV file with a row for each trial, which says how many hours a build was driven and how many faults it had. This is examples/trials.csv:

    build,floor,payload,hours,faults
    2.9.0,epoxy,300kg,210.5,4
    2.9.0,concrete,300kg,120,9
    2.9.1,epoxy,300kg,180,3
    2.9.1,epoxy,empty,95,0
    2.10.0-rc1,epoxy,300kg,150.25,3
    2.10.0-rc1,concrete,300kg,140,12
    2.10.0-rc2,,,0,0
    2.10.0,epoxy,300kg,160,17
    2.10.0,concrete,300kg,90,31
    2.10.1,epoxy,300kg,130,15
    2.10.1,steel,300kg,60,22
    2.10.2,steel,300kg,75.5,25

From the top of the project, build the program and run it on that file:

    stet build
    tmp/main examples/trials.csv

It prints this report:

    Suspects: 2.10.0-rc2 to 2.10.0 (2 builds, 99.9% chance)
    Next trial: drive 2.10.0-rc2 for 71 hours on floor epoxy with payload 300kg, to narrow the span

    Build        Hours  Faults  Score  Chance
    2.9.0        330.5      13      -       -
    2.9.1          275       3    1.9   <0.1%
    2.10.0-rc1  290.25      15    3.9   <0.1%
    2.10.0-rc2       0       -   10.7   49.9%  suspect, not driven
    2.10.0         250      48   10.7   49.9%  suspect
    2.10.1         190      37    1.3   <0.1%
    2.10.2        75.5      25   -0.3   <0.1%

    The split just before 2.10.0 scores highest:
                       Before          After             Used
    Floor     Payload   hours  faults  hours  faults    hours  faults
    concrete  300kg       260      21     90      31      350      52
    epoxy     300kg    540.75      10    290      32   830.75      42
    Total              800.75      31    380      63  1180.75      94
    Left out: floor epoxy with payload empty, driven only before the split (95 h, 0 faults)
    Left out: floor steel with payload 300kg, driven only after the split (135.5 h, 47 faults)

So the fault became more common in 2.10.0-rc2 or in 2.10.0. Nobody has driven 2.10.0-rc2, so the trials can't tell which, and that's the build to drive next. Add that trial's row to the file, and run the program again.

If you move the program, keep the folder main.foreign beside it.

## Reading the report
- **Hours** and **Faults** are a build's totals on all floors and payloads. They're only there to check against your records.
- **Score** says how much better a rise at that build explains the faults than no rise does, as a power of ten, so 2.0 is a hundred times better. Each floor and payload is compared only with itself, before the build and from it on. A dash means that there's nothing to compare.
- **Chance** is the chance that the rise began at that build. What's left of 100% is the chance that there was none.
- **Suspects** are the narrowest span with a chance of 95% or more, widened if it doesn't show the rise by itself. The oldest build is never one, since there's nothing before it to compare with. "No suspects yet" doesn't mean that the builds are free of faults.
- **"No evidence"** marks a build that was only driven on floors and payloads that have no other build, or no fault.
- **The last table** shows where each hour and fault went at the split with the highest score.

The first table lists the builds oldest first, so check that its order is the real one. src/scores.stet describes the method behind the scores.

## Your own trials
The program reads CSV from the file that you name, or else from standard input. It needs the columns `build`, `floor`, `payload`, `hours` and `faults`, and any others are ignored, unless `--robot-column` names one. Rows can come in any order. To list a build that nobody has driven, give it a row with 0 hours and 0 faults. The file needs at least two builds, and some driving time.

Don't use `"` as a ditto mark, since CSV reads it as opening a quoted cell, which swallows the rows up to the next one. A file is refused if a quoted cell, in any column, holds a line break and begins, after any spaces, with a comma or a line break. That catches bare ditto marks, but not one with words after it (see [Limits](#limits)). Other notes of several lines are accepted.

## Options
| Option | When to use it |
|-|-|
| `--trial-suffix WORD` | Use it if your trial builds are marked by a word of your own, as in `2.4-field3`. You can give it several times. See [The order of builds](#the-order-of-builds). |
| `--robot-column NAME` | Use it if a column says which robot drove each trial, so that a bad robot doesn't get a build blamed. See [Telling a bad robot from a bad build](#telling-a-bad-robot-from-a-bad-build). |
| `--since BUILD` | Use it to look past an old rise that you already understand. See [Starting from a given build](#starting-from-a-given-build). |

These commands try each of them:

    tmp/main --trial-suffix field examples/trials.csv
    tmp/main --robot-column robot examples/robots.csv
    tmp/main --since 2.9.1 examples/trials.csv

The program exits with 0 if it prints a report, with or without suspects, 1 if the trials can't be used, 2 for a wrong option or a file that can't be read, and 3 if the output was lost. A closed pipe, as after `| head`, ends it quietly with 141.

## The rules
A first run doesn't need these details. From here on, a *condition* is one floor and payload.

### The order of builds
Builds go in the order of glibc's `strverscmp`, except that a trial build such as `2.4-rc1` comes before `2.4`. A trial with no number comes before that word's numbered ones, so `fw-2.4-rc.bin` comes before `fw-2.4-rc2.bin`. A number after separators is still the trial's, as in `2.4-beta.3`, even if it's really a date.

The trial words are alpha, beta, dev, nightly, pre, prerelease, preview, rc, snapshot, test, testing and trial. `--trial-suffix field` adds one, for labels such as `2.4-field3`.

### When the span is widened
A score pools the builds on each side, so rises at other builds, or of other sizes, can point at a build where nothing changed. To catch that, the span's builds and the one before it are scored by themselves, with no cuts and without bad robots.

- The span stands if their chance of a rise is above 50%. With nothing to compare, it's exactly 50%, which fails.
- Otherwise it's widened by one build at each end and checked again, then by two more, then four, and so on. It never takes in the report's oldest build, or passes its newest.
- Before each check, it's widened further until the build before it and its last build each have evidence, or are at the report's end.

The verdict and the "suspect" marks are the widened span's. The scores and chances stay as they were, so a suspect may show <0.1%. The next trial is the one for the narrowest span, but says "to narrow the span".

### The next trial
The next trial goes by the narrowest span, before any widening.

- With no suspects, it drives the oldest and newest builds of the report.
- If the span has one build, it drives that build and the one before.
- If the span has several, it drives the one that divides their chance most evenly. It also drives the build before the span, if the builds before the span total fewer hours than the chosen one will have. Likewise it drives the span's last build, if the builds from there on total fewer. Those hours are counted under the trial's condition.

### When the fault also became less common
A fault that was mended would hide its own return, so the builds are cut into stretches where it fell.

- All of the builds start as one stretch. A stretch that by itself names suspects, or shows no fall, stays whole. Any other is cut in two at its fall, and each part is treated the same way.
- A fall is scored as a rise would be if the stretch's builds came newest first. There is one if those chances total 95% or more. The cut goes at the split that scores highest, and the newest of a tie.
- The report covers the newest stretch that names suspects. If none does, it covers the newest stretch if that has two builds or more, driven or not, or else the newest with two driven builds. It's the report that those builds alone would get. If there's no such stretch, it covers the whole file, and lists no cuts.

A report on one stretch accounts for the others after "Next trial":

    Cut before 1.4 and 1.6, where the fault became less common
    Set aside: 1.1 to 1.3 (300 h, 1,600 faults), which has suspects too
    Set aside: 1.6 (100 h, 1 fault)

For the suspects of a stretch that was set aside, give its oldest build to `--since`, and leave out the rows of the builds after it.

### Telling a bad robot from a bad build
One robot with a worn wheel can get a build blamed. If the file says which robot drove each trial, name that column with `--robot-column`. It's matched like the five usual columns, and can't be one of them. Only a row with no hours may leave its robot blank. Bad robots are found in the whole file, before any cut:

- A group is one build, floor and payload. A robot shares a group if both it and another robot have driving time there. Those others are its peers.
- In a shared group with F faults, a robot with f of them and a share p of the hours has odds of 5^f / (1 + 4p)^F. Its odds are multiplied over its shared groups. They weigh five times its peers' rate against an equal rate.
- A robot is bad if its odds reach 20 times the number of robots with driving time in the file.
- All that reach that bar are set aside together. The rest are judged again without them, against the same bar, until a round finds none. Some robot is always left.

The report is the one that the file would get if the bad robots' rows had 0 hours and 0 faults. A build that so loses all of its driving says "driven only by bad robots".

A robot that drove alone has no peers to show it up. So if there are suspects, the reported stretch is scored again, with no cuts, without the robot that has the most of the faults in the last table's After column. If that leaves no suspects, there's a caution, though the verdict and the tables stay. For examples/robots.csv, these lines follow "Next trial", which then ends ", without robots R7 and R3":

    Bad robot: R7 (50 h, 25 faults), set aside for 25 faults where its peers' rates give 1.5
    Caution: without robot R3, these builds would have no suspects

The brackets hold all of the robot's driving. The 25 after them is its faults in shared groups, in the round that found it, and the 1.5 is what it would have had there at its peers' rates. Bad robots are listed with the most faults first. There and for the caution, a tie goes to the first name, byte by byte.

This rule has limits:
- **A robot needs sound peers to be found.** One that drove alone, or only beside others as bad, stays in. The caution tries just one robot, so two such robots can get a build blamed with no warning.
- **A caution doesn't say that the robot is bad.** A real rise gets one too, if only one robot drove the newer builds.
- **A robot that logs no faults can get sound ones set aside,** and a caution can rule the only robot out of the next trial.
- **A build that harms only some robots looks like bad robots.** If it only upsets one kind of motor, those robots may be set aside, and the build cleared.
- **A robot is judged on its whole history.** A long good record can hide a wheel that wore lately, and a bad robot's good hours are set aside with the rest.
- **A robot that's only twice as bad is usually missed,** however long it drives, and can still get a build blamed.
- **Odds that are within rounding of the bar** are worked out exactly if the robot's shared groups have at most 10,000 faults. With more, that robot isn't taken as bad.
- **Each round judges every robot again.** A million rows of a thousand robots took 2 to 9 seconds, and 7 to 11 when made to need a thousand rounds.

### Starting from a given build
An old rise that's already understood can hide a newer one. To look past it, name the build to start from with `--since`. That has to be a label in the file, spelled exactly, but it needn't have been driven. The whole file is still read, checked and ordered, and bad robots are still found in all of it.

The older builds are set aside, and aren't scored. The rest start as one stretch, which is cut or left whole on its own trials, and they stand for the whole file in the rules for cuts. The verdict, next trial, caution and tables come from them alone, so the build that you named is the oldest, and is never a suspect. This line follows any about robots, and comes before any cuts:

    Set aside: 1.1 to 1.4 (400 h, 84 faults), as asked

The brackets hold those builds' hours and faults under all conditions. A bad robot's are left out, since its own line counts them.

Naming the file's oldest build changes nothing. The program exits with 1 if the build isn't in the file, if it's the newest, or if there's no driving from it on but that of bad robots. A blank one is a wrong option.

## Limits
The examples here are faults in 100 hours of each build. The rule for robots has limits of its own, which are listed with it.

- **One rise is named in a stretch,** though its size may differ between conditions. A stretch that names suspects isn't cut, so 2, 2, 40, 40, 2, 2, 40, 40 blames the third build, and says nothing of the seventh. To look for a newer rise, start from the last suspect: if those builds are 1.1 to 1.8, `--since 1.3` blames 1.7. For an older one, run it on the builds before the first suspect.
- **Two rises can still get a build between them blamed,** and a rise of under about 5% isn't seen.
- **Repeated rows count twice,** and a file that's cut short may be accepted.
- **A ditto mark with words after it can lose rows.** `" but wet` is spelled just like the start of a real note of several lines, so it's accepted. If a later row has a bare `"`, the rows after the first mark, up to and including that one, vanish into the note, with no warning.
- **Some labels can be misplaced,** such as `2.4-beta-20260105`, `fw-2.4.1.bin` and `1.01`, so check the table's order.
- **A short dip can be missed.** A fall is judged on all of a stretch's driving on each side. One build with 2 faults, and five on each side with 40, shows neither a fall nor a rise.
- **The next trial can keep missing a rise that was since mended.** With no suspects, it drives only the oldest and newest builds. With 2, 2, 12, 2 and 2, eight trials in a row never drove the third.
- **The report may not cover the newest builds.** A suspect's fault may since have been mended, and the next trial stays within the reported stretch.
- **The chances take the cuts as certain,** though they come from the same trials. Each stretch is also another chance of a false alarm.
- **Faults are taken to be independent,** at a steady rate under each condition. If they come in bursts, as from a bad robot that isn't set aside, the chances are too confident. With five at a time, over a quarter of simulated histories with no rise had suspects.
- **Each cut has its parts scored again.** A million trials with 256 cuts took 33 seconds. At worst, each cut takes off only a build or two, and the time grows with the square of their number: 4,000 builds with 2,000 cuts took 11 seconds.
- **Each check of a span scores its trials again.** With most of a million trials in a span that was widened 16 times, that added five seconds.
- **Very many builds take a few seconds.** Timed by hand, a million trials of 100,000 builds take about six seconds if they name suspects uncut, eight if a fall has to be looked for, and twelve with one cut.

## What's proved
`stet prove` checks these rules for every input for which the program returns an answer. They're about what it works out, and they leave out everything in the next section.

**The rows.**
- If a file is accepted, it was read to its end, and each row that the CSV reader gave became a trial.
- Once its rows are read, a file is refused just when it has fewer than two builds or no driving time.
- Each label is listed as one build. Each trial keeps its own build, condition, robot, hours and faults.

**The order.** Once a label has been split into a release and a trial suffix, it compares as older than that release.

**The robots.**
- A robot is only compared with others on the same build, floor and payload, leaving out those already found bad. Both sides are exact sums.
- A trial is set aside just when its robot is listed as bad. A bad robot's hours and faults are the sums of its trials. Those and the trials that are left make up every hour and fault of the file.

The rules below are about the trials that are left.

**The start.** This is the build that `--since` names, or else the oldest.
- `--since` is accepted just when its build is in the file, isn't the newest, and there's driving time from it on.
- The reported stretch has no build before the start, and every suspect comes after the start.

**The stretches.**
- Each build is before the start or in just one stretch. Each of those parts has the sums of its own trials, and together they hold every hour and fault.
- If the builds from the start on name suspects as a whole, they aren't cut. Without `--since`, a file that isn't cut gets the whole file's scores and suspects.
- Of several stretches, the one reported is the newest that names suspects. If none does, it's the newest stretch if that has two builds or more, and otherwise the newest with two driven builds.
- The reported stretch has just its own builds, each with its own hours and faults.

The rules below are about the reported stretch, and "oldest" and "newest" mean within it.

**The sums.**
- Each trial with driving time is counted under its own condition, and no other.
- A condition has a split at a build just when it was driven both before that build and from it on. The two sides are the exact sums of that condition's trials.
- The last table uses each condition that has such a split. It lists each other one as left out, on the side where it was driven.
- In that table, each row adds up across, and the Total row is the sum of the others. What's used plus what's left out is every hour and fault of the stretch.
- Each build's Hours and Faults are the sums of its trials.

**The suspects.** These rules take the chances, and the check of a span by itself, as given.
- A build has evidence just when it was driven under a condition that has a fault and another driven build.
- The suspects hold at least 95% of the chance. The build before them has evidence, unless it's the oldest, and so does the last of them, unless it's the newest. A build that wasn't driven never has evidence.
- If any span meets that rule, the narrowest is found. Of two that are as narrow, it's the likelier, and then the older.
- Widening never drops a build of that span, or changes whether there are suspects. If that span passes the check by itself, it isn't widened.
- Widening stops only at a span that passes that check, or that has every build but the oldest, and so has the stretch's own chance of 95% or more.

**The next trial.**
- It drives every build that [its rule](#the-next-trial) calls for. The only others that it could add are the build before the narrowest span, and that span's last.
- It's planned as a confirmation just when there's one suspect.
- It's under a condition that's been driven. It lasts at least an hour, and no longer than that condition's hours so far, rounded up.

## What's only tested
`stet test --scripts` runs the tests. These parts have no proof.

- **Crashes.** That the program doesn't crash is tested on all of the inputs below.
- **Reading the file.** The header, and the names and numbers in the cells, are tested on generated files that have to read back exactly, or name the row that can't be used. With bare ditto marks typed into any cells, each row has to be read, or the first marked line named.
- **The order.** Finding the suffixes, `strverscmp` itself, the order among trial builds and the sorted list are tested on generated versions, which have to come out in the order of their numbers and suffixes.
- **The scores and chances.** They use floating point, and are compared with plain models, which also tests that the scoring keeps conditions apart. In simulated histories, under 5% blame a build when nothing changed, and after a fourfold rise, at least 95% of the spans hold the true build. A rise that's barely detectable is placed less well: about 90% of the spans held it, in a simulation run by hand.
- **Widening.** How a span is scored by itself, and how far it's widened, are compared with a plain model. In drawn histories with no noise, where each floor rises at its own build and by its own amount, some floor's rate has to rise between the build before the printed suspects and the last of them.
- **Falls and cuts.** Whether and where there's a fall is compared with a plain model that turns the builds around. That also tests that a stretch's trials keep their own floor, payload and robot, after a cut or a later start. On generated trials, a change of floor or payload, or a build that wasn't driven, is never a fall, and in short histories, a fault that's mended and then clearly comes back is found. In simulation, under 5% of histories with no change are cut, and under 5% with just a fall blame a build.
- **Bad robots.** For drawn fleets, a plain model in exact fractions checks which robots are bad, their order, their peers' rates and the caution, and so that each shared group counts just once. The whole report is compared with that of the file with the bad robots' rows at zero. On generated trials, a hard floor, payload or build never makes a robot bad. In simulation, with one robot in twenty ten times as bad, over 40% of histories blame a build without the option, and under 5% with it. With like robots, under 5% have one set aside. Another test checks that without `--robot-column`, a column of robots changes nothing.
- **A later start.** With `--since`, the scores, cuts, caution and next trial have to be those of the builds from the start on, and the bad robots those of the whole file. Whole reports on generated files and drawn fleets are compared with the plain models. Trimming the label is tested on a fixed file.
- **The next trial.** Tests check which condition it's under, that it's long enough, and that it adds no build without need. Following the advice in simulation finds the build of a threefold rise at least 95 times in 100.
- **The printed report.** Tests check its text, the choice of the split that's shown, and that the command passes each step's answer to the next. For generated files, the verdict, the cuts, what's set aside and both tables are compared with the file's rows and with the scores. The line about the next trial is compared with the advice. The exit codes are tested on fixed files.
- **Size.** A script checks the answers for a million trials, of 100,000 builds or 50,000 conditions, with a fall, with a widened span, from a later start, and of a thousand robots.

## What's checked as it runs
As it reads a file, the program checks that the totals fit in exact numbers. On every run it also checks that no count is negative, that there are no faults without driving time, and that no label with a zero byte reaches the C code.
