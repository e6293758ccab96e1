# Notes

## Open questions
- **Which suffixes mark a trial build?** SPEC.md doesn't list them. We take alpha, beta, dev, nightly, pre, preview, rc, snapshot, test and trial, and the user can add more. Any other suffix, such as `-hotfix1`, stays after its release. Trial builds of one release keep strverscmp's order, so `dev` comes between `beta` and `rc`.
- **How much evidence supports a span?** We ask for a 95% chance, starting from even odds that the fault rose at all.
- **What if the fault rose twice, or rose and was mended?** We look for one lasting rise. Such a history has to be cut into shorter ones.
- **What do faults with no driving time mean?** They have no rate, and dropping them would flatter the build, so the file is refused.

## Rules that must always hold
1. Builds are never compared across different floors or payloads.
2. A build with no driving time is never counted as fault-free.
3. Hours and faults on the two sides of a split add up exactly to the totals used.
4. A trial build comes before its final release, and build 10 comes after build 9.
5. The span of suspects is the narrowest that the evidence supports, and nobody is blamed without that evidence.
6. No row is dropped or rounded in silence. A row that can't be used stops the run, and is named.
