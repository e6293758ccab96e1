Suspects: 2.10.0-rc2 to 2.10.0 (2 builds, 99.9% chance)
Next trial: drive 2.10.0-rc2 for 71 hours on floor epoxy with payload 300kg, to narrow the span

Build        Hours  Faults  Score  Chance
2.9.0        330.5      13      -       -
2.9.1          275       3    1.9   <0.1%
2.10.0-rc1  290.25      15    3.9   <0.1%
2.10.0-rc2       0       -   10.7   49.9%  suspect, not driven
2.10.0         250      48   10.7   49.9%  suspect
2.10.1         190      37    1.3   <0.1%
2.10.2        75.5      25   -0.3   <0.1%

The split just before 2.10.0 scores highest:
                   Before          After             Used
Floor     Payload   hours  faults  hours  faults    hours  faults
concrete  300kg       260      21     90      31      350      52
epoxy     300kg    540.75      10    290      32   830.75      42
Total              800.75      31    380      63  1180.75      94
Left out: floor epoxy with payload empty, driven only before the split (95 h, 0 faults)
Left out: floor steel with payload 300kg, driven only after the split (135.5 h, 47 faults)
