#!/bin/sh
# Runs the built program, $PROGRAM, on a million trials, with many builds, conditions or robots.
set -eu

# Writes trials of $1 builds on $2 floors, in a scrambled order. The floors differ fivefold, and
# faults are four times as common from build $3 on. Every other build is a release candidate.
# If there's a $4, faults are twenty times as common before that build.
trials() {
  awk -v builds="$1" -v floors="$2" -v culprit="$3" -v mended="${4:-0}" 'BEGIN {
    print "build,floor,payload,hours,faults"
    for (row = 0; row < 1000000; row++) {
      build = (row * 7919) % builds
      floor = (int(row / builds) + build * 31) % floors
      faults = (1 + floor % 5) * (build >= culprit ? 4 : build < mended ? 20 : 1)
      printf "1.%d%s,f%d,full,10.1,%d\n", build / 2, build % 2 ? "" : "-rc1", floor, faults
    }
  }'
}

expect_line() {
  grep -q -- "$1" out || { echo "expected '$1', but got: $(head -n 3 out)"; exit 1; }
}

trials 100000 10 61234 | "$PROGRAM" > out
expect_line '^Suspect: 1.30617-rc1 ('
expect_line '^Total .* 10100000 '

trials 20 50000 7 | "$PROGRAM" > out
expect_line '^Suspect: 1.3 ('
expect_line '^Total .* 10100000 '

trials 100000 10 61234 30000 | "$PROGRAM" > out
expect_line '^Suspect: 1.30617-rc1 ('
expect_line '^Set aside: 1.0-rc1 to 1.14999 (3030000 h, 18,000,000 faults)$'
expect_line '^Total .* 7070000 '

trials 100000 10 61234 30000 | "$PROGRAM" --since 1.5000-rc1 > out
expect_line '^Suspect: 1.30617-rc1 ('
expect_line '^Set aside: 1.0-rc1 to 1.4999 (1010000 h, 6,000,000 faults), as asked$'
expect_line '^Set aside: 1.5000-rc1 to 1.14999 (2020000 h, 12,000,000 faults)$'
expect_line '^Total .* 7070000 '

# Writes trials of 100,000 builds, with a rise at each end. The middle build scores highest, so its
# span has to be widened all the way.
two_rises() {
  cat <<'END'
build,floor,payload,hours,faults
1.0,epoxy,full,1000,200
1.1,epoxy,full,10,10
1.50000,epoxy,full,1000,1000
1.49999,steel,full,1000,200
1.99998,steel,full,10,2
1.99999,steel,full,1000,1000
END
  awk 'BEGIN { for (row = 6; row < 1000000; row++) printf "1.%d,tile,full,10,1\n", row % 100000 }'
}

two_rises | "$PROGRAM" > out
expect_line '^Suspects: 1.1 to 1.99999 (99999 builds, '
expect_line '^Next trial: drive 1.49999 and 1.50000 .* to narrow the span$'

# Writes trials of a thousand robots on 998 builds, with faults four times as common from build 600
# on. The first $1 robots are bad. Each of those has a floor that it shares with just the next, whose
# own faults it hides, so that each takes a round of its own.
fleet() {
  awk -v bad="$1" 'BEGIN {
    print "build,floor,payload,hours,faults,robot"
    for (robot = 0; robot < 1000; robot++) {
      for (build = 0; build < 998; build++) {
        printf "1.%d,epoxy,full,10.1,%d,R%d\n", build, (build >= 600 ? 4 : 1), robot
      }
      if (robot < bad) {
        printf "1.0,f%d,full,100,100000,R%d\n", robot, robot
        printf "1.0,f%d,full,100,0,R%d\n", robot, robot + 1
      }
    }
  }'
}

fleet 998 | "$PROGRAM" --robot-column robot > out
expect_line '^Suspect: 1.600 ('
expect_line '^Bad robot: R997 (10279.8 h, 102,192 faults), .* 102,192 faults .* give 2192.0$'
expect_line '^Total .* 20159.6 '
[ "$(grep -c '^Bad robot' out)" = 998 ] || { echo "expected 998 bad robots"; exit 1; }
