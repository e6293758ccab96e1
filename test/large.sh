#!/bin/sh
# Runs the built program, $PROGRAM, on a million trials, with many builds or many conditions.
set -eu

# Writes trials of $1 builds on $2 floors, in a scrambled order. The floors differ fivefold, and
# faults are four times as common from build $3 on. Every other build is a release candidate.
# If there's a $4, faults are twenty times as common before that build.
trials() {
  awk -v builds="$1" -v floors="$2" -v culprit="$3" -v mended="${4:-0}" 'BEGIN {
    print "build,floor,payload,hours,faults"
    for (row = 0; row < 1000000; row++) {
      build = (row * 7919) % builds
      floor = (int(row / builds) + build * 31) % floors
      faults = (1 + floor % 5) * (build >= culprit ? 4 : build < mended ? 20 : 1)
      printf "1.%d%s,f%d,full,10.1,%d\n", build / 2, build % 2 ? "" : "-rc1", floor, faults
    }
  }'
}

expect_line() {
  grep -q -- "$1" out || { echo "expected '$1', but got: $(head -n 3 out)"; exit 1; }
}

trials 100000 10 61234 | "$PROGRAM" > out
expect_line '^Suspect: 1.30617-rc1 ('
expect_line '^Total .* 10100000 '

trials 20 50000 7 | "$PROGRAM" > out
expect_line '^Suspect: 1.3 ('
expect_line '^Total .* 10100000 '

trials 100000 10 61234 30000 | "$PROGRAM" > out
expect_line '^Suspect: 1.30617-rc1 ('
expect_line '^Set aside: 1.0-rc1 to 1.14999 (3030000 h, 18,000,000 faults)$'
expect_line '^Total .* 7070000 '
