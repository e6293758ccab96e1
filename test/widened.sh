#!/bin/sh
# Runs the built program, $PROGRAM, on a million trials of 100,000 builds, with a rise at each end.
# The middle build scores highest, so its span has to be widened all the way.
set -eu

trials() {
  cat <<'END'
build,floor,payload,hours,faults
1.0,epoxy,full,1000,200
1.1,epoxy,full,10,10
1.50000,epoxy,full,1000,1000
1.49999,steel,full,1000,200
1.99998,steel,full,10,2
1.99999,steel,full,1000,1000
END
  awk 'BEGIN { for (row = 6; row < 1000000; row++) printf "1.%d,tile,full,10,1\n", row % 100000 }'
}

trials | "$PROGRAM" > out
grep -q '^Suspects: 1.1 to 1.99999 (99999 builds, ' out &&
  grep -q '^Next trial: drive 1.49999 and 1.50000 .* to narrow the span$' out ||
  { echo "expected the widest span, but got: $(head -n 2 out)"; exit 1; }
