#!/bin/sh
# Tests the output and exit codes of the built program, $PROGRAM. It runs in an empty folder.
set -eu

# Runs a command, saves what it prints in the files out and err, and checks its exit code.
expect_exit() {
  expected_code=$1
  shift
  code=0
  "$@" > out 2> err || code=$?
  if [ "$code" != "$expected_code" ]; then
    echo "$*: expected exit code $expected_code, but got $code: $(cat err)"
    exit 1
  fi
}

expect_text() {
  grep -qF -- "$2" "$1" || { echo "expected '$2' in $1, but got: $(cat "$1")"; exit 1; }
}

cat > trials.csv <<'END'
build,floor,payload,hours,faults
2.10,epoxy,full,100,40
2.10-rc1,epoxy,full,100,40
2.9,epoxy,full,100,2
END
expect_exit 0 "$PROGRAM" trials.csv
expect_text out 'Suspect: 2.10-rc1 ('
expect_text out 'Next trial: drive 2.9 and 2.10-rc1 for 23 hours each on floor epoxy with payload full'

expect_exit 2 "$PROGRAM" missing
expect_text err 'no such file or folder'

expect_exit 3 sh -c '"$PROGRAM" trials.csv > /dev/full'
expect_text err 'the output is incomplete'

expect_exit 0 "$PROGRAM" --help
expect_text out usage
