#!/bin/sh
# Tests the output and exit codes of the built program, $PROGRAM. It runs in an empty folder.
set -eu

# Runs a command, saves what it prints in the files out and err, and checks its exit code.
expect_exit() {
  expected_code=$1
  shift
  code=0
  "$@" > out 2> err || code=$?
  if [ "$code" != "$expected_code" ]; then
    echo "$*: expected exit code $expected_code, but got $code: $(cat err)"
    exit 1
  fi
}

expect_text() {
  grep -qF -- "$2" "$1" || { echo "expected '$2' in $1, but got: $(cat "$1")"; exit 1; }
}

cp "$(dirname "$0")"/../example/* .

expect_exit 0 "$PROGRAM" north.xml south.xml boundary.xml positions.xml
diff expected.txt out

expect_exit 0 "$PROGRAM" ./*.xml
diff expected.txt out

expect_exit 0 "$PROGRAM" --case ./*.xml
diff expected.m out
expect_text err 'Verdict: clean'

expect_exit 0 "$PROGRAM" --close feeder_breaker ./*.xml
diff expected_trial.txt out

expect_exit 1 "$PROGRAM" north.xml south.xml boundary.xml
expect_text out 'switch dam_breaker has no known position'

head -n 20 north.xml > cut.xml
expect_exit 2 "$PROGRAM" cut.xml
expect_text err 'cut.xml:21: unexpected EOF'
test ! -s out

expect_exit 2 "$PROGRAM" missing
expect_text err 'no such file or folder'

expect_exit 0 "$PROGRAM" --help
expect_text out usage
