#!/bin/sh
# Tests the output and exit codes of the built program, $PROGRAM. It runs in an empty folder.
set -eu

# Runs a command, saves what it prints in the files out and err, and checks its exit code.
expect_exit() {
  expected_code=$1
  shift
  code=0
  "$@" > out 2> err || code=$?
  if [ "$code" != "$expected_code" ]; then
    echo "$*: expected exit code $expected_code, but got $code: $(cat err)"
    exit 1
  fi
}

expect_text() {
  grep -qF -- "$2" "$1" || { echo "expected '$2' in $1, but got: $(cat "$1")"; exit 1; }
}

printf '4 Structure\n  4.2 Loads\n  4.10 Finish\n' > approved
printf '4 Structure\n  4.2 Loads\n  + Fatigue\n  4.10 Finish\n' > revised
printf '4 Structure\n  4.2 Loads\n  4.2a Fatigue\n  4.10 Finish\n' > expected
expect_exit 0 "$PROGRAM" approved revised
head -n 4 out | diff expected -
expect_exit 0 "$PROGRAM" approved revised --out numbered
diff expected numbered

echo 'Test per 4.2 through 4.10.' > plan
expect_exit 1 "$PROGRAM" approved revised plan
expect_text out 'gained 4.2a (added)'

expect_exit 2 "$PROGRAM" approved missing
expect_text err 'no such file or folder'

expect_exit 0 "$PROGRAM" --help
expect_text out usage
