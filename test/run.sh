#!/bin/sh
# Tests the output and exit codes of the built program, $PROGRAM. It runs in an empty folder.
set -eu

# Runs a command, saves what it prints in the files out and err, and checks its exit code.
expect_exit() {
  expected_code=$1
  shift
  code=0
  "$@" > out 2> err || code=$?
  if [ "$code" != "$expected_code" ]; then
    echo "$*: expected exit code $expected_code, but got $code: $(cat err)"
    exit 1
  fi
}

expect_text() {
  grep -qF -- "$2" "$1" || { echo "expected '$2' in $1, but got: $(cat "$1")"; exit 1; }
}

examples=$(dirname "$0")/../examples

expect_exit 0 "$PROGRAM" "$examples/society.json" "$examples/isla.json"
diff "$examples/isla.txt" out

expect_exit 0 "$PROGRAM" "$examples/society.json" "$examples/isla.json" \
  --record "duncan as father of john: parish register: Luss baptisms, 1894"
expect_text out 'Recommended class: Lineal'

expect_exit 0 "$PROGRAM" "$examples/society.json" "$examples/isla.ged" \
  --applicant I1 --applied 2027-01-08 --approved I6=A-17
diff "$examples/isla.ged.txt" out

sed 's/statutory register/family tradition/' "$examples/isla.json" > weak.json
expect_exit 1 "$PROGRAM" "$examples/society.json" weak.json
expect_text out 'No class is supported.'

sed 's/"1894"/"circa 1894"/' "$examples/isla.json" > unreadable.json
expect_exit 2 "$PROGRAM" "$examples/society.json" unreadable.json
expect_text err 'must be a date such as'

expect_exit 0 "$PROGRAM" --help
expect_text out usage
