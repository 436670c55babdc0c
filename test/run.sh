#!/bin/sh
# Tests the output and exit codes of the built program, $PROGRAM. It runs in an empty folder.
set -eu

# Runs a command, saves what it prints in the files out and err, and checks its exit code.
expect_exit() {
  expected_code=$1
  shift
  code=0
  "$@" > out 2> err || code=$?
  if [ "$code" != "$expected_code" ]; then
    echo "$*: expected exit code $expected_code, but got $code: $(cat err)"
    exit 1
  fi
}

expect_text() {
  grep -qF -- "$2" "$1" || { echo "expected '$2' in $1, but got: $(cat "$1")"; exit 1; }
}

examples=$(dirname "$0")/../examples

expect_exit 0 "$PROGRAM" plan "$examples/request.json" "$examples/before.sml"
diff "$examples/plan.sml" out

expect_exit 1 "$PROGRAM" decode --csv "$examples/request.json" - < "$examples/conversation.sml"
expect_text out 'AR-0413,3,250.9,0.0023,118.6'
expect_text err 'expected one F4 for pressure'

expect_exit 4 "$PROGRAM" check "$examples/request.json" "$examples/recipes.json" \
  "$examples/conversation.sml"
expect_text out 'AR-0413: FAIL (AR2)'

expect_exit 2 "$PROGRAM" plan missing
expect_text err 'no such file or folder'

expect_exit 0 "$PROGRAM" --help
expect_text out usage
