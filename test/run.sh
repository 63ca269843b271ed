#!/bin/sh
# Tests the output and exit codes of the built program, $PROGRAM. It runs in an empty folder.
set -eu

# Runs a command, saves what it prints in the files out and err, and checks its exit code.
expect_exit() {
  expected_code=$1
  shift
  code=0
  "$@" > out 2> err || code=$?
  if [ "$code" != "$expected_code" ]; then
    echo "$*: expected exit code $expected_code, but got $code: $(cat err)"
    exit 1
  fi
}

expect_text() {
  grep -qF -- "$2" "$1" || { echo "expected '$2' in $1, but got: $(cat "$1")"; exit 1; }
}

example=$(dirname "$0")/../example
cp "$example/tips.json" "$example/farmers.json" .

expect_exit 0 "$PROGRAM" tips.json farmers.json --today 2027-04-15
expect_text out 'bola: CS1;2027-03-29;-,MAIZE_PLANT*,NPK*,'

expect_exit 1 "$PROGRAM" tips.json farmers.json --today 2027-04-01
expect_text err 'bola: the call on 2027-04-05 is marked as made'
expect_text out 'amina: CS1;'

expect_exit 2 "$PROGRAM" tips.json missing
expect_text err 'no such file or folder'

if [ -w /dev/full ]; then
  expect_exit 3 sh -c '"$PROGRAM" tips.json farmers.json --today 2027-04-15 > /dev/full'
fi

# There's far more output than a pipe holds, so the program sees that its reader has gone.
entry='{"plantings": {"maize": "2027-04-20"}, "first_call": "2027-04-19"}'
echo "{$(seq 5000 | sed "s/.*/\"&\": $entry/" | paste -sd, -)}" > many.json
{ "$PROGRAM" tips.json many.json --today 2027-04-15 || echo "$?" > code; } | head -n 1 > out
expect_text code 141

expect_exit 0 "$PROGRAM" --help
expect_text out usage
