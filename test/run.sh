#!/bin/sh
# Tests the output and exit codes of the built program, $PROGRAM. It runs in an empty folder.
set -eu

# Runs a command, saves what it prints in the files out and err, and checks its exit code.
expect_exit() {
  expected_code=$1
  shift
  code=0
  "$@" > out 2> err || code=$?
  if [ "$code" != "$expected_code" ]; then
    echo "$*: expected exit code $expected_code, but got $code: $(cat err)"
    exit 1
  fi
}

expect_text() {
  grep -qF -- "$2" "$1" || { echo "expected '$2' in $1, but got: $(cat "$1")"; exit 1; }
}

expect_exit 0 "$PROGRAM" sample
mv out barn.txt
expect_exit 0 "$PROGRAM" date barn.txt
expect_text out 'Clearly dated: 4 of 6 beams.'
expect_text out 'NO CONVINCING MATCH'

# With a second copy of each chronology that's out by a year, no beam can be dated.
sed -n '/^chronology/,$p' barn.txt | sed 's/^first-year 1421/first-year 1422/' > misdated.txt
expect_exit 0 "$PROGRAM" date barn.txt misdated.txt
expect_text out 'beam-1 (143 rings): TOO CLOSE TO CALL'
expect_text out 'Clearly dated: 0 of 6 beams.'

printf 'beam sill\nouter bark\n12 x\n' > typo.txt
expect_exit 1 "$PROGRAM" date barn.txt typo.txt
expect_text err 'typo.txt:3:'

expect_exit 2 "$PROGRAM" date missing
expect_text err 'no such file or folder'

expect_exit 0 "$PROGRAM" --help
expect_text out usage
