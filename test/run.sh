#!/bin/sh
# Tests the output and exit codes of the built program, $PROGRAM. It runs in an empty folder.
set -eu

# Runs a command, saves what it prints in the files out and err, and checks its exit code.
expect_exit() {
  expected_code=$1
  shift
  code=0
  "$@" > out 2> err || code=$?
  if [ "$code" != "$expected_code" ]; then
    echo "$*: expected exit code $expected_code, but got $code: $(cat err)"
    exit 1
  fi
}

expect_text() {
  grep -qF -- "$2" "$1" || { echo "expected '$2' in $1, but got: $(cat "$1")"; exit 1; }
}

examples=$(dirname "$0")/../examples
"$PROGRAM" assemble "$examples/old.s" > old.bin
"$PROGRAM" assemble "$examples/new.s" > new.bin

expect_exit 1 "$PROGRAM" compare old.bin new.bin
diff "$examples/report.txt" out

expect_exit 1 "$PROGRAM" compare old.bin new.bin --expect "$examples/meant.txt"
expect_text out 'unexpected: edited function 0x0040 -> 0x0070'
expect_text out 'line 3 allows: added function 0x00c8 <at_least_zero>'
expect_text out 'changes: 4 = 3 allowed + 1 unexpected'

{ cat "$examples/meant.txt"; echo 'inside main'; } > meant.txt
expect_exit 0 "$PROGRAM" compare old.bin new.bin --expect meant.txt
expect_text out 'Everything is as expected.'

expect_exit 0 "$PROGRAM" compare new.bin new.bin
expect_text out 'Nothing changed.'

expect_exit 2 "$PROGRAM" assemble missing
expect_text err 'no such file or folder'
