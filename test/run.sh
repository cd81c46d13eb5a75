#!/bin/sh
# Tests the output and exit codes of the built program, $PROGRAM. It runs in an empty folder.
set -eu

# Runs a command, saves what it prints in the files out and err, and checks its exit code.
expect_exit() {
  expected_code=$1
  shift
  code=0
  "$@" > out 2> err || code=$?
  if [ "$code" != "$expected_code" ]; then
    echo "$*: expected exit code $expected_code, but got $code: $(cat err)"
    exit 1
  fi
}

expect_text() {
  grep -qF -- "$2" "$1" || { echo "expected '$2' in $1, but got: $(cat "$1")"; exit 1; }
}

printf '1. Is all data encrypted?\nAnswer:\n2. Insured?\nAnswer:\n' > original
printf '  1) Is most data encrypted?\r\nAnswer: Yes\r\n' > copy
expect_exit 0 "$PROGRAM" original copy
expect_text out '! REWORDED: Is [-all-] {+most+} data encrypted?'
expect_text out '> Yes'
expect_text out '! REMOVED'

# A copy can come through a pipe.
mv out expected
mv copy saved
mkfifo copy
cat saved > copy &
expect_exit 0 "$PROGRAM" original copy
diff expected out

expect_exit 2 "$PROGRAM" original missing
expect_text err 'no such file or folder'

expect_exit 0 "$PROGRAM" --help
expect_text out usage
