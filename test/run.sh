#!/bin/sh
# Tests the output and exit codes of the built program, $PROGRAM. It runs in an empty folder.
set -eu

# Runs a command, saves what it prints in the files out and err, and checks its exit code.
expect_exit() {
  expected_code=$1
  shift
  code=0
  "$@" > out 2> err || code=$?
  if [ "$code" != "$expected_code" ]; then
    echo "$*: expected exit code $expected_code, but got $code: $(cat err)"
    exit 1
  fi
}

expect_text() {
  grep -qF -- "$2" "$1" || { echo "expected '$2' in $1, but got: $(cat "$1")"; exit 1; }
}

echo 'lasting count; count += 1' > count.power
expect_exit 0 "$PROGRAM" run count.power
expect_text out 'Lasting memory: count = 1'

# A shell has to be able to run the replay command as it's printed, whatever the file is called.
powercut() { "$PROGRAM" "$@"; }
cp count.power "./-it's a \$name"
expect_exit 1 "$PROGRAM" check -- "-it's a \$name"
expect_exit 1 eval "$(sed -n 's/^  replay: //p' out)"
expect_text out 'FAILED with --cuts 1: ends with count = 2 (normally 1)'

# The same goes for its settings, even beside a file that one of them would match as a pattern.
echo 'lasting step[2]; lasting count; count += step[1]' > step.power
touch step1=-40
expect_exit 1 "$PROGRAM" check step.power --set 'step[1]=-40' --set count=2
expect_exit 1 eval "$(sed -n 's/^  replay: //p' out)"
expect_text out 'FAILED with --cuts 1: ends with count = -78 (normally -38)'

expect_exit 2 "$PROGRAM" check step.power --set 'count = 2'
expect_text err '`count = 2`'

expect_exit 2 "$PROGRAM" run missing
expect_text err 'no such file or folder'

# A pass that couldn't be written isn't a pass.
if [ -w /dev/full ]; then
  expect_exit 3 sh -c '"$PROGRAM" run count.power > /dev/full'
  expect_text err 'the output is incomplete'
fi

expect_exit 0 "$PROGRAM" --help
expect_text out usage
