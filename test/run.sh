#!/bin/sh
# Tests the output and exit codes of the built program, $PROGRAM. It runs in an empty folder.
set -eu
. "$(dirname "$0")/helpers.sh"

echo 'lasting count; count += 1' > count.power
expect_exit 0 powercut run count.power
expect_text out 'Lasting memory: count = 1'

# A shell has to be able to run the replay command as it's printed, whatever the file is called.
cp count.power "./-it's a \$name"
expect_exit 1 powercut check -- "-it's a \$name"
expect_exit 1 eval "$(replay_command)"
expect_text out 'FAILED with --cuts 1: ends with count = 2 (normally 1)'

# The same goes for its settings, even beside a file that one of them would match as a pattern.
echo 'lasting step[2]; lasting count; count += step[1]' > step.power
touch step1=-40
expect_exit 1 powercut check step.power --set 'step[1]=-40' --set count=2
expect_exit 1 eval "$(replay_command)"
expect_text out 'FAILED with --cuts 1: ends with count = -78 (normally -38)'

expect_exit 2 powercut check step.power --set 'count = 2'
expect_text err '`count = 2`'

expect_exit 2 powercut run missing
expect_text err 'no such file or folder'

# A pass that couldn't be written isn't a pass.
if [ -w /dev/full ]; then
  expect_exit 3 sh -c '"$PROGRAM" run count.power > /dev/full'
  expect_text err 'the output is incomplete'
fi

expect_exit 0 powercut --help
expect_text out usage
