#!/bin/sh
# Checks a script with 10,000 settings, which are spread over an array as large as can be declared.
set -eu
. "$(dirname "$0")/helpers.sh"

cat > vast.power <<'END'
lasting log[9223372036854775807]: i16; lasting total; lasting i
while i < 10 { task { i += 1 } }
total += log[9223372036854775806] + log[100000000000000] + log[1]
END
set -f
expect_exit 1 powercut check vast.power $(seq -f '--set log[%.0f00000000000000]=7' 9999) \
  --set 'log[9223372036854775806]=-40'
expect_text out 'ends with total = -66 (normally -33)'

expect_exit 1 eval "$(replay_command)"
expect_text out 'ends with total = -66 (normally -33)'
