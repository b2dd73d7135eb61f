#!/bin/sh
# A script that hangs on a stale lock is reported in a few times as long as one that asserts that
# the lock is free. It takes some 3 times as long, and the rest of the allowance is for noise.
set -eu
. "$(dirname "$0")/helpers.sh"

turns=${1:-500}
max_steps=${2:-3100}

# Checks a script that waits for the lock in one way, and asserts that it's free in the other.
compare() {
  for kind in asserts waits; do
    echo "lasting busy; lasting log[$turns]; lasting n; lasting low = 9999; lasting high; working i
      $([ $kind = waits ] && echo "$1" || echo "$2")
      busy = 1
      while n < $turns {
        log[n] = 300 + n
        if log[n] < low { low = log[n] }
        if log[n] > high { high = log[n] }
        n += 1
      }
      busy = 0
      checkpoint" > $kind.power
  done

  echo "$1"
  allow_times 8 check asserts.power --max-steps "$max_steps"
  grep ' write\|^FAILED:' out > expected
  expect_in_time check waits.power --max-steps "$max_steps"
  grep -q 'still running after' out
  grep -q 'missed write: line 10, `busy = 0`' out
  grep ' write\|^FAILED:' out | cmp - expected
}

compare 'while busy {}' 'assert not busy'
compare 'while busy { i += 1 }' 'assert not busy'
compare 'recover { while busy {} }' 'recover { assert not busy }'
compare 'if busy { while true {} }' 'if busy { assert false }'
