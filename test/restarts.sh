#!/bin/sh
# A recovery cut costs only a few times the single cuts in any loop whose restarts go over the turns
# that they've already made, whatever they write, save or hold on the way.
set -eu
. "$(dirname "$0")/timing.sh"

while read -r turns turn; do
  echo "lasting log[$turns]; lasting wide[$turns]: u32 high first; lasting busy
    working buffer[$turns]; working i
    while i < $turns { $turn; i += 1 }" > loop.power
  echo "$turn"
  allow_times 5 check loop.power
  expect_in_time check loop.power --recovery-cuts 1
done <<'END'
1500 log[i] = 300 + i
700 wide[i] = 70000 + i
1500 task { log[i] = 300 + i }
1000 log[i] = 300 + i; checkpoint
1000 busy = 1; log[i] = 300 + i; busy = 0
500 buffer[i] = 1; task { busy = 1 }; log[i] = 300 + i; task { busy = 0 }
END
