#!/bin/sh
# Naming the write that `recover` waits for doesn't take long, though hundreds of later cuts fail too.
# Each script is compared with one that fails at as many cuts, in the same way, but after `recover`,
# where no later cut is looked for. It takes about twice as long, and the rest is for noise.
set -eu
. "$(dirname "$0")/helpers.sh"

turns=${1:-400}
max_steps=${2:-2300}

# Checks a script that makes a test in `recover`, and one that makes it at each restart point. Both
# set so many other variables just before they clear the flag.
compare() {
  declarations="lasting busy; lasting n; lasting log[$turns]; working stale; working i; working sum"
  declarations="$declarations$(seq -f '; lasting v%.0f' -s '' "${2:-1}")"
  others=$(seq -f 'v%.0f = 1; ' -s '' "${2:-1}")
  echo "$declarations
    recover { $1 }
    busy = 1
    while n < $turns { task { log[n] = 3; n += 1 } }
    ${others}busy = 0" > inside.power
  echo "$declarations
    recover { stale = busy }
    busy = 1
    while n < $turns { task { if stale { $1 }; n += 1 } }
    ${others}busy = 0" > outside.power

  echo "$1"
  allow_times 5 check outside.power --max-steps "$max_steps"
  expect_in_time check inside.power --max-steps "$max_steps"
  grep -q 'missed write: line 5, `busy = 0`' out
  if grep 'no lasting write' out; then exit 1; fi
}

compare 'assert not busy'
compare 'while busy and n >= 0 { i += 1 }'
compare 'while i < n { sum += log[i]; i += 1 }; assert sum >= 0 and not busy'
compare "while busy { i += 1 }; if $(seq -f 'v%.0f' -s ' + ' 200) < 0 {}" 200
