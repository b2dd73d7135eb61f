#!/bin/sh
# Times the stale locks at the default limit on steps. Run it in an empty folder, with PROGRAM set.
exec "$(dirname "$0")/../test/locks.sh" 1600 10000
