#!/bin/sh
# Runs long queues of jobs through the built program, $PROGRAM.
set -eu
. "$(dirname "$0")/helpers.sh"

jobs() { yes "at $2 queue job" | head -n "$1"; }

# Half a million jobs take turns at one slot. A start mustn't cost more for those behind it.
{ jobs 500000 0s; cat <<END; } | timeout 30 "$PROGRAM" - > out
slots 2
reserve 1
stop 800s
program job
  work 1ms
end
END
expect_text '799.998s  job[400000] started after waiting 799.998s'
[ "$(grep -c 'job never got a slot' out)" = 100000 ]

# One kill makes room for a whole table of jobs.
{ jobs 300000 10m; cat <<END; } | timeout 30 "$PROGRAM" - > out
slots 262144
stop 1h
at 0s login rescue
program chain
  fork chain
  wait
end
program job
  work 1s
end
program rescue
  fork chain
  spare chain
  work 11m
  kill chain
  top
end
END
expect_text 'programs: job 262135, rescue 1'
