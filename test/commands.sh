#!/bin/sh
# Runs a login's commands on large tables, in the built program, $PROGRAM.
set -eu
. "$(dirname "$0")/helpers.sh"

# The largest table is filled by a spared chain, which a login looks at and kills.
"$PROGRAM" - > out <<END
slots 4194304
stop 2h
at 0s login rescue
program chain
  fork chain
  wait
end
program rescue
  fork chain
  spare chain
  work 80m
  top
  kill chain
end
END
expect_text 'kept chain[2]'
expect_text 'programs: chain 4194295, rescue 1'
expect_text 'kill chain by rescue[1]: 4,194,295 processes ended'

# One name stands for far more branches than can be slowed at once.
timeout 30 "$PROGRAM" - > out <<END
slots 262144
stop 1h
at 0s start shell
at 30m login rescue
program shell
  repeat 200000
    fork idle
    work 5ms
  end
  wait
end
program idle
  work 24h
end
program rescue
  spare idle
  kill idle
end
END
expect_text '200,000 processes spared'
expect_text '200,000 processes ended'

# A login keeps watch over a large, quiet table. Its commands mustn't each go through every slot.
timeout 30 "$PROGRAM" - > out <<END
slots 4194304
stop 24h
at 0s login watch
program watch
  repeat
    top
    spare watch
    kill watch
    work 1s
  end
end
END
expect_text '86399.001s  kill watch by watch[1]: 0 processes ended'
