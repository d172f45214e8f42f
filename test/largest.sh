#!/bin/sh
# Runs large tables through the built program, $PROGRAM.
set -eu
. "$(dirname "$0")/helpers.sh"

# The largest table, nearly filled by one chain of ancestors. A fork's cost mustn't grow with it.
"$PROGRAM" - > out <<END
slots 4194304
stop 2h
at 0s start chain
program chain
  fork chain
  wait
end
END
expect_text 'ended chain[1]'

# Tens of thousands of processes wait for their turns at once.
"$PROGRAM" - > out <<END
slots 262144
at 0s start bomb
program bomb
  fork bomb
  fork bomb
end
END
expect_text 'ended bomb[1]'

# Thousands of a shell's children keep finding the table full. Their forks mustn't search among
# their siblings for the branch that's to blame.
"$PROGRAM" - > out <<END
slots 131072
stop 15m
at 0s start shell
program shell
  fork server
  work 2m
  repeat 40000
    fork job
    work 4ms
  end
  wait
end
program server
  repeat 70000
    fork idle
  end
  work 760s
  fork idle
end
program job
  work 10m
  fork idle
  wait
end
program idle
  work 24h
end
END
expect_text 'ended server[2]'

# A shell with 80,000 quiet children runs a command every few milliseconds, while a leak grows beside
# them. Its forks mustn't each go through its children.
timeout 30 "$PROGRAM" - > out <<END
slots 262144
stop 17m
at 0s start shell
program shell
  repeat 80000
    fork idle
    work 5ms
  end
  work 1m
  fork leak
  repeat
    fork ls
    work 1ms
  end
end
program leak
  repeat
    fork idle
  end
end
program ls
  work 10ms
end
program idle
  work 24h
end
END
expect_text 'ended leak[80002]'

# Whichever generation of a wide family does the forking, and whichever has the growth, a run's time
# follows its number of forks. Each of these takes about a second.
run_wide_family() {
  timeout 30 "$PROGRAM" - > out <<END
slots 262144
stop 15m
at 0s start parent
program parent
  repeat 100000
    fork worker
    work 2ms
  end
  fork newcomer
  $(echo "$1" | tr ';' '\n')
end
program worker
  work 4m
  $(echo "$2" | tr ';' '\n')
  work 24h
end
program newcomer
  $(echo "$3" | tr ';' '\n')
end
program ls
  work 10ms
end
program idle
  work 24h
end
END
  expect_text 'Ran for 900.000s'
}

busy='repeat; fork ls; end'
leak='repeat 150000; fork idle; end'
run_wide_family "$busy" '' "$leak"
run_wide_family "$busy" 'fork idle' 'repeat 55000; fork idle; end'
run_wide_family 'wait' 'fork ls' "$leak"
run_wide_family 'wait' 'fork idle' "repeat 55000; fork idle; end; $busy"
