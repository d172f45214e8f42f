#!/bin/sh
# Runs slowed branches on large tables, in the built program, $PROGRAM.
set -eu
. "$(dirname "$0")/helpers.sh"

# Tens of thousands of jobs run their commands inside a slowed build.
timeout 60 "$PROGRAM" - > out <<END
slots 262144
stop 24h
at 0s start make
program make
  repeat 300000
    fork job
  end
  wait
end
program job
  repeat 5
    fork cc
    wait
  end
end
program cc
  work 20s
end
END
expect_text 'slowed make[1]'
grep -q '^job  *300000  *300000 ' out

# A bomb that runs commands has thousands of forks waiting at each review.
timeout 60 "$PROGRAM" - > out <<END
slots 65536
stop 24h
at 0s start bomb
program bomb
  repeat 100
    fork ls
    wait
  end
  fork bomb
  fork bomb
end
program ls
  work 5ms
end
END
expect_text 'ended bomb[1]'

# A loop has thousands of leaks in it when the table fills.
timeout 60 "$PROGRAM" - > out <<END
slots 131072
stop 1h
at 0s start loop
program loop
  repeat
    fork leak
    work 10ms
  end
end
program leak
  repeat
    fork idle
    work 10ms
  end
end
program idle
  work 24h
end
END
expect_text 'ended loop[1]'
