# A watchdog keeps starting a daemon that's already running. Each start forks and exits, so the
# daemons are orphans. A wide build runs beside it, and is slowed for a while but not ended.
at 0s start watchdog
at 0s start make
at 40s login rescue

program watchdog
  repeat
    fork start-daemon
    wait
    work 20ms
  end
end

program start-daemon
  fork daemon
end

program daemon
  work 24h
end

program make        # like make -j250
  repeat 600
    wait 249
    fork cc
  end
  wait
end

program cc
  work 5s..15s
end

program rescue
  work 5s
end
