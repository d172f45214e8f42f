# A leak fills a small table. The backup that's started then is lost, but the one that's queued
# waits, and takes the first slot that's given up when the governor ends the leak.
slots 32
reserve 1

at 0s start leak
at 23s start backup
at 23s queue backup

program leak
  repeat
    fork child
    work 100ms
  end
end

program child
  work 1h
end

program backup
  work 10s
end
