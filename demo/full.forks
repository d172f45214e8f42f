# On a tiny table, a bomb takes every ordinary slot even though it's slowed. The owner still gets
# in, and runs a command at once. That takes a reserve of three, as the last is for the next login.
slots 13
reserve 3

at 0s start bomb
at 8s start backup
at 8s login rescue

program bomb
  repeat
    fork bomb
  end
end

program backup
  work 10s
end

program rescue
  fork ps
  wait
end

program ps
  work 20ms
end
