# Two slow leaks fill the table between them, so the shell that started them is blamed. The owner
# has spared the editor, which saves the shell. Later the owner logs in to the full table, looks,
# and kills the leaks.
slots 128
stop 30m

at 0s start shell
at 1s login guard
at 20m login rescue

program shell
  fork editor
  fork drip
  fork drip
  wait
end

program editor
  work 25m
end

program drip
  repeat
    fork child
    work 10s
  end
end

program child
  work 24h
end

program guard
  spare editor
end

program rescue
  top
  kill drip
  top
end
