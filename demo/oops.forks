at 0s start shell

program shell
  fork editor
  fork oops
  wait
end

program editor
  work 1m
end

program oops
  fork oops
  fork oops
end
