# A shell starts a build, and then a script that runs itself twice by mistake.
at 0s start shell
at 6s login rescue

program shell
  fork editor
  fork make
  work 3s
  fork oops
  wait
end

program oops
  fork oops
  fork oops
end

program make        # like make -j32
  repeat 1500
    wait 31
    fork cc
  end
  wait
end

program cc
  work 100ms..900ms
end

program editor
  work 1m
end

program rescue
  work 5s
end
