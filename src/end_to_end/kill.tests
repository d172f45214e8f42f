// What a login's `kill` ends.
import server/scenarios
import ../main { expect_report }

test "a login kills a leak that's never blamed" with scenarios {
  script = """
    slots 256; reserve 1; stop 6h; at 0s start shell; at 5h login rescue
    program shell; fork editor; fork drip; wait; end
    program editor; work 24h; end
    program drip; repeat; fork child; work 1m; end; end
    program child; work 24h; end
    program rescue; top; kill drip; top; end
    """

  expected = """
    256 slots, 1 reserved for login. Ran for 21600.000s, with at most 256 processes at once.

    Timeline
    18000.000s  login of rescue got a reserved slot
    18000.001s  top by rescue[256]: 256 alive, room for 0 more
                  programs: child 252, shell 1, editor 1, drip 1, rescue 1
                  shell[1] > drip[3]: 253 alive
    18000.001s  kill drip by rescue[256]: 253 processes ended
    18000.001s  top by rescue[256]: 3 alive, room for 253 more
                  programs: shell 1, editor 1, rescue 1
                  shell[1]: 2 alive

    Innocent work
    program  started  finished  ended  running  mean run  forks  delayed  no room  waited
    shell          1         0      0        1         -      2        0        0  0.000s
    editor         1         0      0        1         -      0        0        0  0.000s
    rescue         1         1      0        0    0.001s      0        0        0  0.000s

    In condemned branches
    program  started  finished  ended  running  mean run  forks  delayed  no room     waited
    drip           1         0      1        0         -    253        0        1  2879.746s
    child        252         0    252        0         -      0        0        0     0.000s

    """

  expect_report(script, expected)
}

test "a kill names a founder who has exited, by its pid, and ends its orphans" with scenarios {
  script = """
    at 0s start shell; at 10s login rescue
    program shell; fork deploy; work 1s; fork deploy; wait 1; fork backup; wait; end
    program deploy; repeat 3; fork launch; wait; end; end
    program launch; fork daemon; end
    program daemon; work 1m; end
    program backup; work 2m; end
    program rescue; top; kill deploy[3]; kill deploy[2]; top; kill backup; end
    """

  expected = """
    1024 slots, 8 reserved for login. Ran for 61.009s, with at most 10 processes at once.

    Timeline
       10.000s  login of rescue got an ordinary slot
       10.001s  top by rescue[17]: 9 alive, room for 1007 more
                  programs: daemon 6, shell 1, backup 1, rescue 1
                  shell[1]: 8 alive
                  shell[1] > deploy[2] (exited): 3 alive
                  shell[1] > deploy[9] (exited): 3 alive
       10.001s  kill deploy[3] by rescue[17]: 0 processes ended
       10.001s  kill deploy[2] by rescue[17]: 3 processes ended
       10.001s  top by rescue[17]: 6 alive, room for 1010 more
                  programs: daemon 3, shell 1, backup 1, rescue 1
                  shell[1]: 5 alive
                  shell[1] > deploy[9] (exited): 3 alive
       10.001s  kill backup by rescue[17]: 1 process ended

    Innocent work
    program  started  finished  ended  running  mean run  forks  delayed  no room  waited
    shell          1         1      0        0   10.001s      3        0        0  0.000s
    deploy         1         1      0        0    0.007s      3        0        0  0.000s
    launch         3         3      0        0    0.002s      3        0        0  0.000s
    daemon         3         3      0        0   60.001s      0        0        0  0.000s
    rescue         1         1      0        0    0.001s      0        0        0  0.000s

    In condemned branches
    program  started  finished  ended  running  mean run  forks  delayed  no room  waited
    deploy         1         1      0        0    0.007s      3        0        0  0.000s
    launch         3         3      0        0    0.002s      3        0        0  0.000s
    daemon         3         0      3        0         -      0        0        0  0.000s
    backup         1         0      1        0         -      0        0        0  0.000s

    """

  expect_report(script, expected)
}

test "only a login may kill, and never its own branch" with scenarios {
  script = """
    slots 9; reserve 3; at 0s start sh; at 0s start sh; at 0s start sh; at 1s login sh
    program sh; fork job; work 2s; kill sh; wait; end
    program job; work 10s; top; end
    """

  expected = """
    9 slots, 3 reserved for login. Ran for 11.002s, with at most 8 processes at once.

    Timeline
        1.000s  login of sh got a reserved slot
        2.002s  kill sh by sh[1] was refused: it isn't a login
        2.002s  kill sh by sh[2] was refused: it isn't a login
        2.002s  kill sh by sh[3] was refused: it isn't a login
        3.002s  kill sh by sh[7]: 6 processes ended
       11.002s  top by job[8] was refused: it isn't a login

    Innocent work
    program  started  finished  ended  running  mean run  forks  delayed  no room  waited
    sh             1         1      0        0   10.002s      1        0        0  0.000s
    job            1         1      0        0   10.001s      0        0        0  0.000s

    In condemned branches
    program  started  finished  ended  running  mean run  forks  delayed  no room  waited
    sh             3         0      3        0         -      3        0        0  0.000s
    job            3         0      3        0         -      0        0        0  0.000s

    """

  expect_report(script, expected)
}

test "a kill that finishes off a condemned branch isn't counted in its ended line" with scenarios {
  script = """
    slots 128; at 0s start oops; at 10s login rescue
    program oops; fork oops; fork oops; work 24h; end
    program rescue; work 8500us; kill oops; end
    """

  expected = """
    128 slots, 8 reserved for login. Ran for 11.004s, with at most 42 processes at once.

    Timeline
        0.004s  slowed oops[1]: it's copying itself
                  branch: oops[1]
                  evidence: 8 recent births (7 of them copies), 0 recent deaths; 8 alive, room for 112 more
       10.000s  login of rescue got an ordinary slot
       10.004s  condemned oops[1]: it kept growing while slowed, at 10 reviews
                  evidence: 27 recent births (27 of them copies), 0 recent deaths; 41 alive, room for 78 more
       10.009s  kill oops by rescue[42]: 36 processes ended
       10.010s  ended oops[1]: 5 processes ended, 58 forks delayed and 0 denied

    Innocent work
    program  started  finished  ended  running  mean run  forks  delayed  no room  waited
    rescue         1         1      0        0    0.009s      0        0        0  0.000s

    In condemned branches
    program  started  finished  ended  running  mean run  forks  delayed  no room    waited
    oops          41         0     41        0         -     66       58        0  161.413s

    """

  expect_report(script, expected)
}
