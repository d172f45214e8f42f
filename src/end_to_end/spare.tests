// What a login's `spare` saves, and what it doesn't.
import server/scenarios
import ../main { expect_report, expect_timeline_end }

test "sparing the editor doesn't save a bomb beside it, and it's too late for the condemned"
    with scenarios {
  script = """
    slots 128; at 0s start shell; at 1s login rescue
    program shell; fork editor; work 2s; fork oops; wait; end
    program editor; work 1m; end
    program oops; fork oops; fork oops; work 24h; end
    program rescue; spare editor; work 11010ms; spare oops; end
    """

  expected = """
    128 slots, 8 reserved for login. Ran for 60.002s, with at most 43 processes at once.

    Timeline
        1.000s  login of rescue got an ordinary slot
        1.001s  spare editor by rescue[3]: 1 process spared
        2.006s  slowed oops[4]: it's copying itself
                  branch: shell[1] > oops[4]
                  evidence: 8 recent births (7 of them copies), 0 recent deaths; 8 alive, room for 109 more
       12.006s  condemned oops[4]: it kept growing while slowed, at 10 reviews
                  evidence: 27 recent births (26 of them copies), 0 recent deaths; 40 alive, room for 77 more
       12.011s  spare oops by rescue[3]: 0 processes spared
       12.047s  ended oops[4]: 40 processes ended, 56 forks delayed and 0 denied

    Innocent work
    program  started  finished  ended  running  mean run  forks  delayed  no room  waited
    shell          1         1      0        0   60.002s      2        0        0  0.000s
    editor         1         1      0        0   60.001s      0        0        0  0.000s
    rescue         1         1      0        0   11.011s      0        0        0  0.000s

    In condemned branches
    program  started  finished  ended  running  mean run  forks  delayed  no room    waited
    oops          40         0     40        0         -     64       56        0  159.234s

    """

  expect_report(script, expected)
}

test "a login may spare its own branch, and its later children are spared too" with scenarios {
  script = """
    at 0s start sh; at 1s login sh
    program sh; fork job; spare sh[4]; fork job; spare sh[4]; spare sh[0]; top; wait; end
    program job; work 1m; end
    """

  expect_timeline_end(script, [
    "0.002s  spare sh[4] by sh[1] was refused: it isn't a login",
    "0.003s  spare sh[4] by sh[1] was refused: it isn't a login",
    "0.003s  spare sh[0] by sh[1] was refused: it isn't a login",
    "0.003s  top by sh[1] was refused: it isn't a login",
    "1.000s  login of sh got an ordinary slot",
    "1.002s  spare sh[4] by sh[4]: 2 processes spared",
    "1.003s  spare sh[4] by sh[4]: 3 processes spared",
    "1.003s  spare sh[0] by sh[4]: 0 processes spared",
    "1.003s  top by sh[4]: 6 alive, room for 1010 more",
    "programs: job 4, sh 2",
    "sh[1]: 3 alive",
    "sh[4]: 3 alive, spared",
  ])
}

test "a spared build that fills the table is slowed and kept, and finishes" with scenarios {
  script = """
    slots 64; reserve 4; at 0s start shell; at 1s login rescue
    program shell; fork make; wait; end
    program make; repeat 100; fork cc; end; wait; end
    program cc; work 60s; end
    program rescue; spare make; work 40s; top; end
    """

  expected = """
    64 slots, 4 reserved for login. Ran for 147.443s, with at most 60 processes at once.

    Timeline
        0.013s  slowed make[2]: it starts children faster than they finish
                  branch: shell[1] > make[2]
                  evidence: 12 recent births (0 of them copies), 0 recent deaths; 12 alive, room for 47 more
        1.000s  login of rescue got an ordinary slot
        1.001s  spare make by rescue[16]: 14 processes spared
       41.001s  top by rescue[16]: 58 alive, room for 2 more
                  programs: cc 55, shell 1, make 1, rescue 1
                  shell[1] > make[2]: 56 alive, slowed, spared
       44.013s  kept make[2]: it holds a spared process
       69.013s  released make[2]: its growth has faded, with 46 alive; 56 forks delayed
       69.042s  slowed make[2]: it starts children faster than they finish
                  branch: shell[1] > make[2]
                  evidence: 23 recent births (0 of them copies), 15 recent deaths; 59 alive, room for 0 more
       90.042s  released make[2]: its growth has faded, with 57 alive; 18 forks delayed

    Innocent work
    program  started  finished  ended  running  mean run  forks  delayed  no room   waited
    shell          1         1      0        0  147.443s      1        0        0   0.000s
    make           1         1      0        0  147.442s    100       74       20  87.341s
    cc           100       100      0        0   60.001s      0        0        0   0.000s
    rescue         1         1      0        0   40.001s      0        0        0   0.000s

    """

  expect_report(script, expected)
}

test "sparing the editor saves its shell, until the login kills the leaks" with scenarios {
  script = """
    slots 128; stop 30m; at 0s start shell; at 1s login guard; at 20m login rescue
    program shell; fork editor; fork drip; fork drip; wait; end
    program editor; work 24h; end
    program drip; repeat; fork child; work 10s; end; end
    program child; work 24h; end
    program guard; spare editor; end
    program rescue; top; kill drip; end
    """

  expected = """
    128 slots, 8 reserved for login. Ran for 1800.000s, with at most 121 processes at once.

    Timeline
        1.000s  login of guard got an ordinary slot
        1.001s  spare editor by guard[7]: 1 process spared
      580.061s  slowed shell[1]: the table is full, and it took most of it
                  branch: shell[1]
                  evidence: it grew by 113 in the last hours; 120 alive, room for 0 more
      590.061s  kept shell[1]: it holds a spared process
     1200.000s  login of rescue got a reserved slot
     1200.001s  top by rescue[122]: 121 alive, room for 0 more
                  programs: child 116, drip 2, shell 1, editor 1, rescue 1
                  shell[1]: 120 alive, slowed, spared
                  shell[1] > drip[3]: 59 alive
                  shell[1] > drip[4]: 59 alive
     1200.001s  kill drip by rescue[122]: 118 processes ended
     1200.061s  released shell[1]: the table has room again, with 2 alive; 1 fork delayed

    Innocent work
    program  started  finished  ended  running  mean run  forks  delayed  no room  waited
    shell          1         0      0        1         -      3        0        0  0.000s
    editor         1         0      0        1         -      0        0        0  0.000s
    guard          1         1      0        0    0.001s      0        0        0  0.000s
    rescue         1         1      0        0    0.001s      0        0        0  0.000s

    In condemned branches
    program  started  finished  ended  running  mean run  forks  delayed  no room     waited
    drip           2         0      2        0         -    118        1        2  1239.879s
    child        116         0    116        0         -      0        0        0     0.000s

    """

  expect_report(script, expected)
}

test "a spared bomb is kept, but can be killed, and its case is closed at the next review"
    with scenarios {
  script = """
    slots 128; at 0s login rescue
    program rescue; fork oops; spare oops; work 15s; top; kill oops; wait; end
    program oops; fork oops; fork oops; work 24h; end
    """

  expected = """
    128 slots, 8 reserved for login. Ran for 15.005s, with at most 56 processes at once.

    Timeline
        0.000s  login of rescue got an ordinary slot
        0.002s  spare oops by rescue[1]: 1 process spared
        0.005s  slowed oops[2]: it's copying itself
                  branch: rescue[1] > oops[2]
                  evidence: 8 recent births (7 of them copies), 0 recent deaths; 8 alive, room for 111 more
       10.005s  kept oops[2]: it holds a spared process
       15.002s  top by rescue[1]: 56 alive, room for 64 more
                  programs: oops 55, rescue 1
                  rescue[1] > oops[2]: 55 alive, slowed, spared
                  rescue[1] > oops[2] > oops[3]: 33 alive, spared
                  rescue[1] > oops[2] > oops[4]: 21 alive, spared
                  rescue[1] > oops[2] > oops[3] > oops[5]: 20 alive, spared
                  rescue[1] > oops[2] > oops[4] > oops[6]: 12 alive, spared
       15.002s  kill oops by rescue[1]: 55 processes ended
       15.005s  oops[2] is gone: 80 forks delayed

    Innocent work
    program  started  finished  ended  running  mean run  forks  delayed  no room  waited
    rescue         1         1      0        0   15.002s      1        0        0  0.000s

    In condemned branches
    program  started  finished  ended  running  mean run  forks  delayed  no room    waited
    oops          55         0     55        0         -     88       80        0  310.618s

    """

  expect_report(script, expected)
}
