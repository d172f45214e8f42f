// The slots that are reserved for a login.
import server/scenarios
import ../main { expect_report }

test "a leak that was left running by a login doesn't keep the next login out" with scenarios {
  script = """
    slots 64; stop 1h; at 0s start init; at 5m login shell; at 30m login rescue
    program init; repeat 40; fork daemon; work 5s; end; end
    program shell; fork drip; end
    program drip; repeat; fork idle; work 30s; end; end
    program rescue; work 1m; end
    program daemon; work 24h; end
    program idle; work 24h; end
    """

  expected = """
    64 slots, 8 reserved for login. Ran for 3600.000s, with at most 64 processes at once.

    Timeline
      300.000s  login of shell got an ordinary slot
     1800.000s  login of rescue got a reserved slot

    Innocent work
    program  started  finished  ended  running  mean run  forks  delayed  no room     waited
    init           1         1      0        0  200.041s     40        0        0     0.000s
    shell          1         1      0        0    0.002s      1        0        0     0.000s
    drip           1         0      0        1         -     23        0        1  2639.976s
    rescue         1         1      0        0   60.001s      0        0        0     0.000s
    daemon        40         0      0       40         -      0        0        0     0.000s
    idle          22         0      0       22         -      0        0        0     0.000s

    """

  expect_report(script, expected)
}

test "a login's fork waits rather than take the last reserved slot" with scenarios {
  script = """
    slots 5; reserve 3; stop 1m; at 0s start daemon; at 0s start daemon; at 1s login shell
    at 5s login rescue; at 6s login rescue; at 30s login rescue
    program shell; fork job; fork job; wait; end
    program job; work 10s; end
    program rescue; work 12s; end
    program daemon; work 24h; end
    """

  expected = """
    5 slots, 3 reserved for login. Ran for 60.000s, with at most 5 processes at once.

    Timeline
        1.000s  login of shell got a reserved slot
        5.000s  login of rescue got a reserved slot
        6.000s  login of rescue was refused, as earlier logins hold every reserved slot
       30.000s  login of rescue got a reserved slot

    Innocent work
    program  started  finished  ended  running  mean run  forks  delayed  no room   waited
    shell          1         1      0        0   26.003s      2        0        1  16.000s
    job            2         2      0        0   10.001s      0        0        0   0.000s
    rescue         2         2      0        0   12.001s      0        0        0   0.000s
    daemon         2         0      0        2         -      0        0        0   0.000s

    """

  expect_report(script, expected)
}
