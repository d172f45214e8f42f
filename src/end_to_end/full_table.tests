// Who is blamed for a full table, and who is let off.
import server/scenarios
import ../main { expect_report }

test "a slow leak is ended, and the busy shell that started it isn't" with scenarios {
  script = """
    slots 64; at 0s start shell
    program shell; fork editor; fork drip; repeat; fork ls; work 1s; end; end
    program drip; repeat; fork idle; work 5s; end; end
    program ls; work 10ms; end
    program editor; work 24h; end
    program idle; work 24h; end
    """

  expected = """
    64 slots, 8 reserved for login. Ran for 300.000s, with at most 56 processes at once.

    Timeline
      265.056s  slowed drip[3]: the table is full, and it took most of it
                  branch: shell[1] > drip[3]
                  evidence: it grew by 53 in the last hours; 54 alive, room for 0 more
      275.056s  condemned drip[3]: it kept asking for forks at a full table, at 10 reviews
                  evidence: it grew by 53 in the last hours; 54 alive, room for 0 more
      275.111s  ended drip[3]: 54 processes ended, 0 forks delayed and 1 denied

    Innocent work
    program  started  finished  ended  running  mean run  forks  delayed  no room   waited
    shell          1         0      0        1         -    287        0        1  14.800s
    ls           285       285      0        0    0.011s      0        0        0   0.000s
    editor         1         0      0        1         -      0        0        0   0.000s

    In condemned branches
    program  started  finished  ended  running  mean run  forks  delayed  no room   waited
    drip           1         0      1        0         -     54        0        1  10.000s
    idle          53         0     53        0         -      0        0        0   0.000s

    """

  expect_report(script, expected)
}

test "a busy process further up isn't blamed for a slow leak" with scenarios {
  script = """
    slots 64; at 0s start init
    program init; fork shell; repeat; fork ls; work 3s; end; end
    program shell; fork editor; fork drip; wait; end
    program drip; repeat; fork idle; work 5s; end; end
    program ls; work 10ms; end
    program editor; work 24h; end
    program idle; work 24h; end
    """

  expected = """
    64 slots, 8 reserved for login. Ran for 300.000s, with at most 56 processes at once.

    Timeline
      260.056s  slowed drip[5]: the table is full, and it took most of it
                  branch: init[1] > shell[2] > drip[5]
                  evidence: it grew by 52 in the last hours; 53 alive, room for 0 more
      270.056s  condemned drip[5]: it kept asking for forks at a full table, at 10 reviews
                  evidence: it grew by 52 in the last hours; 53 alive, room for 0 more
      270.110s  ended drip[5]: 53 processes ended, 0 forks delayed and 1 denied

    Innocent work
    program  started  finished  ended  running  mean run  forks  delayed  no room   waited
    init           1         0      0        1         -     96        0        1  15.000s
    shell          1         0      0        1         -      2        0        0   0.000s
    ls            95        95      0        0    0.011s      0        0        0   0.000s
    editor         1         0      0        1         -      0        0        0   0.000s

    In condemned branches
    program  started  finished  ended  running  mean run  forks  delayed  no room   waited
    drip           1         0      1        0         -     53        0        1  10.000s
    idle          52         0     52        0         -      0        0        0   0.000s

    """

  expect_report(script, expected)
}

test "nobody is blamed for a table that was filled by a leak that has stopped" with scenarios {
  script = """
    slots 64; stop 2h; at 0s start shell
    program shell; fork editor; fork drip; repeat; fork ls; work 1s; end; end
    program drip; repeat 52; fork idle; work 5s; end; work 500ms; fork idle; wait; end
    program ls; work 10ms; end
    program editor; work 24h; end
    program idle; work 24h; end
    """

  expected = """
    64 slots, 8 reserved for login. Ran for 7200.000s, with at most 56 processes at once.

    Innocent work
    program  started  finished  ended  running  mean run  forks  delayed  no room     waited
    shell          1         0      0        1         -    264        0        1  6938.736s
    drip           1         0      0        1         -     53        0        0     0.000s
    ls           261       261      0        0    0.011s      0        0        0     0.000s
    editor         1         0      0        1         -      0        0        0     0.000s
    idle          53         0      0       53         -      0        0        0     0.000s

    """

  expect_report(script, expected)
}

test "a server that stopped growing two hours ago isn't slowed for a full table" with scenarios {
  script = """
    slots 64; stop 4h; at 0s start shell
    program shell; fork server; work 2h; repeat 24; fork daemon; work 3s; end; wait; end
    program server; repeat 30; fork daemon; work 3s; end; work 2h; fork daemon; wait; end
    program daemon; work 24h; end
    """

  expected = """
    64 slots, 8 reserved for login. Ran for 14400.000s, with at most 56 processes at once.

    Innocent work
    program  started  finished  ended  running  mean run  forks  delayed  no room     waited
    shell          1         0      0        1         -     25        0        0     0.000s
    server         1         0      0        1         -     31        0        1  7109.968s
    daemon        54         0      0       54         -      0        0        0     0.000s

    """

  expect_report(script, expected)
}

test "a server that grew more lately is ended, for asking and not for growing" with scenarios {
  script = """
    slots 64; stop 1h; at 0s start shell
    program shell; fork server; work 40m; repeat 24; fork daemon; work 3s; end; wait; end
    program server; repeat 30; fork daemon; work 3s; end; work 40m; fork daemon; wait; end
    program daemon; work 24h; end
    """

  expected = """
    64 slots, 8 reserved for login. Ran for 3600.000s, with at most 56 processes at once.

    Timeline
     2490.032s  slowed server[2]: the table is full, and it took most of it
                  branch: shell[1] > server[2]
                  evidence: it grew by 19 in the last hours; 31 alive, room for 0 more
     2500.032s  condemned server[2]: it kept asking for forks at a full table, at 10 reviews
                  evidence: it grew by 19 in the last hours; 31 alive, room for 0 more
     2500.064s  ended server[2]: 31 processes ended, 0 forks delayed and 1 denied

    Innocent work
    program  started  finished  ended  running  mean run  forks  delayed  no room  waited
    shell          1         0      0        1         -     25        0        0  0.000s
    daemon        24         0      0       24         -      0        0        0  0.000s

    In condemned branches
    program  started  finished  ended  running  mean run  forks  delayed  no room   waited
    server         1         0      1        0         -     31        0        1  10.000s
    daemon        30         0     30        0         -      0        0        0   0.000s

    """

  expect_report(script, expected)
}

test "an init that's let go because a leak has gone is told that there's room again"
    with scenarios {
  script = """
    stop 20m; at 0s start init; at 10m start leak
    program init; repeat 600; fork daemon; work 500ms; end; repeat; fork ls; work 500ms; end; end
    program ls; work 10ms; end
    program leak; repeat; fork idle; work 10ms; end; end
    program daemon; work 24h; end
    program idle; work 24h; end
    """

  expected = """
    1024 slots, 8 reserved for login. Ran for 1200.000s, with at most 1,016 processes at once.

    Timeline
      600.925s  slowed leak[1200]: it starts children faster than they finish
                  branch: leak[1200]
                  evidence: 82 recent births (0 of them copies), 0 recent deaths; 85 alive, room for 330 more
      706.411s  slowed init[1]: the table is full, and it took most of it
                  branch: init[1]
                  evidence: it grew by 540 in the last hours; 601 alive, room for 0 more
      706.925s  condemned leak[1200]: it kept growing while slowed, at 106 reviews
                  evidence: 15 recent births (0 of them copies), 0 recent deaths; 415 alive, room for 0 more
      706.977s  ended leak[1200]: 415 processes ended, 330 forks delayed and 0 denied
      707.925s  released init[1]: the table has room again, with 601 alive; 0 forks delayed

    Innocent work
    program  started  finished  ended  running  mean run  forks  delayed  no room  waited
    init           1         0      0        1         -   2395        0        1  0.600s
    ls          1795      1794      0        1    0.011s      0        0        0  0.000s
    daemon       600         0      0      600         -      0        0        0  0.000s

    In condemned branches
    program  started  finished  ended  running  mean run  forks  delayed  no room    waited
    leak           1         0      1        0         -    415      330        0  102.371s
    idle         414         0    414        0         -      0        0        0    0.000s

    """

  expect_report(script, expected)
}
