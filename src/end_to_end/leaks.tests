// Founders that keep starting children, and loops that start them.
import server/scenarios
import ../main { expect_report }

test "a leak is ended once it has filled the table" with scenarios {
  script = """
    slots 64; at 0s start leak; at 0s start editor
    program leak; repeat; fork idle; work 100ms; end; end
    program idle; work 24h; end
    program editor; work 4m; end
    """

  expected = """
    64 slots, 8 reserved for login. Ran for 240.001s, with at most 56 processes at once.

    Timeline
        1.011s  slowed leak[1]: it starts children faster than they finish
                  branch: leak[1]
                  evidence: 11 recent births (0 of them copies), 0 recent deaths; 11 alive, room for 44 more
       43.011s  condemned leak[1]: it kept growing while slowed, at 42 reviews
                  evidence: 14 recent births (0 of them copies), 0 recent deaths; 55 alive, room for 0 more
       43.067s  ended leak[1]: 55 processes ended, 44 forks delayed and 0 denied

    Innocent work
    program  started  finished  ended  running  mean run  forks  delayed  no room  waited
    editor         1         1      0        0  240.001s      0        0        0  0.000s

    In condemned branches
    program  started  finished  ended  running  mean run  forks  delayed  no room   waited
    leak           1         0      1        0         -     55       44        0  37.557s
    idle          54         0     54        0         -      0        0        0   0.000s

    """

  expect_report(script, expected)
}

test "a leak of jobs that each have a child is ended whole, at a full table" with scenarios {
  script = """
    slots 128; stop 10m; at 0s start leak; at 0s start editor
    program leak; repeat; fork job; work 100ms; end; end
    program job; fork idle; wait; end
    program idle; work 24h; end
    program editor; work 4m; end
    """

  expected = """
    128 slots, 8 reserved for login. Ran for 240.001s, with at most 120 processes at once.

    Timeline
        1.213s  slowed leak[1]: it starts children faster than they finish
                  branch: leak[1]
                  evidence: 24 recent births (0 of them copies), 0 recent deaths; 25 alive, room for 94 more
       33.213s  condemned leak[1]: it kept growing while slowed, at 32 reviews
                  evidence: 34 recent births (0 of them copies), 0 recent deaths; 119 alive, room for 0 more
       33.333s  ended leak[1]: 119 processes ended, 46 forks delayed and 0 denied

    Innocent work
    program  started  finished  ended  running  mean run  forks  delayed  no room  waited
    editor         1         1      0        0  240.001s      0        0        0  0.000s

    In condemned branches
    program  started  finished  ended  running  mean run  forks  delayed  no room   waited
    leak           1         0      1        0         -     59       46        0  27.269s
    job           59         0     59        0         -     59        0        0   0.000s
    idle          59         0     59        0         -      0        0        0   0.000s

    """

  expect_report(script, expected)
}

test "a leak of orphans is ended whole, though its founder waits for each child" with scenarios {
  script = """
    slots 64; at 0s start watchdog
    program watchdog; repeat; fork launch; wait; end; end
    program launch; fork daemon; end
    program daemon; work 1h; end
    """

  expected = """
    64 slots, 8 reserved for login. Ran for 43.021s, with at most 56 processes at once.

    Timeline
        0.021s  slowed watchdog[1]: it starts children faster than they finish
                  branch: watchdog[1]
                  evidence: 21 recent births (0 of them copies), 10 recent deaths; 11 alive, room for 45 more
       42.021s  condemned watchdog[1]: it kept growing while slowed, at 42 reviews
                  evidence: 28 recent births (0 of them copies), 14 recent deaths; 56 alive, room for 0 more
       42.078s  ended watchdog[1]: 56 processes ended, 86 forks delayed and 0 denied

    In condemned branches
    program   started  finished  ended  running  mean run  forks  delayed  no room   waited
    watchdog        1         0      1        0         -     55       44        0  32.606s
    launch         55        54      1        0    0.170s     55       42        0   9.306s
    daemon         54         0     54        0         -      0        0        0   0.000s

    """

  expect_report(script, expected)
}

test "a loop of leaks loses them one by one at a full table, and then is ended whole"
    with scenarios {
  script = """
    slots 200; stop 10m; at 0s start loop
    program loop; repeat; fork drip; work 200ms; end; end
    program drip; repeat; fork idle; work 200ms; end; end
    program idle; work 24h; end
    """

  expected = """
    200 slots, 8 reserved for login. Ran for 22.609s, with at most 192 processes at once.

    Timeline
        1.609s  slowed loop[1]: it starts children faster than they finish
                  branch: loop[1]
                  evidence: 43 recent births (0 of them copies), 0 recent deaths; 45 alive, room for 147 more
        3.218s  slowed drip[2]: it starts children faster than they finish
                  branch: loop[1] > drip[2]
                  evidence: 15 recent births (0 of them copies), 0 recent deaths; 17 alive, room for 46 more
        3.218s  slowed drip[4]: it starts children faster than they finish
                  branch: loop[1] > drip[4]
                  evidence: 14 recent births (0 of them copies), 0 recent deaths; 16 alive, room for 45 more
        3.218s  slowed drip[7]: it starts children faster than they finish
                  branch: loop[1] > drip[7]
                  evidence: 13 recent births (0 of them copies), 0 recent deaths; 15 alive, room for 44 more
        3.218s  slowed drip[11]: it starts children faster than they finish
                  branch: loop[1] > drip[11]
                  evidence: 13 recent births (0 of them copies), 0 recent deaths; 14 alive, room for 43 more
        3.218s  slowed drip[16]: it starts children faster than they finish
                  branch: loop[1] > drip[16]
                  evidence: 12 recent births (0 of them copies), 0 recent deaths; 13 alive, room for 42 more
        3.218s  slowed drip[22]: it starts children faster than they finish
                  branch: loop[1] > drip[22]
                  evidence: 11 recent births (0 of them copies), 0 recent deaths; 12 alive, room for 41 more
        3.218s  slowed drip[29]: it starts children faster than they finish
                  branch: loop[1] > drip[29]
                  evidence: 10 recent births (0 of them copies), 0 recent deaths; 11 alive, room for 40 more
        3.218s  slowed drip[37]: it starts children faster than they finish
                  branch: loop[1] > drip[37]
                  evidence: 9 recent births (0 of them copies), 0 recent deaths; 10 alive, room for 39 more
        3.419s  slowed drip[46]: it starts children faster than they finish
                  branch: loop[1] > drip[46]
                  evidence: 9 recent births (0 of them copies), 0 recent deaths; 10 alive, room for 32 more
        3.435s  slowed drip[65]: it starts children faster than they finish
                  branch: loop[1] > drip[65]
                  evidence: 8 recent births (0 of them copies), 0 recent deaths; 9 alive, room for 31 more
        3.468s  slowed drip[77]: it starts children faster than they finish
                  branch: loop[1] > drip[77]
                  evidence: 8 recent births (0 of them copies), 0 recent deaths; 8 alive, room for 29 more
        3.741s  slowed drip[90]: it starts children faster than they finish
                  branch: loop[1] > drip[90]
                  evidence: 8 recent births (0 of them copies), 0 recent deaths; 8 alive, room for 22 more
        4.049s  slowed drip[114]: it starts children faster than they finish
                  branch: loop[1] > drip[114]
                  evidence: 8 recent births (0 of them copies), 0 recent deaths; 8 alive, room for 17 more
        4.405s  slowed drip[131]: it starts children faster than they finish
                  branch: loop[1] > drip[131]
                  evidence: 8 recent births (0 of them copies), 0 recent deaths; 8 alive, room for 2 more
       12.609s  condemned drip[2]: it kept growing while slowed, at 10 reviews
                  evidence: 9 recent births (0 of them copies), 0 recent deaths; 19 alive, room for 0 more
       12.619s  ended drip[2]: 19 processes ended, 2 forks delayed and 0 denied
       13.609s  condemned drip[4]: it kept growing while slowed, at 11 reviews
                  evidence: 10 recent births (0 of them copies), 0 recent deaths; 20 alive, room for 0 more
       13.620s  ended drip[4]: 20 processes ended, 3 forks delayed and 0 denied
       14.609s  condemned drip[7]: it kept growing while slowed, at 12 reviews
                  evidence: 10 recent births (0 of them copies), 0 recent deaths; 20 alive, room for 0 more
       14.620s  ended drip[7]: 20 processes ended, 4 forks delayed and 0 denied
       16.609s  condemned drip[11]: it kept growing while slowed, at 14 reviews
                  evidence: 10 recent births (0 of them copies), 0 recent deaths; 21 alive, room for 0 more
       16.620s  ended drip[11]: 21 processes ended, 6 forks delayed and 0 denied
       17.609s  condemned drip[16]: it kept growing while slowed, at 15 reviews
                  evidence: 10 recent births (0 of them copies), 0 recent deaths; 21 alive, room for 0 more
       17.620s  ended drip[16]: 21 processes ended, 7 forks delayed and 0 denied
       19.609s  condemned drip[22]: it kept growing while slowed, at 17 reviews
                  evidence: 10 recent births (0 of them copies), 0 recent deaths; 22 alive, room for 0 more
       19.621s  ended drip[22]: 22 processes ended, 7 forks delayed and 0 denied
       21.609s  condemned loop[1]: it kept growing while slowed, at 10 reviews
                  evidence: 137 recent births (0 of them copies), 84 recent deaths; 192 alive, room for 0 more
       21.706s  drip[37] is gone: 9 forks delayed
       21.706s  drip[29] is gone: 9 forks delayed
       21.706s  drip[46] is gone: 9 forks delayed
       21.706s  drip[65] is gone: 8 forks delayed
       21.706s  drip[77] is gone: 7 forks delayed
       21.706s  drip[90] is gone: 8 forks delayed
       21.706s  drip[114] is gone: 7 forks delayed
       21.706s  drip[131] is gone: 6 forks delayed
       21.706s  ended loop[1]: 192 processes ended, 33 forks delayed and 2 denied

    In condemned branches
    program  started  finished  ended  running  mean run  forks  delayed  no room    waited
    loop           1         0      1        0         -     27       13        5   16.425s
    drip          26         0     26        0         -    314      112       39  275.474s
    idle         288         0    288        0         -      0        0        0    0.000s

    """

  expect_report(script, expected)
}
