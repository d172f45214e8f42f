// Families that copy themselves, and loops that start them.
import server/scenarios
import ../main { expect_report }

test "a bomb that runs commands between its copies is slowed once, and ended whole" with scenarios {
  script = """
    stop 24h; at 0s start bomb
    program bomb; repeat 100; fork ls; wait; end; fork bomb; fork bomb; end
    program ls; work 5ms; end
    """

  expected = """
    1024 slots, 8 reserved for login. Ran for 333.009s, with at most 128 processes at once.

    Timeline
        3.009s  slowed bomb[1]: it's copying itself
                  branch: bomb[1] (exited)
                  evidence: 3010 recent births (58 of them copies), 2952 recent deaths; 61 alive, room for 955 more
      332.009s  condemned bomb[1]: it kept growing while slowed, at 10 reviews
                  evidence: 422 recent births (86 of them copies), 382 recent deaths; 128 alive, room for 888 more
      332.025s  ended bomb[1]: 127 processes ended, 10,011 forks delayed and 38 denied

    In condemned branches
    program  started  finished  ended  running  mean run  forks  delayed  no room      waited
    bomb         252       125    127        0  136.456s  13232    10011        0  18131.383s
    ls         12821     12821      0        0    0.006s      0        0        0      0.000s

    """

  expect_report(script, expected)
}

test "a loop that starts bombs is ended whole, while there's still room" with scenarios {
  script = """
    slots 128; stop 10m; at 0s start loop; at 0s start editor
    program loop; repeat; fork bomb; work 200ms; end; end
    program bomb; fork bomb; fork bomb; work 24h; end
    program editor; work 1m; end
    """

  expected = """
    128 slots, 8 reserved for login. Ran for 60.001s, with at most 103 processes at once.

    Timeline
        0.005s  slowed bomb[3]: it's copying itself
                  branch: loop[1] > bomb[3]
                  evidence: 8 recent births (7 of them copies), 0 recent deaths; 8 alive, room for 110 more
        0.206s  slowed bomb[12]: it's copying itself
                  branch: loop[1] > bomb[12]
                  evidence: 8 recent births (7 of them copies), 0 recent deaths; 8 alive, room for 101 more
        0.407s  slowed bomb[22]: it's copying itself
                  branch: loop[1] > bomb[22]
                  evidence: 8 recent births (7 of them copies), 0 recent deaths; 8 alive, room for 91 more
        0.608s  slowed bomb[32]: it's copying itself
                  branch: loop[1] > bomb[32]
                  evidence: 8 recent births (7 of them copies), 0 recent deaths; 8 alive, room for 81 more
        0.805s  slowed loop[1]: it starts children faster than they finish
                  branch: loop[1]
                  evidence: 38 recent births (0 of them copies), 0 recent deaths; 39 alive, room for 80 more
       10.005s  condemned loop[1]: it kept growing while slowed, at 10 reviews
                  evidence: 65 recent births (0 of them copies), 0 recent deaths; 102 alive, room for 17 more
       10.005s  condemned bomb[32]: it kept growing while slowed, at 10 reviews
                  evidence: 11 recent births (11 of them copies), 0 recent deaths; 18 alive, room for 17 more
       10.005s  condemned bomb[22]: it kept growing while slowed, at 10 reviews
                  evidence: 11 recent births (11 of them copies), 0 recent deaths; 18 alive, room for 17 more
       10.005s  condemned bomb[12]: it kept growing while slowed, at 10 reviews
                  evidence: 13 recent births (13 of them copies), 0 recent deaths; 21 alive, room for 17 more
       10.005s  condemned bomb[3]: it kept growing while slowed, at 10 reviews
                  evidence: 14 recent births (14 of them copies), 0 recent deaths; 24 alive, room for 17 more
       10.108s  ended loop[1]: 21 processes ended, 35 forks delayed and 1 denied
       10.108s  ended bomb[32]: 18 processes ended, 21 forks delayed and 0 denied
       10.108s  ended bomb[22]: 18 processes ended, 21 forks delayed and 0 denied
       10.108s  ended bomb[12]: 21 processes ended, 25 forks delayed and 2 denied
       10.108s  ended bomb[3]: 24 processes ended, 30 forks delayed and 0 denied

    Innocent work
    program  started  finished  ended  running  mean run  forks  delayed  no room  waited
    editor         1         1      0        0   60.001s      0        0        0  0.000s

    In condemned branches
    program  started  finished  ended  running  mean run  forks  delayed  no room    waited
    loop           1         0      1        0         -     15        9        0    7.191s
    bomb         101         0    101        0         -    157      123        0  469.651s

    """

  expect_report(script, expected)
}

test "a branch that's slowed for starting children is slowed anew when it copies itself"
    with scenarios {
  script = """
    slots 128; at 0s start oops
    program oops; repeat 30; fork idle; end; fork oops; fork oops; wait; end
    program idle; work 1h; end
    """

  expected = """
    128 slots, 8 reserved for login. Ran for 13.024s, with at most 70 processes at once.

    Timeline
        0.024s  slowed oops[1]: it starts children faster than they finish
                  branch: oops[1]
                  evidence: 24 recent births (0 of them copies), 0 recent deaths; 24 alive, room for 96 more
        2.451s  slowed oops[32]: it starts children faster than they finish
                  branch: oops[1] > oops[32]
                  evidence: 18 recent births (0 of them copies), 0 recent deaths; 18 alive, room for 71 more
        2.794s  slowed oops[1]: it's copying itself
                  branch: oops[1]
                  evidence: 46 recent births (2 of them copies), 0 recent deaths; 51 alive, room for 69 more
       12.024s  condemned oops[1]: it kept growing while slowed, at 10 reviews
                  evidence: 38 recent births (1 of them copies), 0 recent deaths; 70 alive, room for 50 more
       12.095s  oops[32] is gone: 10 forks delayed
       12.095s  ended oops[1]: 70 processes ended, 18 forks delayed and 0 denied

    In condemned branches
    program  started  finished  ended  running  mean run  forks  delayed  no room   waited
    oops           3         0      3        0         -     71       28        0  21.626s
    idle          67         0     67        0         -      0        0        0   0.000s

    """

  expect_report(script, expected)
}

test "a relay that only replaces itself is slowed as a copier, and then released" with scenarios {
  script = """
    slots 256; stop 2m; at 0s start relay
    program relay; fork job; work 200ms; fork relay; end
    program job; work 4s; end
    """

  expected = """
    256 slots, 8 reserved for login. Ran for 120.000s, with at most 21 processes at once.

    Timeline
        3.030s  slowed relay[1]: it's copying itself
                  branch: relay[1] (exited)
                  evidence: 27 recent births (13 of them copies), 13 recent deaths; 16 alive, room for 232 more
       14.030s  released relay[1]: its growth has faded, with 13 alive; 33 forks delayed

    Innocent work
    program  started  finished  ended  running  mean run  forks  delayed  no room  waited
    relay        572       571      0        1    0.210s   1143       33        0  4.481s
    job          572       553      0       19    4.001s      0        0        0  0.000s

    """

  expect_report(script, expected)
}
