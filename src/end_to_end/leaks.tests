// Founders that keep starting children, and loops that start them.
import server/scenarios
import ../main { expect_report }

test "a leak is ended once it has filled the table" with scenarios {
  script = """
    slots 64; at 0s start leak; at 0s start editor
    program leak; repeat; fork idle; work 100ms; end; end
    program idle; work 24h; end
    program editor; work 4m; end
    """

  expected = """
    64 slots, 8 reserved for login. Ran for 240.001s, with at most 56 processes at once.

    Timeline
        1.011s  slowed leak[1]: it starts children faster than they finish
                  branch: leak[1]
                  evidence: 11 recent births (0 of them copies), 0 recent deaths; 11 alive, room for 44 more
       43.011s  condemned leak[1]: it kept growing while slowed, at 42 reviews
                  evidence: 14 recent births (0 of them copies), 0 recent deaths; 55 alive, room for 0 more
       43.067s  ended leak[1]: 55 processes ended, 44 forks delayed and 0 denied

    Innocent work
    program  started  finished  ended  running  mean run  forks  delayed  no room  waited
    editor         1         1      0        0  240.001s      0        0        0  0.000s

    In condemned branches
    program  started  finished  ended  running  mean run  forks  delayed  no room   waited
    leak           1         0      1        0         -     55       44        0  37.557s
    idle          54         0     54        0         -      0        0        0   0.000s

    """

  expect_report(script, expected)
}

test "a leak of jobs that each have a child is ended whole, at a full table" with scenarios {
  script = """
    slots 128; stop 10m; at 0s start leak; at 0s start editor
    program leak; repeat; fork job; work 100ms; end; end
    program job; fork idle; wait; end
    program idle; work 24h; end
    program editor; work 4m; end
    """

  expected = """
    128 slots, 8 reserved for login. Ran for 240.001s, with at most 120 processes at once.

    Timeline
        1.213s  slowed leak[1]: it starts children faster than they finish
                  branch: leak[1]
                  evidence: 24 recent births (0 of them copies), 0 recent deaths; 25 alive, room for 94 more
       33.213s  condemned leak[1]: it kept growing while slowed, at 32 reviews
                  evidence: 34 recent births (0 of them copies), 0 recent deaths; 119 alive, room for 0 more
       33.333s  ended leak[1]: 119 processes ended, 46 forks delayed and 0 denied

    Innocent work
    program  started  finished  ended  running  mean run  forks  delayed  no room  waited
    editor         1         1      0        0  240.001s      0        0        0  0.000s

    In condemned branches
    program  started  finished  ended  running  mean run  forks  delayed  no room   waited
    leak           1         0      1        0         -     59       46        0  27.269s
    job           59         0     59        0         -     59        0        0   0.000s
    idle          59         0     59        0         -      0        0        0   0.000s

    """

  expect_report(script, expected)
}
