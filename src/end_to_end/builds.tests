// Builds that are slowed, and left to finish.
import server/scenarios
import ../main { expect_report }

test "a build that fits beside many daemons is slowed, released and left to finish" with scenarios {
  script = """
    stop 30m; at 0s start init; at 10m start make
    program init; repeat 600; fork daemon; work 500ms; end; end
    program daemon; work 24h; end
    program make; repeat 2000; wait 299; fork cc; end; wait; end
    program cc; work 60s; end
    """

  expected = """
    1024 slots, 8 reserved for login. Ran for 1800.000s, with at most 901 processes at once.

    Timeline
      600.083s  slowed make[602]: it starts children faster than they finish
                  branch: make[602]
                  evidence: 83 recent births (0 of them copies), 0 recent deaths; 83 alive, room for 333 more
      659.083s  released make[602]: its growth has faded, with 301 alive; 217 forks delayed

    Innocent work
    program  started  finished  ended  running  mean run  forks  delayed  no room   waited
    init           1         1      0        0  300.601s    600        0        0   0.000s
    daemon       600         0      0      600         -      0        0        0   0.000s
    make           1         1      0        0  433.915s   2000      217        0  33.438s
    cc          2000      2000      0        0   60.001s      0        0        0   0.000s

    """

  expect_report(script, expected)
}

test "a build that just fits a small table is left to finish" with scenarios {
  script = """
    slots 64; at 0s start make
    program make; repeat 54; fork cc; end; wait; end
    program cc; work 2m; end
    """

  expected = """
    64 slots, 8 reserved for login. Ran for 160.778s, with at most 55 processes at once.

    Timeline
        0.011s  slowed make[1]: it starts children faster than they finish
                  branch: make[1]
                  evidence: 11 recent births (0 of them copies), 0 recent deaths; 11 alive, room for 45 more
       62.011s  released make[1]: its growth has faded, with 55 alive; 43 forks delayed

    Innocent work
    program  started  finished  ended  running  mean run  forks  delayed  no room   waited
    make           1         1      0        0  160.778s     54       43        0  40.723s
    cc            54        54      0        0  120.001s      0        0        0   0.000s

    """

  expect_report(script, expected)
}

test "a slowed build's jobs run their commands at full speed, so it finishes" with scenarios {
  script = """
    stop 1h; at 0s start make
    program make; repeat 5000; fork job; end; wait; end
    program job; repeat 5; fork cc; wait; end; end
    program cc; work 20ms; end
    """

  expected = """
    1024 slots, 8 reserved for login. Ran for 8.030s, with at most 213 processes at once.

    Timeline
        0.105s  slowed make[1]: it starts children faster than they finish
                  branch: make[1]
                  evidence: 407 recent births (0 of them copies), 205 recent deaths; 204 alive, room for 812 more
        1.105s  released make[1]: its growth has faded, with 7 alive; 31 forks delayed
        1.215s  slowed make[1]: it starts children faster than they finish
                  branch: make[1]
                  evidence: 1168 recent births (0 of them copies), 965 recent deaths; 206 alive, room for 810 more
        2.215s  released make[1]: its growth has faded, with 7 alive; 31 forks delayed
        2.327s  slowed make[1]: it starts children faster than they finish
                  branch: make[1]
                  evidence: 1879 recent births (0 of them copies), 1677 recent deaths; 207 alive, room for 809 more
        3.327s  released make[1]: its growth has faded, with 7 alive; 31 forks delayed

    Innocent work
    program  started  finished  ended  running  mean run  forks  delayed  no room  waited
    make           1         1      0        0    8.030s   5000       93        0  2.924s
    job         5000      5000      0        0    0.106s  25000        0        0  0.000s
    cc         25000     25000      0        0    0.021s      0        0        0  0.000s

    """

  expect_report(script, expected)
}

test "a build with four slowed sub-builds is left to finish" with scenarios {
  script = """
    stop 1h; at 0s start ci
    program ci; repeat 4; fork make; end; repeat 15; fork test; work 1s; end; wait; end
    program make; repeat 150; fork cc; end; wait; end
    program cc; work 30s; end
    program test; work 30s; end
    """

  expected = """
    1024 slots, 8 reserved for login. Ran for 44.020s, with at most 620 processes at once.

    Timeline
        0.129s  slowed make[3]: it starts children faster than they finish
                  branch: ci[1] > make[3]
                  evidence: 126 recent births (0 of them copies), 0 recent deaths; 127 alive, room for 506 more
        0.129s  slowed make[2]: it starts children faster than they finish
                  branch: ci[1] > make[2]
                  evidence: 127 recent births (0 of them copies), 0 recent deaths; 128 alive, room for 505 more
        0.130s  slowed make[5]: it starts children faster than they finish
                  branch: ci[1] > make[5]
                  evidence: 126 recent births (0 of them copies), 0 recent deaths; 127 alive, room for 503 more
        0.131s  slowed make[8]: it starts children faster than they finish
                  branch: ci[1] > make[8]
                  evidence: 126 recent births (0 of them copies), 0 recent deaths; 127 alive, room for 502 more
        1.006s  slowed ci[1]: it starts children faster than they finish
                  branch: ci[1]
                  evidence: 495 recent births (0 of them copies), 0 recent deaths; 529 alive, room for 487 more
       18.129s  released make[8]: its growth has faded, with 151 alive; 23 forks delayed
       18.129s  released make[5]: its growth has faded, with 151 alive; 23 forks delayed
       18.129s  released make[2]: its growth has faded, with 151 alive; 22 forks delayed
       18.129s  released make[3]: its growth has faded, with 151 alive; 23 forks delayed
       24.129s  released ci[1]: its growth has faded, with 620 alive; 0 forks delayed

    Innocent work
    program  started  finished  ended  running  mean run  forks  delayed  no room   waited
    ci             1         1      0        0   44.020s     19        0        0   0.000s
    make           4         4      0        0   37.586s    600       91        0  29.741s
    cc           600       600      0        0   30.001s      0        0        0   0.000s
    test          15        15      0        0   30.001s      0        0        0   0.000s

    """

  expect_report(script, expected)
}
