// Queued jobs, which wait for a slot.
import server/scenarios
import ../main { expect_report, expect_timeline_end }

test "a queue that finds room is just a start" with scenarios {
  script = """
    at 0s start backup; at 2s queue backup
    program backup; work 3s; end
    """

  expected = """
    1024 slots, 8 reserved for login. Ran for 5.001s, with at most 2 processes at once.

    Innocent work
    program  started  finished  ended  running  mean run  forks  delayed  no room  waited
    backup         2         2      0        0    3.001s      0        0        0  0.000s

    """

  expect_report(script, expected)
}

test "a waiting job takes the next slot, ahead of a fork that was there first" with scenarios {
  script = """
    slots 4; reserve 1; at 0s start make; at 1s start backup; at 2s queue backup
    program make; repeat 4; fork cc; end; wait; end
    program cc; work 5s; end
    program backup; work 1s; end
    """

  expected = """
    4 slots, 1 reserved for login. Ran for 11.005s, with at most 3 processes at once.

    Timeline
        1.000s  backup couldn't start: no room
        2.000s  backup is waiting for a slot
        5.002s  backup[4] started after waiting 3.002s

    Innocent work
    program  started  finished  ended  running  mean run  forks  delayed  no room  waited
    make           1         1      0        0   11.005s      4        0        2  6.000s
    cc             4         4      0        0    5.001s      0        0        0  0.000s
    backup         1         1      0        0    1.001s      0        0        0  0.000s

    """

  expect_report(script, expected)
}

test "jobs go by when they were due, and those that never start are listed at the stop"
    with scenarios {
  script = """
    slots 3; reserve 1; stop 20s; at 0s start daemon; at 0s start cc; at 30s start cc
    at 20s queue backup; at 4s queue mail; at 2s queue backup; at 2s queue mail
    at 3s queue daemon; at 5s queue backup
    program daemon; work 1h; end
    program cc; work 6s; end
    program mail; work 1s; end
    program backup; work 3s; end
    """

  expected = """
    3 slots, 1 reserved for login. Ran for 20.000s, with at most 2 processes at once.

    Timeline
        2.000s  backup is waiting for a slot
        2.000s  mail is waiting for a slot
        3.000s  daemon is waiting for a slot
        4.000s  mail is waiting for a slot
        5.000s  backup is waiting for a slot
        6.001s  backup[3] started after waiting 4.001s
        9.002s  mail[4] started after waiting 7.002s
       10.003s  daemon[5] started after waiting 7.003s
       20.000s  mail never got a slot: it had waited since 4.000s
       20.000s  backup never got a slot: it had waited since 5.000s
       20.000s  queue of backup never happened: it was due at 20.000s
       20.000s  start of cc never happened: it was due at 30.000s

    Innocent work
    program  started  finished  ended  running  mean run  forks  delayed  no room  waited
    daemon         2         0      0        2         -      0        0        0  0.000s
    cc             1         1      0        0    6.001s      0        0        0  0.000s
    mail           1         1      0        0    1.001s      0        0        0  0.000s
    backup         1         1      0        0    3.001s      0        0        0  0.000s

    """

  expect_report(script, expected)
}

test "a kill prints its line, and then jobs start, before the login's next step" with scenarios {
  script = """
    slots 6; reserve 2; at 0s start hog; at 1s queue backup; at 2s queue backup
    at 3s login rescue
    program hog; repeat; fork child; end; end
    program child; work 1h; end
    program backup; work 10s; end
    program rescue; kill backup; top; kill hog; top; end
    """

  expected = """
    6 slots, 2 reserved for login. Ran for 13.002s, with at most 5 processes at once.

    Timeline
        1.000s  backup is waiting for a slot
        2.000s  backup is waiting for a slot
        3.000s  login of rescue got a reserved slot
        3.001s  kill backup by rescue[5]: 0 processes ended
        3.001s  top by rescue[5]: 5 alive, room for 0 more
                  programs: child 3, hog 1, rescue 1
                  hog[1]: 4 alive
        3.001s  kill hog by rescue[5]: 4 processes ended
        3.001s  backup[6] started after waiting 2.001s
        3.001s  backup[7] started after waiting 1.001s
        3.001s  top by rescue[5]: 3 alive, room for 2 more
                  programs: backup 2, rescue 1

    Innocent work
    program  started  finished  ended  running  mean run  forks  delayed  no room  waited
    backup         2         2      0        0   10.001s      0        0        0  0.000s
    rescue         1         1      0        0    0.001s      0        0        0  0.000s

    In condemned branches
    program  started  finished  ended  running  mean run  forks  delayed  no room  waited
    hog            1         0      1        0         -      4        0        1  2.997s
    child          3         0      3        0         -      0        0        0  0.000s

    """

  expect_report(script, expected)
}

test "jobs take the slots of the first processes that the governor ends" with scenarios {
  script = """
    slots 32; reserve 1; at 0s start leak; at 23s queue backup; at 23500ms queue backup
    program leak; repeat; fork child; work 100ms; end; end
    program child; work 1h; end
    program backup; work 10s; end
    """

  expected = """
    32 slots, 1 reserved for login. Ran for 33.711s, with at most 31 processes at once.

    Timeline
        0.708s  slowed leak[1]: it starts children faster than they finish
                  branch: leak[1]
                  evidence: 8 recent births (0 of them copies), 0 recent deaths; 8 alive, room for 23 more
       23.000s  backup is waiting for a slot
       23.500s  backup is waiting for a slot
       23.708s  condemned leak[1]: it kept growing while slowed, at 23 reviews
                  evidence: 13 recent births (0 of them copies), 0 recent deaths; 31 alive, room for 0 more
       23.709s  backup[32] started after waiting 0.709s
       23.710s  backup[33] started after waiting 0.210s
       23.740s  ended leak[1]: 31 processes ended, 23 forks delayed and 1 denied

    Innocent work
    program  started  finished  ended  running  mean run  forks  delayed  no room  waited
    backup         2         2      0        0   10.001s      0        0        0  0.000s

    In condemned branches
    program  started  finished  ended  running  mean run  forks  delayed  no room   waited
    leak           1         0      1        0         -     31       23        0  20.677s
    child         30         0     30        0         -      0        0        0   0.000s

    """

  expect_report(script, expected)
}

test "a job that takes a login's ordinary slot isn't a login" with scenarios {
  script = """
    slots 4; reserve 1; at 0s login shell; at 0s start make; at 1s queue backup
    program shell; work 2s; end
    program make; fork cc; fork cc; wait; end
    program cc; work 10s; end
    program backup; top; work 1s; end
    """

  expected = """
    4 slots, 1 reserved for login. Ran for 13.003s, with at most 3 processes at once.

    Timeline
        0.000s  login of shell got an ordinary slot
        1.000s  backup is waiting for a slot
        2.001s  backup[4] started after waiting 1.001s
        2.002s  top by backup[4] was refused: it isn't a login

    Innocent work
    program  started  finished  ended  running  mean run  forks  delayed  no room  waited
    shell          1         1      0        0    2.001s      0        0        0  0.000s
    make           1         1      0        0   13.003s      2        0        1  3.000s
    cc             2         2      0        0   10.001s      0        0        0  0.000s
    backup         1         1      0        0    1.001s      0        0        0  0.000s

    """

  expect_report(script, expected)
}

test "a job doesn't take a reserved slot that's given up, so the next login gets in"
    with scenarios {
  script = """
    slots 4; reserve 3; at 0s start daemon; at 1s queue backup; at 2s login sh; at 4s login sh
    program daemon; work 10s; end
    program sh; fork daemon; kill daemon[3]; kill daemon[5]; end
    program backup; work 1s; end
    """

  expect_timeline_end(script, [
    "1.000s  backup is waiting for a slot",
    "2.000s  login of sh got a reserved slot",
    "2.002s  kill daemon[3] by sh[2]: 1 process ended",
    "2.002s  kill daemon[5] by sh[2]: 0 processes ended",
    "4.000s  login of sh got a reserved slot",
    "4.002s  kill daemon[3] by sh[4]: 0 processes ended",
    "4.002s  kill daemon[5] by sh[4]: 1 process ended",
    "10.001s  backup[6] started after waiting 9.001s",
  ])
}
