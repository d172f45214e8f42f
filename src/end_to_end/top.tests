// What a login's `top` lists.
import server/scenarios
import ../main { expect_timeline_end }

test "top is for a login's own process, and works in the table's last slot" with scenarios {
  script = """
    slots 4; reserve 1; at 0s start sh; at 1s login sh; at 2s login look
    program sh; fork job; work 5s; end
    program job; top; work 1500ms; end
    program look; top; end
    """

  expect_timeline_end(script, [
    "0.002s  top by job[2] was refused: it isn't a login",
    "1.000s  login of sh got an ordinary slot",
    "1.602s  top by job[4] was refused: it isn't a login",
    "2.000s  login of look got a reserved slot",
    "2.001s  top by look[5]: 4 alive, room for 0 more",
    "programs: sh 2, job 1, look 1",
    "sh[3]: 2 alive",
  ])
}

test "top says that a branch is slowed or condemned, and not the branches in it" with scenarios {
  script = """
    slots 128; at 0s start oops; at 10s login rescue
    program oops; fork oops; fork oops; work 24h; end
    program rescue; top; work 3500us; top; end
    """

  expect_timeline_end(script, [
    "10.001s  top by rescue[42]: 42 alive, room for 78 more",
    "programs: oops 41, rescue 1",
    "oops[1]: 41 alive, slowed",
    "oops[1] > oops[2]: 20 alive",
    "oops[1] > oops[3]: 20 alive",
    "oops[1] > oops[2] > oops[4]: 12 alive",
    "oops[1] > oops[3] > oops[5]: 12 alive",
    "10.004s  condemned oops[1]: it kept growing while slowed, at 10 reviews",
    "evidence: 27 recent births (27 of them copies), 0 recent deaths; 41 alive, room for 78 more",
    "10.004s  top by rescue[42]: 42 alive, room for 78 more",
    "programs: oops 41, rescue 1",
    "oops[1]: 41 alive, condemned",
    "oops[1] > oops[2]: 20 alive",
    "oops[1] > oops[3]: 20 alive",
    "oops[1] > oops[2] > oops[4]: 12 alive",
    "oops[1] > oops[3] > oops[5]: 12 alive",
    "10.046s  ended oops[1]: 41 processes ended, 58 forks delayed and 3 denied",
  ])
}

test "in a family over 64 deep, top shows that the deepest founder has exited" with scenarios {
  script = """
    stop 200s; at 0s start relay; at 140s login me
    program relay; work 1s; fork relay; work 70s; end
    program me; top; end
    """

  running = List.filled_by(62, i => "relay[{73 + i}]").join(" > ")
  expect_timeline_end(script, [
    "140.001s  top by me[141]: 72 alive, room for 944 more",
    "programs: relay 71, me 1",
    "relay[1] (exited) > relay[64] (exited) > {running}: 7 alive",
  ])
}
