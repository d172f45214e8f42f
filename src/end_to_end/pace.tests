// A slowed branch keeps to its pace as the room comes and goes.
import server/scenarios
import ../main { expect_report, report_on, with_tool }

// The room that each `top` in a report found.
fn rooms_in(report: Str) -> List<Int> {
  report.lines().filter(line => line.contains("top by")).map(line => {
    line.cut_text("room for ").1?.trim_suffix(" more").to_int() else panic("no room in {line}")
  })
}

test "a slowed bomb that has waited at a full table doesn't take the room that a kill makes"
    with scenarios {
  script = """
    stop 20m; at 0s start svc; at 1m login me; at 15m login rescue; at 901s start backup
    program svc; repeat 400; fork idle; work 100ms; end; end
    program idle; work 1h; end
    program me; spare me; fork bomb; end
    program bomb; repeat; fork bomb; end; end
    program rescue; kill svc; work 200ms; top; end
    program backup; work 1s; end
    """

  with_tool(() => {
    report = report_on(script)
    expect rooms_in(report) is [room] and room >= 370
    expect report.lines().any(line => line.words().list() is ["backup", "1", "1", ..])
  })
}

test "a spared bomb slows down as the room runs out, though its turns were given out long before"
    with scenarios {
  script = """
    stop 60s; at 0s login me
    program me; spare me; fork bomb; repeat 60; work 1s; top; end; end
    program bomb; repeat; fork bomb; end; end
    """

  with_tool(() => {
    rooms = rooms_in(report_on(script))
    expect rooms.size == 59 and rooms[58] == 0

    // The bomb is slowed within its first second, and has two queues.
    for i in 1..rooms.size {
      expect rooms[i - 1] - rooms[i] <= 2 * (3 + max(2, rooms[i - 1] / 16))
    }
  })
}

test "on a small table too, a spared bomb leaves most of the room that a kill makes"
    with scenarios {
  script = """
    slots 128; stop 10m; at 0s start svc; at 1m login me; at 5m login rescue; at 301s start backup
    program svc; repeat 60; fork idle; work 900ms; end; end
    program idle; work 1h; end
    program me; spare me; fork bomb; end
    program bomb; repeat; fork bomb; end; end
    program rescue; kill svc; work 200ms; top; end
    program backup; work 1s; end
    """

  expected = """
    128 slots, 8 reserved for login. Ran for 600.000s, with at most 121 processes at once.

    Timeline
       50.457s  slowed svc[1]: it starts children faster than they finish
                  branch: svc[1]
                  evidence: 15 recent births (0 of them copies), 0 recent deaths; 57 alive, room for 63 more
       60.000s  login of me got an ordinary slot
       60.001s  spare me by me[62]: 1 process spared
       60.005s  slowed bomb[63]: it's copying itself
                  branch: me[62] (exited) > bomb[63]
                  evidence: 8 recent births (7 of them copies), 0 recent deaths; 8 alive, room for 52 more
       69.457s  kept bomb[63]: it holds a spared process
       74.457s  released svc[1]: its growth has faded, with 60 alive; 0 forks delayed
      300.000s  login of rescue got a reserved slot
      300.001s  kill svc by rescue[123]: 60 processes ended
      300.201s  top by rescue[123]: 69 alive, room for 52 more
                  programs: bomb 68, rescue 1
                  me[62] (exited) > bomb[63]: 68 alive, slowed, spared
                  me[62] (exited) > bomb[63] > bomb[64]: 17 alive, spared
                  me[62] (exited) > bomb[63] > bomb[64] > bomb[66]: 9 alive, spared
                  me[62] (exited) > bomb[63] > bomb[65]: 8 alive, spared
                  me[62] (exited) > bomb[63] > bomb[64] > bomb[66] > bomb[70]: 5 alive, spared

    Innocent work
    program  started  finished  ended  running  mean run  forks  delayed  no room      waited
    me             1         1      0        0    0.002s      1        0        0      0.000s
    bomb         120         0      0      120         -    239      229      151  49452.416s
    rescue         1         1      0        0    0.201s      0        0        0      0.000s
    backup         1         1      0        0    1.001s      0        0        0      0.000s

    In condemned branches
    program  started  finished  ended  running  mean run  forks  delayed  no room  waited
    svc            1         1      0        0   54.061s     60        0        0  0.000s
    idle          60         0     60        0         -      0        0        0  0.000s

    """

  expect_report(script, expected)
}
