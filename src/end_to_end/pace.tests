// A slowed branch keeps to its pace as the room comes and goes.
import server/scenarios
import ../main { report_on, with_tool }

// The room that each `top` in a report found.
fn rooms_in(report: Str) -> List<Int> {
  report.lines().filter(line => line.contains("top by")).map(line => {
    line.cut_text("room for ").1?.trim_suffix(" more").to_int() else panic("no room in {line}")
  })
}

test "a slowed bomb that has waited at a full table doesn't take the room that a kill makes"
    with scenarios {
  script = """
    stop 20m; at 0s start svc; at 1m login me; at 15m login rescue; at 901s start backup
    program svc; repeat 400; fork idle; work 100ms; end; end
    program idle; work 1h; end
    program me; spare me; fork bomb; end
    program bomb; repeat; fork bomb; end; end
    program rescue; kill svc; work 200ms; top; end
    program backup; work 1s; end
    """

  with_tool(() => {
    report = report_on(script)
    expect rooms_in(report) is [room] and room >= 370
    expect report.lines().any(line => line.words().list() is ["backup", "1", "1", ..])
  })
}

test "a spared bomb slows down as the room runs out, though its turns were given out long before"
    with scenarios {
  script = """
    stop 60s; at 0s login me
    program me; spare me; fork bomb; repeat 60; work 1s; top; end; end
    program bomb; repeat; fork bomb; end; end
    """

  with_tool(() => {
    rooms = rooms_in(report_on(script))
    expect rooms.size == 59 and rooms[58] == 0

    // The bomb is slowed within its first second, and has two queues.
    for i in 1..rooms.size {
      expect rooms[i - 1] - rooms[i] <= 2 * (3 + max(2, rooms[i - 1] / 16))
    }
  })
}
