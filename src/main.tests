// These tests run the real main on a simulated host.
import server/scenarios { CommandResult, run_command }
import ./runs { with_line_breaks }

const small_build = """
  slots 4
  reserve 1
  at 0s start make
  at 1s start make
  at 1s login cc

  program make
    repeat 3
      fork cc
    end
    wait
  end

  program cc
    work 2s
  end
  """

fn with_tool(scene: fn()) {
  scenarios.run(main, autostart: false, files: [("build.forks", small_build)], scene)
}

test "the report on a build that doesn't fit" with scenarios {
  expected = """
    4 slots, 1 reserved for login. Ran for 4.004s, with at most 4 processes at once.

    Timeline
        1.000s  make couldn't start: no room
        1.000s  login of cc got a reserved slot

    Innocent work
    program  started  finished  ended  running  mean run  forks  delayed  no room  waited
    make           1         1      0        0    4.004s      3        0        1  2.000s
    cc             4         4      0        0    2.001s      0        0        0  0.000s

    """

  with_tool(() => {
    expect run_command("build.forks") == CommandResult { stdout: expected }
    expect run_command("-", input: small_build) == CommandResult { stdout: expected }
  })
}

test "each way to fail has its exit code" with scenarios {
  with_tool(() => {
    expect run_command("-", input: "\nat 0s start x")
      == CommandResult { exit_code: 1, stderr: "forkguard: line 2: no program has that name\n" }
    expect run_command("x")
      == CommandResult { exit_code: 2, stderr: "forkguard: \"x\": no such file or folder\n" }
    expect run_command("").exit_code == 2
  })
}

const bomb_demo: [u8] = embed "../demo/bomb.forks"
const leak_demo: [u8] = embed "../demo/leak.forks"
const full_demo: [u8] = embed "../demo/full.forks"
const rescue_demo: [u8] = embed "../demo/rescue.forks"
const queue_demo: [u8] = embed "../demo/queue.forks"

fn report_on(demo: [u8], options: Str = "") -> Text {
  run_command("{options} -", input: demo.utf8_lossy()).stdout
}

test "the report on a bomb gives the branch, the evidence and the effect on innocent work"
    with scenarios {
  expected = """
    1024 slots, 8 reserved for login. Ran for 60.002s, with at most 255 processes at once.

    Timeline
        3.011s  slowed oops[212]: it's copying itself
                  branch: shell[1] > oops[212] (exited)
                  evidence: 74 recent births (73 of them copies), 17 recent deaths; 57 alive, room for 924 more
        6.000s  login of rescue got an ordinary slot
       13.011s  condemned oops[212]: it kept growing while slowed, at 10 reviews
                  evidence: 237 recent births (236 of them copies), 91 recent deaths; 219 alive, room for 762 more
       13.038s  ended oops[212]: 215 processes ended, 498 forks delayed and 8 denied

    Innocent work
    program  started  finished  ended  running  mean run  forks  delayed  no room  waited
    shell          1         1      0        0   60.002s      3        0        0  0.000s
    make           1         1      0        0   24.102s   1500        0        0  0.000s
    cc          1500      1500      0        0    0.503s      0        0        0  0.000s
    editor         1         1      0        0   60.001s      0        0        0  0.000s
    rescue         1         1      0        0    5.001s      0        0        0  0.000s

    In condemned branches
    program  started  finished  ended  running  mean run  forks  delayed  no room     waited
    oops         354       139    215        0    3.427s    576      498        0  1347.677s

    """

  with_tool(() => {
    expect report_on(bomb_demo) == expected
    expect report_on(bomb_demo, "--seed 2") != expected
  })
}

test "the other demos do what their comments say" with scenarios {
  with_tool(() => {
    leak = report_on(leak_demo)
    expect leak.contains("ended watchdog[1]") and leak.contains("released make[2]")
    expect not leak.contains("condemned make")

    queue = report_on(queue_demo)
    expect queue.contains("backup couldn't start") and queue.contains("backup[32] started after")

    full = report_on(full_demo)
    expect full.contains("backup couldn't start") and full.contains("rescue got a reserved slot")

    // Its one fork never finds the table full, and waits for nothing.
    rescue = full.lines().first_where(line => line.starts_with("rescue")) else panic("it ran")
    expect rescue.words().list()
      == ["rescue", "1", "1", "0", "0", "0.022s", "1", "0", "0", "0.000s"]
  })
}

test "in the demo of a rescue, the shell is kept, the leaks are killed and the editor finishes"
    with scenarios {
  with_tool(() => {
    report = report_on(rescue_demo)
    expect report.contains("kept shell[1]") and not report.contains("condemned shell")
    expect report.contains("rescue got a reserved slot")
    expect report.contains("kill drip by rescue[122]: 118 processes ended")
    expect report.lines().any(line => line.words().list() is ["editor", "1", "1", "0", ..])
  })
}

fn expect_report(script: Str, expected: Str) {
  with_tool(() => {
    expect run_command("-", input: with_line_breaks(script)) == CommandResult { stdout: expected }
  })
}

test "a slow leak is ended, and the busy shell that started it isn't" with scenarios {
  script = """
    slots 64; at 0s start shell
    program shell; fork editor; fork drip; repeat; fork ls; work 1s; end; end
    program drip; repeat; fork idle; work 5s; end; end
    program ls; work 10ms; end
    program editor; work 24h; end
    program idle; work 24h; end
    """

  expected = """
    64 slots, 8 reserved for login. Ran for 300.000s, with at most 56 processes at once.

    Timeline
      265.056s  slowed drip[3]: the table is full, and it took most of it
                  branch: shell[1] > drip[3]
                  evidence: it grew by 53 in the last hours; 54 alive, room for 0 more
      275.056s  condemned drip[3]: it kept asking for forks at a full table, at 10 reviews
                  evidence: it grew by 53 in the last hours; 54 alive, room for 0 more
      275.111s  ended drip[3]: 54 processes ended, 0 forks delayed and 1 denied

    Innocent work
    program  started  finished  ended  running  mean run  forks  delayed  no room   waited
    shell          1         0      0        1         -    287        0        1  14.800s
    ls           285       285      0        0    0.011s      0        0        0   0.000s
    editor         1         0      0        1         -      0        0        0   0.000s

    In condemned branches
    program  started  finished  ended  running  mean run  forks  delayed  no room   waited
    drip           1         0      1        0         -     54        0        1  10.000s
    idle          53         0     53        0         -      0        0        0   0.000s

    """

  expect_report(script, expected)
}

test "nobody is blamed for a table that was filled by a leak that has stopped" with scenarios {
  script = """
    slots 64; stop 2h; at 0s start shell
    program shell; fork editor; fork drip; repeat; fork ls; work 1s; end; end
    program drip; repeat 52; fork idle; work 5s; end; work 500ms; fork idle; wait; end
    program ls; work 10ms; end
    program editor; work 24h; end
    program idle; work 24h; end
    """

  expected = """
    64 slots, 8 reserved for login. Ran for 7200.000s, with at most 56 processes at once.

    Innocent work
    program  started  finished  ended  running  mean run  forks  delayed  no room     waited
    shell          1         0      0        1         -    264        0        1  6938.736s
    drip           1         0      0        1         -     53        0        0     0.000s
    ls           261       261      0        0    0.011s      0        0        0     0.000s
    editor         1         0      0        1         -      0        0        0     0.000s
    idle          53         0      0       53         -      0        0        0     0.000s

    """

  expect_report(script, expected)
}

test "a busy process further up isn't blamed for a slow leak" with scenarios {
  script = """
    slots 64; at 0s start init
    program init; fork shell; repeat; fork ls; work 3s; end; end
    program shell; fork editor; fork drip; wait; end
    program drip; repeat; fork idle; work 5s; end; end
    program ls; work 10ms; end
    program editor; work 24h; end
    program idle; work 24h; end
    """

  expected = """
    64 slots, 8 reserved for login. Ran for 300.000s, with at most 56 processes at once.

    Timeline
      260.056s  slowed drip[5]: the table is full, and it took most of it
                  branch: init[1] > shell[2] > drip[5]
                  evidence: it grew by 52 in the last hours; 53 alive, room for 0 more
      270.056s  condemned drip[5]: it kept asking for forks at a full table, at 10 reviews
                  evidence: it grew by 52 in the last hours; 53 alive, room for 0 more
      270.110s  ended drip[5]: 53 processes ended, 0 forks delayed and 1 denied

    Innocent work
    program  started  finished  ended  running  mean run  forks  delayed  no room   waited
    init           1         0      0        1         -     96        0        1  15.000s
    shell          1         0      0        1         -      2        0        0   0.000s
    ls            95        95      0        0    0.011s      0        0        0   0.000s
    editor         1         0      0        1         -      0        0        0   0.000s

    In condemned branches
    program  started  finished  ended  running  mean run  forks  delayed  no room   waited
    drip           1         0      1        0         -     53        0        1  10.000s
    idle          52         0     52        0         -      0        0        0   0.000s

    """

  expect_report(script, expected)
}

test "a build that fits beside many daemons is slowed, released and left to finish" with scenarios {
  script = """
    stop 30m; at 0s start init; at 10m start make
    program init; repeat 600; fork daemon; work 500ms; end; end
    program daemon; work 24h; end
    program make; repeat 2000; wait 299; fork cc; end; wait; end
    program cc; work 60s; end
    """

  expected = """
    1024 slots, 8 reserved for login. Ran for 1800.000s, with at most 901 processes at once.

    Timeline
      600.083s  slowed make[602]: it starts children faster than they finish
                  branch: make[602]
                  evidence: 83 recent births (0 of them copies), 0 recent deaths; 83 alive, room for 333 more
      659.083s  released make[602]: its growth has faded, with 301 alive; 217 forks delayed

    Innocent work
    program  started  finished  ended  running  mean run  forks  delayed  no room   waited
    init           1         1      0        0  300.601s    600        0        0   0.000s
    daemon       600         0      0      600         -      0        0        0   0.000s
    make           1         1      0        0  433.915s   2000      217        0  33.438s
    cc          2000      2000      0        0   60.001s      0        0        0   0.000s

    """

  expect_report(script, expected)
}

test "a build that just fits a small table is left to finish" with scenarios {
  script = """
    slots 64; at 0s start make
    program make; repeat 54; fork cc; end; wait; end
    program cc; work 2m; end
    """

  expected = """
    64 slots, 8 reserved for login. Ran for 160.778s, with at most 55 processes at once.

    Timeline
        0.011s  slowed make[1]: it starts children faster than they finish
                  branch: make[1]
                  evidence: 11 recent births (0 of them copies), 0 recent deaths; 11 alive, room for 45 more
       62.011s  released make[1]: its growth has faded, with 55 alive; 43 forks delayed

    Innocent work
    program  started  finished  ended  running  mean run  forks  delayed  no room   waited
    make           1         1      0        0  160.778s     54       43        0  40.723s
    cc            54        54      0        0  120.001s      0        0        0   0.000s

    """

  expect_report(script, expected)
}

test "a leak is ended once it has filled the table" with scenarios {
  script = """
    slots 64; at 0s start leak; at 0s start editor
    program leak; repeat; fork idle; work 100ms; end; end
    program idle; work 24h; end
    program editor; work 4m; end
    """

  expected = """
    64 slots, 8 reserved for login. Ran for 240.001s, with at most 56 processes at once.

    Timeline
        1.011s  slowed leak[1]: it starts children faster than they finish
                  branch: leak[1]
                  evidence: 11 recent births (0 of them copies), 0 recent deaths; 11 alive, room for 44 more
       43.011s  condemned leak[1]: it kept growing while slowed, at 42 reviews
                  evidence: 14 recent births (0 of them copies), 0 recent deaths; 55 alive, room for 0 more
       43.067s  ended leak[1]: 55 processes ended, 44 forks delayed and 0 denied

    Innocent work
    program  started  finished  ended  running  mean run  forks  delayed  no room  waited
    editor         1         1      0        0  240.001s      0        0        0  0.000s

    In condemned branches
    program  started  finished  ended  running  mean run  forks  delayed  no room   waited
    leak           1         0      1        0         -     55       44        0  37.557s
    idle          54         0     54        0         -      0        0        0   0.000s

    """

  expect_report(script, expected)
}

test "the mean run is right when the runs add up to more than a Duration holds" with scenarios {
  script = """
    stop 20000y; at 0s start parent
    program parent; repeat 5; fork child; end; end
    program child; work 10000y; end
    """

  expected = """
    1024 slots, 8 reserved for login. Ran for 315360000000.006s, with at most 6 processes at once.

    Innocent work
    program  started  finished  ended  running           mean run  forks  delayed  no room  waited
    parent         1         1      0        0             0.006s      5        0        0  0.000s
    child          5         5      0        0  315360000000.001s      0        0        0  0.000s

    """

  expect_report(script, expected)
}

test "a leak that was left running by a login doesn't keep the next login out" with scenarios {
  script = """
    slots 64; stop 1h; at 0s start init; at 5m login shell; at 30m login rescue
    program init; repeat 40; fork daemon; work 5s; end; end
    program shell; fork drip; end
    program drip; repeat; fork idle; work 30s; end; end
    program rescue; work 1m; end
    program daemon; work 24h; end
    program idle; work 24h; end
    """

  expected = """
    64 slots, 8 reserved for login. Ran for 3600.000s, with at most 64 processes at once.

    Timeline
      300.000s  login of shell got an ordinary slot
     1800.000s  login of rescue got a reserved slot

    Innocent work
    program  started  finished  ended  running  mean run  forks  delayed  no room     waited
    init           1         1      0        0  200.041s     40        0        0     0.000s
    shell          1         1      0        0    0.002s      1        0        0     0.000s
    drip           1         0      0        1         -     23        0        1  2639.976s
    rescue         1         1      0        0   60.001s      0        0        0     0.000s
    daemon        40         0      0       40         -      0        0        0     0.000s
    idle          22         0      0       22         -      0        0        0     0.000s

    """

  expect_report(script, expected)
}

test "a login's fork waits rather than take the last reserved slot" with scenarios {
  script = """
    slots 5; reserve 3; stop 1m; at 0s start daemon; at 0s start daemon; at 1s login shell
    at 5s login rescue; at 6s login rescue; at 30s login rescue
    program shell; fork job; fork job; wait; end
    program job; work 10s; end
    program rescue; work 12s; end
    program daemon; work 24h; end
    """

  expected = """
    5 slots, 3 reserved for login. Ran for 60.000s, with at most 5 processes at once.

    Timeline
        1.000s  login of shell got a reserved slot
        5.000s  login of rescue got a reserved slot
        6.000s  login of rescue was refused, as earlier logins hold every reserved slot
       30.000s  login of rescue got a reserved slot

    Innocent work
    program  started  finished  ended  running  mean run  forks  delayed  no room   waited
    shell          1         1      0        0   26.003s      2        0        1  16.000s
    job            2         2      0        0   10.001s      0        0        0   0.000s
    rescue         2         2      0        0   12.001s      0        0        0   0.000s
    daemon         2         0      0        2         -      0        0        0   0.000s

    """

  expect_report(script, expected)
}

test "a server that stopped growing two hours ago isn't slowed for a full table" with scenarios {
  script = """
    slots 64; stop 4h; at 0s start shell
    program shell; fork server; work 2h; repeat 24; fork daemon; work 3s; end; wait; end
    program server; repeat 30; fork daemon; work 3s; end; work 2h; fork daemon; wait; end
    program daemon; work 24h; end
    """

  expected = """
    64 slots, 8 reserved for login. Ran for 14400.000s, with at most 56 processes at once.

    Innocent work
    program  started  finished  ended  running  mean run  forks  delayed  no room     waited
    shell          1         0      0        1         -     25        0        0     0.000s
    server         1         0      0        1         -     31        0        1  7109.968s
    daemon        54         0      0       54         -      0        0        0     0.000s

    """

  expect_report(script, expected)
}

test "a server that grew more lately is ended, for asking and not for growing" with scenarios {
  script = """
    slots 64; stop 1h; at 0s start shell
    program shell; fork server; work 40m; repeat 24; fork daemon; work 3s; end; wait; end
    program server; repeat 30; fork daemon; work 3s; end; work 40m; fork daemon; wait; end
    program daemon; work 24h; end
    """

  expected = """
    64 slots, 8 reserved for login. Ran for 3600.000s, with at most 56 processes at once.

    Timeline
     2490.032s  slowed server[2]: the table is full, and it took most of it
                  branch: shell[1] > server[2]
                  evidence: it grew by 19 in the last hours; 31 alive, room for 0 more
     2500.032s  condemned server[2]: it kept asking for forks at a full table, at 10 reviews
                  evidence: it grew by 19 in the last hours; 31 alive, room for 0 more
     2500.064s  ended server[2]: 31 processes ended, 0 forks delayed and 1 denied

    Innocent work
    program  started  finished  ended  running  mean run  forks  delayed  no room  waited
    shell          1         0      0        1         -     25        0        0  0.000s
    daemon        24         0      0       24         -      0        0        0  0.000s

    In condemned branches
    program  started  finished  ended  running  mean run  forks  delayed  no room   waited
    server         1         0      1        0         -     31        0        1  10.000s
    daemon        30         0     30        0         -      0        0        0   0.000s

    """

  expect_report(script, expected)
}

test "an init that's let go because a leak has gone is told that there's room again"
    with scenarios {
  script = """
    stop 20m; at 0s start init; at 10m start leak
    program init; repeat 600; fork daemon; work 500ms; end; repeat; fork ls; work 500ms; end; end
    program ls; work 10ms; end
    program leak; repeat; fork idle; work 10ms; end; end
    program daemon; work 24h; end
    program idle; work 24h; end
    """

  expected = """
    1024 slots, 8 reserved for login. Ran for 1200.000s, with at most 1,016 processes at once.

    Timeline
      600.925s  slowed leak[1200]: it starts children faster than they finish
                  branch: leak[1200]
                  evidence: 82 recent births (0 of them copies), 0 recent deaths; 85 alive, room for 330 more
      706.411s  slowed init[1]: the table is full, and it took most of it
                  branch: init[1]
                  evidence: it grew by 540 in the last hours; 601 alive, room for 0 more
      706.925s  condemned leak[1200]: it kept growing while slowed, at 106 reviews
                  evidence: 15 recent births (0 of them copies), 0 recent deaths; 415 alive, room for 0 more
      706.977s  ended leak[1200]: 415 processes ended, 330 forks delayed and 0 denied
      707.925s  released init[1]: the table has room again, with 601 alive; 0 forks delayed

    Innocent work
    program  started  finished  ended  running  mean run  forks  delayed  no room  waited
    init           1         0      0        1         -   2395        0        1  0.600s
    ls          1795      1794      0        1    0.011s      0        0        0  0.000s
    daemon       600         0      0      600         -      0        0        0  0.000s

    In condemned branches
    program  started  finished  ended  running  mean run  forks  delayed  no room    waited
    leak           1         0      1        0         -    415      330        0  102.371s
    idle         414         0    414        0         -      0        0        0    0.000s

    """

  expect_report(script, expected)
}

test "a start or a login that's due at or after the stop is said never to have happened"
    with scenarios {
  script = """
    at 0s start editor; at 10m start make; at 5m login shell; at 10m login editor
    at 299s start make
    program editor; work 1m; end
    program make; work 10ms; end
    program shell; work 1s; end
    """

  expected = """
    1024 slots, 8 reserved for login. Ran for 300.000s, with at most 1 process at once.

    Timeline
      300.000s  login of shell never happened: it was due at 300.000s
      300.000s  start of make never happened: it was due at 600.000s
      300.000s  login of editor never happened: it was due at 600.000s

    Innocent work
    program  started  finished  ended  running  mean run  forks  delayed  no room  waited
    editor         1         1      0        0   60.001s      0        0        0  0.000s
    make           1         1      0        0    0.011s      0        0        0  0.000s

    """

  expect_report(script, expected)
}

// Compares the lines that end a report's timeline, without their indentation.
fn expect_timeline_end(script: Str, expected: [Str]) {
  with_tool(() => {
    report = run_command("-", input: with_line_breaks(script)).stdout
    timeline = report.cut_text("Timeline\n").1 else panic("no timeline in {report}")
    lines = timeline.cut_text("\n\n").0.lines().map(line => line.trim())
    expect lines.last_items(expected.size) == expected
  })
}

test "top is for a login's own process, and works in the table's last slot" with scenarios {
  script = """
    slots 4; reserve 1; at 0s start sh; at 1s login sh; at 2s login look
    program sh; fork job; work 5s; end
    program job; top; work 1500ms; end
    program look; top; end
    """

  expect_timeline_end(script, [
    "0.002s  top by job[2] was refused: it isn't a login",
    "1.000s  login of sh got an ordinary slot",
    "1.602s  top by job[4] was refused: it isn't a login",
    "2.000s  login of look got a reserved slot",
    "2.001s  top by look[5]: 4 alive, room for 0 more",
    "programs: sh 2, job 1, look 1",
    "sh[3]: 2 alive",
  ])
}

test "top says that a branch is slowed or condemned, and not the branches in it" with scenarios {
  script = """
    slots 128; at 0s start oops; at 10s login rescue
    program oops; fork oops; fork oops; work 24h; end
    program rescue; top; work 3500us; top; end
    """

  expect_timeline_end(script, [
    "10.001s  top by rescue[42]: 42 alive, room for 78 more",
    "programs: oops 41, rescue 1",
    "oops[1]: 41 alive, slowed",
    "oops[1] > oops[2]: 20 alive",
    "oops[1] > oops[3]: 20 alive",
    "oops[1] > oops[2] > oops[4]: 12 alive",
    "oops[1] > oops[3] > oops[5]: 12 alive",
    "10.004s  condemned oops[1]: it kept growing while slowed, at 10 reviews",
    "evidence: 27 recent births (27 of them copies), 0 recent deaths; 41 alive, room for 78 more",
    "10.004s  top by rescue[42]: 42 alive, room for 78 more",
    "programs: oops 41, rescue 1",
    "oops[1]: 41 alive, condemned",
    "oops[1] > oops[2]: 20 alive",
    "oops[1] > oops[3]: 20 alive",
    "oops[1] > oops[2] > oops[4]: 12 alive",
    "oops[1] > oops[3] > oops[5]: 12 alive",
    "10.046s  ended oops[1]: 41 processes ended, 58 forks delayed and 3 denied",
  ])
}

test "a login kills a leak that's never blamed" with scenarios {
  script = """
    slots 256; reserve 1; stop 6h; at 0s start shell; at 5h login rescue
    program shell; fork editor; fork drip; wait; end
    program editor; work 24h; end
    program drip; repeat; fork child; work 1m; end; end
    program child; work 24h; end
    program rescue; top; kill drip; top; end
    """

  expected = """
    256 slots, 1 reserved for login. Ran for 21600.000s, with at most 256 processes at once.

    Timeline
    18000.000s  login of rescue got a reserved slot
    18000.001s  top by rescue[256]: 256 alive, room for 0 more
                  programs: child 252, shell 1, editor 1, drip 1, rescue 1
                  shell[1] > drip[3]: 253 alive
    18000.001s  kill drip by rescue[256]: 253 processes ended
    18000.001s  top by rescue[256]: 3 alive, room for 253 more
                  programs: shell 1, editor 1, rescue 1
                  shell[1]: 2 alive

    Innocent work
    program  started  finished  ended  running  mean run  forks  delayed  no room  waited
    shell          1         0      0        1         -      2        0        0  0.000s
    editor         1         0      0        1         -      0        0        0  0.000s
    rescue         1         1      0        0    0.001s      0        0        0  0.000s

    In condemned branches
    program  started  finished  ended  running  mean run  forks  delayed  no room     waited
    drip           1         0      1        0         -    253        0        1  2879.746s
    child        252         0    252        0         -      0        0        0     0.000s

    """

  expect_report(script, expected)
}

test "a kill names a founder who has exited, by its pid, and ends its orphans" with scenarios {
  script = """
    at 0s start shell; at 10s login rescue
    program shell; fork deploy; work 1s; fork deploy; wait 1; fork backup; wait; end
    program deploy; repeat 3; fork launch; wait; end; end
    program launch; fork daemon; end
    program daemon; work 1m; end
    program backup; work 2m; end
    program rescue; top; kill deploy[3]; kill deploy[2]; top; kill backup; end
    """

  expected = """
    1024 slots, 8 reserved for login. Ran for 61.009s, with at most 10 processes at once.

    Timeline
       10.000s  login of rescue got an ordinary slot
       10.001s  top by rescue[17]: 9 alive, room for 1007 more
                  programs: daemon 6, shell 1, backup 1, rescue 1
                  shell[1]: 8 alive
                  shell[1] > deploy[2] (exited): 3 alive
                  shell[1] > deploy[9] (exited): 3 alive
       10.001s  kill deploy[3] by rescue[17]: 0 processes ended
       10.001s  kill deploy[2] by rescue[17]: 3 processes ended
       10.001s  top by rescue[17]: 6 alive, room for 1010 more
                  programs: daemon 3, shell 1, backup 1, rescue 1
                  shell[1]: 5 alive
                  shell[1] > deploy[9] (exited): 3 alive
       10.001s  kill backup by rescue[17]: 1 process ended

    Innocent work
    program  started  finished  ended  running  mean run  forks  delayed  no room  waited
    shell          1         1      0        0   10.001s      3        0        0  0.000s
    deploy         1         1      0        0    0.007s      3        0        0  0.000s
    launch         3         3      0        0    0.002s      3        0        0  0.000s
    daemon         3         3      0        0   60.001s      0        0        0  0.000s
    rescue         1         1      0        0    0.001s      0        0        0  0.000s

    In condemned branches
    program  started  finished  ended  running  mean run  forks  delayed  no room  waited
    deploy         1         1      0        0    0.007s      3        0        0  0.000s
    launch         3         3      0        0    0.002s      3        0        0  0.000s
    daemon         3         0      3        0         -      0        0        0  0.000s
    backup         1         0      1        0         -      0        0        0  0.000s

    """

  expect_report(script, expected)
}

test "only a login may kill, and never its own branch" with scenarios {
  script = """
    slots 9; reserve 3; at 0s start sh; at 0s start sh; at 0s start sh; at 1s login sh
    program sh; fork job; work 2s; kill sh; wait; end
    program job; work 10s; top; end
    """

  expected = """
    9 slots, 3 reserved for login. Ran for 11.002s, with at most 8 processes at once.

    Timeline
        1.000s  login of sh got a reserved slot
        2.002s  kill sh by sh[1] was refused: it isn't a login
        2.002s  kill sh by sh[2] was refused: it isn't a login
        2.002s  kill sh by sh[3] was refused: it isn't a login
        3.002s  kill sh by sh[7]: 6 processes ended
       11.002s  top by job[8] was refused: it isn't a login

    Innocent work
    program  started  finished  ended  running  mean run  forks  delayed  no room  waited
    sh             1         1      0        0   10.002s      1        0        0  0.000s
    job            1         1      0        0   10.001s      0        0        0  0.000s

    In condemned branches
    program  started  finished  ended  running  mean run  forks  delayed  no room  waited
    sh             3         0      3        0         -      3        0        0  0.000s
    job            3         0      3        0         -      0        0        0  0.000s

    """

  expect_report(script, expected)
}

test "a malformed pid is a mistake in the script" with scenarios {
  script = "at 0s login rescue\n\nprogram rescue\n  top\n  kill rescue[one]\nend\n"
  stderr = "forkguard: line 5: expected a name, or a name and a pid such as deploy[2]\n"
  with_tool(() => {
    expect run_command("-", input: script) == CommandResult { exit_code: 1, stderr }
  })
}

test "a kill that finishes off a condemned branch isn't counted in its ended line" with scenarios {
  script = """
    slots 128; at 0s start oops; at 10s login rescue
    program oops; fork oops; fork oops; work 24h; end
    program rescue; work 8500us; kill oops; end
    """

  expect_timeline_end(script, [
    "10.009s  kill oops by rescue[42]: 36 processes ended",
    "10.010s  ended oops[1]: 5 processes ended, 58 forks delayed and 0 denied",
  ])
}

test "sparing the editor doesn't save a bomb beside it, and it's too late for the condemned"
    with scenarios {
  script = """
    slots 128; at 0s start shell; at 1s login rescue
    program shell; fork editor; work 2s; fork oops; wait; end
    program editor; work 1m; end
    program oops; fork oops; fork oops; work 24h; end
    program rescue; spare editor; work 11010ms; spare oops; end
    """

  expected = """
    128 slots, 8 reserved for login. Ran for 60.002s, with at most 43 processes at once.

    Timeline
        1.000s  login of rescue got an ordinary slot
        1.001s  spare editor by rescue[3]: 1 process spared
        2.006s  slowed oops[4]: it's copying itself
                  branch: shell[1] > oops[4]
                  evidence: 8 recent births (7 of them copies), 0 recent deaths; 8 alive, room for 109 more
       12.006s  condemned oops[4]: it kept growing while slowed, at 10 reviews
                  evidence: 27 recent births (26 of them copies), 0 recent deaths; 40 alive, room for 77 more
       12.011s  spare oops by rescue[3]: 0 processes spared
       12.047s  ended oops[4]: 40 processes ended, 56 forks delayed and 0 denied

    Innocent work
    program  started  finished  ended  running  mean run  forks  delayed  no room  waited
    shell          1         1      0        0   60.002s      2        0        0  0.000s
    editor         1         1      0        0   60.001s      0        0        0  0.000s
    rescue         1         1      0        0   11.011s      0        0        0  0.000s

    In condemned branches
    program  started  finished  ended  running  mean run  forks  delayed  no room    waited
    oops          40         0     40        0         -     64       56        0  159.234s

    """

  expect_report(script, expected)
}

test "a login may spare its own branch, and its later children are spared too" with scenarios {
  script = """
    at 0s start sh; at 1s login sh
    program sh; fork job; spare sh[4]; fork job; spare sh[4]; spare sh[0]; top; wait; end
    program job; work 1m; end
    """

  expect_timeline_end(script, [
    "0.002s  spare sh[4] by sh[1] was refused: it isn't a login",
    "0.003s  spare sh[4] by sh[1] was refused: it isn't a login",
    "0.003s  spare sh[0] by sh[1] was refused: it isn't a login",
    "0.003s  top by sh[1] was refused: it isn't a login",
    "1.000s  login of sh got an ordinary slot",
    "1.002s  spare sh[4] by sh[4]: 2 processes spared",
    "1.003s  spare sh[4] by sh[4]: 3 processes spared",
    "1.003s  spare sh[0] by sh[4]: 0 processes spared",
    "1.003s  top by sh[4]: 6 alive, room for 1010 more",
    "programs: job 4, sh 2",
    "sh[1]: 3 alive",
    "sh[4]: 3 alive, spared",
  ])
}

test "a spared build that fills the table is slowed and kept, and finishes" with scenarios {
  script = """
    slots 64; reserve 4; at 0s start shell; at 1s login rescue
    program shell; fork make; wait; end
    program make; repeat 100; fork cc; end; wait; end
    program cc; work 60s; end
    program rescue; spare make; work 40s; top; end
    """

  expected = """
    64 slots, 4 reserved for login. Ran for 147.443s, with at most 60 processes at once.

    Timeline
        0.013s  slowed make[2]: it starts children faster than they finish
                  branch: shell[1] > make[2]
                  evidence: 12 recent births (0 of them copies), 0 recent deaths; 12 alive, room for 47 more
        1.000s  login of rescue got an ordinary slot
        1.001s  spare make by rescue[16]: 14 processes spared
       41.001s  top by rescue[16]: 58 alive, room for 2 more
                  programs: cc 55, shell 1, make 1, rescue 1
                  shell[1] > make[2]: 56 alive, slowed, spared
       44.013s  kept make[2]: it holds a spared process
       69.013s  released make[2]: its growth has faded, with 46 alive; 56 forks delayed
       69.042s  slowed make[2]: it starts children faster than they finish
                  branch: shell[1] > make[2]
                  evidence: 23 recent births (0 of them copies), 15 recent deaths; 59 alive, room for 0 more
       90.042s  released make[2]: its growth has faded, with 57 alive; 18 forks delayed

    Innocent work
    program  started  finished  ended  running  mean run  forks  delayed  no room   waited
    shell          1         1      0        0  147.443s      1        0        0   0.000s
    make           1         1      0        0  147.442s    100       74       20  87.341s
    cc           100       100      0        0   60.001s      0        0        0   0.000s
    rescue         1         1      0        0   40.001s      0        0        0   0.000s

    """

  expect_report(script, expected)
}

test "sparing the editor saves its shell, until the login kills the leaks" with scenarios {
  script = """
    slots 128; stop 30m; at 0s start shell; at 1s login guard; at 20m login rescue
    program shell; fork editor; fork drip; fork drip; wait; end
    program editor; work 24h; end
    program drip; repeat; fork child; work 10s; end; end
    program child; work 24h; end
    program guard; spare editor; end
    program rescue; top; kill drip; end
    """

  expected = """
    128 slots, 8 reserved for login. Ran for 1800.000s, with at most 121 processes at once.

    Timeline
        1.000s  login of guard got an ordinary slot
        1.001s  spare editor by guard[7]: 1 process spared
      580.061s  slowed shell[1]: the table is full, and it took most of it
                  branch: shell[1]
                  evidence: it grew by 113 in the last hours; 120 alive, room for 0 more
      590.061s  kept shell[1]: it holds a spared process
     1200.000s  login of rescue got a reserved slot
     1200.001s  top by rescue[122]: 121 alive, room for 0 more
                  programs: child 116, drip 2, shell 1, editor 1, rescue 1
                  shell[1]: 120 alive, slowed, spared
                  shell[1] > drip[3]: 59 alive
                  shell[1] > drip[4]: 59 alive
     1200.001s  kill drip by rescue[122]: 118 processes ended
     1200.061s  released shell[1]: the table has room again, with 2 alive; 1 fork delayed

    Innocent work
    program  started  finished  ended  running  mean run  forks  delayed  no room  waited
    shell          1         0      0        1         -      3        0        0  0.000s
    editor         1         0      0        1         -      0        0        0  0.000s
    guard          1         1      0        0    0.001s      0        0        0  0.000s
    rescue         1         1      0        0    0.001s      0        0        0  0.000s

    In condemned branches
    program  started  finished  ended  running  mean run  forks  delayed  no room     waited
    drip           2         0      2        0         -    118        1        2  1239.879s
    child        116         0    116        0         -      0        0        0     0.000s

    """

  expect_report(script, expected)
}

test "a spared bomb is kept, but can be killed, and its case is closed at the next review"
    with scenarios {
  script = """
    slots 128; at 0s login rescue
    program rescue; fork oops; spare oops; work 15s; top; kill oops; wait; end
    program oops; fork oops; fork oops; work 24h; end
    """

  expected = """
    128 slots, 8 reserved for login. Ran for 15.005s, with at most 56 processes at once.

    Timeline
        0.000s  login of rescue got an ordinary slot
        0.002s  spare oops by rescue[1]: 1 process spared
        0.005s  slowed oops[2]: it's copying itself
                  branch: rescue[1] > oops[2]
                  evidence: 8 recent births (7 of them copies), 0 recent deaths; 8 alive, room for 111 more
       10.005s  kept oops[2]: it holds a spared process
       15.002s  top by rescue[1]: 56 alive, room for 64 more
                  programs: oops 55, rescue 1
                  rescue[1] > oops[2]: 55 alive, slowed, spared
                  rescue[1] > oops[2] > oops[3]: 33 alive, spared
                  rescue[1] > oops[2] > oops[4]: 21 alive, spared
                  rescue[1] > oops[2] > oops[3] > oops[5]: 20 alive, spared
                  rescue[1] > oops[2] > oops[4] > oops[6]: 12 alive, spared
       15.002s  kill oops by rescue[1]: 55 processes ended
       15.005s  oops[2] is gone: 80 forks delayed

    Innocent work
    program  started  finished  ended  running  mean run  forks  delayed  no room  waited
    rescue         1         1      0        0   15.002s      1        0        0  0.000s

    In condemned branches
    program  started  finished  ended  running  mean run  forks  delayed  no room    waited
    oops          55         0     55        0         -     88       80        0  310.618s

    """

  expect_report(script, expected)
}

test "a queue that finds room is just a start" with scenarios {
  script = """
    at 0s start backup; at 2s queue backup
    program backup; work 3s; end
    """

  expected = """
    1024 slots, 8 reserved for login. Ran for 5.001s, with at most 2 processes at once.

    Innocent work
    program  started  finished  ended  running  mean run  forks  delayed  no room  waited
    backup         2         2      0        0    3.001s      0        0        0  0.000s

    """

  expect_report(script, expected)
}

test "a waiting job takes the next slot, ahead of a fork that was there first" with scenarios {
  script = """
    slots 4; reserve 1; at 0s start make; at 1s start backup; at 2s queue backup
    program make; repeat 4; fork cc; end; wait; end
    program cc; work 5s; end
    program backup; work 1s; end
    """

  expected = """
    4 slots, 1 reserved for login. Ran for 11.005s, with at most 3 processes at once.

    Timeline
        1.000s  backup couldn't start: no room
        2.000s  backup is waiting for a slot
        5.002s  backup[4] started after waiting 3.002s

    Innocent work
    program  started  finished  ended  running  mean run  forks  delayed  no room  waited
    make           1         1      0        0   11.005s      4        0        2  6.000s
    cc             4         4      0        0    5.001s      0        0        0  0.000s
    backup         1         1      0        0    1.001s      0        0        0  0.000s

    """

  expect_report(script, expected)
}

test "jobs go by when they were due, and those that never start are listed at the stop"
    with scenarios {
  script = """
    slots 3; reserve 1; stop 20s; at 0s start daemon; at 0s start cc; at 30s start cc
    at 20s queue backup; at 4s queue mail; at 2s queue backup; at 2s queue mail
    at 3s queue daemon; at 5s queue backup
    program daemon; work 1h; end
    program cc; work 6s; end
    program mail; work 1s; end
    program backup; work 3s; end
    """

  expected = """
    3 slots, 1 reserved for login. Ran for 20.000s, with at most 2 processes at once.

    Timeline
        2.000s  backup is waiting for a slot
        2.000s  mail is waiting for a slot
        3.000s  daemon is waiting for a slot
        4.000s  mail is waiting for a slot
        5.000s  backup is waiting for a slot
        6.001s  backup[3] started after waiting 4.001s
        9.002s  mail[4] started after waiting 7.002s
       10.003s  daemon[5] started after waiting 7.003s
       20.000s  mail never got a slot: it had waited since 4.000s
       20.000s  backup never got a slot: it had waited since 5.000s
       20.000s  queue of backup never happened: it was due at 20.000s
       20.000s  start of cc never happened: it was due at 30.000s

    Innocent work
    program  started  finished  ended  running  mean run  forks  delayed  no room  waited
    daemon         2         0      0        2         -      0        0        0  0.000s
    cc             1         1      0        0    6.001s      0        0        0  0.000s
    mail           1         1      0        0    1.001s      0        0        0  0.000s
    backup         1         1      0        0    3.001s      0        0        0  0.000s

    """

  expect_report(script, expected)
}

test "a kill prints its line, and then jobs start, before the login's next step" with scenarios {
  script = """
    slots 6; reserve 2; at 0s start hog; at 1s queue backup; at 2s queue backup
    at 3s login rescue
    program hog; repeat; fork child; end; end
    program child; work 1h; end
    program backup; work 10s; end
    program rescue; kill backup; top; kill hog; top; end
    """

  expected = """
    6 slots, 2 reserved for login. Ran for 13.002s, with at most 5 processes at once.

    Timeline
        1.000s  backup is waiting for a slot
        2.000s  backup is waiting for a slot
        3.000s  login of rescue got a reserved slot
        3.001s  kill backup by rescue[5]: 0 processes ended
        3.001s  top by rescue[5]: 5 alive, room for 0 more
                  programs: child 3, hog 1, rescue 1
                  hog[1]: 4 alive
        3.001s  kill hog by rescue[5]: 4 processes ended
        3.001s  backup[6] started after waiting 2.001s
        3.001s  backup[7] started after waiting 1.001s
        3.001s  top by rescue[5]: 3 alive, room for 2 more
                  programs: backup 2, rescue 1

    Innocent work
    program  started  finished  ended  running  mean run  forks  delayed  no room  waited
    backup         2         2      0        0   10.001s      0        0        0  0.000s
    rescue         1         1      0        0    0.001s      0        0        0  0.000s

    In condemned branches
    program  started  finished  ended  running  mean run  forks  delayed  no room  waited
    hog            1         0      1        0         -      4        0        1  2.997s
    child          3         0      3        0         -      0        0        0  0.000s

    """

  expect_report(script, expected)
}

test "jobs take the slots of the first processes that the governor ends" with scenarios {
  script = """
    slots 32; reserve 1; at 0s start leak; at 23s queue backup; at 23500ms queue backup
    program leak; repeat; fork child; work 100ms; end; end
    program child; work 1h; end
    program backup; work 10s; end
    """

  expected = """
    32 slots, 1 reserved for login. Ran for 33.711s, with at most 31 processes at once.

    Timeline
        0.708s  slowed leak[1]: it starts children faster than they finish
                  branch: leak[1]
                  evidence: 8 recent births (0 of them copies), 0 recent deaths; 8 alive, room for 23 more
       23.000s  backup is waiting for a slot
       23.500s  backup is waiting for a slot
       23.708s  condemned leak[1]: it kept growing while slowed, at 23 reviews
                  evidence: 13 recent births (0 of them copies), 0 recent deaths; 31 alive, room for 0 more
       23.709s  backup[32] started after waiting 0.709s
       23.710s  backup[33] started after waiting 0.210s
       23.740s  ended leak[1]: 31 processes ended, 23 forks delayed and 1 denied

    Innocent work
    program  started  finished  ended  running  mean run  forks  delayed  no room  waited
    backup         2         2      0        0   10.001s      0        0        0  0.000s

    In condemned branches
    program  started  finished  ended  running  mean run  forks  delayed  no room   waited
    leak           1         0      1        0         -     31       23        0  20.677s
    child         30         0     30        0         -      0        0        0   0.000s

    """

  expect_report(script, expected)
}

test "a job that takes a login's ordinary slot isn't a login" with scenarios {
  script = """
    slots 4; reserve 1; at 0s login shell; at 0s start make; at 1s queue backup
    program shell; work 2s; end
    program make; fork cc; fork cc; wait; end
    program cc; work 10s; end
    program backup; top; work 1s; end
    """

  expected = """
    4 slots, 1 reserved for login. Ran for 13.003s, with at most 3 processes at once.

    Timeline
        0.000s  login of shell got an ordinary slot
        1.000s  backup is waiting for a slot
        2.001s  backup[4] started after waiting 1.001s
        2.002s  top by backup[4] was refused: it isn't a login

    Innocent work
    program  started  finished  ended  running  mean run  forks  delayed  no room  waited
    shell          1         1      0        0    2.001s      0        0        0  0.000s
    make           1         1      0        0   13.003s      2        0        1  3.000s
    cc             2         2      0        0   10.001s      0        0        0  0.000s
    backup         1         1      0        0    1.001s      0        0        0  0.000s

    """

  expect_report(script, expected)
}

test "a queue of an unknown program is a mistake in the script" with scenarios {
  with_tool(() => {
    script = "at 0s queue backup\nat 1s queue nobody\n\nprogram backup\n  work 1s\nend\n"
    expect run_command("-", input: script)
      == CommandResult { exit_code: 1, stderr: "forkguard: line 2: no program has that name\n" }
  })
}

test "a job doesn't take a reserved slot that's given up, so the next login gets in"
    with scenarios {
  script = """
    slots 4; reserve 3; at 0s start daemon; at 1s queue backup; at 2s login sh; at 4s login sh
    program daemon; work 10s; end
    program sh; fork daemon; kill daemon[3]; kill daemon[5]; end
    program backup; work 1s; end
    """

  expect_timeline_end(script, [
    "1.000s  backup is waiting for a slot",
    "2.000s  login of sh got a reserved slot",
    "2.002s  kill daemon[3] by sh[2]: 1 process ended",
    "2.002s  kill daemon[5] by sh[2]: 0 processes ended",
    "4.000s  login of sh got a reserved slot",
    "4.002s  kill daemon[3] by sh[4]: 0 processes ended",
    "4.002s  kill daemon[5] by sh[4]: 1 process ended",
    "10.001s  backup[6] started after waiting 9.001s",
  ])
}

test "a slowed build's jobs run their commands at full speed, so it finishes" with scenarios {
  script = """
    stop 1h; at 0s start make
    program make; repeat 5000; fork job; end; wait; end
    program job; repeat 5; fork cc; wait; end; end
    program cc; work 20ms; end
    """

  expected = """
    1024 slots, 8 reserved for login. Ran for 8.030s, with at most 213 processes at once.

    Timeline
        0.105s  slowed make[1]: it starts children faster than they finish
                  branch: make[1]
                  evidence: 407 recent births (0 of them copies), 205 recent deaths; 204 alive, room for 812 more
        1.105s  released make[1]: its growth has faded, with 7 alive; 31 forks delayed
        1.215s  slowed make[1]: it starts children faster than they finish
                  branch: make[1]
                  evidence: 1168 recent births (0 of them copies), 965 recent deaths; 206 alive, room for 810 more
        2.215s  released make[1]: its growth has faded, with 7 alive; 31 forks delayed
        2.327s  slowed make[1]: it starts children faster than they finish
                  branch: make[1]
                  evidence: 1879 recent births (0 of them copies), 1677 recent deaths; 207 alive, room for 809 more
        3.327s  released make[1]: its growth has faded, with 7 alive; 31 forks delayed

    Innocent work
    program  started  finished  ended  running  mean run  forks  delayed  no room  waited
    make           1         1      0        0    8.030s   5000       93        0  2.924s
    job         5000      5000      0        0    0.106s  25000        0        0  0.000s
    cc         25000     25000      0        0    0.021s      0        0        0  0.000s

    """

  expect_report(script, expected)
}

test "a build with four slowed sub-builds is left to finish" with scenarios {
  script = """
    stop 1h; at 0s start ci
    program ci; repeat 4; fork make; end; repeat 15; fork test; work 1s; end; wait; end
    program make; repeat 150; fork cc; end; wait; end
    program cc; work 30s; end
    program test; work 30s; end
    """

  expected = """
    1024 slots, 8 reserved for login. Ran for 44.020s, with at most 620 processes at once.

    Timeline
        0.129s  slowed make[3]: it starts children faster than they finish
                  branch: ci[1] > make[3]
                  evidence: 126 recent births (0 of them copies), 0 recent deaths; 127 alive, room for 506 more
        0.129s  slowed make[2]: it starts children faster than they finish
                  branch: ci[1] > make[2]
                  evidence: 127 recent births (0 of them copies), 0 recent deaths; 128 alive, room for 505 more
        0.130s  slowed make[5]: it starts children faster than they finish
                  branch: ci[1] > make[5]
                  evidence: 126 recent births (0 of them copies), 0 recent deaths; 127 alive, room for 503 more
        0.131s  slowed make[8]: it starts children faster than they finish
                  branch: ci[1] > make[8]
                  evidence: 126 recent births (0 of them copies), 0 recent deaths; 127 alive, room for 502 more
        1.006s  slowed ci[1]: it starts children faster than they finish
                  branch: ci[1]
                  evidence: 495 recent births (0 of them copies), 0 recent deaths; 529 alive, room for 487 more
       18.129s  released make[8]: its growth has faded, with 151 alive; 23 forks delayed
       18.129s  released make[5]: its growth has faded, with 151 alive; 23 forks delayed
       18.129s  released make[2]: its growth has faded, with 151 alive; 22 forks delayed
       18.129s  released make[3]: its growth has faded, with 151 alive; 23 forks delayed
       24.129s  released ci[1]: its growth has faded, with 620 alive; 0 forks delayed

    Innocent work
    program  started  finished  ended  running  mean run  forks  delayed  no room   waited
    ci             1         1      0        0   44.020s     19        0        0   0.000s
    make           4         4      0        0   37.586s    600       91        0  29.741s
    cc           600       600      0        0   30.001s      0        0        0   0.000s
    test          15        15      0        0   30.001s      0        0        0   0.000s

    """

  expect_report(script, expected)
}

test "a loop that starts bombs is ended whole, while there's still room" with scenarios {
  script = """
    slots 128; stop 10m; at 0s start loop; at 0s start editor
    program loop; repeat; fork bomb; work 200ms; end; end
    program bomb; fork bomb; fork bomb; work 24h; end
    program editor; work 1m; end
    """

  expected = """
    128 slots, 8 reserved for login. Ran for 60.001s, with at most 103 processes at once.

    Timeline
        0.005s  slowed bomb[3]: it's copying itself
                  branch: loop[1] > bomb[3]
                  evidence: 8 recent births (7 of them copies), 0 recent deaths; 8 alive, room for 110 more
        0.206s  slowed bomb[12]: it's copying itself
                  branch: loop[1] > bomb[12]
                  evidence: 8 recent births (7 of them copies), 0 recent deaths; 8 alive, room for 101 more
        0.407s  slowed bomb[22]: it's copying itself
                  branch: loop[1] > bomb[22]
                  evidence: 8 recent births (7 of them copies), 0 recent deaths; 8 alive, room for 91 more
        0.608s  slowed bomb[32]: it's copying itself
                  branch: loop[1] > bomb[32]
                  evidence: 8 recent births (7 of them copies), 0 recent deaths; 8 alive, room for 81 more
        0.805s  slowed loop[1]: it starts children faster than they finish
                  branch: loop[1]
                  evidence: 38 recent births (0 of them copies), 0 recent deaths; 39 alive, room for 80 more
       10.005s  condemned loop[1]: it kept growing while slowed, at 10 reviews
                  evidence: 65 recent births (0 of them copies), 0 recent deaths; 102 alive, room for 17 more
       10.005s  condemned bomb[32]: it kept growing while slowed, at 10 reviews
                  evidence: 11 recent births (11 of them copies), 0 recent deaths; 18 alive, room for 17 more
       10.005s  condemned bomb[22]: it kept growing while slowed, at 10 reviews
                  evidence: 11 recent births (11 of them copies), 0 recent deaths; 18 alive, room for 17 more
       10.005s  condemned bomb[12]: it kept growing while slowed, at 10 reviews
                  evidence: 13 recent births (13 of them copies), 0 recent deaths; 21 alive, room for 17 more
       10.005s  condemned bomb[3]: it kept growing while slowed, at 10 reviews
                  evidence: 14 recent births (14 of them copies), 0 recent deaths; 24 alive, room for 17 more
       10.108s  ended loop[1]: 21 processes ended, 35 forks delayed and 1 denied
       10.108s  ended bomb[32]: 18 processes ended, 21 forks delayed and 0 denied
       10.108s  ended bomb[22]: 18 processes ended, 21 forks delayed and 0 denied
       10.108s  ended bomb[12]: 21 processes ended, 25 forks delayed and 2 denied
       10.108s  ended bomb[3]: 24 processes ended, 30 forks delayed and 0 denied

    Innocent work
    program  started  finished  ended  running  mean run  forks  delayed  no room  waited
    editor         1         1      0        0   60.001s      0        0        0  0.000s

    In condemned branches
    program  started  finished  ended  running  mean run  forks  delayed  no room    waited
    loop           1         0      1        0         -     15        9        0    7.191s
    bomb         101         0    101        0         -    157      123        0  469.651s

    """

  expect_report(script, expected)
}

test "a leak of jobs that each have a child is ended whole, at a full table" with scenarios {
  script = """
    slots 128; stop 10m; at 0s start leak; at 0s start editor
    program leak; repeat; fork job; work 100ms; end; end
    program job; fork idle; wait; end
    program idle; work 24h; end
    program editor; work 4m; end
    """

  expected = """
    128 slots, 8 reserved for login. Ran for 240.001s, with at most 120 processes at once.

    Timeline
        1.213s  slowed leak[1]: it starts children faster than they finish
                  branch: leak[1]
                  evidence: 24 recent births (0 of them copies), 0 recent deaths; 25 alive, room for 94 more
       33.213s  condemned leak[1]: it kept growing while slowed, at 32 reviews
                  evidence: 34 recent births (0 of them copies), 0 recent deaths; 119 alive, room for 0 more
       33.333s  ended leak[1]: 119 processes ended, 46 forks delayed and 0 denied

    Innocent work
    program  started  finished  ended  running  mean run  forks  delayed  no room  waited
    editor         1         1      0        0  240.001s      0        0        0  0.000s

    In condemned branches
    program  started  finished  ended  running  mean run  forks  delayed  no room   waited
    leak           1         0      1        0         -     59       46        0  27.269s
    job           59         0     59        0         -     59        0        0   0.000s
    idle          59         0     59        0         -      0        0        0   0.000s

    """

  expect_report(script, expected)
}

// The room that each `top` in a report found.
fn rooms_in(report: Str) -> List<Int> {
  report.lines().filter(line => line.contains("top by")).map(line => {
    line.cut_text("room for ").1?.trim_suffix(" more").to_int() else panic("no room in {line}")
  })
}

test "a slowed bomb that has waited at a full table doesn't take the room that a kill makes"
    with scenarios {
  script = """
    stop 20m; at 0s start svc; at 1m login me; at 15m login rescue; at 901s start backup
    program svc; repeat 400; fork idle; work 100ms; end; end
    program idle; work 1h; end
    program me; spare me; fork bomb; end
    program bomb; repeat; fork bomb; end; end
    program rescue; kill svc; work 200ms; top; end
    program backup; work 1s; end
    """

  with_tool(() => {
    report = run_command("-", input: with_line_breaks(script)).stdout
    expect rooms_in(report) is [room] and room >= 370
    expect report.lines().any(line => line.words().list() is ["backup", "1", "1", ..])
  })
}

test "a spared bomb slows down as the room runs out, though its turns were given out long before"
    with scenarios {
  script = """
    stop 60s; at 0s login me
    program me; spare me; fork bomb; repeat 60; work 1s; top; end; end
    program bomb; repeat; fork bomb; end; end
    """

  with_tool(() => {
    rooms = rooms_in(run_command("-", input: with_line_breaks(script)).stdout)
    expect rooms.size == 59 and rooms[58] == 0

    // The bomb is slowed within its first second, and has two queues.
    for i in 1..rooms.size {
      expect rooms[i - 1] - rooms[i] <= 2 * (3 + max(2, rooms[i - 1] / 16))
    }
  })
}

test "a bomb that runs commands between its copies is slowed once, and ended whole" with scenarios {
  script = """
    stop 24h; at 0s start bomb
    program bomb; repeat 100; fork ls; wait; end; fork bomb; fork bomb; end
    program ls; work 5ms; end
    """

  expected = """
    1024 slots, 8 reserved for login. Ran for 333.009s, with at most 128 processes at once.

    Timeline
        3.009s  slowed bomb[1]: it's copying itself
                  branch: bomb[1] (exited)
                  evidence: 3010 recent births (58 of them copies), 2952 recent deaths; 61 alive, room for 955 more
      332.009s  condemned bomb[1]: it kept growing while slowed, at 10 reviews
                  evidence: 422 recent births (86 of them copies), 382 recent deaths; 128 alive, room for 888 more
      332.025s  ended bomb[1]: 127 processes ended, 10,011 forks delayed and 38 denied

    In condemned branches
    program  started  finished  ended  running  mean run  forks  delayed  no room      waited
    bomb         252       125    127        0  136.456s  13232    10011        0  18131.383s
    ls         12821     12821      0        0    0.006s      0        0        0      0.000s

    """

  expect_report(script, expected)
}

test "in a family over 64 deep, top shows that the deepest founder has exited" with scenarios {
  script = """
    stop 200s; at 0s start relay; at 140s login me
    program relay; work 1s; fork relay; work 70s; end
    program me; top; end
    """

  running = List.filled_by(62, i => "relay[{73 + i}]").join(" > ")
  expect_timeline_end(script, [
    "140.001s  top by me[141]: 72 alive, room for 944 more",
    "programs: relay 71, me 1",
    "relay[1] (exited) > relay[64] (exited) > {running}: 7 alive",
  ])
}

// Each of the first 63 is another program, so that none is seen to copy itself.
test "a branch line shows that a founder has exited, though its deep descendants run on"
    with scenarios {
  chain = List.filled_by(63, i => "program p{i + 1}; fork p{i + 2}; work 1h; end").join("; ")
  script = """
    stop 1s; at 0s start p1; {chain}
    program p64; fork leak; end
    program leak; repeat; fork idle; end; end
    program idle; work 1h; end
    """

  with_tool(() => {
    report = run_command("-", input: with_line_breaks(script)).stdout
    expect report.contains("slowed p64[64]") and report.contains("p63[63] > p64[64] (exited)\n")
  })
}
