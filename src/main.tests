// These tests run the real main on a simulated host. Here are its command line and the demos, and
// end_to_end/ has the reports that show each rule, by subject.
import server/scenarios { CommandResult, run_command }
import ./runs { with_line_breaks }

const small_build = """
  slots 4
  reserve 1
  at 0s start make
  at 1s start make
  at 1s login cc

  program make
    repeat 3
      fork cc
    end
    wait
  end

  program cc
    work 2s
  end
  """

pub fn with_tool(scene: fn()) {
  scenarios.run(main, autostart: false, files: [("build.forks", small_build)], scene)
}

// Call this inside `with_tool`.
pub fn report_on(script: Str) -> Text { run_command("-", input: with_line_breaks(script)).stdout }

pub fn expect_report(script: Str, expected: Str) {
  with_tool(() => {
    expect run_command("-", input: with_line_breaks(script)) == CommandResult { stdout: expected }
  })
}

// Compares the lines that end a report's timeline, without their indentation.
pub fn expect_timeline_end(script: Str, expected: [Str]) {
  with_tool(() => {
    report = report_on(script)
    timeline = report.cut_text("Timeline\n").1 else panic("no timeline in {report}")
    lines = timeline.cut_text("\n\n").0.lines().map(line => line.trim())
    expect lines.last_items(expected.size) == expected
  })
}

test "the report on a build that doesn't fit" with scenarios {
  expected = """
    4 slots, 1 reserved for login. Ran for 4.004s, with at most 4 processes at once.

    Timeline
        1.000s  make couldn't start: no room
        1.000s  login of cc got a reserved slot

    Innocent work
    program  started  finished  ended  running  mean run  forks  delayed  no room  waited
    make           1         1      0        0    4.004s      3        0        1  2.000s
    cc             4         4      0        0    2.001s      0        0        0  0.000s

    """

  with_tool(() => {
    expect run_command("build.forks") == CommandResult { stdout: expected }
    expect run_command("-", input: small_build) == CommandResult { stdout: expected }
  })
}

test "a seed chooses the times that are drawn from a script's ranges" with scenarios {
  script = """
    at 0s start make

    program make  # like make -j2
      repeat 4
        wait 1
        fork cc
      end
      wait
    end

    program cc
      work 1s..3s
    end
    """

  expected = """
    1024 slots, 8 reserved for login. Ran for 5.366s, with at most 3 processes at once.

    Innocent work
    program  started  finished  ended  running  mean run  forks  delayed  no room  waited
    make           1         1      0        0    5.366s      4        0        0  0.000s
    cc             4         4      0        0    2.401s      0        0        0  0.000s

    """

  scenarios.run(main, autostart: false, files: [("build.forks", script)], () => {
    expect run_command("--seed 7 build.forks") == CommandResult { stdout: expected }
  })
}

test "each way to fail has its exit code" with scenarios {
  with_tool(() => {
    expect run_command("-", input: "\nat 0s start x")
      == CommandResult { exit_code: 1, stderr: "forkguard: line 2: no program has that name\n" }
    expect run_command("x")
      == CommandResult { exit_code: 2, stderr: "forkguard: \"x\": no such file or folder\n" }
    expect run_command("missing.forks") == CommandResult {
      exit_code: 2,
      stderr: "forkguard: \"missing.forks\": no such file or folder\n",
    }

    expect run_command("").exit_code == 2
  })
}

test "a malformed pid is a mistake in the script" with scenarios {
  script = "at 0s login rescue\n\nprogram rescue\n  top\n  kill rescue[one]\nend\n"
  stderr = "forkguard: line 5: expected a name, or a name and a pid such as deploy[2]\n"
  with_tool(() => {
    expect run_command("-", input: script) == CommandResult { exit_code: 1, stderr }
  })
}

test "a queue of an unknown program is a mistake in the script" with scenarios {
  with_tool(() => {
    script = "at 0s queue backup\nat 1s queue nobody\n\nprogram backup\n  work 1s\nend\n"
    expect run_command("-", input: script)
      == CommandResult { exit_code: 1, stderr: "forkguard: line 2: no program has that name\n" }
  })
}

const readme: [u8] = embed "../README.md"
const oops_demo: [u8] = embed "../demo/oops.forks"
const bomb_demo: [u8] = embed "../demo/bomb.forks"
const leak_demo: [u8] = embed "../demo/leak.forks"
const full_demo: [u8] = embed "../demo/full.forks"
const rescue_demo: [u8] = embed "../demo/rescue.forks"
const queue_demo: [u8] = embed "../demo/queue.forks"

fn report_on_demo(demo: [u8], options: Str = "") -> Text {
  run_command("{options} -", input: demo.utf8_lossy()).stdout
}

// Whether README.md has exactly this text as one of its indented blocks.
fn is_shown_in_readme(text: Str) -> Bool {
  lines = text.lines().map(line => if line.is_empty() { "\n" } else { "    {line}\n" })
  readme.contains(":\n\n{lines.join("")}\n")
}

test "README.md's first script and its report are exactly as it shows them" with scenarios {
  expect is_shown_in_readme(oops_demo.utf8_lossy())
  with_tool(() => { expect is_shown_in_readme(report_on_demo(oops_demo)) })
}

test "the report on a bomb gives the branch, the evidence and the effect on innocent work"
    with scenarios {
  expected = """
    1024 slots, 8 reserved for login. Ran for 60.002s, with at most 255 processes at once.

    Timeline
        3.011s  slowed oops[212]: it's copying itself
                  branch: shell[1] > oops[212] (exited)
                  evidence: 74 recent births (73 of them copies), 17 recent deaths; 57 alive, room for 924 more
        6.000s  login of rescue got an ordinary slot
       13.011s  condemned oops[212]: it kept growing while slowed, at 10 reviews
                  evidence: 237 recent births (236 of them copies), 91 recent deaths; 219 alive, room for 762 more
       13.038s  ended oops[212]: 215 processes ended, 498 forks delayed and 8 denied

    Innocent work
    program  started  finished  ended  running  mean run  forks  delayed  no room  waited
    shell          1         1      0        0   60.002s      3        0        0  0.000s
    make           1         1      0        0   24.102s   1500        0        0  0.000s
    cc          1500      1500      0        0    0.503s      0        0        0  0.000s
    editor         1         1      0        0   60.001s      0        0        0  0.000s
    rescue         1         1      0        0    5.001s      0        0        0  0.000s

    In condemned branches
    program  started  finished  ended  running  mean run  forks  delayed  no room     waited
    oops         354       139    215        0    3.427s    576      498        0  1347.677s

    """

  with_tool(() => {
    expect report_on_demo(bomb_demo) == expected
    expect report_on_demo(bomb_demo, "--seed 2") != expected
  })
}

test "the other demos do what their comments say" with scenarios {
  with_tool(() => {
    leak = report_on_demo(leak_demo)
    expect leak.contains("ended watchdog[1]") and leak.contains("released make[2]")
    expect not leak.contains("condemned make")

    queue = report_on_demo(queue_demo)
    expect queue.contains("backup couldn't start") and queue.contains("backup[32] started after")

    full = report_on_demo(full_demo)
    expect full.contains("backup couldn't start") and full.contains("rescue got a reserved slot")

    // Its one fork never finds the table full, and waits for nothing.
    rescue = full.lines().first_where(line => line.starts_with("rescue")) else panic("it ran")
    expect rescue.words().list()
      == ["rescue", "1", "1", "0", "0", "0.022s", "1", "0", "0", "0.000s"]
  })
}

test "in the demo of a rescue, the shell is kept, the leaks are killed and the editor finishes"
    with scenarios {
  with_tool(() => {
    report = report_on_demo(rescue_demo)
    expect report.contains("kept shell[1]") and not report.contains("condemned shell")
    expect report.contains("rescue got a reserved slot")
    expect report.contains("kill drip by rescue[122]: 118 processes ended")
    expect report.lines().any(line => line.words().list() is ["editor", "1", "1", "0", ..])
  })
}
