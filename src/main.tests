// These tests run the real main on a simulated host.
import server/scenarios { CommandResult, run_command }

const small_build = """
  slots 4
  reserve 1
  at 0s start make
  at 1s start make
  at 1s login cc

  program make
    repeat 3
      fork cc
    end
    wait
  end

  program cc
    work 2s
  end
  """

fn with_tool(scene: fn()) {
  scenarios.run(main, autostart: false, files: [("build.forks", small_build)], scene)
}

test "the report on a build that doesn't fit" with scenarios {
  expected = """
    4 slots, 1 reserved for login. Ran for 4.004s, with at most 4 processes at once.

    Timeline
        1.000s  make couldn't start: no room
        1.000s  login of cc got a reserved slot

    Innocent work
    program  started  finished  ended  running  mean run  forks  delayed  no room  waited
    make           1         1      0        0    4.004s      3        0        1  2.000s
    cc             4         4      0        0    2.001s      0        0        0  0.000s

    """

  with_tool(() => {
    expect run_command("build.forks") == CommandResult { stdout: expected }
    expect run_command("-", input: small_build) == CommandResult { stdout: expected }
  })
}

test "each way to fail has its exit code" with scenarios {
  with_tool(() => {
    expect run_command("-", input: "\nat 0s start x")
      == CommandResult { exit_code: 1, stderr: "forkguard: line 2: no program has that name\n" }
    expect run_command("x")
      == CommandResult { exit_code: 2, stderr: "forkguard: \"x\": no such file or folder\n" }
    expect run_command("").exit_code == 2
  })
}
