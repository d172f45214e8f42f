// The report's own figures and lines.
import server/scenarios
import ../main { expect_report, report_on, with_tool }

test "the mean run is right when the runs add up to more than a Duration holds" with scenarios {
  script = """
    stop 20000y; at 0s start parent
    program parent; repeat 5; fork child; end; end
    program child; work 10000y; end
    """

  expected = """
    1024 slots, 8 reserved for login. Ran for 315360000000.006s, with at most 6 processes at once.

    Innocent work
    program  started  finished  ended  running           mean run  forks  delayed  no room  waited
    parent         1         1      0        0             0.006s      5        0        0  0.000s
    child          5         5      0        0  315360000000.001s      0        0        0  0.000s

    """

  expect_report(script, expected)
}

test "a start or a login that's due at or after the stop is said never to have happened"
    with scenarios {
  script = """
    at 0s start editor; at 10m start make; at 5m login shell; at 10m login editor
    at 299s start make
    program editor; work 1m; end
    program make; work 10ms; end
    program shell; work 1s; end
    """

  expected = """
    1024 slots, 8 reserved for login. Ran for 300.000s, with at most 1 process at once.

    Timeline
      300.000s  login of shell never happened: it was due at 300.000s
      300.000s  start of make never happened: it was due at 600.000s
      300.000s  login of editor never happened: it was due at 600.000s

    Innocent work
    program  started  finished  ended  running  mean run  forks  delayed  no room  waited
    editor         1         1      0        0   60.001s      0        0        0  0.000s
    make           1         1      0        0    0.011s      0        0        0  0.000s

    """

  expect_report(script, expected)
}

// Each of the first 63 is another program, so that none is seen to copy itself.
test "a branch line shows that a founder has exited, though its deep descendants run on"
    with scenarios {
  chain = List.filled_by(63, i => "program p{i + 1}; fork p{i + 2}; work 1h; end").join("; ")
  script = """
    stop 1s; at 0s start p1; {chain}
    program p64; fork leak; end
    program leak; repeat; fork idle; end; end
    program idle; work 1h; end
    """

  with_tool(() => {
    report = report_on(script)
    expect report.contains("slowed p64[64]") and report.contains("p63[63] > p64[64] (exited)\n")
  })
}
