// Whole families of processes under the governor: who is blamed, and who is left alone.
import ./governor { Change }
import ./machine { History, Tally }
import ./script { Script }

// A semicolon stands for a line break.
const common = """
  program bomb; fork bomb; fork bomb; end
  program editor; work 4m; end
  program make; repeat 600; wait 31; fork cc; end; wait; end
  program cc; fork cc1; wait; fork as; wait; end
  program cc1; work 100ms..900ms; end
  program as; work 10ms..50ms; end
  """

data Run { script: Script, history: History }

fn run(text: Str, seed: u64 = 1) -> Run {
  parsed = script.parse("{text}\n{common}".replace(";", "\n"))
  Run { script: parsed, history: machine.run(parsed, seed) }
}

fn Run.tally(self, name: Str) -> Tally {
  @history.tallies[@script.programs.find_where(code => code.name == name) else panic("no {name}")]
}

// The founders of the branches that had such a change, in order.
fn Run.branches(self, change: Change) -> List<Text> {
  @history.timeline.filter_map(((_, entry)) => {
    :notice(notice, _) = entry else return none
    if notice.change != change { return none }
    "{@script.programs[notice.founder.program].name}[{notice.founder.pid}] {notice.case.shape}"
  })
}

fn Run.is_untouched(self, names: [Str]) -> Bool {
  names.all(name => {
    tally = @tally(name)
    tally.started > 0 and tally.finished == tally.started and tally.waited == 0s
  })
}

test "a busy build is left alone" {
  result = run("at 0s start make")
  expect result.history.timeline.is_empty() and result.is_untouched(["make", "cc"])
}

test "a bomb is slowed at its first process, which has exited, and its shell's build isn't" {
  result = run("""
    stop 9s; at 0s start shell
    program shell; fork bomb; fork short-make; wait; end
    program short-make; repeat 100; wait 31; fork cc; end; wait; end
    """)

  expect result.branches(:slowed) == ["bomb[2] copying"]
  expect result.is_untouched(["short-make", "cc"]) and result.history.peak < 400
}

test "a family that copies itself, but levels off, is released" {
  result = run("""
    at 0s start relay
    program relay; fork job; work 50ms; fork relay; end
    program job; work 4s; end
    """)

  expect result.branches(:slowed) == ["relay[1] copying"]
  expect result.branches(:released) == ["relay[1] copying"]
}

test "a steady family is judged as a whole, even after whatever started it has exited" {
  result = run("""
    at 0s start launcher
    program launcher; fork ping; end
    program ping; fork job; work 50ms; fork pong; end
    program pong; fork job; work 50ms; fork ping; end
    program job; work 4s; end
    """)

  expect result.branches(:slowed).size == 1 and result.branches(:released).size == 1
}
