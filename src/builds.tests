// Generated builds, each alone on a table that it fits. Whatever the governor makes of one, it has
// to finish.
import ./machine { History }
import ./runs { Run }

fn run_on(ordinary: Int, text: Str) -> History {
  Run("slots {ordinary + 8}; stop 24h; {text}").history
}

fn has_finished(history: History) -> Bool {
  history.guilty.all(tally => tally.started == 0)
    and history.innocent.all(tally => tally.finished == tally.started)
}

type Gap = Int where 1 <= it <= 20
type Lifetime = Int where 10 <= it <= 40
type Stages = Int where 1 <= it <= 6
type Width = Int where 1 <= it <= 3
type Slack = Int where 1 <= it <= 100

// A make that never waits. Its jobs finish as fast as it starts them, once it has got going.
data Stream {
  gap: Gap,            // The milliseconds between one job and the next.
  lifetime: Lifetime,  // How many of those gaps a job works for.
  stages: Stages,      // How many pipelines a job runs, one after another.
  width: Width,        // How many commands a pipeline has.
  has_subshell: Bool,  // Whether a process stands between a job and each pipeline.
}

fn Stream.script(self) -> Text {
  pipeline = "repeat {@width}; fork cc; end; wait"
  """
    at 0s start make
    program make; repeat 500; fork job; work {@gap}ms; end; wait; end
    program job; repeat {@stages}; {if @has_subshell { "fork sh; wait" } else { pipeline }}; end; end
    program sh; {pipeline}; end
    program cc; work {@gap * @lifetime * 1000 / @stages}us; end
    """
}

test "slowing a build never makes it outgrow a table that it fits when it's left alone" (
  build: Stream,
  slack: Slack,
) {
  alone = run_on(4000, build.script())
  expect alone.timeline.is_empty()

  // Jobs that start at other times can line up a little differently.
  governed = run_on(alone.peak + alone.peak / 4 + slack, build.script())
  expect has_finished(governed) and governed.innocent.all(tally => tally.no_room == 0)
}

type Makes = Int where 1 <= it <= 8
type Jobs = Int where 1 <= it <= 40
type Checks = Int where 1 <= it <= 30

// A ci starts some wide makes at once, and then a check every second.
data Nest { makes: Makes, jobs: Jobs, checks: Checks }

fn Nest.script(self) -> Text {
  """
    at 0s start ci
    program ci; repeat {@makes}; fork make; end; repeat {@checks}; fork check; work 1s; end; wait; end
    program make; repeat {5 * @jobs}; fork cc; end; wait; end
    program cc; work 30s; end
    program check; work 30s; end
    """
}

test "a build of sub-builds finishes, if there's a slot for every process that it starts" (
  build: Nest,
  slack: Slack,
) {
  processes = 1 + build.makes * (1 + 5 * build.jobs) + build.checks
  expect has_finished(run_on(processes + slack, build.script()))
}
