// A shell, an editor and a build on a generated machine that already has daemons, with or without a
// runaway. Who is innocent comes from the script, and not from what the governor concludes.
import ./runs { Run }

table Runaway  | steps: Str {
  bomb         | "fork suspect; fork suspect"
  waiting_bomb | "fork suspect; fork suspect; wait"
  looping_bomb | "repeat; fork suspect; end"
  chain        | "fork suspect; wait"
  fast_leak    | "repeat; fork junk; work 10ms; end"
  slow_leak    | "repeat; fork junk; work 2s; end"
  orphans      | "repeat; fork detach; wait; end"
  bomb_starter | "repeat; fork bomb; work 500ms; end"
}

table Pace | gap: Duration {
  burst    | 1ms
  quick    | 200ms
  slow     | 2s
}

table Age | span: Duration {
  new     | 2s
  settled | 1m
  ancient | 10h
}

table Job | work: Str {
  short   | "50ms..200ms"
  medium  | "1s..3s"
  long    | "20s..40s"
}

type Daemons = Int where 0 <= it <= 60
type Width = Int where 1 <= it <= 16
type Delay = Int where 0 <= it <= 120
type Slack = Int where 1 <= it <= 60

data Home {
  daemons: Daemons,
  daemon_pace: Pace,
  age: Age,  // How long the daemons have been running when the shell starts.
  is_shell_under_init: Bool,
  command_pace: Pace,
  width: Width,  // How many jobs the build runs at once. Each is two processes.
  job: Job,
  build_delay: Delay,  // These are seconds after the shell's start.
  runaway_delay: Delay,
  seed: u64,
}

fn Home.build_size(self) -> Int { 1 + 2 * @width }

// The most slots that innocent work can need. The seven are init, the shell, the editor, a command
// for each of those two, and the two processes that start the build and the runaway.
fn Home.demand(self) -> Int { @daemons + @build_size() + 7 }

fn Home.script(self, ordinary: Int, runaway: Runaway?) -> Text {
  start = @daemon_pace.gap * @daemons + @age.span
  daemons = "fork daemon; work {@daemon_pace.gap}; ".repeat(@daemons)
  """
    slots {ordinary + 2}; reserve 2; stop {(start + 15m).ms()}ms; at 0s start init
    {if @is_shell_under_init { "" } else { "at {start.ms()}ms start shell" }}
    at {(start + 100s).ms()}ms login owner
    program init; {daemons} work {@age.span}; {if @is_shell_under_init { "fork shell" } else { "" }}
      work 100h; end
    program shell; fork editor; fork start-build
      {if runaway is none { "" } else { "fork start-runaway" }}
      repeat 100; fork command; work {@command_pace.gap.ms() + 10}ms; end; end
    program editor; repeat 20; work 10s; fork command; wait; end; end
    program start-build; work {@build_delay * 1000 + 1}ms; fork make; wait; end
    program make; repeat {3 * @width}; wait {@width - 1}; fork cc; end; wait; end
    program cc; fork cc1; wait; end
    program cc1; work {@job.work}; end
    program start-runaway; work {@runaway_delay * 1000 + 1}ms; fork suspect; end
    program suspect; {runaway?.steps else ""}; end
    program bomb; fork bomb; fork bomb; end
    program detach; fork junk; end
    program junk; work 100h; end
    program daemon; work 100h; end
    program command; work 5ms; end
    program owner; work 1s; end
    """
}

fn Home.run(self, ordinary: Int, runaway: Runaway?) -> Run {
  Run(@script(ordinary, runaway), @seed)
}

fn Run.condemned(self) -> List<Text> { @notices_of(:condemned).map(notice => "{@name_of(notice)}") }

// Five minutes are enough for the shell and the build to finish afterwards.
fn Run.has_ended_runaway_in_time(self) -> Bool {
  @notices().any(((at, notice)) => {
    notice.change is :condemned and @name_of(notice) == "suspect" and at <= @script.stop - 5m
  })
}

fn Run.finished(self, name: Str) -> Int { @tally(name).finished }

fn Run.is_in_condemned_branch(self, name: Str) -> Bool { @guilty_tally(name).started > 0 }

fn Run.has_finished_build(self, home: Home) -> Bool {
  @finished("make") == 1 and @finished("cc1") == 3 * home.width
}

fn Run.has_finished_session(self) -> Bool { @finished("shell") == 1 and @finished("editor") == 1 }

// However crowded the machine is, innocent work is only blamed in the ways that README.md owns up
// to.
fn Run.check_blame(self, home: Home, ordinary: Int, has_runaway: Bool) {
  expect @finished("owner") == 1
  for (_, notice) in @notices() {
    name = @name_of(notice)
    if name is "suspect" | "bomb" { continue }
    match notice.case.shape {
      :copying => panic("{name} doesn't copy itself")
      // Beside a runaway, a young build can be too small a part of the shell to answer for itself.
      :spawning if name == "shell" => expect has_runaway and notice.change is not :condemned
      :spawning => expect name is "make" | "init"
      :spreading => expect home.demand() * 2 >= ordinary and name is not "editor" | "cc"
    }

    if notice.change is :condemned { expect notice.room == 0 and notice.live * 16 >= ordinary }
  }
}

test "work that fits is never ended or short of room, however full the machine is" (
  home: Home,
  slack: Slack,
) {
  result = home.run(home.demand() + slack, none)
  result.check_blame(home, home.demand() + slack, has_runaway: false)
  expect result.condemned().is_empty()
  expect result.has_finished_session() and result.has_finished_build(home)
  expect result.history.innocent.all(tally => tally.no_room == 0)
}

test "if innocent work needs under half of the table, a runaway is ended and the shell isn't" (
  home: Home,
  runaway: Runaway,
  slack: Slack,
) {
  ordinary = 2 * home.demand() + slack
  result = home.run(ordinary, runaway)
  result.check_blame(home, ordinary, has_runaway: true)
  expect not result.is_in_condemned_branch("shell") and not result.is_in_condemned_branch("editor")

  // A wide build that's still growing when the table fills may be taken for a leak.
  is_build_ended = result.is_in_condemned_branch("make")
  expect not is_build_ended or home.build_size() * 16 >= ordinary

  // So may init, if it's still starting its daemons.
  if home.is_shell_under_init or home.age is :ancient or (home.daemons + 1) * 16 < ordinary {
    expect not result.is_in_condemned_branch("daemon")
  }

  // If each new bomb holds half of the table, it's blamed alone, and the next takes its place.
  if runaway is :bomb_starter and not result.has_ended_runaway_in_time() {
    expect result.condemned().count(name => name == "bomb") >= 10
    return
  }

  expect result.has_ended_runaway_in_time() and result.has_finished_session()
  expect is_build_ended or result.has_finished_build(home)
}

test "a shell isn't taken for a loop that starts leaks, though it has a loop of bombs in it" {
  home = Home {
    daemons: 0,
    daemon_pace: :slow,
    age: :ancient,
    is_shell_under_init: false,
    command_pace: :quick,
    width: 5,
    job: :medium,
    build_delay: 5,
    runaway_delay: 5,
    seed: 2,
  }

  result = home.run(2 * home.demand() + 4, :bomb_starter)
  expect result.has_ended_runaway_in_time() and result.has_finished_session()
}

test "on a crowded machine, innocent work is only ended to make room in a full table" (
  home: Home,
  runaway: Runaway,
  slack: Slack,
) {
  ordinary = home.demand() + slack
  home.run(ordinary, runaway).check_blame(home, ordinary, has_runaway: true)
}

type Wrappers = Int where 0 <= it <= 2
type Orphans = Int where 1 <= it <= 4
type Pending = Int where 0 <= it <= 3
type Room = Int where 120 <= it <= 200

// A watchdog that keeps starting daemons, which their parents leave as orphans.
data Watchdog {
  pending: Pending?,   // How many of its starts it lets run on while it waits, if it does wait.
  wrappers: Wrappers,  // How many processes stand between it and the one that forks the daemons.
  orphans: Orphans,    // How many daemons each start leaves.
}

// The most forks that the unfinished starts of a waiting watchdog have to make. Near a full table,
// they get one a second.
fn Watchdog.queued_forks(self) -> Int {
  if @pending is some(count) { (count + 1) * (@wrappers + @orphans) } else { 0 }
}

fn Watchdog.programs(self) -> Text {
  pause = if @pending is some(count) { "wait {count}" } else { "work 20ms" }
  var text = "program suspect; repeat; fork start0; {pause}; end; end"
  for level in 0..@wrappers {
    text.add("; program start{level}; fork start{level + 1}; wait; end")
  }

  "{text}; program start{@wrappers}; repeat {@orphans}; fork daemon; end; end"
}

// The daemons that are there already hold over half, so the leak isn't blamed as a last resort.
test "a fast leak is ended once it has filled the table, whichever of its members finds it full" (
  watchdog: Watchdog,
  room: Room,
  is_busy: Bool,
) {
  text = """
    slots {2 * room + 12}; reserve 2; stop 25m; at 0s start init; at 10m start suspect
    {if is_busy { "at 9m start shell" } else { "" }}
    program init; repeat {room + 10}; fork daemon; work 2s; end; end
    program shell; repeat; fork command; work 1s; end; end
    program command; work 5ms; end
    program daemon; work 100h; end
    {watchdog.programs()}
    """

  result = Run(text)

  // A start that spends about 10 s in the queue answers for itself. README.md owns up to that.
  if watchdog.queued_forks() > 6 and result.condemned().is_empty() { return }
  expect result.condemned() == ["suspect"]
}

table Offspring | steps: Str {
  burst         | "repeat; fork daemon; end"
  fast_leak     | "repeat; fork daemon; work 10ms; end"
  steady_leak   | "repeat; fork daemon; work 200ms; end"
  orphans       | "repeat; fork detach; wait; end"
  bomb          | "fork offspring; fork offspring"
}

type Gap = Int where 1 <= it <= 200
type WideRoom = Int where 120 <= it <= 400

test "a fast loop that starts leaks or bombs is ended whole, whether or not it can take half" (
  offspring: Offspring,
  gap: Gap,
  room: WideRoom,
  is_crowded: Bool,
) {
  daemons = if is_crowded { room + 10 } else { 1 }
  text = """
    slots {room + daemons + 2}; reserve 2; stop 20m; at 0s start init; at 15m start suspect
    program init; repeat {daemons}; fork daemon; work 2s; end; end
    program suspect; repeat; fork offspring; work {gap}ms; end; end
    program offspring; {offspring.steps}; end
    program detach; fork daemon; end
    program daemon; work 100h; end
    """

  result = Run(text)
  expect result.condemned().has("suspect") and not result.is_in_condemned_branch("init")
}

table Family | programs: Str {
  bomb       | "program suspect; fork suspect; fork suspect; end"
  slow_bomb  | "program suspect; work 1s..3s; fork suspect; fork suspect; wait; end"
  chain      | "program suspect; fork suspect; wait; end"
  relay      | "program suspect; fork task; work 1s; fork suspect; end"
  ping_pong  | "program suspect; fork task; work 1s; fork pong; end; program pong; fork task; work 1s; fork suspect; end"
}

// A shell starts a batch of jobs and a family that copies itself, each after its own delay.
data Session { family: Family, family_delay: Delay, batch_delay: Delay, slack: Slack, seed: u64 }

// When the family is first slowed, and how large it is by then. If the shell exits, another process
// holds a slot in its place.
fn Session.first_slowing(self, does_shell_exit: Bool) -> (Duration, Int)? {
  (shell_time, filler_time) = if does_shell_exit { ("1ms", "1h") } else { ("1h", "1ms") }
  text = """
    slots {200 + @slack}; stop 5m; at 0s start shell; at 10ms start filler
    program shell; fork start-batch; fork start-family; work {shell_time}; end
    program filler; work {filler_time}; end
    program start-batch; work {@batch_delay + 1}s; repeat 150; fork job; end; end
    program job; work 60s..70s; end
    program start-family; work {@family_delay + 1}s; fork suspect; end
    program task; work 10s..30s; end
    {@family.programs}
    """

  notices = Run(text, @seed).notices()
  (at, first) = try notices.first_where(((_, notice)) => notice.case.shape is :copying)
  (at, first.live)
}

test "a family is slowed for copying itself just the same, whether or not its shell has exited" (
  session: Session,
) {
  expect session.first_slowing(does_shell_exit: true)
    == session.first_slowing(does_shell_exit: false)
}
