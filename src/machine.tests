// The tallies of a history are in the order of the script's programs.
import ./runs { Run }

test "wait holds a build to its number of jobs" {
  history = Run("""
    at 0s start make
    program make; repeat 2; repeat 3; wait 1; fork cc; end; end; wait; end
    program cc; work 1s; end
    """).history

  expect history.peak == 3 and history.stopped_at == 3005ms
  expect history.innocent == [
    Tally { started: 1, finished: 1, run_time: Total(3005ms), forks: 6 },
    Tally { started: 6, finished: 6, run_time: Total(6006ms) },
  ]
}

test "a fork that finds the table full is tried again, and only a login gets in meanwhile" {
  history = Run("""
    slots 3; reserve 1
    at 0s start parent; at 500ms start child; at 600ms login child; at 700ms login child
    program parent; fork child; fork child; end
    program child; work 1s; end
    """).history

  expect history.timeline
    == [(500ms, :no_room_to_start(1)), (600ms, :login(1, 0)), (700ms, :login(1, none))]
  expect history.innocent[0].no_room == 1 and history.innocent[0].waited == Total(1s)
  expect history.innocent[1].finished == 3
}

test "an orphan's exit doesn't wake the process that took its parent's slot" {
  history = Run("""
    at 0s start leaver; at 100ms start waiter
    program leaver; fork short; end
    program waiter; fork long; wait; end
    program short; work 1s; end
    program long; work 5s; end
    """).history

  expect history.innocent[1].run_time == Total(5002ms)
}

test "an endless program runs until the stop" {
  history = Run("stop 1h; at 0s start idle; program idle; repeat; work 7m; end; end").history
  expect history.stopped_at == 1h and history.innocent[0] == Tally { started: 1 }
}

test "a program's processes are tallied apart, by whether their branch was ever condemned" {
  history = Run("""
    at 0s start job; at 0s start bomb
    program job; work 1s; end
    program bomb; fork job; fork bomb; fork bomb; end
    """).history

  expect history.innocent == [Tally { started: 1, finished: 1, run_time: Total(1001ms) }, Tally {}]
  expect history.guilty[0].finished > 0 and history.guilty[1].ended > 0
}

type Name = a | b | c | d

table Line   | text: Str {
  once       | "fork NAME"
  many       | "repeat 12; fork NAME; end"
  endlessly  | "repeat; fork NAME; work 200ms; end"
  short_work | "work 100ms..500ms"
  long_work  | "work 1m"
  wait       | "wait"
}

// The four programs that these lines make up.
fn generated_programs(lines: [(Name, Line, Name)]) -> Text {
  var text = ""
  for name in Name.all {
    text.add("; program {name}; work 100ms")
    for (program, line, child) in lines {
      if program == name { text.add("; {line.text.replace("NAME", child.name)}") }
    }

    text.add("; end")
  }

  text
}

test "whatever the programs do, the owner gets in, and a quiet family beside them is left alone" (
  lines: List<(Name, Line, Name)>,
) {
  var text = "slots 50; reserve 1; stop 25s; at 0s start editor; at 0s start a; at 1s start b; at 9s login owner"
  text.add(generated_programs(lines))
  text.add("; program owner; work 1s; end; program editor; fork spell; work 20s; wait; end")
  history = Run("{text}; program spell; work 20s; end").history

  // These three are innocent by what they do, whatever the governor concludes.
  expect history.innocent[4..].map(tally => tally.finished) == [1, 1, 1]

  // The machine keeps its own account of who descends from a condemned founder.
  expect history.innocent.all(tally => tally.ended == 0)
}

fn outcomes(history: History) -> List<Outcome> {
  history.timeline.filter_map(((_, entry)) => if entry is :command(_, _, outcome) {
    outcome
  } else {
    none
  })
}

test "a founder who has exited can be named, unless a branch line would skip it" {
  history = Run("""
    at 0s start deploy; at 0s start check; at 5s login rescue
    program deploy; fork check; fork step; end
    program step; fork inner; end
    program inner; work 1h; end
    program check; work 1s; end
    program rescue; kill step; kill deploy; end
    """).history

  expect outcomes(history) == [:ended(0), :ended(1)]
  expect history.guilty.map(tally => tally.started) == [1, 1, 1, 1, 0]
}

test "a kill counts the past members of the largest branch that it names" {
  history = Run("""
    at 0s start sh; at 5s login rescue
    program sh; fork check; work 2s; fork sh; end
    program check; work 1s; end
    program rescue; kill sh; end
    """).history

  expect history.innocent[..2] == [Tally {}, Tally {}]
  expect history.guilty[1].started == 3 and history.guilty[1].finished == 2
}

test "of two logins that kill each other at the same moment, the first is left" {
  history = Run("""
    at 0s login rescue; at 0s login rescue
    program rescue; kill rescue; work 1s; end
    """).history

  expect history.timeline[2..] == [
    (1ms, :command(:kill(BranchName { program: 0 }), Founder { pid: 1, program: 0 }, :ended(1))),
  ]
  expect history.innocent[0].finished == 1 and history.guilty[0].ended == 1
}

test "a login kills its own children, and its wait is over at once" {
  history = Run("""
    at 0s login sh
    program sh; fork job; fork job; kill job; wait; end
    program job; work 1h; end
    """).history

  expect history.stopped_at == 3ms and history.guilty[1].ended == 2
}

test "whatever a shell's other children do, a spared editor saves it, and kills leave just those two" (
  lines: List<(Name, Line, Name)>,
) {
  history = Run("""
    slots 50; reserve 1; stop 61s; at 0s start shell; at 500ms login guard; at 1m login rescue
    program shell; fork editor; work 1s; fork jobs; work 1h; end
    program editor; work 1h; end
    program guard; spare editor; end
    program rescue; kill jobs; end
    program jobs; fork a; repeat 40; fork b; work 200ms; end; end
    {generated_programs(lines)}
    """).history

  expect history.innocent[..4].map(tally => (tally.running(), tally.finished))
    == [(1, 0), (1, 0), (0, 1), (0, 1)]
  expect (history.innocent[4..] + history.guilty).all(tally => tally.running() == 0)
  expect history.innocent.all(tally => tally.ended == 0)
}

test "a start and a login that are due just as a slot is given up leave it to the waiting job" {
  history = Run("""
    slots 2; reserve 1
    at 0s start job; at 500ms queue job; at 1001ms start job; at 1001ms login job
    program job; work 1s; end
    """).history

  job = Launch { at: 500ms, program: 0, kind: :queue }
  expect history.timeline == [
    (500ms, :waiting(job)),
    (1001ms, :no_room_to_start(0)),
    (1001ms, :login(0, 0)),
    (1001ms, :started_after_waiting(job, 3)),
  ]
}

test "when the governor ends several processes at once, as many jobs start, and none is ended" {
  history = Run("""
    slots 512; stop 2m; at 0s start leak; {"at 1s queue job; ".repeat(1200)}
    program leak; repeat; fork child; end; end
    program child; work 1h; end
    program job; work 1h; end
    """).history

  starts = history.timeline.filter(((_, entry)) => entry is :started_after_waiting(_, _))
  expect starts.size == history.guilty.sum(tally => tally.ended) and starts.size > 4
  expect starts.count(((at, _)) => at == starts[0].0) == 4
  expect history.innocent[2] == Tally { started: 504 }
}

type Lifetime = Int where 1 <= it <= 100
type Age = Int where 1 <= it <= 200

test "top shows a founder as exited exactly if its time is up, however deep its family is" (
  lifetime: Lifetime,
  age: Age,
) {
  history = Run("""
    slots 4096; stop {age + 1}s; at 0s start relay; at {age}500ms login owner
    program relay; work 999ms; fork relay; work {lifetime * 1000 - 1}ms; end
    program owner; top; end
    """).history

  // The relay whose pid is n forks at n seconds, and exits a lifetime later.
  [:listed(listing)] = outcomes(history) else panic("top ran")
  for ancestor in listing.branches.flat_map(branch => branch.line) {
    expect ancestor.has_exited == (ancestor.founder.pid + lifetime <= age)
  }
}

type Second = Int where 0 <= it <= 30

test "whatever the programs do, jobs start once each in their turn, and only wait at a full table" (
  lines: List<(Name, Line, Name)>,
  jobs: List<(Second, Name)>,
) {
  queues = jobs.map(((due, name)) => "at {due}s queue {name}; at {due}s queue job").join("; ")
  history = Run("""
    slots 20; reserve 3; stop 31s; at 0s login owner; at 0s start hog; at 0s start a; {queues}
    program job; work 3s; end
    program hog; repeat 12; fork idle; end; work 1h; end
    program idle; work 1h; end
    program owner; repeat; work 5s; kill b; top; repeat 20; work 70ms; top; end; fork c; end; end
    {generated_programs(lines)}
    """).history

  var waiting = List<Launch>(), last_due = 0s, unstarted = 0
  for (at, entry) in history.timeline {
    match entry {
      :waiting(job) => {
        expect job.at == at and at >= last_due
        last_due = at
        waiting.push(job)
      }
      :started_after_waiting(job, _) => expect waiting.remove(0) == job
      :never_got_slot(job) => {
        expect at == 31s and waiting.remove(0) == job
        unstarted += Int(job.program == 0)
      }
      :command(_, _, :listed(listing)) => expect waiting.is_empty() or listing.room == 0
      else => {}
    }
  }

  expect waiting.is_empty() and history.innocent[0].started + unstarted == jobs.size
}
