// A simulated machine, which runs a script's programs under the governor and records what happens.
import random
import ./governor { Governor, Notice }
import ./lineage { Branch, BranchName, Founder, Program }
import ./policy { Summary }
import ./process_table { Slot }
import ./script { Command, Launch, Script }
import ./top

const fork_time = 1ms

// A process that finds the table full tries again after this long, as a shell does.
const retry_time = 100ms

// Ending processes takes time. A whole table's worth takes about this many rounds.
const reaping_rounds = 128
const reaping_round_time = 1ms

// The times of many processes, added up. A Duration would stop at 36,000 years, without a word.
pub data Total { micros: i128 }

pub fn Total.new(span: Duration) -> Total { Total { micros: span.micros() } }
pub fn Total.add(edit self, span: Duration) { @micros += span.micros() }

// What became of the processes that ran one program, and of the forks that they asked for.
pub data Tally {
  started: Int = 0,
  finished: Int = 0,
  run_time: Total = Total(0s),  // Of those that finished.
  ended: Int = 0,
  forks: Int = 0,
  delayed: Int = 0,  // How many forks the governor held back.
  no_room: Int = 0,  // How many forks found the table full at least once.
  waited: Total = Total(0s),
}

pub fn Tally.running(self) -> Int { @started - @finished - @ended }

pub data Ancestor { founder: Founder, has_exited: Bool }

// A branch as `top` found it. Its line is eldest first.
pub data ListedBranch { line: List<Ancestor>, live: Int, case: Summary?, holds_spared: Bool }

pub data Listing {
  live: Int,
  room: Size,
  programs: List<(Program, Int)>,
  branches: List<ListedBranch>,
}

pub type Outcome = refused | listed(Listing) | ended(Int) | spared(Int)

pub type Entry =
  | login(Program, slot: Slot?)
  | no_room_to_start(Program)
  | waiting(Launch)
  | started_after_waiting(Launch, pid: Int)
  | never_got_slot(Launch)
  | command(Command, asker: Founder, Outcome)
  | missed(Launch)                        // It was due at or after the stop.
  | notice(Notice, line: List<Ancestor>)  // A case that has just opened has its line, eldest first.

pub data History {
  // For each program, its processes that were outside every condemned or killed branch.
  innocent: List<Tally>,
  guilty: List<Tally>,
  timeline: List<(Duration, Entry)> = [],
  killed_founders: Set<Int> = Set(),
  peak: Int = 0,
  stopped_at: Duration = 0s,
}

// A slot is used again, so it takes a pid as well to name a process.
data Handle { slot: Slot, pid: Int }

// A fork that has been asked for, and hasn't happened yet.
data Request { since: Duration, was_delayed: Bool = false, found_no_room: Bool = false }

data Task {
  pid: Int,
  program: Program,
  is_guilty: Bool,
  parent: Handle?,
  born: Duration,
  next_step: Size = 0,
  children: Int = 0,
  wakes_at_children: Int? = none,
  request: Request? = none,
}

fn History.tally_of(self, task: Task) -> edit Tally {
  if task.is_guilty { @guilty[task.program] } else { @innocent[task.program] }
}

type Action = resume(Handle) | launch(Launch) | review | reap

// Events that are due together happen in the order that they were scheduled.
data Event { at: Duration, order: Int, action: Action }

fn is_earlier(a: Event, b: Event) -> Bool { a.at < b.at or (a.at == b.at and a.order < b.order) }

type Machine {
  script: read Script,
  guilty_founders: Set<Int>,
  governor: Governor,
  rng: random.Rng,
  tasks: List<Task?>,
  loop_counters: List<Int>,  // Each slot has one for each level of loop.
  history: History,
  waiting: Deque<Launch> = Deque(),  // The queued jobs that found no room, in their turn.
  events: Heap<Event> = Heap(),
  scheduled: Int = 0,
  is_review_due: Bool = false,
  is_reaping_due: Bool = false,
  live: Int = 0,
  now: Duration = 0s,
}
  // Jobs leave the queue in the order that they joined it, and the timeline has each one's going.
  claim jobs_that_waited(@history.timeline)
    == jobs_done_waiting(@history.timeline) + @waiting.stand_in()

// Runs until there's nothing left to happen, or until the script's stop.
//
// Whether a process was innocent may not be known until long after it has gone. So if anything is
// condemned or killed, the run is repeated exactly, and tallied with hindsight.
pub fn run(script: Script, seed: u64) -> History {
  // Every job that had to wait starts once, in its turn, or the timeline says that it never did.
  claim jobs_that_waited(result.timeline) == jobs_done_waiting(result.timeline)

  history = run_once(script, seed, Set())
  var guilty_founders = copy history.killed_founders
  for (_, entry) in history.timeline {
    if entry is :notice(notice, _) and notice.change is :condemned {
      guilty_founders.add(notice.founder.pid)
    }
  }

  if guilty_founders.is_empty() { history } else { run_once(script, seed, guilty_founders) }
}

fn run_once(script: Script, seed: u64, take guilty_founders: Set<Int>) -> History {
  claim jobs_that_waited(result.timeline) == jobs_done_waiting(result.timeline)

  tallies = List.filled(script.programs.size, Tally {})
  var machine = Machine {
    script,
    guilty_founders,
    governor: Governor(script.slots, script.reserved),
    rng: random.new(seed),
    tasks: List<Task?>.filled(script.slots, none),
    loop_counters: List.filled(script.slots * script.loop_levels, 0),
    history: History { innocent: tallies, guilty: tallies },
  }

  for launch in script.launches { machine.schedule(launch.at, :launch(launch)) }
  machine.run_events()
  take machine.history
}

fn Machine.run_events(edit self) {
  proved require @waiting.is_empty()
  claim @waiting.is_empty()

  while @events.pop(is_earlier) is some(event) {
    // No job is left waiting while there's room for it.
    invariant @wastes_no_room()

    if event.action is :resume(handle) and not @is_alive(handle) { continue }
    @now = min(event.at, @script.stop)
    if @now == @script.stop { break }
    match event.action {
      :resume(handle) => @resume(handle)
      :launch(launch) => @launch(launch)
      :review => @review()
      :reap => @reap()
    }
  }

  for slot in 0..@tasks.size {
    if @tasks[slot] is not none { @close_request(u32(slot)) }
  }

  while @waiting.pop_front() is some(job) {
    @history.timeline.push((@script.stop, :never_got_slot(job)))
  }

  for launch in @script.launches {
    if launch.at >= @script.stop { @history.timeline.push((@script.stop, :missed(launch))) }
  }

  @history.stopped_at = @now
}

fn Machine.schedule(edit self, at: Duration, action: Action) {
  @scheduled += 1
  @events.push(Event { at, order: @scheduled, action }, is_earlier)
}

fn Machine.is_alive(self, handle: Handle) -> Bool { @tasks[handle.slot]?.pid == handle.pid }
fn Machine.task(self, slot: Slot) -> edit Task { @tasks[slot] else panic("the slot is in use") }

fn Machine.launch(edit self, launch: Launch) {
  proved require @wastes_no_room()
  spec has_room = (old @governor.processes).room() > 0
  claim @wastes_no_room()

  // A queued job starts at once if there's room, and otherwise goes last. Nothing else ever waits.
  claim if launch.kind is :queue { @live == old @live + Int(has_room) }
  claim @waiting.stand_in()
    == (old @waiting).stand_in()
      + if launch.kind is :queue and not has_room { [launch] } else { [] }

  slot = @governor.launch(launch.program, is_login: launch.kind is :login, @now)
  match launch.kind {
    :login => @history.timeline.push((@now, :login(launch.program, slot)))
    :start => if slot is none {
      @history.timeline.push((@now, :no_room_to_start(launch.program)))
    }
    :queue => if slot is none {
      @waiting.push_back(launch)
      @history.timeline.push((@now, :waiting(launch)))
    }
  }

  if slot is some(given) { @add_task(given, launch.program, parent: none) }
}

// Call this as soon as a slot has been given up, before anything else can take it. A job is an
// ordinary process, so a reserved slot is no use to it.
fn Machine.start_waiting_jobs(edit self) {
  claim @wastes_no_room()

  // Each job that leaves the queue becomes one process.
  claim @live + @waiting.size == old @live + (old @waiting).size

  while @waiting.first() is some(job) {
    slot = @governor.launch(job.program, is_login: false, @now) else return
    @waiting.pop_front()
    @history.timeline.push((@now, :started_after_waiting(job, @governor.processes.at(slot).pid)))
    @add_task(slot, job.program, parent: none)
  }
}

fn Machine.add_task(edit self, slot: Slot, program: Program, parent: Handle?) {
  pid = @governor.processes.at(slot).pid
  is_guilty = @guilty_founders.has(pid) or (parent is some(handle) and @task(handle.slot).is_guilty)
  task = Task { pid, program, is_guilty, parent, born: @now }
  @tasks[slot] = task
  @history.tally_of(task).started += 1
  @live += 1
  @history.peak = max(@history.peak, @live)
  @schedule(@now + fork_time, :resume(Handle { slot, pid }))
}

// Runs a process until it has to wait, or exits.
fn Machine.resume(edit self, handle: Handle) {
  proved require @wastes_no_room()
  claim @wastes_no_room()

  counters = handle.slot * @script.loop_levels
  loop {
    edit task = @task(handle.slot)
    step = @script.programs[task.program].steps.get(task.next_step) else return @finish(handle.slot)
    if step is not :fork(_) { task.next_step += 1 }
    match step {
      :fork(program) => return @fork(handle, program)
      :work(shortest, longest) => {
        span = @rng.between(shortest.micros(), longest.micros()) * 1us
        return @schedule(@now + span, :resume(handle))
      }
      :wait(children_left) => if task.children > children_left {
        task.wakes_at_children = children_left
        return
      }
      :command(command) => @obey(handle.slot, command)
      :begin_loop(level, times) => @loop_counters[counters + level] = times
      :end_loop(level, first_step) => {
        @loop_counters[counters + level] -= 1
        if @loop_counters[counters + level] > 0 { task.next_step = first_step }
      }
      :jump(target) => task.next_step = target
    }
  }
}

// A process stays at its fork until the fork has happened or been denied.
fn Machine.fork(edit self, parent: Handle, program: Program) {
  proved require @wastes_no_room()
  claim @wastes_no_room()

  answer = @governor.fork(parent.slot, program, @now)
  @heed_governor()

  var request = @task(parent.slot).request else Request { since: @now }
  if answer is :wait(_) { request.was_delayed = true }
  if answer is :no_room { request.found_no_room = true }
  @task(parent.slot).request = request

  match answer {
    :born(slot) => {
      @leave_fork(parent)
      @task(parent.slot).children += 1
      @add_task(slot, program, parent)
    }
    :denied => @leave_fork(parent)
    :wait(until) => @schedule(until, :resume(parent))
    :no_room => @schedule(@now + retry_time, :resume(parent))
  }
}

fn Machine.leave_fork(edit self, parent: Handle) {
  @close_request(parent.slot)
  @task(parent.slot).next_step += 1
  @schedule(@now + fork_time, :resume(parent))
}

fn Machine.obey(edit self, slot: Slot, command: Command) {
  proved require @wastes_no_room()
  claim @wastes_no_room()

  outcome = match command {
    :top => @top(slot)
    :kill(name) => @kill(slot, name)
    :spare(name) => @spare(slot, name)
  }

  Task { pid, program, .. } = @task(slot)
  @history.timeline.push((@now, :command(command, Founder { pid, program }, outcome)))

  // A kill's line comes before those of the jobs that it made room for.
  @start_waiting_jobs()
}

fn Machine.top(self, asker: Slot) -> Outcome {
  if not @governor.is_login(asker) { return :refused }
  running = List.filled_by(@script.programs.size, program => {
    @history.innocent[program].running() + @history.guilty[program].running()
  })

  branches = top.largest_branches(@governor.tree).map(branch => ListedBranch {
    line: @line_of(branch),
    live: @governor.tree.at(branch).live,
    case: @governor.case_of(branch),
    holds_spared: @governor.tree.at(branch).spared > 0,
  })

  :listed(Listing {
    live: @live,
    room: @governor.processes.room(),
    programs: top.commonest_programs(running),
    branches,
  })
}

fn Machine.kill(edit self, asker: Slot, name: BranchName) -> Outcome {
  ended = @governor.kill(asker, name, @now) else return :refused
  for slot in 0..@governor.last_victims().size {
    founder = @governor.last_victims()[slot] else continue
    @history.killed_founders.add(founder)
    @end_task(u32(slot))
  }

  :ended(ended)
}

fn Machine.spare(edit self, asker: Slot, name: BranchName) -> Outcome {
  if @governor.spare(asker, name) is some(spared) { :spared(spared) } else { :refused }
}

fn Machine.reap(edit self) {
  proved require @wastes_no_room()
  claim @wastes_no_room()

  @is_reaping_due = false
  for _ in 0..@script.slots.ceil_div(reaping_rounds) {
    slot = @governor.reap(@now) else break
    @end_task(slot)
    @start_waiting_jobs()
  }

  @heed_governor()
}

fn Machine.review(edit self) {
  proved require @wastes_no_room()
  claim @wastes_no_room()

  @is_review_due = false
  @governor.review(@now)
  @heed_governor()
}

// Records the governor's notices, and sets the timers that it needs.
fn Machine.heed_governor(edit self) {
  for notice in @governor.notices() {
    line = if notice.change is :slowed { @line_of(notice.case.branch) } else { List<Ancestor>() }
    @history.timeline.push((@now, :notice(notice, line)))
  }

  if @governor.open_cases > 0 and not @is_review_due {
    @is_review_due = true
    @schedule(@now + policy.review_interval, :review)
  }

  if @governor.is_reaping() and not @is_reaping_due {
    @is_reaping_due = true
    @schedule(@now + reaping_round_time, :reap)
  }
}

fn Machine.line_of(self, branch: Branch) -> List<Ancestor> {
  // A founder is said to have exited exactly if no process has its pid.
  claim if lineage.is_in_use(@governor.tree.records, branch) {
    every ancestor in result {
      ancestor.has_exited == not @governor.is_running(ancestor.founder.pid)
    }
  }

  if branch == lineage.kernel { return [] }
  record = @governor.tree.at(branch)
  @line_of(record.parent) + [Ancestor { founder: record.founder, has_exited: record.has_exited }]
}

// Tallies the fork that a process was asking for, if any, whether or not it happened.
fn Machine.close_request(edit self, slot: Slot) {
  request = @task(slot).request.take() else return
  edit tally = @history.tally_of(@tasks[slot] else panic("it had a request"))
  tally.forks += 1
  tally.delayed += Int(request.was_delayed)
  tally.no_room += Int(request.found_no_room)
  tally.waited.add(@now - request.since)
}

fn Machine.finish(edit self, slot: Slot) {
  claim @wastes_no_room()

  @governor.exit(slot, @now)
  task = @remove_task(slot)
  edit tally = @history.tally_of(task)
  tally.finished += 1
  tally.run_time.add(@now - task.born)
  @start_waiting_jobs()
}

fn Machine.end_task(edit self, slot: Slot) {
  @close_request(slot)
  task = @remove_task(slot)
  @history.tally_of(task).ended += 1
}

// Wakes the parent too, if it was waiting for this.
fn Machine.remove_task(edit self, slot: Slot) -> Task {
  task = @tasks[slot].take() else panic("the slot is in use")
  @live -= 1
  if task.parent is some(handle) and @is_alive(handle) {
    edit parent = @task(handle.slot)
    parent.children -= 1
    if parent.wakes_at_children == parent.children {
      parent.wakes_at_children = none
      @schedule(@now, :resume(handle))
    }
  }

  task
}

// No job is waiting while an ordinary slot is free. Whatever could take a slot requires this, so it
// never gets one ahead of a job.
spec fn Machine.wastes_no_room(self) -> Bool {
  @waiting.size == 0 or @governor.processes.room() == 0
}

spec fn jobs_that_waited(timeline: [(Duration, Entry)]) -> [Launch] {
  timeline.filter_map(((_, entry)) => if entry is :waiting(job) { job } else { none })
}

spec fn jobs_done_waiting(timeline: [(Duration, Entry)]) -> [Launch] {
  timeline.filter_map(((_, entry)) => match entry {
    :started_after_waiting(job, _) | :never_got_slot(job) => job
    else => none
  })
}
