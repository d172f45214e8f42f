// A model that remembers everyone's whole ancestry. A World drives a governor beside it, and checks
// every answer and notice. The tests that run one are with their subjects.
import random
import ../governor { Governor, Notice, open_cases_of }
import ../lineage { BranchName, Founder, Program }
import ../policy { Case, Shape, Summary }
import ../process_table { Process, Slot }

pub type OrdinarySlots = Size where 1 <= it <= 40
pub type ReservedSlots = Size where 1 <= it <= 12

// A line is the pids of a process and all of its ancestors.
pub data Person {
  line: List<Int>,
  program: Program,
  is_in_login_family: Bool,
  is_spared: Bool = false,
}

// Whether it's a login itself, and not just descended from one.
pub fn Person.is_login(self) -> Bool { @is_in_login_family and @line.size == 1 }

// A birth is a change of 1 to each branch in its line, and a death is a change of -1.
pub data Event { at: Duration, line: List<Int>, program: Program, change: Int }

pub data World {
  slots: Size,
  reserved: Size,
  governor: Governor,
  rng: random.Rng,
  has_copies: Bool = true,  // If not, every fork runs a new program.
  people: Map<Slot, Person> = Map(),
  events: List<Event> = [],
  too_deep: Set<Int> = Set(),             // The processes that founded no branch.
  slowed_at: Map<Int, Duration> = Map(),  // By the founder's pid.
  slowed_for: Map<Int, Shape> = Map(),
  condemned: Set<Int> = Set(),
  now: Duration = 0s,
  waiting: Set<Slot> = Set(),  // The processes whose next fork has been delayed.
  closed: List<Summary> = [],
  delayed: Int = 0,
  denied: Int = 0,
  ended: Int = 0,
  blamed_for_table: Int = 0,
  blamed_for_growth: Int = 0,
  spawners_condemned: Int = 0,
  kept_from_last_slot: Int = 0,
  killed: Int = 0,
  refused: Int = 0,
  spared: Int = 0,
  kept: Set<Int> = Set(),  // The founders of those that have been kept since they were last slowed.
  times_kept: Int = 0,
}

pub fn World.new(slots: Size, reserved: Size, max_depth: Size, seed: u64) -> World {
  World { slots, reserved, governor: Governor(slots, reserved, max_depth), rng: random.new(seed) }
}

fn World.ordinary_slots(self) -> Int { @slots - @reserved }

fn World.is_full(self) -> Bool {
  @people.count((slot, _) => slot >= @reserved) == @ordinary_slots()
}

fn World.free_reserved_slots(self) -> Int {
  @reserved - @people.count((slot, _) => slot < @reserved)
}

fn World.is_condemned(self, person: Person) -> Bool { person.line.any(pid => @condemned.has(pid)) }

fn World.add(edit self, slot: Slot, ancestors: [Int], program: Program, is_in_login_family: Bool) {
  expect not @people.has(slot)
  expect is_in_login_family or slot >= @reserved
  Process { pid, home, .. } = @governor.processes.at(slot)
  if @governor.tree.at(home).founder.pid != pid { @too_deep.add(pid) }
  @people[slot] = Person { line: ancestors + [pid], program, is_in_login_family }
  @events.push(Event { at: @now, line: ancestors + [pid], program, change: 1 })
}

fn World.remove(edit self, slot: Slot) {
  person = @people.swap_remove(slot) else panic("the slot is in use")
  _ = @waiting.swap_remove(slot)
  @events.push(Event { at: @now, line: person.line, program: person.program, change: -1 })
}

pub fn World.exit(edit self, slot: Slot) {
  @governor.exit(slot, @now)
  @remove(slot)
}

pub fn World.launch(edit self, is_login: Bool) {
  program = u32(@rng.below(6))
  if @governor.launch(program, is_login, @now) is some(slot) {
    @add(slot, [], program, is_login)
  } else if is_login {
    expect @people.count((_, person) => person.is_in_login_family) >= @reserved
    expect @people.any((slot, person) => slot < @reserved and person.line.size == 1)
  } else {
    expect @people.size >= @ordinary_slots()
  }
}

pub fn World.fork(edit self, slot: Slot) {
  parent = copy @people[slot]
  program = if not @has_copies {
    u32(6 + @events.size)
  } else if @rng.below(2) == 0 {
    parent.program
  } else {
    u32(@rng.below(6))
  }

  answer = @governor.fork(slot, program, @now)
  @check_blame_for_growth(parent)
  @check_blame_for_table(parent)
  @read_notices()
  expect (answer is :denied) == @is_condemned(parent)
  if answer is :born(_) | :no_room { @check_room(parent, was_found: answer is :born(_)) }
  match answer {
    :born(child) => {
      @add(child, parent.line, program, parent.is_in_login_family)
      @people[child].is_spared = parent.is_spared
    }
    :wait(until) => expect until > @now and parent.line.any(pid => @may_delay(pid, parent))
    :no_room => expect @people.size >= @ordinary_slots()
    :denied => @denied += 1
  }

  if answer is :born(_) | :denied { _ = @waiting.swap_remove(slot) }
  if answer is :wait(_) and not @waiting.has(slot) {
    @waiting.add(slot)
    @delayed += 1
  }

  @check_tallies()
}

// A branch that's slowed for starting children only delays its founder's forks, and those of new
// children if it leaves orphans, unless there's a runaway in it or there was one.
fn World.may_delay(self, founder: Int, asker: Person) -> Bool {
  shape = @slowed_for.get(founder) else return false
  if shape is not :spawning or @runaways_in(founder) > 0 { return true }
  child = asker.line.first_where(pid => pid > founder and not @too_deep.has(pid)) else return true
  @case_of(founder).leaves_orphans and @events.any(event => {
    event.change > 0 and event.line.last() == child and @now - event.at < 10s
  })
}

fn World.case_of(self, founder: Int) -> Case {
  open_cases_of(@governor)
      .first_where(case => @governor.tree.at(case.branch).founder.pid == founder)
    else panic("it's slowed")
}

// How many branches inside this one are slowed for copying themselves, or were condemned.
fn World.runaways_in(self, founder: Int) -> Int {
  copiers = @slowed_for.keys().filter(pid => @slowed_for[pid] is :copying)
  Set.of(copiers).union(@condemned).count(pid => {
    pid > founder and @events.any(event => event.line.has(founder) and event.line.has(pid))
  })
}

// At a full table, only a login's family can fork, if it isn't slowed and leaves a reserved slot.
fn World.check_room(edit self, asker: Person, was_found: Bool) {
  may_use_reserve = asker.is_in_login_family and not asker.line.any(pid => @slowed_at.has(pid))
  expect was_found == (not @is_full() or (may_use_reserve and @free_reserved_slots() >= 2))
  @kept_from_last_slot += Int(not was_found and may_use_reserve and @free_reserved_slots() == 1)
}

// Whatever was done to a process is counted in exactly one case, which reports it when it closes.
fn World.check_tallies(self) {
  cases = @closed + open_cases_of(@governor).map(case => case.summary())
  expect cases.sum(case => case.delayed) == @delayed
  for case in open_cases_of(@governor) {
    record = @governor.tree.at(case.branch)
    expect record.waiting == @waiting.count(slot => @people[slot].line.has(record.founder.pid))
  }

  expect cases.sum(case => case.denied) == @denied and cases.sum(case => case.ended) == @ended
}

// The founders of the branches that hold half of the ordinary slots, and have no other that does
// inside them.
fn World.smallest_holders_of_half(self) -> List<Int> {
  var held = Map<Int, Int>()
  for slot, person in @people {
    for pid in person.line {
      if slot >= @reserved and not @too_deep.has(pid) { held.increment(pid) }
    }
  }

  holders = held.keys().filter(pid => held[pid] * 2 >= @ordinary_slots())

  // A descendant has a higher pid.
  holders.filter(outer => not holders.any(inner => {
    inner > outer and @people.any((_, person) => person.line.has(outer) and person.line.has(inner))
  }))
}

// A branch's births less its deaths, each of which counts half as much for every hour of its age.
fn World.long_growth(self, founder: Int) -> F64 {
  @events
    .filter(event => event.line.has(founder))
    .sum(event => F64(event.change) * F64(0.5).pow((@now - event.at).float_seconds() / 3600.0))
}

// Whether a branch in the line grew by 8 and by a quarter of the table in the last hours, and it or
// one around it took half. `error` is added to each growth, since the governor's counts are
// rounded.
fn World.has_taken_half(self, line: [Int], founder: Int, error: F64) -> Bool {
  half = F64(@ordinary_slots() / 2)
  quarter = F64(@ordinary_slots() / 4)
  @long_growth(founder) + error >= max(quarter, 8.0)
    and line.any(pid => pid <= founder and @long_growth(pid) + error >= max(half, 8.0))
}

// Checks who was slowed for a full table at the fork that was just asked for, or that nobody had
// to be.
fn World.check_blame_for_table(edit self, asker: Person) {
  if @governor.notices() is [notice] {
    if notice.case.shape is not :spreading { return }
    blamed = notice.founder.pid
    expect @is_full() and asker.line.has(blamed)
    expect @smallest_holders_of_half().has(blamed)
    expect @has_taken_half(asker.line, blamed, error: 1.0)
    @blamed_for_table += 1
  } else if @slowed_at.is_empty() and @is_full() {
    for holder in @smallest_holders_of_half() {
      expect not (asker.line.has(holder) and @has_taken_half(asker.line, holder, error: -1.0))
    }
  }
}

// How many of a branch's events are of some kind, if each counts half as much for every ten seconds
// of its age. The governor's clock has tenths of a second.
fn World.recent(self, founder: Int, is_counted: fn(Event) -> Bool) -> F64 {
  @events
    .filter(event => event.line.has(founder) and is_counted(event))
    .sum(event => F64(0.5).pow(F64(@now / 100ms - event.at / 100ms) / 100.0))
}

// The counts are rounded, and each fading loses a little.
fn is_close(count: Int, exact: F64) -> Bool { (F64(count) - exact).abs() < 1.0 }

fn World.check_evidence(self, notice: Notice) {
  Founder { pid, program } = notice.founder
  births = @recent(pid, event => event.change > 0)
  deaths = @recent(pid, event => event.change < 0)
  copies = @recent(
    pid,
    event => event.change > 0 and event.program == program and event.line.last() != pid,
  )
  expect is_close(notice.counts.births, births) and is_close(notice.counts.deaths, deaths)
  expect is_close(notice.counts.copies, copies) and is_close(notice.counts.growth, births - deaths)
  expect notice.room == @ordinary_slots() - @people.count((slot, _) => slot >= @reserved)
}

// Checks that a branch that was just slowed for its growth is the asker's, and that its evidence
// meets the rule. `check_evidence` checks that the evidence is true.
fn World.check_blame_for_growth(edit self, asker: Person) {
  [Notice { case, founder, counts, room, .. }] = @governor.notices() else return
  if case.shape is :spreading { return }
  expect asker.line.has(founder.pid) and counts.growth >= 8
  if case.shape is :copying {
    expect counts.copies >= 2 and counts.growth >= room / 16
  } else {
    expect asker.line.last_where(pid => not @too_deep.has(pid)) == founder.pid
    expect counts.growth >= room / 4
  }

  @blamed_for_growth += 1
}

fn World.reap(edit self) {
  if @governor.reap(@now) is some(slot) {
    expect @is_condemned(@people[slot]) and not @people[slot].is_spared
    @remove(slot)
    @ended += 1
  } else {
    expect not @people.any((_, person) => @is_condemned(person))
  }

  @read_notices()
}

fn World.read_notices(edit self) {
  for notice in @governor.notices() {
    pid = notice.founder.pid
    expect notice.live == @people.count((_, person) => person.line.has(pid))
    @check_evidence(notice)
    match notice.change {
      :slowed => {
        @slowed_at[pid] = @now
        @slowed_for[pid] = notice.case.shape
        _ = @kept.swap_remove(pid)
      }
      :kept => {
        expect @spared_in(pid) > 0 and @now - @slowed_at[pid] >= 9s and not @kept.has(pid)
        @kept.add(pid)
        @times_kept += 1
      }
      :released | :emptied => {
        // A copier's growth says nothing while its forks are being held back.
        if notice.case.shape is :copying {
          expect not @waiting.any(slot => @people[slot].line.has(pid))
        }

        _ = @slowed_at.swap_remove(pid)
        _ = @slowed_for.swap_remove(pid)
        @closed.push(notice.case)
      }
      :condemned => {
        expect @now - @slowed_at[pid] >= 9s and @spared_in(pid) == 0
        if notice.case.shape is not :copying and @runaways_in(pid) < 3 {
          held = @people.count((slot, person) => slot >= @reserved and person.line.has(pid))
          expect @is_full() and held * 16 >= @ordinary_slots()
        }

        @spawners_condemned += Int(notice.case.shape is :spawning)
        @condemned.add(pid)
      }
    }
  }
}

pub fn World.step(edit self) {
  @now += 50ms
  if @now.ms() % 1000 == 0 {
    @governor.review(@now)
    @read_notices()
  }

  roll = @rng.below(100)
  slot = @rng.choice(@people.keys()) else return @launch(is_login: false)
  if roll < 3 {
    @launch(is_login: roll == 0)
  } else if roll < 10 {
    @exit(slot)
  } else if roll < 30 {
    @reap()
  } else {
    @fork(slot)
  }

  expect @governor.processes.slots.count(held => held is not none) == @people.size
}

// Lets some half seconds go by, with a review at each whole one.
pub fn World.pass_time(edit self, span: Duration) {
  for _ in 0..span / 500ms {
    @now += 500ms
    if @now.ms() % 1000 != 0 { continue }
    @governor.review(@now)
    @read_notices()
    while @governor.is_reaping() { @reap() }
  }
}

// One process does most of the forking for a while, and the others ask now and then. There's a
// `gap` between one act and the next. From the act `copies_from` on, a fork may be a copy.
pub fn run_leaks(take start: World, gap: Duration, copies_from: Int? = none) -> World {
  var world = start, leaker: Slot = 0
  for act in 0..200 {
    if act == copies_from { world.has_copies = true }
    world.pass_time(gap)
    if world.people.is_empty() { world.launch(is_login: world.rng.chance(0.5)) }
    anyone = world.rng.choice(world.people.keys()) else panic("somebody is alive")
    if not world.people.has(leaker) { leaker = anyone }
    match world.rng.below(100) {
      0 => world.now += 1h
      1..=2 => world.launch(is_login: world.rng.chance(0.5))
      3..=9 => leaker = anyone
      10..=17 => world.exit(anyone)
      18..=39 => world.fork(anyone)
      else => world.fork(leaker)
    }
  }

  world
}

// The founders of the branches that have this name and a member. One who has exited only counts if
// a `branch:` line would show it.
fn World.named_founders(self, name: BranchName) -> Set<Int> {
  var nameable = Set<Int>()
  for slot, person in @people {
    nameable.add(person.line[person.line.size - 1])
    var branch = @governor.processes.at(slot).home
    while branch != lineage.kernel {
      nameable.add(@governor.tree.at(branch).founder.pid)
      branch = @governor.tree.at(branch).parent
    }
  }

  Set.of(@events.filter_map(event => {
    pid = event.line[event.line.size - 1]
    is_match = event.program == name.program and (name.pid is none or name.pid == pid)
    if is_match and nameable.has(pid) and not @too_deep.has(pid) { pid } else { none }
  }))
}

fn World.kill(edit self, asker: Slot, name: BranchName) {
  var founders = @named_founders(name)
  _ = founders.swap_remove(@people[asker].line[0])
  ended = @governor.kill(asker, name, @now)
  expect (ended is not none) == @people[asker].is_login()
  if ended is none {
    @refused += 1
  } else {
    victims = @people.keys().filter(slot => @people[slot].line.any(pid => founders.has(pid)))
    expect ended == victims.size
    expect @governor.last_victims().count(victim => victim is not none) == victims.size
    for slot in victims {
      expect @governor.last_victims()[slot]
        == @people[slot].line.first_where(pid => founders.has(pid))
      @remove(slot)
    }

    @killed += victims.size
  }

  for slot, held in @governor.processes.slots {
    expect (held is not none) == @people.has(u32(slot))
  }

  @check_tallies()
}

fn World.spare(edit self, asker: Slot, name: BranchName) {
  founders = @named_founders(name)
  spared = @governor.spare(asker, name)
  expect (spared is not none) == @people[asker].is_login()
  if spared is none {
    @refused += 1
    return
  }

  chosen = @people.keys().filter(slot => {
    @people[slot].line.any(pid => founders.has(pid)) and not @is_condemned(@people[slot])
  })

  expect spared == chosen.size
  for slot in chosen { @people[slot].is_spared = true }
  @spared += chosen.size
}

fn World.spared_in(self, founder: Int) -> Int {
  @people.count((_, person) => person.is_spared and person.line.has(founder))
}

fn World.check_spared(self) {
  for slot, person in @people {
    expect @governor.processes.at(slot).is_spared == person.is_spared
    var branch = @governor.processes.at(slot).home
    while branch != lineage.kernel {
      record = @governor.tree.at(branch)
      expect record.spared == @spared_in(record.founder.pid)
      branch = record.parent
    }
  }
}

// The owner, or sometimes another process, names an ancestor of somebody's, or just its program.
pub fn World.give_command(edit self) {
  owners = @people.keys().filter(slot => @people[slot].is_login())
  owner = @rng.choice(owners) else return @launch(is_login: true)
  anyone = @rng.choice(@people.keys()) else panic("the owner is alive")
  asker = if @rng.chance(0.25) { anyone } else { owner }

  pid = @rng.choice(@people[anyone].line) else panic("a line isn't empty")
  birth = @events.first_where(event => event.line.last() == pid) else panic("it was born")
  name = BranchName { program: birth.program, pid: if @rng.chance(0.7) { pid } else { none } }
  if @rng.chance(0.5) { @kill(asker, name) } else { @spare(asker, name) }
  @check_spared()
}
