// Drives the governor at random, beside a model that remembers everyone's whole ancestry.
import random

// A line is the pids of a process and all of its ancestors.
data Person { line: List<Int>, program: Program, is_in_login_family: Bool, is_spared: Bool = false }

// Whether it's a login itself, and not just descended from one.
fn Person.is_login(self) -> Bool { @is_in_login_family and @line.size == 1 }

// A birth is a change of 1 to each branch in its line, and a death is a change of -1.
data Event { at: Duration, line: List<Int>, program: Program, change: Int }

type World {
  slots: Size,
  reserved: Size,
  governor: Governor,
  rng: random.Rng,
  has_copies: Bool = true,  // If not, every fork runs a new program.
  people: Map<Slot, Person> = Map(),
  events: List<Event> = [],
  too_deep: Set<Int> = Set(),             // The processes that founded no branch.
  slowed_at: Map<Int, Duration> = Map(),  // By the founder's pid.
  slowed_for: Map<Int, Shape> = Map(),
  condemned: Set<Int> = Set(),
  now: Duration = 0s,
  waiting: Set<Slot> = Set(),  // The processes whose next fork has been delayed.
  closed: List<Summary> = [],
  delayed: Int = 0,
  denied: Int = 0,
  ended: Int = 0,
  blamed_for_table: Int = 0,
  blamed_for_growth: Int = 0,
  spawners_condemned: Int = 0,
  kept_from_last_slot: Int = 0,
  killed: Int = 0,
  refused: Int = 0,
  spared: Int = 0,
  kept: Set<Int> = Set(),  // The founders of those that have been kept since they were last slowed.
  times_kept: Int = 0,
}

fn World.new(slots: Size, reserved: Size, max_depth: Size, seed: u64) -> World {
  World { slots, reserved, governor: Governor(slots, reserved, max_depth), rng: random.new(seed) }
}

fn World.ordinary_slots(self) -> Int { @slots - @reserved }

fn World.is_full(self) -> Bool {
  @people.count((slot, _) => slot >= @reserved) == @ordinary_slots()
}

fn World.free_reserved_slots(self) -> Int {
  @reserved - @people.count((slot, _) => slot < @reserved)
}

fn World.is_condemned(self, person: Person) -> Bool { person.line.any(pid => @condemned.has(pid)) }

fn World.add(edit self, slot: Slot, ancestors: [Int], program: Program, is_in_login_family: Bool) {
  expect not @people.has(slot)
  expect is_in_login_family or slot >= @reserved
  Process { pid, home, .. } = @governor.processes.at(slot)
  if @governor.tree.at(home).founder.pid != pid { @too_deep.add(pid) }
  @people[slot] = Person { line: ancestors + [pid], program, is_in_login_family }
  @events.push(Event { at: @now, line: ancestors + [pid], program, change: 1 })
}

fn World.remove(edit self, slot: Slot) {
  person = @people.swap_remove(slot) else panic("the slot is in use")
  _ = @waiting.swap_remove(slot)
  @events.push(Event { at: @now, line: person.line, program: person.program, change: -1 })
}

fn World.exit(edit self, slot: Slot) {
  @governor.exit(slot, @now)
  @remove(slot)
}

fn World.launch(edit self, is_login: Bool) {
  program = u32(@rng.below(6))
  if @governor.launch(program, is_login, @now) is some(slot) {
    @add(slot, [], program, is_login)
  } else if is_login {
    expect @people.count((_, person) => person.is_in_login_family) >= @reserved
    expect @people.any((slot, person) => slot < @reserved and person.line.size == 1)
  } else {
    expect @people.size >= @ordinary_slots()
  }
}

fn World.fork(edit self, slot: Slot) {
  parent = copy @people[slot]
  program = if not @has_copies {
    u32(6 + @events.size)
  } else if @rng.below(2) == 0 {
    parent.program
  } else {
    u32(@rng.below(6))
  }

  answer = @governor.fork(slot, program, @now)
  @check_blame_for_growth(parent)
  @check_blame_for_table(parent)
  @read_notices()
  expect (answer is :denied) == @is_condemned(parent)
  if answer is :born(_) | :no_room { @check_room(parent, was_found: answer is :born(_)) }
  match answer {
    :born(child) => {
      @add(child, parent.line, program, parent.is_in_login_family)
      @people[child].is_spared = parent.is_spared
    }
    :wait(until) => expect until > @now and parent.line.any(pid => @may_delay(pid, parent))
    :no_room => expect @people.size >= @ordinary_slots()
    :denied => @denied += 1
  }

  if answer is :born(_) | :denied { _ = @waiting.swap_remove(slot) }
  if answer is :wait(_) and not @waiting.has(slot) {
    @waiting.add(slot)
    @delayed += 1
  }

  @check_tallies()
}

// A branch that's slowed for starting children only delays its founder's forks, and those of new
// children if it leaves orphans, unless there's a runaway in it or there was one.
fn World.may_delay(self, founder: Int, asker: Person) -> Bool {
  shape = @slowed_for.get(founder) else return false
  if shape is not :spawning or @runaways_in(founder) > 0 { return true }
  child = asker.line.first_where(pid => pid > founder and not @too_deep.has(pid)) else return true
  @case_of(founder).leaves_orphans and @events.any(event => {
    event.change > 0 and event.line.last() == child and @now - event.at < 10s
  })
}

fn World.case_of(self, founder: Int) -> Case {
  @governor.cases[..@governor.open_cases].first_where(
    case => @governor.tree.at(case.branch).founder.pid == founder
  ) else panic("it's slowed")
}

// How many branches inside this one are slowed for copying themselves, or were condemned.
fn World.runaways_in(self, founder: Int) -> Int {
  copiers = @slowed_for.keys().filter(pid => @slowed_for[pid] is :copying)
  Set.of(copiers).union(@condemned).count(pid => {
    pid > founder and @events.any(event => event.line.has(founder) and event.line.has(pid))
  })
}

// At a full table, only a login's family can fork, if it isn't slowed and leaves a reserved slot.
fn World.check_room(edit self, asker: Person, was_found: Bool) {
  may_use_reserve = asker.is_in_login_family and not asker.line.any(pid => @slowed_at.has(pid))
  expect was_found == (not @is_full() or (may_use_reserve and @free_reserved_slots() >= 2))
  @kept_from_last_slot += Int(not was_found and may_use_reserve and @free_reserved_slots() == 1)
}

// Whatever was done to a process is counted in exactly one case, which reports it when it closes.
fn World.check_tallies(self) {
  cases = @closed + @governor.cases[..@governor.open_cases].map(case => case.summary())
  expect cases.sum(case => case.delayed) == @delayed
  for case in @governor.cases[..@governor.open_cases] {
    record = @governor.tree.at(case.branch)
    expect record.waiting == @waiting.count(slot => @people[slot].line.has(record.founder.pid))
  }

  expect cases.sum(case => case.denied) == @denied and cases.sum(case => case.ended) == @ended
}

// The founders of the branches that hold half of the ordinary slots, and have no other that does
// inside them.
fn World.smallest_holders_of_half(self) -> List<Int> {
  var held = Map<Int, Int>()
  for slot, person in @people {
    for pid in person.line {
      if slot >= @reserved and not @too_deep.has(pid) { held.increment(pid) }
    }
  }

  holders = held.keys().filter(pid => held[pid] * 2 >= @ordinary_slots())

  // A descendant has a higher pid.
  holders.filter(outer => not holders.any(inner => {
    inner > outer and @people.any((_, person) => person.line.has(outer) and person.line.has(inner))
  }))
}

// A branch's births less its deaths, each of which counts half as much for every hour of its age.
fn World.long_growth(self, founder: Int) -> F64 {
  @events
    .filter(event => event.line.has(founder))
    .sum(event => F64(event.change) * F64(0.5).pow((@now - event.at).float_seconds() / 3600.0))
}

// Whether a branch in the line grew by 8 and by a quarter of the table in the last hours, and it or
// one around it took half. `error` is added to each growth, since the governor's counts are
// rounded.
fn World.has_taken_half(self, line: [Int], founder: Int, error: F64) -> Bool {
  half = F64(@ordinary_slots() / 2)
  quarter = F64(@ordinary_slots() / 4)
  @long_growth(founder) + error >= max(quarter, 8.0)
    and line.any(pid => pid <= founder and @long_growth(pid) + error >= max(half, 8.0))
}

// Checks who was slowed for a full table at the fork that was just asked for, or that nobody had
// to be.
fn World.check_blame_for_table(edit self, asker: Person) {
  if @governor.notices() is [notice] {
    if notice.case.shape is not :spreading { return }
    blamed = notice.founder.pid
    expect @is_full() and asker.line.has(blamed)
    expect @smallest_holders_of_half().has(blamed)
    expect @has_taken_half(asker.line, blamed, error: 1.0)
    @blamed_for_table += 1
  } else if @slowed_at.is_empty() and @is_full() {
    for holder in @smallest_holders_of_half() {
      expect not (asker.line.has(holder) and @has_taken_half(asker.line, holder, error: -1.0))
    }
  }
}

// How many of a branch's events are of some kind, if each counts half as much for every ten seconds
// of its age. The governor's clock has tenths of a second.
fn World.recent(self, founder: Int, is_counted: fn(Event) -> Bool) -> F64 {
  @events
    .filter(event => event.line.has(founder) and is_counted(event))
    .sum(event => F64(0.5).pow(F64(@now / 100ms - event.at / 100ms) / 100.0))
}

// The counts are rounded, and each fading loses a little.
fn is_close(count: Int, exact: F64) -> Bool { (F64(count) - exact).abs() < 1.0 }

fn World.check_evidence(self, notice: Notice) {
  Founder { pid, program } = notice.founder
  births = @recent(pid, event => event.change > 0)
  deaths = @recent(pid, event => event.change < 0)
  copies = @recent(
    pid,
    event => event.change > 0 and event.program == program and event.line.last() != pid,
  )
  expect is_close(notice.counts.births, births) and is_close(notice.counts.deaths, deaths)
  expect is_close(notice.counts.copies, copies) and is_close(notice.counts.growth, births - deaths)
  expect notice.room == @ordinary_slots() - @people.count((slot, _) => slot >= @reserved)
}

// Checks that a branch that was just slowed for its growth is the asker's, and that its evidence
// meets the rule. `check_evidence` checks that the evidence is true.
fn World.check_blame_for_growth(edit self, asker: Person) {
  [Notice { case, founder, counts, room, .. }] = @governor.notices() else return
  if case.shape is :spreading { return }
  expect asker.line.has(founder.pid) and counts.growth >= 8
  if case.shape is :copying {
    expect counts.copies >= 2 and counts.growth >= room / 16
  } else {
    expect asker.line.last_where(pid => not @too_deep.has(pid)) == founder.pid
    expect counts.growth >= room / 4
  }

  @blamed_for_growth += 1
}

fn World.reap(edit self) {
  if @governor.reap(@now) is some(slot) {
    expect @is_condemned(@people[slot]) and not @people[slot].is_spared
    @remove(slot)
    @ended += 1
  } else {
    expect not @people.any((_, person) => @is_condemned(person))
  }

  @read_notices()
}

fn World.read_notices(edit self) {
  for notice in @governor.notices() {
    pid = notice.founder.pid
    expect notice.live == @people.count((_, person) => person.line.has(pid))
    @check_evidence(notice)
    match notice.change {
      :slowed => {
        @slowed_at[pid] = @now
        @slowed_for[pid] = notice.case.shape
        _ = @kept.swap_remove(pid)
      }
      :kept => {
        expect @spared_in(pid) > 0 and @now - @slowed_at[pid] >= 9s and not @kept.has(pid)
        @kept.add(pid)
        @times_kept += 1
      }
      :released | :emptied => {
        // A copier's growth says nothing while its forks are being held back.
        if notice.case.shape is :copying {
          expect not @waiting.any(slot => @people[slot].line.has(pid))
        }

        _ = @slowed_at.swap_remove(pid)
        _ = @slowed_for.swap_remove(pid)
        @closed.push(notice.case)
      }
      :condemned => {
        expect @now - @slowed_at[pid] >= 9s and @spared_in(pid) == 0
        if notice.case.shape is not :copying and @runaways_in(pid) < 3 {
          held = @people.count((slot, person) => slot >= @reserved and person.line.has(pid))
          expect @is_full() and held * 16 >= @ordinary_slots()
        }

        @spawners_condemned += Int(notice.case.shape is :spawning)
        @condemned.add(pid)
      }
    }
  }
}

fn World.step(edit self) {
  @now += 50ms
  if @now.ms() % 1000 == 0 {
    @governor.review(@now)
    @read_notices()
  }

  roll = @rng.below(100)
  slot = @rng.choice(@people.keys()) else return @launch(is_login: false)
  if roll < 3 {
    @launch(is_login: roll == 0)
  } else if roll < 10 {
    @exit(slot)
  } else if roll < 30 {
    @reap()
  } else {
    @fork(slot)
  }

  expect @governor.processes.slots.count(held => held is not none) == @people.size
}

fn run_world(seed: u64, max_depth: Size) -> World {
  var world = World(slots: 40, reserved: 3, max_depth, seed)
  for _ in 0..1500 { world.step() }
  world
}

test "the reserve is kept, and exactly the condemned are denied and ended" (
  seed: u64,
  is_shallow: Bool,
) {
  _ = run_world(seed, if is_shallow { 2 } else { 64 })
}

test "those random runs do get as far as condemning" {
  worlds = [u64(1), 2, 3, 4, 5].map(seed => run_world(seed, 64))
  expect worlds.sum(world => world.denied) > 100 and worlds.sum(world => world.ended) > 50
  expect worlds.sum(world => world.blamed_for_growth) >= 5
}

// Lets some half seconds go by, with a review at each whole one.
fn World.pass_time(edit self, span: Duration) {
  for _ in 0..span / 500ms {
    @now += 500ms
    if @now.ms() % 1000 != 0 { continue }
    @governor.review(@now)
    @read_notices()
    while @governor.is_reaping() { @reap() }
  }
}

// One process does most of the forking for a while, and the others ask now and then. There's a
// `gap` between one act and the next. From the act `copies_from` on, a fork may be a copy.
fn run_leaks(take start: World, gap: Duration, copies_from: Int? = none) -> World {
  var world = start, leaker: Slot = 0
  for act in 0..200 {
    if act == copies_from { world.has_copies = true }
    world.pass_time(gap)
    if world.people.is_empty() { world.launch(is_login: world.rng.chance(0.5)) }
    anyone = world.rng.choice(world.people.keys()) else panic("somebody is alive")
    if not world.people.has(leaker) { leaker = anyone }
    match world.rng.below(100) {
      0 => world.now += 1h
      1..=2 => world.launch(is_login: world.rng.chance(0.5))
      3..=9 => leaker = anyone
      10..=17 => world.exit(anyone)
      18..=39 => world.fork(anyone)
      else => world.fork(leaker)
    }
  }

  world
}

// Here families grow too slowly to be noticed before the table is full.
fn run_slow_world(slots: Size, reserved: Size, max_depth: Size, seed: u64) -> World {
  run_leaks(World(slots, reserved, max_depth, seed), gap: 3s)
}

// Here a process starts children fast enough to be slowed for it, and nothing copies itself.
fn run_spawning_world(slots: Size, reserved: Size, seed: u64) -> World {
  run_leaks(World { ..World(slots, reserved, max_depth: 64, seed), has_copies: false }, gap: 500ms)
}

// The founders of the branches that have this name and a member. One who has exited only counts if
// a `branch:` line would show it.
fn World.named_founders(self, name: BranchName) -> Set<Int> {
  var nameable = Set<Int>()
  for slot, person in @people {
    nameable.add(person.line[person.line.size - 1])
    var branch = @governor.home_of(slot)
    while branch != lineage.kernel {
      nameable.add(@governor.tree.at(branch).founder.pid)
      branch = @governor.tree.at(branch).parent
    }
  }

  Set.of(@events.filter_map(event => {
    pid = event.line[event.line.size - 1]
    is_match = event.program == name.program and (name.pid is none or name.pid == pid)
    if is_match and nameable.has(pid) and not @too_deep.has(pid) { pid } else { none }
  }))
}

fn World.kill(edit self, asker: Slot, name: BranchName) {
  var founders = @named_founders(name)
  _ = founders.swap_remove(@people[asker].line[0])
  ended = @governor.kill(asker, name, @now)
  expect (ended is not none) == @people[asker].is_login()
  if ended is none {
    @refused += 1
  } else {
    victims = @people.keys().filter(slot => @people[slot].line.any(pid => founders.has(pid)))
    expect ended == victims.size
    expect @governor.last_victims().count(victim => victim is not none) == victims.size
    for slot in victims {
      expect @governor.last_victims()[slot]
        == @people[slot].line.first_where(pid => founders.has(pid))
      @remove(slot)
    }

    @killed += victims.size
  }

  for slot, held in @governor.processes.slots {
    expect (held is not none) == @people.has(u32(slot))
  }

  @check_tallies()
}

fn World.spare(edit self, asker: Slot, name: BranchName) {
  founders = @named_founders(name)
  spared = @governor.spare(asker, name)
  expect (spared is not none) == @people[asker].is_login()
  if spared is none {
    @refused += 1
    return
  }

  chosen = @people.keys().filter(slot => {
    @people[slot].line.any(pid => founders.has(pid)) and not @is_condemned(@people[slot])
  })

  expect spared == chosen.size
  for slot in chosen { @people[slot].is_spared = true }
  @spared += chosen.size
}

fn World.spared_in(self, founder: Int) -> Int {
  @people.count((_, person) => person.is_spared and person.line.has(founder))
}

fn World.check_spared(self) {
  for slot, person in @people {
    expect @governor.processes.at(slot).is_spared == person.is_spared
    var branch = @governor.home_of(slot)
    while branch != lineage.kernel {
      record = @governor.tree.at(branch)
      expect record.spared == @spared_in(record.founder.pid)
      branch = record.parent
    }
  }
}

// The owner, or sometimes another process, names an ancestor of somebody's, or just its program.
fn World.give_command(edit self) {
  owners = @people.keys().filter(slot => @people[slot].is_login())
  owner = @rng.choice(owners) else return @launch(is_login: true)
  anyone = @rng.choice(@people.keys()) else panic("the owner is alive")
  asker = if @rng.chance(0.25) { anyone } else { owner }

  pid = @rng.choice(@people[anyone].line) else panic("a line isn't empty")
  birth = @events.first_where(event => event.line.last() == pid) else panic("it was born")
  name = BranchName { program: birth.program, pid: if @rng.chance(0.7) { pid } else { none } }
  if @rng.chance(0.5) { @kill(asker, name) } else { @spare(asker, name) }
  @check_spared()
}

fn run_owned_world(seed: u64, max_depth: Size) -> World {
  var world = World(slots: 40, reserved: 3, max_depth, seed)
  for _ in 0..1500 {
    if world.rng.below(60) == 0 { world.give_command() }
    world.step()
  }

  world
}

test "a login's commands reach exactly the branches that it names, and nobody else's do anything" (
  seed: u64,
  is_shallow: Bool,
) {
  _ = run_owned_world(seed, if is_shallow { 2 } else { 64 })
}

test "those runs with commands do get as far as killing, sparing, refusing, keeping and condemning" {
  worlds = [u64(1), 2, 3, 4, 5].map(seed => run_owned_world(seed, 64))
  expect worlds.sum(world => world.killed) > 50 and worlds.sum(world => world.refused) >= 5
  expect worlds.sum(world => world.spared) > 50 and worlds.sum(world => world.ended) > 50
  expect worlds.sum(world => world.times_kept) >= 3
}

type OrdinarySlots = Size where 1 <= it <= 40
type ReservedSlots = Size where 1 <= it <= 12

test "a full table is blamed on the smallest branch that holds half, when one of its own asks" (
  seed: u64,
  ordinary: OrdinarySlots,
  reserved: ReservedSlots,
  is_shallow: Bool,
) {
  _ = run_slow_world(ordinary + reserved, reserved, if is_shallow { 2 } else { 64 }, seed)
}

test "those slow runs do get as far as blaming, on tables of odd and even sizes" {
  slots = each(20, 25, 32, 45)
  worlds = [u64(1), 2, 3, 4, 5].map(seed => run_slow_world(slots, reserved: 6, 64, seed))
  expect worlds.sum(world => world.blamed_for_table) >= 5
}

// The table is full of other work, and logins come, start families and go.
fn run_login_world(ordinary: Size, reserved: Size, seed: u64) -> World {
  var world = World(ordinary + reserved, reserved, max_depth: 64, seed)
  for _ in 0..ordinary { world.launch(is_login: false) }
  for _ in 0..200 {
    world.pass_time(500ms)
    owned = world.people.keys().filter(slot => world.people[slot].is_in_login_family)
    match (world.rng.below(5), world.rng.choice(owned)) {
      (0, _) | (_, none) => world.launch(is_login: true)
      (1, some(slot)) => world.exit(slot)
      (_, some(slot)) => world.fork(slot)
    }
  }

  world
}

test "a login's family may take every reserved slot but the last, which is for the next login" (
  seed: u64,
  ordinary: OrdinarySlots,
  reserved: ReservedSlots,
) {
  _ = run_login_world(ordinary, reserved, seed)
}

test "those runs of logins do get as far as the last slot" {
  expect run_login_world(ordinary: 10, reserved: each(2, 3, 8), seed: 1).kept_from_last_slot >= 5
}

test "while an ordinary slot is free, only a copier or a starter of runaways is condemned" (
  seed: u64,
  ordinary: OrdinarySlots,
  reserved: ReservedSlots,
) {
  _ = run_spawning_world(ordinary + reserved, reserved, seed)
}

test "those spawning runs do get as far as condemning" {
  worlds = List.filled_by(48, i => run_spawning_world(40, reserved: 6, seed: u64(i + 1)))
  expect worlds.sum(world => world.spawners_condemned) >= 3
}

test "all that's done to a branch is reported, even if it starts to copy itself while it's slowed" (
  seed: u64,
) {
  world = World { ..World(slots: 60, reserved: 3, max_depth: 64, seed), has_copies: false }
  _ = run_leaks(world, gap: 500ms, copies_from: each(30, 60, 90))
}

test "a busy login is condemned for room only by the ordinary slots that it holds" {
  ordinary = each(16, 33, 48)
  free = each(0..5)
  reserved = each(8, 12)
  var world = World { ..World(ordinary + reserved, reserved, 64, seed: 1), has_copies: false }
  for _ in 0..ordinary - free { world.launch(is_login: false) }
  world.launch(is_login: true)
  login = world.people.keys().last() else panic("it got in")
  for _ in 0..8 { world.fork(login) }
  for _ in 0..30 {
    if world.people.has(login) { world.fork(login) }
    world.pass_time(500ms)
  }

  expect world.people.has(login) == (free * 16 < ordinary)
}

// A shell has an old child, a large one and some small new ones. The old one's family is new too.
fn shell_growth(large: Int, small: Int) -> Int {
  var governor = Governor(1000, 1)
  shell = governor.launch(0, false, 0s) else panic("there's room")
  :born(server) = governor.fork(shell, 1, 0s) else panic("there's room")
  for _ in 0..3 { _ = governor.fork(server, 2, 10m) }
  :born(make) = governor.fork(shell, 3, 10m) else panic("there's room")
  for _ in 1..large { _ = governor.fork(make, 4, 10m) }
  for _ in 0..small { _ = governor.fork(shell, 5, 10m) }
  governor.examine(governor.processes.at(shell).home, :spawning, 10m).growth
}

test shell_growth {
  1, 20  => 21
  8, 20  => 28
  9, 20  => 20
  50, 20 => 20
  50, 0  => 0
}

// The tests below put the governor in a state by hand, at this time.
const noon = 12h

fn Governor.home_of(self, slot: Slot) -> Branch { @processes.at(slot).home }

// Adds a process without asking for the fork, so that nobody is slowed for it.
fn Governor.plant(edit self, parent: Slot?, program: Program = 1, at: Duration = noon) -> Slot {
  home = parent.map(slot => @home_of(slot)) else lineage.kernel
  @create(home, proof_only([]), program, :ordinary, is_spared: false, at) else panic("there's room")
}

fn Governor.plant_family(edit self, size: Int, parent: Slot? = none) -> Slot {
  founder = @plant(parent, program: 0)
  for _ in 1..size { _ = @plant(founder) }
  founder
}

fn Governor.slow(edit self, founder: Slot, shape: Shape, strikes: Int = 0) {
  @outbox_size = 0
  @open_case(@home_of(founder), shape, noon)
  @cases[@open_cases - 1].strikes = strikes
}

fn Governor.changed(self, change: Change) -> List<Branch> {
  @notices().filter(notice => notice.change == change).map(notice => notice.case.branch)
}

test "of the branches that could be condemned for room, only the largest is" {
  sizes = each([20, 10, 10], [10, 20, 10], [10, 10, 20])
  var governor = Governor(41, 1)
  founders = sizes.map(size => governor.plant_family(size))
  for founder in founders { governor.slow(founder, :spawning, strikes: 9) }
  governor.review(noon)
  largest = sizes.find(20) else panic("it's there")
  expect governor.changed(:condemned) == [governor.home_of(founders[largest])]
}

test "nobody is condemned for room while another branch is being ended" {
  var governor = Governor(41, 1)
  build = governor.plant_family(30)
  bomb = governor.plant_family(10)
  governor.slow(build, :spawning, strikes: 9)
  governor.slow(bomb, :copying, strikes: 9)
  governor.review(noon)
  expect governor.changed(:condemned) == [governor.home_of(bomb)]
}

test "a branch that starts too many children only answers for its founder's own forks" {
  is_founder = each(true, false)
  var governor = Governor(21, 1)
  make = governor.plant_family(19)
  job = governor.plant(make)
  governor.slow(make, :spawning, strikes: 9)
  _ = governor.fork(if is_founder { make } else { job }, 2, noon + 2s)
  governor.review(noon + 2s)
  expect governor.is_reaping() == is_founder
}

test "a job's fork only waits in a slowed build if a runaway is in the build, or was ended in it" {
  inner = each(Shape.all)
  is_ended = each(true, false)
  var governor = Governor(200, 1)
  make = governor.plant_family(1)
  job = governor.plant(make)
  governor.slow(make, :spawning)
  governor.slow(governor.plant_family(2, make), inner)
  if is_ended {
    governor.condemn(1, noon)
    while governor.reap(noon) is not none {}
  }

  expect governor.fork(job, 2, noon) is :born(_)
  expect (governor.fork(job, 2, noon) is :wait(_)) == (inner is :copying or is_ended)
}

test "a fork that a slowed build doesn't delay still waits for a slowed branch around the build" {
  var governor = Governor(200, 1)
  shell = governor.plant_family(1)
  make = governor.plant_family(1, shell)
  job = governor.plant(make)
  governor.slow(make, :spawning)
  governor.slow(shell, each(Shape.copying, Shape.spreading))
  expect governor.fork(job, 2, noon) is :born(_) and governor.fork(job, 2, noon) is :wait(_)
  expect governor.cases[..2].map(case => case.delayed) == [0, 1]
}

test "while there's room, it takes three runaways to condemn the branch around them" {
  shape = each(Shape.all)
  slowed = each(0..=3)
  ended = each(0..=3)
  var governor = Governor(200, 1)
  starter = governor.plant_family(1)
  governor.slow(starter, :spawning, strikes: 9)
  for _ in 0..ended {
    governor.slow(governor.plant_family(2, starter), shape)
    governor.condemn(governor.open_cases - 1, noon)
    while governor.reap(noon) is not none {}
  }

  // These have just had a strike, so they aren't released.
  for _ in 0..slowed {
    governor.slow(governor.plant_family(2, starter), shape, strikes: 1)
    governor.cases[governor.open_cases - 1].last_strike = noon
  }

  _ = governor.plant(starter)
  governor.review(noon)
  runaways = ended + if shape is :copying { slowed } else { 0 }
  expect governor.changed(:condemned).has(governor.home_of(starter)) == (runaways >= 3)
}

fn Governor.log_in(edit self) -> Slot { @launch(9, is_login: true, noon) else panic("it got in") }

fn Governor.name_of(self, slot: Slot) -> BranchName {
  Founder { pid, program } = @tree.at(@home_of(slot)).founder
  BranchName { program, pid }
}

test "a killed branch is one of the three only if the governor had condemned it" {
  was_condemned = each(true, false)
  var governor = Governor(200, 1)
  login = governor.log_in()
  starter = governor.plant_family(1)
  governor.slow(starter, :spawning, strikes: 9)
  for _ in 0..3 {
    runaway = governor.plant_family(2, starter)
    governor.slow(runaway, :copying)
    if was_condemned { governor.condemn(governor.open_cases - 1, noon) }
    expect governor.kill(login, governor.name_of(runaway), noon) == 2
  }

  _ = governor.plant(starter)
  governor.review(noon)
  expect governor.changed(:emptied).size == 3 and governor.is_reaping() == was_condemned
}

test "a kill ends every orphan of a founder whose record goes with the first of them" {
  var governor = Governor(20, 1)
  login = governor.log_in()
  shell = governor.plant_family(1)
  deploy = governor.plant_family(4, shell)
  name = governor.name_of(deploy)
  governor.exit(shell, noon)
  governor.exit(deploy, noon)
  expect governor.kill(login, name, noon) == 3
}

test "if one has to go for room, it's the largest that holds no spared process" {
  sizes = each([20, 12, 7], [7, 20, 12], [12, 7, 20])
  var governor = Governor(41, 1)
  login = governor.log_in()
  founders = sizes.map(size => governor.plant_family(size))
  for founder in founders { governor.slow(founder, :spawning, strikes: 9) }
  by_size = [20, 12].map(size => founders[sizes.find(size) else panic("it's there")])
  expect governor.spare(login, governor.name_of(by_size[0])) == 20

  governor.review(noon)
  expect governor.changed(:kept) == [governor.home_of(by_size[0])]
  expect governor.changed(:condemned) == [governor.home_of(by_size[1])]
}

test "a branch is said to be kept once, and is condemned at its first strike with nobody spared" {
  is_killed = each(true, false)
  var governor = Governor(200, 1)
  login = governor.log_in()
  bomb = governor.plant_family(2)
  editor = governor.plant(bomb, program: 2)
  governor.slow(bomb, :copying, strikes: 9)
  expect governor.spare(login, BranchName { program: 2 }) == 1

  for review in 0..3 {
    _ = governor.plant(bomb)
    governor.review(noon)
    expect governor.changed(:kept).size == Int(review == 0) and not governor.is_reaping()
  }

  if is_killed {
    expect governor.kill(login, BranchName { program: 2 }, noon) == 1
  } else {
    governor.exit(editor, noon)
  }

  // It's no larger than its peak, so this is no strike.
  _ = governor.plant(bomb)
  governor.review(noon)
  expect not governor.is_reaping()

  _ = governor.plant(bomb)
  governor.review(noon)
  expect governor.notices() is [notice]
    and notice.change is :condemned
    and notice.case.strikes == 13
}

test "a branch that's slowed again is said to be kept again" {
  var governor = Governor(200, 1)
  login = governor.log_in()
  bomb = governor.plant_family(2)
  _ = governor.spare(login, governor.name_of(bomb))
  for _ in 0..2 {
    governor.slow(bomb, :copying, strikes: 9)
    _ = governor.plant(bomb)
    governor.review(noon)
    expect governor.changed(:kept) == [governor.home_of(bomb)]
    governor.close_case(0, :released, noon)
  }
}

test "the eldest ancestor that copies itself is the one that's slowed" {
  var governor = Governor(100, 1)
  shell = governor.plant(none, program: 0)
  eldest = governor.plant(shell)
  var youngest = eldest
  for _ in 0..20 { youngest = governor.plant(youngest) }
  _ = governor.fork(youngest, 1, noon)
  expect governor.changed(:slowed) == [governor.home_of(eldest)]
}

test "the branch that holds half is blamed only if it grew by a quarter, rounded down, and by 8" {
  (ordinary, needed) = each((20, 8), (35, 8), (36, 9), (56, 14), (59, 14), (60, 15))
  growth = needed + each(-1, 0)
  var governor = Governor(ordinary + 1, 1)
  shell = governor.plant(none, program: 0, at: 0s)
  server = governor.plant(shell, program: 2, at: 0s)
  for _ in 1..ordinary.ceil_div(2) - growth { _ = governor.plant(server, at: 0s) }
  for _ in 0..growth { _ = governor.plant(server, at: noon - 20s) }
  while governor.processes.room() > 0 { _ = governor.plant(shell, at: noon - 20s) }

  // By now its recent growth has faded, and that of the last hours hasn't begun to.
  _ = governor.fork(server, 1, noon - 1s)
  expect governor.changed(:slowed) == if growth < needed { [] } else { [governor.home_of(server)] }
}

test "inside a branch that's slowed for a full table, nobody is slowed for starting children" {
  is_inside = each(true, false)
  var governor = Governor(21, 1)
  shell = governor.plant_family(1)
  make = governor.plant_family(19, shell)
  if is_inside { governor.slow(shell, :spreading) }
  _ = governor.fork(make, 2, noon)
  expect governor.changed(:slowed).is_empty() == is_inside
}

test "a child with half of its parent's growth answers for it, though it's a small part of it" {
  burst = each(9, 10)
  var governor = Governor(200, 1)
  shell = governor.plant(none, program: 0, at: 0s)
  for _ in 0..100 { _ = governor.plant(shell, at: 0s) }
  for _ in 0..10 { _ = governor.plant(shell) }
  _ = governor.plant_family(burst, shell)
  growth = governor.examine(governor.home_of(shell), :spawning, noon).growth
  expect growth == if burst == 10 { 10 } else { 19 }
}

test "a process doesn't inherit the turn of the one that had its slot" {
  var governor = Governor(20, 1)
  make = governor.plant_family(1)
  job = governor.plant(make)
  governor.slow(make, :copying)
  expect governor.fork(job, 2, noon) is :born(_)
  expect governor.fork(job, 2, noon) is :wait(_)
  governor.exit(job, noon)
  expect governor.plant(make) == job

  // The first one's turn has come by now, and this one's is a second later.
  expect governor.fork(job, 2, noon + 1s) is :wait(_)
}

test "one branch for every 8 slots, and one more, can be slowed at once" {
  var governor = Governor(32, 1)
  for _ in 0..7 { governor.slow(governor.plant_family(2), :copying) }
  expect governor.open_cases == 5
}

const beat = 20ms

// What happened at each beat of a run: the highest pace, and the forks of a slowed branch's founder
// and of its other members.
data Beat { pace: F64, forks: [Int; 2] }

// A slowed family asks for forks just as the machine would, while other work takes the room and
// gives it back, and other branches are slowed.
fn run_paced_family(members: Int, seed: u64) -> List<Beat> {
  var governor = Governor(700, 1), rng = random.new(seed)
  founder = governor.plant_family(1)
  askers = [founder] + List.filled_by(members, _ => governor.plant(founder))
  var bystanders = List.filled_by(4, _ => governor.plant_family(1)), others = List<Slot>()
  governor.slow(founder, :spreading)

  var due = List.filled(askers.size, noon), beats = List<Beat>()
  for step in 0..1000 {
    now = noon + step * beat
    if rng.chance(0.02) {
      room = rng.choice([0, 0, 3, 40, 200, 600]) else panic("there's a choice")
      while governor.processes.room() > room { others.push(governor.plant(none, at: now)) }
      while governor.processes.room() < room and others.pop() is some(other) {
        governor.exit(other, now)
      }
    }

    // The family itself may be slowed anew.
    if rng.chance(0.005) {
      governor.outbox_size = 0
      suspect = (if rng.chance(0.5) { bystanders.pop() } else { none }) else founder
      governor.open_case(governor.home_of(suspect), :copying, now)
    }

    pace = max(1.0, F64(governor.processes.room()) / 32.0 / F64(governor.open_cases))
    var forks = [0, 0]
    for i, asker in askers {
      if due[i] > now { continue }
      match governor.fork(asker, 2, now) {
        :born(child) => {
          forks[Int(asker != founder)] += 1
          governor.exit(child, now)
        }
        :wait(until) => due[i] = until
        :no_room => due[i] = now + 100ms
        :denied => panic("nobody is condemned")
      }
    }

    beats.push(Beat { pace, forks })
  }

  beats
}

type Members = Int where 1 <= it <= 80

test "in any second, a queue lets through at most three forks plus twice the highest pace" (
  members: Members,
  seed: u64,
) {
  beats = run_paced_family(members, seed)
  for start in 0..beats.size {
    second = beats[start..].first_items(1s / beat + 1)
    highest = second.max_by(each => each.pace)?.pace else panic("a second isn't empty")
    for queue in 0..2 {
      expect F64(second.sum(each => each.forks[queue])) <= 3.0 + 2.0 * highest
    }
  }

  expect beats.sum(each => each.forks[0]) > 0 and beats.sum(each => each.forks[1]) > 0
}

test "a branch's limit goes with it when another case is closed" {
  var governor = Governor(40, 1)
  governor.slow(governor.plant_family(1), :spreading)
  bomb = governor.plant_family(1)
  members = List.filled_by(12, _ => governor.plant(bomb))
  governor.slow(bomb, :copying)
  for member in members { governor.places[member] = Place { turn: noon } }

  first = members[..6].count(member => governor.fork(member, 2, noon) is :born(_))
  governor.close_case(0, :released, noon)
  expect first > 0 and members[6..].all(member => governor.fork(member, 2, noon) is :wait(_))
  expect governor.cases[0].delayed == 12 - first
}

test "a copier is kept slowed by a fork that waits in any queue inside it, until that's killed" {
  is_in_inner_queue = each(true, false)
  var governor = Governor(200, 1)
  login = governor.log_in()
  copier = governor.plant_family(1)
  job = governor.plant(copier, program: 2)
  if is_in_inner_queue { governor.slow(job, :spawning) }
  governor.slow(copier, :copying)
  :born(child) = governor.fork(job, 3, noon) else panic("the first turn is now")
  governor.exit(child, noon)
  expect governor.fork(job, 3, noon) is :wait(_)

  governor.review(noon)
  expect not governor.changed(:released).has(governor.home_of(copier))
  expect governor.kill(login, BranchName { program: 2 }, noon) == 1
  governor.review(noon)
  expect governor.changed(:released) == [governor.home_of(copier)]
}

test "the children of a child that has exited are orphans, even if they're too deep for a branch" {
  var governor = Governor(20, 1, max_depth: each(2, 64))
  watchdog = governor.plant_family(1)
  start = governor.plant_family(4, watchdog)
  expect not governor.examine(governor.home_of(watchdog), :spawning, noon).leaves_orphans
  governor.exit(start, noon)
  expect governor.examine(governor.home_of(watchdog), :spawning, noon).leaves_orphans
}
