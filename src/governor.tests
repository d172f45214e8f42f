// Drives the governor at random, beside a model that remembers everyone's whole ancestry.
import random

const slots = 40
const reserved = 3

// A line is the pids of a process and all of its ancestors.
data Person { line: List<Int>, program: Program, is_login: Bool }

type World {
  governor: Governor,
  rng: random.Rng,
  people: Map<Slot, Person> = Map(),
  slowed_at: Map<Int, Duration> = Map(),  // By the founder's pid.
  condemned: Set<Int> = Set(),
  now: Duration = 0s,
  denied: Int = 0,
  ended: Int = 0,
}

fn World.is_condemned(self, person: Person) -> Bool { person.line.any(pid => @condemned.has(pid)) }

fn World.add(edit self, slot: Slot, ancestors: [Int], program: Program, is_login: Bool) {
  expect not @people.has(slot)
  expect is_login or slot >= reserved
  @people[slot] = Person { line: ancestors + [@governor.processes.at(slot).pid], program, is_login }
}

fn World.launch(edit self, is_login: Bool) {
  program = u32(@rng.below(6))
  if @governor.launch(program, is_login, @now) is some(slot) {
    @add(slot, [], program, is_login)
  } else if is_login {
    expect @people.count((_, person) => person.is_login) >= reserved
  } else {
    expect @people.size >= slots - reserved
  }
}

fn World.fork(edit self, slot: Slot) {
  parent = copy @people[slot]
  program = if @rng.below(2) == 0 { parent.program } else { u32(@rng.below(6)) }
  answer = @governor.fork(slot, program, @now)
  @read_notices()
  expect (answer is :denied) == @is_condemned(parent)
  match answer {
    :born(child) => @add(child, parent.line, program, parent.is_login)
    :wait(until) => expect until > @now and parent.line.any(pid => @slowed_at.has(pid))
    :no_room => expect @people.size >= slots - reserved
    :denied => @denied += 1
  }
}

fn World.reap(edit self) {
  if @governor.reap(@now) is some(slot) {
    expect @is_condemned(@people[slot])
    _ = @people.swap_remove(slot)
    @ended += 1
  } else {
    expect not @people.any((_, person) => @is_condemned(person))
  }

  @read_notices()
}

fn World.read_notices(edit self) {
  for notice in @governor.notices() {
    pid = notice.founder.pid
    expect notice.live == @people.count((_, person) => person.line.has(pid))
    match notice.change {
      :slowed => @slowed_at[pid] = @now
      :released | :emptied => _ = @slowed_at.swap_remove(pid)
      :condemned => {
        expect @now - @slowed_at[pid] >= 9s
        @condemned.add(pid)
      }
    }
  }
}

fn World.step(edit self) {
  @now += 50ms
  if @now.ms() % 1000 == 0 {
    @governor.review(@now)
    @read_notices()
  }

  roll = @rng.below(100)
  slot = @rng.choice(@people.keys()) else return @launch(is_login: false)
  if roll < 3 {
    @launch(is_login: roll == 0)
  } else if roll < 10 {
    @governor.exit(slot, @now)
    _ = @people.swap_remove(slot)
  } else if roll < 30 {
    @reap()
  } else {
    @fork(slot)
  }

  expect @governor.processes.slots.count(held => held is not none) == @people.size
}

fn run_world(seed: u64, max_depth: Size) -> World {
  var world = World { governor: Governor(slots, reserved, max_depth), rng: random.new(seed) }
  for _ in 0..1500 { world.step() }
  world
}

test "the reserve is kept, and exactly the condemned are denied and ended" (
  seed: u64,
  is_shallow: Bool,
) {
  _ = run_world(seed, if is_shallow { 2 } else { 64 })
}

test "those random runs do get as far as condemning" {
  worlds = [u64(1), 2, 3, 4, 5].map(seed => run_world(seed, 64))
  expect worlds.sum(world => world.denied) > 100 and worlds.sum(world => world.ended) > 50
}
