// Who is condemned, kept or released at a review.
import ./model { OrdinarySlots, ReservedSlots, World, run_leaks }

// Here a process starts children fast enough to be slowed for it, and nothing copies itself.
fn run_spawning_world(slots: Size, reserved: Size, seed: u64) -> World {
  run_leaks(World { ..World(slots, reserved, max_depth: 64, seed), has_copies: false }, gap: 500ms)
}

test "while an ordinary slot is free, only a copier or a starter of runaways is condemned" (
  seed: u64,
  ordinary: OrdinarySlots,
  reserved: ReservedSlots,
) {
  _ = run_spawning_world(ordinary + reserved, reserved, seed)
}

test "those spawning runs do get as far as condemning" {
  worlds = List.filled_by(48, i => run_spawning_world(40, reserved: 6, seed: u64(i + 1)))
  expect worlds.sum(world => world.spawners_condemned) >= 3
}

test "while there's room, it takes three runaways to condemn the branch around them" {
  shape = each(Shape.all)
  slowed = each(0..=3)
  ended = each(0..=3)
  var governor = Governor(200, 1)
  starter = governor.plant_family(1)
  governor.slow(starter, :spawning, strikes: 9)
  for _ in 0..ended {
    governor.slow(governor.plant_family(2, starter), shape)
    governor.condemn(governor.open_cases - 1, noon)
    while governor.reap(noon) is not none {}
  }

  // These have just had a strike, so they aren't released.
  for _ in 0..slowed {
    governor.slow(governor.plant_family(2, starter), shape, strikes: 1)
    governor.cases[governor.open_cases - 1].last_strike = noon
  }

  _ = governor.plant(starter)
  governor.review(noon)
  runaways = ended + if shape is :copying { slowed } else { 0 }
  expect governor.changed(:condemned).has(governor.home_of(starter)) == (runaways >= 3)
}

test "a killed branch is one of the three only if the governor had condemned it" {
  was_condemned = each(true, false)
  var governor = Governor(200, 1)
  login = governor.log_in()
  starter = governor.plant_family(1)
  governor.slow(starter, :spawning, strikes: 9)
  for _ in 0..3 {
    runaway = governor.plant_family(2, starter)
    governor.slow(runaway, :copying)
    if was_condemned { governor.condemn(governor.open_cases - 1, noon) }
    expect governor.kill(login, governor.name_of(runaway), noon) == 2
  }

  _ = governor.plant(starter)
  governor.review(noon)
  expect governor.changed(:emptied).size == 3 and governor.is_reaping() == was_condemned
}

test "a branch that starts too many children only answers for its founder's own forks" {
  is_founder = each(true, false)
  var governor = Governor(21, 1)
  make = governor.plant_family(19)
  job = governor.plant(make)
  governor.slow(make, :spawning, strikes: 9)
  _ = governor.fork(if is_founder { make } else { job }, 2, noon + 2s)
  governor.review(noon + 2s)
  expect governor.is_reaping() == is_founder
}

test "of the branches that could be condemned for room, only the largest is" {
  sizes = each([20, 10, 10], [10, 20, 10], [10, 10, 20])
  var governor = Governor(41, 1)
  founders = sizes.map(size => governor.plant_family(size))
  for founder in founders { governor.slow(founder, :spawning, strikes: 9) }
  governor.review(noon)
  largest = sizes.find(20) else panic("it's there")
  expect governor.changed(:condemned) == [governor.home_of(founders[largest])]
}

test "nobody is condemned for room while another branch is being ended" {
  var governor = Governor(41, 1)
  build = governor.plant_family(30)
  bomb = governor.plant_family(10)
  governor.slow(build, :spawning, strikes: 9)
  governor.slow(bomb, :copying, strikes: 9)
  governor.review(noon)
  expect governor.changed(:condemned) == [governor.home_of(bomb)]
}

test "a busy login is condemned for room only by the ordinary slots that it holds" {
  ordinary = each(16, 33, 48)
  free = each(0..5)
  reserved = each(8, 12)
  var world = World { ..World(ordinary + reserved, reserved, 64, seed: 1), has_copies: false }
  for _ in 0..ordinary - free { world.launch(is_login: false) }
  world.launch(is_login: true)
  login = world.people.keys().last() else panic("it got in")
  for _ in 0..8 { world.fork(login) }
  for _ in 0..30 {
    if world.people.has(login) { world.fork(login) }
    world.pass_time(500ms)
  }

  expect world.people.has(login) == (free * 16 < ordinary)
}

test "if one has to go for room, it's the largest that holds no spared process" {
  sizes = each([20, 12, 7], [7, 20, 12], [12, 7, 20])
  var governor = Governor(41, 1)
  login = governor.log_in()
  founders = sizes.map(size => governor.plant_family(size))
  for founder in founders { governor.slow(founder, :spawning, strikes: 9) }
  by_size = [20, 12].map(size => founders[sizes.find(size) else panic("it's there")])
  expect governor.spare(login, governor.name_of(by_size[0])) == 20

  governor.review(noon)
  expect governor.changed(:kept) == [governor.home_of(by_size[0])]
  expect governor.changed(:condemned) == [governor.home_of(by_size[1])]
}

test "a branch is said to be kept once, and is condemned at its first strike with nobody spared" {
  is_killed = each(true, false)
  var governor = Governor(200, 1)
  login = governor.log_in()
  bomb = governor.plant_family(2)
  editor = governor.plant(bomb, program: 2)
  governor.slow(bomb, :copying, strikes: 9)
  expect governor.spare(login, BranchName { program: 2 }) == 1

  for review in 0..3 {
    _ = governor.plant(bomb)
    governor.review(noon)
    expect governor.changed(:kept).size == Int(review == 0) and not governor.is_reaping()
  }

  if is_killed {
    expect governor.kill(login, BranchName { program: 2 }, noon) == 1
  } else {
    governor.exit(editor, noon)
  }

  // It's no larger than its peak, so this is no strike.
  _ = governor.plant(bomb)
  governor.review(noon)
  expect not governor.is_reaping()

  _ = governor.plant(bomb)
  governor.review(noon)
  expect governor.notices() is [notice]
    and notice.change is :condemned
    and notice.case.strikes == 13
}

test "a branch that's slowed again is said to be kept again" {
  var governor = Governor(200, 1)
  login = governor.log_in()
  bomb = governor.plant_family(2)
  _ = governor.spare(login, governor.name_of(bomb))
  for _ in 0..2 {
    governor.slow(bomb, :copying, strikes: 9)
    _ = governor.plant(bomb)
    governor.review(noon)
    expect governor.changed(:kept) == [governor.home_of(bomb)]
    governor.close_case(0, :released, noon)
  }
}

test "a copier is kept slowed by a fork that waits in any queue inside it, until that's killed" {
  is_in_inner_queue = each(true, false)
  var governor = Governor(200, 1)
  login = governor.log_in()
  copier = governor.plant_family(1)
  job = governor.plant(copier, program: 2)
  if is_in_inner_queue { governor.slow(job, :spawning) }
  governor.slow(copier, :copying)
  :born(child) = governor.fork(job, 3, noon) else panic("the first turn is now")
  governor.exit(child, noon)
  expect governor.fork(job, 3, noon) is :wait(_)

  governor.review(noon)
  expect not governor.changed(:released).has(governor.home_of(copier))
  expect governor.kill(login, BranchName { program: 2 }, noon) == 1
  governor.review(noon)
  expect governor.changed(:released) == [governor.home_of(copier)]
}
