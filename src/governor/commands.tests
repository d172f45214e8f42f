// Whom a kill or a spare reaches.
import ./model { World }

fn run_owned_world(seed: u64, max_depth: Size) -> World {
  var world = World(slots: 40, reserved: 3, max_depth, seed)
  for _ in 0..1500 {
    if world.rng.below(60) == 0 { world.give_command() }
    world.step()
  }

  world
}

test "a login's commands reach exactly the branches that it names, and nobody else's do anything" (
  seed: u64,
  is_shallow: Bool,
) {
  _ = run_owned_world(seed, if is_shallow { 2 } else { 64 })
}

test "those runs with commands do get as far as killing, sparing, refusing, keeping and condemning" {
  worlds = [u64(1), 2, 3, 4, 5].map(seed => run_owned_world(seed, 64))
  expect worlds.sum(world => world.killed) > 50 and worlds.sum(world => world.refused) >= 5
  expect worlds.sum(world => world.spared) > 50 and worlds.sum(world => world.ended) > 50
  expect worlds.sum(world => world.times_kept) >= 3
}

test "a kill ends every orphan of a founder whose record goes with the first of them" {
  var governor = Governor(20, 1)
  login = governor.log_in()
  shell = governor.plant_family(1)
  deploy = governor.plant_family(4, shell)
  name = governor.name_of(deploy)
  governor.exit(shell, noon)
  governor.exit(deploy, noon)
  expect governor.kill(login, name, noon) == 3
}
