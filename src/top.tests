import random
import ./fading
import ./lineage { Founder }

test "the five commonest running programs are listed, and ties go in order of definition" {
  expect commonest_programs([0, 1, 0]) == [(1, 1)]
  expect commonest_programs([1, 2, 0, 1, 9, 1, 2, 1]) == [(4, 9), (1, 2), (6, 2), (0, 1), (3, 1)]
}

// A line is the pids of a process and all of its ancestors.
data Person { line: List<Int>, home: Branch }

// README.md's rule for which branches are listed, worked out from the whole ancestry of those who
// are alive.
fn largest_founders(alive: [Person], founders: [Int]) -> List<Int> {
  var sizes = Map<Int, Int>()
  for pid in founders { sizes[pid] = alive.count(person => person.line.has(pid)) }

  listed = founders.filter(
    outer => sizes[outer] > 1 and not founders.any(inner => {
      inner > outer
        and sizes[inner] * 4 >= sizes[outer] * 3
        and alive.any(person => person.line.has(outer) and person.line.has(inner))
    })
  )

  copy listed.sorted_by(pid => (-sizes[pid], pid)).first_items(5)
}

test "the largest branches are those of a family tree that forgets nothing" (
  seed: u64,
  is_shallow: Bool,
) {
  boot = fading.tick_at(0s)
  var rng = random.new(seed), alive = List<Person>(), founders = List<Int>()
  var tree = Lineage(holders: 60, ordinary_slots: 60, max_depth: if is_shallow { 3 } else { 64 })
  for pid in 1..=60 {
    if not alive.is_empty() and rng.below(3) == 0 {
      tree.add_death(alive.remove(rng.below(alive.size)).home, true, boot)
    } else {
      parent = (if rng.below(10) == 0 { none } else { rng.choice(alive) })
        else Person { line: [], home: lineage.kernel }
      home = tree.add_birth(parent.home, Founder { pid, program: 0 }, true, boot, proof_only([]))
      if home != parent.home { founders.push(pid) }
      alive.push(Person { line: parent.line + [pid], home })
    }

    expect largest_branches(tree).map(branch => tree.at(branch).founder.pid)
      == largest_founders(alive, founders)
  }
}
