// Kill and spare, which only a login's own process may use.
part of governor

// Whether a process is a login itself, and not just descended from one.
pub fn Governor.is_login(self, slot: Slot) -> Bool { @processes.at(slot).role is :login }

// Ends every process in the named branches, apart from the asker's own branch, and returns how many
// there were. Returns none if the asker isn't a login. A case that this empties stays open until
// the next review or reaping.
pub fn Governor.kill(edit self, asker: Slot, name: BranchName, now: Duration) -> Int? {
  spec before = old @processes.slots
  spec login = (old @processes).at(asker).pid
  claim never allocates

  // A login can always kill, and nothing else can.
  claim (result is not none) == ((old @processes).at(asker).role is :login)
  claim if result is none { identical(self, old self) }

  // It leaves nothing of the branches that it names, and ends nothing else.
  claim @processes.slots.size == before.size
  claim if result is some(ended) {
    ended == before.count(held => is_named(held, name, old @tree.records, unless: login))
      and every slot, held in before {
        @processes.slots[slot]
          == if is_named(held, name, old @tree.records, unless: login) { none } else { held }
      }
  }

  // The owner never kills the login that's asking.
  claim @processes.slots[asker] == before[asker]

  // A kill isn't counted among the ended branches of any case.
  claim @cases == old @cases and @ended == old @ended

  if not @is_login(asker) { return none }

  // They're all found first, since a death can drop the record of a founder who has exited.
  own = @processes.at(asker).pid
  searched = @processes.high_water
  for slot in 0..searched {
    invariant every seen in 0..slot {
      seen < @victims.size
        and (@victims[seen] is not none)
          == is_named(before[seen], name, old @tree.records, unless: login)
    }

    @victims[slot] = @named_founder(u32(slot), name, unless: own)
  }

  var ended = 0
  for slot in 0..searched {
    invariant ended
      == before[..slot].count(held => is_named(held, name, old @tree.records, unless: login))
    invariant every i, held in before {
      @processes.slots[i]
        == if i < slot and is_named(held, name, old @tree.records, unless: login) {
          none
        } else {
          held
        }
    }

    if @victims[slot] is none { continue }
    @exit(u32(slot), now)
    ended += 1
  }

  ended
}

// For each slot that the last kill emptied, the pid of the eldest founder that it named there. Read
// this straight after the kill.
pub fn Governor.last_victims(self) -> [Int?] { @victims[..@processes.high_water] }

// Returns the pid of the eldest founder of a named branch that a slot's process is in.
fn Governor.named_founder(self, slot: Slot, name: BranchName, unless: Int) -> Int? {
  claim (result is not none) == is_named(@processes.slots[slot], name, @tree.records, unless)

  process = try @processes.slots[slot]
  @tree.at(try @tree.find_named(process.home, name, unless)).founder.pid
}

// Marks every process in the named branches that isn't condemned, and returns how many there are.
// Returns none if the asker isn't a login.
pub fn Governor.spare(edit self, asker: Slot, name: BranchName) -> Int? {
  spec before = old @processes.slots
  claim never allocates

  // A login can always spare, and nothing else can.
  claim (result is not none) == ((old @processes).at(asker).role is :login)
  claim if result is none { identical(self, old self) }

  // It marks just those, counts them whether or not they were marked before, and ends nobody.
  claim @processes.slots.size == before.size
  claim if result is some(spared) {
    spared == before.count(held => (old self).can_spare(held, name))
      and every slot, held in before {
        @processes.slots[slot]
          == if (old self).can_spare(held, name) { as_spared(held) } else { held }
      }
  }

  if not @is_login(asker) { return none }
  var spared = 0
  for slot in 0..@processes.high_water {
    invariant has_same_branches_and_pins(old @tree.records, @tree.records)
    invariant spared == before[..slot].count(held => (old self).can_spare(held, name))
    invariant every i, held in before {
      @processes.slots[i]
        == if i < slot and (old self).can_spare(held, name) { as_spared(held) } else { held }
    }

    if @spare_if_named(u32(slot), name) { spared += 1 }
  }

  spared
}

// Returns whether the slot has a process that's named and isn't condemned.
fn Governor.spare_if_named(edit self, slot: Slot, name: BranchName) -> Bool {
  spec held = (old @processes.slots)[slot]
  claim result == (old self).can_spare(held, name)
  claim @processes.slots
    == (old @processes.slots).with_item_at(slot, if result { as_spared(held) } else { held })
  claim has_same_branches_and_pins(old @tree.records, @tree.records)

  Process { home, is_spared, .. } = @processes.slots[slot] else return false
  proof condemned_if_under_case(self, slot)
  if @tree.find_named(home, name) is none or @condemned_case(home) is not none { return false }
  if not is_spared {
    @processes.mark_spared(slot)
    @tree.count_spared(home, 1)
    proof families_after(old @processes.slots, slot, as_spared(held), @processes.reserved_slots())
    proof spared_after(old @processes.slots, slot, as_spared(held))
    proof pids_after(old @processes.slots, slot, as_spared(held))
  }

  true
}
