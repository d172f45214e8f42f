// The family tree of the processes, in a fixed number of records.
//
// Each process founds a branch, which holds it and all of its descendants. A branch's record
// outlives its founder, so an orphan stays in every branch that it was born in. Records are only
// dropped where the tree doesn't need them: when a branch is empty, and in the middle of a straight
// line of dead ancestors, whose eldest keeps the counts for them all.
import ./fading { Counts, Tick }
import ./pool { Pool }

// The index of a record.
pub type Branch = u32

// The top of the tree. It has no counts, and is never blamed.
pub const kernel: Branch = 0

pub type Program = u32
pub data Founder { pid: Int, program: Program }

pub data Record {
  founder: Founder,
  founded: Tick,
  counts: Counts,
  parent: Branch = kernel,
  first_child: Branch? = none,
  next_sibling: Branch? = none,
  previous_sibling: Branch? = none,
  children: u32 = 0,
  residents: u32 = 0,  // The live processes that are in this branch and in none below it.
  live: u32 = 0,       // All of the branch's live processes.
  slots: u32 = 0,      // How many of those hold an ordinary slot, and not a reserved one.
  halves: u8 = 0,      // How many of its children hold half of the ordinary slots.
  pin: u32? = none,    // A number of the caller's. A record that has one is never dropped.
  pins: u32 = 0,       // How many records in the branch are pinned, including this one.
}

fn Record.is_held(self) -> Bool { @residents > 0 or @pin is not none }

pub type Lineage { records: List<Record>, unused: Pool, ordinary_slots: Size, max_depth: Size }

// `holders` is the most processes and pins that there can be at once.
//
// A process that's born `max_depth` records down shares its parent's record. That bounds the work
// of every fork and exit, however long a chain of processes gets.
pub fn Lineage.new(holders: Size, ordinary_slots: Size, max_depth: Size) -> Lineage {
  require max_depth > 0

  // Take a connected group of records that nothing holds, with k held records just below it. At
  // most k - 1 of the group have several children, and only its top can have just one. So no more
  // records are unheld than held.
  size = 2 * holders + 1
  boot = fading.tick_at(0s)
  blank = Record { founder: Founder { pid: 0, program: 0 }, founded: boot, counts: Counts(boot) }
  records = List.filled(size, blank)
  var lineage = Lineage { records, unused: Pool(size), ordinary_slots, max_depth }
  _ = lineage.unused.acquire()
  lineage.records[kernel].residents = 1
  lineage
}

pub fn Lineage.at(self, branch: Branch) -> read Record { @records[branch] }

pub fn Lineage.each_child(self, branch: Branch, visit: fn(Record)) {
  var next = @records[branch].first_child
  while next is some(child) {
    visit(@records[child])
    next = @records[child].next_sibling
  }
}

// Whether a branch holds half of the ordinary slots, and no smaller one inside it does.
pub fn Lineage.is_smallest_with_half(self, branch: Branch) -> Bool {
  @holds_half(branch) and @records[branch].halves == 0
}

fn Lineage.holds_half(self, branch: Branch) -> Bool {
  Int(@records[branch].slots) * 2 >= @ordinary_slots
}

// Counts a birth in a branch and all above it, and returns the newborn's own branch. `is_ordinary`
// says what kind of slot it takes.
pub fn Lineage.add_birth(
  edit self,
  parent: Branch,
  child: Founder,
  is_ordinary: Bool,
  now: Tick,
) -> Branch {
  var branch = parent, depth = 0
  while branch != kernel {
    if is_ordinary { @count_slots(branch, 1) }
    edit record = @records[branch]
    record.counts.add_birth(now, is_copy: record.founder.program == child.program)
    record.live += 1
    branch = record.parent
    depth += 1
  }

  if depth >= @max_depth {
    @records[parent].residents += 1
    return parent
  }

  own = @unused.acquire() else panic("there are two records for each holder")
  @records[own] = Record {
    founder: child,
    founded: now,
    counts: Counts(now),
    residents: 1,
    live: 1,
  }

  @records[own].counts.add_birth(now, is_copy: false)
  @link(own, parent)
  if is_ordinary { @count_slots(own, 1) }
  own
}

// Counts the death of one of a branch's residents.
pub fn Lineage.add_death(edit self, home: Branch, is_ordinary: Bool, now: Tick) {
  var branch = home
  while branch != kernel {
    if is_ordinary { @count_slots(branch, -1) }
    edit record = @records[branch]
    record.counts.add_death(now)
    record.live -= 1
    branch = record.parent
  }

  @records[home].residents -= 1
  @tidy(home)
}

// The parent keeps count of its halves so that a fork never has to search its children for one.
inline fn Lineage.count_slots(edit self, branch: Branch, change: Int) {
  held_half = @holds_half(branch)
  @records[branch].slots = u32(Int(@records[branch].slots) + change)
  if @holds_half(branch) != held_half {
    edit parent = @records[@records[branch].parent]
    parent.halves = u8(Int(parent.halves) + change)
  }
}

pub fn Lineage.pin(edit self, pinned: Branch, number: u32) {
  require @records[pinned].pin is none

  @records[pinned].pin = number
  var branch = pinned
  while branch != kernel {
    @records[branch].pins += 1
    branch = @records[branch].parent
  }
}

pub fn Lineage.renumber_pin(edit self, pinned: Branch, number: u32) {
  require @records[pinned].pin is not none

  @records[pinned].pin = number
}

pub fn Lineage.unpin(edit self, pinned: Branch) {
  require @records[pinned].pin is not none

  @records[pinned].pin = none
  var branch = pinned
  while branch != kernel {
    @records[branch].pins -= 1
    branch = @records[branch].parent
  }

  @tidy(pinned)
}

// Drops the records that aren't needed, now that one has lost a holder.
fn Lineage.tidy(edit self, released: Branch) {
  if @records[released].is_held() { return }

  var next = @records[released].first_child
  while next is some(child) {
    next = @records[child].next_sibling
    @bypass_if_redundant(child)
  }

  var branch = released
  while not @records[branch].is_held() and @records[branch].children == 0 {
    parent = @records[branch].parent
    @unlink(branch)
    @unused.release(branch)
    branch = parent
  }

  @bypass_if_redundant(branch)
}

// Drops a dead ancestor that only connects another dead ancestor to one child.
fn Lineage.bypass_if_redundant(edit self, branch: Branch) {
  Record { parent, children, first_child, .. } = @records[branch]
  if children != 1 or @records[branch].is_held() or @records[parent].is_held() { return }
  child = first_child else panic("a record that counts a child has one")
  @unlink(branch)
  @unused.release(branch)
  @link(child, parent)
}

fn Lineage.link(edit self, branch: Branch, parent: Branch) {
  next = replace(edit @records[parent].first_child, branch)
  if next is some(sibling) { @records[sibling].previous_sibling = branch }
  @records[parent].children += 1

  edit record = @records[branch]
  record.parent = parent
  record.next_sibling = next
  record.previous_sibling = none
}

fn Lineage.unlink(edit self, branch: Branch) {
  Record { parent, next_sibling, previous_sibling, .. } = @records[branch]
  if next_sibling is some(next) { @records[next].previous_sibling = previous_sibling }
  if previous_sibling is some(previous) {
    @records[previous].next_sibling = next_sibling
  } else {
    @records[parent].first_child = next_sibling
  }

  @records[parent].children -= 1
}
