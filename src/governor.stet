// The part that would live in a kernel. It's told of every fork and exit, and decides each fork.
part proofs/census, proofs/reviews

import ./fading { Reading }
import ./lineage { Branch, BranchName, Founder, Lineage, Program, Record }
import ./meter { Meter }
import ./policy { Case, Findings, Shape, Space, Verdict }
import ./process_table { Process, ProcessTable, Role, Slot }

// By asking again between reviews, a fork shows that it's still pressing, and learns of a release.
const longest_wait = policy.review_interval / 2

const new_meters = [Meter(); 2]

// With `wait`, the process has to ask again at that time. Only a condemned process is denied.
pub type Answer = born(Slot) | wait(until: Duration) | no_room | denied

pub type Change = slowed | released | kept | condemned | emptied

// A change to a case, and the evidence at the time.
pub data Notice {
  change: Change,
  case: Case,
  founder: Founder,
  counts: Reading,
  live: Int,
  room: Size,
}

pub type Governor {
  pub readonly processes: ProcessTable,
  pub readonly tree: Lineage,
  turns: List<Duration?>,         // For each slot, when the fork that it has asked for may happen.
  is_delayed: List<Bool>,         // For each slot, whether that fork has had to wait.
  next_examined: List<Duration>,  // For each slot, when its fork may next look at its children.
  victims: List<Int?>,            // For each slot, the named founder that the last kill found.
  cases: List<Case>,              // A case's branch is pinned with its position here.
  meters: List<[Meter; 2]>,       // For each case, what its two queues have let through.
  pub readonly open_cases: Size = 0,
  condemned_cases: Size = 0,
  next_to_reap: Size = 0,
  outbox: List<Notice>,
  outbox_size: Size = 0,
  last_pid: Int = 0,

  // The founder of every branch that was ever condemned.
  condemned: ProofOnly<List<Int>> = proof_only([]),

  // The last record of each of those that has since been emptied.
  ended: ProofOnly<List<Record>> = proof_only([]),
}
  // A condemned branch gains no new members.
  claim every pub method {
    every slot, held in @processes.slots {
      if descends_from_any(held, old @condemned) { (old @processes.slots).get(slot) == some(held) }
    }
  }

  // Nothing outside a condemned branch is ended. An exit is the process's own doing. `kill` says
  // exactly whom it ends, and `spare` that it changes nothing but marks.
  claim every pub method except [exit, kill, spare] {
    every slot, held in old @processes.slots {
      if held is not none and not descends_from_any(held, old @condemned) {
        @processes.slots.get(slot) == some(held)
      }
    }
  }

  // A spared process keeps its slot and its mark until it exits or a login kills it.
  claim every pub method except [exit, kill] {
    every slot, held in old @processes.slots {
      if is_marked(held) { @processes.slots.get(slot) == some(held) }
    }
  }

  // No condemned branch holds a spared process.
  claim every held in @processes.slots {
    not (is_marked(held) and descends_from_any(held, @condemned))
  }

  // The reserve keeps its size.
  claim every pub method {
    @processes.reserved_slots() == (old @processes).reserved_slots()
  }

  // Only a review condemns, and that's never taken back.
  claim every pub method except [review] { @condemned == old @condemned }

  // A case opens with no strikes, and only a review gives one.
  claim every pub method except [review] {
    every b in 0..@tree.records.size {
      @strikes_on(b) == 0 or @strikes_on(b) == (old self).strikes_on(b)
    }
  }

  // A login has no parent, so nothing that was forked passes for one.
  claim every held in @processes.slots {
    if held is some(process) and process.role is :login { process.line == [process.pid] }
  }

  // A process is under a record exactly if it descends from the record's founder, whoever has
  // exited.
  claim are_at_home(@processes.slots, @tree)
  claim are_residents_counted(@processes.slots, @tree.records)
  claim are_pids_spent(@processes.slots, @tree.records, @last_pid)

  // A founder is marked as exited exactly if no process has its pid.
  claim are_exits_marked(@processes.slots, @tree.records)

  // A record's numbers of members, ordinary slots and spared are those of its founder's whole
  // family.
  claim are_members_counted(@processes.slots, @processes.reserved_slots(), @tree.records)
  claim are_spared_counted(@processes.slots, @tree.records)
  claim @tree.ordinary_slots == @processes.ordinary_slots()

  // There are two records for each process and each case that there could be.
  claim @tree.records.size == 2 * (@processes.slots.size + @cases.size) + 1
  claim lineage.holder_count(@tree.records)
    == @processes.slots.count(held => held is not none) + @open_cases

  claim are_pinned(@cases, @open_cases, @tree.records)

  // A runaway is a branch that's slowed for copying itself, or has been condemned.
  claim are_runaways_marked(@cases, @open_cases, @tree.records)

  claim @open_cases <= @cases.size and @condemned_cases == condemned_count(@cases, @open_cases)
  claim @outbox.size == @cases.size and @outbox_size <= @outbox.size
  claim @next_to_reap < max(@processes.slots.size, 1)

  // A condemned branch's case stays open until its last member has gone.
  claim are_marked(@cases, @open_cases, @tree.records, @condemned)
  claim every founder in @condemned {
    founder <= @last_pid
      and (family_size(@processes.slots, founder) == 0 or has_case(@tree.records, founder))
  }

  claim are_ended_counted(@cases, @open_cases, @tree.records, @ended)
  claim are_ended_once(@ended, @condemned, @tree.records)

// This is the only function here that allocates.
pub fn Governor.new(slots: Size, reserved: Size, max_depth: Size = 64) -> Governor {
  claim result.processes.slots.size == slots and result.processes.reserved_slots() == reserved

  // It takes several processes to open a case. If these do run out, a suspect waits for one to
  // close.
  max_cases = slots / 8 + 1
  case = Case { branch: lineage.kernel, shape: :copying, peak: 0, last_pressed: 0s }
  counts = Reading { births: 0, deaths: 0, copies: 0, growth: 0, long_growth: 0 }
  founder = Founder { pid: 0, program: 0 }
  notice = Notice { change: :slowed, case, founder, counts, live: 0, room: 0 }
  Governor {
    processes: ProcessTable(slots, reserved),
    tree: Lineage(holders: slots + max_cases, ordinary_slots: slots - reserved, max_depth),
    turns: List<Duration?>.filled(slots, none),
    is_delayed: List.filled(slots, false),
    next_examined: List.filled(slots, 0s),
    victims: List<Int?>.filled(slots, none),
    cases: List.filled(max_cases, case),
    meters: List.filled(max_cases, new_meters),
    outbox: List.filled(max_cases, notice),
  }
}

// What the last call of `fork`, `review` or `reap` changed.
pub fn Governor.notices(self) -> [Notice] { @outbox[..@outbox_size] }

// Starts a process that has no parent. Returns none if there's no slot for it.
pub fn Governor.launch(edit self, program: Program, is_login: Bool, now: Duration) -> Slot? {
  spec role = if is_login { Role.login } else { Role.ordinary }
  claim never allocates
  claim (result is not none) == (old @processes).has_room(role)
  claim is_only_change(old @processes.slots, @processes.slots, filled: result)
  claim if result is some(slot) {
    @processes.at(slot).role == role
      and @processes.at(slot).line == [@processes.at(slot).pid]
      and not @processes.at(slot).is_spared
  }

  // The owner is only kept out by an earlier login's own process, and never by what one started.
  claim if is_login and result is none {
    any slot in 0..@processes.reserved_slots() {
      @processes.slots[slot] is some(other) and other.role is :login and other.line.size == 1
    }
  }

  given: Role = if is_login { :login } else { :ordinary }
  @create(lineage.kernel, proof_only([]), program, given, is_spared: false, now)
}

pub fn Governor.fork(edit self, parent: Slot, program: Program, now: Duration) -> Answer {
  claim never allocates

  // A condemned process never gets a child, and no other is denied one.
  claim (result is :denied) == (old self).is_condemned(parent)
  claim if result is :born(child) {
    is_only_change(old @processes.slots, @processes.slots, filled: child)
      and (@processes.at(child).role is :ordinary)
        == ((old @processes).at(parent).role is :ordinary)
      and @processes.at(child).line == (old @processes).at(parent).line + [@processes.at(child).pid]
  } else {
    @processes.slots == old @processes.slots
  }

  // A spared process's children are spared too, and no others are born so.
  claim if result is :born(child) {
    @processes.at(child).is_spared == (old @processes).at(parent).is_spared
  }

  claim if result is :no_room { (old self).is_full() }

  // A fork never takes the last free reserved slot.
  claim if result is :born(child) and child < @processes.reserved_slots() {
    (old self).free_reserved_slots() >= 2
  }

  // A login's family may take the others, unless it's slowed.
  claim if result is :no_room and @processes.at(parent).role is not :ordinary {
    @free_reserved_slots() <= 1
      or any i in 0..@open_cases { @is_around(i, @processes.at(parent).home) }
  }

  @outbox_size = 0
  Process { home, role, is_spared, line, .. } = @processes.at(parent)
  proof condemned_if_under_case(self, parent)
  if @condemned_case(home) is some(index) {
    @cases[index].denied += 1
    @leave_queue(parent)
    return :denied
  }

  if @find_suspect(parent, home, now) is some((branch, shape)) { @open_case(branch, shape, now) }
  delayer = @press_cases(home, now)
  if delayer is some(index) {
    turn = @turns[parent] else @book_turn(index, home, now)
    @turns[parent] = turn
    if turn > now {
      return @delay(parent, index, until: min(turn, now + longest_wait))
    }
  }

  // A slowed branch is kept out of the reserve, even if it's the owner's.
  is_slowed = @nearest_case(home, _ => true) is not none
  if not @processes.has_room(if is_slowed { :ordinary } else { role.of_child() }) {
    return :no_room
  }

  if delayer is some(index) and not @let_through(index, home, now) {
    return @delay(parent, index, until: now + longest_wait)
  }

  @leave_queue(parent)
  :born(@create(home, line, program, role.of_child(), is_spared, now) else panic("there was room"))
}

pub fn Governor.exit(edit self, slot: Slot, now: Duration) {
  claim never allocates
  claim @processes.slots == (old @processes.slots).with_item_at(slot, none)

  @leave_queue(slot)
  proof leaver_holds_a_slot(self, slot)
  @next_examined[slot] = 0s
  is_ordinary = slot >= @processes.reserved_slots()
  Process { pid, home, is_spared, .. } = @processes.remove(slot)
  if @tree.at(home).founder.pid == pid { @tree.mark_exited(home) }
  if is_spared { @tree.count_spared(home, -1) }
  prove are_at_home(@processes.slots, @tree)
  @tree.add_death(home, is_ordinary, fading.tick_at(now))

  // Everyone else's home still has a resident, so its record wasn't dropped.
  prove are_residents_counted(@processes.slots, @tree.records)
  prove every held in @processes.slots {
    if held is some(other) { @tree.records[other.home].residents > 0 }
  }

  proof families_after(old @processes.slots, slot, none, @processes.reserved_slots())
  proof spared_after(old @processes.slots, slot, none)
  proof pids_after(old @processes.slots, slot, none)
}

// Ends every process in the named branches, apart from the asker's own branch, and returns how many
// there were. Returns none if the asker isn't a login. A case that this empties stays open until
// the next review or reaping.
pub fn Governor.kill(edit self, asker: Slot, name: BranchName, now: Duration) -> Int? {
  spec before = old @processes.slots
  spec login = (old @processes).at(asker).pid
  claim never allocates

  // A login can always kill, and nothing else can.
  claim (result is not none) == ((old @processes).at(asker).role is :login)
  claim if result is none { identical(self, old self) }

  // It leaves nothing of the branches that it names, and ends nothing else.
  claim @processes.slots.size == before.size
  claim if result is some(ended) {
    ended == before.count(held => is_named(held, name, old @tree.records, unless: login))
      and every slot, held in before {
        @processes.slots[slot]
          == if is_named(held, name, old @tree.records, unless: login) { none } else { held }
      }
  }

  // The owner never kills the login that's asking.
  claim @processes.slots[asker] == before[asker]

  // A kill isn't counted among the ended branches of any case.
  claim @cases == old @cases and @ended == old @ended

  if not @is_login(asker) { return none }

  // They're all found first, since a death can drop the record of a founder who has exited.
  own = @processes.at(asker).pid
  searched = @processes.high_water
  for slot in 0..searched {
    invariant every seen in 0..slot {
      seen < @victims.size
        and (@victims[seen] is not none)
          == is_named(before[seen], name, old @tree.records, unless: login)
    }

    @victims[slot] = @named_founder(u32(slot), name, unless: own)
  }

  var ended = 0
  for slot in 0..searched {
    invariant ended
      == before[..slot].count(held => is_named(held, name, old @tree.records, unless: login))
    invariant every i, held in before {
      @processes.slots[i]
        == if i < slot and is_named(held, name, old @tree.records, unless: login) {
          none
        } else {
          held
        }
    }

    if @victims[slot] is none { continue }
    @exit(u32(slot), now)
    ended += 1
  }

  ended
}

// For each slot that the last kill emptied, the pid of the eldest founder that it named there. Read
// this straight after the kill.
pub fn Governor.last_victims(self) -> [Int?] { @victims[..@processes.high_water] }

// Returns the pid of the eldest founder of a named branch that a slot's process is in.
fn Governor.named_founder(self, slot: Slot, name: BranchName, unless: Int) -> Int? {
  claim (result is not none) == is_named(@processes.slots[slot], name, @tree.records, unless)

  process = try @processes.slots[slot]
  @tree.at(try @tree.find_named(process.home, name, unless)).founder.pid
}

// Marks every process in the named branches that isn't condemned, and returns how many there are.
// Returns none if the asker isn't a login.
pub fn Governor.spare(edit self, asker: Slot, name: BranchName) -> Int? {
  spec before = old @processes.slots
  claim never allocates

  // A login can always spare, and nothing else can.
  claim (result is not none) == ((old @processes).at(asker).role is :login)
  claim if result is none { identical(self, old self) }

  // It marks just those, counts them whether or not they were marked before, and ends nobody.
  claim @processes.slots.size == before.size
  claim if result is some(spared) {
    spared == before.count(held => (old self).can_spare(held, name))
      and every slot, held in before {
        @processes.slots[slot] == if (old self).can_spare(held, name) { marked(held) } else { held }
      }
  }

  if not @is_login(asker) { return none }
  var spared = 0
  for slot in 0..@processes.high_water {
    invariant has_same_founders(old @tree.records, @tree.records)
    invariant spared == before[..slot].count(held => (old self).can_spare(held, name))
    invariant every i, held in before {
      @processes.slots[i]
        == if i < slot and (old self).can_spare(held, name) { marked(held) } else { held }
    }

    if @spare_if_named(u32(slot), name) { spared += 1 }
  }

  spared
}

// Returns whether the slot has a process that's named and isn't condemned.
fn Governor.spare_if_named(edit self, slot: Slot, name: BranchName) -> Bool {
  spec held = (old @processes.slots)[slot]
  claim result == (old self).can_spare(held, name)
  claim @processes.slots
    == (old @processes.slots).with_item_at(slot, if result { marked(held) } else { held })
  claim has_same_founders(old @tree.records, @tree.records)

  Process { home, is_spared, .. } = @processes.slots[slot] else return false
  proof condemned_if_under_case(self, slot)
  if @tree.find_named(home, name) is none or @condemned_case(home) is not none { return false }
  if not is_spared {
    @processes.mark_spared(slot)
    @tree.count_spared(home, 1)
    proof families_after(old @processes.slots, slot, marked(held), @processes.reserved_slots())
    proof spared_after(old @processes.slots, slot, marked(held))
    proof pids_after(old @processes.slots, slot, marked(held))
  }

  true
}

// Call this once in each review interval, while any case is open.
pub fn Governor.review(edit self, now: Duration) {
  claim never allocates
  claim @processes == old @processes
  claim (old @condemned).is_prefix_of(@condemned)
  claim every b in 0..@tree.records.size { is_fairly_reviewed(old self, self, b, now) }

  @outbox_size = 0
  @close_empty_cases(now)

  // If branches have to go to make room, ending the largest may be enough.
  var largest: Branch? = none, most_live = 0

  // Closing a case moves the last one into its place.
  for index in reverse 0..@open_cases {
    invariant index <= @open_cases
    invariant @outbox_size + index + Int(largest is not none) <= @outbox.size
    invariant (old @condemned).is_prefix_of(@condemned)
    invariant @processes == old @processes and @tree.records.size == (old @tree.records).size
    invariant every b in 0..@tree.records.size {
      if is_still_waiting(@tree.records[b], index) {
        is_untouched(old self, self, b)
      } else {
        is_fairly_reviewed(old self, self, b, now)
      }
    }

    invariant if largest is some(b) {
      @is_in_the_way(b, now) and not is_still_waiting(@tree.records[b], index)
    }

    Case { branch, is_condemned, .. } = @cases[index]
    live = Int(@tree.at(branch).live)
    spec before = self
    prove is_untouched(old self, self, branch)
    if not is_condemned and @review_case(index, now) is :condemn_for_room and live > most_live {
      (largest, most_live) = (branch, live)
    }

    prove is_fairly_reviewed(before, self, branch, now)
    prove is_fairly_reviewed(old self, self, branch, now) by {
      untouched_then_reviewed(old self, before, self, branch, now)
    }

    prove every b in 0..@tree.records.size {
      if b != branch and is_fairly_reviewed(old self, before, b, now) {
        is_fairly_reviewed(old self, self, b, now)
      }
    } by {
      reviewed_then_untouched(old self, before, self, b, now)
    }
  }

  if largest is some(branch) and not @is_reaping() {
    spec before = self
    proof none_is_condemned(@cases, @open_cases)
    prove @is_in_the_way(branch, now)
    @condemn(@tree.at(branch).pin else panic("its case is open"), now)
    prove every b in 0..@tree.records.size { is_fairly_reviewed(old self, self, b, now) } by {
      prove is_fairly_reviewed(old self, before, b, now)
    }
  }
}

// Carries out the verdict on one case, unless it's to be condemned for room.
fn Governor.review_case(edit self, index: Size, now: Duration) -> Verdict {
  proved require @outbox_size < @outbox.size
  proved require index < @open_cases and not @cases[index].is_condemned
  spec own = (old @cases)[index].branch
  claim @open_cases >= index and (old @condemned).is_prefix_of(@condemned)
  claim @tree.records.size == (old @tree.records).size
  claim @outbox_size
    == old @outbox_size + Int(
      result is :condemn | :release
        or (result is :reprieve and not (old @cases)[index].was_reprieved)
    )
  claim is_fairly_reviewed(old self, self, own, now)
  claim every b in 0..@tree.records.size { b == own or is_untouched(old self, self, b) }
  claim every b in 0..@tree.records.size {
    is_still_waiting(@tree.records[b], index) == is_still_waiting((old @tree.records)[b], index)
  }

  claim if result is :condemn_for_room { @is_in_the_way(own, now) }

  Case { branch, shape, was_reprieved, .. } = @cases[index]
  found = @examine(branch, shape, now)
  verdict = @cases[index].review(found, now)
  match verdict {
    :condemn => @condemn(index, now)
    :release => @close_case(index, :released, now)
    :reprieve => if not was_reprieved { @announce(:kept, index, now) }
    :keep | :strike | :condemn_for_room => {}
  }

  verdict
}

// Whether a process is a login itself, and not just descended from one.
pub fn Governor.is_login(self, slot: Slot) -> Bool { @processes.at(slot).role is :login }

// The open case on this very branch.
pub fn Governor.case_of(self, branch: Branch) -> Case? { @cases[try @tree.at(branch).pin] }

pub fn Governor.is_reaping(self) -> Bool { @condemned_cases > 0 }

// Ends one condemned process, and returns its slot. Returns none if they're all gone.
//
// Each call goes on from where the last one stopped. A condemned branch gains no members, so one
// pass over the table is enough to end it.
pub fn Governor.reap(edit self, now: Duration) -> Slot? {
  claim never allocates

  // Nobody else is ended.
  claim if result is some(slot) {
    (old self).is_condemned(slot)
      and @processes.slots == (old @processes.slots).with_item_at(slot, none)
  } else {
    @processes == old @processes
  }

  // It only gives up when none of them is left.
  claim if result is none {
    every slot in 0..@processes.slots.size {
      not descends_from_any(@processes.slots[slot], @condemned)
    }
  }

  @outbox_size = 0
  spec first = @next_to_reap
  spec size = @processes.slots.size
  for _step in 0..@processes.slots.size {
    invariant size == 0
      or @next_to_reap == if first + _step < size { first + _step } else { first + _step - size }
    invariant every seen in 0..size {
      if first <= seen < first + _step or seen + size < first + _step {
        not descends_from_any(@processes.slots[seen], @condemned)
      }
    }

    slot = u32(@next_to_reap)
    @next_to_reap = (@next_to_reap + 1) % @processes.slots.size
    proof condemned_if_under_case(self, slot)
    if @processes.slots[slot] is some(process) and @condemned_case(process.home) is some(index) {
      @cases[index].ended += 1
      @exit(slot, now)
      return slot
    }
  }

  @close_empty_cases(now)
  none
}

fn Governor.create(
  edit self,
  parent: Branch,
  ancestors: ProofOnly<List<Int>>,
  program: Program,
  role: Role,
  is_spared: Bool,
  now: Duration,
) -> Slot? {
  proved require @tree.is_home_of(parent, ancestors) and every pid in ancestors { pid <= @last_pid }
  proved require every founder in @condemned { not ancestors.has(founder) }
  proved require role is not :login or ancestors.size == 0
  claim (result is not none) == (old @processes).has_room(role)
  claim is_only_change(old @processes.slots, @processes.slots, filled: result)
  claim if result is some(slot) {
    @processes.slots[slot] is some(child)
      and child.role == role
      and child.is_spared == is_spared
      and child.line == ancestors + [child.pid]
      and not descends_from_any(child, @condemned)
  }

  if not @processes.has_room(role) { return none }
  @last_pid += 1
  founder = Founder { pid: @last_pid, program }
  is_ordinary = @processes.room() > 0
  home = @tree.add_birth(parent, founder, is_ordinary, fading.tick_at(now), ancestors)
  if is_spared { @tree.count_spared(home, 1) }
  child = Process {
    pid: @last_pid,
    home,
    role,
    is_spared,
    line: proof_only(ancestors + [@last_pid]),
  }

  slot = @processes.admit(child) else panic("there was room")
  proof birth_keeps_homes(old @processes.slots, old @tree, @tree, slot, child)
  proof newborn_has_no_family(old @processes.slots, @last_pid)
  proof newborn_has_no_family((old @processes.slots)[@processes.reserved_slots()..], @last_pid)
  proof families_after(old @processes.slots, slot, child, @processes.reserved_slots())
  proof spared_after(old @processes.slots, slot, child)
  proof pids_after(old @processes.slots, slot, child)
  slot
}

fn Governor.space(self) -> Space {
  Space { slots: @processes.ordinary_slots(), room: @processes.room() }
}

fn Governor.book_turn(edit self, index: Size, home: Branch, now: Duration) -> Duration {
  delay = policy.fork_delay(@processes.room(), @open_cases)
  @cases[index].book_turn(is_founder: home == @cases[index].branch, now, delay)
}

// Returns whether a fork whose turn has come is within its queue's limit, and counts it if so.
fn Governor.let_through(edit self, index: Size, home: Branch, now: Duration) -> Bool {
  limit = policy.fork_limit(@processes.room(), @open_cases)
  @meters[index][Int(home == @cases[index].branch)].admit(now, limit)
}

// A fork only counts as delayed once, however often it's told to wait.
fn Governor.delay(edit self, asker: Slot, index: Size, until: Duration) -> Answer {
  claim result == :wait(until) and are_same_cases(old @cases, @cases)
  claim @tree.records.size == (old @tree.records).size
  claim every b in 0..@tree.records.size { @strikes_on(b) == (old self).strikes_on(b) }

  if not replace(edit @is_delayed[asker], true) {
    @cases[index].delayed += 1
    @tree.count_waiting(@processes.at(asker).home, 1)
  }

  :wait(until)
}

fn Governor.leave_queue(edit self, slot: Slot) {
  claim lineage.has_same_members(old @tree.records, @tree.records)

  @turns[slot] = none
  if replace(edit @is_delayed[slot], false) { @tree.count_waiting(@processes.at(slot).home, -1) }
}

// Whether a process is, or descends from, the founder of a condemned branch.
spec fn Governor.is_condemned(self, slot: Slot) -> Bool {
  slot < @processes.slots.size and descends_from_any(@processes.slots[slot], @condemned)
}

spec fn Governor.is_around(self, index: Int, home: Branch) -> Bool {
  0 <= index < @open_cases
    and home < @tree.records.size
    and @tree.records[home].is_inside(@tree.records[@cases[index].branch])
}

fn Governor.condemned_case(self, home: Branch) -> u32? {
  proved require lineage.is_in_use(@tree.records, home)
  claim if result is some(i) {
    @is_around(i, home) and @cases[i].is_condemned
  } else {
    every i in 0..@open_cases { not (@is_around(i, home) and @cases[i].is_condemned) }
  }

  if @condemned_cases == 0 { none } else { @nearest_case(home, case => case.is_condemned) }
}

// Returns the position of the case on the smallest branch around `home` that has one of that kind.
fn Governor.nearest_case(self, home: Branch, matches: fn(Case) -> Bool) -> u32? {
  proved require lineage.is_in_use(@tree.records, home)
  claim if result is some(i) {
    @is_around(i, home) and matches(@cases[i])
  } else {
    every i in 0..@open_cases { not (@is_around(i, home) and matches(@cases[i])) }
  }

  if @open_cases == 0 { return none }
  var branch = home
  while branch != lineage.kernel {
    invariant every i in 0..@open_cases {
      if @is_around(i, branch) { @is_around(i, home) }
    }

    invariant every i in 0..@open_cases {
      if @is_around(i, home) and matches(@cases[i]) { @is_around(i, branch) }
    }

    proof lineage.walk_up(@tree, branch)
    if @tree.at(branch).pin is some(index) and matches(@cases[index]) { return index }
    branch = @tree.at(branch).parent
  }

  none
}

// Tells each case around `home` of a fork, if it answers for that one. Returns the position of the
// nearest case that delays the fork.
fn Governor.press_cases(edit self, home: Branch, now: Duration) -> u32? {
  claim are_same_cases(old @cases, @cases)

  if @open_cases == 0 { return none }
  tick = fading.tick_at(now)
  var branch = home, is_in_new_child = false, delayer: u32? = none
  while branch != lineage.kernel {
    record = @tree.at(branch)
    if record.pin is some(index) {
      edit case = @cases[index]
      answers = case.answers_for_fork(branch == home, is_in_new_child)
      if answers { case.last_pressed = now }
      if answers or case.delays_every_fork(record.inner_runaways()) { delayer = delayer else index }
    }

    is_in_new_child = fading.is_within_half_life(record.founded, tick)
    branch = record.parent
  }

  delayer
}

// Looks along a fork's ancestry for a branch that should be slowed, and isn't yet.
fn Governor.find_suspect(edit self, asker: Slot, home: Branch, now: Duration) -> (Branch, Shape)? {
  proved require @tree.is_branch(home)
  claim if result is some((branch, _)) { is_above(@tree.records, branch, home) }
  claim if result is some((branch, :spreading)) { @is_to_blame_for_table(branch, now) }

  if @nearest_case(home, case => case.shape is :copying) is not none { return none }
  if @find_copier(home, now) is some(branch) { return (branch, :copying) }
  if @nearest_case(home, case => case.shape is :spreading) is not none { return none }
  if @is_spawning(asker, home, now) { return (home, :spawning) }
  (try @find_spreader(home, now), :spreading)
}

// Part of a self-copying family would grow back from the rest, so the smallest branch that's
// responsible for one is that of its eldest copier. The young generations of a steady family always
// seem to grow, so they're cleared by the growth of their elders. An ancestor that hasn't copied
// itself has no say, since it may have other work under it.
fn Governor.find_copier(self, home: Branch, now: Duration) -> Branch? {
  proved require @tree.is_branch(home)
  claim if result is some(branch) { is_above(@tree.records, branch, home) }

  tick = fading.tick_at(now)
  threshold = policy.threshold(:copying, @space())
  var branch = home, copier: Branch? = none
  while branch != lineage.kernel {
    invariant lineage.is_in_use(@tree.records, branch)
    invariant every b in 0..@tree.records.size {
      if is_above(@tree.records, b, branch) { is_above(@tree.records, b, home) }
    }

    record = @tree.at(branch)
    if record.live >= threshold {
      copies = record.counts.read(tick).copies
      if copies > 0 and record.counts.family_growth(tick) < threshold {
        copier = none
      } else if copies >= policy.least_copies {
        copier = branch
      }
    }

    branch = record.parent
  }

  copier
}

// This is the last resort, for a family that filled the table too slowly to be noticed, or before
// any program in it had recurred. The smallest branch that holds half is blamed, or nobody is.
fn Governor.find_spreader(self, home: Branch, now: Duration) -> Branch? {
  proved require @tree.is_branch(home)
  claim if result is some(branch) { is_above(@tree.records, branch, home) }
  claim if result is some(branch) { @is_to_blame_for_table(branch, now) }

  if @processes.room() > 0 { return none }
  threshold = policy.threshold(:spreading, @space())
  least_own = policy.least_own_growth(@space())
  var branch = home, holder: Branch? = none
  while branch != lineage.kernel and @tree.at(branch).pins == 0 {
    invariant lineage.is_in_use(@tree.records, branch)
    invariant every b in 0..@tree.records.size {
      if is_above(@tree.records, b, branch) { is_above(@tree.records, b, home) }
    }

    growth = @tree.at(branch).counts.read(fading.tick_at(now)).long_growth
    if @tree.is_smallest_with_half(branch) and growth >= least_own { holder = branch }

    // The holder, or a branch around it, has to have taken half of the table in the last hours.
    if holder is not none and growth >= threshold { return holder }
    branch = @tree.at(branch).parent
  }

  none
}

fn Governor.is_spawning(edit self, asker: Slot, branch: Branch, now: Duration) -> Bool {
  proved require @tree.is_branch(branch)

  threshold = policy.threshold(:spawning, @space())
  record = @tree.at(branch)

  could_be = record.live >= threshold
    and record.pin is none
    and record.counts.read(fading.tick_at(now)).growth >= threshold
  if not could_be or now < @next_examined[asker] { return false }

  // The last test visits the branch's children, so the more there are, the less often it's made.
  @next_examined[asker] = now + Int(record.children) * 1us
  @examine(branch, :spawning, now).growth >= threshold
}

fn Governor.examine(self, branch: Branch, shape: Shape, now: Duration) -> Findings {
  proved require @tree.is_branch(branch)
  spec founder = @tree.records[branch].founder.pid
  spec ordinary = @processes.slots[@processes.reserved_slots()..]

  // Apart from the growth, the findings are what a count of the whole table would give.
  claim result.live == family_size(@processes.slots, founder)
    and result.held == family_size(ordinary, founder)
  claim result.space.slots == ordinary.size
    and result.space.room == ordinary.count(held => held is none)
  claim result.holds_spared == (spared_in(@processes.slots, founder) > 0)
  claim result.inner_cases == lineage.flagged_below(@tree.records, :pinned, founder)
  claim result.inner_runaways == lineage.flagged_below(@tree.records, :runaway, founder)
  claim result.size
    == if shape is :spawning {
      lineage.child_count(@tree.records, branch) + residents_of(@processes.slots, branch)
    } else {
      result.live
    }

  proof lineage.flags_apart_from_own(@tree, branch)
  proof lineage.children_are_counted(@tree, branch)
  tick = fading.tick_at(now)
  record = @tree.at(branch)
  counts = record.counts.read(tick)
  total = if shape is :spreading { counts.long_growth } else { counts.growth }
  var growth = total, size = Int(record.live), orphans = 0, has_large_child = false
  if shape is :spawning {
    // A large or an old child answers for its own growth, as a build does to the shell that started
    // it.
    @tree.each_child(branch, child => {
      part = child.counts.read(tick).growth
      has_quarter = Int(child.live) * 4 >= record.live
      is_large = has_quarter or part * 2 >= total
      if is_large or not fading.is_within_half_life(child.founded, tick) { growth -= part }
      if has_quarter { has_large_child = true }
      if child.has_exited { orphans += child.live }
    })

    size = Int(record.children) + record.residents
  }

  Findings {
    size,
    growth,
    live: record.live,
    held: record.slots,
    leaves_orphans: orphans * 2 >= record.live,
    has_large_child,
    holds_spared: record.spared > 0,
    has_waiting_fork: record.waiting > 0,
    inner_cases: record.pins - u32(record.pin is not none),
    inner_runaways: record.inner_runaways(),
    space: @space(),
  }
}

// A branch that was slowed for another reason, and turns out to copy itself, starts afresh. Only
// its meters carry over, and the forks that it has had delayed, as they haven't been reported yet.
fn Governor.open_case(edit self, branch: Branch, shape: Shape, now: Duration) {
  proved require @outbox_size == 0
  proved require @tree.is_branch(branch)
  proved require not @condemned.has(@tree.records[branch].founder.pid)
  proved require shape is not :spreading or @is_to_blame_for_table(branch, now)
  claim @tree.records.size == (old @tree.records).size
  claim every b in 0..@tree.records.size {
    @strikes_on(b) == 0 or @strikes_on(b) == (old self).strikes_on(b)
  }

  pin = @tree.at(branch).pin
  if pin is none and @open_cases == @cases.size { return }
  index = pin else u32(@open_cases)
  delayed = if pin is none { 0 } else { @cases[index].delayed }
  peak = @examine(branch, shape, now).size
  @cases[index] = Case { branch, shape, peak, last_pressed: now, delayed }
  if pin is none {
    @meters[index] = new_meters
    @tree.pin(branch, index)
    @open_cases += 1
  }

  @tree.set_runaway(branch, @cases[index].is_runaway())
  @announce(:slowed, index, now)
}

fn Governor.condemn(edit self, index: Size, now: Duration) {
  proved require @outbox_size < @outbox.size
  proved require index < @open_cases and not @cases[index].is_condemned
  spec founder = (old @tree.records)[(old @cases)[index].branch].founder.pid

  // This is checked against the process table and true ancestry, and not against the findings.
  proved require has_had_warnings(@cases[index], now)
  proved require spared_in(@processes.slots, founder) == 0
  proved require @cases[index].shape is :copying
    or @starts_runaways(founder)
    or @is_crowding(founder)
  claim @outbox_size == old @outbox_size + 1
  claim @condemned == old @condemned + [founder]
  claim @cases
    == (old @cases).with_item_at(index, Case { ..(old @cases)[index], is_condemned: true })

  @cases[index].is_condemned = true
  @condemned_cases += 1
  @condemned = proof_only(@condemned + [@tree.records[@cases[index].branch].founder.pid])
  proof lineage.founders_differ(@tree, @cases[index].branch)
  @tree.set_runaway(@cases[index].branch, @cases[index].is_runaway())
  @announce(:condemned, index, now)
}

fn Governor.close_empty_cases(edit self, now: Duration) {
  proved require @outbox_size == 0
  claim @outbox_size + @open_cases == old @open_cases
  claim @tree.records.size == (old @tree.records).size
  claim every b in 0..@tree.records.size {
    is_untouched(old self, self, b)
      or ((old @tree.records)[b].live == 0 and @tree.records[b].pin is none)
  }

  for index in reverse 0..@open_cases {
    invariant @outbox_size + @open_cases == old @open_cases

    if @tree.at(@cases[index].branch).live == 0 { @close_case(index, :emptied, now) }
  }
}

fn Governor.close_case(edit self, index: Size, change: Change, now: Duration) {
  proved require index < @open_cases and @outbox_size < @outbox.size
  proved require not @cases[index].is_condemned or @tree.records[@cases[index].branch].live == 0
  claim @open_cases == old @open_cases - 1 and @outbox_size == old @outbox_size + 1
  spec closed = (old @cases)[index].branch
  claim @tree.records.size == (old @tree.records).size and @tree.records[closed].pin is none
  claim every b in 0..@tree.records.size { b == closed or is_untouched(old self, self, b) }
  claim every b in 0..@tree.records.size {
    if b != closed {
      @tree.records[b].pin
        == if (old @tree.records)[b].pin == @open_cases {
          u32.of(index)
        } else {
          (old @tree.records)[b].pin
        }
    }
  }

  @announce(change, index, now)
  if @cases[index].is_condemned {
    parent = @tree.at(@cases[index].branch).parent
    proof lineage.walk_up(@tree, closed)
    if @nearest_case(parent, _ => true) is some(outer) { @cases[outer].runaways_ended += 1 }
    @ended = proof_only(@ended + [@tree.records[closed]])
    proof lineage.founders_differ(@tree, closed)
    @condemned_cases -= 1
  }

  @tree.set_runaway(@cases[index].branch, false)
  @tree.unpin(@cases[index].branch)
  @open_cases -= 1
  if index < @open_cases {
    @cases[index] = @cases[@open_cases]
    @meters[index] = @meters[@open_cases]
    @tree.renumber_pin(@cases[index].branch, u32(index))
  }
}

// No call announces a case twice, so the outbox has room.
fn Governor.announce(edit self, change: Change, index: Size, now: Duration) {
  proved require @outbox_size < @outbox.size
  claim @outbox_size == old @outbox_size + 1

  case = @cases[index]
  record = @tree.at(case.branch)
  @outbox[@outbox_size] = Notice {
    change,
    case,
    founder: record.founder,
    counts: record.counts.read(fading.tick_at(now)),
    live: record.live,
    room: @processes.room(),
  }

  @outbox_size += 1
}

// The table is as it was, except that one empty slot may have been filled.
spec fn is_only_change(before: [Process?], after: [Process?], filled: Slot?) -> Bool {
  slot = filled else return after == before
  slot < before.size
    and after.size == before.size
    and before[slot] is none
    and after == before.with_item_at(slot, after[slot])
}

pub spec fn Governor.is_running(self, pid: Int) -> Bool { with_pid(@processes.slots, pid) > 0 }

spec fn has_pid(held: Process?, pid: Int) -> Bool { held is some(process) and process.pid == pid }
spec fn with_pid(slots: [Process?], pid: Int) -> Int { slots.count(held => has_pid(held, pid)) }

spec fn is_in_family(held: Process?, founder: Int) -> Bool {
  held is some(process) and process.line.has(founder)
}

spec fn descends_from_any(held: Process?, founders: [Int]) -> Bool {
  any founder in founders { is_in_family(held, founder) }
}

// Whether a process is, or descends from, a founder who has this name and still has a record. The
// founder whose pid is `unless` doesn't count.
spec fn is_named(held: Process?, name: BranchName, records: [Record], unless: Int?) -> Bool {
  any b in 0..records.size {
    records[b].is_linked
      and name.matches(records[b].founder)
      and records[b].founder.pid != unless
      and is_in_family(held, records[b].founder.pid)
  }
}

spec fn Governor.can_spare(self, held: Process?, name: BranchName) -> Bool {
  is_named(held, name, @tree.records, unless: none) and not descends_from_any(held, @condemned)
}

spec fn is_marked(held: Process?) -> Bool { held is some(process) and process.is_spared }
spec fn marked(held: Process?) -> Process? { Process { ..try held, is_spared: true } }

// How many of these slots are held by a founder and its descendants.
spec fn family_size(slots: [Process?], founder: Int) -> Int {
  slots.count(held => is_in_family(held, founder))
}

// How many of those are spared.
spec fn spared_in(slots: [Process?], founder: Int) -> Int {
  slots.count(held => is_marked(held) and is_in_family(held, founder))
}

// It has had ten strikes, and asked for a fork in the last second.
spec fn has_had_warnings(case: Case, now: Duration) -> Bool {
  case.strikes >= 10 and now - case.last_pressed <= 1s
}

// Three runaways are in it or were ended in it.
spec fn Governor.starts_runaways(self, founder: Int) -> Bool {
  lineage.flagged_below(@tree.records, :runaway, founder) + ended_below(@ended, founder) >= 3
}

spec fn Governor.free_reserved_slots(self) -> Int {
  @processes.slots[..@processes.reserved_slots()].count(held => held is none)
}

spec fn Governor.is_full(self) -> Bool {
  @processes.slots[@processes.reserved_slots()..].count(held => held is none) == 0
}

// No ordinary slot is free, and it holds a 16th of them.
spec fn Governor.is_crowding(self, founder: Int) -> Bool {
  ordinary = @processes.slots[@processes.reserved_slots()..]
  @is_full() and family_size(ordinary, founder) * 16 >= ordinary.size
}

// No ordinary slot is free, the branch holds half of them, and no smaller one inside it does. It
// grew by a quarter of them itself in the last hours, and by 8.
spec fn Governor.is_to_blame_for_table(self, branch: Int, now: Duration) -> Bool {
  @is_full()
    and lineage.is_least_half(@tree.records, branch, @processes.ordinary_slots())
    and @tree.records[branch].counts.read(fading.tick_at(now)).long_growth
      >= max(@processes.ordinary_slots() / 4, 8)
}

// A review gives a branch one strike at most, and only if it asked for a fork in the last second,
// and has grown past its peak or finds the table full. A copier's tenth such strike always condemns
// it, unless it holds a spared process.
spec fn is_fairly_reviewed(before: Governor, after: Governor, b: Int, now: Duration) -> Bool {
  was = before.case_on(b) else return after.case_on(b) is none
  live = before.tree.records[b].live
  is_pressing = now - was.last_pressed <= 1s
  is_due = was.shape is :copying
    and not was.is_condemned
    and before.tree.records[b].spared == 0
    and was.strikes >= 9
    and is_pressing
    and live > max(was.peak, 0)
  case = after.case_on(b) else return not is_due
  has_grown = if was.shape is :spawning { case.peak > was.peak } else { live > was.peak }
  is_struck = case.strikes == was.strikes + 1 and is_pressing and (has_grown or before.is_full())
  (case.strikes == was.strikes or is_struck) and (case.is_condemned or not is_due)
}
