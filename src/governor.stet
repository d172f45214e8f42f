// The part that would live in a kernel. It's told of every fork and exit, and decides each fork.
//
// This file has its state, its promises, and the birth and death of a process. Each of its other
// jobs is a part in governor/.
part governor/blame, governor/cases, governor/queues, governor/reviews, governor/commands
part proofs/processes, proofs/census, proofs/reviews

import ./fading { Reading }
import ./fork_queue { Place }
import ./lineage { Branch, BranchName, Founder, Lineage, Program, Record }
import ./policy { Case, Findings, Shape, Space, Summary, Verdict }
import ./process_table { Process, ProcessTable, Role, Slot }

// With `wait`, the process has to ask again at that time. Only a condemned process is denied.
pub type Answer = born(Slot) | wait(until: Duration) | no_room | denied

pub type Governor {
  pub readonly processes: ProcessTable,
  pub readonly tree: Lineage,
  places: List<Place?>,           // For each slot, its place in a queue, if its fork is in one.
  next_examined: List<Duration>,  // For each slot, when its fork may next look at its children.
  victims: List<Int?>,            // For each slot, the named founder that the last kill found.
  cases: List<Case>,              // A case's branch is pinned with its position here.
  pub readonly open_cases: Size = 0,
  condemned_cases: Size = 0,
  next_to_reap: Size = 0,
  outbox: List<Notice>,
  outbox_size: Size = 0,
  last_pid: Int = 0,

  // The founder of every branch that was ever condemned.
  condemned: ProofOnly<List<Int>> = proof_only([]),

  // The last record of each of those that has since been emptied.
  ended: ProofOnly<List<Record>> = proof_only([]),
}
  // A condemned branch gains no new members.
  claim every pub method {
    every slot, held in @processes.slots {
      if descends_from_any(held, old @condemned) { (old @processes.slots).get(slot) == some(held) }
    }
  }

  // Nothing outside a condemned branch is ended. An exit is the process's own doing. `kill` says
  // exactly whom it ends, and `spare` that it only changes who is spared.
  claim every pub method except [exit, kill, spare] {
    every slot, held in old @processes.slots {
      if held is not none and not descends_from_any(held, old @condemned) {
        @processes.slots.get(slot) == some(held)
      }
    }
  }

  // A spared process keeps its slot and its mark until it exits or a login kills it.
  claim every pub method except [exit, kill] {
    every slot, held in old @processes.slots {
      if is_spared_process(held) { @processes.slots.get(slot) == some(held) }
    }
  }

  // No condemned branch holds a spared process.
  claim every held in @processes.slots {
    not (is_spared_process(held) and descends_from_any(held, @condemned))
  }

  // The reserve keeps its size.
  claim every pub method {
    @processes.reserved_slots() == (old @processes).reserved_slots()
  }

  // Only a review condemns, and that's never taken back.
  claim every pub method except [review] { @condemned == old @condemned }

  // A case opens with no strikes, and only a review gives one.
  claim every pub method except [review] {
    every b in 0..@tree.records.size {
      @strikes_on(b) == 0 or @strikes_on(b) == (old self).strikes_on(b)
    }
  }

  // A login has no parent, so nothing that was forked passes for one.
  claim every held in @processes.slots {
    if held is some(process) and process.role is :login { process.line == [process.pid] }
  }

  // A process is under a record exactly if it descends from the record's founder, whoever has
  // exited.
  claim are_at_home(@processes.slots, @tree)
  claim are_residents_counted(@processes.slots, @tree.records)
  claim are_pids_spent(@processes.slots, @tree.records, @last_pid)

  // A founder is recorded as exited exactly if no process has its pid.
  claim are_exits_recorded(@processes.slots, @tree.records)

  // A record's numbers of members, ordinary slots and spared are those of its founder's whole
  // family.
  claim are_members_counted(@processes.slots, @processes.reserved_slots(), @tree.records)
  claim are_spared_counted(@processes.slots, @tree.records)
  claim @tree.ordinary_slots == @processes.ordinary_slots()

  // There are two records for each process and each case that there could be.
  claim @tree.records.size == 2 * (@processes.slots.size + @cases.size) + 1
  claim lineage.holder_count(@tree.records)
    == @processes.slots.count(held => held is not none) + @open_cases

  claim are_pinned(@cases, @open_cases, @tree.records)

  // A runaway is a branch that's slowed for copying itself, or has been condemned.
  claim are_runaways_recorded(@cases, @open_cases, @tree.records)

  claim @open_cases <= @cases.size and @condemned_cases == condemned_count(@cases, @open_cases)
  claim @outbox.size == @cases.size and @outbox_size <= @outbox.size
  claim @next_to_reap < max(@processes.slots.size, 1)

  // A condemned branch's case stays open until its last member has gone.
  claim are_condemnations_recorded(@cases, @open_cases, @tree.records, @condemned)
  claim every founder in @condemned {
    founder <= @last_pid
      and (family_size(@processes.slots, founder) == 0 or has_case(@tree.records, founder))
  }

  claim are_ended_counted(@cases, @open_cases, @tree.records, @ended)
  claim are_ended_once(@ended, @condemned, @tree.records)

// As a constant, this is all zeros, even in its padding. So cases take no memory until they're
// used.
const blank_case = Case { branch: lineage.kernel, shape: :copying, peak: 0, last_pressed: 0s }

// This is the only function here that allocates.
pub fn Governor.new(slots: Size, reserved: Size, max_depth: Size = 64) -> Governor {
  claim result.processes.slots.size == slots and result.processes.reserved_slots() == reserved

  // It takes several processes to open a case. If these do run out, a suspect waits for one to
  // close.
  max_cases = slots / 8 + 1
  counts = Reading { births: 0, deaths: 0, copies: 0, growth: 0, long_growth: 0 }
  founder = Founder { pid: 0, program: 0 }
  notice = Notice { change: :slowed, case: blank_case.summary(), founder, counts, live: 0, room: 0 }
  Governor {
    processes: ProcessTable(slots, reserved),
    tree: Lineage(holders: slots + max_cases, ordinary_slots: slots - reserved, max_depth),
    places: List<Place?>.filled(slots, none),
    next_examined: List.filled(slots, 0s),
    victims: List<Int?>.filled(slots, none),
    cases: List.filled(max_cases, blank_case),
    outbox: List.filled(max_cases, notice),
  }
}

// Starts a process that has no parent. Returns none if there's no slot for it.
pub fn Governor.launch(edit self, program: Program, is_login: Bool, now: Duration) -> Slot? {
  spec role = if is_login { Role.login } else { Role.ordinary }
  claim never allocates
  claim (result is not none) == (old @processes).has_room(role)
  claim is_only_change(old @processes.slots, @processes.slots, filled: result)
  claim if result is some(slot) {
    @processes.at(slot).role == role
      and @processes.at(slot).line == [@processes.at(slot).pid]
      and not @processes.at(slot).is_spared
  }

  // The owner is only kept out by an earlier login's own process, and never by what one started.
  claim if is_login and result is none {
    any slot in 0..@processes.reserved_slots() {
      @processes.slots[slot] is some(other) and other.role is :login and other.line.size == 1
    }
  }

  given: Role = if is_login { :login } else { :ordinary }
  @create(lineage.kernel, proof_only([]), program, given, is_spared: false, now)
}

pub fn Governor.fork(edit self, parent: Slot, program: Program, now: Duration) -> Answer {
  claim never allocates

  // A condemned process never gets a child, and no other is denied one.
  claim (result is :denied) == (old self).is_condemned(parent)
  claim if result is :born(child) {
    is_only_change(old @processes.slots, @processes.slots, filled: child)
      and (@processes.at(child).role is :ordinary)
        == ((old @processes).at(parent).role is :ordinary)
      and @processes.at(child).line == (old @processes).at(parent).line + [@processes.at(child).pid]
  } else {
    @processes.slots == old @processes.slots
  }

  // A spared process's children are spared too, and no others are born so.
  claim if result is :born(child) {
    @processes.at(child).is_spared == (old @processes).at(parent).is_spared
  }

  claim if result is :no_room { (old self).is_full() }

  // A fork never takes the last free reserved slot.
  claim if result is :born(child) and child < @processes.reserved_slots() {
    (old self).free_reserved_slots() >= 2
  }

  // A login's family may take the others, unless it's slowed.
  claim if result is :no_room and @processes.at(parent).role is not :ordinary {
    @free_reserved_slots() <= 1
      or any i in 0..@open_cases { @is_around(i, @processes.at(parent).home) }
  }

  @outbox_size = 0
  Process { home, role, is_spared, line, .. } = @processes.at(parent)
  proof condemned_if_under_case(self, parent)
  if @condemned_case(home) is some(index) {
    @cases[index].denied += 1
    @leave_queue(parent)
    return :denied
  }

  if @find_suspect(parent, home, now) is some((branch, shape)) { @open_case(branch, shape, now) }
  delayer = @press_cases(home, now)
  if delayer is some(index) {
    turn = @join_queue(parent, index, home, now)
    if turn > now {
      return @delay(parent, index, until: min(turn, now + longest_wait))
    }
  }

  // A slowed branch is kept out of the reserve, even if it's the owner's.
  if @processes.room() == 0 {
    is_slowed = @nearest_case(home, _ => true) is not none
    if is_slowed or not @processes.has_room(role.of_child()) { return :no_room }
  }

  if delayer is some(index) and not @let_through(index, home, now) {
    return @delay(parent, index, until: now + longest_wait)
  }

  @leave_queue(parent)
  :born(@create(home, line, program, role.of_child(), is_spared, now) else panic("there was room"))
}

pub fn Governor.exit(edit self, slot: Slot, now: Duration) {
  claim never allocates
  claim @processes.slots == (old @processes.slots).with_item_at(slot, none)

  @leave_queue(slot)
  proof leaver_holds_a_slot(self, slot)
  @next_examined[slot] = 0s
  is_ordinary = slot >= @processes.reserved_slots()
  Process { pid, home, is_spared, .. } = @processes.remove(slot)
  if @tree.at(home).founder.pid == pid { @tree.record_exit(home) }
  if is_spared { @tree.count_spared(home, -1) }
  prove are_at_home(@processes.slots, @tree)
  @tree.add_death(home, is_ordinary, fading.tick_at(now))

  // Everyone else's home still has a resident, so its record wasn't dropped.
  prove are_residents_counted(@processes.slots, @tree.records)
  prove every held in @processes.slots {
    if held is some(other) { @tree.records[other.home].residents > 0 }
  }

  proof families_after(old @processes.slots, slot, none, @processes.reserved_slots())
  proof spared_after(old @processes.slots, slot, none)
  proof pids_after(old @processes.slots, slot, none)
}

fn Governor.create(
  edit self,
  parent: Branch,
  ancestors: ProofOnly<List<Int>>,
  program: Program,
  role: Role,
  is_spared: Bool,
  now: Duration,
) -> Slot? {
  proved require @tree.is_home_of(parent, ancestors) and every pid in ancestors { pid <= @last_pid }
  proved require every founder in @condemned { not ancestors.has(founder) }
  proved require role is not :login or ancestors.size == 0
  claim (result is not none) == (old @processes).has_room(role)
  claim is_only_change(old @processes.slots, @processes.slots, filled: result)
  claim if result is some(slot) {
    @processes.slots[slot] is some(child)
      and child.role == role
      and child.is_spared == is_spared
      and child.line == ancestors + [child.pid]
      and not descends_from_any(child, @condemned)
  }

  if not @processes.has_room(role) { return none }
  @last_pid += 1
  founder = Founder { pid: @last_pid, program }
  is_ordinary = @processes.room() > 0
  home = @tree.add_birth(parent, founder, is_ordinary, fading.tick_at(now), ancestors)
  if is_spared { @tree.count_spared(home, 1) }
  child = Process {
    pid: @last_pid,
    home,
    role,
    is_spared,
    line: proof_only(ancestors + [@last_pid]),
  }

  slot = @processes.admit(child) else panic("there was room")
  proof birth_keeps_homes(old @processes.slots, old @tree, @tree, slot, child)
  proof newborn_has_no_family(old @processes.slots, @last_pid)
  proof newborn_has_no_family((old @processes.slots)[@processes.reserved_slots()..], @last_pid)
  proof families_after(old @processes.slots, slot, child, @processes.reserved_slots())
  proof spared_after(old @processes.slots, slot, child)
  proof pids_after(old @processes.slots, slot, child)
  slot
}

fn Governor.space(self) -> Space {
  Space { slots: @processes.ordinary_slots(), room: @processes.room() }
}
