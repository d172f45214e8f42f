// The part that would live in a kernel. It's told of every fork and exit, and decides each fork.
import ./fading
import ./lineage { Branch, Founder, Lineage, Program }
import ./process_table { Process, ProcessTable, Slot }

pub type Governor {
  pub readonly processes: ProcessTable,
  pub readonly tree: Lineage,
  last_pid: Int,
}

pub type Answer = born(Slot) | no_room

// This is the only function here that allocates.
pub fn Governor.new(slots: Size, reserved: Size, max_depth: Size = 64) -> Governor {
  Governor {
    processes: ProcessTable(slots, reserved),
    tree: Lineage(holders: slots, max_depth),
    last_pid: 0,
  }
}

// Starts a process that has no parent. Returns none if there's no slot for it.
pub fn Governor.launch(edit self, program: Program, is_login: Bool, now: Duration) -> Slot? {
  @create(lineage.kernel, program, is_login, now)
}

pub fn Governor.fork(edit self, parent: Slot, program: Program, now: Duration) -> Answer {
  Process { home, is_login, .. } = @processes.at(parent)
  :born(@create(home, program, is_login, now) else return :no_room)
}

pub fn Governor.exit(edit self, slot: Slot, now: Duration) {
  @tree.add_death(@processes.remove(slot).home, fading.tick_at(now))
}

fn Governor.create(
  edit self,
  parent: Branch,
  program: Program,
  is_login: Bool,
  now: Duration,
) -> Slot? {
  if not @processes.has_room(is_login) { return none }
  @last_pid += 1
  home = @tree.add_birth(parent, Founder { pid: @last_pid, program }, fading.tick_at(now))
  @processes.admit(Process { pid: @last_pid, home, is_login }) else panic("there was room")
}
