// What a record's counts of pins and of runaways stand for.
part of lineage

// How many pinned records were founded by `pid` or its descendants.
pub spec fn pins_under(records: [Record], pid: Int) -> Int {
  records.count(record => record.pin is not none and record.line.has(pid))
}

spec fn runaways_under(records: [Record], pid: Int) -> Int {
  records.count(record => record.is_runaway and record.line.has(pid))
}

spec fn are_pins_counted(records: [Record]) -> Bool {
  every b in 0..records.size {
    if records[b].is_linked {
      records[b].pins == pins_under(records, records[b].founder.pid)
    }
  }
}

spec fn are_runaways_counted(records: [Record]) -> Bool {
  every b in 0..records.size {
    if records[b].is_linked {
      records[b].runaways == runaways_under(records, records[b].founder.pid)
    }
  }
}

spec fn are_runaways_pinned(records: [Record]) -> Bool {
  every b in 0..records.size {
    if records[b].is_runaway { records[b].pin is not none }
  }
}

// Every record but one is a runaway or not as it was, and has the same line if it is.
proof fn runaways_after(before: [Record], after: [Record], changed: Int) {
  require 0 <= changed < after.size, after.size == before.size
  require every b in 0..after.size {
    (b == changed or after[b].is_runaway == before[b].is_runaway)
      and (after[b].line == before[b].line or not (after[b].is_runaway or before[b].is_runaway))
  }

  spec change = Int(after[changed].is_runaway) - Int(before[changed].is_runaway)
  claim every pid: Int {
    runaways_under(after, pid)
      == runaways_under(before, pid) + if before[changed].line.has(pid) { change } else { 0 }
  }
}

// Every record but one is pinned or not as it was, and has the same line if it is.
spec fn has_same_pins(before: [Record], after: [Record], changed: Int) -> Bool {
  after.size == before.size and every b in 0..after.size {
    (b == changed or (after[b].pin is none) == (before[b].pin is none))
      and (after[b].line == before[b].line or (after[b].pin is none and before[b].pin is none))
  }
}

proof fn pins_after(before: [Record], after: [Record], changed: Int) {
  require 0 <= changed < after.size, has_same_pins(before, after, changed)

  spec change = Int(after[changed].pin is not none) - Int(before[changed].pin is not none)
  claim every pid: Int {
    pins_under(after, pid)
      == pins_under(before, pid) + if before[changed].line.has(pid) { change } else { 0 }
  }
}

proof fn newborn_has_no_pins(records: [Record], is_taken: [Bool], pid: Int) {
  require is_tree(records, is_taken), is_true_to_lines(records)
  require every b in 0..records.size {
    if records[b].is_linked { records[b].founder.pid < pid }
  }

  claim pins_under(records, pid) == 0
  claim if are_runaways_pinned(records) { runaways_under(records, pid) == 0 }
}

// Whether a record's founder descends from `pid`, and isn't that process itself.
pub spec fn Record.is_below(self, pid: Int) -> Bool { @line.has(pid) and @founder.pid != pid }

pub spec fn pins_below(records: [Record], pid: Int) -> Int {
  records.count(record => record.pin is not none and record.is_below(pid))
}

pub spec fn runaways_below(records: [Record], pid: Int) -> Int {
  records.count(record => record.is_runaway and record.is_below(pid))
}

pub proof fn pins_apart_from_own(tree: Lineage, branch: Branch) {
  require tree.is_branch(branch)

  spec records = tree.records
  spec pid = records[branch].founder.pid
  claim pins_below(records, pid) == records[branch].pins - Int(records[branch].pin is not none)
  claim runaways_below(records, pid) == records[branch].runaways - Int(records[branch].is_runaway)

  walk_up(tree, branch)
}
