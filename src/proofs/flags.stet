// What a record's counts of pins and of runaways stand for. Each is the number of records in its
// branch that have some flag.
part of lineage

pub spec type Flag = pinned | runaway

pub spec fn Record.has_flag(self, flag: Flag) -> Bool {
  match flag {
    :pinned => @pin is not none
    :runaway => @is_runaway
  }
}

pub spec fn Record.count_of(self, flag: Flag) -> Int {
  match flag {
    :pinned => @pins
    :runaway => @runaways
  }
}

// How many records with the flag were founded by `pid` or its descendants.
spec fn flagged_under(records: [Record], flag: Flag, pid: Int) -> Int {
  records.count(record => record.has_flag(flag) and record.line.has(pid))
}

// The same, but without `pid`'s own record.
pub spec fn flagged_below(records: [Record], flag: Flag, pid: Int) -> Int {
  records.count(record => record.has_flag(flag) and record.is_below(pid))
}

// Whether a record's founder descends from `pid`, and isn't that process itself.
pub spec fn Record.is_below(self, pid: Int) -> Bool { @line.has(pid) and @founder.pid != pid }

spec fn are_flags_counted(records: [Record], flag: Flag) -> Bool {
  every b in 0..records.size {
    if records[b].is_linked {
      records[b].count_of(flag) == flagged_under(records, flag, records[b].founder.pid)
    }
  }
}

spec fn are_runaways_pinned(records: [Record]) -> Bool {
  every b in 0..records.size {
    if records[b].is_runaway { records[b].pin is not none }
  }
}

// Every record but one has the flag or not as it did, and has the same line if it does.
spec fn has_same_flags(before: [Record], after: [Record], flag: Flag, changed: Int) -> Bool {
  after.size == before.size and every b in 0..after.size {
    (b == changed or after[b].has_flag(flag) == before[b].has_flag(flag))
      and (after[b].line == before[b].line
        or not (after[b].has_flag(flag) or before[b].has_flag(flag)))
  }
}

// The true counts have only changed for that record's line, and by what it gained or lost.
spec fn follows_flag(before: [Record], after: [Record], flag: Flag, changed: Int) -> Bool {
  require 0 <= changed < before.size, changed < after.size

  change = Int(after[changed].has_flag(flag)) - Int(before[changed].has_flag(flag))
  every pid: Int {
    flagged_under(after, flag, pid)
      == flagged_under(before, flag, pid) + if before[changed].line.has(pid) { change } else { 0 }
  }
}

proof fn flags_after(before: [Record], after: [Record], changed: Int) {
  require 0 <= changed < after.size
  require has_same_flags(before, after, :pinned, changed),
    has_same_flags(before, after, :runaway, changed)
  claim follows_flag(before, after, :pinned, changed)
  claim follows_flag(before, after, :runaway, changed)
}

proof fn newborn_has_no_flags(records: [Record], is_taken: [Bool], pid: Int) {
  require is_tree(records, is_taken), is_true_to_lines(records), are_runaways_pinned(records)
  require every b in 0..records.size {
    if records[b].is_linked { records[b].founder.pid < pid }
  }

  claim every flag: Flag { flagged_under(records, flag, pid) == 0 }
}

// A record's count, without its own flag, is that of the records below it.
pub spec fn is_counted_below(records: [Record], b: Int, flag: Flag) -> Bool {
  require 0 <= b < records.size

  flagged_below(records, flag, records[b].founder.pid)
    == records[b].count_of(flag) - Int(records[b].has_flag(flag))
}

pub proof fn flags_apart_from_own(tree: Lineage, branch: Branch) {
  require tree.is_branch(branch)
  claim is_counted_below(tree.records, branch, :pinned)
  claim is_counted_below(tree.records, branch, :runaway)

  walk_up(tree, branch)
}
