// What it means for the records to form a tree.
part of lineage

pub spec fn is_in_use(records: [Record], b: Int) -> Bool {
  0 <= b < records.size and (b == kernel or records[b].is_linked)
}

// The pool has handed out exactly the records of the tree, and no other holds anything.
spec fn is_tree(records: [Record], is_taken: [Bool]) -> Bool {
  is_taken.size == records.size
    and records.size > 0
    and not records[kernel].is_linked
    and records[kernel].residents > 0
    and records[kernel].pin is none
    and are_lists_sound(records)
    and (every b in 0..records.size { is_taken[b] == is_in_use(records, b) })
    and (every b in 0..records.size { is_in_use(records, b) or not records[b].is_held() })
    and has_older_parents(records)
}

// A parent is older than its children, so there are no cycles.
spec fn has_older_parents(records: [Record]) -> Bool {
  every b in 0..records.size {
    if records[b].is_linked {
      is_in_use(records, records[b].parent)
        and (records[b].parent == kernel
          or records[records[b].parent].founder.pid < records[b].founder.pid)
    }
  }
}

spec fn has_same_shape(before: [Record], after: [Record]) -> Bool {
  after.size == before.size and every b in 0..after.size {
    after[b].has_links_of(before[b])
      and after[b].founder == before[b].founder
      and after[b].line == before[b].line
  }
}

spec fn has_same_holders(before: [Record], after: [Record]) -> Bool {
  after.size == before.size and every b in 0..after.size {
    after[b].residents == before[b].residents
      and after[b].pin == before[b].pin
      and after[b].agrees_on_exit_and_runaway(before[b])
  }
}

pub spec fn Record.agrees_on_exit_and_runaway(self, other: Record) -> Bool {
  @has_exited == other.has_exited and @is_runaway == other.is_runaway
}

// Some records may have been dropped, and the rest say what they did.
spec fn is_pruning(before: [Record], after: [Record]) -> Bool {
  after.size == before.size and every b in 0..after.size {
    after[b].has_contents_of(before[b]) and (before[b].is_linked or not after[b].is_linked)
  }
}
