// What it means for the lists of children to be right.
part of lineage

spec fn Record.is_child_of(self, parent: Int) -> Bool { @is_linked and @parent == parent }

pub spec fn child_count(records: [Record], parent: Int) -> Int {
  records.count(record => record.is_child_of(parent))
}

// Each record lists exactly its children, and knows how many there are.
spec fn are_lists_sound(records: [Record]) -> Bool {
  opaque

  are_neighbors_agreed(records) and are_in_order(records) and are_children_counted(records)
}

spec fn are_neighbors_agreed(records: [Record]) -> Bool {
  every b in 0..records.size {
    has_first(records, b) and has_next(records, b) and has_previous(records, b)
  }
}

spec fn has_first(records: [Record], b: Int) -> Bool {
  require 0 <= b < records.size

  first = records[b].first_child else return true
  first < records.size and records[first].is_child_of(b) and records[first].previous_sibling is none
}

spec fn has_next(records: [Record], b: Int) -> Bool {
  require 0 <= b < records.size

  if not records[b].is_linked { return true }
  next = records[b].next_sibling else return true
  next < records.size
    and records[next].is_child_of(records[b].parent)
    and records[next].previous_sibling == b
    and records[next].rank.value < records[b].rank.value
}

spec fn has_previous(records: [Record], b: Int) -> Bool {
  require 0 <= b < records.size

  if not records[b].is_linked { return true }
  if records[b].parent >= records.size or records[records[b].parent].first_child is none {
    return false
  }

  previous = records[b].previous_sibling else return records[records[b].parent].first_child == b
  previous < records.size
    and records[previous].is_child_of(records[b].parent)
    and records[previous].next_sibling == b
    and records[b].rank.value < records[previous].rank.value
}

spec fn are_in_order(records: [Record]) -> Bool {
  every a in 0..records.size {
    every b in 0..records.size { is_in_order(records, a, b) }
  }
}

// If `b` is a later sibling of `a`, the list goes on from `a`, and its next step doesn't skip `b`.
spec fn is_in_order(records: [Record], a: Int, b: Int) -> Bool {
  require 0 <= a < records.size, 0 <= b < records.size

  if a != b
      and records[a].is_linked
      and records[b].is_child_of(records[a].parent)
      and records[b].rank.value <= records[a].rank.value {
    records[b].rank.value < records[a].rank.value
      and records[b].previous_sibling is not none
      and records[a].next_sibling is some(next)
      and next < records.size
      and records[b].rank.value <= records[next].rank.value
  } else {
    true
  }
}

spec fn are_children_counted(records: [Record]) -> Bool {
  every b in 0..records.size { records[b].children == child_count(records, b) }
}

spec fn Record.has_contents_of(self, other: Record) -> Bool {
  @founder == other.founder
    and @line == other.line
    and @residents == other.residents
    and @live == other.live
    and @slots == other.slots
    and @spared == other.spared
    and @halves == other.halves
    and @pin == other.pin
    and @pins == other.pins
    and @runaways == other.runaways
    and @agrees_on_exit_and_runaway(other)
}

spec fn Record.has_place_of(self, other: Record) -> Bool {
  @is_linked == other.is_linked and @parent == other.parent and @rank.value == other.rank.value
}

// No other record has joined a list or left one.
spec fn is_only_move(before: [Record], after: [Record], moved: Int) -> Bool {
  after.size == before.size and every b in 0..after.size {
    after[b].has_contents_of(before[b]) and (b == moved or after[b].has_place_of(before[b]))
  }
}

proof fn child_count_after(before: [Record], after: [Record], moved: Int, parent: Int) {
  require is_only_move(before, after, moved), 0 <= moved < after.size
  claim child_count(after, parent) - Int(after[moved].is_child_of(parent))
    == child_count(before, parent) - Int(before[moved].is_child_of(parent))
}

spec fn is_unlinking(before: [Record], after: [Record], gone: Int) -> Bool {
  require 0 <= gone < before.size

  Record { parent, next_sibling, previous_sibling, .. } = before[gone]
  after.size == before.size and every b in 0..after.size {
    after[b].parent == before[b].parent
      and after[b].rank.value == before[b].rank.value
      and after[b].is_linked == (before[b].is_linked and b != gone)
      and after[b].previous_sibling
        == (if next_sibling == b { previous_sibling } else { before[b].previous_sibling })
      and after[b].next_sibling
        == (if previous_sibling == b { next_sibling } else { before[b].next_sibling })
      and after[b].first_child
        == (if previous_sibling is none and parent == b {
          next_sibling
        } else {
          before[b].first_child
        })
  }
}

proof fn unlinking_keeps_order(before: [Record], after: [Record], gone: Int) {
  require 0 <= gone < before.size, before[gone].is_linked
  require are_neighbors_agreed(before), are_in_order(before), is_unlinking(before, after, gone)
  claim are_neighbors_agreed(after) and are_in_order(after)
}

spec fn is_linking(before: [Record], after: [Record], added: Int, parent: Int) -> Bool {
  require 0 <= parent < before.size

  first = before[parent].first_child
  after.size == before.size and every b in 0..after.size {
    after[b].first_child == (if b == parent { u32.of(added) } else { before[b].first_child })
      and if b == added {
        after[b].is_child_of(parent)
          and after[b].previous_sibling is none
          and after[b].next_sibling == first
          and (if first is some(next) {
            next < before.size and after[b].rank.value > before[next].rank.value
          } else {
            true
          })
      } else {
        after[b].has_place_of(before[b])
          and after[b].next_sibling == before[b].next_sibling
          and after[b].previous_sibling
            == (if first == b { u32.of(added) } else { before[b].previous_sibling })
      }
  }
}

proof fn linking_keeps_order(before: [Record], after: [Record], added: u32, parent: u32) {
  require added < before.size, parent < before.size, not before[added].is_linked
  require are_neighbors_agreed(before),
    are_in_order(before),
    is_linking(before, after, added, parent)
  claim are_neighbors_agreed(after) and are_in_order(after)
}

proof fn no_children(records: [Record], parent: Int) {
  require are_lists_sound(records), 0 <= parent < records.size
  claim (records[parent].children == 0)
    == every b in 0..records.size { not records[b].is_child_of(parent) }
  claim (records[parent].children == 0) == (records[parent].first_child is none)
}

spec fn Record.has_links_of(self, other: Record) -> Bool {
  @is_linked == other.is_linked
    and @first_child == other.first_child
    and @children == other.children
    and (not @is_linked
      or (@has_place_of(other)
        and @next_sibling == other.next_sibling
        and @previous_sibling == other.previous_sibling))
}

// A change that leaves the links alone keeps the lists right.
proof fn recount_keeps_lists(before: [Record], after: [Record]) {
  require are_lists_sound(before), after.size == before.size
  require every b in 0..after.size { after[b].has_links_of(before[b]) }
  claim are_lists_sound(after)

  prove every b in 0..after.size { after[b].children == child_count(after, b) }
}

// A walk along a list has the children of at most this rank still to visit.
spec fn is_still_to_visit(records: [Record], b: Int, next: Branch?) -> Bool {
  0 <= b < records.size
    and next is some(n)
    and n < records.size
    and records[b].rank.value <= records[n].rank.value
}

proof fn next_is_next(records: [Record], child: u32) {
  require are_lists_sound(records), child < records.size, records[child].is_linked
  claim if records[child].next_sibling is some(next) {
    next < records.size and next != child and records[next].is_child_of(records[child].parent)
  }

  claim every b in 0..records.size {
    if b != child
        and records[b].is_child_of(records[child].parent)
        and is_still_to_visit(records, b, child) {
      is_still_to_visit(records, b, records[child].next_sibling)
    }
  }
}

pub proof fn children_are_counted(tree: Lineage, branch: Branch) {
  require tree.is_branch(branch)
  claim tree.records[branch].children == child_count(tree.records, branch)
}
