// What it means for the process table, the tree and the cases to agree.
part of governor

// Going up from a process's home passes exactly the records that it or its ancestors founded.
spec fn are_at_home(slots: [Process?], tree: Lineage) -> Bool {
  every held in slots {
    if held is some(process) {
      tree.is_branch(process.home) and tree.is_home_of(process.home, process.line)
    }
  }
}

spec fn residents_of(slots: [Process?], home: Int) -> Int {
  slots.count(held => held is some(process) and process.home == home)
}

spec fn are_residents_counted(slots: [Process?], records: [Record]) -> Bool {
  every b in 1..records.size { records[b].residents == residents_of(slots, b) }
}

// So the next pid is in nobody's line.
spec fn are_pids_spent(slots: [Process?], records: [Record], last_pid: Int) -> Bool {
  (every held in slots {
    if held is some(process) {
      every pid in process.line { pid <= last_pid }
    }
  })
    and every b in 0..records.size {
      if records[b].is_linked { records[b].founder.pid <= last_pid }
    }
}

// Each open case pins its branch, and nothing else does.
spec fn are_pinned(cases: [Case], open: Int, records: [Record]) -> Bool {
  0 <= open <= cases.size
    and (every i in 0..open {
      cases[i].branch < records.size
        and records[cases[i].branch].is_linked
        and records[cases[i].branch].pin == i
    })
    and every b in 0..records.size {
      if records[b].pin is some(i) { i < open and cases[i].branch == b }
    }
}

spec fn condemned_count(cases: [Case], open: Int) -> Int {
  require 0 <= open <= cases.size

  cases[..open].count(case => case.is_condemned)
}

// Only the tallies and the turns may differ.
spec fn are_same_cases(before: [Case], after: [Case]) -> Bool {
  after.size == before.size and every i in 0..after.size {
    after[i].branch == before[i].branch and after[i].is_condemned == before[i].is_condemned
  }
}

proof fn same_cases_count(before: [Case], after: [Case], open: Int) {
  require are_same_cases(before, after), 0 <= open <= after.size
  claim condemned_count(after, open) == condemned_count(before, open)
}

spec fn is_above(records: [Record], outer: Int, home: Int) -> Bool {
  0 <= outer < records.size
    and 0 <= home < records.size
    and records[outer].is_linked
    and records[home].is_inside(records[outer])
}
