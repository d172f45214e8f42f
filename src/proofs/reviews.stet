// What a review may do to a case.
part of governor

spec fn Governor.case_on(self, branch: Int) -> Case? {
  record = try @tree.records.get(branch)
  @cases.get(try record.pin)
}

spec fn Governor.strikes_on(self, branch: Int) -> Int { @case_on(branch)?.strikes else 0 }

// Closing one case may add to the ended branches of another, and changes nothing else in it.
spec fn is_same_case(before: Case?, after: Case?) -> Bool {
  was = before else return after is none
  after is some(case)
    and case.shape == was.shape
    and case.peak == was.peak
    and case.strikes == was.strikes
    and case.last_pressed == was.last_pressed
    and case.is_condemned == was.is_condemned
}

spec fn has_same_founder(before: Governor, after: Governor, b: Int) -> Bool {
  0 <= b < before.tree.records.size
    and b < after.tree.records.size
    and after.tree.records[b].founder == before.tree.records[b].founder
    and after.tree.records[b].live == before.tree.records[b].live
    and after.tree.records[b].spared == before.tree.records[b].spared
}

spec fn is_untouched(before: Governor, after: Governor, b: Int) -> Bool {
  is_same_case(before.case_on(b), after.case_on(b))
    and (after.case_on(b) is none or has_same_founder(before, after, b))
}

spec fn ended_below(ended: [Record], founder: Int) -> Int {
  ended.count(record => record.is_below(founder))
}

// No case has counted more ended branches than there were inside its own.
spec fn are_ended_counted(cases: [Case], open: Int, records: [Record], ended: [Record]) -> Bool {
  open <= cases.size and every i in 0..open {
    cases[i].branch < records.size
      and cases[i].runaways_ended <= ended_below(ended, records[cases[i].branch].founder.pid)
  }
}

// Each ended branch was condemned, is listed once, and has no case now.
spec fn are_ended_once(ended: [Record], condemned: [Int], records: [Record]) -> Bool {
  (every record in ended {
    condemned.has(record.founder.pid) and not has_case(records, record.founder.pid)
  })
    and every j in 0..ended.size {
      every i in 0..j { ended[i].founder.pid != ended[j].founder.pid }
    }
}

// A review goes from the last case to the first, and has reached `index`.
spec fn is_still_waiting(record: Record, index: Int) -> Bool { record.pin is some(i) and i < index }

spec fn Governor.is_in_the_way(self, b: Int, now: Duration) -> Bool {
  0 <= b < @tree.records.size
    and @case_on(b) is some(case)
    and has_had_warnings(case, now)
    and @is_crowding(@tree.records[b].founder.pid)
    and @tree.records[b].spared == 0
}

proof fn untouched_then_reviewed(
  first: Governor,
  second: Governor,
  third: Governor,
  b: Int,
  now: Duration,
) {
  require first.processes == second.processes,
    is_untouched(first, second, b),
    is_fairly_reviewed(second, third, b, now)
  claim is_fairly_reviewed(first, third, b, now)
}

proof fn reviewed_then_untouched(
  first: Governor,
  second: Governor,
  third: Governor,
  b: Int,
  now: Duration,
) {
  require is_fairly_reviewed(first, second, b, now), is_untouched(second, third, b)
  claim is_fairly_reviewed(first, third, b, now)
}
