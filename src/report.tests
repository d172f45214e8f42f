type Count = Int where 1 <= it <= 20
type Years = Int where 1 <= it <= 30_000

test "the mean run of equal jobs is the run of one, however many and however long" (
  count: Count,
  years: Years,
) {
  starts = "at 0s start job\n".repeat(count)
  parsed = script.parse("stop 31000y\n{starts}program job\nwork {years}y\nend")
  report = text(parsed, machine.run(parsed, seed: 1))
  expect report.lines().last()?.words().get(5) == "{years * 365 * 24 * 3600}.001s"
}

test "the time that forks waited is their whole total, however many and however long" (
  count: Count,
  years: Years,
) {
  var tally = Tally {}
  for _ in 0..count { tally.waited.add(years * 365 * 24h) }
  expect row("job", tally).last() == "{count * years * 365 * 24 * 3600}.000s"
}
