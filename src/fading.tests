fn after_births(births: Int) -> Counts {
  var counts = Counts(tick_at(0s))
  for _ in 0..births { counts.add_birth(tick_at(0s), is_copy: false) }
  counts
}

test "a count halves every ten seconds, and is gone in the end" {
  counts = after_births(800)
  readings = [0s, 5s, 10s, 30s, 100_000h].map(now => counts.read(tick_at(now)).births)
  expect readings == [800, 566, 400, 100, 0]
}

test "old births don't make up for fresh deaths" {
  var counts = after_births(100)
  for _ in 0..100 { counts.add_death(tick_at(10s)) }
  expect counts.read(tick_at(10s))
    == Reading { births: 50, deaths: 100, copies: 0, growth: -50, long_growth: 0 }
}

test "long growth halves every hour" {
  expect [30s, 1h, 3h].map(now => after_births(800).read(tick_at(now)).long_growth)
    == [800, 400, 100]
}

type Kind = birth | copy_birth | death

test "the counts are within one of exact decay" (events: List<(Kind, u16)>) {
  var counts = Counts(tick_at(0s)), now = 0s, history = List<(Kind, Duration)>()
  for (kind, gap) in events {
    now += Int(gap % 30) * 100ms
    history.push((kind, now))
    if kind is :death {
      counts.add_death(tick_at(now))
    } else {
      counts.add_birth(tick_at(now), is_copy: kind is :copy_birth)
    }
  }

  reading = counts.read(tick_at(now))
  expect (F64(reading.births) - exact(history, now, kind => kind is not :death)).abs() < 1.0
  expect (F64(reading.deaths) - exact(history, now, kind => kind is :death)).abs() < 1.0
  expect (F64(reading.copies) - exact(history, now, kind => kind is :copy_birth)).abs() < 1.0
}

fn exact(history: [(Kind, Duration)], now: Duration, is_counted: fn(Kind) -> Bool) -> F64 {
  var total = 0.0
  for (kind, then) in history {
    if is_counted(kind) { total += F64(0.5).pow((now - then).float_seconds() / 10.0) }
  }

  total
}
