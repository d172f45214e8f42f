test fork_delay {
  1000, 1 => 32ms
  1000, 3 => 96ms
  10, 1   => 1s
  0, 1    => 1s
}

const slowed = Case { number: 1, branch: 1, shape: :copying, peak: 100, last_pressed: 10s }

fn copying_verdict(size: Int, growth: Int, room: Size, now: Duration) -> Verdict {
  slowed.verdict(Findings { size, growth, room }, now)
}

test copying_verdict {
  101, 80, 800, 11s => :strike
  100, 80, 800, 11s => :keep
  101, 80, 800, 12s => :keep
  90, 80, 0, 11s    => :strike
  100, 25, 800, 11s => :keep
  100, 24, 800, 11s => :release
}

test "the tenth strike condemns a self-copying branch" {
  found = Findings { size: 101, growth: 80, room: 800 }
  expect Case { ..slowed, strikes: 8 }.verdict(found, 11s) == :strike
  expect Case { ..slowed, strikes: 9 }.verdict(found, 11s) == :condemn
}

test "turns are spaced out, and aren't saved up" {
  var case = slowed
  expect [1s, 1s, 1s, 9s, 9s].map(now => case.book_turn(now, 1s)) == [1s, 2s, 3s, 9s, 10s]
  expect case.delayed == 3
}
