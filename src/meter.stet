// Limits how many forks a queue lets through in any second, without remembering each of them.
//
// The limit may differ from one fork to the next. So a fork that passes under a limit of n uses up
// an nth of a second's allowance, and forks that kept to a high limit aren't held against a queue
// once its limit has dropped.

// Shares are rounded up, so this is a multiple of every small limit.
const allowance = 232_792_560

// Time is counted in tenths of a second, and a second can touch eleven of them.
const tenth = 100ms
const tenths = 11

// The kth item of `used` is what has been used since the start of the kth tenth before `as_of`.
pub type Meter { as_of: Int, used: [u32; tenths] }

pub fn Meter.new() -> Meter { Meter { as_of: 0, used: [0; tenths] } }

// Returns whether a fork may pass now, and counts it if so.
pub fn Meter.admit(edit self, now: Duration, limit: Int) -> Bool {
  require limit > 0

  elapsed = now / tenth - @as_of
  share = allowance.ceil_div(limit)
  if @used_since(tenths - 1, elapsed) + share > allowance { return false }

  var used = @used
  for k in 0..tenths { used[k] = u32(@used_since(k, elapsed) + share) }
  self = Meter { as_of: now / tenth, used }
  true
}

// What has been used since the start of the kth tenth before one that's `elapsed` after `as_of`.
fn Meter.used_since(self, k: Int, elapsed: Int) -> Int {
  require elapsed >= 0

  if k < elapsed { 0 } else { Int(@used[k - elapsed]) }
}

test "a burst is cut off at the limit, until it's over a second old" {
  var meter = Meter()
  expect List.filled_by(6, _ => meter.admit(5s, limit: 5)) == [true, true, true, true, true, false]
  expect not meter.admit(6s, limit: 5) and meter.admit(6100ms, limit: 5)
}

test "forks that kept to a high limit don't hold up the first under a low one" {
  var meter = Meter()
  for step in 0..1000 { expect meter.admit(step * 1ms, limit: 2003) }
  expect meter.admit(1s, limit: 5)
}
