// Limits how many forks a queue lets through in any second, without remembering each of them.
//
// The limit may differ from one fork to the next. So a fork that passes under a limit of n uses up
// an nth of a second's allowance, and forks that kept to a high limit aren't held against a queue
// once its limit has dropped.

// Shares are rounded up, so this is a multiple of every small limit.
const allowance = 232_792_560

// Time is counted in tenths of a second, and a second can touch eleven of them.
const tenth = 100ms
const tenths = 11

// The kth item of `used` is what has been used since the start of the kth tenth before `as_of`.
pub type Meter { as_of: Int, used: [u32; tenths], passes: ProofOnly<List<Pass>> = proof_only([]) }
  claim every pass in @passes { pass.at / tenth <= @as_of }
  claim every k in 0..tenths { is_paid_for(@passes, @as_of - k, @used[k]) }

// A fork that was let through, and the limit at the time.
data Pass { at: Duration, limit: Int }

pub fn Meter.new() -> Meter { Meter { as_of: 0, used: [0; tenths] } }

// Returns whether a fork may pass now, and counts it if so.
pub fn Meter.admit(edit self, now: Duration, limit: Int) -> Bool {
  require limit > 0
  claim @passes == old @passes + if result { [Pass { at: now, limit }] } else { [] }

  // No second has more forks than its highest limit. `most` stands for that, and `now` for the
  // second's last fork.
  claim if result {
    every most: Int {
      if most > 0 {
        @passes.count(pass => now - pass.at <= 1s and pass.limit <= most) <= most
      }
    }
  }

  elapsed = now / tenth - @as_of
  share = allowance.ceil_div(limit)
  if @used_since(tenths - 1, elapsed) + share > allowance { return false }

  var used = @used
  for k in 0..tenths { used[k] = u32(@used_since(k, elapsed) + share) }

  spec pass = Pass { at: now, limit }

  // The new fork has paid its share in each of the totals.
  prove every k in 0..tenths { is_paid_for(@passes + [pass], now / tenth - k, used[k]) }

  proof second_is_within_limit(@passes + [pass], now, used[tenths - 1])
  self = Meter { as_of: now / tenth, used, passes: proof_only(@passes + [pass]) }
  true
}

// What has been used since the start of the kth tenth before one that's `elapsed` after `as_of`.
fn Meter.used_since(self, k: Int, elapsed: Int) -> Int {
  require elapsed >= 0

  if k < elapsed { 0 } else { Int(@used[k - elapsed]) }
}

spec fn passes_since(passes: [Pass], first_tenth: Int, most: Int) -> Int {
  passes.count(pass => pass.at / tenth >= first_tenth and pass.limit <= most)
}

// Each fork since that tenth whose limit was `most` or less has used at least that share.
spec fn is_paid_for(passes: [Pass], first_tenth: Int, used: Int) -> Bool {
  every most: Int {
    if most > 0 {
      passes_since(passes, first_tenth, most) * allowance <= used * most
    }
  }
}

proof fn second_is_within_limit(passes: [Pass], now: Duration, used: Int) {
  require is_paid_for(passes, now / tenth - (tenths - 1), used), used <= allowance
  claim every most: Int {
    if most > 0 {
      passes.count(pass => now - pass.at <= 1s and pass.limit <= most) <= most
    }
  }
}

test "a burst is cut off at the limit, until it's over a second old" {
  var meter = Meter()
  expect List.filled_by(6, _ => meter.admit(5s, limit: 5)) == [true, true, true, true, true, false]
  expect not meter.admit(6s, limit: 5) and meter.admit(6100ms, limit: 5)
}

test "forks that kept to a high limit don't hold up the first under a low one" {
  var meter = Meter()
  for step in 0..1000 { expect meter.admit(step * 1ms, limit: 2003) }
  expect meter.admit(1s, limit: 5)
}
