// Counts of births and deaths that halve every ten seconds, in integer arithmetic.
//
// Nothing has to visit a count for it to fade. It remembers when it was last brought up to date,
// and catches up when it's next used.

const half_life = 10s
const ticks_per_half_life = 100

// One count fades this many times more slowly, so that it halves in an hour.
const slowness = 360

// A count is stored in 1,024ths, so that small ones fade smoothly too.
const one = 1024

// What's left of a count after each number of ticks, in 65,536ths.
const remaining: List<Int> = List.filled_by(ticks_per_half_life, ticks => {
  (65536.0 * F64(0.5).pow(F64(ticks) / F64(ticks_per_half_life))).round().to_int_clamped(0, 65536)
})

// Counts fade a step at a time, and the steps are numbered from boot.
pub type Tick = distinct Int

pub fn tick_at(now: Duration) -> Tick { Tick(now / (half_life / ticks_per_half_life)) }

pub fn is_within_half_life(then: Tick, now: Tick) -> Bool {
  Int(now) - Int(then) < ticks_per_half_life
}

// A copy is a birth that runs the same program as the founder of the branch that's being counted.
pub type Counts {
  as_of: Tick,
  births: Int = 0,
  deaths: Int = 0,
  copies: Int = 0,
  long_growth: Int = 0,
  // The growth of the elders whose records were dropped, apart from this branch.
  inherited: Int = 0,
}

// The counts at some moment, to the nearest whole process. Growth is births less deaths, and long
// growth is the same over hours.
pub data Reading { births: Int, deaths: Int, copies: Int, growth: Int, long_growth: Int }

pub fn Counts.new(now: Tick) -> Counts { Counts { as_of: now } }

pub fn Counts.add_birth(edit self, now: Tick, is_copy: Bool) {
  self = @faded(now)
  @births += one
  @long_growth += one
  if is_copy { @copies += one }
}

pub fn Counts.add_death(edit self, now: Tick) {
  self = @faded(now)
  @deaths += one
  @long_growth -= one
}

pub fn Counts.read(self, now: Tick) -> Reading {
  Counts { births, deaths, copies, long_growth, .. } = @faded(now)
  Reading {
    births: rounded(births),
    deaths: rounded(deaths),
    copies: rounded(copies),
    growth: rounded(births - deaths),
    long_growth: rounded(long_growth),
  }
}

// Takes over from a dead parent whose record is dropped, and who has no other descendants left.
// From now on they'd count the same births and deaths, so only the difference has to be kept. A
// parent that hasn't copied itself is no elder, and only passes on what it inherited.
pub fn Counts.inherit(edit self, parent: Counts) {
  self = @faded(parent.as_of)
  if parent.copies > 0 {
    // The others have all died, so only rounding could make this positive.
    @inherited = min(0, (parent.births - parent.deaths) - (@births - @deaths))
  }

  @inherited += parent.inherited
}

// The growth of a self-copying family since its eldest dropped record, or this branch's own.
pub fn Counts.family_growth(self, now: Tick) -> Int {
  Counts { births, deaths, inherited, .. } = @faded(now)
  rounded(births - deaths + inherited)
}

inline fn Counts.faded(self, now: Tick) -> Counts {
  ticks = Int(now) - Int(@as_of)
  if ticks == 0 { return self }
  Counts {
    as_of: now,
    births: fade(@births, ticks),
    deaths: fade(@deaths, ticks),
    copies: fade(@copies, ticks),
    long_growth: fade(@long_growth, Int(now) / slowness - Int(@as_of) / slowness),
    inherited: fade(@inherited, ticks),
  }
}

fn fade(count: Int, ticks: Int) -> Int {
  require ticks >= 0

  halvings = ticks / ticks_per_half_life
  if halvings >= 63 { return 0 }
  ((count >> halvings) * remaining[ticks % ticks_per_half_life]) >> 16
}

fn rounded(count: Int) -> Int { (count + one / 2).floor_div(one) }
