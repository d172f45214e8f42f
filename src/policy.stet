// When a branch is slowed, by how much, and what becomes of it. `room` is always the number of free
// ordinary slots, so the same rules suit a table of any size and get stricter as it fills.
import ./lineage { Branch }

pub const review_interval = 1s

// A branch isn't condemned until it has grown at this many reviews.
pub const strikes_to_condemn = 10

// Less growth than this is never held against a branch, however full the table is.
const least_growth = 8

// A branch is self-copying if its founder's program was born in it this often of late.
pub const least_copies = 2

// The ways in which a branch can grow. It's slowed when its growth reaches `room / room_divisor`.
pub table Shape | room_divisor: Int {
  copying       | 16
}

// A branch that's being slowed, or has been condemned.
pub data Case {
  number: Int,
  branch: Branch,
  shape: Shape,
  peak: Int,               // The greatest size that a review has seen.
  last_pressed: Duration,  // When it last asked for the kind of fork that makes it grow.
  next_turn: Duration = 0s,
  strikes: Int = 0,
  is_condemned: Bool = false,
  delayed: Int = 0,  // How many forks have had to wait.
  denied: Int = 0,
  ended: Int = 0,
}

// What a review finds in a case's branch.
pub data Findings { size: Int, growth: Int, room: Size }

pub type Verdict = keep | strike | condemn | release

pub fn threshold(shape: Shape, room: Size) -> Int { max(least_growth, room / shape.room_divisor) }

// The time between a slowed branch's forks. Together the slowed branches can take a 32nd of the
// room each second. But each gets a fork a second, or a runaway would stop giving evidence.
pub fn fork_delay(room: Size, cases: Size) -> Duration {
  if room == 0 { 1s } else { min(32s * cases / room, 1s) }
}

pub fn Case.is_pressing(self, now: Duration) -> Bool { now - @last_pressed <= review_interval }

// Returns when a fork that's asked for now may happen. Forks go in the order that they were asked
// for.
pub fn Case.book_turn(edit self, now: Duration, delay: Duration) -> Duration {
  turn = max(now, @next_turn)
  @next_turn = turn + delay
  @delayed += Int(turn > now)
  turn
}

// A strike is a review at which the branch has gone on growing although it's slowed. A full table
// hides growth, so then it's enough to keep trying.
pub fn Case.verdict(self, found: Findings, now: Duration) -> Verdict {
  if @is_pressing(now) and (found.size > @peak or found.room == 0) {
    return if @strikes + 1 >= strikes_to_condemn { :condemn } else { :strike }
  }

  if found.growth < threshold(@shape, found.room) / 2 { :release } else { :keep }
}
