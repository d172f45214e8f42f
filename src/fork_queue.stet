// A queue in which a slowed branch's forks wait. Turns space them out, in the order that they were
// asked for, and a meter limits how many go through in any second.
import ./meter { Meter }

pub type ForkQueue { next_turn: Duration, meter: Meter }

// What a process holds from when its fork joins a queue until that happens or is given up.
pub data Place {
  turn: Duration,            // When the fork may happen.
  is_delayed: Bool = false,  // Whether it has had to wait.
}

pub fn ForkQueue.new() -> ForkQueue { ForkQueue { next_turn: 0s, meter: Meter() } }

// Gives a place to a fork that's asked for now. The next turn is `delay` after its own.
pub fn ForkQueue.join(edit self, now: Duration, delay: Duration) -> Place {
  turn = max(now, @next_turn)
  @next_turn = turn + delay
  Place { turn }
}

// Returns whether a fork whose turn has come is within the limit, and counts it if so.
pub fn ForkQueue.let_through(edit self, now: Duration, limit: Int) -> Bool {
  @meter.admit(now, limit)
}

// The next fork gets a turn at once, but those that have gone through still count toward the limit.
pub fn ForkQueue.restarted(self) -> ForkQueue { ForkQueue { ..self, next_turn: 0s } }
