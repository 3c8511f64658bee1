// What follows when nobody answers a door: the notice rests there, and is then tried once more.

const max_misses = 2

// A time on the broker's stopwatch.
pub type Elapsed = Duration

pub type Rest = Duration where it > 0s

// The time, and how long a rest lasts.
pub data Timing { now: Elapsed, rest: Rest }

// Returns true if less than a rest's length has passed since then.
pub fn Timing.is_recent(self, time: Elapsed) -> Bool { @now - time < @rest }

// The misses that have counted for one notice at one household, whoever reported them, and when the
// latest did.
pub data Misses { count: Int, latest: Elapsed } where count > 0

pub fn Misses.is_resting(self, timing: Timing) -> Bool { timing.is_recent(@latest) }

pub fn Misses.allow_knock(self, timing: Timing) -> Bool {
  @count < max_misses and not @is_resting(timing)
}

expect not Misses { count: 1, latest: 5s }.allow_knock(Timing { now: 25s - 1us, rest: 20s })
expect Misses { count: 1, latest: 5s }.allow_knock(Timing { now: 25s, rest: 20s })
expect not Misses { count: each(2, 3), latest: 5s }.allow_knock(Timing { now: 24h, rest: 20s })
