// Times the rests. While the broker runs, this follows the steady clock, so setting the date does
// nothing to it. After a restart it goes on from its last saved reading, and the date says only how
// long the broker was down.
import ./misses { Elapsed, Rest, Timing }

pub shared port Stopwatch = Watch { timing_at }

pub type Watch { started: MonotonicTime, elapsed_at_start: Elapsed, rest: Rest }

// What the stopwatch and the machine's clock said at one moment.
pub data Reading { elapsed: Elapsed, date: Moment }

pub fn start(last_saved: Reading?, rest: Rest) -> Watch {
  elapsed_at_start = last_saved?.resumed_at(Clock.now()) else 0s
  Watch { started: Clock.monotonic(), elapsed_at_start, rest }
}

fn Reading.resumed_at(self, date: Moment) -> Elapsed {
  // It never goes back to before a saved miss, so no more than a whole rest can remain.
  claim result >= @elapsed

  @elapsed + max(date - @date, 0s)
}

// Returns true if the machine's clock was set by more than a second between the two.
pub fn Reading.is_out_of_step_with(self, earlier: Reading) -> Bool {
  ((@date - earlier.date) - (@elapsed - earlier.elapsed)).abs() > 1s
}

fn Watch.timing_at(self, time: MonotonicTime) -> Timing {
  Timing { now: @elapsed_at_start + (time - @started), rest: @rest }
}

pub fn timing() -> Timing { Stopwatch.timing_at(Clock.monotonic()) }

pub fn reading() -> Reading { Reading { elapsed: timing().now, date: Clock.now() } }
