// The timer of the dip that's in the acid. It holds the time of day at which it was started, so it
// runs on while the program doesn't.

pub data Timer { started_at: Moment, has_rung: Bool = false }

// The whole seconds that have passed. None have if the clock has been set back to before the start.
pub fn Timer.elapsed(self, now: Moment) -> Int {
  spec micros = now.micros() - @started_at.micros()
  claim if micros < 0 { result == 0 } else { 0 <= micros - result * 1_000_000 < 1_000_000 }

  max((now - @started_at).seconds(), 0)
}
