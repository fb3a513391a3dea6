// How the scripts time a call.

// How many times longer a hard input may take than a like one that's easy. Comparing the two leaves
// the machine's speed out of it.
pub const max_slowdown = 25

// Scripts run side by side, and one may hold up a single call of another's.
pub fn best_time<E>(call: fn() fails E) -> Duration fails E { min(time_of(call), time_of(call)) }

fn time_of<E>(call: fn() fails E) -> Duration fails E {
  started = Clock.monotonic()
  call()
  Clock.monotonic() - started
}
