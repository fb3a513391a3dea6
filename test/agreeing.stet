// Rankings that agree take about as long as the same rankings do once each has been shuffled.
// Comparing the two leaves the machine's speed out of it.
import popular
import random

const people = 2000
const max_slowdown = 25

fn main() {
  if not is_quick("five favorites, then the rest in order", favorites_then_catalog()) {
    panic("rankings that agree took too long")
  }
}

// What a caller makes of a form that asks for five choices, if everyone has to be placed.
fn favorites_then_catalog() -> List<List<Int>> {
  var rng = random.new(1)
  catalog = List.filled_by(people, item => Int(item))
  List.filled_by(people, _ => {
    var favorites = copy catalog[..50]
    rng.shuffle(edit favorites)
    Set.of(favorites[..5] + catalog).keys()
  })
}

fn is_quick(shape: Str, rankings: [List<Int>]) -> Bool {
  var rng = random.new(1), shuffled = copy rankings
  for edit ranking in shuffled { rng.shuffle(edit ranking) }

  (agreeing, disagreeing) = (best_time(rankings), best_time(shuffled))
  Console.print("{shape}: {agreeing}, and {disagreeing} when shuffled")
  agreeing <= disagreeing * max_slowdown
}

// Other scripts run beside this one, and may hold up a single call.
fn best_time(rankings: [List<Int>]) -> Duration { min(time_of(rankings), time_of(rankings)) }

fn time_of(rankings: [List<Int>]) -> Duration {
  started = Clock.monotonic()
  _ = popular.assign(rankings)
  Clock.monotonic() - started
}
