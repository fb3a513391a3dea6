// Rankings that agree take about as long as the same rankings do once each has been shuffled.
import popular
import random
import ./support/timing { best_time, max_slowdown }

const people = 2000

// How many favorites come before a group's order, how many items someone strikes out of it, and
// whether they stop partway down.
data Habits { favorite_count: Size, veto_count: Size, stops_early: Bool }

fn main() {
  var slow_count = 0
  if not is_quick("five favorites, then the rest in order", favorites_then_catalog()) {
    slow_count += 1
  }

  var rng = random.new(1)
  for group_count in 1..=3 {
    for _ in 0..4 {
      habits = Habits {
        favorite_count: rng.below(4),
        veto_count: rng.below(2),
        stops_early: rng.below(2) == 0,
      }

      rankings = draw_rankings(edit rng, group_count, habits)
      if not is_quick("{group_count.with_noun("group", "groups")}, {habits}", rankings) {
        slow_count += 1
      }
    }
  }

  if slow_count > 0 { panic("rankings that agree took too long") }
}

// What a caller makes of a form that asks for five choices, if everyone has to be placed.
fn favorites_then_catalog() -> List<List<Int>> {
  var rng = random.new(1)
  catalog = List.filled_by(people, item => Int(item))
  List.filled_by(people, _ => {
    var favorites = copy catalog[..50]
    rng.shuffle(edit favorites)
    with_favorites(favorites[..5], catalog)
  })
}

// The groups are of uneven sizes. Each has its own order, of the same items or of different ones.
fn draw_rankings(edit rng: random.Rng, group_count: Size, habits: Habits) -> List<List<Int>> {
  var orders = List<List<Int>>()
  for _ in 0..group_count {
    lowest = rng.below(2) * people
    var order = List.filled_by(people, item => lowest + item)
    rng.shuffle(edit order)
    orders.push(order)
  }

  List.filled_by(people, _ => {
    order = orders[rng.below(rng.below(group_count) + 1)]
    favorites = List.filled_by(habits.favorite_count, _ => order[rng.below(200)])
    var ranking = with_favorites(favorites, order)
    for _ in 0..habits.veto_count { _ = ranking.remove(rng.below(ranking.size)) }
    if habits.stops_early { ranking.truncate(rng.below(people)) }
    ranking
  })
}

fn with_favorites(favorites: [Int], order: [Int]) -> List<Int> {
  var ranking = Set.of(favorites)
  ranking.extend(order)
  ranking.keys()
}

fn is_quick(shape: Str, rankings: [List<Int>]) -> Bool {
  var rng = random.new(1), shuffled = copy rankings
  for edit ranking in shuffled { rng.shuffle(edit ranking) }

  agreeing = best_time(() => { _ = popular.assign(rankings) })
  disagreeing = best_time(() => { _ = popular.assign(shuffled) })
  Console.print("{shape}: {agreeing}, and {disagreeing} when shuffled")
  agreeing <= disagreeing * max_slowdown
}
