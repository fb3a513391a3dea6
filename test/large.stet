// Runs the package on large rankings, in shapes that a careless search would take hours over.
import popular
import random
import ./support/inputs { up_to }

const many = 200_000

fn main() {
  check("short random rankings", random_rankings(many, 10), is_popular: false)
  check("plenty of items", random_rankings(many * 20, 10), is_popular: true)
  check("one long row", row(), is_popular: true)
  check("a row that's one crowd", row() + [[0, 1], [many, many - 1]], is_popular: false)
  check("everyone agrees", List.filled(1000, up_to(1000)), is_popular: false)
  check("one very long ranking", one_long_ranking(), is_popular: false)
}

fn check(shape: Str, rankings: [List<Int>], is_popular: Bool) {
  started = Clock.monotonic()
  outcome = popular.assign(rankings)
  Console.print("{shape}: {Clock.monotonic() - started}")
  if (outcome is :popular(_)) != is_popular { panic("the label is wrong") }

  assignment = match outcome {
    :popular(found) => found
    :fallback(fallback) => fallback.assignment
  }

  var firsts = Set<Int>(), first_count = 0
  for applicant, ranking in rankings {
    firsts.add(ranking[0])
    if assignment[applicant] == ranking[0] { first_count += 1 }
  }

  if first_count != firsts.size { panic("a first choice was wasted") }
}

fn random_rankings(item_count: Size, length: Size) -> List<List<Int>> {
  var rng = random.new(1)
  List.filled_by(many, _ => {
    var ranking = List<Int>()
    while ranking.size < length { _ = ranking.push_unique(rng.below(item_count)) }
    ranking
  })
}

// Each applicant shares an item with the next. The even items are the first choices.
fn row() -> List<List<Int>> {
  List.filled_by(many, at => if at % 2 == 0 { [at, at + 1] } else { [at + 1, at] })
}

// The last applicant finds every item taken but their last. The three before them force a fallback.
fn one_long_ranking() -> List<List<Int>> {
  var rankings: List<List<Int>> = List.filled_by(many, item => [item])
  rankings.grow_by(3, [-1, -2])
  rankings.push(up_to(many + 1))
  rankings
}
