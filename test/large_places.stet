// Runs `assign_places` on large rankings, in shapes that a careless search would take hours over.
import popular
import random

const students = 100_000
const courses = 500

fn main() {
  even = course_rankings(is_skewed: false)
  skewed = course_rankings(is_skewed: true)
  check("courses of 200 places", even, counts_of(courses, 200), is_popular: true)
  check("some courses are favorites", skewed, counts_of(courses, 200), is_popular: false)
  check("half the places", skewed, counts_of(courses, 100), is_popular: false)
  check("so few places that few have a backup", skewed, counts_of(courses, 20), is_popular: true)
  check("the largest counts", skewed, counts_of(courses, Int.max_value()), is_popular: true)
  check("50 courses are closed", even, with_closures(counts_of(courses, 250)), is_popular: true)
  check(
    "closures among favorites",
    skewed,
    with_closures(counts_of(courses, 200)),
    is_popular: false,
  )
  check("every course is closed", skewed, counts_of(courses, 0), is_popular: true)

  agreeing: List<List<Int>> = List.filled(students, [0, 1, 2, 3, 4, 5, 6, 7])
  check("everyone agrees", agreeing, counts_of(courses, 200), is_popular: false)

  ring = students / 2
  check("a ring that just fits", ring_of(ring), counts_of(ring, 2), is_popular: true)
  check("a ring that's one crowd", ring_of(ring) + [[0, 1]], counts_of(ring, 2), is_popular: false)
}

// A fallback's extra places are added, and have to give a popular assignment.
fn check(shape: Str, rankings: [List<Int>], counts: Map<Int, Int>, is_popular: Bool) {
  started = Clock.monotonic()
  outcome = popular.assign_places(rankings, counts)
  elapsed = Clock.monotonic() - started
  Console.print("{shape}: {elapsed}")
  if elapsed > 30s { panic("it should take seconds") }
  if (outcome is :popular(_)) != is_popular { panic("the label is wrong") }

  :fallback(fallback) = outcome else return
  if fallback.crowd.applicants.size != fallback.rooms.sum() + 1 {
    panic("the crowd isn't one too many")
  }

  var more = copy counts
  for item, count in fallback.extra_places { more[item] += count }
  if popular.assign_places(rankings, more) is not :popular(_) {
    panic("the extra places are too few")
  }
}

fn counts_of(item_count: Size, count: Int) -> Map<Int, Int> {
  Map.of_pairs(List.filled_by(item_count, item => (Int(item), count)))
}

// Closes every tenth course.
fn with_closures(take counts: Map<Int, Int>) -> Map<Int, Int> {
  for course in 0..courses by 10 { counts[course] = 0 }
  counts
}

fn course_rankings(is_skewed: Bool) -> List<List<Int>> {
  var rng = random.new(1)
  List.filled_by(students, _ => {
    var ranking = List<Int>()
    while ranking.size < 8 {
      _ = ranking.push_unique(rng.below(if is_skewed { rng.below(courses) + 1 } else { courses }))
    }

    ranking
  })
}

// Each even item is the first choice of four people, two of whom fall back on each of its
// neighbors.
fn ring_of(item_count: Size) -> List<List<Int>> {
  List.filled_by(item_count * 2, at => {
    first = at / 4 * 2
    [first, (first + if at % 2 == 0 { 1 } else { item_count - 1 }) % item_count]
  })
}
