// A fallback stays quick when long rankings have many closed items.
import popular
import random
import ./support/inputs { up_to }
import ./support/timing { best_time, max_slowdown }

// Each example takes under a second on an idle machine.
const time_limit = 5s

const catalog_size = 40_000

fn main() {
  var verdicts = time_examples(), rng = random.new(1)
  for layout in Layout.all {
    for _ in 0..3 { verdicts.push(is_as_quick_as_open(edit rng, layout)) }
  }

  if verdicts.has(false) { panic("closed items made a fallback slow") }
}

fn time_examples() -> List<Bool> {
  var catalog: List<List<Int>> = List.filled_by(400_000, at => [40_000 + at])
  catalog.grow_by(3, [440_000, 440_001])
  catalog.push(up_to(440_003))
  own_items: List<Int?> = List.filled_by(400_000, at => 40_000 + at)

  var four: List<List<Int>> = List.filled(3, [100_000, 100_001])
  four.push(up_to(100_000))

  [
    is_quick(catalog, 40_000, own_items + [440_000, 440_001, none, 440_002], extra_at: 440_000),
    is_quick(four, 50_000, [100_000, 100_001, none, 50_000], extra_at: 100_000),
    is_quick(List.filled(3, up_to(50_000)), 49_998, [49_998, 49_999, none], extra_at: 49_998),
  ]
}

// Closes the items below `closed_count`.
fn is_quick(rankings: [List<Int>], closed_count: Size, expected: [Int?], extra_at: Int) -> Bool {
  counts = closing(up_to(closed_count))
  started = Clock.monotonic()
  :fallback(fallback) = popular.assign_places(rankings, counts) else panic("the label is wrong")
  elapsed = Clock.monotonic() - started
  Console.print("{rankings.size} applicants, {closed_count} closed items: {elapsed}")
  if fallback.assignment != expected { panic("the assignment is wrong") }
  if fallback.extra_places != Map.of_pairs([(extra_at, 1)]) { panic("the extra places are wrong") }
  elapsed <= time_limit
}

// Where the closed items stand in the catalog.
type Layout = first | middle | last | scattered

// A few people rank the whole catalog. Nearly every open item is someone else's only choice, so
// they have to look a long way down.
fn is_as_quick_as_open(edit rng: random.Rng, layout: Layout) -> Bool {
  counts = closing(draw_closed(edit rng, layout))
  var rankings: List<List<Int>> = List.filled(3, [-1, -2])  // These three force a fallback.
  for item in 0..catalog_size {
    if not counts.has(item) and rng.below(10_000) > 0 { rankings.push([item]) }
  }

  for _ in 0..=rng.below(4) {
    var ranking = up_to(catalog_size)
    if rng.below(3) == 0 { rng.shuffle(edit ranking) }
    rankings.push(ranking)
  }

  closed = best_time(() => find_fallback(rankings, counts))
  open = best_time(() => find_fallback(rankings, Map()))
  Console.print("{counts.size} closed, {layout.name}: {closed}, and {open} with none closed")
  closed <= open * max_slowdown
}

fn draw_closed(edit rng: random.Rng, layout: Layout) -> List<Int> {
  count = catalog_size / 4 + rng.below(catalog_size / 2)
  var items = up_to(catalog_size)
  if layout is :scattered { rng.shuffle(edit items) }
  start = match layout {
    :first | :scattered => 0
    :middle => (catalog_size - count) / 2
    :last => catalog_size - count
  }

  items[start..start + count]
}

fn find_fallback(rankings: [List<Int>], counts: Map<Int, Int>) {
  if popular.assign_places(rankings, counts) is :popular(_) { panic("the label is wrong") }
}

fn closing(items: [Int]) -> Map<Int, Int> { Map.of(items, item => (item, 0)) }
