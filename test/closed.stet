// A fallback stays quick when long rankings have many closed items.
import popular

// Each of these takes under a second on an idle machine.
const time_limit = 5s

fn main() {
  var catalog: List<List<Int>> = List.filled_by(400_000, at => [40_000 + at])
  catalog.grow_by(3, [440_000, 440_001])
  catalog.push(up_to(440_003))
  own_items: List<Int?> = List.filled_by(400_000, at => 40_000 + at)

  var four: List<List<Int>> = List.filled(3, [100_000, 100_001])
  four.push(up_to(100_000))

  verdicts = [
    is_quick(catalog, 40_000, own_items + [440_000, 440_001, none, 440_002], extra_at: 440_000),
    is_quick(four, 50_000, [100_000, 100_001, none, 50_000], extra_at: 100_000),
    is_quick(List.filled(3, up_to(50_000)), 49_998, [49_998, 49_999, none], extra_at: 49_998),
  ]

  if verdicts.has(false) { panic("closed items made a fallback slow") }
}

// Closes the items below `closed_count`.
fn is_quick(rankings: [List<Int>], closed_count: Size, expected: [Int?], extra_at: Int) -> Bool {
  counts = closing(up_to(closed_count))
  started = Clock.monotonic()
  :fallback(fallback) = popular.assign_places(rankings, counts) else panic("the label is wrong")
  elapsed = Clock.monotonic() - started
  Console.print("{rankings.size} applicants, {closed_count} closed items: {elapsed}")
  if fallback.assignment != expected { panic("the assignment is wrong") }
  if fallback.extra_places != Map.of_pairs([(extra_at, 1)]) { panic("the extra places are wrong") }
  elapsed <= time_limit
}

fn up_to(count: Size) -> List<Int> { List.filled_by(count, item => item) }

fn closing(items: [Int]) -> Map<Int, Int> { Map.of(items, item => (item, 0)) }
