// Rankings that are too large for the model to list their assignments.

import random

// Up to 60 applicants rank up to `longest` items each. They lean toward the low numbers, as people
// do toward the desks by the window.
pub fn skewed_rankings(seed: u64, item_count: Size, longest: Size) -> List<List<Size>> {
  var rng = random.new(seed), rankings = List<List<Size>>()
  for _ in 0..=rng.below(60) {
    var ranking = List<Size>()
    for _ in 0..=rng.below(longest) {
      _ = ranking.push_unique(rng.below(rng.below(item_count) + 1))
    }

    rankings.push(ranking)
  }

  rankings
}

// Each of these applicants ranks up to four items, and most of them want one of the first two.
pub fn crowded_rankings(seed: u64, applicant_count: Size, item_count: Size) -> List<List<Size>> {
  var rng = random.new(seed)
  List.filled_by(applicant_count, _ => {
    var ranking: List<Size> = [rng.below(if rng.below(5) == 0 { item_count } else { 2 })]
    for _ in 0..=rng.below(3) { _ = ranking.push_unique(rng.below(item_count)) }
    ranking
  })
}

// Each applicant copies one of the first few rankings.
pub fn copying(seed: u64, rankings: [List<Size>], few: Size) -> List<List<Size>> {
  var rng = random.new(seed +% 2)
  rankings.map(_ => rankings[rng.below(min(few, rankings.size))])
}

// Each item has from one to `most` places.
pub fn capacities(seed: u64, item_count: Size, most: Size) -> List<Int> {
  var rng = random.new(~seed)
  List.filled_by(item_count, _ => rng.below(most) + 1)
}

// About a third of the items are closed.
pub fn with_some_closed(seed: u64, open_capacities: [Int]) -> List<Int> {
  var rng = random.new(seed +% 1)
  open_capacities.map(capacity => if rng.below(3) == 0 { 0 } else { capacity })
}

// About half of the applicants also rank this item, at any rank.
pub fn also_ranking(seed: u64, take rankings: List<List<Size>>, item: Size) -> List<List<Size>> {
  var rng = random.new(seed +% u64(item))
  for edit ranking in rankings {
    if rng.below(2) == 0 { ranking.insert(rng.below(ranking.size + 1), item) }
  }

  rankings
}
