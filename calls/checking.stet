// Which of the checks in checks.stet each answer has to pass.

part of popular

fn Outcome.passes_checks<Item: Key + Copy + Owned>(self, rankings: [List<Item>]) -> Bool {
  no_counts = Map<Item, Int>()
  proof one_place.one_place_keeps_rules(rankings, SpecMap.of(no_counts), @assignment())
  match self {
    :popular(assignment) => checks.is_popular(rankings, assignment, no_counts)
    :fallback(fallback) => {
      checks.has_most_first_choices(rankings, fallback.assignment, no_counts)
        and checks.is_crowded_one_place(rankings, fallback.crowd.applicants, fallback.crowd.items)
    }
  }
}

fn PlacesOutcome.passes_checks<Item: Key + Copy + Owned>(
  self,
  rankings: [List<Item>],
  open_rankings: [List<Item>],
  counts: Map<Item, Int>,
) -> Bool {
  proved require capacity_rules.are_nonnegative(SpecMap.of(counts))
  proved require capacity_rules.are_all_open(open_rankings, SpecMap.of(counts))

  match self {
    :popular(assignment) => checks.is_popular(open_rankings, assignment, counts)
    :fallback(fallback) => {
      checks.has_most_first_choices(rankings, fallback.assignment, counts)
        and checks.is_crowded_several_places(
          open_rankings, fallback.crowd.applicants, fallback.crowd.items, counts,
        )
    }
  }
}
