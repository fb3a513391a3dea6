// Which of the checks in checks.stet each answer has to pass.

part of popular

fn Outcome.passes_checks<Item: Key + Copy + Owned>(self, rankings: [List<Item>]) -> Bool {
  no_counts = Map<Item, Int>()
  proof one_place.keeps_rules(rankings, SpecMap.of(no_counts), @assignment())
  match self {
    :popular(assignment) => checks.is_popular(rankings, assignment, no_counts)
    :fallback(fallback) => {
      checks.has_most_first_choices(rankings, fallback.assignment, no_counts)
        and checks.is_crowded_one_place(rankings, fallback.crowd.applicants, fallback.crowd.items)
    }
  }
}

fn PlacesOutcome.passes_checks<Item: Key + Copy + Owned>(self, request: Request<Item>) -> Bool {
  match self {
    :popular(assignment) => checks.is_popular(request.open_rankings(), assignment, request.counts)
    :fallback(fallback) => {
      checks.has_most_first_choices(request.rankings, fallback.assignment, request.counts)
        and checks.is_crowded_several_places(
          request.open_rankings(),
          fallback.crowd.applicants,
          fallback.crowd.items,
          request.counts,
        )
    }
  }
}
