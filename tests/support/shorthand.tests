// Short ways to write an example. "a b c" is one ranking, best first, and "-" is going without.

import popular { Fallback, Outcome, PlacesFallback, PlacesOutcome, assign_places }

pub fn parsed(rankings: [Str]) -> List<List<Text>> {
  rankings.map(line => line.words().map(word => Text(word)))
}

pub fn ask(rankings: [Str], take counts: List<(Text, Int)>) -> PlacesOutcome<Text> {
  assign_places(parsed(rankings), Map.of_pairs(counts))
}

pub fn popular_for(rankings: [Str], take counts: List<(Text, Int)>) -> List<Text> {
  :popular(assignment) = ask(rankings, counts) else panic("it should be popular")
  spelled(assignment)
}

pub fn fallback_for(rankings: [Str], take counts: List<(Text, Int)>) -> PlacesFallback<Text> {
  :fallback(fallback) = ask(rankings, counts) else panic("it should be a fallback")
  fallback
}

pub fn spelled(assignment: [Text?]) -> List<Text> { assignment.map(given => given else "-") }

pub fn extras(fallback: PlacesFallback<Text>) -> List<Text> {
  fallback.extra_places.map((item, count) => "{count} at {item}")
}

// The label, the assignment and the crowd, which are what both calls give.
pub fn as_outcome<Item: Key + Copy + Owned>(outcome: PlacesOutcome<Item>) -> Outcome<Item> {
  match outcome {
    :popular(assignment) => :popular(assignment)
    :fallback(fallback) =>
      :fallback(Fallback { assignment: fallback.assignment, crowd: fallback.crowd })
  }
}
