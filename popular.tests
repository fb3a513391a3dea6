// For items that the proofs don't cover, this check is all that stops a wrong answer.

const three_alike: List<List<Int>> = [[0, 1], [0, 1], [0, 1]]

fn fallback_passes(take assignment: List<Int?>, take applicants: List<Size>) -> Bool {
  crowd = Crowd<Int> { applicants, items: [0, 1] }
  Outcome<Int>.fallback(Fallback { assignment, crowd }).passes_checks(three_alike)
}

test fallback_passes {
  [0, 1, none], [0, 1, 2]    => true
  [0, 0, 1], [0, 1, 2]       => false  // An item is given twice.
  [1, none, none], [0, 1, 2] => false  // The first choice is wasted.
  [0, 1, none], [0, 1]       => false  // These two are no crowd.
}

test "an assignment that would lose a vote doesn't pass as popular" {
  expect Outcome<Int>.popular([0, 1]).passes_checks(three_alike[..2])
  expect not Outcome<Int>.popular([0, 1, none]).passes_checks(three_alike)
}

const five_alike: List<List<Int>> = List.filled(5, [0, 1])

const two_each = Map<Int, Int>.of_pairs([(0, 2), (1, 2)])

fn places_fallback_passes(take assignment: List<Int?>, take applicants: List<Size>) -> Bool {
  crowd = Crowd<Int> { applicants, items: [0, 1] }
  fallback = PlacesFallback {
    assignment,
    crowd,
    rooms: [2, 2],
    extra_places: Map.of_pairs([(0, 1)]),
  }

  PlacesOutcome<Int>.fallback(fallback).passes_checks(Request(five_alike, two_each))
}

test places_fallback_passes {
  [0, 0, 1, 1, none], [0, 1, 2, 3, 4]    => true
  [0, 0, 0, 1, 1], [0, 1, 2, 3, 4]       => false  // An item is overfilled.
  [0, 1, 1, none, none], [0, 1, 2, 3, 4] => false  // A first choice is wasted.
  [0, 0, 1, 1, none], [0, 1, 2, 3]       => false  // These four are no crowd.
}

test "an assignment to several places that would lose a vote doesn't pass as popular" {
  four_alike = five_alike[..4]
  expect PlacesOutcome<Int>.popular([0, 0, 1, 1]).passes_checks(Request(four_alike, two_each))
  outvoted = PlacesOutcome<Int>.popular([0, 0, 1, 1, none])
  expect not outvoted.passes_checks(Request(five_alike, two_each))
}
