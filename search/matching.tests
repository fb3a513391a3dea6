import ../tests/support/model { SmallCounts, SmallWorld }

test "the matching stays as large as possible as applicants are linked" (
  world: SmallWorld,
  counts: SmallCounts,
) {
  rankings = model.strict_rankings(world)
  capacities = if each(true, false) { model.capacities(counts) } else { List.filled(5, 1) }
  var matching = Matching.new(rankings.size, capacities), zones = Zones.new(rankings.size, 5)
  for applicant, ranking in rankings {
    earlier = matching.assignment()
    for item in ranking { matching.link(applicant, item) }
    was = take zones
    zones = matching.maximize(was, ranking)
    matching.unlink_between(was, zones)

    assignment = matching.assignment()
    most =
      model.all_assignments(rankings[..applicant + 1], capacities).map(model.placed_count).max()
    expect model.is_allowed(rankings, assignment, capacities)
      and model.placed_count(assignment) == most
    for holder, given in earlier { expect given is none or assignment[holder] is not none }
  }
}

test "a chain can be longer than the call stack is deep" {
  size = 200_000
  var matching = Matching.new(size + 1, List.filled(size + 1, 1))
  for applicant in 0..size { matching.link(applicant, applicant) }
  items = List.filled_by(size + 1, item => Size(item))
  zones = matching.maximize(Zones.new(size + 1, size + 1), items)
  for applicant in 0..size { matching.link(applicant, applicant + 1) }
  matching.link(size, 0)
  _ = matching.maximize(zones, items)
  expect not matching.assignment().has(none)
}
