// The searches only propose an answer. These checks, which take linear time and share no code with
// them, are proved to pass it only if it keeps the rules.

import ./rules

pub fn is_valid<Item: Key + Copy + Owned>(rankings: [List<Item>], assignment: [Item?]) -> Bool {
  claim result == rules.is_valid(rankings, assignment)

  if assignment.size != rankings.size { return false }
  var taken = Set<Item>()
  for applicant, given in assignment {
    invariant rules.is_valid(rankings[..applicant], assignment[..applicant])
    invariant every held: Item { taken.has(held) == assignment[..applicant].has(held) }

    item = given else continue
    if not rankings[applicant].has(item) or not taken.add(item) { return false }
  }

  true
}
