// The terms that the package's claims are stated in. They're only for proofs, and never run.

pub module

pub spec fn is_strict<Item: Key + Copy + Owned>(ranking: [Item]) -> Bool {
  every place, item in ranking { not ranking[..place].has(item) }
}

// Nobody receives an item that they didn't rank, and no item is given twice.
pub spec fn is_valid<Item: Key + Copy + Owned>(
  rankings: [List<Item>],
  assignment: [Item?],
) -> Bool {
  assignment.size == rankings.size and every applicant, given in assignment {
    if given is some(item) {
      rankings[applicant].has(item) and every other in 0..applicant { assignment[other] != given }
    }
  }
}
