// A maximum matching between applicants and items, which is kept as more links are added. An item
// can be matched with as many applicants as its capacity. Each of its three jobs has a part:
// - chains.stet matches more pairs, by moving people over to other items.
// - blockers.stet finds who stands in an applicant's way.
// - zones.stet splits everyone into a zone with spare applicants and a zone with spare items, which
//   shows that no more pairs can be matched.
//
// When many people agree, there are far more links than members, and the fallback adds to them in
// as many rounds as a ranking has items. So a round mustn't follow all of the links. It only
// searches from the items that its new links can affect, and only cuts around those who change
// zone.

part matching/chains, matching/blockers, matching/zones
part proofs/chains, proofs/blockers, proofs/zones

import ../capacity_rules { holder_count }
import ../proofs/counting
import ../rules { placed_count }

type Applicants { links: List<List<Size>>, partners: List<Size?> }
type Items { links: List<List<Size>>, vacancies: List<Int>, capacities: ProofOnly<List<Int>> }

pub type Matching { applicants: Applicants, items: Items }
  claim agree(@items, @applicants)

pub spec fn Matching.given(self) -> [Size?] { @applicants.partners }
pub spec fn Matching.links(self) -> [List<Size>] { @applicants.links }
pub spec fn Matching.capacities(self) -> [Int] { @items.capacities }
pub spec fn Matching.item_count(self) -> Int { @items.vacancies.size }

// No item has more holders than its capacity.
pub spec fn fits(assignment: [Size?], capacities: [Int]) -> Bool {
  (every given in assignment {
    if given is some(item) { item < capacities.size }
  })
    and every item: Size {
      if item < capacities.size { holder_count(assignment, item) <= capacities[item] }
    }
}

pub spec fn follows(assignment: [Size?], links: [List<Size>]) -> Bool {
  assignment.size == links.size and every applicant, given in assignment {
    if given is some(item) { links[applicant].has(item) }
  }
}

pub fn Matching.new(applicant_count: Size, capacities: [Int]) -> Matching {
  proved require every capacity in capacities { capacity >= 0 }

  Matching {
    applicants: Applicants {
      links: List.filled(applicant_count, []),
      partners: List.filled(applicant_count, none),
    },
    items: Items {
      links: List.filled(capacities.size, []),
      vacancies: capacities,
      capacities: proof_only(capacities),
    },
  }
}

pub fn Matching.assignment(self) -> List<Size?> { @applicants.partners }
pub fn Matching.vacancies(self) -> List<Int> { @items.vacancies }

pub fn Matching.item_of(self, applicant: Size) -> Size? {
  proved require applicant < @given().size

  @applicants.partners[applicant]
}

pub fn Matching.link(edit self, applicant: Size, item: Size) {
  proved require applicant < @given().size and item < @item_count()
  claim @given() == (old self).given() and @capacities() == (old self).capacities()
  claim @links()
    == (old self).links().with_item_at(applicant, (old self).links()[applicant] + [item])

  @applicants.links[applicant].push(item)
  @items.links[item].push(applicant)
}

// Matches as many pairs as the links allow, and returns the zones that show it. Whoever was matched
// stays matched. Since the zones were last found, only the `wanted` items may have gained links.
pub fn Matching.maximize(edit self, was: Zones, wanted: [Size]) -> Zones {
  proved require was.are_kept_by(@given(), @capacities())
  proved require was.hold_except(@links(), wanted) and every item in wanted { item < @item_count() }
  claim never panics
  claim terminates
  claim @is_maximum(old self, result)

  @maximize_except(@unaffected_items(was, wanted))
}

// The same, wherever the links were added.
pub fn Matching.maximize_everywhere(edit self) -> Zones {
  claim never panics
  claim terminates
  claim @is_maximum(old self, result)

  @maximize_except(List.filled(@items.vacancies.size, false))
}

// It has only added pairs along the links that it had, and no more can be added.
pub spec fn Matching.is_maximum(self, was: Matching, zones: Zones) -> Bool {
  keeps_matched(was.given(), @given())
    and @links() == was.links()
    and @capacities() == was.capacities()
    and @is_shown_maximum_by(zones)
}

// Whoever was matched still is, and no item has fewer holders.
pub spec fn keeps_matched(was: [Size?], now: [Size?]) -> Bool {
  now.size == was.size and every applicant, given in was {
    if given is some(item) {
      now[applicant] is not none and holder_count(now, item) >= holder_count(was, item)
    }
  }
}
