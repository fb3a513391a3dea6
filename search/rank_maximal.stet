// Finds the fallback, after Irving, Kavitha, Mehlhorn, Michail and Paluch, "Rank-Maximal
// Matchings".
//
// There's a round for each rank, in which the active applicants bid for their items at that rank.
// An applicant or an item is retired once every maximum matching needs them.

part proofs/rounds

import ../capacity_rules { holder_count }
import ../proofs/counting
import ../rules { choice_count, place_of, placed_count, ties_before }
import ./matching { Matching, Zones, fits, follows }
import ./numbering { are_below, counts_by_number }

// Returns an assignment with the most first choices, then the most seconds, and so on down the
// rankings. The items are positions in `capacities`.
pub fn search(rankings: [List<Size>], capacities: [Int]) -> List<Size?> {
  proved require are_below(rankings, capacities.size)
  proved require every capacity in capacities { capacity >= 0 }
  proved require every ranking in rankings { rules.is_strict(ranking) }
  claim never panics
  claim terminates
  claim capacity_rules.has_best_choices(rankings, counts_by_number(capacities), result)

  var pairs = Matching.new(rankings.size, capacities)
  var zones = Zones.new(rankings.size, capacities.size)
  var active_applicants = List.filled_by(rankings.size, applicant => Size(applicant))

  // A bid for a closed item could change nothing, and would still cost a whole round.
  var is_active_item = capacities.map(capacity => capacity > 0)
  spec var limits = Limits {
    capacities,
    links: pairs.links(),
    is_active_applicant: rankings.map(_ => true),
    is_active_item,
  }

  longest = rankings.map(ranking => ranking.size).max() else 0
  for rank in 0..longest {
    invariant limits.describe_best(rankings, pairs.given(), rank)
    invariant limits.links == pairs.links() and limits.is_active_item == is_active_item
    invariant limits.fit(rankings)
      and pairs.capacities() == capacities
      and limits.capacities == capacities
    invariant limits.are_listed_in(active_applicants, rankings, rank)
    invariant zones.are_kept_by(pairs.given(), capacities)
    invariant zones.hold_except(pairs.links(), [])
    invariant every applicant in active_applicants {
      zones.applicants[applicant] is :spare_applicants
    }

    bidders = find_bidders(edit active_applicants, is_active_item, rankings, rank)
    prove every applicant: Size {
      bidders.has(applicant) == limits.let_bid(rankings, applicant, rank)
    }

    if bidders.is_empty() {
      proof empty_round_keeps_best(rankings, limits, pairs.given(), rank)
      continue
    }

    spec earlier = pairs.given()
    wanted = link_bids(edit pairs, rankings, bidders, rank)
    was = take zones
    zones = pairs.maximize(was, wanted)
    spec offered = pairs.links()

    // A later round could only lower the counts so far by using a link between two zones, or by
    // giving a worse link to a member whom every maximum matching needs. So both are ruled out.
    pairs.unlink_between(was, zones)
    retire_needed(edit active_applicants, edit is_active_item, zones)

    spec next = Limits {
      capacities,
      links: pairs.links(),
      is_active_applicant: limits.applicants_left_active(zones),
      is_active_item,
    }

    proof round_keeps_best(
      rankings,
      Round { rank, before: limits, offered, zones, after: next },
      earlier,
      pairs.given(),
    )
    spec limits = next
  }

  proof last_round_is_best(rankings, counts_by_number(capacities), limits, pairs.given(), longest)
  pairs.assignment()
}

// The active applicants whose item at this rank is active. Those with no items left are dropped.
fn find_bidders(
  edit active_applicants: List<Size>,
  is_active_item: [Bool],
  rankings: [List<Size>],
  rank: Size,
) -> List<Size> {
  proved require are_below(rankings, is_active_item.size)
  proved require every applicant in active_applicants { applicant < rankings.size }
  claim every applicant: Size {
    active_applicants.has(applicant)
      == ((old active_applicants).has(applicant) and rank < rankings[applicant].size)
  }

  claim every applicant: Size {
    result.has(applicant)
      == (active_applicants.has(applicant) and is_active_item[rankings[applicant][rank]])
  }

  active_applicants.retain(applicant => rank < rankings[applicant].size)
  active_applicants.filter(applicant => is_active_item[rankings[applicant][rank]])
}

// Returns the items that were bid for.
fn link_bids(
  edit pairs: Matching,
  rankings: [List<Size>],
  bidders: [Size],
  rank: Size,
) -> List<Size> {
  proved require are_below(rankings, pairs.item_count()) and pairs.given().size == rankings.size
  proved require every bidder in bidders { bidder < rankings.size and rank < rankings[bidder].size }

  claim pairs.given() == (old pairs).given() and pairs.capacities() == (old pairs).capacities()
  claim adds_bids(rankings, (old pairs).links(), pairs.links(), bidders, rank)
  claim every bidder in bidders { result.has(rankings[bidder][rank]) }
  claim every item in result { item < pairs.item_count() }

  for applicant in bidders {
    invariant pairs.given() == (old pairs).given()
      and pairs.capacities() == (old pairs).capacities()

    pairs.link(applicant, rankings[applicant][rank])
  }

  bidders.map(applicant => rankings[applicant][rank])
}

// Retires the members who aren't spare in their zone, since every maximum matching needs them.
fn retire_needed(edit active_applicants: List<Size>, edit is_active_item: [Bool], zones: Zones) {
  proved require is_active_item.size == zones.items.size
  proved require every applicant in active_applicants { applicant < zones.applicants.size }
  claim every applicant: Size {
    active_applicants.has(applicant)
      == ((old active_applicants).has(applicant)
        and zones.applicants[applicant] is :spare_applicants)
  }

  claim every item, is_active in is_active_item {
    is_active == ((old is_active_item)[item] and zones.items[item] is :spare_items)
  }

  active_applicants.retain(applicant => zones.applicants[applicant] is :spare_applicants)
  for item, zone in zones.items {
    if zone is not :spare_items { is_active_item[item] = false }
  }
}
