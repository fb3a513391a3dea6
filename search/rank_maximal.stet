// Finds the fallback, after Irving, Kavitha, Mehlhorn, Michail and Paluch, "Rank-Maximal
// Matchings".

import ./matching { Matching }

// Returns an assignment with the most first choices, then the most seconds, and so on down the
// rankings. The items are numbers below `item_count`.
pub fn search(rankings: [List<Size>], item_count: Size) -> List<Size?> {
  var pairs = Matching.new(rankings.size, item_count)
  var open_applicants = List.filled_by(rankings.size, applicant => Size(applicant))
  var is_open_item = List.filled(item_count, true)
  longest = rankings.map(ranking => ranking.size).max() else 0
  for place in 0..longest {
    open_applicants.retain(applicant => place < rankings[applicant].size)
    bidders = open_applicants.filter(applicant => is_open_item[rankings[applicant][place]])
    if bidders.is_empty() { continue }

    for applicant in bidders { pairs.link(applicant, rankings[applicant][place]) }
    pairs.maximize()

    // A later round could only lower the counts so far by using a link between two zones, or by
    // giving a worse link to a member whom every maximum matching needs. So both are ruled out.
    zones = pairs.zones()
    pairs.unlink_between(zones)
    open_applicants.retain(applicant => zones.applicants[applicant] is :spare_applicants)
    for item, zone in zones.items {
      if zone is not :spare_items { is_open_item[item] = false }
    }
  }

  pairs.assignment()
}
