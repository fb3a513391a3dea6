// Looks for a popular assignment, after Abraham, Irving, Kavitha and Mehlhorn, "Popular Matchings".
//
// An applicant's backup is the best item in their ranking that's nobody's first choice. An
// assignment is popular exactly when every first choice is taken, and everyone has their first
// choice or their backup. Someone who has no backup may go without instead.

import ./seating { Seating, is_seated }

// These applicants outnumber these items, which are all their first choices and backups.
pub data Shortage { applicants: List<Size>, items: List<Size> }

pub type Finding = found(List<Size?>) | crowded(Shortage)

// Returns a popular assignment that places as many applicants as any popular one does, or else the
// first shortage that rules one out. The items are numbers below `item_count`.
pub fn search(rankings: [List<Size>], item_count: Size) -> Finding {
  backups = find_backups(rankings, item_count)
  var seats = Seating.new(item_count)
  for applicant, ranking in rankings {
    invariant every later in applicant..rankings.size { not is_seated(seats.holders, later) }
    invariant every other in 0..rankings.size {
      if backups[other] is none { not is_seated(seats.holders, other) }
    }

    backup = backups[applicant] else continue
    if not seats.add(applicant, ranking[0], backup) {
      group = seats.blockers(ranking[0], backup) + [applicant]
      return :crowded(shortage_among(group.sorted(), rankings, backups))
    }
  }

  // Those who may go without come last, so that they only take room that's spare.
  for applicant, ranking in rankings {
    invariant every later in applicant..rankings.size {
      if backups[later] is none { not is_seated(seats.holders, later) }
    }

    if backups[applicant] is none and ranking is [first, ..] {
      _ = seats.add(applicant, first, first)
    }
  }

  var assignment: List<Size?> = List.filled(rankings.size, none)
  for item in 0..item_count {
    if seats.holder(item) is some(applicant) { assignment[applicant] = item }
  }

  fill_first_choices(edit assignment, rankings, item_count)
  :found(assignment)
}

fn find_backups(rankings: [List<Size>], item_count: Size) -> List<Size?> {
  var is_first_choice = List.filled(item_count, false)
  for ranking in rankings {
    if ranking is [first, ..] { is_first_choice[first] = true }
  }

  rankings.map(ranking => ranking.first_where(item => not is_first_choice[item]))
}

fn shortage_among(
  take applicants: List<Size>,
  rankings: [List<Size>],
  backups: [Size?],
) -> Shortage {
  var items = Set.of(applicants.map(applicant => rankings[applicant][0]))
  items.extend(applicants.filter_map(applicant => backups[applicant]))
  Shortage { applicants, items: items.keys() }
}

// Gives each first choice that's still free to the earliest applicant who wants it. That only frees
// backups, so one pass is enough.
fn fill_first_choices(edit assignment: [Size?], rankings: [List<Size>], item_count: Size) {
  var is_taken = List.filled(item_count, false)
  for given in assignment {
    if given is some(item) { is_taken[item] = true }
  }

  for applicant, ranking in rankings {
    if ranking is [first, ..] and not is_taken[first] {
      assignment[applicant] = first
      is_taken[first] = true
    }
  }
}
