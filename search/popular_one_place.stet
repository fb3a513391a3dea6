// Looks for a popular assignment when every item has one place, after Abraham, Irving, Kavitha and
// Mehlhorn, "Popular Matchings". popular_several_places.stet can't stand in for it, since the two
// settle ties differently.
//
// An applicant's backup is the best item in their ranking that's nobody's first choice. An
// assignment is popular exactly when every first choice is taken, and everyone has their first
// choice or their backup. Someone who has no backup may go without instead.

part proofs/largest_one_place, proofs/shortage_one_place

import ../proofs/one_place
import ../rules
import ./numbering { are_below }
import ./seating { Holder, Seating, full_cluster_is_stuck, is_blockade, is_held_by, is_seated }

// These applicants outnumber these items, which are all their first choices and backups.
pub data Shortage { applicants: List<Size>, items: List<Size> }

pub spec fn Shortage.is_first_in(self, rankings: [List<Size>]) -> Bool {
  rules.is_crowded(rankings, @applicants, @items)
    and rules.is_first_crowd(rankings, @applicants)
    and rules.is_in_order(rankings, @applicants, @items)
    and @applicants.size == @items.size + 1
}

pub type Finding = found(List<Size?>) | crowded(Shortage)

// Returns a popular assignment that places as many applicants as any popular one does, or else the
// first shortage that rules one out. The items are numbers below `item_count`.
pub fn search(rankings: [List<Size>], item_count: Size) -> Finding {
  proved require are_below(rankings, item_count) and item_count <= 1 << 32
  claim never panics
  claim terminates
  claim if result is :found(assignment) { rules.is_largest_popular(rankings, assignment) }
  claim if result is :crowded(shortage) {
    shortage.is_first_in(rankings) and every item in shortage.items { item < item_count }
  }

  backups = find_backups(rankings, item_count)
  var seating = Seating.new(item_count)
  for applicant, ranking in rankings {
    invariant seating.holders.size == item_count
      and seats_by_choice(rankings, backups, seating.holders)
    invariant every other in 0..rankings.size {
      is_seated(seating.holders, other) == (other < applicant and backups[other] is not none)
    }

    backup = backups[applicant] else continue
    if not seating.add(applicant, ranking[0], backup) {
      return :crowded(shortage_for(applicant, seating, rankings, backups))
    }
  }

  // Those who may go without come last, so that they only take room that's spare.
  for applicant, ranking in rankings {
    invariant seating.holders.size == item_count
      and seats_by_choice(rankings, backups, seating.holders)
    invariant every other in 0..rankings.size {
      backups[other] is none or is_seated(seating.holders, other)
    }

    invariant every later in applicant..rankings.size {
      if backups[later] is none { not is_seated(seating.holders, later) }
    }

    invariant every earlier in 0..applicant { had_a_turn(seating, earlier, rankings[earlier]) }

    if backups[applicant] is none and ranking is [first, ..] {
      _ = seating.add(applicant, first, first)
    }
  }

  var assignment = assignment_of(seating, rankings.size)
  spec seated = assignment
  fill_first_choices(edit assignment, rankings, item_count)
  proof filled_seating_is_largest(rankings, backups, seating, seated, assignment)
  :found(assignment)
}

fn assignment_of(seating: Seating, applicant_count: Size) -> List<Size?> {
  proved require every seat in seating.holders {
    if seat is some(holder) { holder.applicant < applicant_count }
  }

  claim result.size == applicant_count and mirrors(result, seating, seating.holders.size)

  var assignment: List<Size?> = List.filled(applicant_count, none)
  for item in 0..seating.holders.size {
    if seating.holder(item) is some(applicant) { assignment[applicant] = item }
  }

  assignment
}

spec fn are_backups(rankings: [List<Size>], backups: [Size?]) -> Bool {
  backups.size == rankings.size and every applicant, ranking in rankings {
    if backups[applicant] is some(backup) {
      any rank in 0..ranking.size {
        rules.is_backup(rankings, ranking, rank) and ranking[rank] == backup
      }
    } else {
      every item in ranking { rules.is_anyones_first(rankings, item) }
    }
  }
}

// Each holder's two items are their first choice and their backup, or their first choice twice.
spec fn seats_by_choice(rankings: [List<Size>], backups: [Size?], holders: [Holder?]) -> Bool {
  backups.size == rankings.size and every item, seat in holders {
    if seat is some(holder) {
      holder.applicant < rankings.size
        and are_options(
          rankings[holder.applicant],
          backups[holder.applicant],
          item,
          holder.other_item,
        )
    }
  }
}

spec fn are_options(ranking: [Size], backup: Size?, one: Int, other: Int) -> Bool {
  first = ranking.first() else return false
  second = backup else first
  (one == first and other == second) or (one == second and other == first)
}

fn find_backups(rankings: [List<Size>], item_count: Size) -> List<Size?> {
  proved require are_below(rankings, item_count)
  claim are_backups(rankings, result)

  var is_first_choice = List.filled(item_count, false)
  for applicant, ranking in rankings {
    invariant every item in 0..item_count {
      is_first_choice[item]
        == any earlier in 0..applicant { rules.is_first_choice(rankings[earlier], item) }
    }

    if ranking is [first, ..] { is_first_choice[first] = true }
  }

  rankings.map(ranking => ranking.first_where(item => not is_first_choice[item]))
}

// The applicant who couldn't be seated, and those who stand in their way.
fn shortage_for(
  refused: Size,
  seating: Seating,
  rankings: [List<Size>],
  backups: [Size?],
) -> Shortage {
  proved require is_refused(rankings, backups, seating, refused)
  claim never panics
  claim result.is_first_in(rankings) and every item in result.items { item < seating.holders.size }

  blockers = seating.blockers(rankings[refused][0], backups[refused] else never)
  var applicants = copy blockers
  applicants.sort()
  applicants.push(refused)

  items = options_of(applicants, rankings, backups)
  proof {
    blockade_is_a_crowd(rankings, backups, seating, refused, blockers, applicants, items)
    prove every group: List<Size> {
      every shared: List<Size> {
        if rules.is_crowded(rankings, group, shared)
            and every member in group { member <= refused } {
          every applicant in applicants { group.has(applicant) }
        }
      }
    } by {
      crowd_is_a_blockade(rankings, backups, seating, refused, group, shared)
    }

    crowd_is_a_blockade(rankings, backups, seating, refused, applicants, items)
  }

  Shortage { applicants, items }
}

fn options_of(applicants: [Size], rankings: [List<Size>], backups: [Size?]) -> List<Size> {
  proved require are_backups(rankings, backups)
  proved require every applicant in applicants {
    applicant < rankings.size and backups[applicant] is not none
  }

  claim lists_options(rankings, backups, applicants, result)
  claim rules.is_in_order(rankings, [], result)

  var items = Set.of(applicants.map(applicant => rankings[applicant][0]))
  spec firsts = items.keys()
  prove every item in firsts { rules.is_anyones_first(rankings, item) }
  items.extend(applicants.map(applicant => backups[applicant] else never))
  prove firsts.is_prefix_of(items.keys())
  items.keys()
}

// Gives each first choice that's still free to the earliest applicant who wants it. That only frees
// backups, so one pass is enough.
fn fill_first_choices(edit assignment: [Size?], rankings: [List<Size>], item_count: Size) {
  proved require are_below(rankings, item_count) and rules.is_valid(rankings, assignment)
  proved require every applicant, given in assignment {
    if given is some(item) and rules.is_anyones_first(rankings, item) {
      rules.is_first_choice(rankings[applicant], item)
    }
  }

  claim rules.is_valid(rankings, assignment) and only_promotes(rankings, old assignment, assignment)
  claim every ranking in rankings { ranking.size == 0 or assignment.has(ranking[0]) }

  var is_taken = List.filled(item_count, false)
  for applicant, given in assignment {
    invariant every item in 0..item_count { is_taken[item] == assignment[..applicant].has(item) }

    if given is some(item) { is_taken[item] = true }
  }

  for applicant, ranking in rankings {
    invariant every other in rankings {
      other.size == 0 or is_taken[other[0]] == assignment.has(other[0])
    }

    if ranking is [first, ..] and not is_taken[first] {
      assignment[applicant] = first
      is_taken[first] = true
    }
  }
}
