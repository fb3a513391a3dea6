// Why the first applicant who can't be seated, with those in their way, is the first crowd.

part of popular_one_place

// Those before this applicant who have a backup are seated, and there's no room for one more.
spec fn is_refused(
  rankings: [List<Size>],
  backups: [Size?],
  seating: Seating,
  refused: Size,
) -> Bool {
  are_below(rankings, seating.holders.size)
    and are_backups(rankings, backups)
    and seats_by_choice(rankings, backups, seating.holders)
    and refused < rankings.size
    and backups[refused] is some(backup)
    and not seating.has_room(rankings[refused][0])
    and not seating.has_room(backup)
    and every other in 0..rankings.size {
      is_seated(seating.holders, other) == (other < refused and backups[other] is not none)
    }
}

// These items are the applicants' first choices and backups, once each.
spec fn lists_options(
  rankings: [List<Size>],
  backups: [Size?],
  applicants: [Size],
  items: [Size],
) -> Bool {
  backups.size == rankings.size
    and items.all_distinct(item => item)
    and (every member in applicants {
      member < rankings.size
        and rankings[member].size > 0
        and items.has(rankings[member][0])
        and backups[member] is some(backup)
        and items.has(backup)
    })
    and every item in items {
      any member in applicants { rankings[member][0] == item or backups[member] == item }
    }
}

// Each of the items is held by a different blocker, which leaves none for the one who was refused.
proof fn blockade_is_a_crowd(
  rankings: [List<Size>],
  backups: [Size?],
  seating: Seating,
  refused: Size,
  blockers: [Size],
  applicants: [Size],
  items: [Size],
) {
  require is_refused(rankings, backups, seating, refused),
    lists_options(rankings, backups, applicants, items)
  require backups[refused] is some(backup)
    and is_blockade(seating.holders, blockers, rankings[refused][0], backup)
  require applicants.all_distinct(member => member), applicants.size == blockers.size + 1
  require every member in applicants { member == refused or blockers.has(member) }
  require every member in blockers { is_seated(seating.holders, member) }
  claim rules.is_crowded(rankings, applicants, items)

  prove every member in applicants {
    is_held_by(seating.holders, blockers, rankings[member][0])
      and backups[member] is some(second)
      and is_held_by(seating.holders, blockers, second)
  }

  pigeonhole(items, item => holder_of(seating, item), blockers.map(member => Int(member)))
}

// A crowd up to the refused applicant has to include them, as the rest are seated. Those then use
// up all of its items, so none of them can move out of the way.
proof fn crowd_is_a_blockade(
  rankings: [List<Size>],
  backups: [Size?],
  seating: Seating,
  refused: Size,
  group: [Size],
  items: [Size],
) {
  require is_refused(rankings, backups, seating, refused)
  require rules.is_crowded(rankings, group, items), every member in group { member <= refused }
  claim group.has(refused) and group.size == items.size + 1
  claim backups[refused] is some(backup)
    and is_blockade(seating.holders, group, rankings[refused][0], backup)

  prove every member in group {
    items.has(rankings[member][0]) and backups[member] is some(second) and items.has(second)
  }

  seats = items.map(item => Int(item)) + [-1]
  pigeonhole(group, member => seat_of(seating, member), seats)
  prove every at, item in items {
    seats[at] == item and is_held_by(seating.holders, group, item)
  }
}

// This is -1 for a free item.
spec fn holder_of(seating: Seating, item: Int) -> Int {
  if 0 <= item < seating.holders.size and seating.holders[item] is some(holder) {
    holder.applicant
  } else {
    -1
  }
}

// This is -1 for someone who isn't seated.
spec fn seat_of(seating: Seating, applicant: Int) -> Int {
  opaque

  claim if is_seated(seating.holders, applicant) {
    result >= 0 and holder_of(seating, result) == applicant
  } else {
    result == -1
  }

  seating.holders.find_where(seat => seat is some(holder) and holder.applicant == applicant) else -1
}
