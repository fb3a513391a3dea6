// Why seating everyone who fits, and then filling the first choices, is popular and places the
// most.

part of popular_several_places

// Its lists are the right sizes, and a backup is only for someone whose first choice is
// oversubscribed.
spec fn Demand.fits(self, rankings: [List<Size>]) -> Bool {
  are_below(rankings, @rooms.size)
    and @is_oversubscribed.size == @rooms.size
    and @backups.size == rankings.size
    and (every room in @rooms { room >= 0 })
    and every applicant, ranking in rankings {
      if @backups[applicant] is some(backup) {
        ranking.has(backup) and @is_oversubscribed[ranking[0]] and not @is_oversubscribed[backup]
      }
    }
}

spec fn Demand.is_for(self, rankings: [List<Size>], counts: SpecMap<Size, Int>) -> Bool {
  @fits(rankings)
    and are_positive(counts)
    and counting.fits_a_list(rankings.size)
    and (every item: Size {
      if item < @rooms.size {
        @rooms[item] == room_of(rankings, counts, item)
          and @is_oversubscribed[item] == capacity_rules.is_oversubscribed(rankings, counts, item)
      }
    })
    and every applicant, ranking in rankings {
      @backups[applicant]
        == if is_contender(rankings, counts, ranking) {
          backup_of(rankings, counts, ranking)
        } else {
          none
        }
    }
}

// The contenders before `end` are linked to both their options. Those before `others_end` who have
// no backup are linked to their first choice, if it's oversubscribed.
spec fn Demand.is_linked(
  self,
  pairs: Matching,
  rankings: [List<Size>],
  end: Int,
  others_end: Int,
) -> Bool {
  require @fits(rankings)

  pairs.capacities() == @rooms
    and pairs.links().size == rankings.size
    and every applicant, ranking in rankings {
      every item: Size {
        pairs.links()[applicant].has(item)
          == if @backups[applicant] is some(backup) {
            applicant < end and (item == ranking[0] or item == backup)
          } else {
            applicant < others_end and is_first_choice(ranking, item) and @is_oversubscribed[item]
          }
      }
    }
}

spec fn Demand.has_seated(self, seated: [Size?], end: Int) -> Bool {
  seated.size == @backups.size and every applicant, backup in @backups {
    applicant >= end or backup is none or seated[applicant] is not none
  }
}

// Those before `end` have moved to their first choice, unless it's oversubscribed and full.
spec fn Demand.has_filled(
  self,
  rankings: [List<Size>],
  seated: [Size?],
  now: [Size?],
  end: Int,
) -> Bool {
  require @fits(rankings)

  seated.size == rankings.size
    and now.size == rankings.size
    and (every applicant, ranking in rankings {
      is_first_choice(ranking, now[applicant])
        or (now[applicant] == seated[applicant]
          and (applicant >= end
            or ranking.size == 0
            or (@is_oversubscribed[ranking[0]]
              and holder_count(now, ranking[0]) >= @rooms[ranking[0]])))
    })
    and every item: Size {
      if item < @rooms.size and @is_oversubscribed[item] { holder_count(now, item) <= @rooms[item] }
    }
}

proof fn filled_seating_is_largest(
  rankings: [List<Size>],
  counts: SpecMap<Size, Int>,
  demand: Demand,
  pairs: Matching,
  zones: Zones,
  assignment: [Size?],
) {
  require demand.is_for(rankings, counts),
    demand.is_linked(pairs, rankings, rankings.size, rankings.size)
  require pairs.is_shown_maximum_by(zones), demand.has_seated(pairs.given(), rankings.size)
  require demand.has_filled(rankings, pairs.given(), assignment, rankings.size)
  claim capacity_rules.is_largest_popular(rankings, counts, assignment)

  filled_seating_is_valid(rankings, counts, demand, pairs.given(), assignment)
  filled_seating_serves_fans(rankings, counts, demand, pairs.given(), assignment)

  // Whatever anyone would rather have comes before their backup, so it has fans enough to fill it.
  crowding.options_settle(rankings, counts, assignment)
  settling.settled_is_popular(rankings, counts, assignment)
  prove every rival: List<Size?> {
    if capacity_rules.is_popular(rankings, counts, rival) {
      placed_count(rival) <= placed_count(assignment)
    }
  } by {
    settling.popular_is_settled(rankings, counts, rival)
    crowding.settled_gives_options(rankings, counts, rival)
    no_more_fit(rankings, counts, demand, pairs, zones, rival)
    only_contested_parts_differ(rankings, counts, rival, assignment)
    counting.fewer_people(
      pairs.given(),
      contested_part(rankings, counts, assignment),
      rankings.size,
    )
  }
}

proof fn filled_seating_is_valid(
  rankings: [List<Size>],
  counts: SpecMap<Size, Int>,
  demand: Demand,
  seated: [Size?],
  assignment: [Size?],
) {
  require demand.is_for(rankings, counts),
    fits(seated, demand.rooms),
    gives_options(rankings, counts, assignment)
  require demand.has_filled(rankings, seated, assignment, rankings.size)
  claim capacity_rules.is_valid(rankings, counts, assignment)

  part = contested_part(rankings, counts, assignment)
  prove every item: Size {
    if item < demand.rooms.size {
      holder_count(assignment, item) <= capacity_rules.capacity_of(counts, item)
    }
  } by {
    if not demand.is_oversubscribed[item] {
      prove every person, given in part { given != item or seated[person] == item }
      prove holder_count(part, item) <= holder_count(seated, item)
    }
  }
}

proof fn filled_seating_serves_fans(
  rankings: [List<Size>],
  counts: SpecMap<Size, Int>,
  demand: Demand,
  seated: [Size?],
  assignment: [Size?],
) {
  require demand.is_for(rankings, counts), gives_options(rankings, counts, assignment)
  require demand.has_filled(rankings, seated, assignment, rankings.size)
  claim settling.serves_fans(rankings, counts, assignment)

  prove every item: Size {
    if capacity_rules.is_oversubscribed(rankings, counts, item) {
      settling.fan_holder_count(rankings, assignment, item) == holder_count(assignment, item)
    }
  } by {
    prove every person, given in assignment {
      given != item or is_first_choice(rankings[person], item)
    }
  }
}

// A popular rival seats people by the same links, and within the same room.
proof fn no_more_fit(
  rankings: [List<Size>],
  counts: SpecMap<Size, Int>,
  demand: Demand,
  pairs: Matching,
  zones: Zones,
  rival: [Size?],
) {
  require demand.is_for(rankings, counts),
    demand.is_linked(pairs, rankings, rankings.size, rankings.size)
  require pairs.is_shown_maximum_by(zones)
  require capacity_rules.is_valid(rankings, counts, rival), gives_options(rankings, counts, rival)

  part = contested_part(rankings, counts, rival)
  claim placed_count(part) <= placed_count(pairs.given())

  crowding.valid_keeps_to_the_room(rankings, counts, rival)
  matching.zones_bound_placed(zones, pairs.links(), demand.rooms, pairs.given(), part)
}

proof fn only_contested_parts_differ(
  rankings: [List<Size>],
  counts: SpecMap<Size, Int>,
  this: [Size?],
  that: [Size?],
) {
  require gives_options(rankings, counts, this), gives_options(rankings, counts, that)

  (this_part, that_part) =
    (contested_part(rankings, counts, this), contested_part(rankings, counts, that))
  claim placed_count(this) + placed_count(that_part) == placed_count(that) + placed_count(this_part)

  prove every person in 0..rankings.size {
    Int(this[person] is not none) + Int(that_part[person] is not none)
      == Int(that[person] is not none) + Int(this_part[person] is not none)
  }
}
