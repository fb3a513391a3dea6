// Why the first contender who can't be seated, with those in their way, is the first crowd.

part of popular_several_places

// The contenders before this one are seated, and this one isn't.
spec fn Demand.is_refused(self, pairs: Matching, rankings: [List<Size>], refused: Size) -> Bool {
  require @fits(rankings)

  refused < rankings.size
    and @is_linked(pairs, rankings, refused + 1, 0)
    and @has_seated(pairs.given(), refused)
    and @backups[refused] is not none
    and pairs.given()[refused] is none
}

// These items are the applicants' first choices and then their backups, once each.
spec fn Demand.lists_options(
  self,
  rankings: [List<Size>],
  applicants: [Size],
  items: [Size],
) -> Bool {
  require @fits(rankings)

  items.all_distinct(item => item)
    and (every member in applicants {
      member < rankings.size
        and @backups[member] is some(backup)
        and items.has(rankings[member][0])
        and items.has(backup)
    })
    and (every item in items {
      item < @rooms.size
        and any member in applicants { rankings[member][0] == item or @backups[member] == item }
    })
    and every at, item in items {
      if @is_oversubscribed[item] {
        every earlier in 0..at { @is_oversubscribed[items[earlier]] }
      }
    }
}

proof fn blockers_are_the_first_crowd(
  rankings: [List<Size>],
  counts: SpecMap<Size, Int>,
  demand: Demand,
  pairs: Matching,
  zones: Zones,
  refused: Size,
  shortage: Shortage,
) {
  require demand.is_for(rankings, counts),
    demand.is_refused(pairs, rankings, refused),
    pairs.is_shown_maximum_by(zones)
  require pairs.are_with_blockers(refused, shortage.applicants),
    demand.lists_options(rankings, shortage.applicants, shortage.items)
  require shortage.rooms.size == shortage.items.size
  require every at, item in shortage.items { shortage.rooms[at] == demand.rooms[item] }
  claim shortage.is_first_in(rankings, counts)

  (applicants, items) = (shortage.applicants, shortage.items)
  blockers_hold_all_the_room(rankings, demand, pairs, zones, refused, applicants, items)
  full_blockade_outnumbers_room(rankings, counts, pairs, refused, applicants, items)
  crowd_is_a_blockade(rankings, counts, demand, pairs, refused, applicants, items)
  prove every group: List<Size> {
    every shared: List<Size> {
      if is_crowded(rankings, counts, group, shared)
          and every member in group { member <= refused } {
        every applicant in applicants { group.has(applicant) }
      }
    }
  } by {
    crowd_is_a_blockade(rankings, counts, demand, pairs, refused, group, shared)
  }

  prove capacity_rules.are_options_in_order(rankings, counts, applicants, items)
}

proof fn blockers_hold_all_the_room(
  rankings: [List<Size>],
  demand: Demand,
  pairs: Matching,
  zones: Zones,
  refused: Size,
  applicants: [Size],
  items: [Size],
) {
  require counting.fits_a_list(rankings.size),
    demand.fits(rankings),
    demand.is_refused(pairs, rankings, refused)
  require pairs.is_shown_maximum_by(zones), pairs.are_with_blockers(refused, applicants)
  require demand.lists_options(rankings, applicants, items),
    every member in applicants { member <= refused }
  claim every item in items {
    holder_count(pairs.given(), item) == demand.rooms[item]
      and pairs.is_held_within(applicants, item)
  }

  blockers_are_spare(pairs, zones, refused, applicants)

  // Each item is linked to a member, so it's in their zone, where every item is full.
  prove every item in items {
    any member in applicants { pairs.links()[member].has(item) }
  }
}

// The spare applicants are a blockade, so they include the smallest one.
proof fn blockers_are_spare(pairs: Matching, zones: Zones, refused: Size, applicants: [Size]) {
  require pairs.is_shown_maximum_by(zones), counting.fits_a_list(pairs.given().size)
  require refused < pairs.given().size,
    pairs.given()[refused] is none,
    pairs.are_with_blockers(refused, applicants)
  claim every member in applicants { zones.applicants[member] is :spare_applicants }

  spare =
    applicants.filter(member => zones.applicants.get(member) == matching.Zone.spare_applicants)
  pigeonhole_in_range(applicants, member => Int(member), 0, pairs.given().size)
  prove every member: Size {
    spare.has(member) == (applicants.has(member) and zones.applicants[member] is :spare_applicants)
  }

  prove spare.has(refused) and pairs.is_blockade(spare)
}

// Its members fill all of the room, which leaves none for the one who was refused.
proof fn full_blockade_outnumbers_room(
  rankings: [List<Size>],
  counts: SpecMap<Size, Int>,
  pairs: Matching,
  refused: Size,
  applicants: [Size],
  items: [Size],
) {
  require applicants.has(refused), refused < pairs.given().size, pairs.given()[refused] is none
  require items.all_distinct(item => item)
  require every item in items {
    holder_count(pairs.given(), item) == room_of(rankings, counts, item)
      and pairs.is_held_within(applicants, item)
  }

  claim applicants.size > capacity_rules.total_room(rankings, counts, items)

  holders = counting.holders_of(pairs.given(), items)
  counting.holders_add_up(pairs.given(), items)
  members = applicants.map(member => Int(member))
  prove every member in applicants { members.has(member) }
  pigeonhole(holders + [refused], person => person, members)
}

// A crowd up to the refused contender has to include them, as the rest are seated. Those then use
// up all of its room, so none of them can move out of the way.
proof fn crowd_is_a_blockade(
  rankings: [List<Size>],
  counts: SpecMap<Size, Int>,
  demand: Demand,
  pairs: Matching,
  refused: Size,
  group: [Size],
  items: [Size],
) {
  require demand.is_for(rankings, counts), demand.is_refused(pairs, rankings, refused)
  require follows(pairs.given(), pairs.links()), fits(pairs.given(), demand.rooms)
  require is_crowded(rankings, counts, group, items), every member in group { member <= refused }
  claim group.has(refused) and pairs.is_blockade(group)
  claim group.size == capacity_rules.total_room(rankings, counts, items) + 1

  prove every member in group {
    every item in pairs.links()[member] { items.has(item) }
  }

  crowding.crowd_fills_its_room(rankings, counts, pairs.given(), group, items, refused)
}

proof fn maximum_is_fullest(
  rankings: [List<Size>],
  counts: SpecMap<Size, Int>,
  demand: Demand,
  pairs: Matching,
  zones: Zones,
) {
  require demand.is_for(rankings, counts),
    demand.is_linked(pairs, rankings, rankings.size, 0),
    pairs.is_shown_maximum_by(zones)
  claim crowding.is_fullest_seating(rankings, counts, pairs.given())

  seated = pairs.given()
  prove capacity_rules.is_seating(rankings, counts, seated)
  prove every applicant, ranking in rankings {
    if is_contender(rankings, counts, ranking) and seated[applicant] is none {
      pairs.links()[applicant].has(ranking[0])
        and holder_count(seated, ranking[0]) >= capacity_rules.capacity_of(counts, ranking[0])
    }
  }

  prove every rival: List<Size?> {
    if capacity_rules.is_seating(rankings, counts, rival) {
      capacity_rules.set_aside_count(rankings, counts, rival)
        >= capacity_rules.set_aside_count(rankings, counts, seated)
    }
  } by {
    matching.zones_bound_placed(zones, pairs.links(), demand.rooms, seated, rival)

    // Both have the same contenders, so the one that seats more sets fewer aside.
    contenders_are_seated_or_set_aside(rankings, counts, rival)
    contenders_are_seated_or_set_aside(rankings, counts, seated)
  }
}

proof fn contenders_are_seated_or_set_aside(
  rankings: [List<Size>],
  counts: SpecMap<Size, Int>,
  seated: [Size?],
) {
  require capacity_rules.is_seating(rankings, counts, seated)
  claim placed_count(seated) + capacity_rules.set_aside_count(rankings, counts, seated)
    == range_list(0, rankings.size)
      .count(person => is_contender(rankings, counts, rankings[person]))
}
