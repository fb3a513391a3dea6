// Why a matching that keeps to its zones is a maximum one.

part of matching

// An assignment that keeps the zones places the most, and a rival that places as many keeps them
// too.
pub proof fn zones_bound_placed(
  zones: Zones,
  links: [List<Size>],
  capacities: [Int],
  best: [Size?],
  rival: [Size?],
) {
  require zones.enclose(links), zones.are_kept_by(best, capacities), fits(best, capacities)
  require follows(rival, links), fits(rival, capacities)
  claim placed_count(rival) <= placed_count(best)
  claim if placed_count(rival) == placed_count(best) { zones.are_kept_by(rival, capacities) }

  // Where applicants are spare, the best fills every item. Elsewhere it places every applicant.
  parts_add_up(zones, rival)
  parts_add_up(zones, best)
  counting.fewer_of_each(
    zones.part_in(:spare_applicants, rival),
    zones.part_in(:spare_applicants, best),
  )
  counting.fewer_people(
    zones.part_in(:spare_items, rival),
    zones.part_in(:spare_items, best),
    best.size,
  )
}

// The part of an assignment that gives out the items of one zone.
spec fn Zones.part_in(self, zone: Zone, assignment: [Size?]) -> [Size?] {
  opaque

  claim result.size == assignment.size
  claim every person, given in assignment {
    result[person] == if given is some(item) and @items.get(item) == zone { given } else { none }
  }

  assignment.map(given => if given is some(item) and @items.get(item) == zone {
    given
  } else {
    none
  })
}

proof fn parts_add_up(zones: Zones, assignment: [Size?]) {
  require every given in assignment {
    if given is some(item) { item < zones.items.size }
  }

  scarce = zones.part_in(:spare_applicants, assignment)
  claim placed_count(assignment)
    == placed_count(scarce) + placed_count(zones.part_in(:spare_items, assignment))
  claim every item: Size {
    holder_count(scarce, item)
      == if zones.items.get(item) == Zone.spare_applicants {
        holder_count(assignment, item)
      } else {
        0
      }
  }
}
