// Keeps a matching's zones, and cuts the links between them.
//
// A maximum matching splits the applicants and items into two zones. One has items to spare, and
// holds the items that a chain reaches and their holders. The other has applicants to spare, and
// holds all the rest.

part of matching

// Every maximum matching keeps its pairs within a zone, and only leaves a vacancy or an unmatched
// applicant in the zone where that side has spares. A group that just fits may be in either.
pub type Zone = spare_applicants | spare_items

pub data Zones { applicants: List<Zone>, items: List<Zone> }

// The zones of a matching that has no links.
pub fn Zones.new(applicant_count: Size, item_count: Size) -> Zones {
  Zones {
    applicants: List.filled(applicant_count, :spare_applicants),
    items: List.filled(item_count, :spare_items),
  }
}

// The assignment keeps its pairs within a zone, and only leaves out those who are spare.
pub spec fn Zones.are_kept_by(self, assignment: [Size?], capacities: [Int]) -> Bool {
  assignment.size == @applicants.size
    and capacities.size == @items.size
    and (every applicant, given in assignment {
      if given is some(item) {
        item < @items.size and @items[item] == @applicants[applicant]
      } else {
        @applicants[applicant] is :spare_applicants
      }
    })
    and every item: Size {
      if item < @items.size and @items[item] is :spare_applicants {
        holder_count(assignment, item) >= capacities[item]
      }
    }
}

// A member of a zone where their side has spares has no link that leaves it.
pub spec fn Zones.enclose(self, links: [List<Size>]) -> Bool {
  links.size == @applicants.size and every applicant, linked in links {
    every item in linked {
      item < @items.size
        and if @applicants[applicant] is :spare_applicants or @items[item] is :spare_items {
          @applicants[applicant] == @items[item]
        }
    }
  }
}

// Every link is within a zone, apart from those of spare applicants to the `wanted` items.
pub spec fn Zones.hold_except(self, links: [List<Size>], wanted: [Size]) -> Bool {
  links.size == @applicants.size and every applicant, linked in links {
    every item in linked {
      item < @items.size
        and (@applicants[applicant] == @items[item]
          or (@applicants[applicant] is :spare_applicants and wanted.has(item)))
    }
  }
}

pub spec fn Matching.is_shown_maximum_by(self, zones: Zones) -> Bool {
  follows(@given(), @links())
    and fits(@given(), @capacities())
    and zones.are_kept_by(@given(), @capacities())
    and zones.enclose(@links())
}

// The zones once a search from the items has found no chain with an end.
fn Matching.zones(self, depths: [Int]) -> Zones {
  proved require @items.is_stuck(@applicants, depths)
  claim result.are_kept_by(@given(), @capacities()) and result.enclose(@links())

  items = depths.map(depth => if depth == unreached { Zone.spare_applicants } else { :spare_items })
  applicants = @applicants.partners.map(given => {
    if given is some(item) { items[item] } else { Zone.spare_applicants }
  })

  Zones { applicants, items }
}

// The items among the spare ones from which no chain leads to a wanted item, so that they'll keep
// their holders and their zone.
fn Matching.unaffected_items(self, zones: Zones, wanted: [Size]) -> List<Bool> {
  proved require zones.are_kept_by(@given(), @capacities()) and zones.hold_except(@links(), wanted)
  proved require every item in wanted { item < @item_count() }
  claim terminates
  claim @items.is_self_contained(@applicants, result)

  var is_unaffected = zones.items.map(zone => zone is :spare_items)
  @unmark_reached(edit is_unaffected, wanted)
  is_unaffected
}

// Removes the links between zones. Each of them has an end whose zone has just changed.
pub fn Matching.unlink_between(edit self, was: Zones, zones: Zones) {
  proved require zones.are_kept_by(@given(), @capacities())
  proved require was.applicants.size == zones.applicants.size and was.items.size == zones.items.size
  proved require every applicant, linked in @links() {
    every item in linked {
      zones.applicants[applicant] == zones.items[item]
        or was.applicants[applicant] != zones.applicants[applicant]
        or was.items[item] != zones.items[item]
    }
  }

  claim never panics
  claim @given() == (old self).given() and @capacities() == (old self).capacities()
  claim are_cut((old self).links(), @links(), zones.applicants, zones.items)

  var applicants = List.filled(zones.applicants.size, false)
  var items = List.filled(zones.items.size, false)
  find_strays(
    @applicants.links,
    was.applicants,
    zones.applicants,
    zones.items,
    edit applicants,
    edit items,
  )
  find_strays(@items.links, was.items, zones.items, zones.applicants, edit items, edit applicants)
  unlink_strays(edit @applicants.links, zones.applicants, zones.items, applicants)
  unlink_strays(edit @items.links, zones.items, zones.applicants, items)
}

// Just the links within a zone are left.
pub spec fn are_cut(was: [List<Size>], now: [List<Size>], here: [Zone], there: [Zone]) -> Bool {
  was.size == here.size
    and now.size == here.size
    and every member, zone in here { is_cut(was[member], now[member], zone, there) }
}

pub spec fn is_cut(was: [Size], now: [Size], zone: Zone, there: [Zone]) -> Bool {
  every across: Size {
    now.has(across) == (was.has(across) and there.get(across) == zone)
  }
}

// Marks both ends of each link that leads to the other zone from a member whose zone has changed.
fn find_strays(
  links: [List<Size>],
  was: [Zone],
  here: [Zone],
  there: [Zone],
  edit strays_here: [Bool],
  edit strays_there: [Bool],
) {
  proved require was.size == links.size and here.size == links.size
  proved require strays_here.size == here.size and strays_there.size == there.size
  proved require every linked in links {
    every across in linked { across < there.size }
  }

  claim keeps_marks(old strays_here, strays_here) and keeps_marks(old strays_there, strays_there)
  claim every member, linked in links {
    every across in linked {
      was[member] == here[member]
        or there[across] == here[member]
        or (strays_here[member] and strays_there[across])
    }
  }

  for member, zone in here {
    if zone == was[member] { continue }
    for across in links[member] {
      if there[across] != zone {
        strays_here[member] = true
        strays_there[across] = true
      }
    }
  }
}

fn unlink_strays(edit links: [List<Size>], here: [Zone], there: [Zone], strays: [Bool]) {
  proved require here.size == links.size and strays.size == here.size
  proved require every member, linked in links {
    every across in linked {
      across < there.size and (strays[member] or there[across] == here[member])
    }
  }

  claim are_cut(old links, links, here, there)

  for member, zone in here {
    invariant links.size == here.size and every m, linked in links {
      if m < member {
        is_cut((old links)[m], linked, here[m], there)
      } else {
        linked == (old links)[m]
      }
    }

    if strays[member] { links[member].retain(across => there[across] == zone) }
  }
}
