// The terms that describe a search for chains, and why one that finds none has a maximum matching.

part of matching

// The two sides record the same links, each pair is linked, and the vacancies are what's left.
spec fn agree(items: Items, applicants: Applicants) -> Bool {
  are_linked_in(items.links, applicants.links)
    and are_linked_in(applicants.links, items.links)
    and follows(applicants.partners, applicants.links)
    and items.vacancies.size == items.links.size
    and items.count_holders(applicants.partners)
}

spec fn are_linked_in(links: [List<Size>], other_links: [List<Size>]) -> Bool {
  every member, linked in links {
    every across in linked {
      across < other_links.size and other_links[across].has(member)
    }
  }
}

spec fn Items.count_holders(self, partners: [Size?]) -> Bool {
  @capacities.size == @vacancies.size and every item: Size {
    if item < @vacancies.size {
      @vacancies[item] >= 0 and @vacancies[item] + holder_count(partners, item) == @capacities[item]
    }
  }
}

// It has the same links and capacities, and no more vacancies.
spec fn Items.extends(self, was: Items) -> Bool {
  @links == was.links
    and @capacities == was.capacities
    and @vacancies.size == was.vacancies.size
    and every item, count in @vacancies { count <= was.vacancies[item] }
}

// It has the same links, and whoever was matched still is.
spec fn Applicants.extends(self, was: Applicants) -> Bool {
  @links == was.links
    and @partners.size == was.partners.size
    and every member, partner in was.partners { partner is none or @partners[member] is not none }
}

spec fn Applicants.unmatched_count(self) -> Int { @partners.count(partner => partner is none) }

// A chain reaches each item whose depth is 0 or more. Either one of them is linked to an end, or
// they're all that a chain reaches without passing one that's aside.
spec fn Items.are_depths(self, applicants: Applicants, depths: [Int]) -> Bool {
  @has_starts(depths)
    and depths.size == @links.size
    and @has_sources(applicants, depths)
    and (every depth in depths { depth < 1 << 56 })
    and (@reaches_an_end(applicants, depths)
      or every item, depth in depths { depth < 0 or are_reached(applicants, depths, @links[item]) })
}

// The chains start at the items that have a vacancy and aren't aside.
spec fn Items.has_starts(self, depths: [Int]) -> Bool {
  depths.size == @vacancies.size and every item, depth in depths {
    depth == aside or (depth >= unreached and (depth == 0) == (@vacancies[item] > 0))
  }
}

spec fn Items.reaches_an_end(self, applicants: Applicants, depths: [Int]) -> Bool {
  any item in 0..min(depths.size, @links.size) {
    depths[item] >= 0 and any applicant in @links[item] {
      applicant < applicants.partners.size and applicants.partners[applicant] is none
    }
  }
}

spec fn marks_aside(depths: [Int], is_aside: [Bool]) -> Bool {
  depths.size == is_aside.size
    and every member, depth in depths { (depth == aside) == is_aside[member] }
}

// The items in the group are only linked to each other's holders.
spec fn Items.is_self_contained(self, applicants: Applicants, is_in: [Bool]) -> Bool {
  is_in.size == @links.size and every item, linked in @links {
    if is_in[item] {
      every applicant in linked {
        applicant < applicants.partners.size
          and applicants.partners[applicant] is some(partner)
          and partner < is_in.size
          and is_in[partner]
      }
    }
  }
}

spec fn Items.is_self_contained_aside(self, applicants: Applicants, depths: [Int]) -> Bool {
  depths.size == @links.size and every item, depth in depths {
    if depth == aside {
      every applicant in @links[item] { applicants.is_partner_reached(depths, applicant) }
    }
  }
}

// The items that are aside have the holders that they had.
spec fn Applicants.keeps_aside(self, was: Applicants, depths: [Int]) -> Bool {
  @partners.size == was.partners.size and every applicant, partner in was.partners {
    if partner is some(item) and depths.get(item) == aside { @partners[applicant] == item }
  }
}

spec fn are_reached(applicants: Applicants, depths: [Int], linked: [Size]) -> Bool {
  every across in linked {
    across < applicants.partners.size
      and if applicants.partners[across] is some(partner) {
        partner < depths.size and depths[partner] != unreached
      }
  }
}

// Each item with a depth above 0 is reached from one whose depth is one less.
spec fn Items.has_sources(self, applicants: Applicants, depths: [Int]) -> Bool {
  opaque
  every member, depth in depths { depth <= 0 or @has_source(applicants, depths, member) }
}

spec fn Items.has_source(self, applicants: Applicants, depths: [Int], member: Int) -> Bool {
  opaque
  any source in 0..depths.size { @is_source(applicants, depths, source, member) }
}

spec fn Items.is_source(
  self,
  applicants: Applicants,
  depths: [Int],
  source: Int,
  member: Int,
) -> Bool {
  0 <= source < min(depths.size, @links.size)
    and 0 <= member < depths.size
    and depths[source] + 1 == depths[member]
    and @is_linked_to_holder(applicants, source, member)
}

spec fn Items.is_linked_to_holder(self, applicants: Applicants, source: Int, member: Int) -> Bool {
  0 <= source < @links.size and any across in @links[source] {
    across < applicants.partners.size
      and applicants.partners[across] is some(held)
      and held == member
  }
}

spec fn Items.is_queued(self, depths: [Int], queue: [Size]) -> Bool {
  @has_starts(depths)
    and (every member in queue { member < depths.size and depths[member] >= 0 })
    and every member, depth in depths { depth < queue.size and (depth < 0 or queue.has(member)) }
}

proof fn reaching_keeps_sources(
  items: Items,
  applicants: Applicants,
  depths: [Int],
  source: Size,
  member: Size,
) {
  require items.has_sources(applicants, depths), depths.size == items.links.size
  require source < depths.size,
    member < depths.size,
    depths[source] >= 0,
    depths[member] == unreached
  require items.is_linked_to_holder(applicants, source, member)
  claim items.has_sources(applicants, depths.with_item_at(member, depths[source] + 1))
}

spec fn Items.are_link_counts(self, tried: [Int]) -> Bool {
  tried.size == @links.size and every member, count in tried { 0 <= count <= @links[member].size }
}

spec fn Items.is_spent(self, tried: [Int], member: Int) -> Bool {
  0 <= member < min(tried.size, @links.size) and tried[member] == @links[member].size
}

// The number of links that the members below `end` have yet to try.
spec fn Items.untried_count(self, tried: [Int], end: Int) -> Int {
  claim result >= 0

  if end <= 0 or end > min(tried.size, @links.size) { return 0 }
  @untried_count(tried, end - 1) + max(@links[end - 1].size - tried[end - 1], 0)
}

proof fn trying_leaves_fewer(items: Items, tried: [Int], member: Size, end: Int) {
  require tried.size == items.links.size, member < tried.size, end <= tried.size
  require tried[member] < items.links[member].size
  claim items.untried_count(tried.with_item_at(member, tried[member] + 1), end)
    == items.untried_count(tried, end) - Int(member < end)

  if end > 0 { trying_leaves_fewer(items, tried, member, end - 1) }
}

// The far end of the link that the member last tried.
spec fn Items.target(self, tried: [Int], member: Size) -> Size? {
  if member < min(tried.size, @links.size) { @links[member].get(tried[member] - 1) } else { none }
}

// Each item's target is a holder of the next one.
spec fn Items.is_chain(self, applicants: Applicants, tried: [Int], chain: [Size]) -> Bool {
  every at, member in chain {
    member < @links.size
      and (at == 0
        or (@target(tried, chain[at - 1]) is some(holder)
          and holder < applicants.partners.size
          and applicants.partners[holder] == member))
  }
}

// Each link that's been tried ends at someone who's matched. If their partner is one deeper, that
// partner is on the chain, or has tried all their links too.
spec fn Items.led_nowhere(
  self,
  applicants: Applicants,
  depths: [Int],
  tried: [Int],
  chain: [Size],
) -> Bool {
  require agree(self, applicants), depths.size == @links.size, @are_link_counts(tried)

  every member, count in tried {
    every link in 0..count {
      applicants.partners[@links[member][link]] is some(partner)
        and if depths[partner] == depths[member] + 1 {
          @is_spent(tried, partner) or chain.get(depths[partner]) == partner
        }
    }
  }
}

// The items with a depth include all that have a vacancy, and are only linked to each other's
// holders.
spec fn Items.is_stuck(self, applicants: Applicants, depths: [Int]) -> Bool {
  depths.size == @vacancies.size and depths.size == @links.size and every member, depth in depths {
    if depth == unreached {
      @vacancies[member] <= 0
    } else {
      every across in @links[member] { applicants.is_partner_reached(depths, across) }
    }
  }
}

spec fn Applicants.is_partner_reached(self, depths: [Int], member: Int) -> Bool {
  0 <= member < @partners.size
    and @partners[member] is some(partner)
    and partner < depths.size
    and depths[partner] != unreached
}

// What's true at depth 0, and passes from each member's source to them, is true of all who are
// reached.
proof fn holds_along_chains(
  items: Items,
  applicants: Applicants,
  depths: [Int],
  holds: fn(Int) -> Bool,
  member: Int,
) {
  require items.has_sources(applicants, depths), 0 <= member < depths.size, depths[member] >= 0
  require every start, depth in depths {
    if depth == 0 { holds(start) }
  }

  require every source, depth in depths {
    every next in 0..depths.size {
      if depth >= 0 and items.is_source(applicants, depths, source, next) and holds(source) {
        holds(next)
      }
    }
  }

  decreases depths[member]
  claim holds(member)

  if depths[member] > 0 {
    prove every source in 0..depths.size {
      if items.is_source(applicants, depths, source, member) { holds(source) }
    } by {
      holds_along_chains(items, applicants, depths, holds, source)
    }
  }
}

proof fn spent_starts_are_stuck(items: Items, applicants: Applicants, depths: [Int], tried: [Int]) {
  require agree(items, applicants),
    items.are_depths(applicants, depths),
    items.are_link_counts(tried)
  require items.led_nowhere(applicants, depths, tried, [])
  require items.is_self_contained_aside(applicants, depths)
  require every member, depth in depths { depth != 0 or items.is_spent(tried, member) }
  claim items.is_stuck(applicants, depths)

  prove every member, depth in depths { depth < 0 or items.is_spent(tried, member) } by {
    holds_along_chains(items, applicants, depths, each => items.is_spent(tried, each), member)
  }

  // So the search for depths can't have stopped early.
  prove not items.reaches_an_end(applicants, depths)
}
