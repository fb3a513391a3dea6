// The terms that describe a search for chains, and why one that finds none has a maximum matching.

part of matching

// The two sides record the same links and the same pairs, and each pair is linked.
spec fn agree(side: Side, other: Side) -> Bool {
  side.is_linked_in(other)
    and other.is_linked_in(side)
    and side.is_partnered_in(other, none)
    and other.is_partnered_in(side, none)
}

spec fn Side.is_linked_in(self, other: Side) -> Bool {
  every member, linked in @links {
    every across in linked {
      across < other.links.size and other.links[across].has(member)
    }
  }
}

// Partway through a shift, the `vacated` member still names the partner who has just left.
spec fn Side.is_partnered_in(self, other: Side, vacated: Size?) -> Bool {
  @links.size == @partners.size and every member, partner in @partners {
    if partner is some(across) and vacated != member {
      across < other.partners.size
        and other.partners[across] == member
        and @links[member].has(across)
    }
  }
}

// It has the same links, and whoever was matched still is.
spec fn Side.extends(self, was: Side) -> Bool {
  @links == was.links
    and @partners.size == was.partners.size
    and every member, partner in was.partners { partner is none or @partners[member] is not none }
}

spec fn Side.unmatched_count(self) -> Int { @partners.count(partner => partner is none) }

// The members who have a depth are exactly those whom a chain reaches.
spec fn Side.are_depths(self, other: Side, depths: [Int]) -> Bool {
  depths.size == @partners.size
    and depths.size == @links.size
    and @has_sources(depths)
    and every member, depth in depths {
      unreached <= depth < 1 << 56
        and (depth == 0) == (@partners[member] is none)
        and (depth == unreached or are_reached(other, depths, @links[member]))
    }
}

spec fn are_reached(other: Side, depths: [Int], linked: [Size]) -> Bool {
  every across in linked {
    across < other.partners.size
      and if other.partners[across] is some(partner) {
        partner < depths.size and depths[partner] != unreached
      }
  }
}

// Each member with a depth above 0 is reached from someone whose depth is one less.
spec fn Side.has_sources(self, depths: [Int]) -> Bool {
  opaque
  every member, depth in depths { depth <= 0 or @has_source(depths, member) }
}

spec fn Side.has_source(self, depths: [Int], member: Int) -> Bool {
  opaque
  any source in 0..depths.size { @is_source(depths, source, member) }
}

spec fn Side.is_source(self, depths: [Int], source: Int, member: Int) -> Bool {
  0 <= source < min(depths.size, @links.size)
    and 0 <= member < min(depths.size, @partners.size)
    and depths[source] + 1 == depths[member]
    and @partners[member] is some(across)
    and @links[source].has(across)
}

spec fn Side.is_queued(self, depths: [Int], queue: [Size]) -> Bool {
  depths.size == @partners.size
    and (every member in queue { member < depths.size and depths[member] != unreached })
    and every member, depth in depths {
      unreached <= depth < queue.size
        and (depth == 0) == (@partners[member] is none)
        and (depth == unreached or queue.has(member))
    }
}

proof fn reaching_keeps_sources(side: Side, depths: [Int], source: Size, member: Size) {
  require side.has_sources(depths),
    depths.size == side.links.size,
    depths.size == side.partners.size
  require source < depths.size,
    member < depths.size,
    depths[source] >= 0,
    depths[member] == unreached
  require side.partners[member] is some(across) and side.links[source].has(across)
  claim side.has_sources(depths.with_item_at(member, depths[source] + 1))
}

spec fn Side.are_link_counts(self, tried: [Int]) -> Bool {
  tried.size == @links.size and every member, count in tried { 0 <= count <= @links[member].size }
}

spec fn Side.is_spent(self, tried: [Int], member: Int) -> Bool {
  0 <= member < min(tried.size, @links.size) and tried[member] == @links[member].size
}

// The number of links that the members below `end` have yet to try.
spec fn Side.untried_count(self, tried: [Int], end: Int) -> Int {
  claim result >= 0

  if end <= 0 or end > min(tried.size, @links.size) { return 0 }
  @untried_count(tried, end - 1) + max(@links[end - 1].size - tried[end - 1], 0)
}

proof fn trying_leaves_fewer(side: Side, tried: [Int], member: Size, end: Int) {
  require tried.size == side.links.size, member < tried.size, end <= tried.size
  require tried[member] < side.links[member].size
  claim side.untried_count(tried.with_item_at(member, tried[member] + 1), end)
    == side.untried_count(tried, end) - Int(member < end)

  if end > 0 { trying_leaves_fewer(side, tried, member, end - 1) }
}

// The far end of the link that the member last tried.
spec fn Side.target(self, tried: [Int], member: Size) -> Size? {
  if member < min(tried.size, @links.size) { @links[member].get(tried[member] - 1) } else { none }
}

// Each member's target is the next one's partner.
spec fn Side.is_chain(self, tried: [Int], chain: [Size]) -> Bool {
  every at, member in chain {
    member < @partners.size
      and (at == 0
        or (@partners[member] is not none and @partners[member] == @target(tried, chain[at - 1])))
  }
}

// Each link that's been tried ends at someone who's matched. If their partner is one deeper, that
// partner is on the chain, or has tried all their links too.
spec fn Side.led_nowhere(self, other: Side, depths: [Int], tried: [Int], chain: [Size]) -> Bool {
  require agree(self, other), depths.size == @links.size, @are_link_counts(tried)

  every member, count in tried {
    every link in 0..count {
      other.partners[@links[member][link]] is some(partner)
        and if depths[partner] == depths[member] + 1 {
          @is_spent(tried, partner) or chain.get(depths[partner]) == partner
        }
    }
  }
}

// The members with a depth include the unmatched ones, and are only linked to each other's
// partners.
spec fn Side.is_stuck(self, other: Side, depths: [Int]) -> Bool {
  depths.size == @partners.size and depths.size == @links.size and every member, depth in depths {
    if depth == unreached {
      @partners[member] is not none
    } else {
      every across in @links[member] { other.is_partner_reached(depths, across) }
    }
  }
}

// The depths are those of the other side.
spec fn Side.is_partner_reached(self, depths: [Int], member: Int) -> Bool {
  0 <= member < @partners.size
    and @partners[member] is some(partner)
    and partner < depths.size
    and depths[partner] != unreached
}

spec fn Side.has_reached_partner(self, depths: [Int], end: Int, across: Int) -> Bool {
  require end <= depths.size, end <= @partners.size

  any member in 0..end {
    depths[member] != unreached and @partners[member] is some(partner) and partner == across
  }
}

// What's true at depth 0, and passes from each member's source to them, is true of all who are
// reached.
proof fn holds_along_chains(side: Side, depths: [Int], holds: fn(Int) -> Bool, member: Int) {
  require side.has_sources(depths), 0 <= member < depths.size, depths[member] >= 0
  require every start, depth in depths {
    if depth == 0 { holds(start) }
  }

  require every source, depth in depths {
    every next in 0..depths.size {
      if depth >= 0 and side.is_source(depths, source, next) and holds(source) { holds(next) }
    }
  }

  decreases depths[member]
  claim holds(member)

  if depths[member] > 0 {
    prove every source in 0..depths.size {
      if side.is_source(depths, source, member) { holds(source) }
    } by {
      holds_along_chains(side, depths, holds, source)
    }
  }
}

proof fn spent_starts_are_stuck(side: Side, other: Side, depths: [Int], tried: [Int]) {
  require agree(side, other), side.are_depths(other, depths), side.are_link_counts(tried)
  require side.led_nowhere(other, depths, tried, [])
  require every member, partner in side.partners {
    partner is not none or side.is_spent(tried, member)
  }

  claim side.is_stuck(other, depths)

  prove every member, depth in depths { depth == unreached or side.is_spent(tried, member) } by {
    holds_along_chains(side, depths, each => side.is_spent(tried, each), member)
  }
}

// If the other side is stuck, a chain from this one never gets in among its members. All its
// unmatched ones are there, so this side is stuck too.
proof fn stuck_from_both_sides(side: Side, other: Side, depths: [Int], other_depths: [Int]) {
  require agree(side, other), side.are_depths(other, depths), other.is_stuck(side, other_depths)
  claim side.is_stuck(other, depths)
  claim every member, depth in depths {
    depth == unreached or not side.is_partner_reached(other_depths, member)
  }

  prove every member, depth in depths {
    depth == unreached or not side.is_partner_reached(other_depths, member)
  } by {
    holds_along_chains(
      side,
      depths,
      each => not side.is_partner_reached(other_depths, each),
      member,
    )
  }
}

spec fn Matching.are_apart(self, from_applicants: [Int], from_items: [Int]) -> Bool {
  @applicants.is_stuck(@items, from_applicants)
    and @items.is_stuck(@applicants, from_items)
    and every applicant, depth in from_applicants {
      depth == unreached or not @applicants.is_partner_reached(from_items, applicant)
    }
}

proof fn chains_stay_apart(pairs: Matching, from_applicants: [Int], from_items: [Int]) {
  require pairs.is_maximum(), pairs.applicants.are_depths(pairs.items, from_applicants)
  require pairs.items.are_depths(pairs.applicants, from_items)
  claim pairs.are_apart(from_applicants, from_items)

  prove every depths: List<Int> {
    if pairs.items.is_stuck(pairs.applicants, depths) {
      pairs.applicants.is_stuck(pairs.items, from_applicants)
    }
  } by {
    stuck_from_both_sides(pairs.applicants, pairs.items, from_applicants, depths)
  }

  stuck_from_both_sides(pairs.items, pairs.applicants, from_items, from_applicants)
}
