// The terms that describe a search for chains, and why one that finds none has a maximum matching.

part of matching

// The two sides record the same links and the same pairs, and each pair is linked.
spec fn agree(side: Side, other: Side) -> Bool {
  side.is_linked_in(other)
    and other.is_linked_in(side)
    and side.is_partnered_in(other, none)
    and other.is_partnered_in(side, none)
}

spec fn Side.is_linked_in(self, other: Side) -> Bool {
  every member, linked in @links {
    every across in linked {
      across < other.links.size and other.links[across].has(member)
    }
  }
}

// Partway through a shift, the `vacated` member still names the partner who has just left.
spec fn Side.is_partnered_in(self, other: Side, vacated: Size?) -> Bool {
  @links.size == @partners.size and every member, partner in @partners {
    if partner is some(across) and vacated != member {
      across < other.partners.size
        and other.partners[across] == member
        and @links[member].has(across)
    }
  }
}

// It has the same links, and whoever was matched still is.
spec fn Side.extends(self, was: Side) -> Bool {
  @links == was.links
    and @partners.size == was.partners.size
    and every member, partner in was.partners { partner is none or @partners[member] is not none }
}

spec fn Side.unmatched_count(self) -> Int { @partners.count(partner => partner is none) }

// A chain reaches each member whose depth is 0 or more. Either one of them is linked to an end, or
// they're all whom a chain reaches without passing someone who's aside.
spec fn Side.are_depths(self, other: Side, depths: [Int]) -> Bool {
  @has_starts(depths)
    and depths.size == @links.size
    and @has_sources(depths)
    and (every depth in depths { depth < 1 << 56 })
    and (@reaches_an_end(other, depths)
      or every member, depth in depths { depth < 0 or are_reached(other, depths, @links[member]) })
}

// The chains start at the unmatched members who aren't aside.
spec fn Side.has_starts(self, depths: [Int]) -> Bool {
  depths.size == @partners.size and every member, depth in depths {
    depth == aside or (depth >= unreached and (depth == 0) == (@partners[member] is none))
  }
}

spec fn Side.reaches_an_end(self, other: Side, depths: [Int]) -> Bool {
  any member in 0..min(depths.size, @links.size) {
    depths[member] >= 0 and any across in @links[member] {
      across < other.partners.size and other.partners[across] is none
    }
  }
}

spec fn marks_aside(depths: [Int], is_aside: [Bool]) -> Bool {
  depths.size == is_aside.size
    and every member, depth in depths { (depth == aside) == is_aside[member] }
}

// Those in the group are only linked to each other's partners, unless they're still `pending`.
spec fn Side.is_closed(self, other: Side, is_in: [Bool], pending: [Size]) -> Bool {
  is_in.size == @links.size and every member, linked in @links {
    if is_in[member] and not pending.has(member) {
      every across in linked {
        across < other.partners.size
          and other.partners[across] is some(partner)
          and partner < is_in.size
          and is_in[partner]
      }
    }
  }
}

spec fn Side.is_closed_aside(self, other: Side, depths: [Int]) -> Bool {
  depths.size == @links.size and every member, depth in depths {
    if depth == aside {
      every across in @links[member] { other.is_partner_reached(depths, across) }
    }
  }
}

// Those who are aside have the partners that they had.
spec fn Side.keeps_aside(self, was: Side, depths: [Int]) -> Bool {
  depths.size == @partners.size
    and depths.size == was.partners.size
    and every member, depth in depths {
      depth != aside or @partners[member] == was.partners[member]
    }
}

spec fn keeps_marks(was: [Bool], now: [Bool]) -> Bool {
  now.size == was.size and every at, is_marked in was { now[at] or not is_marked }
}

spec fn are_reached(other: Side, depths: [Int], linked: [Size]) -> Bool {
  every across in linked {
    across < other.partners.size
      and if other.partners[across] is some(partner) {
        partner < depths.size and depths[partner] != unreached
      }
  }
}

// Each member with a depth above 0 is reached from someone whose depth is one less.
spec fn Side.has_sources(self, depths: [Int]) -> Bool {
  opaque
  every member, depth in depths { depth <= 0 or @has_source(depths, member) }
}

spec fn Side.has_source(self, depths: [Int], member: Int) -> Bool {
  opaque
  any source in 0..depths.size { @is_source(depths, source, member) }
}

spec fn Side.is_source(self, depths: [Int], source: Int, member: Int) -> Bool {
  0 <= source < min(depths.size, @links.size)
    and 0 <= member < min(depths.size, @partners.size)
    and depths[source] + 1 == depths[member]
    and @partners[member] is some(across)
    and @links[source].has(across)
}

spec fn Side.is_queued(self, depths: [Int], queue: [Size]) -> Bool {
  @has_starts(depths)
    and (every member in queue { member < depths.size and depths[member] >= 0 })
    and every member, depth in depths { depth < queue.size and (depth < 0 or queue.has(member)) }
}

proof fn reaching_keeps_sources(side: Side, depths: [Int], source: Size, member: Size) {
  require side.has_sources(depths),
    depths.size == side.links.size,
    depths.size == side.partners.size
  require source < depths.size,
    member < depths.size,
    depths[source] >= 0,
    depths[member] == unreached
  require side.partners[member] is some(across) and side.links[source].has(across)
  claim side.has_sources(depths.with_item_at(member, depths[source] + 1))
}

spec fn Side.are_link_counts(self, tried: [Int]) -> Bool {
  tried.size == @links.size and every member, count in tried { 0 <= count <= @links[member].size }
}

spec fn Side.is_spent(self, tried: [Int], member: Int) -> Bool {
  0 <= member < min(tried.size, @links.size) and tried[member] == @links[member].size
}

// The number of links that the members below `end` have yet to try.
spec fn Side.untried_count(self, tried: [Int], end: Int) -> Int {
  claim result >= 0

  if end <= 0 or end > min(tried.size, @links.size) { return 0 }
  @untried_count(tried, end - 1) + max(@links[end - 1].size - tried[end - 1], 0)
}

proof fn trying_leaves_fewer(side: Side, tried: [Int], member: Size, end: Int) {
  require tried.size == side.links.size, member < tried.size, end <= tried.size
  require tried[member] < side.links[member].size
  claim side.untried_count(tried.with_item_at(member, tried[member] + 1), end)
    == side.untried_count(tried, end) - Int(member < end)

  if end > 0 { trying_leaves_fewer(side, tried, member, end - 1) }
}

// The far end of the link that the member last tried.
spec fn Side.target(self, tried: [Int], member: Size) -> Size? {
  if member < min(tried.size, @links.size) { @links[member].get(tried[member] - 1) } else { none }
}

// Each member's target is the next one's partner.
spec fn Side.is_chain(self, tried: [Int], chain: [Size]) -> Bool {
  every at, member in chain {
    member < @partners.size
      and (at == 0
        or (@partners[member] is not none and @partners[member] == @target(tried, chain[at - 1])))
  }
}

// Each link that's been tried ends at someone who's matched. If their partner is one deeper, that
// partner is on the chain, or has tried all their links too.
spec fn Side.led_nowhere(self, other: Side, depths: [Int], tried: [Int], chain: [Size]) -> Bool {
  require agree(self, other), depths.size == @links.size, @are_link_counts(tried)

  every member, count in tried {
    every link in 0..count {
      other.partners[@links[member][link]] is some(partner)
        and if depths[partner] == depths[member] + 1 {
          @is_spent(tried, partner) or chain.get(depths[partner]) == partner
        }
    }
  }
}

// The members with a depth include the unmatched ones, and are only linked to each other's
// partners.
spec fn Side.is_stuck(self, other: Side, depths: [Int]) -> Bool {
  depths.size == @partners.size and depths.size == @links.size and every member, depth in depths {
    if depth == unreached {
      @partners[member] is not none
    } else {
      every across in @links[member] { other.is_partner_reached(depths, across) }
    }
  }
}

// The depths are those of the other side.
spec fn Side.is_partner_reached(self, depths: [Int], member: Int) -> Bool {
  0 <= member < @partners.size
    and @partners[member] is some(partner)
    and partner < depths.size
    and depths[partner] != unreached
}

// What's true at depth 0, and passes from each member's source to them, is true of all who are
// reached.
proof fn holds_along_chains(side: Side, depths: [Int], holds: fn(Int) -> Bool, member: Int) {
  require side.has_sources(depths), 0 <= member < depths.size, depths[member] >= 0
  require every start, depth in depths {
    if depth == 0 { holds(start) }
  }

  require every source, depth in depths {
    every next in 0..depths.size {
      if depth >= 0 and side.is_source(depths, source, next) and holds(source) { holds(next) }
    }
  }

  decreases depths[member]
  claim holds(member)

  if depths[member] > 0 {
    prove every source in 0..depths.size {
      if side.is_source(depths, source, member) { holds(source) }
    } by {
      holds_along_chains(side, depths, holds, source)
    }
  }
}

proof fn spent_starts_are_stuck(side: Side, other: Side, depths: [Int], tried: [Int]) {
  require agree(side, other), side.are_depths(other, depths), side.are_link_counts(tried)
  require side.led_nowhere(other, depths, tried, [])
  require side.is_closed_aside(other, depths)
  require every member, depth in depths { depth != 0 or side.is_spent(tried, member) }
  claim side.is_stuck(other, depths)

  prove every member, depth in depths { depth < 0 or side.is_spent(tried, member) } by {
    holds_along_chains(side, depths, each => side.is_spent(tried, each), member)
  }

  // So the search for depths can't have stopped early.
  prove not side.reaches_an_end(other, depths)
}
