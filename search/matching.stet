// A maximum matching between applicants and items, which is kept as more links are added.
//
// A chain starts at an unmatched member of one side, follows a link across, comes back to that
// member's partner, and so on. If it ends at an unmatched member of the other side, shifting
// everyone along it matches one more pair.
//
// When many people agree, there are far more links than members, and the fallback adds to them in
// as many rounds as a ranking has places. So a round mustn't follow all of the links. It only
// searches from the items that its new links can affect, and only cuts around those who change
// zone.

part proofs/chains

// The depths of a member whom no chain has reached, and of one who's left out of the search.
const unreached = -1
const aside = -2

type Side { links: List<List<Size>>, partners: List<Size?> }

fn Side.new(size: Size) -> Side {
  Side { links: List.filled(size, []), partners: List.filled(size, none) }
}

fn starts_in(depths: [Int]) -> List<Size> {
  claim result.all_distinct(member => member)
  claim every member: Size {
    result.has(member) == (member < depths.size and depths[member] == 0)
  }

  var starts = List<Size>()
  for member, depth in depths {
    if depth == 0 { starts.push(member) }
  }

  starts
}

// For each member of this side, the number of pairs on the shortest chain that reaches it. If some
// chain has an end, it may leave the deeper members unreached.
fn Side.chain_depths(self, other: Side, is_aside: [Bool]) -> List<Int> {
  proved require agree(self, other) and is_aside.size == @partners.size
  claim terminates
  claim @are_depths(other, result) and marks_aside(result, is_aside)

  var depths = List.filled_by(@partners.size, member => {
    if is_aside[member] { aside } else if @partners[member] is none { 0 } else { unreached }
  })

  // A pass visits every member anyway, so it can afford as many links in search of longer chains.
  var links_to_spare = @partners.size + other.partners.size, has_end = false
  var queue = starts_in(depths), next = 0
  while next < queue.size and (not has_end or links_to_spare > 0) {
    invariant 0 <= next <= queue.size and @is_queued(depths, queue) and @has_sources(depths)

    // Those before `next` have had all their links followed.
    invariant every at in 0..next { are_reached(other, depths, @links[queue[at]]) }
    decreases depths.count_of(unreached) + queue.size - next

    member = queue[next]
    next += 1
    links_to_spare = max(links_to_spare - @links[member].size, 0)
    spec total = depths.count_of(unreached) + queue.size
    for link, across in @links[member] {
      invariant next <= queue.size
        and queue[next - 1] == member
        and @is_queued(depths, queue)
        and @has_sources(depths)
      invariant marks_aside(depths, is_aside) and if has_end { @reaches_an_end(other, depths) }
      invariant every at in 0..next - 1 { are_reached(other, depths, @links[queue[at]]) }
      invariant are_reached(other, depths, @links[member][..link])
      invariant depths.count_of(unreached) + queue.size == total

      partner = other.partners[across] else {
        has_end = true
        continue
      }

      if depths[partner] == unreached {
        proof reaching_keeps_sources(self, depths, member, partner)
        depths[partner] = depths[member] + 1
        queue.push(partner)
      }
    }
  }

  depths
}

// One round of Hopcroft and Karp's algorithm, which tries each link once. It returns whether it
// matched anyone.
fn Side.shift_along_chains(edit self, edit other: Side, depths: [Int]) -> Bool {
  proved require agree(self, other) and @are_depths(other, depths)
  proved require @is_closed_aside(other, depths)
  claim terminates
  claim agree(self, other) and @extends(old self) and other.extends(old other)
  claim @keeps_aside(old self, depths)
  claim if result {
    @unmatched_count() < (old self).unmatched_count()
  } else {
    @is_stuck(other, depths)
  }

  var tried = List.filled(@partners.size, 0), chain = List<Size>(), has_grown = false
  starts = starts_in(depths)
  for at, start in starts {
    invariant every later in at..starts.size { @partners[starts[later]] is none }
    invariant if has_grown {
      @unmatched_count() < (old self).unmatched_count()
    } else {
      self == old self
        and other == old other
        and @led_nowhere(other, depths, tried, [])
        and every earlier in 0..at { @is_spent(tried, starts[earlier]) }
    }

    @find_chain(other, depths, start, edit tried, edit chain, proof_only(not has_grown))
    if not chain.is_empty() {
      @shift_along(edit other, edit chain, tried)
      has_grown = true
    }
  }

  proof if not has_grown { spent_starts_are_stuck(self, other, depths, tried) }
  has_grown
}

// Fills `chain` with one that ends at an unmatched member, or leaves it empty if the untried links
// have none. A chain can hold every member, so it's kept in a list and not on the call stack.
fn Side.find_chain(
  self,
  other: Side,
  depths: [Int],
  start: Size,
  edit tried: [Int],
  edit chain: List<Size>,
  is_first: ProofOnly<Bool>,
) {
  proved require agree(self, other) and @are_link_counts(tried) and chain.is_empty()
  proved require depths.size == @partners.size and every depth in depths { depth < 1 << 56 }
  proved require start < depths.size and depths[start] == 0
  proved require if is_first { @led_nowhere(other, depths, tried, []) }
  claim terminates
  claim @are_link_counts(tried)
  claim if chain.is_empty() {
    @is_spent(tried, start) and if is_first { @led_nowhere(other, depths, tried, []) }
  } else {
    chain[0] == start
      and chain.all_distinct(member => member)
      and (every member in chain { depths[member] >= 0 })
      and @is_chain(tried, chain)
      and @target(tried, chain[chain.size - 1]) is some(end)
      and other.partners[end] is none
  }

  claim every member, count in tried { count >= (old tried)[member] }

  chain.push(start)
  while chain.last() is some(member) {
    invariant @are_link_counts(tried) and every m, count in tried { count >= (old tried)[m] }
    invariant @is_chain(tried, chain) and every at, m in chain { depths[m] == at }
    invariant if chain.is_empty() { @is_spent(tried, start) } else { chain[0] == start }
    invariant if is_first { @led_nowhere(other, depths, tried, chain) }
    decreases (@untried_count(tried, tried.size), chain.size)

    across = @links[member].get(tried[member]) else {
      _ = chain.pop()
      continue
    }

    proof trying_leaves_fewer(self, tried, member, tried.size)
    tried[member] += 1
    partner = other.partners[across] else return
    if depths[partner] == depths[member] + 1 { chain.push(partner) }
  }
}

// Matches each member of the chain along the link that they last tried.
fn Side.shift_along(edit self, edit other: Side, edit chain: List<Size>, tried: [Int]) {
  proved require agree(self, other) and @are_link_counts(tried) and @is_chain(tried, chain)
  proved require chain.size > 0
    and @partners[chain[0]] is none
    and chain.all_distinct(member => member)
  proved require @target(tried, chain[chain.size - 1]) is some(end) and other.partners[end] is none
  claim agree(self, other) and @extends(old self) and other.extends(old other) and chain.is_empty()
  claim @unmatched_count() < (old self).unmatched_count()
  claim every member, partner in @partners {
    member == (old chain)[0] or (partner is none) == ((old @partners)[member] is none)
  }

  claim every member, partner in @partners {
    (old chain).has(member) or partner == (old @partners)[member]
  }

  while chain.pop() is some(mover) {
    invariant every member in chain { @partners[member] == (old @partners)[member] }
    invariant @is_partnered_in(other, none)
    invariant other.is_partnered_in(
      self,
      if chain.last() is some(last) { @target(tried, last) } else { none },
    )
    invariant if chain.last() is some(last) { not @partners.has(@target(tried, last)) }
    invariant @unmatched_count() == (old self).unmatched_count() - Int(chain.is_empty())

    target = @links[mover][tried[mover] - 1]
    @partners[mover] = target
    other.partners[target] = mover
  }
}

pub type Matching { applicants: Side, items: Side }
  claim agree(@applicants, @items)

pub spec fn Matching.given(self) -> [Size?] { @applicants.partners }
pub spec fn Matching.links(self) -> [List<Size>] { @applicants.links }
pub spec fn Matching.item_count(self) -> Int { @items.partners.size }

pub spec fn follows(assignment: [Size?], links: [List<Size>]) -> Bool {
  assignment.size == links.size and every applicant, given in assignment {
    if given is some(item) { links[applicant].has(item) }
  }
}

pub fn Matching.new(applicant_count: Size, item_count: Size) -> Matching {
  Matching { applicants: Side.new(applicant_count), items: Side.new(item_count) }
}

pub fn Matching.assignment(self) -> List<Size?> { @applicants.partners }

pub fn Matching.link(edit self, applicant: Size, item: Size) {
  proved require applicant < @given().size and item < @item_count()
  claim @given() == (old self).given() and @item_count() == (old self).item_count()
  claim @links()
    == (old self).links().with_item_at(applicant, (old self).links()[applicant] + [item])

  @applicants.links[applicant].push(item)
  @items.links[item].push(applicant)
}

// Matches as many pairs as the links allow, and returns the zones that show it. Whoever was matched
// stays matched. Since the zones were last found, only the `wanted` items may have gained links.
pub fn Matching.maximize(edit self, was: Zones, wanted: [Size]) -> Zones {
  proved require was.items.size == @item_count() and was.are_kept_by(@given())
  proved require was.hold_except(@links(), wanted) and every item in wanted { item < @item_count() }
  claim never panics
  claim terminates
  claim follows(@given(), @links())
  claim every applicant, given in @given() {
    given is none or every other in 0..applicant { @given()[other] != given }
  }

  claim keeps_matched((old self).given(), @given())
  claim @links() == (old self).links() and @item_count() == (old self).item_count()
  claim result.items.size == @item_count()
  claim result.are_kept_by(@given()) and result.enclose(@links())

  is_aside = @unaffected_items(was, wanted)
  loop {
    invariant agree(@applicants, @items)
      and @applicants.extends(old @applicants)
      and @items.extends(old @items)
    invariant @items.is_closed(@applicants, is_aside, [])
    decreases @items.unmatched_count()

    depths = @items.chain_depths(@applicants, is_aside)
    if not @items.shift_along_chains(edit @applicants, depths) { return @zones(depths) }
  }
}

// The items among the spare ones from which no chain leads to a wanted item, so that they'll keep
// their holders and their zone.
fn Matching.unaffected_items(self, zones: Zones, wanted: [Size]) -> List<Bool> {
  proved require zones.items.size == @item_count() and zones.are_kept_by(@given())
  proved require zones.hold_except(@links(), wanted)
  proved require every item in wanted { item < @item_count() }
  claim terminates
  claim @items.is_closed(@applicants, result, [])

  var is_unaffected = zones.items.map(zone => zone is :spare_items), pending = copy wanted
  while pending.pop() is some(item) {
    invariant every each in pending { each < is_unaffected.size }
    invariant @items.is_closed(@applicants, is_unaffected, pending)
    decreases (is_unaffected.count_of(true), pending.size)

    if not is_unaffected[item] { continue }
    is_unaffected[item] = false
    if @items.partners[item] is some(holder) { pending.extend(@applicants.links[holder]) }
  }

  is_unaffected
}

pub spec fn keeps_matched(was: [Size?], now: [Size?]) -> Bool {
  now.size == was.size and every applicant, given in was {
    given is none or (now[applicant] is not none and now.has(given))
  }
}

// Every maximum matching keeps its pairs within a zone, and only leaves a member unmatched in the
// zone where their side has spares. A group that has just enough items may be in either.
pub type Zone = spare_applicants | spare_items

pub data Zones { applicants: List<Zone>, items: List<Zone> }

// The zones of a matching that has no links.
pub fn Zones.new(applicant_count: Size, item_count: Size) -> Zones {
  Zones {
    applicants: List.filled(applicant_count, :spare_applicants),
    items: List.filled(item_count, :spare_items),
  }
}

// The assignment keeps its pairs within a zone, and only leaves out those who are spare.
pub spec fn Zones.are_kept_by(self, assignment: [Size?]) -> Bool {
  assignment.size == @applicants.size
    and (every applicant, given in assignment {
      if given is some(item) {
        item < @items.size and @items[item] == @applicants[applicant]
      } else {
        @applicants[applicant] is :spare_applicants
      }
    })
    and every item, zone in @items { zone is :spare_items or assignment.has(item) }
}

// A member of a zone where their side has spares has no link that leaves it.
pub spec fn Zones.enclose(self, links: [List<Size>]) -> Bool {
  links.size == @applicants.size and every applicant, linked in links {
    every item in linked {
      item < @items.size
        and if @applicants[applicant] is :spare_applicants or @items[item] is :spare_items {
          @applicants[applicant] == @items[item]
        }
    }
  }
}

// Every link is within a zone, apart from those of spare applicants to the `wanted` items.
pub spec fn Zones.hold_except(self, links: [List<Size>], wanted: [Size]) -> Bool {
  links.size == @applicants.size and every applicant, linked in links {
    every item in linked {
      item < @items.size
        and (@applicants[applicant] == @items[item]
          or (@applicants[applicant] is :spare_applicants and wanted.has(item)))
    }
  }
}

// The zones once a search from the items has found no chain with an end.
fn Matching.zones(self, depths: [Int]) -> Zones {
  proved require @items.is_stuck(@applicants, depths)
  claim result.items.size == @item_count()
  claim result.are_kept_by(@given()) and result.enclose(@links())

  items = depths.map(depth => if depth == unreached { Zone.spare_applicants } else { :spare_items })
  applicants = @applicants.partners.map(given => {
    if given is some(item) { items[item] } else { Zone.spare_applicants }
  })

  Zones { applicants, items }
}

// Removes the links between zones. Each of them has an end whose zone has just changed.
pub fn Matching.unlink_between(edit self, was: Zones, zones: Zones) {
  proved require zones.items.size == @item_count() and zones.are_kept_by(@given())
  proved require was.applicants.size == zones.applicants.size and was.items.size == zones.items.size
  proved require every applicant, linked in @links() {
    every item in linked {
      zones.applicants[applicant] == zones.items[item]
        or was.applicants[applicant] != zones.applicants[applicant]
        or was.items[item] != zones.items[item]
    }
  }

  claim never panics
  claim @given() == (old self).given() and @item_count() == (old self).item_count()
  claim are_cut((old self).links(), @links(), zones.applicants, zones.items)

  var applicants = List.filled(zones.applicants.size, false)
  var items = List.filled(zones.items.size, false)
  @applicants.find_strays(
    was.applicants,
    zones.applicants,
    zones.items,
    edit applicants,
    edit items,
  )
  @items.find_strays(was.items, zones.items, zones.applicants, edit items, edit applicants)
  @applicants.unlink_between(zones.applicants, zones.items, applicants)
  @items.unlink_between(zones.items, zones.applicants, items)
}

// Just the links within a zone are left.
pub spec fn are_cut(was: [List<Size>], now: [List<Size>], here: [Zone], there: [Zone]) -> Bool {
  was.size == here.size
    and now.size == here.size
    and every member, zone in here { is_cut(was[member], now[member], zone, there) }
}

pub spec fn is_cut(was: [Size], now: [Size], zone: Zone, there: [Zone]) -> Bool {
  every across: Size {
    now.has(across) == (was.has(across) and there.get(across) == zone)
  }
}

// Marks both ends of each link that leads to the other zone from a member whose zone has changed.
fn Side.find_strays(
  self,
  was: [Zone],
  here: [Zone],
  there: [Zone],
  edit strays_here: [Bool],
  edit strays_there: [Bool],
) {
  proved require was.size == @links.size and here.size == @links.size
  proved require strays_here.size == here.size and strays_there.size == there.size
  proved require every linked in @links {
    every across in linked { across < there.size }
  }

  claim keeps_marks(old strays_here, strays_here) and keeps_marks(old strays_there, strays_there)
  claim every member, linked in @links {
    every across in linked {
      was[member] == here[member]
        or there[across] == here[member]
        or (strays_here[member] and strays_there[across])
    }
  }

  for member, zone in here {
    if zone == was[member] { continue }
    for across in @links[member] {
      if there[across] != zone {
        strays_here[member] = true
        strays_there[across] = true
      }
    }
  }
}

fn Side.unlink_between(edit self, here: [Zone], there: [Zone], strays: [Bool]) {
  proved require here.size == @links.size and strays.size == here.size
  proved require every member, linked in @links {
    every across in linked {
      across < there.size and (strays[member] or there[across] == here[member])
    }
  }

  claim @partners == old @partners and are_cut(old @links, @links, here, there)

  for member, zone in here {
    invariant @links.size == here.size and every m, linked in @links {
      if m < member {
        is_cut((old @links)[m], linked, here[m], there)
      } else {
        linked == (old @links)[m]
      }
    }

    if strays[member] { @links[member].retain(across => there[across] == zone) }
  }
}
