// A maximum matching between applicants and items, which is kept as more links are added.
//
// A chain starts at an unmatched member of one side, follows a link across, comes back to that
// member's partner, and so on. If it ends at an unmatched member of the other side, shifting
// everyone along it matches one more pair.

part proofs/chains

const unreached = -1

type Side { links: List<List<Size>>, partners: List<Size?> }

fn Side.new(size: Size) -> Side {
  Side { links: List.filled(size, []), partners: List.filled(size, none) }
}

fn Side.unmatched(self) -> List<Size> {
  claim result.all_distinct(member => member)
  claim every member: Size {
    result.has(member) == (member < @partners.size and @partners[member] is none)
  }

  var members = List<Size>()
  for member, partner in @partners {
    if partner is none { members.push(member) }
  }

  members
}

// For each member of this side, the number of pairs on the shortest chain that reaches it.
fn Side.chain_depths(self, other: Side) -> List<Int> {
  proved require agree(self, other)
  claim terminates
  claim @are_depths(other, result)

  var depths = List.filled(@partners.size, unreached), queue = @unmatched(), next = 0
  for at, member in queue {
    invariant every m in 0..@partners.size {
      depths[m] == if queue[..at].has(m) { 0 } else { unreached }
    }

    depths[member] = 0
  }

  while next < queue.size {
    invariant 0 <= next <= queue.size and @is_queued(depths, queue) and @has_sources(depths)

    // Those before `next` have had all their links followed.
    invariant every at in 0..next { are_reached(other, depths, @links[queue[at]]) }
    decreases depths.count_of(unreached) + queue.size - next

    member = queue[next]
    next += 1
    spec total = depths.count_of(unreached) + queue.size
    for link, across in @links[member] {
      invariant next <= queue.size
        and queue[next - 1] == member
        and @is_queued(depths, queue)
        and @has_sources(depths)
      invariant every at in 0..next - 1 { are_reached(other, depths, @links[queue[at]]) }
      invariant are_reached(other, depths, @links[member][..link])
      invariant depths.count_of(unreached) + queue.size == total

      if other.partners[across] is some(partner) and depths[partner] == unreached {
        proof reaching_keeps_sources(self, depths, member, partner)
        depths[partner] = depths[member] + 1
        queue.push(partner)
      }
    }
  }

  depths
}

// One round of Hopcroft and Karp's algorithm, which tries each link once. It returns whether it
// matched anyone.
fn Side.shift_along_chains(edit self, edit other: Side, depths: [Int]) -> Bool {
  proved require agree(self, other) and @are_depths(other, depths)
  claim terminates
  claim agree(self, other) and @extends(old self) and other.extends(old other)
  claim if result {
    @unmatched_count() < (old self).unmatched_count()
  } else {
    @is_stuck(other, depths)
  }

  var tried = List.filled(@partners.size, 0), chain = List<Size>(), has_grown = false
  starts = @unmatched()
  for at, start in starts {
    invariant every later in at..starts.size { @partners[starts[later]] is none }
    invariant if has_grown {
      @unmatched_count() < (old self).unmatched_count()
    } else {
      self == old self
        and other == old other
        and @led_nowhere(other, depths, tried, [])
        and every earlier in 0..at { @is_spent(tried, starts[earlier]) }
    }

    @find_chain(other, depths, start, edit tried, edit chain, proof_only(not has_grown))
    if not chain.is_empty() {
      @shift_along(edit other, edit chain, tried)
      has_grown = true
    }
  }

  proof if not has_grown { spent_starts_are_stuck(self, other, depths, tried) }
  has_grown
}

// Fills `chain` with one that ends at an unmatched member, or leaves it empty if the untried links
// have none. A chain can hold every member, so it's kept in a list and not on the call stack.
fn Side.find_chain(
  self,
  other: Side,
  depths: [Int],
  start: Size,
  edit tried: [Int],
  edit chain: List<Size>,
  is_first: ProofOnly<Bool>,
) {
  proved require agree(self, other) and @are_link_counts(tried) and chain.is_empty()
  proved require depths.size == @partners.size and every depth in depths { depth < 1 << 56 }
  proved require start < depths.size and depths[start] == 0
  proved require if is_first { @led_nowhere(other, depths, tried, []) }
  claim terminates
  claim @are_link_counts(tried)
  claim if chain.is_empty() {
    @is_spent(tried, start) and if is_first { @led_nowhere(other, depths, tried, []) }
  } else {
    chain[0] == start
      and chain.all_distinct(member => member)
      and @is_chain(tried, chain)
      and @target(tried, chain[chain.size - 1]) is some(end)
      and other.partners[end] is none
  }

  claim every member, count in tried { count >= (old tried)[member] }

  chain.push(start)
  while chain.last() is some(member) {
    invariant @are_link_counts(tried) and every m, count in tried { count >= (old tried)[m] }
    invariant @is_chain(tried, chain) and every at, m in chain { depths[m] == at }
    invariant if chain.is_empty() { @is_spent(tried, start) } else { chain[0] == start }
    invariant if is_first { @led_nowhere(other, depths, tried, chain) }
    decreases (@untried_count(tried, tried.size), chain.size)

    across = @links[member].get(tried[member]) else {
      _ = chain.pop()
      continue
    }

    proof trying_leaves_fewer(self, tried, member, tried.size)
    tried[member] += 1
    partner = other.partners[across] else return
    if depths[partner] == depths[member] + 1 { chain.push(partner) }
  }
}

// Matches each member of the chain along the link that they last tried.
fn Side.shift_along(edit self, edit other: Side, edit chain: List<Size>, tried: [Int]) {
  proved require agree(self, other) and @are_link_counts(tried) and @is_chain(tried, chain)
  proved require chain.size > 0
    and @partners[chain[0]] is none
    and chain.all_distinct(member => member)
  proved require @target(tried, chain[chain.size - 1]) is some(end) and other.partners[end] is none
  claim agree(self, other) and @extends(old self) and other.extends(old other) and chain.is_empty()
  claim @unmatched_count() < (old self).unmatched_count()
  claim every member, partner in @partners {
    member == (old chain)[0] or (partner is none) == ((old @partners)[member] is none)
  }

  while chain.pop() is some(mover) {
    invariant every member in chain { @partners[member] == (old @partners)[member] }
    invariant @is_partnered_in(other, none)
    invariant other.is_partnered_in(
      self,
      if chain.last() is some(last) { @target(tried, last) } else { none },
    )
    invariant if chain.last() is some(last) { not @partners.has(@target(tried, last)) }
    invariant @unmatched_count() == (old self).unmatched_count() - Int(chain.is_empty())

    target = @links[mover][tried[mover] - 1]
    @partners[mover] = target
    other.partners[target] = mover
  }
}

pub type Matching { applicants: Side, items: Side }
  claim agree(@applicants, @items)

pub spec fn Matching.given(self) -> [Size?] { @applicants.partners }
pub spec fn Matching.links(self) -> [List<Size>] { @applicants.links }
pub spec fn Matching.item_count(self) -> Int { @items.partners.size }

pub spec fn follows(assignment: [Size?], links: [List<Size>]) -> Bool {
  assignment.size == links.size and every applicant, given in assignment {
    if given is some(item) { links[applicant].has(item) }
  }
}

// No chain from an unmatched item ends at an unmatched applicant.
pub spec fn Matching.is_maximum(self) -> Bool {
  opaque
  any depths: List<Int> { @items.is_stuck(@applicants, depths) }
}

pub fn Matching.new(applicant_count: Size, item_count: Size) -> Matching {
  Matching { applicants: Side.new(applicant_count), items: Side.new(item_count) }
}

pub fn Matching.assignment(self) -> List<Size?> { @applicants.partners }

pub fn Matching.link(edit self, applicant: Size, item: Size) {
  proved require applicant < @given().size and item < @item_count()
  claim @given() == (old self).given() and @item_count() == (old self).item_count()
  claim @links()
    == (old self).links().with_item_at(applicant, (old self).links()[applicant] + [item])

  @applicants.links[applicant].push(item)
  @items.links[item].push(applicant)
}

// Matches as many pairs as the links allow. Whoever was matched stays matched.
pub fn Matching.maximize(edit self) {
  claim never panics
  claim terminates
  claim follows(@given(), @links())
  claim every applicant, given in @given() {
    given is none or every other in 0..applicant { @given()[other] != given }
  }

  claim @is_maximum() and keeps_matched((old self).given(), @given())
  claim @links() == (old self).links() and @item_count() == (old self).item_count()

  loop {
    invariant agree(@applicants, @items)
      and @applicants.extends(old @applicants)
      and @items.extends(old @items)
    decreases @items.unmatched_count()

    depths = @items.chain_depths(@applicants)
    if not @items.shift_along_chains(edit @applicants, depths) { return }
  }
}

pub spec fn keeps_matched(was: [Size?], now: [Size?]) -> Bool {
  now.size == was.size and every applicant, given in was {
    given is none or (now[applicant] is not none and now.has(given))
  }
}

// The three parts of the Dulmage-Mendelsohn decomposition. Every maximum matching keeps its pairs
// within a zone, and only leaves a member unmatched in the zone where their side has spares.
pub type Zone = spare_applicants | spare_items | balanced

pub data Zones { applicants: List<Zone>, items: List<Zone> }

// The assignment keeps its pairs within a zone, and only leaves out those who are spare.
pub spec fn Zones.are_kept_by(self, assignment: [Size?]) -> Bool {
  assignment.size == @applicants.size
    and (every applicant, given in assignment {
      if given is some(item) {
        item < @items.size and @items[item] == @applicants[applicant]
      } else {
        @applicants[applicant] is :spare_applicants
      }
    })
    and every item, zone in @items { zone is :spare_items or assignment.has(item) }
}

// A member of a zone where their side has spares has no link that leaves it.
pub spec fn Zones.enclose(self, links: [List<Size>]) -> Bool {
  links.size == @applicants.size and every applicant, linked in links {
    every item in linked {
      item < @items.size
        and if @applicants[applicant] is :spare_applicants or @items[item] is :spare_items {
          @applicants[applicant] == @items[item]
        }
    }
  }
}

pub fn Matching.zones(self) -> Zones {
  proved require @is_maximum()
  claim never panics
  claim result.items.size == @item_count()
  claim result.are_kept_by(@given()) and result.enclose(@links())

  var zones = Zones {
    applicants: List.filled(@applicants.partners.size, :balanced),
    items: List.filled(@items.partners.size, :balanced),
  }

  from_applicants = @applicants.chain_depths(@items)
  from_items = @items.chain_depths(@applicants)
  proof chains_stay_apart(self, from_applicants, from_items)
  @applicants.mark_chains(
    from_applicants,
    :spare_applicants,
    edit zones.applicants,
    edit zones.items,
  )
  @items.mark_chains(from_items, :spare_items, edit zones.items, edit zones.applicants)
  zones
}

fn Side.mark_chains(self, depths: [Int], zone: Zone, edit here: [Zone], edit there: [Zone]) {
  proved require depths.size == @partners.size and here.size == @partners.size
  proved require every partner in @partners {
    if partner is some(across) { across < there.size }
  }

  claim every member, mark in here {
    mark == if depths[member] != unreached { zone } else { (old here)[member] }
  }

  claim every across, mark in there {
    mark
      == if @has_reached_partner(depths, depths.size, across) { zone } else { (old there)[across] }
  }

  for member, depth in depths {
    if depth == unreached { continue }
    here[member] = zone
    if @partners[member] is some(partner) { there[partner] = zone }
  }
}

pub fn Matching.unlink_between(edit self, zones: Zones) {
  proved require zones.items.size == @item_count() and zones.are_kept_by(@given())
  claim never panics
  claim @given() == (old self).given() and @item_count() == (old self).item_count()
  claim are_cut((old self).links(), @links(), zones.applicants, zones.items)

  @applicants.unlink_between(zones.applicants, zones.items)
  @items.unlink_between(zones.items, zones.applicants)
}

// Just the links within a zone are left.
pub spec fn are_cut(was: [List<Size>], now: [List<Size>], here: [Zone], there: [Zone]) -> Bool {
  was.size == here.size
    and now.size == here.size
    and every member, zone in here { is_cut(was[member], now[member], zone, there) }
}

pub spec fn is_cut(was: [Size], now: [Size], zone: Zone, there: [Zone]) -> Bool {
  every across: Size {
    now.has(across) == (was.has(across) and there.get(across) == zone)
  }
}

fn Side.unlink_between(edit self, here: [Zone], there: [Zone]) {
  proved require here.size == @links.size and every linked in @links {
    every across in linked { across < there.size }
  }

  claim @partners == old @partners and are_cut(old @links, @links, here, there)

  for member, zone in here {
    invariant @links.size == here.size and every m, linked in @links {
      if m < member {
        is_cut((old @links)[m], linked, here[m], there)
      } else {
        linked == (old @links)[m]
      }
    }

    @links[member].retain(across => there[across] == zone)
  }
}
