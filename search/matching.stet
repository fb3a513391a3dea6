// A maximum matching between applicants and items, which is kept as more links are added. An item
// can be matched with as many applicants as its capacity.
//
// A chain starts at an item that has a vacancy, follows a link to an applicant, goes on to that
// applicant's item, and so on. If it ends at an unmatched applicant, shifting everyone along it
// matches one more pair.
//
// When many people agree, there are far more links than members, and the fallback adds to them in
// as many rounds as a ranking has items. So a round mustn't follow all of the links. It only
// searches from the items that its new links can affect, and only cuts around those who change
// zone.

part proofs/chains

import ../capacity_rules { holder_count }
import ../proofs/counting
import ../rules { placed_count }

// The depths of an item that no chain has reached, and of one that's left out of the search.
const unreached = -1
const aside = -2

type Applicants { links: List<List<Size>>, partners: List<Size?> }
type Items { links: List<List<Size>>, vacancies: List<Int>, capacities: ProofOnly<List<Int>> }

fn starts_in(depths: [Int]) -> List<Size> {
  claim result.all_distinct(member => member)
  claim every member: Size {
    result.has(member) == (member < depths.size and depths[member] == 0)
  }

  var starts = List<Size>()
  for member, depth in depths {
    if depth == 0 { starts.push(member) }
  }

  starts
}

// For each item, the number of pairs on the shortest chain that reaches it. If some chain has an
// end, it may leave the deeper items unreached.
fn Items.chain_depths(self, applicants: Applicants, is_aside: [Bool]) -> List<Int> {
  proved require agree(self, applicants) and is_aside.size == @vacancies.size
  claim terminates
  claim @are_depths(applicants, result) and marks_aside(result, is_aside)

  var depths = List.filled_by(@vacancies.size, item => {
    if is_aside[item] { aside } else if @vacancies[item] > 0 { 0 } else { unreached }
  })

  // A pass visits every member anyway, so it can afford as many links in search of longer chains.
  var links_to_spare = @vacancies.size + applicants.partners.size, has_end = false
  var queue = starts_in(depths), next = 0
  while next < queue.size and (not has_end or links_to_spare > 0) {
    invariant 0 <= next <= queue.size
      and @is_queued(depths, queue)
      and @has_sources(applicants, depths)

    // Those before `next` have had all their links followed.
    invariant every at in 0..next { are_reached(applicants, depths, @links[queue[at]]) }
    decreases depths.count_of(unreached) + queue.size - next

    item = queue[next]
    next += 1
    links_to_spare = max(links_to_spare - @links[item].size, 0)
    spec total = depths.count_of(unreached) + queue.size
    for link, applicant in @links[item] {
      invariant next <= queue.size
        and queue[next - 1] == item
        and @is_queued(depths, queue)
        and @has_sources(applicants, depths)
      invariant marks_aside(depths, is_aside) and if has_end { @reaches_an_end(applicants, depths) }
      invariant every at in 0..next - 1 { are_reached(applicants, depths, @links[queue[at]]) }
      invariant are_reached(applicants, depths, @links[item][..link])
      invariant depths.count_of(unreached) + queue.size == total

      partner = applicants.partners[applicant] else {
        has_end = true
        continue
      }

      if depths[partner] == unreached {
        proof reaching_keeps_sources(self, applicants, depths, item, partner)
        depths[partner] = depths[item] + 1
        queue.push(partner)
      }
    }
  }

  depths
}

// One round of Hopcroft and Karp's algorithm, which tries each link once. It returns whether it
// matched anyone.
fn Items.shift_along_chains(edit self, edit applicants: Applicants, depths: [Int]) -> Bool {
  proved require agree(self, applicants) and @are_depths(applicants, depths)
  proved require @is_self_contained_aside(applicants, depths)
  claim terminates
  claim agree(self, applicants) and @extends(old self) and applicants.extends(old applicants)
  claim applicants.keeps_aside(old applicants, depths)
  claim if result {
    applicants.unmatched_count() < (old applicants).unmatched_count()
  } else {
    @is_stuck(applicants, depths)
  }

  var tried = List.filled(@vacancies.size, 0), chain = List<Size>(), has_grown = false
  starts = starts_in(depths)
  for at, start in starts {
    // Without all of these, here and below, a caller's release only finds the proof by a long
    // search.
    invariant agree(self, applicants) and @extends(old self) and applicants.extends(old applicants)
    invariant applicants.keeps_aside(old applicants, depths)
    invariant @are_link_counts(tried) and chain.is_empty()
    invariant if has_grown {
      applicants.unmatched_count() < (old applicants).unmatched_count()
    } else {
      self == old self
        and applicants == old applicants
        and @led_nowhere(applicants, depths, tried, [])
        and every earlier in 0..at { @is_spent(tried, starts[earlier]) }
    }

    while @vacancies[start] > 0 {
      invariant agree(self, applicants)
        and @extends(old self)
        and applicants.extends(old applicants)
      invariant applicants.keeps_aside(old applicants, depths)
      invariant @are_link_counts(tried) and chain.is_empty()
      invariant if has_grown {
        applicants.unmatched_count() < (old applicants).unmatched_count()
      } else {
        self == old self
          and applicants == old applicants
          and @led_nowhere(applicants, depths, tried, [])
          and every earlier in 0..at { @is_spent(tried, starts[earlier]) }
      }

      decreases @vacancies[start]

      @find_chain(applicants, depths, start, edit tried, edit chain, proof_only(not has_grown))
      if chain.is_empty() { break }
      @shift_along(edit applicants, edit chain, tried)
      has_grown = true
    }
  }

  proof if not has_grown { spent_starts_are_stuck(self, applicants, depths, tried) }
  has_grown
}

// Fills `chain` with the items of one that ends at an unmatched applicant, or leaves it empty if
// the untried links have none. A chain can hold every item, so it's kept in a list and not on the
// call stack.
fn Items.find_chain(
  self,
  applicants: Applicants,
  depths: [Int],
  start: Size,
  edit tried: [Int],
  edit chain: List<Size>,
  is_first: ProofOnly<Bool>,
) {
  proved require agree(self, applicants) and @are_link_counts(tried) and chain.is_empty()
  proved require depths.size == @vacancies.size and every depth in depths { depth < 1 << 56 }
  proved require start < depths.size and depths[start] == 0
  proved require if is_first { @led_nowhere(applicants, depths, tried, []) }
  claim terminates
  claim @are_link_counts(tried)
  claim if chain.is_empty() {
    @is_spent(tried, start) and if is_first { @led_nowhere(applicants, depths, tried, []) }
  } else {
    chain[0] == start
      and chain.all_distinct(item => item)
      and (every item in chain { depths[item] >= 0 })
      and @is_chain(applicants, tried, chain)
      and @target(tried, chain[chain.size - 1]) is some(end)
      and applicants.partners[end] is none
  }

  claim every item, count in tried { count >= (old tried)[item] }

  chain.push(start)
  while chain.last() is some(item) {
    invariant @are_link_counts(tried) and every i, count in tried { count >= (old tried)[i] }
    invariant @is_chain(applicants, tried, chain) and every at, i in chain { depths[i] == at }
    invariant if chain.is_empty() { @is_spent(tried, start) } else { chain[0] == start }
    invariant if is_first { @led_nowhere(applicants, depths, tried, chain) }
    decreases (@untried_count(tried, tried.size), chain.size)

    applicant = @links[item].get(tried[item]) else {
      _ = chain.pop()
      continue
    }

    proof trying_leaves_fewer(self, tried, item, tried.size)
    tried[item] += 1
    partner = applicants.partners[applicant] else return
    if depths[partner] == depths[item] + 1 { chain.push(partner) }
  }
}

// Matches each item of the chain along the link that it last tried. All but the first lose a holder
// for the one that they gain.
fn Items.shift_along(edit self, edit applicants: Applicants, edit chain: List<Size>, tried: [Int]) {
  proved require agree(self, applicants) and @are_link_counts(tried)
  proved require @is_chain(applicants, tried, chain) and chain.all_distinct(item => item)
  proved require chain.size > 0 and @vacancies[chain[0]] > 0
  proved require @target(tried, chain[chain.size - 1]) is some(end)
    and applicants.partners[end] is none
  claim agree(self, applicants) and @extends(old self) and applicants.extends(old applicants)
  claim chain.is_empty() and @vacancies[(old chain)[0]] < (old @vacancies)[(old chain)[0]]
  claim applicants.unmatched_count() < (old applicants).unmatched_count()
  claim every applicant, partner in old applicants.partners {
    if partner is some(item) and not (old chain).has(item) {
      applicants.partners[applicant] == item
    }
  }

  for at, item in chain {
    invariant applicants.extends(old applicants) and follows(applicants.partners, applicants.links)
    invariant every applicant, partner in old applicants.partners {
      applicants.partners[applicant] == partner
        or any done in 0..at { @target(tried, chain[done]) == applicant }
    }

    invariant applicants.unmatched_count()
      == (old applicants).unmatched_count() - Int(at == chain.size)
    invariant every each: Size {
      holder_count(applicants.partners, each) + Int(at < chain.size and each == chain[at])
        == holder_count(old applicants.partners, each) + Int(each == chain[0])
    }

    target = @links[item][tried[item] - 1]
    proof counting.one_moves(
      applicants.partners,
      applicants.partners.with_item_at(target, item),
      target,
    )
    applicants.partners[target] = item
  }

  @vacancies[chain[0]] -= 1
  chain.clear()
}

pub type Matching { applicants: Applicants, items: Items }
  claim agree(@items, @applicants)

pub spec fn Matching.given(self) -> [Size?] { @applicants.partners }
pub spec fn Matching.links(self) -> [List<Size>] { @applicants.links }
pub spec fn Matching.capacities(self) -> [Int] { @items.capacities }
pub spec fn Matching.item_count(self) -> Int { @items.vacancies.size }

// No item has more holders than its capacity.
pub spec fn fits(assignment: [Size?], capacities: [Int]) -> Bool {
  (every given in assignment {
    if given is some(item) { item < capacities.size }
  })
    and every item: Size {
      if item < capacities.size { holder_count(assignment, item) <= capacities[item] }
    }
}

pub spec fn follows(assignment: [Size?], links: [List<Size>]) -> Bool {
  assignment.size == links.size and every applicant, given in assignment {
    if given is some(item) { links[applicant].has(item) }
  }
}

pub fn Matching.new(applicant_count: Size, capacities: [Int]) -> Matching {
  proved require every capacity in capacities { capacity >= 0 }

  Matching {
    applicants: Applicants {
      links: List.filled(applicant_count, []),
      partners: List.filled(applicant_count, none),
    },
    items: Items {
      links: List.filled(capacities.size, []),
      vacancies: capacities,
      capacities: proof_only(capacities),
    },
  }
}

pub fn Matching.assignment(self) -> List<Size?> { @applicants.partners }
pub fn Matching.vacancies(self) -> List<Int> { @items.vacancies }

pub fn Matching.item_of(self, applicant: Size) -> Size? {
  proved require applicant < @given().size

  @applicants.partners[applicant]
}

pub fn Matching.link(edit self, applicant: Size, item: Size) {
  proved require applicant < @given().size and item < @item_count()
  claim @given() == (old self).given() and @capacities() == (old self).capacities()
  claim @links()
    == (old self).links().with_item_at(applicant, (old self).links()[applicant] + [item])

  @applicants.links[applicant].push(item)
  @items.links[item].push(applicant)
}

// Matches as many pairs as the links allow, and returns the zones that show it. Whoever was matched
// stays matched. Since the zones were last found, only the `wanted` items may have gained links.
pub fn Matching.maximize(edit self, was: Zones, wanted: [Size]) -> Zones {
  proved require was.are_kept_by(@given(), @capacities())
  proved require was.hold_except(@links(), wanted) and every item in wanted { item < @item_count() }
  claim never panics
  claim terminates
  claim @is_maximum(old self, result)

  @maximize_except(@unaffected_items(was, wanted))
}

// The same, wherever the links were added.
pub fn Matching.maximize_everywhere(edit self) -> Zones {
  claim never panics
  claim terminates
  claim @is_maximum(old self, result)

  @maximize_except(List.filled(@items.vacancies.size, false))
}

// It has only added pairs along the links that it had, and no more can be added.
pub spec fn Matching.is_maximum(self, was: Matching, zones: Zones) -> Bool {
  keeps_matched(was.given(), @given())
    and @links() == was.links()
    and @capacities() == was.capacities()
    and @is_shown_maximum_by(zones)
}

pub spec fn Matching.is_shown_maximum_by(self, zones: Zones) -> Bool {
  follows(@given(), @links())
    and fits(@given(), @capacities())
    and zones.are_kept_by(@given(), @capacities())
    and zones.enclose(@links())
}

fn Matching.maximize_except(edit self, is_aside: [Bool]) -> Zones {
  proved require @items.is_self_contained(@applicants, is_aside)
  claim never panics
  claim terminates
  claim @is_maximum(old self, result)

  loop {
    invariant agree(@items, @applicants)
      and @applicants.extends(old @applicants)
      and @items.extends(old @items)
    invariant @items.is_self_contained(@applicants, is_aside)
    decreases @applicants.unmatched_count()

    depths = @items.chain_depths(@applicants, is_aside)
    if not @items.shift_along_chains(edit @applicants, depths) { return @zones(depths) }
  }
}

// The items among the spare ones from which no chain leads to a wanted item, so that they'll keep
// their holders and their zone.
fn Matching.unaffected_items(self, zones: Zones, wanted: [Size]) -> List<Bool> {
  proved require zones.are_kept_by(@given(), @capacities()) and zones.hold_except(@links(), wanted)
  proved require every item in wanted { item < @item_count() }
  claim terminates
  claim @items.is_self_contained(@applicants, result)

  var is_unaffected = zones.items.map(zone => zone is :spare_items)
  @unmark_reached(edit is_unaffected, wanted)
  is_unaffected
}

// The group has everyone who holds an item that one of its members is linked to.
pub spec fn Matching.is_blockade(self, group: [Size]) -> Bool {
  every member in group {
    member < @links().size and every item in @links()[member] { @is_held_within(group, item) }
  }
}

pub spec fn Matching.is_held_within(self, group: [Size], item: Size) -> Bool {
  every holder: Size {
    if holder < @given().size and @given()[holder] == item { group.has(holder) }
  }
}

// These make the smallest blockade that has the applicant.
pub spec fn Matching.are_with_blockers(self, applicant: Size, members: [Size]) -> Bool {
  members.has(applicant)
    and @is_blockade(members)
    and capacity_rules.is_rising(members)
    and (every member in members { member == applicant or @given()[member] is not none })
    and every group: List<Size> {
      if group.has(applicant) and @is_blockade(group) {
        every member in members { group.has(member) }
      }
    }
}

// The applicant, and those who stand in their way: the holders of their items, the holders of those
// people's other items, and so on. They're in rising order.
pub fn Matching.with_blockers(self, applicant: Size) -> List<Size> {
  proved require applicant < @given().size
  claim never panics
  claim terminates
  claim @are_with_blockers(applicant, result)

  var is_out_of_reach = List.filled(@items.vacancies.size, true)
  @unmark_reached(edit is_out_of_reach, @applicants.links[applicant])

  var group = List<Size>()
  for member, given in @applicants.partners {
    invariant capacity_rules.is_rising(group)
    invariant every other: Size {
      group.has(other)
        == (other < member
          and (other == applicant or (@given()[other] is some(item) and not is_out_of_reach[item])))
    }

    if member == applicant or (given is some(item) and not is_out_of_reach[item]) {
      group.push(member)
    }
  }

  group
}

// Unmarks these items, then those that their holders are linked to, and so on. It doesn't go on
// from an item that had no mark.
fn Matching.unmark_reached(self, edit is_marked: [Bool], starts: [Size]) {
  proved require is_marked.size == @item_count() and every item in starts { item < @item_count() }
  claim terminates
  claim keeps_marks(is_marked, old is_marked) and every item in starts { not is_marked[item] }
  claim @has_gone_on(old is_marked, is_marked, [])
  claim every group: List<Size> {
    if @is_blockade(group) and every item in starts { @is_held_within(group, item) } {
      @has_stayed_within(group, old is_marked, is_marked, [])
    }
  }

  var pending = copy starts
  while pending.pop() is some(item) {
    invariant every each in pending { each < is_marked.size }
    invariant keeps_marks(is_marked, old is_marked)
    invariant every start in starts { not is_marked[start] or pending.has(start) }
    invariant @has_gone_on(old is_marked, is_marked, pending)
    invariant every group: List<Size> {
      if @is_blockade(group) and every start in starts { @is_held_within(group, start) } {
        @has_stayed_within(group, old is_marked, is_marked, pending)
      }
    }

    decreases (is_marked.count_of(true), pending.size)

    if not is_marked[item] { continue }
    is_marked[item] = false
    @add_holders_links(edit pending, item)
  }
}

fn Matching.add_holders_links(self, edit pending: List<Size>, item: Size) {
  proved require item < @item_count()
  claim every each in old pending { pending.has(each) }
  claim every holder, given in @given() {
    if given == item {
      every each in @links()[holder] { pending.has(each) }
    }
  }

  claim every each in pending {
    (old pending).has(each) or any holder in @items.links[item] {
      @given()[holder] == item and @links()[holder].has(each)
    }
  }

  for at, applicant in @items.links[item] {
    invariant every holder in @items.links[item][..at] {
      if @given()[holder] == item {
        every each in @links()[holder] { pending.has(each) }
      }
    }

    if @applicants.partners[applicant] == item { pending.extend(@applicants.links[applicant]) }
  }
}

// Whoever was matched still is, and no item has fewer holders.
pub spec fn keeps_matched(was: [Size?], now: [Size?]) -> Bool {
  now.size == was.size and every applicant, given in was {
    if given is some(item) {
      now[applicant] is not none and holder_count(now, item) >= holder_count(was, item)
    }
  }
}

// Every maximum matching keeps its pairs within a zone, and only leaves a vacancy or an unmatched
// applicant in the zone where that side has spares. A group that just fits may be in either.
pub type Zone = spare_applicants | spare_items

pub data Zones { applicants: List<Zone>, items: List<Zone> }

// The zones of a matching that has no links.
pub fn Zones.new(applicant_count: Size, item_count: Size) -> Zones {
  Zones {
    applicants: List.filled(applicant_count, :spare_applicants),
    items: List.filled(item_count, :spare_items),
  }
}

// The assignment keeps its pairs within a zone, and only leaves out those who are spare.
pub spec fn Zones.are_kept_by(self, assignment: [Size?], capacities: [Int]) -> Bool {
  assignment.size == @applicants.size
    and capacities.size == @items.size
    and (every applicant, given in assignment {
      if given is some(item) {
        item < @items.size and @items[item] == @applicants[applicant]
      } else {
        @applicants[applicant] is :spare_applicants
      }
    })
    and every item: Size {
      if item < @items.size and @items[item] is :spare_applicants {
        holder_count(assignment, item) >= capacities[item]
      }
    }
}

// A member of a zone where their side has spares has no link that leaves it.
pub spec fn Zones.enclose(self, links: [List<Size>]) -> Bool {
  links.size == @applicants.size and every applicant, linked in links {
    every item in linked {
      item < @items.size
        and if @applicants[applicant] is :spare_applicants or @items[item] is :spare_items {
          @applicants[applicant] == @items[item]
        }
    }
  }
}

// Every link is within a zone, apart from those of spare applicants to the `wanted` items.
pub spec fn Zones.hold_except(self, links: [List<Size>], wanted: [Size]) -> Bool {
  links.size == @applicants.size and every applicant, linked in links {
    every item in linked {
      item < @items.size
        and (@applicants[applicant] == @items[item]
          or (@applicants[applicant] is :spare_applicants and wanted.has(item)))
    }
  }
}

// The zones once a search from the items has found no chain with an end.
fn Matching.zones(self, depths: [Int]) -> Zones {
  proved require @items.is_stuck(@applicants, depths)
  claim result.are_kept_by(@given(), @capacities()) and result.enclose(@links())

  items = depths.map(depth => if depth == unreached { Zone.spare_applicants } else { :spare_items })
  applicants = @applicants.partners.map(given => {
    if given is some(item) { items[item] } else { Zone.spare_applicants }
  })

  Zones { applicants, items }
}

// Removes the links between zones. Each of them has an end whose zone has just changed.
pub fn Matching.unlink_between(edit self, was: Zones, zones: Zones) {
  proved require zones.are_kept_by(@given(), @capacities())
  proved require was.applicants.size == zones.applicants.size and was.items.size == zones.items.size
  proved require every applicant, linked in @links() {
    every item in linked {
      zones.applicants[applicant] == zones.items[item]
        or was.applicants[applicant] != zones.applicants[applicant]
        or was.items[item] != zones.items[item]
    }
  }

  claim never panics
  claim @given() == (old self).given() and @capacities() == (old self).capacities()
  claim are_cut((old self).links(), @links(), zones.applicants, zones.items)

  var applicants = List.filled(zones.applicants.size, false)
  var items = List.filled(zones.items.size, false)
  find_strays(
    @applicants.links,
    was.applicants,
    zones.applicants,
    zones.items,
    edit applicants,
    edit items,
  )
  find_strays(@items.links, was.items, zones.items, zones.applicants, edit items, edit applicants)
  unlink_strays(edit @applicants.links, zones.applicants, zones.items, applicants)
  unlink_strays(edit @items.links, zones.items, zones.applicants, items)
}

// Just the links within a zone are left.
pub spec fn are_cut(was: [List<Size>], now: [List<Size>], here: [Zone], there: [Zone]) -> Bool {
  was.size == here.size
    and now.size == here.size
    and every member, zone in here { is_cut(was[member], now[member], zone, there) }
}

pub spec fn is_cut(was: [Size], now: [Size], zone: Zone, there: [Zone]) -> Bool {
  every across: Size {
    now.has(across) == (was.has(across) and there.get(across) == zone)
  }
}

// Marks both ends of each link that leads to the other zone from a member whose zone has changed.
fn find_strays(
  links: [List<Size>],
  was: [Zone],
  here: [Zone],
  there: [Zone],
  edit strays_here: [Bool],
  edit strays_there: [Bool],
) {
  proved require was.size == links.size and here.size == links.size
  proved require strays_here.size == here.size and strays_there.size == there.size
  proved require every linked in links {
    every across in linked { across < there.size }
  }

  claim keeps_marks(old strays_here, strays_here) and keeps_marks(old strays_there, strays_there)
  claim every member, linked in links {
    every across in linked {
      was[member] == here[member]
        or there[across] == here[member]
        or (strays_here[member] and strays_there[across])
    }
  }

  for member, zone in here {
    if zone == was[member] { continue }
    for across in links[member] {
      if there[across] != zone {
        strays_here[member] = true
        strays_there[across] = true
      }
    }
  }
}

fn unlink_strays(edit links: [List<Size>], here: [Zone], there: [Zone], strays: [Bool]) {
  proved require here.size == links.size and strays.size == here.size
  proved require every member, linked in links {
    every across in linked {
      across < there.size and (strays[member] or there[across] == here[member])
    }
  }

  claim are_cut(old links, links, here, there)

  for member, zone in here {
    invariant links.size == here.size and every m, linked in links {
      if m < member {
        is_cut((old links)[m], linked, here[m], there)
      } else {
        linked == (old links)[m]
      }
    }

    if strays[member] { links[member].retain(across => there[across] == zone) }
  }
}
