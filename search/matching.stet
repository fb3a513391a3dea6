// A maximum matching between applicants and items, which is kept as more links are added.
//
// A chain starts at an unmatched member of one side, follows a link across, comes back to that
// member's partner, and so on. If it ends at an unmatched member of the other side, shifting
// everyone along it matches one more pair.

const unreached = -1

type Side { links: List<List<Size>>, partners: List<Size?> }

fn Side.new(size: Size) -> Side {
  Side { links: List.filled(size, []), partners: List.filled(size, none) }
}

fn Side.unmatched(self) -> List<Size> {
  var members = List<Size>()
  for member, partner in @partners {
    if partner is none { members.push(member) }
  }

  members
}

// For each member of this side, the number of pairs on the shortest chain that reaches it.
fn Side.chain_depths(self, other: Side) -> List<Int> {
  var depths = List.filled(@partners.size, unreached), queue = @unmatched(), next = 0
  for member in queue { depths[member] = 0 }
  while next < queue.size {
    member = queue[next]
    next += 1
    for across in @links[member] {
      if other.partners[across] is some(partner) and depths[partner] == unreached {
        depths[partner] = depths[member] + 1
        queue.push(partner)
      }
    }
  }

  depths
}

// One round of Hopcroft and Karp's algorithm, which tries each link once. It returns whether it
// matched anyone. A chain can hold every member, so it's kept in a list and not on the call stack.
fn Side.shift_along_chains(edit self, edit other: Side, depths: [Int]) -> Bool {
  var tried = List.filled(@partners.size, 0), chain = List<Size>(), has_grown = false
  for start in @unmatched() {
    chain.push(start)
    while chain.last() is some(member) {
      across = @links[member].get(tried[member]) else {
        _ = chain.pop()
        continue
      }

      tried[member] += 1
      if other.partners[across] is some(partner) {
        if depths[partner] == depths[member] + 1 { chain.push(partner) }
        continue
      }

      while chain.pop() is some(mover) {
        target = @links[mover][tried[mover] - 1]
        @partners[mover] = target
        other.partners[target] = mover
      }

      has_grown = true
    }
  }

  has_grown
}

pub type Matching { applicants: Side, items: Side }

pub fn Matching.new(applicant_count: Size, item_count: Size) -> Matching {
  Matching { applicants: Side.new(applicant_count), items: Side.new(item_count) }
}

pub fn Matching.assignment(self) -> List<Size?> { @applicants.partners }

pub fn Matching.link(edit self, applicant: Size, item: Size) {
  @applicants.links[applicant].push(item)
  @items.links[item].push(applicant)
}

// Matches as many pairs as the links allow. Whoever was matched stays matched.
pub fn Matching.maximize(edit self) {
  while @items.shift_along_chains(edit @applicants, @items.chain_depths(@applicants)) {}
}

// The three parts of the Dulmage-Mendelsohn decomposition. Every maximum matching keeps its pairs
// within a zone, and only leaves a member unmatched in the zone where their side has spares.
pub type Zone = spare_applicants | spare_items | balanced

pub data Zones { applicants: List<Zone>, items: List<Zone> }

// The matching must be maximum.
pub fn Matching.zones(self) -> Zones {
  var zones = Zones {
    applicants: List.filled(@applicants.partners.size, :balanced),
    items: List.filled(@items.partners.size, :balanced),
  }

  @applicants.mark_chains(@items, :spare_applicants, edit zones.applicants, edit zones.items)
  @items.mark_chains(@applicants, :spare_items, edit zones.items, edit zones.applicants)
  zones
}

fn Side.mark_chains(self, other: Side, zone: Zone, edit here: [Zone], edit there: [Zone]) {
  for member, depth in @chain_depths(other) {
    if depth == unreached { continue }
    here[member] = zone
    if @partners[member] is some(partner) { there[partner] = zone }
  }
}

pub fn Matching.unlink_between(edit self, zones: Zones) {
  @applicants.unlink_between(zones.applicants, zones.items)
  @items.unlink_between(zones.items, zones.applicants)
}

fn Side.unlink_between(edit self, here: [Zone], there: [Zone]) {
  for member, zone in here { @links[member].retain(across => there[across] == zone) }
}
