// Seats applicants who would each take either of two items, moving earlier ones over to make room.
//
// Each applicant links their two items into one cluster. A cluster has at most one free item, and
// following its holders to their other items leads there from anywhere in it.

import graph { UnionFind }

type Holder { applicant: Size, other_item: Size }
type Cluster { size: Size, has_room: Bool }

pub type Seating {
  holders: List<Holder?>,
  links: UnionFind,
  clusters: List<Cluster>,  // Only the entries at the roots of `links` are up to date.
}

pub fn Seating.new(item_count: Size) -> Seating {
  Seating {
    holders: List.filled(item_count, none),
    links: UnionFind.new(),
    clusters: List.filled(item_count, Cluster { size: 1, has_room: true }),
  }
}

pub fn Seating.holder(self, item: Size) -> Size? { @holders[item]?.applicant }

// Seats an applicant at one of two items, which may be the same. If no moves would make room, it
// returns false and moves nobody.
pub fn Seating.add(edit self, applicant: Size, left: Size, right: Size) -> Bool {
  on_left = @clusters[@links.find(left)]
  on_right = @clusters[@links.find(right)]
  if not on_left.has_room and not on_right.has_room { return false }

  // Making room in the smaller cluster keeps n applicants to O(n log n) moves in all.
  if on_left.has_room and (not on_right.has_room or on_left.size < on_right.size) {
    @push_in(left, Holder { applicant, other_item: right })
  } else {
    @push_in(right, Holder { applicant, other_item: left })
  }

  @clusters[@links.find(left)].has_room = false
  if @links.union(left, right) {
    @clusters[@links.find(left)] = Cluster {
      size: on_left.size + on_right.size,
      has_room: on_left.has_room and on_right.has_room,
    }
  }

  true
}

// The item's cluster must have room.
fn Seating.push_in(edit self, item: Size, newcomer: Holder) {
  var at = item, mover = newcomer
  while replace(edit @holders[at], mover) is some(displaced) {
    mover = Holder { applicant: displaced.applicant, other_item: at }
    at = displaced.other_item
  }
}

// The applicants who stand in the way once `add` has refused these items: their holders, the
// holders of those people's other items, and so on. If any one of them left, there would be room.
pub fn Seating.blockers(self, left: Size, right: Size) -> List<Size> {
  var found = Set<Size>()
  for start in [left, right] {
    var at = start
    loop {
      holder = @holders[at] else panic("a full cluster has no free item")
      if not found.add(holder.applicant) { break }
      at = holder.other_item
    }
  }

  found.keys()
}
