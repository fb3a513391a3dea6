// Seats applicants who would each take either of two items, moving earlier ones over to make room.
//
// Each applicant links their two items into one cluster. A cluster has at most one free item, and
// following its holders to their other items leads there from anywhere in it.

part proofs/seating

import graph { UnionFind }

pub data Holder { applicant: Size, other_item: Size }
type Cluster { size: Size, has_room: Bool }

pub type Seating {
  pub readonly holders: List<Holder?>,
  links: UnionFind,
  clusters: List<Cluster>,  // Only the entries at the roots of `links` are up to date.
  slope: ProofOnly<Slope>,
}
  claim @holders.size <= 1 << 32 and @clusters.size == @holders.size
  claim seats_nobody_twice(@holders)
  claim stays_in_clusters(@holders, @links)
  claim has_true_sizes(@clusters, @links)
  claim has_true_room(@holders, @clusters, @links, @slope)

pub fn Seating.new(item_count: Size) -> Seating {
  require item_count <= 1 << 32
  claim result.holders.size == item_count and every holder in result.holders { holder is none }

  links = UnionFind.new()
  proof starts_alone(links, item_count)
  Seating {
    holders: List.filled(item_count, none),
    links,
    clusters: List.filled(item_count, Cluster { size: 1, has_room: true }),
    slope: proof_only(Slope { heights: range_list(0, item_count) }),
  }
}

pub fn Seating.holder(self, item: Size) -> Size? {
  require item < @holders.size

  @holders[item]?.applicant
}

// Whether the item's cluster has a free item.
pub spec fn Seating.has_room(self, item: Int) -> Bool {
  @clusters.get(root(@links, item)) is some(cluster) and cluster.has_room
}

// An item without room is held, by someone whose other item has no room either.
pub proof fn full_cluster_is_stuck(seating: Seating) {
  claim every item, seat in seating.holders {
    seating.has_room(item) or (seat is some(holder) and not seating.has_room(holder.other_item))
  }
}

pub spec fn is_seated(holders: [Holder?], applicant: Int) -> Bool {
  any seat in holders { seat is some(holder) and holder.applicant == applicant }
}

// Only the newcomer has joined. Everyone else has stayed put or moved to their other item.
pub spec fn only_adds(was: [Holder?], now: [Holder?], item: Int, newcomer: Holder) -> Bool {
  now.size == was.size
    and 0 <= item < now.size
    and now[item] == newcomer
    and (every at in 0..now.size { at == item or is_kept(now, was, at) })
    and every at in 0..was.size { is_kept(was, now, at) }
}

// Whoever holds the item in this seating has the same two items in that one.
pub spec fn is_kept(this: [Holder?], that: [Holder?], item: Int) -> Bool {
  require 0 <= item < this.size, that.size == this.size

  holder = this[item] else return true
  that[item] == holder
    or (holder.other_item < that.size
      and that[holder.other_item] is some(moved)
      and moved.applicant == holder.applicant
      and moved.other_item == item)
}

// Seats an applicant at one of two items, which may be the same. If no moves would make room, it
// returns false and moves nobody.
pub fn Seating.add(edit self, applicant: Size, left: Size, right: Size) -> Bool {
  require left < @holders.size, right < @holders.size
  proved require not is_seated(@holders, applicant)
  claim never panics
  claim terminates
  claim result == ((old self).has_room(left) or (old self).has_room(right))
  claim if result {
    only_adds(old @holders, @holders, left, Holder { applicant, other_item: right })
      or only_adds(old @holders, @holders, right, Holder { applicant, other_item: left })
  } else {
    @holders == old @holders
  }

  claim every item in 0..@holders.size {
    if @has_room(item) { (old self).has_room(item) }
  }

  spec was = self
  on_left = @clusters[@links.find(left)]
  on_right = @clusters[@links.find(right)]
  if not on_left.has_room and not on_right.has_room {
    proof same_roots_keep_sizes(@clusters, was.links, @links)
    return false
  }

  // Making room in the smaller cluster keeps n applicants to O(n log n) moves in all.
  goes_left = on_left.has_room and (not on_right.has_room or on_left.size < on_right.size)
  (item, other_item) = if goes_left { (left, right) } else { (right, left) }
  push_in(edit @holders, item, Holder { applicant, other_item }, proof_only(was))
  @slope = proof_only(was.slope_after(@holders, item, other_item))

  @clusters[@links.find(left)].has_room = false
  if @links.union(left, right) {
    proof two_clusters_fit(was.links, root(was.links, left), root(was.links, right), @holders.size)
    @clusters[@links.find(left)] = Cluster {
      size: on_left.size + on_right.size,
      has_room: on_left.has_room and on_right.has_room,
    }
  }

  proof {
    prove is_joined(was.links, @links, item, other_item)
    prove records_join(was, @clusters, item, other_item)
    joining_keeps_sizes(was, @clusters, @links, item, other_item)
    joining_keeps_room(was, @holders, @clusters, @links, item, Holder { applicant, other_item })
  }

  true
}

// Gives the item to the newcomer, and moves holders over until one of them finds a free item.
fn push_in(edit holders: [Holder?], item: Size, newcomer: Holder, was: ProofOnly<Seating>) {
  proved require holders == was.holders and item < holders.size and was.has_room(item)
  proved require not is_seated(holders, newcomer.applicant)
  claim never panics
  claim terminates
  claim only_adds(was.holders, holders, item, newcomer) and seats_nobody_twice(holders)
  claim was.is_filled_by(holders, item)

  var at = item, mover = newcomer
  while replace(edit holders[at], mover) is some(displaced) {
    invariant every i in 0..holders.size {
      if holders[i] != was.holders[i] {
        was.height(i) > was.height(at) and was.is_turned_around(holders, item, i)
      }
    }

    invariant if at == item {
      mover == newcomer
    } else {
      holders[item] == newcomer
        and mover.other_item < holders.size
        and holders[mover.other_item] != was.holders[mover.other_item]
        and was.holders[mover.other_item] == Holder { applicant: mover.applicant, other_item: at }
    }

    invariant seats_nobody_twice(holders) and not is_seated(holders, mover.applicant)
    invariant every i in 0..holders.size {
      (at != item and i == mover.other_item) or is_kept(was.holders, holders, i)
    }

    decreases was.height(at)

    mover = Holder { applicant: displaced.applicant, other_item: at }
    at = displaced.other_item
  }
}

// The group holds both these items, and its members have nowhere to move that it doesn't hold.
pub spec fn is_blockade(holders: [Holder?], group: [Size], left: Int, right: Int) -> Bool {
  is_held_by(holders, group, left) and is_held_by(holders, group, right) and every seat in holders {
    if seat is some(holder) and group.has(holder.applicant) {
      is_held_by(holders, group, holder.other_item)
    }
  }
}

pub spec fn is_held_by(holders: [Holder?], group: [Size], item: Int) -> Bool {
  0 <= item < holders.size and holders[item] is some(holder) and group.has(holder.applicant)
}

// The applicants who stand in the way once `add` has refused these items: their holders, the
// holders of those people's other items, and so on. If any one of them left, there would be room.
pub fn Seating.blockers(self, left: Size, right: Size) -> List<Size> {
  require left < @holders.size, right < @holders.size
  proved require not @has_room(left) and not @has_room(right)
  claim never panics
  claim terminates
  claim result.all_distinct(member => member)
  claim is_blockade(@holders, result, left, right)
  claim every member in result { is_seated(@holders, member) }
  claim every group: List<Size> {
    if is_blockade(@holders, group, left, right) {
      every member in result { group.has(member) }
    }
  }

  var found = Set<Size>()
  @add_blockers(edit found, left)
  @add_blockers(edit found, right)
  found.keys()
}

fn Seating.add_blockers(self, edit found: Set<Size>, start: Size) {
  proved require start < @holders.size and not @has_room(start)
  proved require @is_self_contained_except(found, -1)
  claim terminates
  claim @is_self_contained_except(found, -1) and @is_found(found, start)
  claim every member: Size {
    if (old found).has(member) { found.has(member) }
  }

  claim every group: List<Size> {
    if is_blockade(@holders, group, start, start) {
      every member: Size {
        if found.has(member) { (old found).has(member) or group.has(member) }
      }
    }
  }

  var at = start
  loop {
    invariant @is_self_contained_except(found, at) and (at == start or @is_found(found, start))

    invariant every group: List<Size> {
      if is_blockade(@holders, group, start, start) {
        is_held_by(@holders, group, at) and every member: Size {
          if found.has(member) { (old found).has(member) or group.has(member) }
        }
      }
    }

    decreases @holders.size - found.size

    holder = @holders[at] else never
    if not found.add(holder.applicant) { break }
    proof seated_group_fits(@holders, found.keys())
    at = holder.other_item
  }
}
