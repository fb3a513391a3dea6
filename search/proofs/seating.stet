// What a Seating keeps true of its clusters, and why seating one more applicant keeps it so.

part of seating

// A height for each item. In a cluster that has room, every holder's other item is lower than the
// one that they hold, so a run of moves can't go around in a circle.
spec data Slope { heights: List<Int> }

spec fn Slope.height(self, item: Int) -> Int {
  opaque

  claim result >= 0

  max(@heights.get(item) else 0, 0)
}

spec fn Seating.height(self, item: Int) -> Int { @slope.height(item) }

spec fn root(links: UnionFind, item: Int) -> Int {
  opaque

  claim if item >= 0 { 0 <= result <= item }

  links.smallest_in_set(item)
}

pub spec fn seats_nobody_twice(holders: [Holder?]) -> Bool {
  every i in 0..holders.size {
    every j in 0..holders.size {
      if holders[i] is some(one) and holders[j] is some(other) and i != j {
        one.applicant != other.applicant
      }
    }
  }
}

// Each holder's two items are in one cluster, and no cluster has two free items.
spec fn stays_in_clusters(holders: [Holder?], links: UnionFind) -> Bool {
  every item, seat in holders {
    if seat is some(holder) {
      holder.other_item < holders.size and root(links, holder.other_item) == root(links, item)
    } else {
      every other in 0..holders.size {
        if holders[other] is none and other != item { root(links, other) != root(links, item) }
      }
    }
  }
}

spec fn member_count(links: UnionFind, cluster: Int, item_count: Int) -> Int {
  claim result >= 0

  if item_count <= 0 { return 0 }
  member_count(links, cluster, item_count - 1) + Int(root(links, item_count - 1) == cluster)
}

// This only matters for showing that the sum of two sizes can't overflow.
spec fn has_true_sizes(clusters: [Cluster], links: UnionFind) -> Bool {
  opaque
  every item in 0..clusters.size {
    clusters[root(links, item)].size == member_count(links, root(links, item), clusters.size)
  }
}

spec fn has_true_room(
  holders: [Holder?],
  clusters: [Cluster],
  links: UnionFind,
  slope: Slope,
) -> Bool {
  clusters.size == holders.size and every item, seat in holders {
    if clusters[root(links, item)].has_room {
      if seat is some(holder) { slope.height(holder.other_item) < slope.height(item) }
    } else {
      seat is not none
    }
  }
}

// The holder at `at` has just moved there, so their other item is back uphill, toward `start`.
spec fn Seating.is_turned_around(self, now: [Holder?], start: Int, at: Int) -> Bool {
  require now.size == @holders.size, 0 <= at < now.size

  holder = now[at] else return false
  back = holder.other_item
  root(@links, at) == root(@links, start)
    and (at == start
      or (back < now.size
        and now[back] != @holders[back]
        and root(@links, back) == root(@links, start)
        and @height(at) < @height(back) <= @height(start)))
}

// A run of moves from `start` has filled its cluster, and changed nothing else.
spec fn Seating.is_filled_by(self, now: [Holder?], start: Int) -> Bool {
  now.size == @holders.size and every at in 0..now.size {
    if now[at] != @holders[at] {
      @is_turned_around(now, start, at)
    } else {
      at != start and (now[at] is not none or root(@links, at) != root(@links, start))
    }
  }
}

// The filled cluster is lifted above the newcomer's other item. The run of moves now slopes the
// other way, and the rest of the cluster goes above that.
spec fn Seating.height_after(self, now: [Holder?], start: Int, other_item: Int, at: Int) -> Int {
  if root(@links, at) != root(@links, start) { return @height(at) }
  top = @height(other_item) + 1 + @height(start)
  if 0 <= at < min(now.size, @holders.size) and now[at] != @holders[at] {
    max(top - @height(at), 0)
  } else {
    top + 1 + @height(at)
  }
}

spec fn Seating.slope_after(self, now: [Holder?], start: Int, other_item: Int) -> Slope {
  opaque

  claim every at in 0..now.size {
    result.height(at) == @height_after(now, start, other_item, at)
  }

  Slope { heights: range_list(0, now.size).map(at => @height_after(now, start, other_item, at)) }
}

spec fn is_joined(was: UnionFind, now: UnionFind, left: Int, right: Int) -> Bool {
  every i in 0..1 << 32 {
    root(now, i)
      == if root(was, i) == root(was, left) or root(was, i) == root(was, right) {
        min(root(was, left), root(was, right))
      } else {
        root(was, i)
      }
  }
}

// The joined cluster has whatever room the other item's had, and the rest are as they were.
spec fn records_join(was: Seating, clusters: [Cluster], item: Int, other_item: Int) -> Bool {
  require 0 <= item < was.holders.size, 0 <= other_item < was.holders.size

  (filled, other) = (root(was.links, item), root(was.links, other_item))
  joined = min(filled, other)
  clusters.size == was.clusters.size
    and clusters[joined].has_room == (filled != other and was.clusters[other].has_room)
    and clusters[joined].size
      == was.clusters[filled].size + (if filled != other { was.clusters[other].size } else { 0 })
    and every at in 0..clusters.size {
      at == filled or at == other or clusters[at] == was.clusters[at]
    }
}

proof fn starts_alone(links: UnionFind, item_count: Int) {
  require item_count >= 0, every item in 0..item_count { root(links, item) == item }
  claim every cluster in 0..1 << 32 {
    member_count(links, cluster, item_count) == Int(cluster < item_count)
  }

  if item_count > 0 { starts_alone(links, item_count - 1) }
}

proof fn two_clusters_fit(links: UnionFind, one: Int, other: Int, item_count: Int) {
  require one != other, item_count >= 0
  claim member_count(links, one, item_count) + member_count(links, other, item_count) <= item_count
}

// A cluster that's made of one or two earlier ones has all their members.
proof fn counts_add_up(
  was: UnionFind,
  now: UnionFind,
  one: Int,
  other: Int,
  joined: Int,
  item_count: Int,
) {
  require every i in 0..item_count {
    (root(now, i) == joined) == (root(was, i) == one or root(was, i) == other)
  }

  claim member_count(now, joined, item_count)
    == member_count(was, one, item_count)
      + (if one != other { member_count(was, other, item_count) } else { 0 })

  if item_count > 0 { counts_add_up(was, now, one, other, joined, item_count - 1) }
}

proof fn same_roots_keep_sizes(clusters: [Cluster], was: UnionFind, now: UnionFind) {
  require has_true_sizes(clusters, was),
    every i in 0..clusters.size { root(now, i) == root(was, i) }
  claim has_true_sizes(clusters, now)
}

proof fn joining_keeps_sizes(
  was: Seating,
  clusters: [Cluster],
  links: UnionFind,
  item: Int,
  other_item: Int,
) {
  require 0 <= item < was.holders.size, 0 <= other_item < was.holders.size
  require is_joined(was.links, links, item, other_item),
    records_join(was, clusters, item, other_item)
  claim has_true_sizes(clusters, links)

  prove every i in 0..clusters.size {
    clusters[root(links, i)].size == member_count(links, root(links, i), clusters.size)
  } by {
    (one, other) = if root(links, i) == root(links, item) { (item, other_item) } else { (i, i) }
    counts_add_up(
      was.links,
      links,
      root(was.links, one),
      root(was.links, other),
      root(links, i),
      clusters.size,
    )
  }
}

proof fn joining_keeps_room(
  was: Seating,
  holders: [Holder?],
  clusters: [Cluster],
  links: UnionFind,
  item: Int,
  newcomer: Holder,
) {
  require 0 <= item < was.holders.size, newcomer.other_item < was.holders.size
  require was.is_filled_by(holders, item), holders[item] == newcomer, was.has_room(item)
  require is_joined(was.links, links, item, newcomer.other_item),
    records_join(was, clusters, item, newcomer.other_item)
  claim stays_in_clusters(holders, links)
  claim has_true_room(holders, clusters, links, was.slope_after(holders, item, newcomer.other_item))
}

spec fn Seating.is_found(self, found: Set<Size>, item: Int) -> Bool {
  0 <= item < @holders.size and @holders[item] is some(holder) and found.has(holder.applicant)
}

// Everyone who's been found is seated. Whoever holds their other item has been found too, unless
// that's the item to look at next.
spec fn Seating.is_self_contained_except(self, found: Set<Size>, next: Int) -> Bool {
  (every member: Size {
    if found.has(member) { is_seated(@holders, member) }
  })
    and every seat in @holders {
      if seat is some(holder) and found.has(holder.applicant) {
        holder.other_item == next or @is_found(found, holder.other_item)
      }
    }
}

proof fn seated_group_fits(holders: [Holder?], group: [Size]) {
  require group.all_distinct(member => member), every member in group { is_seated(holders, member) }
  claim group.size <= holders.size

  pigeonhole(group, member => some(member), holders.map(seat => seat?.applicant))
}
