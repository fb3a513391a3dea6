// The terms that describe a search for blockers.

part of matching

spec fn keeps_marks(was: [Bool], now: [Bool]) -> Bool {
  now.size == was.size and every at, is_marked in was { now[at] or not is_marked }
}

// The holders of the items that have lost their marks are only linked to items that have none, or
// that are still `pending`.
spec fn Matching.has_gone_on(self, was: [Bool], now: [Bool], pending: [Size]) -> Bool {
  was.size == @item_count() and now.size == @item_count() and every holder, given in @given() {
    if given is some(held) and was[held] and not now[held] {
      every item in @links()[holder] { not now[item] or pending.has(item) }
    }
  }
}

// The group has all the holders of the items that have lost their marks, or are still `pending`.
spec fn Matching.has_stayed_within(
  self,
  group: [Size],
  was: [Bool],
  now: [Bool],
  pending: [Size],
) -> Bool {
  was.size == @item_count() and now.size == @item_count() and every item: Size {
    if pending.has(item) or (item < now.size and was[item] and not now[item]) {
      @is_held_within(group, item)
    }
  }
}
