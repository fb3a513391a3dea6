// Finds who stands between an applicant and the items that they're linked to.

part of matching

// The group has everyone who holds an item that one of its members is linked to.
pub spec fn Matching.is_blockade(self, group: [Size]) -> Bool {
  every member in group {
    member < @links().size and every item in @links()[member] { @is_held_within(group, item) }
  }
}

pub spec fn Matching.is_held_within(self, group: [Size], item: Size) -> Bool {
  every holder: Size {
    if holder < @given().size and @given()[holder] == item { group.has(holder) }
  }
}

// These make the smallest blockade that has the applicant.
pub spec fn Matching.are_with_blockers(self, applicant: Size, members: [Size]) -> Bool {
  members.has(applicant)
    and @is_blockade(members)
    and capacity_rules.is_rising(members)
    and (every member in members { member == applicant or @given()[member] is not none })
    and every group: List<Size> {
      if group.has(applicant) and @is_blockade(group) {
        every member in members { group.has(member) }
      }
    }
}

// The applicant, and those who stand in their way: the holders of their items, the holders of those
// people's other items, and so on. They're in rising order.
pub fn Matching.with_blockers(self, applicant: Size) -> List<Size> {
  proved require applicant < @given().size
  claim never panics
  claim terminates
  claim @are_with_blockers(applicant, result)

  var is_out_of_reach = List.filled(@items.vacancies.size, true)
  @unmark_reached(edit is_out_of_reach, @applicants.links[applicant])

  var group = List<Size>()
  for member, given in @applicants.partners {
    invariant capacity_rules.is_rising(group)
    invariant every other: Size {
      group.has(other)
        == (other < member
          and (other == applicant or (@given()[other] is some(item) and not is_out_of_reach[item])))
    }

    if member == applicant or (given is some(item) and not is_out_of_reach[item]) {
      group.push(member)
    }
  }

  group
}

// Unmarks these items, then those that their holders are linked to, and so on. It doesn't go on
// from an item that had no mark.
fn Matching.unmark_reached(self, edit is_marked: [Bool], starts: [Size]) {
  proved require is_marked.size == @item_count() and every item in starts { item < @item_count() }
  claim terminates
  claim keeps_marks(is_marked, old is_marked) and every item in starts { not is_marked[item] }
  claim @has_gone_on(old is_marked, is_marked, [])
  claim every group: List<Size> {
    if @is_blockade(group) and every item in starts { @is_held_within(group, item) } {
      @has_stayed_within(group, old is_marked, is_marked, [])
    }
  }

  var pending = copy starts
  while pending.pop() is some(item) {
    invariant every each in pending { each < is_marked.size }
    invariant keeps_marks(is_marked, old is_marked)
    invariant every start in starts { not is_marked[start] or pending.has(start) }
    invariant @has_gone_on(old is_marked, is_marked, pending)
    invariant every group: List<Size> {
      if @is_blockade(group) and every start in starts { @is_held_within(group, start) } {
        @has_stayed_within(group, old is_marked, is_marked, pending)
      }
    }

    decreases (is_marked.count_of(true), pending.size)

    if not is_marked[item] { continue }
    is_marked[item] = false
    @add_holders_links(edit pending, item)
  }
}

fn Matching.add_holders_links(self, edit pending: List<Size>, item: Size) {
  proved require item < @item_count()
  claim every each in old pending { pending.has(each) }
  claim every holder, given in @given() {
    if given == item {
      every each in @links()[holder] { pending.has(each) }
    }
  }

  claim every each in pending {
    (old pending).has(each) or any holder in @items.links[item] {
      @given()[holder] == item and @links()[holder].has(each)
    }
  }

  for at, applicant in @items.links[item] {
    invariant every holder in @items.links[item][..at] {
      if @given()[holder] == item {
        every each in @links()[holder] { pending.has(each) }
      }
    }

    if @applicants.partners[applicant] == item { pending.extend(@applicants.links[applicant]) }
  }
}
