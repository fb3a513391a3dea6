// Grows a matching along chains.
//
// A chain starts at an item that has a vacancy, follows a link to an applicant, goes on to that
// applicant's item, and so on. If it ends at an unmatched applicant, shifting everyone along it
// matches one more pair.

part of matching

// The depths of an item that no chain has reached, and of one that's left out of the search.
const unreached = -1
const aside = -2

// Shifts along chains until none is left. It doesn't search from the items that are aside.
fn Matching.maximize_except(edit self, is_aside: [Bool]) -> Zones {
  proved require @items.is_self_contained(@applicants, is_aside)
  claim never panics
  claim terminates
  claim @is_maximum(old self, result)

  loop {
    invariant agree(@items, @applicants)
      and @applicants.extends(old @applicants)
      and @items.extends(old @items)
    invariant @items.is_self_contained(@applicants, is_aside)
    decreases @applicants.unmatched_count()

    depths = @items.chain_depths(@applicants, is_aside)
    if not @items.shift_along_chains(edit @applicants, depths) { return @zones(depths) }
  }
}

fn starts_in(depths: [Int]) -> List<Size> {
  claim result.all_distinct(member => member)
  claim every member: Size {
    result.has(member) == (member < depths.size and depths[member] == 0)
  }

  var starts = List<Size>()
  for member, depth in depths {
    if depth == 0 { starts.push(member) }
  }

  starts
}

// For each item, the number of pairs on the shortest chain that reaches it. If some chain has an
// end, it may leave the deeper items unreached.
fn Items.chain_depths(self, applicants: Applicants, is_aside: [Bool]) -> List<Int> {
  proved require agree(self, applicants) and is_aside.size == @vacancies.size
  claim terminates
  claim @are_depths(applicants, result) and marks_aside(result, is_aside)

  var depths = List.filled_by(@vacancies.size, item => {
    if is_aside[item] { aside } else if @vacancies[item] > 0 { 0 } else { unreached }
  })

  // A pass visits every member anyway, so it can afford as many links in search of longer chains.
  var links_to_spare = @vacancies.size + applicants.partners.size, has_end = false
  var queue = starts_in(depths), next = 0
  while next < queue.size and (not has_end or links_to_spare > 0) {
    invariant 0 <= next <= queue.size
      and @is_queued(depths, queue)
      and @has_sources(applicants, depths)

    // Those before `next` have had all their links followed.
    invariant every at in 0..next { are_reached(applicants, depths, @links[queue[at]]) }
    decreases depths.count_of(unreached) + queue.size - next

    item = queue[next]
    next += 1
    links_to_spare = max(links_to_spare - @links[item].size, 0)
    spec total = depths.count_of(unreached) + queue.size
    for link, applicant in @links[item] {
      invariant next <= queue.size
        and queue[next - 1] == item
        and @is_queued(depths, queue)
        and @has_sources(applicants, depths)
      invariant marks_aside(depths, is_aside) and if has_end { @reaches_an_end(applicants, depths) }
      invariant every at in 0..next - 1 { are_reached(applicants, depths, @links[queue[at]]) }
      invariant are_reached(applicants, depths, @links[item][..link])
      invariant depths.count_of(unreached) + queue.size == total

      partner = applicants.partners[applicant] else {
        has_end = true
        continue
      }

      if depths[partner] == unreached {
        proof reaching_keeps_sources(self, applicants, depths, item, partner)
        depths[partner] = depths[item] + 1
        queue.push(partner)
      }
    }
  }

  depths
}

// One round of Hopcroft and Karp's algorithm, which tries each link once. It returns whether it
// matched anyone.
fn Items.shift_along_chains(edit self, edit applicants: Applicants, depths: [Int]) -> Bool {
  proved require agree(self, applicants) and @are_depths(applicants, depths)
  proved require @is_self_contained_aside(applicants, depths)
  claim terminates
  claim agree(self, applicants) and @extends(old self) and applicants.extends(old applicants)
  claim applicants.keeps_aside(old applicants, depths)
  claim if result {
    applicants.unmatched_count() < (old applicants).unmatched_count()
  } else {
    @is_stuck(applicants, depths)
  }

  var tried = List.filled(@vacancies.size, 0), chain = List<Size>(), has_grown = false
  starts = starts_in(depths)
  for at, start in starts {
    // Without all of these, here and below, a caller's release only finds the proof by a long
    // search.
    invariant agree(self, applicants) and @extends(old self) and applicants.extends(old applicants)
    invariant applicants.keeps_aside(old applicants, depths)
    invariant @are_link_counts(tried) and chain.is_empty()
    invariant if has_grown {
      applicants.unmatched_count() < (old applicants).unmatched_count()
    } else {
      self == old self
        and applicants == old applicants
        and @led_nowhere(applicants, depths, tried, [])
        and every earlier in 0..at { @is_spent(tried, starts[earlier]) }
    }

    while @vacancies[start] > 0 {
      invariant agree(self, applicants)
        and @extends(old self)
        and applicants.extends(old applicants)
      invariant applicants.keeps_aside(old applicants, depths)
      invariant @are_link_counts(tried) and chain.is_empty()
      invariant if has_grown {
        applicants.unmatched_count() < (old applicants).unmatched_count()
      } else {
        self == old self
          and applicants == old applicants
          and @led_nowhere(applicants, depths, tried, [])
          and every earlier in 0..at { @is_spent(tried, starts[earlier]) }
      }

      decreases @vacancies[start]

      @find_chain(applicants, depths, start, edit tried, edit chain, proof_only(not has_grown))
      if chain.is_empty() { break }
      @shift_along(edit applicants, edit chain, tried)
      has_grown = true
    }
  }

  proof if not has_grown { spent_starts_are_stuck(self, applicants, depths, tried) }
  has_grown
}

// Fills `chain` with the items of one that ends at an unmatched applicant, or leaves it empty if
// the untried links have none. A chain can hold every item, so it's kept in a list and not on the
// call stack.
fn Items.find_chain(
  self,
  applicants: Applicants,
  depths: [Int],
  start: Size,
  edit tried: [Int],
  edit chain: List<Size>,
  is_first: ProofOnly<Bool>,
) {
  proved require agree(self, applicants) and @are_link_counts(tried) and chain.is_empty()
  proved require depths.size == @vacancies.size and every depth in depths { depth < 1 << 56 }
  proved require start < depths.size and depths[start] == 0
  proved require if is_first { @led_nowhere(applicants, depths, tried, []) }
  claim terminates
  claim @are_link_counts(tried)
  claim if chain.is_empty() {
    @is_spent(tried, start) and if is_first { @led_nowhere(applicants, depths, tried, []) }
  } else {
    chain[0] == start
      and chain.all_distinct(item => item)
      and (every item in chain { depths[item] >= 0 })
      and @is_chain(applicants, tried, chain)
      and @target(tried, chain[chain.size - 1]) is some(end)
      and applicants.partners[end] is none
  }

  claim every item, count in tried { count >= (old tried)[item] }

  chain.push(start)
  while chain.last() is some(item) {
    invariant @are_link_counts(tried) and every i, count in tried { count >= (old tried)[i] }
    invariant @is_chain(applicants, tried, chain) and every at, i in chain { depths[i] == at }
    invariant if chain.is_empty() { @is_spent(tried, start) } else { chain[0] == start }
    invariant if is_first { @led_nowhere(applicants, depths, tried, chain) }
    decreases (@untried_count(tried, tried.size), chain.size)

    applicant = @links[item].get(tried[item]) else {
      _ = chain.pop()
      continue
    }

    proof trying_leaves_fewer(self, tried, item, tried.size)
    tried[item] += 1
    partner = applicants.partners[applicant] else return
    if depths[partner] == depths[item] + 1 { chain.push(partner) }
  }
}

// Matches each item of the chain along the link that it last tried. All but the first lose a holder
// for the one that they gain.
fn Items.shift_along(edit self, edit applicants: Applicants, edit chain: List<Size>, tried: [Int]) {
  proved require agree(self, applicants) and @are_link_counts(tried)
  proved require @is_chain(applicants, tried, chain) and chain.all_distinct(item => item)
  proved require chain.size > 0 and @vacancies[chain[0]] > 0
  proved require @target(tried, chain[chain.size - 1]) is some(end)
    and applicants.partners[end] is none
  claim agree(self, applicants) and @extends(old self) and applicants.extends(old applicants)
  claim chain.is_empty() and @vacancies[(old chain)[0]] < (old @vacancies)[(old chain)[0]]
  claim applicants.unmatched_count() < (old applicants).unmatched_count()
  claim every applicant, partner in old applicants.partners {
    if partner is some(item) and not (old chain).has(item) {
      applicants.partners[applicant] == item
    }
  }

  for at, item in chain {
    invariant applicants.extends(old applicants) and follows(applicants.partners, applicants.links)
    invariant every applicant, partner in old applicants.partners {
      applicants.partners[applicant] == partner
        or any done in 0..at { @target(tried, chain[done]) == applicant }
    }

    invariant applicants.unmatched_count()
      == (old applicants).unmatched_count() - Int(at == chain.size)
    invariant every each: Size {
      holder_count(applicants.partners, each) + Int(at < chain.size and each == chain[at])
        == holder_count(old applicants.partners, each) + Int(each == chain[0])
    }

    target = @links[item][tried[item] - 1]
    proof counting.one_moves(
      applicants.partners,
      applicants.partners.with_item_at(target, item),
      target,
    )
    applicants.partners[target] = item
  }

  @vacancies[chain[0]] -= 1
  chain.clear()
}
