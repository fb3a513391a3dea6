// Why each round gives out as many choices at its rank as the better ranks leave room for.

part of rank_maximal

// What the rounds so far allow. A member who isn't active has to be matched by these links, an
// item up to its capacity.
spec data Limits {
  capacities: List<Int>,
  links: List<List<Size>>,
  is_active_applicant: List<Bool>,
  is_active_item: List<Bool>,
}

spec fn Limits.fit(self, rankings: [List<Size>]) -> Bool {
  @links.size == rankings.size
    and @is_active_applicant.size == rankings.size
    and are_below(rankings, @is_active_item.size)
    and @capacities.size == @is_active_item.size
}

spec fn is_valid(rankings: [List<Size>], capacities: [Int], assignment: [Size?]) -> Bool {
  follows(assignment, rankings) and fits(assignment, capacities)
}

spec fn Limits.are_kept_by(self, assignment: [Size?]) -> Bool {
  follows(assignment, @links)
    and @is_active_applicant.size == assignment.size
    and (every applicant, given in assignment {
      given is not none or @is_active_applicant[applicant]
    })
    and @capacities.size == @is_active_item.size
    and every item: Size {
      if item < @capacities.size and not @is_active_item[item] {
        holder_count(assignment, item) >= @capacities[item]
      }
    }
}

// Every link is to an item that its applicant ranks before `end`.
spec fn are_ranked_before(rankings: [List<Size>], links: [List<Size>], end: Int) -> Bool {
  links.size == rankings.size and every applicant, ranking in rankings {
    every item in links[applicant] { ranking.has(item) and place_of(ranking, item) < end }
  }
}

// The part of an assignment that's at ranks before `end`.
spec fn top_of(rankings: [List<Size>], assignment: [Size?], end: Int) -> [Size?] {
  opaque

  require assignment.size == rankings.size
  claim result.size == assignment.size
  claim every person, given in result {
    given
      == if place_of(rankings[person], assignment[person]) < end {
        assignment[person]
      } else {
        none
      }
  }

  range_list(0, rankings.size).map(person => {
    if place_of(rankings[person], assignment[person]) < end { assignment[person] } else { none }
  })
}

// At the ranks before `end`, the rival does no better than `best`, and ties with it exactly if it
// keeps the limits.
spec fn Limits.judge(
  self,
  rankings: [List<Size>],
  best: [Size?],
  rival: [Size?],
  end: Int,
) -> Bool {
  opaque
  best.size == rankings.size
    and rival.size == rankings.size
    and ties_before(rankings, rival, best, end) == @are_kept_by(top_of(rankings, rival, end))
    and every rank in 0..end {
      if ties_before(rankings, rival, best, rank) {
        choice_count(rankings, rival, rank) <= choice_count(rankings, best, rank)
      }
    }
}

// What's true after the rounds for the ranks before `end`.
spec fn Limits.describe_best(self, rankings: [List<Size>], best: [Size?], end: Int) -> Bool {
  opaque
  is_valid(rankings, @capacities, best)
    and @are_kept_by(best)
    and are_ranked_before(rankings, @links, end)
    and every rival: List<Size?> {
      if is_valid(rankings, @capacities, rival) { @judge(rankings, best, rival, end) }
    }
}

// The code's list of active applicants may leave out those whose rankings have run out.
spec fn Limits.are_listed_in(self, listed: [Size], rankings: [List<Size>], rank: Int) -> Bool {
  @is_active_applicant.size == rankings.size
    and (every applicant in listed {
      applicant < rankings.size and @is_active_applicant[applicant]
    })
    and every applicant: Size {
      if applicant < rankings.size
          and @is_active_applicant[applicant]
          and rank < rankings[applicant].size {
        listed.has(applicant)
      }
    }
}

spec fn Limits.let_bid(self, rankings: [List<Size>], applicant: Int, rank: Int) -> Bool {
  require @fit(rankings)

  0 <= applicant < rankings.size
    and 0 <= rank < rankings[applicant].size
    and @is_active_applicant[applicant]
    and @is_active_item[rankings[applicant][rank]]
}

spec fn adds_bids(
  rankings: [List<Size>],
  was: [List<Size>],
  now: [List<Size>],
  bidders: [Size],
  rank: Int,
) -> Bool {
  was.size == rankings.size and now.size == rankings.size and every applicant: Size {
    every item: Size {
      if applicant < rankings.size {
        now[applicant].has(item)
          == (was[applicant].has(item)
            or (bidders.has(applicant) and rankings[applicant].get(rank) == item))
      }
    }
  }
}

spec fn Limits.applicants_left_active(self, zones: Zones) -> List<Bool> {
  opaque

  require zones.applicants.size == @is_active_applicant.size
  claim result.size == zones.applicants.size
  claim every at, is_active in result {
    is_active == (@is_active_applicant[at] and zones.applicants[at] is :spare_applicants)
  }

  range_list(0, zones.applicants.size)
    .map(at => @is_active_applicant[at] and zones.applicants[at] is :spare_applicants)
}

// `offered` has the earlier links and this round's bids.
spec data Round {
  rank: Int,
  before: Limits,
  offered: List<List<Size>>,
  zones: Zones,
  after: Limits,
}

spec fn Round.capacities(self) -> [Int] { @before.capacities }

spec fn Round.takes_bids(self, rankings: [List<Size>]) -> Bool {
  @rank >= 0
    and @before.fit(rankings)
    and @offered.size == rankings.size
    and every applicant, ranking in rankings {
      every item: Size {
        @offered[applicant].has(item)
          == (@before.links[applicant].has(item)
            or (@before.let_bid(rankings, applicant, @rank) and ranking[@rank] == item))
      }
    }
}

spec fn Round.follows_zones(self) -> Bool {
  @zones.enclose(@offered)
    and @after.capacities == @before.capacities
    and matching.are_cut(@offered, @after.links, @zones.applicants, @zones.items)
    and @before.is_active_applicant.size == @zones.applicants.size
    and @after.is_active_applicant == @before.applicants_left_active(@zones)
    and @before.is_active_item.size == @zones.items.size
    and @after.is_active_item.size == @zones.items.size
    and every item, zone in @zones.items {
      @after.is_active_item[item] == (@before.is_active_item[item] and zone is :spare_items)
    }
}

// A rival that has kept the limits so far can only use the next rank for a bid.
proof fn next_choices_are_bids(rankings: [List<Size>], limits: Limits, rival: [Size?], rank: Int) {
  require limits.fit(rankings),
    is_valid(rankings, limits.capacities, rival),
    limits.are_kept_by(top_of(rankings, rival, rank))
  claim every person, given in rival {
    if given is some(item) and place_of(rankings[person], given) == rank {
      limits.let_bid(rankings, person, rank) and rankings[person][rank] == item
    }
  }
}

proof fn empty_round_keeps_best(rankings: [List<Size>], limits: Limits, best: [Size?], rank: Int) {
  require limits.fit(rankings), rank >= 0, limits.describe_best(rankings, best, rank)
  require every applicant in 0..rankings.size { not limits.let_bid(rankings, applicant, rank) }
  claim limits.describe_best(rankings, best, rank + 1)

  prove choice_count(rankings, best, rank) == 0
  prove every rival: List<Size?> {
    if is_valid(rankings, limits.capacities, rival) {
      limits.judge(rankings, best, rival, rank + 1)
    }
  } by {
    prove limits.judge(rankings, best, rival, rank)
    (top, longer) = (top_of(rankings, rival, rank), top_of(rankings, rival, rank + 1))
    if limits.are_kept_by(top) { next_choices_are_bids(rankings, limits, rival, rank) }
    if limits.are_kept_by(top) or limits.are_kept_by(longer) {
      prove every person, given in rival {
        longer[person] == top[person]
          and (given is none or place_of(rankings[person], given) != rank)
      }
    }
  }
}

proof fn round_keeps_best(rankings: [List<Size>], round: Round, earlier: [Size?], best: [Size?]) {
  require counting.fits_a_list(rankings.size)
  require every ranking in rankings { rules.is_strict(ranking) }
  require round.takes_bids(rankings),
    round.follows_zones(),
    round.before.describe_best(rankings, earlier, round.rank)
  require follows(best, round.offered),
    fits(best, round.capacities()),
    round.zones.are_kept_by(best, round.capacities())
  require matching.keeps_matched(earlier, best)
  claim round.after.describe_best(rankings, best, round.rank + 1)

  prove every ranking in rankings {
    round.rank >= ranking.size or place_of(ranking, ranking[round.rank]) == round.rank
  }

  prove are_ranked_before(rankings, round.offered, round.rank + 1)
  prove round.after.are_kept_by(best)
  prove top_of(rankings, best, round.rank + 1) == best

  // The shifts left the counts at the better ranks as they were.
  later_limits_keep_earlier(rankings, round, best)
  prove every rival: List<Size?> {
    if is_valid(rankings, round.capacities(), rival) {
      round.after.judge(rankings, best, rival, round.rank + 1)
    }
  } by {
    tie_keeps_verdict(rankings, round.before, earlier, best, rival, round.rank)
    round_judges(rankings, round, best, rival)
  }
}

proof fn tie_keeps_verdict(
  rankings: [List<Size>],
  limits: Limits,
  earlier: [Size?],
  best: [Size?],
  rival: [Size?],
  end: Int,
) {
  require best.size == rankings.size, earlier.size == rankings.size
  require limits.judge(rankings, earlier, rival, end), ties_before(rankings, best, earlier, end)
  claim limits.judge(rankings, best, rival, end)
}

spec fn Round.is_sound(self, rankings: [List<Size>]) -> Bool {
  @takes_bids(rankings)
    and @follows_zones()
    and are_ranked_before(rankings, @before.links, @rank)
    and every ranking in rankings {
      @rank >= ranking.size or place_of(ranking, ranking[@rank]) == @rank
    }
}

proof fn round_judges(rankings: [List<Size>], round: Round, best: [Size?], rival: [Size?]) {
  require round.is_sound(rankings),
    is_valid(rankings, round.capacities(), best),
    is_valid(rankings, round.capacities(), rival)
  require round.before.judge(rankings, best, rival, round.rank)
  require round.zones.are_kept_by(best, round.capacities()),
    follows(best, round.offered),
    top_of(rankings, best, round.rank + 1) == best
  claim round.after.judge(rankings, best, rival, round.rank + 1)

  rank = round.rank
  top = top_of(rankings, rival, rank + 1)
  if round.after.are_kept_by(top) { later_limits_keep_earlier(rankings, round, rival) }
  if ties_before(rankings, rival, best, rank) {
    zones_decide_later_limits(rankings, round, rival)
    matching.zones_bound_placed(round.zones, round.offered, round.capacities(), best, top)
    if round.zones.are_kept_by(top, round.capacities()) {
      matching.zones_bound_placed(round.zones, round.offered, round.capacities(), top, best)
    }

    tops_differ_at_last_rank(rankings, rival, best, rank)
  }
}

// Only active members were given new links, so the others are matched by the old ones.
proof fn later_limits_keep_earlier(rankings: [List<Size>], round: Round, assignment: [Size?]) {
  require round.is_sound(rankings), is_valid(rankings, round.capacities(), assignment)
  require round.after.are_kept_by(top_of(rankings, assignment, round.rank + 1))
  claim round.before.are_kept_by(top_of(rankings, assignment, round.rank))

  (top, longer) =
    (top_of(rankings, assignment, round.rank), top_of(rankings, assignment, round.rank + 1))
  prove follows(longer, round.offered)

  // An item that wasn't active took no bids, so it has the holders that it had.
  prove every item: Size {
    if item < round.capacities().size and not round.before.is_active_item[item] {
      holder_count(top, item) == holder_count(longer, item)
    }
  } by {
    prove every person, given in top { (given == item) == (longer[person] == item) }
  }
}

proof fn zones_decide_later_limits(rankings: [List<Size>], round: Round, rival: [Size?]) {
  require round.is_sound(rankings), is_valid(rankings, round.capacities(), rival)
  require round.before.are_kept_by(top_of(rankings, rival, round.rank))

  top = top_of(rankings, rival, round.rank + 1)
  claim follows(top, round.offered) and fits(top, round.capacities())
  claim round.after.are_kept_by(top) == round.zones.are_kept_by(top, round.capacities())

  // Taking in one more rank only adds holders, and they're all the rival's.
  shorter = top_of(rankings, rival, round.rank)
  next_choices_are_bids(rankings, round.before, rival, round.rank)
  prove follows(top, round.offered)
  prove every item: Size {
    holder_count(shorter, item) <= holder_count(top, item) <= holder_count(rival, item)
  } by {
    prove every person, given in top {
      (given != item or rival[person] == item) and (shorter[person] != item or given == item)
    }
  }
}

proof fn top_grows_by_rank(rankings: [List<Size>], assignment: [Size?], rank: Int) {
  require assignment.size == rankings.size
  claim placed_count(top_of(rankings, assignment, rank + 1))
    == placed_count(top_of(rankings, assignment, rank)) + choice_count(rankings, assignment, rank)
}

proof fn tops_differ_at_last_rank(rankings: [List<Size>], this: [Size?], that: [Size?], rank: Int) {
  require this.size == rankings.size, that.size == rankings.size, rank >= 0
  require ties_before(rankings, this, that, rank)
  claim placed_count(top_of(rankings, this, rank + 1)) - choice_count(rankings, this, rank)
    == placed_count(top_of(rankings, that, rank + 1)) - choice_count(rankings, that, rank)

  top_grows_by_rank(rankings, this, rank)
  top_grows_by_rank(rankings, that, rank)
  if rank > 0 { tops_differ_at_last_rank(rankings, this, that, rank - 1) }
}

proof fn last_round_is_best(
  rankings: [List<Size>],
  counts: SpecMap<Size, Int>,
  limits: Limits,
  best: [Size?],
  end: Int,
) {
  require limits.fit(rankings), numbering.are_capacities(limits.capacities, counts)
  require limits.describe_best(rankings, best, end),
    every ranking in rankings { ranking.size <= end }
  claim capacity_rules.has_best_choices(rankings, counts, best)

  prove every rival: List<Size?> {
    every rank: Size {
      if capacity_rules.is_valid(rankings, counts, rival)
          and ties_before(rankings, rival, best, rank) {
        choice_count(rankings, rival, rank) <= choice_count(rankings, best, rank)
      }
    }
  } by {
    counting.all_have_holders(rival)
    prove is_valid(rankings, limits.capacities, rival)
    prove rank < end or choice_count(rankings, rival, rank) == 0
  }
}
