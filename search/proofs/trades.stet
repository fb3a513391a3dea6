// Why a trade between applicants with the same ranking leaves an answer as good as it was.

part of seniority

import ../../proofs/counting

// Everyone's ranking and item were their donor's, so any test of the two is passed by as many.
proof fn as_many_pass<Item: Key + Copy + Owned>(
  rankings: [List<Item>],
  was: [Item?],
  now: [Item?],
  donors: [Size],
  passes: fn([Item], Item?) -> Bool,
) {
  require is_trade_with(rankings, was, now, donors)

  people = range_list(0, rankings.size)
  claim people.count(person => passes(rankings[person], now[person]))
    == people.count(person => passes(rankings[person], was[person]))

  marks = people.map(person => passes(rankings[person], was[person]))
  each_gives_once(donors, marks)
}

proof fn each_gives_once(donors: [Size], marks: [Bool]) {
  require donors.all_distinct(donor => donor), every donor in donors { donor < donors.size }

  people = range_list(0, donors.size)
  claim people.count(person => marks.get(donors[person]) == true)
    == people.count(person => marks.get(person) == true)

  givers = people.map(person => Int(donors[person]))
  pigeonhole_in_range(givers, giver => giver, 0, donors.size)
  prove every person: Int { givers.has(person) == people.has(person) }
  prove is_permutation(givers, people)
  permutation_filter(givers, people, person => marks.get(person) == true)
}

proof fn counts_are_kept<Item: Key + Copy + Owned>(
  rankings: [List<Item>],
  was: [Item?],
  now: [Item?],
  donors: [Size],
) {
  require is_trade_with(rankings, was, now, donors)
  claim placed_count(now) == placed_count(was) by {
    as_many_pass(rankings, was, now, donors, (_, given) => given is not none)
  }

  claim every item: Item { holder_count(now, item) == holder_count(was, item) } by {
    as_many_pass(rankings, was, now, donors, (_, given) => given == item)
  }

  claim every item: Item {
    fan_holder_count(rankings, now, item) == fan_holder_count(rankings, was, item)
  } by {
    as_many_pass(rankings, was, now, donors, (ranking, given) => {
      given == item and is_first_choice(ranking, item)
    })
  }

  claim every rank: Int {
    choice_count(rankings, now, rank) == choice_count(rankings, was, rank)
  } by {
    as_many_pass(rankings, was, now, donors, (ranking, given) => {
      given is not none and place_of(ranking, given) == rank
    })
  }
}

pub proof fn best_choices_are_kept<Item: Key + Copy + Owned>(
  rankings: [List<Item>],
  counts: SpecMap<Item, Int>,
  was: [Item?],
  now: [Item?],
) {
  require is_trade(rankings, was, now), capacity_rules.has_best_choices(rankings, counts, was)
  claim capacity_rules.has_best_choices(rankings, counts, now)

  prove every donors: List<Size> {
    if is_trade_with(rankings, was, now, donors) {
      capacity_rules.has_best_choices(rankings, counts, now)
    }
  } by {
    counts_are_kept(rankings, was, now, donors)
  }
}

// The votes may go by `open` rankings, so long as those are the same wherever the whole ones are.
pub proof fn largest_is_kept<Item: Key + Copy + Owned>(
  rankings: [List<Item>],
  open: [List<Item>],
  counts: SpecMap<Item, Int>,
  was: [Item?],
  now: [Item?],
) {
  require is_trade(rankings, was, now),
    grouping.stay_alike(rankings, open),
    counting.fits_a_list(open.size)
  require capacity_rules.are_nonnegative(counts), capacity_rules.are_all_open(open, counts)
  require capacity_rules.is_largest_popular(open, counts, was)
  claim capacity_rules.is_largest_popular(open, counts, now)

  settling.popular_is_settled(open, counts, was)
  prove every donors: List<Size> {
    if is_trade_with(rankings, was, now, donors) {
      capacity_rules.is_largest_popular(open, counts, now)
    }
  } by {
    counts_are_kept(open, was, now, donors)
    settling.settled_is_popular(open, counts, now)
  }
}
