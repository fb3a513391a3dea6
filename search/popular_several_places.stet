// Looks for a popular assignment when items have several places, after Manlove and Sng, "Popular
// Matchings in the Capacitated House Allocation Problem".
//
// An assignment is popular exactly when everyone whose first choice isn't oversubscribed has it,
// each oversubscribed item is full of people who rank it first, and the rest of those people have
// their backups. Someone who has no backup may go without instead. So all that's hard is to fit the
// contenders, who have an oversubscribed first choice and a backup, into the items' room.

part proofs/shortage_several_places, proofs/largest_several_places

import ../capacity_rules {
  are_positive, backup_of, holder_count, is_contender, is_crowded, room_of,
}
import ../proofs/counting
import ../proofs/crowding { contested_part, gives_options }
import ../proofs/one_place
import ../proofs/settling
import ../rules { is_first_choice, placed_count }
import ./matching { Matching, Zones, fits, follows }
import ./numbering { are_below, counts_by_number }
import ./popular_one_place

// What the first choices leave of each item. Only a contender has a backup here.
type Demand { is_oversubscribed: List<Bool>, rooms: List<Int>, backups: List<Size?> }

fn Demand.new(rankings: [List<Size>], capacities: [Int]) -> Demand {
  proved require are_below(rankings, capacities.size)
  proved require every capacity in capacities { capacity >= 1 }
  claim result.is_for(rankings, counts_by_number(capacities))
    and result.rooms.size == capacities.size

  var fan_counts = List.filled(capacities.size, 0)
  for applicant, ranking in rankings {
    invariant fan_counts.size == capacities.size and every item: Size {
      if item < capacities.size {
        fan_counts[item]
          == range_list(0, applicant).count(person => is_first_choice(rankings[person], item))
      }
    }

    if ranking is [first, ..] { fan_counts[first] += 1 }
  }

  is_oversubscribed = List.filled_by(capacities.size, item => fan_counts[item] > capacities[item])
  rooms = List.filled_by(capacities.size, item => {
    if is_oversubscribed[item] { capacities[item] } else { capacities[item] - fan_counts[item] }
  })

  backups = rankings.map(ranking => {
    if not is_oversubscribed[try ranking.first()] { return none }
    ranking.first_where(item => fan_counts[item] < capacities[item])
  })

  proof {
    counts = counts_by_number(capacities)
    prove numbering.are_capacities(capacities, counts)
    prove every item: Size {
      if item < capacities.size { fan_counts[item] == capacity_rules.fan_count(rankings, item) }
    }

    prove every applicant, ranking in rankings {
      backups[applicant]
        == if is_contender(rankings, counts, ranking) {
          backup_of(rankings, counts, ranking)
        } else {
          none
        }
    }
  }

  Demand { is_oversubscribed, rooms, backups }
}

// These contenders outnumber the rooms of these items, which are all their first choices and
// backups.
pub data Shortage { applicants: List<Size>, items: List<Size>, rooms: List<Int> }

pub spec fn Shortage.is_first_in(self, rankings: [List<Size>], counts: SpecMap<Size, Int>) -> Bool {
  capacity_rules.is_named_crowd(rankings, counts, @applicants, @items, @rooms)
}

pub type Finding = found(List<Size?>) | crowded(Shortage)

// Returns a popular assignment that places as many applicants as any popular one does, or else the
// first shortage that rules one out. The items are positions in `capacities`.
pub fn search(rankings: [List<Size>], capacities: [Int]) -> Finding {
  proved require are_below(rankings, capacities.size) and capacities.size <= 1 << 32
  proved require every capacity in capacities { capacity >= 1 }
  spec counts = counts_by_number(capacities)
  claim never panics
  claim terminates
  claim if result is :found(assignment) {
    capacity_rules.is_largest_popular(rankings, counts, assignment)
  }

  claim if result is :crowded(shortage) { shortage.is_first_in(rankings, counts) }

  // This is kept apart, since a caller's release only uses short claims to prove an index.
  claim if result is :crowded(shortage) {
    every item in shortage.items { item < capacities.size }
  }

  // The two searches settle ties differently, and one place each has to give `assign`'s answer.
  if capacities.all(capacity => capacity == 1)
      and popular_one_place.search(rankings, capacities.size) is :found(assignment) {
    proof one_place.keeps_largest(rankings, counts, assignment)
    return :found(assignment)
  }

  demand = Demand.new(rankings, capacities)

  // It tries everyone at once, and then halves its step to find the first who doesn't fit. Seating
  // them one by one could search the whole matching for each.
  var pairs = Matching.new(rankings.size, demand.rooms), next: Size = 0, step = rankings.size
  while next < rankings.size {
    invariant next <= rankings.size and (step >= 1 or rankings.is_empty())
    invariant demand.is_linked(pairs, rankings, next, 0) and demand.has_seated(pairs.given(), next)
    decreases (rankings.size - next, step)

    end = min(next + step, rankings.size)
    var trial = copy pairs
    _zones = demand.seat_contenders(edit trial, rankings, next, end)
    if demand.are_seated(trial, next, end) {
      (pairs, next) = (trial, end)
    } else if step == 1 {
      shortage = demand.shortage_for(next, trial, rankings)
      proof blockers_are_the_first_crowd(rankings, counts, demand, trial, _zones, next, shortage)
      return :crowded(shortage)
    }

    step = step.ceil_div(2)
  }

  // Those who may go without come last, so that they only take room that's spare.
  for applicant, ranking in rankings {
    invariant demand.is_linked(pairs, rankings, rankings.size, applicant)
    invariant demand.has_seated(pairs.given(), rankings.size)

    if ranking is [first, ..]
        and demand.is_oversubscribed[first]
        and demand.backups[applicant] is none {
      pairs.link(applicant, first)
    }
  }

  _zones = pairs.maximize_everywhere()
  assignment = demand.fill_first_choices(pairs, rankings)
  proof filled_seating_is_largest(rankings, counts, demand, pairs, _zones, assignment)
  :found(assignment)
}

// How many places to add to each item so that some assignment is popular. It seats as many
// contenders as will fit, and adds a place at the first choice of each one who's left out. That's
// never more places than the item has people who rank it first, so nobody's backup changes.
pub fn extra_places(rankings: [List<Size>], capacities: [Int]) -> List<Int> {
  proved require are_below(rankings, capacities.size)
  proved require every capacity in capacities { capacity >= 1 }
  spec counts = counts_by_number(capacities)
  claim never panics
  claim terminates
  claim result.size == capacities.size
  claim any seated: List<Size?> { crowding.tallies_set_aside(rankings, counts, seated, result) }

  demand = Demand.new(rankings, capacities)
  var pairs = Matching.new(rankings.size, demand.rooms)
  _zones = demand.seat_contenders(edit pairs, rankings, 0, rankings.size)
  spec seated = pairs.given()

  var extra = List.filled(capacities.size, 0)
  for applicant, ranking in rankings {
    invariant extra.size == capacities.size and every count in extra { 0 <= count <= applicant }
    invariant extra.sum() == range_list(0, applicant)
      .count(person => is_contender(rankings, counts, rankings[person]) and seated[person] is none)
    invariant every item: Size {
      if item < extra.size {
        extra[item] == range_list(0, applicant).count(
          person => is_contender(rankings, counts, rankings[person])
            and seated[person] is none
            and is_first_choice(rankings[person], item)
        )
      }
    }

    if demand.is_left_out(pairs, applicant) { extra[ranking[0]] += 1 }
  }

  proof maximum_is_fullest(rankings, counts, demand, pairs, _zones)
  prove crowding.tallies_set_aside(rankings, counts, seated, extra)
  extra
}

// Seats as many more of the contenders from `start` to `end` as will fit, and unseats nobody.
fn Demand.seat_contenders(
  self,
  edit pairs: Matching,
  rankings: [List<Size>],
  start: Size,
  end: Size,
) -> Zones {
  proved require @fits(rankings)
    and start <= end <= rankings.size
    and @is_linked(pairs, rankings, start, 0)
  claim never panics
  claim terminates
  claim @is_linked(pairs, rankings, end, 0) and pairs.is_shown_maximum_by(result)
  claim matching.keeps_matched((old pairs).given(), pairs.given())

  for applicant in start..end {
    invariant @is_linked(pairs, rankings, applicant, 0) and pairs.given() == (old pairs).given()

    backup = @backups[applicant] else continue
    pairs.link(applicant, rankings[applicant][0])
    pairs.link(applicant, backup)
  }

  pairs.maximize_everywhere()
}

fn Demand.is_left_out(self, pairs: Matching, applicant: Size) -> Bool {
  proved require applicant < @backups.size and applicant < pairs.given().size

  @backups[applicant] is not none and pairs.item_of(applicant) is none
}

fn Demand.are_seated(self, pairs: Matching, start: Size, end: Size) -> Bool {
  proved require end <= @backups.size and end <= pairs.given().size
  claim result == every applicant in start..end {
    @backups[applicant] is none or pairs.given()[applicant] is not none
  }

  for applicant in start..end {
    if @is_left_out(pairs, applicant) { return false }
  }

  true
}

// The only contender who couldn't be seated, and those who stand in their way.
fn Demand.shortage_for(self, refused: Size, pairs: Matching, rankings: [List<Size>]) -> Shortage {
  proved require @fits(rankings) and @is_refused(pairs, rankings, refused)
  claim never panics
  claim terminates
  claim pairs.are_with_blockers(refused, result.applicants)
  claim @lists_options(rankings, result.applicants, result.items)
  claim result.rooms.size == result.items.size
    and every at, item in result.items { result.rooms[at] == @rooms[item] }

  applicants = pairs.with_blockers(refused)
  items = @options_of(applicants, rankings)
  Shortage { applicants, items, rooms: items.map(item => @rooms[item]) }
}

fn Demand.options_of(self, contenders: [Size], rankings: [List<Size>]) -> List<Size> {
  proved require @fits(rankings)
  proved require every applicant in contenders {
    applicant < rankings.size and @backups[applicant] is not none
  }

  claim never panics
  claim @lists_options(rankings, contenders, result)

  var items = Set.of(contenders.map(applicant => rankings[applicant][0]))
  spec firsts = items.keys()
  prove every item in firsts { item < @rooms.size and @is_oversubscribed[item] }
  items.extend(contenders.map(applicant => @backups[applicant] else never))
  prove firsts.is_prefix_of(items.keys())
  items.keys()
}

// Gives each first choice that has a place left to the earliest applicants who want it. That only
// frees backups, so one pass is enough.
fn Demand.fill_first_choices(self, pairs: Matching, rankings: [List<Size>]) -> List<Size?> {
  proved require @fits(rankings) and @is_linked(pairs, rankings, rankings.size, rankings.size)
  claim @has_filled(rankings, pairs.given(), result, rankings.size)

  var assignment = pairs.assignment(), vacancies = pairs.vacancies()
  for applicant, ranking in rankings {
    invariant @has_filled(rankings, pairs.given(), assignment, applicant)
    invariant vacancies.size == @rooms.size and every item: Size {
      if item < @rooms.size and @is_oversubscribed[item] {
        vacancies[item] + holder_count(assignment, item) == @rooms[item]
      }
    }

    first = ranking.first() else continue
    proof counting.one_moves(assignment, assignment.with_item_at(applicant, first), applicant)
    if not @is_oversubscribed[first] {
      assignment[applicant] = first
    } else if vacancies[first] > 0 and assignment[applicant] != first {
      assignment[applicant] = first
      vacancies[first] -= 1
    }
  }

  assignment
}
