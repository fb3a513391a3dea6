// Looks for a popular assignment when items have several places, after Manlove and Sng, "Popular
// Matchings in the Capacitated House Allocation Problem".
//
// An assignment is popular exactly when everyone whose first choice isn't oversubscribed has it,
// each oversubscribed item is full of people who rank it first, and the rest of those people have
// their backups. Someone who has no backup may go without instead. So all that's hard is to fit the
// contenders, who have an oversubscribed first choice and a backup, into the items' room.

import ./matching { Matching, Zones }

// What the first choices leave of each item. Only a contender has a backup here.
type Demand { is_oversubscribed: List<Bool>, rooms: List<Int>, backups: List<Size?> }

fn Demand.new(rankings: [List<Size>], capacities: [Int]) -> Demand {
  var fan_counts = List.filled(capacities.size, 0)
  for ranking in rankings {
    if ranking is [first, ..] { fan_counts[first] += 1 }
  }

  is_oversubscribed = List.filled_by(capacities.size, item => fan_counts[item] > capacities[item])
  rooms = List.filled_by(capacities.size, item => {
    if is_oversubscribed[item] { capacities[item] } else { capacities[item] - fan_counts[item] }
  })

  backups = rankings.map(ranking => {
    if not is_oversubscribed[try ranking.first()] { return none }
    ranking.first_where(item => fan_counts[item] < capacities[item])
  })

  Demand { is_oversubscribed, rooms, backups }
}

// Returns a popular assignment that places as many applicants as any popular one does, if there is
// one. The items are positions in `capacities`.
pub fn search(rankings: [List<Size>], capacities: [Int]) -> List<Size?>? {
  demand = Demand.new(rankings, capacities)
  var seats = Matching.new(rankings.size, demand.rooms)
  _ = demand.seat_contenders(edit seats, rankings, 0, rankings.size)
  if not demand.are_seated(seats, 0, rankings.size) { return none }

  // Those who may go without come last, so that they only take room that's spare.
  for applicant, ranking in rankings {
    if ranking is [first, ..]
        and demand.is_oversubscribed[first]
        and demand.backups[applicant] is none {
      seats.link(applicant, first)
    }
  }

  _ = seats.maximize_everywhere()
  demand.fill_first_choices(seats, rankings)
}

// Seats as many more of the contenders from `start` to `end` as will fit, and unseats nobody.
fn Demand.seat_contenders(
  self,
  edit seats: Matching,
  rankings: [List<Size>],
  start: Size,
  end: Size,
) -> Zones {
  for applicant in start..end {
    backup = @backups[applicant] else continue
    seats.link(applicant, rankings[applicant][0])
    seats.link(applicant, backup)
  }

  seats.maximize_everywhere()
}

fn Demand.is_left_out(self, seats: Matching, applicant: Size) -> Bool {
  @backups[applicant] is not none and seats.item_of(applicant) is none
}

fn Demand.are_seated(self, seats: Matching, start: Size, end: Size) -> Bool {
  for applicant in start..end {
    if @is_left_out(seats, applicant) { return false }
  }

  true
}

// Gives each first choice that has a place left to the earliest applicants who want it. That only
// frees backups, so one pass is enough.
fn Demand.fill_first_choices(self, seats: Matching, rankings: [List<Size>]) -> List<Size?> {
  var assignment = seats.assignment(), vacancies = seats.vacancies()
  for applicant, ranking in rankings {
    first = ranking.first() else continue
    if not @is_oversubscribed[first] {
      assignment[applicant] = first
    } else if vacancies[first] > 0 and assignment[applicant] != first {
      assignment[applicant] = first
      vacancies[first] -= 1
    }
  }

  assignment
}
