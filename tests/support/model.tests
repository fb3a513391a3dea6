// A slow, obvious model of the spec, which lists every assignment and holds every vote. It calls
// nothing of the package's.

// With so few applicants and items, generated rankings often compete.
pub type SmallItem = Int where 0 <= it < 5
pub type SmallWorld = List<List<SmallItem>> where it.size <= 5

// The number of places that each of the five items has.
pub type SmallCount = Int where 1 <= it <= 3
pub type SmallCounts = [SmallCount; 5]

pub fn capacities(counts: SmallCounts) -> List<Int> { counts.map(count => Int(count)) }

pub fn by_item(capacities: [Int]) -> Map<Size, Int> {
  Map.of_pairs(List.filled_by(capacities.size, item => (Size(item), capacities[item])))
}

// Capacities are listed by item, and an item that's past their end has one place.
pub fn capacity(capacities: [Int], item: Size) -> Int { capacities.get(item) else 1 }

pub fn strict_rankings(world: SmallWorld) -> List<List<Size>> {
  world.map(items => {
    var ranking = List<Size>()
    for item in items { _ = ranking.push_unique(item) }
    ranking
  })
}

// Whether everyone has an item that they ranked or nothing, and no item is overfilled.
pub fn is_allowed(rankings: [List<Size>], assignment: [Size?], capacities: [Int] = []) -> Bool {
  if assignment.size != rankings.size { return false }
  for applicant, given in assignment {
    item = given else continue
    if not rankings[applicant].has(item) { return false }
    if assignment.count(other => other == item) > capacity(capacities, item) { return false }
  }

  true
}

pub fn all_assignments(rankings: [List<Size>], capacities: [Int] = []) -> List<List<Size?>> {
  var assignments: List<List<Size?>> = [[]]
  for ranking in rankings {
    var longer = List<List<Size?>>()
    for assignment in assignments {
      longer.push(assignment + [none])
      for item in ranking {
        if assignment.count(other => other == item) < capacity(capacities, item) {
          longer.push(assignment + [some(item)])
        }
      }
    }

    assignments = longer
  }

  assignments
}

// Having nothing is worse than any ranked item.
fn rank(ranking: [Size], given: Size?) -> Int {
  item = given else return ranking.size
  ranking.find(item) else panic("the item isn't ranked")
}

// The first two people who gave the same ranking, and of whom the earlier did worse.
pub fn passed_over(rankings: [List<Size>], assignment: [Size?]) -> (Int, Int)? {
  for later, ranking in rankings {
    for earlier in 0..later {
      if rankings[earlier] == ranking
          and rank(ranking, assignment[earlier]) > rank(ranking, assignment[later]) {
        return (earlier, later)
      }
    }
  }

  none
}

pub fn outvotes(rankings: [List<Size>], rival: [Size?], assignment: [Size?]) -> Bool {
  var margin = 0
  for applicant, ranking in rankings {
    margin += (rank(ranking, assignment[applicant]) - rank(ranking, rival[applicant])).sign()
  }

  margin > 0
}

pub fn popular_assignments(rankings: [List<Size>], capacities: [Int] = []) -> List<List<Size?>> {
  all = all_assignments(rankings, capacities)
  all.filter(assignment => not all.any(rival => outvotes(rankings, rival, assignment)))
}

pub fn placed_count(assignment: [Size?]) -> Int { assignment.count(given => given is not none) }

// The number of first choices, then of seconds, and so on. The greater list is the better one.
pub fn choice_counts(rankings: [List<Size>], assignment: [Size?]) -> List<Int> {
  var counts = List.filled(rankings.map(ranking => ranking.size).max() else 0, 0)
  for applicant, given in assignment {
    if given is not none { counts[rank(rankings[applicant], given)] += 1 }
  }

  counts
}

pub fn best_choice_counts(rankings: [List<Size>], capacities: [Int] = []) -> List<Int> {
  all_assignments(rankings, capacities).map(assignment => choice_counts(rankings, assignment)).max()
    else panic("giving out nothing is always allowed")
}

// In a crowd, an applicant's best open item stands in for a closed first choice.
pub fn best_open(ranking: [Size], capacities: [Int]) -> Size? {
  ranking.first_where(item => capacity(capacities, item) > 0)
}

fn fan_count(rankings: [List<Size>], capacities: [Int], item: Size) -> Int {
  rankings.count(ranking => best_open(ranking, capacities) == item)
}

pub fn is_oversubscribed(rankings: [List<Size>], capacities: [Int], item: Size) -> Bool {
  fan_count(rankings, capacities, item) > capacity(capacities, item)
}

pub fn room(rankings: [List<Size>], capacities: [Int], item: Size) -> Int {
  if is_oversubscribed(rankings, capacities, item) { return capacity(capacities, item) }
  capacity(capacities, item) - fan_count(rankings, capacities, item)
}

// Each applicant's first choice if it's oversubscribed, and then their backup if they have one too.
pub fn options(rankings: [List<Size>], capacities: [Int]) -> List<List<Size>> {
  rankings.map(ranking => {
    first = best_open(ranking, capacities) else return []
    if not is_oversubscribed(rankings, capacities, first) { return [] }
    spare =
      ranking.filter(item => fan_count(rankings, capacities, item) < capacity(capacities, item))
    [first] + spare.first_items(1)
  })
}

// Those who have an oversubscribed first choice and a backup.
pub fn contenders(rankings: [List<Size>], capacities: [Int]) -> List<Size> {
  all = options(rankings, capacities)
  List
    .filled_by(all.size, applicant => Size(applicant))
    .filter(applicant => all[applicant].size == 2)
}

pub fn crowded_items(rankings: [List<Size>], capacities: [Int], group: [Size]) -> List<Size> {
  all = options(rankings, capacities)
  Set.of(group.map(member => all[member][0]) + group.map(member => all[member][1])).keys()
}

// A group comes after all its parts, and after every group that's complete sooner.
fn groups_of(people: [Size]) -> List<List<Size>> {
  var groups: List<List<Size>> = [[]]
  for person in people { groups += groups.map(group => group + [person]) }
  groups
}

pub fn first_crowd(rankings: [List<Size>], capacities: [Int]) -> List<Size>? {
  groups_of(contenders(rankings, capacities)).first_where(group => {
    items = crowded_items(rankings, capacities, group)
    group.size > items.sum(item => room(rankings, capacities, item))
  })
}

// The fewest contenders who have to be set aside for the rest to fit.
pub fn shortfall(rankings: [List<Size>], capacities: [Int]) -> Int {
  rooms = List.filled_by(capacities.size, item => room(rankings, capacities, item))
  pairs = options(rankings, capacities).filter(items => items.size == 2)
  pairs.size - (all_assignments(pairs, rooms).map(placed_count).max() else 0)
}

test "the model finds the voting cycle among three people who agree" {
  rankings: List<List<Size>> = [[0, 1, 2], [0, 1, 2], [0, 1, 2]]
  expect all_assignments(rankings).size == 34
  expect outvotes(rankings, [2, 0, 1], [0, 1, 2])
  expect popular_assignments(rankings).is_empty()
  expect best_choice_counts(rankings) == [1, 1, 1]
}

test "the model doesn't count a tied vote as a loss" {
  expect popular_assignments([[0, 1], [0, 1]]) == [[0, 1], [1, 0]]
}

test "the model lets someone abstain between two places at one item" {
  rankings: List<List<Size>> = List.filled(4, [0, 1])
  expect popular_assignments(rankings, [2, 2]).size == 6
  expect not is_allowed(rankings, [0, 0, 0, 1], [2, 2])
  expect popular_assignments(rankings + [[0, 1]], [2, 2]).is_empty()
}
