// Checks both calls on rankings that are too large to hold every vote on. The answers come from a
// textbook matching, which calls nothing of the package's.

import popular { Crowd, assign, assign_places }
import ./support/model { SmallCounts, SmallWorld }
import ./support/samples

// Each applicant's first choice and backup, where they have them.
fn options_of(rankings: [List<Size>]) -> List<List<Size>> {
  firsts = rankings.flat_map(ranking => ranking.first_items(1))
  rankings.map(ranking => {
    ranking.first_items(1) + ranking.filter(item => not firsts.has(item)).first_items(1)
  })
}

fn seat(
  options: [List<Size>],
  applicant: Size,
  edit holders: Map<Size, Size>,
  edit tried: Set<Size>,
) -> Bool {
  for item in options[applicant] {
    if not tried.add(item) { continue }
    if holders.get(item) is some(holder) and not seat(options, holder, edit holders, edit tried) {
      continue
    }

    holders[item] = applicant
    return true
  }

  false
}

fn most_seated(options: [List<Size>], group: [Size]) -> Int {
  var holders = Map<Size, Size>()
  for applicant in group {
    var tried = Set<Size>()
    _ = seat(options, applicant, edit holders, edit tried)
  }

  holders.size
}

// Takes those who have a backup until they don't fit. The crowd is whoever could end that by
// leaving.
fn first_crowd(rankings: [List<Size>]) -> Crowd<Size>? {
  options = options_of(rankings)
  var group = List<Size>()
  for applicant, items in options {
    if items.size == 2 { group.push(applicant) }
    if most_seated(options, group) == group.size { continue }

    applicants = group.filter(absent => {
      most_seated(options, group.filter(member => member != absent)) == group.size - 1
    })

    firsts = applicants.map(member => options[member][0])
    backups = applicants.map(member => options[member][1])
    return Crowd { applicants, items: Set.of(firsts + backups).keys() }
  }

  none
}

fn most_placed(rankings: [List<Size>]) -> Int {
  most_seated(options_of(rankings), List.filled_by(rankings.size, applicant => Size(applicant)))
}

test "the textbook matching agrees with the model's votes" (world: SmallWorld) {
  rankings = model.strict_rankings(world)
  most = model.popular_assignments(rankings).map(model.placed_count).max()
  expect most == if first_crowd(rankings) is none { some(most_placed(rankings)) } else { none }
}

test "larger rankings get a largest popular assignment, or just the first crowd" (seed: u64) {
  rankings = samples.skewed_rankings(seed, each(25, 60, 100), each(2, 3, 6))
  match assign(rankings) {
    :popular(assignment) => {
      expect first_crowd(rankings) is none and model.is_allowed(rankings, assignment)
      expect model.placed_count(assignment) == most_placed(rankings)
    }
    :fallback(fallback) => expect first_crowd(rankings) == fallback.crowd
  }
}

// The model's options, with each place of an item's room as an item of its own.
fn seat_options(rankings: [List<Size>], capacities: [Int]) -> List<List<Size>> {
  rooms = List.filled_by(capacities.size, item => model.room(rankings, capacities, item))
  model.options(rankings, capacities).map(items => items.flat_map(item => {
    List.filled_by(rooms[item], at => Size(at * capacities.size + item))
  }))
}

fn first_crowd_with_places(rankings: [List<Size>], capacities: [Int]) -> List<Size>? {
  options = seat_options(rankings, capacities)
  var group = List<Size>()
  for applicant in model.contenders(rankings, capacities) {
    group.push(applicant)
    if most_seated(options, group) == group.size { continue }
    return group.filter(absent => {
      most_seated(options, group.filter(member => member != absent)) == group.size - 1
    })
  }

  none
}

fn most_placed_with_places(rankings: [List<Size>], capacities: [Int]) -> Int {
  sure_count = rankings.count(ranking => {
    model.best_open(ranking, capacities) is some(first)
      and not model.is_oversubscribed(rankings, capacities, first)
  })

  everyone = List.filled_by(rankings.size, applicant => Size(applicant))
  sure_count + most_seated(seat_options(rankings, capacities), everyone)
}

test "with places too, the textbook matching agrees with the model's votes" (
  world: SmallWorld,
  counts: SmallCounts,
  seed: u64,
) {
  rankings = model.strict_rankings(world)
  var capacities = model.capacities(counts)
  if each(false, true) { capacities = samples.with_some_closed(seed, capacities) }
  most = model.popular_assignments(rankings, capacities).map(model.placed_count).max()
  is_crowded = first_crowd_with_places(rankings, capacities) is not none
  expect most == if is_crowded { none } else { some(most_placed_with_places(rankings, capacities)) }
}

test "larger rankings with places get the most placed, or the first crowd and the shortfall" (
  seed: u64,
) {
  (item_count, most) = each((6, 12), (12, 6), (25, 3), (40, 2))
  rankings = samples.skewed_rankings(seed, item_count, each(3, 6))
  var capacities = samples.capacities(seed, item_count, most)
  if each(false, true) { capacities = samples.with_some_closed(seed, capacities) }
  crowd = first_crowd_with_places(rankings, capacities)
  match assign_places(rankings, model.by_item(capacities)) {
    :popular(assignment) => {
      expect crowd is none and model.is_allowed(rankings, assignment, capacities)
      expect model.placed_count(assignment) == most_placed_with_places(rankings, capacities)
    }
    :fallback(fallback) => {
      expect crowd == fallback.crowd.applicants
      expect fallback.crowd.items
        == model.crowded_items(rankings, capacities, fallback.crowd.applicants)
      expect fallback.rooms
        == fallback.crowd.items.map(item => model.room(rankings, capacities, item))

      contenders = model.contenders(rankings, capacities)
      shortfall = contenders.size - most_seated(seat_options(rankings, capacities), contenders)
      expect fallback.extra_places.values().sum() == shortfall

      in_order = Set.of(rankings.flat_map(ranking => ranking)).keys()
      expect fallback.extra_places.keys()
        == in_order.filter(item => fallback.extra_places.has(item))

      var more = model.by_item(capacities)
      for item, count in fallback.extra_places {
        expect count >= 1 and model.is_oversubscribed(rankings, capacities, item)
        more[item] += count
      }

      expect assign_places(rankings, more) is :popular(_)
    }
  }
}
