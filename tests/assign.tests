import popular { Crowd, RepeatedItem, assign }
import ./model { SmallWorld }

test "people who want different things all get their first choice" {
  expect assign<Text>([["window", "door"], ["door", "window"]]) == :popular(["window", "door"])
}

test "nobody at all, and someone who accepts nothing" {
  expect assign<Text>([]) == :popular([])
  expect assign<Text>([[], ["door"]]) == :popular([none, "door"])
}

test "three people who agree get a fallback, and are named as the crowd" {
  same: List<Text> = ["window", "corner", "door"]
  :fallback(fallback) = assign<Text>([same, ["attic"], same, same]) else panic("it's not popular")
  expect fallback.crowd == Crowd<Text> { applicants: [0, 2, 3], items: ["window", "corner"] }
  expect fallback.assignment.filter_map(given => given).sorted()
    == ["attic", "corner", "door", "window"]
}

test "too many people for one item are no crowd if they accept nothing else" {
  expect assign<Int>([[-7], [-7], [-7]]) == :popular([-7, none, none])
}

data Desk { floor: Int, name: Text }

test "an item can be a record" {
  (low, high) = (Desk { floor: 1, name: "A" }, Desk { floor: 2, name: "A" })
  expect assign<Desk>([[high, low], [high]]) == :popular([low, high])
}

test "a ranking that repeats an item is refused" {
  expect assign<Text>([["a"], ["a", "b", "a"]]) fails RepeatedItem { applicant: 1, place: 2 }
  expect "{RepeatedItem { applicant: 1, place: 2 }}"
    == "rankings[1][2] repeats an earlier item of that ranking"
}

test "the earliest of several repeats is the one that's reported" {
  expect assign<Int>([[1, 2, 2, 1, 2]]) fails RepeatedItem { applicant: 0, place: 2 }
  expect assign<Int>([[], [1, 2, 3, 1], [4, 4]]) fails RepeatedItem { applicant: 1, place: 3 }
}

fn expect_as_model(rankings: [List<Size>]) {
  winners = model.popular_assignments(rankings)
  match assign(rankings) {
    :popular(assignment) => {
      expect winners.has(assignment)
      expect winners.map(model.placed_count).max() == model.placed_count(assignment)
    }
    :fallback(fallback) => {
      expect winners.is_empty() and model.is_allowed(rankings, fallback.assignment)
      expect model.choice_counts(rankings, fallback.assignment)
        == model.best_choice_counts(rankings)
      expect_tight_crowd(rankings, fallback.crowd)
    }
  }
}

// The members don't fit into their first choices and backups, but would without any one of them.
fn expect_tight_crowd(rankings: [List<Size>], crowd: Crowd<Size>) {
  firsts = rankings.flat_map(ranking => ranking.first_items(1))
  options = crowd.applicants.map(applicant => {
    ranking = rankings[applicant]
    ranking[..1] + ranking.filter(item => not firsts.has(item))[..1]
  })

  expect crowd.applicants.is_sorted() and crowd.items.size == crowd.applicants.size - 1
  expect Set.of(options.flat_map(items => items)) == Set.of(crowd.items)
  for absent in 0..options.size {
    expect model.all_assignments(options[..absent] + options[absent + 1..])
      .any(seats => not seats.has(none))
  }
}

test "generated rankings are answered as the model says" (world: SmallWorld) {
  expect_as_model(model.strict_rankings(world))
}

const orders: List<List<Size>> = [[0, 1, 2], [0, 2, 1], [1, 0, 2], [1, 2, 0], [2, 0, 1], [2, 1, 0]]

test "every way for three people to rank up to three items is answered as the model says" {
  var rankings = Set<List<Size>>()
  for order in orders {
    for size in 0..=3 { rankings.add(order[..size]) }
  }

  for a in rankings {
    for b in rankings {
      for c in rankings { expect_as_model([a, b, c]) }
    }
  }
}
