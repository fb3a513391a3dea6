// Works out each call's answer. It numbers the items and searches for a popular assignment. If that
// finds a crowd instead, it searches for the fallback.

part of popular

fn solve_one_place<Item: Key + Copy + Owned>(rankings: [List<Item>]) -> Outcome<Item> {
  proved require every ranking in rankings { rules.is_strict(ranking) }
  claim rules.respects_seniority(rankings, result.assignment())
  claim if result is :popular(assignment) { rules.is_largest_popular(rankings, assignment) }
  claim if result is :fallback(fallback) {
    rules.has_best_choices(rankings, fallback.assignment)
      and rules.is_crowded(rankings, fallback.crowd.applicants, fallback.crowd.items)
      and rules.is_first_crowd(rankings, fallback.crowd.applicants)
      and rules.is_in_order(rankings, fallback.crowd.applicants, fallback.crowd.items)
      and fallback.crowd.applicants.size == fallback.crowd.items.size + 1
  }

  numbered = Numbering<Item>.new(rankings)
  spec no_counts = SpecMap<Item, Int>()
  match popular_one_place.search(numbered.rankings, numbered.items.size) {
    :found(numbers) => {
      assignment = hand_out(rankings, numbered, numbers)
      proof {
        by_number = SpecMap<Size, Int>()
        one_place.keeps_largest(numbered.rankings, by_number, numbers)
        handing_out.largest_is_kept(
          rankings, rankings, no_counts, numbered, by_number, numbers, assignment,
        )
        one_place.keeps_largest(rankings, no_counts, assignment)
      }

      :popular(assignment)
    }
    :crowded(shortage) => {
      capacities = List.filled(numbered.items.size, 1)
      numbers = rank_maximal.search(numbered.rankings, capacities)
      assignment = hand_out(rankings, numbered, numbers)
      items = shortage.items.map(number => numbered.items[number])
      proof {
        by_number = numbering.counts_by_number(capacities)
        handing_out.best_choices_are_kept(
          rankings, no_counts, numbered, by_number, numbers, assignment,
        )
        one_place.keeps_rules(rankings, no_counts, assignment)
        numbering.first_crowd_is_kept(
          numbered, rankings, shortage.applicants, shortage.items, items,
        )
      }

      :fallback(Fallback { assignment, crowd: Crowd { applicants: shortage.applicants, items } })
    }
  }
}

fn solve_several_places<Item: Key + Copy + Owned>(request: Request<Item>) -> PlacesOutcome<Item> {
  spec rankings = request.rankings
  spec open = request.open()
  spec spec_counts = SpecMap.of(request.counts)
  claim rules.respects_seniority(rankings, result.assignment())
  claim if result is :popular(assignment) {
    capacity_rules.is_largest_popular(open, spec_counts, assignment)
  }

  claim if result is :fallback(fallback) {
    capacity_rules.has_best_choices(rankings, spec_counts, fallback.assignment)
      and capacity_rules.is_named_crowd(
        open, spec_counts, fallback.crowd.applicants, fallback.crowd.items, fallback.rooms,
      )
      and capacity_rules.make_up_shortfall(open, spec_counts, fallback.extra_places)
      and capacity_rules.clear_every_crowd(open, spec_counts, fallback.extra_places)
  }

  numbered = Numbering<Item>.new(request.open_rankings())
  capacities = numbered.capacities(request.counts)
  spec by_number = numbering.counts_by_number(capacities)
  prove numbered.translates(open, spec_counts, by_number)
  match popular_several_places.search(numbered.rankings, capacities) {
    :found(numbers) => {
      assignment = hand_out(request.rankings, numbered, numbers)
      proof {
        handing_out.largest_is_kept(
          rankings, open, spec_counts, numbered, by_number, numbers, assignment,
        )
      }

      :popular(assignment)
    }
    :crowded(shortage) => {
      items = shortage.items.map(number => numbered.items[number])
      tally = popular_several_places.extra_places(numbered.rankings, capacities)
      extra_places = numbered.to_counts(tally)
      proof {
        numbering.named_crowd_is_kept(
          numbered, open, spec_counts, by_number, shortage.applicants, shortage.items, items,
          shortage.rooms,
        )
        numbering.extra_places_are_kept(numbered, open, spec_counts, by_number, tally, extra_places)
      }

      whole = request.number_whole(numbered)
      numbers = rank_maximal.search(whole.rankings, whole.capacities(request.counts))
      assignment = hand_out(request.rankings, whole, numbers)
      proof {
        whole_counts = numbering.counts_by_number(whole.capacities(request.counts))
        handing_out.best_choices_are_kept(
          rankings, spec_counts, whole, whole_counts, numbers, assignment,
        )
      }

      crowd = Crowd { applicants: shortage.applicants, items }
      :fallback(PlacesFallback { assignment, crowd, rooms: shortage.rooms, extra_places })
    }
  }
}
