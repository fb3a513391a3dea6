#!/bin/sh
# A caller of `assign_places` can release, with records and optionals as its items.
exec slow/support/release_caller.sh "true true false" true <<'END'
import local/popular

data Desk { floor: Int, name: Text }

fn main() {
  desk = Desk { floor: 1, name: "window" }
  Console.print("{are_placed(desk, 2)} {are_placed<Int?>(none, 2)} {are_placed(desk, -1)}")

  closed = popular.assign_places<Desk>([[desk]], Map.of_pairs([(desk, 0)])) catch _ { return }
  Console.print("{closed == :popular([none])}")
}

fn are_placed<Item: Key + Copy + Owned>(item: Item, count: Int) -> Bool {
  rankings = List.filled(2, List.filled(1, item))
  outcome = popular.assign_places(rankings, Map.of_pairs([(item, count)])) catch _ { return false }
  outcome == :popular(List.filled(2, some(item)))
}
END
