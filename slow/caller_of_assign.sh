#!/bin/sh
# A caller of `assign` can release, with records and optionals as its items.
exec slow/support/release_caller.sh true true <<'END'
import local/popular

data Desk { floor: Int, name: Text }

fn main() {
  desk = Desk { floor: 1, name: "window" }
  Console.print("{popular.assign<Desk>([[desk], [desk]]) == :popular([desk, none])}")
  Console.print("{popular.assign<Int?>([[none, 1], [none, 1], [none, 1]]) is :fallback(_)}")
}
END
