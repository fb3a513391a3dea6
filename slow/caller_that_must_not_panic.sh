#!/bin/sh
# A caller of both calls can release under `must not panic`, for which it has to rule out this
# package's `panic` calls for its own item type.
exec slow/support/release_caller.sh true true <<'END'
must not panic

import local/popular

data Desk { floor: Int, name: Text }

fn main() {
  desk = Desk { floor: 1, name: "window" }
  Console.print("{popular.assign<Desk>([[desk], [desk]]) == :popular([desk, none])}")

  shared = popular.assign_places<Desk>([[desk], [desk]], Map.of_pairs([(desk, 2)])) catch _ { return }
  Console.print("{shared == :popular([desk, desk])}")
}
END
