#!/bin/sh
# What slow/as_dependency.sh does, for a caller of `assign_places`. Run it from the top folder.
set -eu

package=$PWD
program=$(mktemp -d)
trap 'rm -rf "$program"' EXIT
cd "$program"

stet new . tool empty
rm -f src/*.tests
stet add "$package" local/popular
cat > src/main.stet <<'END'
import local/popular

data Desk { floor: Int, name: Text }

fn main() {
  desk = Desk { floor: 1, name: "window" }
  Console.print("{are_placed(desk, 2)} {are_placed<Int?>(none, 2)} {are_placed(desk, -1)}")

  closed = popular.assign_places<Desk>([[desk]], Map.of_pairs([(desk, 0)])) catch _ { return }
  Console.print("{closed == :popular([none])}")
}

fn are_placed<Item: Key + Copy + Owned>(item: Item, count: Int) -> Bool {
  rankings = List.filled(2, List.filled(1, item))
  outcome = popular.assign_places(rankings, Map.of_pairs([(item, count)])) catch _ { return false }
  outcome == :popular(List.filled(2, some(item)))
}
END

stet release
test "$(out/main)" = "true true false
true"
