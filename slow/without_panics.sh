#!/bin/sh
# A caller that says `must not panic` has to rule out this package's `panic` calls for its own item
# types. Moving them into a helper is enough to stop that, though the package itself still proves.
# Run it from the top folder.
set -eu

package=$PWD
program=$(mktemp -d)
trap 'rm -rf "$program"' EXIT
cd "$program"

stet new . tool empty
rm -f src/*.tests
stet add "$package" local/popular
cat > src/main.stet <<'END'
must not panic

import local/popular

data Desk { floor: Int, name: Text }

fn main() {
  desk = Desk { floor: 1, name: "window" }
  Console.print("{popular.assign<Desk>([[desk], [desk]]) == :popular([desk, none])}")

  shared = popular.assign_places<Desk>([[desk], [desk]], Map.of_pairs([(desk, 2)])) catch _ { return }
  Console.print("{shared == :popular([desk, desk])}")
}
END

stet release
test "$(out/main)" = "true
true"
