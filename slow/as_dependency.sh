#!/bin/sh
# A caller's release proves this package's guards again, for its own item types and without the
# files in proofs/found/. So a proof that only just passes here could stop a caller from releasing.
# Run it from the top folder.
set -eu

package=$PWD
program=$(mktemp -d)
trap 'rm -rf "$program"' EXIT
cd "$program"

stet new . tool empty
rm -f src/*.tests
stet add "$package" local/popular
cat > src/main.stet <<'END'
import local/popular

data Desk { floor: Int, name: Text }

fn main() {
  desk = Desk { floor: 1, name: "window" }
  Console.print("{popular.assign<Desk>([[desk], [desk]]) == :popular([desk, none])}")
  Console.print("{popular.assign<Int?>([[none, 1], [none, 1], [none, 1]]) is :fallback(_)}")
}
END

stet release
test "$(out/main)" = "true
true"
