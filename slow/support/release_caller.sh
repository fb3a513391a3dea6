#!/bin/sh
# Usage, from the top folder: release_caller.sh LINE... < main.stet
# Releases a new program that adds this package, and expects it to print these lines.
#
# A caller's release proves this package's guards again, for its own item types and without the
# files in proofs/found/. So a proof that only just passes here could stop a caller from releasing.
set -eu

package=$PWD
program=$(mktemp -d)
trap 'rm -rf "$program"' EXIT
main=$(cat)
cd "$program"

stet new . tool empty
rm -f src/*.tests
stet add "$package" local/popular
printf '%s\n' "$main" > src/main.stet

stet release
test "$(out/main)" = "$(printf '%s\n' "$@")"
