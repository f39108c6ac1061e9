#!/bin/sh
# Releases programs as a user would, in a project of their own. Such a release proves the package's
# claims again, for the calls that it makes and without proofs/found, so it can fail where the
# package's own passes. Run this from the project's top. It takes a few minutes.
set -eu

package=$PWD
work=$(mktemp -d)
trap 'rm -rf "$work"' EXIT

cd "$work"
stet new . tool empty
stet add "$package" birds/checklists

example() {
  awk -v wanted="$1" '/^```$/ { on = 0 } on { print } /^```stet$/ { on = ++seen == wanted }' \
    "$package/README.md"
}

example 1 > src/main.stet
stet release
test "$(out/main)" = "species 10 on 2026-05-02"

example 2 > src/main.stet
stet release
test "$(out/main)" = "species 14 by 3 May
species 14 by 9 May"

# Between them, the benchmarks call everything that the package offers.
borrow() { sed 's|^import checklists|import birds/checklists|' "$package/bench/$1.stet"; }

borrow forum > src/forum.stet
for program in load main seasons; do
  borrow $program > src/main.stet
  stet release
done
