#!/bin/sh
# Releases the README's example as a user would, in a project of its own. Such a release proves the
# package's claims again, without proofs/found, so it can fail where the package's own passes.
# Run it from the project's top. It takes a few minutes.
set -eu

package=$PWD
work=$(mktemp -d)
trap 'rm -rf "$work"' EXIT

cd "$work"
stet new . tool empty
stet add "$package" birds/checklists
sed -n '/^```stet$/,/^```$/{/^```/!p;}' "$package/README.md" > src/main.stet
stet release
test "$(out/main)" = "species 10 on 2026-05-02"
