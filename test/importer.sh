#!/bin/sh
# Adds the package to a new program, as README.md says to, and releases and runs that program. The
# package's own gate can't show this, since an importer's release proves other things than it does.
set -eu

package=$PWD
program=$(mktemp -d)
trap 'rm -rf "$program"' EXIT
cd "$program"
stet new . tool empty
stet add "$package" local/abbrevsort

sed -n '/^```stet$/,/^```$/p' "$package/README.md" | grep -v '^```' > src/main.stet
stet release
test "$(out/main)" = "[2, 1, 3, 0] in 4 fetches"
