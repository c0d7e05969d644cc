#!/bin/sh
# Proves importer/main.stet in a project of its own, which adds this package as a user would. The
# prover takes less for granted about a package than about a project's own code.
set -eu

package=$PWD
project=$(mktemp -d)
trap 'rm -rf "$project"' EXIT

cd "$project"
stet new . tool empty
stet add "$package" audio/delayline
sed 's|^import delayline|import audio/delayline|' "$package/importer/main.stet" > src/main.stet
rm -f src/main.tests
stet prove --thorough
