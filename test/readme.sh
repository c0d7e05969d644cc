#!/bin/sh
# Runs README.md's examples in a project of their own, which adds this package as a user would.
set -eu

package=$PWD
project=$(mktemp -d)
trap 'rm -rf "$project"' EXIT

cd "$project"
stet new . tool empty
stet add "$package" audio/delayline
rm -f src/main.tests

# The examples share one file, so one import stands for all of theirs.
{
  echo 'import audio/delayline { Blend, DelayLine, Mixer, Refusal }'
  echo 'fn main() {}'
  sed -n '/^```stet$/,/^```$/p' "$package/README.md" | grep -v -e '^```' -e '^import '
} > src/main.stet
stet test
