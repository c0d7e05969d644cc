#!/bin/sh
# Follows README.md as a newcomer would, with each program, command and example just as it's shown.
set -eu

package=$PWD
folder=$(mktemp -d)
trap 'rm -rf "$folder"' EXIT

# Prints README.md's code block number $2 in the language $1.
block() {
  awk -v fence="\`\`\`$1" -v wanted="$2" '
    $0 == "```" { inside = 0 }
    inside { print }
    $0 == fence && ++count == wanted { inside = 1 }
  ' "$package/README.md"
}

cd "$folder"
ln -s "$package" delayline
block stet 1 > echo.stet
block text 1 > expected
block sh 1 | sed '$s|$| > ../printed|' > commands
sh -e commands
diff expected printed

# Each other example has a file to itself, so it can't lean on another's imports.
cd echo
mkdir tests
count=$(grep -c '^```stet$' "$package/README.md")
for number in $(seq 2 "$count"); do
  block stet "$number" > tests/example.tests
  stet test tests/example.tests
done
