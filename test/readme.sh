#!/bin/sh
# Follows README.md's steps for a first puzzle, and checks that it prints what's shown there.
set -eu

package=$PWD
project=$(mktemp -d)
trap 'rm -rf "$project"' EXIT
cd "$project"

first_block() {
  awk -v fence="\`\`\`$1" 'inside && /^```/ { exit } inside; $0 == fence { inside = 1 }' \
    "$package/README.md"
}

stet new . tool empty
stet add "$package" puzzles/clues
first_block stet > src/main.stet
stet run > printed
first_block text | diff - printed
