#!/bin/sh
# README.md's examples run as shown, in a program that's made as it says, and print what it says.
set -eu

package=$PWD
dir=$(mktemp -d)
trap 'rm -rf "$dir"' EXIT

# Prints the README's code block number $2, of those in the language $1.
block() {
  awk -v fence="\`\`\`$1" -v wanted="$2" '
    $0 == "```" { inside = 0 }
    inside && seen == wanted { print }
    $0 == fence { inside = 1; seen++ }
  ' "$package/README.md"
}

# Expects the program to print the README's output number $1.
expect_output() {
  stet run > printed
  block text "$1" | diff - printed
}

cd "$dir"
stet new station tool empty
cd station
stet add "$package" plant/jointwindow

block stet 1 > src/main.stet
expect_output 1

# The second example adds an import to the first, and replaces its main.
{
  block stet 2 | sed '/^fn main/,$d'
  block stet 1 | sed '/^fn main/,$d'
  block stet 2 | sed -n '/^fn main/,$p'
} > src/main.stet

expect_output 2

if [ -n "$(block stet 3)" ]; then
  echo "README.md has an example that this script doesn't run"
  exit 1
fi
