#!/bin/sh
# Follows README.md as a new user would, with its own commands and code.
set -e
readme=$PWD/README.md
work=$(mktemp -d)
trap 'rm -rf "$work"' EXIT
ln -s "$PWD" "$work/soundness"
cd "$work"

# `block stet 2` prints the second block of Stet.
block() {
  awk -v fence="\`\`\`$1" -v wanted="$2" '
    /^```/ { inside = ($0 == fence && ++seen == wanted); next }
    inside' "$readme"
}

eval "$(block sh 1)"
block stet 1 > src/main.stet
stet run > ../printed
block text 1 | diff - ../printed

for example in 2 3; do
  block stet $example > src/example.tests
  grep -q '^test ' src/example.tests
  stet test
done
