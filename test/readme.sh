#!/bin/sh
# Follows README.md's first example as a new user would, in a copy of the package, and checks that
# it prints what README.md says.
set -e
readme=$(cd "$(dirname "$0")/.." && pwd)/README.md
scratch=$(mktemp -d)
trap 'rm -rf "$scratch"' EXIT

# Prints the block of this language that has this number, counting from 1.
block() {
  awk -v start="\`\`\`$1" -v number="$2" '
    $0 == "```" { is_inside = 0 }
    is_inside { print }
    $0 == start && ++seen == number { is_inside = 1 }
  ' "$readme"
}

mkdir "$scratch/typewriter"
cd "$(dirname "$readme")"
cp -R package.stet typewriter.stet core "$scratch/typewriter"
cd "$scratch/typewriter"

eval "$(block sh 1)"
block stet 1 > src/main.stet
eval "$(block sh 2)" > "$scratch/printed"
test -s "$scratch/printed"
block text 1 | diff - "$scratch/printed"
