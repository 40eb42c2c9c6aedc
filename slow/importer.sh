#!/bin/sh
# A program that imports the package proves part of it again, and that can fail though the package's
# own proof passes. This proves and runs the demo as such a program.
# It takes over a minute the first time.
set -e
package=$(cd "$(dirname "$0")/.." && pwd)
scratch=$(mktemp -d)
trap 'rm -rf "$scratch"' EXIT

stet new "$scratch/importer" tool empty
cd "$scratch/importer"
stet add "$package" office/typewriter
sed 's|^import typewriter|import office/typewriter|' "$package/demo/main.stet" > src/main.stet
stet prove
stet run src/main.stet
