#!/bin/sh
# Adds the library to a new project, as a user would, and runs the README's example there.
set -e

library=$(cd "$(dirname "$0")/.." && pwd)
scratch=$(mktemp -d)
trap 'rm -rf "$scratch"' EXIT
cd "$scratch"

stet new . tool empty
stet add "$library" cable/consortium
awk '/^```/ { is_example = ($0 == "```stet"); next } is_example' "$library/README.md" > src/main.tests
grep -q '^test ' src/main.tests
stet test
