#!/bin/sh
# Takes the largest roof through test/largest.py, and then gives its panels a tolerance. In all, that
# takes over a minute in a test's build. Run it with PROGRAM set to the built program's full path.
set -e
project=$(cd "$(dirname "$0")/.." && pwd)
scratch=$(mktemp -d)
trap 'rm -r "$scratch"' EXIT
cd "$scratch"
python3 "$project/test/largest.py" --tolerance
