#!/bin/sh
# Takes the largest roof through test/largest.py, and then gives its panels a tolerance. In all, that
# takes over a minute in a test's build. Run it with PROGRAM set to the built program's path.
exec python3 "$(dirname "$0")/../test/largest.py" --tolerance
