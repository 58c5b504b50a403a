#!/bin/sh
set -e

# Tests run vector code a lane at a time, so this takes the edge cases to the real instructions:
# the generated ones at each width of vector, and then all the tests at this machine's widest.
folder=$(mktemp -d)
trap 'rm -r "$folder"' EXIT

stet build tests/edges.stet -o "$folder/widest"
"$folder/widest"

stet build --no-avx512 tests/edges.stet -o "$folder/narrower"
"$folder/narrower"

stet test --optimized
