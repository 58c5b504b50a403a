#!/bin/sh
set -e

# Tests run vector code a lane at a time, so only an optimized build tries the real instructions.
folder=$(mktemp -d)
trap 'rm -r "$folder"' EXIT

stet build tests/year.stet -o "$folder/widest"
"$folder/widest"

stet build --no-avx512 tests/year.stet -o "$folder/narrower"
"$folder/narrower"
