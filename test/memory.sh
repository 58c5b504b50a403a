#!/bin/sh
set -e

folder=$(mktemp -d)
trap 'rm -r "$folder"' EXIT

stet build tests/memory.stet -o "$folder/memory"
"$folder/memory"
