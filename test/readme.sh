#!/bin/sh
set -e

# Runs each of README.md's examples, and expects it to print the text that follows it.
mkdir -p tmp
folder=$(mktemp -d tmp/readme_XXXXXX)
trap 'rm -r "$folder"' EXIT

awk -v folder="$folder" '
  /^```stet$/ { file = folder "/" ++count ".example"; next }
  /^```text$/ { file = folder "/" count ".expected"; next }
  /^```$/ { file = "" }
  file { print > file }
' README.md

for example in "$folder"/*.example; do
  # Inside its own project, the package has no scope.
  sed 's|^import road/|import |' "$example" > "$folder/main.stet"
  stet run "$folder/main.stet" > "$folder/printed"
  diff "${example%.example}.expected" "$folder/printed"
done
