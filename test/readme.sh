#!/bin/sh
# Runs each example in README.md, and compares what it prints with the text that follows it.
set -eu

folder=tmp/readme
rm -rf "$folder"
mkdir -p "$folder"
trap 'rm -rf "$folder"' EXIT

awk -v folder="$folder" '
  /^```stet$/ { file = folder "/example_" ++count ".stet"; next }
  /^```text$/ { file = folder "/example_" count ".expected"; next }
  /^```$/ { file = ""; next }
  file { sub("local/precedent", "precedent"); print > file }
' README.md

for example in "$folder"/*.stet; do
  stet run "$example" > "$folder/printed"
  diff "${example%.stet}.expected" "$folder/printed"
done
