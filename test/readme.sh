#!/bin/sh
# Users copy README.md's samples, so each has to run, and print what the text block after it shows.
set -eu
folder=tmp/readme
mkdir -p "$folder"
trap 'rm -rf "$folder"' EXIT

# In its own folder, the package is imported without a scope.
awk -v folder="$folder" '
  /^```stet$/ { count += 1; file = folder "/sample" count ".stet"; next }
  /^```text$/ { file = folder "/sample" count ".expected"; next }
  /^```$/ { file = ""; next }
  file != "" { sub(/^import acme\//, "import "); print > file }
' README.md

for sample in "$folder"/*.stet; do
  stet run "$sample" > "$folder/printed"
  diff "${sample%.stet}.expected" "$folder/printed"
done
