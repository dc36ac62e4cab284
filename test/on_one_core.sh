#!/bin/sh
# Neither the alphabet nor the saved bytes may depend on the number of cores. This runs in the
# package's folder.
set -eu

folder=$(mktemp -d)
trap 'rm -rf "$folder"' EXIT
for name in choosing saving; do
  stet build "test/$name.stet" -o "$folder/$name" > "$folder/report" 2>&1 || { cat "$folder/report"; exit 1; }
  STET_CORES=1 "$folder/$name"
done
