#!/bin/sh
# The alphabet mustn't depend on the number of cores. This runs in the package's folder.
set -eu

folder=$(mktemp -d)
trap 'rm -rf "$folder"' EXIT
stet build test/choosing.stet -o "$folder/choosing" > "$folder/report" 2>&1 || { cat "$folder/report"; exit 1; }
STET_CORES=1 "$folder/choosing"
