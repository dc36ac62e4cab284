#!/bin/sh
# Checks what an importer can call. It runs in the package's folder.
set -eu
. test/support/importer.sh

# Exporting a type exports its pub methods, even those that were meant for the package's own use.
# So each call has to be in README.md's table, and none may stop its caller with a `require`.
calls=$(public_calls)
table=$(sed -n '/^## Calls/,/^## Alphabets/p' README.md | grep '^|')
[ -n "$calls" ]
faults=$(echo "$calls" | while read -r call; do
  name=$(echo "$call" | call_names)
  echo "$table" | grep -q "[\`.]$name(" || echo "isn't in README.md's table: $call"
  case $call in *" require "*) echo "can panic on its arguments: $call" ;; esac
done)
[ -z "$faults" ] || { echo "$faults"; exit 1; }
