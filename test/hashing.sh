#!/bin/sh
# Checks that the hash that README.md names tells apart two forms that have the same CRC-32. It runs
# in the package's folder.
set -eu

command=$(sed -n 's/.*`\([a-z0-9]*sum\)`.*/\1/p' README.md)
[ -n "$command" ] || { echo "README.md names no command to compare copies with"; exit 1; }

first=$("$command" < tests/golden/gattaca.seq)
second=$("$command" < tests/golden/ccccccc.seq)
[ "$first" != "$second" ] || { echo "$command takes different sequences for copies"; exit 1; }
