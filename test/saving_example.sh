#!/bin/sh
# Runs README.md's example of saving to a file, in a project of its own.
set -eu

package=$PWD
project=$(mktemp -d)
trap 'rm -rf "$project"' EXIT
cd "$project"
stet new . tool empty > /dev/null
stet add "$package" bio/smallseq > /dev/null

sed -n '/^```stet saving$/,/^```$/p' "$package/README.md" | grep -v '^```' > src/main.stet
stet needs src/main.stet --fix > /dev/null
stet run > printed
diff - printed <<'END'
true
12 symbols in 76 bytes
NnnTTa
END
cmp genome.seq "$package/tests/golden/version1.seq"
