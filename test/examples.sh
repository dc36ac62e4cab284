#!/bin/sh
# Runs README.md's examples in a project of their own, and checks what they print. With --prove, it
# also proves that the first one ends.
set -eu
. test/support/importer.sh

# Prints the example whose fence has this label.
example() { sed -n "/^\`\`\`$1\$/,/^\`\`\`\$/p" "$package/README.md" | grep -v '^```'; }

start_importer

{ echo 'must terminate'; example stet; } > src/main.stet
check_that_it_ends "$@"
stet run > printed
diff - printed <<'END'
711 symbols in 236 bytes
1
TGNAATCNNNNTGT
696: 49
697: 4
skipped 698..704
704: 35
0: 13, other
1: 13, own
END

example 'stet saving' > src/main.stet
stet needs src/main.stet --fix > /dev/null
stet run > printed
diff - printed <<'END'
true
12 symbols in 76 bytes
NnnTTa
END
cmp genome.seq "$package/tests/golden/version1.seq"
