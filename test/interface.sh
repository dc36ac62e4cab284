#!/bin/sh
# Checks what an importer can call. It runs in the package's folder.
set -eu

# Exporting a type exports its pub methods, even those that were meant for the package's own use.
# So each call has to be in README.md's table, and none may stop its caller with a `require`.
calls=$(stet doc smallseq.stet | sed -n 's| *//.*||; /^pub fn /p')
table=$(sed -n '/^## Calls/,/^## Alphabets/p' README.md | grep '^|')
[ -n "$calls" ]
faults=$(echo "$calls" | while read -r call; do
  name=$(echo "$call" | sed -E 's/^pub fn ([A-Za-z]+\.)?([a-z_0-9]+).*/\2/')
  echo "$table" | grep -q "[\`.]$name(" || echo "isn't in README.md's table: $call"
  case $call in *" require "*) echo "can panic on its arguments: $call" ;; esac
done)
[ -z "$faults" ] || { echo "$faults"; exit 1; }

mkdir -p tmp
cat > tmp/within.stet <<'END'
import smallseq { Alphabet }

fn main() {
  sequence = smallseq.pack_with("ACNNGTNNNA", Alphabet.dna())
  for run in sequence.exception_runs() { Console.print("{run.within(0, 5).end}") }
}
END
trap 'rm -f tmp/within.stet' EXIT

if report=$(stet check tmp/within.stet 2>&1); then
  echo "an importer can call Run.within"
  exit 1
fi
echo "$report" | grep -q 'error: .*`within`' || { echo "$report"; exit 1; }
