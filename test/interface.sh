#!/bin/sh
# Checks what an importer can call. It runs in the package's folder.
set -eu

mkdir -p tmp
cat > tmp/within.stet <<'END'
import smallseq { Alphabet }

fn main() {
  sequence = smallseq.pack_with("ACNNGTNNNA", Alphabet.dna())
  for run in sequence.exception_runs() { Console.print("{run.within(0, 5).end}") }
}
END
trap 'rm -f tmp/within.stet' EXIT

if report=$(stet check tmp/within.stet 2>&1); then
  echo "an importer can call Run.within"
  exit 1
fi
echo "$report" | grep -q 'error: .*`within`' || { echo "$report"; exit 1; }
