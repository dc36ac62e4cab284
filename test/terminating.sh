#!/bin/sh
# Checks that a program with `must terminate` can import the package. That takes a project of its
# own, since stet uses fewer of the package's claims there than it does here.
#
# A first `stet prove` there takes about two minutes, so it's only run with --prove, which
# slow/terminating.sh gives. Without it, each loop still has to be seen to end by `stet check`.
set -eu

should_prove=${1-}

check_that_it_ends() {
  stet check -v > report 2>&1 || { cat report; exit 1; }
  if grep -e 'may-not-terminate' -e 'to show that this ends' report; then exit 1; fi
  if [ "$should_prove" = --prove ]; then stet prove; fi
}

package=$PWD
every_call=$package/test/every_call.stet
names=$(stet doc smallseq.stet | sed -nE 's/^pub fn ([A-Za-z]+\.)?([a-z_0-9]+).*/\2/p')
[ -n "$names" ]
for name in $names; do
  grep -q "\.$name(" "$every_call" || { echo "every_call.stet doesn't call $name"; exit 1; }
done

project=$(mktemp -d)
trap 'rm -rf "$project"' EXIT
cd "$project"
stet new . tool empty > /dev/null
stet add "$package" bio/smallseq > /dev/null

mkdir src/support
as_importer() { sed 's|^import smallseq|import bio/smallseq|' "$1"; }
as_importer "$every_call" > src/main.stet
as_importer "$package/test/support/helpers.stet" > src/support/helpers.stet
check_that_it_ends
stet run

echo 'must terminate' > src/main.stet
sed -n '/^```stet$/,/^```$/p' "$package/README.md" | grep -v '^```' >> src/main.stet
check_that_it_ends
stet run > printed
diff - printed <<'END'
711 symbols in 236 bytes
1
TGNAATCNNNNTGT
696: 49
697: 4
skipped 698..704
704: 35
0: 13, other
1: 13, own
END
