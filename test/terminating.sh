#!/bin/sh
# Checks that a program with `must terminate` can make every call. That takes a project of its own,
# since stet uses fewer of the package's claims there than it does here. With --prove, it also runs
# `stet prove` there.
set -eu
. test/support/importer.sh

names=$(public_calls | call_names)
[ -n "$names" ]
for name in $names; do
  grep -q "\.$name(" test/every_call.stet || { echo "every_call.stet doesn't call $name"; exit 1; }
done

as_importer() { sed 's|^import smallseq|import bio/smallseq|' "$package/test/$1"; }

start_importer
mkdir src/support
as_importer every_call.stet > src/main.stet
as_importer support/helpers.stet > src/support/helpers.stet
check_that_it_ends "$@"
stet run
