#!/bin/sh
# Runs `stet prove` on importers that have `must terminate`. Run it in the package's folder.
set -eu

test/terminating.sh --prove
test/examples.sh --prove
