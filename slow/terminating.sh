#!/bin/sh
# Runs `stet prove` on importers that have `must terminate`. Run it in the package's folder.
exec test/terminating.sh --prove
