#!/bin/sh
# Runs test/importer.sh for one program that relies on all four functions. That has the gate search,
# as a new user would, for the proofs about all of the package's code.
set -eu

test/importer.sh relying_all
