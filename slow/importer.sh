#!/bin/sh
# Runs test/importer.sh for groups and for thresholds. Each takes over a minute, so the gate doesn't
# run this. Run it from the project's top after changing the code, a rule, a proof or an example in
# README.md.
set -eu

test/importer.sh Groups relying_nested
test/importer.sh Thresholds relying_threshold
