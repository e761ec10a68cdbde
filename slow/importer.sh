#!/bin/sh
# Runs test/importer.sh for groups and for thresholds. Each takes over a minute with no cache, so the
# gate doesn't run this. Run it from the project's top after changing a proof or README.md's examples.
set -eu

test/importer.sh Groups relying_nested
test/importer.sh Thresholds relying_threshold
