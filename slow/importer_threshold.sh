#!/bin/sh
# Does for thresholds what test/importer.sh does for allot. It takes over a minute with no cache,
# so the gate doesn't run it. Run it from the project's top after changing a proof.
set -eu

package=$PWD
work=$(mktemp -d)
trap 'rm -rf "$work"' EXIT

stet new "$work/importer" tool empty
cd "$work/importer"
stet add "$package" local/apportion

# The README's third example, in a program that mustn't panic or run forever.
{
  printf 'must not panic\nmust terminate\n\n'
  awk '/^```/ { inside = /stet/ && ++seen == 3; next } inside' "$package/README.md"
} > src/main.stet
stet prove
test "$(stet run)" = "[16, 10, 3, 1, 0]
[47, 0, 3]"

# Claims that rest on each of the package's promises.
sed 's|^import apportion|import local/apportion|' "$package/tests/relying_threshold/main.stet" > src/main.stet
stet prove
