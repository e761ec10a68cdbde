#!/bin/sh
# Adds the package to a new project, and proves programs that rely on its claims. An importer
# searches for the package's proofs again, and can miss one that `stet prove` only just finds here.
set -eu

package=$PWD
work=$(mktemp -d)
trap 'rm -rf "$work"' EXIT

stet new "$work/importer" tool empty
cd "$work/importer"
stet add "$package" local/apportion

# The README's first example, in a program that mustn't panic or run forever.
{
  printf 'must not panic\nmust terminate\n\n'
  awk '/^```/ { inside = /stet/ && ++seen == 1; next } inside' "$package/README.md"
} > src/main.stet
stet prove
test "$(stet run)" = "[40, 15, 45]"

# Claims that rest on each of the package's promises.
sed 's|^import apportion|import local/apportion|' "$package/tests/relying/main.stet" > src/main.stet
stet prove
