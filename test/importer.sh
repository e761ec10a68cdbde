#!/bin/sh
# Adds the package to a new project, and proves programs that rely on its claims. An importer
# searches for the package's proofs again, and can miss one that `stet prove` only just finds here.
set -eu

package=$PWD
work=$(mktemp -d)
trap 'rm -rf "$work"' EXIT

stet new "$work/importer" tool empty
cd "$work/importer"
stet add "$package" local/apportion

# The README's example, in a program that mustn't panic.
{
  printf 'must not panic\n\n'
  sed -n '/^```stet$/,/^```$/p' "$package/README.md" | grep -v '^```'
} > src/main.stet
stet prove
test "$(stet run)" = "[40, 15, 45]"

# Claims that rest on each of the package's promises.
for program in relying relying_nested; do
  sed 's|^import apportion|import local/apportion|' "$package/tests/$program/main.stet" > src/main.stet
  stet prove
done
