#!/bin/sh
# Adds the package to a new project, and proves programs that rely on its claims. An importer
# searches for the package's proofs again, and can miss one that `stet prove` only just finds here.
set -eu

package=$PWD
work=$(mktemp -d)
trap 'rm -rf "$work"' EXIT

stet new "$work/importer" tool empty
cd "$work/importer"
stet add "$package" local/apportion

# Proves the README's example number $1 in a program that mustn't panic or run forever, and expects
# it to print $2.
check_example() {
  {
    printf 'must not panic\nmust terminate\n\n'
    awk -v wanted="$1" '/^```/ { inside = /stet/ && ++seen == wanted; next } inside' "$package/README.md"
  } > src/main.stet
  stet prove
  test "$(stet run)" = "$2"
}

check_example 1 "[40, 15, 45]"
check_example 2 "4 [2, 1, 1]
30 [10, 20]
70 [47, 23]"

# Claims that rest on each of the package's promises.
for program in relying relying_nested; do
  sed 's|^import apportion|import local/apportion|' "$package/tests/$program/main.stet" > src/main.stet
  stet prove
done
