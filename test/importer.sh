#!/bin/sh
# Adds the package to a new project, and proves programs that rely on its claims. An importer
# searches for the package's proofs again, and can miss one that `stet prove` only just finds here.
#
# Usage, from the project's top: test/importer.sh [HEADING PROGRAM]
# HEADING is that of a section of README.md with an example, and PROGRAM is a folder in tests/. With
# neither, it tries `allot`. slow/importer.sh tries the other functions.
set -eu

heading=${1-A first program}
program=${2-relying}

package=$PWD
work=$(mktemp -d)
trap 'rm -rf "$work"' EXIT

# Prints the section's block in this language, and fails if it has none.
readme_block() {
  awk -v heading="## $heading" -v fence="\`\`\`$1" '
    /^## / { in_section = $0 == heading }
    /^```/ { in_block = in_section && $0 == fence; next }
    in_block { print; found = 1 }
    END { if (!found) { print "README.md has no " fence " under " heading > "/dev/stderr"; exit 1 } }
  ' "$package/README.md"
}

# Makes a project with this name that has the package added, and goes into it. It gets an empty cache
# too, since a proof that's kept in a cache or in proofs/found/ hides one that a search would miss.
start_as_new_user() {
  export STET_CACHE="$work/$1/cache"
  mkdir -p "$STET_CACHE"
  stet new "$work/$1/importer" tool empty
  cd "$work/$1/importer"
  stet add "$package" local/apportion
}

example=$(readme_block stet)
expected=$(readme_block text)

# The example prints what README.md says, in a program that mustn't panic or run forever.
start_as_new_user example
printf 'must not panic\nmust terminate\n\n%s\n' "$example" > src/main.stet
stet prove
stet run > "$work/printed"
printf '%s\n' "$expected" | diff - "$work/printed"

# Claims that rest on each of the package's promises. A release searches longer, so it comes second.
start_as_new_user relying
sed 's|^import apportion|import local/apportion|' "$package/tests/$program/main.stet" > src/main.stet
stet prove
stet release
