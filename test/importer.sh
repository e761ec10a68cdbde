#!/bin/sh
# Adds the package to new projects, and proves programs that rely on its claims. An importer
# searches for the package's proofs again, and can miss one that `stet prove` only just finds here.
#
# Usage, from the project's top: test/importer.sh [PROGRAM...]
# Each PROGRAM is a folder in tests/, or the heading of a section of README.md with an example. With
# none, it tries `allot`. test/importer_all.sh and slow/importer.sh try the other functions.
set -eu

if [ $# -eq 0 ]; then set -- "A first program" relying; fi

package=$PWD
work=$(mktemp -d)
trap 'rm -rf "$work"' EXIT

# Prints the block under this heading that's in this language, and fails if there's none.
readme_block() {
  awk -v heading="## $1" -v fence="\`\`\`$2" '
    /^## / { in_section = $0 == heading }
    /^```/ { in_block = in_section && $0 == fence; next }
    in_block { print; found = 1 }
    END { if (!found) { print "README.md has no " fence " under " heading > "/dev/stderr"; exit 1 } }
  ' "$package/README.md"
}

# Makes a project that has the package added, and goes into it. It gets an empty cache too, since a
# proof that's kept in a cache or in proofs/found/ hides one that a search would miss.
start_as_new_user() {
  user=$(mktemp -d "$work/user.XXXXXX")
  export STET_CACHE="$user/cache"
  mkdir "$STET_CACHE"
  stet new "$user/importer" tool empty
  cd "$user/importer"
  stet add "$package" local/apportion
}

# The example prints what README.md says, in a program that mustn't panic or run forever.
check_example() {
  example=$(readme_block "$1" stet)
  expected=$(readme_block "$1" text)
  printf 'must not panic\nmust terminate\n\n%s\n' "$example" > src/main.stet
  stet prove
  stet run > "$work/printed"
  printf '%s\n' "$expected" | diff - "$work/printed"
}

# Claims that rest on the package's are proved by an ordinary search, and the program is released.
# A release searches longer, so it has to come second.
check_relying_program() {
  sed 's|^import apportion|import local/apportion|' "$package/tests/$1/main.stet" > src/main.stet
  stet prove
  stet release
}

for program in "$@"; do
  echo "Checking $program"
  start_as_new_user
  if [ -d "$package/tests/$program" ]; then
    check_relying_program "$program"
  else
    check_example "$program"
  fi
done
