#!/bin/sh
# Tries each pair of spellings for --parent and --child, on a real disk.
set -eu
. "$(dirname "$0")/helpers.sh"

printf '$ORIGIN org.\n@ 5 SOA ns admin 1 2 3 4 5\nproj TXT x\n' > in
mkdir -p new/sub
ln -s new alias
ln -s new/sub deep

# Checks the exit code of a split, and that no file is written unless it succeeds.
expect_split() {
  before=$(ls -AR new)
  expect_exit "$1" "$PROGRAM" split in proj.org --ns a.net --parent "$2" --child "$3"
  case $1 in
    0) grep -q '^\$ORIGIN org' "$2" && grep -q '^\$ORIGIN proj' "$3" ;;
    2) grep -q 'name the same file' err && test "$(ls -AR new)" = "$before" ;;
    *) test "$(ls -AR new)" = "$before" ;;
  esac || fail "--parent $2 --child $3: $(cat err; ls -AR new)"
}

# The system itself says which paths lead to one file. deep/../p is new/p, and ./p isn't.
set -- new/p ./new//p "$PWD/new/p" new/sub/../p alias/p deep/../p new/q new/sub/p deep/p ./p
for parent in "$@"; do
  for child in "$@"; do
    touch "$parent"
    if [ "$parent" -ef "$child" ]; then expected=2; else expected=0; fi
    rm "$parent"
    expect_split "$expected" "$parent" "$child"
    rm -f "$parent" "$child"
  done
done

# A file that's already there may have other names.
touch new/old
ln new/old new/hard
ln -s old new/soft
for other in new/./old new/hard new/soft; do
  expect_split 2 new/old "$other"
  expect_split 2 "$other" new/old
done

# A link to a file that isn't there yet is a name that's taken.
ln -s p new/ahead
expect_split 3 new/ahead new/p
expect_split 3 new/p new/ahead

# Two paths that can't be compared aren't taken to differ.
expect_split 3 new/missing/../p new/p

# One spelling given twice needs no comparing.
expect_split 2 in/p in/p
