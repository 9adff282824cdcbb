#!/bin/sh
# Tries the paths that $INCLUDE may and may not take, on a real disk. Links whose targets are
# full paths are in links.sh.
set -eu
. "$(dirname "$0")/helpers.sh"

mkdir -p zones/sub zones-private
echo 'inside. 5 TXT x' > zones/a
echo 'inside. 5 TXT x' > 'zones/b "c'
echo 'secret. 5 TXT x' > zones-private/key
ln -s a zones/relative
ln -s ../a zones/sub/up
ln -s sub zones/folder
ln -s ../zones-private/key zones/out
ln -s ../zones-private zones/out-folder
ln -s ../zones-private/missing zones/out-missing
ln -s loop zones/loop
ln -s zones alias
mkfifo zones/pipe

# Includes each of the files from a folder, and checks the exit code and what's printed.
expect_files() {
  expected=$1
  directory=$2
  shift 2
  for file in "$@"; do
    printf '$INCLUDE %s\n' "$file" > zones/zone
    expect_include "$expected" zones/zone "$directory"
    if [ "$expected" = 0 ]; then expect_text out '^inside'; fi
  done
}

for directory in zones zones/ alias "$PWD/zones"; do
  expect_files 0 "$directory" a ./a sub//../a '"b \"c"' relative sub/up folder/up
  expect_files 1 "$directory" .. ../zones-private/key sub/../../zones-private/key ../zones/a
  expect_files 1 "$directory" out out-folder/key out-missing folder/../out zone
  expect_files 2 "$directory" missing missing/../a a/b a/ sub . loop pipe
done

# A full path has to begin with the folder as it was given, by whole names.
expect_files 0 "$PWD/zones" "$PWD/zones/a" "$PWD/zones//sub/up"
expect_files 0 "$PWD/zones/" "$PWD/zones/a"
expect_files 0 / "$(pwd -P)/zones/a"
expect_files 1 "$PWD/zones" "$PWD/zones-private/key" "$PWD/zones/../zones-private/key" /a
expect_files 1 zones "$PWD/zones/a"
expect_files 1 "$PWD/alias" "$PWD/zones/a"
expect_files 2 missing a

# A second name doesn't hide that a file is within itself.
ln zones/zone zones/hard
ln -s zone zones/soft
expect_files 1 zones hard soft

# The zone may come through a pipe.
echo '$INCLUDE a' | "$PROGRAM" records /dev/stdin --directory zones | grep -q '^inside'

# An included file is never written to.
printf '$ORIGIN org.\n@ 5 SOA ns admin 1 2 3 4 5\nproj TXT x\n$INCLUDE relative\n' > zones/zone
split() { "$PROGRAM" split zones/zone proj.org --ns a.net --directory zones "$@"; }
for taken in zones/a zones/relative; do
  expect_exit 3 split --parent "$taken" --child zones/child
done
expect_exit 0 split --parent zones/parent --child zones/child
test "$(cat zones/a)" = 'inside. 5 TXT x'
