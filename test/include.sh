#!/bin/sh
# Tries the paths that $INCLUDE may and may not take, on a real disk.
set -eu

mkdir -p zones/sub zones-private
echo 'inside. 5 TXT x' > zones/a
echo 'inside. 5 TXT x' > 'zones/b "c'
echo 'secret. 5 TXT x' > zones-private/key
ln -s a zones/relative
ln -s ../a zones/sub/up
ln -s sub zones/folder
ln -s "$PWD/zones/a" zones/sub/absolute
ln -s ../zones-private/key zones/out
ln -s "$PWD/zones-private" zones/out-folder
ln -s ../zones-private/missing zones/out-missing
ln -s loop zones/loop
ln -s zones alias
mkfifo zones/pipe

# Includes each of the files from a folder, and checks the exit code and what's printed.
expect_exit() {
  expected_code=$1
  directory=$2
  shift 2
  for file in "$@"; do
    printf '$INCLUDE %s\n' "$file" > zones/zone
    code=0
    "$PROGRAM" records zones/zone --directory "$directory" > out 2> err || code=$?
    if [ "$code" = 0 ]; then
      grep -q '^inside' out && test ! -s err
    else
      grep -q '^zonesplit: zones/zone:1: ' err && test "$(wc -l < err)" -eq 1 && test ! -s out
    fi && [ "$code" = "$expected_code" ] || {
      echo "$file in $directory: expected exit code $expected_code, but got $code: $(cat out err)"
      exit 1
    }
  done
}

for directory in zones zones/ alias "$PWD/zones"; do
  expect_exit 0 "$directory" a ./a sub//../a '"b \"c"' relative sub/up folder/up sub/absolute
  expect_exit 1 "$directory" .. ../zones-private/key sub/../../zones-private/key ../zones/a
  expect_exit 1 "$directory" out out-folder/key out-missing folder/../out zone
  expect_exit 2 "$directory" missing missing/../a a/b a/ sub . loop pipe
done

# A full path has to begin with the folder as it was given, by whole names.
expect_exit 0 "$PWD/zones" "$PWD/zones/a" "$PWD/zones//sub/up"
expect_exit 0 "$PWD/zones/" "$PWD/zones/a"
expect_exit 0 / "$(pwd -P)/zones/a"
expect_exit 1 "$PWD/zones" "$PWD/zones-private/key" "$PWD/zones/../zones-private/key" /a
expect_exit 1 zones "$PWD/zones/a"
expect_exit 1 "$PWD/alias" "$PWD/zones/a"
expect_exit 2 missing a

# A link's full target may have `..` in it, and may name the folder as it was given.
top=$(pwd -P)
ln -s "$top/zones/sub/../a" zones/sub/roundabout
ln -s "$top/alias/a" zones/by-alias
ln -s "$top/zones/../zones-private/key" zones/up-and-out
ln -s "$top/zones/../zones/a" zones/out-and-back
expect_exit 0 zones sub/roundabout
expect_exit 0 alias sub/roundabout by-alias
expect_exit 1 zones up-and-out out-and-back by-alias

# A second name doesn't hide that a file is within itself.
ln zones/zone zones/hard
ln -s zone zones/soft
expect_exit 1 zones hard soft

# The zone may come through a pipe.
echo '$INCLUDE a' | "$PROGRAM" records /dev/stdin --directory zones | grep -q '^inside'

# An included file is never written to.
printf '$ORIGIN org.\n@ 5 SOA ns admin 1 2 3 4 5\nproj TXT x\n$INCLUDE relative\n' > zones/zone
split() { "$PROGRAM" split zones/zone proj.org --ns a.net --directory zones "$@"; }
for taken in zones/a zones/relative; do
  code=0
  split --parent "$taken" --child zones/child 2> err || code=$?
  test "$code" = 3
done
split --parent zones/parent --child zones/child > out 2> err
test "$(cat zones/a)" = 'inside. 5 TXT x'
