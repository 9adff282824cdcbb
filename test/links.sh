#!/bin/sh
# Includes links whose targets are full paths, with each way to name the folder and to go on from it.
set -eu
. "$(dirname "$0")/helpers.sh"

top=$(pwd -P)
mkdir -p zones/site zones/keys/old zones-private work
ln -s zones current
ln -s zones other
ln -s keys/old zones/deep
ln -s ../zones-private zones/away

# Each folder has a file that says which it is.
for folder in . zones zones/site zones/keys zones/keys/old zones-private; do
  echo "a. 5 TXT $folder" > "$folder/file"
done

# Each of these zones includes one of the links that `expect_target` makes.
echo '$INCLUDE link' > by-link
echo '$INCLUDE site/link' > by-inner-link
echo '$INCLUDE folder-link/file' > by-folder-link

# Takes `read` or `refused`, and the full path of a folder. It includes that folder's file through
# each kind of link, and what's read has to be what the system reads there.
expect_target() {
  ln -sfn "$2/file" "$top/zones/link"
  ln -sfn "$2/file" "$top/zones/site/link"
  ln -sfn "$2" "$top/zones/folder-link"
  for zone in by-link by-inner-link by-folder-link; do
    (
      if [ "$1" = read ]; then
        expect_include 0 "$top/$zone" "$directory"
        [ "$(cut -f5 out)" = "$(cut -d' ' -f4 "$2/file")" ]
      else
        expect_include 1 "$top/$zone" "$directory"
        expect_text err "isn't inside"
      fi
    ) || fail "$2 in $directory should be $1 $zone, but got: $(cat out err)"
  done
}

# Takes --directory, and the other full paths that stand for it beside its resolved one.
try_directory() {
  directory=$1
  shift
  for start in "$top/zones" "/$top/.//zones" "$@"; do
    for inside in . site site/.. site/../keys deep deep/.. deep/../.. site//./../deep; do
      expect_target read "$start/$inside"
    done

    for leaving in .. ../zones-private ../zones ../current site/../.. deep/../../.. away away/../zones; do
      expect_target refused "$start/$leaving"
    done
  done

  # The last two lead into the folder, but by another way.
  for start in "$top" "$top/zones-private" /zones /current "$top/other" "$top/zones-private/../zones"; do
    expect_target refused "$start"
  done
}

try_directory zones
try_directory zones/
try_directory "$top/zones"
try_directory "$top/zones/"
try_directory current "$top/current"
try_directory ./current/ "$top/current"
try_directory "$top/current" "$top/current"
try_directory work/../current "$top/work/../current"

# Without their links, these would name the folder above.
try_directory zones/deep/../.. "$top/zones/deep/../.."
try_directory zones/away/../current "$top/zones/away/../current"

cd work
try_directory ../current "$top/work/../current" "$top/current"
cd ../current
try_directory .
