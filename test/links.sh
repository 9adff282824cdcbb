#!/bin/sh
# Includes links whose targets are full paths, with each way to name the folder and to go on from it.
set -eu

top=$(pwd -P)
mkdir -p zones/site zones/keys/old zones-private work
ln -s zones current
ln -s zones other
ln -s keys/old zones/deep
ln -s ../zones-private zones/out
echo '$INCLUDE link' > zone

# Each folder has a file that says which it is.
for folder in . zones zones/site zones/keys zones/keys/old zones-private; do
  echo "a. 5 TXT $folder" > "$folder/file"
done

# Includes a link to the target, and expects the file that the system reads through it, or a refusal.
expect() {
  ln -sfn "$2" "$top/zones/link"
  code=0
  "$PROGRAM" records "$top/zone" --directory "$directory" > "$top/out" 2> "$top/err" || code=$?
  if [ "$1" = read ]; then
    [ "$code" = 0 ] && [ "$(cut -f5 "$top/out")" = "$(cut -d' ' -f4 "$2")" ]
  else
    [ "$code" = 1 ] && [ ! -s "$top/out" ] && grep -q "isn't inside" "$top/err"
  fi || {
    echo "$2 in $directory should be $1, but got $code: $(cat "$top/out" "$top/err")"
    exit 1
  }
}

# Takes --directory, and the other full paths that stand for it beside its resolved one.
try_directory() {
  directory=$1
  shift
  for start in "$top/zones" "/$top/.//zones" "$@"; do
    for inside in . site site/.. site/../keys deep deep/.. deep/../.. site//./../deep; do
      expect read "$start/$inside/file"
    done

    for leaving in .. ../zones-private ../zones ../current site/../.. deep/../../.. out out/../zones; do
      expect refused "$start/$leaving/file"
    done
  done

  # The last two lead into the folder, but by another way.
  for start in "$top" "$top/zones-private" /zones /current "$top/other" "$top/zones-private/../zones"; do
    expect refused "$start/file"
  done
}

try_directory zones
try_directory "$top/zones/"
try_directory current "$top/current"
try_directory ./current/ "$top/current"
try_directory "$top/current" "$top/current"
try_directory work/../current "$top/work/../current"

# Without their links, these would name the folder above.
try_directory zones/deep/../.. "$top/zones/deep/../.."
try_directory zones/out/../current "$top/zones/out/../current"

cd work
try_directory ../current "$top/work/../current" "$top/current"
cd ../current
try_directory .
