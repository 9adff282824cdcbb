#!/bin/sh
# Tests the output and exit codes of the built program.
set -eu
. "$(dirname "$0")/helpers.sh"

example=$(dirname "$0")/../example
cp "$example/example.org.zone" in

split_example() {
  "$PROGRAM" split in proj.example.org "$@" \
    --ns ns.proj.example.org --ns ns2.proj.example.org=198.51.100.53
}

expect_exit 0 split_example --parent parent --child child
diff "$example/expected-parent.zone" parent
diff "$example/expected-child.zone" child

# Every original record is in one of the new files.
"$PROGRAM" records in > before
{ "$PROGRAM" records parent; "$PROGRAM" records child; } > after
expect_exit 1 grep -vxFf after before

# Neither a link to the input nor a pipe is written to.
ln -s in link
mkfifo pipe
for taken in link pipe; do
  expect_exit 3 split_example --parent "$taken" --child unwritten
  test ! -e unwritten
done
cmp "$example/example.org.zone" in

# Output that can't be printed isn't mistaken for a panic, after which nothing is saved.
to_full_disk() { "$@" > /dev/full; }
expect_exit 3 to_full_disk "$PROGRAM" records in
expect_exit 3 to_full_disk split_example --parent parent2 --child child2
expect_text err 'standard output'
cmp parent parent2
cmp child child2

expect_exit 2 "$PROGRAM" records missing
expect_text err 'no such file or folder'

expect_exit 0 "$PROGRAM" --help
expect_text out usage
