#!/bin/sh
# Splits a zone whose directives yield all the 1,000,000 lines that they may.
set -e
. "$(dirname "$0")/helpers.sh"

awk 'BEGIN { for (i = 0; i < 200000; i++) print "host" i " A 192.0.2.1" }' > hosts
cat > in <<'END'
$ORIGIN example.org.
@ 60 SOA ns admin 1 2 3 4 5
$INCLUDE hosts
$INCLUDE hosts proj
$GENERATE 1-300000 node$ CNAME host$
$GENERATE 1-300000 node$.proj CNAME host${0,6,x}
END

"$PROGRAM" split in proj.example.org --ns a.net --parent parent --child child --directory . > out 2> err
grep -qx 'child: 500002 records' out
grep -qx 'parent: 500002 records' out
test "$(grep -cE '^\$(INCLUDE|GENERATE)' parent)" -eq 2
test "$(wc -l < err)" -eq 2

# Each moved record inherited 60, so under another default it has to state that.
"$PROGRAM" split in proj.example.org --ns a.net --parent parent2 --child child2 --directory . \
  --default-ttl 5m > out 2> err2
cmp parent parent2
cmp err err2
test "$(grep -n '^\$TTL' child2)" = '2:$TTL 300'
"$PROGRAM" records child > before
"$PROGRAM" records child2 | cmp before -

expect_too_many() {
  expect_exit 1 "$PROGRAM" records "$1" --directory .
  expect_text err "$2: .* only 1,000,000 lines"
}

echo '$GENERATE 1-1 more TXT x' >> in
expect_too_many in in:7

# Each of these includes the one before it twice, so the last asks for 2^40 lines.
: > double0
for i in $(seq 40); do
  printf '$INCLUDE double%s\n' $((i - 1)) $((i - 1)) > "double$i"
done
expect_too_many double40 'double[0-9]*:[12]'
