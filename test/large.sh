#!/bin/sh
# Splits a zone of 300,000 records, in which 100,000 name servers need glue.
set -e

awk 'BEGIN {
  print "$ORIGIN example.org.\n@ 60 SOA ns admin 1 2 3 4 5"
  for (i = 0; i < 100000; i++) {
    print "; server " i "\nns" i ".proj " i " A 192.0.2.1\n MX ( 10\n mail )"
    print "team" i " NS ns" i ".proj"
  }
}' > in

"$PROGRAM" split in proj.example.org --ns ns0.proj.example.org --parent parent --child child > out
grep -qx 'child: 200002 records' out
grep -qx 'parent: 200002 records' out
test "$(grep -c '^; server ' parent)" -eq 100000
test "$(grep -c '^; server ' child)" -eq 100000

export LC_ALL=C
"$PROGRAM" records in | sort > before
{ "$PROGRAM" records parent; "$PROGRAM" records child; } | sort > after
test "$(wc -l < before)" -eq 300001
test -z "$(comm -23 before after)"
