# Notes

## Rules that must always hold
1. Every original record keeps its full name, lifetime and data, whichever file it lands in.
2. The subdomain's records move, and nobody else's do. Names are matched by whole labels, so `myproj` is no part of `proj`.
3. Both files point to exactly the new name servers. Nothing is added but those pointers, the addresses given for them and the new zone's SOA record.
4. A name server inside the moved subdomain keeps an address record in the parent.
5. No comment is lost, and a record's comments go where it goes. One that continues below its line, on the indented comment lines directly under a record's or a directive's own, is never divided between the files.
6. No existing file is ever overwritten, and no file is left half written. A split that exits with 1 or 2 writes no file.
7. A zone splits into exactly the records that it would if its `$INCLUDE` and `$GENERATE` lines were written out by hand.
8. No included file is ever changed, and nothing outside `--directory` is ever included.
9. With `--default-ttl TIME`, a record that's later added anywhere among the child's records, with no lifetime, gets TIME. The parent is the same, byte for byte, as without the option.

## Other rules
Reading
- Names are compared with their escapes decoded, and without regard to ASCII case.
- A record with no lifetime takes the latest `$TTL`, or else the lifetime of the record above. As in BIND, an SOA record with neither uses its own last field, which then acts as a `$TTL`. Any other such record is refused.
- A lifetime above 2147483647 seconds is refused, and so are a quote that spans lines and a line that begins with `(`.
- Names and addresses in a record's data are checked. The rest is copied as it's written.
- A type that isn't known needs RFC 3597's form, `TYPE999 \# 1 00`. SOA, NS, A and AAAA records can't be in that form.

`$INCLUDE FILE [ORIGIN]`
- FILE is relative to `--directory` at every depth. It may be a full path only if it begins with that folder as it was given, by whole names. It may have `..` in it, but a path that leaves the folder is refused, even if it comes back.
- FILE may be in quotes, inside which `\"` gives a quote. Any other backslash is part of the name.
- The file begins with the current owner, and with ORIGIN or else the current origin. Both go back to what they were when it ends. Lifetimes pass in and out, so its `$TTL` outlasts it.
- A file may be included more than once. A second name for it doesn't hide that it's within itself.

`$GENERATE START-STOP[/STEP] OWNER [TTL] [CLASS] TYPE DATA`
- START, STOP and STEP are whole numbers up to 2147483647. START is at most STOP, and STEP is at least 1.
- DATA is one word, or is in quotes, which are removed. Inside them `\"` gives a quote. What's left is read like any record's data.
- In OWNER and DATA, `$` gives the value, `$$` gives `$`, and `\$` is left alone. `${OFFSET[,WIDTH[,BASE]]}` adds OFFSET and pads with zeros, in base `d`, `o`, `x` or `X`. Other forms in braces (even `${+1}`), a sum below zero and a WIDTH above 127 are refused.
- Its records don't change the owner that the next line inherits, though they pass on their lifetime like any others.

Both
- Each generated record counts toward their limit on lines, and so does every line of an included file, each time that it's included. The zone's own lines don't.
- Every refusal, warning, kept address and count takes in the records that they yield. A mistake is reported at its own `FILE:LINE`, and one in a generated record at the `$GENERATE` line.
- In the choice of whether such a line stays in the parent, an address that both files get counts as moving. The choice is made again for each such line in a file that's written out.

Splitting
- The zone has one SOA record, which may be repeated exactly, as a zone transfer does.
- The parent keeps the addresses of each server inside the subdomain that one of its own NS records names. A server that only serves a delegation further down moves out with that delegation.
- A subdomain that has nothing but its own DS records has no records to move.
- The primary server in the child's SOA record is the first `--ns`.
- Without `--ttl`, new NS and address records live as long as the parent's first NS record, or else its SOA record.
- The child's first `$TTL` is in seconds, and is the time of `--default-ttl`, or else its SOA record's lifetime. A moved record that inherited the lifetime of the latest `$TTL` goes on inheriting it. One that inherited another has it written on its own line with `--default-ttl`, and gets a new `$TTL` above it without.
- A new name server's name has only ASCII letters, digits, hyphens and underscores in its labels, and its last label isn't a number. So an address, or a list with commas, is refused.
- An address given with `--ns` is refused if the server is outside the subdomain, or if the zone has addresses of that family for it and this isn't one.
- There's a warning for RRSIG or ZONEMD records that stay in the parent, a DS record at the subdomain, a name server in the parent with no address record, and a name server that looks like a relative name.

Layout
- A record's comments are those on its lines, with any that continue them, and those directly above it. Those directly below it count too if they end a paragraph.
- Any other comment stays in the parent, and is copied to the child if the next record moves. There it starts a paragraph, and may head that record. Wherever a directive's comment is copied without the directive, the lines that continue it lose their indent.
- Where lines were left out, a blank one is added if a comment could seem to be about its new neighbor.
- Comments by an `$INCLUDE` or `$GENERATE` line are no record's own, and their next record is the first that it yields. Those in a file that stays included aren't copied to either new file.
- What's written out stands between blank lines, with a `$ORIGIN` line wherever the origin changes or goes back.
- The parent keeps all its other directives, and the pointers stand where the first moved record was. If the original needed `--origin`, so does the parent.
- New lines end as the original's first line does. A byte-order mark is dropped.
