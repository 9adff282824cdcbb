# Notes

## Open questions
None.

## Rules that must always hold
1. Every original record keeps its full name, lifetime and data, whichever file it lands in.
2. The subdomain's records move, and nobody else's do. Names are matched by whole labels, so `myproj` is no part of `proj`.
3. Both files point to exactly the new name servers. Nothing is added but those pointers, the addresses given for them and the new zone's SOA record.
4. A name server inside the moved subdomain keeps an address record in the parent.
5. No comment is lost, and a record's comments go where it goes.
6. No existing file is ever overwritten, and no file is left half written.
7. A zone splits into exactly the records that it would if its `$INCLUDE` and `$GENERATE` lines were written out by hand.
8. No included file is ever changed, and nothing outside `--directory` is ever included.
9. With `--default-ttl TIME`, a record that's later added anywhere among the child's records, with no lifetime, gets TIME.
10. The parent is the same, byte for byte, with `--default-ttl` or without it.
11. A comment that continues below its line is never divided between the files.
12. A split that exits with 1 or 2 writes no file.

## Other rules
Reading
- Names are compared with their escapes decoded, and without regard to ASCII case.
- A record with no lifetime takes the latest `$TTL`, or else the lifetime of the record above. As in BIND, an SOA record with neither uses its own last field, which then acts as a `$TTL`. Any other such record is refused.
- A lifetime above 2147483647 seconds is refused, and so are a quote that spans lines and a line that begins with `(`.
- Names and addresses in a record's data are checked. The rest is copied as it's written.
- A type that isn't known needs RFC 3597's form, `TYPE999 \# 1 00`. SOA, NS, A and AAAA records can't be in that form.

`$INCLUDE FILE [ORIGIN]`
- FILE is relative to `--directory` at every depth. It may be a full path only if it begins with that folder as it was given, by whole names.
- `..` and links are followed while they stay in the folder. A path that leaves it is refused, even if it comes back.
- In the folder's full path as it was given, a relative `--directory` follows the working folder's path with its links resolved, which may differ from the shell's `$PWD`. So `../current` may be named as `TOP/../current`, or from the folder above TOP. Extra slashes and `.` don't count.
- FILE may be in quotes, inside which `\"` gives a quote. Any other backslash is part of the name.
- The file begins with the current owner, and with ORIGIN or else the current origin. Both go back to what they were when it ends. Lifetimes pass in and out, so its `$TTL` outlasts it.
- A file may be included more than once, but never within itself, under any name.

`$GENERATE START-STOP[/STEP] OWNER [TTL] [CLASS] TYPE DATA`
- START, STOP and STEP are whole numbers up to 2147483647. START is at most STOP, and STEP is at least 1.
- DATA is one word, or is in quotes, which are removed. Inside them `\"` gives a quote. What's left is read like any record's data, except that a `;` which would begin a comment is refused.
- In OWNER and DATA, `$` gives the value, `$$` gives `$`, and `\$` is left alone. `${OFFSET[,WIDTH[,BASE]]}` adds OFFSET and pads with zeros, in base `d`, `o`, `x` or `X`. Other forms in braces (even `${+1}`), a sum below zero and a WIDTH above 127 are refused.
- Its records don't change the owner that the next line inherits, though they pass on their lifetime like any others.

Both
- Together they may yield 1,000,000 lines. Each generated record counts, and so does every line of an included file, each time that it's included. The zone's own lines don't.
- Every refusal, warning, kept address and count takes in the records that they yield. A mistake is reported at its own `FILE:LINE`, and one in a generated record at the `$GENERATE` line.
- The child holds neither. In the parent, such a line stays as written if none of its records move and they all still mean the same. An address that both files get counts as moving.
- Otherwise it's written out in its place, with a warning, and the same choice is made for each such line in a written-out file.

Splitting
- `--parent` and `--child` may not lead to one file, however they're spelled, and that's tested before the zone is read. A link to a file that isn't there counts as a name that's taken, so it exits with 3 and writes nothing.
- The zone has one SOA record, which may be repeated exactly, as a zone transfer does.
- The parent's SOA record is left alone, and the command reminds you to raise its serial number.
- The parent keeps the addresses of each server inside the subdomain that one of its own NS records names. A server that only serves a delegation further down moves out with that delegation.
- A new name server may take a name that a wildcard answered for, with no refusal or warning.
- The subdomain's own DS records stay in the parent, so a subdomain that has nothing else is refused.
- The child's SOA record is the parent's, with the first `--ns` as its primary server.
- Without `--ttl`, new NS and address records live as long as the parent's first NS record, or else its SOA record.
- Without `--default-ttl`, the child's first `$TTL` is its SOA record's lifetime, and another comes before each moved record that inherited a different one from the latest.
- With it, the child's only `$TTL` line is its second, and gives TIME in seconds. A moved record that inherited another lifetime has that written on its own line. One that inherited exactly TIME goes on inheriting it, so it follows a later edit of the `$TTL` line.
- A new name server's name has only ASCII letters, digits, hyphens and underscores in its labels, and its last label isn't a number. So an address, or a list with commas, is refused.
- An address given with `--ns` is refused if the server is outside the subdomain, or if the zone has addresses of that family for it and this isn't one.
- There's a warning for RRSIG or ZONEMD records that stay in the parent, a DS record at the subdomain, a name server in the parent with no address record, and a name server that looks like a relative name.
- There's a warning that the subdomain loses DNSSEC if it has no DS record at its own name, and the original has a DNSKEY or NSEC3PARAM record at the zone's own name, or an RRSIG record anywhere.

Layout
- A record's comments are those on its lines and directly above it. Those directly below it count too if they end a paragraph, or are indented to continue its own.
- Any other comment stays in the parent, and is copied to the child if the next record moves. There it starts a paragraph, and may head that record.
- A comment beside any directive includes the indented comment lines directly below it. They go where its first line goes, and lose their indent wherever they're copied without the directive.
- Where lines were left out, a blank one is added if a comment could seem to be about its new neighbor.
- Comments by an `$INCLUDE` or `$GENERATE` line are no record's own, and their next record is the first that it yields. Those in a file that stays included aren't copied to either new file.
- What's written out stands between blank lines, with a `$ORIGIN` line wherever the origin changes or goes back.
- The parent keeps all its other directives, and the pointers stand where the first moved record was. If the original needed `--origin`, so does the parent.
- New lines end as the original's first line does. A byte-order mark is dropped.
