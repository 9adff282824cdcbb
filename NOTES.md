# Notes

## Open questions
- **Should the parent's serial number go up?** Secondaries ignore the new file until it does, but the spec says that every record keeps its data. So the SOA record is left alone, and the command reminds you to raise it.
- **Which name servers keep an address in the parent?** Taken to be each one inside the subdomain that an NS record of the new parent names: the new servers, and any that serve the parent itself or another of its subdomains. One that only serves a delegation further down moves out with that delegation.
- **May a new name server take a name that a wildcard answers for?** With `*.proj A 192.0.2.2`, `--ns ns.proj.example.org=198.51.100.53` is accepted, and the wildcard no longer answers for `ns.proj`. No record changes, and that name was asked for, so there's no refusal or warning.

## Rules that must always hold
1. Every original record keeps its full name, lifetime and data, whichever file it lands in.
2. The subdomain's records move, and nobody else's do. Names are matched by whole labels, so `myproj` is no part of `proj`.
3. Both files point to exactly the new name servers. Nothing is added but those pointers, the addresses given for them and the new zone's SOA record.
4. A name server inside the moved subdomain keeps an address record in the parent.
5. No comment is lost, and a record's comments go where it goes.
6. No existing file is ever overwritten, and no file is left half written.

## Other rules
Reading
- Names are compared with their escapes decoded, and without regard to ASCII case.
- A record with no lifetime takes the latest `$TTL`, or else the lifetime of the record above. As in BIND, an SOA record with neither uses its own last field, which then acts as a `$TTL`. Any other such record is refused.
- A lifetime above 2147483647 seconds is refused, and so are a quote that spans lines and a line that begins with `(`.
- Names and addresses in a record's data are checked. The rest is copied as it's written.
- A type that isn't known needs RFC 3597's form, `TYPE999 \# 1 00`. SOA, NS, A and AAAA records can't be in that form.

Splitting
- The zone has one SOA record, which may be repeated exactly, as a zone transfer does.
- The subdomain's own DS records stay in the parent, so a subdomain that has nothing else is refused.
- The child's SOA record is the parent's, with the first `--ns` as its primary server.
- Without `--ttl`, new NS and address records live as long as the parent's first NS record, or else its SOA record.
- A new name server's name has only ASCII letters, digits, hyphens and underscores in its labels, and its last label isn't a number. So an address, or a list with commas, is refused.
- An address given with `--ns` is refused if the server is outside the subdomain, or if the zone has addresses of that family for it and this isn't one.
- There's a warning for a signed zone, a DS record at the subdomain, a name server in the parent with no address record, and a name server that looks like a relative name.

Layout
- A record's comments are those on its lines and directly above it. Those directly below it count too if they end a paragraph, or are indented to continue its own.
- Any other comment stays in the parent, and is copied to the child if the next record moves. There it starts a paragraph, and may head that record.
- Where lines were left out, a blank one is added if a comment could seem to be about its new neighbor.
- The parent keeps all its directives, and the pointers stand where the first moved record was. If the original needed `--origin`, so does the parent.
- New lines end as the original's first line does. A byte-order mark is dropped.
