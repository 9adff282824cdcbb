# Notes

## Open questions
- **Should the parent's serial number go up?** Secondaries ignore the new file until it does, but the spec says that every record keeps its data. So the SOA record is left alone, and the command reminds you to raise it.
- **Which name servers keep an address in the parent?** Taken to be each one inside the subdomain that an NS record of the new parent names: the new servers, and any that serve the parent itself or another of its subdomains. One that only serves a delegation further down moves out with that delegation.

## Rules that must always hold
1. Every original record keeps its full name, lifetime and data, whichever file it lands in.
2. The subdomain's records move, and nobody else's do. Names are matched by whole labels, so `myproj` is no part of `proj`.
3. Both files point to exactly the new name servers. Nothing is added but those pointers, the addresses given for them and the new zone's SOA record.
4. A name server inside the moved subdomain keeps an address record in the parent.
5. No comment is lost, and a record's comments go where it goes.
6. No existing file is ever overwritten, and no file is left half written.
