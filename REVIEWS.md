# Reviews

## 2027-01-08, at 56398eb
One small bug, which is a wrong refusal. No split lost or changed a record, lost a comment, panicked or was slow.

### Tried
- 40,000 random zones against a separately written reader, with nested `$INCLUDE`, `$GENERATE`, parentheses, escapes, CR LF, byte-order marks and missing `$TTL` lines, with and without `--origin` and `--default-ttl`. About 31,000 could be split, and all of those agreed. The rest were rightly refused. No real name server was at hand.
- By hand: odd addresses and file names, the edges of `$GENERATE`, bad values of `--default-ttl`, where comments land, links in and out of `--directory`, and output paths that are taken or can't be written.
- Two runs at once, a run that's killed and repeated, a file cut short, `records` piped into itself, and splitting a child again.
- Exactly 1,000,000 included lines and one more, includes 20,000 deep, includes that double at each level, 100,000 directives or delegations, and a record of 200,000 lines. None took over 4 seconds.

### Bug
**1. A link that stays inside `--directory` is refused if its target is a full path with `..` in it.**

    mkdir -p zones/keys zones/site
    echo 'k.example.org. 300 TXT "v=DKIM1"' > zones/keys/dkim.inc
    (cd zones/site && ln -s "$PWD/../keys/dkim.inc" dkim.inc)
    echo '$INCLUDE site/dkim.inc' > z
    tmp/main records z --directory zones

- Right answer: it prints the TXT record. NOTES.md says that "`..` and links are followed while they stay in the folder", and this path never leaves `zones`.
- What it did: it exits with 1 and says `z:1: site/dkim.inc isn't inside --directory, as it was given`, which isn't so. `split` does the same, and so does `--directory "$PWD/zones"`.
- The same file is read through a link to `../keys/dkim.inc` or to `$PWD/zones/keys/dkim.inc`.

### For the owner to decide
Each of these follows NOTES.md, and could still hurt a user. The zone is example.org, and the subdomain is proj.

1. **A `;` in `$GENERATE`'s quoted data cuts the record short, and nothing says so.** `$GENERATE 1-2 k$._domainkey.proj TXT "v=DKIM1; p=AAAA"` gives records that hold only `v=DKIM1`. The child gets `TXT v=DKIM1; p=AAAA`, which looks whole, but the key is a comment. Should that be a warning?
2. **A new name server can take names away from a wildcard, with no warning.** With `*.proj A 192.0.2.80` and `*.proj MX 10 mail`, `--ns ns.proj.example.org=192.0.2.53` leaves `ns.proj` with another address and no MX record. `--ns a.dns.proj.example.org=192.0.2.53` also takes `dns.proj`, and all below it, away from the wildcard.
3. **A name server that a wildcard makes an alias is accepted.** With `*.dns CNAME x`, `--ns a.dns.example.org` succeeds, and only warns that the server has no address record. With `a.dns CNAME x` it would be refused.
4. **With `--default-ttl`, a later edit of the `$TTL` line changes some moved records and not others.** If `www.proj` inherited `1h` and `api.proj` inherited `5m`, then `--default-ttl 5m` writes `www 3600 A …` but `api A …`. A project that later raises its default also raises `api`'s lifetime.
