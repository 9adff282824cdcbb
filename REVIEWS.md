# Reviews

## 2027-01-08, at 56398eb
One small bug, which is a wrong refusal. No split lost or changed a record, lost a comment, panicked or was slow.

### Tried
- 40,000 random zones against a separately written reader, with nested `$INCLUDE`, `$GENERATE`, parentheses, escapes, CR LF, byte-order marks and missing `$TTL` lines, with and without `--origin` and `--default-ttl`. About 31,000 could be split, and all of those agreed. The rest were rightly refused. No real name server was at hand.
- By hand: odd addresses and file names, the edges of `$GENERATE`, bad values of `--default-ttl`, where comments land, links in and out of `--directory`, and output paths that are taken or can't be written.
- Two runs at once, a run that's killed and repeated, a file cut short, `records` piped into itself, and splitting a child again.
- Exactly 1,000,000 included lines and one more, includes 20,000 deep, includes that double at each level, 100,000 directives or delegations, and a record of 200,000 lines. None took over 4 seconds.

### Bug
**1. A link that stays inside `--directory` is refused if its target is a full path with `..` in it.**

    mkdir -p zones/keys zones/site
    echo 'k.example.org. 300 TXT "v=DKIM1"' > zones/keys/dkim.inc
    (cd zones/site && ln -s "$PWD/../keys/dkim.inc" dkim.inc)
    echo '$INCLUDE site/dkim.inc' > z
    tmp/main records z --directory zones

- Right answer: it prints the TXT record. NOTES.md says that "`..` and links are followed while they stay in the folder", and this path never leaves `zones`.
- What it did: it exits with 1 and says `z:1: site/dkim.inc isn't inside --directory, as it was given`, which isn't so. `split` does the same, and so does `--directory "$PWD/zones"`.
- The same file is read through a link to `../keys/dkim.inc` or to `$PWD/zones/keys/dkim.inc`.

### For the owner to decide
Each of these follows NOTES.md, and could still hurt a user. The zone is example.org, and the subdomain is proj.

1. **A `;` in `$GENERATE`'s quoted data cuts the record short, and nothing says so.** `$GENERATE 1-2 k$._domainkey.proj TXT "v=DKIM1; p=AAAA"` gives records that hold only `v=DKIM1`. The child gets `TXT v=DKIM1; p=AAAA`, which looks whole, but the key is a comment. Should that be a warning?
2. **A new name server can take names away from a wildcard, with no warning.** With `*.proj A 192.0.2.80` and `*.proj MX 10 mail`, `--ns ns.proj.example.org=192.0.2.53` leaves `ns.proj` with another address and no MX record. `--ns a.dns.proj.example.org=192.0.2.53` also takes `dns.proj`, and all below it, away from the wildcard.
3. **A name server that a wildcard makes an alias is accepted.** With `*.dns CNAME x`, `--ns a.dns.example.org` succeeds, and only warns that the server has no address record. With `a.dns CNAME x` it would be refused.
4. **With `--default-ttl`, a later edit of the `$TTL` line changes some moved records and not others.** If `www.proj` inherited `1h` and `api.proj` inherited `5m`, then `--default-ttl 5m` writes `www 3600 A …` but `api A …`. A project that later raises its default also raises `api`'s lifetime.

## 2027-01-08, at a309705
A second review of the same code, in places that the first left out. One new small bug, which puts part of a comment in the wrong file. No split lost or changed a record, panicked or was slow.

### Tried
- 188,000 zones and included files, most with stray bytes put in, such as NUL, CR, quotes, backslashes and parentheses. None panicked. In the 53,000 that could be split, `records` found every original record in a new file, and read its own output back unchanged.
- 46,000 splits of random layouts, against a separate model of which comments are a record's own. Each stayed with its record, and none became another's. The model gives a record any comment directly above it, so bug 1 was found by hand.
- 8,500 splits with an `$INCLUDE` whose records all stay. It was written out, with its warning, exactly when one of its lines had to change.
- A full disk, a failure or a kill at each sync, and a limit on file size. No output was left half written, and the same command then finished the job.
- A second run with other options, a file that appears at `--parent` during the save, and links planted at the temporary files' names. Nothing was overwritten.
- By hand: pipes as the zone and as an included file, `--directory` through a link, two spellings of one output path, and file names that are very long or aren't UTF-8.
- A million comments in a row, a line of two million words, 300,000 servers' addresses to keep, 100 `--ns` options, 50,000 included files, and one file included under 90,000 origins. None took over about 4 seconds. There was still no real name server to compare with.

### Bugs
**1. A comment that begins beside an `$INCLUDE` or `$GENERATE` line, and continues below it, is torn between the two files.**

    cat > z <<'END'
    $ORIGIN example.org.
    @ 1h SOA ns1 hostmaster 1 2h 15m 2w 5m
    $GENERATE 1-2 printer$ A 192.0.2.$ ; office printers,
        ; admin password is in the safe
    proj A 192.0.2.10
    END
    tmp/main split z proj.example.org --ns ns.example.net --parent p --child c

- Right answer: both lines of the comment stay in the parent, beside the printers. SPEC.md keeps "comments beside their records". NOTES.md says that comments by such a line "are no record's own", and that any other comment stays in the parent. With `printer2 A 192.0.2.2` in place of the directive, the program does keep both lines there.
- What it did: it exits with 0 and no warning. The parent keeps only `; office printers,`. The second line is only in the child, which the project gets, above `@ A 192.0.2.10`.
- The same happens with `$INCLUDE`, and with `$TTL`. It also happens the other way: with `r$.proj` as the generated owner and `www` as the next record, the child gets only the first line, and the second heads `www` in the parent.

**2. The first review's wrong refusal is still there, and has a second form, with no `..`.**

    mkdir zones && ln -s zones current
    echo 'k.example.org. 300 TXT "v=DKIM1"' > zones/real.inc
    ln -s "$PWD/current/real.inc" zones/dkim.inc
    echo '$INCLUDE dkim.inc' > z
    tmp/main records z --directory current

- Right answer: it prints the TXT record, since the link's target is in the very folder that was given, under the same name. It does so with `--directory "$PWD/current"`.
- What it did: it exits with 1 and says `z:1: dkim.inc isn't inside --directory, as it was given`.

### For the owner to decide
The first review's four questions are still open. These follow NOTES.md too. The zone is example.org, and the subdomain is proj.

1. **A zone that's signed after it's edited gets no warning.** Its source file has `DNSKEY` or `NSEC3PARAM` records but no `RRSIG`, so it doesn't count as signed. The split leaves proj with no DS record, so validating resolvers stop trusting `_25._tcp.proj TLSA …` and `lab.proj DS …`. Should a `DNSKEY` at the top of the zone give a warning?
2. **A record that's commented out goes with the record below it, whatever its name.** If `;www AAAA 2001:db8::80` stands between `www A …` and `proj A …`, it leaves the parent for the child. Taking the `;` away there creates `www.proj`. Likewise `;old.proj A …` above `wiki A …` stays in the parent alone.
3. **A heading over several records goes only with the first.** `; Web servers. Contact: bob` directly above `www.proj A …` and `www A …` leaves the parent, and is handed to the project. Nothing says which comments left the parent.
