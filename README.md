# zonesplit

Moves a subdomain of a DNS zone into a zone file of its own, without changing what any record means. It adds the pointers to the new name servers, keeps their addresses in the parent, and keeps comments beside their records.

## Running it
`stet build` writes the program to tmp/main.

    tmp/main split example/example.org.zone proj.example.org \
        --ns ns.proj.example.org --ns ns2.proj.example.org=198.51.100.53 \
        --parent tmp/parent.zone --child tmp/child.zone

That turns [this zone](example/example.org.zone) into [this parent](example/expected-parent.zone) and [this child](example/expected-child.zone). A line in the parent only changes if it would now inherit a different owner or lifetime. **Raise the parent's serial number before you publish it.**

**Read the child's comments before you hand it over.** A heading or a commented-out record directly above a moved record goes with it, whatever it's about.

If the zone uses DNSSEC and the subdomain has no DS record, there's a warning. Sign the new zone, and give the parent its DS record.

| Option | Meaning |
|-|-|
| `--ns NAME` | A new name server, once for each. If it's inside the subdomain and the zone has no address for it, write `NAME=ADDRESS`, with commas between several. |
| `--parent PATH`, `--child PATH` | The files to create, which can't be one file under two names. An existing file is never replaced. |
| `--origin NAME` | The zone's name, if its file doesn't begin with `$ORIGIN`. |
| `--directory DIR` | The folder that `$INCLUDE`'s files are in. Nothing outside it is included. |
| `--ttl TIME` | The lifetime of the new NS and address records, such as `3600` or `2d`. |
| `--default-ttl TIME` | The lifetime of records that are later added to the child with none, such as `300` or `5m`. It becomes the child's only `$TTL` line, under `$ORIGIN`. The moved records keep their lifetimes, and the parent is the same as without it. |

Names on the command line are full ones, with or without the final dot. The child is saved first, and if a run stops before the parent is, the same command finishes it.

To see what a zone means, with every name and lifetime written out:

    tmp/main records example/example.org.zone

That takes `--origin` and `--directory` too.

The exit code is 1 if the zone or the split is refused, 2 for a bad argument or a file that can't be read, and 3 if a file or standard output can't be written.

## `$INCLUDE` and `$GENERATE`
Both commands read them, as in these lines. NOTES.md has the exact rules.

    $INCLUDE keys/dkim.inc
    $INCLUDE hosts.inc lab.example.org.
    $GENERATE 1-20 runner${0,2}.proj A 198.51.100.$

The child holds neither. The parent keeps such a line if none of its records move and they all still mean the same, so it needs the same folder as the original. Any other is written out in its place, with a warning that gives its `FILE:LINE`, since later edits to an included file won't take effect there.

A link in `--directory` is followed while it stays inside. If its target is a full path, that has to begin, by whole names, with the folder's full path, either as it was given or with its links resolved. From there it has to stay inside, so `/srv/zones/../zones/real.inc` is refused. So is any other full target, even one that leads into the folder through another link.

## What it refuses
- A file that it can't fully resolve: one with an unknown type, or a class other than IN.
- An `$INCLUDE` without `--directory`, or of a file that's outside that folder or would be within itself.
- A `$GENERATE` line whose data holds a `;` that would begin a comment. The quotes around the data are removed, so put `\"` around the text too, as in `"\"v=DKIM1; p=AAAA\""`.
- A zone whose `$INCLUDE` and `$GENERATE` lines yield more than 1,000,000 lines between them.
- A subdomain that has no records to move, is a wildcard or a CNAME, is already delegated, or is below a delegation or a DNAME.
- A name server that isn't a host name, is given twice, is an alias, or is inside the subdomain and has no address.

## How far to trust it
**Proved,** of how a split divides the records once they've been read, including those that `$INCLUDE` and `$GENERATE` yield. That the two files' text gives those records is checked on every split, as described below. src/rules.stet has the exact terms.
- Whether a name is inside the subdomain goes by whole labels.
- The records inside the subdomain go to the child, except for the DS records at its own name. All others go to the parent alone. Each is unchanged, and is there as many times as the original has it.
- Of the records that move, the parent keeps just the addresses of the name servers that it points to. Each such server inside the subdomain has an address in the parent.
- Both zones get one NS record for each new name server, and one record for each given address that the zone lacks, with the lifetime that NOTES.md gives. The child gets one SOA record, which is the parent's with a new owner and primary server. No other record is added.
- A zone that was read is refused exactly when it lacks a single SOA record, or the subdomain or a name server breaks a rule above or in NOTES.md. A name server only counts as an alias if this zone has a CNAME at its very name, or a DNAME above it. A wildcard CNAME doesn't count.
- The parent's text is the same with `--default-ttl` as without it.

**Checked on every split:** writing the two files' text isn't proved, so both are read back before anything is saved. If one of these checks fails, that's a bug: the program panics with exit code 101, and saves nothing.
- Each file gives exactly the records that it should, in order. The parent is read with the included files as they were first read, and the child has to do without `$INCLUDE` and `$GENERATE`.
- Each file has exactly the comments that were chosen for it, in order. It's proved that every comment's text is chosen for at least one of them.
- With `--default-ttl`, the child's only `$TTL` is on its second line, and gives that time.

**Proved,** of the files on disk:
- Nothing is saved but the two texts that passed those checks, each at the path that was given for it, and the child first. A split that succeeds has saved both, or found them already there.
- A split that fails as refused or for a bad argument, which are exit codes 1 and 2, has saved nothing.
- The program has no call that overwrites or removes a file.
- The files for `$INCLUDE` are read only through the folder that `--directory` names. That no path or link can leave that folder is up to Stet's library.

**Only tested:**
- Reading zone files, which those checks rely on too, so they can't see a mistake there. Each known type has a sample that says where its names stand. The samples were written from memory of the RFCs.
- What `$INCLUDE` and `$GENERATE` yield, their limit, which paths are refused, and that no line is written out without need. Only the number of values in a range is proved, and that no part of a generated line is taken for a comment.
- That a valid zone passes those checks, and so never causes a panic. Generated zones and requests are compared with a model, but not with a real name server.
- Which record a comment is about, and so which file gets it, and that it stays beside that record.
- That a comment which continues below its line is never divided between the files.
- That a record which is later added to the child gets the time of `--default-ttl`.
- What counts as a host name or a wildcard, which the proof about refusals takes as given.
- Reading the command line, whether `--parent` and `--child` lead to one file, the wording of refusals, and the warnings.
- Saving under crashes, disk failures and two runs at once.

It works in memory. A million records like those in test/large.sh take about 5 seconds and 2.3 GB. Names with many labels take more: 200,000 records of an IPv6 reverse zone need about 1.4 GB. A million generated records take about 4 seconds and 1.5 GB, and a million `$INCLUDE` lines about 20 seconds and 2.6 GB.
