# zonesplit

Moves a subdomain of a DNS zone into a zone file of its own, without changing what any record means. It adds the pointers to the new name servers, keeps their addresses in the parent, and keeps comments beside their records.

## Running it
`stet build` writes the program to tmp/main.

    tmp/main split example/example.org.zone proj.example.org \
        --ns ns.proj.example.org --ns ns2.proj.example.org=198.51.100.53 \
        --parent tmp/parent.zone --child tmp/child.zone

That turns [this zone](example/example.org.zone) into [this parent](example/expected-parent.zone) and [this child](example/expected-child.zone). A line in the parent only changes if it would now inherit a different owner or lifetime. **Raise the parent's serial number before you publish it.**

| Option | Meaning |
|-|-|
| `--ns NAME` | A new name server, once for each. If it's inside the subdomain and the zone has no address for it, write `NAME=ADDRESS`, with commas between several. |
| `--parent PATH`, `--child PATH` | The files to create. An existing file is never replaced. |
| `--origin NAME` | The zone's name, if its file doesn't begin with `$ORIGIN`. |
| `--directory DIR` | The folder that `$INCLUDE`'s files are in. Nothing outside it is included. |
| `--ttl TIME` | The lifetime of the new NS and address records, such as `3600` or `2d`. |
| `--default-ttl TIME` | The lifetime of records that are later added to the child with none, such as `300` or `5m`. It becomes the child's only `$TTL` line, under `$ORIGIN`. The moved records keep their lifetimes, and the parent is the same as without it. |

Names on the command line are full ones, with or without the final dot. The child is saved first, and if a run stops before the parent is, the same command finishes it.

To see what a zone means, with every name and lifetime written out:

    tmp/main records example/example.org.zone

That takes `--origin` and `--directory` too.

The exit code is 1 if the zone or the split is refused, 2 for a bad argument or a file that can't be read, and 3 if a file or standard output can't be written.

## `$INCLUDE` and `$GENERATE`
Both commands read them, as in these lines. NOTES.md has the exact rules.

    $INCLUDE keys/dkim.inc
    $INCLUDE hosts.inc lab.example.org.
    $GENERATE 1-20 runner${0,2}.proj A 198.51.100.$

The child holds neither. The parent keeps such a line if none of its records move and they all still mean the same, so it needs the same folder as the original. Any other is written out in its place, with a warning that gives its `FILE:LINE`, since later edits to an included file won't take effect there.

## What it refuses
- A file that it can't fully resolve: one with an unknown type, or a class other than IN.
- An `$INCLUDE` without `--directory`, or of a file that's outside that folder or would be within itself.
- A zone whose `$INCLUDE` and `$GENERATE` lines yield more than 1,000,000 lines between them.
- A subdomain that has no records to move, is a wildcard or a CNAME, is already delegated, or is below a delegation or a DNAME.
- A name server that isn't a host name, is given twice, is an alias, or is inside the subdomain and has no address.

## How far to trust it
**Proved,** of the records and comments once they've been read, including those that `$INCLUDE` and `$GENERATE` yield. src/rules.stet has the exact terms.
- Whether a name is inside the subdomain goes by whole labels.
- Every record goes unchanged to the zone that it belongs to, as many times as the original has it. The child gets no other original records, and of those that move, the parent keeps just the addresses of the name servers that it points to.
- Both zones get one pointer for each new name server, and one record for each given address that the zone lacks, with the lifetime that NOTES.md gives. The child gets one SOA record, which is the parent's with a new owner and primary server. No other record is added.
- Every name server inside the subdomain that the parent points to has an address in the parent.
- A zone that was read is refused exactly when the subdomain or a name server breaks a rule above or in NOTES.md, or it lacks a single SOA record. That doesn't rule out a panic in the check below.
- The parent's text is the same with `--default-ttl` as without it.

It's also proved that only the two checked texts are saved, each at the path that was given for it, and the child first. A split that succeeds has saved both, or found them already there. The compiler checks that the program has no call that overwrites or removes a file.

And it's proved that the files for `$INCLUDE` are read only through the folder that `--directory` names. That no path or link can leave an open folder is up to Stet's library.

**Checked on every run:** writing the two files' text isn't proved. So before anything is saved, both are read back, and have to give exactly those records, and exactly their shares of the comments, in order. The parent is read with the included files as they were first read, and the child has to do without either directive. With `--default-ttl`, the child's only `$TTL` has to be on its second line, and give that time. The shares are proved to lose no comment. If the check fails, that's a bug: the program panics with exit code 101, and saves nothing.

**Only tested:**
- Reading zone files, which that check relies on too, so it can't see a mistake there. Each known type has a sample that says where its names stand. The samples were written from memory of the RFCs.
- What `$INCLUDE` and `$GENERATE` yield, their limit, which paths are refused, and that no line is written out without need. Only the number of values in a range is proved.
- That a valid zone passes the check. Generated zones and requests are compared with a model, but not with a real name server.
- Which record a comment is about, and so which file gets it, and that it stays beside that record.
- That a record which is later added to the child gets the time of `--default-ttl`.
- What counts as a host name or a wildcard, which the proof about refusals takes as given.
- Reading the command line, the wording of refusals, and the warnings.
- Saving under crashes, disk failures and two runs at once.

It works in memory. A million records like those in test/large.sh take about 5 seconds and 2.3 GB. Names with many labels take more: 200,000 records of an IPv6 reverse zone need about 1.4 GB. A million generated records take about 4 seconds and 1.5 GB, and a million `$INCLUDE` lines about 20 seconds and 2.6 GB.
