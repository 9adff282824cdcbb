# zonesplit

Moves a subdomain of a DNS zone into a zone file of its own, without changing what any record means. It adds the pointers to the new name servers, keeps their addresses in the parent, and keeps comments beside their records.

## Running it
`stet build` writes the program to tmp/main.

    tmp/main split example/example.org.zone proj.example.org \
        --ns ns.proj.example.org --ns ns2.proj.example.org=198.51.100.53 \
        --parent tmp/parent.zone --child tmp/child.zone

That turns [this zone](example/example.org.zone) into [this parent](example/expected-parent.zone) and [this child](example/expected-child.zone). A line in the parent only changes if it would now inherit a different owner or lifetime. **Raise the parent's serial number before you publish it.**

| Option | Meaning |
|-|-|
| `--ns NAME` | A new name server, once for each. If it's inside the subdomain and the zone has no address for it, write `NAME=ADDRESS`, with commas between several. |
| `--parent PATH`, `--child PATH` | The files to create. An existing file is never replaced. |
| `--origin NAME` | The zone's name, if its file doesn't begin with `$ORIGIN`. |
| `--ttl TIME` | The lifetime of the new NS and address records, such as `3600` or `2d`. |

Names on the command line are full ones, with or without the final dot. The child is saved first, and if a run stops before the parent is, the same command finishes it.

To see what a zone means, with every name and lifetime written out:

    tmp/main records example/example.org.zone

The exit code is 1 if the zone or the split is refused, 2 for a bad argument or a file that can't be read, and 3 for one that can't be written.

## What it refuses
- A file that it can't fully resolve: one with `$INCLUDE` or `$GENERATE`, an unknown type, or a class other than IN.
- A subdomain that has no records, is a CNAME, is already delegated, or is below a delegation or a DNAME.
- A name server that's an alias, or is inside the subdomain and has no address.

## How far to trust it
**Proved,** of the records once they've been read:
- Whether a name is inside the subdomain goes by whole labels.
- Every record goes unchanged to the zone that it belongs to. The child gets no other original records, and of those that move, the parent keeps only addresses of the name servers that it points to.
- There's a pointer for each new name server, and both zones get them all.
- Every name server inside the subdomain that the parent points to has an address in the parent.

The compiler also checks that the program has no call that overwrites or removes a file.

**Checked on every run:** before anything is saved, both new files are read back, and have to give exactly those records.

**Only tested:** the reading of zone files, which that check relies on too; the new SOA and address records; the other refusals and the warnings; where comments go; and saving, under crashes, disk failures and two runs at once. Reading and splitting are compared with a model on generated zones, but not with a real name server.

It works in memory. A million records take about 5 seconds and 1.6 GB.
