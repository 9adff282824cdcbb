# zonesplit

zonesplit moves a subdomain out of a DNS zone file and into a file of its own, without changing what any record means.

A *zone file* is the text file from which name servers answer questions about a domain, such as example.org. It lists *records*, each of which gives a name, a lifetime in caches, a type and some data, such as an address. A line can inherit its name, its suffix and its lifetime from the lines above it, so moving lines by hand can quietly change them or their neighbors.

You'd want a split when another team takes over a subdomain, as when one of a foundation's projects starts to run proj.example.org on its own name servers. The split leaves the original alone, and writes two new files. The *child* is the subdomain's new zone, which you hand over. The *parent* takes the original's place: it has the records that stay, and NS records that point to the child's name servers. If one of those servers is inside the subdomain, the parent keeps its address too. Comments stay beside their records.

## Running a split
Run `stet build` in this folder, which writes the program to tmp/main. Then this command splits proj.example.org from [the example zone](example/example.org.zone), and gives it two name servers. The zone has no address for the second, so the command supplies one.

    tmp/main split example/example.org.zone proj.example.org \
        --ns ns.proj.example.org --ns ns2.proj.example.org=198.51.100.53 \
        --parent tmp/parent.zone --child tmp/child.zone

It writes [this parent](example/expected-parent.zone) and [this child](example/expected-child.zone), and prints:

    tmp/child.zone: 11 records
    tmp/parent.zone: 12 records
    The parent's serial number is unchanged. Raise it before you publish.

A record that stays in the parent is only rewritten if its line would now inherit a different name or lifetime. Three jobs are left to you:

- **Raise the parent's serial number before you publish it.** It's in the SOA record at the top of the zone, and other servers only fetch the zone again when it goes up.
- **Read the child's comments before you hand it over.** A heading or a commented-out record directly above a moved record goes with it, whatever it's about.
- **If the zone uses DNSSEC, sign the child, and give the parent its DS record.** You get a warning that the subdomain loses DNSSEC if it has no DS record at its own name, and the original has a DNSKEY or NSEC3PARAM record at the zone's own name, or an RRSIG record anywhere.

### Options
| Option | Meaning |
|-|-|
| `--ns NAME` | This names a new name server, and is given once for each. If the server is inside the subdomain and the zone has no address for it, write `NAME=ADDRESS`, with commas between several addresses. |
| `--parent PATH`, `--child PATH` | These are the files to create. An existing file is never replaced. |
| `--origin NAME` | This is the zone's name, which is needed if its file doesn't begin with `$ORIGIN`. |
| `--directory DIR` | This is the folder that `$INCLUDE`'s files are in. Nothing outside it is included. |
| `--ttl TIME` | This is the lifetime of the new NS and address records, such as `3600` or `2d`. |
| `--default-ttl TIME` | This is the lifetime of records that are later added to the child with none, such as `300` or `5m`. It becomes the child's only `$TTL` line, under `$ORIGIN`. The moved records keep their lifetimes. |

Names on the command line are full ones, with or without the final dot. The child is saved first, and if a run stops before the parent is, the same command finishes it.

The exit code is 1 if the zone or the split is refused, 2 for a bad argument or a file that can't be read, and 3 if a file or standard output can't be written.

If `--parent` and `--child` lead to one file, however they're spelled, that's a bad argument, and the zone isn't read. A link to a file that isn't there counts as a name that's taken, so the split exits with 3 and writes nothing.

## Seeing what a zone means
The `records` command prints each record with its names and its lifetime in full. It takes `--origin` and `--directory` too.

    tmp/main records example/example.org.zone

That prints 15 lines, which begin:

    example.org.	3600	IN	SOA	ns1.example.org. hostmaster.example.org. 2027010801 2h 15m 2w 5m
    example.org.	3600	IN	NS	ns1.example.org.

## `$INCLUDE` and `$GENERATE`
A zone file can take in another file with `$INCLUDE`, and make a numbered series of records with `$GENERATE`. Both commands read lines like these, and NOTES.md has the exact rules.

    $INCLUDE keys/dkim.inc
    $INCLUDE hosts.inc lab.example.org.
    $GENERATE 1-20 runner${0,2}.proj A 198.51.100.$

The child holds neither. The parent keeps such a line if none of its records move and they all still mean the same, so it needs the same folder as the original. Any other is written out in its place, with a warning that gives its `FILE:LINE`, since later edits to an included file won't take effect there.

A link in `--directory` is followed while it stays inside. If its target is a full path, that has to begin, by whole names, with the folder's full path, either as it was given or with its links resolved. From there it has to stay inside, so `/srv/zones/../zones/real.inc` is refused. So is any other full target, even one that leads into the folder through another link.

The full path of a relative `--directory` begins with the working folder's, with its links resolved, which may differ from the shell's `$PWD`. So in /srv/work, a link may name `--directory ../zones` as `/srv/work/../zones` or as `/srv/zones`. Extra slashes and `.` don't count.

## What it refuses
- It refuses a file that it can't fully resolve, such as one with an unknown type, or a class other than IN.
- It refuses an `$INCLUDE` without `--directory`, or of a file that's outside that folder or would be within itself.
- It refuses a `$GENERATE` line whose data holds a `;` that would begin a comment. The quotes around the data are removed, so put `\"` around the text too, as in `"\"v=DKIM1; p=AAAA\""`.
- It refuses a zone whose `$INCLUDE` and `$GENERATE` lines yield more than 1,000,000 lines between them.
- It won't split off a subdomain that has no records to move, is a wildcard or a CNAME, is already delegated, or is below a delegation or a DNAME.
- It won't take a name server that isn't a host name, is given twice, is an alias, or is inside the subdomain and has no address.

A name server only counts as an alias if this zone has a CNAME at its very name, or a DNAME above it. A wildcard doesn't count, even if it's a CNAME, so a new name server can take a name that a wildcard answered for.

## What is proved, and what is only tested
### Proved
Stet's compiler proves these for every input. Those about records begin from the records that were read, including those that `$INCLUDE` and `$GENERATE` yield, and src/rules.stet has their exact terms. That the two files' text gives those records is checked on every split, as the next section says.

- Whether a name is inside the subdomain goes by whole labels.
- The records inside the subdomain go to the child, except for the DS records at its own name. All others go to the parent alone. Each is unchanged, and is there as many times as the original has it.
- Of the records that move, the parent keeps just the addresses of the name servers that it points to. Each such server inside the subdomain has an address in the parent.
- Both zones get one NS record for each new name server, and one record for each given address that the zone lacks, with the lifetime that NOTES.md gives. The child gets one SOA record, which is the parent's with a new owner and primary server. No other record is added.
- A zone that was read is refused exactly when it lacks a single SOA record, or the subdomain or a name server breaks a rule above or in NOTES.md.
- The parent's text is the same with `--default-ttl` as without it.
- Every comment's text is chosen for at least one of the files.
- The number of values in a `$GENERATE` range is right, and no part of a generated line is taken for a comment.
- Nothing is saved but the two texts that passed the checks below, each at the path that was given for it, and the child first. A split that succeeds has saved both, or found them already there.
- A split that fails as refused or for a bad argument, which are exit codes 1 and 2, has saved nothing.
- The program has no call that overwrites or removes a file.
- The files for `$INCLUDE` are read only through the folder that `--directory` names. That no path or link can leave that folder is up to Stet's library.

### Checked on every split
Writing the two files' text isn't proved, so both are read back before anything is saved. If one of these checks fails, that's a bug: the program panics with exit code 101, and saves nothing.

- Each file gives exactly the records that it should, in order. The parent is read with the included files as they were first read, and the child has to do without `$INCLUDE` and `$GENERATE`.
- Each file has exactly the comments that were chosen for it, in order.
- With `--default-ttl`, the child's only `$TTL` is on its second line, and gives that time.

### Only tested
- Reading zone files is only tested. The checks above rely on it too, so they can't see a mistake there. Each known type has a sample that says where its names stand, and the samples were written from memory of the RFCs.
- Tests cover what `$INCLUDE` and `$GENERATE` yield, their limit, which paths are refused, and that no line is written out without need.
- Tests show that a valid zone passes the checks above, and so causes no panic. Generated zones and requests are compared with a model, but not with a real name server.
- Tests cover which record a comment is about, and so which file gets it. They also show that it stays beside that record, and that one which continues below its line isn't divided between the files.
- Tests show that a record which is later added to the child gets the time of `--default-ttl`.
- What counts as a host name or a wildcard is only tested, and the proof about refusals takes it as given.
- Tests cover reading the command line, whether `--parent` and `--child` lead to one file, the wording of refusals, and the warnings.
- Saving is tested under crashes, disk failures and two runs at once.

## Time and memory
The program works in memory. A million records like those in test/large.sh take about 5 seconds and 2.4 GB. Names with many labels take more: 200,000 records of an IPv6 reverse zone need about 1.4 GB. A million generated records take about 4 seconds and 1.8 GB, and a million `$INCLUDE` lines about 20 seconds and 3.2 GB.
