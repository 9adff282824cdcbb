// A whole split, from the lines of one file to the bytes of two.
import ./comments
import ./delegation { Request }
import ./division
import ./expansions { Expansions, no_expansions }
import ./layout
import ./lifetimes { Ttl }
import ./lines { Place }
import ./names { Name }
import ./reader { Comment, Entry }
import ./records { Record }
import ./rules { belongs_to, comments_of, has_glue, loses_none }
import ./writing_out

pub data TtlLine { number: Int, ttl: Ttl }

// A new file, and the records, comments and $TTL lines that were read back from its text. Only
// `read_back` makes one.
pub type ZoneFile {
  pub readonly text: List<u8>,
  pub readonly records: List<Record>,
  pub readonly comments: List<Comment>,
  pub readonly ttl_lines: List<TtlLine>,
}

// `written_out` is the directives that the parent no longer has.
pub data Files { parent: ZoneFile, child: ZoneFile, written_out: List<Place> }

// `origin` applies until the first $ORIGIN, in the original and in the new parent. `expansions`
// is what the entries were read with. `default_ttl` is for the child's only $TTL line.
pub fn split(
  entries: [Entry],
  origin: Name?,
  request: Request,
  expansions: Expansions = no_expansions,
  default_ttl: Ttl? = none,
) -> Files {
  // A split is refused exactly when it couldn't work.
  claim succeeds
    == (rules.can_delegate(reader.records_in(entries), request)
      and rules.can_reach_servers(reader.records_in(entries), request))

  claim if succeeds {
    every record in reader.records_in(entries) {
      if belongs_to(record, request.subdomain) {
        result.child.records.has(record)
      } else {
        result.parent.records.has(record)
      }
    }
  }

  // Each file has exactly the records that it should, exactly as often as it should.
  claim if succeeds {
    every record: Record {
      result.child.records.count_of(record)
        == rules.times_in_child(record, reader.records_in(entries), request)
    }
  }

  claim if succeeds {
    every record: Record {
      result.parent.records.count_of(record)
        == rules.times_in_parent(record, reader.records_in(entries), request)
    }
  }

  claim if succeeds { has_glue(result.parent.records, request.subdomain) }

  claim if succeeds {
    loses_none(comments_of(entries), result.parent.comments, result.child.comments)
  }

  claim if succeeds and default_ttl is some(ttl) {
    result.child.ttl_lines == [TtlLine { number: 2, ttl }]
  }

  records = reader.records_in(entries)
  new = delegation.plan(records, request)

  // A server that was given an address now has one.
  prove every server in request.servers {
    if server.addresses.size > 0 {
      any record in records + new.addresses {
        record.owner == server.name and rules.holds_address(record, server.addresses[0])
      }
    }
  }

  // The parent will point to just the servers that the rules speak of.
  prove every record in new.addresses { record.name_server() is none }
  prove every name: Name {
    rules.points_to(name, records, new) == rules.is_pointed_to(name, records, request)
  }

  halves = division.divide(records, new) catch e { fail e.refusal() }

  // The new SOA record isn't counted a second time, as a pointer or an address.
  prove not rules.is_added_to_both(new.soa, records, request)

  written_out = writing_out.choose(entries, origin, new, halves.boundary)
  parent = read_back(
    layout.parent_file(entries, origin, new, halves.boundary, written_out),
    origin,
    expansions,
  )

  // With nothing gathered, a child that had an $INCLUDE or a $GENERATE couldn't be read.
  child_text = layout.child_file(entries, new, halves.boundary, written_out, default_ttl)
  child = read_back(child_text, none, no_expansions)

  // The layout isn't proved, so each file has to read back as exactly its share.
  if parent.records != halves.parent or child.records != halves.child {
    panic("a new file doesn't read back as the records that it should hold")
  }

  shares = comments.divide(entries, halves.boundary, written_out)
  if parent.comments != shares.parent or child.comments != shares.child {
    panic("a new file doesn't read back with the comments that it should hold")
  }

  if default_ttl is some(ttl) and child.ttl_lines != [TtlLine { number: 2, ttl }] {
    panic("the child doesn't read back with the one $TTL line that was asked for")
  }

  Files { parent, child, written_out: written_out.distinct_places() }
}

// The parent is the same, byte for byte, whether or not the child's default lifetime is chosen.
pub proof fn parent_ignores_default(
  entries: [Entry],
  origin: Name?,
  request: Request,
  expansions: Expansions,
  ttl: Ttl,
) {
  claim if split(entries, origin, request, expansions, ttl) returns chosen {
    if split(entries, origin, request, expansions, none) returns plain {
      chosen.parent.text == plain.parent.text
    }
  }
}

fn read_back(take text: List<u8>, origin: Name?, expansions: Expansions) -> ZoneFile {
  entries = reader.read(text, origin, expansions) catch _ {
    panic("a new file isn't a valid zone file")
  }

  records = reader.records_in(entries)
  found = reader.comments_in(entries)
  ttl_lines = entries.filter_map(entry => if entry.meaning is :default_ttl(ttl) {
    TtlLine { number: entry.line.number, ttl }
  } else {
    none
  })

  ZoneFile { text, records, comments: found, ttl_lines }
}
