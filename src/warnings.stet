// What doesn't stop a split, but should be looked at before its files are published.
import ./delegation { Request }
import ./names { Name }
import ./records { Record }
import ./splitter { Files }

// `zone_name` is that of the original's file.
pub fn about(files: Files, request: Request, zone_name: Str) -> List<Text> {
  files.written_out.map(place => about_written_out(place.spell(zone_name)))
    + about_records(files.parent.records, files.child.records, request)
}

// `place` is the FILE:LINE of an $INCLUDE or $GENERATE line.
fn about_written_out(place: Str) -> Text {
  "{place}: this line is written out, so later edits to any included file won't take effect there"
}

// `parent` and `child` are the new files' records, which between them have all of the original's.
fn about_records(parent: [Record], child: [Record], request: Request) -> List<Text> {
  soa = parent.first_where(record => record.kind == "SOA") else panic("the SOA record stays")
  var warnings = List<Text>()
  if parent.any(record => record.kind is "RRSIG" | "ZONEMD") {
    warnings.push(
      "the zone's signatures or digest no longer fit, so make them again for both files"
    )
  }

  if parent.any(record => record.kind == "DS" and record.owner == request.subdomain) {
    warnings.push(
      "{request.subdomain} has a DS record, so the new zone has to be signed with that key"
    )
  } else if shows_signing(parent, soa.owner) or shows_signing(child, soa.owner) {
    warnings.push(
      "{request.subdomain} has no DS record, so it loses DNSSEC: sign the new zone, and give the parent its DS record"
    )
  }

  for server in request.servers {
    if server.name.is_within(request.subdomain) { continue }
    if server.name.is_within(soa.owner) {
      if not parent.any(record => leads_to(record, server.name, soa.owner)) {
        warnings.push("the zone has no address record for the name server {server.name}")
      }
    } else if looks_relative(server.name, request.subdomain, soa.owner) {
      warnings.push("the name server {server.name} was taken as a full name, outside {soa.owner}")
    }
  }

  warnings
}

// A zone that's signed after it's edited has its keys or their settings, but no signatures yet.
fn shows_signing(records: [Record], apex: Name) -> Bool {
  records.any(record => {
    record.kind == "RRSIG" or (record.kind is "DNSKEY" | "NSEC3PARAM" and record.owner == apex)
  })
}

// Whether the record is the server's address, or delegates a zone that may have it.
fn leads_to(record: Record, server: Name, apex: Name) -> Bool {
  (record.is_address() and record.owner == server)
    or (record.kind == "NS" and record.owner.is_below(apex) and server.is_within(record.owner))
}

// Whether it reads like ns1 or ns1.proj, as it would be written in the zone file.
fn looks_relative(server: Name, subdomain: Name, apex: Name) -> Bool {
  own_labels = subdomain.labels[..subdomain.labels.size - apex.labels.size]
  server.labels.size <= 1 or server.labels.ends_with(own_labels)
}
