import ./helpers { name, request_for, server, shown, zone_with }

test "the new zone gets an SOA record, and a pointer for each server" {
  made = plan(zone_with("proj TXT x"), request_for([server("a.net"), server("b.net")]))
  expect shown([made.soa]) == ["proj 60 IN SOA a.net. admin 1 2 3 4 5"]
  expect shown(made.pointers) == ["proj 60 IN NS a.net.", "proj 60 IN NS b.net."]
}

test "pointers live as long as the parent's own, unless a lifetime is given" {
  zone = zone_with("other 8 NS c.net.\n@ 7 NS ns\nproj TXT x")
  request = request_for([server("a.net")])
  expect plan(zone, request).pointers[0].ttl == 7
  expect plan(zone, Request { ..request, ttl: 0 }).pointers[0].ttl == 0
}

test "a given address is added once, and only if the zone lacks it" {
  request = request_for([server("ns.proj.org", ["::1", "192.0.2.1", "192.0.2.1"])])
  expect shown(plan(zone_with("ns.proj AAAA 0::01"), request).addresses)
    == ["ns.proj 60 IN A 192.0.2.1"]
}

test "a zone transfer's closing SOA record is allowed" {
  _ = plan(zone_with("proj TXT x\n@ SOA ns admin 1 2 3 4 5"), request_for([server("a.net")]))
}

fn why_refused(zone: [Record], request: Request) -> Text {
  _ = plan(zone, request) catch e { return e.message }
  ""
}

test "a zone that wouldn't work after the split is refused" {
  (lines, reason) = each(
    ("myproj TXT x", "proj.org. has no records"),
    ("proj DS 1 13 2 AB", "proj.org. has no records"),
    ("proj NS b.net.", "proj.org. is already delegated"),
    ("proj CNAME www", "proj.org. is a CNAME"),
    ("@ DNAME net.\nproj TXT x", "hidden by the DNAME"),
    ("proj SOA a b 1 2 3 4 5", "more than one SOA"),
    ("ns.proj CNAME www", "is an alias"),
    ("proj DNAME net.", "is an alias"),
    ("ns.proj A 192.0.2.2", "a different address than 192.0.2.1"),
  )
  request = request_for([server("ns.proj.org", ["192.0.2.1"])])
  expect why_refused(zone_with(lines), request).contains(reason)
  expect why_refused([], request) == "the zone has no SOA record"
}

test "the subdomain has to be the zone's to give" {
  (subdomain, reason) = each(
    ("org", "isn't the full name of a subdomain"),
    ("proj", "isn't the full name of a subdomain"),
    ("proj.borg", "isn't the full name of a subdomain"),
    ("a.other.org", "other.org. is already delegated"),
  )
  request = Request { subdomain: name(subdomain), servers: [server("a.net")] }
  expect why_refused(zone_with("other NS b.net.\na.other TXT x"), request).contains(reason)
}

test "a wildcard can't be delegated, though it moves with the name above it" {
  zone = zone_with("*.proj A 192.0.2.1")
  request = request_for([server("a.net")])
  wildcard = name(each("*.proj.org", `\042.proj.org`))
  expect why_refused(zone, Request { ..request, subdomain: wildcard }).contains("is a wildcard")
  expect plan(zone, request) succeeds
}

test "a server is given once, with addresses only if it's inside" {
  zone = zone_with("proj TXT x")
  expect why_refused(zone, request_for([server("a.net"), server("A.net.")])).contains("twice")
  expect why_refused(zone, request_for([server("ns.myproj.org", ["::1"])])).contains("outside")
}
