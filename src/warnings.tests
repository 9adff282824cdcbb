import ./helpers { request_for, server, zone_with }

test "each doubtful case gets one warning" {
  (lines, new_server, warning) = each(
    ("@ ZONEMD 1 1 1 AB", "a.net", "signatures"),
    ("@ DNSKEY 257 3 13 AAAA", "a.net", "DNSSEC"),
    ("proj DS 1 13 2 AB", "a.net", "has a DS record"),
    ("ns TXT x", "ns.org", "no address record"),
    ("", "ns1", "taken as a full name"),
    ("", "ns1.proj", "taken as a full name"),
  )
  expect about(zone_with(lines), [], request_for([server(new_server)])) is [only]
    and only.contains(warning)
}

test "a zone with signatures gets two" {
  zone = zone_with("@ RRSIG SOA 13 1 60 2 1 7 @ c2ln")
  expect about(zone, [], request_for([server("a.net")])) is [first, second]
    and first.contains("signatures")
    and second.contains("DNSSEC")
}

test "an ordinary split gets none" {
  zone = zone_with("ns A 192.0.2.1\nother NS a.net.\n DS 1 13 2 AB\nns.proj A 192.0.2.2")
  new_server = server(each("a.net", "ns.org", "ns.other.org", "ns.proj.org"))
  expect about(zone, [], request_for([new_server])).is_empty()
}
