import server/scenarios { CommandResult, run_command }
import ./commands { split_including, split_proj, summary, top, with_zone }
import ./helpers { request_for, server, zone_with }

test "each doubtful case gets one warning" {
  (lines, new_server, warning) = each(
    ("@ ZONEMD 1 1 1 AB", "a.net", "signatures"),
    ("@ DNSKEY 257 3 13 AAAA", "a.net", "DNSSEC"),
    ("proj DS 1 13 2 AB", "a.net", "has a DS record"),
    ("ns TXT x", "ns.org", "no address record"),
    ("", "ns1", "taken as a full name"),
    ("", "ns1.proj", "taken as a full name"),
  )
  expect about_records(zone_with(lines), [], request_for([server(new_server)])) is [only]
    and only.contains(warning)
}

test "a zone with signatures gets two" {
  zone = zone_with("@ RRSIG SOA 13 1 60 2 1 7 @ c2ln")
  expect about_records(zone, [], request_for([server("a.net")])) is [first, second]
    and first.contains("signatures")
    and second.contains("DNSSEC")
}

test "an ordinary split gets none" {
  zone = zone_with("ns A 192.0.2.1\nother NS a.net.\n DS 1 13 2 AB\nns.proj A 192.0.2.2")
  new_server = server(each("a.net", "ns.org", "ns.other.org", "ns.proj.org"))
  expect about_records(zone, [], request_for([new_server])).is_empty()
}

test "a warning doesn't stop a split" with scenarios {
  with_zone(top + "proj TXT a\n", () => {
    outcome = run_command("{split_proj} --ns ns1")
    expect outcome.exit_code == 0 and outcome.stderr.starts_with("zonesplit: warning: ")
  })
}

test "the warnings about lines that are written out come first" with scenarios {
  with_zone(top + "$GENERATE 1-2 h$.proj TXT a\n", () => {
    outcome = run_command("{split_proj} --ns ns1")
    expect outcome.stderr.lines() is [first, second]
      and first.contains("written out")
      and second.contains("taken as a full name")
  })
}

// `signs` is whether the record shows that the zone is signed.
table SecurityRecord | line: Str                               | signs: Bool {
  key                | "@ DNSKEY 257 3 13 AAAA"                | true
  generic_key        | `EXAMPLE.org. TYPE48 \# 1 00`           | true
  hashing            | "@ NSEC3PARAM 1 0 0 -"                  | true
  staying_signature  | "www RRSIG A 13 3 60 2 1 7 @ c2ln"      | true
  moving_signature   | "www.proj RRSIG A 13 4 60 2 1 7 @ c2ln" | true
  subdomain_key      | "proj DNSKEY 257 3 13 AAAA"             | false
  other_key          | "www DNSKEY 257 3 13 AAAA"              | false
  subdomain_hashing  | "proj NSEC3PARAM 1 0 0 -"               | false
  digest             | "@ ZONEMD 1 1 1 AB"                     | false
  subdomain_ds       | "proj DS 1 13 2 AB"                     | false
  lower_ds           | "lab.proj DS 1 13 2 AB"                 | false
  other_ds           | "myproj DS 1 13 2 AB"                   | false
}

test "there's a warning exactly when a signed zone has no DS record for the subdomain"
    with scenarios {
  held = [each(SecurityRecord.all), each(SecurityRecord.all)]
  lines = held.map(record => record.line).join("\n")
  with_zone("{top}proj TXT a\n{lines}", () => {
    outcome = run_command("{split_proj} --ns a.net")
    loses_dnssec = held.any(record => record.signs) and not held.has(:subdomain_ds)
    expect outcome.exit_code == 0 and outcome.stderr.count("DNSSEC") == Int(loses_dnssec)
  })
}

test "a zone that's signed after it's edited gets a warning about DNSSEC" with scenarios {
  zone = top + "$INCLUDE zone.key\nproj A 192.0.2.10\n_25._tcp.proj TLSA 3 1 1 ABCD\n"
  key = "example.org. IN DNSKEY 257 3 13 AAAA\n"
  with_zone(zone, [("zones/zone.key", key)], () => {
    expect run_command("{split_including} --ns ns.example.net") == CommandResult {
      stdout: summary(4, 5),
      stderr: "zonesplit: warning: proj.example.org. has no DS record, so it loses DNSSEC: sign the new zone, and give the parent its DS record\n",
    }
  })
}
