// These tests run the real main on a simulated machine.
import server/scenarios { CommandResult, check_concurrent, read_file, run_command, write_file }
import ./commands {
  expect_nothing_written, failure, split_proj, summary, top, with_zone, zone_path,
}

const example: Str = embed "../example/example.org.zone"
const expected_parent: Str = embed "../example/expected-parent.zone"
const expected_child: Str = embed "../example/expected-child.zone"

const split_example: Text =
  "{split_proj} --ns ns.proj.example.org --ns ns2.proj.example.org=198.51.100.53"

test "records prints each record in full" with scenarios {
  with_zone(example, () => {
    write_file("small", "$TTL 1h\nwww A 192.0.2.1\n  60 MX ( 10\n mail )\n")
    expect run_command("records small --origin org") == CommandResult {
      stdout: "www.org.\t3600\tIN\tA\t192.0.2.1\nwww.org.\t60\tIN\tMX\t10 mail.org.\n",
    }

    expect run_command("records {zone_path}").stdout.lines().size == 15
  })
}

test "a zone that can't be read is reported" with scenarios {
  with_zone(example, () => {
    write_file("small", "\nwww 60 A 192.0.2.1\n")
    expect run_command("records small") == failure(
      1,
      "small:2: the name www is relative, but there's no $ORIGIN above it and no --origin",
    )
    expect run_command("records small --origin a..b")
      == failure(2, "the name a..b has an empty label")
    expect run_command("records missing") == failure(2, "missing: no such file or folder")
  })
}

test "split writes both files, and can be run again" with scenarios {
  with_zone(example, () => {
    for _ in 0..2 {
      expect run_command(split_example) == CommandResult { stdout: summary(11, 12) }
      expect read_file("p") == expected_parent
      expect read_file("c") == expected_child
      expect read_file(zone_path) == example
    }
  })
}

test "the options set the origin, the new lifetime and a server's addresses" with scenarios {
  with_zone("@ 60 SOA ns admin 1 2 3 4 5\nproj TXT a\n", () => {
    options = "--origin example.org --ttl 2d --ns NS.proj.example.org.=192.0.2.1,::1"
    expect run_command("{split_proj} {options}").exit_code == 0
    expect read_file("p") is some(parent)
      and parent.ends_with("ns.proj\t172800\tIN\tA\t192.0.2.1\nns.proj\t172800\tIN\tAAAA\t::1\n")
  })
}

test "a split that's refused writes nothing" with scenarios {
  (options, exit_code, reason) = each(
    ("--ns new.proj.example.org", 1, "new.proj.example.org. is inside the subdomain, and has no"),
    ("--ns wiki.example.org", 1, "is an alias"),
    ("", 2, "at least one --ns"),
    ("--ns a..net", 2, "empty label"),
    ("--ns new.proj.example.org=1.2.3", 2, "bad IP address"),
    ("--ns new.proj.example.org=", 2, "bad IP address"),
    ("--ns a.net --ttl 2147483648", 2, "--ttl takes a lifetime"),
  )
  with_zone(example, () => {
    outcome = run_command("{split_proj} {options}")
    expect outcome.exit_code == exit_code and outcome.stderr.contains(reason)
    expect_nothing_written()
  })
}

test "a name server that isn't a host name is refused" with scenarios {
  mistake = each(
    "a.example.net,b.example.net",
    "192.0.2.53",
    "2001:db8::53",
    "ns.proj.example.org:192.0.2.53",
    "ns.bücher.de",
    "@",
  )
  with_zone(example, () => {
    outcome = run_command("{split_proj} --ns '{mistake}'")
    expect outcome.exit_code == 1 and outcome.stderr.contains("isn't a host name")
    expect_nothing_written()
  })
}

test "a zone with a mistake, or with nothing to move, is refused" with scenarios {
  (line, message) = each(
    ("proj A ::1", "{zone_path}:6: ::1 isn't an address for an A record"),
    ("proj DS 1 13 2 AB", "proj.example.org. has no records to move"),
  )
  with_zone("{top}{line}\n", () => {
    expect run_command("{split_proj} --ns a.net") == failure(1, message)
    expect_nothing_written()
  })
}

test "no file is overwritten" with scenarios {
  command = "split {zone_path} proj.example.org --ns a.net"
  with_zone(example, () => {
    for outputs in ["--parent {zone_path} --child c", "--parent p --child {zone_path}"] {
      expect run_command("{command} {outputs}") == failure(3, "{zone_path}: it already exists")
    }

    expect run_command("{command} --parent c --child c").exit_code == 2
    expect read_file(zone_path) == example
    expect_nothing_written()
  })
}

test "one file under two spellings is refused, and nothing is written" with scenarios {
  outputs = each("--parent p --child ./p", "--parent ./p --child p")
  with_zone(example, () => {
    expect run_command("split {zone_path} proj.example.org --ns a.net {outputs}")
      == failure(2, "--parent and --child name the same file")
    expect read_file("p") is none

    outcome = run_command("{split_proj} --ns a.net")
    expect outcome.exit_code == 0 and outcome.stdout == summary(9, 10)
  })
}

test "two runs at once never leave a pair of files that don't match" with scenarios {
  other = each(split_example, "{split_proj} --ns a.net")
  with_zone(example, () => check_concurrent(split_example, other, busy: ["already exists"]))
}

test "whatever fails, the parent never exists without its child, and a second run finishes"
    with scenarios {
  with_zone(example, () => {
    simulate(() => { _ = run_command(split_example) })
    parent = read_file("p")
    child = read_file("c")
    expect child is none or child == expected_child
    expect parent is none or (parent == expected_parent and child == expected_child)

    expect run_command(split_example).exit_code == 0
    expect read_file("p") == expected_parent and read_file("c") == expected_child
    expect read_file(zone_path) == example
  })
}

test "a warning doesn't stop a split" with scenarios {
  with_zone(example, () => {
    outcome = run_command("{split_proj} --ns ns1")
    expect outcome.exit_code == 0 and outcome.stderr.starts_with("zonesplit: warning: ")
  })
}

// `signs` is whether the record shows that the zone is signed.
table SecurityRecord | line: Str                               | signs: Bool {
  key                | "@ DNSKEY 257 3 13 AAAA"                | true
  generic_key        | `EXAMPLE.org. TYPE48 \# 1 00`           | true
  hashing            | "@ NSEC3PARAM 1 0 0 -"                  | true
  staying_signature  | "www RRSIG A 13 3 60 2 1 7 @ c2ln"      | true
  moving_signature   | "www.proj RRSIG A 13 4 60 2 1 7 @ c2ln" | true
  subdomain_key      | "proj DNSKEY 257 3 13 AAAA"             | false
  other_key          | "www DNSKEY 257 3 13 AAAA"              | false
  subdomain_hashing  | "proj NSEC3PARAM 1 0 0 -"               | false
  digest             | "@ ZONEMD 1 1 1 AB"                     | false
  subdomain_ds       | "proj DS 1 13 2 AB"                     | false
  lower_ds           | "lab.proj DS 1 13 2 AB"                 | false
  other_ds           | "myproj DS 1 13 2 AB"                   | false
}

test "there's a warning exactly when a signed zone has no DS record for the subdomain"
    with scenarios {
  held = [each(SecurityRecord.all), each(SecurityRecord.all)]
  lines = held.map(record => record.line).join("\n")
  with_zone("{top}proj TXT a\n{lines}", () => {
    outcome = run_command("{split_proj} --ns a.net")
    loses_dnssec = held.any(record => record.signs) and not held.has(:subdomain_ds)
    expect outcome.exit_code == 0 and outcome.stderr.count("DNSSEC") == Int(loses_dnssec)
  })
}
