// These tests run the real main on a simulated machine.
import server/scenarios { CommandResult, read_file, run_command, write_file }
import ./commands {
  example, expect_nothing_written, expected_child, expected_parent, failure, records, split_example,
  split_proj, summary, top, with_zone, zone_path,
}

test "records prints each record in full" with scenarios {
  with_zone(example, () => {
    write_file("small", "$TTL 1h\nwww A 192.0.2.1\n  60 MX ( 10\n mail )\n")
    expect run_command("records small --origin org") == CommandResult {
      stdout: "www.org.\t3600\tIN\tA\t192.0.2.1\nwww.org.\t60\tIN\tMX\t10 mail.org.\n",
    }

    expect run_command("records {zone_path}").stdout.lines().size == 15
  })
}

test "a zone that can't be read is reported" with scenarios {
  with_zone(example, () => {
    write_file("small", "\nwww 60 A 192.0.2.1\n")
    expect run_command("records small") == failure(
      1,
      "small:2: the name www is relative, but there's no $ORIGIN above it and no --origin",
    )
    expect run_command("records small --origin a..b")
      == failure(2, "the name a..b has an empty label")
    expect run_command("records missing") == failure(2, "missing: no such file or folder")
  })
}

test "split writes both files, and can be run again" with scenarios {
  with_zone(example, () => {
    for _ in 0..2 {
      expect run_command(split_example) == CommandResult { stdout: summary(11, 12) }
      expect read_file("p") == expected_parent
      expect read_file("c") == expected_child
      expect read_file(zone_path) == example
    }
  })
}

test "the options set the origin, the new lifetime and a server's addresses" with scenarios {
  with_zone("@ 60 SOA ns admin 1 2 3 4 5\nproj TXT a\n", () => {
    options = "--origin example.org --ttl 2d --ns NS.proj.example.org.=192.0.2.1,::1"
    expect run_command("{split_proj} {options}").exit_code == 0
    expect read_file("p") is some(parent)
      and parent.ends_with("ns.proj\t172800\tIN\tA\t192.0.2.1\nns.proj\t172800\tIN\tAAAA\t::1\n")
  })
}

test "a zone with no $ORIGIN or $TTL is split by whole labels, whatever their case" with scenarios {
  zone = """
    @ 1h SOA ns1 hostmaster ( 7 ; serial
      2h 15m 2w 5m )
     2d NS ns1
    ns1 A 192.0.2.1
    ; the project's mail
    Proj 10m MX 10 mail
     DS 1 13 2 AB
    myproj CNAME www.proj
    my\\.proj TXT "a; b"
    ns.proj 1d A 192.0.2.53
    *.proj CNAME proj

    """
  command = "{split_proj} --origin example.org"
  with_zone(zone, () => {
    for _ in 0..2 {
      outcome = run_command("{command} --ns ns.proj.example.org=2001:db8::53")
      expect outcome.exit_code == 0 and outcome.stdout == summary(6, 9)
      expect outcome.stderr.contains("has a DS record")
    }

    expect run_command("{command} --ns ns.example.net") == failure(3, "p: it already exists")
    expect records("c") == """
      proj.example.org. 3600 IN SOA ns.proj.example.org. hostmaster.example.org. 7 2h 15m 2w 5m
      proj.example.org. 172800 IN NS ns.proj.example.org.
      ns.proj.example.org. 172800 IN AAAA 2001:db8::53
      proj.example.org. 600 IN MX 10 mail.example.org.
      ns.proj.example.org. 86400 IN A 192.0.2.53
      *.proj.example.org. 86400 IN CNAME proj.example.org.
      """
    expect records("p --origin example.org") == """
      example.org. 3600 IN SOA ns1.example.org. hostmaster.example.org. 7 2h 15m 2w 5m
      example.org. 172800 IN NS ns1.example.org.
      ns1.example.org. 172800 IN A 192.0.2.1
      proj.example.org. 172800 IN NS ns.proj.example.org.
      ns.proj.example.org. 172800 IN AAAA 2001:db8::53
      proj.example.org. 600 IN DS 1 13 2 AB
      myproj.example.org. 600 IN CNAME www.proj.example.org.
      my\\.proj.example.org. 600 IN TXT "a; b"
      ns.proj.example.org. 86400 IN A 192.0.2.53
      """
  })
}

test "a wildcard's address doesn't serve for a name server" with scenarios {
  with_zone(top + "other NS dns.proj\n*.proj A 192.0.2.10\n", () => {
    expect run_command("{split_proj} --ns ns.example.net") == failure(
      1,
      "the name server dns.proj.example.org. is inside the subdomain, and has no address: add one to the zone, or use --ns NAME=ADDRESS",
    )
    expect_nothing_written()
  })
}

test "a split that's refused writes nothing" with scenarios {
  (options, exit_code, reason) = each(
    ("--ns new.proj.example.org", 1, "new.proj.example.org. is inside the subdomain, and has no"),
    ("--ns wiki.example.org", 1, "is an alias"),
    ("", 2, "at least one --ns"),
    ("--ns a..net", 2, "empty label"),
    ("--ns new.proj.example.org=1.2.3", 2, "bad IP address"),
    ("--ns new.proj.example.org=", 2, "bad IP address"),
    ("--ns a.net --ttl 2147483648", 2, "--ttl takes a lifetime"),
  )
  with_zone(example, () => {
    outcome = run_command("{split_proj} {options}")
    expect outcome.exit_code == exit_code and outcome.stderr.contains(reason)
    expect_nothing_written()
  })
}

test "a name server that isn't a host name is refused" with scenarios {
  mistake = each(
    "a.example.net,b.example.net",
    "192.0.2.53",
    "2001:db8::53",
    "ns.proj.example.org:192.0.2.53",
    "ns.bücher.de",
    "@",
  )
  with_zone(example, () => {
    outcome = run_command("{split_proj} --ns '{mistake}'")
    expect outcome.exit_code == 1 and outcome.stderr.contains("isn't a host name")
    expect_nothing_written()
  })
}

test "a zone with a mistake, or with nothing to move, is refused" with scenarios {
  (line, message) = each(
    ("proj A ::1", "{zone_path}:6: ::1 isn't an address for an A record"),
    ("proj DS 1 13 2 AB", "proj.example.org. has no records to move"),
  )
  with_zone("{top}{line}\n", () => {
    expect run_command("{split_proj} --ns a.net") == failure(1, message)
    expect_nothing_written()
  })
}
