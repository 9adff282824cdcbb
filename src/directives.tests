// Runs the real main on zones that use $INCLUDE and $GENERATE.
import server/scenarios { CommandResult, read_file, run_command, write_file }
import ./commands {
  expect_nothing_written, failure, records, split_including, summary, top, top_records, with_zone,
  zone_path,
}

test "records prints what $GENERATE makes" with scenarios {
  zone = top
    + [
      `$GENERATE 9-14/2 node${-8,2} 5m IN AAAA 2001:db8::${0,0,x}`,
      ` TXT "still ns1"`,
      `$GENERATE 7-8 list$ MX "$ mx${1,3,o}"`,
      `$GENERATE 11-11 price TXT "\"$$${0,2,X} each\""`,
    ].join("\n")
  with_zone(zone, () => {
    expect records(zone_path) == """
      {top_records}
      node01.example.org. 300 IN AAAA 2001:db8::9
      node03.example.org. 300 IN AAAA 2001:db8::b
      node05.example.org. 300 IN AAAA 2001:db8::d
      ns1.example.org. 3600 IN TXT "still ns1"
      list7.example.org. 3600 IN MX 7 mx010.example.org.
      list8.example.org. 3600 IN MX 8 mx011.example.org.
      price.example.org. 3600 IN TXT "$0B each"
      """
  })
}

test "an included file has its own owner and origin, but shares lifetimes" with scenarios {
  zone = top + """
    $INCLUDE "parts/site.inc" docs
     TXT "back"
    www A 192.0.2.80
    $INCLUDE parts/mx.inc wiki.example.org.

    """
  site = """
     AAAA 2001:db8::1
    $TTL 5m
    @ A 192.0.2.10
    $INCLUDE parts/mx.inc
    $ORIGIN old
    v1 CNAME docs.example.org.
    """
  with_zone(
    zone,
    [("zones/parts/site.inc", site), ("zones/parts/mx.inc", "@ MX 10 mail\n")],
    () => {
      expect records("{zone_path} --directory zones") == """
        {top_records}
        ns1.example.org. 3600 IN AAAA 2001:db8::1
        docs.example.org. 300 IN A 192.0.2.10
        docs.example.org. 300 IN MX 10 mail.docs.example.org.
        v1.old.docs.example.org. 300 IN CNAME docs.example.org.
        ns1.example.org. 300 IN TXT "back"
        www.example.org. 300 IN A 192.0.2.80
        wiki.example.org. 300 IN MX 10 mail.wiki.example.org.
        """
    },
  )
}

test "a failure is reported at its own file and line" with scenarios {
  (line, exit_code, message) = each(
    ("$INCLUDE a.inc", 1, "a file can't be included within itself"),
    ("$INCLUDE ./b.inc other", 1, "a file can't be included within itself"),
    ("$INCLUDE org.zone", 1, "a file can't be included within itself"),
    ("$INCLUDE missing", 2, "zones/missing: no such file or folder"),
    ("$INCLUDE empty a..b", 1, "the name a..b has an empty label"),
    ("c A ::1", 1, "::1 isn't an address for an A record"),
    ("c TXT (", 1, "a ( is never closed"),
    ("$INCLUDE (", 1, "a ( is never closed"),
    ("$GENERATE 1-2 c A $", 1, "1 isn't an address for an A record"),
    (`$GENERATE 1-2 c TXT "("`, 1, "a ( is never closed"),
    (`$GENERATE 1-2 c TXT ${-2}`, 1, `${-2} gives a sum below zero`),
  )
  with_zone(
    top + "$INCLUDE a.inc\n",
    [("zones/a.inc", "$INCLUDE b.inc\n"), ("zones/empty", "")],
    () => {
      write_file("zones/b.inc", "b A 192.0.2.2\n{line}\n")
      expect run_command("records {zone_path} --directory zones")
        == failure(exit_code, "zones/b.inc:2: {message}")
    },
  )
}

test "a generated record's mistake is reported at its line in an included file" with scenarios {
  hosts = "; the build farm\n$GENERATE 254-256 h$ A 192.0.2.$\n"
  with_zone(top + "$INCLUDE hosts.inc\n", [("parts/hosts.inc", hosts)], () => {
    expect run_command("records {zone_path} --directory parts")
      == failure(1, "parts/hosts.inc:2: 192.0.2.256 isn't an address for an A record")
  })
}

test "a file outside the folder is refused" with scenarios {
  zone = top + "$INCLUDE ../zones-private/key.inc\n"
  with_zone(zone, [("zones-private/key.inc", `key TXT "secret"`)], () => {
    outcome = run_command("records {zone_path} --directory zones")
    expect outcome.exit_code == 1 and outcome.stdout == "" and outcome.stderr.contains("org.zone:6")
  })
}

test "a split writes out just the lines whose records move" with scenarios {
  zone = top + """
    $INCLUDE keys/dkim.inc ; rotated monthly
    $INCLUDE hosts.inc
    $GENERATE 1-2 runner$.proj A 198.51.100.$
    $GENERATE 1-2 mirror$ A 203.0.113.$
    www A 192.0.2.80

    """
  keys = "mail._domainkey TXT \"v=DKIM1; p=AAAA\"\n"
  hosts = """
    $TTL 5m
    myproj A 192.0.2.9
    ns.proj A 192.0.2.53 ; the project's own
    $ORIGIN proj.example.org.
    www CNAME runner1

    """
  with_zone(zone, [("zones/keys/dkim.inc", keys), ("zones/hosts.inc", hosts)], () => {
    warning =
      "this line is written out, so later edits to any included file won't take effect there"
    expect run_command("{split_including} --ns ns.proj.example.org") == CommandResult {
      stdout: summary(6, 10),
      stderr: [7, 8].map(line => "zonesplit: warning: {zone_path}:{line}: {warning}\n").join(""),
    }

    expect records("c") == """
      proj.example.org. 3600 IN SOA ns.proj.example.org. hostmaster.example.org. 7 2h 15m 2w 5m
      proj.example.org. 3600 IN NS ns.proj.example.org.
      ns.proj.example.org. 300 IN A 192.0.2.53
      www.proj.example.org. 300 IN CNAME runner1.proj.example.org.
      runner1.proj.example.org. 300 IN A 198.51.100.1
      runner2.proj.example.org. 300 IN A 198.51.100.2
      """
    expect records("p --directory zones") == """
      {top_records}
      mail._domainkey.example.org. 3600 IN TXT "v=DKIM1; p=AAAA"
      myproj.example.org. 300 IN A 192.0.2.9
      proj.example.org. 3600 IN NS ns.proj.example.org.
      ns.proj.example.org. 300 IN A 192.0.2.53
      mirror1.example.org. 300 IN A 203.0.113.1
      mirror2.example.org. 300 IN A 203.0.113.2
      www.example.org. 300 IN A 192.0.2.80
      """
    expect run_command("records p")
      == failure(1, "p:6: $INCLUDE needs --directory, the folder of its file")
    expect read_file("zones/keys/dkim.inc") == keys and read_file("zones/hosts.inc") == hosts
  })
}

test "a file is written out if it inherited its lifetime from a record that moves" with scenarios {
  zone = top.replace("$TTL 1h\n@", "@ 1h") + "proj 5m A 192.0.2.10\n$INCLUDE web.inc\n"
  with_zone(zone, [("zones/web.inc", "www A 192.0.2.80\n")], () => {
    outcome = run_command("{split_including} --ns ns.example.net")
    expect outcome.exit_code == 0 and outcome.stdout == summary(3, 5)
    expect outcome.stderr.contains("{zone_path}:6: this line is written out")
    expect records("p").ends_with("www.example.org. 300 IN A 192.0.2.80")
  })
}

test "refusals, warnings and kept addresses take in a file that stays included" with scenarios {
  (included, exit_code, message) = each(
    ("proj NS b.net.", 1, "is already delegated"),
    ("other NS none.proj", 1, "none.proj.example.org. is inside the subdomain, and has no address"),
    ("proj DS 1 13 2 AB", 0, "has a DS record"),
    ("other NS ns.proj", 0, "p: 6 records"),
  )
  zone = top + "$INCLUDE k\nns.proj A 192.0.2.53\n"
  with_zone(zone, [("zones/k", included)], () => {
    outcome = run_command("{split_including} --ns a.net")
    expect outcome.exit_code == exit_code and (outcome.stderr + outcome.stdout).contains(message)
    expect (read_file("p") is some(parent) and parent.contains("$INCLUDE k\n")) == (exit_code == 0)
  })
}

const cut_key = `$GENERATE 1-2 k$._domainkey.proj TXT "v=DKIM1; p=AAAA"`

test "both commands refuse generated data that a ; would cut short" with scenarios {
  command = each("records {zone_path} --directory zones", "{split_including} --ns ns.example.net")
  (line, place) = each((cut_key, "{zone_path}:6"), ("$INCLUDE keys.inc", "zones/keys.inc:2"))
  with_zone("{top}{line}\n", [("zones/keys.inc", "; mail keys\n{cut_key}\n")], () => {
    outcome = run_command(command)
    expect outcome.exit_code == 1 and outcome.stdout == ""
    expect outcome.stderr.starts_with("zonesplit: {place}: ")
    expect outcome.stderr.contains(`put \" around the text`)
    expect_nothing_written()
  })
}

test "a ; that's quoted, escaped or after the data cuts nothing" with scenarios {
  zone = top
    + [
      `$GENERATE 1-2 k$._domainkey.proj TXT "\"v=DKIM1; p=AAA$\"" ; rotated monthly`,
      `$GENERATE 3-3 k$._domainkey.proj TXT "v=DKIM1\;p=AAA$"`,
    ].join("\n")
  with_zone(zone, () => {
    expect records(zone_path) == """
      {top_records}
      k1._domainkey.proj.example.org. 3600 IN TXT "v=DKIM1; p=AAA1"
      k2._domainkey.proj.example.org. 3600 IN TXT "v=DKIM1; p=AAA2"
      k3._domainkey.proj.example.org. 3600 IN TXT v=DKIM1\\;p=AAA3
      """
  })
}
