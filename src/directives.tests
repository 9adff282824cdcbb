// Runs the real main on zones that use $INCLUDE and $GENERATE.
import server/scenarios { CommandResult, run_command, write_file }
import ./main

// Five lines, so what follows is on the sixth.
const top =
  "$ORIGIN example.org.\n$TTL 1h\n@ SOA ns1 hostmaster 7 2h 15m 2w 5m\n NS ns1\nns1 A 192.0.2.1\n"

const top_records = """
  example.org. 3600 IN SOA ns1.example.org. hostmaster.example.org. 7 2h 15m 2w 5m
  example.org. 3600 IN NS ns1.example.org.
  ns1.example.org. 3600 IN A 192.0.2.1
  """

fn with_files(files: [(Str, [u8])], scene: fn()) {
  scenarios.run(main.main, autostart: false, files: files, scene)
}

// What `records` prints, with spaces for its tabs.
fn records(arguments: Str) -> Text {
  outcome = run_command("records {arguments}")
  expect outcome.exit_code == 0 and outcome.stderr == ""
  outcome.stdout.replace("\t", " ").trim_suffix("\n")
}

test "records prints what $GENERATE makes" with scenarios {
  zone = top
    + [
      `$GENERATE 9-14/2 node${-8,2} 5m IN AAAA 2001:db8::${0,0,x}`,
      ` TXT "still ns1"`,
      `$GENERATE 7-8 list$ MX "$ mx${1,3,o}"`,
      `$GENERATE 11-11 price TXT "\"$$${0,2,X} each\""`,
    ].join("\n")
  with_files([("org.zone", zone)], () => {
    expect records("org.zone") == """
      {top_records}
      node01.example.org. 300 IN AAAA 2001:db8::9
      node03.example.org. 300 IN AAAA 2001:db8::b
      node05.example.org. 300 IN AAAA 2001:db8::d
      ns1.example.org. 3600 IN TXT "still ns1"
      list7.example.org. 3600 IN MX 7 mx010.example.org.
      list8.example.org. 3600 IN MX 8 mx011.example.org.
      price.example.org. 3600 IN TXT "$0B each"
      """
  })
}

test "an included file has its own owner and origin, but shares lifetimes" with scenarios {
  zone = top + """
    $INCLUDE "parts/site.inc" docs
     TXT "back"
    www A 192.0.2.80
    $INCLUDE parts/mx.inc wiki.example.org.

    """
  site = """
     AAAA 2001:db8::1
    $TTL 5m
    @ A 192.0.2.10
    $INCLUDE parts/mx.inc
    $ORIGIN old
    v1 CNAME docs.example.org.
    """
  with_files(
    [
      ("zones/org.zone", zone),
      ("zones/parts/site.inc", site),
      ("zones/parts/mx.inc", "@ MX 10 mail\n"),
    ],
    () => {
      expect records("zones/org.zone --directory zones") == """
        {top_records}
        ns1.example.org. 3600 IN AAAA 2001:db8::1
        docs.example.org. 300 IN A 192.0.2.10
        docs.example.org. 300 IN MX 10 mail.docs.example.org.
        v1.old.docs.example.org. 300 IN CNAME docs.example.org.
        ns1.example.org. 300 IN TXT "back"
        www.example.org. 300 IN A 192.0.2.80
        wiki.example.org. 300 IN MX 10 mail.wiki.example.org.
        """
    },
  )
}

test "a failure is reported at its own file and line" with scenarios {
  (line, exit_code, message) = each(
    ("$INCLUDE a.inc", 1, "a file can't be included within itself"),
    ("$INCLUDE ./b.inc other", 1, "a file can't be included within itself"),
    ("$INCLUDE org.zone", 1, "a file can't be included within itself"),
    ("$INCLUDE missing", 2, "zones/missing: no such file or folder"),
    ("$INCLUDE empty a..b", 1, "the name a..b has an empty label"),
    ("c A ::1", 1, "::1 isn't an address for an A record"),
    ("c TXT (", 1, "a ( is never closed"),
    ("$INCLUDE (", 1, "a ( is never closed"),
    ("$GENERATE 1-2 c A $", 1, "1 isn't an address for an A record"),
    (`$GENERATE 1-2 c TXT "("`, 1, "a ( is never closed"),
    (`$GENERATE 1-2 c TXT ${-2}`, 1, `${-2} gives a sum below zero`),
  )
  with_files(
    [
      ("zones/org.zone", top + "$INCLUDE a.inc\n"),
      ("zones/a.inc", "$INCLUDE b.inc\n"),
      ("zones/empty", ""),
    ],
    () => {
      write_file("zones/b.inc", "b A 192.0.2.2\n{line}\n")
      expect run_command("records zones/org.zone --directory zones")
        == CommandResult { exit_code, stderr: "zonesplit: zones/b.inc:2: {message}\n" }
    },
  )
}

test "a file outside the folder is refused" with scenarios {
  zone = top + "$INCLUDE ../zones-private/key.inc\n"
  with_files([("zones/org.zone", zone), ("zones-private/key.inc", `key TXT "secret"`)], () => {
    outcome = run_command("records zones/org.zone --directory zones")
    expect outcome.exit_code == 1 and outcome.stdout == "" and outcome.stderr.contains("org.zone:6")
  })
}
