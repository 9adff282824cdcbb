// Runs the real main on zones that use $INCLUDE and $GENERATE.
import server/scenarios { CommandResult, run_command }
import ./main

// Five lines, so what follows is on the sixth.
const top =
  "$ORIGIN example.org.\n$TTL 1h\n@ SOA ns1 hostmaster 7 2h 15m 2w 5m\n NS ns1\nns1 A 192.0.2.1\n"

const top_records = """
  example.org. 3600 IN SOA ns1.example.org. hostmaster.example.org. 7 2h 15m 2w 5m
  example.org. 3600 IN NS ns1.example.org.
  ns1.example.org. 3600 IN A 192.0.2.1
  """

fn with_files(files: [(Str, [u8])], scene: fn()) {
  scenarios.run(main.main, autostart: false, files: files, scene)
}

// What `records` prints, with spaces for its tabs.
fn records(arguments: Str) -> Text {
  outcome = run_command("records {arguments}")
  expect outcome.exit_code == 0 and outcome.stderr == ""
  outcome.stdout.replace("\t", " ").trim_suffix("\n")
}

test "records prints what $GENERATE makes" with scenarios {
  zone = top
    + [
      `$GENERATE 9-14/2 node${-8,2} 5m IN AAAA 2001:db8::${0,0,x}`,
      ` TXT "still ns1"`,
      `$GENERATE 7-8 list$ MX "$ mx${1,3,o}"`,
      `$GENERATE 11-11 price TXT "\"$$${0,2,X} each\""`,
    ].join("\n")
  with_files([("org.zone", zone)], () => {
    expect records("org.zone") == """
      {top_records}
      node01.example.org. 300 IN AAAA 2001:db8::9
      node03.example.org. 300 IN AAAA 2001:db8::b
      node05.example.org. 300 IN AAAA 2001:db8::d
      ns1.example.org. 3600 IN TXT "still ns1"
      list7.example.org. 3600 IN MX 7 mx010.example.org.
      list8.example.org. 3600 IN MX 8 mx011.example.org.
      price.example.org. 3600 IN TXT "$0B each"
      """
  })
}
