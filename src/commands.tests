// Helpers for the tests that run the real main on a simulated machine.
import server/scenarios { CommandResult, read_file, run_command }
import ./main

pub const zone_path = "zones/org.zone"

// The start of a command that splits that file. It still needs a --ns.
pub const split_proj: Text = "split {zone_path} proj.example.org --parent p --child c"

// The same, for a zone that includes the files beside it.
pub const split_including: Text = "{split_proj} --directory zones"

// The top of a zone. It has five lines, so what follows is on the sixth.
pub const top =
  "$ORIGIN example.org.\n$TTL 1h\n@ SOA ns1 hostmaster 7 2h 15m 2w 5m\n NS ns1\nns1 A 192.0.2.1\n"

pub const top_records = """
  example.org. 3600 IN SOA ns1.example.org. hostmaster.example.org. 7 2h 15m 2w 5m
  example.org. 3600 IN NS ns1.example.org.
  ns1.example.org. 3600 IN A 192.0.2.1
  """

pub const example: Str = embed "../example/example.org.zone"
pub const expected_parent: Str = embed "../example/expected-parent.zone"
pub const expected_child: Str = embed "../example/expected-child.zone"

pub const split_example: Text =
  "{split_proj} --ns ns.proj.example.org --ns ns2.proj.example.org=198.51.100.53"

// Runs the scene on a machine that has `zone` at `zone_path`, and the other files.
pub fn with_zone(zone: [u8], others: [(Str, [u8])] = [], scene: fn()) {
  var files: List<(Str, [u8])> = [(zone_path, zone)]
  files.extend(others)
  scenarios.run(main.main, autostart: false, files: files, scene)
}

// What `records` prints, with spaces for its tabs.
pub fn records(arguments: Str) -> Text {
  outcome = run_command("records {arguments}")
  expect outcome.exit_code == 0 and outcome.stderr == ""
  outcome.stdout.replace("\t", " ").trim_suffix("\n")
}

// What `split_proj` prints when it succeeds.
pub fn summary(in_child: Int, in_parent: Int) -> Text {
  """
    c: {in_child} records
    p: {in_parent} records
    The parent's serial number is unchanged. Raise it before you publish.

    """
}

pub fn failure(exit_code: Int, message: Str) -> CommandResult {
  CommandResult { exit_code, stderr: "zonesplit: {message}\n" }
}

pub fn expect_nothing_written() { expect read_file("p") is none and read_file("c") is none }
