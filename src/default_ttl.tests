// Runs the real main with --default-ttl.
import server/scenarios { CommandResult, read_file, run_command }
import ./main

const top =
  "$ORIGIN example.org.\n$TTL 1d\n@ SOA ns1 hostmaster 7 2h 15m 2w 5m\n NS ns1\nns1 A 192.0.2.1\n"

const split_proj = "split org.zone proj.example.org --parent parent.zone --child child.zone"

// later.zone is the child with one more record, which has no lifetime.
fn with_zone(lines: Str, scene: fn()) {
  zone = top + lines
  later = "$INCLUDE child.zone\nnew.proj.example.org. A 192.0.2.99\n"
  scenarios.run(
    main.main,
    autostart: false,
    files: [("org.zone", zone), ("later.zone", later)],
    scene,
  )
}

fn summary(in_child: Int, in_parent: Int) -> Text {
  """
    child.zone: {in_child} records
    parent.zone: {in_parent} records
    The parent's serial number is unchanged. Raise it before you publish.

    """
}

// What `records` prints, with spaces for its tabs.
fn records(file: Str) -> Text {
  outcome = run_command("records {file} --directory .")
  expect outcome.exit_code == 0 and outcome.stderr == ""
  outcome.stdout.replace("\t", " ").trim_suffix("\n")
}

fn expect_only_default(line: Str) {
  child = read_file("child.zone") else panic("no child")
  expect child.starts_with("$ORIGIN proj.example.org.\n{line}\n") and child.count("$TTL") == 1
}

test "a later record gets the chosen lifetime, and the others keep theirs" with scenarios {
  lines = """
    ns.proj 2d A 192.0.2.53
    www.proj 10m A 192.0.2.10 ; the site
     10m AAAA 2001:db8::10
    myproj A 192.0.2.9

    """
  with_zone(lines, () => {
    expect run_command("{split_proj} --ns ns.proj.example.org --default-ttl 5m")
      == CommandResult { stdout: summary(5, 6) }
    expect_only_default("$TTL 300")
    expect records("later.zone") == """
      proj.example.org. 86400 IN SOA ns.proj.example.org. hostmaster.example.org. 7 2h 15m 2w 5m
      proj.example.org. 86400 IN NS ns.proj.example.org.
      ns.proj.example.org. 172800 IN A 192.0.2.53
      www.proj.example.org. 600 IN A 192.0.2.10
      www.proj.example.org. 600 IN AAAA 2001:db8::10
      new.proj.example.org. 300 IN A 192.0.2.99
      """
    expect records("parent.zone") == """
      example.org. 86400 IN SOA ns1.example.org. hostmaster.example.org. 7 2h 15m 2w 5m
      example.org. 86400 IN NS ns1.example.org.
      ns1.example.org. 86400 IN A 192.0.2.1
      proj.example.org. 86400 IN NS ns.proj.example.org.
      ns.proj.example.org. 172800 IN A 192.0.2.53
      myproj.example.org. 86400 IN A 192.0.2.9
      """
  })
}

const generating =
  "$TTL 1h\nproj MX 10 mx\n$GENERATE 1-2 runner$.proj 60 A 198.51.100.$\nmx A 192.0.2.25\n"

test "--ttl still sets the lifetime of the new NS and address records" with scenarios {
  with_zone(generating, () => {
    outcome =
      run_command("{split_proj} --ns ns.proj.example.org=192.0.2.53 --ttl 2d --default-ttl 3600")
    expect outcome.exit_code == 0 and outcome.stdout == summary(6, 6)
    expect outcome.stderr.contains("org.zone:8")
    expect_only_default("$TTL 3600")
    expect records("later.zone") == """
      proj.example.org. 86400 IN SOA ns.proj.example.org. hostmaster.example.org. 7 2h 15m 2w 5m
      proj.example.org. 172800 IN NS ns.proj.example.org.
      ns.proj.example.org. 172800 IN A 192.0.2.53
      proj.example.org. 3600 IN MX 10 mx.example.org.
      runner1.proj.example.org. 60 IN A 198.51.100.1
      runner2.proj.example.org. 60 IN A 198.51.100.2
      new.proj.example.org. 3600 IN A 192.0.2.99
      """
  })
}

test "the default may be at either end of its range" with scenarios {
  seconds = each("0", "2147483647")
  with_zone("www.proj 30 CNAME ns1\n", () => {
    expect run_command("{split_proj} --ns ns1.example.org --default-ttl {seconds}")
      == CommandResult { stdout: summary(3, 4) }
    expect_only_default("$TTL {seconds}")
    expect records("later.zone") == """
      proj.example.org. 86400 IN SOA ns1.example.org. hostmaster.example.org. 7 2h 15m 2w 5m
      proj.example.org. 86400 IN NS ns1.example.org.
      www.proj.example.org. 30 IN CNAME ns1.example.org.
      new.proj.example.org. {seconds} IN A 192.0.2.99
      """
  })
}

test "a bad default is a bad argument, and nothing is written" with scenarios {
  time = each("2147483648", "3551w", "-1", "1.5h", "5x", "''", "")
  with_zone("www.proj 30 CNAME ns1\n", () => {
    outcome = run_command("{split_proj} --ns ns1.example.org --default-ttl {time}")
    expect outcome.exit_code == 2 and outcome.stdout == ""
    expect outcome.stderr.contains("--default-ttl")
    expect read_file("parent.zone") is none and read_file("child.zone") is none
  })
}

test "the parent, the counts and the warnings are the same as without the option" with scenarios {
  with_zone(generating, () => {
    plain = run_command("{split_proj} --ns ns1")
    expect plain.exit_code == 0 and plain.stderr.lines().size == 2
    chosen =
      run_command("split org.zone proj.example.org --parent p --child c --ns ns1 --default-ttl 5m")
    expect chosen == CommandResult {
      ..plain,
      stdout: plain.stdout.replace("child.zone", "c").replace("parent.zone", "p"),
    }

    expect read_file("p") == read_file("parent.zone")
    expect records("c") == records("child.zone")
  })
}

test "split lists the option, and records doesn't take it" with scenarios {
  with_zone("", () => {
    expect run_command("split --help").stdout.contains("--default-ttl TIME")
    outcome = run_command("records org.zone --default-ttl 5m")
    expect outcome.exit_code == 2 and outcome.stderr.contains("unknown option --default-ttl")
  })
}
