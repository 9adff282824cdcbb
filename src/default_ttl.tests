// What --default-ttl changes, and what it leaves alone.
import server/scenarios { CommandResult, read_file, run_command, write_file }
import ./commands {
  expect_nothing_written, records, split_proj, summary, top, top_records, with_zone, zone_path,
}
import ./helpers { split_org }

// The child's records, and one more after them, which has no lifetime.
fn child_with_later_record() -> Text {
  write_file("later", "$INCLUDE c\nnew.proj.example.org. A 192.0.2.99\n")
  records("later --directory .")
}

fn expect_only_default(line: Str) {
  child = read_file("c") else panic("no child")
  expect child.starts_with("$ORIGIN proj.example.org.\n{line}\n") and child.count("$TTL") == 1
}

test "a later record gets the chosen lifetime, and the others keep theirs" with scenarios {
  lines = """
    ns.proj 2d A 192.0.2.53
    www.proj 10m A 192.0.2.10 ; the site
     10m AAAA 2001:db8::10
    myproj A 192.0.2.9

    """
  with_zone(top + lines, () => {
    expect run_command("{split_proj} --ns ns.proj.example.org --default-ttl 5m")
      == CommandResult { stdout: summary(5, 6) }
    expect_only_default("$TTL 300")
    expect child_with_later_record() == """
      proj.example.org. 3600 IN SOA ns.proj.example.org. hostmaster.example.org. 7 2h 15m 2w 5m
      proj.example.org. 3600 IN NS ns.proj.example.org.
      ns.proj.example.org. 172800 IN A 192.0.2.53
      www.proj.example.org. 600 IN A 192.0.2.10
      www.proj.example.org. 600 IN AAAA 2001:db8::10
      new.proj.example.org. 300 IN A 192.0.2.99
      """
    expect records("p") == """
      {top_records}
      proj.example.org. 3600 IN NS ns.proj.example.org.
      ns.proj.example.org. 172800 IN A 192.0.2.53
      myproj.example.org. 3600 IN A 192.0.2.9
      """
  })
}

test "under a chosen default, a record that inherited another lifetime states it" {
  zone = """
    @ 60 SOA ns admin 1 2 3 4 5
    proj   TXT a
    $TTL 5m ; short for now
    b.proj TXT b
    $TTL 7
    c.proj IN TXT c
           ( TXT ; wrapped
             d )
    e.proj 1h TXT e
    $GENERATE 1-1 f$.proj TXT f
    $INCLUDE g proj
    """
  files = split_org(zone, [("g", "$TTL 8\ng TXT g")], default_ttl: 300)
  expect files.child.text.utf8_lossy() == """
    $ORIGIN proj.org.
    $TTL 300
    @\t60\tIN\tSOA\ta.net. admin.org. 1 2 3 4 5
    @\t60\tIN\tNS\ta.net.

    @      60 TXT a

    ; short for now
    b      TXT b
    c      7 IN TXT c
           ( 7 TXT ; wrapped
             d )
    e      1h TXT e
    f1      7 TXT f

    g 8 TXT g

    """
}

const generating =
  "$TTL 1d\nproj MX 10 mx\n$GENERATE 1-2 runner$.proj 60 A 198.51.100.$\nmx A 192.0.2.25\n"

test "--ttl still sets the lifetime of the new NS and address records" with scenarios {
  with_zone(top + generating, () => {
    outcome =
      run_command("{split_proj} --ns ns.proj.example.org=192.0.2.53 --ttl 2d --default-ttl 86400")
    expect outcome.exit_code == 0 and outcome.stdout == summary(6, 6)
    expect outcome.stderr.contains("org.zone:8")
    expect_only_default("$TTL 86400")
    expect child_with_later_record() == """
      proj.example.org. 3600 IN SOA ns.proj.example.org. hostmaster.example.org. 7 2h 15m 2w 5m
      proj.example.org. 172800 IN NS ns.proj.example.org.
      ns.proj.example.org. 172800 IN A 192.0.2.53
      proj.example.org. 86400 IN MX 10 mx.example.org.
      runner1.proj.example.org. 60 IN A 198.51.100.1
      runner2.proj.example.org. 60 IN A 198.51.100.2
      new.proj.example.org. 86400 IN A 192.0.2.99
      """
  })
}

test "the default may be at either end of its range" with scenarios {
  seconds = each("0", "2147483647")
  with_zone(top + "www.proj 30 CNAME ns1\n", () => {
    expect run_command("{split_proj} --ns ns1.example.org --default-ttl {seconds}")
      == CommandResult { stdout: summary(3, 4) }
    expect_only_default("$TTL {seconds}")
    expect child_with_later_record() == """
      proj.example.org. 3600 IN SOA ns1.example.org. hostmaster.example.org. 7 2h 15m 2w 5m
      proj.example.org. 3600 IN NS ns1.example.org.
      www.proj.example.org. 30 IN CNAME ns1.example.org.
      new.proj.example.org. {seconds} IN A 192.0.2.99
      """
  })
}

test "a bad default is a bad argument, and nothing is written" with scenarios {
  time = each("2147483648", "3551w", "-1", "1.5h", "5x", "''", "")
  with_zone(top + "www.proj 30 CNAME ns1\n", () => {
    outcome = run_command("{split_proj} --ns ns1.example.org --default-ttl {time}")
    expect outcome.exit_code == 2 and outcome.stdout == ""
    expect outcome.stderr.contains("--default-ttl")
    expect_nothing_written()
  })
}

test "the parent, the counts and the warnings are the same as without the option" with scenarios {
  with_zone(top + generating, () => {
    plain = run_command("{split_proj} --ns ns1")
    expect plain.exit_code == 0 and plain.stderr.lines().size == 2
    chosen = run_command(
      "split {zone_path} proj.example.org --parent p2 --child c2 --ns ns1 --default-ttl 5m"
    )
    expect chosen
      == CommandResult { ..plain, stdout: plain.stdout.replace("c:", "c2:").replace("p:", "p2:") }

    expect read_file("p2") == read_file("p")
    expect records("c2") == records("c")
  })
}

test "split lists the option, and records doesn't take it" with scenarios {
  with_zone(top, () => {
    expect run_command("split --help").stdout.contains("--default-ttl TIME")
    outcome = run_command("records {zone_path} --default-ttl 5m")
    expect outcome.exit_code == 2 and outcome.stderr.contains("unknown option --default-ttl")
  })
}
