import server/scenarios { read_file, run_command }
import ./commands { split_including, summary, top, with_zone }
import ./helpers { split_org }

test "the comments of a name server's address are in both files" {
  glue = "; rack 4\nns.proj.org. A 192.0.2.1 ; don't renumber\n"
  files = split_org("@ 60 SOA ns admin 1 2 3 4 5\n NS ns.proj\n{glue}")
  expect files.parent.text.contains(glue) and files.child.text.contains(glue)
}

test "a comment below a record doesn't become the heading of the next that moves" {
  files = split_org("@ 60 SOA ns admin 1 2 3 4 5\nproj TXT a\n; a\n\nwww TXT b\nc.proj TXT c\n")
  expect files.child.text.ends_with("TXT a\n; a\n\nc      TXT c\n")
}

test "nor does one that continues the comment beside its record" {
  files = split_org("@ 60 SOA ns admin 1 2 3 4 5\nproj TXT a ; a\n ; b\nwww TXT b\nc.proj TXT c\n")
  expect files.child.text.ends_with("TXT a ; a\n ; b\n\nc      TXT c\n")
}

test "an indented comment above a record doesn't come to continue another's" {
  files = split_org("""
    @ 60 SOA ns admin 1 2 3 4 5
    a.proj TXT a ; a
    b TXT b
      ; c
    c.proj TXT c
    d TXT d ; d
    e.proj TXT e
      ; f
    f TXT f
    """)
  expect files.child.text.contains("; a\n\n  ; c\n")
  expect files.parent.text.contains("; d\n\n  ; f\n")
}

test "a heading by a directive doesn't become a note on the child's record above it" {
  files = split_org("""
    @ 60 SOA ns admin 1 2 3 4 5
    proj TXT a
    www TXT b
    ; the build farm
    $ORIGIN ci.proj.org.

    runner TXT c
    """)
  expect files.child.text.contains("TXT a\n\n; the build farm\n\nrunner.ci")
}

test "an indented comment by a directive doesn't come to continue a record's" {
  files = split_org("""
    @ 60 SOA ns admin 1 2 3 4 5
    proj TXT a
    b TXT b ; b
    c.proj TXT c
      ; short while we move
    $TTL 5
    """)
  expect files.parent.text.contains("; b\n\n  ; short")
}

test "a $GENERATE line whose records move is written out, apart from its comments" {
  files = split_org("""
    @ 60 SOA ns admin 1 2 3 4 5
    www TXT a
    ; above
    $GENERATE 1-2 h$.proj CNAME www$ ; beside
     TXT b
    """)
  expect files.written_out.map(place => place.line) == [4]
  expect files.parent.text.utf8_lossy() == """
    @ 60 SOA ns admin 1 2 3 4 5
    www TXT a

    ; above
    ; beside

    ; proj.org. is delegated to its own name servers
    proj\t60\tIN\tNS\ta.net.

    www TXT b

    """
  expect files.child.text.ends_with(
    "\n\n; above\n; beside\nh1      CNAME www1.org.\nh2      CNAME www2.org.\n"
  )
}

test "a file that stays included gives the child none of its comments" {
  files = split_org("@ 60 SOA ns admin 1 2 3 4 5\n$INCLUDE k ; by the line\nproj TXT a\n", [
    ("k", "; head\n\nkey TXT k\n\n; private\n"),
  ])
  expect files.child.comments.is_empty() and not files.parent.text.contains("private")
}

test "a comment that continues below a directive goes whole to the files that get its first line"
    with scenarios {
  (directive, next, is_in_child, child_count, parent_count) = each(
    ("$GENERATE 1-2 printer$ A 192.0.2.$", "proj A 192.0.2.10", false, 3, 6),
    ("$GENERATE 1-2 r$.proj A 198.51.100.$", "www A 192.0.2.80", true, 4, 5),
    ("$INCLUDE k", "proj A 192.0.2.10", false, 3, 5),
    ("$INCLUDE k proj", "www A 192.0.2.80", true, 3, 5),
    ("$TTL 5m", "proj A 192.0.2.10", true, 3, 4),
    ("$ORIGIN proj", "www A 192.0.2.80", true, 3, 4),
  )
  zone = "{top}{directive} ; office printers,\n    ; admin password is in the safe\n{next}\n"
  with_zone(zone, [("zones/k", "key TXT k\n")], () => {
    outcome = run_command("{split_including} --ns ns.example.net")
    expect outcome.exit_code == 0
    expect outcome.stdout == summary(child_count, parent_count)

    parent = read_file("p") else ""
    child = read_file("c") else ""
    expect outcome.stderr.contains("org.zone:6") == not parent.contains(directive)

    whole = "; office printers,\n; admin password is in the safe\n"
    expect parent.replace("\n    ;", "\n;").contains(whole)
    expect if is_in_child { child.contains(whole) } else { not child.contains(";") }
  })
}

test "Windows line endings and bytes that aren't UTF-8 are kept" {
  latin: List<u8> = ['"', 0xE9, '"', ';', 0xFF, '\r', '\n']
  files = split_org(concat(["@ 60 SOA ns admin 1 2 3 4 5\r\nproj TXT ", latin]))
  expect files.child.text.ends_with(latin)
  expect not (files.parent.text + files.child.text).replace("\r\n", "").has('\n')
}

test "new lines end as the first does, even if its comment continues to the end of the file" {
  files = split_org("$INCLUDE f ; a\r\n ; b", [("f", "@ 60 SOA ns admin 1 2 3 4 5\r\nproj TXT a")])
  expect not (files.parent.text + files.child.text).replace("\r\n", "").has('\n')
}
