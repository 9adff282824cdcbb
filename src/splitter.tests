import ./helpers { gathered, name, request_for, server, shown }

fn split_org(file: [u8], included: [(Text, Text)] = [], default_ttl: Ttl? = none) -> Files {
  yields = gathered(file, included)
  entries = reader.read(file, name("org"), yields)
  split(entries, name("org"), request_for([server("a.net")]), yields, default_ttl)
}

test "a record that inherited its lifetime from one that moved keeps it" {
  files =
    split_org("@ 60 SOA ns admin 1 2 3 4 5\nproj 7 TXT a\nwww TXT b\nmail TXT c\nx.proj TXT d")
  expect files.parent.text.utf8_lossy() == """
    @ 60 SOA ns admin 1 2 3 4 5
    ; proj.org. is delegated to its own name servers
    proj\t60\tIN\tNS\ta.net.
    www 7 TXT b
    mail TXT c

    """
  expect files.child.text.utf8_lossy() == """
    $ORIGIN proj.org.
    $TTL 60
    @\t60\tIN\tSOA\ta.net. admin.org. 1 2 3 4 5
    @\t60\tIN\tNS\ta.net.

    @    7 TXT a
    $TTL 7
    x      TXT d

    """
}

test "under a chosen default, a record that inherited another lifetime states it" {
  zone = """
    @ 60 SOA ns admin 1 2 3 4 5
    proj   TXT a
    $TTL 5m ; short for now
    b.proj TXT b
    $TTL 7
    c.proj IN TXT c
           ( TXT ; wrapped
             d )
    e.proj 1h TXT e
    $GENERATE 1-1 f$.proj TXT f
    $INCLUDE g proj
    """
  files = split_org(zone, [("g", "$TTL 8\ng TXT g")], default_ttl: 300)
  expect files.child.text.utf8_lossy() == """
    $ORIGIN proj.org.
    $TTL 300
    @\t60\tIN\tSOA\ta.net. admin.org. 1 2 3 4 5
    @\t60\tIN\tNS\ta.net.

    @      60 TXT a

    ; short for now
    b      TXT b
    c      7 IN TXT c
           ( 7 TXT ; wrapped
             d )
    e      1h TXT e
    f1      7 TXT f

    g 8 TXT g

    """
}

test "the comments of a name server's address are in both files" {
  glue = "; rack 4\nns.proj.org. A 192.0.2.1 ; don't renumber\n"
  files = split_org("@ 60 SOA ns admin 1 2 3 4 5\n NS ns.proj\n{glue}")
  expect files.parent.text.contains(glue) and files.child.text.contains(glue)
}

test "a comment below a record doesn't become the heading of the next that moves" {
  files = split_org("@ 60 SOA ns admin 1 2 3 4 5\nproj TXT a\n; a\n\nwww TXT b\nc.proj TXT c\n")
  expect files.child.text.ends_with("TXT a\n; a\n\nc      TXT c\n")
}

test "an indented comment above a record doesn't come to continue another's" {
  files = split_org("""
    @ 60 SOA ns admin 1 2 3 4 5
    a.proj TXT a ; a
    b TXT b
      ; c
    c.proj TXT c
    d TXT d ; d
    e.proj TXT e
      ; f
    f TXT f
    """)
  expect files.child.text.contains("; a\n\n  ; c\n")
  expect files.parent.text.contains("; d\n\n  ; f\n")
}

test "a heading by a directive doesn't become a note on the child's record above it" {
  files = split_org("""
    @ 60 SOA ns admin 1 2 3 4 5
    proj TXT a
    www TXT b
    ; the build farm
    $ORIGIN ci.proj.org.

    runner TXT c
    """)
  expect files.child.text.contains("TXT a\n\n; the build farm\n\nrunner.ci")
}

test "an indented comment by a directive doesn't come to continue a record's" {
  files = split_org("""
    @ 60 SOA ns admin 1 2 3 4 5
    proj TXT a
    b TXT b ; b
    c.proj TXT c
      ; short while we move
    $TTL 5
    """)
  expect files.parent.text.contains("; b\n\n  ; short")
}

test "Windows line endings and bytes that aren't UTF-8 are kept" {
  latin: List<u8> = ['"', 0xE9, '"', ';', 0xFF, '\r', '\n']
  files = split_org(concat(["@ 60 SOA ns admin 1 2 3 4 5\r\nproj TXT ", latin]))
  expect files.child.text.ends_with(latin)
  expect not (files.parent.text + files.child.text).replace("\r\n", "").has('\n')
}

test "new lines end as the first does, even if its comment continues to the end of the file" {
  files = split_org("$INCLUDE f ; a\r\n ; b", [("f", "@ 60 SOA ns admin 1 2 3 4 5\r\nproj TXT a")])
  expect not (files.parent.text + files.child.text).replace("\r\n", "").has('\n')
}

test "a $GENERATE line whose records move is written out, apart from its comments" {
  files = split_org("""
    @ 60 SOA ns admin 1 2 3 4 5
    www TXT a
    ; above
    $GENERATE 1-2 h$.proj CNAME www$ ; beside
     TXT b
    """)
  expect files.written_out.map(place => place.line) == [4]
  expect files.parent.text.utf8_lossy() == """
    @ 60 SOA ns admin 1 2 3 4 5
    www TXT a

    ; above
    ; beside

    ; proj.org. is delegated to its own name servers
    proj\t60\tIN\tNS\ta.net.

    www TXT b

    """
  expect files.child.text.ends_with(
    "\n\n; above\n; beside\nh1      CNAME www1.org.\nh2      CNAME www2.org.\n"
  )
}

fn written_out(files: Files) -> List<Text> {
  files.written_out.map(place => "{place.file else "zone"}:{place.line}")
}

test "a directive stays unless a record of its own moves or would change" {
  (above, included, stays) = each(
    ("proj TXT a", "www TXT b", true),
    ("proj TXT a", "", true),
    ("proj TXT a", "proj DS 1 13 2 AB", true),
    ("proj TXT a", "www TXT b\nx.proj TXT c", false),
    ("@ NS ns.proj", "ns.proj A 192.0.2.1", false),
    ("proj 7 TXT a", "www TXT b", false),
    ("proj 7 TXT a", "www 7 TXT b\nmail TXT c", true),
    ("proj 7 TXT a", "$TTL 7\nwww TXT b", true),
    ("proj 7 TXT a\nwww TXT b", " TXT c", true),
    ("proj TXT a", " DS 1 13 2 AB", true),
    ("x.proj TXT a\nproj TXT a\ny.proj TXT b\nproj TXT c", " DS 1 13 2 AB", true),
    ("proj TXT a\nwww TXT b\nproj TXT c", " DS 1 13 2 AB", false),
    ("www TXT a\n$GENERATE 1-2 h$ TXT x\nproj TXT b", " DS 1 13 2 AB", true),
  )
  line = "$include  \"k\" ; keys\n"
  files = split_org("@ 60 SOA ns admin 1 2 3 4 5\n{above}\n{line}", [("k", included)])
  expect files.parent.text.contains(line) == stays
  expect files.written_out.size == Int(not stays)
}

test "the choice is made again for each line of a file that's written out" {
  files = split_org(
    "@ 60 SOA ns admin 1 2 3 4 5\n$INCLUDE site a.proj\n$INCLUDE site b\n$INCLUDE site c.proj\n TXT top",
    [("site", "$INCLUDE keys org.\n$GENERATE 1-2 h$ TXT x\n"), ("keys", "key TXT k\n")],
  )
  expect written_out(files) == ["zone:2", "site:2", "zone:4"]
  expect files.parent.text.utf8_lossy() == """
    @ 60 SOA ns admin 1 2 3 4 5

    $ORIGIN a.proj.org.
    $INCLUDE keys org.

    ; proj.org. is delegated to its own name servers
    proj.org.\t60\tIN\tNS\ta.net.

    $ORIGIN org.
    $INCLUDE site b

    $ORIGIN c.proj.org.
    $INCLUDE keys org.

    $ORIGIN org.
    @ TXT top

    """
}

test "a $GENERATE line is divided between the files, each record by its own name" {
  // \106 is j.
  files = split_org("@ 60 SOA ns admin 1 2 3 4 5\n" + `$GENERATE 5-7 a.pro\10$ TXT x`)
  expect shown(files.child.records[2..]) == ["a.proj 60 IN TXT x"]
  expect shown(files.parent.records[1..])
    == ["a.proi 60 IN TXT x", "proj 60 IN NS a.net.", "a.prok 60 IN TXT x"]
}

test "a file that stays included gives the child none of its comments" {
  files = split_org("@ 60 SOA ns admin 1 2 3 4 5\n$INCLUDE k ; by the line\nproj TXT a\n", [
    ("k", "; head\n\nkey TXT k\n\n; private\n"),
  ])
  expect files.child.comments.is_empty() and not files.parent.text.contains("private")
}

test "a file is written out in a zone that has no origin" {
  zone = "org. 60 SOA ns.org. admin.org. 1 2 3 4 5\n$INCLUDE f proj.org.\n$INCLUDE g\n TXT c\n"
  yields = gathered(zone, [("f", "@ TXT a"), ("g", "www.org. TXT b")])
  files = split(reader.read(zone, none, yields), none, request_for([server("a.net")]), yields)
  expect written_out(files) == ["zone:2"]
  expect files.parent.text.ends_with("$INCLUDE g\norg. TXT c\n")
}

// Parts of lines that are valid but unusual. The model's zones are tidier than these.
table OddName | text: Str {
  apex        | "@"
  root        | "."
  proj        | "Proj"
  full        | "proj.org."
  wildcard    | "*.proj"
  at_sign     | "@.proj"
  dollar      | `\$TTL.proj`
  generic     | `\#.proj`
  number      | "300.proj"
  class       | "in.proj"
  separators  | `\;\ \(\".proj`
  marked      | "\u{FEFF}.proj"
  outside     | "www"
}

table Gap | text: Str {
  space   | " "
  tab     | "\t"
  empty   | "()"
  wrapped | "(;\n)"
  windows | " (\r\n\r\n) "
}

table Ending | text: Str {
  plain      | "\n"
  windows    | "\r\n"
  comment    | ";\n"
  returns    | ";\r;\r\r\n"
  indented   | "\n ;\n"
  continued  | ";\n ;\r\n (;\n)\n"
  blank      | "\n \t\n"
  grouped    | "\n (;\n)\n"
  empty      | "\n ()\n"
}

type OddLine =
  | record(owner: OddName?, has_ttl: Bool, Gap, target: OddName, Ending)
  | origin(is_org: Bool, Ending)
  | default_ttl(Ending)

fn odd_text(lines: [OddLine]) -> Text {
  lines
    .map(line => match line {
      :record(owner, has_ttl, gap, target, ending) => {
        start = owner?.text else " "
        ttl = if has_ttl { "7{gap.text}" } else { "" }
        "{start}{gap.text}{ttl}RP{gap.text}{target.text}{gap.text}{target.text}{ending.text}"
      }
      :origin(is_org, ending) => "$ORIGIN {if is_org { "org." } else { "proj" }}{ending.text}"
      :default_ttl(ending) => "$TTL 8{ending.text}"
    })
    .join("")
}

// Each relative $ORIGIN makes the names longer, so a long list could pass their limit.
type OddLines = List<OddLine> where it.size <= 20

// A split panics unless both files read back with their records and comments.
test "odd lines get through, even above the SOA record" (
  above: OddLines,
  below: OddLines,
  is_last_line_open: Bool,
) {
  var file = "first.proj 6 TXT a\n{odd_text(above)}org. SOA ns admin 1 2 3 4 5\n{odd_text(below)}"
  if is_last_line_open { file = file.trim_end_chars("\n").trim_end_chars("\r") }
  expect split_org(file) succeeds
  expect split_org(file, default_ttl: 7) succeeds
}

test "odd lines get through from an included file too" (
  inside: OddLines,
  below: OddLines,
  is_last_line_open: Bool,
  ending: Ending,
) {
  var included = "first 6 TXT a\n{odd_text(inside)}"
  if is_last_line_open {
    included = included.trim_end_chars("\n").trim_end_chars("\r")
  }

  line = "$INCLUDE f{ending.text}"
  file = "{line}org. SOA ns admin 1 2 3 4 5\nproj TXT a\n{odd_text(below)}{line}"
  expect split_org(file, [("f", included)]) succeeds
  expect split_org(file, [("f", included)], default_ttl: 7) succeeds
}

test "a name that begins like a byte-order mark isn't cut short at the top of the parent" {
  first = each("$INCLUDE f", "$GENERATE 5-6 \u{FEFF}a.pro\\10$ 5 TXT x")
  included = "\n\u{FEFF}a.proi 5 TXT x\nproj TXT x"
  files = split_org("{first}\n@ SOA ns admin 1 2 3 4 5", [("f", included)])
  expect files.parent.records[0].owner == name("\u{FEFF}a.proi.org")
}
