import ./helpers { name, shown, split_org }

test "a record that inherited its lifetime from one that moved keeps it" {
  files =
    split_org("@ 60 SOA ns admin 1 2 3 4 5\nproj 7 TXT a\nwww TXT b\nmail TXT c\nx.proj TXT d")
  expect files.parent.text.utf8_lossy() == """
    @ 60 SOA ns admin 1 2 3 4 5
    ; proj.org. is delegated to its own name servers
    proj\t60\tIN\tNS\ta.net.
    www 7 TXT b
    mail TXT c

    """
  expect files.child.text.utf8_lossy() == """
    $ORIGIN proj.org.
    $TTL 60
    @\t60\tIN\tSOA\ta.net. admin.org. 1 2 3 4 5
    @\t60\tIN\tNS\ta.net.

    @    7 TXT a
    $TTL 7
    x      TXT d

    """
}

test "a $GENERATE line is divided between the files, each record by its own name" {
  // \106 is j.
  files = split_org("@ 60 SOA ns admin 1 2 3 4 5\n" + `$GENERATE 5-7 a.pro\10$ TXT x`)
  expect shown(files.child.records[2..]) == ["a.proj 60 IN TXT x"]
  expect shown(files.parent.records[1..])
    == ["a.proi 60 IN TXT x", "proj 60 IN NS a.net.", "a.prok 60 IN TXT x"]
}

// Parts of lines that are valid but unusual. The model's zones are tidier than these.
table OddName | text: Str {
  apex        | "@"
  root        | "."
  proj        | "Proj"
  full        | "proj.org."
  wildcard    | "*.proj"
  at_sign     | "@.proj"
  dollar      | `\$TTL.proj`
  generic     | `\#.proj`
  number      | "300.proj"
  class       | "in.proj"
  separators  | `\;\ \(\".proj`
  marked      | "\u{FEFF}.proj"
  outside     | "www"
}

table Gap | text: Str {
  space   | " "
  tab     | "\t"
  empty   | "()"
  wrapped | "(;\n)"
  windows | " (\r\n\r\n) "
}

table Ending | text: Str {
  plain      | "\n"
  windows    | "\r\n"
  comment    | ";\n"
  returns    | ";\r;\r\r\n"
  indented   | "\n ;\n"
  continued  | ";\n ;\r\n (;\n)\n"
  blank      | "\n \t\n"
  grouped    | "\n (;\n)\n"
  empty      | "\n ()\n"
}

type OddLine =
  | record(owner: OddName?, has_ttl: Bool, Gap, target: OddName, Ending)
  | origin(is_org: Bool, Ending)
  | default_ttl(Ending)

fn odd_text(lines: [OddLine]) -> Text {
  lines
    .map(line => match line {
      :record(owner, has_ttl, gap, target, ending) => {
        start = owner?.text else " "
        ttl = if has_ttl { "7{gap.text}" } else { "" }
        "{start}{gap.text}{ttl}RP{gap.text}{target.text}{gap.text}{target.text}{ending.text}"
      }
      :origin(is_org, ending) => "$ORIGIN {if is_org { "org." } else { "proj" }}{ending.text}"
      :default_ttl(ending) => "$TTL 8{ending.text}"
    })
    .join("")
}

// Each relative $ORIGIN makes the names longer, so a long list could pass their limit.
type OddLines = List<OddLine> where it.size <= 20

// A split panics unless both files read back with their records and comments.
test "odd lines get through, even above the SOA record" (
  above: OddLines,
  below: OddLines,
  is_last_line_open: Bool,
) {
  var file = "first.proj 6 TXT a\n{odd_text(above)}org. SOA ns admin 1 2 3 4 5\n{odd_text(below)}"
  if is_last_line_open { file = file.trim_end_chars("\n").trim_end_chars("\r") }
  expect split_org(file) succeeds
  expect split_org(file, default_ttl: 7) succeeds
}

test "odd lines get through from an included file too" (
  inside: OddLines,
  below: OddLines,
  is_last_line_open: Bool,
  ending: Ending,
) {
  var included = "first 6 TXT a\n{odd_text(inside)}"
  if is_last_line_open {
    included = included.trim_end_chars("\n").trim_end_chars("\r")
  }

  line = "$INCLUDE f{ending.text}"
  file = "{line}org. SOA ns admin 1 2 3 4 5\nproj TXT a\n{odd_text(below)}{line}"
  expect split_org(file, [("f", included)]) succeeds
  expect split_org(file, [("f", included)], default_ttl: 7) succeeds
}

test "a name that begins like a byte-order mark isn't cut short at the top of the parent" {
  first = each("$INCLUDE f", "$GENERATE 5-6 \u{FEFF}a.pro\\10$ 5 TXT x")
  included = "\n\u{FEFF}a.proi 5 TXT x\nproj TXT x"
  files = split_org("{first}\n@ SOA ns admin 1 2 3 4 5", [("f", included)])
  expect files.parent.records[0].owner == name("\u{FEFF}a.proi.org")
}
