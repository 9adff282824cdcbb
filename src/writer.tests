import ./helpers { name, zone_top }

// Copies the last of these lines of org into a file for proj.org, whose $TTL is the same.
fn moved(text: Str) -> Text {
  file = zone_top + text
  entries = reader.read(file, none)
  var writer = Writer(name("proj.org"), "\n")
  writer.set_default_ttl(60)
  writer.copy_entry(entries[entries.size - 1])
  writer.text.utf8_lossy().trim_prefix("$TTL 60\n").trim_suffix("\n")
}

test "a line that means the same is copied as it is" {
  line = "WWW.proj.org.  in\t1m mx ( 10 ; first\n Mail.org. ) ; second"
  expect moved(line) == line
}

test "relative names are spelled for the new origin, and the rest stays in place" {
  expect moved("WWW.proj  MX ( 10 ; a.proj\n Mail ) ; b")
    == "WWW       MX ( 10 ; a.proj\n Mail.org. ) ; b"
  expect moved("wiki.proj\tRP @ proj") == "wiki\t\tRP org. @"
  expect moved("proj(TXT proj)") == "@   (TXT proj)"
}

test "an owner and a lifetime that were inherited from a line left behind are written out" {
  expect moved("$TTL 5\nns.proj TXT a\n      IN TXT b") == "ns    5 IN TXT b"
}

test "a label that would be special by itself is escaped" {
  expect moved("@.proj CNAME $a.proj") == `\@     CNAME \$a`
  expect moved(`proj CNAME \#.proj`) == "@    CNAME #"
}

test "a name that would be too long under the new origin is written in full" {
  long = ("a".repeat(63) + ".").repeat(3) + "b".repeat(57)
  expect moved("proj CNAME {long}") == "@    CNAME {long}.org."
}
