fn full(word: Str) -> Name { parse(word, Name.root()) }

test "a name without a final dot takes the origin" {
  origin = full("example.org")
  expect "{parse("www", origin)}" == "www.example.org."
  expect "{parse("www.", origin)}" == "www."
  expect "{parse(`www\.`, origin)}" == `www\..example.org.`
  expect parse("@", origin) == origin
  expect "{parse(".", origin)}" == "."
  expect parse(each("www", "@"), none) fails :no_origin
}

test "capitals and escapes don't make a different name" {
  expect full(each("PROJ.Org", `\112roj.org`, `\080\roj.org.`)) == full("proj.org")
}

test "names are matched by whole labels" {
  proj = full("proj.example.org")
  expect proj.is_within(proj) and not proj.is_below(proj)
  expect full("a.b.PROJ.example.org").is_below(proj)
  for other in [
    "myproj.example.org",
    `my\.proj.example.org`,
    "example.org",
    "proj.example.org.uk",
  ] {
    expect not full(other).is_within(proj)
  }
}

test "malformed names are refused" {
  expect full(each("", "a..b", ".a", "..")) fails :empty_label
  expect full(each(`a\`, `a\25`, `a\256`, `\1a1`)) fails :bad_escape
  expect full(each("a b", `"a"`)) fails :bad_character
}

test "labels and names may be as long as DNS allows, and no longer" {
  longest = "a".repeat(63) + "."
  expect full(longest.repeat(3) + "b".repeat(61)).labels.size == 4
  expect full(longest.repeat(3) + "b".repeat(62)) fails :long_name
  expect full("a" + longest) fails :long_label
}

test "a wildcard's whole first label is a star" {
  expect full(each("*", "*.org", `\*.org`)).is_wildcard()
  expect not full(each(".", "*a.org", "a*.org", "a.*.org")).is_wildcard()
}

test "a host name has only letters, digits, hyphens and underscores, in any label" {
  allowed = "abcdefghijklmnopqrstuvwxyzABCDEFGHIJKLMNOPQRSTUVWXYZ0123456789-_"
  byte = u8(each(0..256))
  label = "a\\{Int(byte).zero_pad(3)}a"
  expect full(each("{label}.b.c", "b.{label}.c", "b.c.{label}")).is_host_name()
    == allowed.bytes.has(byte)
}

test "a host name may hold numbers, but isn't an address or the root" {
  expect full(each("ns1", "1.ns.org", "ns.2.0.192.in-addr.arpa", "ns.xn--p1ai")).is_host_name()
  expect not full(each("192.0.2.53", "192.0.2.53.", "53", ".")).is_host_name()
}

test "a name that's spelled for another origin keeps its capitals" {
  name = parse("WWW.Proj", full("example.org"))
  expect name.respell("WWW.Proj", full("proj.example.org")) == "WWW"
  expect name.respell("WWW.Proj", full("other.org")) == "WWW.Proj.example.org."
  expect name.respell("WWW.Proj", name) == "@"
}

test "a label of any byte reads back as it was spelled" {
  name = Name { labels: [[u8(each(0..256)).lower_ascii()], ['x']] }
  origin = full(each(".", "x", "y"))
  expect parse(name.spell(origin), origin) == name
}
