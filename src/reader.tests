import ./helpers { records_of, resolved }
import ./lines { ZoneError }

fn lifetimes_in(file: Str) -> List<Ttl> { records_of(file, Name.root()).map(record => record.ttl) }

test "an indented record keeps the last owner, even past a new origin" {
  expect resolved("www 5 CNAME a\n$origin example\n CNAME a\n@ in 6 mx 10 @\n") == [
    "www.org. 5 IN CNAME a.org.",
    "www.org. 5 IN CNAME a.example.org.",
    "example.org. 6 IN MX 10 example.org.",
  ]
}

test "a lifetime comes from $TTL, or else from the record above" {
  expect lifetimes_in("a 5 TXT x\nb TXT x\nc 6 TXT x\nd TXT x") == [5, 5, 6, 6]
  expect lifetimes_in("$TTL 1h\na 5 TXT x\nb TXT x\n$TTL 7\nc TXT x") == [5, 3600, 7]
}

test "an SOA record with nothing to inherit sets the default from its last field" {
  expect lifetimes_in("@ SOA a b 1 2 3 4 1m\na 5 TXT x\nb TXT x") == [60, 5, 60]
  expect lifetimes_in("@ 9 SOA a b 1 2 3 4 1m\na 5 TXT x\nb TXT x") == [9, 5, 5]
}

test "generated records pass on their lifetime, but not their owner" {
  expect resolved("a 5 TXT x\n$generate 1-2 b$ 6 CNAME c$\n TXT y") == [
    "a.org. 5 IN TXT x",
    "b1.org. 6 IN CNAME c1.org.",
    "b2.org. 6 IN CNAME c2.org.",
    "a.org. 6 IN TXT y",
  ]
}

test "an owner may look like a lifetime, a class or a type" {
  owner = each("300", "in", "mx")
  expect resolved("{owner} 5 TXT x") == ["{owner}.org. 5 IN TXT x"]
}

test "the origin is added to the names in a record's data, and to nothing else" {
  // Each % is a name.
  data = each(
    "NS %",
    "CNAME %",
    "DNAME %",
    "PTR %",
    "ALIAS %",
    "MX 10 %",
    "SRV 1 2 3 %",
    "RP % %",
    "SOA % % 1 2 3 4 5",
    `NAPTR 1 2 "u" "a b" "" %`,
    `HTTPS 1 % alpn="h2"`,
    "SVCB 0 %",
    "AFSDB 1 %",
    "KX 1 %",
    "PX 1 % %",
    "DSYNC CDS NOTIFY 53 %",
    "NSEC % A MX",
    "RRSIG A 13 2 5 2 1 7 % c2ln",
    "IPSECKEY 1 3 2 % a2V5",
    "IPSECKEY 1 1 2 192.0.2.1 a2V5",
    "AMTRELAY 1 0 3 %",
    "AMTRELAY 1 0 1 192.0.2.1",
    "HIP 2 AB a2V5 % %",
    "HIP 2 AB a2V5",
    "A6 64 ::1 %",
    "A6 0 ::1",
    "A6 128 %",
    "TXT www @",
    `CAA 0 issue "ca"`,
    `TYPE999 \# 1 00`,
    `PTR \# 1 00`,
  )
  expect resolved("a 5 {data.replace("%", "n")}") == ["a.org. 5 IN {data.replace("%", "n.org.")}"]
}

test "a line that can't be understood is refused, with its number and the reason" {
  (line, reason) = each(
    ("$INCLUDE more", "needs --directory"),
    ("$INCLUDE", "takes FILE [ORIGIN]"),
    (`$INCLUDE ""`, "takes FILE [ORIGIN]"),
    ("$INCLUDE a b c", "takes FILE [ORIGIN]"),
    ("$GENERATE 9-1 h$ 5 A 192.0.2.$", "isn't START-STOP"),
    ("$GENERATE 250-260 h$ 5 A 192.0.2.$", "192.0.2.256 isn't an address"),
    (`$GENERATE 1-2 h$ 5 TXT "( a"`, "never closed"),
    (`$GENERATE 1-2 h$ 5 TXT "\"a"`, "isn't closed"),
    (`$GENERATE 1-2 h$ 5 TXT "(a; b)"`, `put \" around the text`),
    (`$GENERATE 1-2 h$ 5 TXT ""`, "has no data"),
    ("$GENERATE 1-2 h$ CH TXT", "nor the class IN"),
    ("$GENERATE 0-2147483647 h$ 5 TXT x", "only 1,000,000 lines"),
    ("$ORIGIN", "takes one value"),
    ("$TLL 5", "isn't a known directive"),
    (" 5 TXT x", "has no name"),
    ("a TXT x", "has no lifetime"),
    ("a 2147483648 TXT x", "isn't a lifetime"),
    ("a 5 IN", "has no type"),
    ("a 5 TXT", "has no data"),
    ("a 5 CNAM b", "neither a known type"),
    ("a 5 CH TXT b", "nor the class IN"),
    ("a 5 TYPE999 b", "has to begin with"),
    ("a 5 A6 0.proj", "too few values"),
    ("a 5 MX mail", "too few values"),
    ("a 5 NS b c", "takes 1 value"),
    (`a 5 NS \# 1 00`, "takes 1 value"),
    ("a 5 A ::1", "isn't an address"),
    ("a 5 CNAME b..c", "empty label"),
  )
  _ = resolved("; first\n{line}\n") catch ZoneError(e) {
    expect e.place.line == 2 and e.message.contains(reason)
    return
  }

  expect false
}
