// The check on every run finds names by the same table as the split, so it can't see a slip there.
// These samples follow each type's own definition, and are compared as plain text.
import ./helpers { request_for, resolved, server, zone_top }
import ./reader
import ./splitter

// A type's number, if it has one, its name and some data. Each % is a name.
const samples: Str = """
  1 A 192.0.2.1
  2 NS %
  3 MD %
  4 MF %
  5 CNAME %
  6 SOA % % 1 2 3 4 5
  7 MB %
  8 MG %
  9 MR %
  10 NULL \\# 1 00
  11 WKS 192.0.2.1 tcp smtp
  12 PTR %
  13 HINFO pc linux
  14 MINFO % %
  15 MX 10 %
  16 TXT www @ proj
  17 RP % %
  18 AFSDB 1 %
  19 X25 311061700956
  20 ISDN 150862028003217 004
  21 RT 10 %
  22 NSAP 0x47.0005.80
  23 NSAP-PTR %
  24 SIG A 5 3 60 20270201000000 20270101000000 7 % c2ln c2ln
  24 SIG A 5 3 20270201000000 20270101000000 7 % c2ln c2ln
  25 KEY 256 3 5 a2V5
  26 PX 10 % %
  27 GPOS -32.6882 116.8652 10.0
  28 AAAA 2001:db8::1
  29 LOC 52 22 23 N 4 53 32 E -2m
  30 NXT % A MX
  31 EID 12AB
  32 NIMLOC 32AB
  33 SRV 0 5 443 %
  34 ATMA +61200000000
  35 NAPTR 100 10 "s" "SIP+D2U" "" %
  36 KX 10 %
  37 CERT PGP 0 0 a2V5
  38 A6 0 2001:db8::1
  38 A6 64 ::1 %
  38 A6 128 %
  38 A6 128 :: %
  39 DNAME %
  40 SINK 1 0 0 a2V5
  42 APL 1:192.0.2.0/24 !2:2001:db8::/32
  43 DS 7 13 2 12AB
  44 SSHFP 4 2 12AB
  45 IPSECKEY 3 0 3 . a2V5
  45 IPSECKEY 3 1 3 192.0.2.1 a2V5
  45 IPSECKEY 3 2 3 2001:db8::1 a2V5
  45 IPSECKEY 10 3 2 % a2V5
  46 RRSIG A 13 3 60 20270201000000 20270101000000 7 % c2ln c2ln
  47 NSEC % A MX
  48 DNSKEY 257 3 13 a2V5
  49 DHCID a2V5
  50 NSEC3 1 0 0 - 2t7b4g4vsa5smi47k61mv5bv1a22bojr A
  51 NSEC3PARAM 1 0 0 -
  52 TLSA 3 1 1 12AB
  53 SMIMEA 3 1 1 12AB
  55 HIP 2 12AB a2V5
  55 HIP 2 12AB a2V5 %
  55 HIP 2 12AB a2V5 % % %
  56 NINFO open
  57 RKEY 0 1 7 a2V5
  58 TALINK % %
  59 CDS 7 13 2 12AB
  60 CDNSKEY 257 3 13 a2V5
  61 OPENPGPKEY a2V5
  62 CSYNC 66 3 A NS
  63 ZONEMD 1 1 1 12AB
  64 SVCB 1 % port=53
  65 HTTPS 1 % alpn=h2
  66 DSYNC CDS NOTIFY 53 %
  67 HHIT a2V5
  68 BRID a2V5
  99 SPF v=spf1 -all
  104 NID 10 0014:4fff:ff20:ee64
  105 L32 10 10.1.2.0
  106 L64 10 2001:0db8:1140:1000
  107 LP 10 %
  108 EUI48 00-00-5e-00-53-2a
  109 EUI64 00-00-5e-ef-10-00-00-2a
  256 URI 10 1 "https://proj.org/"
  257 CAA 0 issue ca
  258 AVC app-name:wiki
  259 DOA 0 1 2 "" a2V5
  260 AMTRELAY 3 0 0 .
  260 AMTRELAY 3 0 1 192.0.2.1
  260 AMTRELAY 3 1 2 2001:db8::1
  260 AMTRELAY 10 1 3 %
  261 RESINFO qnamemin exterr=15
  262 WALLET BTC bc1q
  263 CLA TCP-V4-V7
  264 IPN 977000
  32768 TA 7 13 2 12AB
  32769 DLV 7 13 2 12AB
  - ALIAS %
  - ANAME %
  - LUA A "pickrandom()"
  """

type Sample { number: Int?, kind: Text, data: Text }

fn all_samples() -> List<Sample> {
  samples.lines().map(line => {
    words = line.words().list()
    Sample { number: words[0].to_int(), kind: words[1], data: words[2..].join(" ") }
  })
}

// The sample's type and data, with this for each name.
fn Sample.with_names(self, name: Str) -> Text { "{@kind} {@data.replace("%", name)}" }

test "every known type has a sample, so none is added without a look at its names" {
  expect Set.of(all_samples().map(sample => sample.kind))
    == Set.of(registered.keys() + unregistered)
}

test "each type's number stands for that type" {
  for sample in all_samples() {
    if sample.number is some(number) { expect parse("TYPE{number}") == sample.kind }
  }
}

test "in each type, the origin is added to the names and to nothing else" {
  for sample in all_samples() {
    expect resolved("a 60 {sample.with_names("n")}")
      == ["a.org. 60 IN {sample.with_names("n.org.")}"]
  }
}

test "a moved record of each type still has the same names" {
  (before, after) = each(("n", "n.org."), ("n.proj", "n"), ("@", "org."), ("proj", "@"))
  for sample in all_samples() {
    if sample.kind == "SOA" { continue }  // A zone has only one, which never moves.
    file = "{zone_top}a.proj {sample.with_names(before)}\n"
    files = splitter.split(reader.read(file, none), none, request_for([server("a.net")]))
    expect files.child.text.utf8_lossy().lines().last() == "a      {sample.with_names(after)}"
  }
}
