// The types of record, and where each has names in its data. A name there depends on the origin,
// so a type that isn't listed can only be read in RFC 3597's generic form, which has none.
import ./records { Kind }

// IANA's registry of resource record types.
const registered: Map<Text, Int> = parse_registry("""
  A=1 NS=2 MD=3 MF=4 CNAME=5 SOA=6 MB=7 MG=8 MR=9 NULL=10 WKS=11 PTR=12 HINFO=13 MINFO=14 MX=15
  TXT=16 RP=17 AFSDB=18 X25=19 ISDN=20 RT=21 NSAP=22 NSAP-PTR=23 SIG=24 KEY=25 PX=26 GPOS=27
  AAAA=28 LOC=29 NXT=30 EID=31 NIMLOC=32 SRV=33 ATMA=34 NAPTR=35 KX=36 CERT=37 A6=38 DNAME=39
  SINK=40 APL=42 DS=43 SSHFP=44 IPSECKEY=45 RRSIG=46 NSEC=47 DNSKEY=48 DHCID=49 NSEC3=50
  NSEC3PARAM=51 TLSA=52 SMIMEA=53 HIP=55 NINFO=56 RKEY=57 TALINK=58 CDS=59 CDNSKEY=60
  OPENPGPKEY=61 CSYNC=62 ZONEMD=63 SVCB=64 HTTPS=65 DSYNC=66 HHIT=67 BRID=68 SPF=99 NID=104
  L32=105 L64=106 LP=107 EUI48=108 EUI64=109 URI=256 CAA=257 AVC=258 DOA=259 AMTRELAY=260
  RESINFO=261 WALLET=262 CLA=263 IPN=264 TA=32768 DLV=32769
  """)

// Some servers and DNS hosts have these too.
const unregistered: List<Text> = ["ALIAS", "ANAME", "LUA"]

const time_digits = 14  // YYYYMMDDHHMMSS

fn parse_registry(text: Str) -> Map<Text, Int> {
  var numbers = Map<Text, Int>()
  for pair in text.words() {
    (kind, some(number)) = pair.cut('=') else panic("each type has a number")
    numbers[kind] = number.to_int() else panic("each type has a number")
  }

  numbers
}

// Reads a type by its name, or by its number, as in TYPE2, which is NS.
pub fn parse(word: [u8]) -> Kind? {
  kind = try word.upper_ascii().into_text()
  if is_known(kind) { return kind }
  digits = try kind.strip_prefix("TYPE")
  number = try u16.of(try digits.parse_digits(10))
  for known, known_number in registered {
    if known_number == number { return known }
  }

  "TYPE{number}"
}

pub fn is_known(kind: Str) -> Bool { registered.has(kind) or unregistered.has(kind) }

// Which of these words of a record's data are names. If the data is too short, some of the
// positions are past its end.
pub fn name_positions(kind: Str, words: [[u8]]) -> List<Int> {
  match kind {
    "NS" | "CNAME" | "DNAME" | "PTR" | "NSEC" | "ALIAS" | "ANAME" => [0]
    "MB" | "MD" | "MF" | "MG" | "MR" | "NSAP-PTR" | "NXT" => [0]
    "SOA" | "MINFO" | "RP" | "TALINK" => [0, 1]
    "MX" | "HTTPS" | "SVCB" | "AFSDB" | "KX" | "LP" | "RT" => [1]
    "PX" => [1, 2]
    "SRV" | "DSYNC" => [3]
    "NAPTR" => [5]

    // A SIG may leave out its fourth value, a lifetime, and then has a time there (RFC 2535, 7.2).
    "SIG" if words.get(3) is some(word) and word.size == time_digits => [6]
    "RRSIG" | "SIG" => [7]

    // A gateway of type 3 is a name, and the others are addresses.
    "IPSECKEY" if number_at(words, 1) == 3 => [3]
    "AMTRELAY" if number_at(words, 2) == 3 => [3]

    // Any number of rendezvous servers follow the key.
    "HIP" if words.size > 3 => List.filled_by(words.size - 3, at => at + 3)

    // The name of its prefix follows its suffix. A prefix with no bits is left out, and a suffix
    // with none may be (RFC 2874, 3.1.3).
    "A6" if number_at(words, 0) == 128 and words.size == 2 => [1]
    "A6" if number_at(words, 0) != 0 => [2]
    else => []
  }
}

fn number_at(words: [[u8]], at: Int) -> Int? { (try words.get(at)).parse_digits(10) }

test "a type is read by name or by number" {
  expect parse(each("NS", "ns", "TYPE2", "type002")) == "NS"
  expect parse("type65280") == "TYPE65280"
  expect parse(each("www", "TYPE", "TYPE65536", "")) is none
}
