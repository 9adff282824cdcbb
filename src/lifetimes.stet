// How long a record may be cached, in seconds. The limit is from RFC 2181, section 8.
pub type Ttl = Int where 0 <= it <= 2_147_483_647

pub const ttl_help = "a lifetime such as 300 or 1h30m, of at most 2147483647 seconds"

const digits = ascii_set("0123456789")

table seconds_in(unit: u8) -> Ttl? {
  's'  => 1
  'm'  => 60
  'h'  => 3600
  'd'  => 86_400
  'w'  => 604_800
  else => none
}

// Reads plain seconds, or counts that each have a unit, as in 1h30m.
pub fn parse(word: [u8]) -> Ttl? {
  if word.skip(0, digits) == word.size { return parse_count(word) }

  var total: Ttl = 0, rest = word
  while not rest.is_empty() {
    end = rest.skip(0, digits)
    count = try parse_count(rest[..end])
    unit = try rest.get(end)
    seconds = try seconds_in(unit.lower_ascii())
    total = try Ttl.of(total + count * seconds)
    rest = rest[end + 1..]
  }

  total
}

fn parse_count(word: [u8]) -> Ttl? { Ttl.of(try word.parse_digits(10)) }

test "seconds and units" {
  expect parse("0") == 0
  expect parse("2147483647") == 2_147_483_647
  expect parse("1W2d3H4m5s") == 788_645
}

test "what's malformed or too long isn't a lifetime" {
  expect parse(each("", "h", "1h30", "1y", "-1", "+1", "1.5h")) is none
  expect parse(each("2147483648", "3551w", "2147483647s1s", "99999999999999999999w")) is none
}
