import ./helpers { resolved }
import ./lines { ZoneError }

fn generated(operands: Str) -> List<Text> {
  file = "$GENERATE {operands}"
  parse(lines.read(file)[0]).text().utf8_lossy().lines().map(line => "{line}")
}

test "there's a record for each step that doesn't pass the stop" {
  expect generated("1-2 h$ A 192.0.2.$") == ["h1 A 192.0.2.1", "h2 A 192.0.2.2"]
  expect generated("9-14/2 $ IN 5m TXT x") == ["9 IN 5m TXT x", "11 IN 5m TXT x", "13 IN 5m TXT x"]
  expect generated("0-2147483647/2147483647 $ TXT x") == ["0 TXT x", "2147483647 TXT x"]
}

test "the values are those that counting gives" (start: u8, length: u8, skipped: u8) {
  stop = Int(start) + length
  step = Int(skipped) + 1
  values = List.filled_by(stop + 1, at => at).filter(at => at >= start and (at - start) % step == 0)
  expect generated("{start}-{stop}/{step} $ TXT x") == values.map(value => "{value} TXT x")
}

test "each form of $ is replaced, in the owner and in the data" {
  (form, text) = each(
    (`$`, "26"),
    (`${0}`, "26"),
    (`${-26}`, "0"),
    (`${2147483647}`, "2147483673"),
    (`${1,4}`, "0027"),
    (`${0,1,d}`, "26"),
    (`${0,3,o}`, "032"),
    (`${0,0,x}`, "1a"),
    (`${0,3,X}b`, "01Ab"),
    (`$$`, "$"),
    (`$$$`, "$26"),
    (`$${0}`, `${0}`),
    (`\$`, `\$`),
    (`\${x}`, `\${x}`),
    (`\\$`, `\\26`),
    (`{$}`, `{26}`),
  )
  expect generated("26-26 a{form} TXT {form}") == ["a{text} TXT {text}"]
}

test "a value may be 127 digits wide" {
  expect generated(`7-7 a TXT ${0,127}`) == ["a TXT {"0".repeat(126)}7"]
}

test "quotes around the data are removed" {
  (data, text) = each(
    (`"$ mail"`, "1 mail"),
    (`"\"a $\" \"b\""`, `"a 1" "b"`),
    (`"a\\"`, `a\\`),
    (`"\\\"\;"`, `\\"\;`),
    (`a\"b`, `a\"b`),
    (`alpn="h$"`, `alpn="h1"`),
  )
  expect generated("1-1 a TXT {data} ; a comment") == ["a TXT {text}"]
}

test "an owner never reads as a directive" {
  expect generated("1-1 $$TTL TXT x") == [`\$TTL TXT x`]
}

fn why_refused(operands: Str) -> Text {
  _ = generated(operands) catch ZoneError(e) { return e.message }
  ""
}

test "a bad range is refused" {
  range = each("1", "1-", "-1-2", "2-1", "1-2/0", "1-2/", "1-2/1/1", "+1-2", "1-2-3", "a-b")
  expect why_refused("{range} a TXT x").contains("isn't START-STOP")
  expect why_refused("{each("0-2147483648", "1-2/2147483648")} a TXT x")
    .contains("isn't START-STOP")
}

test "a word too few or too many is refused" {
  operands = each("", "1-2", "1-2 a", "1-2 a TXT", `1-2 a 5 IN "TXT x"`, "1-2 a MX 10 mail")
  expect why_refused(operands).contains("$GENERATE takes")
}

test "other forms in braces are refused" {
  inside =
    each("", "x", "+1", "1,", ",2", "0,-1", "0,128", "0,1,", "0,1,n", "0,1,D", "0,1,dd", "0,1,d,1")
  expect why_refused("1-2 a TXT $\{{inside}}").contains("OFFSET[,WIDTH[,BASE]]")
}

test "so are an open brace, and a sum that's out of range" {
  expect why_refused(`1-2 a${0 TXT }`).contains("never closed")
  expect why_refused(`1-2 a${-2} TXT x`).contains("below zero")
  expect why_refused(`1-2 a TXT ${9223372036854775806}`).contains("too large")
}

// A piece of a $GENERATE line's quoted data, and the text that it gives for the value 7.
table DataPiece     | quoted: Str | text: Str {
  letter            | "a"         | "a"
  value             | `${0}`      | "7"
  space             | " "         | " "
  semicolon         | ";"         | ";"
  escaped_semicolon | `\;`        | `\;`
  backslash         | `\\`        | `\\`
  quote             | `\"`        | `"`
  open              | "("         | "("
  close             | ")"         | ")"
}

// Returns none if the line is refused.
fn only_record(line: Str) -> Text? {
  (resolved(line) catch _ { return none })[0]
}

fn without_layout(text: Str) -> Text { text.replace(" ", "").replace("(", "").replace(")", "") }

// The line is refused exactly when the same record, written by hand, wouldn't hold all of its data.
fn expect_whole_or_refused(pieces: [DataPiece]) {
  text = pieces.map(piece => piece.text).join("")
  quoted = pieces.map(piece => piece.quoted).join("")
  by_hand = only_record("k 5 TXT {text}")
  is_whole = by_hand.map(without_layout) == without_layout("k.org. 5 IN TXT {text}")
  expect only_record("$GENERATE 7-7 k 5 TXT \"{quoted}\"") == if is_whole { by_hand } else { none }
}

test "a generated record holds all of its data, or is refused" (pieces: List<DataPiece>) {
  expect_whole_or_refused(pieces)
}

test "so does one with any four pieces of data" {
  start = [each(DataPiece.all), each(DataPiece.all)]
  for third in DataPiece.all {
    for fourth in DataPiece.all { expect_whole_or_refused(start + [third, fourth]) }
  }
}
