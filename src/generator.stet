// Turns a $GENERATE line into the lines of its records.
import ./lines { Line, unquote }
import ./reader

type Value = Int where 0 <= it <= 2_147_483_647
type Width = Int where 0 <= it <= 127

type Range { start: Value, stop: Value, step: Value } where start <= stop and step >= 1

table Base  | letter: u8 | radix: Int {
  decimal   | 'd'        | 10
  octal     | 'o'        | 8
  lower_hex | 'x'        | 16
  upper_hex | 'X'        | 16
}

// How a `$` writes the value.
type Format { offset: Int = 0, width: Width = 0, base: Base = :decimal }

type Piece = literal(List<u8>) | value(Format)

pub type Generator { range: Range, pieces: List<Piece> }

const usage = "$GENERATE takes START-STOP[/STEP] OWNER [TTL] [CLASS] TYPE DATA, with quotes around DATA of several words"

pub fn parse(line: Line) -> Generator {
  words = line.words.map(word => word.text)
  if words.size < 3 { fail line.error(usage) }
  range = parse_range(words[1]) else fail line.error(
    "{words[1].utf8_lossy()} isn't START-STOP[/STEP], with START at most STOP, STEP at least 1 and none above 2147483647"
  )

  (_, [_, data]) = reader.read_ttl_and_class(line, words[3..]) else fail line.error(usage)
  between = concat([" ", words[3..words.size - 1].join(" "), " "])
  pieces = parse_pieces(line, words[2], range)
    + [Piece.literal(between)]
    + parse_pieces(line, unquote(data), range)

  Generator { range, pieces }
}

pub fn Generator.line_count(self) -> Int {
  // The last value doesn't pass the stop, and one more would.
  claim @range.start + (result - 1) * @range.step <= @range.stop
  claim @range.start + result * @range.step > @range.stop

  (@range.stop - @range.start) / @range.step + 1
}

// A line for each record.
pub fn Generator.text(self) -> List<u8> {
  var text = List<u8>()
  for at in 0..@line_count() {
    line = @line_for(@range.start + at * @range.step)

    // Such an owner would be taken for a directive.
    if line.starts_with("$") { text.push('\\') }
    text.extend(line)
    text.push('\n')
  }

  text
}

fn Generator.line_for(self, value: Int) -> List<u8> {
  var line = List<u8>()
  for piece in @pieces {
    match piece {
      :literal(bytes) => line.extend(bytes)
      :value(format) => line.extend(format.spell(value))
    }
  }

  line
}

fn Format.spell(self, value: Int) -> Text {
  digits = (value + @offset).to_radix(@base.radix, @width)
  if @base is :upper_hex { digits.upper_ascii() } else { digits }
}

fn parse_range(word: [u8]) -> Range? {
  (ends, stride) = word.cut('/')
  (first, last) = ends.cut('-')
  start = try parse_value(first)
  stop = try parse_value(try last)
  step = if stride is some(digits) { try parse_value(digits) } else { 1 }
  if start <= stop and step >= 1 { Range { start, stop, step } } else { none }
}

fn parse_value(digits: [u8]) -> Value? { Value.of(try digits.parse_digits(10)) }

fn parse_pieces(line: Line, template: [u8], range: Range) -> List<Piece> {
  var pieces = List<Piece>(), literal = List<u8>(), rest = template
  while not rest.is_empty() {
    var size: Size = 1
    match rest {
      ['\\', _, ..] => {
        size = 2
        literal.extend(rest[..size])
      }
      ['$', '$', ..] => {
        size = 2
        literal.push('$')
      }
      ['$', '{', ..] => {
        size = (rest.find('}') else fail line.error("a $\{ is never closed")) + 1
        pieces += [
          :literal(replace(edit literal, [])),
          :value(read_format(line, rest[..size], range)),
        ]
      }
      ['$', ..] => pieces += [:literal(replace(edit literal, [])), :value(Format {})]
      else => literal.push(rest[0])
    }

    rest = rest[size..]
  }

  pieces + [Piece.literal(literal)]
}

// `form` has its `$` and its braces.
fn read_format(line: Line, form: [u8], range: Range) -> Format {
  format = parse_format(form[2..form.size - 1]) else fail line.error(
    "{form.utf8_lossy()} isn't $\{OFFSET[,WIDTH[,BASE]]}, with a WIDTH of at most 127 and a BASE of d, o, x or X"
  )

  if format.offset < -range.start {
    fail line.error("{form.utf8_lossy()} gives a sum below zero")
  }

  if format.offset.checked_add(range.stop) is none {
    fail line.error("{form.utf8_lossy()} gives a sum that's too large")
  }

  format
}

fn parse_format(text: [u8]) -> Format? {
  parts = text.split(',').list()
  if parts.size > 3 or parts[0].starts_with("+") { return none }
  var format = Format { offset: try parts[0].to_int() }
  if parts.get(1) is some(width) { format.width = try Width.of(try width.parse_digits(10)) }
  if parts.get(2) is some(name) {
    format.base = try Base.all.first_where(base => name == [base.letter])
  }

  format
}
