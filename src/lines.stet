// Cuts a zone file into lines and words. It works on bytes, since old comments often aren't UTF-8.

const blanks = ascii_set(" \t")
const separators = ascii_set(" \t\r\n();")
pub const byte_order_mark: [u8; 3] = [0xEF, 0xBB, 0xBF]

// Where a line is. `file` is the included file that has it, and none for the zone's own.
pub data Place { file: Text?, line: Int }

// The place as FILE:LINE. `zone` is the name of the zone's own file.
pub fn Place.spell(self, zone: Str) -> Text { "{@file else zone}:{@line}" }

// A mistake in a zone file.
pub data ZoneError { place: Place, message: Text }

pub fn ZoneError.spell(self, zone: Str) -> Text { "{@place.spell(zone)}: {@message}" }

pub fn Place.error(self, message: Str) -> ZoneError { ZoneError { place: self, message } }

// A word with its quotes and escapes, and its offset in its line's text.
pub data Word { text: [u8], at: Size }

// One line, or several that parentheses join, with any lines below that continue its comment, so
// that nothing can come between them. `text` is all of it, with its line ending.
pub data Line {
  file: Str?,  // This is as in a Place.
  number: Int,
  text: [u8],
  words: List<Word> = [],
  comments: List<[u8]> = [],
  has_continued_comment: Bool = false,
}

pub fn Line.empty() -> Line { Line { file: none, number: 0, text: [] } }

pub fn Line.is_indented(self) -> Bool { @text.first() is some(byte) and blanks.has(byte) }

// A record's owner, if it's written, and the blanks after it.
pub fn Line.owner_column(self) -> [u8] {
  owner_end = if @is_indented() { 0 } else { @words[0].text.size }
  @text[..@text.skip(owner_end, blanks)]
}

pub fn Line.is_blank(self) -> Bool { @words.is_empty() and @comments.is_empty() }

pub fn Line.is_comment(self) -> Bool { @words.is_empty() and not @comments.is_empty() }

pub fn Line.is_directive(self) -> Bool {
  @words.first() is some(word) and word.text.starts_with("$")
}

// An indented comment continues one that stands beside the record or directive directly above it.
fn Line.continues_comment_of(self, above: Line) -> Bool {
  @is_comment() and @is_indented() and not above.words.is_empty() and not above.comments.is_empty()
}

pub fn Line.place(self) -> Place { Place { file: @file, line: @number } }

pub fn Line.error(self, message: Str) -> ZoneError { @place().error(message) }

// `file` is the name of the included file that has this text, if it isn't the zone's own.
pub fn read(text: [u8], file: Str? = none) -> List<Line> {
  var lines = List<Line>(), number = 1
  var rest = text
  while rest.strip_prefix(byte_order_mark) is some(after) { rest = after }

  // The text from the start of the latest line, which grows by taking a longer slice of this.
  var from_latest = rest
  while not rest.is_empty() {
    line = first_line(rest, file, number)
    size = line.text.size
    number += line.text.count(byte => byte == '\n')
    if edit lines.last() is some(latest) and line.continues_comment_of(latest) {
      latest.text = from_latest[..latest.text.size + size]
      latest.comments.extend(line.comments)
      latest.has_continued_comment = true
    } else {
      lines.push(line)
      from_latest = rest
    }

    rest = rest[size..]
  }

  lines
}

// How many lines an editor would show, with no regard for parentheses.
pub fn count(file: [u8]) -> Int {
  file.count(byte => byte == '\n') + Int(not file.is_empty() and not file.ends_with("\n"))
}

// Reads lines that a directive made, which all get its file and number. They have no line endings.
pub fn read_generated(text: [u8], file: Str?, number: Int) -> List<Line> {
  // No part of what was generated is set aside as a comment.
  claim if succeeds { result.all(line => line.comments.is_empty()) }

  text.trim_end_chars("\n")
    .split('\n')
    .map(line => first_line(line, file, number, is_generated: true))
}

fn first_line(text: [u8], file: Str?, number: Int, is_generated: Bool = false) -> Line {
  var line = Line { file, number, text }
  var at: Size = 0, depth = 0
  while at < text.size {
    start = at
    at += 1
    match text[start] {
      '\n' if depth == 0 => break
      '\r' if text.get(at) != '\n' => fail line.error("a carriage return has no line feed after it")
      ' ' | '\t' | '\r' | '\n' => {}
      '(' if start == 0 => fail line.error("a ( can't begin a line")
      '(' => depth += 1
      ')' if depth == 0 => fail line.error("a ) has no ( before it")
      ')' => depth -= 1
      ';' if is_generated =>
        fail line.error(`a ; in DATA would begin a comment, so put \" around the text`)
      ';' => {
        at = start + text[start..].find_or_end('\n')
        line.comments.push(text[start..at].trim_end_chars("\r"))
      }
      else => {
        word = first_word(text[start..], line)
        line.words.push(Word { text: word, at: start })
        at = start + word.size
      }
    }
  }

  if depth > 0 { fail line.error("a ( is never closed") }
  line.text = text[..at]
  line
}

// A quote may open in the middle of a word, as in `alpn="h2,h3"`. The closing quote ends the word.
fn first_word(text: [u8], line: Line) -> [u8] {
  from text

  var is_quoted = false, is_escaped = false
  for at, byte in text {
    if not is_quoted and not is_escaped and separators.has(byte) { return text[..at] }
    match byte {
      '\r' | '\n' => break
      _ if is_escaped => is_escaped = false
      '\\' => is_escaped = true
      '"' if is_quoted => return text[..at + 1]
      '"' => is_quoted = true
      else => {}
    }
  }

  if is_quoted { fail line.error("a quote isn't closed on its own line") }
  if is_escaped { fail line.error("a line ends in a backslash") }
  text
}

// A word without the quotes around it, inside which `\"` gives a quote. Other escapes are kept.
pub fn unquote(word: [u8]) -> List<u8> {
  // The closing quote ends a word, so each one before it has a backslash of its own.
  if word.starts_with("\"") { word[1..word.size - 1].replace(`\"`, `"`) } else { word }
}
