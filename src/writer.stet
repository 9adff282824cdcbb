// Builds a zone file from another's lines. It tracks what a reader would inherit at each point, and
// changes a line only where it would otherwise mean something else.
import ./lifetimes { Ttl }
import ./lines { Line, byte_order_mark }
import ./names { Name }
import ./reader { Context, Entry }
import ./records { Record }

const tab_width = 8

pub type Writer {
  pub readonly text: List<u8> = [],
  context: Context,
  newline: Text,
  ends_in_blank_line: Bool = true,
}

pub fn Writer.new(origin: Name?, newline: Str) -> Writer {
  Writer { context: Context(origin), newline }
}

pub fn Writer.copy_entry(edit self, entry: Entry) {
  if entry.meaning is :record(record, states_ttl) {
    needs_ttl = @context.needs_ttl(record, states_ttl)
    @add_line(adapt(entry.line, record, @context, needs_ttl))
    @context.advance(:record(record, states_ttl: states_ttl or needs_ttl))
  } else {
    @add_line(entry.line.text)
    @context.advance(entry.meaning)
  }
}

// Takes note of a line that a reader will get from a directive.
pub fn Writer.pass_over(edit self, entry: Entry) { @context.advance(entry.meaning) }

pub fn Writer.add_record(edit self, record: Record) {
  @add_line(record.spell(@context.origin))
  @context.advance(:record(record, states_ttl: true))
}

pub fn Writer.set_origin(edit self, origin: Name) {
  if @context.origin == origin { return }
  @add_line("$ORIGIN {origin}")
  @context.advance(:origin(origin))
}

pub fn Writer.set_default_ttl(edit self, ttl: Ttl) {
  if @context.default_ttl == ttl { return }
  @add_line("$TTL {ttl}")
  @context.advance(:default_ttl(ttl))
}

pub fn Writer.add_comment(edit self, comment: [u8]) {
  require comment.starts_with(";") and not comment.has('\n')

  @add_line(comment)
}

// Adds a blank line, unless there's one already.
pub fn Writer.end_paragraph(edit self) {
  if not @ends_in_blank_line { @add_line("") }
}

fn Writer.add_line(edit self, line: [u8]) {
  // At the top of a file, a reader would drop that part of the line's owner.
  if @text.is_empty() and line.starts_with(byte_order_mark) { @text.extend(@newline) }
  @text.extend(line)
  if not line.ends_with("\n") { @text.extend(@newline) }
  @ends_in_blank_line = line.trim().is_empty()
}

// The line, with whatever it takes to mean `record` in this context.
fn adapt(line: Line, record: Record, context: Context, needs_ttl: Bool) -> List<u8> {
  var text = List<u8>()
  var copied: Size = 0
  if new_owner(line, record.owner, context) is some(owner) {
    copied = line.owner_column().size
    text = fit_column(owner, line.owner_column())
  }

  if needs_ttl {
    after_owner = line.words[if line.is_indented() { 0 } else { 1 }]
    text.extend(line.text[copied..after_owner.at])
    text.extend("{record.ttl} ")
    copied = after_owner.at
  }

  for at, word in line.words.last_items(record.fields.size) {
    :name(name) = record.fields[at] else continue
    spelling = new_spelling(word.text, name, context) else continue
    text.extend(line.text[copied..word.at])
    text.extend(spelling)
    copied = word.at + word.text.size
  }

  text + line.text[copied..]
}

// Returns none if the line already has the right owner.
fn new_owner(line: Line, owner: Name, context: Context) -> Text? {
  if not line.is_indented() { return new_spelling(line.words[0].text, owner, context) }
  if context.owner == owner { none } else { owner.spell(context.origin) }
}

// Returns none if the word still means that name.
fn new_spelling(word: [u8], name: Name, context: Context) -> Text? {
  is_unchanged = (names.parse(word, context.origin) == name) catch _ { false }
  if is_unchanged { none } else { name.respell(word, context.origin) }
}

// Pads an owner to the width of the column that it replaces, so that the rest stays lined up.
fn fit_column(owner: [u8], column: [u8]) -> List<u8> {
  filler: u8 = if column.ends_with("\t") { '\t' } else { ' ' }
  wanted = width(column)
  var text = owner + [filler]
  var reached = width(text)
  while reached < wanted {
    text.push(filler)
    reached = width_after(reached, filler)
  }

  text
}

fn width(text: [u8]) -> Int {
  var total = 0
  for byte in text { total = width_after(total, byte) }
  total
}

fn width_after(before: Int, byte: u8) -> Int {
  if byte == '\t' { (before + 1).round_up(tab_width) } else { before + 1 }
}
