// Works out what each line of a zone file means (RFC 1035, section 5, and RFC 2308, section 4).
import addr
import ./expansions { Expansions, no_expansions, read_include }
import ./kinds
import ./lifetimes { Ttl, ttl_help }
import ./lines { Line, Place }
import ./names { Name }
import ./records { Field, Kind, Record, address_kind }
import ./rules { comments_of }

pub type Meaning =
  | record(Record, states_ttl: Bool)
  | origin(Name)
  | default_ttl(Ttl)
  | start(Source, origin: Name?)  // An $INCLUDE or $GENERATE line. What it yields comes next.
  | end(origin: Name?)  // An empty line that's put after those, with the origin that comes back.
  | nothing  // The line is blank, or only a comment.

// A comment, from its semicolon to the end of its line.
pub type Comment = List<u8>

// Each $INCLUDE or $GENERATE line that's read gets the next number, from 1.
pub data Source { id: Int, place: Place }

pub const zone_source_id = 0

// `source_id` is that of the directive that yielded the line, or else `zone_source_id`.
pub data Entry { line: Line, meaning: Meaning, source_id: Int }

// What a line inherits from those above it.
pub type Context {
  pub readonly origin: Name?,
  pub readonly owner: Name? = none,
  pub readonly default_ttl: Ttl? = none,
  last_ttl: Ttl? = none,
  outer_owners: List<Name?> = [],  // The owner at each `start` that hasn't ended.
}

pub fn Context.new(origin: Name?) -> Context { Context { origin } }

// The lifetime of a record that states none. As in BIND, an SOA record that has nothing to inherit
// uses its own last field.
pub fn Context.inherited_ttl(self, kind: Str, fields: [Field]) -> Ttl? {
  if (@default_ttl else @last_ttl) is some(ttl) { return ttl }
  if kind == "SOA" and fields.last() is some(:literal(word)) { lifetimes.parse(word) } else { none }
}

// Whether the record's line would take another lifetime here, unless one were added to it.
pub fn Context.needs_ttl(self, record: Record, states_ttl: Bool) -> Bool {
  not states_ttl and @inherited_ttl(record.kind, record.fields) != record.ttl
}

pub fn Context.advance(edit self, meaning: Meaning) {
  match meaning {
    :origin(name) => @origin = name
    :default_ttl(ttl) => @default_ttl = ttl
    :record(record, states_ttl) => {
      // A lifetime that was taken from the SOA record's data goes on to act as a $TTL.
      if not states_ttl and @last_ttl is none { @default_ttl = record.ttl }
      @owner = record.owner
      @last_ttl = record.ttl
    }
    :start(_, origin) => {
      @outer_owners.push(@owner)
      @origin = origin
    }
    :end(origin) => {
      @owner = @outer_owners.pop() else panic("each end has a start")
      @origin = origin
    }
    :nothing => {}
  }
}

// Makes the current owner outlast the next `end`, as it does if the directive is written out.
pub fn Context.hand_on_owner(edit self) { @outer_owners[@outer_owners.size - 1] = @owner }

// The zone, or what a directive yields, while it's being read.
type Unread { id: Int, reversed_lines: List<Line>, outer_origin: Name? }

// `origin` applies until the file's first $ORIGIN. `expansions` has to cover its $INCLUDE and
// $GENERATE lines.
pub fn read(file: [u8], origin: Name?, expansions: Expansions = no_expansions) -> List<Entry> {
  var entries = List<Entry>(), context = Context(origin), next_id = zone_source_id + 1
  var open: List<Unread> = [unread(zone_source_id, lines.read(file), origin)]
  loop {
    edit current = open[open.size - 1]
    source_id = current.id
    line = current.reversed_lines.pop() else {
      if source_id == zone_source_id { return entries }
      end = Meaning.end(current.outer_origin)
      _ = open.pop()
      context.advance(end)
      entries.push(Entry { line: Line.empty(), meaning: end, source_id })
      continue
    }

    meaning = read_line(line, context, next_id)
    if meaning is :start(source, _) {
      open.push(unread(source.id, yielded_lines(line, expansions), context.origin))
      next_id += 1
    }

    context.advance(meaning)
    entries.push(Entry { line, meaning, source_id })
  }
}

fn yielded_lines(directive: Line, expansions: Expansions) -> List<Line> {
  expansion =
    expansions.of_line(directive) else fail directive.error("what the line yields wasn't gathered")

  match expansion {
    :included(file, text) => lines.read(text, file)
    :generated(text) => lines.read_generated(text, directive.file, directive.number)
  }
}

fn unread(id: Int, take lines: List<Line>, take outer_origin: Name?) -> Unread {
  lines.reverse()
  Unread { id, reversed_lines: lines, outer_origin }
}

pub fn records_in(entries: [Entry]) -> List<Record> {
  // A split's claims are about these records, so none may be dropped or made up here.
  claim every record: Record {
    result.count_of(record)
      == entries.count(entry => entry.meaning is :record(held, _) and held == record)
  }

  entries.filter_map(entry => if entry.meaning is :record(record, _) { record } else { none })
}

pub fn comments_in(entries: [Entry]) -> List<Comment> {
  claim result == comments_of(entries)

  entries.flat_map(entry => entry.line.comments.map(comment => copy comment))
}

// `next_id` is for a line that yields others.
fn read_line(line: Line, context: Context, next_id: Int) -> Meaning {
  words = line.words.map(word => word.text)
  if words.is_empty() { return :nothing }
  if line.is_directive() { return read_directive(line, words, context, next_id) }
  read_record(line, words, context)
}

fn read_directive(line: Line, words: [[u8]], context: Context, next_id: Int) -> Meaning {
  source = Source { id: next_id, place: line.place() }
  directive = words[0].upper_ascii().utf8_lossy()
  match directive {
    "$ORIGIN" | "$TTL" if words.size != 2 => fail line.error("{directive} takes one value")
    "$ORIGIN" => :origin(read_name(line, words[1], context))
    "$TTL" => :default_ttl(read_ttl(line, words[1]))
    "$INCLUDE" if read_include(line).origin is some(word) =>
      :start(source, read_name(line, word, context))
    "$INCLUDE" | "$GENERATE" => :start(source, context.origin)
    else => fail line.error("{directive} isn't a known directive")
  }
}

// A record is `[OWNER] [TTL] [CLASS] TYPE DATA...`, and its class may come before its lifetime.
fn read_record(line: Line, words: [[u8]], context: Context) -> Meaning {
  owner = if line.is_indented() {
    context.owner else fail line.error("the record has no name, and there's none above to inherit")
  } else {
    read_name(line, words[0], context)
  }

  (stated_ttl, rest) = read_ttl_and_class(line, if line.is_indented() { words } else { words[1..] })
  if rest.is_empty() { fail line.error("the record has no type") }
  kind = read_kind(line, rest[0])
  fields = read_fields(line, kind, rest[1..], context)
  ttl = (stated_ttl else context.inherited_ttl(kind, fields))
    else fail line.error("the record has no lifetime, and there's none above to inherit")

  :record(Record { owner, ttl, kind, fields }, states_ttl: stated_ttl is not none)
}

// Reads what may stand between an owner and a type. Returns the lifetime, and the words that
// follow.
pub fn read_ttl_and_class(line: Line, words: [[u8]]) -> (Ttl?, [[u8]]) {
  from words

  var rest = words, stated_ttl: Ttl? = none, has_class = false
  while rest.first() is some(word) {
    if stated_ttl is none and word[0].is_digit() {
      stated_ttl = read_ttl(line, word)
    } else if not has_class and is_internet_class(word) {
      has_class = true
    } else {
      break
    }

    rest = rest[1..]
  }

  (stated_ttl, rest)
}

fn is_internet_class(word: [u8]) -> Bool {
  word.equals_no_case_ascii("IN") or word.equals_no_case_ascii("CLASS1")
}

// A split reads the data of these types, so it has to be in full, and in its usual form.
table required_words(kind: Str) -> Int? {
  "A" or "AAAA" or "NS" => 1
  "SOA"                 => 7
  else                  => none
}

fn read_fields(line: Line, kind: Str, words: [[u8]], context: Context) -> List<Field> {
  is_generic = words is [['\\', '#'], ..]
  if required_words(kind) is some(count) and (is_generic or words.size != count) {
    fail line.error("{kind} takes {count.with_noun("value", "values")}")
  }

  var fields: List<Field> = words.map(word => Field.literal(word))
  if is_generic { return fields }
  if not kinds.is_known(kind) { fail line.error("the data of {kind} has to begin with \\#") }
  if words.is_empty() and kind != "APL" { fail line.error("the record has no data") }
  if kind is "A" | "AAAA" { return [read_address(line, kind, words[0])] }

  for at in kinds.name_positions(kind, words) {
    word = words.get(at) else fail line.error("the {kind} record has too few values")
    fields[at] = :name(read_name(line, word, context))
  }

  fields
}

fn read_name(line: Line, word: [u8], context: Context) -> Name {
  names.parse(word, context.origin) catch e {
    fail line.error("the name {word.utf8_lossy()} {e.message}")
  }
}

fn read_ttl(line: Line, word: [u8]) -> Ttl {
  lifetimes.parse(word) else fail line.error("{word.utf8_lossy()} isn't {ttl_help}")
}

fn read_kind(line: Line, word: [u8]) -> Kind {
  kinds.parse(word)
    else fail line.error("{word.utf8_lossy()} is neither a known type of record nor the class IN")
}

fn read_address(line: Line, kind: Str, word: [u8]) -> Field {
  if addr.parse(word) is some(address) and address_kind(address) == kind {
    return :address(address)
  }

  fail line.error("{word.utf8_lossy()} isn't an address for an {kind} record")
}
