// Domain names, and how a zone file spells them (RFC 1035, sections 2.3.4 and 5.1).

const max_label_bytes = 63
const max_name_bytes = 255  // This counts a length byte for each label, and one for the root.

// These mean something in a zone file, so a label that holds one has to escape it.
const special = ascii_set(`."();\@$`)

// What a host's name is made of (RFC 1123, section 2.1), and the underscore, which some have too.
const host_bytes = ascii_set_where(byte => byte is 'a'..='z' | '0'..='9' | '-' | '_')

pub type Label = List<u8>

// A full name, leftmost label first. Escapes are decoded and letters are in lower case, so two
// spellings of one name are equal.
pub type Name { pub readonly labels: List<Label> }

pub table NameError | message: Str {
  empty_label       | "has an empty label"
  long_label        | "has a label of more than 63 bytes"
  long_name         | "is more than 255 bytes long in full"
  bad_escape        | `has an escape that isn't \X or \000 to \255`
  bad_character     | "has a quote or a space that isn't escaped"
  no_origin         | "is relative, but there's no $ORIGIN above it and no --origin"
}

pub fn Name.root() -> Name { Name { labels: [] } }

// Reads a name. One that doesn't end in a dot is relative to `origin`.
pub fn parse(word: [u8], origin: read Name?) -> Name {
  spelling = read_spelling(word)
  var labels = take spelling.labels
  for edit label in labels {
    for edit byte in label { byte = byte.lower_ascii() }
  }

  if not spelling.is_absolute {
    suffix = origin else fail NameError.no_origin
    labels.extend(suffix.labels)
  }

  if labels.any(label => label.size > max_label_bytes) { fail NameError.long_label }
  if labels.sum(label => label.size + 1) + 1 > max_name_bytes { fail NameError.long_name }
  Name { labels }
}

// Whether this is `ancestor` itself, or a name below it.
pub fn Name.is_within(self, ancestor: Name) -> Bool {
  // Each of the ancestor's labels is matched by a whole label, counting from the right.
  spec extra = @labels.size - ancestor.labels.size
  claim result
    == (extra >= 0 and every at, label in ancestor.labels { @labels[extra + at] == label })

  @labels.ends_with(ancestor.labels)
}

pub fn Name.is_below(self, ancestor: Name) -> Bool { @is_within(ancestor) and self != ancestor }

// Whether it stands for the names beside it that have no records of their own (RFC 4592).
pub fn Name.is_wildcard(self) -> Bool { @labels.first() is some(label) and label is ['*'] }

// Whether a machine could have this name. One that ends in a number is an IPv4 address.
pub fn Name.is_host_name(self) -> Bool {
  last = @labels.last() else return false
  not last.all(byte => byte.is_digit())
    and @labels.all(label => label.all(byte => host_bytes.has(byte)))
}

pub Name is Shown {
  fn text(self) -> Text { @spell(none) }
}

// Spells the name relative to `origin` if it's within it, and otherwise in full.
pub fn Name.spell(self, origin: read Name?) -> Text { @spell_labels(@labels, origin) }

// Like `spell`, but keeps the capitals of `word`, which the name was read from.
pub fn Name.respell(self, word: [u8], origin: read Name?) -> Text {
  written = read_spelling(word) catch _ { panic("the name was read from this word") }
  @spell_labels(written.labels + @labels[written.labels.size..], origin)
}

fn Name.spell_labels(self, labels: [Label], origin: read Name?) -> Text {
  if origin is some(suffix) and not suffix.labels.is_empty() and @is_within(suffix) {
    own = labels[..labels.size - suffix.labels.size]
    return if own.is_empty() { "@" } else { own.map(escape).join(".") }
  }

  labels.map(escape).join(".") + "."
}

fn escape(label: Label) -> Text {
  var text = ""
  for byte in label {
    if byte is not '!'..='~' {
      text.add("\\{Int(byte).zero_pad(3)}")
    } else {
      if special.has(byte) { text.push('\\') }
      text.push_char(Char(byte))
    }
  }

  text
}

// The labels that a word gives by itself, with their capitals.
type Spelling { labels: List<Label>, is_absolute: Bool }

fn read_spelling(word: [u8]) -> Spelling {
  if word.is_empty() { fail NameError.empty_label }
  if word is ['@'] | ['.'] { return Spelling { labels: [], is_absolute: word is ['.'] } }

  var labels = List<Label>(), label = List<u8>(), rest = word
  while rest.first() is some(byte) {
    rest = rest[1..]
    match byte {
      '.' if label.is_empty() => fail NameError.empty_label
      '.' => labels.push(replace(edit label, []))
      '\\' => {
        (escaped, size) = read_escape(rest) else fail NameError.bad_escape
        label.push(escaped)
        rest = rest[size..]
      }
      '"' | ' ' | '\t' | '\r' | '\n' => fail NameError.bad_character
      else => label.push(byte)
    }
  }

  is_absolute = label.is_empty()
  if not is_absolute { labels.push(label) }
  Spelling { labels, is_absolute }
}

// Reads what follows a backslash. Returns the byte that it stands for, and its own size.
fn read_escape(text: [u8]) -> (u8, Size)? {
  first = try text.first()
  if not first.is_digit() { return (first, 1) }
  digits = try text.slice(0, 3)
  (try u8.of(try digits.parse_digits(10)), 3)
}
