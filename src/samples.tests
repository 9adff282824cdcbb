// Writes zone files whose meaning is known beforehand, in every style of inheritance. Names here
// are plain text, and never the program's own.

pub table Host | full: Str {
  apex         | "org."
  proj         | "proj.org."
  server       | "ns.proj.org."
  ci           | "ci.proj.org."
  deep         | "a.ci.proj.org."
  lookalike    | "myproj.org."
  escaped_dot  | `my\.proj.org.`
  namesake     | "proj.myproj.org."
  foreign      | "proj.net."
}

table parent_of(host: Host) -> Host? {
  :apex or :foreign                   => none
  :proj or :lookalike or :escaped_dot => :apex
  :server or :ci                      => :proj
  :deep                               => :ci
  :namesake                           => :lookalike
}

pub fn Host.is_below(self, other: Host) -> Bool {
  parent_of(self) is some(parent) and parent.is_within(other)
}

pub fn Host.is_within(self, other: Host) -> Bool { self == other or @is_below(other) }

pub table Address | kind: Str | digits: Str {
  first_v4        | "A"       | "192.0.2.1"
  second_v4       | "A"       | "192.0.2.2"
  first_v6        | "AAAA"    | "2001:db8::1"
  second_v6       | "AAAA"    | "2001:db8::2"
}

pub type Value =
  | address(Address)
  | text(Host)
  | mail(Host)
  | pointer(Host)
  | cname(Host)
  | dname(Host)
  | ds

pub type Style = inherited | relative | absolute | capitals
pub type Seconds = Int where 0 <= it <= 3

pub type Count = Int where 0 <= it <= 2

// A record's comments. Those inside need its parentheses.
pub data Comments {
  above: Count = 0,
  is_above_indented: Bool = false,  // This is ignored where it would continue another comment.
  has_inside: Bool = false,
  beside: Count = 0,  // The second is on the next line, and is indented to continue the first.
  below: Count = 0,   // A blank line follows these.
}

pub data Row {
  owner: Host,
  value: Value,
  ttl: Seconds? = none,
  style: Style = :relative,
  is_wrapped: Bool = false,
  comments: Comments = Comments {},
}

// A directive's comments, one above it and one beside it, which may continue for two more lines.
pub type Remarks = absent | flush | indented | continued

pub type Step =
  | row(Row)
  | origin(Host, Remarks)
  | default_ttl(Seconds, Remarks)
  | loose_comment
  | blank_line
  | generate(Series, Remarks)
  | include(origin: Host?, Remarks)  // The steps that follow are in a new file,
  | end_of_file                      // up to this one, which does nothing in the zone's own.

// The MX records of a $GENERATE line.
pub data Series { owner: Host, target: Host, extra: Count = 0, ttl: Seconds? = none }

pub fn Series.rows(self) -> List<Row> {
  List.filled(@extra + 1, Row { owner: @owner, value: :mail(@target), ttl: @ttl })
}

// How the whole file is written.
pub data Format {
  needs_origin: Bool = false,
  soa_has_no_ttl: Bool = false,
  is_from_windows: Bool = false,
  is_last_line_open: Bool = false,
}

// A record as it's printed in full, with its own comments and the loose ones that lead up to it.
// `owner_from` is the record that it inherits its owner from, if any. The SOA record is -1.
pub data Known {
  row: Row,
  ttl: Int,
  printed: Text,
  comments: List<Text>,
  loose: List<Text>,
  owner_from: Int? = none,
  inherits_last_ttl: Bool = false,
}

// An $INCLUDE or $GENERATE line, which yields the records from `first` up to `end`. `outer` is the
// directive whose file it's in.
pub data Directive { text: Text, place: Text, outer: Int?, first: Size, end: Size }

// A file that's waiting for the one that it includes to end.
type Suspended {
  text: Text,
  origin: Host,
  owner: Host,
  owner_from: Int,
  directive: Size,
  can_continue_comment: Bool,
}

// A zone for org. `known` is its records, apart from the SOA record that comes first.
pub data Sample {
  text: Text,
  soa_ttl: Int,
  known: List<Known> = [],
  loose: List<Text> = [],  // The loose comments since the last record.
  comment_count: Int = 0,
  can_continue_comment: Bool = false,
  origin: Host = :apex,
  owner: Host = :apex,
  default_ttl: Int? = none,
  last_ttl: Int,
  owner_from: Int = -1,
  directives: List<Directive> = [],
  files: List<(Text, Text)> = [],  // The name and the text of each included file.
  suspended: List<Suspended> = [],
  included_by: Map<Text, Int> = Map(),  // The directive whose file has the comment.
}

pub fn Sample.new(format: Format, steps: [Step]) -> Sample {
  var sample = if format.soa_has_no_ttl {
    Sample { text: "@ SOA ns admin 1 2 3 4 5\n", soa_ttl: 5, default_ttl: 5, last_ttl: 5 }
  } else {
    Sample { text: "@ 9 SOA ns admin 1 2 3 4 5\n", soa_ttl: 9, last_ttl: 9 }
  }

  if not format.needs_origin { sample.text.insert(0, "$ORIGIN org.\n") }
  for step in steps { sample.add(step) }
  while not sample.suspended.is_empty() { sample.end_file() }
  sample.text = format.apply(sample.text)
  for edit file in sample.files { file.1 = format.apply(file.1) }
  sample
}

fn Format.apply(self, take text: Text) -> Text {
  if @is_last_line_open { _ = text.pop() }
  if @is_from_windows { text.replace("\n", "\r\n") } else { text }
}

fn Sample.spell(self, host: Host, style: Style) -> Text {
  if style is :absolute or not host.is_within(@origin) { return host.full }
  if host == @origin { return "@" }
  short = host.full.trim_suffix(".{@origin.full}")
  if style is :capitals { short.upper_ascii() } else { short }
}

fn Sample.spell_value(self, value: Value, style: Style) -> Text {
  match value {
    :address(address) => "{address.kind} {address.digits}"
    :text(host) => "TXT {host.full.trim_suffix(".org.")}"
    :mail(host) => "MX {@known.size} {@spell(host, style)}"
    :pointer(host) => "NS {@spell(host, style)}"
    :cname(host) => "CNAME {@spell(host, style)}"
    :dname(host) => "DNAME {@spell(host, style)}"
    :ds => "DS {@known.size} 13 2 AB"
  }
}

// Ends the line with a comment that's like no other, and returns it.
fn Sample.add_comment(edit self) -> Text {
  @comment_count += 1
  comment = "; \"note ({@comment_count} of proj."
  @text.add("{comment}\n")
  if @suspended.last() is some(outer) { @included_by[comment] = outer.directive }
  comment
}

fn Sample.add_row(edit self, row: Row) {
  var comments = List<Text>()
  for _ in 0..row.comments.above {
    if row.comments.is_above_indented and not @can_continue_comment { @text.add("  ") }
    comments.push(@add_comment())
  }

  inherits_owner = row.style is :inherited and row.owner == @owner
  owner = if inherits_owner { "" } else { @spell(row.owner, row.style) }
  stated_ttl = if row.ttl is some(seconds) { "{seconds}s" } else { "" }
  value = @spell_value(row.value, row.style)
  if row.is_wrapped {
    @text.add("{owner} (")
    for word in ["", "IN {stated_ttl}"] + value.words().map(word => "{word}") {
      @text.add(word)
      if row.comments.has_inside { comments.push(@add_comment()) } else { @text.add("\n") }
    }

    @text.add(")")
  } else {
    @text.add("{owner} {stated_ttl} {value}")
  }

  if row.comments.beside == 0 { @text.add("\n") }
  for _ in 0..row.comments.beside {
    @text.add("\t")
    comments.push(@add_comment())
  }

  @can_continue_comment = comments.size > row.comments.above and row.comments.below == 0
  for _ in 0..row.comments.below { comments.push(@add_comment()) }
  if row.comments.below > 0 { @text.add("\n") }

  @add_known(row, comments, if inherits_owner { @owner_from } else { none })
  @owner = row.owner
  @owner_from = @known.size - 1
}

fn Sample.add_known(edit self, row: Row, comments: [Text], owner_from: Int?) {
  ttl = row.ttl else @default_ttl else @last_ttl
  printed = "{row.owner.full} {ttl} IN {@spell_value(row.value, :absolute)}"
  loose = replace(edit @loose, [])
  inherits_last_ttl = row.ttl is none and @default_ttl is none
  @known.push(Known { row, ttl, printed, comments, loose, owner_from, inherits_last_ttl })
  @last_ttl = ttl
}

// Adds an $INCLUDE or $GENERATE line, with no records so far.
fn Sample.add_source(edit self, text: Str, remarks: Remarks) {
  line = @add_directive(text, remarks)
  outer: Int? = @suspended.last()?.directive
  file = if outer is some(at) { "file{at}" } else { "in" }
  place = "{file}:{line}"
  @directives.push(Directive { text, place, outer, first: @known.size, end: @known.size })
}

// Each record's preference is its place among all of them. The offset makes the line like no other.
fn Sample.add_series(edit self, series: Series, remarks: Remarks) {
  at = @directives.size
  range = "{@known.size + at}-{@known.size + at + series.extra}"
  ttl = if series.ttl is some(seconds) { "{seconds}" } else { "" }
  data = "\"$\{{-at}} {@spell(series.target, :relative)}\""
  @add_source("$GENERATE {range} {@spell(series.owner, :relative)} {ttl} MX {data}", remarks)
  for row in series.rows() { @add_known(row, [], none) }
  @directives[at].end = @known.size
}

fn Sample.begin_file(edit self, origin: Host?, remarks: Remarks) {
  directive = @directives.size
  stated = if origin is some(host) { @spell(host, :relative) } else { "" }
  @add_source("$INCLUDE file{directive} {stated}", remarks)
  text = replace(edit @text, "")
  @suspended.push(Suspended {
    text,
    origin: @origin,
    owner: @owner,
    owner_from: @owner_from,
    directive,
    can_continue_comment: replace(edit @can_continue_comment, false),
  })

  @origin = origin else @origin
}

fn Sample.end_file(edit self) {
  outer = @suspended.pop() else return
  @files.push(("file{outer.directive}", replace(edit @text, outer.text)))
  @directives[outer.directive].end = @known.size
  @origin = outer.origin
  @owner = outer.owner
  @owner_from = outer.owner_from
  @can_continue_comment = outer.can_continue_comment
}

fn Sample.add(edit self, step: Step) {
  match step {
    :row(row) => @add_row(row)
    :origin(host, remarks) => {
      _ = @add_directive("$ORIGIN {@spell(host, :relative)}", remarks)
      @origin = host
    }
    :default_ttl(seconds, remarks) => {
      _ = @add_directive("$TTL {seconds}", remarks)
      @default_ttl = seconds
    }
    :loose_comment => {
      @text.add("\n")
      @add_loose_comment()
      @text.add("\n")
    }
    :blank_line => @text.add("\n")
    :generate(series, remarks) => @add_series(series, remarks)
    :include(origin, remarks) => @begin_file(origin, remarks)
    :end_of_file => @end_file()
  }

  if step is :loose_comment | :blank_line { @can_continue_comment = false }
}

// Returns the number of the directive's line.
fn Sample.add_directive(edit self, directive: Str, remarks: Remarks) -> Int {
  has_comments = remarks is not :absent
  if remarks is :indented and not @can_continue_comment { @text.add("  ") }
  if has_comments { @add_loose_comment() }
  @text.add(directive)
  if has_comments { @add_loose_comment() } else { @text.add("\n") }
  number = @text.count("\n")
  if remarks is :continued {
    for indent in ["\t", "  "] {
      @text.add(indent)
      @add_loose_comment()
    }
  }

  @can_continue_comment = has_comments
  number
}

fn Sample.add_loose_comment(edit self) {
  comment = @add_comment()
  @loose.push(comment)
}
