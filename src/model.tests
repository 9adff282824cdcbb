// Writes zone files whose meaning is known beforehand, in every style of inheritance, and compares
// each split with what the spec asks for. Names here are plain text, and never the program's own.
import ./helpers { request_for, server }
import ./reader
import ./splitter { ZoneFile }

table Host    | full: Str          | is_inside: Bool {
  apex        | "org."             | false
  proj        | "proj.org."        | true
  server      | "ns.proj.org."     | true
  deep        | "a.ci.proj.org."   | true
  lookalike   | "myproj.org."      | false
  escaped_dot | `my\.proj.org.`    | false
  namesake    | "proj.myproj.org." | false
}

type Value = address | text(Host) | mail(Host) | pointer(Host)
type Style = inherited | relative | absolute | capitals
type Seconds = Int where 1 <= it <= 3

type Row {
  owner: Host,
  value: Value,
  ttl: Seconds?,
  style: Style,
  is_wrapped: Bool,
  has_comments: Bool,
}

type Step = row(Row) | origin(Host) | default_ttl(Seconds) | loose_comment

// A record as it's printed in full, with the comments above and beside it.
type Known { owner: Host, value: Value, ttl: Int, printed: Text, comments: List<Text> }

type Sample {
  text: Text = "$ORIGIN org.\n@ 9 SOA ns admin 1 2 3 4 5\n",
  known: List<Known> = [],
  loose_comments: List<Text> = [],
  origin: Host = :apex,
  owner: Host = :apex,
  default_ttl: Int? = none,
  last_ttl: Int = 9,
}

fn Sample.spell(self, host: Host, style: Style) -> Text {
  if style is :absolute { return host.full }
  if host == @origin { return "@" }
  if host is :escaped_dot and @origin is :proj { return host.full }
  short = host.full.trim_suffix(".{@origin.full}")
  if style is :capitals { short.upper_ascii() } else { short }
}

fn Sample.spell_value(self, value: Value, style: Style) -> Text {
  match value {
    :address => "A 10.0.{@known.size / 256}.{@known.size % 256}"
    :text(host) => "TXT {host.full.trim_suffix(".org.")}"
    :mail(host) => "MX {@known.size} {@spell(host, style)}"
    :pointer(host) => "NS {@spell(host, style)}"
  }
}

fn Sample.add_row(edit self, row: Row) {
  inherits_owner = row.style is :inherited and row.owner == @owner
  owner = if inherits_owner { "" } else { @spell(row.owner, row.style) }
  stated_ttl = if row.ttl is some(seconds) { "{seconds}s" } else { "" }
  value = @spell_value(row.value, row.style)
  rest = if row.is_wrapped {
    "(\nIN {stated_ttl}\n{value.replace(" ", "\n")})"
  } else {
    "{stated_ttl} {value}"
  }

  comments: List<Text> = if row.has_comments {
    ["; above {@known.size}\n", "; beside {@known.size}\n"]
  } else {
    []
  }

  @text.add(
    if comments is [above, beside] { "{above}{owner} {rest}{beside}" } else { "{owner} {rest}\n" }
  )

  ttl = row.ttl else @default_ttl else @last_ttl
  printed = "{row.owner.full} {ttl} IN {@spell_value(row.value, :absolute)}"
  @known.push(Known { owner: row.owner, value: row.value, ttl, printed, comments })
  @owner = row.owner
  @last_ttl = ttl
}

fn Sample.add(edit self, step: Step) {
  match step {
    :row(row) => @add_row(row)
    :origin(host) => {
      @add_loose_line("$ORIGIN {@spell(host, :relative)}")
      @origin = host
    }
    :default_ttl(seconds) => {
      @add_loose_line("$TTL {seconds}")
      @default_ttl = seconds
    }
    :loose_comment => @add_loose_line("\n")
  }
}

fn Sample.add_loose_line(edit self, start: Str) {
  comment = "; loose {@loose_comments.size}\n"
  @text.add("{start}{comment}\n")
  @loose_comments.push(comment)
}

fn printed(file: ZoneFile) -> List<Text> {
  file.records.map(record => record.spell(none).utf8_lossy().replace("\t", " ")).sorted()
}

fn expect_holds(file: ZoneFile, sample: Sample, added: List<Text>, is_wanted: fn(Known) -> Bool) {
  wanted = sample.known.filter(is_wanted).map(known => known.printed)
  expect printed(file) == (wanted + added).sorted()
  for known in sample.known {
    for comment in known.comments { expect file.text.contains(comment) == is_wanted(known) }
  }
}

test "a split matches the model" (before: List<Step>, glue: Row, after: List<Step>) {
  var sample = Sample {}
  for step in before { sample.add(step) }
  sample.add_row(Row { ..glue, owner: :server, value: :address })
  for step in after { sample.add(step) }

  var servers: List<Host> = [:server]
  for known in sample.known {
    if known.value is :pointer(host) and host.is_inside and not known.owner.is_inside {
      servers.push(host)
    }
  }

  is_delegated = sample.known.any(known => known.owner is :proj and known.value is :pointer(_))
  has_addresses =
    servers.all(host => sample.known.any(known => known.owner == host and known.value is :address))

  entries = reader.read(sample.text, none)
  files = splitter.split(entries, none, request_for([server("ns.proj.org")])) catch _ {
    expect is_delegated or not has_addresses
    return
  }

  expect has_addresses and not is_delegated

  // The new pointer lives as long as the parent's first, or else as long as its SOA record.
  parents_pointer =
    sample.known.first_where(known => known.owner is :apex and known.value is :pointer(_))
  pointer = "proj.org. {parents_pointer?.ttl else 9} IN NS ns.proj.org."
  child_soa = "proj.org. 9 IN SOA ns.proj.org. admin.org. 1 2 3 4 5"
  expect_holds(files.child, sample, [child_soa, pointer], known => known.owner.is_inside)

  parent_soa = "org. 9 IN SOA ns.org. admin.org. 1 2 3 4 5"
  expect_holds(files.parent, sample, [parent_soa, pointer], known => {
    not known.owner.is_inside or (known.value is :address and servers.has(known.owner))
  })

  for comment in sample.loose_comments { expect files.parent.text.contains(comment) }
}
