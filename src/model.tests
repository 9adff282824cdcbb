// Compares splits of generated zones with what the spec asks for.
import server/scenarios { read_file, run_command, write_file }
import ./blocks
import ./helpers { as_line, gathered, name, resolved, server }
import ./delegation { Request }
import ./main
import ./names { Name }
import ./reader
import ./samples {
  Address, Comments, Format, Host, Remarks, Row, Sample, Seconds, Series, Step, Value,
}
import ./splitter

type Addresses = List<Address> where it.size <= 3
type NewServer { host: Host, addresses: Addresses = [] }

// A record's name may have a dot inside a label, but a server's may not.
fn NewServer.has_host_name(self) -> Bool { @host is not :escaped_dot }

// What the user asks for.
type Order {
  is_two_levels_down: Bool = false,
  first: NewServer,
  second: NewServer? = none,
  ttl: Seconds? = none,
  default_ttl: Seconds? = none,
}

fn Order.subdomain(self) -> Host {
  if @is_two_levels_down { :ci } else { :proj }
}

fn Order.servers(self) -> List<NewServer> {
  if @second is some(second) { [@first, second] } else { [@first] }
}

fn Order.moves(self, row: Row) -> Bool {
  row.owner.is_below(@subdomain()) or (row.owner == @subdomain() and row.value is not :ds)
}

// Whether the row hides the subdomain, or makes it or a new server an alias.
fn Order.is_blocked_by(self, row: Row) -> Bool {
  needed = [@subdomain()] + @servers().map(each => each.host)
  match row.value {
    :pointer(_) => row.owner is not :apex and @subdomain().is_within(row.owner)
    :cname(_) => needed.has(row.owner)
    :dname(_) => needed.any(host => host.is_below(row.owner))
    else => false
  }
}

fn addresses_of(host: Host, rows: [Row]) -> List<Address> {
  rows.filter_map(row => if row.owner == host and row.value is :address(at) { at } else { none })
}

fn has_family(host: Host, address: Address, rows: [Row]) -> Bool {
  addresses_of(host, rows).any(known => known.kind == address.kind)
}

fn Order.may_give(self, host: Host, address: Address, rows: [Row]) -> Bool {
  host.is_within(@subdomain())
    and (addresses_of(host, rows).has(address) or not has_family(host, address, rows))
}

// The servers inside the subdomain that the new parent points to.
fn Order.glued(self, rows: [Row]) -> List<Host> {
  pointed_to = rows.filter_map(row => if row.value is :pointer(host) and not @moves(row) {
    host
  } else {
    none
  })

  (pointed_to + @servers().map(each => each.host)).filter(host => host.is_within(@subdomain()))
}

fn Order.stays(self, row: Row, rows: [Row]) -> Bool {
  not @moves(row) or (row.value is :address(_) and @glued(rows).has(row.owner))
}

fn Order.unreachable(self, rows: [Row]) -> List<Host> {
  @glued(rows).filter(host => {
    addresses_of(host, rows).is_empty()
      and @servers().all(each => each.host != host or each.addresses.is_empty())
  })
}

fn Order.is_valid(self, rows: [Row]) -> Bool {
  rows.any(row => @moves(row))
    and not rows.any(row => @is_blocked_by(row))
    and @second?.host != @first.host
    and @servers().all(each => each.has_host_name())
    and @servers().all(each => each.addresses.all(address => @may_give(each.host, address, rows)))
    and @unreachable(rows).is_empty()
}

fn rows_in(steps: [Step]) -> List<Row> {
  steps.flat_map(step => match step {
    :row(row) => [row]
    :generate(series, _) => series.rows()
    else => List<Row>()
  })
}

type Case { format: Format = Format {}, steps: List<Step>, order: Order }

// Most long cases would be refused, so this takes out just what's in the way. Any row that it has
// to add is written like `spare`.
fn Case.made_valid(self, spare: Row) -> Case {
  var order = @order
  if not order.first.has_host_name() { order.first.host = :lookalike }
  if order.second is some(second) and not second.has_host_name() { order.second = none }
  if order.second?.host == order.first.host { order.second = none }
  var steps = @steps.filter(step => not (step is :row(row) and order.is_blocked_by(row)))
  rows = rows_in(steps)
  order.first = order.with_allowed_addresses(order.first, rows)
  order.second = order.second.map(second => order.with_allowed_addresses(second, rows))

  for host in order.unreachable(rows) {
    steps.insert(steps.size / 2, :row(Row { ..spare, owner: host, value: :address(:first_v6) }))
  }

  if not rows_in(steps).any(row => order.moves(row)) {
    steps.push(:row(Row { ..spare, owner: order.subdomain(), value: :mail(spare.owner) }))
  }

  Case { format: @format, steps, order }
}

fn Order.with_allowed_addresses(self, new: NewServer, rows: [Row]) -> NewServer {
  NewServer { ..new, addresses: new.addresses.filter(each => @may_give(new.host, each, rows)) }
}

fn Case.origin(self) -> Name? {
  if @format.needs_origin { name("org") } else { none }
}

// The new NS and address records.
fn Order.added(self, sample: Sample) -> List<Text> {
  parents_pointer =
    sample.known.first_where(known => known.row.owner is :apex and known.row.value is :pointer(_))
  ttl: Int = @ttl else parents_pointer?.ttl else sample.soa_ttl
  rows = sample.known.map(known => known.row)
  var added = @servers().map(each => "{@subdomain().full} {ttl} IN NS {each.host.full}")
  for new in @servers() {
    for address in new.addresses {
      if has_family(new.host, address, rows) { continue }
      added.push_unique("{new.host.full} {ttl} IN {address.kind} {address.digits}")
    }
  }

  added
}

// Which of the sample's directives are written out. Each is judged after those above it, by what
// its records take from outside it.
fn Order.written_out(self, sample: Sample) -> List<Bool> {
  rows = sample.known.map(known => known.row)
  first_moved = rows.find_where(row => @moves(row))
  var written = List<Bool>()
  for directive in sample.directives {
    // What the parent has above the line. A directive that stays hands on no owner.
    var owner = "org.", ttl = sample.soa_ttl
    for at, known in sample.known[..directive.first] {
      if at == first_moved {
        [last_owner, last_ttl, ..] = @added(sample).last()?.words().list() else panic("no pointer")
        owner = last_owner
        ttl = last_ttl.to_int() else panic("no lifetime")
      }

      if not @stays(known.row, rows) { continue }
      ttl = known.ttl
      var is_hidden = false
      for index, above in sample.directives[..written.size] {
        if above.first <= at < above.end and not written[index] { is_hidden = true }
      }

      if not is_hidden { owner = known.row.owner.full }
    }

    own = sample.known[directive.first..directive.end]
    changes = (own.first() is some(first) and first.inherits_last_ttl and first.ttl != ttl)
      or own.any(known => {
        known.owner_from is some(from) and from < directive.first and known.row.owner.full != owner
      })

    is_seen = directive.outer is none or (directive.outer is some(outer) and written[outer])
    written.push(is_seen and (changes or own.any(known => @moves(known.row))))
  }

  written
}

// The parent has just the lines that stay, as they were written, and the child has none.
fn Case.expect_directives(self, sample: Sample, parent: [u8], child: [u8], warned: [Text]) {
  written = @order.written_out(sample)
  var staying = List<Text>(), places = List<Text>()
  for at, directive in sample.directives {
    if written[at] {
      places.push(directive.place)
    } else if directive.outer is none or (directive.outer is some(outer) and written[outer]) {
      staying.push(directive.text)
    }
  }

  expect directives_in(parent) == staying and directives_in(child).is_empty()
  expect warned == places
}

fn directives_in(file: [u8]) -> List<Text> {
  file.utf8_lossy()
    .lines()
    .filter(line => line.contains("$INCLUDE") or line.contains("$GENERATE"))
    .map(line => "{line.cut(';').0}")
}

fn Case.expect_files(self, sample: Sample, parent: [u8], child: [u8]) {
  order = @order
  added = order.added(sample)
  rows = rows_in(@steps)
  var in_parent: List<Text> = ["org. {sample.soa_ttl} IN SOA ns.org. admin.org. 1 2 3 4 5"]
  var in_child = [
    "{order.subdomain().full} {sample.soa_ttl} IN SOA {order.first.host.full} admin.org. 1 2 3 4 5",
  ] + added
  first_moved = sample.known.find_where(known => order.moves(known.row))
  for at, known in sample.known {
    if at == first_moved { in_parent += added }
    if order.stays(known.row, rows) { in_parent.push(known.printed) }
    if order.moves(known.row) { in_child.push(known.printed) }
  }

  expect resolved(parent, @origin(), sample.files) == in_parent
  expect resolved(child, none) == in_child
  for file in [parent, child] { expect_undivided(sample, file) }
  @expect_comments(sample, parent, child)
  if order.default_ttl is some(seconds) { expect_default(child, seconds) }

  for file in [parent, child] {
    returns = file.count(byte => byte == '\r')
    expect returns == if @format.is_from_windows { file.count(byte => byte == '\n') } else { 0 }
  }
}

// The second line is the only $TTL, and a record that's added above any other, or at the end, gets
// its lifetime.
fn expect_default(child: [u8], seconds: Int) {
  text = child.utf8_lossy()
  expect text.lines()[0].starts_with("$ORIGIN ") and text.lines()[1] == "$TTL {seconds}"
  expect text.upper_ascii().count("$TTL") == 1

  later = "later.net. TXT new\n"
  var edited = List<u8>(), added = 1
  for entry in reader.read(child, none) {
    if entry.meaning is :record(_, _) {
      edited.extend(later)
      added += 1
    }

    edited.extend(entry.line.text)
  }

  edited.extend(later)
  expect resolved(edited, none).count(each => each == "later.net. {seconds} IN TXT new") == added
}

// No generated record has a semicolon in its data.
fn comment_on(line: Str) -> Text? { line.cut(';').1.map(rest => ";{rest}") }

fn comments_in(file: [u8]) -> List<Text> { file.utf8_lossy().lines().filter_map(comment_on) }

// Where an indented comment is directly below another, whatever that stands beside, a new file has
// neither line, or has both, one directly below the other.
fn expect_undivided(sample: Sample, file: [u8]) {
  written = file.utf8_lossy().lines().map(comment_on)
  for original in [sample.text] + sample.files.map(included => included.1) {
    rows = original.lines()
    for at in 1..max(rows.size, 1) {
      if rows[at].starts_with(";") or not rows[at].trim().starts_with(";") { continue }
      upper = comment_on(rows[at - 1]) else continue
      expect written.find(comment_on(rows[at])) == written.find(upper).map(found => found + 1)
    }
  }
}

// Each file has its comments once and in order, and each is still about the same record.
fn Case.expect_comments(self, sample: Sample, parent: [u8], child: [u8]) {
  rows = rows_in(@steps)
  first_moved = rows.find_where(row => @order.moves(row))
  var in_parent = List<Text>(), in_child = List<Text>()
  for at, known in sample.known {
    in_parent += known.loose
    if at == first_moved {
      in_parent.push("; {@order.subdomain().full} is delegated to its own name servers")
    }

    if @order.stays(known.row, rows) { in_parent += known.comments }
    if @order.moves(known.row) { in_child += known.loose + known.comments }
  }

  // A file that stays included keeps its own.
  written = @order.written_out(sample)
  hidden = sample.included_by.filter_map((comment, at) => if written[at] { none } else { comment })
  expect comments_in(parent) == (in_parent + sample.loose).filter(each => not hidden.has(each))
  expect comments_in(child) == in_child.filter(each => not hidden.has(each))

  parent_subjects = subjects_in(parent, @origin(), sample.files)
  child_subjects = subjects_in(child, none)
  for known in sample.known {
    for comment in known.comments {
      if @order.stays(known.row, rows) { expect parent_subjects.get(comment) == known.printed }
      if @order.moves(known.row) { expect child_subjects.get(comment) == known.printed }
    }

    // No record gains a comment, except that the child has no directives to part a record from
    // those that led up to it.
    for comment in known.loose {
      expect not parent_subjects.has(comment)
      if child_subjects.get(comment) is some(subject) { expect subject == known.printed }
    }
  }

  for comment in sample.loose { expect not parent_subjects.has(comment) }
}

// The record that each comment is about, to someone who reads the new file by the same rules.
fn subjects_in(file: [u8], origin: Name?, included: [(Text, Text)] = []) -> Map<Text, Text> {
  expansions = gathered(file, included)
  entries = reader.read(file, origin, expansions)
  (found, _) = blocks.group(entries)
  var about = Map<Text, Text>()
  for block in found {
    for entry in block.own {
      for comment in entry.line.comments { about[comment.utf8_lossy()] = as_line(block.record) }
    }
  }

  about
}

// Splits the case, and expects either a refusal or the two files, as the model says.
fn Case.check(self) {
  sample = Sample(@format, @steps)
  request = Request {
    subdomain: name(@order.subdomain().full),
    servers: @order.servers().map(new => {
      server(new.host.full, new.addresses.map(address => "{address.digits}"))
    }),
    ttl: @order.ttl,
  }

  is_valid = @order.is_valid(rows_in(@steps))
  expansions = gathered(sample.text, sample.files)
  entries = reader.read(sample.text, @origin(), expansions)
  files = splitter.split(entries, @origin(), request, expansions, @order.default_ttl) catch _ {
    expect not is_valid
    return
  }

  expect is_valid
  @expect_files(sample, files.parent.text, files.child.text)
  warned = files.written_out.map(place => place.spell("in"))
  @expect_directives(sample, files.parent.text, files.child.text, warned)

  if @order.default_ttl is not none {
    plain = splitter.split(entries, @origin(), request, expansions)
    expect files.parent.text == plain.parent.text and files.written_out == plain.written_out
  }
}

test "a zone is split or refused as the model says" (case: Case) { case.check() }

test "a valid zone always gets through" (case: Case, spare: Row) {
  valid = case.made_valid(spare)
  expect valid.order.is_valid(rows_in(valid.steps))
  valid.check()
}

test "each record is handled as the model says, alone and beside one that moves" {
  new = each(
    NewServer { host: :foreign },
    NewServer { host: :server },
    NewServer { host: :escaped_dot },
    NewServer { host: :deep, addresses: [:first_v4] },
  )
  order = Order { is_two_levels_down: each(false, true), first: new }
  var values: List<Value> = [:ds, :text(:proj), :cname(:ci), :dname(:ci)]
  values += Address.all.map(address => Value.address(address))
  values += Host.all.map(host => Value.pointer(host))
  for owner in Host.all {
    for value in values {
      row = Step.row(Row { owner, value })
      Case { steps: [row], order }.check()
      Case { steps: [row, :row(Row { owner: :deep, value: :text(:proj) })], order }.check()
    }
  }
}

test "comments keep their subjects around a directive, whichever records move" {
  var rows = List<Step>()
  for owner in [Host.proj, Host.lookalike] {
    for comments in [Comments {}, Comments { beside: 1 }, Comments { below: 1 }] {
      rows.push(:row(Row { owner, value: :text(:ci), comments }))
    }
  }

  var middle: List<Step> = [:origin(:apex, each(Remarks.all))]
  if each(false, true) { middle.push(:blank_line) }
  first = Step.row(Row { owner: :deep, value: :text(:ci) })
  order = Order { first: NewServer { host: :foreign }, default_ttl: each(none, 2) }
  for far in rows {
    for near in rows {
      above = [first, far, near] + middle
      Case { steps: above, order }.check()
      for owner in [Host.server, Host.namesake] {
        Case { steps: above + [:row(Row { owner, value: :text(:ci) })], order }.check()
      }
    }
  }
}

test "a directive stays or is written out as the model says, whatever is around it" {
  var rows = List<Step>()
  for owner in [Host.proj, Host.lookalike] {
    rows.push(:row(Row { owner, value: :text(:ci), ttl: 1, comments: Comments { beside: 2 } }))
    rows.push(:row(Row { owner, value: :ds, style: :inherited, comments: Comments { above: 1 } }))
    rows.push(:generate(Series { owner, target: :ci, extra: 1 }, :absent))
  }

  start = Step.include(each(none, Host.proj), each(Remarks.all))
  inner: List<Step> = if each(false, true) { [:include(none, :absent)] } else { [] }
  last = Step.row(Row { owner: :deep, value: :text(:ci) })
  order = Order { first: NewServer { host: :foreign } }
  for above in rows {
    for inside in rows {
      for below in rows {
        steps =
          [above, start] + inner + [inside, :end_of_file] + inner + [below, :end_of_file, last]
        Case { steps, order }.check()
      }
    }
  }
}

fn Case.command_line(self) -> Text {
  var line = "split in {@order.subdomain().full} --parent p --child c"
  if @steps.any(step => step is :include(_, _)) { line.add(" --directory .") }
  if @format.needs_origin { line.add(" --origin org") }
  if @order.ttl is some(seconds) { line.add(" --ttl {seconds}s") }
  if @order.default_ttl is some(seconds) { line.add(" --default-ttl {seconds}s") }
  for new in @order.servers() {
    addresses = new.addresses.map(address => address.digits).join(",")
    line.add(" --ns '{new.host.full}{if addresses.is_empty() { "" } else { "=" }}{addresses}'")
  }

  line
}

test "the command itself saves what the model says" (case: Case, spare: Row) with scenarios {
  valid = case.made_valid(spare)
  sample = Sample(valid.format, valid.steps)
  scenarios.run(main.main, autostart: false, files: [("in", sample.text)], () => {
    for (file, text) in sample.files { write_file(file, text) }
    expect run_command(valid.command_line()).exit_code == 0
    valid.expect_files(sample, read_file("p") else "", read_file("c") else "")
  })
}
