// Lays out the two files, keeping the original's order, spacing and comments.
import ./blocks { Block, begins_with_indented_comment, group }
import ./comments { delegation_note }
import ./delegation { Delegation }
import ./division { Boundary }
import ./lifetimes { Ttl }
import ./lines { Line }
import ./names { Name }
import ./reader { Entry }
import ./writer { Writer }
import ./writing_out { WrittenOut }

// A new file while it's being laid out.
type Page {
  writer: Writer,
  has_gap: Bool = false,  // Some of the original's lines have just been left out.

  // The last record has a comment below it, and the blank line after that may have been left out.
  // The parent keeps that blank line, so this is only ever true of the child.
  has_open_comment: Bool = false,
}

// The one rule for comments at a gap, in both files. Where lines are left out, a blank one is added
// if a comment could seem to be about its new neighbor.
//
// `stranded` is the next lines, if they will lose their directives and keep their comments. `below`
// is the lines that are about to be copied.
fn Page.close_gap(edit self, stranded: [Entry], below: [Entry]) {
  if not @has_gap and stranded.is_empty() { return }

  would_head_next_record = @has_open_comment
  would_trail_last_record = stranded.any(entry => not entry.line.comments.is_empty())
  would_continue_comment = begins_with_indented_comment(below)
  if would_head_next_record or would_trail_last_record or would_continue_comment {
    @writer.end_paragraph()
  }
}

// The original without the records that move. It's for reading with the same `origin`.
pub fn parent_file(
  entries: [Entry],
  origin: Name?,
  new: Delegation,
  boundary: Boundary,
  written_out: WrittenOut,
) -> List<u8> {
  (blocks, tail) = group(entries)
  first_moved = blocks.find_where(block => boundary.is_in_child(block.record))
  var page = Page { writer: Writer(origin, newline_of(entries)) }
  for at, block in blocks {
    page.keep(block.lead_in, written_out)
    if at == first_moved { page.add_delegation(new) }
    if boundary.is_in_parent(block.record) {
      page.keep(block.own, written_out)
    } else {
      page.has_gap = true
    }
  }

  page.keep(tail, written_out)
  page.writer.text
}

fn Page.add_delegation(edit self, new: Delegation) {
  @writer.add_comment(delegation_note(new.subdomain))
  for record in new.pointers + new.addresses { @writer.add_record(record) }
}

// Gives the parent lines that follow one another in the original.
fn Page.keep(edit self, entries: [Entry], written_out: WrittenOut) {
  if entries.is_empty() { return }
  @close_gap(stranded: leading_written_out(entries, written_out), below: entries)
  for entry in entries { @keep_line(entry, written_out) }
  @has_gap = false
}

// If the entries begin with a directive that's written out, returns it and the comments above it.
fn leading_written_out(entries: [Entry], written_out: WrittenOut) -> [Entry] {
  from entries

  at = entries.find_where(entry => not entry.line.is_comment()) else return []
  is_written_out = entries[at].meaning is :start(_, _) and written_out.has_edge_at(entries[at])
  if is_written_out { entries[..at + 1] } else { [] }
}

// Copies the line, unless a directive that stays yields it, or it's an edge of what's written out.
// After a gap, blank lines in a row become one.
fn Page.keep_line(edit self, entry: Entry, written_out: WrittenOut) {
  if written_out.hides(entry) {
    @writer.pass_over(entry)
  } else if written_out.has_edge_at(entry) and entry.meaning is :start(_, origin) | :end(origin) {
    @mark_edge(entry.line, origin)
  } else if @has_gap and entry.line.is_blank() {
    @writer.end_paragraph()
  } else {
    @writer.copy_entry(entry)
  }
}

// Stands for the start or the end of what's written out, which is always set between blank lines.
fn Page.mark_edge(edit self, line: Line, origin: Name?) {
  for comment in line.comments { @writer.add_comment(comment) }
  @writer.end_paragraph()
  if origin is some(name) { @writer.set_origin(name) }
  @has_gap = true
}

// A whole zone for the subdomain, which states its own origin. If there's a `default_ttl`, it's the
// only $TTL, and the writer adds a lifetime to each record that inherited another.
pub fn child_file(
  entries: [Entry],
  new: Delegation,
  boundary: Boundary,
  written_out: WrittenOut,
  default_ttl: Ttl?,
) -> List<u8> {
  var writer = Writer(none, newline_of(entries))
  writer.set_origin(new.subdomain)
  writer.set_default_ttl(default_ttl else new.soa.ttl)
  for record in [new.soa] + new.pointers + new.addresses { writer.add_record(record) }
  writer.end_paragraph()

  (blocks, _) = group(entries)
  var page = Page { writer }
  for block in blocks {
    if boundary.is_in_child(block.record) {
      page.move_in(block, written_out, may_change_default: default_ttl is none)
    } else {
      page.has_gap = true
    }
  }

  page.writer.text
}

// Gives the child a record. Loose comments may be about either zone, so both files get those that
// lead up to it.
fn Page.move_in(edit self, block: Block, written_out: WrittenOut, may_change_default: Bool) {
  lead_in = block.lead_in.filter(entry => not written_out.hides(entry))
  @close_gap(stranded: lead_in, below: block.own)
  for entry in lead_in {
    if entry.line.is_blank() { @writer.end_paragraph() }
    for comment in entry.line.comments { @writer.add_comment(comment) }
  }

  // The original's directives stay behind, so an inherited lifetime needs a $TTL of the child's
  // own.
  if may_change_default {
    for entry in block.own {
      if entry.meaning is :record(record, false) { @writer.set_default_ttl(record.ttl) }
    }
  }

  for entry in block.own { @writer.copy_entry(entry) }
  @has_gap = false
  @has_open_comment = block.ends_with_comment()
}

fn newline_of(entries: [Entry]) -> Str {
  first = entries.first() else return "\n"
  if first.line.text.cut('\n') is (before, some(_)) and before.ends_with("\r") {
    "\r\n"
  } else {
    "\n"
  }
}
