// Lays out the two files, keeping the original's order, spacing and comments.
import ./blocks { Block, begins_with_indented_comment, group }
import ./comments { delegation_note }
import ./delegation { Delegation }
import ./division { Boundary }
import ./flattening { Flattened }
import ./lifetimes { Ttl }
import ./lines { Line }
import ./names { Name }
import ./reader { Entry }
import ./writer { Writer }

// The original without the records that move. It's for reading with the same `origin`.
pub fn parent_file(
  entries: [Entry],
  origin: Name?,
  new: Delegation,
  boundary: Boundary,
  flattened: Flattened,
) -> List<u8> {
  (blocks, tail) = group(entries)
  first_moved = blocks.find_where(block => boundary.is_in_child(block.record))
  var writer = Writer(origin, newline_of(entries)), follows_gap = false
  for at, block in blocks {
    copy_loose_lines(edit writer, block.lead_in, follows_gap, flattened)
    if at == first_moved { add_delegation(edit writer, new) }

    stays = boundary.is_in_parent(block.record)
    if stays {
      has_new_neighbor = follows_gap and block.lead_in.is_empty()
      if has_new_neighbor and begins_with_indented_comment(block.own) { writer.end_paragraph() }
      for entry in block.own {
        if flattened.hides(entry) { writer.pass_over(entry) } else { writer.copy_entry(entry) }
      }
    }

    follows_gap = not stays
  }

  copy_loose_lines(edit writer, tail, follows_gap, flattened)
  writer.text
}

fn add_delegation(edit writer: Writer, new: Delegation) {
  writer.add_comment(delegation_note(new.subdomain))
  for record in new.pointers + new.addresses { writer.add_record(record) }
}

// Where records have left a gap, the blank lines that were between them become one.
fn copy_loose_lines(
  edit writer: Writer,
  entries: [Entry],
  follows_gap: Bool,
  flattened: Flattened,
) {
  if follows_gap and begins_with_indented_comment(entries) { writer.end_paragraph() }

  // Without their directive, these comments would seem to be about the record above.
  next = entries.first_where(entry => not entry.line.is_comment())
  if next is some(entry) and entry.meaning is :start(_, _) and flattened.has_edge_at(entry) {
    writer.end_paragraph()
  }

  var has_gap = follows_gap
  for entry in entries {
    if flattened.hides(entry) {
      writer.pass_over(entry)
    } else if flattened.has_edge_at(entry) and entry.meaning is :start(_, origin) | :end(origin) {
      mark_edge(edit writer, entry.line, origin)
      has_gap = true
    } else if has_gap and entry.line.is_blank() {
      writer.end_paragraph()
    } else {
      writer.copy_entry(entry)
    }
  }
}

// Stands for the start or the end of what's written out. A blank line keeps the comments on each
// side from the records on the other.
fn mark_edge(edit writer: Writer, line: Line, origin: Name?) {
  for comment in line.comments { writer.add_comment(comment) }
  writer.end_paragraph()
  if origin is some(name) { writer.set_origin(name) }
}

// A whole zone for the subdomain, which states its own origin. If there's a `default_ttl`, it's the
// only $TTL, and the writer adds a lifetime to each record that inherited another.
pub fn child_file(
  entries: [Entry],
  new: Delegation,
  boundary: Boundary,
  flattened: Flattened,
  default_ttl: Ttl?,
) -> List<u8> {
  var writer = Writer(none, newline_of(entries))
  writer.set_origin(new.subdomain)
  writer.set_default_ttl(default_ttl else new.soa.ttl)
  for record in [new.soa] + new.pointers + new.addresses { writer.add_record(record) }
  writer.end_paragraph()

  (blocks, _) = group(entries)
  var follows_gap = false, follows_comment = false
  for block in blocks {
    moves = boundary.is_in_child(block.record)
    if moves {
      // Where lines stay behind, a blank one keeps each comment with its own record.
      has_new_neighbor = follows_gap or not block.lead_in.is_empty()
      if has_new_neighbor and (follows_comment or begins_with_indented_comment(block.own)) {
        writer.end_paragraph()
      }

      move_block(edit writer, block, flattened, may_change_default: default_ttl is none)
      follows_comment = block.ends_with_comment()
    }

    follows_gap = not moves
  }

  writer.text
}

// Loose comments may be about either zone, so both files get those that lead up to a moved record.
fn move_block(edit writer: Writer, block: Block, flattened: Flattened, may_change_default: Bool) {
  lead_in = block.lead_in.filter(entry => not flattened.hides(entry))

  // The directive that parted them from the record above is gone, so a blank line does that.
  if lead_in.any(entry => not entry.line.comments.is_empty()) { writer.end_paragraph() }
  for entry in lead_in {
    if entry.line.is_blank() { writer.end_paragraph() }
    for comment in entry.line.comments { writer.add_comment(comment) }
  }

  // The original's directives stay behind, so an inherited lifetime needs a $TTL of the child's
  // own.
  if may_change_default {
    for entry in block.own {
      if entry.meaning is :record(record, false) { writer.set_default_ttl(record.ttl) }
    }
  }

  for entry in block.own { writer.copy_entry(entry) }
}

fn newline_of(entries: [Entry]) -> Str {
  first = entries.first() else return "\n"
  if first.line.text.cut('\n') is (before, some(_)) and before.ends_with("\r") {
    "\r\n"
  } else {
    "\n"
  }
}
