// Groups each record with the comments that are about it.
import ./reader { Entry }
import ./records { Record }

pub data Block {
  record: read Record,
  lead_in: [Entry],  // The directives, blank lines and loose comments since the last block.
  own: [Entry],      // The record's line, with its comments above and below.
}

// Such a comment would seem to be about a record that came straight after it.
pub fn Block.ends_with_comment(self) -> Bool {
  last = @own[@own.size - 1].line
  last.is_comment() or last.has_continued_comment
}

// Such a comment would seem to continue one that came straight before it.
pub fn begins_with_indented_comment(entries: [Entry]) -> Bool {
  entries.first() is some(first) and first.line.is_comment() and first.line.is_indented()
}

pub spec fn lines_of(blocks: [Block]) -> [Entry] {
  blocks.flat_map(block => block.lead_in + block.own)
}

// Returns a block for each record, and the lines that come after the last.
pub fn group(entries: [Entry]) -> (List<Block>, [Entry]) {
  // Every line is there once, and in order.
  claim identical(lines_of(result.0) + result.1, entries)

  var blocks = List<Block>()
  var done: Size = 0
  for at, entry in entries {
    // The blocks so far hold just the lines that are done.
    invariant done <= entries.size and identical(lines_of(blocks), entries[..done])

    :record(record, _) = entry.meaning else continue
    start = at - comments_above(entries[done..at])
    end = at + 1 + comments_below(entries[at + 1..])
    blocks.push(Block { record, lead_in: entries[done..start], own: entries[start..end] })
    done = end
  }

  (blocks, entries[done..])
}

fn comments_above(above: [Entry]) -> Size {
  last_other = above.find_last_where(entry => not entry.line.is_comment()) else return above.size
  above.size - last_other - 1
}

// Comments that lead straight on to another line are about that one.
fn comments_below(below: [Entry]) -> Size {
  count = below.find_where(entry => not entry.line.is_comment()) else return below.size
  if below[count].line.is_blank() { count } else { 0 }
}
