// Decides which comments go in which file, so that the layout can be checked against it.
import ./blocks { group, lines_of }
import ./division { Boundary }
import ./names { Name }
import ./reader { Comment, Entry, comments_in }
import ./rules { comments_of, loses_none }
import ./writing_out { WrittenOut }

// Each file's comments, in order.
pub data Shares { parent: List<Comment>, child: List<Comment> }

// The one comment that a split adds. It stands above the parent's new pointers.
pub fn delegation_note(subdomain: Name) -> Comment {
  "; {subdomain} is delegated to its own name servers".into_bytes()
}

// The parent's share includes the comments of the files that it still includes.
pub fn divide(entries: [Entry], boundary: Boundary, written_out: WrittenOut) -> Shares {
  claim loses_none(comments_of(entries), result.parent, result.child)

  (blocks, tail) = group(entries)
  first_moved = blocks.find_where(block => boundary.is_in_child(block.record))
  var parent = List<Comment>(), child = List<Comment>()
  for at, block in blocks {
    invariant loses_none(comments_of(lines_of(blocks[..at])), parent, child)

    prove comments_of(lines_of(blocks[..at + 1]))
      == comments_of(lines_of(blocks[..at])) + comments_of(block.lead_in) + comments_of(block.own)

    loose = comments_in(block.lead_in)
    own = comments_in(block.own)
    parent.extend(loose)
    if at == first_moved { parent.push(delegation_note(boundary.subdomain)) }
    if boundary.is_in_parent(block.record) { parent.extend(own) }
    if boundary.is_in_child(block.record) {
      child.extend(comments_in(block.lead_in.filter(entry => not written_out.hides(entry))) + own)
    }
  }

  Shares { parent: parent + comments_in(tail), child }
}
