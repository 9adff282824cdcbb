// Saves the two new files, and never replaces one.
import io

// Whether the paths lead to one file, which needn't exist yet.
pub fn is_one_file(first: Path, second: Path) -> Bool {
  // One spelling is one file, even if looking it up would fail.
  if first.display() == second.display() { return true }

  // A file that exists may have names that share nothing, such as two hard links.
  if io.is_same_file(first, second) { return true }

  // For one that doesn't, only is_within will resolve the folders and links above it. Two paths are
  // each within the other just when they resolve to the same.
  io.is_within(first, second) and io.is_within(second, first)
}

// The child goes first, so a parent that has lost records never exists without it. A file that
// already has the right text counts as saved, which lets a second run finish an interrupted one.
pub fn save_both(parent: Path, parent_text: [u8], child: Path, child_text: [u8]) {
  claim before save(path, text) {
    (identical(path, child) and text == child_text)
      or (identical(path, parent) and text == parent_text and save(child, child_text) returned _)
  }

  claim if succeeds { save(parent, parent_text) returned _ }
  claim never uses io.save_new except [save]

  _ = is_saved(parent, parent_text)  // If its name is taken, this fails before the child is saved.
  save(child, child_text)
  save(parent, parent_text)
}

fn save(path: Path, text: [u8]) {
  claim before io.save_new(saved, bytes) { identical(saved, path) and bytes == text }
  claim if succeeds {
    io.save_new returned _ or (is_saved(path, text) returned true and io.sync(path) returned _)
  }

  if is_saved(path, text) {
    io.sync(path)
    io.sync_parent(path)
  } else {
    io.save_new(path, text)
  }
}

// Fails if anything else has that name, even a link that leads nowhere.
fn is_saved(path: Path, text: [u8]) -> Bool {
  claim if succeeds and result {
    any io.read(found) returned bytes { identical(found, path) and bytes == text }
  }

  if io.stat_no_follow(path) is none { return false }
  if io.stat(path)?.kind != :file or io.read(path) != text { fail io.error(path, :exists) }
  true
}
