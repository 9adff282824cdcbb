// Reads the files that a zone includes, from the folder that --directory names.
import cli
import file_details
import io
import system

const max_links = 40  // As on Linux, more than this are taken to be a loop.

// The path leads out of the folder.
pub data Outside {}

// What tells one file from another, whatever their names.
pub data FileId { device: Int, inode: Int }

pub fn id_of(stat: io.Stat) -> FileId { FileId { device: stat.device, inode: stat.inode } }

// `name` is for messages.
pub data Included { name: Text, id: FileId, text: List<u8> }

// `file` is the path that an $INCLUDE line gives.
pub fn read(directory: cli.File, file: [u8]) -> Included {
  // An io.Folder follows no link and can't be left, whatever path `resolve` gives it.
  claim before io.Folder.open_to_read(path) { identical(path, directory.path()) }
  claim before io.Folder.read(folder, _) { io.Folder.open_to_read returned folder }
  claim if succeeds { io.Folder.read returned result.text }

  // The limits let it read the working folder, but it only asks for that folder's full path.
  claim never uses files except [
    io.Folder.open_to_read,
    io.Folder.read,
    io.Folder.stat,
    file_details.link_target_in,
    io.real_path,
  ]

  prefix = directory.text().trim_end_chars("/") + "/"
  written = system.decode_file_name(file)
  relative = if written.starts_with("/") {
    (written.strip_prefix(prefix) else fail Outside {}).trim_start_chars("/")
  } else {
    written[..]
  }

  folder = io.Folder.open_to_read(directory.path())
  (path, stat) = resolve(directory, folder, relative)
  Included { name: prefix + relative, id: id_of(stat), text: folder.read(path) }
}

// Follows `..` and links, and returns a path that has neither. file_details.resolve_inside does
// that too, but gives the same failure for a way out as for a folder that may not be read.
fn resolve(directory: cli.File, folder: io.Folder, relative: Str) -> (Text, io.Stat) {
  var reached = List<Text>(), left = reversed_names(relative), link_count = 0
  while left.pop() is some(name) {
    if name is "" | "." { continue }
    if name == ".." {
      _ = reached.pop() else fail Outside {}
      continue
    }

    reached.push(name)
    path = reached.join("/")
    stat = folder.stat(path) else fail folder.error(path, :missing)
    match stat.kind {
      :folder => {}
      :link => {
        _ = reached.pop()
        link_count += 1
        if link_count > max_links { fail folder.error(relative, :invalid) }
        target = system.decode_file_name(file_details.link_target_in(folder, path))
        if target.starts_with("/") {
          // One full path may begin with another, and then the longer says where the folder is.
          rests = full_paths(directory).filter_map(start => reversed_names_after(start, target))
          left += rests.min_by(rest => rest.size) else fail Outside {}
          reached.clear()
        } else {
          left += reversed_names(target)
        }
      }
      _ if left.is_empty() => return (path, stat)
      else => fail folder.error(path, :not_folder)
    }
  }

  fail folder.error(reached.join("/"), :is_folder)
}

// The names in the folder's full path, with its links resolved and as it was given.
fn full_paths(directory: cli.File) -> List<List<Text>> {
  resolved = names_in(io.real_path(directory.path()))
  given = names_in(directory.text())
  if directory.text().starts_with("/") { return [resolved, given] }

  // The working folder's path has no links, so a `..` straight after it may be taken as a step
  // back.
  working = names_in(io.real_path("."))
  steps_back = given.find_where(name => name != "..") else given.size
  above = working[..max(working.size - steps_back, 0)]
  [resolved, working + given, above + given[steps_back..]]
}

// Returns none unless the path begins with those names.
fn reversed_names_after(start: [Text], path: Str) -> List<Text>? {
  var left = reversed_names(path)
  for name in start {
    while left.last() is some("" | ".") { _ = left.pop() }
    if left.pop() != name { return none }
  }

  left
}

fn names_in(path: Str) -> List<Text> {
  path.split('/').map(name => "{name}").filter(name => name is not "" | ".")
}

fn reversed_names(path: Str) -> List<Text> { path.split('/').map(name => "{name}").reversed() }
