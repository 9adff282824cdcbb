// Reads the files that a zone includes, from the folder that --directory names.
import cli
import file_details
import io
import system

const max_links = 40  // As on Linux, more than this are taken to be a loop.

// The path leads out of the folder.
pub data Outside {}

// What tells one file from another, whatever their names.
pub data FileId { device: Int, inode: Int }

pub fn id_of(stat: io.Stat) -> FileId { FileId { device: stat.device, inode: stat.inode } }

// `name` is for messages.
pub data Included { name: Text, id: FileId, text: List<u8> }

// `file` is the path that an $INCLUDE line gives.
pub fn read(directory: cli.File, file: [u8]) -> Included {
  // An io.Folder follows no link and can't be left, whatever path `resolve` gives it.
  claim before io.Folder.open_to_read(path) { identical(path, directory.path()) }
  claim before io.Folder.read(folder, _) { io.Folder.open_to_read returned folder }
  claim if succeeds { io.Folder.read returned result.text }

  // The limits let it read the working folder, but it only asks for that folder's full path.
  claim never uses files except [
    io.Folder.open_to_read,
    io.Folder.read,
    io.Folder.stat,
    file_details.link_target_in,
    io.real_path,
  ]

  prefix = directory.text().trim_end_chars("/") + "/"
  written = system.decode_file_name(file)
  relative = relative_to(prefix, written)
  folder = io.Folder.open_to_read(directory.path())
  (path, stat) = resolve(directory, folder, relative)
  Included { name: prefix + relative, id: id_of(stat), text: folder.read(path) }
}

// A full path in an $INCLUDE line has to begin with the very text of --directory. This is meant to
// be stricter than the test of a link's target: whoever runs the command can read the line and
// spell the folder to match, but a link is spelled however it happened to be made.
fn relative_to(prefix: Str, written: Str) -> Str {
  from written

  if not written.starts_with("/") { return written }
  (written.strip_prefix(prefix) else fail Outside {}).trim_start_chars("/")
}

// A path in the folder, while it's being followed.
type Walk {
  reached: List<Text> = [],  // The names so far, with no `..` and no link before the last.
  left: List<Text>,          // The names to come, in reverse.
}

// Follows `..` and links, and returns a path that has neither. file_details.resolve_inside does
// that too, but gives the same failure for a way out as for a folder that may not be read.
fn resolve(directory: cli.File, folder: io.Folder, relative: Str) -> (Text, io.Stat) {
  var walk = Walk { left: reversed_names(relative) }, link_count = 0
  while walk.next_path() is some(path) {
    stat = folder.stat(path) else fail folder.error(path, :missing)
    match stat.kind {
      :folder => {}
      :link => {
        link_count += 1
        if link_count > max_links { fail folder.error(relative, :invalid) }
        walk.follow_link(
          system.decode_file_name(file_details.link_target_in(folder, path)),
          directory,
        )
      }
      _ if walk.left.is_empty() => return (path, stat)
      else => fail folder.error(path, :not_folder)
    }
  }

  fail folder.error(walk.reached.join("/"), :is_folder)
}

// Goes on to the next name that has to be looked up, and returns its path.
fn Walk.next_path(edit self) -> Text? {
  while @left.pop() is some(name) {
    if name == ".." {
      _ = @reached.pop() else fail Outside {}
    } else if name is not "" | "." {
      @reached.push(name)
      return @reached.join("/")
    }
  }

  none
}

// Puts the target in place of the link that was just reached.
fn Walk.follow_link(edit self, target: Str, directory: cli.File) {
  if target.starts_with("/") {
    @reached.clear()
    @left += full_paths(directory).reversed_names_inside(target) else fail Outside {}
  } else {
    _ = @reached.pop()
    @left += reversed_names(target)
  }
}

// The full paths that stand for the folder in a link's target, each as a list of names. The
// examples are for `--directory ../current` in /top/work, where `current` is a link to `zones`.
type FullPaths {
  resolved: List<Text>,              // /top/zones
  as_given: List<Text>,              // /top/work/../current
  stepped_back: List<Text>? = none,  // /top/current, which only a relative --directory has
}

fn full_paths(directory: cli.File) -> FullPaths {
  resolved = names_in(io.real_path(directory.path()))
  given = names_in(directory.text())
  if directory.text().starts_with("/") { return FullPaths { resolved, as_given: given } }

  // The working folder's path has no links, so a `..` straight after it may be taken as a step
  // back.
  working = names_in(io.real_path("."))
  steps_back = given.find_where(name => name != "..") else given.size
  above = working[..max(working.size - steps_back, 0)]
  FullPaths { resolved, as_given: working + given, stepped_back: above + given[steps_back..] }
}

// What's left of a full target after the folder, or none if it doesn't begin there.
fn FullPaths.reversed_names_inside(self, target: Str) -> List<Text>? {
  var starts: List<[Text]> = [@resolved, @as_given]
  if @stepped_back is some(names) { starts.push(names) }

  // One full path may begin with another, and then the longer says where the folder is.
  rests = starts.filter_map(start => reversed_names_after(start, target))
  rests.min_by(rest => rest.size)
}

// Returns none unless the path begins with those names. Extra slashes and `.` don't count.
fn reversed_names_after(start: [Text], path: Str) -> List<Text>? {
  var left = reversed_names(path)
  for name in start {
    while left.last() is some("" | ".") { _ = left.pop() }
    if left.pop() != name { return none }
  }

  left
}

fn names_in(path: Str) -> List<Text> {
  path.split('/').map(name => "{name}").filter(name => name is not "" | ".")
}

fn reversed_names(path: Str) -> List<Text> { path.split('/').map(name => "{name}").reversed() }
