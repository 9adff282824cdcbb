// The zonesplit command: its arguments, its files and its exit codes.
import addr
import cli
import io
import system
import ./delegation { Request, Server }
import ./directory
import ./expansions { Expansions, NoDirectory, Unreadable }
import ./lifetimes { Ttl, ttl_help }
import ./lines { ZoneError }
import ./names { Name }
import ./outputs
import ./reader { Entry }
import ./splitter { Files }
import ./warnings

// Nothing is ever overwritten or removed.
claim never uses files except [files.read, io.save_new, io.sync, io.sync_parent]

// Nothing is saved but the two texts that a split has read back and checked.
claim never uses io.save_new except [outputs.save_both]

claim before outputs.save_both(_, parent_text, _, child_text) {
  any splitter.split(_, _, _, _, _) returned files {
    parent_text == files.parent.text and child_text == files.child.text
  }
}

// A file is only included by way of `gather`.
claim never uses directory.read except [gather]

// Moves a subdomain of a DNS zone into a zone file of its own.
type Command =
  | split(zone: cli.File, subdomain: Text, Split)  // write a new parent and a new child zone
  | records(zone: cli.File, Records)  // print each record with its full names and its lifetime

data Split {
  servers: List<Text>,   // a new name server, or NAME=ADDRESS,... for one that the zone lacks
  parent: cli.File,      // the new file for what stays
  child: cli.File,       // the new file for the subdomain
  origin: Text?,         // the zone's name, if the file doesn't begin with $ORIGIN
  directory: cli.File?,  // the folder that $INCLUDE's files are in
  ttl: Text?,            // the lifetime of the new NS and address records
  default_ttl: Text?,    // the lifetime of records that are later added to the child with none
} where servers.size > 0, "give at least one --ns"

data Records {
  origin: Text?,         // the zone's name, if the file doesn't begin with $ORIGIN
  directory: cli.File?,  // the folder that $INCLUDE's files are in
}

Command is cli.Cli

Split is cli.Cli {
  servers as "--ns NAME",
  origin as "--origin NAME",
  directory as "--directory DIR",
  ttl as "--ttl TIME",
  default_ttl as "--default-ttl TIME"
}

Records is cli.Cli { origin as "--origin NAME", directory as "--directory DIR" }

table Cause    | exit_code: u8 {
  refused      | 1
  bad_argument | 2
  not_written  | 3
}

type Failure { cause: Cause, message: Text }

fn main() -> u8 {
  command = cli.read<Command>("zonesplit") catch e { return cli.report(e) }
  run(command) catch e {
    return io.report(e.cause.exit_code, "zonesplit: {system.unquoted_line(e.message)}")
  }

  0
}

fn run(command: Command) {
  match command {
    :split(zone, subdomain, options) => split(zone, subdomain, options)
    :records(zone, options) => print_records(zone, options)
  }
}

fn split(file: cli.File, subdomain: Str, options: Split) {
  // Each text goes to the path that was given for it, and a split that succeeds has saved both.
  claim before outputs.save_both(parent, _, child, _) {
    identical(parent, options.parent.path()) and identical(child, options.child.path())
  }

  claim if succeeds { outputs.save_both returned _ }

  // A split that's refused, or has a bad argument, writes no file.
  claim if fails Failure { cause: :refused | :bad_argument, .. } { outputs.save_both never called }

  claim before gather(_, _, folder) { identical(folder, options.directory) }

  check_outputs(options)
  origin = options.origin.map(read_name)
  request = read_request(subdomain, options)
  default_ttl = options.default_ttl.map(text => read_ttl("--default-ttl", text))

  zone = load_zone(file, options.directory)
  entries = zone.entries(origin)
  files = splitter.split(entries, origin, request, zone.expansions, default_ttl) catch e {
    fail refused(e.message)
  }

  outputs.save_both(
    options.parent.path(),
    files.parent.text,
    options.child.path(),
    files.child.text,
  ) catch e {
    fail not_written(e)
  }

  report(files, request, zone.name, options)
}

fn check_outputs(options: Split) {
  is_one_file = outputs.is_one_file(options.parent.path(), options.child.path()) catch e {
    fail not_written(e)
  }

  if is_one_file { fail bad_argument("--parent and --child name the same file") }
}

fn report(files: Files, request: Request, zone_name: Str, options: Split) {
  for warning in warnings.about(files, request, zone_name) {
    io.print_error("zonesplit: warning: {warning}")
  }

  summary = """
    {options.child}: {files.child.records.size} records
    {options.parent}: {files.parent.records.size} records
    The parent's serial number is unchanged. Raise it before you publish.

    """
  io.write_stdout(summary) catch e { fail not_written(e) }
}

fn print_records(file: cli.File, options: Records) {
  claim before gather(_, _, folder) { identical(folder, options.directory) }

  origin = options.origin.map(read_name)
  zone = load_zone(file, options.directory)
  entries = zone.entries(origin)
  io.with_stdout(add => {
    for record in reader.records_in(entries) { add(record.spell(none) + ['\n']) }
  }) catch e {
    fail not_written(e)
  }
}

fn read_request(subdomain: Str, options: Split) -> Request {
  Request {
    subdomain: read_name(subdomain),
    servers: options.servers.map(read_server),
    ttl: options.ttl.map(text => read_ttl("--ttl", text)),
  }
}

// A name on the command line is a full one, with or without its final dot.
fn read_name(text: Str) -> Name {
  names.parse(text, Name.root()) catch e { fail bad_argument("the name {text} {e.message}") }
}

// Reads NAME, or NAME=ADDRESS,ADDRESS.
fn read_server(text: Str) -> Server {
  (name, addresses) = text.cut('=')
  var server = Server { name: read_name(name) }
  if addresses is some(list) {
    for each in list.split(',') {
      server.addresses.push(
        addr.parse(each) else fail bad_argument("--ns {text} has a bad IP address")
      )
    }
  }

  server
}

fn read_ttl(option: Str, text: Str) -> Ttl {
  lifetimes.parse(text) else fail bad_argument("{option} takes {ttl_help}")
}

// All the text that a zone is read from. `name` is its file's, for messages.
type Zone { name: Text, text: List<u8>, expansions: Expansions }

fn load_zone(file: cli.File, folder: cli.File?) -> Zone {
  text = io.read(file.path()) catch e { fail bad_argument(e.unquoted()) }
  expansions = gather(file, text, folder)
  Zone { name: "{file}", text, expansions }
}

fn Zone.entries(self, origin: Name?) -> List<Entry> {
  reader.read(@text, origin, @expansions) catch e { fail refused(e.spell(@name)) }
}

fn gather(zone: cli.File, text: [u8], folder: cli.File?) -> Expansions {
  claim before directory.read(used, _) { folder is some(given) and identical(used, given) }
  claim never uses files except [directory.read, io.stat]

  // Only a file in the folder could be the zone again.
  stat = if folder is none {
    none
  } else {
    io.stat(zone.path()) catch e { fail bad_argument(e.unquoted()) }
  }

  expansions.gather(text, stat.map(directory.id_of), file => {
    directory.read(folder else fail NoDirectory {}, file)
  }) catch e {
    fail match e {
      ZoneError(mistake) => refused(mistake.spell("{zone}"))
      Unreadable { mistake } => bad_argument(mistake.spell("{zone}"))
    }
  }
}

fn refused(message: Str) -> Failure { Failure { cause: :refused, message } }

fn bad_argument(message: Str) -> Failure { Failure { cause: :bad_argument, message } }

fn not_written(error: io.Error) -> Failure {
  Failure { cause: :not_written, message: error.unquoted() }
}
