// The zonesplit command: its arguments, its files and its exit codes.
import cli
import io
import system
import ./lines { ZoneError }
import ./names { Name }
import ./reader

// Moves a subdomain of a DNS zone into a zone file of its own.
type Command =
  | records(zone: cli.File, Records)  // print each record with its full names and its lifetime

data Records {
  origin: Text?,  // the zone's name, if the file doesn't begin with $ORIGIN
}

Command is cli.Cli
Records is cli.Cli { origin as "--origin NAME" }

table Cause    | exit_code: u8 {
  refused      | 1
  bad_argument | 2
  not_written  | 3
}

type Failure { cause: Cause, message: Text }

fn main() -> u8 {
  command = cli.read<Command>("zonesplit") catch e { return cli.report(e) }
  run(command) catch e {
    return io.report(e.cause.exit_code, "zonesplit: {system.unquoted_line(e.message)}")
  }

  0
}

fn run(command: Command) {
  match command {
    :records(zone, options) => print_records(zone, options)
  }
}

fn print_records(zone: cli.File, options: Records) {
  origin = options.origin.map(text => read_name(text))
  file = read_zone(zone)
  entries = reader.read(file, origin) catch e { fail mistake_in(zone, e) }
  io.with_stdout(add => {
    for record in reader.records_in(entries) { add(record.spell(none) + ['\n']) }
  }) catch e {
    fail Failure { cause: :not_written, message: "{e}" }
  }
}

// A name on the command line is a full one, with or without its final dot.
fn read_name(text: Str) -> Name {
  names.parse(text, Name.root()) catch e {
    fail Failure { cause: :bad_argument, message: "the name {text} {e.message}" }
  }
}

fn read_zone(zone: cli.File) -> List<u8> {
  io.read(zone.path()) catch e { fail Failure { cause: :bad_argument, message: e.unquoted() } }
}

fn mistake_in(zone: cli.File, error: ZoneError) -> Failure {
  Failure { cause: :refused, message: "{zone}:{error.line}: {error.message}" }
}
