import addr
import ./delegation { Request, Server }
import ./directory { FileId, Included }
import ./expansions { Expansions, NoDirectory }
import ./lifetimes { Ttl }
import ./names { Name }
import ./reader
import ./records { Record }
import ./splitter { Files }

// The top of the zone org, which the tests split proj.org from.
pub const zone_top = "$ORIGIN org.\n$TTL 60\n@ SOA ns admin 1 2 3 4 5\n"

pub fn name(text: Str) -> Name {
  names.parse(text, Name.root()) catch _ { panic("a bad name") }
}

pub fn zone_with(lines: Str) -> List<Record> { records_of(zone_top + lines, none) }

pub fn records_of(file: [u8], origin: Name?, included: [(Text, Text)] = []) -> List<Record> {
  reader.records_in(reader.read(file, origin, gathered(file, included)))
}

// Gathers from these files, each a name and its text, with no disk.
pub fn gathered(zone: [u8], files: [(Text, Text)] = []) -> Expansions {
  expansions.gather(zone, none, name => {
    at = files.find_where(file => file.0.bytes == name) else fail NoDirectory {}
    Included { name: files[at].0, id: FileId { device: 0, inode: at }, text: files[at].1.bytes }
  })
}

pub fn server(text: Str, addresses: [Text] = []) -> Server {
  Server {
    name: name(text),
    addresses: addresses.map(each => addr.parse(each) else panic("a bad address")),
  }
}

pub fn request_for(servers: [Server]) -> Request {
  Request { subdomain: name("proj.org"), servers }
}

// The record as a line with spaces. Its names are in full, unless there's an origin.
pub fn as_line(record: Record, origin: Name? = none) -> Text {
  record.spell(origin).utf8_lossy().replace("\t", " ")
}

// Each record as a line, relative to org.
pub fn shown(records: [Record]) -> List<Text> {
  records.map(record => as_line(record, name("org")))
}

// Each of a file's records as a line, with its names in full.
pub fn resolved(
  file: [u8],
  origin: Name? = name("org"),
  included: [(Text, Text)] = [],
) -> List<Text> {
  records_of(file, origin, included).map(record => as_line(record))
}

// Splits proj.org from a zone for org, and gives it the name server a.net.
pub fn split_org(file: [u8], included: [(Text, Text)] = [], default_ttl: Ttl? = none) -> Files {
  expansions = gathered(file, included)
  entries = reader.read(file, name("org"), expansions)
  splitter.split(entries, name("org"), request_for([server("a.net")]), expansions, default_ttl)
}
