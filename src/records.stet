// What a record means, with nothing left to inherit.
import addr { Addr }
import ./lifetimes { Ttl }
import ./names { Name }
import ./rules { belongs_to }

// A record's type, in capitals, such as MX.
pub type Kind = Text

// One word of a record's data. Whatever isn't a name or an address is kept as it was written.
pub type Field = name(Name) | address(Addr) | literal(List<u8>)

pub data Record { owner: Name, ttl: Ttl, kind: Kind, fields: List<Field> }

pub fn Record.is_address(self) -> Bool { @kind == "A" or @kind == "AAAA" }

// Whether the record goes to the subdomain's own zone. The subdomain's DS records are the parent's
// to publish (RFC 4035, section 2.4).
pub fn Record.moves_with(self, subdomain: Name) -> Bool {
  claim result == belongs_to(self, subdomain)

  if @kind == "DS" { @owner.is_below(subdomain) } else { @owner.is_within(subdomain) }
}

// The server that an NS record points to.
pub fn Record.name_server(self) -> Name? {
  claim every server: Name {
    (result == server) == (@kind == "NS" and @fields == [Field.name(server)])
  }

  if @kind == "NS" and @fields is [:name(server)] { server } else { none }
}

pub fn address_kind(address: Addr) -> Kind {
  match address {
    :v4(_) => "A"
    :v6(_, _) => "AAAA"
  }
}

// The record as a line that inherits nothing but `origin`. It has no line ending.
pub fn Record.spell(self, origin: read Name?) -> List<u8> {
  words = @fields.map(field => match field {
    :name(name) => name.spell(origin).into_bytes()
    :address(address) => "{address}".into_bytes()
    :literal(bytes) => bytes
  })

  concat(["{@owner.spell(origin)}\t{@ttl}\tIN\t{@kind}\t", words.join(" ")])
}
