// Decides which records go in which file.
import ./delegation { Delegation, Refusal }
import ./names { Name }
import ./records { Record }
import ./rules { belongs_to, has_glue, is_address_of, points_to, stays }

pub data Division { parent: List<Record>, child: List<Record>, boundary: Boundary }

// `servers` are the name servers inside the subdomain that the parent points to.
pub data Boundary { subdomain: Name, servers: Set<Name> }

// Nobody could reach this name server, since the parent would have no address for it.
pub data NoAddress { server: Name }

pub fn NoAddress.refusal(self) -> Refusal {
  Refusal {
    message: "the name server {@server} is inside the subdomain, and has no address: add one to the zone, or use --ns NAME=ADDRESS",
  }
}

pub fn Boundary.is_in_child(self, record: Record) -> Bool { record.moves_with(@subdomain) }

pub fn Boundary.is_in_parent(self, record: Record) -> Bool {
  not record.moves_with(@subdomain) or (record.is_address() and @servers.has(record.owner))
}

pub fn divide(zone: [Record], new: Delegation) -> Division {
  spec subdomain = new.subdomain

  // Each file has exactly the records that it should, unchanged, and exactly as often.
  claim if succeeds {
    every record: Record {
      result.child.count_of(record)
        == Int(record == new.soa)
          + new.pointers.count_of(record)
          + new.addresses.count_of(record)
          + if belongs_to(record, subdomain) { zone.count_of(record) } else { 0 }
    }
  }

  claim if succeeds {
    every record: Record {
      result.parent.count_of(record)
        == new.pointers.count_of(record)
          + new.addresses.count_of(record)
          + if stays(record, zone, new) { zone.count_of(record) } else { 0 }
    }
  }

  // This follows from the other claims, but the proof of `splitter.split` can't find the way there.
  claim if succeeds { has_glue(result.parent, subdomain) }

  // It's refused exactly when a name needs an address and has none.
  claim if succeeds {
    every server: Name {
      if server.is_within(subdomain) and points_to(server, zone, new) {
        any record in zone + new.pointers + new.addresses { is_address_of(record, server) }
      }
    }
  }

  claim if fails NoAddress { server } {
    server.is_within(subdomain) and points_to(server, zone, new)
  }

  claim if fails NoAddress { server } {
    every record in zone + new.addresses { not is_address_of(record, server) }
  }

  added = new.pointers + new.addresses
  boundary = find_boundary(zone, added, new.subdomain)
  parent = parent_records(zone, added, boundary)

  // The boundary's servers are exactly those that the parent points to.
  prove every pointer in parent { boundary.covers(pointer) }
  prove every server: Name {
    boundary.servers.has(server) == (server.is_within(subdomain) and points_to(server, zone, new))
  }

  // So it keeps in the parent just the records that the rules say stay.
  prove every record: Record { boundary.is_in_parent(record) == stays(record, zone, new) }

  if server_without_address(parent, boundary.servers) is some(server) { fail NoAddress { server } }

  prove every record in parent { (zone + new.pointers + new.addresses).has(record) }
  child = [new.soa] + added + zone.filter(record => boundary.is_in_child(record))
  Division { parent, child, boundary }
}

spec fn Boundary.covers(self, pointer: Record) -> Bool {
  if pointer.name_server() is some(server) and server.is_within(@subdomain) {
    @servers.has(server)
  } else {
    true
  }
}

fn find_boundary(zone: [Record], added: [Record], subdomain: Name) -> Boundary {
  claim result.subdomain == subdomain
    and every server in result.servers { server.is_within(subdomain) }
  claim every pointer in added { result.covers(pointer) }
  claim every pointer in zone { pointer.moves_with(subdomain) or result.covers(pointer) }
  claim every server in result.servers {
    (any pointer in added { pointer.name_server() == server }) or any pointer in zone {
      pointer.name_server() == server and not pointer.moves_with(subdomain)
    }
  }

  pointers = zone.filter(record => record.kind == "NS" and not record.moves_with(subdomain)) + added
  servers = pointers.filter_map(record => record.name_server())
  Boundary { subdomain, servers: Set.of(servers.filter(server => server.is_within(subdomain))) }
}

// The added records take the place of the first one that moves.
fn parent_records(zone: [Record], added: [Record], boundary: Boundary) -> List<Record> {
  claim every record: Record {
    result.count_of(record)
      == added.count_of(record)
        + if boundary.is_in_parent(record) { zone.count_of(record) } else { 0 }
  }

  first = zone.find_where(record => boundary.is_in_child(record)) else zone.size
  zone[..first] + added + zone[first..].filter(record => boundary.is_in_parent(record))
}

fn server_without_address(records: [Record], servers: Set<Name>) -> Name? {
  claim if result is some(server) {
    servers.has(server) and every record in records { not is_address_of(record, server) }
  } else {
    every server in servers {
      any record in records { is_address_of(record, server) }
    }
  }

  glue = records.filter(record => record.is_address() and servers.has(record.owner))
  reachable = Set.of(glue.map(record => record.owner))
  for server in servers {
    if not reachable.has(server) { return server }
  }

  none
}
