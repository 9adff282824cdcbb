// Decides whether a subdomain can be handed over, and makes the new records that do it.
import addr { Addr }
import ./lifetimes { Ttl }
import ./names { Name }
import ./records { Record, address_kind }
import ./rules

// A new name server, with any addresses that were given for it.
pub data Server { name: Name, addresses: List<Addr> = [] }

pub data Request { subdomain: Name, servers: List<Server>, ttl: Ttl? = none } where servers.size > 0

// Why a zone can't be split as asked.
pub data Refusal { message: Text }

// All that a split adds.
pub data Delegation {
  subdomain: Name,
  soa: Record,  // This is for the child, and the rest are for both files.
  pointers: List<Record>,
  addresses: List<Record>,
}

pub fn plan(zone: [Record], request: Request) -> Delegation {
  claim succeeds == rules.can_delegate(zone, request)
  claim if succeeds { result.subdomain == request.subdomain }

  // The pointers name exactly the servers that were asked for, and the zone has no others.
  claim if succeeds {
    result.pointers.size == request.servers.size and every at, pointer in result.pointers {
      pointer.owner == request.subdomain and pointer.name_server() == request.servers[at].name
    }
  }

  claim if succeeds {
    every record in zone {
      not (record.kind == "NS" and record.owner == request.subdomain)
    }
  }

  // Each new record is there once, and there are no others.
  claim if succeeds {
    every record: Record {
      (record == result.soa) == rules.is_new_soa(record, zone, request)
    }
  }

  claim if succeeds {
    every record: Record {
      result.pointers.count_of(record) == Int(rules.is_new_pointer(record, zone, request))
    }
  }

  claim if succeeds {
    every record: Record {
      result.addresses.count_of(record) == Int(rules.is_new_address(record, zone, request))
    }
  }

  claim if succeeds { not zone.has(result.soa) }

  // No address that was given is dropped.
  claim if succeeds {
    every server in request.servers { rules.has_addresses_of(server, zone + result.addresses) }
  }

  subdomain = request.subdomain
  soa = find_soa(zone)
  check_subdomain(zone, soa.owner, subdomain)
  for server in request.servers { check_server(zone, request, server) }

  parents_pointer = zone.first_where(record => record.kind == "NS" and record.owner == soa.owner)
  ttl = request.ttl else parents_pointer?.ttl else soa.ttl
  Delegation {
    subdomain,
    soa: child_soa(soa, request),
    pointers: request.servers.map(server => {
      Record { owner: subdomain, ttl, kind: "NS", fields: [:name(server.name)] }
    }),
    addresses: all_new_addresses(zone, request.servers, ttl),
  }
}

fn refusal(message: Str) -> Refusal { Refusal { message } }

// A zone transfer ends by repeating its SOA record, so an exact copy is allowed.
fn find_soa(zone: [Record]) -> Record {
  soa = zone.first_where(record => record.kind == "SOA")
    else fail refusal("the zone has no SOA record")

  if zone.any(record => record.kind == "SOA" and record != soa) {
    fail refusal("the zone has more than one SOA record")
  }

  soa
}

fn check_subdomain(zone: [Record], apex: Name, subdomain: Name) {
  claim succeeds == rules.can_give(zone, apex, subdomain)

  if not subdomain.is_below(apex) {
    fail refusal("{subdomain} isn't the full name of a subdomain of {apex}")
  }

  // NS records at a wildcard have no defined meaning (RFC 4592, section 4.2).
  if subdomain.is_wildcard() {
    fail refusal("{subdomain} is a wildcard, so give the subdomain's own name, without the *")
  }

  // Records below a delegation or a DNAME aren't served, so a split would change what they mean.
  for record in zone {
    owner = record.owner
    if record.kind == "NS" and owner.is_below(apex) and subdomain.is_within(owner) {
      fail refusal("{owner} is already delegated")
    }

    if record.kind == "DNAME" and owner.is_within(apex) and subdomain.is_below(owner) {
      fail refusal("{subdomain} is hidden by the DNAME record at {owner}")
    }

    if record.kind == "CNAME" and owner == subdomain {
      fail refusal(
        "{subdomain} is a CNAME, which can't be at the top of a zone, so replace it first"
      )
    }
  }

  if not zone.any(record => record.moves_with(subdomain)) {
    fail refusal("{subdomain} has no records to move")
  }
}

fn check_server(zone: [Record], request: Request, server: Server) {
  claim succeeds
    == (request.servers.count(other => other.name == server.name) <= 1
      and rules.can_serve(server, zone, request.subdomain))

  name = server.name
  if not name.is_host_name() {
    fail refusal(
      "the name server {name} isn't a host name: give each its own --ns, as NAME or NAME=ADDRESS"
    )
  }

  if request.servers.count(other => other.name == name) > 1 {
    fail refusal("the name server {name} is given twice (commas separate several addresses)")
  }

  if not server.addresses.is_empty() and not name.is_within(request.subdomain) {
    fail refusal("the name server {name} is outside the subdomain, so it takes no address here")
  }

  if zone.any(record => makes_alias(record, name)) {
    fail refusal("the name server {name} is an alias, which resolvers won't follow")
  }
}

fn makes_alias(record: Record, name: Name) -> Bool {
  (record.kind == "CNAME" and record.owner == name)
    or (record.kind == "DNAME" and name.is_below(record.owner))
}

// The child starts with its parent's contact, serial number and timers.
fn child_soa(parents: Record, request: Request) -> Record {
  var soa = Record { ..parents, owner: request.subdomain }
  soa.fields[0] = :name(request.servers[0].name)
  soa
}

fn all_new_addresses(zone: [Record], servers: [Server], ttl: Ttl) -> List<Record> {
  proved require servers.all_distinct(server => server.name)
  claim succeeds == every server in servers { rules.agrees_with(server, zone) }
  claim if succeeds {
    every server in servers { rules.has_addresses_of(server, zone + result) }
  }

  claim if succeeds {
    every record: Record {
      result.count_of(record)
        == Int(record.ttl == ttl and any server in servers { rules.supplies(server, record, zone) })
    }
  }

  var added = List<Record>()
  for next in servers { added.append(new_addresses(zone, next, ttl)) }

  added
}

// Records for the given addresses that the zone lacks. It may lack a whole family, but another
// address beside those that it has would change the answer for a name that's in use.
fn new_addresses(zone: [Record], server: Server, ttl: Ttl) -> List<Record> {
  claim succeeds == rules.agrees_with(server, zone)
  claim if succeeds { rules.has_addresses_of(server, zone + result) }
  claim if succeeds {
    every record: Record {
      result.count_of(record) == Int(record.ttl == ttl and rules.supplies(server, record, zone))
    }
  }

  var added = List<Record>()
  for at, address in server.addresses {
    invariant every given in server.addresses[..at] {
      any record in zone + added {
        record.owner == server.name and rules.holds_address(record, given)
      }
    }

    invariant every record: Record {
      added.count_of(record) == Int(
        record.ttl == ttl
          and record.owner == server.name
          and (any given in server.addresses[..at] { rules.holds_address(record, given) })
          and every other in zone {
            not (other.owner == record.owner and other.kind == record.kind)
          }
      )
    }

    wanted = Record {
      owner: server.name,
      ttl,
      kind: address_kind(address),
      fields: [:address(address)],
    }

    known = zone.filter(record => record.owner == wanted.owner and record.kind == wanted.kind)
    if known.is_empty() {
      added.push_unique(wanted)
    } else if not known.any(record => record.fields == wanted.fields) {
      fail refusal("the zone gives {server.name} a different address than {address}")
    }
  }

  added
}
