// What a split has to do, in terms that only claims use. Keep these apart from the code that they
// judge.
import addr { Addr }
import ./delegation { Delegation, Request, Server }
import ./names { Name }
import ./reader { Comment, Entry }
import ./records { Record }

// The record is inside the subdomain, and isn't one of the DS records at the subdomain's own name.
pub spec fn belongs_to(record: Record, subdomain: Name) -> Bool {
  record.owner.is_within(subdomain) and not (record.kind == "DS" and record.owner == subdomain)
}

pub spec fn is_address_of(record: Record, server: Name) -> Bool {
  record.owner == server and (record.kind == "A" or record.kind == "AAAA")
}

// Each name server inside the subdomain that `parent` points to has an address there.
pub spec fn has_glue(parent: [Record], subdomain: Name) -> Bool {
  every pointer in parent {
    if pointer.name_server() is some(server) and server.is_within(subdomain) {
      any record in parent { is_address_of(record, server) }
    }
  }
}

// The zone has one SOA record, the subdomain is its to give, and the new servers could serve it.
pub spec fn can_delegate(zone: [Record], request: Request) -> Bool {
  at = zone.find_where(each => each.kind == "SOA") else return false
  (every record in zone { record.kind != "SOA" or record == zone[at] })
    and can_give(zone, zone[at].owner, request.subdomain)
    and request.servers.all_distinct(server => server.name)
    and every server in request.servers {
      can_serve(server, zone, request.subdomain) and agrees_with(server, zone)
    }
}

pub spec fn can_give(zone: [Record], apex: Name, subdomain: Name) -> Bool {
  is_under(subdomain, apex)
    and not subdomain.is_wildcard()
    and (any record in zone { belongs_to(record, subdomain) })
    and every record in zone { not is_in_the_way(record, apex, subdomain) }
}

pub spec fn is_in_the_way(record: Record, apex: Name, subdomain: Name) -> Bool {
  (record.kind == "NS" and is_under(record.owner, apex) and subdomain.is_within(record.owner))
    or (record.kind == "DNAME"
      and record.owner.is_within(apex)
      and is_under(subdomain, record.owner))
    or (record.kind == "CNAME" and record.owner == subdomain)
}

// The server has a host's name, isn't an alias, and is only given addresses if it's inside the
// subdomain.
pub spec fn can_serve(server: Server, zone: [Record], subdomain: Name) -> Bool {
  server.name.is_host_name()
    and (server.addresses.size == 0 or server.name.is_within(subdomain))
    and every record in zone {
      not (record.kind == "CNAME" and record.owner == server.name)
        and not (record.kind == "DNAME" and is_under(server.name, record.owner))
    }
}

// Each address that's given is in the zone already, or is of a family that it lacks for the server.
pub spec fn agrees_with(server: Server, zone: [Record]) -> Bool {
  every address in server.addresses { fits(server.name, address, zone) }
}

pub spec fn fits(name: Name, address: Addr, zone: [Record]) -> Bool {
  (any record in zone { record.owner == name and holds_address(record, address) })
    or every record in zone { not (record.owner == name and is_of_family(record, address)) }
}

// Each name server inside the subdomain that the parent will point to has an address, or is given
// one.
pub spec fn can_reach_servers(zone: [Record], request: Request) -> Bool {
  every name: Name {
    if name.is_within(request.subdomain) and is_pointed_to(name, zone, request) {
      (any record in zone { is_address_of(record, name) })
        or any server in request.servers { server.name == name and server.addresses.size > 0 }
    }
  }
}

spec fn is_under(name: Name, ancestor: Name) -> Bool {
  name.is_within(ancestor) and name != ancestor
}

// How many times the child has this record. For most that could be written, it's never.
pub spec fn times_in_child(record: Record, zone: [Record], request: Request) -> Int {
  if zone.has(record) {
    if belongs_to(record, request.subdomain) { zone.count_of(record) } else { 0 }
  } else {
    Int(is_new_soa(record, zone, request) or is_added_to_both(record, zone, request))
  }
}

pub spec fn times_in_parent(record: Record, zone: [Record], request: Request) -> Int {
  if zone.has(record) {
    is_glue = is_address_of(record, record.owner) and is_pointed_to(record.owner, zone, request)
    if is_glue or not belongs_to(record, request.subdomain) { zone.count_of(record) } else { 0 }
  } else {
    Int(is_added_to_both(record, zone, request))
  }
}

// It's a new name server, or one that's named by an NS record which stays in the parent.
pub spec fn is_pointed_to(name: Name, zone: [Record], request: Request) -> Bool {
  (any server in request.servers { server.name == name }) or any pointer in zone {
    pointer.name_server() == name and not belongs_to(pointer, request.subdomain)
  }
}

pub spec fn is_added_to_both(record: Record, zone: [Record], request: Request) -> Bool {
  is_new_pointer(record, zone, request) or is_new_address(record, zone, request)
}

// The lifetime that was asked for, or else that of the zone's first NS record, or else of its SOA.
pub spec fn has_new_ttl(record: Record, zone: [Record], request: Request) -> Bool {
  if request.ttl is some(ttl) { return record.ttl == ttl }
  at = zone.find_where(each => each.kind == "SOA") else return false
  first = zone.find_where(each => each.kind == "NS" and each.owner == zone[at].owner) else at
  record.ttl == zone[first].ttl
}

// The parent's SOA record, with the subdomain as its owner and the first new server as its primary.
pub spec fn is_new_soa(record: Record, zone: [Record], request: Request) -> Bool {
  at = zone.find_where(each => each.kind == "SOA") else return false
  soa = zone[at]
  record.owner == request.subdomain
    and record.ttl == soa.ttl
    and record.kind == "SOA"
    and soa.fields.size > 0
    and record.fields == soa.fields.with_item_at(0, :name(request.servers[0].name))
}

pub spec fn is_new_pointer(record: Record, zone: [Record], request: Request) -> Bool {
  record.owner == request.subdomain
    and has_new_ttl(record, zone, request)
    and any server in request.servers { record.name_server() == server.name }
}

pub spec fn is_new_address(record: Record, zone: [Record], request: Request) -> Bool {
  has_new_ttl(record, zone, request)
    and any server in request.servers { supplies(server, record, zone) }
}

// The record has an address that was given for the server, of a family that the zone lacks for it.
pub spec fn supplies(server: Server, record: Record, zone: [Record]) -> Bool {
  record.owner == server.name
    and (any address in server.addresses { holds_address(record, address) })
    and every known in zone {
      not (known.owner == record.owner and known.kind == record.kind)
    }
}

pub spec fn has_addresses_of(server: Server, records: [Record]) -> Bool {
  every address in server.addresses {
    any record in records {
      record.owner == server.name and holds_address(record, address)
    }
  }
}

pub spec fn holds_address(record: Record, address: Addr) -> Bool {
  is_of_family(record, address) and record.fields == [:address(address)]
}

spec fn is_of_family(record: Record, address: Addr) -> Bool {
  if address is :v4(_) { record.kind == "A" } else { record.kind == "AAAA" }
}

// The new parent has an NS record that names this server.
pub spec fn points_to(server: Name, zone: [Record], new: Delegation) -> Bool {
  (any pointer in new.pointers + new.addresses { pointer.name_server() == server })
    or any pointer in zone {
      pointer.name_server() == server and not belongs_to(pointer, new.subdomain)
    }
}

pub spec fn stays(record: Record, zone: [Record], new: Delegation) -> Bool {
  not belongs_to(record, new.subdomain)
    or (is_address_of(record, record.owner) and points_to(record.owner, zone, new))
}

pub spec fn comments_of(entries: [Entry]) -> [Comment] {
  entries.flat_map(entry => entry.line.comments.map(comment => copy comment))
}

// Between them, the new files have each comment at least as often as the original does.
pub spec fn loses_none(original: [Comment], parent: [Comment], child: [Comment]) -> Bool {
  every comment: Comment {
    original.count_of(comment) <= parent.count_of(comment) + child.count_of(comment)
  }
}
