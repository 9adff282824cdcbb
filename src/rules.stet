// What a split has to do, in terms that only claims use. Keep these apart from the code that they
// judge.
import addr { Addr }
import ./delegation { Request, Server }
import ./division { is_address_of }
import ./names { Name }
import ./records { Record, belongs_to }

// How many times the child has this record. For most that could be written, it's never.
pub spec fn times_in_child(record: Record, zone: [Record], request: Request) -> Int {
  if zone.has(record) {
    if belongs_to(record, request.subdomain) { zone.count_of(record) } else { 0 }
  } else {
    Int(is_new_soa(record, zone, request) or is_added_to_both(record, zone, request))
  }
}

pub spec fn times_in_parent(record: Record, zone: [Record], request: Request) -> Int {
  if zone.has(record) {
    is_glue = is_address_of(record, record.owner) and is_pointed_to(record.owner, zone, request)
    if is_glue or not belongs_to(record, request.subdomain) { zone.count_of(record) } else { 0 }
  } else {
    Int(is_added_to_both(record, zone, request))
  }
}

// It's a new name server, or one that's named by an NS record which stays in the parent.
pub spec fn is_pointed_to(name: Name, zone: [Record], request: Request) -> Bool {
  (any server in request.servers { server.name == name }) or any pointer in zone {
    pointer.name_server() == name and not belongs_to(pointer, request.subdomain)
  }
}

pub spec fn is_added_to_both(record: Record, zone: [Record], request: Request) -> Bool {
  is_new_pointer(record, zone, request) or is_new_address(record, zone, request)
}

// The lifetime that was asked for, or else that of the zone's first NS record, or else of its SOA.
pub spec fn has_new_ttl(record: Record, zone: [Record], request: Request) -> Bool {
  if request.ttl is some(ttl) { return record.ttl == ttl }
  at = zone.find_where(each => each.kind == "SOA") else return false
  first = zone.find_where(each => each.kind == "NS" and each.owner == zone[at].owner) else at
  record.ttl == zone[first].ttl
}

// The parent's SOA record, with the subdomain as its owner and the first new server as its primary.
pub spec fn is_new_soa(record: Record, zone: [Record], request: Request) -> Bool {
  at = zone.find_where(each => each.kind == "SOA") else return false
  soa = zone[at]
  record.owner == request.subdomain
    and record.ttl == soa.ttl
    and record.kind == "SOA"
    and soa.fields.size > 0
    and record.fields == soa.fields.with_item_at(0, :name(request.servers[0].name))
}

pub spec fn is_new_pointer(record: Record, zone: [Record], request: Request) -> Bool {
  record.owner == request.subdomain
    and has_new_ttl(record, zone, request)
    and any server in request.servers { record.name_server() == server.name }
}

pub spec fn is_new_address(record: Record, zone: [Record], request: Request) -> Bool {
  has_new_ttl(record, zone, request)
    and any server in request.servers { supplies(server, record, zone) }
}

// The record has an address that was given for the server, of a family that the zone lacks for it.
pub spec fn supplies(server: Server, record: Record, zone: [Record]) -> Bool {
  record.owner == server.name
    and (any address in server.addresses { holds_address(record, address) })
    and every known in zone {
      not (known.owner == record.owner and known.kind == record.kind)
    }
}

pub spec fn holds_address(record: Record, address: Addr) -> Bool {
  record.fields == [:address(address)]
    and if address is :v4(_) { record.kind == "A" } else { record.kind == "AAAA" }
}
