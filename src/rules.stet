// What a split may add, in terms that only claims use. Keep these apart from the code that they
// judge.
import addr { Addr }
import ./delegation { Request, Server }
import ./records { Record }

// The lifetime that was asked for, or else that of the zone's first NS record, or else of its SOA.
pub spec fn has_new_ttl(record: Record, zone: [Record], request: Request) -> Bool {
  if request.ttl is some(ttl) { return record.ttl == ttl }
  at = zone.find_where(each => each.kind == "SOA") else return false
  first = zone.find_where(each => each.kind == "NS" and each.owner == zone[at].owner) else at
  record.ttl == zone[first].ttl
}

// The parent's SOA record, with the subdomain as its owner and the first new server as its primary.
pub spec fn is_new_soa(record: Record, zone: [Record], request: Request) -> Bool {
  at = zone.find_where(each => each.kind == "SOA") else return false
  soa = zone[at]
  record.owner == request.subdomain
    and record.ttl == soa.ttl
    and record.kind == "SOA"
    and soa.fields.size > 0
    and record.fields == soa.fields.with_item_at(0, :name(request.servers[0].name))
}

pub spec fn is_new_pointer(record: Record, zone: [Record], request: Request) -> Bool {
  record.owner == request.subdomain
    and has_new_ttl(record, zone, request)
    and any server in request.servers { record.name_server() == server.name }
}

pub spec fn is_new_address(record: Record, zone: [Record], request: Request) -> Bool {
  has_new_ttl(record, zone, request)
    and any server in request.servers { supplies(server, record, zone) }
}

// The record has an address that was given for the server, of a family that the zone lacks for it.
pub spec fn supplies(server: Server, record: Record, zone: [Record]) -> Bool {
  record.owner == server.name
    and (any address in server.addresses { holds_address(record, address) })
    and every known in zone {
      not (known.owner == record.owner and known.kind == record.kind)
    }
}

pub spec fn holds_address(record: Record, address: Addr) -> Bool {
  record.fields == [:address(address)]
    and if address is :v4(_) { record.kind == "A" } else { record.kind == "AAAA" }
}
