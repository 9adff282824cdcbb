import ./delegation
import ./helpers { name, request_for, server, shown, zone_with }

fn divided(lines: Str, new_server: Str = "a.net") -> Division {
  zone = zone_with(lines)
  divide(zone, delegation.plan(zone, request_for([server(new_server)])))
}

test "the subdomain's records move, and a pointer takes their place" {
  halves = divided("myproj TXT a\nproj TXT b\n*.proj TXT c\n* TXT d")
  expect shown(halves.parent[1..])
    == ["myproj 60 IN TXT a", "proj 60 IN NS a.net.", "* 60 IN TXT d"]
  expect shown(halves.child[1..])
    == ["proj 60 IN NS a.net.", "proj 60 IN TXT b", "*.proj 60 IN TXT c"]
}

test "a server inside keeps all its addresses in the parent, whichever zone there it serves" {
  (pointer, new_server) =
    each(("", "ns.proj.org"), ("@ NS ns.proj", "a.net"), ("other NS ns.proj", "a.net"))
  halves = divided("ns.proj A 192.0.2.1\n 9 AAAA ::1\n TXT x\n{pointer}", new_server)
  for glue in ["ns.proj 60 IN A 192.0.2.1", "ns.proj 9 IN AAAA ::1"] {
    expect shown(halves.parent).has(glue) and shown(halves.child).has(glue)
  }

  expect not halves.parent.any(record => record.kind == "TXT")
}

test "a server inside that has no address of its own is refused" {
  (lines, new_server) = each(("*.proj A 192.0.2.1", "ns.proj.org"), ("@ NS ns.proj", "a.net"))
  expect divided("ns.proj TXT x\n{lines}", new_server) fails NoAddress { .. }
}

test "a delegation further down moves whole, but the subdomain's own DS record stays" {
  halves = divided("proj DS 1\nci.proj NS ns.ci.proj\n DS 2\nns.ci.proj A 192.0.2.1")
  expect shown(halves.parent[1..]) == ["proj 60 IN DS 1", "proj 60 IN NS a.net."]
  expect halves.child.map(record => record.kind) == ["SOA", "NS", "NS", "DS", "A"]
}
