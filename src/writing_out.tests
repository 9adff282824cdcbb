import ./helpers { gathered, request_for, server, split_org }
import ./splitter { Files, split }

fn written_out(files: Files) -> List<Text> { files.written_out.map(place => place.spell("zone")) }

test "a directive stays unless a record of its own moves or would change" {
  (above, included, stays) = each(
    ("proj TXT a", "www TXT b", true),
    ("proj TXT a", "", true),
    ("proj TXT a", "proj DS 1 13 2 AB", true),
    ("proj TXT a", "www TXT b\nx.proj TXT c", false),
    ("@ NS ns.proj", "ns.proj A 192.0.2.1", false),
    ("proj 7 TXT a", "www TXT b", false),
    ("proj 7 TXT a", "www 7 TXT b\nmail TXT c", true),
    ("proj 7 TXT a", "$TTL 7\nwww TXT b", true),
    ("proj 7 TXT a\nwww TXT b", " TXT c", true),
    ("proj TXT a", " DS 1 13 2 AB", true),
    ("x.proj TXT a\nproj TXT a\ny.proj TXT b\nproj TXT c", " DS 1 13 2 AB", true),
    ("proj TXT a\nwww TXT b\nproj TXT c", " DS 1 13 2 AB", false),
    ("www TXT a\n$GENERATE 1-2 h$ TXT x\nproj TXT b", " DS 1 13 2 AB", true),
  )
  line = "$include  \"k\" ; keys\n"
  files = split_org("@ 60 SOA ns admin 1 2 3 4 5\n{above}\n{line}", [("k", included)])
  expect files.parent.text.contains(line) == stays
  expect files.written_out.size == Int(not stays)
}

test "the choice is made again for each line of a file that's written out" {
  files = split_org(
    "@ 60 SOA ns admin 1 2 3 4 5\n$INCLUDE site a.proj\n$INCLUDE site b\n$INCLUDE site c.proj\n TXT top",
    [("site", "$INCLUDE keys org.\n$GENERATE 1-2 h$ TXT x\n"), ("keys", "key TXT k\n")],
  )
  expect written_out(files) == ["zone:2", "site:2", "zone:4"]
  expect files.parent.text.utf8_lossy() == """
    @ 60 SOA ns admin 1 2 3 4 5

    $ORIGIN a.proj.org.
    $INCLUDE keys org.

    ; proj.org. is delegated to its own name servers
    proj.org.\t60\tIN\tNS\ta.net.

    $ORIGIN org.
    $INCLUDE site b

    $ORIGIN c.proj.org.
    $INCLUDE keys org.

    $ORIGIN org.
    @ TXT top

    """
}

test "a file is written out in a zone that has no origin" {
  zone = "org. 60 SOA ns.org. admin.org. 1 2 3 4 5\n$INCLUDE f proj.org.\n$INCLUDE g\n TXT c\n"
  expansions = gathered(zone, [("f", "@ TXT a"), ("g", "www.org. TXT b")])
  files =
    split(reader.read(zone, none, expansions), none, request_for([server("a.net")]), expansions)
  expect written_out(files) == ["zone:2"]
  expect files.parent.text.ends_with("$INCLUDE g\norg. TXT c\n")
}
