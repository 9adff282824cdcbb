import ./helpers { name, request_for, server }

fn split_org(file: [u8]) -> Files {
  split(reader.read(file, name("org")), name("org"), request_for([server("a.net")]))
}

test "a record that inherited its lifetime from one that moved keeps it" {
  files =
    split_org("@ 60 SOA ns admin 1 2 3 4 5\nproj 7 TXT a\nwww TXT b\nmail TXT c\nx.proj TXT d")
  expect files.parent.text.utf8_lossy() == """
    @ 60 SOA ns admin 1 2 3 4 5
    ; proj.org. is delegated to its own name servers
    proj\t60\tIN\tNS\ta.net.
    www 7 TXT b
    mail TXT c

    """
  expect files.child.text.utf8_lossy() == """
    $ORIGIN proj.org.
    $TTL 60
    @\t60\tIN\tSOA\ta.net. admin.org. 1 2 3 4 5
    @\t60\tIN\tNS\ta.net.

    @    7 TXT a
    $TTL 7
    x      TXT d

    """
}

test "the comments of a name server's address are in both files" {
  glue = "; rack 4\nns.proj.org. A 192.0.2.1 ; don't renumber\n"
  files = split_org("@ 60 SOA ns admin 1 2 3 4 5\n NS ns.proj\n{glue}")
  expect files.parent.text.contains(glue) and files.child.text.contains(glue)
}

test "a comment below a record doesn't become the heading of the next that moves" {
  files = split_org("@ 60 SOA ns admin 1 2 3 4 5\nproj TXT a\n; a\n\nwww TXT b\nc.proj TXT c\n")
  expect files.child.text.ends_with("TXT a\n; a\n\nc      TXT c\n")
}

test "an indented comment above a record doesn't come to continue another's" {
  files = split_org("""
    @ 60 SOA ns admin 1 2 3 4 5
    a.proj TXT a ; a
    b TXT b
      ; c
    c.proj TXT c
    d TXT d ; d
    e.proj TXT e
      ; f
    f TXT f
    """)
  expect files.child.text.contains("; a\n\n  ; c\n")
  expect files.parent.text.contains("; d\n\n  ; f\n")
}

test "Windows line endings and bytes that aren't UTF-8 are kept" {
  latin: List<u8> = ['"', 0xE9, '"', ';', 0xFF, '\r', '\n']
  files = split_org(concat(["@ 60 SOA ns admin 1 2 3 4 5\r\nproj TXT ", latin]))
  expect files.child.text.ends_with(latin)
  expect not (files.parent.text + files.child.text).replace("\r\n", "").has('\n')
}
