import ./helpers { zone_top }

// The comments of each record in these lines.
fn comments_by_record(text: Str) -> List<Text> {
  file = zone_top + "\n" + text
  entries = reader.read(file, none)
  (blocks, _) = group(entries)
  blocks[1..].map(
    block => block.own
      .flat_map(entry => entry.line.comments.map(each => each.utf8_lossy()))
      .join("")
  )
}

test "a comment directly above a record is about it" {
  expect comments_by_record(";1\n;2\na TXT x ;3\n;4\nb TXT x") == [";1;2;3", ";4"]
  expect comments_by_record("a TXT x\n  ;1\nb TXT x") == ["", ";1"]
}

test "so is one below it that ends a paragraph, or continues its own" {
  expect comments_by_record("a TXT x\n;1\n\nb TXT x\n;2") == [";1", ";2"]
  expect comments_by_record("a TXT x ;1\n        ;2\n;3\nb TXT x") == [";1;2", ";3"]
}

test "a comment that stands apart, or by a directive, is no record's own" {
  expect comments_by_record("a TXT x\n\n;1\n\n;2\n$TTL 5 ;3\nb TXT x\n\n;4") == ["", ""]
}
