import ./helpers { gathered }

// Two of these leave room for two more lines.
fn files() -> List<(Text, Text)> {
  [
    ("half", "\n".repeat(499_999)),
    ("one", "; no line ending"),
    ("two", "a TXT (\nx )\n"),
    ("nested", "$GENERATE 1-1 a TXT x\n"),
    ("over", "$GENERATE 1-2 a TXT x\n"),
    ("empty", ""),
  ]
}

const nearly_full = "$INCLUDE half\n$INCLUDE half\n"

test "the directives may yield a million lines between them, and no more" {
  last =
    each("$INCLUDE two", "$INCLUDE nested", "$GENERATE 0-9/5 a TXT x", "$INCLUDE one\n$INCLUDE one")
  full = "{nearly_full}{last}\nown TXT x\n$INCLUDE empty\n"
  expect gathered(full, files()) succeeds
  expect gathered(full + "$INCLUDE one", files()) fails ZoneError {
    place: Place { file: none, .. },
    ..,
  }

  expect gathered(full + "$GENERATE 1-1 a TXT x", files()) fails ZoneError {
    place: Place { file: none, .. },
    ..,
  }
}

test "the line that asks for too many is the one at fault" {
  _ = gathered(nearly_full + "$INCLUDE over", files()) catch ZoneError(e) {
    expect e.place == Place { file: "over", line: 1 } and e.message.contains("1,000,000")
    return
  }

  expect false
}
