// Each line's words, with bars between them.
fn words_of(file: Str) -> List<Text> {
  read(file).map(line => line.words.map(word => word.text.utf8_lossy()).join("|"))
}

test "parentheses continue a line, past comments and blank lines" {
  file = "@ SOA a b (1 ; serial (really\n\n (2)3) ; end\nwww A x"
  expect words_of(file) == ["@|SOA|a|b|1|2|3", "www|A|x"]
  expect read(file).map(line => line.number) == [1, 4]
  expect read(file)[0].comments.map(text => text.utf8_lossy()) == ["; serial (really", "; end"]
}

test "a directive's line takes in the indented comments that continue its own" {
  file = "$TTL 5 ;1\n ;2\n\t;3\n;4\n ;5\n$TTL 6\n ;6\n$TTL 7 ;7\n\n ;8\n$TTL 8 ;9\n A x ;10"
  expect read(file).map(line => line.number) == [1, 4, 5, 6, 7, 8, 9, 10, 11, 12]
  expect read(file)[0].comments.map(text => text.utf8_lossy()) == [";1", ";2", ";3"]
}

test "so does a record's" {
  file = "a MX ( 1 ;1\n b )\n ;2\n;3\nc A x\n ;4"
  expect read(file).map(line => line.number) == [1, 4, 5, 6]
  expect read(file).map(line => line.has_continued_comment) == [true, false, false, false]
  expect read(file)[0].text.utf8_lossy() == "a MX ( 1 ;1\n b )\n ;2\n"
}

test "quotes and backslashes hide semicolons, parentheses and spaces" {
  expect words_of(`a "b; (c" d\;\ e;f`) == [`a|"b; (c"|d\;\ e`]
  expect words_of(`"a\"b""c\\" alpn="h2 h3"`) == [`"a\"b"|"c\\"|alpn="h2 h3"`]
}

test "a file from Windows has the same words" {
  expect words_of("\u{FEFF}a b\r\n\r\nc ;d\r\n") == ["a|b", "", "c"]
  expect words_of("\u{FEFF}\u{FEFF}a") == ["a"]
}

test "what's left open is refused at the line where it starts" {
  expect words_of(
    "a\n" + each("b (\nc\n", "b )", "b \"c\nd\"", "b \"c", "b\\\nc", "b\\", "b\rc")
  ) fails ZoneError { place: Place { line: 2, .. }, .. }
}

table Piece | text: Str {
  word      | "a"
  space     | " "
  newline   | "\n"
  comment   | ";(\"\r\n"
  quoted    | "\";\""
  group     | "a(\nb)"
  directive | "$TTL"
}

test "the lines hold every byte of the file" (pieces: List<Piece>) {
  file = pieces.map(piece => piece.text).join("")
  expect read(file).map(line => line.text.utf8_lossy()).join("") == file
}

test "a line that begins with ( is refused, since it's unclear whether it has an owner" {
  expect words_of("(a TXT b)") fails ZoneError { place: Place { line: 1, .. }, .. }
}
