// Gathers the text that each $GENERATE line stands for, before any record is read. That text
// doesn't depend on where the line is, so it serves for the new parent too.
import ./generator { Generator }
import ./lines { Line, Place, ZoneError }

const max_lines = 1_000_000

// What a directive yields.
pub data Expansion { text: List<u8> }

pub type Expansions { by_words: Map<List<u8>, Expansion> = Map() }

pub const empty = Expansions {}

pub fn Expansions.of_line(self, line: Line) -> read Expansion? {
  from self

  @by_words.get(words_of(line))
}

pub fn gather(zone: [u8]) -> Expansions {
  var found = Expansions {}, line_count = 0
  for directive in directives_in(zone) {
    line_count += directive.generator.line_count()
    if line_count > max_lines {
      fail directive.place.error(
        "$INCLUDE and $GENERATE may yield only {max_lines.with_commas()} lines in all"
      )
    }

    found.by_words[directive.words] = Expansion { text: directive.generator.text() }
  }

  found
}

type Directive { words: List<u8>, place: Place, generator: Generator }

fn words_of(line: Line) -> List<u8> { line.words.map(word => word.text).join(" ") }

fn directives_in(text: [u8]) -> List<Directive> {
  // Most files have none, and needn't be cut into lines twice.
  if not text.split('$').any(after => after.first_items(8).equals_no_case_ascii("GENERATE")) {
    return []
  }

  var directives = List<Directive>()
  for line in lines.read(text) {
    if line.words.is_empty() or not line.words[0].text.equals_no_case_ascii("$GENERATE") {
      continue
    }

    place = Place { line: line.number }
    directives.push(Directive { words: words_of(line), place, generator: generator.parse(line) })
  }

  directives
}
