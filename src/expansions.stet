// Gathers the text that each $INCLUDE and $GENERATE line stands for, before any record is read.
// That text doesn't depend on where the line is, so it serves for the new parent too.
import io
import ./directory { FileId, Included, Outside }
import ./generator { Generator }
import ./lines { Line, Place, ZoneError, unquote }

const max_lines = 1_000_000

// What a directive yields.
pub type Expansion = included(file: Text, text: List<u8>) | generated(text: List<u8>)

pub type Expansions { by_words: Map<List<u8>, Gathered> = Map() }

pub const no_expansions = Expansions {}

pub fn Expansions.of_line(self, line: Line) -> read Expansion? {
  from self

  (try @by_words.get(words_of(line))).expansion
}

// An included file couldn't be read.
pub data Unreadable { mistake: ZoneError }

// There's no folder to include a file from.
pub data NoDirectory {}

// The words of an $INCLUDE line, as they're written.
pub data Include { file: [u8], origin: [u8]? }

pub fn read_include(line: Line) -> Include {
  if line.words.size is not 2 | 3 or line.words[1].text == `""`.bytes {
    fail line.error("$INCLUDE takes FILE [ORIGIN]")
  }

  Include { file: line.words[1].text, origin: line.words.get(2)?.text }
}

type Directive { words: List<u8>, place: Place, operands: Operands }
type Operands = include(file: List<u8>) | generate(Generator)

type Gathered { expansion: Expansion, id: FileId?, line_count: Int, inner: List<Directive> }

type Visit = enter(Directive) | leave(FileId)

// `read_file` is given each FILE, and `zone_file_id` is the zone's own file.
pub fn gather(
  zone: [u8],
  zone_file_id: FileId?,
  read_file: fn([u8]) -> Included fails NoDirectory | Outside | io.Error,
) -> Expansions {
  var found = Expansions {}, open = Set<FileId>(), lines_left = max_lines
  if zone_file_id is some(id) { open.add(id) }
  var visits = directives_in(zone, none).reversed().map(directive => Visit.enter(directive))
  while visits.pop() is some(visit) {
    match visit {
      :leave(id) => open.swap_remove(id)
      :enter(directive) => {
        if not found.by_words.has(directive.words) {
          found.by_words[directive.words] = expand(directive, lines_left, read_file)
        }

        gathered = found.by_words[directive.words]
        if gathered.id is some(id) {
          if open.has(id) {
            fail directive.place.error("a file can't be included within itself")
          }

          open.add(id)
          visits.push(:leave(id))
        }

        check_room(directive, gathered.line_count, lines_left)
        lines_left -= gathered.line_count
        for inner in reverse gathered.inner { visits.push(:enter(inner)) }
      }
    }
  }

  found
}

fn check_room(directive: Directive, line_count: Int, lines_left: Int) {
  if line_count > lines_left {
    fail directive.place.error(
      "$INCLUDE and $GENERATE may yield only {max_lines.with_commas()} lines in all"
    )
  }
}

// It makes sure of the room first, so that nothing huge is generated or cut into lines.
fn expand(
  directive: Directive,
  lines_left: Int,
  read_file: fn([u8]) -> Included fails NoDirectory | Outside | io.Error,
) -> Gathered {
  match directive.operands {
    :generate(generator) => {
      line_count = generator.line_count()
      check_room(directive, line_count, lines_left)
      Gathered { expansion: :generated(generator.text()), id: none, line_count, inner: [] }
    }
    :include(file) => {
      place = directive.place
      Included { name, id, text } = read_file(file) catch e {
        match e {
          NoDirectory(_) => fail place.error("$INCLUDE needs --directory, the folder of its file")
          Outside(_) =>
            fail place.error("{file.utf8_lossy()} isn't inside --directory, as it was given")
          io.Error(cause) => fail Unreadable { mistake: place.error(cause.unquoted()) }
        }
      }

      line_count = lines.count(text)
      check_room(directive, line_count, lines_left)
      inner = directives_in(text, name)
      Gathered { expansion: :included(name, text), id, line_count, inner }
    }
  }
}

fn words_of(line: Line) -> List<u8> { line.words.map(word => word.text).join(" ") }

fn directives_in(text: [u8], file: Str?) -> List<Directive> {
  // Most files have none, and needn't be cut into lines twice.
  if not text.split('$').any(may_name_directive) { return [] }

  var directives = List<Directive>()
  for line in lines.read(text, file) {
    operands = read_operands(line) else continue
    directives.push(Directive { words: words_of(line), place: line.place(), operands })
  }

  directives
}

fn may_name_directive(text: [u8]) -> Bool {
  ["INCLUDE", "GENERATE"].any(name => text.first_items(name.size).equals_no_case_ascii(name))
}

// Returns none unless it's an $INCLUDE or $GENERATE line.
fn read_operands(line: Line) -> Operands? {
  first = (try line.words.first()).text
  if first.equals_no_case_ascii("$GENERATE") { return :generate(generator.parse(line)) }
  if not first.equals_no_case_ascii("$INCLUDE") { return none }
  :include(unquote(read_include(line).file))
}
