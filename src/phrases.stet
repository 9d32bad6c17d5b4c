// The engineer's table of fault phrases.
import csv
import ./spacing

pub data Phrase { code: Text, severity: Text, text: Text }

Phrase is csv.Csv { text as "phrase" }

pub type TableError =
  | not_csv(message: Text)
  | blank_cell(line: Int, column: Text)
  | line_break(line: Int, column: Text)
  | repeated_phrase(line: Int, first_line: Int)
  | no_phrases

pub fn TableError.message(self) -> Text {
  match self {
    :not_csv(message) => message
    :blank_cell(line, column) => "line {line}: the {column} is blank"
    :line_break(line, column) =>
      "line {line}: the {column} has a line break in it, so look for a stray quote"
    :repeated_phrase(line, first_line) => "line {line}: this phrase is already on line {first_line}"
    :no_phrases => "the table has no phrases"
  }
}

// Returns the words of the text with one space between them.
pub fn single_spaced(text: Str) -> Text {
  claim result == text.word_list().join(" ")

  // Every event comes through here, so it doesn't make a list of the words.
  var spaced = ""
  spaced.reserve(text.size)
  spec var done = text.word_list()[..0]
  for word in text.words() {
    invariant done + _rest.remaining() == text.word_list()
    invariant spaced == done.join(" ") and spaced.is_empty() == done.is_empty()

    if not spaced.is_empty() { spaced.push(' ') }
    spaced.add(word)
    spec done += [word.bytes]
  }

  spaced
}

// Reads CSV whose header names the columns code, severity and phrase.
pub fn read_table(text: Str) -> List<Phrase> {
  var phrases = List<Phrase>(), first_lines = Map<Text, Int>()
  for (line, row) in read_rows(spacing.plain(text)) {
    check_cell(row.code, line, "code")
    check_cell(row.severity, line, "severity")
    check_cell(row.text, line, "phrase")

    // A search can't tell two phrases apart by their case or spacing.
    phrase = Phrase { ..row, text: single_spaced(row.text) }
    first_line = first_lines.get_or_insert(phrase.text.lower_ascii(), line)
    if first_line != line { fail TableError.repeated_phrase(line, first_line) }
    phrases.push(phrase)
  }

  // An empty table would make any night look clean.
  if phrases.is_empty() { fail TableError.no_phrases }
  phrases
}

fn check_cell(cell: Str, line: Int, column: Str) {
  if cell.is_blank() { fail TableError.blank_cell(line, column) }

  // CSV allows these, but two stray quotes make one cell of all the rows between them.
  if cell.has('\r') or cell.has('\n') { fail TableError.line_break(line, column) }
}

// Returns each row with the number of the line that it starts on.
fn read_rows(text: Str) -> List<(Int, Phrase)> {
  var rows = List<(Int, Phrase)>()
  var reader = csv.named_reader(text, ',') catch e { fail TableError.not_csv("{e}") }
  {
    reader.rename_columns(name => name.trim().lower_ascii())
    while reader.next() {
      rows.push((reader.line, reader.decode<Phrase>(csv.RecordOptions { trim_cells: true })))
    }
  } catch e {
    fail TableError.not_csv(match e {
      csv.ParseError(error) if error.line > reader.line =>
        "{e}, in the row that starts on line {reader.line}"
      else => "{e}"
    })
  }

  rows
}
