// The engineer's table of fault phrases.
import csv
import ./cleaning
import ./spacing

// A clear says that its code's fault is over, and an ignored phrase is harmless.
pub type Meaning = fault | clear | ignore

pub data Phrase { code: Text, severity: Text, text: Text, counts_as: Meaning = :fault }

// A row as it's written, before its cells are checked.
data CsvRow { code: Text, severity: Text, phrase: Text, counts_as: Text = "" }

CsvRow is csv.Csv

pub type TableError =
  | not_csv(message: Text)
  | blank_cell(line: Int, column: Text)
  | line_break(line: Int, column: Text)
  | repeated_phrase(line: Int, first_line: Int)
  | unknown_meaning(line: Int)
  | nothing_to_clear(line: Int)
  | no_phrases
  | no_faults

pub fn TableError.message(self) -> Text {
  match self {
    :not_csv(message) => message
    :blank_cell(line, column) => "line {line}: the {column} is blank"
    :line_break(line, column) =>
      "line {line}: the {column} has a line break in it, so look for a stray quote"
    :repeated_phrase(line, first_line) => "line {line}: this phrase is already on line {first_line}"
    :unknown_meaning(line) => "line {line}: counts_as has to be fault, clear, ignore or blank"
    :nothing_to_clear(line) => "line {line}: this clear's code has no fault row"
    :no_phrases => "the table has no phrases"
    :no_faults => "the table has no fault row"
  }
}

// Reads CSV whose header names the columns code, severity and phrase, and perhaps counts_as.
pub fn read_table(text: Str) -> List<Phrase> {
  var phrases = List<Phrase>(), first_lines = Map<Text, Int>()
  var fault_codes = Set<Text>(), clears = List<(Int, Text)>()
  for (line, row) in read_rows(cleaning.plain_text(text)) {
    phrase = read_phrase(row, line)

    // A search can't tell two phrases apart by their case or spacing.
    first_line = first_lines.get_or_insert(phrase.text.lower_ascii(), line)
    if first_line != line { fail TableError.repeated_phrase(line, first_line) }
    match phrase.counts_as {
      :fault => fault_codes.add(phrase.code)
      :clear => clears.push((line, phrase.code))
      :ignore => {}
    }

    phrases.push(phrase)
  }

  for (line, code) in clears {
    if not fault_codes.has(code) { fail TableError.nothing_to_clear(line) }
  }

  // A table with no faults would make any night look clean.
  if phrases.is_empty() { fail TableError.no_phrases }
  if fault_codes.is_empty() { fail TableError.no_faults }
  phrases
}

fn read_phrase(row: CsvRow, line: Int) -> Phrase {
  counts_as = read_meaning(row.counts_as) else fail TableError.unknown_meaning(line)
  check_cell(row.code, line, "code", may_be_blank: counts_as == :ignore)
  check_cell(row.severity, line, "severity", may_be_blank: counts_as != :fault)
  check_cell(row.phrase, line, "phrase", may_be_blank: false)
  text = spacing.single_spaced(row.phrase)
  Phrase { code: row.code, severity: row.severity, text, counts_as }
}

fn read_meaning(cell: Str) -> Meaning? {
  if cell.is_blank() { Meaning.fault } else { Meaning.from_name(cell.lower_ascii()) }
}

fn check_cell(cell: Str, line: Int, column: Str, may_be_blank: Bool) {
  if cell.is_blank() and not may_be_blank { fail TableError.blank_cell(line, column) }

  // CSV allows these, but two stray quotes make one cell of all the rows between them.
  if cell.has('\r') or cell.has('\n') { fail TableError.line_break(line, column) }
}

// Returns each row with the number of the line that it starts on.
fn read_rows(text: Str) -> List<(Int, CsvRow)> {
  options = csv.RecordOptions { allow_missing: ["counts_as"], trim_cells: true }
  var rows = List<(Int, CsvRow)>()
  tidied = with_tidy_header(text) catch e { fail TableError.not_csv("{e}") }
  var reader = csv.named_reader(tidied, ',') catch e { fail TableError.not_csv("{e}") }
  {
    while reader.next() { rows.push((reader.line, reader.decode<CsvRow>(options))) }
  } catch e {
    fail TableError.not_csv(match e {
      csv.ParseError(error) if error.line > reader.line =>
        "{e}, in the row that starts on line {reader.line}"
      else => "{e}"
    })
  }

  rows
}

// The CSV reader only takes the columns' names from the text itself, so this writes tidy ones in
// place of the header. Each row stays on its own line, since messages name it by that.
fn with_tidy_header(text: Str) -> Text {
  var reader = csv.reader(text, ',')
  if not reader.next() { return text }

  // Only blank lines can come before the header, and a name in quotes may take several.
  lines_above = reader.line - 1
  header_lines = 1 + reader.row.join(",").count("\n")
  new_top = "\n".repeat(lines_above) + csv_line(tidy_names(reader.row))
  replace_first_lines(text, lines_above + header_lines, new_top)
}

// Trims the names and puts them in lower case. The CSV reader refuses any repeated name but an
// empty one, so the repeats are emptied, unless they name one of a CsvRow's columns.
fn tidy_names(header: [Text]) -> List<Text> {
  own_names = csv.column_names<CsvRow>()
  var names = List<Text>(), seen = Set<Text>()
  for cell in header {
    name = cell.trim().lower_ascii()
    names.push(if seen.has(name) and not own_names.has(name) { "" } else { copy name })
    seen.add(name)
  }

  names
}

fn csv_line(cells: [Text]) -> Text {
  var writer = csv.Writer.for_programs(',')
  writer.write_row(cells)
  writer.take_text()
}

// If the replacement has fewer lines, as when trimming took a line break from a name, blank ones
// make up the number.
fn replace_first_lines(text: Str, count: Size, replacement: Str) -> Text {
  padding = "\n".repeat(count - replacement.count("\n"))
  rest = text.split_n('\n', count + 1).get(count) else ""
  "{replacement}{padding}{rest}"
}
