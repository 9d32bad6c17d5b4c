const header = "code,severity,phrase\n"

test "a table gives each phrase a code and a severity" {
  expect read_table("{header}D1,minor,drive fault\nD2,major,\"stow, then halt\"\n") == [
    Phrase { code: "D1", severity: "minor", text: "drive fault" },
    Phrase { code: "D2", severity: "major", text: "stow, then halt" },
  ]
}

test "a spreadsheet's table may have other columns, in any order" {
  expect read_table("\u{feff}Phrase, Remedy, Severity, Code\r\n Drive  fault , reset, 2, 007\r\n")
    == [Phrase { code: "007", severity: "2", text: "Drive fault" }]
}

test "a blank cell is refused" {
  expect read_table("{header} ,minor,drive fault") fails :blank_cell(2, "code")
  expect read_table("{header}D1,,drive fault") fails :blank_cell(2, "severity")
  expect read_table("{header}\nD1,minor, ") fails :blank_cell(3, "phrase")
  expect read_table("{header}D1,minor,\u{a0}") fails :blank_cell(2, "phrase")
}

test "a phrase can't be given twice, even in another case or spacing" {
  expect read_table("{header}D1,minor,drive fault\nD2,major,DRIVE  fault") fails :repeated_phrase(
    3,
    2,
  )
}

test "a table with no phrases is refused" { expect read_table(each("", header)) fails :no_phrases }

test "a malformed table is refused" {
  text = each("{header}D1,minor", "{header}D1,minor,stow, then halt", "code,phrase\nD1,drive fault")
  expect read_table(text) fails :not_csv(_)
}

test "phrases may share a code" {
  phrases = read_table("{header}D1,minor,drive fault\nD1,minor,drive faulted")
  expect phrases.map(phrase => phrase.code) == ["D1", "D1"]
}

test "no two stray quotes can lose a row in silence" {
  text = "{header}D1,minor,drive fault\nE2,minor,glitch\r\n\nW3,major,wind stow\n"
  for second in 0..=text.size {
    for first in 0..=second {
      quoted = "{text[..first]}\"{text[first..second]}\"{text[second..]}"
      phrases = read_table(quoted) catch _ { continue }
      expect (quoted, phrases.size) == (quoted, 3)
    }
  }
}

// Returns the lines that the message of a table's refusal names.
fn refused_lines(text: Str) -> List<Int> {
  _ = read_table(text) catch e {
    return e.message().split_text("line ").filter_map(rest => rest.cut_in(after_number).0.to_int())
  }

  []
}

const after_number = ascii_set(" :,")

test "a line break anywhere in a code, a severity or a phrase is refused, with its row's line" {
  var cells: List<Text> = ["D 1", "a b", "c d"]
  (column, place, line_break) = (each(0..3), each(0..=3), each("\n", "\r", "\r\n"))
  cells[column].insert(place, line_break)

  // A CR is the only one that can be in a cell with no quotes.
  if line_break != "\r" or each(true, false) { cells[column] = "\"{cells[column]}\"" }
  text =
    "note,code,severity,phrase,more\n\"a\nb\",E2,minor,glitch,\n\n\"c\nd\",{cells.join(",")},\n"
  expect refused_lines(text).has(5)
}

const full_header = "code,severity,phrase,counts_as\n"

test "counts_as is read in any case, and a blank one means a fault" {
  (cell, meaning) = each(
    ("", Meaning.fault),
    (" \u{a0}", Meaning.fault),
    ("FAULT", Meaning.fault),
    (" Clear ", Meaning.clear),
    ("iGnore", Meaning.ignore),
  )
  phrases = read_table("code,severity,phrase, Counts_As\nD1,minor,stall,\nD1,minor,halt,{cell}")
  expect phrases.map(phrase => phrase.counts_as) == [:fault, meaning]
}

test "any other counts_as is refused, and so is a row with no cell for it" {
  cell = each("cleared", "faults", "0", "clear ignore", "\"clear\nD2,minor,stop,\"")
  expect read_table("{full_header}D1,minor,stall,\nD1,,halt,{cell}") fails :unknown_meaning(3)
  expect refused_lines("{full_header}D1,minor,stall,\nD1,minor,halt") == [3]
}

test "a column whose name is only like counts_as is ignored" {
  name = each("counts as", "counts-as", "countsas", "count_as")
  expect read_table("code,severity,phrase,{name}\nD1,minor,stall,clear")[0].counts_as == :fault
}

test "a clear needs no severity, and an ignored phrase needs no code either" {
  expect read_table("{full_header}D1,,go,clear\nD1,minor,stall,\n,,no stall,ignore") == [
    Phrase { code: "D1", severity: "", text: "go", counts_as: :clear },
    Phrase { code: "D1", severity: "minor", text: "stall", counts_as: :fault },
    Phrase { code: "", severity: "", text: "no stall", counts_as: :ignore },
  ]
  expect read_table("{full_header}D1,,stall,fault") fails :blank_cell(2, "severity")
  expect read_table("{full_header},,go,clear") fails :blank_cell(2, "code")
  expect read_table("{full_header}D1,minor,,{each("clear", "ignore")}") fails :blank_cell(
    2,
    "phrase",
  )
}

test "a cell that may be blank still can't hold a line break" {
  cell = each("\"\n\"", "\"a\nb\"")
  expect read_table("{full_header}{cell},,go,ignore") fails :line_break(2, "code")
  expect read_table("{full_header}D1,{cell},go,clear") fails :line_break(2, "severity")
}

test "a clear is refused unless a fault row has just its code" {
  other = each("D2,minor,stall,", "d1,minor,stall,", "D1,minor,stall,ignore", "D1,,stall,clear")
  expect read_table("{full_header}D1,,go,clear\n{other}") fails :nothing_to_clear(2)
}

test "a table with no fault row is refused" {
  expect read_table("{full_header}D1,minor,no stall,ignore") fails :no_faults
}

test "a phrase can't count as two things" {
  expect read_table(
    "{full_header}D1,minor,stall,\nD1,,Stall,{each("clear", "ignore")}"
  ) fails :repeated_phrase(3, 2)
}

test "an unseen character anywhere in a table changes nothing" {
  text = "code,severity,phrase,counts_as\r\nD1,minor,\"drive fault\",\n\nD1,,all clear,clear\n"
  unseen = each("\u{ad}", "\u{200b}", "\u{200e}", "\u{200f}", "\u{2060}", "\u{feff}")
  for at in 0..=text.size {
    expect read_table("{text[..at]}{unseen}{text[at..]}") == read_table(text)
  }

  expect read_table("{header}D1,minor,{unseen}") fails :blank_cell(2, "phrase")
  expect read_table("{header}D1,minor,stall\nD2,major,st{unseen}all") fails :repeated_phrase(3, 2)
}

// Each of these may be the name of another column, and each of its cells.
table Other  | cell: Str {
  notes      | "notes"
  upper_case | " NOTES "
  empty      | ""
  space      | " "
  quoted     | "\"a \"\"b\"\", c\""
  two_lines  | "\"see\r\nalso\""
  padded     | "\"\nnotes\n\""
}

// Puts the other columns among the row's cells.
fn row_with(take cells: List<Text>, others: [(u8, Other)], line_end: Str) -> Text {
  for (place, other) in others { cells.insert(Int(place) % (cells.size + 1), other.cell) }
  "{cells.join(",")}{line_end}"
}

test "other columns change no row, and no row's line, whatever their names" (
  others: List<(u8, Other)>,
  has_cr: Bool,
  starts_blank: Bool,
) {
  line_end = if has_cr { "\r\n" } else { "\n" }
  text = (if starts_blank { line_end.repeat(2) } else { "" })
    + row_with(["code", "Severity", "\"phrase\n\"", "counts_as"], others, line_end)
    + row_with(["D1", "minor", "stall", ""], others, line_end)
  expect read_table(text) == [Phrase { code: "D1", severity: "minor", text: "stall" }]

  next_line = text.count("\n") + 1
  expect refused_lines(text + row_with(["", "minor", "halt", ""], others, "")) == [next_line]
  expect refused_lines("{text}D2,minor") == [next_line]
}

test "a repeated code, severity, phrase or counts_as is refused, however it's written" {
  name = each("code", "severity", "phrase", "counts_as")
  again = each(copy name, name.upper_ascii(), " {name}\t", "\"{name}\n\"", "\u{200b}{name}")
  expect read_table("\n{again},x,x,{full_header}") fails :not_csv(
    "two columns have the same name, on line 2"
  )
}

test replace_first_lines {
  "a\nb\nc\n", 1, "x\n" => "x\nb\nc\n"
  "a\nb\nc\n", 2, "x\n" => "x\n\nc\n"
  "a\nb", 2, "x\n"      => "x\n\n"
}
