const header = "code,severity,phrase\n"

test "a table gives each phrase a code and a severity" {
  expect read_table("{header}D1,minor,drive fault\nD2,major,\"stow, then halt\"\n") == [
    Phrase { code: "D1", severity: "minor", text: "drive fault" },
    Phrase { code: "D2", severity: "major", text: "stow, then halt" },
  ]
}

test "a spreadsheet's table may have other columns, in any order" {
  expect read_table("\u{feff}Phrase, Remedy, Severity, Code\r\n Drive  fault , reset, 2, 007\r\n")
    == [Phrase { code: "007", severity: "2", text: "Drive fault" }]
}

test "a blank cell is refused" {
  expect read_table("{header} ,minor,drive fault") fails :blank_cell(2, "code")
  expect read_table("{header}D1,,drive fault") fails :blank_cell(2, "severity")
  expect read_table("{header}\nD1,minor, ") fails :blank_cell(3, "phrase")
  expect read_table("{header}D1,minor,\u{a0}") fails :blank_cell(2, "phrase")
}

test "a phrase can't be given twice, even in another case or spacing" {
  expect read_table("{header}D1,minor,drive fault\nD2,major,DRIVE  fault") fails :repeated_phrase(
    3,
    2,
  )
}

test "a table with no phrases is refused" { expect read_table(each("", header)) fails :no_phrases }

test "a malformed table is refused" {
  text = each("{header}D1,minor", "{header}D1,minor,stow, then halt", "code,phrase\nD1,drive fault")
  expect read_table(text) fails :not_csv(_)
}

test "phrases may share a code" {
  rows = read_table("{header}D1,minor,drive fault\nD1,minor,drive faulted")
  expect rows.map(row => row.code) == ["D1", "D1"]
}

test "no two stray quotes can lose a row in silence" {
  text = "{header}D1,minor,drive fault\nE2,minor,glitch\r\n\nW3,major,wind stow\n"
  for second in 0..=text.size {
    for first in 0..=second {
      quoted = "{text[..first]}\"{text[first..second]}\"{text[second..]}"
      rows = read_table(quoted) catch _ { continue }
      expect (quoted, rows.size) == (quoted, 3)
    }
  }
}

// Returns the lines that the message of a table's refusal names.
fn refused_lines(text: Str) -> List<Int> {
  _ = read_table(text) catch e {
    return e.message().split_text("line ").filter_map(rest => rest.cut_in(after_number).0.to_int())
  }

  []
}

const after_number = ascii_set(" :,")

test "a line break anywhere in a code, a severity or a phrase is refused, with its row's line" {
  var cells: List<Text> = ["D 1", "a b", "c d"]
  (column, place, line_break) = (each(0..3), each(0..=3), each("\n", "\r", "\r\n"))
  cells[column].insert(place, line_break)

  // A CR is the only one that can be in a cell with no quotes.
  if line_break != "\r" or each(true, false) { cells[column] = "\"{cells[column]}\"" }
  text =
    "note,code,severity,phrase,more\n\"a\nb\",E2,minor,glitch,\n\n\"c\nd\",{cells.join(",")},\n"
  expect refused_lines(text).has(5)
}
