// Compares the whole program with a slow model, which is written from SPEC.md and shares no code
// with it. There are few words and times, so that overlaps and ties are common.
import server/scenarios { run_command, write_file }
import ./main as program

// These nest, overlap in part, overlap themselves and tie in length.
const phrases: List<Text> = [
  "drive",
  "az drive",
  "drive fault",
  "az drive fault",
  "drive fault latched",
  "latched az",
  "fault az",
  "az az",
]

table Piece | text: Str {
  az        | "az"
  drive     | "DRIVE"
  fault     | "fault"
  latched   | "latched"
  both      | "az  drive"
  long      | "drive fault"
  other     | "topaz"
}

type Tick = Int where 0 <= it <= 12  // half a second
type Parts = [i8; 4]

type Line = event(Tick, List<Piece>) | pointing(Tick, commanded: Parts, actual: Parts)

fn stamp(tick: Tick) -> Text { "2027-01-06T23:00:0{tick / 2}.{tick % 2 * 5}00Z" }

fn spaced(parts: Parts) -> Text { "{parts[0]} {parts[1]} {parts[2]} {parts[3]}" }

fn event_text(pieces: [Piece]) -> Text { pieces.map(piece => piece.text).join(" ") }

fn line_text(line: Line) -> Text {
  match line {
    :event(tick, pieces) => "{stamp(tick)} {event_text(pieces)}\n"
    :pointing(tick, commanded, actual) =>
      "{stamp(tick)} POINT cmd {spaced(commanded)} act {spaced(actual)}\n"
  }
}

// Strikes out the longest phrase that's left, leftmost first, until there are none.
fn model_phrases(event: Str) -> List<Int> {
  var text = " {event.lower_ascii().replace("  ", " ")} ", found = List<(Int, Int)>()
  loop {
    var left = List<(Int, Int, Int)>()
    for index, phrase in phrases {
      if text.find_bytes(" {phrase} ") is some(at) { left.push((-phrase.size, at + 1, index)) }
    }

    (_, start, index) = left.sorted().first() else return found.sorted().map(hit => hit.1)
    size = phrases[index].size
    text = "{text[..start]}{"#".repeat(size)}{text[start + size..]}"
    found.push((start, index))
  }
}

// Steps back through the two seconds before the fault, and returns the first record's cells.
fn model_anchor(lines: [Line], fault_tick: Tick) -> Text? {
  for age in 0..=4 {
    for at, line in reverse lines {
      if line is :pointing(tick, commanded, actual) and tick == fault_tick - age {
        errors = List.filled_by(4, part => Int(actual[part]) - Int(commanded[part]))
        return "{at + 1} {age / 2}.{age % 2 * 5}00s {actual[0]}.0000 {actual[1]}.0000 "
          + "{errors[0]}.0000 {errors[1]}.0000 {errors[2]}.000000 {errors[3]}.000000"
      }
    }
  }

  none
}

// Returns the rows of the anchored faults, and those of the unanchored ones.
fn model_rows(lines: [Line]) -> (List<Text>, List<Text>) {
  var anchored = List<Text>(), unanchored = List<Text>()
  for now in 0..=12 {
    for at, line in lines {
      :event(tick, pieces) = line else continue
      if tick != now { continue }
      for index in model_phrases(event_text(pieces)) {
        row = "{stamp(tick)} {at + 1} C{index} S{index} {phrases[index]}"
        match model_anchor(lines, tick) {
          some(cells) => anchored.push("{row} {cells}")
          none => unanchored.push(row)
        }
      }
    }
  }

  (anchored, unanchored)
}

fn printed_rows(section: Str) -> List<Text> {
  section.lines().filter(row => row.starts_with("2027")).map(row => row.words().list().join(" "))
}

test "the report matches a simple model" (lines: List<Line>) with scenarios {
  var table_text = "code,severity,phrase\n"
  for index, phrase in phrases { table_text += "C{index},S{index},{phrase}\n" }

  scenarios.run(program.main, autostart: false, () => {
    write_file("phrases.csv", table_text)
    run = run_command("phrases.csv", input: lines.map(line => line_text(line)).join(""))
    expect run.exit_code == 0 and run.stderr == ""
    (anchored, some(unanchored)) =
      run.stdout.cut_text("Unanchored") else panic("it has both sections")
    expect (printed_rows(anchored), printed_rows(unanchored)) == model_rows(lines)
  })
}
