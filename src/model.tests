// Compares the whole program with a slow model, which is written from SPEC.md, README.md and
// NOTES.md and shares no code with it. There are few words and times, so that overlaps and ties are
// common. The model works in whole numbers, and never reads the log's times or numbers back.
import server/scenarios { run_command, write_file }
import ./main as program

// These nest, overlap in part, overlap themselves and tie in length.
const tangled_phrases: List<Text> = [
  "drive",
  "az drive",
  "drive fault",
  "az drive fault",
  "drive fault latched",
  "latched az",
  "fault az",
  "az az",
]

table Word | text: Str {
  az       | "az"
  drive    | "DRIVE"
  fault    | "fault"
  latched  | "latched"
  both     | "az  drive"
  long     | "drive fault"
  other    | "topaz"
  setpoint | "SETPOINT cmd 3"
  digit    | "7"
  code     | "[E7]"
  degrees  | "°°"
  quote    | "“2027-01-05T01:00:00Z”→2027-01-05T02:00:00Z"
}

// What parts two words.
table Separator | text: Str {
  space         | " "
  wide          | " \t"
  no_break      | "\u{a0}"
  typeset       | "\u{2009} \u{202f}\u{3000}"
  comma         | ","
  under         | "_"
  nothing       | ""
}

type Words = List<(Word, Separator)> where 1 <= it.size <= 3

// None of these is a color code.
table Escape | text: Str {
  alone      | "\u{1b}"
  clear      | "\u{1b}[2J"
  torn       | "\u{1b}[3"
  private    | "\u{1b}[?1m"
}

// A piece of an event is a word, or the phrase in some row of the table.
type Piece = word(Word) | row(u8) | separator(Separator) | not_utf8 | escape(Escape) | nul

table Zone | minutes: Int | suffix: Str {
  utc      | 0            | "Z"
  unmarked | 0            | ""
  hours    | 120          | "+02"
  compact  | -210         | "-0330"
  full     | 345          | "+05:45"
}

// These land on each side of the two seconds, and of half a millisecond.
table Nudge | micros: Int | finer_digits: Str {
  exact     | 0           | ""
  almost    | 0           | "999"
  after     | 1           | ""
  before    | -1          | "5"
  half      | 500         | ""
}

type Tick = Int where 0 <= it <= 12  // half a second
data Stamp { tick: Tick, nudge: Nudge, zone: Zone, has_space: Bool }

// A record's numbers are multiples of one step, which is given in units of 0.0000001. Steps of
// 1/128 land on exact halves when they're printed.
table Step | units: Int {
  whole    | 10_000_000
  binary   | 78_125
  decimal  | 1000
}

data Reading { step: Step, commanded: [i16; 4], actual: [i16; 4] }

table BadTime | text: Str {
  missing     | ""
  torn        | "00:01Z "
  unreal      | "2027-02-30T00:00:00Z "
  local       | "2027-01-07 01:59:58 +0200:"
}

table Blank | text: Str {
  empty     | ""
  spaces    | " \t"
  no_break  | "\u{a0}"
}

// Each of these stands where a record has "POINT cmd".
table BadStart | text: Str {
  garbled      | "P0INT cmd"
  lower_case   | "point cmd"
  joined       | "POINTcmd"
  prefixed     | "SETPOINT cmd"
  lost         | ""
}

type Line =
  | event(Stamp, List<Piece>)
  | pointing(Stamp, Reading)
  | torn_record(Stamp, List<Piece>)
  | garbled_record(Stamp, BadStart, Reading, List<Piece>)
  | untimed(BadTime, List<Piece>)
  | untimed_record(Reading)
  | blank(Blank)

// Counts from the start of January 6. The ticks run across midnight.
fn Stamp.micros(self) -> Int { 86_397_000_000 + @tick * 500_000 + @nudge.micros }

fn clock_text(micros: Int, separator: Str) -> Text {
  seconds = micros / 1_000_000
  time = [seconds / 3600 % 24, seconds / 60 % 60, seconds % 60].map(part => part.zero_pad(2))
  "2027-01-0{6 + seconds / 86_400}{separator}{time.join(":")}.{(micros % 1_000_000).zero_pad(6)}"
}

fn Stamp.logged(self) -> Text {
  local = clock_text(@micros() + @zone.minutes * 60_000_000, if @has_space { " " } else { "T" })
  "{local}{@nudge.finer_digits}{@zone.suffix}"
}

fn Stamp.reported(self) -> Text { "{clock_text(@micros(), "T").trim_suffix("000")}Z" }

// Writes a number that's given in units of 0.0000001, with a half rounded away from zero.
fn decimal(units: Int, places: Int) -> Text {
  (dropped, kept) = (Int(10).pow(7 - places), Int(10).pow(places))
  rounded = (units.abs() + dropped / 2) / dropped
  sign = if units < 0 and rounded > 0 { "-" } else { "" }
  "{sign}{rounded / kept}.{(rounded % kept).zero_pad(places)}"
}

fn Reading.logged(self) -> Text {
  commanded = @commanded.map(steps => decimal(@step.units * steps, 7))
  actual = @actual.map(steps => decimal(@step.units * steps, 7))
  "POINT cmd {commanded.join(" ")} act {actual.join(" ")}"
}

fn Reading.reported(self) -> Text {
  actual = @actual.map(steps => @step.units * steps)
  errors = List.filled_by(4, part => actual[part] - @step.units * @commanded[part])
  angles = [actual[0], actual[1], errors[0], errors[1]].map(angle => decimal(angle, 4))
  "{angles.join(" ")} {decimal(errors[2], 6)} {decimal(errors[3], 6)}"
}

// Words are spaced unless a separator comes between them.
fn event_bytes(pieces: [Piece], phrases: [Text]) -> List<u8> {
  var bytes = List<u8>()
  for at, piece in pieces {
    if at > 0 and piece is not :separator(_) and pieces[at - 1] is not :separator(_) {
      bytes.push(' ')
    }

    match piece {
      :word(word) => bytes.extend(word.text)
      :row(row) => bytes.extend(phrases[Int(row) % phrases.size].upper_ascii())
      :separator(separator) => bytes.extend(separator.text)
      :not_utf8 => bytes.push(0xff)
      :escape(escape) => bytes.extend(escape.text)
      :nul => bytes.push(0)
    }
  }

  bytes
}

fn Line.stamp(self) -> Stamp? {
  match self {
    :event(stamp, _) | :pointing(stamp, _) | :torn_record(stamp, _) => stamp
    :garbled_record(stamp, _, _, _) => stamp
    :untimed(_, _) | :untimed_record(_) | :blank(_) => none
  }
}

// Returns all of the line but a time that can be read.
fn Line.text(self, phrases: [Text]) -> List<u8> {
  match self {
    :event(_, pieces) => event_bytes(pieces, phrases)
    :pointing(_, reading) | :untimed_record(reading) => concat([reading.logged()])
    :torn_record(_, pieces) => concat(["POINT cmd 1 2 ", event_bytes(pieces, phrases)])
    :garbled_record(_, start, reading, pieces) =>
      concat([reading.logged().replace("POINT cmd", start.text), " ", event_bytes(pieces, phrases)])
    :untimed(bad, pieces) => concat([bad.text, event_bytes(pieces, phrases), "."])
    :blank(blank) => concat([blank.text])
  }
}

fn Line.logged(self, phrases: [Text]) -> List<u8> {
  start = if @stamp() is some(stamp) { "{stamp.logged()} " } else { "" }
  concat([start, @text(phrases)])
}

fn Line.complaint(self) -> Text? {
  match self {
    :torn_record(_, _) | :garbled_record(_, _, _, _) =>
      "not used as a pointing record: expected TIME POINT cmd, 4 numbers, act, 4 numbers"
    :untimed(_, _) | :untimed_record(_) => "no time can be read at the start of the line"
    :event(_, pieces) if pieces.any(piece => piece is :escape(_)) =>
      "it has an ESC that doesn't start a color code, and may hide a fault"
    :event(_, pieces) if pieces.has(:nul) => "it holds a NUL, so part of the log may be lost"
    :event(_, _) | :pointing(_, _) | :blank(_) => none
  }
}

fn squeezed(text: Str) -> Text {
  var squeezed = ""
  for c in text.chars {
    squeezed.push_char(if c.is_space() { ' ' } else { c })
  }

  while squeezed.contains("  ") { squeezed = squeezed.replace("  ", " ") }
  copy squeezed.trim()
}

fn are_one_word(a: Char, b: Char) -> Bool { [a, b].all(c => c is 'a'..='z' | '0'..='9') }

// Strikes out the longest phrase that's left, leftmost first, until there are none.
fn model_phrases(event: [u8], phrases: [Text]) -> List<Int> {
  chars = " {squeezed(event.utf8_lossy()).lower_ascii()} ".char_list()
  var left = List<(Int, Int, Int)>(), found = List<(Int, Int)>()
  for row, phrase in phrases {
    wanted = phrase.lower_ascii().char_list()
    for start in 1..chars.size - wanted.size {
      end = start + wanted.size
      if chars[start..end] == wanted
          and not are_one_word(chars[start - 1], chars[start])
          and not are_one_word(chars[end - 1], chars[end]) {
        left.push((start, end, row))
      }
    }
  }

  while left.sorted_by(hit => (hit.0 - hit.1, hit.0)).first() is some((start, end, row)) {
    found.push((start, row))
    left.retain(hit => hit.1 <= start or end <= hit.0)
  }

  found.sorted().map(hit => hit.1)
}

data Anchor { line: Int, age: Int, reading: Reading }

// Looks at every record, and returns the youngest one that's recent enough.
fn model_anchor(lines: [Line], fault: Stamp) -> Anchor? {
  var best: Anchor? = none, best_age = 2_000_000
  for at, line in lines {
    :pointing(stamp, reading) = line else continue
    age = fault.micros() - stamp.micros()
    if 0 <= age <= best_age {
      best_age = age
      best = Anchor { line: at + 1, age, reading }
    }
  }

  best
}

fn seconds_text(micros: Int) -> Text { "{decimal(micros * 10, 3)}s" }

// What the table says about a phrase.
data Label { code: Text, severity: Text, counts_as: Text }

fn Label.is_fault(self) -> Bool { @counts_as.lower_ascii() is "" | "fault" }

// A phrase that was found in the log.
data Found { line: Int, stamp: Stamp?, phrase: Text, label: Label, anchor: Anchor? }

fn Found.place(self) -> Text { "{@stamp?.reported() else "unknown"} {@line} {@label.code}" }

// Returns them in order of time, then of line, then of place in the line.
fn model_found(lines: [Line], phrases: [Text], labels: [Label]) -> List<Found> {
  var found = List<Found>()
  for at, line in lines {
    if line is :pointing(_, _) { continue }
    var stamp = line.stamp()
    text = line.text(phrases)
    for part in text.split(0) {
      anchor = if stamp is some(known) { model_anchor(lines, known) } else { none }
      for row in model_phrases(part, phrases) {
        found.push(Found { line: at + 1, stamp, phrase: phrases[row], label: labels[row], anchor })
      }

      stamp = none
    }
  }

  found.sorted_by(one => one.stamp?.micros() else Int.max_value())
}

// Returns the rows of the anchored faults, and those of the unanchored ones.
fn model_rows(found: [Found]) -> (List<Text>, List<Text>) {
  var anchored = List<Text>(), unanchored = List<Text>()
  for fault in found.filter(one => one.label.is_fault()) {
    cells = "{fault.place()} {fault.label.severity} {fault.phrase}"
    if fault.anchor is some(record) {
      anchored.push("{cells} {record.line} {seconds_text(record.age)} {record.reading.reported()}")
    } else {
      unanchored.push(cells)
    }
  }

  (anchored, unanchored)
}

// Errors are compared as floats, so that's how the model works out a size.
fn Reading.error_size(self, part: Int) -> F64 {
  (actual, commanded) = (F64(@step.units * @actual[part]), F64(@step.units * @commanded[part]))
  var size = (actual / 1e7 - commanded / 1e7).abs()
  while part == 0 and size > 180.0 { size = (size - 360.0).abs() }
  size
}

// Returns the cells az, el, az_err and el_err, each copied from one fault's own row.
fn model_pointing(readings: [Reading]) -> Text {
  first = readings.first() else return "- - - -"
  errors = List.filled_by(2, part => {
    worst = readings.first_where(
      one => readings.all(other => other.error_size(part) <= one.error_size(part))
    ) else panic("one is the largest")
    copy worst.reported().words().list()[2 + part]
  })

  "{first.reported().words().list()[..2].join(" ")} {errors.join(" ")}"
}

fn model_episode(faults: [Found], clear: Found?) -> Text {
  var severities = List<Text>()
  for fault in faults { severities.push_unique(fault.label.severity) }
  first = faults[0]
  times = [faults[faults.size - 1].stamp, clear?.stamp].map(
    stamp => if first.stamp is some(from) and stamp is some(to) {
      seconds_text(to.micros() - from.micros())
    } else {
      "-"
    }
  )
  readings = faults.filter_map(fault => fault.anchor?.reading)
  "{first.place()} {severities.join("/")} {first.phrase} {faults.size} "
    + "{faults.size - readings.size} {times.join(" ")} {model_pointing(readings)}"
}

// Starts from the first fault that's in no episode yet, and follows its code until its episode
// ends.
fn model_episodes(found: [Found], gap: Int) -> List<Text> {
  var rows = List<Text>(), is_listed = List.filled(found.size, false)
  for start, first in found {
    if is_listed[start] or not first.label.is_fault() { continue }
    var faults: List<Found> = [first], clear: Found? = none
    for at in start + 1..found.size {
      next = found[at]
      (some(before), some(now)) = (faults[faults.size - 1].stamp, next.stamp) else continue
      if next.label.code != first.label.code { continue }
      if next.label.counts_as.lower_ascii() == "clear" {
        clear = next
        break
      }

      if not next.label.is_fault() { continue }
      if now.micros() - before.micros() > gap * 1_000_000 { break }
      faults.push(next)
      is_listed[at] = true
    }

    rows.push(model_episode(faults, clear))
  }

  rows
}

// The times that are given to --from and --to.
data Pass { from: Stamp? = none, to: Stamp? = none }

fn Pass.covers(self, stamp: Stamp?) -> Bool {
  micros = stamp?.micros() else return true
  (@from?.micros() else Int.min_value()) <= micros < (@to?.micros() else Int.max_value())
}

fn Pass.is_refused(self) -> Bool {
  @from is some(from) and @to is some(to) and to.micros() - from.micros() < 1
}

fn Pass.ends(self) -> List<(Text, Stamp)> {
  var ends = List<(Text, Stamp)>()
  if @from is some(from) { ends.push(("from", from)) }
  if @to is some(to) { ends.push(("to", to)) }
  ends
}

fn Pass.options(self) -> Text {
  @ends().map(((name, stamp)) => "--{name} '{stamp.logged()}' ").join("")
}

fn Pass.reported(self) -> List<Text> {
  ends = @ends().map(((name, stamp)) => "{name} {stamp.reported()}")
  if ends.is_empty() { [] } else { ["Window: {ends.join(" ")}"] }
}

fn counted(count: Int, noun: Str) -> Text {
  "{count.with_commas()} {noun}{if count == 1 { "" } else { "s" }}"
}

fn model_table(header: Text, rows: List<Text>) -> List<Text> {
  if rows.is_empty() { ["none"] } else { [header] + rows }
}

// Returns the report's lines, with one space between columns. With a gap, it's the report of
// episodes.
fn model_report(lines: [Line], all_found: [Found], gap: Int?, pass: Pass) -> List<Text> {
  found = all_found.filter(one => pass.covers(one.stamp))
  (anchored, unanchored) = model_rows(found)
  damaged = lines.count(line => line.complaint() is not none)
  records = counted(
    lines.count(line => line is :pointing(stamp, _) and pass.covers(stamp)),
    "pointing record",
  )
  faults = counted(anchored.size + unanchored.size, "fault")
  header = "time line code severity phrase"
  summary = "{counted(lines.size, "line")} ({damaged.with_commas()} damaged), {records}, "
    + "{faults} ({unanchored.size.with_commas()} unanchored)"
  if gap is some(seconds) {
    episodes = model_episodes(found, seconds)
    top: List<Text> = [
      "{summary}, {counted(episodes.size, "episode")}",
      "",
      "Episodes (gap {seconds}s; errors are the worst, actual minus commanded, in deg)",
    ]
    return top
      + model_table("{header} faults unanchored span cleared az el az_err el_err", episodes)
  }

  var report: List<Text> = [
    summary,
    "",
    "Anchored faults (errors are actual minus commanded, in deg and deg/s)",
  ]
  report += model_table("{header} record age az el az_err el_err az_rate_err el_rate_err", anchored)
  report += ["", "Unanchored faults (no pointing record in the 2s before)"]
  report + model_table(header, unanchored)
}

fn fault_labels(count: Size) -> List<Label> {
  List.filled_by(count, row => Label { code: "C{row}", severity: "S{row}", counts_as: "" })
}

// The table has the column counts_as only if a row uses it.
fn table_of(phrases: [Text], labels: [Label]) -> Text {
  has_column = labels.any(label => label.counts_as != "")
  var text = "code,severity,phrase{if has_column { ",counts_as" } else { "" }}\n"
  for row, label in labels {
    text += "{label.code},{label.severity},\"{phrases[row]}\""
    text += if has_column { ",{label.counts_as}\n" } else { "\n" }
  }

  text
}

// Runs the program, and compares all that it prints, and its exit code, with the model's.
fn compare(
  typed_phrases: [Text],
  labels: [Label],
  lines: [Line],
  line_end: Str,
  gap: Int? = none,
  pass: Pass = Pass {},
) {
  phrases = typed_phrases.map(phrase => squeezed(phrase))
  var input = List<u8>(), complaints = ""
  for at, line in lines {
    input += concat([line.logged(phrases), line_end])
    if line.complaint() is some(why) { complaints += "faultsort: log line {at + 1}: {why}\n" }
  }

  options = if gap is some(seconds) { "--episodes --gap {seconds} " } else { "" }
  scenarios.run(program.main, autostart: false, () => {
    write_file("phrases.csv", table_of(typed_phrases, labels))
    run = run_command("{options}{pass.options()}phrases.csv", input: input)
    if pass.is_refused() {
      expect run.exit_code == 2 and run.stdout == ""
      return
    }

    expect run.stdout.lines().map(line => squeezed(line))
      == pass.reported() + model_report(lines, model_found(lines, phrases, labels), gap, pass)
    expect run.stderr == complaints
    expect run.exit_code == if complaints.is_empty() { 0 } else { 1 }
  })
}

test "the report matches the model, with tangled phrases" (lines: List<Line>) with scenarios {
  compare(tangled_phrases, fault_labels(tangled_phrases.size), lines, "\n")
}

test "the report matches the model, with any table" (
  first: Words,
  others: List<Words>,
  lines: List<Line>,
) with scenarios {
  var phrases = List<Text>()
  for words in [first] + others {
    phrase = words.map(((word, separator)) => "{word.text}{separator.text}").join("")

    // A table that repeats a phrase is refused, which phrases.tests covers.
    if not phrases.any(other => squeezed(other).equals_no_case_ascii(squeezed(phrase))) {
      phrases.push(phrase)
    }
  }

  compare(phrases, fault_labels(phrases.size), lines, "\r\n")
}

// There's one for each of the tangled phrases, so every kind of phrase overlaps every other.
const mixed_labels: List<Label> = [
  Label { code: "A", severity: "minor", counts_as: "" },
  Label { code: "A", severity: "", counts_as: "clear" },
  Label { code: "A", severity: "major", counts_as: "fault" },
  Label { code: "A", severity: "", counts_as: "Ignore" },
  Label { code: "B", severity: "major", counts_as: "FAULT" },
  Label { code: "B", severity: "info", counts_as: "CLEAR" },
  Label { code: "A", severity: "minor", counts_as: "" },
  Label { code: "", severity: "", counts_as: "ignore" },
]

type GapSeconds = Int where 0 <= it <= 4

test "both reports match the model, with clears and harmless phrases" (
  lines: List<Line>,
  gap: GapSeconds?,
) with scenarios {
  compare(tangled_phrases, mixed_labels, lines, "\n", gap)
}

type Chatter = List<(Stamp, List<u8>, Reading?)>

// Most of these lines have a fault and a record of their own, so episodes have many errors to
// compare.
fn chattering(events: Chatter) -> List<Line> {
  var lines = List<Line>()
  for (stamp, rows, reading) in events {
    lines.push(:event(stamp, rows.flat_map(row => [Piece.row(row), Piece.word(:digit)])))
    if reading is some(record) { lines.push(:pointing(stamp, record)) }
  }

  lines
}

test "episodes match the model, on a night that chatters" (events: Chatter, gap: GapSeconds)
    with scenarios {
  compare(tangled_phrases, mixed_labels, chattering(events), "\n", gap)
}

test "both reports match the model, in any window" (
  lines: List<Line>,
  events: Chatter,
  gap: GapSeconds?,
  pass: Pass,
) with scenarios {
  compare(tangled_phrases, mixed_labels, lines + chattering(events), "\n", gap, pass)
}

type Parameter = u8 where it is '0'..='9' | ':' | ';'

// A color code, and how many of the log's bytes come between it and the one before.
data Color { after: u8, parameters: List<Parameter>, erases: Bool }

// Goes round the colors until the log ends, so a code can land between any two bytes.
fn colored(log: [u8], colors: [Color]) -> List<u8> {
  var bytes = List<u8>(), at = 0
  loop {
    for color in colors {
      end = min(at + color.after, log.size)
      bytes.extend(log[at..end])
      if end == log.size { return bytes }
      bytes += concat(["\u{1b}[", color.parameters, if color.erases { "K" } else { "m" }])
      at = end
    }

    if at == log.size { return bytes }
    bytes.push(log[at])
    at += 1
  }
}

table Start | text: Str {
  plain     | ""
  marked    | "\u{feff}"
  twice     | "\u{feff}\u{feff}"
}

// Each line comes with whether it ends in CR LF.
fn log_without_esc(start: Start, lines: [(Line, Bool)]) -> List<u8> {
  var log = concat([start.text])
  for (line, has_cr) in lines {
    logged = line.logged(tangled_phrases)
    if not logged.has(0x1b) {
      log += concat([logged, if has_cr { "\r\n" } else { "\n" }])
    }
  }

  log
}

test "color codes anywhere in a log's lines change nothing that's printed" (
  start: Start,
  lines: List<(Line, Bool)>,
  colors: List<Color>,
) with scenarios {
  log = log_without_esc(start, lines)
  scenarios.run(program.main, autostart: false, () => {
    write_file("phrases.csv", table_of(tangled_phrases, fault_labels(tangled_phrases.size)))
    expect run_command("phrases.csv", input: colored(log, colors))
      == run_command("phrases.csv", input: log)
  })
}

table Unseen       | text: Str {
  soft_hyphen      | "\u{ad}"
  zero_width_space | "\u{200b}"
  left_to_right    | "\u{200e}"
  right_to_left    | "\u{200f}"
  word_joiner      | "\u{2060}"
  order_mark       | "\u{feff}"
}

test "unseen characters anywhere in a log's lines change nothing that's printed" (
  start: Start,
  lines: List<(Line, Bool)>,
  added: List<(u16, Unseen)>,
) with scenarios {
  log = log_without_esc(start, lines)

  // One may land between any two bytes, even those of another.
  var marked = copy log
  for (place, unseen) in added {
    if marked.is_empty() { break }
    at = Int(place) % marked.size
    marked = concat([marked[..at], unseen.text, marked[at..]])
  }

  scenarios.run(program.main, autostart: false, () => {
    write_file("phrases.csv", table_of(tangled_phrases, fault_labels(tangled_phrases.size)))
    expect run_command("phrases.csv", input: marked) == run_command("phrases.csv", input: log)
  })
}
