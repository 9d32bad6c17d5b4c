// Lays out the findings as plain text.
import time
import unicode { Align }
import ./anchor { Anchored, Fault, Findings }
import ./log { ControllerLog }
import ./phrases { Phrase }

const angle_places = 4
const rate_places = 6

type Column = (Text, Align)

const fault_columns: List<Column> = [
  ("time", :left),
  ("line", :right),
  ("code", :left),
  ("severity", :left),
  ("phrase", :left),
]

const pointing_columns: List<Column> = [
  ("record", :right),
  ("age", :right),
  ("az", :right),
  ("el", :right),
  ("az_err", :right),
  ("el_err", :right),
  ("az_rate_err", :right),
  ("el_rate_err", :right),
]

pub fn render(night: ControllerLog, findings: Findings, rows: [Phrase]) -> Text {
  anchored = section(
    "Anchored faults (errors are actual minus commanded, in deg and deg/s)",
    fault_columns + pointing_columns,
    findings.anchored.map(tied => fault_cells(tied.fault, rows) + pointing_cells(tied)),
  )
  unanchored = section(
    "Unanchored faults (no pointing record in the {anchor.max_age} before)",
    fault_columns,
    findings.unanchored.map(fault => fault_cells(fault, rows)),
  )
  "{summary(night, findings)}\n\n{anchored}\n{unanchored}"
}

fn summary(night: ControllerLog, findings: Findings) -> Text {
  lines = night.line_count.with_noun("line", "lines")
  records = night.records.size.with_noun("pointing record", "pointing records")
  faults = night.faults.size.with_noun("fault", "faults")
  "{lines} ({night.damaged.size.with_commas()} damaged), {records}, "
    + "{faults} ({findings.unanchored.size.with_commas()} unanchored)"
}

fn section(title: Str, columns: [Column], take rows: List<List<Text>>) -> Text {
  if rows.is_empty() { return "{title}\nnone\n" }
  rows.insert(0, columns.map(column => column.0))
  "{title}\n{unicode.format_table(rows, columns.map(column => column.1))}"
}

fn fault_cells(fault: Fault, rows: [Phrase]) -> List<Text> {
  phrase = rows[fault.phrase]
  when = if fault.time is some(moment) { time.format(moment) } else { "unknown" }
  [when, "{fault.line}", phrase.code, phrase.severity, phrase.text]
}

fn pointing_cells(tied: Anchored) -> List<Text> {
  record = tied.record
  age = (tied.fault.time else panic("an anchored fault has a time")) - record.time
  error = record.error()
  [
    "{record.line}",
    age_text(age),
    fixed(record.actual.azimuth, angle_places),
    fixed(record.actual.elevation, angle_places),
    fixed(error.azimuth, angle_places),
    fixed(error.elevation, angle_places),
    fixed(error.azimuth_rate, rate_places),
    fixed(error.elevation_rate, rate_places),
  ]
}

// This rounds in whole numbers, since a float can't hold most halves of a millisecond.
fn age_text(age: Duration) -> Text {
  require age >= 0s

  ms = (age.micros() + 500) / 1000
  "{ms / 1000}.{(ms % 1000).zero_pad(3)}s"
}

// A half rounds away from zero, and a number that rounds to zero has no sign.
fn fixed(number: F64, places: Int) -> Text {
  text = number.to_fixed(places)
  if text.to_float() == 0.0 { text.trim_prefix("-") } else { text }
}
