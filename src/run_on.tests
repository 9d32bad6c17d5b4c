import ./cleaning
import ./log { DamagedLine, at, read, states, timed_faults }

// Each of these can stand where a line ending was lost.
table Joint  | text: Str {
  nothing    | ""
  lone_cr    | "\r"
  power_cut  | "\0\0\0"
  order_mark | "\u{feff}"
}

table Stamp | text: Str {
  utc       | "2027-01-06T23:00:00Z"
  offset    | "2027-01-07t01:00:40.5+02:00"
  unmarked  | "2027-01-06 22:59:00"
  unreal    | "2027-02-30T00:00:00Z"
}

table Entry | text: Text {
  fault     | " drive fault"
  faults    | " ACU: drive fault, drive fault 7"
  quiet     | " wind at 45°, frein serré"
  quoting   | " drive fault since 2027-01-05T01:00:00Z, drive fault"
  record    | " POINT {states}"
  bare      | ""
}

test "losing line endings loses no fault, changes no fault's time, and is named" (
  first: (Stamp, Entry),
  others: List<(Joint, Stamp, Entry)>,
) {
  var apart = "{first.0.text}{first.1.text}", together = copy apart
  for (joint, stamp, entry) in others {
    apart += "\n{stamp.text}{entry.text}"
    together += "{joint.text}{stamp.text}{entry.text}"
  }

  log = read(together)
  expect timed_faults(log) == timed_faults(read(apart))
  if not others.is_empty() {
    expect log.damaged.map(damaged => damaged.line) == [1]
    expect log.records.is_empty()
  }
}

test "a time that an event quotes doesn't start a line" {
  before = each(" ", "\t", " (", " since=", " \"", " acu.log.", " acu_", " at 45°", ".\u{feff}")
  log = read("\r2027-01-06T23:00:00Z reset{before}2027-01-05T01:00:00Z drive fault")
  expect timed_faults(log) == [at("2027-01-06T23:00:00Z")]
  expect log.damaged.is_empty()
}

test "a time is quoted after any space, punctuation mark or symbol, and after nothing else" {
  for code in 0..=0x10ffff {
    c = Char.of(u32(code)) else continue
    category = unicode.category(c).label
    is_quoted = c == '\t' or category == "Zs" or (category[0] is 'P' | 'S' and c != '\u{fffd}')
    lines = split(cleaning.line_text("reset{c}2027-01-05T01:00:00Z"))
    expect (code, lines.size) == (code, if is_quoted { 1 } else { 2 })
  }
}

test "a time after a byte that isn't UTF-8 starts a line, even Latin-1's punctuation" {
  byte = u8(each(0x80..0x100))
  log = read(concat(["2027-01-06T23:00:00Z reset ", [byte], "2027-01-05T01:00:00Z drive fault"]))
  expect timed_faults(log) == [at("2027-01-05T01:00:00Z")]
  expect log.damaged == [DamagedLine { line: 1, damage: :run_on }]
}
