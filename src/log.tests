import time
import ./phrases { Phrase }

pub const states = "cmd 1 2 3 4 act 1 2 3 4"

// Reads a log, with a table whose only phrase is "drive fault".
pub fn read(text: [u8]) -> ControllerLog {
  finder = Finder.of([Phrase { code: "D1", severity: "minor", text: "drive fault" }])
    else panic("the table is small")
  var log = ControllerLog.new()
  for line in text.split('\n') { log.add_line(line, finder) }
  log
}

pub fn at(text: Str) -> Moment { time.parse(text) else panic("it's a time") }

pub fn timed_faults(log: ControllerLog) -> List<Moment?> { log.mentions.map(fault => fault.time) }

test "records and events are told apart, and blank lines only count as lines" {
  log = read("2027-01-06T23:00:00Z POINT {states}\n \n2027-01-06T23:00:01Z drive fault")
  expect log.records.map(record => (record.line, record.time)) == [(1, at("2027-01-06T23:00:00Z"))]
  expect log.mentions == [Mention { line: 3, time: at("2027-01-06T23:00:01Z"), phrase_index: 0 }]
  expect log.damaged.is_empty()
}

test "a line with no time is damaged, and its fault is kept" {
  start = each("", "é", "2027-01-06", "2027-01-06 é", "2027-02-30T00:00:00Z", "23:00:00")
  log = read("{start} drive fault")
  expect log.damaged == [DamagedLine { line: 1, damage: :no_time }]
  expect log.mentions == [Mention { line: 1, time: none, phrase_index: 0 }]
}

test "a record that's cut short is damaged, and its fault is kept" {
  log = read("2027-01-06T23:00:00Z POINT cmd 1 2 drive fault")
  expect log.records.is_empty()
  expect log.damaged == [DamagedLine { line: 1, damage: :bad_record }]
  expect log.mentions.size == 1
}

test "bytes that aren't UTF-8 don't hide a fault" {
  log = read(concat(["2027-01-06T23:00:00Z 45", [0xb0], "drive fault"]))
  expect log.mentions.size == 1 and log.damaged.is_empty()
}

test "a garbled byte anywhere in a time makes the line damaged" {
  stamp = "2027-01-06T23:00:00.123+02:00".bytes
  place = each(0..29)
  log = read(concat([stamp[..place], [each(0xff, 0xc3, 0)], stamp[place + 1..], " drive fault"]))
  expect log.damaged == [DamagedLine { line: 1, damage: :no_time }]
  expect log.mentions == [Mention { line: 1, time: none, phrase_index: 0 }]
}

test "a line with a stray ESC and other damage is named once, for the other damage" {
  (line, damage) = each(
    ("\u{1b}", Damage.no_time),
    ("2027-01-06T23:00:00Z POINT {states}\u{1b}", Damage.bad_record),
    ("\u{1b}[2J2027-01-06T23:00:00Z drive fault", Damage.run_on),
  )
  expect read(line).damaged == [DamagedLine { line: 1, damage }]
}

// Returns each text that has one character changed, added or dropped, at `place`.
fn garbled(text: Str, place: Size) -> List<List<u8>> {
  characters =
    List.filled_by(256, byte => concat([[u8(byte)]])) + [concat(["é"]), concat(["\u{a0}"])]
  var texts = List<List<u8>>()
  for dropped in 0..=min(1, text.size - place) {
    for added in characters + [[]] {
      texts.push(concat([text.bytes[..place], added, text.bytes[place + dropped..]]))
    }
  }

  texts
}

test "a record with any one character changed, added or dropped is read, or else named" {
  record = each(
    "2027-01-06T23:00:00Z POINT {states}",
    "2027-01-06 23:00:00.5\tPOINT  cmd 181.25 +45 .5 -2e-3 act\t181.2 45. 0 -0.0021",
  )
  for place in 0..=record.size {
    unnoticed = garbled(record, place)
      .first_where(text => {
        log = read(text)
        log.records.is_empty() and log.damaged.is_empty()
      })
      ?.utf8_lossy()
    expect unnoticed is none
  }
}

test "whichever block is zeroed, it's named, and a fault has its own time or none" {
  lines: List<Text> = [
    "2027-01-06T23:00:00Z ACU: drive fault, drive fault",
    "2027-01-06T23:00:01Z POINT {states}",
    "2027-01-07 01:00:02.5+02:00 drive fault",
    "2027-01-06 23:00:03 ACU: drive fault.",
  ]
  whole = lines.join("\n").into_bytes()
  places = whole.find_all_bytes("drive fault")
  intact = read(whole).mentions
  for start in 0..whole.size {
    for end in start + 1..=whole.size {
      var bytes = copy whole, expected = List<Moment?>()
      bytes[start..end].fill(0)
      for fault, place in places {
        if start < place + "drive fault".size and place < end { continue }

        // Its time is gone if the block starts before it, and reaches into its line.
        line_start = whole[..place].find_last('\n').map(ending => ending + 1) else 0
        expected.push(if start < place and line_start < end { none } else { intact[fault].time })
      }

      log = read(bytes)
      line = 1 + whole[..start].count(byte => byte == '\n')
      expect (start, end, timed_faults(log)) == (start, end, expected)
      expect (start, end, log.damaged.map(damaged => damaged.line)) == (start, end, [line])
      expect log.records.all(record => record.line != line)
    }
  }
}
