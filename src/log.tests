import ./phrases { Phrase }

const states = "cmd 1 2 3 4 act 1 2 3 4"

fn read(text: [u8]) -> ControllerLog {
  searcher = Finder.of([Phrase { code: "D1", severity: "minor", text: "drive fault" }])
    else panic("the table is small")
  var log = ControllerLog {}
  for line in text.split('\n') { log.add_line(line, searcher) }
  log
}

fn at(text: Str) -> Moment { time.parse(text) else panic("it's a time") }

test "records and events are told apart, and blank lines only count as lines" {
  log = read("2027-01-06T23:00:00Z POINT {states}\n \n2027-01-06T23:00:01Z drive fault")
  expect log.records.map(record => (record.line, record.time)) == [(1, at("2027-01-06T23:00:00Z"))]
  expect log.faults == [Fault { line: 3, time: at("2027-01-06T23:00:01Z"), phrase: 0 }]
  expect log.damaged.is_empty()
}

test "a time may have an offset or none, and a space for its T" {
  stamp = each(
    "2027-01-06T23:00:00.25Z",
    "2027-01-07T01:00:00.250000+02:00",
    "2027-01-06T23:00:00.25",
    "  2027-01-06 23:00:00.250",
  )
  expect read("{stamp}\tdrive fault").faults[0].time == at("2027-01-06T23:00:00.25Z")
}

test "a line with no time is damaged, and its fault is kept" {
  start = each("", "é", "2027-01-06", "2027-01-06 é", "2027-02-30T00:00:00Z", "23:00:00")
  log = read("{start} drive fault")
  expect log.damaged == [DamagedLine { line: 1, damage: :no_time }]
  expect log.faults == [Fault { line: 1, time: none, phrase: 0 }]
}

test "a record that's cut short is damaged, and its fault is kept" {
  log = read("2027-01-06T23:00:00Z POINT cmd 1 2 drive fault")
  expect log.records.is_empty()
  expect log.damaged == [DamagedLine { line: 1, damage: :bad_record }]
  expect log.faults.size == 1
}

test "bytes that aren't UTF-8 don't hide a fault" {
  log = read(concat(["2027-01-06T23:00:00Z 45", [0xb0], "drive fault"]))
  expect log.faults.size == 1 and log.damaged.is_empty()
}
