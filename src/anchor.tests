fn record_at(line: Int, offset: Duration) -> Record {
  state = pointing.State { azimuth: 0, elevation: 0, azimuth_rate: 0, elevation_rate: 0 }
  Record { line, time: Moment.epoch() + offset, commanded: state, actual: state }
}

fn fault_at(line: Int, offset: Duration) -> Fault {
  Fault { line, time: Moment.epoch() + offset, phrase_index: 0 }
}

// Returns the line of the record that a fault at this time is tied to. Lines count from 1.
fn anchor_line(fault_time: Duration, record_times: List<Duration>) -> Int? {
  records = List.filled_by(record_times.size, at => record_at(at + 1, record_times[at]))
  tie([fault_at(99, fault_time)], records).anchored.first()?.record.line
}

test "a record may be as old as two seconds, and no older" {
  expect anchor_line(each(10s, 11s, 12s), [10s]) == 1
  expect anchor_line(12s + 1us, [10s]) is none
}

test "a fault is never tied to a later record, however close" {
  expect anchor_line(10s, [10s + 1us]) is none
  expect anchor_line(10s, [8.5s, 10s + 1us]) == 1
}

test "the latest record wins, wherever it is in the log" {
  expect anchor_line(10s, [11s, 9.5s, 8.5s, 9s]) == 2
}

test "the last of several records with the same time wins" {
  expect anchor_line(10s, [9s, 9s, 9s, 8s]) == 3
}

test "faults are listed by time, and those with no time come last" {
  untimed = Fault { line: 1, time: none, phrase_index: 0 }
  faults = [untimed, fault_at(2, 5s), fault_at(3, -1s), fault_at(4, 5s)]
  expect tie(faults, []).unanchored.map(fault => fault.line) == [3, 2, 4, 1]
  expect tie(faults, [record_at(9, -1s), record_at(10, 4s)]).unanchored == [untimed]
}

test "a track gives a record for each anchored fault, and nothing for the others" {
  track = Track.of([record_at(1, 9s), record_at(2, 1s)])
  faults = [fault_at(3, 0s), fault_at(4, 1s), fault_at(5, 2s), fault_at(6, 8s), fault_at(7, 9s)]
  expect track.anchors(faults).map(record => record.line) == [2, 2, 1]
}
