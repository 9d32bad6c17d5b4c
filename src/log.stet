// Collects the pointing records and the faults of a controller's log, a line at a time.
import time
import ./anchor { Fault }
import ./finder { Finder }
import ./pointing { Record }

pub table Damage | message: Str {
  no_time        | "no time can be read at the start of the line"
  bad_record     | "not used as a pointing record: expected TIME POINT cmd, 4 numbers, act, 4 numbers"
}

pub data DamagedLine { line: Int, damage: Damage }

pub data ControllerLog {
  line_count: Int = 0,
  records: List<Record> = [],
  faults: List<Fault> = [],
  damaged: List<DamagedLine> = [],
}

pub fn ControllerLog.add_line(edit self, bytes: [u8], searcher: Finder) {
  @line_count += 1
  line = @line_count
  whole = bytes.utf8_lossy()
  if whole.is_blank() { return }

  (stamp, text) = split_time(whole)
  match stamp {
    none => @damaged.push(DamagedLine { line, damage: :no_time })
    some(moment) => if pointing.is_record(text) {
      if pointing.parse_record(line, moment, text) is some(record) {
        @records.push(record)
        return
      }

      @damaged.push(DamagedLine { line, damage: :bad_record })
    }
  }

  // A damaged line is searched too, since it may still name a fault.
  for hit in searcher.find(text) {
    @faults.push(Fault { line, time: stamp, phrase: hit.phrase })
  }
}

// Returns the time that the line starts with and the rest, or none and the whole line.
fn split_time(line: Str) -> (Moment?, Str) {
  text = line.trim_start()
  var end = word_end(text, 0)
  if end < text.size and time.Date.parse(text[..end]) is not none { end = word_end(text, end + 1) }

  stamp = text[..end]
  moment = time.parse(stamp) else time.parse("{stamp}Z")
  if moment is none { (none, text) } else { (moment, text[end..]) }
}

const spaces = ascii_set_where(c => c.is_space())

// Only a space ends a word. If a garbled byte did, a time could lose its offset and still be read.
fn word_end(text: Str, from: Int) -> Int {
  from + (text.bytes[from..].find_in(spaces) else text.size - from)
}
