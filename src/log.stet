// Collects the pointing records and the table's phrases in a controller's log, a line at a time.
import ./cleaning
import ./color
import ./finder { Finder }
import ./mention { Mention, mentions_in, nul }
import ./pointing { Record }
import ./run_on
import ./times { split_time }

// A line is only named for the first of these that it has.
pub table Damage | message: Str {
  run_on         | "another line has run into it, so no pointing record in it is used"
  no_time        | "no time can be read at the start of the line"
  bad_record     | "not used as a pointing record: expected TIME POINT cmd, 4 numbers, act, 4 numbers"
  stray_esc      | "it has an ESC that doesn't start a color code, and may hide a fault"
  zeroed         | "it holds a NUL, so part of the log may be lost"
}

pub data DamagedLine { line: Int, damage: Damage }

// Only `add_line` can change a log, so its claims hold for each line of every log.
pub type ControllerLog {
  pub readonly line_count: Int = 0,
  pub readonly records: List<Record> = [],
  pub readonly mentions: List<Mention> = [],  // by line, and then by place in the line
  pub readonly damaged: List<DamagedLine> = [],
}

pub fn ControllerLog.new() -> ControllerLog {
  claim result.line_count == 0 and result.records.is_empty()
  claim result.mentions.is_empty() and result.damaged.is_empty()

  ControllerLog {}
}

// Takes a line as it was logged, with any color codes or unseen characters.
pub fn ControllerLog.add_line(edit self, bytes: [u8], finder: Finder) {
  spec logged = cleaning.line_text(bytes)
  spec is_blank = logged.is_blank()
  spec run_on_lines = run_on.split(logged.trim_start())
  spec is_run_on = not is_blank and run_on_lines.size > 1
  spec read_time = split_time(logged).0
  spec rest = split_time(logged).1
  spec is_record_line =
    not is_blank and not is_run_on and read_time is not none and pointing.is_meant_as_record(rest)
  spec read_record = if is_record_line and not logged.has(0) and read_time is some(moment) {
    pointing.parse_record((old @line_count) + 1, moment, rest)
  } else {
    none
  }

  claim @line_count == old @line_count + 1

  // Each record is kept, and nothing else is taken for one.
  claim identical(
    @records,
    if read_record is some(record) { old @records + [record] } else { old @records },
  )

  // Any other line is searched, and each phrase that's found is one mention. `mentions_in` says
  // which have the line's time. Lines that ran together are searched one by one.
  claim @mentions
    == if is_blank or read_record is not none {
      old @mentions
    } else {
      old @mentions + run_on_lines.flat_map(part => mentions_in(part, @line_count, finder))
    }

  // A line is noted as damaged, once, exactly if another ran into it, its time or its record can't
  // be read, or it holds an ESC or a NUL.
  claim @damaged
    == if is_run_on {
      old @damaged + [DamagedLine { line: @line_count, damage: :run_on }]
    } else if not is_blank and read_time is none {
      old @damaged + [DamagedLine { line: @line_count, damage: :no_time }]
    } else if is_record_line and read_record is none {
      old @damaged + [DamagedLine { line: @line_count, damage: :bad_record }]
    } else if not is_blank and not is_record_line and logged.has(color.esc) {
      old @damaged + [DamagedLine { line: @line_count, damage: :stray_esc }]
    } else if logged.has(0) {
      old @damaged + [DamagedLine { line: @line_count, damage: :zeroed }]
    } else {
      old @damaged
    }

  // From the engineer's side: if nothing is said about a line, then it was understood.
  claim if @damaged == old @damaged and not is_blank {
    read_time is some(moment)
      and if pointing.is_meant_as_record(rest) {
        @records.last() is some(record)
          and record.line == @line_count
          and record.time == moment
          and pointing.spells(rest, record.commanded, record.actual)
      }
  }

  // A NUL may stand where any number of lines were, so its line is never taken for a sound one.
  claim if logged.has(0) {
    @damaged.size == (old @damaged).size + 1 and identical(@records, old @records)
  }

  @line_count += 1
  line = @line_count
  text = cleaning.line_text(bytes)
  if text.is_blank() { return }

  parts = run_on.split(text.trim_start())
  var kind = classify(text, line, is_run_on: parts.size > 1)
  if text.has(nul) { kind = :damaged(damage_with_nul(kind)) }
  match kind {
    :record(record) => {
      @records.push(record)
      return
    }
    :damaged(damage) => @damaged.push(DamagedLine { line, damage })
    :event => {}
  }

  // A damaged line is searched too, since it may still name a fault.
  for done, part in parts {
    invariant @mentions
      == old @mentions + parts[..done].flat_map(earlier => mentions_in(earlier, line, finder))

    @mentions += mentions_in(part, line, finder)
  }
}

type LineKind = record(Record) | event | damaged(Damage)

// Takes a line that isn't blank, and returns at the first damage that it finds.
fn classify(text: Str, line: Int, is_run_on: Bool) -> LineKind {
  if is_run_on { return :damaged(:run_on) }
  (some(moment), rest) = split_time(text) else return :damaged(:no_time)
  if pointing.is_record(rest) {
    record = pointing.parse_record(line, moment, rest) else return :damaged(:bad_record)
    return :record(record)
  }

  if text.has(color.esc) { :damaged(:stray_esc) } else { :event }
}

// A line that holds a NUL is damaged, however sound the rest of it looks.
fn damage_with_nul(kind: LineKind) -> Damage {
  match kind {
    :damaged(earlier) => earlier
    :record(_) => :bad_record
    :event => :zeroed
  }
}
