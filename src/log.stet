// Collects the pointing records and the table's phrases in a controller's log, a line at a time.
import ./cleaning
import ./color
import ./finder { Finder }
import ./phrases { Meaning, Phrase }
import ./pointing { Record }
import ./run_on
import ./window { Window, is_within }
import ./times { split_time }

pub table Damage | message: Str {
  no_time        | "no time can be read at the start of the line"
  bad_record     | "not used as a pointing record: expected TIME POINT cmd, 4 numbers, act, 4 numbers"
  run_on         | "another line has run into it, so no pointing record in it is used"
  stray_esc      | "it has an ESC that doesn't start a color code, and may hide a fault"
  nul            | "it holds a NUL, so part of the log may be lost"
}

// A power cut leaves a run of these in place of what was written.
const nul: Ascii = 0

pub data DamagedLine { line: Int, damage: Damage }

// One of the table's phrases, where it was found in the log.
pub data Mention {
  line: Int,
  time: Moment?,       // none if its line has no time that can be read
  phrase_index: Size,  // the phrase's index in the table
}

pub fn Mention.phrase(self, phrases: [Phrase]) -> read Phrase {
  phrases.get(@phrase_index) else panic("a mention's phrase is from this table")
}

pub spec fn counts_as(mention: Mention, meaning: Meaning, phrases: [Phrase]) -> Bool {
  phrases.get(mention.phrase_index) is some(phrase) and phrase.counts_as == meaning
}

pub spec fn faults_among(mentions: [Mention], phrases: [Phrase]) -> [Mention] {
  mentions.filter(mention => counts_as(mention, :fault, phrases))
}

// Only `add_line` can change a log, so its claims hold for each line of every log.
pub type ControllerLog {
  pub readonly line_count: Int = 0,
  pub readonly records: List<Record> = [],
  pub readonly mentions: List<Mention> = [],  // by line, and then by place in the line
  pub readonly damaged: List<DamagedLine> = [],
}

pub fn ControllerLog.new() -> ControllerLog {
  claim result.line_count == 0 and result.records.is_empty()
  claim result.mentions.is_empty() and result.damaged.is_empty()

  ControllerLog {}
}

// Returns the window's mentions, in the log's order.
pub fn ControllerLog.mentions_within(self, window: Window) -> List<Mention> {
  claim result == @mentions.filter(mention => is_within(mention.time, window))
  claim if window == Window {} { result == @mentions }

  @mentions.filter(mention => window.has(mention.time))
}

// Returns the window's mentions that count as faults, in the log's order.
pub fn ControllerLog.faults(self, window: Window, phrases: [Phrase]) -> List<Mention> {
  claim result == faults_among(@mentions_within(window), phrases)
  claim every one: Mention {
    result.count(fault => fault == one)
      == if is_within(one.time, window) {
        faults_among(@mentions, phrases).count(fault => fault == one)
      } else {
        0
      }
  }

  // A fault with no time could be from any pass, so no window leaves it out.
  claim every fault in faults_among(@mentions, phrases) {
    if fault.time is none { result.has(fault) }
  }

  @mentions_within(window).filter(mention => mention.phrase(phrases).counts_as == :fault)
}

// When one window ends where the next begins, a fault in their span is in one and not the other, as
// often as it's in the log.
pub proof fn windows_that_meet(
  night: ControllerLog,
  phrases: [Phrase],
  first: Window,
  next: Window,
  fault: Mention,
) {
  require first.to is not none and first.to == next.from
  require fault.time is not none and is_within(fault.time, Window { from: first.from, to: next.to })

  spec in_first = faults_among(night.mentions_within(first), phrases).count(one => one == fault)
  spec in_next = faults_among(night.mentions_within(next), phrases).count(one => one == fault)
  claim in_first + in_next == faults_among(night.mentions, phrases).count(one => one == fault)
  claim in_first == 0 or in_next == 0
}

// Takes a line as it was logged, with any color codes or unseen characters.
pub fn ControllerLog.add_line(edit self, bytes: [u8], finder: Finder) {
  spec logged = cleaning.line_text(bytes)
  spec is_blank = logged.is_blank()
  spec run_on_lines = run_on.split(logged.trim_start())
  spec is_run_on = not is_blank and run_on_lines.size > 1
  spec read_time = split_time(logged).0
  spec rest = split_time(logged).1
  spec is_record_line =
    not is_blank and not is_run_on and read_time is not none and pointing.is_meant_as_record(rest)
  spec read_record = if is_record_line and not logged.has(0) and read_time is some(moment) {
    pointing.parse_record((old @line_count) + 1, moment, rest)
  } else {
    none
  }

  claim @line_count == old @line_count + 1

  // Each record is kept, and nothing else is taken for one.
  claim identical(
    @records,
    if read_record is some(record) { old @records + [record] } else { old @records },
  )

  // Any other line is searched, and each phrase that's found is one mention, with the line's time.
  // Lines that ran together are searched one by one.
  claim @mentions
    == if is_blank or read_record is not none {
      old @mentions
    } else if is_run_on {
      old @mentions + run_on_lines.flat_map(part => mentions_in(part, @line_count, finder))
    } else {
      old @mentions + mentions_in(logged, @line_count, finder)
    }

  // A line is noted as damaged, once, exactly if another ran into it, its time or its record can't
  // be read, or it holds an ESC or a NUL.
  claim @damaged
    == if is_run_on {
      old @damaged + [DamagedLine { line: @line_count, damage: :run_on }]
    } else if not is_blank and read_time is none {
      old @damaged + [DamagedLine { line: @line_count, damage: :no_time }]
    } else if is_record_line and read_record is none {
      old @damaged + [DamagedLine { line: @line_count, damage: :bad_record }]
    } else if not is_blank and not is_record_line and logged.has(color.esc) {
      old @damaged + [DamagedLine { line: @line_count, damage: :stray_esc }]
    } else if logged.has(0) {
      old @damaged + [DamagedLine { line: @line_count, damage: :nul }]
    } else {
      old @damaged
    }

  // From the engineer's side: if nothing is said about a line, then it was understood.
  claim if @damaged == old @damaged and not is_blank {
    read_time is some(moment)
      and if pointing.is_meant_as_record(rest) {
        @records.last() is some(record)
          and record.line == @line_count
          and record.time == moment
          and pointing.spells(rest, record.commanded, record.actual)
      }
  }

  // A NUL may stand where any number of lines were, so its line is never taken for a sound one.
  claim if logged.has(0) {
    @damaged.size == (old @damaged).size + 1 and identical(@records, old @records)
  }

  @line_count += 1
  line = @line_count
  whole = cleaning.line_text(bytes)
  if whole.is_blank() { return }

  parts = run_on.split(whole.trim_start())
  if parts.size > 1 {
    @damaged.push(DamagedLine { line, damage: :run_on })
    @mentions += parts.flat_map(part => mentions_in(part, line, finder))
    return
  }

  (stamp, text) = split_time(whole)
  match stamp {
    none => @damaged.push(DamagedLine { line, damage: :no_time })
    some(moment) => if pointing.is_record(text) {
      if not whole.has(nul) and pointing.parse_record(line, moment, text) is some(record) {
        @records.push(record)
        return
      }

      @damaged.push(DamagedLine { line, damage: :bad_record })
    } else if whole.has(color.esc) {
      @damaged.push(DamagedLine { line, damage: :stray_esc })
    } else if whole.has(nul) {
      @damaged.push(DamagedLine { line, damage: :nul })
    }
  }

  // A damaged line is searched too, since it may still name a fault.
  @mentions += mentions_in(whole, line, finder)
}

fn mentions_in(text: Str, line: Int, finder: Finder) -> List<Mention> {
  // Each part between NULs is searched, and only the first has a time, which is read from it alone.
  spec parts = text.split(0).list()
  claim result
    == search(split_time(parts[0]).1, line, split_time(parts[0]).0, finder)
      + parts[1..].flat_map(part => search(part, line, none, finder))

  (first, rest) = text.cut(nul)
  (stamp, event) = split_time(first)
  var mentions = search(event, line, stamp, finder)
  after_nul = rest else return mentions
  prove parts == [first.bytes] + after_nul.parts(0)
  prove parts[1..] == after_nul.parts(0)
  for part in after_nul.split(nul) {
    invariant mentions + _rest.remaining().flat_map(left => search(left, line, none, finder))
      == search(event, line, stamp, finder)
        + parts[1..].flat_map(left => search(left, line, none, finder))

    // A zeroed block makes an empty part for each of its bytes.
    if not part.is_empty() { mentions += search(part, line, none, finder) }
  }

  mentions
}

fn search(event: Str, line: Int, stamp: Moment?, finder: Finder) -> List<Mention> {
  claim result
    == finder.find(event).map(hit => Mention { line, time: stamp, phrase_index: hit.phrase_index })
  claim if event.is_empty() { result.is_empty() }

  finder.find(event).map(hit => Mention { line, time: stamp, phrase_index: hit.phrase_index })
}
