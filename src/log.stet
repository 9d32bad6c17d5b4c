// Collects the pointing records and the table's phrases in a controller's log, a line at a time.
import time
import ./color
import ./finder { Finder }
import ./phrases { Meaning, Phrase }
import ./pointing { Record }
import ./run_on
import ./spacing
import ./unseen
import ./window { Window, is_within }

pub table Damage | message: Str {
  no_time        | "no time can be read at the start of the line"
  bad_record     | "not used as a pointing record: expected TIME POINT cmd, 4 numbers, act, 4 numbers"
  run_on         | "another line has run into it, so no pointing record in it is used"
  stray_esc      | "it has an ESC that doesn't start a color code, and may hide a fault"
  nul            | "it holds a NUL, so part of the log may be lost"
}

// A power cut leaves a run of these in place of what was written.
const nul: Ascii = 0

pub data DamagedLine { line: Int, damage: Damage }

// One of the table's phrases, where it was found in the log.
pub data Mention {
  line: Int,
  time: Moment?,  // none if its line has no time that can be read
  phrase: Size,   // the phrase's index in the table
}

pub fn Mention.row(self, rows: [Phrase]) -> read Phrase {
  rows.get(@phrase) else panic("a mention's phrase is from this table")
}

pub spec fn counts_as(mention: Mention, meaning: Meaning, rows: [Phrase]) -> Bool {
  rows.get(mention.phrase) is some(row) and row.counts_as == meaning
}

pub spec fn faults_among(mentions: [Mention], rows: [Phrase]) -> [Mention] {
  mentions.filter(mention => counts_as(mention, :fault, rows))
}

// Only `add_line` can change a log, so its claims hold for each line of every log.
pub type ControllerLog {
  pub readonly line_count: Int = 0,
  pub readonly records: List<Record> = [],
  pub readonly mentions: List<Mention> = [],  // by line, and then by place in the line
  pub readonly damaged: List<DamagedLine> = [],
}

pub fn ControllerLog.new() -> ControllerLog {
  claim result.line_count == 0 and result.records.is_empty()
  claim result.mentions.is_empty() and result.damaged.is_empty()

  ControllerLog {}
}

// Returns the window's mentions, in the log's order.
pub fn ControllerLog.mentions_within(self, window: Window) -> List<Mention> {
  claim result == @mentions.filter(mention => is_within(mention.time, window))
  claim if window == Window {} { result == @mentions }

  @mentions.filter(mention => window.has(mention.time))
}

// Returns the window's mentions that count as faults, in the log's order.
pub fn ControllerLog.faults(self, window: Window, rows: [Phrase]) -> List<Mention> {
  claim result == faults_among(@mentions_within(window), rows)
  claim every one: Mention {
    result.count(fault => fault == one)
      == if is_within(one.time, window) {
        faults_among(@mentions, rows).count(fault => fault == one)
      } else {
        0
      }
  }

  // A fault with no time could be from any pass, so no window leaves it out.
  claim every fault in faults_among(@mentions, rows) {
    if fault.time is none { result.has(fault) }
  }

  @mentions_within(window).filter(mention => mention.row(rows).counts_as == :fault)
}

// When one window ends where the next begins, a fault in their span is in one and not the other, as
// often as it's in the log.
pub proof fn windows_that_meet(
  night: ControllerLog,
  rows: [Phrase],
  first: Window,
  next: Window,
  fault: Mention,
) {
  require first.to is not none and first.to == next.from
  require fault.time is not none and is_within(fault.time, Window { from: first.from, to: next.to })

  spec in_first = faults_among(night.mentions_within(first), rows).count(one => one == fault)
  spec in_next = faults_among(night.mentions_within(next), rows).count(one => one == fault)
  claim in_first + in_next == faults_among(night.mentions, rows).count(one => one == fault)
  claim in_first == 0 or in_next == 0
}

// Takes a line as it was logged, with any color codes or unseen characters.
pub fn ControllerLog.add_line(edit self, bytes: [u8], searcher: Finder) {
  spec logged = line_text(bytes)
  spec is_blank = logged.is_blank()
  spec run_on_lines = run_on.split(logged.trim_start())
  spec is_run_on = not is_blank and run_on_lines.size > 1
  spec read_time = split_time(logged).0
  spec rest = split_time(logged).1
  spec is_record_line =
    not is_blank and not is_run_on and read_time is not none and pointing.is_meant_as_record(rest)
  spec read_record = if is_record_line and not logged.has(0) and read_time is some(moment) {
    pointing.parse_record((old @line_count) + 1, moment, rest)
  } else {
    none
  }

  claim @line_count == old @line_count + 1

  // Each record is kept, and nothing else is taken for one.
  claim identical(
    @records,
    if read_record is some(record) { old @records + [record] } else { old @records },
  )

  // Any other line is searched, and each phrase that's found is one mention, with the line's time.
  // Lines that ran together are searched one by one.
  claim @mentions
    == if is_blank or read_record is not none {
      old @mentions
    } else if is_run_on {
      old @mentions + run_on_lines.flat_map(part => mentions_in(part, @line_count, searcher))
    } else {
      old @mentions + mentions_in(logged, @line_count, searcher)
    }

  // A line is noted as damaged, once, exactly if another ran into it, its time or its record can't
  // be read, or it holds an ESC or a NUL.
  claim @damaged
    == if is_run_on {
      old @damaged + [DamagedLine { line: @line_count, damage: :run_on }]
    } else if not is_blank and read_time is none {
      old @damaged + [DamagedLine { line: @line_count, damage: :no_time }]
    } else if is_record_line and read_record is none {
      old @damaged + [DamagedLine { line: @line_count, damage: :bad_record }]
    } else if not is_blank and not is_record_line and logged.has(color.esc) {
      old @damaged + [DamagedLine { line: @line_count, damage: :stray_esc }]
    } else if logged.has(0) {
      old @damaged + [DamagedLine { line: @line_count, damage: :nul }]
    } else {
      old @damaged
    }

  // From the engineer's side: if nothing is said about a line, then it was understood.
  claim if @damaged == old @damaged and not is_blank {
    read_time is some(moment)
      and if pointing.is_meant_as_record(rest) {
        @records.last() is some(record)
          and record.line == @line_count
          and record.time == moment
          and pointing.spells(rest, record.commanded, record.actual)
      }
  }

  // A NUL may stand where any number of lines were, so its line is never taken for a sound one.
  claim if logged.has(0) {
    @damaged.size == (old @damaged).size + 1 and identical(@records, old @records)
  }

  @line_count += 1
  line = @line_count
  whole = line_text(bytes)
  if whole.is_blank() { return }

  parts = run_on.split(whole.trim_start())
  if parts.size > 1 {
    @damaged.push(DamagedLine { line, damage: :run_on })
    @mentions += parts.flat_map(part => mentions_in(part, line, searcher))
    return
  }

  (stamp, text) = split_time(whole)
  match stamp {
    none => @damaged.push(DamagedLine { line, damage: :no_time })
    some(moment) => if pointing.is_record(text) {
      if not whole.has(nul) and pointing.parse_record(line, moment, text) is some(record) {
        @records.push(record)
        return
      }

      @damaged.push(DamagedLine { line, damage: :bad_record })
    } else if whole.has(color.esc) {
      @damaged.push(DamagedLine { line, damage: :stray_esc })
    } else if whole.has(nul) {
      @damaged.push(DamagedLine { line, damage: :nul })
    }
  }

  // A damaged line is searched too, since it may still name a fault.
  @mentions += mentions_in(whole, line, searcher)
}

// The color codes go first, so that they can't change how anything else is read.
fn line_text(bytes: [u8]) -> Text {
  // Most lines have none, and needn't be copied.
  text = if bytes.has(color.esc) {
    unseen.visible_text(color.remove_codes(bytes))
  } else {
    unseen.visible_text(bytes)
  }

  spacing.plain(text)
}

// `add_line`'s claims see a line only through its text, so colors can't change what it adds.
pub proof fn colors_change_nothing(colored: [u8], plain: [u8]) {
  require color.is_colored(colored, plain)
  claim line_text(colored) == line_text(plain)
}

// Nor can an unseen character, wherever it's added to a line that has no ESC.
pub proof fn unseen_changes_nothing(marked: [u8], plain: [u8], character: [u8], at: Size) {
  require unseen.is_unseen(character), not plain.has(color.esc)
  require at <= plain.size, marked == plain[..at] + character + plain[at..]
  claim line_text(marked) == line_text(plain)

  unseen.adding_changes_nothing(plain[..at], character, plain[at..])
}

fn mentions_in(text: Str, line: Int, searcher: Finder) -> List<Mention> {
  // Each part between NULs is searched, and only the first has a time, which is read from it alone.
  spec parts = text.split(0).list()
  claim result
    == search(split_time(parts[0]).1, line, split_time(parts[0]).0, searcher)
      + parts[1..].flat_map(part => search(part, line, none, searcher))

  (first, rest) = text.cut(nul)
  (stamp, event) = split_time(first)
  var mentions = search(event, line, stamp, searcher)
  after_nul = rest else return mentions
  prove parts == [first.bytes] + after_nul.parts(0)
  prove parts[1..] == after_nul.parts(0)
  for part in after_nul.split(nul) {
    invariant mentions + _rest.remaining().flat_map(left => search(left, line, none, searcher))
      == search(event, line, stamp, searcher)
        + parts[1..].flat_map(left => search(left, line, none, searcher))

    // A zeroed block makes an empty part for each of its bytes.
    if not part.is_empty() { mentions += search(part, line, none, searcher) }
  }

  mentions
}

fn search(event: Str, line: Int, stamp: Moment?, searcher: Finder) -> List<Mention> {
  claim result == searcher.find(event).map(hit => Mention { line, time: stamp, phrase: hit.phrase })
  claim if event.is_empty() { result.is_empty() }

  searcher.find(event).map(hit => Mention { line, time: stamp, phrase: hit.phrase })
}

// A stamp with no offset is UTC, and what's finer than a microsecond is dropped.
spec fn spells_time(stamp: [u8], moment: Moment) -> Bool {
  [stamp, stamp + "Z"].any(
    whole => time.parsed_timestamp(whole) is some((seconds, nanos, _))
      and moment.micros() == seconds * 1_000_000 + nanos / 1000
  )
}

// The word starts with +hhmm or +hh:mm, of either sign, which isn't zero and has no ASCII letter or
// digit after it.
spec fn has_offset(word: [u8]) -> Bool {
  minutes_at = if word.get(3) == ':' { 4 } else { 3 }
  word.size >= minutes_at + 2
    and word[0] is '+' | '-'
    and two_digits(word, 1) is some(hours)
    and two_digits(word, minutes_at) is some(minutes)
    and hours < 24
    and minutes < 60
    and hours + minutes > 0
    and word.get(minutes_at + 2) is not some('a'..='z' | 'A'..='Z' | '0'..='9')
}

spec fn two_digits(word: [u8], at: Int) -> Int? {
  if word.get(at) is some('0'..='9') and word.get(at + 1) is some('0'..='9') {
    10 * (Int(word[at]) - 48) + Int(word[at + 1]) - 48
  } else {
    none
  }
}

// Reads a time that's written like a line's, with nothing before or after it.
pub fn parse_time(text: Str) -> Moment? {
  claim if result is some(moment) { spells_time(spacing.plain(text), moment) }

  stamp = spacing.plain(text)
  time.parse(stamp) else time_without_offset(stamp, "")
}

// Returns the time that the line starts with and the rest, or none and the whole line.
fn split_time(line: Str) -> (Moment?, Str) {
  // A time is never made up, and nothing but a time is kept from the search.
  claim match result.0 {
    none => result.1 == line.trim_start()
    some(moment) => line.trim_start().ends_with(result.1)
      and spells_time(line.trim_start().bytes[..line.trim_start().size - result.1.size], moment)
      and (result.1.is_empty() or result.1[0].is_space())
  }

  // A time is never read if the next word could be its offset, and would make it another time. A
  // word as short as the "+12" of "+12 V" isn't taken for one.
  claim if result.0 is some(moment) and result.1.words().first() is some(word) and word.size > 3 {
    stamp = line.trim_start().bytes[..line.trim_start().size - result.1.size]
    if time.parse(stamp) is none
        and time.is_valid_timestamp(stamp + word)
        and time.parsed_timestamp(stamp + word) is some((seconds, nanos, _)) {
      moment.micros() == seconds * 1_000_000 + nanos / 1000
    }
  }

  // Whatever comes after an offset in that word, a local time doesn't pass for UTC.
  claim if result.0 is not none and result.1.words().first() is some(word) and has_offset(word) {
    time.is_valid_timestamp(line.trim_start().bytes[..line.trim_start().size - result.1.size])
  }

  // A first word that's a time is always read as one.
  claim every moment: Moment {
    if time.parse(line.trim_start().bytes[..line.trim_start().bytes.word_end(0)]) == some(moment) {
      result.0 == some(moment)
    }
  }

  text = line.trim_start()
  var end = word_end(text, 0)
  if end < text.size and time.Date.parse(text[..end]) is not none { end = word_end(text, end + 1) }

  (stamp, rest) = (text[..end], text[end..])
  moment = time.parse(stamp) else time_without_offset(stamp, rest)
  if moment is none { (none, text) } else { (moment, rest) }
}

// Reads the stamp as UTC, unless the rest starts with what could be another offset. That could as
// well be part of the event, so the time is then unknown.
fn time_without_offset(stamp: Str, rest: Str) -> Moment? {
  utc = try time.parse("{stamp}Z")
  if rest.words().first() is some(word) and word.size > "+hh".size {
    if starts_with_offset(word) { return none }
    if time.parse("{stamp}{word}") is some(local) and local != utc { return none }
  }

  utc
}

// A zero offset does no harm, and "+1200rpm" isn't one.
fn starts_with_offset(word: [u8]) -> Bool {
  claim result == has_offset(word)

  if word.first() is not some('+' | '-') { return false }
  size = if word.get(3) == ':' { "+hh:mm".size } else { "+hhmm".size }
  offset = word.slice(0, size) else return false
  if word.get(size) is some(next) and (next.is_letter() or next.is_digit()) { return false }
  time.parse(concat(["1970-01-01T00:00:00", offset])) is some(moment) and moment != Moment.epoch()
}

const spaces = ascii_set_where(c => c.is_space())

// Only a space ends a word. If a garbled byte did, a time could lose its offset and still be read.
fn word_end(text: Str, from: Int) -> Int {
  require 0 <= from <= text.size
  claim result == text.bytes.word_end(from)

  from + (text.bytes[from..].find_in(spaces) else text.size - from)
}
