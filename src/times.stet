// Reads a time, at the start of a line of the log or by itself.
import time
import ./spacing

// A stamp with no offset is UTC, and what's finer than a microsecond is dropped.
spec fn spells_time(stamp: [u8], moment: Moment) -> Bool {
  [stamp, stamp + "Z"].any(
    whole => time.parsed_timestamp(whole) is some((seconds, nanos, _))
      and moment.micros() == seconds * 1_000_000 + nanos / 1000
  )
}

// The word starts with +hhmm or +hh:mm, of either sign, which isn't zero and has no ASCII letter or
// digit after it.
spec fn has_offset(word: [u8]) -> Bool {
  minutes_at = if word.get(3) == ':' { 4 } else { 3 }
  word.size >= minutes_at + 2
    and word[0] is '+' | '-'
    and two_digits(word, 1) is some(hours)
    and two_digits(word, minutes_at) is some(minutes)
    and hours < 24
    and minutes < 60
    and hours + minutes > 0
    and word.get(minutes_at + 2) is not some('a'..='z' | 'A'..='Z' | '0'..='9')
}

spec fn two_digits(word: [u8], at: Int) -> Int? {
  if word.get(at) is some('0'..='9') and word.get(at + 1) is some('0'..='9') {
    10 * (Int(word[at]) - 48) + Int(word[at + 1]) - 48
  } else {
    none
  }
}

// Reads a time that's written like a line's, with nothing before or after it.
pub fn parse_time(text: Str) -> Moment? {
  claim if result is some(moment) { spells_time(spacing.plain(text), moment) }

  stamp = spacing.plain(text)
  time.parse(stamp) else time_without_offset(stamp, "")
}

// Returns the time that the line starts with and the rest, or none and the whole line.
pub fn split_time(line: Str) -> (Moment?, Str) {
  // A time is never made up, and nothing but a time is kept from the search.
  claim match result.0 {
    none => result.1 == line.trim_start()
    some(moment) => line.trim_start().ends_with(result.1)
      and spells_time(line.trim_start().bytes[..line.trim_start().size - result.1.size], moment)
      and (result.1.is_empty() or result.1[0].is_space())
  }

  // A time is never read if the next word could be its offset, and would make it another time. A
  // word as short as the "+12" of "+12 V" isn't taken for one.
  claim if result.0 is some(moment) and result.1.words().first() is some(word) and word.size > 3 {
    stamp = line.trim_start().bytes[..line.trim_start().size - result.1.size]
    if time.parse(stamp) is none
        and time.is_valid_timestamp(stamp + word)
        and time.parsed_timestamp(stamp + word) is some((seconds, nanos, _)) {
      moment.micros() == seconds * 1_000_000 + nanos / 1000
    }
  }

  // Whatever comes after an offset in that word, a local time doesn't pass for UTC.
  claim if result.0 is not none and result.1.words().first() is some(word) and has_offset(word) {
    time.is_valid_timestamp(line.trim_start().bytes[..line.trim_start().size - result.1.size])
  }

  // A first word that's a time is always read as one.
  claim every moment: Moment {
    if time.parse(line.trim_start().bytes[..line.trim_start().bytes.word_end(0)]) == some(moment) {
      result.0 == some(moment)
    }
  }

  text = line.trim_start()
  var end = word_end(text, 0)
  if end < text.size and time.Date.parse(text[..end]) is not none { end = word_end(text, end + 1) }

  (stamp, rest) = (text[..end], text[end..])
  moment = time.parse(stamp) else time_without_offset(stamp, rest)
  if moment is none { (none, text) } else { (moment, rest) }
}

// Reads the stamp as UTC, unless the next word could be the rest of the time. That word could as
// well be part of the event, so the time is then unknown.
fn time_without_offset(stamp: Str, rest: Str) -> Moment? {
  utc = try time.parse("{stamp}Z")
  word = rest.words().first() else return utc
  if starts_with_offset(word) or finishes_another_time(stamp, word, utc) { none } else { utc }
}

// Catches a time that's parted before its last digits, as in "23:00:01 .500Z", where the word
// doesn't start with an offset. One as short as the "+12" of "+12 V" is left to the event.
fn finishes_another_time(stamp: Str, word: Str, utc: Moment) -> Bool {
  word.size > "+hh".size and time.parse("{stamp}{word}") is some(joined) and joined != utc
}

// A zero offset does no harm, and "+1200rpm" isn't one.
fn starts_with_offset(word: [u8]) -> Bool {
  claim result == has_offset(word)

  if word.first() is not some('+' | '-') { return false }
  size = if word.get(3) == ':' { "+hh:mm".size } else { "+hhmm".size }
  offset = word.slice(0, size) else return false
  if word.get(size) is some(next) and (next.is_letter() or next.is_digit()) { return false }
  time.parse(concat(["1970-01-01T00:00:00", offset])) is some(moment) and moment != Moment.epoch()
}

const spaces = ascii_set_where(c => c.is_space())

// Only a space ends a word. If a garbled byte did, a time could lose its offset and still be read.
fn word_end(text: Str, from: Int) -> Int {
  require 0 <= from <= text.size
  claim result == text.bytes.word_end(from)

  from + (text.bytes[from..].find_in(spaces) else text.size - from)
}
