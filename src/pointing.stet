// Where the dish was told to point, and where it did.

// Angles are in degrees, and rates in degrees a second.
pub data State { azimuth: F64, elevation: F64, azimuth_rate: F64, elevation_rate: F64 }

State is vector

pub data Record { line: Int, time: Moment, commanded: State, actual: State }

pub fn Record.error(self) -> State {
  claim identical(result.azimuth, @actual.azimuth - @commanded.azimuth)
  claim identical(result.elevation, @actual.elevation - @commanded.elevation)
  claim identical(result.azimuth_rate, @actual.azimuth_rate - @commanded.azimuth_rate)
  claim identical(result.elevation_rate, @actual.elevation_rate - @commanded.elevation_rate)

  @actual - @commanded
}

// Returns the error that's largest the short way round the circle. The first wins a tie.
pub fn worst_azimuth_error(records: [Record]) -> F64? {
  records.max_by(record => short_way_round(record.error().azimuth))?.error().azimuth
}

// Returns the error that's largest in size. The first wins a tie.
pub fn worst_elevation_error(records: [Record]) -> F64? {
  records.max_by(record => record.error().elevation.abs())?.error().elevation
}

// The sign goes first, since a remainder of a negative angle is rounded, which would spoil a tie.
fn short_way_round(degrees: F64) -> F64 {
  turned = degrees.abs().floor_mod(360.0)
  min(turned, 360.0 - turned)
}

// The text starts with the word POINT, has "POINT cmd" with no letter straight before it, or has
// the word act with four numbers on each side, however those are spaced.
pub spec fn is_meant_as_record(text: Str) -> Bool {
  words = text.word_list()
  (words.size > 0 and words[0] == "POINT") or any at in 1..words.size {
    (has_point_at_end(words[at - 1]) and words[at].starts_with("cmd"))
      or (words[at] == "act"
        and has_four_numbers(words, at - 4)
        and has_four_numbers(words, at + 1))
  }
}

spec fn has_point_at_end(word: [u8]) -> Bool {
  word == "POINT"
    or (word.size > 5
      and word.ends_with("POINT")
      and word[word.size - 6] is not 'A'..='Z' | 'a'..='z')
}

spec fn has_four_numbers(words: [List<u8>], first: Int) -> Bool {
  0 <= first <= words.size - 4 and every at in first..first + 4 { words[at].to_float() is not none }
}

// Tells whether a line's text after its time is meant as a pointing record, even a damaged one
// or one that ran into the line before it.
pub fn is_record(text: Str) -> Bool {
  claim result == is_meant_as_record(text)

  if text.words().first() == "POINT" { return true }

  // Most events are ruled out here, without being split into words.
  proof contains_word_endings(text, "POINT")
  proof contains_word_endings(text, "act")
  if not text.contains("POINT") and not text.contains("act") { return false }

  words = text.words().list()
  for at in 1..words.size {
    if ends_in_point(words[at - 1]) and words[at].starts_with("cmd") { return true }
    if words[at] == "act" and is_between_states(words, at) { return true }
  }

  false
}

// A word such as SETPOINT is an event's own.
fn ends_in_point(word: [u8]) -> Bool {
  before = word.strip_suffix("POINT") else return false
  not (before.last() is some(byte) and byte.is_letter())
}

fn is_between_states(words: [Str], at: Int) -> Bool {
  4 <= at < words.size - 4
    and parse_state(words[at - 4..at]) is not none
    and parse_state(words[at + 1..at + 5]) is not none
}

proof fn contains_word_endings(text: [u8], ending: [u8]) {
  claim every word in text.word_list() {
    if word.ends_with(ending) { text.contains(ending) }
  }

  decreases text.size

  start = text.word_start(0)
  if start < text.size {
    end = text.word_end(start + 1)
    contains_word_endings(text[end..], ending)
  }
}

// The four words from `first` on are the state's numbers.
spec fn spells_state(words: [List<u8>], first: Size, state: State) -> Bool {
  first + 4 <= words.size
    and identical(words[first].to_float(), some(state.azimuth))
    and identical(words[first + 1].to_float(), some(state.elevation))
    and identical(words[first + 2].to_float(), some(state.azimuth_rate))
    and identical(words[first + 3].to_float(), some(state.elevation_rate))
}

// The text is a whole record, with these two states.
pub spec fn spells(text: Str, commanded: State, actual: State) -> Bool {
  words = text.word_list()
  words.size == 11
    and words[0] == "POINT"
    and words[1] == "cmd"
    and spells_state(words, 2, commanded)
    and words[6] == "act"
    and spells_state(words, 7, actual)
}

// Reads "POINT cmd AZ EL AZ_RATE EL_RATE act AZ EL AZ_RATE EL_RATE".
pub fn parse_record(line: Int, time: Moment, text: Str) -> Record? {
  claim if result is some(record) {
    record.line == line and record.time == time and spells(text, record.commanded, record.actual)
  }

  // A whole record is refused only if its error can't be worked out.
  claim every commanded: State {
    every actual: State {
      if spells(text, commanded, actual) {
        (result is not none) == (actual - commanded).is_finite()
      }
    }
  }

  words = text.words().list()
  ["POINT", "cmd", _, _, _, _, "act", _, _, _, _] = words else return none
  commanded = try parse_state(words[2..6])
  actual = try parse_state(words[7..11])
  record = Record { line, time, commanded, actual }

  // Garbled numbers can be so far apart that their difference overflows.
  if record.error().is_finite() { record } else { none }
}

fn parse_state(words: [Str]) -> State? {
  require words.size == 4

  State {
    azimuth: try words[0].to_float(),
    elevation: try words[1].to_float(),
    azimuth_rate: try words[2].to_float(),
    elevation_rate: try words[3].to_float(),
  }
}

fn State.is_finite(self) -> Bool {
  claim result
    == (@azimuth.is_finite()
      and @elevation.is_finite()
      and @azimuth_rate.is_finite()
      and @elevation_rate.is_finite())

  [@azimuth, @elevation, @azimuth_rate, @elevation_rate].all(part => part.is_finite())
}
