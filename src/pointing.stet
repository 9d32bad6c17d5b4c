// Where the dish was told to point, and where it did.
import ./phrases

// Angles are in degrees, and rates in degrees a second.
pub data State { azimuth: F64, elevation: F64, azimuth_rate: F64, elevation_rate: F64 }

State is vector

pub data Record { line: Int, time: Moment, commanded: State, actual: State }

pub fn Record.error(self) -> State {
  claim identical(result.azimuth, @actual.azimuth - @commanded.azimuth)
  claim identical(result.elevation, @actual.elevation - @commanded.elevation)
  claim identical(result.azimuth_rate, @actual.azimuth_rate - @commanded.azimuth_rate)
  claim identical(result.elevation_rate, @actual.elevation_rate - @commanded.elevation_rate)

  @actual - @commanded
}

// Tells whether a line's text after its time is meant as a pointing record, even a damaged one
// or one that ran into the line before it.
pub fn is_record(text: Str) -> Bool {
  text.words().first() == "POINT"
    or (text.contains("POINT") and phrases.single_spaced(text).contains("POINT cmd"))
}

// Reads "POINT cmd AZ EL AZ_RATE EL_RATE act AZ EL AZ_RATE EL_RATE".
pub fn parse_record(line: Int, time: Moment, text: Str) -> Record? {
  words = text.words().list()
  ["POINT", "cmd", _, _, _, _, "act", _, _, _, _] = words else return none
  commanded = try parse_state(words[2..6])
  actual = try parse_state(words[7..11])
  record = Record { line, time, commanded, actual }

  // Garbled numbers can be so far apart that their difference overflows.
  if record.error().is_finite() { record } else { none }
}

fn parse_state(words: [Str]) -> State? {
  require words.size == 4

  State {
    azimuth: try words[0].to_float(),
    elevation: try words[1].to_float(),
    azimuth_rate: try words[2].to_float(),
    elevation_rate: try words[3].to_float(),
  }
}

fn State.is_finite(self) -> Bool {
  [@azimuth, @elevation, @azimuth_rate, @elevation_rate].all(part => part.is_finite())
}
