// A log that was captured from a console has a terminal's color codes in it.

pub const esc: u8 = 27

const parameters = ascii_set("0123456789;:")

// Removes each color code, in one pass. It works on bytes, since a code may be inside a character.
pub fn remove_codes(line: [u8]) -> List<u8> {
  var kept = List<u8>(), at = 0
  kept.reserve(line.size)
  while at < line.size {
    if code_end(line, at) is some(end) {
      at = end
    } else {
      next = at + 1 + line[at + 1..].find_or_end(esc)
      kept.extend(line[at..next])
      at = next
    }
  }

  kept
}

// If a color code starts at `at`, returns where it ends.
fn code_end(line: [u8], at: Int) -> Int? {
  require 0 <= at <= line.size

  if not line[at..].starts_with([esc, '[']) { return none }
  last = line.skip(at + 2, parameters)
  if line.get(last) is some('m' | 'K') { last + 1 } else { none }
}
