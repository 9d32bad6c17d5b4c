// A log that was captured from a console has a terminal's color codes in it.

pub const esc: u8 = 27

const parameters = ascii_set("0123456789;:")

spec fn is_code(bytes: [u8]) -> Bool {
  bytes.size >= 3
    and bytes[0] == 27
    and bytes[1] == '['
    and bytes[bytes.size - 1] is 'm' | 'K'
    and every at in 2..bytes.size - 1 { bytes[at] is '0'..='9' | ';' | ':' }
}

// The line is `plain`, which has no ESC, with any number of color codes added anywhere.
pub spec fn is_colored(line: [u8], plain: [u8]) -> Bool {
  claim if result { not plain.has(27) and (line.has(27) or line == plain) }
  decreases line.size

  if line.is_empty() { return plain.is_empty() }
  (plain.size > 0 and plain[0] == line[0] and plain[0] != 27 and is_colored(line[1..], plain[1..]))
    or any size in 3..=line.size { is_code(line[..size]) and is_colored(line[size..], plain) }
}

// Removes each color code, in one pass. It works on bytes, since a code may be inside a character.
pub fn remove_codes(line: [u8]) -> List<u8> {
  // However a line is colored, it comes back as it was.
  claim every plain: [u8] {
    if is_colored(line, plain) { result == plain }
  }

  var kept = List<u8>(), at = 0
  kept.reserve(line.size)
  while at < line.size {
    invariant every plain: [u8] {
      if is_colored(line, plain) {
        plain.starts_with(kept) and is_colored(line[at..], plain[kept.size..])
      }
    }

    if code_size(line[at..]) is some(size) {
      at += size
    } else {
      kept.push(line[at])
      at += 1
    }
  }

  kept
}

// Returns the size of the color code that the bytes start with, if they do.
fn code_size(bytes: [u8]) -> Int? {
  claim if result is some(size) { 3 <= size <= bytes.size and is_code(bytes[..size]) }
  claim every size in 3..=bytes.size {
    if is_code(bytes[..size]) { result == some(size) }
  }

  if not bytes.starts_with([esc, '[']) { return none }
  last = bytes.skip(2, parameters)
  if bytes.get(last) is some('m' | 'K') { last + 1 } else { none }
}
