// Pasted text and joined logs have characters that nobody can see, but that would part a word.

// A soft hyphen, a zero-width space, the two marks of direction, a word joiner and a byte-order
// mark.
const characters: List<Text> = [
  "\u{ad}",
  "\u{200b}",
  "\u{200e}",
  "\u{200f}",
  "\u{2060}",
  "\u{feff}",
]

pub spec fn is_unseen(bytes: [u8]) -> Bool {
  bytes == "\u{ad}"
    or bytes == "\u{200b}"
    or bytes == "\u{200e}"
    or bytes == "\u{200f}"
    or bytes == "\u{2060}"
    or bytes == "\u{feff}"
}

// What's left if each unseen character is dropped as soon as its last byte is reached.
pub spec fn visible(bytes: [u8]) -> [u8] {
  claim if bytes.all(byte => byte < 0x80) { result == bytes }
  decreases bytes.size

  last = bytes.last() else return []
  kept = visible(bytes[..bytes.size - 1]) + [last]
  if kept.size >= 2 and is_unseen(kept[kept.size - 2..]) { return kept[..kept.size - 2] }
  if kept.size >= 3 and is_unseen(kept[kept.size - 3..]) { return kept[..kept.size - 3] }
  kept
}

// Decodes the bytes without their unseen characters. Those go first, since one may be inside
// another character, even an unseen one.
pub fn visible_text(bytes: [u8]) -> Text {
  claim result == visible(bytes).utf8_lossy()

  if bytes.is_ascii() { return bytes.utf8_lossy() }
  var kept = List<u8>()
  kept.reserve(bytes.size)
  for at, byte in bytes {
    invariant kept == visible(bytes[..at])

    kept.push(byte)
    if byte >= 0x80 and characters.first_where(c => kept.ends_with(c)) is some(character) {
      kept.truncate(kept.size - character.size)
    }
  }

  kept.utf8_lossy()
}

pub proof fn adding_changes_nothing(before: [u8], character: [u8], after: [u8]) {
  require is_unseen(character)
  claim visible(before + character + after) == visible(before + after)
  decreases after.size

  if after.size > 0 {
    adding_changes_nothing(before, character, after[..after.size - 1])
  }
}
