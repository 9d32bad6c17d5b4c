// Pasted text has spaces that look like ASCII's, but that `words` and `trim` don't know.

// Turns each no-break, thin or wide space into an ordinary one.
pub fn plain(take text: Text) -> Text {
  claim result.char_list() == (old text).char_list().map(c => plain_char(c))

  if text.is_ascii() { return text }
  var plain_text = ""
  for c in text.chars { plain_text.push_char(plain_char(c)) }
  plain_text
}

table plain_char(c: Char) -> Char {
  '\u{a0}' or '\u{1680}' or '\u{2000}'..='\u{200a}' or '\u{202f}' or '\u{205f}' or '\u{3000}' => ' '
  else => c
}
