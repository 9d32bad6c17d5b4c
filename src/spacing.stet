// Makes the spaces in a text alike, so that they can't hide a phrase.

// Pasted text has spaces that look like ASCII's, but that `words` and `trim` don't know. This turns
// each no-break, thin or wide space into an ordinary one.
pub fn plain(take text: Text) -> Text {
  claim result.char_list() == (old text).char_list().map(c => plain_char(c))

  if text.is_ascii() { return text }
  var plain_text = ""
  for c in text.chars { plain_text.push_char(plain_char(c)) }
  plain_text
}

table plain_char(c: Char) -> Char {
  '\u{a0}' or '\u{1680}' or '\u{2000}'..='\u{200a}' or '\u{202f}' or '\u{205f}' or '\u{3000}' => ' '
  else => c
}

// Returns the words of the text with one space between them.
pub fn single_spaced(text: Str) -> Text {
  claim result == text.word_list().join(" ")

  // Every event comes through here, so it doesn't make a list of the words.
  var spaced = ""
  spaced.reserve(text.size)
  spec var done = text.word_list()[..0]
  for word in text.words() {
    invariant done + _rest.remaining() == text.word_list()
    invariant spaced == done.join(" ") and spaced.is_empty() == done.is_empty()

    if not spaced.is_empty() { spaced.push(' ') }
    spaced.add(word)
    spec done += [word.bytes]
  }

  spaced
}
