// Finds the table's phrases in the text of an event.
import extra/multi_search { Match, Searcher }
import ./overlap { Hit }
import ./phrases { Phrase }
import ./spacing

pub type Finder { searcher: Searcher, pub readonly texts: List<Text> }
  claim identical(compile(@texts), some(@searcher))
  claim every text in @texts { not text.is_empty() }

// The kind :overlapping would list every match, but it isn't proved to.
fn compile(texts: [Text]) -> Searcher? {
  multi_search.compile(texts.map(text => text.bytes), :longest, ignore_case: true)
}

// Takes phrases as `phrases.read_table` gives them. Returns none if one is empty, or they're too
// large to search for.
pub fn Finder.of(phrases: [Phrase]) -> Finder? {
  claim if result is some(finder) { finder.texts == phrases.map(phrase => phrase.text) }

  texts = phrases.map(phrase => phrase.text)
  if texts.any(text => text.is_empty()) { return none }
  Finder { searcher: try compile(texts), texts }
}

spec fn occurs(phrase: [u8], text: [u8], start: Int) -> Bool {
  0 <= start <= text.size - phrase.size and text[start..].starts_with_no_case_ascii(phrase)
}

// The claims have their own idea of a word, so that a slip in `splits_word` can't change them too.
spec fn is_word_edge(text: [u8], at: Int) -> Bool {
  at <= 0 or at >= text.size or not (is_alphanumeric(text[at - 1]) and is_alphanumeric(text[at]))
}

spec fn is_alphanumeric(byte: u8) -> Bool { byte is 'a'..='z' | 'A'..='Z' | '0'..='9' }

spec fn occurs_as_words(phrase: [u8], text: [u8], start: Int) -> Bool {
  occurs(phrase, text, start)
    and is_word_edge(text, start)
    and is_word_edge(text, start + phrase.size)
}

// The hit's phrase is really there, and the hit has that phrase's size and length.
spec fn is_real(hit: Hit, texts: [Text], text: [u8]) -> Bool {
  hit.phrase_index < texts.size
    and occurs_as_words(texts[hit.phrase_index], text, hit.start)
    and hit.end == hit.start + texts[hit.phrase_index].size
    and hit.length == texts[hit.phrase_index].char_count()
}

spec fn has_hit(hits: [Hit], phrase: Str, start: Int) -> Bool {
  any hit in hits {
    hit.start == start and hit.end == start + phrase.size and hit.length == phrase.char_count()
  }
}

// Returns the phrases to report, from left to right. Their positions are in the event's words with
// one space between them.
pub fn Finder.find(self, event: Str) -> List<Hit> {
  spec words = event.word_list().join(" ")

  // Nothing is made up, and no part of the event is reported twice.
  claim every hit in result { is_real(hit, @texts, words) }
  claim every i in 0..result.size {
    every j in 0..i { result[j].end <= result[i].start }
  }

  // Wherever a phrase occurs, it's reported, or else one that overlaps it and wins.
  claim every phrase in @texts {
    every start in 0..words.size {
      if occurs_as_words(phrase, words, start) {
        any hit in result { covers(hit, phrase, start) }
      }
    }
  }

  text = spacing.single_spaced(event)
  overlap.keep_longest(@all_hits(text), text.size)
}

// The hit overlaps the phrase at `start`, and is longer, or as long and no later.
spec fn covers(hit: Hit, phrase: Str, start: Int) -> Bool {
  hit.start < start + phrase.size
    and start < hit.end
    and (hit.length > phrase.char_count()
      or (hit.length == phrase.char_count() and hit.start <= start))
}

// Returns every whole-word occurrence of a phrase, including those that overlap.
fn Finder.all_hits(self, text: [u8]) -> List<Hit> {
  claim every hit in result { is_real(hit, @texts, text) }
  claim every phrase in @texts {
    every start in 0..text.size {
      if occurs_as_words(phrase, text, start) { has_hit(result, phrase, start) }
    }
  }

  var hits = List<Hit>(), from = 0
  while @next_match(text, from) is some(longest) {
    invariant every phrase in @texts {
      every start in 0..from {
        if occurs_as_words(phrase, text, start) { has_hit(hits, phrase, start) }
      }
    }

    if not splits_word(text, longest.start) { @add_hits(edit hits, text, longest) }

    // A longer phrase may start inside this one.
    from = longest.start + 1
  }

  hits
}

spec fn is_match(found: Match, texts: [Text], text: [u8]) -> Bool {
  0 <= found.index < texts.size
    and occurs(texts[found.index], text, found.start)
    and found.end == found.start + texts[found.index].size
}

// Adds the hits that start where the match does, and are no longer.
fn Finder.add_hits(self, edit hits: List<Hit>, text: [u8], longest: Match) {
  proved require is_match(longest, @texts, text) and is_word_edge(text, longest.start)
  proved require every hit in hits { is_real(hit, @texts, text) }
  claim every hit in hits { is_real(hit, @texts, text) }
  claim every hit in old hits { hits.has(hit) }
  claim every phrase in @texts {
    if occurs_as_words(phrase, text, longest.start) and longest.start + phrase.size <= longest.end {
      has_hit(hits, phrase, longest.start)
    }
  }

  start = longest.start
  var found = longest
  loop {
    invariant is_match(found, @texts, text) and found.start == start
    invariant every phrase in @texts {
      if occurs_as_words(phrase, text, start) and found.end < start + phrase.size <= longest.end {
        has_hit(hits, phrase, start)
      }
    }

    if not splits_word(text, found.end) {
      length = @texts[found.index].char_count()
      hits.push(Hit { start, end: found.end, length, phrase_index: found.index })
      prove every phrase in @texts {
        if occurs(phrase, text, start) and start + phrase.size == found.end {
          phrase.char_count() == length
        }
      } by {
        same_length(phrase, @texts[found.index])
      }
    }

    found = @shorter_match(text, found) else return
  }
}

// Returns the next longest match that starts at the same place.
fn Finder.shorter_match(self, text: [u8], longer: Match) -> Match? {
  proved require is_match(longer, @texts, text)
  claim if result is some(found) {
    is_match(found, @texts, text) and found.start == longer.start and found.end < longer.end
  }

  claim every phrase in @texts {
    if occurs(phrase, text, longer.start) and longer.start + phrase.size < longer.end {
      result is some(found) and longer.start + phrase.size <= found.end
    }
  }

  // Cutting off the match's last byte leaves just the shorter phrases at its start.
  prove every phrase in @texts {
    occurs(phrase, text[..longer.end - 1], longer.start)
      == (occurs(phrase, text, longer.start) and longer.start + phrase.size < longer.end)
  }

  found = try @next_match(text[..longer.end - 1], longer.start)
  if found.start == longer.start { found } else { none }
}

// Returns the first match that starts at `from` or later, and the longest of those that start
// there.
fn Finder.next_match(self, text: [u8], from: Int) -> Match? {
  require 0 <= from <= text.size
  claim if result is some(found) { from <= found.start and is_match(found, @texts, text) }
  claim every phrase in @texts {
    every start in from..text.size {
      if occurs(phrase, text, start) { result is some(found) and found.start <= start }
    }
  }

  claim if result is some(found) {
    every phrase in @texts {
      if occurs(phrase, text, found.start) { found.start + phrase.size <= found.end }
    }
  }

  found = try @searcher.find(text, from)
  prove 0 <= found.index < @texts.size
  prove found.end == found.start + @texts[found.index].size
  prove occurs(@texts[found.index], text, found.start)
  prove every index in 0..@texts.size {
    every start in from..found.start { not occurs(@texts[index], text, start) }
  } by {
    skips_nothing(self, text, from, index, start, found)
  }

  prove every index in 0..@texts.size {
    if occurs(@texts[index], text, found.start) { found.start + @texts[index].size <= found.end }
  }

  found
}

fn splits_word(text: [u8], at: Int) -> Bool {
  0 < at < text.size and is_word_byte(text[at - 1]) and is_word_byte(text[at])
}

fn is_word_byte(byte: u8) -> Bool { byte.is_letter() or byte.is_digit() }

// Phrases that differ only in case have as many characters as each other.
proof fn same_length(a: [u8], b: [u8]) {
  require a.equals_no_case_ascii(b)
  claim a.char_count() == b.char_count()
  decreases a.size

  if a.size > 0 { same_length(a[..a.size - 1], b[..b.size - 1]) }
}

// The library's own claim is about names that are private to it, so this puts it in our terms.
proof fn skips_nothing(
  finder: Finder,
  text: [u8],
  from: Int,
  index: Size,
  start: Size,
  found: Match,
) {
  require 0 <= from <= text.size, index < finder.texts.size, from <= start < found.start
  require finder.searcher.find(text, from) == some(found)
  claim not occurs(finder.texts[index], text, start)
}
