// Finds the table's phrases in the text of an event.
import extra/multi_search
import ./overlap { Hit }
import ./phrases { Phrase }

pub type Finder { searcher: multi_search.Searcher, lengths: List<Size> }

// Takes phrases as `phrases.read_table` gives them. Returns none if they're too large to search
// for.
pub fn Finder.of(rows: [Phrase]) -> Finder? {
  // The kind :longest won't do, since it prefers a short phrase to a longer one that starts inside
  // it.
  searcher =
    try multi_search.compile(rows.map(row => row.text.bytes), :overlapping, ignore_case: true)
  Finder { searcher, lengths: rows.map(row => row.text.char_count()) }
}

// Returns the index in the table of each phrase to report, from left to right.
pub fn Finder.find(self, event: Str) -> List<Size> {
  text = phrases.single_spaced(event)
  var hits = List<Hit>()
  @searcher.each_end(text, (end, phrase) => {
    start = end - @searcher.needle_size(phrase)
    if not splits_word(text, start) and not splits_word(text, end) {
      hits.push(Hit { start, end, length: @lengths[phrase], phrase })
    }
  })

  overlap.keep_longest(hits, text.size).map(hit => hit.phrase)
}

fn splits_word(text: [u8], at: Int) -> Bool {
  0 < at < text.size and is_word_byte(text[at - 1]) and is_word_byte(text[at])
}

fn is_word_byte(byte: u8) -> Bool { byte.is_letter() or byte.is_digit() }
