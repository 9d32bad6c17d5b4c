// Where the table's phrases were found in the log, and with what time.
import ./finder { Finder }
import ./phrases { Meaning, Phrase }
import ./times { split_time }

// A power cut leaves a run of these in place of what was written.
pub const nul: Ascii = 0

// One of the table's phrases, where it was found in the log.
pub data Mention {
  line: Int,
  time: Moment?,  // none if no time was read before it, or a NUL comes between the two
  phrase_index: Size,
}

pub fn Mention.phrase(self, phrases: [Phrase]) -> read Phrase {
  phrases.get(@phrase_index) else panic("a mention's phrase is from this table")
}

pub spec fn counts_as(mention: Mention, meaning: Meaning, phrases: [Phrase]) -> Bool {
  phrases.get(mention.phrase_index) is some(phrase) and phrase.counts_as == meaning
}

pub spec fn faults_among(mentions: [Mention], phrases: [Phrase]) -> [Mention] {
  mentions.filter(mention => counts_as(mention, :fault, phrases))
}

// A mention with no time comes after all that have one.
pub spec fn is_before(a: Mention, b: Mention) -> Bool {
  a.time is some(first) and (b.time is none or (b.time is some(second) and first < second))
}

// Those with the same time keep their order, and those with no time come last.
pub fn in_time_order(mentions: [Mention]) -> List<Mention> {
  mentions.sorted_by(mention => (mention.time is none, mention.time else Moment.epoch()))
}

// Searches a line that no other has run into. Any number of lines may be lost where a NUL is, so
// the line's time only holds up to the first one.
pub fn mentions_in(text: Str, line: Int, finder: Finder) -> List<Mention> {
  // Each part between NULs is searched, and only the first has a time, which is read from it alone.
  spec parts = text.split(0).list()
  claim result
    == search(split_time(parts[0]).1, line, split_time(parts[0]).0, finder)
      + parts[1..].flat_map(part => search(part, line, none, finder))

  (before_nul, rest) = text.cut(nul)
  (stamp, event) = split_time(before_nul)
  var mentions = search(event, line, stamp, finder)
  after_nul = rest else return mentions
  prove parts == [before_nul.bytes] + after_nul.parts(0)
  prove parts[1..] == after_nul.parts(0)
  for part in after_nul.split(nul) {
    invariant mentions + _rest.remaining().flat_map(left => search(left, line, none, finder))
      == search(event, line, stamp, finder)
        + parts[1..].flat_map(left => search(left, line, none, finder))

    // A zeroed block makes an empty part for each of its bytes.
    if not part.is_empty() { mentions += search(part, line, none, finder) }
  }

  mentions
}

fn search(event: Str, line: Int, stamp: Moment?, finder: Finder) -> List<Mention> {
  claim result
    == finder.find(event).map(hit => Mention { line, time: stamp, phrase_index: hit.phrase_index })
  claim if event.is_empty() { result.is_empty() }

  finder.find(event).map(hit => Mention { line, time: stamp, phrase_index: hit.phrase_index })
}
