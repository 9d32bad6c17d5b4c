// Chooses among phrases that overlap in one line.

// One occurrence of a phrase, from the byte at `start` up to the one at `end`.
pub data Hit {
  start: Size,
  end: Size,
  length: Size,  // in characters
  phrase_index: Size,
} where start < end

spec fn overlaps(a: Hit, b: Hit) -> Bool { a.start < b.end and b.start < a.end }

// The longer hit wins, and the earlier wins a tie.
spec fn wins_or_ties(a: Hit, b: Hit) -> Bool {
  a.length > b.length or (a.length == b.length and a.start <= b.start)
}

// Returns the hits to report, from left to right. It goes from the longest to the shortest, and
// keeps each one that's clear of those that it has kept so far.
pub fn keep_longest(hits: [Hit], line_size: Size) -> List<Hit> {
  require every hit in hits { hit.end <= line_size }

  // Nothing is made up, and no part of the line is reported twice.
  claim every hit in result { hits.has(hit) }
  claim every i in 0..result.size {
    every j in 0..i { result[j].end <= result[i].start }
  }

  // A hit is only dropped for one that overlaps it, is at least as long, and is reported.
  claim every hit in hits {
    any winner in result { overlaps(winner, hit) and wins_or_ties(winner, hit) }
  }

  // Marking bytes, and not comparing pairs of hits, keeps a very long line quick.
  var kept = List<Hit>(), is_taken = List.filled(line_size, false)
  ranked = hits.sorted_by(hit => (-hit.length, hit.start))
  for done, hit in ranked {
    invariant every at in 0..line_size {
      is_taken[at] == any winner in kept { winner.start <= at < winner.end }
    }

    invariant every winner in kept { ranked[..done].has(winner) }
    invariant every i in 0..kept.size {
      every j in 0..i { not overlaps(kept[i], kept[j]) }
    }

    invariant every earlier in ranked[..done] {
      any winner in kept { overlaps(winner, earlier) and wins_or_ties(winner, earlier) }
    }

    if is_taken[hit.start..hit.end].has(true) { continue }
    prove every winner in kept { not overlaps(winner, hit) } by {
      prove if overlaps(winner, hit) { is_taken[max(winner.start, hit.start)] }
    }

    mark(edit is_taken, hit)
    kept.push(hit)
  }

  kept.sorted_by(hit => hit.start)
}

fn mark(edit is_taken: [Bool], hit: Hit) {
  require hit.end <= is_taken.size
  claim every at in 0..is_taken.size {
    is_taken[at] == ((old is_taken)[at] or hit.start <= at < hit.end)
  }

  for at in hit.start..hit.end { is_taken[at] = true }
}
