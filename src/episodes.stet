// Groups the faults that chatter into one episode for each incident.
import ./anchor { Fault }
import ./mention { Mention, counts_as, in_time_order, is_before }
import ./phrases { Phrase }

pub type Episode {
  pub readonly faults: List<Fault>,  // in order of time, then of line, then of place in the line
  pub readonly cleared: Moment? = none,
} where faults.size > 0
  // Its span and its time to clear are never negative.
  claim if @faults[0].time is some(start) {
    (if @faults[@faults.size - 1].time is some(end) { start <= end })
      and if @cleared is some(end) { start <= end }
  }

pub fn Episode.first(self) -> Fault { @faults[0] }

pub fn Episode.last(self) -> Fault { @faults[@faults.size - 1] }

// Returns its different severities, in order of appearance.
pub fn Episode.severities(self, phrases: [Phrase]) -> List<Text> {
  claim every fault in @faults { result.has(fault.phrase(phrases).severity) }
  claim every severity in result {
    any fault in @faults { fault.phrase(phrases).severity == severity }
  }

  var seen = Set<Text>()
  for fault in @faults { seen.add(fault.phrase(phrases).severity) }
  seen.keys()
}

spec fn share_code(a: Mention, b: Mention, phrases: [Phrase]) -> Bool {
  phrases.get(a.phrase_index) is some(first)
    and phrases.get(b.phrase_index) is some(second)
    and first.code == second.code
}

// Both have a time, and the second is at most the gap after the first.
spec fn follows(a: Fault, b: Fault, gap: Duration) -> Bool {
  a.time is some(first) and b.time is some(second) and first <= second and second - first <= gap
}

// Its faults have one code, and each follows the one before it.
spec fn is_unbroken(episode: Episode, phrases: [Phrase], gap: Duration) -> Bool {
  (every fault in episode.faults { share_code(episode.first(), fault, phrases) })
    and every i in 1..episode.faults.size { follows(episode.faults[i - 1], episode.faults[i], gap) }
}

spec fn has_code(mention: Mention, code: Str, phrases: [Phrase]) -> Bool {
  phrases.get(mention.phrase_index) is some(phrase) and phrase.code == code
}

spec fn is_rightly_cleared(episode: Episode, mentions: [Mention], phrases: [Phrase]) -> Bool {
  if episode.cleared is some(time) {
    episode.last().time is some(last) and last <= time and any clear in mentions {
      counts_as(clear, :clear, phrases)
        and share_code(episode.first(), clear, phrases)
        and clear.time == time
    }
  }
}

// It starts no earlier than the other, and couldn't have joined it.
spec fn comes_after(episode: Episode, other: Episode, phrases: [Phrase], gap: Duration) -> Bool {
  not is_before(episode.first(), other.first())
    and if share_code(episode.first(), other.first(), phrases) {
      not is_before(episode.first(), other.last()) and match other.cleared {
        some(cleared) =>
          episode.first().time is none or (episode.first().time is some(start) and cleared <= start)
        none => not follows(other.last(), episode.first(), gap)
      }
    }
}

// If it's a clear of the episode's code, and later than its start, then no fault of the episode is
// later still. And by then the episode is cleared, or another of its code has begun.
spec fn heeds(episodes: [Episode], at: Int, clear: Mention, phrases: [Phrase]) -> Bool {
  episode = episodes.get(at) else return false
  if counts_as(clear, :clear, phrases)
      and share_code(episode.first(), clear, phrases)
      and is_before(episode.first(), clear)
      and clear.time is some(time) {
    not is_before(clear, episode.last())
      and ((episode.cleared is some(cleared) and cleared <= time)
        or any next in at + 1..episodes.size {
          share_code(episodes[next].first(), clear, phrases)
            and not is_before(clear, episodes[next].first())
        })
  }
}

// Takes the mentions in the log's order, and returns the episodes in the order of their first
// faults.
pub fn group(mentions: [Mention], phrases: [Phrase], gap: Duration) -> List<Episode> {
  // Every fault is in exactly one episode, and nothing else is in any.
  claim every one: Mention {
    result.sum(episode => episode.faults.count(fault => fault == one))
      == if counts_as(one, :fault, phrases) { mentions.count(mention => mention == one) } else { 0 }
  }

  claim result.sum(episode => episode.faults.size)
    == mentions.count(mention => counts_as(mention, :fault, phrases))

  claim every episode in result { is_unbroken(episode, phrases, gap) }

  // A clear is never made up, taken from another code, or earlier than a fault that it ends.
  claim every episode in result { is_rightly_cleared(episode, mentions, phrases) }

  // A clear is never passed over.
  claim every at in 0..result.size {
    every clear in mentions { heeds(result, at, clear, phrases) }
  }

  // One incident is never shown as two.
  claim every i in 0..result.size {
    every j in 0..i { comes_after(result[i], result[j], phrases, gap) }
  }

  var episodes = List<Episode>()
  var latest = Map<Text, Int>()  // the index of each code's latest episode
  in_order = in_time_order(mentions)
  for done, mention in in_order {
    invariant every code, at in latest {
      0 <= at < episodes.size and has_code(episodes[at].first(), code, phrases)
    }

    invariant every at, episode in episodes {
      phrases.get(episode.first().phrase_index) is some(phrase)
        and latest.get(phrase.code) is some(newest)
        and at <= newest
    }

    invariant every one: Mention {
      episodes.sum(episode => episode.faults.count(fault => fault == one))
        == if counts_as(one, :fault, phrases) {
          in_order[..done].count(seen => seen == one)
        } else {
          0
        }
    }

    invariant episodes.sum(episode => episode.faults.size)
      == in_order[..done].count(seen => counts_as(seen, :fault, phrases))

    // Nothing that's still to come is earlier than what's in an episode.
    invariant every episode in episodes {
      every later in in_order[done..] {
        not is_before(later, episode.first()) and not is_before(later, episode.last())
      }
    }

    invariant every episode in episodes {
      if episode.cleared is some(cleared) {
        every later in in_order[done..] {
          if later.time is some(time) { cleared <= time }
        }
      }
    }

    invariant every at in 0..episodes.size {
      every seen in in_order[..done] { heeds(episodes, at, seen, phrases) }
    }

    invariant every i in 0..episodes.size {
      every j in 0..i { comes_after(episodes[i], episodes[j], phrases, gap) }
    }

    phrase = mention.phrase(phrases)
    match (phrase.counts_as, latest.get(phrase.code)) {
      (:fault, some(at)) if episodes[at].is_joined_by(mention, gap) =>
        episodes[at].faults.push(mention)
      (:fault, _) => {
        latest[phrase.code] = episodes.size
        episodes.push(Episode { faults: [mention] })
      }
      // Mentions with no time come last, so a clear with a time never meets a fault with none.
      (:clear, some(at)) => episodes[at].cleared = episodes[at].cleared else mention.time
      (:clear, none) | (:ignore, _) => {}
    }
  }

  episodes
}

fn Episode.is_joined_by(self, fault: Fault, gap: Duration) -> Bool {
  @cleared is none
    and @last().time is some(before)
    and fault.time is some(time)
    and time - before <= gap
}

// If the episodes hold just these faults, then they have as many of any kind.
pub proof fn counts_add_up(episodes: [Episode], faults: [Fault], is_counted: fn(Fault) -> Bool) {
  require every one: Fault {
    episodes.sum(episode => episode.faults.count(fault => fault == one))
      == faults.count(fault => fault == one)
  }

  claim episodes.sum(episode => episode.faults.count(is_counted)) == faults.count(is_counted)

  joined = episodes.flat_map(episode => episode.faults)
  prove every one: Fault {
    joined.count(fault => fault == one) == faults.count(fault => fault == one)
  } by {
    count_joined(episodes, fault => fault == one)
  }

  prove is_permutation(joined, faults)
  count_joined(episodes, is_counted)
}

proof fn count_joined(episodes: [Episode], is_counted: fn(Fault) -> Bool) {
  claim episodes.flat_map(episode => episode.faults).count(is_counted)
    == episodes.sum(episode => episode.faults.count(is_counted))
  decreases episodes.size

  if episodes.size > 0 { count_joined(episodes[..episodes.size - 1], is_counted) }
}
