// Groups the faults that chatter into one episode for each incident.
import ./anchor { Fault }
import ./log { Mention }
import ./phrases { Phrase }

pub data Episode {
  faults: List<Fault>,  // in order of time, then of line, then of place in the line
  cleared: Moment? = none,
} where faults.size > 0

pub fn Episode.first(self) -> Fault { @faults[0] }

pub fn Episode.last(self) -> Fault { @faults[@faults.size - 1] }

// Returns its different severities, in order of appearance.
pub fn Episode.severities(self, rows: [Phrase]) -> List<Text> {
  var seen = Set<Text>()
  for fault in @faults { seen.add(fault.row(rows).severity) }
  seen.keys()
}

// Takes the mentions in the log's order, and returns the episodes in the order of their first
// faults.
pub fn group(mentions: [Mention], rows: [Phrase], gap: Duration) -> List<Episode> {
  var episodes = List<Episode>()
  var latest = Map<Text, Int>()  // the index of each code's latest episode
  for mention in anchor.in_time_order(mentions) {
    row = mention.row(rows)
    match (row.counts_as, latest.get(row.code)) {
      (:fault, some(at)) if episodes[at].is_joined_by(mention, gap) =>
        episodes[at].faults.push(mention)
      (:fault, _) => {
        latest[row.code] = episodes.size
        episodes.push(Episode { faults: [mention] })
      }
      // Mentions with no time come last, so a clear with a time never meets a fault with none.
      (:clear, some(at)) => episodes[at].cleared = episodes[at].cleared else mention.time
      (:clear, none) | (:ignore, _) => {}
    }
  }

  episodes
}

fn Episode.is_joined_by(self, fault: Fault, gap: Duration) -> Bool {
  @cleared is none
    and @last().time is some(before)
    and fault.time is some(time)
    and time - before <= gap
}
