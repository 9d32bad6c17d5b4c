const drive_phrases: List<Phrase> = [
  Phrase { code: "D1", severity: "minor", text: "stall" },
  Phrase { code: "D1", severity: "major", text: "stall latched" },
  Phrase { code: "D1", severity: "", text: "drive ok", counts_as: :clear },
  Phrase { code: "D1", severity: "", text: "no stall", counts_as: :ignore },
  Phrase { code: "E2", severity: "minor", text: "glitch" },
  Phrase { code: "E2", severity: "", text: "encoder ok", counts_as: :clear },
]

// Takes a time and a phrase for each line. Returns each episode's lines, and when it was cleared.
fn grouped(lines: List<(Duration?, Str)>, gap: Duration = 30s) -> List<(List<Int>, Duration?)> {
  mentions = List.filled_by(lines.size, at => Mention {
    line: at + 1,
    time: lines[at].0.map(offset => Moment.epoch() + offset),
    phrase_index: drive_phrases.find_where(phrase => phrase.text == lines[at].1)
      else panic("it's in the table"),
  })

  group(mentions, drive_phrases, gap).map(
    episode => (
      episode.faults.map(fault => fault.line),
      episode.cleared.map(time => time - Moment.epoch()),
    )
  )
}

test "a fault joins the one before it if it's at most the gap later" {
  expect grouped([(0s, "stall"), (30s, "stall latched"), (60s, "stall"), (90s + 1us, "stall")])
    == [([1, 2, 3], none), ([4], none)]
  expect grouped([(0s, "stall"), (0s, "stall"), (1us, "stall")], gap: 0s)
    == [([1, 2], none), ([3], none)]
}

test "faults are taken in order of time, and so are their episodes" {
  expect grouped([(60s, "stall"), (10s, "glitch"), (0s, "stall"), (30s, "stall")])
    == [([3, 4, 1], none), ([2], none)]
}

test "other codes and harmless phrases neither end an episode nor keep it going" {
  other = each("encoder ok", "no stall")
  expect grouped([(0s, "stall"), (1s, other), (2s, "stall")]) == [([1, 3], none)]
  expect grouped([(0s, "stall"), (20s, other), (40s, "stall")]) == [([1], none), ([3], none)]
  expect grouped([(0s, "stall"), (20s, "glitch"), (40s, "stall")]).size == 3
}

test "a clear ends only the latest episode, however late it comes, and only once" {
  expect grouped([(0s, "stall"), (1m, "stall"), (9000h, "drive ok"), (9001h, "drive ok")])
    == [([1], none), ([2], 9000h)]
  expect grouped([(1s, "stall"), (0s, "drive ok")]) == [([1], none)]
}

test "a clear with a fault's own time keeps its place in the log" {
  expect grouped([(0s, "stall"), (0s, "drive ok"), (0s, "stall")]) == [([1], 0s), ([3], none)]
  expect grouped([(0s, "drive ok"), (0s, "stall"), (0s, "stall")]) == [([2, 3], none)]
}

test "a fault with no time is by itself and never cleared, and a clear with none does nothing" {
  expect grouped([(none, "stall"), (none, "stall"), (0s, "drive ok"), (none, "drive ok")])
    == [([1], none), ([2], none)]
  expect grouped([(0s, "stall"), (none, "drive ok"), (none, "stall"), (1s, "stall")])
    == [([1, 4], none), ([3], none)]
}

test "each severity is listed once, in order of appearance" {
  indexes: List<Size> = [1, 0, 1, 0]
  faults = indexes.map(phrase_index => Mention { line: 1, time: Moment.epoch(), phrase_index })
  expect Episode { faults }.severities(drive_phrases) == ["major", "minor"]
}
