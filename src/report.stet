// Makes the two reports, and lays them out as plain text.
import time
import unicode { Align }
import ./anchor { Anchored, Fault, Track, has_anchor }
import ./episodes { Episode }
import ./log { ControllerLog }
import ./mention { faults_among }
import ./phrases { Phrase }
import ./pointing { Record }
import ./window { Window, is_within }

const angle_places = 4
const rate_places = 6

type Column = (Text, Align)

const fault_columns: List<Column> = [
  ("time", :left),
  ("line", :right),
  ("code", :left),
  ("severity", :left),
  ("phrase", :left),
]

const pointing_columns: List<Column> = [
  ("record", :right),
  ("age", :right),
  ("az", :right),
  ("el", :right),
  ("az_err", :right),
  ("el_err", :right),
  ("az_rate_err", :right),
  ("el_rate_err", :right),
]

const anchored_columns = fault_columns + pointing_columns

const episode_columns: List<Column> = fault_columns + [
  ("faults", :right),
  ("unanchored", :right),
  ("span", :right),
  ("cleared", :right),
  ("az", :right),
  ("el", :right),
  ("az_err", :right),
  ("el_err", :right),
]

const anchored_title = "Anchored faults (errors are actual minus commanded, in deg and deg/s)"

const unanchored_title: Text =
  "Unanchored faults (no pointing record in the {anchor.max_age} before)"

// Gives the summary, and then a row for each of the window's faults.
pub fn render_faults(night: ControllerLog, window: Window, phrases: [Phrase]) -> Text {
  spec listed = window.select_faults(night.mentions, phrases)
  spec tied = anchor.tie(listed, night.records)
  claim result
    == summary(night, window, listed.size, tied.unanchored.size)
      + "\n\n"
      + section(anchored_title, anchored_columns, anchored_rows(tied.anchored, phrases))
      + "\n"
      + section(unanchored_title, fault_columns, unanchored_rows(tied.unanchored, phrases))

  // All of the records are used, since a fault's own may be just before the window.
  findings = anchor.tie(window.select_faults(night.mentions, phrases), night.records)
  fault_count = findings.anchored.size + findings.unanchored.size
  anchored = section(anchored_title, anchored_columns, anchored_rows(findings.anchored, phrases))
  unanchored =
    section(unanchored_title, fault_columns, unanchored_rows(findings.unanchored, phrases))
  "{summary(night, window, fault_count, findings.unanchored.size)}\n\n{anchored}\n{unanchored}"
}

// Gives the same summary as `render_faults`, and then the episodes in place of its two tables.
pub fn render_episodes(
  night: ControllerLog,
  window: Window,
  phrases: [Phrase],
  gap: Duration,
) -> Text {
  spec selected = window.select(night.mentions)
  spec faults = faults_among(selected, phrases)
  spec unanchored = faults.count(fault => not has_anchor(fault, night.records))
  spec listed = episodes.group(selected, phrases, gap)
  claim result
    == summary(night, window, faults.size, unanchored)
      + ", "
      + counted(listed.size, "episode")
      + "\n\n"
      + section(
        episodes_title(gap),
        episode_columns,
        episode_table(listed, Track.of(night.records), phrases).rows,
      )

  // The episodes' counts add up to the summary's.
  claim listed.sum(episode => episode.faults.size) == faults.size
  claim listed.sum(episode => episode.faults.count(fault => not has_anchor(fault, night.records)))
    == unanchored

  grouped = episodes.group(window.select(night.mentions), phrases, gap)
  track = Track.of(night.records)
  proof episodes.counts_add_up(grouped, faults, fault => not has_anchor(fault, night.records))
  proof episodes.counts_add_up(grouped, faults, fault => not has_anchor(fault, track.records))
  fault_count = grouped.sum(episode => episode.faults.size)
  EpisodeTable { rows, unanchored_count } = episode_table(grouped, track, phrases)
  prove unanchored_count == unanchored
  "{summary(night, window, fault_count, unanchored_count)}, "
    + "{grouped.size.with_noun("episode", "episodes")}\n\n"
    + section(episodes_title(gap), episode_columns, rows)
}

fn episodes_title(gap: Duration) -> Text {
  "Episodes (gap {gap.seconds()}s; errors are the worst, actual minus commanded, in deg)"
}

// Returns the line with its ending, or nothing for the whole log.
fn window_line(window: Window) -> Text {
  claim result.is_empty() == (window == Window {})

  match (window.from, window.to) {
    (none, none) => ""
    (some(from), none) => "Window: from {time.format(from)}\n"
    (none, some(to)) => "Window: to {time.format(to)}\n"
    (some(from), some(to)) => "Window: from {time.format(from)} to {time.format(to)}\n"
  }
}

spec fn counted(count: Int, noun: [u8]) -> [u8] {
  decimal_with_commas(count) + " " + noun + if count == 1 { "" } else { "s" }
}

// The window's line, if there is one, comes first.
fn summary(night: ControllerLog, window: Window, fault_count: Int, unanchored_count: Int) -> Text {
  claim result
    == window_line(window)
      + counted(night.line_count, "line")
      + " ("
      + decimal_with_commas(night.damaged.size)
      + " damaged), "
      + counted(night.records.count(record => is_within(record.time, window)), "pointing record")
      + ", "
      + counted(fault_count, "fault")
      + " ("
      + decimal_with_commas(unanchored_count)
      + " unanchored)"

  lines = night.line_count.with_noun("line", "lines")
  records = night.records
    .count(record => window.has(record.time))
    .with_noun("pointing record", "pointing records")
  faults = fault_count.with_noun("fault", "faults")
  "{window_line(window)}{lines} ({night.damaged.size.with_commas()} damaged), {records}, "
    + "{faults} ({unanchored_count.with_commas()} unanchored)"
}

fn section(title: Str, columns: [Column], take rows: List<List<Text>>) -> Text {
  // Every row goes into the table, once and in order.
  claim if (old rows).is_empty() {
    result == "{title}\nnone\n"
  } else {
    result
      == title
        + "\n"
        + unicode.format_table(
          [columns.map(column => column.0)] + old rows,
          columns.map(column => column.1),
        )
  }

  if rows.is_empty() { return "{title}\nnone\n" }
  rows.insert(0, columns.map(column => column.0))
  "{title}\n{unicode.format_table(rows, columns.map(column => column.1))}"
}

// The row has this text under this heading.
spec fn has_cell(row: [Text], columns: [Column], heading: Str, text: [u8]) -> Bool {
  row.size == columns.size
    and any at in 0..columns.size { columns[at].0 == heading and row[at] == text }
}

// Both reports name a fault in these four cells.
spec fn names_fault(row: [Text], columns: [Column], fault: Fault, phrases: [Phrase]) -> Bool {
  when = if fault.time is some(moment) { time.format(moment) } else { "unknown" }
  has_cell(row, columns, "time", when)
    and has_cell(row, columns, "line", signed_decimal(fault.line))
    and phrases.get(fault.phrase_index) is some(phrase)
    and has_cell(row, columns, "code", phrase.code)
    and has_cell(row, columns, "phrase", phrase.text)
}

spec fn shows_fault(row: [Text], columns: [Column], fault: Fault, phrases: [Phrase]) -> Bool {
  names_fault(row, columns, fault, phrases)
    and phrases.get(fault.phrase_index) is some(phrase)
    and has_cell(row, columns, "severity", phrase.severity)
}

// Returns a row for each fault.
fn unanchored_rows(faults: [Fault], phrases: [Phrase]) -> List<List<Text>> {
  claim result.size == faults.size
  claim every at, fault in faults { shows_fault(result[at], fault_columns, fault, phrases) }

  faults.map(fault => fault_cells(fault, phrases))
}

// Returns a row for each fault, with its record's position and errors.
fn anchored_rows(anchored: [Anchored], phrases: [Phrase]) -> List<List<Text>> {
  claim result.size == anchored.size
  claim every at, tied in anchored {
    row = result[at]
    (commanded, actual) = (tied.record.commanded, tied.record.actual)
    shows_fault(row, anchored_columns, tied.fault, phrases)
      and has_cell(row, anchored_columns, "record", signed_decimal(tied.record.line))
      and tied.fault.time is some(moment)
      and has_cell(row, anchored_columns, "age", duration_text(moment - tied.record.time))
      and has_cell(row, anchored_columns, "az", fixed(actual.azimuth, 4))
      and has_cell(row, anchored_columns, "el", fixed(actual.elevation, 4))
      and has_cell(row, anchored_columns, "az_err", fixed(actual.azimuth - commanded.azimuth, 4))
      and has_cell(
        row,
        anchored_columns,
        "el_err",
        fixed(actual.elevation - commanded.elevation, 4),
      )
      and has_cell(
        row,
        anchored_columns,
        "az_rate_err",
        fixed(actual.azimuth_rate - commanded.azimuth_rate, 6),
      )
      and has_cell(
        row,
        anchored_columns,
        "el_rate_err",
        fixed(actual.elevation_rate - commanded.elevation_rate, 6),
      )
  }

  anchored.map(tied => fault_cells(tied.fault, phrases) + pointing_cells(tied))
}

fn fault_cells(fault: Fault, phrases: [Phrase]) -> List<Text> {
  leading_cells(fault, fault.phrase(phrases).severity, phrases)
}

// Every row starts with these, under `fault_columns`. An episode's may have several severities.
fn leading_cells(fault: Fault, take severity: Text, phrases: [Phrase]) -> List<Text> {
  phrase = fault.phrase(phrases)
  [time_text(fault.time), "{fault.line}", phrase.code, severity, phrase.text]
}

fn pointing_cells(tied: Anchored) -> List<Text> {
  record = tied.record
  age = (tied.fault.time else panic("an anchored fault has a time")) - record.time
  error = record.error()
  [
    "{record.line}",
    duration_text(age),
    fixed(record.actual.azimuth, angle_places),
    fixed(record.actual.elevation, angle_places),
    fixed(error.azimuth, angle_places),
    fixed(error.elevation, angle_places),
    fixed(error.azimuth_rate, rate_places),
    fixed(error.elevation_rate, rate_places),
  ]
}

spec fn shows_episode(row: [Text], episode: Episode, track: Track, phrases: [Phrase]) -> Bool {
  first = episode.first()
  unanchored = episode.faults.count(fault => not has_anchor(fault, track.records))
  names_fault(row, episode_columns, first, phrases)
    and has_cell(row, episode_columns, "faults", signed_decimal(episode.faults.size))
    and has_cell(row, episode_columns, "unanchored", signed_decimal(unanchored))
    and shows_time_to(row, "span", first, episode.last().time)
    and shows_time_to(row, "cleared", first, episode.cleared)
}

spec fn shows_time_to(row: [Text], heading: Str, first: Fault, time: Moment?) -> Bool {
  if first.time is some(start) and time is some(end) {
    start <= end and has_cell(row, episode_columns, heading, duration_text(end - start))
  } else {
    has_cell(row, episode_columns, heading, "-")
  }
}

// A row for each episode, and how many unanchored faults they have in all.
data EpisodeTable { rows: List<List<Text>>, unanchored_count: Int }

fn episode_table(grouped: [Episode], track: Track, phrases: [Phrase]) -> EpisodeTable {
  proved require grouped.sum(episode => episode.faults.size) <= Int.max_value()
  claim result.rows.size == grouped.size
  claim every at, episode in grouped { shows_episode(result.rows[at], episode, track, phrases) }
  claim result.unanchored_count
    == grouped.sum(episode => episode.faults.count(fault => not has_anchor(fault, track.records)))

  var rows = List<List<Text>>(), unanchored_count = 0
  rows.reserve(grouped.size)
  for done, episode in grouped {
    invariant rows.size == done
    invariant every at in 0..done { shows_episode(rows[at], grouped[at], track, phrases) }
    invariant 0 <= unanchored_count <= grouped[..done].sum(listed => listed.faults.size)

    anchors = track.anchors(episode.faults)
    unanchored_count += episode.faults.size - anchors.size
    rows.push(episode_cells(episode, anchors, phrases))
  }

  EpisodeTable { rows, unanchored_count }
}

// Takes the record of each of the episode's anchored faults.
fn episode_cells(episode: Episode, anchors: [Record], phrases: [Phrase]) -> List<Text> {
  first = episode.first()
  leading_cells(first, episode.severities(phrases).join("/"), phrases) + [
    "{episode.faults.size}",
    "{episode.faults.size - anchors.size}",
    elapsed_text(first.time, episode.last().time),
    elapsed_text(first.time, episode.cleared),
    angle_text(anchors.first()?.actual.azimuth),
    angle_text(anchors.first()?.actual.elevation),
    angle_text(pointing.worst_azimuth_error(anchors)),
    angle_text(pointing.worst_elevation_error(anchors)),
  ]
}

fn time_text(when: Moment?) -> Text {
  if when is some(moment) { time.format(moment) } else { "unknown" }
}

fn elapsed_text(from: Moment?, to: Moment?) -> Text {
  proved require if from is some(start) and to is some(end) { start <= end }

  if from is some(start) and to is some(end) { duration_text(end - start) } else { "-" }
}

fn angle_text(angle: F64?) -> Text {
  if angle is some(degrees) { fixed(degrees, angle_places) } else { "-" }
}

// This rounds in whole numbers, since a float can't hold most halves of a millisecond.
fn duration_text(duration: Duration) -> Text {
  require duration >= 0s
  claim every nearest: Size {
    if -500 <= duration.micros() - nearest * 1000 < 500 {
      result == signed_decimal(nearest / 1000) + "." + zero_padded(nearest % 1000, 3) + "s"
    }
  }

  ms = (duration.micros() + 500) / 1000
  "{ms / 1000}.{(ms % 1000).zero_pad(3)}s"
}

// A half rounds away from zero, and a number that rounds to zero has no sign.
fn fixed(number: F64, places: Int) -> Text {
  require 0 <= places <= rate_places

  text = number.to_fixed(places)
  if text.to_float() == 0.0 { text.trim_prefix("-") } else { text }
}
