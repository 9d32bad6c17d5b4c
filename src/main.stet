// faultsort [--episodes [--gap N]] [--from TIME] [--to TIME] PHRASES [LOG]

// A panic would lose the whole night's report.
must only panic explicitly

import cli
import io
import system
import time
import ./finder { Finder }
import ./log { ControllerLog }
import ./phrases { Phrase }
import ./report
import ./window { Window }
import ./times

const default_gap_seconds = 30

type GapSeconds = Int where 0 <= it <= 86_400

// A time on the command line, which is written like a log line's.
type LogTime { moment: Moment }

LogTime is Shown {
  fn text(self) -> Text { time.format(@moment) }
}

LogTime is FromText {
  misfit = "must be a date and a time, such as 2027-01-06T23:10:00Z"

  fn read(text: Str) -> LogTime? { LogTime { moment: try times.parse_time(text) } }
}

// Finds the faults in an antenna controller's log, and ties each to the pointing record in the two
// seconds before it.
data Options {
  phrases: cli.File,     // a CSV file with the columns code, severity, phrase and perhaps counts_as
  log: cli.FileOrDash?,  // the controller's log; standard input if it's - or left out
  episodes: Bool,        // print a row for each incident, and not for each fault
  gap: GapSeconds?,      // the most seconds between two faults of one episode; 30 if it's left out
  from: LogTime?,        // report from this time on; it's written as in the log, and UTC by default
  to: LogTime?,          // report up to this time, but not including it
}
  where episodes or gap is none, "--gap needs --episodes",
    not (from is some(start) and to is some(end) and start.moment >= end.moment),
    "--from has to be earlier than --to"

Options is cli.Cli {
  phrases as "PHRASES", log as "LOG", gap as "--gap N", from as "--from TIME", to as "--to TIME"
}

// Which report to print.
type View = faults | episodes(gap: Duration)

fn Options.view(self) -> View {
  if @episodes {
    :episodes(Duration.from_seconds(@gap else default_gap_seconds))
  } else {
    :faults
  }
}

fn Options.window(self) -> Window { Window { from: @from?.moment, to: @to?.moment } }

// The ways that a run can fail. Each one holds the message for the user.
type Failure = bad_input(Text) | write_failed(Text)

fn read_phrases(file: cli.File) -> List<Phrase> {
  text = io.read_text(file.path()) catch e { fail Failure.bad_input("{e}") }
  phrases.read_table(text) catch e { fail Failure.bad_input("phrase table: {e.message()}") }
}

fn read_log(path: Path?, finder: Finder) -> ControllerLog {
  var night = ControllerLog.new()
  io.reader_or_stdin(path).each_line(line => night.add_line(line, finder)) catch e {
    fail Failure.bad_input("{e}")
  }

  night
}

// Returns the exit code.
fn run(options: Options) -> u8 {
  // The log is searched for the table's phrases, and that log is published, once, with that table.
  claim before read_log(_, finder) {
    last read_phrases returned phrases and finder.texts == phrases.map(phrase => phrase.text)
  }

  claim before publish(night, phrases, view, window) {
    publish.calls.size == 0
      and view == options.view()
      and window == options.window()
      and (last read_log returned log_read and identical(log_read, night))
      and (last read_phrases returned table_read and table_read == phrases)
  }

  claim if succeeds {
    any publish returned exit_code { exit_code == result }
  }

  claim never uses Stdout except [publish]

  phrases = read_phrases(options.phrases)
  finder = Finder.of(phrases) else fail Failure.bad_input("phrase table: too large to search for")
  night = read_log(options.log?.path(), finder)
  publish(night, phrases, options.view(), options.window())
}

// Names the damaged lines, prints the report and returns the exit code.
fn publish(night: ControllerLog, phrases: [Phrase], view: View, window: Window) -> u8 {
  claim if succeeds {
    match view {
      :faults => io.printed() == report.render_faults(night, window, phrases).bytes
      :episodes(gap) => io.printed() == report.render_episodes(night, window, phrases, gap).bytes
    }
  }

  // Damage is never passed over in silence, even if the report can't be written.
  claim if succeeds {
    result == if night.damaged.is_empty() { 0 } else { 1 }
  }

  claim every damaged in night.damaged {
    any io.print_error(text) returned _ {
      text == "faultsort: log line {damaged.line}: {damaged.damage.message}"
    }
  }

  for damaged in night.damaged {
    io.print_error("faultsort: log line {damaged.line}: {damaged.damage.message}")
  }

  text = match view {
    :faults => report.render_faults(night, window, phrases)
    :episodes(gap) => report.render_episodes(night, window, phrases, gap)
  }

  io.with_stdout(add => add(text)) catch e {
    fail Failure.write_failed("the report is incomplete: {e}")
  }

  if night.damaged.is_empty() { 0 } else { 1 }
}

// Prints the message on standard error, with any control characters escaped, and returns the code.
fn report_error(exit_code: u8, message: Str) -> u8 {
  io.report(exit_code, "faultsort: {system.unquoted_line(message)}")
}

fn main() -> u8 {
  claim run.calls.size <= 1
  claim every run returned exit_code { exit_code == result }
  claim never uses Stdout except [run, cli.read, cli.report]

  options = cli.read<Options>("faultsort") catch e { return cli.report(e) }
  run(options) catch failure {
    match failure {
      :bad_input(message) => report_error(2, message)
      :write_failed(message) => report_error(3, message)
    }
  }
}
