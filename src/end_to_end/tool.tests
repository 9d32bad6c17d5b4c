// Helps tests to run the real main on a simulated machine.
import server/scenarios { CommandResult, run_command, write_file }
import ../main as program

pub const sample_phrases: [u8] = embed "../../sample/phrases.csv"
pub const sample_log: [u8] = embed "../../sample/night.log"
pub const sample_report: Str = embed "../../sample/report.txt"
pub const table_with_clears: [u8] = embed "../../sample/clears.csv"

pub const esc = "\u{1b}"

// The machine has the table in phrases.csv, and the sample night in night.log.
pub fn with_tool(phrases: [u8] = sample_phrases, scene: fn()) {
  scenarios.run(program.main, autostart: false, () => {
    write_file("phrases.csv", phrases)
    write_file("night.log", sample_log)
    scene()
  })
}

// Runs the program once, with the log on its standard input.
pub fn sort_log(log: [u8], options: Str = "", phrases: [u8] = sample_phrases) -> CommandResult {
  var run = CommandResult {}
  with_tool(phrases, () => { run = run_command("{options} phrases.csv", input: log) })
  run
}

// Takes each table with its headings, as it's laid out.
pub fn faults_report(summary: Str, anchored: Str = "none", unanchored: Str = "none") -> Text {
  """
    {summary}

    Anchored faults (errors are actual minus commanded, in deg and deg/s)
    {anchored}

    Unanchored faults (no pointing record in the 2s before)
    {unanchored}

    """
}

pub fn episodes_report(summary: Str, episodes: Str = "none", gap: Int = 30) -> Text {
  """
    {summary}

    Episodes (gap {gap}s; errors are the worst, actual minus commanded, in deg)
    {episodes}

    """
}

// These are written out again, so that the tests notice if the program's own words change.
pub table Warning | text: Str {
  run_on          | "another line has run into it, so no pointing record in it is used"
  no_time         | "no time can be read at the start of the line"
  bad_record      | "not used as a pointing record: expected TIME POINT cmd, 4 numbers, act, 4 numbers"
  stray_esc       | "it has an ESC that doesn't start a color code, and may hide a fault"
  zeroed          | "it holds a NUL, so part of the log may be lost"
}

// A run that printed this report, and found no damage.
pub fn clean_run(stdout: Str) -> CommandResult { CommandResult { stdout } }

// A run that printed this report, and named each of these lines.
pub fn damaged_run(stdout: Str, warnings: List<(Int, Warning)>) -> CommandResult {
  lines = warnings.map(((line, warning)) => "faultsort: log line {line}: {warning.text}\n")
  CommandResult { exit_code: 1, stdout, stderr: lines.join("") }
}

// A run that printed only this message.
pub fn refused_run(message: Str) -> CommandResult {
  CommandResult { exit_code: 2, stderr: "faultsort: {message}\n" }
}
