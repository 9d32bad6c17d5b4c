// Helps tests to run the real main on a simulated machine.
import server/scenarios { CommandResult, run_command, write_file }
import ../main as program

pub const sample_phrases: [u8] = embed "../../sample/phrases.csv"
pub const sample_log: [u8] = embed "../../sample/night.log"
pub const sample_report: [u8] = embed "../../sample/report.txt"

pub const table_with_clears = """
  code,severity,phrase,counts_as
  D100,minor,drive fault,
  D110,major,az drive fault,fault
  D110,critical,az drive fault latched,FAULT
  D110,,az drive fault cleared,clear
  D110,,az drive reset,Clear
  E200,minor,encoder glitch,
  E200,,encoder glitch cleared,clear
  E200,,encoder ok,clear
  ,,no drive fault,ignore

  """

// The machine has the table in phrases.csv, and the sample night in night.log.
pub fn with_tool(phrases: [u8] = sample_phrases, scene: fn()) {
  scenarios.run(program.main, autostart: false, () => {
    write_file("phrases.csv", phrases)
    write_file("night.log", sample_log)
    scene()
  })
}

// Runs the program once, with the log on its standard input.
pub fn sort_log(log: [u8], options: Str = "", phrases: [u8] = sample_phrases) -> CommandResult {
  var run = CommandResult {}
  with_tool(phrases, () => { run = run_command("{options} phrases.csv", input: log) })
  run
}
