// These tests run the real main on a simulated machine. end_to_end/ has more, by subject.
import server/scenarios { run_command, start_command, write_file }
import ./end_to_end/tool {
  clean_run, faults_report, refused_run, sample_log, sample_report, sort_log, with_tool,
}

with scenarios

test "the sample night, from a file or from standard input" {
  expected = clean_run(sample_report)
  with_tool(() => {
    expect run_command("phrases.csv night.log") == expected
    expect run_command("phrases.csv", input: sample_log.utf8_lossy()) == expected
    expect run_command("phrases.csv -", input: sample_log.utf8_lossy().replace("\n", "\r\n"))
      == expected
  })
}

test "an empty log has no faults" {
  summary = "0 lines (0 damaged), 0 pointing records, 0 faults (0 unanchored)"
  stdout = faults_report(summary)
  expect sort_log("") == clean_run(stdout)
}

test "a last line needs no ending, and a byte-order mark isn't damage" {
  input = "\u{feff}{sample_log.utf8_lossy().trim_end()}"
  expect sort_log(input) == clean_run(sample_report)
}

test "input that can't be used gives no report, and the exit code is 2" {
  with_tool(() => {
    missing = refused_run("\"x\": no such file or folder")
    expect run_command("x night.log") == missing
    expect run_command("phrases.csv x") == missing
    expect run_command("").exit_code == 2

    write_file("twice.csv", "code,severity,phrase\nA,minor,stall\nB,major,Stall\n")
    expect run_command("twice.csv night.log")
      == refused_run("phrase table: line 3: this phrase is already on line 2")
  })
}

test "a reader that goes away ends the tool with 141" {
  with_tool(() => {
    process = start_command("phrases.csv night.log")
    process.close_output()
    expect process.wait_for_exit(1m) == 141
  })
}
