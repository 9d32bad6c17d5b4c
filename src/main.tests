// These tests run the real main on a simulated machine. end_to_end/ has more, by subject.
import server/scenarios { run_command, start_command, write_file }
import ./end_to_end/tool {
  clean_run, faults_report, refused_run, sample_log, sample_report, sort_log, with_tool,
}

with scenarios

test "the sample night, from a file or from standard input" {
  expected = clean_run(sample_report)
  with_tool(() => {
    expect run_command("phrases.csv night.log") == expected
    expect run_command("phrases.csv", input: sample_log.utf8_lossy()) == expected
    expect run_command("phrases.csv -", input: sample_log.utf8_lossy().replace("\n", "\r\n"))
      == expected
  })
}

test "phrases match whole words, and one that lost an overlap hides nothing" {
  table_text = """
    code,severity,phrase
    A,major,az drive fault latched
    B,minor,latched brake set
    C,minor,set point
    W1,minor,wind stow
    W2,minor,stow lock
    F,minor,fault

    """
  input = """
    2027-01-06T23:00:01Z az drive fault latched brake set point
    2027-01-06T23:00:02Z WIND  stow lock
    2027-01-06T23:00:03Z default faulted, ACU_fault

    """
  summary = "3 lines (0 damaged), 0 pointing records, 4 faults (4 unanchored)"
  unanchored = """
    time                      line  code  severity  phrase
    2027-01-06T23:00:01.000Z     1  A     major     az drive fault latched
    2027-01-06T23:00:01.000Z     1  C     minor     set point
    2027-01-06T23:00:02.000Z     2  W1    minor     wind stow
    2027-01-06T23:00:03.000Z     3  F     minor     fault
    """
  stdout = faults_report(summary, unanchored: unanchored)
  expect sort_log(input, phrases: table_text) == clean_run(stdout)
}

test "times are compared to the microsecond, and a half rounds away from zero" {
  input = """
    2027-01-06T23:00:01Z drive\u{a0}fault\r
    2027-01-06T23:00:01Z POINT cmd 1 2 0 0 act 9 9 0 0\r
    2027-01-06T23:00:01Z POINT cmd 283.03125 45 0.0078125 0 act 0 44.99999 0 -0.0000001\r
    2027-01-06T23:00:01.5005Z encoder glitch\r
    2027-01-06T23:00:03.0000009Z az drive fault\r
    2027-01-06T23:00:03.000001Z el drive fault
    """
  summary = "6 lines (0 damaged), 2 pointing records, 4 faults (1 unanchored)"
  anchored = """
    time                         line  code  severity  phrase          record     age      az       el     az_err  el_err  az_rate_err  el_rate_err
    2027-01-06T23:00:01.000Z        1  D100  minor     drive fault          3  0.000s  0.0000  45.0000  -283.0313  0.0000    -0.007813     0.000000
    2027-01-06T23:00:01.500500Z     4  E200  minor     encoder glitch       3  0.501s  0.0000  45.0000  -283.0313  0.0000    -0.007813     0.000000
    2027-01-06T23:00:03.000Z        5  D110  major     az drive fault       3  2.000s  0.0000  45.0000  -283.0313  0.0000    -0.007813     0.000000
    """
  unanchored = """
    time                         line  code  severity  phrase
    2027-01-06T23:00:03.000001Z     6  D120  major     el drive fault
    """
  stdout = faults_report(summary, anchored, unanchored)
  expect sort_log(input) == clean_run(stdout)
}

test "an empty log has no faults" {
  summary = "0 lines (0 damaged), 0 pointing records, 0 faults (0 unanchored)"
  stdout = faults_report(summary)
  expect sort_log("") == clean_run(stdout)
}

test "a last line needs no ending, and a byte-order mark isn't damage" {
  input = "\u{feff}{sample_log.utf8_lossy().trim_end()}"
  expect sort_log(input) == clean_run(sample_report)
}

test "input that can't be used gives no report, and the exit code is 2" {
  with_tool(() => {
    missing = refused_run("\"x\": no such file or folder")
    expect run_command("x night.log") == missing
    expect run_command("phrases.csv x") == missing
    expect run_command("").exit_code == 2

    write_file("twice.csv", "code,severity,phrase\nA,minor,stall\nB,major,Stall\n")
    expect run_command("twice.csv night.log")
      == refused_run("phrase table: line 3: this phrase is already on line 2")
  })
}

test "a reader that goes away ends the tool with 141" {
  with_tool(() => {
    process = start_command("phrases.csv night.log")
    process.close_output()
    expect process.wait_for_exit(1m) == 141
  })
}
