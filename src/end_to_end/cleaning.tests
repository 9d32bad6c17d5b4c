// Odd spaces, color codes and unseen characters change nothing that's printed.
import server/scenarios
import ./tool { clean_run, esc, faults_report, sample_log, sample_phrases, sample_report, sort_log }

with scenarios

// Text that's pasted from a manual or a web page often has these.
test "a no-break space in the table or the log doesn't hide a fault" {
  expected = clean_run(sample_report)
  expect sort_log(sample_log, phrases: sample_phrases.replace("latched", "latched\u{a0}"))
    == expected
  expect sort_log(sample_log.replace(" ", "\u{a0}")) == expected
}

// A log that's captured from a console has these.
test "color codes hide no fault and no record, and a line of them is blank" {
  input = """
    {esc}[32m2027-01-06T23:14:05Z POINT cmd 181.25 45.1 0.015 -0.002 act 181.238 45.101 0.0031 -0.0021{esc}[0m
    2027-01-06T23:14:05.4Z {esc}[31maz drive fault{esc}[0m
    {esc}[0m{esc}[K
    {esc}[2m2027-01-06T23:14:06Z{esc}[m {esc}[1;33mencoder gl{esc}[38:5:196m{esc}[Kitch

    """
  summary = "4 lines (0 damaged), 1 pointing record, 2 faults (0 unanchored)"
  anchored = """
    time                      line  code  severity  phrase          record     age        az       el   az_err  el_err  az_rate_err  el_rate_err
    2027-01-06T23:14:05.400Z     2  D110  major     az drive fault       1  0.400s  181.2380  45.1010  -0.0120  0.0010    -0.011900    -0.000100
    2027-01-06T23:14:06.000Z     4  E200  minor     encoder glitch       1  1.000s  181.2380  45.1010  -0.0120  0.0010    -0.011900    -0.000100
    """
  stdout = faults_report(summary, anchored)
  expect sort_log(input) == clean_run(stdout)
}

test "an unseen character in the table or the log hides no fault and no record" {
  table_text = """
    code,severity,phrase
    D100,minor,drive fault
    D111,critical,az drive fault latched
    E200,minor,en\u{ad}coder glitch\u{200b}

    """
  input = """
    \u{feff}2027-01-06T23:00:00Z POINT cmd 1 2 0 0 act 1.5 2.5 0 0
    2027-01-06T23:00:01Z az\u{200b} drive fault lat\u{2060}ched
    \u{200b}
    \u{feff}2027-01-06T23:10:00Z POINT cmd 90 45 0 0 act 90.25 45 0 0
    \u{200e}2027-01-06\u{200f} 23:10:01 encoder glitch

    """
  summary = "5 lines (0 damaged), 2 pointing records, 2 faults (0 unanchored)"
  anchored = """
    time                      line  code  severity  phrase                  record     age       az       el  az_err  el_err  az_rate_err  el_rate_err
    2027-01-06T23:00:01.000Z     2  D111  critical  az drive fault latched       1  1.000s   1.5000   2.5000  0.5000  0.5000     0.000000     0.000000
    2027-01-06T23:10:01.000Z     5  E200  minor     encoder glitch               4  1.000s  90.2500  45.0000  0.2500  0.0000     0.000000     0.000000
    """
  stdout = faults_report(summary, anchored)
  expect sort_log(input, phrases: table_text) == clean_run(stdout)
}

test "a color code or an unseen character may be at any byte of a line, even in a character" {
  log = "\u{feff}2027-01-06T23:14:05Z az\u{a0}dr\u{ad}ive fault\r\n\r\n".bytes
  added = each("\u{1b}[0m", "\u{ad}", "\u{200b}", "\u{200e}", "\u{200f}", "\u{2060}", "\u{feff}")
  expected = sort_log(log)
  expect expected.exit_code == 0 and expected.stdout.contains("D110")
  for at in 0..log.size {
    expect sort_log(concat([log[..at], added, log[at..]])) == expected
  }
}
