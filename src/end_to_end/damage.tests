// Damaged lines are named and still searched, and lines that only look damaged aren't named.
import server/scenarios
import ./tool {
  clean_run, damaged_run, episodes_report, esc, faults_report, sample_log, sort_log,
  table_with_clears,
}

with scenarios

test "damaged lines are named, the report is still made, and the exit code is 1" {
  input = "2027-01-06T23:00:00Z POINT cmd 1 2\n00:01Z az drive fault\n"
  summary = "2 lines (2 damaged), 0 pointing records, 1 fault (1 unanchored)"
  unanchored = """
    time     line  code  severity  phrase
    unknown     2  D110  major     az drive fault
    """
  stdout = faults_report(summary, unanchored: unanchored)
  expect sort_log(input) == damaged_run(stdout, [(1, :bad_record), (2, :no_time)])
}

test "a byte that isn't ASCII after a date damages only its own line" {
  input = concat([sample_log, "2027-01-06é23:14:31Z drive fault\n"])
  run = sort_log(input)
  expect run == damaged_run(run.stdout, [(8, :no_time)])
  expect run.stdout.lines()[0] == "8 lines (1 damaged), 3 pointing records, 5 faults (2 unanchored)"
}

test "a second 60 is damaged unless a leap second can be there" {
  input = """
    2016-12-31T23:59:59Z POINT cmd 1 2 0 0 act 1.5 2.5 0 0
    2016-12-31T23:59:60.5Z az drive fault
    2017-01-01t02:00:01+02 el drive fault
    2016-12-30T23:59:60Z drive fault

    """
  summary = "4 lines (1 damaged), 1 pointing record, 3 faults (1 unanchored)"
  anchored = """
    time                      line  code  severity  phrase          record     age      az      el  az_err  el_err  az_rate_err  el_rate_err
    2017-01-01T00:00:00.500Z     2  D110  major     az drive fault       1  1.500s  1.5000  2.5000  0.5000  0.5000     0.000000     0.000000
    2017-01-01T00:00:01.000Z     3  D120  major     el drive fault       1  2.000s  1.5000  2.5000  0.5000  0.5000     0.000000     0.000000
    """
  unanchored = """
    time     line  code  severity  phrase
    unknown     4  D100  minor     drive fault
    """
  stdout = faults_report(summary, anchored, unanchored)
  expect sort_log(input) == damaged_run(stdout, [(4, :no_time)])
}

test "an offset after a space isn't read as UTC when punctuation follows it" {
  input = """
    2027-01-06T23:00:00Z POINT cmd 1 2 0 0 act 1.5 2.5 0 0
    2027-01-06 23:00:01 +0200: az drive fault
    2027-01-06 23:00:01 -05:00, el drive fault
    2027-01-06T23:00:01 +0200|drive fault
    2027-01-06 23:00:01 +0000: encoder glitch
    2027-01-06 23:00:01 +1200rpm, drive fault
    2027-01-06T23:00:02Z +0200: az drive fault latched

    """
  summary = "7 lines (3 damaged), 1 pointing record, 6 faults (3 unanchored)"
  anchored = """
    time                      line  code  severity  phrase                  record     age      az      el  az_err  el_err  az_rate_err  el_rate_err
    2027-01-06T23:00:01.000Z     5  E200  minor     encoder glitch               1  1.000s  1.5000  2.5000  0.5000  0.5000     0.000000     0.000000
    2027-01-06T23:00:01.000Z     6  D100  minor     drive fault                  1  1.000s  1.5000  2.5000  0.5000  0.5000     0.000000     0.000000
    2027-01-06T23:00:02.000Z     7  D111  critical  az drive fault latched       1  2.000s  1.5000  2.5000  0.5000  0.5000     0.000000     0.000000
    """
  unanchored = """
    time     line  code  severity  phrase
    unknown     2  D110  major     az drive fault
    unknown     3  D120  major     el drive fault
    unknown     4  D100  minor     drive fault
    """
  stdout = faults_report(summary, anchored, unanchored)
  expect sort_log(input) == damaged_run(stdout, [(2, :no_time), (3, :no_time), (4, :no_time)])
}

test "a time isn't read if the next word would finish it as another time" {
  input = """
    2027-01-06 23:00:01 .500Z az drive fault
    2027-01-06 23:00:02 .500 el drive fault
    2027-01-06 23:00:03 +12 V, drive fault
    2027-01-06 23:00:04 -5000 counts, encoder glitch

    """
  summary = "4 lines (1 damaged), 0 pointing records, 4 faults (4 unanchored)"
  unanchored = """
    time                      line  code  severity  phrase
    2027-01-06T23:00:02.000Z     2  D120  major     el drive fault
    2027-01-06T23:00:03.000Z     3  D100  minor     drive fault
    2027-01-06T23:00:04.000Z     4  E200  minor     encoder glitch
    unknown                      1  D110  major     az drive fault
    """
  stdout = faults_report(summary, unanchored: unanchored)
  expect sort_log(input) == damaged_run(stdout, [(1, :no_time)])
}

test "a record whose word POINT is garbled is named, and still searched" {
  input = """
    2027-01-06T23:14:04Z POINT cmd 181.25 45.1 0.015 -0.002 act 181.238 45.101 0.0031 -0.0021
    2027-01-06T23:14:05Z P0INT cmd 181.5 45.2 0.015 -0.002 act 181.1 45.25 0 0
    2027-01-06T23:14:05.1Z point cmd 181.5 45.2 0.015 -0.002 act 181.1 45.25 0 0
    2027-01-06T23:14:05.2Z POINTcmd 181.5 45.2 0.015 -0.002 act 181.1 45.25 0 0 encoder glitch
    2027-01-06T23:14:05.4Z az drive fault

    """
  summary = "5 lines (3 damaged), 1 pointing record, 2 faults (0 unanchored)"
  anchored = """
    time                      line  code  severity  phrase          record     age        az       el   az_err  el_err  az_rate_err  el_rate_err
    2027-01-06T23:14:05.200Z     4  E200  minor     encoder glitch       1  1.200s  181.2380  45.1010  -0.0120  0.0010    -0.011900    -0.000100
    2027-01-06T23:14:05.400Z     5  D110  major     az drive fault       1  1.400s  181.2380  45.1010  -0.0120  0.0010    -0.011900    -0.000100
    """
  stdout = faults_report(summary, anchored)
  expect sort_log(input)
    == damaged_run(stdout, [(2, :bad_record), (3, :bad_record), (4, :bad_record)])
}

test "POINT as the first word, or POINT cmd after a space, marks a record" {
  input = """
    2027-01-06T23:14:04Z POINT model reloaded
    2027-01-06T23:14:05Z ACU: POINT cmd 181.25 drive fault

    """
  summary = "2 lines (2 damaged), 0 pointing records, 1 fault (1 unanchored)"
  unanchored = """
    time                      line  code  severity  phrase
    2027-01-06T23:14:05.000Z     2  D100  minor     drive fault
    """
  stdout = faults_report(summary, unanchored: unanchored)
  expect sort_log(input) == damaged_run(stdout, [(1, :bad_record), (2, :bad_record)])
}

test "an event that has SETPOINT cmd, or act among too few numbers, isn't damaged" {
  input = """
    2027-01-06T23:14:04Z POINT cmd 181.25 45.1 0.015 -0.002 act 181.238 45.101 0.0031 -0.0021
    2027-01-06T23:14:04.5Z SETPOINT cmd 3 refused, drive fault
    2027-01-06T23:14:05Z axes 1 2 3 act 4 5 6 7

    """
  summary = "3 lines (0 damaged), 1 pointing record, 1 fault (0 unanchored)"
  anchored = """
    time                      line  code  severity  phrase       record     age        az       el   az_err  el_err  az_rate_err  el_rate_err
    2027-01-06T23:14:04.500Z     2  D100  minor     drive fault       1  0.500s  181.2380  45.1010  -0.0120  0.0010    -0.011900    -0.000100
    """
  stdout = faults_report(summary, anchored)
  expect sort_log(input) == clean_run(stdout)
}

// This is what `cat a.log b.log` gives if a.log has no last line ending.
test "lines that ran together keep their own faults and times, and are named" {
  input = """
    2027-01-06T23:00:00Z POINT cmd 1 2 3 4 act 1 2 3 4
    2027-01-06T23:00:01Z encoder glitch2027-01-06T23:00:40Z az drive fault
    """
  summary = "2 lines (1 damaged), 1 pointing record, 2 faults (1 unanchored)"
  anchored = """
    time                      line  code  severity  phrase          record     age      az      el  az_err  el_err  az_rate_err  el_rate_err
    2027-01-06T23:00:01.000Z     2  E200  minor     encoder glitch       1  1.000s  1.0000  2.0000  0.0000  0.0000     0.000000     0.000000
    """
  unanchored = """
    time                      line  code  severity  phrase
    2027-01-06T23:00:40.000Z     2  D110  major     az drive fault
    """
  stdout = faults_report(summary, anchored, unanchored)
  expect sort_log(input) == damaged_run(stdout, [(2, :run_on)])
}

test "a time after an accented letter or a garbled character starts a line" {
  input = """
    2027-01-06T23:00:00Z POINT cmd 1 2 0 0 act 1.5 2.5 0 0
    2027-01-06T23:00:01Z drive fault, frein serré2027-01-06T23:10:00Z encoder glitch
    2027-01-06T23:00:02Z brakes \u{fffd}2027-01-06T23:20:00Z el drive fault

    """
  summary = "3 lines (2 damaged), 1 pointing record, 3 faults (2 unanchored)"
  anchored = """
    time                      line  code  severity  phrase       record     age      az      el  az_err  el_err  az_rate_err  el_rate_err
    2027-01-06T23:00:01.000Z     2  D100  minor     drive fault       1  1.000s  1.5000  2.5000  0.5000  0.5000     0.000000     0.000000
    """
  unanchored = """
    time                      line  code  severity  phrase
    2027-01-06T23:10:00.000Z     2  E200  minor     encoder glitch
    2027-01-06T23:20:00.000Z     3  D120  major     el drive fault
    """
  stdout = faults_report(summary, anchored, unanchored)
  expect sort_log(input) == damaged_run(stdout, [(2, :run_on), (3, :run_on)])
}

test "an event may quote a time after a dash, a curly quote or an arrow" {
  input = """
    2027-01-06T23:00:00Z POINT cmd 1 2 0 0 act 1.5 2.5 0 0
    2027-01-06T23:00:01Z pass 2027-01-06T22:55:00Z–2027-01-06T23:10:00Z aborted: az drive fault
    2027-01-06T23:00:02Z pass “2027-01-06T22:55:00Z”→2027-01-06T23:10:00Z el drive fault

    """
  summary = """
    Window: from 2027-01-06T22:55:00.000Z to 2027-01-06T23:10:00.000Z
    3 lines (0 damaged), 1 pointing record, 2 faults (0 unanchored)
    """
  anchored = """
    time                      line  code  severity  phrase          record     age      az      el  az_err  el_err  az_rate_err  el_rate_err
    2027-01-06T23:00:01.000Z     2  D110  major     az drive fault       1  1.000s  1.5000  2.5000  0.5000  0.5000     0.000000     0.000000
    2027-01-06T23:00:02.000Z     3  D120  major     el drive fault       1  2.000s  1.5000  2.5000  0.5000  0.5000     0.000000     0.000000
    """
  window = "--from 2027-01-06T22:55:00Z --to 2027-01-06T23:10:00Z"
  stdout = faults_report(summary, anchored)
  expect sort_log(input, window) == clean_run(stdout)
}

test "a line with any other ESC is named once, and its fault keeps its time" {
  input = """
    2027-01-06T23:14:05Z POINT cmd 181.25 45.1 0.015 -0.002 act 181.238 45.101 0.0031 -0.0021
    2027-01-06T23:14:05.5Z {esc}[2J {esc}[31mel drive fault{esc}[0m {esc}[3

    """
  summary = "2 lines (1 damaged), 1 pointing record, 1 fault (0 unanchored)"
  anchored = """
    time                      line  code  severity  phrase          record     age        az       el   az_err  el_err  az_rate_err  el_rate_err
    2027-01-06T23:14:05.500Z     2  D120  major     el drive fault       1  0.500s  181.2380  45.1010  -0.0120  0.0010    -0.011900    -0.000100
    """
  stdout = faults_report(summary, anchored)
  expect sort_log(input) == damaged_run(stdout, [(2, :stray_esc)])
}

// A power cut leaves these.
test "a zeroed block is named, and a fault after it doesn't get the time before it" {
  zeros = "\0".repeat(each(1, 64, 4096))
  input = """
    2027-01-06T23:00:00Z POINT cmd 1 2 0 0 act 1.5 2.5 0 0
    2027-01-06T23:00:01Z encoder glitch, trac{zeros}CU: az drive fault latched
    2027-01-06T23:00:01.5Z ACU: tr{zeros}2027-01-06T23:00:02Z el drive fault\0 drive fault
    2027-01-06T23:00:03Z stowing{zeros}
    """
  summary = "4 lines (3 damaged), 1 pointing record, 4 faults (2 unanchored)"
  anchored = """
    time                      line  code  severity  phrase          record     age      az      el  az_err  el_err  az_rate_err  el_rate_err
    2027-01-06T23:00:01.000Z     2  E200  minor     encoder glitch       1  1.000s  1.5000  2.5000  0.5000  0.5000     0.000000     0.000000
    2027-01-06T23:00:02.000Z     3  D120  major     el drive fault       1  2.000s  1.5000  2.5000  0.5000  0.5000     0.000000     0.000000
    """
  unanchored = """
    time     line  code  severity  phrase
    unknown     2  D111  critical  az drive fault latched
    unknown     3  D100  minor     drive fault
    """
  stdout = faults_report(summary, anchored, unanchored)
  expect sort_log(input) == damaged_run(stdout, [(2, :zeroed), (3, :run_on), (4, :zeroed)])
}

test "a record with NULs after it is named as a bad record, and anchors nothing" {
  input = """
    2027-01-06T23:00:00Z POINT cmd 1 2 0 0 act 1.5 2.5 0 0
    2027-01-06T23:00:01Z POINT cmd 3 4 0 0 act 5 6 0 0 \0\0 el drive fault
    2027-01-06T23:00:01.5Z az drive fault

    """
  summary = "3 lines (1 damaged), 1 pointing record, 2 faults (1 unanchored)"
  anchored = """
    time                      line  code  severity  phrase          record     age      az      el  az_err  el_err  az_rate_err  el_rate_err
    2027-01-06T23:00:01.500Z     3  D110  major     az drive fault       1  1.500s  1.5000  2.5000  0.5000  0.5000     0.000000     0.000000
    """
  unanchored = """
    time     line  code  severity  phrase
    unknown     2  D120  major     el drive fault
    """
  stdout = faults_report(summary, anchored, unanchored)
  expect sort_log(input) == damaged_run(stdout, [(2, :bad_record)])
}

test "after a zeroed block, a clear does nothing and a fault is in any window" {
  zeros = "\0".repeat(32)
  input = """
    2027-01-06T23:00:00Z POINT cmd 1 2 0 0 act 1.5 2.5 0 0
    2027-01-06T23:00:01Z az drive fault
    2027-01-06T23:00:02Z ACU: tr{zeros}U: az drive fault cleared
    2027-01-06T23:30:00Z ACU: tr{zeros}U: az drive fault

    """
  summary = """
    Window: to 2027-01-06T23:10:00.000Z
    4 lines (2 damaged), 1 pointing record, 2 faults (1 unanchored), 2 episodes
    """
  episodes = """
    time                      line  code  severity  phrase          faults  unanchored    span  cleared      az      el  az_err  el_err
    2027-01-06T23:00:01.000Z     2  D110  major     az drive fault       1           0  0.000s        -  1.5000  2.5000  0.5000  0.5000
    unknown                      4  D110  major     az drive fault       1           1       -        -       -       -       -       -
    """
  stdout = episodes_report(summary, episodes)
  expect sort_log(input, "--episodes --to 2027-01-06T23:10:00Z", table_with_clears)
    == damaged_run(stdout, [(3, :zeroed), (4, :zeroed)])
}

test "a line with an ESC and a NUL is named for the ESC, and its clear still counts" {
  table_text = """
    code,severity,phrase,counts_as
    D110,major,az drive fault,
    D110,,az drive fault cleared,clear
    E200,minor,encoder glitch,

    """
  input = """
    2027-01-06T23:00:00Z POINT cmd 1 2 0 0 act 1.5 2.5 0 0
    2027-01-06T23:00:01Z az drive fault
    2027-01-06T23:00:05Z {esc}[2J az drive fault cleared\0 encoder glitch
    2027-01-06T23:00:06Z az drive fault

    """
  summary = "4 lines (1 damaged), 1 pointing record, 3 faults (2 unanchored), 3 episodes"
  episodes = """
    time                      line  code  severity  phrase          faults  unanchored    span  cleared      az      el  az_err  el_err
    2027-01-06T23:00:01.000Z     2  D110  major     az drive fault       1           0  0.000s   4.000s  1.5000  2.5000  0.5000  0.5000
    2027-01-06T23:00:06.000Z     4  D110  major     az drive fault       1           1  0.000s        -       -       -       -       -
    unknown                      3  E200  minor     encoder glitch       1           1       -        -       -       -       -       -
    """
  stdout = episodes_report(summary, episodes)
  expect sort_log(input, "--episodes", table_text) == damaged_run(stdout, [(3, :stray_esc)])
}
