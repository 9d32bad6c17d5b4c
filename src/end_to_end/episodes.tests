// Clears, harmless phrases and the report of episodes.
import server/scenarios
import ./tool {
  clean_run, damaged_run, episodes_report, faults_report, sort_log, table_with_clears,
}
import ../spacing

with scenarios

const night_with_clears: [u8] = embed "../../sample/chatter.log"

test "clears and harmless phrases hide the faults in them, and aren't listed" {
  summary = "9 lines (0 damaged), 2 pointing records, 5 faults (2 unanchored)"
  anchored = """
    time                      line  code  severity  phrase                  record     age        az       el   az_err  el_err  az_rate_err  el_rate_err
    2027-01-06T23:00:01.400Z     3  D110  major     az drive fault               2  0.400s  181.2000  45.1100  -0.0500  0.0100     0.000000     0.000000
    2027-01-06T23:00:02.100Z     5  E200  minor     encoder glitch               4  0.100s  181.2500  45.2050  -0.2500  0.0050     0.000000     0.000000
    2027-01-06T23:00:02.500Z     6  D110  critical  az drive fault latched       4  0.500s  181.2500  45.2050  -0.2500  0.0050     0.000000     0.000000
    """
  unanchored = """
    time                      line  code  severity  phrase
    2027-01-06T23:00:09.000Z     7  D110  major     az drive fault
    2027-01-06T23:06:00.000Z     9  D100  minor     drive fault
    """
  stdout = faults_report(summary, anchored, unanchored)
  expect sort_log(night_with_clears, phrases: table_with_clears) == clean_run(stdout)
}

test "--episodes gives a row for each incident" {
  summary = "9 lines (0 damaged), 2 pointing records, 5 faults (2 unanchored), 3 episodes"
  episodes = """
    time                      line  code  severity        phrase          faults  unanchored    span   cleared        az       el   az_err  el_err
    2027-01-06T23:00:01.400Z     3  D110  major/critical  az drive fault       3           1  7.600s  300.000s  181.2000  45.1100  -0.2500  0.0100
    2027-01-06T23:00:02.100Z     5  E200  minor           encoder glitch       1           0  0.000s         -  181.2500  45.2050  -0.2500  0.0050
    2027-01-06T23:06:00.000Z     9  D100  minor           drive fault          1           1  0.000s         -         -        -        -       -
    """
  stdout = episodes_report(summary, episodes)
  expect sort_log(night_with_clears, "--episodes", table_with_clears) == clean_run(stdout)
}

test "the gap is 30 seconds from the fault before, wherever that is in the log" {
  input = """
    2027-01-06T23:01:00.000Z drive fault
    2027-01-06T23:00:00.000Z drive fault
    2027-01-06T23:00:10.000Z encoder glitch
    2027-01-06T23:00:30.000Z drive fault
    2027-01-06T23:01:30.000001Z drive fault

    """
  summary = "5 lines (0 damaged), 0 pointing records, 5 faults (5 unanchored), 3 episodes"
  episodes = """
    time                         line  code  severity  phrase          faults  unanchored     span  cleared  az  el  az_err  el_err
    2027-01-06T23:00:00.000Z        2  D100  minor     drive fault          3           3  60.000s        -   -   -       -       -
    2027-01-06T23:00:10.000Z        3  E200  minor     encoder glitch       1           1   0.000s        -   -   -       -       -
    2027-01-06T23:01:30.000001Z     5  D100  minor     drive fault          1           1   0.000s        -   -   -       -       -
    """
  stdout = episodes_report(summary, episodes)
  expect sort_log(input, "--episodes") == clean_run(stdout)
}

test "a clear ends its code's latest episode, even within a line" {
  input = """
    2027-01-06T23:00:00.000Z az drive reset
    2027-01-06T23:00:01.000Z az drive fault; az drive reset; az drive fault
    2027-01-06T23:00:02.000Z encoder ok
    2027-01-06T23:00:03.000Z az drive fault
    2027-01-06T23:00:20.000Z az drive fault
    2027-01-06T23:00:50.000Z az drive reset
    2027-01-06T23:00:55.000Z az drive reset
    2027-01-06T23:00:56.000Z encoder glitch
    encoder glitch, encoder glitch
    encoder ok

    """
  summary = "10 lines (2 damaged), 0 pointing records, 7 faults (7 unanchored), 6 episodes"
  episodes = """
    time                      line  code  severity  phrase          faults  unanchored    span  cleared  az  el  az_err  el_err
    2027-01-06T23:00:01.000Z     2  D110  major     az drive fault       1           1  0.000s   0.000s   -   -       -       -
    2027-01-06T23:00:01.000Z     2  D110  major     az drive fault       2           2  2.000s        -   -   -       -       -
    2027-01-06T23:00:20.000Z     5  D110  major     az drive fault       1           1  0.000s  30.000s   -   -       -       -
    2027-01-06T23:00:56.000Z     8  E200  minor     encoder glitch       1           1  0.000s        -   -   -       -       -
    unknown                      9  E200  minor     encoder glitch       1           1       -        -   -   -       -       -
    unknown                      9  E200  minor     encoder glitch       1           1       -        -   -   -       -       -
    """
  stdout = episodes_report(summary, episodes, gap: 5)
  expect sort_log(input, "--episodes --gap 5", table_with_clears)
    == damaged_run(stdout, [(9, :no_time), (10, :no_time)])
}

test "clears keep their own times and places in lines that ran together" {
  input = """
    2027-01-06T23:00:05Z encoder ok, encoder glitch2027-01-06T23:00:05Z encoder ok2027-01-06T23:00:01Z encoder glitch
    0001-01-01T00:00:00Z az drive fault
    9999-01-01T00:00:00Z az drive reset
    """
  run = sort_log(input, "--episodes", table_with_clears)
  expect run.exit_code == 1
  expect run.stdout.lines()[4..].map(row => spacing.single_spaced(row)) == [
    "0001-01-01T00:00:00.000Z 2 D110 major az drive fault 1 1 0.000s 315506361600.000s - - - -",
    "2027-01-06T23:00:01.000Z 1 E200 minor encoder glitch 1 1 0.000s 4.000s - - - -",
    "2027-01-06T23:00:05.000Z 1 E200 minor encoder glitch 1 1 0.000s 0.000s - - - -",
  ]
}

test "an episode has its first anchored position, and its worst errors" {
  input = """
    2027-01-06T23:00:00.000Z el drive fault
    2027-01-06T23:00:01.000Z POINT cmd 0.0625 30 0.015 0 act 359.9375 30.5 0.015 0
    2027-01-06T23:00:01.000Z el drive fault
    2027-01-06T23:00:02.000Z POINT cmd 0.5 30 0.015 0 act 0.25 29.5 0.015 0
    2027-01-06T23:00:02.000Z el drive fault
    2027-01-06T23:00:03.000Z POINT cmd 5 30 0.015 0 act 1 20 0.015 0
    2027-01-06T23:00:04.000Z POINT cmd 1 30 0.015 0 act 1.125 30.25 0.015 0
    2027-01-06T23:00:06.000Z el drive fault
    2027-01-06T23:02:00.000Z POINT cmd 359.75 30 0.015 0 act 0.25 30 0.015 0
    2027-01-06T23:02:00.000Z el drive fault
    2027-01-06T23:02:01.000Z POINT cmd 0.5 30 0.015 0 act 0.75 29.875 0.015 0
    2027-01-06T23:02:01.000Z el drive fault

    """
  summary = "12 lines (0 damaged), 6 pointing records, 6 faults (1 unanchored), 2 episodes"
  episodes = """
    time                      line  code  severity  phrase          faults  unanchored    span  cleared        az       el     az_err   el_err
    2027-01-06T23:00:00.000Z     1  D120  major     el drive fault       4           1  6.000s        -  359.9375  30.5000    -0.2500   0.5000
    2027-01-06T23:02:00.000Z    10  D120  major     el drive fault       2           0  1.000s        -    0.2500  30.0000  -359.5000  -0.1250
    """
  stdout = episodes_report(summary, episodes)
  expect sort_log(input, "--episodes") == clean_run(stdout)
}

test "a night with no faults has no episodes" {
  input = """
    2027-01-06T23:00:00.000Z selftest: no drive fault
    2027-01-06T23:00:01.000Z encoder ok

    """
  summary = "2 lines (0 damaged), 0 pointing records, 0 faults (0 unanchored), 0 episodes"
  stdout = episodes_report(summary, gap: 0)
  expect sort_log(input, "--episodes --gap 0", table_with_clears) == clean_run(stdout)
}

test "the gap may be a whole day, and the title gives it in seconds" {
  input = "2027-01-06T23:00:00Z drive fault\n2027-01-07T23:00:00Z drive fault\n"
  expect sort_log(input, "--episodes --gap 86400").stdout.lines()[..3] == [
    "2 lines (0 damaged), 0 pointing records, 2 faults (2 unanchored), 1 episode",
    "",
    "Episodes (gap 86400s; errors are the worst, actual minus commanded, in deg)",
  ]
}

test "any other gap, or one without --episodes, gives the exit code 2" {
  options = each(
    "--gap 10",
    "--gap 30",
    "--episodes --gap -1",
    "--episodes --gap 86401",
    "--episodes --gap 1.5",
    "--episodes --gap 30s",
    "--episodes --gap=",
    "--episodes --gap 99999999999999999999",
  )
  run = sort_log("2027-01-06T23:00:00.000Z drive fault\n", options)
  expect run.exit_code == 2 and run.stdout == "" and run.stderr.contains("--gap")
}
