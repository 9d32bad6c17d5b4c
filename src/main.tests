// These tests run the real main on a simulated machine.
import server/scenarios { run_command, start_command, write_file }
import ./end_to_end/tool {
  clean_run, damaged_run, episodes_report, faults_report, refused_run, sample_log, sample_phrases,
  sample_report, sort_log, table_with_clears, with_tool,
}

with scenarios

test "the sample night, from a file or from standard input" {
  expected = clean_run(sample_report)
  with_tool(() => {
    expect run_command("phrases.csv night.log") == expected
    expect run_command("phrases.csv", input: sample_log.utf8_lossy()) == expected
    expect run_command("phrases.csv -", input: sample_log.utf8_lossy().replace("\n", "\r\n"))
      == expected
  })
}

test "an empty log has no faults" {
  summary = "0 lines (0 damaged), 0 pointing records, 0 faults (0 unanchored)"
  stdout = faults_report(summary)
  expect sort_log("") == clean_run(stdout)
}

test "damaged lines are named, the report is still made, and the exit code is 1" {
  input = "2027-01-06T23:00:00Z POINT cmd 1 2\n00:01Z az drive fault\n"
  summary = "2 lines (2 damaged), 0 pointing records, 1 fault (1 unanchored)"
  unanchored = """
    time     line  code  severity  phrase
    unknown     2  D110  major     az drive fault
    """
  stdout = faults_report(summary, unanchored: unanchored)
  expect sort_log(input) == damaged_run(stdout, [(1, :bad_record), (2, :no_time)])
}

test "input that can't be used gives no report, and the exit code is 2" {
  with_tool(() => {
    missing = refused_run("\"x\": no such file or folder")
    expect run_command("x night.log") == missing
    expect run_command("phrases.csv x") == missing
    expect run_command("").exit_code == 2

    write_file("twice.csv", "code,severity,phrase\nA,minor,stall\nB,major,Stall\n")
    expect run_command("twice.csv night.log")
      == refused_run("phrase table: line 3: this phrase is already on line 2")
  })
}

test "a reader that goes away ends the tool with 141" {
  with_tool(() => {
    process = start_command("phrases.csv night.log")
    process.close_output()
    expect process.wait_for_exit(1m) == 141
  })
}

test "a last line needs no ending, and a byte-order mark isn't damage" {
  input = "\u{feff}{sample_log.utf8_lossy().trim_end()}"
  expect sort_log(input) == clean_run(sample_report)
}

test "a byte that isn't ASCII after a date damages only its own line" {
  input = concat([sample_log, "2027-01-06é23:14:31Z drive fault\n"])
  run = sort_log(input)
  expect run == damaged_run(run.stdout, [(8, :no_time)])
  expect run.stdout.lines()[0] == "8 lines (1 damaged), 3 pointing records, 5 faults (2 unanchored)"
}

test "a table that's refused says why" {
  (table_text, why) = each(
    ("code,severity,phrase\n", "the table has no phrases"),
    ("code,severity,phrase\nA,,stall\n", "line 2: the severity is blank"),
    ("code,severity,phrase,counts_as\n,,stall,ignore\n", "the table has no fault row"),
    (
      "code,severity,phrase,counts_as\nA,minor,stall,warning\n",
      "line 2: counts_as has to be fault, clear, ignore or blank",
    ),
  )
  expect sort_log(sample_log, phrases: table_text) == refused_run("phrase table: {why}")
}

// This is what `cat a.log b.log` gives if a.log has no last line ending.
test "lines that ran together keep their own faults and times, and are named" {
  input = """
    2027-01-06T23:00:00Z POINT cmd 1 2 3 4 act 1 2 3 4
    2027-01-06T23:00:01Z encoder glitch2027-01-06T23:00:40Z az drive fault
    """
  summary = "2 lines (1 damaged), 1 pointing record, 2 faults (1 unanchored)"
  anchored = """
    time                      line  code  severity  phrase          record     age      az      el  az_err  el_err  az_rate_err  el_rate_err
    2027-01-06T23:00:01.000Z     2  E200  minor     encoder glitch       1  1.000s  1.0000  2.0000  0.0000  0.0000     0.000000     0.000000
    """
  unanchored = """
    time                      line  code  severity  phrase
    2027-01-06T23:00:40.000Z     2  D110  major     az drive fault
    """
  stdout = faults_report(summary, anchored, unanchored)
  expect sort_log(input) == damaged_run(stdout, [(2, :run_on)])
}

// Text that's pasted from a manual or a web page often has these.
test "a no-break space in the table or the log doesn't hide a fault" {
  expected = clean_run(sample_report)
  expect sort_log(sample_log, phrases: sample_phrases.replace("latched", "latched\u{a0}"))
    == expected
  expect sort_log(sample_log.replace(" ", "\u{a0}")) == expected
}

const esc = "\u{1b}"

// A log that's captured from a console has these.
test "color codes hide no fault and no record, and a line of them is blank" {
  input = """
    {esc}[32m2027-01-06T23:14:05Z POINT cmd 181.25 45.1 0.015 -0.002 act 181.238 45.101 0.0031 -0.0021{esc}[0m
    2027-01-06T23:14:05.4Z {esc}[31maz drive fault{esc}[0m
    {esc}[0m{esc}[K
    {esc}[2m2027-01-06T23:14:06Z{esc}[m {esc}[1;33mencoder gl{esc}[38:5:196m{esc}[Kitch

    """
  summary = "4 lines (0 damaged), 1 pointing record, 2 faults (0 unanchored)"
  anchored = """
    time                      line  code  severity  phrase          record     age        az       el   az_err  el_err  az_rate_err  el_rate_err
    2027-01-06T23:14:05.400Z     2  D110  major     az drive fault       1  0.400s  181.2380  45.1010  -0.0120  0.0010    -0.011900    -0.000100
    2027-01-06T23:14:06.000Z     4  E200  minor     encoder glitch       1  1.000s  181.2380  45.1010  -0.0120  0.0010    -0.011900    -0.000100
    """
  stdout = faults_report(summary, anchored)
  expect sort_log(input) == clean_run(stdout)
}

test "a line with any other ESC is named once, and its fault keeps its time" {
  input = """
    2027-01-06T23:14:05Z POINT cmd 181.25 45.1 0.015 -0.002 act 181.238 45.101 0.0031 -0.0021
    2027-01-06T23:14:05.5Z {esc}[2J {esc}[31mel drive fault{esc}[0m {esc}[3

    """
  summary = "2 lines (1 damaged), 1 pointing record, 1 fault (0 unanchored)"
  anchored = """
    time                      line  code  severity  phrase          record     age        az       el   az_err  el_err  az_rate_err  el_rate_err
    2027-01-06T23:14:05.500Z     2  D120  major     el drive fault       1  0.500s  181.2380  45.1010  -0.0120  0.0010    -0.011900    -0.000100
    """
  stdout = faults_report(summary, anchored)
  expect sort_log(input) == damaged_run(stdout, [(2, :stray_esc)])
}

test "a color code may be at any byte of a line, even in a byte-order mark" {
  log = "\u{feff}2027-01-06T23:14:05Z az\u{a0}drive fault\r\n".bytes
  expected = sort_log(log)
  expect expected.exit_code == 0 and expected.stdout.contains("D110")
  for at in 0..log.size {
    expect sort_log(concat([log[..at], "{esc}[0m", log[at..]])) == expected
  }
}

test "a record whose word POINT is garbled is named, and still searched" {
  input = """
    2027-01-06T23:14:04Z POINT cmd 181.25 45.1 0.015 -0.002 act 181.238 45.101 0.0031 -0.0021
    2027-01-06T23:14:05Z P0INT cmd 181.5 45.2 0.015 -0.002 act 181.1 45.25 0 0
    2027-01-06T23:14:05.1Z point cmd 181.5 45.2 0.015 -0.002 act 181.1 45.25 0 0
    2027-01-06T23:14:05.2Z POINTcmd 181.5 45.2 0.015 -0.002 act 181.1 45.25 0 0 encoder glitch
    2027-01-06T23:14:05.4Z az drive fault

    """
  summary = "5 lines (3 damaged), 1 pointing record, 2 faults (0 unanchored)"
  anchored = """
    time                      line  code  severity  phrase          record     age        az       el   az_err  el_err  az_rate_err  el_rate_err
    2027-01-06T23:14:05.200Z     4  E200  minor     encoder glitch       1  1.200s  181.2380  45.1010  -0.0120  0.0010    -0.011900    -0.000100
    2027-01-06T23:14:05.400Z     5  D110  major     az drive fault       1  1.400s  181.2380  45.1010  -0.0120  0.0010    -0.011900    -0.000100
    """
  stdout = faults_report(summary, anchored)
  expect sort_log(input)
    == damaged_run(stdout, [(2, :bad_record), (3, :bad_record), (4, :bad_record)])
}

test "a table whose rows were joined by two stray quotes is refused" {
  (rows, why) = each(
    (
      "W300,major,wind stow\nD100,minor,\"drive fault\nE200,minor,encoder glitch\"\n",
      "line 3: the phrase has a line break in it, so look for a stray quote",
    ),
    (
      "\"D100,minor,drive fault\nE200\",minor,encoder glitch\n",
      "line 2: the code has a line break in it, so look for a stray quote",
    ),
  )
  expect sort_log("2027-01-06T23:14:04Z drive fault\n", phrases: "code,severity,phrase\n{rows}")
    == refused_run("phrase table: {why}")
}

test "a table's other columns may hold line breaks" {
  table_text = """
    code,severity,phrase,note
    D100,minor,drive fault,"Reset the drive.
    Then check the brakes."
    E200,minor,encoder glitch,

    """
  summary = "1 line (0 damaged), 0 pointing records, 2 faults (2 unanchored)"
  unanchored = """
    time                      line  code  severity  phrase
    2027-01-06T23:14:04.000Z     1  D100  minor     drive fault
    2027-01-06T23:14:04.000Z     1  E200  minor     encoder glitch
    """
  stdout = faults_report(summary, unanchored: unanchored)
  expect sort_log("2027-01-06T23:14:04Z drive fault, encoder glitch\n", phrases: table_text)
    == clean_run(stdout)
}

test "an event that has SETPOINT cmd, or act among too few numbers, isn't damaged" {
  input = """
    2027-01-06T23:14:04Z POINT cmd 181.25 45.1 0.015 -0.002 act 181.238 45.101 0.0031 -0.0021
    2027-01-06T23:14:04.5Z SETPOINT cmd 3 refused, drive fault
    2027-01-06T23:14:05Z axes 1 2 3 act 4 5 6 7

    """
  summary = "3 lines (0 damaged), 1 pointing record, 1 fault (0 unanchored)"
  anchored = """
    time                      line  code  severity  phrase       record     age        az       el   az_err  el_err  az_rate_err  el_rate_err
    2027-01-06T23:14:04.500Z     2  D100  minor     drive fault       1  0.500s  181.2380  45.1010  -0.0120  0.0010    -0.011900    -0.000100
    """
  stdout = faults_report(summary, anchored)
  expect sort_log(input) == clean_run(stdout)
}

test "POINT as the first word, or POINT cmd after a space, marks a record" {
  input = """
    2027-01-06T23:14:04Z POINT model reloaded
    2027-01-06T23:14:05Z ACU: POINT cmd 181.25 drive fault

    """
  summary = "2 lines (2 damaged), 0 pointing records, 1 fault (1 unanchored)"
  unanchored = """
    time                      line  code  severity  phrase
    2027-01-06T23:14:05.000Z     2  D100  minor     drive fault
    """
  stdout = faults_report(summary, unanchored: unanchored)
  expect sort_log(input) == damaged_run(stdout, [(1, :bad_record), (2, :bad_record)])
}

const night_with_clears = """
  2027-01-06T23:00:00.000Z selftest: no drive fault
  2027-01-06T23:00:01.000Z POINT cmd 181.25 45.1 0.015 0 act 181.2 45.11 0.015 0
  2027-01-06T23:00:01.400Z ACU: az drive fault
  2027-01-06T23:00:02.000Z POINT cmd 181.5 45.2 0.015 0 act 181.25 45.205 0.015 0
  2027-01-06T23:00:02.100Z ACU: encoder glitch
  2027-01-06T23:00:02.500Z ACU: AZ drive fault latched, brakes set
  2027-01-06T23:00:09.000Z ACU: az drive fault
  2027-01-06T23:05:01.400Z ACU: az drive fault cleared
  2027-01-06T23:06:00.000Z selftest: no drive fault, drive fault

  """

test "clears and harmless phrases hide the faults in them, and aren't listed" {
  summary = "9 lines (0 damaged), 2 pointing records, 5 faults (2 unanchored)"
  anchored = """
    time                      line  code  severity  phrase                  record     age        az       el   az_err  el_err  az_rate_err  el_rate_err
    2027-01-06T23:00:01.400Z     3  D110  major     az drive fault               2  0.400s  181.2000  45.1100  -0.0500  0.0100     0.000000     0.000000
    2027-01-06T23:00:02.100Z     5  E200  minor     encoder glitch               4  0.100s  181.2500  45.2050  -0.2500  0.0050     0.000000     0.000000
    2027-01-06T23:00:02.500Z     6  D110  critical  az drive fault latched       4  0.500s  181.2500  45.2050  -0.2500  0.0050     0.000000     0.000000
    """
  unanchored = """
    time                      line  code  severity  phrase
    2027-01-06T23:00:09.000Z     7  D110  major     az drive fault
    2027-01-06T23:06:00.000Z     9  D100  minor     drive fault
    """
  stdout = faults_report(summary, anchored, unanchored)
  expect sort_log(night_with_clears, phrases: table_with_clears) == clean_run(stdout)
}

test "a clear whose code has no fault row refuses the table" {
  table_text = """
    code,severity,phrase,counts_as
    D110,,az drive reset,clear
    D110,major,az drive fault,
    E20,,encoder ok,clear
    E200,minor,encoder glitch,

    """
  expect sort_log("2027-01-06T23:00:00.000Z encoder glitch\n", phrases: table_text)
    == refused_run("phrase table: line 4: this clear's code has no fault row")
}

test "--episodes gives a row for each incident" {
  summary = "9 lines (0 damaged), 2 pointing records, 5 faults (2 unanchored), 3 episodes"
  episodes = """
    time                      line  code  severity        phrase          faults  unanchored    span   cleared        az       el   az_err  el_err
    2027-01-06T23:00:01.400Z     3  D110  major/critical  az drive fault       3           1  7.600s  300.000s  181.2000  45.1100  -0.2500  0.0100
    2027-01-06T23:00:02.100Z     5  E200  minor           encoder glitch       1           0  0.000s         -  181.2500  45.2050  -0.2500  0.0050
    2027-01-06T23:06:00.000Z     9  D100  minor           drive fault          1           1  0.000s         -         -        -        -       -
    """
  stdout = episodes_report(summary, episodes)
  expect sort_log(night_with_clears, "--episodes", table_with_clears) == clean_run(stdout)
}

test "the gap is 30 seconds from the fault before, wherever that is in the log" {
  input = """
    2027-01-06T23:01:00.000Z drive fault
    2027-01-06T23:00:00.000Z drive fault
    2027-01-06T23:00:10.000Z encoder glitch
    2027-01-06T23:00:30.000Z drive fault
    2027-01-06T23:01:30.000001Z drive fault

    """
  summary = "5 lines (0 damaged), 0 pointing records, 5 faults (5 unanchored), 3 episodes"
  episodes = """
    time                         line  code  severity  phrase          faults  unanchored     span  cleared  az  el  az_err  el_err
    2027-01-06T23:00:00.000Z        2  D100  minor     drive fault          3           3  60.000s        -   -   -       -       -
    2027-01-06T23:00:10.000Z        3  E200  minor     encoder glitch       1           1   0.000s        -   -   -       -       -
    2027-01-06T23:01:30.000001Z     5  D100  minor     drive fault          1           1   0.000s        -   -   -       -       -
    """
  stdout = episodes_report(summary, episodes)
  expect sort_log(input, "--episodes") == clean_run(stdout)
}

test "a clear ends its code's latest episode, even within a line" {
  input = """
    2027-01-06T23:00:00.000Z az drive reset
    2027-01-06T23:00:01.000Z az drive fault; az drive reset; az drive fault
    2027-01-06T23:00:02.000Z encoder ok
    2027-01-06T23:00:03.000Z az drive fault
    2027-01-06T23:00:20.000Z az drive fault
    2027-01-06T23:00:50.000Z az drive reset
    2027-01-06T23:00:55.000Z az drive reset
    2027-01-06T23:00:56.000Z encoder glitch
    encoder glitch, encoder glitch
    encoder ok

    """
  summary = "10 lines (2 damaged), 0 pointing records, 7 faults (7 unanchored), 6 episodes"
  episodes = """
    time                      line  code  severity  phrase          faults  unanchored    span  cleared  az  el  az_err  el_err
    2027-01-06T23:00:01.000Z     2  D110  major     az drive fault       1           1  0.000s   0.000s   -   -       -       -
    2027-01-06T23:00:01.000Z     2  D110  major     az drive fault       2           2  2.000s        -   -   -       -       -
    2027-01-06T23:00:20.000Z     5  D110  major     az drive fault       1           1  0.000s  30.000s   -   -       -       -
    2027-01-06T23:00:56.000Z     8  E200  minor     encoder glitch       1           1  0.000s        -   -   -       -       -
    unknown                      9  E200  minor     encoder glitch       1           1       -        -   -   -       -       -
    unknown                      9  E200  minor     encoder glitch       1           1       -        -   -   -       -       -
    """
  stdout = episodes_report(summary, episodes, gap: 5)
  expect sort_log(input, "--episodes --gap 5", table_with_clears)
    == damaged_run(stdout, [(9, :no_time), (10, :no_time)])
}

test "an episode has its first anchored position, and its worst errors" {
  input = """
    2027-01-06T23:00:00.000Z el drive fault
    2027-01-06T23:00:01.000Z POINT cmd 0.0625 30 0.015 0 act 359.9375 30.5 0.015 0
    2027-01-06T23:00:01.000Z el drive fault
    2027-01-06T23:00:02.000Z POINT cmd 0.5 30 0.015 0 act 0.25 29.5 0.015 0
    2027-01-06T23:00:02.000Z el drive fault
    2027-01-06T23:00:03.000Z POINT cmd 5 30 0.015 0 act 1 20 0.015 0
    2027-01-06T23:00:04.000Z POINT cmd 1 30 0.015 0 act 1.125 30.25 0.015 0
    2027-01-06T23:00:06.000Z el drive fault
    2027-01-06T23:02:00.000Z POINT cmd 359.75 30 0.015 0 act 0.25 30 0.015 0
    2027-01-06T23:02:00.000Z el drive fault
    2027-01-06T23:02:01.000Z POINT cmd 0.5 30 0.015 0 act 0.75 29.875 0.015 0
    2027-01-06T23:02:01.000Z el drive fault

    """
  summary = "12 lines (0 damaged), 6 pointing records, 6 faults (1 unanchored), 2 episodes"
  episodes = """
    time                      line  code  severity  phrase          faults  unanchored    span  cleared        az       el     az_err   el_err
    2027-01-06T23:00:00.000Z     1  D120  major     el drive fault       4           1  6.000s        -  359.9375  30.5000    -0.2500   0.5000
    2027-01-06T23:02:00.000Z    10  D120  major     el drive fault       2           0  1.000s        -    0.2500  30.0000  -359.5000  -0.1250
    """
  stdout = episodes_report(summary, episodes)
  expect sort_log(input, "--episodes") == clean_run(stdout)
}

test "a night with no faults has no episodes" {
  input = """
    2027-01-06T23:00:00.000Z selftest: no drive fault
    2027-01-06T23:00:01.000Z encoder ok

    """
  summary = "2 lines (0 damaged), 0 pointing records, 0 faults (0 unanchored), 0 episodes"
  stdout = episodes_report(summary, gap: 0)
  expect sort_log(input, "--episodes --gap 0", table_with_clears) == clean_run(stdout)
}

test "the gap may be a whole day, and the title gives it in seconds" {
  input = "2027-01-06T23:00:00Z drive fault\n2027-01-07T23:00:00Z drive fault\n"
  expect sort_log(input, "--episodes --gap 86400").stdout.lines()[..3] == [
    "2 lines (0 damaged), 0 pointing records, 2 faults (2 unanchored), 1 episode",
    "",
    "Episodes (gap 86400s; errors are the worst, actual minus commanded, in deg)",
  ]
}

test "any other gap, or one without --episodes, gives the exit code 2" {
  options = each(
    "--gap 10",
    "--gap 30",
    "--episodes --gap -1",
    "--episodes --gap 86401",
    "--episodes --gap 1.5",
    "--episodes --gap 30s",
    "--episodes --gap=",
    "--episodes --gap 99999999999999999999",
  )
  run = sort_log("2027-01-06T23:00:00.000Z drive fault\n", options)
  expect run.exit_code == 2 and run.stdout == "" and run.stderr.contains("--gap")
}

test "clears keep their own times and places in lines that ran together" {
  input = """
    2027-01-06T23:00:05Z encoder ok, encoder glitch2027-01-06T23:00:05Z encoder ok2027-01-06T23:00:01Z encoder glitch
    0001-01-01T00:00:00Z az drive fault
    9999-01-01T00:00:00Z az drive reset
    """
  run = sort_log(input, "--episodes", table_with_clears)
  expect run.exit_code == 1
  expect run.stdout.lines()[4..].map(row => phrases.single_spaced(row)) == [
    "0001-01-01T00:00:00.000Z 2 D110 major az drive fault 1 1 0.000s 315506361600.000s - - - -",
    "2027-01-06T23:00:01.000Z 1 E200 minor encoder glitch 1 1 0.000s 4.000s - - - -",
    "2027-01-06T23:00:05.000Z 1 E200 minor encoder glitch 1 1 0.000s 0.000s - - - -",
  ]
}

const night_of_passes = """
  2027-01-06T23:05:00Z POINT cmd 170 45 0.01 0 act 169.99 45.002 0.01 0
  2027-01-06T23:05:00.500Z encoder glitch
  2027-01-06T23:09:59.999999Z drive fault
  2027-01-06T23:10:00Z az drive fault
  2027-01-06T23:14:05Z POINT cmd 181.25 45 0.01 0 act 181.238 45.002 0.01 0
  2027-01-06T23:14:05.400Z ACU: az drive fault
  2027-01-06T23:19:59.999999Z encoder glitch
  2027-01-06T23:20:00Z POINT cmd 190 45 0.01 0 act 190.02 45.002 0.01 0
  2027-01-06T23:20:00Z drive fault
  2027-01-06T23:25:00Z POINT cmd 195 45 0.01 0 act 195.03 45.002 0.01 0

  """

const one_pass = "--from 2027-01-06T23:10:00Z --to 2027-01-06T23:20:00Z"

test "a window includes --from and excludes --to, to the microsecond" {
  summary = """
    Window: from 2027-01-06T23:10:00.000Z to 2027-01-06T23:20:00.000Z
    10 lines (0 damaged), 1 pointing record, 3 faults (2 unanchored)
    """
  anchored = """
    time                      line  code  severity  phrase          record     age        az       el   az_err  el_err  az_rate_err  el_rate_err
    2027-01-06T23:14:05.400Z     6  D110  major     az drive fault       5  0.400s  181.2380  45.0020  -0.0120  0.0020     0.000000     0.000000
    """
  unanchored = """
    time                         line  code  severity  phrase
    2027-01-06T23:10:00.000Z        4  D110  major     az drive fault
    2027-01-06T23:19:59.999999Z     7  E200  minor     encoder glitch
    """
  stdout = faults_report(summary, anchored, unanchored)
  expect sort_log(night_of_passes, one_pass, table_with_clears) == clean_run(stdout)
}

test "--from alone leaves the end open, and may have an offset" {
  summary = """
    Window: from 2027-01-06T23:20:00.000Z
    10 lines (0 damaged), 2 pointing records, 1 fault (0 unanchored)
    """
  anchored = """
    time                      line  code  severity  phrase       record     age        az       el  az_err  el_err  az_rate_err  el_rate_err
    2027-01-06T23:20:00.000Z     9  D100  minor     drive fault       8  0.000s  190.0200  45.0020  0.0200  0.0020     0.000000     0.000000
    """
  stdout = faults_report(summary, anchored)
  expect sort_log(night_of_passes, "--from 2027-01-07T01:20:00+02:00", table_with_clears)
    == clean_run(stdout)
}

test "--to alone leaves the start open, and is UTC with no offset" {
  summary = """
    Window: to 2027-01-06T23:10:00.000Z
    10 lines (0 damaged), 1 pointing record, 2 faults (1 unanchored)
    """
  anchored = """
    time                      line  code  severity  phrase          record     age        az       el   az_err  el_err  az_rate_err  el_rate_err
    2027-01-06T23:05:00.500Z     2  E200  minor     encoder glitch       1  0.500s  169.9900  45.0020  -0.0100  0.0020     0.000000     0.000000
    """
  unanchored = """
    time                         line  code  severity  phrase
    2027-01-06T23:09:59.999999Z     3  D100  minor     drive fault
    """
  stdout = faults_report(summary, anchored, unanchored)
  expect sort_log(night_of_passes, "--to '2027-01-06 23:10:00'", table_with_clears)
    == clean_run(stdout)
}

test "a fault with no time is in any window, and damage outside it is still named" {
  input = """
    2027-01-06T23:30:00Z drive fault
    2027-01-06T23:12:01Z az drive fault
    garbled encoder glitch
    2027-01-06T23:00:00Z POINT cmd 1 2 drive fault
    2027-01-06T23:12:00Z POINT cmd 175 45 0.01 0 act 174.95 45.002 0.01 0
    2027-01-06T23:40:00Z POINT cmd 200 45 0.01 0 act 200 45.002 0.01 0

    """
  summary = """
    Window: from 2027-01-06T23:10:00.000Z to 2027-01-06T23:20:00.000Z
    6 lines (2 damaged), 1 pointing record, 2 faults (1 unanchored)
    """
  anchored = """
    time                      line  code  severity  phrase          record     age        az       el   az_err  el_err  az_rate_err  el_rate_err
    2027-01-06T23:12:01.000Z     2  D110  major     az drive fault       5  1.000s  174.9500  45.0020  -0.0500  0.0020     0.000000     0.000000
    """
  unanchored = """
    time     line  code  severity  phrase
    unknown     3  E200  minor     encoder glitch
    """
  stdout = faults_report(summary, anchored, unanchored)
  expect sort_log(input, one_pass, table_with_clears)
    == damaged_run(stdout, [(3, :no_time), (4, :bad_record)])
}

test "episodes are made from the window's faults and clears alone" {
  input = """
    2027-01-06T23:09:40Z az drive fault
    2027-01-06T23:09:55Z az drive fault
    2027-01-06T23:10:09Z POINT cmd 172 45 0.01 0 act 171.75 45.002 0.01 0
    2027-01-06T23:10:10Z az drive fault
    2027-01-06T23:10:20Z az drive fault
    2027-01-06T23:10:25Z az drive fault cleared
    2027-01-06T23:19:49Z POINT cmd 189 45 0.01 0 act 189.04 45.002 0.01 0
    2027-01-06T23:19:50Z encoder glitch
    2027-01-06T23:20:04Z POINT cmd 190 45 0.01 0 act 190.5 45.002 0.01 0
    2027-01-06T23:20:05Z encoder glitch
    2027-01-06T23:20:06Z encoder glitch cleared

    """
  summary = """
    Window: from 2027-01-06T23:10:00.000Z to 2027-01-06T23:20:00.000Z
    11 lines (0 damaged), 2 pointing records, 3 faults (1 unanchored), 2 episodes
    """
  episodes = """
    time                      line  code  severity  phrase          faults  unanchored     span  cleared        az       el   az_err  el_err
    2027-01-06T23:10:10.000Z     4  D110  major     az drive fault       2           1  10.000s  15.000s  171.7500  45.0020  -0.2500  0.0020
    2027-01-06T23:19:50.000Z     8  E200  minor     encoder glitch       1           0   0.000s        -  189.0400  45.0020   0.0400  0.0020
    """
  stdout = episodes_report(summary, episodes)
  expect sort_log(input, "--episodes {one_pass}", table_with_clears) == clean_run(stdout)
}

test "a window with nothing in it is no error" {
  summary = """
    Window: from 2027-01-06T23:15:00.250Z to 2027-01-06T23:16:00.000001Z
    10 lines (0 damaged), 0 pointing records, 0 faults (0 unanchored), 0 episodes
    """
  stdout = episodes_report(summary)
  options = "--episodes --from 2027-01-06T23:15:00.25Z --to 2027-01-06T23:16:00.000001Z"
  expect sort_log(night_of_passes, options, table_with_clears) == clean_run(stdout)
}

test "a fault keeps a record from just before the window, which isn't counted" {
  input = """
    2027-01-06T23:09:58Z POINT cmd 170 45 0.01 0 act 169.75 45.5 0.01 0
    2027-01-06T23:10:00Z drive fault
    2027-01-06T23:10:00.000001Z drive fault

    """
  summary = "3 lines (0 damaged), 0 pointing records, 2 faults (1 unanchored)"
  faults = sort_log(input, one_pass, table_with_clears).stdout.lines()
  expect faults[1] == summary
  expect faults[2..] == sort_log(input, phrases: table_with_clears).stdout.lines()[1..]

  episodes = sort_log(input, "--episodes {one_pass}", table_with_clears).stdout.lines()
  expect episodes[1] == "{summary}, 1 episode"
  expect episodes[5..].map(row => phrases.single_spaced(row)) == [
    "2027-01-06T23:10:00.000Z 2 D100 minor drive fault 2 1 0.000s - 169.7500 45.5000 -0.2500 0.5000",
  ]
}

test "a window's time that isn't like a log line's gives the exit code 2" {
  option = each("--from", "--to")
  text = each("23:10:00", "2027-01-06", "", "2027-01-06 23:10:00 +0200", "2027-01-06T23:10:00Z x")
  run = sort_log(night_of_passes, "{option} '{text}'", table_with_clears)
  expect run.exit_code == 2 and run.stdout == "" and run.stderr.contains(option)
}

test "a --from that isn't earlier than --to gives the exit code 2" {
  (from, to) = each(
    ("2027-01-07T01:10:00+02:00", "2027-01-06T23:10:00Z"),
    ("2027-01-06T23:10:00.000001Z", "2027-01-06T23:10:00Z"),
    ("2027-01-06T23:10:00.0000001Z", "2027-01-06T23:10:00.0000009Z"),
  )
  expect sort_log(night_of_passes, "--from {from} --to {to}", table_with_clears)
    == refused_run("--from has to be earlier than --to (see --help)")
}

test "the last --from and the last --to count" {
  earlier = "--from 2027-01-08T00:00:00Z --to 2027-01-05T00:00:00Z"
  expect sort_log(night_of_passes, "{earlier} {one_pass}", table_with_clears)
    == sort_log(night_of_passes, one_pass, table_with_clears)
}

// A power cut leaves these.
test "a zeroed block is named, and a fault after it doesn't get the time before it" {
  zeros = "\0".repeat(each(1, 64, 4096))
  input = """
    2027-01-06T23:00:00Z POINT cmd 1 2 0 0 act 1.5 2.5 0 0
    2027-01-06T23:00:01Z encoder glitch, trac{zeros}CU: az drive fault latched
    2027-01-06T23:00:01.5Z ACU: tr{zeros}2027-01-06T23:00:02Z el drive fault\0 drive fault
    2027-01-06T23:00:03Z stowing{zeros}
    """
  summary = "4 lines (3 damaged), 1 pointing record, 4 faults (2 unanchored)"
  anchored = """
    time                      line  code  severity  phrase          record     age      az      el  az_err  el_err  az_rate_err  el_rate_err
    2027-01-06T23:00:01.000Z     2  E200  minor     encoder glitch       1  1.000s  1.5000  2.5000  0.5000  0.5000     0.000000     0.000000
    2027-01-06T23:00:02.000Z     3  D120  major     el drive fault       1  2.000s  1.5000  2.5000  0.5000  0.5000     0.000000     0.000000
    """
  unanchored = """
    time     line  code  severity  phrase
    unknown     2  D111  critical  az drive fault latched
    unknown     3  D100  minor     drive fault
    """
  stdout = faults_report(summary, anchored, unanchored)
  expect sort_log(input) == damaged_run(stdout, [(2, :zeroed), (3, :run_on), (4, :zeroed)])
}

test "after a zeroed block, a clear does nothing and a fault is in any window" {
  zeros = "\0".repeat(32)
  input = """
    2027-01-06T23:00:00Z POINT cmd 1 2 0 0 act 1.5 2.5 0 0
    2027-01-06T23:00:01Z az drive fault
    2027-01-06T23:00:02Z ACU: tr{zeros}U: az drive fault cleared
    2027-01-06T23:30:00Z ACU: tr{zeros}U: az drive fault

    """
  summary = """
    Window: to 2027-01-06T23:10:00.000Z
    4 lines (2 damaged), 1 pointing record, 2 faults (1 unanchored), 2 episodes
    """
  episodes = """
    time                      line  code  severity  phrase          faults  unanchored    span  cleared      az      el  az_err  el_err
    2027-01-06T23:00:01.000Z     2  D110  major     az drive fault       1           0  0.000s        -  1.5000  2.5000  0.5000  0.5000
    unknown                      4  D110  major     az drive fault       1           1       -        -       -       -       -       -
    """
  stdout = episodes_report(summary, episodes)
  expect sort_log(input, "--episodes --to 2027-01-06T23:10:00Z", table_with_clears)
    == damaged_run(stdout, [(3, :zeroed), (4, :zeroed)])
}

test "an offset after a space isn't read as UTC when punctuation follows it" {
  input = """
    2027-01-06T23:00:00Z POINT cmd 1 2 0 0 act 1.5 2.5 0 0
    2027-01-06 23:00:01 +0200: az drive fault
    2027-01-06 23:00:01 -05:00, el drive fault
    2027-01-06T23:00:01 +0200|drive fault
    2027-01-06 23:00:01 +0000: encoder glitch
    2027-01-06 23:00:01 +1200rpm, drive fault
    2027-01-06T23:00:02Z +0200: az drive fault latched

    """
  summary = "7 lines (3 damaged), 1 pointing record, 6 faults (3 unanchored)"
  anchored = """
    time                      line  code  severity  phrase                  record     age      az      el  az_err  el_err  az_rate_err  el_rate_err
    2027-01-06T23:00:01.000Z     5  E200  minor     encoder glitch               1  1.000s  1.5000  2.5000  0.5000  0.5000     0.000000     0.000000
    2027-01-06T23:00:01.000Z     6  D100  minor     drive fault                  1  1.000s  1.5000  2.5000  0.5000  0.5000     0.000000     0.000000
    2027-01-06T23:00:02.000Z     7  D111  critical  az drive fault latched       1  2.000s  1.5000  2.5000  0.5000  0.5000     0.000000     0.000000
    """
  unanchored = """
    time     line  code  severity  phrase
    unknown     2  D110  major     az drive fault
    unknown     3  D120  major     el drive fault
    unknown     4  D100  minor     drive fault
    """
  stdout = faults_report(summary, anchored, unanchored)
  expect sort_log(input) == damaged_run(stdout, [(2, :no_time), (3, :no_time), (4, :no_time)])
}

test "an unseen character in the table or the log hides no fault and no record" {
  table_text = """
    code,severity,phrase
    D100,minor,drive fault
    D111,critical,az drive fault latched
    E200,minor,en\u{ad}coder glitch\u{200b}

    """
  input = """
    \u{feff}2027-01-06T23:00:00Z POINT cmd 1 2 0 0 act 1.5 2.5 0 0
    2027-01-06T23:00:01Z az\u{200b} drive fault lat\u{2060}ched
    \u{200b}
    \u{feff}2027-01-06T23:10:00Z POINT cmd 90 45 0 0 act 90.25 45 0 0
    \u{200e}2027-01-06\u{200f} 23:10:01 encoder glitch

    """
  summary = "5 lines (0 damaged), 2 pointing records, 2 faults (0 unanchored)"
  anchored = """
    time                      line  code  severity  phrase                  record     age       az       el  az_err  el_err  az_rate_err  el_rate_err
    2027-01-06T23:00:01.000Z     2  D111  critical  az drive fault latched       1  1.000s   1.5000   2.5000  0.5000  0.5000     0.000000     0.000000
    2027-01-06T23:10:01.000Z     5  E200  minor     encoder glitch               4  1.000s  90.2500  45.0000  0.2500  0.0000     0.000000     0.000000
    """
  stdout = faults_report(summary, anchored)
  expect sort_log(input, phrases: table_text) == clean_run(stdout)
}

test "an unseen character may be at any byte of a line, even in another" {
  log = "\u{feff}2027-01-06T23:14:05Z az\u{a0}dr\u{ad}ive fault\r\n\r\n".bytes
  unseen = each("\u{ad}", "\u{200b}", "\u{200e}", "\u{200f}", "\u{2060}", "\u{feff}")
  expected = sort_log(log)
  expect expected.exit_code == 0 and expected.stdout.contains("D110")
  for at in 0..log.size {
    expect sort_log(concat([log[..at], unseen, log[at..]])) == expected
  }
}

test "an event may quote a time after a dash, a curly quote or an arrow" {
  input = """
    2027-01-06T23:00:00Z POINT cmd 1 2 0 0 act 1.5 2.5 0 0
    2027-01-06T23:00:01Z pass 2027-01-06T22:55:00Z–2027-01-06T23:10:00Z aborted: az drive fault
    2027-01-06T23:00:02Z pass “2027-01-06T22:55:00Z”→2027-01-06T23:10:00Z el drive fault

    """
  summary = """
    Window: from 2027-01-06T22:55:00.000Z to 2027-01-06T23:10:00.000Z
    3 lines (0 damaged), 1 pointing record, 2 faults (0 unanchored)
    """
  anchored = """
    time                      line  code  severity  phrase          record     age      az      el  az_err  el_err  az_rate_err  el_rate_err
    2027-01-06T23:00:01.000Z     2  D110  major     az drive fault       1  1.000s  1.5000  2.5000  0.5000  0.5000     0.000000     0.000000
    2027-01-06T23:00:02.000Z     3  D120  major     el drive fault       1  2.000s  1.5000  2.5000  0.5000  0.5000     0.000000     0.000000
    """
  window = "--from 2027-01-06T22:55:00Z --to 2027-01-06T23:10:00Z"
  stdout = faults_report(summary, anchored)
  expect sort_log(input, window) == clean_run(stdout)
}

test "a time after an accented letter or a garbled character starts a line" {
  input = """
    2027-01-06T23:00:00Z POINT cmd 1 2 0 0 act 1.5 2.5 0 0
    2027-01-06T23:00:01Z drive fault, frein serré2027-01-06T23:10:00Z encoder glitch
    2027-01-06T23:00:02Z brakes \u{fffd}2027-01-06T23:20:00Z el drive fault

    """
  summary = "3 lines (2 damaged), 1 pointing record, 3 faults (2 unanchored)"
  anchored = """
    time                      line  code  severity  phrase       record     age      az      el  az_err  el_err  az_rate_err  el_rate_err
    2027-01-06T23:00:01.000Z     2  D100  minor     drive fault       1  1.000s  1.5000  2.5000  0.5000  0.5000     0.000000     0.000000
    """
  unanchored = """
    time                      line  code  severity  phrase
    2027-01-06T23:10:00.000Z     2  E200  minor     encoder glitch
    2027-01-06T23:20:00.000Z     3  D120  major     el drive fault
    """
  stdout = faults_report(summary, anchored, unanchored)
  expect sort_log(input) == damaged_run(stdout, [(2, :run_on), (3, :run_on)])
}

test "a table's other columns may share a name, but its own may not" {
  input = """
    2027-01-06T23:00:00Z POINT cmd 1 2 0 0 act 1.5 2.5 0 0
    2027-01-06T23:00:01Z drive fault

    """
  summary = "2 lines (0 damaged), 1 pointing record, 1 fault (0 unanchored)"
  anchored = """
    time                      line  code  severity  phrase       record     age      az      el  az_err  el_err  az_rate_err  el_rate_err
    2027-01-06T23:00:01.000Z     2  D100  minor     drive fault       1  1.000s  1.5000  2.5000  0.5000  0.5000     0.000000     0.000000
    """
  stdout = faults_report(summary, anchored)
  with_notes = "notes,code,severity,phrase,notes,Notes\na,D100,minor,drive fault,b,c\n"
  expect sort_log(input, phrases: with_notes) == clean_run(stdout)

  repeated = "code,severity,phrase,notes,notes,Phrase\nD100,minor,drive fault,a,b,encoder glitch\n"
  expect sort_log(input, phrases: repeated)
    == refused_run("phrase table: two columns have the same name, on line 1")
}
