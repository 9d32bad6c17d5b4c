// What the program makes of a phrase table, and how it refuses one.
import server/scenarios
import ./tool { clean_run, faults_report, refused_run, sample_log, sort_log }

with scenarios

test "a table's other columns may hold line breaks" {
  table_text = """
    code,severity,phrase,note
    D100,minor,drive fault,"Reset the drive.
    Then check the brakes."
    E200,minor,encoder glitch,

    """
  summary = "1 line (0 damaged), 0 pointing records, 2 faults (2 unanchored)"
  unanchored = """
    time                      line  code  severity  phrase
    2027-01-06T23:14:04.000Z     1  D100  minor     drive fault
    2027-01-06T23:14:04.000Z     1  E200  minor     encoder glitch
    """
  stdout = faults_report(summary, unanchored: unanchored)
  expect sort_log("2027-01-06T23:14:04Z drive fault, encoder glitch\n", phrases: table_text)
    == clean_run(stdout)
}

test "a table's other columns may share a name, but its own may not" {
  input = """
    2027-01-06T23:00:00Z POINT cmd 1 2 0 0 act 1.5 2.5 0 0
    2027-01-06T23:00:01Z drive fault

    """
  summary = "2 lines (0 damaged), 1 pointing record, 1 fault (0 unanchored)"
  anchored = """
    time                      line  code  severity  phrase       record     age      az      el  az_err  el_err  az_rate_err  el_rate_err
    2027-01-06T23:00:01.000Z     2  D100  minor     drive fault       1  1.000s  1.5000  2.5000  0.5000  0.5000     0.000000     0.000000
    """
  stdout = faults_report(summary, anchored)
  with_notes = "notes,code,severity,phrase,notes,Notes\na,D100,minor,drive fault,b,c\n"
  expect sort_log(input, phrases: with_notes) == clean_run(stdout)

  repeated = "code,severity,phrase,notes,notes,Phrase\nD100,minor,drive fault,a,b,encoder glitch\n"
  expect sort_log(input, phrases: repeated)
    == refused_run("phrase table: two columns have the same name, on line 1")
}

test "a table that's refused says why" {
  (table_text, why) = each(
    ("code,severity,phrase\n", "the table has no phrases"),
    ("code,severity,phrase\nA,,stall\n", "line 2: the severity is blank"),
    ("code,severity,phrase,counts_as\n,,stall,ignore\n", "the table has no fault row"),
    (
      "code,severity,phrase,counts_as\nA,minor,stall,warning\n",
      "line 2: counts_as has to be fault, clear, ignore or blank",
    ),
  )
  expect sort_log(sample_log, phrases: table_text) == refused_run("phrase table: {why}")
}

test "a refusal names the rows' own lines, even after a header that takes several" {
  table_text = """
    \r
    "Code\r
    ",notes, Severity ,"see\r
    also",PHRASE,Notes\r
    D100,a,minor,,drive fault,b\r
    \r
    D101,"c\r
    d",major,,Drive  Fault,e\r

    """
  expect sort_log("2027-01-06T23:00:01Z drive fault\n", phrases: table_text)
    == refused_run("phrase table: line 7: this phrase is already on line 5")
}

test "a clear whose code has no fault row refuses the table" {
  table_text = """
    code,severity,phrase,counts_as
    D110,,az drive reset,clear
    D110,major,az drive fault,
    E20,,encoder ok,clear
    E200,minor,encoder glitch,

    """
  expect sort_log("2027-01-06T23:00:00.000Z encoder glitch\n", phrases: table_text)
    == refused_run("phrase table: line 4: this clear's code has no fault row")
}

test "a table whose rows were joined by two stray quotes is refused" {
  (rows, why) = each(
    (
      "W300,major,wind stow\nD100,minor,\"drive fault\nE200,minor,encoder glitch\"\n",
      "line 3: the phrase has a line break in it, so look for a stray quote",
    ),
    (
      "\"D100,minor,drive fault\nE200\",minor,encoder glitch\n",
      "line 2: the code has a line break in it, so look for a stray quote",
    ),
  )
  expect sort_log("2027-01-06T23:14:04Z drive fault\n", phrases: "code,severity,phrase\n{rows}")
    == refused_run("phrase table: {why}")
}
