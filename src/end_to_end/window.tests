// Both reports, narrowed by --from and --to.
import server/scenarios
import ./tool {
  clean_run, damaged_run, episodes_report, faults_report, refused_run, sort_log, table_with_clears,
}
import ../spacing

with scenarios

const night_of_passes = """
  2027-01-06T23:05:00Z POINT cmd 170 45 0.01 0 act 169.99 45.002 0.01 0
  2027-01-06T23:05:00.500Z encoder glitch
  2027-01-06T23:09:59.999999Z drive fault
  2027-01-06T23:10:00Z az drive fault
  2027-01-06T23:14:05Z POINT cmd 181.25 45 0.01 0 act 181.238 45.002 0.01 0
  2027-01-06T23:14:05.400Z ACU: az drive fault
  2027-01-06T23:19:59.999999Z encoder glitch
  2027-01-06T23:20:00Z POINT cmd 190 45 0.01 0 act 190.02 45.002 0.01 0
  2027-01-06T23:20:00Z drive fault
  2027-01-06T23:25:00Z POINT cmd 195 45 0.01 0 act 195.03 45.002 0.01 0

  """

const one_pass = "--from 2027-01-06T23:10:00Z --to 2027-01-06T23:20:00Z"

test "a window includes --from and excludes --to, to the microsecond" {
  summary = """
    Window: from 2027-01-06T23:10:00.000Z to 2027-01-06T23:20:00.000Z
    10 lines (0 damaged), 1 pointing record, 3 faults (2 unanchored)
    """
  anchored = """
    time                      line  code  severity  phrase          record     age        az       el   az_err  el_err  az_rate_err  el_rate_err
    2027-01-06T23:14:05.400Z     6  D110  major     az drive fault       5  0.400s  181.2380  45.0020  -0.0120  0.0020     0.000000     0.000000
    """
  unanchored = """
    time                         line  code  severity  phrase
    2027-01-06T23:10:00.000Z        4  D110  major     az drive fault
    2027-01-06T23:19:59.999999Z     7  E200  minor     encoder glitch
    """
  stdout = faults_report(summary, anchored, unanchored)
  expect sort_log(night_of_passes, one_pass, table_with_clears) == clean_run(stdout)
}

test "--from alone leaves the end open, and may have an offset" {
  summary = """
    Window: from 2027-01-06T23:20:00.000Z
    10 lines (0 damaged), 2 pointing records, 1 fault (0 unanchored)
    """
  anchored = """
    time                      line  code  severity  phrase       record     age        az       el  az_err  el_err  az_rate_err  el_rate_err
    2027-01-06T23:20:00.000Z     9  D100  minor     drive fault       8  0.000s  190.0200  45.0020  0.0200  0.0020     0.000000     0.000000
    """
  stdout = faults_report(summary, anchored)
  expect sort_log(night_of_passes, "--from 2027-01-07T01:20:00+02:00", table_with_clears)
    == clean_run(stdout)
}

test "--to alone leaves the start open, and is UTC with no offset" {
  summary = """
    Window: to 2027-01-06T23:10:00.000Z
    10 lines (0 damaged), 1 pointing record, 2 faults (1 unanchored)
    """
  anchored = """
    time                      line  code  severity  phrase          record     age        az       el   az_err  el_err  az_rate_err  el_rate_err
    2027-01-06T23:05:00.500Z     2  E200  minor     encoder glitch       1  0.500s  169.9900  45.0020  -0.0100  0.0020     0.000000     0.000000
    """
  unanchored = """
    time                         line  code  severity  phrase
    2027-01-06T23:09:59.999999Z     3  D100  minor     drive fault
    """
  stdout = faults_report(summary, anchored, unanchored)
  expect sort_log(night_of_passes, "--to '2027-01-06 23:10:00'", table_with_clears)
    == clean_run(stdout)
}

test "a fault with no time is in any window, and damage outside it is still named" {
  input = """
    2027-01-06T23:30:00Z drive fault
    2027-01-06T23:12:01Z az drive fault
    garbled encoder glitch
    2027-01-06T23:00:00Z POINT cmd 1 2 drive fault
    2027-01-06T23:12:00Z POINT cmd 175 45 0.01 0 act 174.95 45.002 0.01 0
    2027-01-06T23:40:00Z POINT cmd 200 45 0.01 0 act 200 45.002 0.01 0

    """
  summary = """
    Window: from 2027-01-06T23:10:00.000Z to 2027-01-06T23:20:00.000Z
    6 lines (2 damaged), 1 pointing record, 2 faults (1 unanchored)
    """
  anchored = """
    time                      line  code  severity  phrase          record     age        az       el   az_err  el_err  az_rate_err  el_rate_err
    2027-01-06T23:12:01.000Z     2  D110  major     az drive fault       5  1.000s  174.9500  45.0020  -0.0500  0.0020     0.000000     0.000000
    """
  unanchored = """
    time     line  code  severity  phrase
    unknown     3  E200  minor     encoder glitch
    """
  stdout = faults_report(summary, anchored, unanchored)
  expect sort_log(input, one_pass, table_with_clears)
    == damaged_run(stdout, [(3, :no_time), (4, :bad_record)])
}

test "episodes are made from the window's faults and clears alone" {
  input = """
    2027-01-06T23:09:40Z az drive fault
    2027-01-06T23:09:55Z az drive fault
    2027-01-06T23:10:09Z POINT cmd 172 45 0.01 0 act 171.75 45.002 0.01 0
    2027-01-06T23:10:10Z az drive fault
    2027-01-06T23:10:20Z az drive fault
    2027-01-06T23:10:25Z az drive fault cleared
    2027-01-06T23:19:49Z POINT cmd 189 45 0.01 0 act 189.04 45.002 0.01 0
    2027-01-06T23:19:50Z encoder glitch
    2027-01-06T23:20:04Z POINT cmd 190 45 0.01 0 act 190.5 45.002 0.01 0
    2027-01-06T23:20:05Z encoder glitch
    2027-01-06T23:20:06Z encoder glitch cleared

    """
  summary = """
    Window: from 2027-01-06T23:10:00.000Z to 2027-01-06T23:20:00.000Z
    11 lines (0 damaged), 2 pointing records, 3 faults (1 unanchored), 2 episodes
    """
  episodes = """
    time                      line  code  severity  phrase          faults  unanchored     span  cleared        az       el   az_err  el_err
    2027-01-06T23:10:10.000Z     4  D110  major     az drive fault       2           1  10.000s  15.000s  171.7500  45.0020  -0.2500  0.0020
    2027-01-06T23:19:50.000Z     8  E200  minor     encoder glitch       1           0   0.000s        -  189.0400  45.0020   0.0400  0.0020
    """
  stdout = episodes_report(summary, episodes)
  expect sort_log(input, "--episodes {one_pass}", table_with_clears) == clean_run(stdout)
}

test "a window with nothing in it is no error" {
  summary = """
    Window: from 2027-01-06T23:15:00.250Z to 2027-01-06T23:16:00.000001Z
    10 lines (0 damaged), 0 pointing records, 0 faults (0 unanchored), 0 episodes
    """
  stdout = episodes_report(summary)
  options = "--episodes --from 2027-01-06T23:15:00.25Z --to 2027-01-06T23:16:00.000001Z"
  expect sort_log(night_of_passes, options, table_with_clears) == clean_run(stdout)
}

test "a fault keeps a record from just before the window, which isn't counted" {
  input = """
    2027-01-06T23:09:58Z POINT cmd 170 45 0.01 0 act 169.75 45.5 0.01 0
    2027-01-06T23:10:00Z drive fault
    2027-01-06T23:10:00.000001Z drive fault

    """
  summary = "3 lines (0 damaged), 0 pointing records, 2 faults (1 unanchored)"
  faults = sort_log(input, one_pass, table_with_clears).stdout.lines()
  expect faults[1] == summary
  expect faults[2..] == sort_log(input, phrases: table_with_clears).stdout.lines()[1..]

  episodes = sort_log(input, "--episodes {one_pass}", table_with_clears).stdout.lines()
  expect episodes[1] == "{summary}, 1 episode"
  expect episodes[5..].map(row => spacing.single_spaced(row)) == [
    "2027-01-06T23:10:00.000Z 2 D100 minor drive fault 2 1 0.000s - 169.7500 45.5000 -0.2500 0.5000",
  ]
}

test "a window's time that isn't like a log line's gives the exit code 2" {
  option = each("--from", "--to")
  text = each("23:10:00", "2027-01-06", "", "2027-01-06 23:10:00 +0200", "2027-01-06T23:10:00Z x")
  run = sort_log(night_of_passes, "{option} '{text}'", table_with_clears)
  expect run.exit_code == 2 and run.stdout == "" and run.stderr.contains(option)
}

test "a --from that isn't earlier than --to gives the exit code 2" {
  (from, to) = each(
    ("2027-01-07T01:10:00+02:00", "2027-01-06T23:10:00Z"),
    ("2027-01-06T23:10:00.000001Z", "2027-01-06T23:10:00Z"),
    ("2027-01-06T23:10:00.0000001Z", "2027-01-06T23:10:00.0000009Z"),
  )
  expect sort_log(night_of_passes, "--from {from} --to {to}", table_with_clears)
    == refused_run("--from has to be earlier than --to (see --help)")
}

test "the last --from and the last --to count" {
  earlier = "--from 2027-01-08T00:00:00Z --to 2027-01-05T00:00:00Z"
  expect sort_log(night_of_passes, "{earlier} {one_pass}", table_with_clears)
    == sort_log(night_of_passes, one_pass, table_with_clears)
}
