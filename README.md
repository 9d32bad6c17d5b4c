# faultsort

faultsort is for an engineer who has to sort through an antenna controller's log after a bad night. It finds the faults in the log, ties each to the pointing record in the two seconds before it, and shows how far the dish was from where it was told to point. Faults with no such record are listed separately.

## A first report
You give it two files. The first is a table of the phrases to look for, such as sample/phrases.csv:

```
code,severity,phrase
D100,minor,drive fault
D110,major,az drive fault
D111,critical,az drive fault latched
D120,major,el drive fault
E200,minor,encoder glitch
```

The second is the controller's log, which mixes pointing records with free-text events. This is sample/night.log:

```
2027-01-06T23:14:04.000Z POINT cmd 181.2350 45.1020 0.0150 -0.0020 act 181.2348 45.1021 0.0150 -0.0020
2027-01-06T23:14:05.000Z POINT cmd 181.2500 45.1000 0.0150 -0.0020 act 181.2380 45.1010 0.0031 -0.0021
2027-01-06T23:14:05.400Z ACU: AZ drive fault latched, brakes set
2027-01-06T23:14:06.000Z POINT cmd 181.2650 45.0980 0.0150 -0.0020 act 181.2385 45.1005 0.0000 0.0000
2027-01-06T23:14:08.000Z ACU: el drive fault after encoder glitch
2027-01-06T23:14:08.001Z ACU: drive fault
2027-01-06T23:14:30.000Z operator: reset requested
```

Run `stet build` in this folder, which writes the program to tmp/main. Then give it the table and the log:

    tmp/main sample/phrases.csv sample/night.log

```
7 lines (0 damaged), 3 pointing records, 4 faults (1 unanchored)

Anchored faults (errors are actual minus commanded, in deg and deg/s)
time                      line  code  severity  phrase                  record     age        az       el   az_err  el_err  az_rate_err  el_rate_err
2027-01-06T23:14:05.400Z     3  D111  critical  az drive fault latched       2  0.400s  181.2380  45.1010  -0.0120  0.0010    -0.011900    -0.000100
2027-01-06T23:14:08.000Z     5  D120  major     el drive fault               4  2.000s  181.2385  45.1005  -0.0265  0.0025    -0.015000     0.002000
2027-01-06T23:14:08.000Z     5  E200  minor     encoder glitch               4  2.000s  181.2385  45.1005  -0.0265  0.0025    -0.015000     0.002000

Unanchored faults (no pointing record in the 2s before)
time                      line  code  severity  phrase
2027-01-06T23:14:08.001Z     6  D100  minor     drive fault
```

Line 3 holds three of the table's phrases, and only the longest is reported. The fault on line 6 is *unanchored*, because the last record is just over two seconds older.

Faults are listed in order of time, in UTC. `line` and `record` are line numbers in the log, `age` is how much older the record is than the fault, and `az` and `el` are the actual position. An azimuth error is the plain difference, with no wrap at north: commanded 359.99° and actual 0.01° give -359.98°.

If you leave the log out, or give `-` for it, it's read from standard input. The exit code says how the run went.

| Exit code | Meaning |
|-|-|
| 0 | The report was printed, with or without faults. |
| 1 | The report was printed, but the log has damaged lines. |
| 2 | The command line, the table or a file can't be used. |
| 3 | The report couldn't be written. |

## The phrase table
The table is a CSV file with a header, which names the columns `code`, `severity` and `phrase`. Codes and severities are any one line of text. Other columns are ignored, even if they share a name.

A phrase matches whole words within one line, whatever their spacing and the case of A to Z. A word is a run of ASCII letters and digits. Where phrases overlap, even in part, only the longest is reported, and of two with as many characters, the one that starts first. A phrase that lost an overlap hides nothing.

The table may also have a column `counts_as`, which holds `fault`, `clear` or `ignore`, in any case. Blank or absent means `fault`. This is sample/clears.csv:

```
code,severity,phrase,counts_as
D100,minor,drive fault,
D110,major,az drive fault,fault
D110,critical,az drive fault latched,FAULT
D110,,az drive fault cleared,clear
D110,,az drive reset,Clear
E200,minor,encoder glitch,
E200,,encoder glitch cleared,clear
E200,,encoder ok,clear
,,no drive fault,ignore
```

A `clear` phrase says that its code's fault is over, and an `ignore` phrase is harmless. Both match and overlap like any phrase, so "no drive fault" hides "drive fault", but no report lists or counts them. Their severity may be blank, and so may an `ignore` row's code.

A table is refused, with a message that says why, in each of these cases:
- Its header repeats `code`, `severity`, `phrase` or `counts_as`, in any case.
- It has any other `counts_as`, a `clear` whose code has no `fault` row, or no `fault` row at all.
- A code, a severity or a phrase holds a line break (CR or LF), which is how two stray quotes show. Other columns may hold line breaks, since notes often do.

## The log
Each line starts with a time, and is a pointing record or a free-text event. Lines needn't be in order.

A pointing record is the word `POINT`, then `cmd` (commanded) with four numbers, and then `act` (actual) with four more. The numbers are the azimuth and the elevation in degrees, and then their rates in degrees a second.

A time is RFC 3339. It may have a space for its `T`, its offset may also be written as `+0200` or `+02`, and it's UTC if it has no offset. Times are compared to the microsecond, and a leap second counts as the second after it.

A line that can't be read in full is *damaged*. It's named on standard error, and still searched for faults. A fault with no time is unanchored. [Damaged and untidy logs](#damaged-and-untidy-logs) has the details.

## One row for each incident
A fault chatters until it clears, as the azimuth drive's does in sample/chatter.log:

```
2027-01-06T23:00:00.000Z selftest: no drive fault
2027-01-06T23:00:01.000Z POINT cmd 181.25 45.1 0.015 0 act 181.2 45.11 0.015 0
2027-01-06T23:00:01.400Z ACU: az drive fault
2027-01-06T23:00:02.000Z POINT cmd 181.5 45.2 0.015 0 act 181.25 45.205 0.015 0
2027-01-06T23:00:02.100Z ACU: encoder glitch
2027-01-06T23:00:02.500Z ACU: AZ drive fault latched, brakes set
2027-01-06T23:00:09.000Z ACU: az drive fault
2027-01-06T23:05:01.400Z ACU: az drive fault cleared
2027-01-06T23:06:00.000Z selftest: no drive fault, drive fault
```

`--episodes` groups each code's faults, and prints a row for each group in place of the two tables:

    tmp/main --episodes sample/clears.csv sample/chatter.log

```
9 lines (0 damaged), 2 pointing records, 5 faults (2 unanchored), 3 episodes

Episodes (gap 30s; errors are the worst, actual minus commanded, in deg)
time                      line  code  severity        phrase          faults  unanchored    span   cleared        az       el   az_err  el_err
2027-01-06T23:00:01.400Z     3  D110  major/critical  az drive fault       3           1  7.600s  300.000s  181.2000  45.1100  -0.2500  0.0100
2027-01-06T23:00:02.100Z     5  E200  minor           encoder glitch       1           0  0.000s         -  181.2500  45.2050  -0.2500  0.0050
2027-01-06T23:06:00.000Z     9  D100  minor           drive fault          1           1  0.000s         -         -        -        -       -
```

Each code's faults and clears are taken in order of time, then of line, then of place in the line. Other codes never affect them.
- A fault joins the episode of the fault before it, if it's at most the gap later and no clear comes between them. Otherwise it starts an episode. `--gap N` sets the gap in whole seconds, from 0 to 86400. It's 30 if left out, and needs `--episodes`.
- A clear ends its code's latest episode, however late it comes. If there's none, or that one was already cleared, it does nothing.
- A fault with no time is an episode by itself, never cleared. A clear with no time does nothing.

Episodes are in the order of their first faults. A cell with no value holds `-`.

| Column | What it holds |
|-|-|
| `time`, `line`, `code`, `phrase` | Those of the first fault. |
| `severity` | The episode's different severities, in order of appearance. |
| `faults`, `unanchored` | How many faults it has, and how many of those are unanchored. |
| `span`, `cleared` | The time from its first fault to its last, and to its clear. |
| `az`, `el` | Those of its first anchored fault. |
| `az_err`, `el_err` | The largest in size among its anchored faults, chosen separately and before rounding. The earlier fault wins a tie. An azimuth error's size is measured the short way round, so 359.9 is smaller than 0.2, but it's printed as in its fault's own row. |

## One pass
`--from TIME` and `--to TIME` narrow either report to a window of the log, which the report's first line then gives. Either may be left out, which leaves that end open.

    tmp/main --from 2027-01-06T23:14:06Z --to '2027-01-06 23:20:00' sample/phrases.csv sample/night.log

```
Window: from 2027-01-06T23:14:06.000Z to 2027-01-06T23:20:00.000Z
7 lines (0 damaged), 1 pointing record, 3 faults (1 unanchored)

Anchored faults (errors are actual minus commanded, in deg and deg/s)
time                      line  code  severity  phrase          record     age        az       el   az_err  el_err  az_rate_err  el_rate_err
2027-01-06T23:14:08.000Z     5  D120  major     el drive fault       4  2.000s  181.2385  45.1005  -0.0265  0.0025    -0.015000     0.002000
2027-01-06T23:14:08.000Z     5  E200  minor     encoder glitch       4  2.000s  181.2385  45.1005  -0.0265  0.0025    -0.015000     0.002000

Unanchored faults (no pointing record in the 2s before)
time                      line  code  severity  phrase
2027-01-06T23:14:08.001Z     6  D100  minor     drive fault
```

TIME is written like the time of a log line, with nothing after it, and is UTC if it has no offset. `--from` has to be earlier than `--to`. The window includes `--from` and excludes `--to`, to the microsecond, and may have nothing in it.
- Only the window's faults are listed. A fault with no time is in every window.
- A fault is tied to the same record as without a window, even if that record is just before `--from`.
- Episodes are made from the window's faults and clears alone. One that began earlier starts at its first fault in the window, and one that only clears after the window isn't cleared.
- The summary counts the window's pointing records, faults and episodes, so it may have an anchored fault and no record. Its lines and damaged lines are the whole log's, as are the line numbers, the warnings and the exit code.

## Damaged and untidy logs
Two kinds of clutter are removed from each line before anything else is read, and do no harm.
- **Color codes** from a terminal go first. A code is ESC, `[`, any run of digits, `;` and `:`, and then `m` or `K`.
- **Six unseen characters** are then dropped, with nothing in their place: the soft hyphen (U+00AD), the zero-width space (U+200B), the marks of direction (U+200E and U+200F), the word joiner (U+2060) and the byte-order mark (U+FEFF). They're also dropped from the table, before it's read.

A line that isn't blank is damaged in just these five cases.
1. **Another line has run into it,** as when a line ending is lost. That shows by a time that has no space, punctuation mark or symbol before it, since an event may quote a time after one of those. The marks and symbols are Unicode's categories P and S, except U+FFFD. The faults in each part get that part's own time, and no pointing record in the line is used.
2. **No time can be read at its start.** An offset can't follow a space, so `23:00:00 +0200` isn't read as a time. That goes for any offset but zero that's written as `+0200` or `-05:00`, whatever follows it, except an ASCII letter or digit.
3. **It looks like a pointing record, but isn't a whole one.** It looks like one if its text after the time starts with the word `POINT`, has `POINT cmd` with no ASCII letter straight before it, or has the word `act` with four numbers on each side, however those are spaced.
4. **It's an event with an ESC left in it.** Its faults keep its time.
5. **It holds a NUL,** since a power cut leaves NULs in place of what was written. It's cut at its NULs, and each part is searched. Phrases before the first NUL keep their time. A phrase after a NUL has no time, unless a new line has run in between them, as when a time comes straight after the NULs. It then has that line's time.

## Limits
The program gives no warning of any of these.
- **Damage that leaves a well-formed line isn't noticed.** That includes a changed digit, and a record that's cut off inside its last number. A last line that's cut short may give a lesser fault, as `az drive fault lat` does.
- **A line ending that's lost after a space, a punctuation mark or a symbol** such as `°` gives the next line's faults the earlier time.
- **A zone after a space is event text,** unless it's written like `+0200` or `-05:00`. So a time that's followed by `CET`, `UTC+2`, a short `+02` or `PM` is read as UTC.
- **Accents and apostrophes must be written alike** in the table and the log, so `can’t` doesn't find `can't`.
- **A color code that's written out as text,** such as `^[[31m`, isn't removed, and may hide a fault's first word.
- **Two stray quotes in one of the table's other columns** swallow the rows between them, which are then never searched for.

The records and the phrases that are found are kept in memory, whatever the window. A 70 MB log of twelve hours, with 10,000 phrases, took half a second and 140 MB. A million anchored faults took a second and 300 MB as one episode, and 2 seconds and 1 GB as a million.

## What's proved
In short, it's proved that no fault is lost or listed twice, that the longest phrase wins, that each fault is tied to the right record, and that each error is actual minus commanded. The proofs hold for every run that prints its report. They start from the table's rows and the text of each line of the log, and end at the values in the report's cells. Reading the files and writing those values out are only tested.

### Reading a line
- A line that has no ESC is read the same with any color codes added to it, anywhere. The same goes for any of the six unseen characters. The rules below are about a line once both are removed.
- A time that's read is the one that the line starts with. One with no offset isn't read at all if the next word starts with an offset, as the second case of damage describes.
- A record's eight numbers are the ones in its line, each in its place. A whole record on a line of its own, whose time was read, is refused only if a difference overflows.
- A line that isn't blank is damaged in just these cases: another was seen to run into it, no time was read from it, it looks like a record but was refused as one, it's an event with an ESC left in it, or it holds a NUL. A line that holds a NUL is never used as a record.
- Each damaged line is named on standard error, and the exit code is 1 exactly if there is one.

### Finding faults
- Every line is searched, apart from its time, unless it's blank or a whole pointing record. Lines that were seen to run together are searched one by one, each with its own time, and each part between NULs is searched.
- Each phrase that's kept, whatever it counts as, is in its line as whole words, and no two of them overlap. A phrase that's there as whole words is only left out for a kept one that overlaps it and is longer, or is as long and starts first.
- Each `fault` phrase that's kept is one fault, and a `clear` or `ignore` phrase never is.
- A fault has its line's number and, up to the first NUL, its line's time. After a NUL it has no time, unless a new line was seen to run in between them.

### The ordinary report
- Each fault in the window gets one row, as anchored or as unanchored, and each table is in order of time.
- An anchored fault is tied to the latest record that was read with a time at or before its own, and that record is at most two seconds older. An unanchored fault has no such record.
- Each error is worked out as actual minus commanded, in floating point, and goes under its own heading. An age is rounded to the nearest millisecond.
- The summary's counts agree with the rows, the window's records and the log's damaged lines.

### Episodes
- Every fault is in exactly one episode, of its own code. An episode's faults are in order of time, each at most the gap after the one before, so a fault with no time is by itself.
- A code's next fault starts a new episode only if it has no time, comes more than the gap later, or follows a clear.
- An episode is only cleared by a clear of its own code, which comes no earlier than its last fault and no later than that code's next episode.
- No episode has faults both before and after a clear of its code. A clear that comes after an episode's start leaves it cleared, unless that code's next episode has begun by then.
- Each episode gets one row, in order of time, and their `faults` and `unanchored` add up to the summary's. `time`, `line`, `code`, `phrase`, `faults`, `unanchored`, `span` and `cleared` hold what the table of columns says.

### Windows
- A report has just the faults from the window's start up to, but not including, its end, and all those with no time. With both ends open, nothing is left out and there's no `Window` line.
- When one window ends where the next begins, each fault whose time is in their span is in exactly one of the two.
- Episodes are made from the window's faults and clears, while anchors and damaged lines come from the whole log.

### Checked on each run
The search library checks the tables that it builds, which its proofs rely on. The report checks that a phrase that was found is in the table and that an anchored fault has a time. Those are the only places where this program's own code can panic, short of running out of memory.

## What's only tested
Both reports, standard error and the exit code are compared with a slow model, on generated tables, logs and windows. These jobs have tests, and no proof:
- reading the phrase table, and that a good table is accepted
- reading `--episodes`, `--gap`, `--from` and `--to`, and what the report's titles and `Window` line say of them
- cutting the log into lines, and passing on the whole of each one as text, which includes bytes that aren't UTF-8, a stray ESC, a NUL and which characters count as spaces beyond ASCII's
- telling a line that has run into another from a time that an event quotes, which decides the time of the faults after it
- that a good time is accepted, if it has a space for its `T` or has no offset
- that a record with one character changed, added or dropped is still read, or else named
- which record is chosen, and how faults, clears and episodes are ordered, when times are equal
- an episode's `severity`, `az`, `el`, `az_err` and `el_err`
- writing out angles, rates and their errors, with the right sign and rounding, and laying out the tables
- the exit codes 2 and 3

`stet prove` checks the proofs, and `stet test --scripts` runs the tests. NOTES.md has the rules that must always hold, and the finer ones that this page leaves out.
