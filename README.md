# faultsort

Finds the faults in an antenna controller's log, ties each to the pointing record in the two seconds before it, and shows how far the dish was from where it was told to point. Faults with no such record are listed separately. With `--episodes`, it gives one row for each incident instead. `--from` and `--to` narrow either report to one pass.

`stet build` writes the program to tmp/main. It takes a phrase table and a log, which may also come from standard input:

    tmp/main sample/phrases.csv sample/night.log

```
7 lines (0 damaged), 3 pointing records, 4 faults (1 unanchored)

Anchored faults (errors are actual minus commanded, in deg and deg/s)
time                      line  code  severity  phrase                  record     age        az       el   az_err  el_err  az_rate_err  el_rate_err
2027-01-06T23:14:05.400Z     3  D111  critical  az drive fault latched       2  0.400s  181.2380  45.1010  -0.0120  0.0010    -0.011900    -0.000100
2027-01-06T23:14:08.000Z     5  D120  major     el drive fault               4  2.000s  181.2385  45.1005  -0.0265  0.0025    -0.015000     0.002000
2027-01-06T23:14:08.000Z     5  E200  minor     encoder glitch               4  2.000s  181.2385  45.1005  -0.0265  0.0025    -0.015000     0.002000

Unanchored faults (no pointing record in the 2s before)
time                      line  code  severity  phrase
2027-01-06T23:14:08.001Z     6  D100  minor     drive fault
```

Faults are listed in order of time, in UTC. `line` and `record` are line numbers in the log, `age` is how much older the record is than the fault, and `az` and `el` are the actual position. An azimuth error is the plain difference, with no wrap at north: commanded 359.99° and actual 0.01° give -359.98°.

## Episodes
A fault chatters until it clears. `--episodes` groups each code's faults, and prints this in place of the two tables:

```
9 lines (0 damaged), 2 pointing records, 5 faults (2 unanchored), 3 episodes

Episodes (gap 30s; errors are the worst, actual minus commanded, in deg)
time                      line  code  severity        phrase          faults  unanchored    span   cleared        az       el   az_err  el_err
2027-01-06T23:00:01.400Z     3  D110  major/critical  az drive fault       3           1  7.600s  300.000s  181.2000  45.1100  -0.2500  0.0100
2027-01-06T23:00:02.100Z     5  E200  minor           encoder glitch       1           0  0.000s         -  181.2500  45.2050  -0.2500  0.0050
2027-01-06T23:06:00.000Z     9  D100  minor           drive fault          1           1  0.000s         -         -        -        -       -
```

Each code's faults and clears are taken in order of time, then of line, then of place in the line. Other codes never affect them.
- A fault joins the episode of the fault before it, if it's at most the gap later and no clear comes between them. Otherwise it starts an episode. `--gap N` sets the gap in whole seconds, from 0 to 86400. It's 30 if left out, and needs `--episodes`.
- A clear ends its code's latest episode, however late it comes. If there's none, or that one was already cleared, it does nothing.
- A fault with no time is an episode by itself, never cleared. A clear with no time does nothing.

Episodes are in the order of their first faults. A cell with no value holds `-`.

| Column | What it holds |
|-|-|
| `time`, `line`, `code`, `phrase` | Those of the first fault. |
| `severity` | The episode's different severities, in order of appearance. |
| `faults`, `unanchored` | How many faults it has, and how many of those are unanchored. |
| `span`, `cleared` | The time from its first fault to its last, and to its clear. |
| `az`, `el` | Those of its first anchored fault. |
| `az_err`, `el_err` | The largest in size among its anchored faults, chosen separately and before rounding. The earlier fault wins a tie. An azimuth error's size is measured the short way round, so 359.9 is smaller than 0.2, but it's printed as in its fault's own row. |

## One pass
`--from TIME` and `--to TIME` narrow either report to a window of the log. Either may be left out, which leaves that end open.

    tmp/main --from 2027-01-06T23:14:06Z --to '2027-01-06 23:20:00' sample/phrases.csv sample/night.log

The report then has a line above its summary:

    Window: from 2027-01-06T23:14:06.000Z to 2027-01-06T23:20:00.000Z

TIME is written like the time of a log line, with nothing after it, and is UTC if it has no offset. `--from` has to be earlier than `--to`. The window includes `--from` and excludes `--to`, to the microsecond, and may have nothing in it.
- Only the window's faults are listed. A fault with no time is in every window.
- A fault is tied to the same record as without a window, even if that record is just before `--from`.
- Episodes are made from the window's faults and clears alone. One that began earlier starts at its first fault in the window, and one that only clears after the window isn't cleared.
- The summary counts the window's pointing records, faults and episodes, so it may have an anchored fault and no record. Its lines and damaged lines are the whole log's, as are the line numbers, the warnings and the exit code.

## The phrase table
It's a CSV file with a header. Codes and severities are any one line of text, and other columns are ignored, even if they share a name. A header that repeats `code`, `severity`, `phrase` or `counts_as`, in any case, is refused.

    code,severity,phrase
    D100,minor,drive fault
    D111,critical,az drive fault latched

It may also have a column `counts_as`, which holds `fault`, `clear` or `ignore`, in any case. Blank or absent means `fault`.

    code,severity,phrase,counts_as
    D110,major,az drive fault,
    D110,,az drive fault cleared,clear
    ,,no drive fault,ignore

A `clear` phrase says that its code's fault is over, and an `ignore` phrase is harmless. Both match and overlap like any phrase, so "no drive fault" hides "drive fault", but no report lists or counts them. Their severity may be blank, and so may an `ignore` row's code. A table is refused if it has any other `counts_as`, a `clear` whose code has no `fault` row, or no `fault` row at all.

A table is also refused if a code, a severity or a phrase holds a line break (CR or LF), which is how two stray quotes show. Other columns may hold line breaks, since notes often do. So two stray quotes in such a column aren't noticed, and the rows that they swallow are never searched for.

A phrase matches whole words within one line, whatever their spacing and the case of A to Z. A word is a run of ASCII letters and digits. Where phrases overlap, even in part, only the longest is reported. Accents and apostrophes must be written alike in the table and the log, so `can’t` doesn't find `can't`.

## The log
Each line starts with a time, and is a pointing record or a free-text event. Lines needn't be in order.

    2027-01-06T23:14:05.000Z POINT cmd 181.25 45.1 0.015 -0.002 act 181.238 45.101 0.0031 -0.0021
    2027-01-06T23:14:05.400Z ACU: AZ drive fault latched, brakes set

A time is RFC 3339. It may have a space for its `T`, its offset may also be written as `+0200` or `+02`, and it's UTC if it has no offset. An offset can't follow a space: `23:00:00 +0200` isn't read as a time, so its line is damaged. That goes for any offset but zero that's written as `+0200` or `-05:00`, whatever follows it, except an ASCII letter or digit. Any other way to write a zone after a space, such as `CET`, `UTC+2` or a short `+02`, is event text, and so is `PM`, so that time is read as UTC. `cmd` (commanded) and `act` (actual) are each followed by azimuth and elevation in degrees, and then their rates in degrees a second.

A line with no time, or with a malformed pointing record, is *damaged*. It's named on standard error, and still searched for faults. A fault with no time is unanchored.

A line is also damaged if another has run into it, as when a line ending is lost. It shows by a time that has no space, punctuation mark or symbol before it, since an event may quote a time after one of those. The marks and symbols are Unicode's categories P and S, except U+FFFD. The faults in each part get that part's own time, and no pointing record in the line is used.

A line that holds a NUL is damaged, since a power cut leaves NULs in place of what was written. It's cut at its NULs, and each part is searched. Phrases before the first NUL keep their time. A phrase after a NUL has no time, unless a new line has run in between them, as when a time comes straight after the NULs. It then has that line's time.

A terminal's color codes are removed from each line before anything else is read. A code is ESC, `[`, any run of digits, `;` and `:`, and then `m` or `K`. A line that has an ESC left in it is damaged. It's still searched, and its faults keep its time. A color code that's written out as text, such as `^[[31m`, isn't removed, and may hide a fault's first word.

Six unseen characters are then dropped, with nothing in their place: the soft hyphen (U+00AD), the zero-width space (U+200B), the marks of direction (U+200E and U+200F), the word joiner (U+2060) and the byte-order mark (U+FEFF). They're also dropped from the table, before it's read.

| Exit code | Meaning |
|-|-|
| 0 | The report was printed, with or without faults. |
| 1 | The report was printed, but the log has damaged lines. |
| 2 | The command line, the table or a file can't be used. |
| 3 | The report couldn't be written. |

## What's proved
These hold for every run that prints its report. They start from the table's rows and the text of each line of the log, and end at the values in the report's cells. Reading the files and writing those values out are only tested. Times are compared to the microsecond, and a leap second counts as the second after it.

- **Color codes.** A line that has no ESC is read the same with any color codes added to it, anywhere.
- **Unseen characters.** A line that has no ESC is read the same with any of the six added to it, anywhere. The rules below are about a line once those and its color codes are removed.
- **Phrases.** Each phrase that's kept, whatever it counts as, is in its line as whole words, and no two of them overlap. A phrase that's there as whole words is only left out for a kept one that overlaps it and is longer, or is as long and starts first.
- **No fault is lost or listed twice.** Every line is searched, apart from its time, unless it's blank or a whole pointing record. Each `fault` phrase that's kept is one fault, with that line's number and, up to its first NUL, its time. A `clear` or `ignore` phrase is never a fault. Lines that were seen to run together are searched one by one, each with its own time.
- **NULs.** A line that holds a NUL is always named as damaged, and is never used as a pointing record. Each part between NULs is searched. A phrase after a NUL has no time, unless a new line was seen to run in between them.
- **Rows.** Without `--episodes`, each fault in the window gets one row, as anchored or as unanchored, and each table is in order of time. The summary's counts agree with the rows, the window's records and the log's damaged lines.
- **Windows.** A report has just the faults from the window's start up to, but not including, its end, and all those with no time. When one window ends where the next begins, each fault whose time is in their span is in exactly one of the two. With both ends open, nothing is left out and there's no `Window` line. Episodes are made from the window's faults and clears, while anchors and damaged lines come from the whole log.
- **Anchors.** An anchored fault is tied to the latest record that was read with a time at or before its own, and that record is at most two seconds older. An unanchored fault has no such record.
- **Errors.** A record's eight numbers are the ones in its line, each in its place. A whole record on a line of its own, whose time was read, is refused only if a difference overflows. In a fault's own row, each error is worked out as actual minus commanded, in floating point, and goes under its own heading. An age is rounded to the nearest millisecond.
- **Episodes.** Every fault is in exactly one episode, of its own code. An episode's faults are in order of time, each at most the gap after the one before, so a fault with no time is by itself. A code's next fault starts a new episode only if it has no time, comes more than the gap later, or follows a clear.
- **Episodes' rows.** Each episode gets one row, in order of time, and their `faults` and `unanchored` add up to the summary's. `time`, `line`, `code`, `phrase`, `faults`, `unanchored`, `span` and `cleared` hold what the table of columns says.
- **Clears.** An episode is only cleared by a clear of its own code, which comes no earlier than its last fault and no later than that code's next episode. No episode has faults both before and after a clear of its code. A clear that comes after an episode's start leaves it cleared, unless that code's next episode has begun by then.
- **Times.** A time that's read is the one that the line starts with. One with no offset isn't read at all if the next word starts with an offset such as `+0200` or `-05:00`, which isn't zero and has no ASCII letter or digit straight after it.
- **Damaged lines.** Each damaged line is named on standard error, and the exit code is 1 exactly if there is one. A line that isn't blank is damaged in just these cases:
  - Another line was seen to run into it.
  - No time was read from it.
  - It looks like a pointing record, but was refused as one. It looks like one if its text starts with the word `POINT`, has `POINT cmd` with no ASCII letter straight before it, or has the word `act` with four numbers on each side.
  - It's an event with an ESC left in it.
  - It holds a NUL.

Only tested:
- reading the phrase table, and that a good table is accepted
- reading `--episodes`, `--gap`, `--from` and `--to`, and what the report's titles and `Window` line say of them
- cutting the log into lines, and passing on the whole of each one as text, which includes bytes that aren't UTF-8, a stray ESC, a NUL and which characters count as spaces beyond ASCII's
- telling a line that has run into another from a time that an event quotes, which decides the time of the faults after it
- that a good time is accepted, if it has a space for its `T` or has no offset
- that a record with one character changed, added or dropped is still read, or else named
- which record is chosen, and how faults, clears and episodes are ordered, when times are equal
- an episode's `severity`, `az`, `el`, `az_err` and `el_err`
- writing out angles, rates and their errors, with the right sign and rounding, and laying out the tables
- the exit codes 2 and 3

Both reports, standard error and the exit code are compared with a slow model, on generated tables, logs and windows.

Checked on each run: the search library checks the tables that it builds, which its proofs rely on. The report checks that a phrase that was found is in the table and that an anchored fault has a time. Those are the only places where this program's own code can panic, short of running out of memory.

Damage that leaves a well-formed line isn't noticed. That includes a changed digit, a record that's cut off inside its last number, and a line ending that's lost after a space, a punctuation mark or a symbol such as `°`, which gives the next line's faults the earlier time. A last line that's cut short may give a lesser fault, as `az drive fault lat` does.

The records and the phrases that are found are kept in memory, whatever the window. A 70 MB log of twelve hours, with 10,000 phrases, took half a second and 140 MB. A million anchored faults took 1.5 seconds and 400 MB as one episode, and 3 seconds and 1.1 GB as a million.
