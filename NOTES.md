# Notes

## Open questions
None.

## Rules that must always hold
1. No fault in the window is lost or listed twice. Each is either tied to a pointing record or listed as unanchored.
2. Where fault phrases overlap, only the longest is reported.
3. A fault is tied to the latest pointing record at or before its time, and never to one more than two seconds older.
4. A fault is unanchored only if the whole log has no such record, whatever the window.
5. Each pointing error is actual minus commanded, component by component.
6. A line that can't be read is never passed over in silence.
7. Adding color codes anywhere in the lines of a log that has no ESC never changes the report, the warnings or the exit code.
8. A pointing record with any one character changed, added or dropped is either still read as a record or named as damaged.
9. A `clear` or `ignore` phrase is never listed or counted as a fault.
10. Every fault of the ordinary report is in exactly one episode, of its own code, so the episodes' counts add up to the summary's.
11. When one window ends where the next begins, each fault whose time is in their span is in exactly one of the two reports.
12. Without `--from` and `--to`, the window is the whole log, and the report has no `Window` line.
13. A line that holds a NUL is always named as damaged, and no fault takes its time from the other side of a NUL.
14. Punctuation after an offset never makes a local time pass for UTC.
15. Adding README.md's six unseen characters anywhere in the lines of a log that has no ESC never changes the report, the warnings or the exit code.

## Other rules
- Of two overlapping phrases with the same number of characters, the one that starts first is reported.
- A phrase that lost an overlap hides nothing. If A overlaps B and B overlaps C, each longer than the next, and C is clear of A, then A and C are both reported.
- A word is a run of ASCII letters and digits, so "ACU_fault" has the word "fault". A phrase never matches part of a word, so "drive faulted" needs its own row in the table.
- A phrase that appears twice in a line is two faults.
- A table is refused if it has the same phrase twice, whatever each counts as, or a blank code, severity or phrase where README.md doesn't allow one. Phrases may share a code.
- A `clear` row may come before its code's `fault` row. An `ignore` row's code needs no `fault` row.
- If the header has `counts_as`, each row needs a cell for it, even an empty one.
- Codes and severities are compared as they're written, apart from the spaces around them, so `d110` isn't `D110`.
- A message about a row of the table names the line where that row starts.
- Of several pointing records with the same time, the last in the log is used. A record with the fault's own time counts even if it comes after the fault in the log.
- Faults with the same time keep the log's order, and those with no time come last. So do their episodes.
- A clear on a damaged line counts, if a time was read for it.
- The gap is compared to the microsecond, so a fault that's 30.000001s after the one before starts a new episode.
- An episode's errors are compared by their floating-point values, so two that are equal on paper may not tie: 1.1 - 1 is larger than 0.9 - 1.
- Whole turns don't count toward an azimuth error's size, so 720.1 is smaller than 0.2. An elevation error's size is its plain absolute value.
- A window's TIME has nothing before or after it, not even a space, a color code or an unseen character, so `2027-01-06 23:10:00 +0000` is refused. Any of Unicode's spaces may stand for its `T`, as in the log.
- A window's times are read like the log's before they're compared, so two that differ only past the microsecond are refused as equal.
- If `--from` or `--to` is given twice, only the last one is read.
- In the table and the log, each of Unicode's spaces, such as the no-break space, is read as an ordinary one.
- A time has to be followed by a space, a tab or the end of the line. One with no offset may be followed by `+0000`, which leaves no doubt about it, or by a number such as `-5000`, which can't be an offset.
- Times are read to the microsecond, and finer digits are dropped. A leap second is read as the second after it. It can only be at 23:59:60 UTC on June 30 or December 31, and any other second 60 makes the line damaged. So a fault at 23:59:60.5 can be tied to a record from 00:00:00.4, and an age across a leap second is a second short.
- A line is taken for a pointing record if its first word after the time is `POINT`, if it contains `POINT cmd` with no ASCII letter straight before it, or if it has the word `act` with four numbers straight before it and four straight after, however those are spaced. If it's malformed it anchors nothing, so a fault may be tied to an earlier record that's still recent enough.
- A record's numbers and their differences have to be finite, and have no other limits.
- A pointing record that's whole isn't searched for phrases.
- A line ends at LF or CR LF. A CR by itself is read as a space, unless a time follows it, which makes two lines that ran together.
- A time that runs into a line is known by its shape, from the year to the seconds, even if there's no such date. Lines that ran together count as one, and share its number.
- Color codes are removed in one pass, so a code that only appears when another is removed stays, and damages its line.
- A damaged line is named once, for the first of these that it has: another line in it, no time, a malformed record, a stray ESC, a NUL.
- Blank lines are skipped, but counted. A line that has only color codes and unseen characters is blank, even if it's the last and has no line ending.
- An unseen character in the log is dropped even from between the bytes of another character, and that one is dropped too if it's unseen. One inside a color code leaves a stray ESC.
- Bytes in the log that aren't UTF-8 don't stop a line from being searched.
- Angles are printed to 4 decimal places, rates to 6 and ages to 3. A half rounds away from zero, so -283.03125 gives -283.0313, and a number that rounds to zero has no sign.
- Angles and rates are rounded from their floating-point values, so a half that a float can't hold goes to the side that it was stored on: 0.00015 gives 0.0001.
