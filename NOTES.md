# Notes

## Rules that must always hold
1. No fault in the window is lost or listed twice. The ordinary report has each one as anchored or as unanchored. With `--episodes`, each is in exactly one episode, of its own code, so the episodes' counts add up to the summary's.
2. When one window ends where the next begins, each fault whose time is in their span is in exactly one of the two reports.
3. Where fault phrases overlap, only the longest is reported.
4. A `clear` or `ignore` phrase is never listed or counted as a fault.
5. A fault is tied to the latest pointing record at or before its time, and never to one more than two seconds older. It's unanchored only if the whole log has no such record, whatever the window.
6. Each pointing error is actual minus commanded, component by component.
7. A line that can't be read is never passed over in silence. One that holds a NUL is always named as damaged, and a pointing record with any one character changed, added or dropped is either still read as a record or named.
8. No fault takes its time from the other side of a NUL.
9. Punctuation after an offset never makes a local time pass for UTC.
10. Adding color codes, or README.md's six unseen characters, anywhere in the lines of a log that has no ESC never changes the report, the warnings or the exit code.

## Other rules
These are the ones that neither SPEC.md nor README.md gives.

### The phrase table
- A table is refused if it has the same phrase twice, whatever each counts as, or a blank code, severity or phrase where README.md doesn't allow one.
- A `clear` row may come before its code's `fault` row. An `ignore` row's code needs no `fault` row.
- If the header has `counts_as`, each row needs a cell for it, even an empty one.
- Codes and severities are compared as they're written, apart from the spaces around them, so `d110` isn't `D110`.
- A message about a row of the table names the line where that row starts.

### Lines and characters
- A line ends at LF or CR LF. A CR by itself is read as a space, unless a time follows it, which makes two lines that ran together.
- Blank lines are skipped, but counted. A line that has only color codes and unseen characters is blank, even if it's the last and has no line ending.
- In the table and the log, each of Unicode's spaces, such as the no-break space, is read as an ordinary one.
- Bytes in the log that aren't UTF-8 don't stop a line from being searched.
- Color codes are removed in one pass, so a code that only appears when another is removed stays, and damages its line.
- An unseen character in the log is dropped even from between the bytes of another character, and that one is dropped too if it's unseen. One inside a color code leaves a stray ESC.
- A time that runs into a line is known by its shape, from the year to the seconds, even if there's no such date. Lines that ran together count as one, and share its number.
- A damaged line is named once, for the first of these that it has: another line in it, no time, a malformed record, a stray ESC, a NUL.

### Times
- A time has to be followed by a space, a tab or the end of the line. One with no offset may be followed by a number such as `-5000`, which can't be an offset.
- A time with no offset isn't read if the next word has more than three characters and would finish it as another time, as in `23:00:01 .500Z`. A word with no zone, such as `.500`, is event text.
- Digits finer than a microsecond are dropped, in a window's times too, so a `--from` and a `--to` that differ only past the microsecond are refused as equal.
- A leap second can only be at 23:59:60 UTC on June 30 or December 31, and any other second 60 makes the line damaged. Since it counts as the second after it, a fault at 23:59:60.5 can be tied to a record from 00:00:00.4, and an age across a leap second is a second short.
- A window's TIME has nothing before or after it, not even a space, a color code or an unseen character, so `2027-01-06 23:10:00 +0000` is refused. Any of Unicode's spaces may stand for its `T`, as in the log.
- If `--from` or `--to` is given twice, only the last one is read.

### Records
- A record's numbers and their differences have to be finite, and have no other limits.
- A malformed record anchors nothing, so a fault may be tied to an earlier record that's still recent enough.
- Of several pointing records with the same time, the last in the log is used. A record with the fault's own time counts even if it comes after the fault in the log.

### The reports
- A phrase that appears twice in a line is two faults.
- Faults with the same time keep the log's order, and those with no time come last. So do their episodes.
- A clear on a damaged line counts, if a time was read for it.
- An episode's errors are compared by their floating-point values, so two that are equal on paper may not tie: 1.1 - 1 is larger than 0.9 - 1.
- Whole turns don't count toward an azimuth error's size, so 720.1 is smaller than 0.2. An elevation error's size is its plain absolute value.
- Angles are printed to 4 decimal places, rates to 6 and ages to 3. A half rounds away from zero, so -283.03125 gives -283.0313, and a number that rounds to zero has no sign.
- Angles and rates are rounded from their floating-point values, so a half that a float can't hold goes to the side that it was stored on: 0.00015 gives 0.0001.
