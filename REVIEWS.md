# Reviews

## 2027-01-07, at ffe6cbf
No new bug. This review looked where the one below didn't. The code is the same as it was then, and that review's three bugs are still there. The table is sample/phrases.csv unless one is given.

### For the owner to decide
The documents allow each of these, but each could hurt, worst first. All give exit code 0 and no warning.
- **A zeroed block, as a power cut or a bad disk leaves, isn't noticed if it starts and ends inside events.** README.md says that damage that leaves a well-formed line isn't noticed, and a line with 4,096 NULs in it counts as well-formed. The lines that were zeroed are lost, and the next fault gets the time and the record from before them. This log has "0 damaged", and its critical fault is listed at 23:00:01 and tied to line 1, though its own time is gone:

      2027-01-06T23:00:00Z POINT cmd 1 2 0 0 act 1.5 2.5 0 0
      2027-01-06T23:00:01Z ACU: trac<4,096 NULs>CU: az drive fault latched

  I zeroed each 4 KB block of a log in turn. That went unnoticed for 10 of 132 blocks where a tenth of the lines were events, and for 22 of 116 where half were. A log that ends in an event and then NULs isn't named as damaged either.
- **A fault on a last line that's cut short can be listed as a lesser one.** `az drive fault lat`, with no line ending, gives the major D110 and not the critical D111.
- **More ways to write an offset are read as UTC** than the `CET`, `PM` and `+02` that README.md names. After `2027-01-06 23:00:01` and a space, so are `UTC+2`, `GMT+0200`, `UTC +0200`, `(+02:00)`, `+2:00`, and `−05:00` with Unicode's minus sign. The fault is hours off, and missing from its own pass.
- **A clear that's shorter than the fault phrase it overlaps counts as one more fault.** With `az drive fault` as D110's fault and `fault cleared` as its clear, the event `az drive fault cleared` adds a fault, and the episode is never cleared.
- **A phrase is missed if the log writes one of its characters another way.** `défaut moteur` isn't found in a Latin-1 log, or where the accent is a character of its own. `can’t reach ACU`, with a word processor's apostrophe, doesn't find `can't reach ACU`.
- **A color code that a logger has written out as text hides a fault's first word.** `#033[31maz drive fault` and `^[[31maz drive fault` give the minor D100.
- **A phrase that ends in a number matches the start of a decimal.** `axis 1` is found in `axis 1.5 deg off`.

### Tried, and found right
- 4,000 generated tables, with shuffled columns, quotes, byte-order marks, blank lines and notes of several lines. The good ones were read back cell for cell, and the bad ones were refused with the right line. Also about 45 odd tables by hand.
- 60,000 records with halves, tiny and huge numbers, against exact decimal rounding, and the worst errors of their 12,000 episodes.
- 145,000 records with one byte or character changed, added or dropped. Each was read or named as damaged.
- About 80 odd times and lines, and 15,000 garbled tables and logs. Nothing panicked.
- Input, output and standard error that stall for 70 s, blocking or not, a named pipe, a terminal, signals, a reset connection, a file size limit, and odd file names.
- A log that's replaced, added to or emptied while it's read. The first two report the log as it was, and the last gives exit code 2.
- Size: a 200 MB line through a pipe, a million lines run together, 50 phrases nested in each other, 100,000 codes, and 100,000 Chinese phrases. None took over 5 s, though the last took 1.7 GB.

## 2027-01-07, at 7be4a9c
Three bugs, worst first. The table is sample/phrases.csv unless one is given.

### 1. An offset after a space is read as UTC, with no warning, if punctuation follows it
    2027-01-06T21:00:00Z POINT cmd 1 2 0 0 act 1.5 2.5 0 0
    2027-01-06T23:00:00Z POINT cmd 90 2 0 0 act 99 2 0 0
    2027-01-06 23:00:01 +0200: az drive fault

**Right:** line 3 is named as damaged, its fault is unanchored with no time, and the exit code is 1, as they are without the colon. README.md says that "`23:00:00 +0200` isn't read as a time, so its line is damaged". `TIME: message` is a common way to write an event, and this one happened at 21:00:01 UTC.

**Seen:** "0 damaged" and exit code 0. The fault is listed two hours late, at 23:00:01Z, and tied to line 2, with an `az_err` of 9.0000. With `--from 2027-01-06T21:00:00Z --to 2027-01-06T21:10:00Z`, the pass that it struck in has "0 faults". `+02:00:`, `+0200,` and `+0200|` are read as UTC too.

### 2. A time that's quoted after a dash or a curly quote is taken for a new line, which moves the fault
    2027-01-06T23:00:00Z POINT cmd 1 2 0 0 act 1.5 2.5 0 0
    2027-01-06T23:00:01Z pass 2027-01-06T22:55:00Z–2027-01-06T23:10:00Z aborted: az drive fault

The dash between the two times is an en dash, U+2013.

**Right:** D110 at 23:00:01, tied to line 1, with nothing damaged and exit code 0, as with a hyphen. README.md says that an event may quote a time after a space or a punctuation mark, and doesn't limit those to ASCII's.

**Seen:** "log line 2: another line has run into it", and exit code 1. The fault is listed as unanchored, at 23:10:00. With `--from 2027-01-06T22:55:00Z --to 2027-01-06T23:10:00Z`, the pass that it aborted has "0 faults". With `pass “2027-01-06T22:55:00Z” aborted: az drive fault`, the line is damaged too, and the fault's time is `unknown`.

### 3. A table is refused if two of its other columns share a name
    code,severity,phrase,notes,notes
    D100,minor,drive fault,a,b

**Right:** the report, since README.md says that "other columns are ignored".

**Seen:** "phrase table: two columns have the same name, on line 1", and exit code 2. `notes,Notes` is refused too. This one is minor, since the message says what to change.

### For the owner to decide
README.md or NOTES.md names each of these gaps, and an earlier ticket (bae3375) accepted the first five. I tried each. All give exit code 0 and no warning.
- `CET`, `PM` or `+02` after a time is event text. `2027-01-06 11:00:00 PM drive fault` is listed at 11:00 UTC. Now that there are windows, such a fault is also missing from its own pass.
- A line ending that's lost after a space or punctuation has the same new cost. `2027-01-06T23:00:01Z drive fault.2027-01-06T23:15:00Z encoder glitch` has no faults with `--from 2027-01-06T23:10:00Z`.
- A last record that's cut from `-0.0021` to `-0.0` is used, and gives a false rate error.
- Two stray quotes in a notes column swallow the rows between them, and those rows' faults are never found.
- A fault at 23:59:60.5 is tied to a record from 00:00:00.4, which came after it. It's also outside a window that ends at midnight.
- Only A to Z have a case, or count as a word's letters. `überstrom` doesn't find `ÜBERSTROM`, and `faut` is found inside `défaut`.

No document names these, but an owner could fairly want them as they are:
- An unseen character inside a phrase hides it with no warning. A zero-width space, in the table or the log, or Latin-1's no-break space (the byte A0) gave no fault. A NUL for the first space of "az drive fault latched" gave the minor D100.
- A header that says `counts as` is one of the "other columns", so an `ignore` row that has a code and a severity is reported as a fault.
- If two logs are joined and the second has a byte-order mark, its first line is named as having run together (exit code 1), and a record on it isn't used.

### Tried, and found right
- 4,000 generated tables, logs and windows, against a model that I wrote from the documents. They had overlaps, ties, clears, offsets, color codes and CR LF, and times a microsecond either side of the two seconds, the gap and a window's ends. Every cell, summary and exit code agreed, in both reports.
- Bad and odd values for `--from`, `--to` and `--gap`, the years 0 and 9999, and numbers such as `nan` and `1e22`.
- About 30 odd tables, a log given twice, a log cut short, UTF-16, gzip, lone CRs, a link, pipes, the report piped back in, a full disk and closed streams.
- Size: 200,000 phrases and 500,000 faults took 12 s. Two million damaged lines took 5 s, and a line with 100 MB of NULs 0.3 s.
