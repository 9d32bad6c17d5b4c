#!/bin/sh
# Runs the built program on the largest inputs:
# - a whole night: as it is, in two windows, in color, with unseen characters and with no line endings
# - one very long line: as it is, and after a hundred million NULs
# - a million faults: as one episode, as one episode in a window, and as a million episodes
set -eux

awk 'BEGIN {
  print "code,severity,phrase"
  for (n = 0; n < 5000; n++) {
    print "A" n ",minor,unit " n " fault"
    print "B" n ",major,unit " n " fault latched"
  }
}' > phrases.csv

# Twelve hours at 20 lines a second, newest first. Every tenth line is a fault, and the last 10
# seconds of each minute have no pointing records. That leaves 17 faults a minute unanchored: those
# from :52.0 to :59.5, and the one at :00.0.
awk 'BEGIN {
  for (n = 12 * 3600 * 20 - 1; n >= 0; n--) {
    printf "2027-01-06T%02d:%02d:%02d.%03dZ ", n / 72000, n / 1200 % 60, n / 20 % 60, n % 20 * 50
    if (n % 10 == 0) print "ACU: unit " n % 5000 " fault latched"
    else if (n % 1200 >= 1000) print "ACU: waiting"
    else print "POINT cmd 181.25 45.1 0.015 -0.002 act 181.238 45.101 0.0031 -0.0021"
  }
}' > night.log

"$PROGRAM" phrases.csv night.log > out
[ "$(head -n 1 out)" = '864,000 lines (0 damaged), 648,000 pointing records, 86,400 faults (12,240 unanchored)' ]
[ "$(grep -c ' major ' out)" = 86400 ]
[ "$(grep -c -e '-0.0120  *0.0010  *-0.011900  *-0.000100$' out)" = 74160 ]

# Two windows that meet have the night's rows between them. The fault where they meet is in the
# second, and keeps its record from the first.
"$PROGRAM" --to 2027-01-06T06:00:10Z phrases.csv night.log > early
"$PROGRAM" --from 2027-01-06T06:00:10Z phrases.csv night.log > late
[ "$(sed -n 2p early)" = '864,000 lines (0 damaged), 324,180 pointing records, 43,220 faults (6,121 unanchored)' ]
[ "$(sed -n 2p late)" = '864,000 lines (0 damaged), 323,820 pointing records, 43,180 faults (6,119 unanchored)' ]
grep ' major ' out | tr -s ' ' | sort > rows
cat early late | grep ' major ' | tr -s ' ' | sort | cmp - rows

# The same night in color gives the same report.
awk '{ gsub(/ /, "\033[0m \033[1;31m"); print "\033[32m" $0 "\033[K" }' night.log > colored.log
"$PROGRAM" phrases.csv colored.log > colored
cmp colored out

# So does the same night with unseen characters on each side of every space.
sed "s/ /$(printf '\342\200\213 \302\255')/g" night.log | "$PROGRAM" phrases.csv | cmp - out

# The same night with its line endings lost is one damaged line, and each fault keeps its time.
awk '/ major / { print $1, $3 }' out | sort > times
code=0
tr -d '\n' < night.log | "$PROGRAM" phrases.csv > out || code=$?
[ "$code" = 1 ]
awk '/ major / { print $1, $3 }' out | sort | cmp - times

awk 'BEGIN {
  printf "2027-01-06T00:00:00Z"
  for (n = 0; n < 300000; n++) printf " unit 7 fault latched"
}' > line.log

"$PROGRAM" phrases.csv line.log > out
[ "$(grep -c ' B7 ' out)" = 300000 ]
[ "$(head -n 1 out)" = '1 line (0 damaged), 0 pointing records, 300,000 faults (300,000 unanchored)' ]

# After a hundred million NULs, the same line's faults are all found, and have no time.
code=0
{ printf '2027-01-06T00:00:00Z ACU: '; head -c 100000000 /dev/zero; tail -c +21 line.log; } |
  "$PROGRAM" phrases.csv > out || code=$?
[ "$code" = 1 ]
[ "$(grep -c '^unknown .* B7 ' out)" = 300000 ]

# A million anchored faults, a second apart and newest first, with 10,000 severities in one code.
# The dish is furthest off at the 500,000th second, and the fault clears a minute after the last.
awk 'BEGIN {
  print "code,severity,phrase,counts_as"
  print "A,,all clear,clear"
  for (n = 0; n < 10000; n++) print "A,s" n ",unit " n " fault,"
}' > chatter.csv

awk 'function stamp(n) {
  return sprintf("2027-01-%02dT%02d:%02d:%02dZ", n / 86400 + 1, n / 3600 % 24, n / 60 % 60, n % 60)
}
BEGIN {
  print stamp(1000059), "all clear"
  for (n = 999999; n >= 0; n--) {
    print stamp(n), "unit " n % 10000 " fault"
    print stamp(n), "POINT cmd 10 20 0 0 act", (n == 500000 ? "9 22" : "10.5 20.5"), "0 0"
  }
}' > chatter.log

summary='2,000,001 lines (0 damaged), 1,000,000 pointing records, 1,000,000 faults (0 unanchored)'
"$PROGRAM" --episodes chatter.csv chatter.log > out
[ "$(head -n 1 out)" = "$summary, 1 episode" ]
[ "$(awk 'NR == 5 { print split($4, names, "/"), $8, $9, $10, $11, $12, $13, $14, $15 }' out)" = \
  '10000 1000000 0 999999.000s 1000059.000s 10.5000 20.5000 -1.0000 2.0000' ]

# Without its first day and its clear, the episode starts later and is never cleared.
"$PROGRAM" --episodes --from 2027-01-02T00:00:00Z --to 2027-01-12T13:47:39Z chatter.csv chatter.log > out
[ "$(awk 'NR == 6 { print $1, $8, $9, $10, $11 }' out)" = '2027-01-02T00:00:00.000Z 913600 0 913599.000s -' ]

"$PROGRAM" --episodes --gap 0 chatter.csv chatter.log > out
[ "$(head -n 1 out)" = "$summary, 1,000,000 episodes" ]
[ "$(grep -c ' fault  *1  *0  0.000s  ' out)" = 1000000 ]
[ "$(tail -n 1 out | awk '{ print $2, $4, $11 }')" = '2 s9999 60.000s' ]
