7 lines (0 damaged), 3 pointing records, 4 faults (1 unanchored)

Anchored faults (errors are actual minus commanded, in deg and deg/s)
time                      line  code  severity  phrase                  record     age        az       el   az_err  el_err  az_rate_err  el_rate_err
2027-01-06T23:14:05.400Z     3  D111  critical  az drive fault latched       2  0.400s  181.2380  45.1010  -0.0120  0.0010    -0.011900    -0.000100
2027-01-06T23:14:08.000Z     5  D120  major     el drive fault               4  2.000s  181.2385  45.1005  -0.0265  0.0025    -0.015000     0.002000
2027-01-06T23:14:08.000Z     5  E200  minor     encoder glitch               4  2.000s  181.2385  45.1005  -0.0265  0.0025    -0.015000     0.002000

Unanchored faults (no pointing record in the 2s before)
time                      line  code  severity  phrase
2027-01-06T23:14:08.001Z     6  D100  minor     drive fault
