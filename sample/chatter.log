2027-01-06T23:00:00.000Z selftest: no drive fault
2027-01-06T23:00:01.000Z POINT cmd 181.25 45.1 0.015 0 act 181.2 45.11 0.015 0
2027-01-06T23:00:01.400Z ACU: az drive fault
2027-01-06T23:00:02.000Z POINT cmd 181.5 45.2 0.015 0 act 181.25 45.205 0.015 0
2027-01-06T23:00:02.100Z ACU: encoder glitch
2027-01-06T23:00:02.500Z ACU: AZ drive fault latched, brakes set
2027-01-06T23:00:09.000Z ACU: az drive fault
2027-01-06T23:05:01.400Z ACU: az drive fault cleared
2027-01-06T23:06:00.000Z selftest: no drive fault, drive fault
