2027-01-06T23:14:04.000Z POINT cmd 181.2350 45.1020 0.0150 -0.0020 act 181.2348 45.1021 0.0150 -0.0020
2027-01-06T23:14:05.000Z POINT cmd 181.2500 45.1000 0.0150 -0.0020 act 181.2380 45.1010 0.0031 -0.0021
2027-01-06T23:14:05.400Z ACU: AZ drive fault latched, brakes set
2027-01-06T23:14:06.000Z POINT cmd 181.2650 45.0980 0.0150 -0.0020 act 181.2385 45.1005 0.0000 0.0000
2027-01-06T23:14:08.000Z ACU: el drive fault after encoder glitch
2027-01-06T23:14:08.001Z ACU: drive fault
2027-01-06T23:14:30.000Z operator: reset requested
