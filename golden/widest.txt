-1000000000 in -1000000200..-999999800, usually 45: 1..200 1..200
-1000000000 in -1000000200..1000000000000000000, usually -7: -200..55 -200..55
-1000000000 in -1000000000000000000..-999999800, usually -32: -55..200 -311..-56
-1000000000 in -1000000400..-999999600, usually -219: -400..0 -400..0
-1000000000 in -1000000400..1000000000000000000, usually 168: 112..623 -400..111
-1000000000 in -1000000000000000000..-999999600, usually 356: -111..400 -111..400
-1000000000 in -1000000600..-999999400, usually 362: 1..600 1..600
-1000000000 in -1000000600..1000000000000000000, usually 295: -600..423 424..1447
-1000000000 in -1000000000000000000..-999999400, usually -257: -1447..-424 -423..600
-1000000000 in -1000007000..-999993000, usually -6233: -7000..0 -7000..0
-1000000000 in -1000007000..1000000000000000000, usually -282: -7000..1191 -7000..1191
-1000000000 in -1000000000000000000..-999993000, usually -276: -1191..7000 -9383..-1192
-999999001 in -999999201..-999998801, usually -77: -200..0 -200..0
-999999001 in -999999201..1000000000000000000, usually 49: -200..55 56..311
-999999001 in -1000000000000000000..-999998801, usually 147: -55..200 -55..200
-999999001 in -999999401..-999998601, usually -43: -400..0 1..400
-999999001 in -999999401..1000000000000000000, usually -71: -400..111 -400..111
-999999001 in -1000000000000000000..-999998601, usually -46: -111..400 -623..-112
-999999001 in -999999601..-999998401, usually 51: -600..0 1..600
-999999001 in -999999601..1000000000000000000, usually -88: -600..423 -600..423
-999999001 in -1000000000000000000..-999998401, usually -539: -1447..-424 -1447..-424
-999999001 in -1000006001..-999992001, usually 910: -7000..0 1..7000
-999999001 in -1000006001..1000000000000000000, usually -1770: -7000..1191 -7000..1191
-999999001 in -1000000000000000000..-999992001, usually 123: -1191..7000 -1191..7000
999999500 in 999999300..999999700, usually 74: 1..200 -200..0
999999500 in 999999300..1000000000000000000, usually -30: -200..55 -200..55
999999500 in -1000000000000000000..999999700, usually 171: -55..200 -55..200
999999500 in 999999100..999999900, usually 57: 1..400 -400..0
999999500 in 999999100..1000000000000000000, usually -45: 112..623 -400..111
999999500 in -1000000000000000000..999999900, usually 131: -111..400 -111..400
999999500 in 999998900..1000000100, usually 186: 1..600 1..600
999999500 in 999998900..1000000000000000000, usually 207: -600..423 424..1447
999999500 in -1000000000000000000..1000000100, usually 295: -423..600 -423..600
999999500 in 999992500..1000006500, usually 2779: 1..7000 1..7000
999999500 in 999992500..1000000000000000000, usually 3042: -7000..1191 1192..9383
999999500 in -1000000000000000000..1000006500, usually -1476: -9383..-1192 -1191..7000
1000000000 in 999999800..1000000200, usually -67: -200..0 -200..0
1000000000 in 999999800..1000000000000000000, usually -17: -200..55 56..311
1000000000 in -1000000000000000000..1000000200, usually 51: -311..-56 -55..200
1000000000 in 999999600..1000000400, usually 215: 1..400 1..400
1000000000 in 999999600..1000000000000000000, usually 90: -400..111 112..623
1000000000 in -1000000000000000000..1000000400, usually 4: -623..-112 -111..400
1000000000 in 999999400..1000000600, usually 144: -600..0 1..600
1000000000 in 999999400..1000000000000000000, usually -113: -600..423 -600..423
1000000000 in -1000000000000000000..1000000600, usually 127: -423..600 -423..600
1000000000 in 999993000..1000007000, usually -1270: -7000..0 -7000..0
1000000000 in 999993000..1000000000000000000, usually 3922: 1192..9383 1192..9383
1000000000 in -1000000000000000000..1000007000, usually 4539: -1191..7000 -1191..7000
0 in -7000..7000, usually 3062: 1..7000 1..7000
1 in -6899..7001, usually 3317: 51..7000 51..7000
2 in -6798..7002, usually -1906: -6800..100 -6800..100
3 in -6697..7003, usually -183: -6700..150 -6700..150
4 in -6596..7004, usually 5052: 201..7000 201..7000
5 in -6495..7005, usually -1029: -6500..250 -6500..250
6 in -6394..7006, usually -649: -6400..300 -6400..300
7 in -6293..7007, usually 1281: -6300..350 351..7000
8 in -6192..7008, usually 4075: 401..7000 401..7000
9 in -6091..7009, usually 1152: 451..7000 -6100..450
10 in -5990..7010, usually 4829: 501..7000 501..7000
11 in -5889..7011, usually 474: 551..7000 -5900..550
12 in -5788..7012, usually 1499: 601..7000 -5800..600
13 in -5687..7013, usually 1146: -5700..650 651..7000
14 in -5586..7014, usually -426: 701..7000 -5600..700
15 in -5485..7015, usually 2335: 751..7000 -5500..750
16 in -5384..7016, usually 349: 801..7000 -5400..800
17 in -5283..7017, usually -1666: -5300..850 -5300..850
18 in -5182..7018, usually 127: -5200..900 901..7000
19 in -5081..7019, usually 3481: 951..7000 951..7000
20 in -4980..7020, usually -1961: -5000..1000 -5000..1000
21 in -4879..7021, usually 2698: 1051..7000 1051..7000
22 in -4778..7022, usually 1580: 1101..7000 -4800..1100
23 in -4677..7023, usually 5479: 1151..7000 1151..7000
24 in -4576..7024, usually 1844: 1201..7000 -4600..1200
25 in -4475..7025, usually 6285: 1251..7000 1251..7000
26 in -4374..7026, usually 653: -4400..1300 1301..7000
27 in -4273..7027, usually 1821: 1351..7000 -4300..1350
28 in -4172..7028, usually 4628: 1401..7000 1401..7000
29 in -4071..7029, usually 2125: 1451..7000 -4100..1450
30 in -3970..7030, usually 1430: -4000..1500 1501..7000
31 in -3869..7031, usually 816: -3900..1550 1551..7000
32 in -3768..7032, usually 1084: 1601..7000 -3800..1600
33 in -3667..7033, usually 271: 1651..7000 -3700..1650
34 in -3566..7034, usually 2699: 1701..7000 -3600..1700
35 in -3465..7035, usually 1647: -3500..1750 1751..7000
36 in -3364..7036, usually 3292: -3400..1800 1801..7000
37 in -3263..7037, usually 2234: 1851..7000 -3300..1850
38 in -3162..7038, usually 1605: -3200..1900 1901..7000
39 in -3061..7039, usually 2101: 1951..7000 -3100..1950
