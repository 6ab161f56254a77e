-1270 in -4270..1128, usually -160: 72..199 -568..-441 -696..-569 -312..-185 72..199 -568..-441 200..327 -824..-697 72..199 -56..71
583 in -366..1444, usually 797: 651..682 830..861 619..650 830..861 798..829 734..765 798..829 734..765 798..829 798..829
-1032 in -1000000000000000000..-998, usually -8: -10 -9 -10 -8 -6 -7 -8 -10 -10 -6
2897 in -1000000000000000000..3205, usually 281: 271..276 301..308 277..284 167..174 239..246 285..292 301..308 293..300 293..300 247..254
1706 in 1615..1784, usually -47: -43..-40 -63..-60 -87..-84 -59..-56 -91..-88 -51..-48 -55..-52 25..28 -15..-12 -19..-16
-2776 in -22776..1000000000000000000, usually -18285: -19488..-18977 -20000..-19489 -15904..-15393 -17952..-17441 -2592..-2081 -18464..-17953 -14368..-13857 -20000..-19489 -20000..-19489 -20000..-19489
-2778 in -1000000000000000000..-2535, usually -353: -342..-335 -350..-343 -358..-351 -334..-327 -366..-359 -366..-359 -334..-327 -366..-359 -350..-343 -366..-359
1608 in 1537..1663, usually 54: 50..51 54..55 54..55 54..55 54..55 52..53 52..53 52..53 54..55 54..55
-1204 in -1000000000000000000..1214, usually -2482: -2572..-2509 -2380..-2317 -2572..-2509 -2572..-2509 -1676..-1613 -2572..-2509 -2572..-2509 -2380..-2317 -2572..-2509 -2316..-2253
-1220 in -1154..-985, usually 234: 228..231 232..235 232..235 232..235 232..235 232..235 232..235 232..235 232..235 232..235
-1313 in -3316..191, usually 1221: -8012 1069..1132 1441..1504 1441..1504 1441..1504 1441..1504 -19..44 749..812 1249..1312 1313..1376
395 in 198..553, usually -25: -13..-6 -29..-22 -29..-22 -45..-38 -29..-22 -21..-14 -45..-38 -37..-30 -5..2 -21..-14
704 in -1523..1000000000000000000, usually -2060: -2035..-1972 -2227..-2164 -2227..-2164 -1971..-1908 -2163..-2100 -1971..-1908 -2163..-2100 -1971..-1908 -2099..-2036 -2163..-2100
1857 in 1572..2086, usually -20: 19..26 206..213 75..82 -245..-238 -149..-142 -13..-6 -61..-54 179..186 -133..-126 -29..-22
173 in -1000000000000000000..985, usually -159: -205..-174 -237..-206 -173..-142 -141..-110 -205..-174 -141..-110 -173..-142 -141..-110 -141..-110 -237..-206
1247 in 1207..1278, usually -6: -5 -6 -3 -5 -6 -7 -5 -5 -5 -4
2093 in -1000000000000000000..2596, usually 489: 488..503 488..503 488..503 488..503 456..471 488..503 472..487 472..487 456..471 488..503
-1686 in -2081..1000000000000000000, usually 308: 309..324 277..292 293..308 277..292 309..324 293..308 325..340 277..292 309..324 309..324
886 in -222..1893, usually 63: -500..-469 -180..-149 172..203 684..715 780..811 -276..-245 -180..-149 76..107 140..171 268..299
828 in 691..965, usually 119: 130..133 130..133 130..133 83..86 126..129 47..50 107..110 126..129 119..121 95..98
-2402 in -3450..-1440, usually -47: -88..-57 -56..-25 -56..-25 -56..-25 -88..-57 -120..-89 -24..7 8..39 -56..-25 -120..-89
-3483252836794368 in -3483252836794426..-3483252836794324, usually -48: -54..-53 -40..-39 39..40 -54..-53 -56..-55 -54..-53 -50..-49 -40..-39 -54..-53 -24..-23
-1986 in -1000000000000000000..-1052, usually 283: 70934 -510..-479 -222..-191 807..838 418..449 194..225 162..193 482..513 514..545 -158..-127
1399 in -1601..1000000000000000000, usually -2691: -1976..-1849 -2744..-2617 -2744..-2617 -1976..-1849 -3000..-2873 -2744..-2617 -2616..-2489 -3000..-2873 -2872..-2745 -2744..-2617
1240 in -247..2515, usually -84: -79..-16 -143..-80 -143..-80 -79..-16 -143..-80 -143..-80 -143..-80 -143..-80 -15..48 49..112
-1255 in -2240..-327, usually -828: 70928 -985..-954 -889..-858 -985..-954 -985..-954 -985..-954 -793..-762 -633..-602 -633..-602 -761..-730
2749 in -1000000000000000000..2880, usually 128: 128..131 128..131 128..131 128..131 124..127 111..114 124..127 128..131 -665..-662 128..131
894 in -1000000000000000000..1272, usually -426: -430..-415 -430..-415 -446..-431 -430..-415 -446..-431 -398..-383 -446..-431 -414..-399 -414..-399 -446..-431
-232 in -1048..1000000000000000000, usually -34: -80..-49 70704..70735 -112..-81 16..47 -112..-81 -16..15 -48..-17 -144..-113 -48..-17 -48..-17
2286 in 2173..1000000000000000000, usually -13: -17..-14 -13..-10 -21..-18 -9..-6 -17..-14 -17..-14 -9..-6 -13..-10 -9..-6 -13..-10
1061 in 730..1309, usually 213: 165..172 241..248 217..224 225..232 37..44 241..248 213..216 181..188 225..232 197..204
-557 in -572..-543, usually -1: 2 13 -5 -11 -6 -7 0 15 -9 6
-685 in -1006..1000000000000000000, usually -84: -193..-178 -289..-274 -321..-306 223..238 -65..-50 -161..-146 175..190 -33..-18 47..62 -145..-130
-1265 in -1000000000000000000..-995, usually 241: 193..200 247..254 255..262 263..270 247..254 225..232 255..262 137..144 153..160 255..262
1741 in 1427..2005, usually -30: -58..-51 -2..5 -34..-27 -2..5 -34..-27 -58..-51 -66..-59 -42..-35 -26..-19 -10..-3
-2809 in -2878..-2745, usually -3: -3..-2 -7..-6 -3..-2 -3..-2 -5..-4 -5..-4 1..2 -7..-6 -7..-6 1..2
1011 in 963..1049, usually -5: -6..-5 -4..-3 -4..-3 -6..-5 -6..-5 -4..-3 -4..-3 -6..-5 -6..-5 -6..-5
1716 in 1332..1000000000000000000, usually -145: -160..-145 -160..-145 -160..-145 -160..-145 -160..-145 -160..-145 -160..-145 -160..-145 -160..-145 -160..-145
-1847 in -1864..1000000000000000000, usually 14: 14 14 13 14 14 12 12 14 12 14
2506 in 2129..2767, usually -371: -377..-370 -369..-362 -377..-370 -369..-362 -377..-370 -377..-370 -353..-346 -377..-370 -377..-370 -377..-370
-1367 in -693..740, usually 2091: 2076..2107 2076..2107 2076..2107 2076..2107 2076..2107 2076..2107 2044..2075 2076..2107 2076..2107 2076..2107
2446 in 2394..2487, usually -52: -52..-51 -50..-49 -52..-51 -52..-51 -52..-51 -52..-51 -52..-51 -52..-51 -52..-51 -52..-51
-1709 in -1000000000000000000..705, usually -2461: -2707..-2644 -11091..-11028 -2195..-2132 -1107..-1044 -2771..-2708 -2643..-2580 -1491..-1428 -2707..-2644 -2259..-2196 -2387..-2324
-1077 in -1000000000000000000..1134, usually -46: 53..116 181..244 -203..-140 373..436 -523..-460 -395..-332 -459..-396 373..436 373..436 -459..-396
154 in -195..409, usually -128: -165..-158 -189..-182 -117..-110 -149..-142 27..34 -165..-158 -117..-110 -133..-126 -109..-102 -37..-30
-1700 in -1707..1000000000000000000, usually 5: 4 2 4 6 2 7 7 7 0 2
-2854 in -5854..-669, usually -612: -568..-441 328..455 -1080..-953 -440..-313 -824..-697 -440..-313 -1208..-1081 -1336..-1209 -696..-569 -440..-313
-1778 in -1000000000000000000..-1383, usually 62: -46..-31 -142..-127 2..17 -206..-191 348..363 -14..1 258..273 178..193 194..209 18..33
1837 in 1657..2008, usually -6: -12..-5 -28..-21 -20..-13 -28..-21 4..11 4..11 -4..3 -12..-5 -4..3 4..11
2706 in -1000000000000000000..2991, usually -343: -354..-347 -346..-339 -338..-331 -346..-339 -354..-347 -346..-339 -354..-347 -346..-339 -330..-323 -346..-339
798 in 758..1000000000000000000, usually 0: -12..-11 -4..-3 -20..-19 -2..-1 -4..-3 0..1 12..13 12..13 14..15 0..1
-1079 in -1640..-623, usually -66: -177..-162 -81..-66 -129..-114 31..46 -2244 -97..-82 31..46 47..62 -33..-18 -129..-114
-1839 in -2523..-1326, usually -616: -316..-301 -540..-525 -604..-589 -668..-653 -652..-637 -220..-205 -652..-637 -652..-637 -636..-621 -652..-637
2138 in 2206..2375, usually 229: 234..237 226..229 216..219 226..229 234..237 234..237 230..233 230..233 222..225 222..225
77 in -596..571, usually -103: -193..-178 -177..-162 47..62 -65..-50 -113..-98 -33..-18 -81..-66 -145..-130 -241..-226 -65..-50
-2809 in -2902..1000000000000000000, usually -87: -93..-90 -81..-78 -85..-82 -77..-74 -93..-90 -89..-86 -93..-90 -93..-90 -85..-82 -89..-86
2836 in 2189..1000000000000000000, usually -19: -71..-40 -648 -7..24 -7..24 57..88 -71..-40 57..88 25..56 -39..-8 -103..-72
-1070 in -1000000000000000000..-936, usually -11: 6..9 10..13 -26..-23 -62..-59 -50..-47 -18..-15 -26..-23 -14..-11 2..5 6..9
-1651 in -2769..1000000000000000000, usually 846: 770..801 610..641 834..865 834..865 834..865 834..865 834..865 834..865 834..865 802..833
-1775 in -1825..-1733, usually -47: -50..-49 -44..-43 -44..-43 -46..-45 -50..-49 -40..-39 -50..-49 -50..-49 -50..-49 -50..-49
-1108 in -1000000000000000000..-1020, usually -90: -60..-57 -96..-93 -104..-101 -60..-57 -104..-101 -104..-101 -100..-97 -84..-81 -96..-93 -72..-69
1937 in 1771..2093, usually 148: 149..156 114..121 149..156 149..156 141..148 70156 149..156 141..148 133..140 141..148
-2872 in -2946..-2808, usually -7: -6..-5 8..9 8..9 -2..-1 -4..-3 -2..-1 -32..-31 -30..-29 -26..-25 -6..-5
-53 in -987..810, usually 581: 538..569 506..537 -166..-135 282..313 800..831 538..569 832..863 800..831 570..601 410..441
