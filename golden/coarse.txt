-1420 in -8420..3453, usually -2241: -856..167 -3928..-3417 1290..1801 168..777 -3416..-2905 -2904..-1881 -1880..-857 -3416..-2905 -3928..-3417 -3416..-2905
2008 in 1763..2220, usually -237: -243 -149..-134 -244 -229..-226 -244 -244 -53..-22 -229..-226 -244 -231..-230
2028 in 1785..2270, usually -238: -229..-228 -219..-216 -240 -238 -240 -242 -243 -215..-212 -240 -239
-2742 in -6187..215, usually -190: 139..650 139..650 2958 -885..-374 139..650 -885..-374 -373..138 -1397..-886 -885..-374 -885..-374
2768 in 391..4459, usually -398: -73..182 -73..182 -585..-330 -841..-586 -73..182 -841..-586 -585..-330 -73..182 -841..-586 -841..-586
569 in -19431..16145, usually 14014: 12505..13016 14681..14808 14681..14808 2528..4575 12505..13016 14041..14296 8409..9432 15257..15320 14297..14552 15257..15320
-1448 in -6912..3867, usually -142: -344..167 -344..167 -344..167 168..679 -344..167 -344..167 -344..167 -344..167 -344..167 -344..167
-507 in -1000000000000000000..334, usually -71: -133..-6 -133..-6 -133..-6 -133..-6 -133..-6 -133..-6 -133..-6 -5..122 -133..-6 -133..-6
653 in -876..2054, usually -61: -249..6 7..262 -249..6 -249..6 -249..6 -249..6 -249..6 7..262 -249..6 -249..6
-190 in -114..109, usually 192: 188..203 140..155 156..171 188..203 172..187 220..235 220..235 188..203 204..219 140..155
2445 in -1000000000000000000..3698, usually -1018: -1549..-1422 -525..-398 -525..-398 -1293..-1166 -909..-782 -1293..-1166 -1293..-1166 -653..-526 -1677..-1550 -1037..-910
1257 in -1386..1000000000000000000, usually -2572: -2643..-2636 -2579..-2564 -2515..-2484 -2451..-2420 -2619..-2612 -2515..-2484 -2635..-2628 -2387..-2324 -2627..-2620 -2627..-2620
2141 in -2097..4971, usually -4120: -4238..-4231 -4174..-4159 -3918..-3855 -4078..-4047 -4230..-4223 -4110..-4079 -3982..-3919 -4214..-4207 -4158..-4143 -4046..-4015
-1269 in -1000000000000000000..-909, usually 297: 305..312 137..168 345..346 313..320 360 249..264 281..296 265..280 281..296 321..328
658 in -3650..1000000000000000000, usually -386: 300..811 -724..-213 -1748..-1237 300..811 -1236..-725 -724..-213 -1236..-725 -1748..-1237 812..1323 -212..299
1642 in 1406..1826, usually -110: -235 -76..-45 182 129..136 -204..-197 -172..-157 20..51 -156..-141 -188..-181 -140..-125
584 in -2993..3146, usually -567: -1017..-506 -505..6 -505..6 7..514 -505..6 -1017..-506 -1529..-1018 -14308 7..514 -1017..-506
-619 in -662..-590, usually 23: 27 18..19 27 1..4 28 25 14..15 16..17 29 23
-1753 in -2326..-1309, usually -568: -533..-526 -573 -573 -567 -566 -561..-560 -572 -573 -549..-546 -570
413 in 152..632, usually -243: -233..-230 -257 -256 -247..-246 -257 -181..-166 -213..-206 -197..-182 -257 -253..-252
-2778 in -4843..-866, usually -374: -273..-18 495..750 -1169..-1042 -1041..-786 -785..-530 495..750 -785..-530 -17..238 -273..-18 -785..-530
-9781255440695296 in -9781255440697920..-9781255440692717, usually 2556: 2572..2579 2540..2547 2468..2483 2564..2571 2564..2571 2564..2571 2572..2579 2572..2579 2356..2387 2500..2515
2092 in 1223..2837, usually 28: -101..26 -101..26 -229..-102 27..154 746 27..154 -101..26 -229..-102 -101..26 746
84 in -6916..6301, usually -325: -856..167 -856..167 -856..167 -856..167 -856..167 -856..167 -856..167 -856..167 -856..167 -856..167
-1214 in -1476..-993, usually 216: 194..197 215 215 206..207 212..213 221 210..211 218 220 220
-2447 in -2814..-2123, usually 267: 245..260 301..304 145..176 245..260 293..296 313..314 145..176 301..304 245..260 245..260
2417 in 2058..2684, usually -300: -279..-264 -343..-340 -167..-136 -335..-332 -231..-200 -303..-296 -356 -1436 -135..-104 -331..-328
-2255 in -3402..-1282, usually -1110: -1127..-1124 -1115..-1108 -1145..-1144 -1091..-1084 -1131..-1128 -1135..-1134 -1051..-1036 -1115..-1108 -1099..-1092 -1067..-1052
648 in -166..1346, usually -647: -734..-719 -802..-801 -750..-735 -686..-655 -798..-795 -494..-431 -758..-751 507..538 -494..-431 603..618
-170 in -3217..2528, usually 1791: -1767..-1512 -2823..-2792 2379..2442 2507..2538 1803..1930 2379..2442 1163..1418 2379..2442 651..906 1931..2058
2767 in 1624..3651, usually -1104: -1103..-1096 -1111..-1104 -1123..-1120 -951..-920 -1079..-1064 -1123..-1120 -1131..-1130 -1129..-1128 -1063..-1048 -1103..-1096
-1660 in -2344..1000000000000000000, usually -617: -620..-605 -664..-661 -460..-429 -664..-661 -236..-173 -620..-605 -656..-653 -604..-589 -620..-605 -636..-629
2604 in -1000000000000000000..3655, usually 1033: 1044..1045 996..1003 1024..1027 1046..1047 972..987 1042..1043 1040..1041 996..1003 1050..1051 1050..1051
-2706 in -8772..2120, usually -5748: -5682..-5619 -6002..-5987 -5426..-5299 -5906..-5875 -6066..-6051 -6066..-6051 -6002..-5987 -5042..-4787 -5618..-5555 -5426..-5299
1800 in -2245..1000000000000000000, usually -329: -461..50 -461..50 -461..50 -973..-462 -973..-462 -461..50 -461..50 -973..-462 -461..50 -461..50
-2780 in -7401..1000000000000000000, usually -741: -1037..-526 -1037..-526 -1549..-1038 499..1010 -1037..-526 -1549..-1038 -13..498 -525..-14 -1549..-1038 -1037..-526
801 in -695..1919, usually -193: -216..-89 -216..-89 -344..-217 -216..-89 -216..-89 -216..-89 -344..-217 -344..-217 -216..-89 -344..-217
-2314 in -2325..-2305, usually -5: -5 -5 -5 -5 -5 -5 -5 -5 -5 -5
-1809 in -1000000000000000000..-792, usually -109: -239..-112 -111..16 -111..16 -239..-112 -111..16 -111..16 -239..-112 -239..-112 -111..16 -239..-112
-1875 in -3565..-628, usually 1231: 1168..1183 1184..1191 1228..1231 1244..1247 1208..1215 1244..1247 1232..1235 1244..1247 1240..1243 1224..1227
-2578 in -1958..1000000000000000000, usually 1160: 1143 1270 1047 1194 1233 1092 1235 1195 1055 1103
2822 in 1875..1000000000000000000, usually -940: -937..-936 -939..-938 -945..-944 -947..-946 -883..-868 -945..-944 -927..-924 -943..-942 -937..-936 -941..-940
273 in -1911..1000000000000000000, usually -338: -648..-393 -392..-137 -392..-137 -392..-137 -392..-137 -392..-137 -392..-137 -648..-393 -392..-137 -392..-137
2996 in 2616..3299, usually 292: 302 284..287 264..271 302 264..271 292..293 292..293 301 299 280..283
-2112 in -4501..-304, usually 1773: 1553..1584 1797..1800 1769..1776 1793..1796 1769..1776 1793..1796 1697..1712 1797..1800 1713..1728 1777..1780
2513 in 1181..1000000000000000000, usually 1192: 1228..1355 716..843 1100..1227 1228..1355 972..1099 1228..1355 588..715 1228..1355 1228..1355 1100..1227
1978 in -5022..6736, usually 3730: 2199..2710 4311..4374 4599..4630 4727..4742 1175..1686 1687..2198 3991..4118 3479..3734 3479..3734 4695..4710
3000 in 2946..3045, usually -3: 2..9 2..9 -30..-27 -49 36..37 -53 22..25 -40..-39 42 14..17
1502 in -1000000000000000000..2427, usually -170: -350..-223 -350..-223 -94..33 -478..-351 -94..33 -350..-223 -222..-95 -478..-351 34..161 -222..-95
179 in -3118..2653, usually -197: -737..-226 -225..286 -737..-226 -225..286 -225..286 287..426 -225..286 -737..-226 -1249..-738 -737..-226
2117 in 1479..1000000000000000000, usually -509: -598..-591 -626..-625 -590..-583 -574..-559 -126..-63 -626..-625 -62..1 -446..-415 -382..-319 -526..-511
-1373 in -1000000000000000000..-1195, usually -1: 83..98 -67..-36 -35..-4 67..82 139..146 -131..-100 -35..-4 -195..-164 67..82 -67..-36
-539 in -1000000000000000000..5388, usually -6039: -6629..-5606 -5605..-4582 -6629..-5606 -6629..-5606 -6629..-5606 -6629..-5606 -6629..-5606 -6629..-5606 -6629..-5606 -6629..-5606
46 in -1000000000000000000..542, usually 139: 82..145 82..145 146..209 146..209 82..145 82..145 82..145 146..209 82..145 82..145
-2478 in -2952..-2134, usually -139: 121..152 -154..-91 -282..-251 -26..37 -154..-91 -218..-155 -250..-219 -282..-251 -90..-27 -154..-91
-468 in -731..-262, usually -256: -263 -251..-250 -255..-254 -262 -259 -263 -239..-236 -253..-252 -247..-244 -260
-2976 in -3099..1000000000000000000, usually -118: -119 -116 -103..-100 -119 -123 -107..-104 -119 -120 -120 -118
-385 in -3341..1000000000000000000, usually -170: -396..115 -396..115 -396..115 -396..115 -396..115 -396..115 -396..115 -396..115 -396..115 -396..115
2078 in 683..3052, usually 960: 955..958 971..972 967..968 971..972 971..972 951..954 943..946 895..910 967..968 815..846
1101 in -1000000000000000000..1417, usually -371: -397..-366 -397..-366 -397..-366 -365..-334 -397..-366 -333..-302 -397..-366 -397..-366 -397..-366 -365..-334
753 in 530..947, usually -47: -31..0 -143..-128 83..98 -63..-32 -159..-144 139..146 185..186 -95..-64 -95..-64 -159..-144
1198 in -2042..4088, usually 2256: 2123..2250 1611..1866 2635..2666 2571..2634 -168..343 2443..2506 2379..2442 2379..2442 344..842 2123..2250
2570 in -1000000000000000000..2608, usually 2: -14..-11 18..21 -10..-7 -2..1 10..13 10..13 18..21 -22..-19 -6..-3 6..9
2345 in 1194..3489, usually -3: 1..128 -127..0 1..128 -127..0 1..128 1..128 -127..0 -127..0 1..128 -127..0
9280031 in 9279094..9280910, usually -20: -41..86 -41..86 -41..86 -169..-42 -41..86 -41..86 -169..-42 -41..86 -41..86 -169..-42
198022 in 195809..199977, usually -127: -165..90 -1189..-934 -165..90 -933..-678 -421..-166 347..602 347..602 -421..-166 -677..-422 347..602
-11224247 in -1000000000000000000..-11224133, usually 108: 110 108 110 111 51..58 110 108 112 99..100 59..66
-5625625 in -1000000000000000000..-5625009, usually -246: -423..-360 -167..-104 -231..-168 153..216 -295..-232 -423..-360 -295..-232 89..152 -295..-232 -423..-360
-26219913 in -1000000000000000000..-26218921, usually 932: 913..928 981..982 987..988 945..952 969..972 937..944 865..880 737..768 393..480 937..944
-24680742 in -1000000000000000000..1000000000000000000, usually -6906: -6845 -6949 -6976 -6737 -6912 -6983 -6915 -6842 -5678 -6991
12853428 in 12852520..1000000000000000000, usually 17: -12..115 -12..115 -268..-141 116..243 -140..-13 -140..-13 -396..-269 -12..115 -12..115 244..371
18506056 in 18506449..18507593, usually 906: 905..968 1097..1160 905..968 649..712 905..968 969..1032 841..904 1033..1096 713..776 713..776
-24473719 in -24477718..-24470269, usually -291: -927..-416 -415..96 -415..96 -927..-416 97..608 -415..96 -927..-416 -415..96 -927..-416 -415..96
-23717635 in -1000000000000000000..-23717330, usually -30: -29..2 -61..-30 -29..2 -61..-30 -29..2 -61..-30 -61..-30 306 -93..-62 -61..-30
18569063 in 18569060..18569065, usually -1: 0 -1 0 0 0 -1 -1 0 0 -1
12619402 in -1000000000000000000..12619408, usually 6: 6 6 6 6 6 6 6 6 6 6
15499722 in 15499631..15499810, usually -86: -90 -89 -51..-44 -90 -91 -91 -90 -63..-60 -63..-60 -91
13384487 in -1000000000000000000..13385707, usually 1186: 1213..1216 1189..1192 1213..1216 1217..1220 1061..1092 1197..1200 1165..1172 1125..1140 1125..1140 1217..1220
10684187 in 10683465..10684827, usually -24: 46..109 46..109 46..109 -210..-147 110..173 46..109 -210..-147 -146..-83 -210..-147 -82..-19
22322480 in 22322406..1000000000000000000, usually -7: -18..-11 -18..-11 -10..-3 -10..-3 -10..-3 -18..-11 -2..5 -10..-3 -10..-3 -2..5
