1144 in -1000000000000000000..6649, usually -524: -1064..-1057 632..639 -192..-185 -168..-161 -1952..-1945 -440..-433 -2144..-2137 -456..-449 -840..-833 -24..-17
2226 in -1000000000000000000..3154, usually 896: 882..883 904..905 914..915 852..853 876..877 880..881 892..893 929 904..905 923
1536 in -1000000000000000000..1640, usually -12: -24 -9 -18 -2 -21 7 -43 -13 15 -7
-2525 in -3110..1000000000000000000, usually -211: -275 -277 -139 -146 -311 -293 41 -60 -223 -206
967 in -973..2769, usually 1787: 1798 1780..1783 1789..1790 1772..1775 1680..1683 1789..1790 1789..1790 1796 1787..1788 1787..1788
1812 in -18188..1000000000000000000, usually -2804: 1120..1151 2208..2239 -2208..-2177 -3968..-3937 -6272..-6241 160..191 -1792..-1761 -5504..-5473 -3616..-3585 -5792..-5761
1203 in 630..1598, usually -562: -551 -567 -572 -549 -521 -546 -566 -567 -571 -572
-446 in -1000000000000000000..-31, usually -31: -24 -56 -57 7 -57 -45 0 -48 -17 34
1209 in -234..2531, usually -33: -19..-18 269..270 279..280 -141..-140 -297..-296 27..28 23..24 61..62 -281..-280 -147..-146
-2780 in -2352..-1304, usually 440: 442 436 435 453 447 484 436 433 440 431
1915 in 1695..2101, usually -214: -204 -219 -219 -220 -220 -211 -175 -211 -170 -217
259 in -1884..1826, usually -308: -103..-100 -131..-128 -279..-276 -347..-344 -519..-516 -291..-288 -307..-304 -239..-236 -471..-468 -395..-392
2842 in 2817..2864, usually -21: -23 -15 -2 -24 -25 18 -22 -22 -19 -23
1832 in 581..2691, usually -186: -169..-168 -159..-158 -221..-220 -155..-154 -241..-240 -171..-170 -207..-206 -187..-186 -245..-244 -143..-142
-2584 in -1000000000000000000..-120, usually -320: -444..-441 -288..-285 -552..-549 -456..-453 -480..-477 -68..-65 -540..-537 -196..-193 48..51 16..19
1283 in -1000000000000000000..2032, usually -1106: -1115..-1114 -1079..-1078 -1111..-1110 -1101..-1100 -1115..-1114 -1105..-1104 -1115..-1114 -1093..-1092 -1009..-1008 -1115..-1114
-2566 in -3333..-1929, usually -745: -755..-754 -749..-748 -760 -764 -653..-652 -763 -711..-710 -755..-754 -675..-674 -747..-746
-757 in -7122..1000000000000000000, usually -5646: -5821..-5806 -5117..-5102 -5757..-5742 -6061..-6046 -5117..-5102 -6045..-6030 -6365..-6364 -2877..-2862 -6285..-6270 -4157..-4142
-2017 in -3354..1000000000000000000, usually 521: 669..670 859..860 835..836 -931..-930 -67..-66 951..952 -961..-960 929..930 -61..-60 885..886
1337 in 1022..1652, usually 0: 19 17 2 -20 -3 6 -20 -14 -1 15
-1436 in -1582..1000000000000000000, usually -145: -146 -144 -145 -146 -140 -146 -137 -146 -143 -146
8549802417586176 in 8549802417584085..8549802417587802, usually -2032: -2019..-2016 -2071..-2068 -2067..-2064 -2075..-2072 -1911..-1908 -1647..-1644 -2081..-2080 -2075..-2072 -2055..-2052 -1667..-1664
2625 in 1437..3738, usually 1076: 1080..1081 1082..1083 1052..1053 1080..1081 1078..1079 1080..1081 1109 1109 1006..1007 816..817
-2020 in -9020..3398, usually -692: -664..-649 -936..-921 -904..-889 -488..-473 -616..-601 -1080..-1065 -472..-457 -424..-409 -696..-681 -840..-825
65 in -1000000000000000000..332, usually 246: 221 136 263 262 262 252 249 256 241 206
1498 in 1009..1872, usually 326: 324 307 368 365 127 346 281 354 176 345
-69 in -618..406, usually 468: 474 459 461 473 474 449 473 462 469 475
-1299 in -1425..1000000000000000000, usually -23: -30 -33 -27 -29 -16 -26 -11 -10 -10 -34
2072 in 109..1000000000000000000, usually 1822: 1889..1892 1917..1920 1821..1824 1917..1920 1905..1908 1605..1608 1669..1672 1577..1580 1909..1912 1729..1732
-2431 in -2713..-2207, usually -27: -26 -41 -17 -42 -24 -24 -32 -40 -21 -21
-1518 in -1857..-1239, usually -316: -312 -298 -331 -335 -320 -278 -307 -333 -338 -278
-224 in -1000000000000000000..-12, usually 6: 31 -6 28 -29 4 -32 34 -11 26 -6
-1627 in -1719..-1539, usually -88: -84 -87 -90 -88 -90 -92 -92 -83 -92 -84
2023 in -1000000000000000000..3575, usually 451: 785..788 333..336 -1199..-1196 1245..1248 277..280 621..624 569..572 617..620 -2239..-2236 289..292
1569 in 1310..1826, usually -243: -249 -254 -257 -198 -256 -259 -236 -240 -218 -214
-2821 in -1000000000000000000..-1082, usually 1597: 1629..1632 1734 1617..1620 253..256 1713..1716 761..764 1269..1272 1653..1656 1693..1696 1717..1720
2721 in 1080..3939, usually -1530: -1605..-1602 -1525..-1522 -1640 -1577..-1574 -1573..-1570 -1489..-1486 -1049..-1046 -1513..-1510 -1513..-1510 -885..-882
1173 in 808..1475, usually -143: -143 -143 -143 -143 -143 -143 -143 -143 -143 -143
2367 in -1990..1000000000000000000, usually 47: 227..234 19..26 211..218 -109..-102 83..90 35..42 -213..-206 115..122 -173..-166 123..130
-781 in -1112..-473, usually -303: -331 -276 -310 -324 -173 -302 -241 -329 -280 -331
1620 in 1708..1876, usually 165: 147 176 161 146 149 213 159 206 189 161
-1668 in -3056..1000000000000000000, usually -2: -266..-265 186..187 98..99 -232..-231 128..129 -42..-41 -156..-155 188..189 -256..-255 188..189
2637 in 2414..1000000000000000000, usually -23: -7 -30 -34 -33 -8 -50 -20 -29 -14 -7
535 in -286..1150, usually -684: -121..-120 -227..-226 -783..-782 -771..-770 -535..-534 -777..-776 -695..-694 -649..-648 -727..-726 -729..-728
1362 in 939..1746, usually 253: 101 101 255 335 288 341 238 -159 339 305
2328 in -1000000000000000000..2931, usually 574: 600 595 525 589 533 603 601 523 540 588
2778 in -4222..9391, usually 1175: 2440..2455 1720..1735 -2296..-2281 2072..2087 1992..2007 -312..-297 312..327 2440..2455 1224..1239 -2456..-2441
1383 in 1263..1484, usually -9: -11 -8 -11 -11 -3 -13 -5 -5 -8 -7
2525 in 339..4242, usually 1553: 1704..1705 1286..1289 1318..1321 1602..1605 1646..1649 1602..1605 1702..1703 1582..1585 1562..1565 966..969
686 in 368..1000000000000000000, usually 279: 286 279 284 278 286 276 257 279 211 279
1913 in -1000000000000000000..2201, usually -34: -36 9 -27 -35 -46 -41 -46 -19 -62 9
59 in -1000000000000000000..108, usually -7: -9 -9 -2 -6 -5 -7 -10 -8 -4 -2
788 in -647..1000000000000000000, usually 1290: 1293..1296 1249..1252 1281..1284 1161..1164 1297..1300 1169..1172 1309..1312 1305..1308 1305..1308 1305..1308
-157 in 166..860, usually 1012: 1013 1015 1017 1004 1001 1017 1017 1009 1015 999
-2043 in -2112..1000000000000000000, usually -43: 57 11 -45 -58 -55 -68 -61 -22 -24 -59
-610 in -5967..1000000000000000000, usually -261: -389..-382 -309..-302 -341..-334 27..34 -781..-774 -541..-534 -293..-286 83..90 -269..-262 19..26
1380 in -5327..6540, usually -6128: -5971..-5956 -6211..-6196 -6667..-6660 -6627..-6612 -5827..-5812 -5555..-5540 -6579..-6564 -5651..-5636 -5523..-5508 -6595..-6580
-1655 in -2448..-969, usually -768: -749..-748 -775..-774 -745..-744 -790 -707..-706 -775..-774 -783..-782 -731..-730 -792 -783..-782
-497 in -880..1000000000000000000, usually -51: -236 -113 -36 -215 228 291 -171 297 0 -317
-1176 in -1195..-1163, usually -3: -5 -5 -4 -5 -5 -1 -2 -2 -4 -1
-195 in -457..2, usually 178: 186 166 164 185 162 190 193 174 192 92
1709 in -1000000000000000000..3670, usually 1902: 1923..1926 1911..1914 1911..1914 1851..1854 1927..1930 1903..1906 1847..1850 1899..1902 1771..1774 1952..1953
2224 in 1843..2598, usually -330: -266 -373 -378 -300 -346 -339 -282 -379 -294 -324
-1623 in -2609..-814, usually -431: 390..391 -336..-335 -500..-499 290..291 -730..-729 78..79 -618..-617 -908..-907 -606..-605 -612..-611
-23015557 in -23016303..-23014889, usually -5: -112..-111 40..41 18..19 -74..-73 -36..-35 -30..-29 28..29 -12..-11 40..41 0..1
-6678742 in -6678794..1000000000000000000, usually -45: -32 -14 -51 -18 -51 -51 -50 -51 -42 -47
-9703078 in -9703295..-9702873, usually -205: -201 -217 -195 -172 -195 -176 -217 -217 -217 -205
-7335815 in -7337966..-7334134, usually -1961: -1935..-1932 -1931..-1928 -1763..-1760 -1835..-1832 -2131..-2128 -2075..-2072 -1943..-1940 -2131..-2128 -2055..-2052 -1735..-1732
-20279253 in -20280549..-20278234, usually 1011: 996..997 1018 990..991 1018 1018 1019 1002..1003 972..973 1008..1009 1019
-12124347 in -1000000000000000000..1000000000000000000, usually 18: -792 2430 579 -891 1720 -1045 -1459 874 -2883 1383
-6228692 in -6230150..-6227474, usually -321: -296..-295 510..511 -826..-825 944..945 -1440..-1439 -194..-193 -1336..-1335 -10..-9 -1114..-1113 636..637
18695077 in -1000000000000000000..18695395, usually 118: 141 296 270 96 98 99 102 101 145 123
-18335037 in -18338997..-18331372, usually 2792: 448..455 3616..3623 3584..3591 2904..2911 2592..2599 3168..3175 3048..3055 1632..1639 3384..3391 1000..1007
-3312368 in -3315206..-3309841, usually 2291: 1898..1901 1982..1985 2486..2489 1582..1585 2438..2441 2526 2486..2489 2466..2469 2294..2297 2074..2077
-9037004 in -9038064..1000000000000000000, usually 838: 818..819 614..615 802..803 824..825 958..959 348..349 940..941 938..939 702..703 952..953
8298922 in 8297535..8299853, usually -867: -239..-238 -1207..-1206 -319..-318 -1315..-1314 -1299..-1298 -649..-648 -1379..-1378 -859..-858 -871..-870 639..640
-6039671 in -6040307..1000000000000000000, usually -28: -39 -31 -76 -17 -16 -33 -3 -74 -12 -37
-11746305 in -11746801..-11745829, usually 409: 413 385 461 454 449 439 81 310 472 -172
-24275697 in -24278093..-24273723, usually -156: -184..-181 48..51 -348..-345 -348..-345 12..15 -32..-29 -124..-121 -284..-281 -160..-157 -168..-165
-15553728 in -15554098..1000000000000000000, usually -40: -194 -145 207 185 -207 99 -287 103 101 -351
-25751861 in -1000000000000000000..-25751801, usually -85: -85 -86 -86 -86 -86 -85 -86 -78 -85 -85
-2241249 in -2241754..-2240748, usually 493: 469 492 501 494 488 494 497 491 483 499
-99011 in -1000000000000000000..-97320, usually 1669: 1686 1663..1666 1635..1638 1619..1622 1655..1658 1678..1679 1678..1679 1643..1646 1689 1686
-1854206 in -1859961..-1848678, usually -30: 149..164 1285..1300 -1323..-1308 -171..-156 -1355..-1340 -411..-396 1221..1236 149..164 -491..-476 533..548
-4572508 in -4572854..-4572196, usually -6: -5 -5 1 2 -36 -14 3 -37 -11 -2
-21849495067164672 in -21849495067164847..-21849495067164527, usually -165: -170 -151 -164 -165 -167 -170 -174 -169 -138 -156
-14932659 in -1000000000000000000..-14932369, usually -20: -34 -29 0 -3 -20 -16 -8 -19 -30 -33
5850650 in 5850582..5850708, usually 46: 40 56 54 39 49 45 27 49 55 35
3078342 in 3077771..3078850, usually -545: -528 -531 -555 -560 -514 -569 -494 -571 -527 -571
-14707634 in -14713110..-14703214, usually -193: -524..-517 -204..-197 52..59 28..35 -212..-205 -580..-573 -68..-61 -964..-957 -196..-189 4421
24131681 in 24131253..24132049, usually -28: -34 -5 19 -67 -78 -7 -13 -4 -47 -62
6093677 in 6092374..6094808, usually -79: -931..-930 -71..-70 -417..-416 629..630 -423..-422 -267..-266 775..776 -755..-754 73..74 1073..1074
-5760640 in -5767640..-5753711, usually -5871: -6776..-6761 -6960..-6953 -5288..-5273 -1416..-1401 -6728..-6713 -4392..-4377 -6408..-6393 -5688..-5673 -6824..-6809 -1592..-1577
17335926 in 17332627..1000000000000000000, usually -481: -563..-556 -731..-724 -107..-100 -763..-756 -803..-796 -571..-564 -211..-204 -387..-380 -395..-388 -251..-244
10909212 in 10908930..10909470, usually -9: 15 7 -23 -31 -3 -16 3 -17 14 -23
-738082 in -740068..-736548, usually -304: -118..-115 -70..-67 -414..-411 -346..-343 -410..-407 -398..-395 -302..-299 -214..-211 -366..-363 -210..-207
16417824 in 16417419..1000000000000000000, usually -17: -9 -32 -34 4 2 -11 5 -29 -22 -38
-10378153 in -10378176..1000000000000000000, usually -3: 0 -11 0 -11 -4 0 1 2 -5 -11
-24455717 in -24457426..-24454123, usually 798: 291..294 631..634 451..454 951..954 1575..1578 1007..1010 1267..1270 471..474 -997..-994 1571..1574
-21791421 in -21798161..1000000000000000000, usually -402: -676..-661 -708..-693 108..123 124..139 -836..-821 -1108..-1093 -324..-309 236..251 -68..-53 -804..-789
14194577 in -1000000000000000000..14194817, usually -258: -255 -259 -259 -260 -260 -256 -258 -260 -255 -254
7317813 in 7316701..7318722, usually -439: -440..-439 -440..-439 -440..-439 -440..-439 -440..-439 -440..-439 -440..-439 -440..-439 -440..-439 -440..-439
20531281 in 20531540..20532209, usually 926: 927 928 928 900 927 925 928 917 923 927
-8730970 in -8731689..-8730422, usually -151: -276 27 -333 -96 -262 181 -6 159 -293 -303
-22295477 in -1000000000000000000..-22294917, usually 536: 540 533 556 516 426 258 551 525 548 558
-17794977 in -1000000000000000000..-17794645, usually 313: 318 290 145 332 303 316 320 312 309 319
-7875875 in -7877521..-7874309, usually -44: -82..-79 -18..-15 -22..-19 10..13 -90..-87 -62..-59 -86..-83 -98..-95 -2..1 22..25
10648183 in 10644959..10650684, usually 2475: 2464..2469 2494 2478..2481 2208..2215 2492..2493 2499 2368..2375 2456..2463 2494 2456..2463
-2961329 in -1000000000000000000..-2960756, usually 548: 569 475 552 567 559 562 351 561 554 497
-5202578 in -5203356..-5201990, usually 549: 573 579 582 556 536 475 550 423 574 503
-6228692 in -6230985..-6226986, usually -216: -69..-66 -189..-186 -285..-282 -213..-210 -409..-406 -201..-198 -305..-302 -113..-110 -429..-426 -105..-102
-5904656 in -5909232..-5900560, usually -158: -600..-593 104..111 40..47 -672..-665 160..167 -152..-145 -216..-209 -400..-393 -352..-345 208..215
-19352150 in -19352294..1000000000000000000, usually -7: -6 -7 -8 -3 -11 -6 -8 -6 -7 -15
-5625625 in -5625907..1000000000000000000, usually -5: -10 8 8 -9 -4 -4 -14 -16 11 -17
14113568 in 14111635..14115294, usually -1861: -1909..-1906 -1928 -1893..-1890 -1930 -1769..-1766 -1749..-1746 -1829..-1826 -1777..-1774 -1928 -1837..-1834
-13465496 in -13472496..-13460325, usually -6807: -6936..-6921 -6920..-6905 -6824..-6809 -6712..-6697 -6920..-6905 -5960..-5945 -6600..-6585 -6968..-6961 -6264..-6249 -6960..-6953
-23897655 in -23899693..1000000000000000000, usually 1406: 1446..1449 1434..1437 1334..1337 1230..1233 1430..1433 1422..1425 1358..1361 1442..1445 1362..1365 1418..1421
-4482498 in -4482659..-4482373, usually 166666666667413646: -139 -142 1000000000004482498 1000000000004482498 -93 -146 -98 -156 1000000000004482498 -157
-6300700 in -1000000000000000000..-6299936, usually -14: -108..-107 -38..-37 2..3 -18..-17 -3192..-3191 -28..-27 46..47 -54..-53 72..73 62..63
-8874986 in -8875441..-8874532, usually -8: 11 7 -14 -23 -10 -20 -2 -5 -24 -1
-10297144 in -1000000000000000000..-10297068, usually -83: -85 -76 -81 -80 -53 -90 -92 -89 -52 -93
-16075786 in -1000000000000000000..-16075703, usually -6: -9 35 -19 13 -50 11 -11 3 -36 -12
26552950 in 26547019..26558608, usually 505: 2629..2644 789..804 2725..2740 -283..-268 -843..-828 -1243..-1228 549..564 2645..2660 -1419..-1404 149..164
-17236915 in -17240970..-17233790, usually -551: -535..-528 -839..-832 -199..-192 -71..-64 -855..-848 -711..-704 -743..-736 -127..-120 -463..-456 -671..-664
16336815 in 16336688..1000000000000000000, usually 88: 97 88 94 80 94 94 89 83 53 69
17497944 in 17497698..17498108, usually -44: -44 -39 -32 -45 -53 -51 -29 -46 -45 -42
21143349 in 21142733..21143880, usually 519: 525 477 504 530 513 501 528 528 528 520
-12898433 in -12900463..1000000000000000000, usually -1780: -1990..-1987 -1682..-1679 -1838..-1835 -1902..-1899 -1706..-1703 -1694..-1691 -1986..-1983 -1130..-1127 -1866..-1863 -954..-951
-5958331 in -5959443..-5957476, usually -807: -920..-919 -866..-865 -784..-783 -952..-951 -964..-963 -874..-873 -1078..-1077 -448..-447 70855 -20..-19
-1944108 in -1944818..1000000000000000000, usually 530: 560..561 404..405 224..225 556..557 604..605 108..109 544..545 560..561 548..549 604..605
-52436913 in -52436990..-52436849, usually -4: -8 2 20 -34 -13 -17 -30 6 21 1
33949886 in 33948327..33951333, usually 8: 285..288 273..276 -295..-292 145..148 -115..-112 249..252 -223..-220 -311..-308 -247..-244 237..240
26389466 in 26388929..26390003, usually -15: -17 105 83 -98 28 -69 124 -61 -130 -50
-37946108 in -1000000000000000000..1000000000000000000, usually 2302: 2520 2659 2299 2251 2802 2061 1971 1719 2162 2514
23455303 in 23453687..23456625, usually 1088: 1140..1143 1016..1019 1144..1147 1152..1155 1164..1167 1244..1247 -1196..-1193 1052..1055 868..871 1016..1019
