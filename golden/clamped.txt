-3000 in -3100..-2900, usually -10: -105 missed missed -20..-13 87..88
-2003 in -2116..1000000000000000000, usually -9: -110 missed missed -17..-10 87..94
-1006 in -1000000000000000000..-878, usually -5: -114..-99 -2..13 missed -18..-3 101..104
-9 in -148..133, usually 2: -115..-112 5..20 missed missed 111..114
988 in 836..1000000000000000000, usually 8: -112..-105 8..23 missed -8..7 120..135
1985 in -1000000000000000000..2155, usually -45: -113..-98 15..30 missed 15..30 -129..-114
3186 in 2804..3166, usually 0: missed missed missed missed missed
3979 in 3788..1000000000000000000, usually -14: -79..-64 49..64 missed 49..64 -111..-96
4976 in -1000000000000000000..5188, usually 7: -64..-49 80..95 missed 64..79 -96..-81
5973 in 5756..6199, usually 34: -41..-26 103..118 missed 103..118 -73..-58
6970 in 6740..1000000000000000000, usually 65: -22..-7 138..153 missed 138..153 -38..-23
7967 in -1000000000000000000..8221, usually -80: 17..32 -159..-144 missed -175..-160 -15..0
8964 in 8708..9232, usually -43: 64..95 -128..-97 missed -144..-129 32..63
9961 in 9692..1000000000000000000, usually 0: 83..114 -109..-78 missed -109..-78 51..82
10958 in -1000000000000000000..11254, usually 50: 146..168 -46..-15 missed -78..-47 114..145
11955 in 11660..12265, usually 10: -183..-168 -7..24 missed -7..24 183..198
12952 in 12644..1000000000000000000, usually -28: -148..-117 76..107 missed 44..75 -180..-149
13949 in -1000000000000000000..14287, usually 38: -61..-30 131..162 missed 131..162 -93..-62
14946 in 14612..15298, usually -2: -14..17 -222..-207 missed 178..209 -46..-15
15943 in 15596..1000000000000000000, usually -41: 69..100 -155..-124 missed -187..-156 37..68
16940 in -1000000000000000000..17320, usually 44: 180..211 -76..-45 missed -108..-77 116..147
17937 in 17564..18331, usually -91: -213..-182 11..42 missed 11..42 -245..-214
18934 in 18548..1000000000000000000, usually 7: -130..-99 126..157 missed 94..125 -162..-131
19931 in -1000000000000000000..20353, usually 113: -27..4 229..260 missed 197..228 -59..-28
20928 in 20516..21364, usually -37: 100..131 -156..-125 missed -188..-157 68..99
21925 in 21500..1000000000000000000, usually 85: 215..246 -41..-10 missed -73..-42 183..214
22922 in -1000000000000000000..23386, usually -41: -170..-139 86..117 missed 54..85 -234..-203
23919 in 23468..24397, usually 97: -35..-4 221..252 missed 189..220 -99..-68
24916 in 24452..1000000000000000000, usually -48: 112..143 -176..-145 missed -208..-177 48..79
25913 in -1000000000000000000..26419, usually 106: 263..294 -25..6 missed -57..-26 231..262
26910 in 26420..27430, usually -9: -138..-107 118..149 missed 118..149 -202..-171
27907 in 27404..1000000000000000000, usually 8: 9..40 -311..-280 missed 297..328 -23..8
28904 in -1000000000000000000..29452, usually 32: 216..279 -104..-41 missed -168..-105 152..215
29901 in 29372..30463, usually -75: -273..-210 47..110 missed 47..110 -273..-210
30898 in 30356..1000000000000000000, usually 127: -30..33 290..353 missed 226..289 -94..-31
31895 in -1000000000000000000..32485, usually 3: 169..232 -151..-88 missed -215..-152 105..168
32892 in 32324..33496, usually -92: -248..-185 72..135 missed 8..71 -312..-249
33889 in 33308..1000000000000000000, usually 141: -69..-6 315..378 missed 251..314 -69..-6
34886 in -1000000000000000000..35518, usually 29: 186..249 -134..-71 missed -198..-135 122..185
35883 in 35276..36529, usually -50: -223..-160 97..160 missed 97..160 -287..-224
36880 in -13120..1000000000000000000, usually -84: -848..3247 -848..3247 missed missed -848..3247
37877 in -1000000000000000000..38551, usually 121: 331..394 -53..10 missed -117..-54 267..330
38874 in 38228..39562, usually 59: -134..-71 250..313 missed 186..249 -198..-135
39871 in 39212..1000000000000000000, usually -29: 173..236 -211..-148 missed -275..-212 109..172
40868 in -1000000000000000000..41584, usually -80: -292..-229 92..155 missed 28..91 -356..-293
41865 in 41180..42595, usually -159: 19..82 -365..-302 missed -365..-302 -45..18
42862 in 42164..1000000000000000000, usually -10: -378..-315 6..69 missed -58..5 326..389
43859 in -1000000000000000000..44617, usually 153: -83..-20 301..364 missed 301..364 -147..-84
44856 in 44132..45628, usually 97: 300..363 -84..-21 missed -148..-85 236..299
45853 in 45116..1000000000000000000, usually 82: -161..-98 287..350 missed 223..286 -225..-162
46850 in -1000000000000000000..47650, usually 40: 254..317 -194..-131 missed -194..-131 190..253
47847 in 47084..48661, usually 40: -187..-124 261..324 missed 197..260 -251..-188
48844 in 48068..1000000000000000000, usually 12: 248..311 -200..-137 missed -264..-201 184..247
49841 in -1000000000000000000..50683, usually 29: -177..-114 207..270 missed 207..270 -241..-178
50838 in 50036..51694, usually 17: 286..349 -226..-163 missed -226..-163 158..221
51835 in 51020..1000000000000000000, usually -40: -175..-112 missed missed 209..272 -239..-176
52832 in -1000000000000000000..53716, usually 136: 288..351 missed missed -224..-161 224..287
53829 in 52988..54727, usually 16: -137..-74 missed missed 311..374 -201..-138
54826 in 53972..1000000000000000000, usually 216: 362..425 missed missed -150..-87 298..361
55823 in -1000000000000000000..56749, usually 112: -15..48 missed missed 369..432 -143..-80
56820 in 55940..57760, usually 13: -432..-369 missed missed -48..15 464..527
57817 in 56924..1000000000000000000, usually -78: 131..194 missed missed -445..-382 3..66
58814 in -1000000000000000000..59782, usually -162: -318..-255 missed missed 130..193 -382..-319
59811 in 58892..60793, usually 97: 297..360 missed missed -279..-216 169..232
60808 in 59876..1000000000000000000, usually 32: -100..-37 missed missed 348..411 -228..-165
61805 in -1000000000000000000..62815, usually -25: -493..-430 missed missed -45..18 403..466
62802 in 61844..63826, usually -73: 130..193 missed missed -446..-383 2..65
63799 in 62828..1000000000000000000, usually -112: -267..-204 missed missed 181..244 -331..-268
64796 in -1000000000000000000..65848, usually 215: 356..483 missed missed -284..-157 228..355
65793 in 64796..66859, usually -163: 27..154 missed missed -549..-486 -101..26
66790 in 65780..1000000000000000000, usually -174: -306..-243 missed missed 142..205 -434..-371
67787 in -1000000000000000000..68881, usually 196: 309..436 missed missed -203..-76 309..436
68784 in 67748..69892, usually -163: -12..115 missed missed -588..-525 -140..-13
69781 in 68732..1000000000000000000, usually -142: -281..-154 missed missed 103..230 -409..-282
70778 in -1000000000000000000..71914, usually 273: 518..624 missed missed -250..-123 390..517
71775 in 70700..72925, usually -64: 77..204 missed missed -563..-436 77..204
72772 in 71684..1000000000000000000, usually -8: -192..-65 missed missed 320..447 -320..-193
73769 in -1000000000000000000..74947, usually -523: -553..-426 missed missed missed -681..-554
74766 in 73652..75958, usually 144: 294..421 missed missed -346..-219 294..421
75763 in 74636..1000000000000000000, usually -165: 25..152 missed missed -615..-488 -103..24
76760 in -1000000000000000000..77980, usually -60: -216..-89 missed missed 296..423 -344..-217
77757 in 76604..78991, usually -354: -513..-386 missed missed -1..126 -641..-514
78754 in 77588..1000000000000000000, usually 191: 370..497 missed missed -270..-143 242..369
79751 in -1000000000000000000..81013, usually -82: 121..248 missed missed -647..-520 -7..120
80748 in 79556..82024, usually 76: -168..-41 missed missed 472..599 -296..-169
81745 in 80540..1000000000000000000, usually -179: -437..-310 missed missed 203..330 -565..-438
82742 in -1000000000000000000..84046, usually 6: -694..-567 missed missed -54..73 586..713
83739 in 82508..85057, usually 207: 433..560 missed missed -335..-208 305..432
84736 in 83492..1000000000000000000, usually -17: 164..291 missed missed -604..-477 36..163
85733 in -1000000000000000000..87079, usually 213: 27..154 missed missed 539..666 -101..26
86730 in 85460..88090, usually 10: -246..-119 missed missed 394..521 -374..-247
87727 in 86444..1000000000000000000, usually -183: -387..-260 missed missed 125..252 -515..-388
88724 in -1000000000000000000..90112, usually -368: -532..-405 missed missed -20..107 -660..-533
89721 in 88412..91123, usually 383: 611..738 missed missed -157..-30 483..610
90718 in 89396..1000000000000000000, usually 228: 470..597 missed missed -298..-171 342..469
91715 in -1000000000000000000..93145, usually 82: 317..444 missed missed -451..-324 189..316
92712 in 91364..94156, usually -52: 188..315 missed missed -580..-453 60..187
93709 in 92348..1000000000000000000, usually -176: 47..174 missed missed -721..-594 -81..46
94706 in -1000000000000000000..96178, usually 197: 14..141 missed missed 654..781 -114..13
95703 in 94316..97189, usually 102: -107..20 missed missed 533..660 -235..-108
96700 in 95300..1000000000000000000, usually 18: -248..-121 missed missed 392..519 -376..-249
97697 in -1000000000000000000..99211, usually -52: -289..-162 missed missed 351..478 -417..-290
98694 in 97268..100222, usually -109: -402..-275 missed missed 366..493 -530..-403
99691 in 98252..1000000000000000000, usually -153: -415..-288 missed missed 225..352 -543..-416
100688 in -1000000000000000000..102244, usually -184: -464..-337 missed missed 304..431 -592..-465
101685 in 100220..103255, usually -200: -441..-314 missed missed 199..326 -569..-442
102682 in 101204..1000000000000000000, usually -201: -454..-327 missed missed 186..313 -582..-455
103679 in -1000000000000000000..105277, usually -188: -383..-256 missed missed 257..384 -511..-384
104676 in 103172..106288, usually -160: -352..-225 missed missed 288..415 -480..-353
105673 in 104156..1000000000000000000, usually -116: -365..-238 missed missed 275..402 -493..-366
106670 in -1000000000000000000..108310, usually -56: -302..-175 missed missed 338..465 -430..-303
107667 in 106124..109321, usually 20: -263..-136 missed missed 505..632 -391..-264
108664 in 107108..1000000000000000000, usually 113: -148..-21 missed missed 620..747 -276..-149
109661 in -1000000000000000000..111343, usually 223: -93..34 missed missed 675..802 -221..-94
110658 in 109076..112354, usually 85: 82..209 missed missed missed -46..81
111655 in 110060..1000000000000000000, usually -61: 197..324 missed missed -699..-572 69..196
112652 in -1000000000000000000..114376, usually 98: 372..499 missed missed -524..-397 244..371
113649 in 112028..115387, usually 275: 555..682 missed missed -341..-214 427..554
114646 in 113012..1000000000000000000, usually 471: 798..925 missed missed -226..-99 670..797
115643 in -1000000000000000000..117409, usually -459: -699..-572 missed missed 69..196 -827..-700
116640 in 114980..118420, usually -233: -508..-381 missed missed 260..387 -636..-509
117637 in 115964..1000000000000000000, usually 14: -265..-138 missed missed 503..630 -393..-266
118634 in -1000000000000000000..120442, usually 280: 22..149 missed missed 790..917 -106..21
119631 in 117932..121453, usually -23: 349..476 missed missed -675..-548 93..220
120628 in 118916..1000000000000000000, usually 281: 592..719 missed missed -432..-305 464..591
121625 in -1000000000000000000..123475, usually 8: -921..-794 missed missed -25..102 743..870
122622 in 120884..124486, usually -251: -586..-459 missed missed 310..437 -714..-587
123619 in 121868..1000000000000000000, usually 109: -215..-88 missed missed 681..808 -343..-216
124616 in -1000000000000000000..126508, usually -119: 184..311 missed missed -840..-713 56..183
125613 in 123836..127519, usually 282: 655..782 missed missed -369..-242 399..526
126610 in 124820..1000000000000000000, usually -344: -766..-639 130..257 missed 2..129 -1022..-895
127607 in -1000000000000000000..129541, usually 97: -375..-248 521..648 missed 393..520 -503..-376
128604 in 126788..130552, usually -419: 104..231 -920..-793 missed -920..-793 -24..103
129601 in 127772..1000000000000000000, usually 62: 603..730 -421..-294 missed -549..-422 475..602
130598 in -1000000000000000000..132574, usually -344: -806..-679 90..217 missed -38..89 -934..-807
131595 in 129740..133585, usually 182: -319..-192 577..704 missed 577..704 -447..-320
132592 in 130724..1000000000000000000, usually -275: 308..435 -716..-589 missed -844..-717 52..179
133589 in -1000000000000000000..135607, usually 295: 811..938 -213..-86 missed -213..-86 683..810
134586 in 132692..136618, usually -47: -486..-359 410..537 missed 282..409 -742..-615
135583 in 133676..1000000000000000000, usually -573: 13..140 -1011..-884 missed -1011..-884 missed
