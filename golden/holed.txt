-3000 in -3100..-2900, usually -10: -105 missed missed -20..-13 87..88
-2003 in -2116..1000000000000000000, usually -9: -110 missed missed -17..-10 87..94
-1006 in -1000000000000000000..-878, usually -5: -114..-99 -2..13 missed -18..-3 101..104
-9 in -148..133, usually 2: -115..-112 5..20 missed missed 111..114
988 in 836..1000000000000000000, usually 8: -112..-105 8..23 missed -8..7 120..135
1985 in -1000000000000000000..2155, usually -45: -113..-98 15..30 missed 15..30 -129..-114
3186 in 2804..3166, usually 0: missed missed missed missed missed
3979 in 3788..1000000000000000000, usually -14: -79..-64 49..64 missed 49..64 -111..-96
4976 in -1000000000000000000..5188, usually 34: -64..-49 80..95 missed 64..79 missed
