-30000 in -30100..-29900, usually -70: -140 -44..-37 60..67 -137 -36..-29
-29003 in -29116..1000000000000000000, usually -65: -137 -41..-34 63..70 -130 -33..-26
-28006 in -1000000000000000000..-27878, usually -57: -138..-123 -42..-27 65..72 -122..-107 -26..-11
-27009 in -27148..-26867, usually -47: -125..-124 -27..-12 69..78 -111..-108 -11..4
-26012 in -26164..1000000000000000000, usually -36: -120..-113 -24..-9 72..87 -104..-97 -8..7
-25015 in -1000000000000000000..-24845, usually -22: -105..-90 -9..6 87..102 -89..-74 7..22
-24018 in -24196..-23834, usually -6: -98..-83 -2..13 110..120 -66..-51 30..45
-23021 in -23212..1000000000000000000, usually 11: -79..-64 17..32 113..128 -47..-32 49..64
-22024 in -1000000000000000000..-21812, usually 31: -72..-57 40..55 136..148 -40..-25 72..87
-21027 in -21244..-20801, usually 6: -41..-26 55..70 -105..-90 -9..6 87..102
-20030 in -20260..1000000000000000000, usually 28: -22..-7 74..89 -86..-71 10..25 122..137
-19033 in -1000000000000000000..-18779, usually 1: -7..8 89..104 -55..-40 41..56 -119..-104
-18036 in -18292..-17768, usually 29: 0..31 128..140 -32..-1 64..95 -96..-65
-17039 in -17308..1000000000000000000, usually 9: 51..82 -109..-78 -13..18 83..114 -45..-14
-16042 in -1000000000000000000..-15746, usually -5: 74..105 -86..-55 42..73 -118..-87 -22..9
-15045 in -15340..-14735, usually 31: 89..120 -39..-8 57..88 -71..-40 25..56
-14048 in -14356..1000000000000000000, usually 24: -116..-85 12..43 108..139 -52..-21 76..107
-13051 in -1000000000000000000..-12713, usually 9: -69..-38 27..58 -101..-70 -5..26 123..154
-12054 in -12388..-11702, usually 9: -14..17 82..113 -46..-15 50..81 -78..-47
-11057 in -11404..1000000000000000000, usually 13: 5..36 -91..-60 5..36 101..132 -27..4
-10060 in -1000000000000000000..-9680, usually 23: 76..107 -52..-21 44..75 -84..-53 44..75
-9063 in -9436..-8669, usually 37: -117..-86 11..42 107..138 -21..10 75..106
-8066 in -8452..1000000000000000000, usually -9: -66..-35 62..93 -66..-35 30..61 -66..-35
-7069 in -1000000000000000000..-6647, usually -22: -3..28 -99..-68 -3..28 -99..-68 -3..28
-6072 in -6484..-5636, usually 40: 68..99 -28..3 68..99 -60..-29 68..99
-5075 in -5500..1000000000000000000, usually -29: -73..-42 23..54 -73..-42 23..54 -73..-42
-4078 in -1000000000000000000..-3614, usually 40: -18..13 78..109 -18..13 78..109 -18..13
-3081 in -3532..-2603, usually 44: 61..92 -35..-4 61..92 -35..-4 61..92
-2084 in -2548..1000000000000000000, usually -4: -80..-49 48..79 -48..-17 48..79 -48..-17
-1087 in -1000000000000000000..-581, usually 8: -1..30 -65..-34 31..62 -65..-34 31..62
-90 in -580..430, usually -24: -106..-75 -10..21 -74..-43 22..53 -42..-11
907 in 404..1000000000000000000, usually -5: -23..8 -87..-56 9..40 -55..-24 41..72
1904 in -1000000000000000000..2452, usually 13: 80..143 16..79 -112..-49 16..79 -48..15
2901 in 2372..3463, usually 7: -17..46 -81..-18 -17..46 -81..-18 47..110
3898 in 3356..1000000000000000000, usually 7: -94..-31 34..97 -30..33 34..97 -30..33
4895 in -1000000000000000000..5485, usually 9: 33..96 -31..32 33..96 -31..32 -95..-32
5892 in 5324..6496, usually 26: -56..7 72..135 8..71 -56..7 72..135
6889 in 6308..1000000000000000000, usually -15: -69..-6 -5..58 -69..-6 -69..-6 -5..58
7886 in -1000000000000000000..8518, usually 19: -14..49 -14..49 -78..-15 50..113 -14..49
8883 in 8276..9529, usually 14: -31..32 -31..32 33..96 33..96 -31..32
9880 in -40120..1000000000000000000, usually 2: -848..3247 -848..3247 -848..3247 -848..3247 -848..3247
10877 in -1000000000000000000..11551, usually 0: -61..2 -61..2 3..66 3..66 -61..2
11874 in 11228..12562, usually 7: -70..-7 -70..-7 58..121 -6..57 -6..57
12871 in 12212..1000000000000000000, usually 0: -19..44 -83..-20 -83..-20 45..108 -19..44
13868 in -1000000000000000000..14584, usually 1: 20..83 -44..19 -44..19 -108..-45 20..83
14865 in 14180..15595, usually 17: 19..82 19..82 -45..18 -45..18 -45..18
15862 in 15164..1000000000000000000, usually 22: -58..5 -58..5 6..69 6..69 6..69
16859 in -1000000000000000000..17617, usually 13: -27..36 -27..36 -27..36 -27..36 -27..36
17856 in 17132..18628, usually -22: -20..43 -20..43 -84..-21 -84..-21 -84..-21
18853 in 18116..1000000000000000000, usually -36: -33..30 -97..-34 -97..-34 -97..-34 31..94
19850 in -1000000000000000000..20650, usually -38: -74..-11 -74..-11 -74..-11 -74..-11 -74..-11
20847 in 20084..21661, usually -19: -59..4 -59..4 -59..4 -59..4 -59..4
21844 in 21068..1000000000000000000, usually 18: -8..55 -8..55 -8..55 -8..55 -8..55
22841 in -1000000000000000000..23683, usually -2: 7..70 -57..6 -57..6 -57..6 7..70
23838 in 23036..24694, usually 11: -34..29 30..93 -34..29 -34..29 -34..29
24835 in 24020..1000000000000000000, usually 16: 17..80 -47..16 -47..16 17..80 17..80
25832 in -1000000000000000000..26716, usually 8: -40..23 -40..23 24..87 -40..23 -40..23
26829 in 25988..27727, usually 12: -73..-10 -9..54 -9..54 -9..54 -9..54
27826 in 26972..1000000000000000000, usually 17: -22..41 -22..41 -22..41 -22..41 -22..41
28823 in -1000000000000000000..29749, usually 13: -23..40 -23..40 -23..40 -23..40 -23..40
29820 in 28940..30760, usually 2: -48..15 16..79 -48..15 -48..15 16..79
30817 in 29924..1000000000000000000, usually 7: 3..66 -61..2 -61..2 3..66 3..66
31814 in -1000000000000000000..32782, usually 26: -6..57 -6..57 -6..57 -6..57 -6..57
32811 in 31892..33793, usually 11: -23..40 -23..40 -23..40 -23..40 -23..40
33808 in 32876..1000000000000000000, usually 7: -36..27 -36..27 -36..27 28..91 -36..27
34805 in -1000000000000000000..35815, usually 10: 11..74 -53..10 11..74 -53..10 11..74
35802 in 34844..36826, usually 7: -62..1 2..65 2..65 2..65 -62..1
36799 in 35828..1000000000000000000, usually 13: -11..52 -11..52 -11..52 -11..52 -11..52
37796 in -1000000000000000000..38848, usually 11: -36..91 -36..91 -36..91 -36..91 -36..91
38793 in 37796..39859, usually 7: -101..26 -101..26 -101..26 -101..26 -101..26
