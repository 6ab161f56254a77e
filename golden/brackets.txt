12000 in 11500..12500, usually 13: 12..43 499..500 -501
0 in -1000000000000000000..300, usually 167: 96..127 301 64..95
2000 in 1800..1000000000000000000, usually -67: 8..23 -200 -24..-9
