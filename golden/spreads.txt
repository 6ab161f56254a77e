0 in 0..0, usually 0: 0 0 0
0 in 0..0, usually 0: 0 0 0
0 in 0..0, usually 0: 0 0 0
0 in 0..0, usually 0: 0 0 0
0 in 0..0, usually -1: -1 -1 -1
0 in 0..0, usually 0: 0 -1 0
0 in 0..0, usually 0: 0 -1 -1
0 in 0..0, usually -1: -2 0 -1
0 in 0..0, usually -1: -2 -3 0
0 in 0..0, usually -1: -1 -2 0
0 in 0..0, usually -2: -3 -5 0
0 in 0..0, usually -6: -7 -7 -5
0 in 0..0, usually -3: -2 -7 0
0 in 0..0, usually -3: -4 -4 -2
0 in 0..0, usually -12: -15 -15 -6
0 in 0..0, usually -8: -3 -9 -13
0 in 0..0, usually -10: -7 -13 -10
0 in 0..0, usually -20: -25 -8 -27
0 in 0..0, usually -14: -8 -5 -30
0 in 0..0, usually -20: -14 -29 -19
0 in 0..0, usually -45: -24 -48 -63
0 in 0..0, usually -47: -59 -56 -27
0 in 0..0, usually -12: -34 -3 0
0 in 0..0, usually -55: -61 -47 -57
0 in 0..0, usually -53: -38 -70 -53
0 in 0..0, usually -88: -100 -62 -102
0 in 0..0, usually -68: -14 -66 -124
0 in 0..0, usually -119: -124 -45 -188
0 in 0..0, usually -125: -238 -8 -129
0 in 0..0, usually -141: -226 -123 -74
0 in 0..0, usually -205: -128 -358 -129
0 in 0..0, usually -363: -267 -394 -430
0 in 0..0, usually -345: -227 -490 -318
0 in 0..0, usually -113: -20 -19 -302
0 in 0..0, usually -641: -652 -438 -835
0 in 0..0, usually -614: -891 -193 -760
0 in 0..0, usually -184: -67 -258 -228
0 in 0..0, usually -354: -481 -45 -537
0 in 0..0, usually -564: -89 -607 -997
0 in 0..0, usually -1363: -1807 -1175 -1108
0 in 0..0, usually -1992: -2184 -1194 -2598
0 in 0..0, usually -2094: -1145 -3161 -1976
0 in 0..0, usually -2088: -2570 -266 -3430
0 in 0..0, usually -1889: -1031 -2230 -2407
0 in 0..0, usually -4601: -5881 -7101 -823
0 in 0..0, usually -5634: -6871 -7579 -2454
0 in 0..0, usually -3573: -3 -7572 -3144
0 in 0..0, usually -9902: -5636 -13915 -10157
0 in 0..0, usually -12047: -8633 -13973 -13535
0 in 0..0, usually -9105: -5577 -6983 -14755
0 in 0..0, usually -12288: -20697 -9367 -6801
0 in 0..0, usually -12736: -8800 -22014 -7395
0 in 0..0, usually -23590: -32665 -27429 -10677
0 in 0..0, usually -6088: -10872 -3461 -3932
0 in 0..0, usually -22100: -7635 -14283 -44382
0 in 0..0, usually -45756: -54526 -44556 -38186
0 in 0..0, usually -21655: -36183 -22077 -6705
0 in 0..0, usually -71167: -67053 -78756 -67694
0 in 0..0, usually -84347: -74377 -94289 -84376
0 in 0..0, usually -79103: -27653 -94884 -114773
