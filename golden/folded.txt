0 in -500..500, usually 700: missed missed missed 700 missed missed missed missed missed missed missed missed
100 in -400..1000000000000000000, usually -700: missed missed missed -700 missed missed missed missed missed missed missed missed
200 in -1000000000000000000..700, usually 1500: missed missed missed 1500 missed missed missed missed missed missed missed missed
300 in -200..800, usually 620: missed missed missed 620 missed missed missed missed missed missed missed missed
400 in -100..1000000000000000000, usually -2600: missed missed missed -2600 missed missed missed missed missed missed missed missed
500 in -1000000000000000000..1000, usually 0: missed missed missed missed missed missed missed missed missed missed missed missed
600 in 100..1100, usually -83: -148..-117 -180..-149 -52..-21 108..139 12..43 -52..-21 -84..-53 -276..-245 -116..-85 -116..-85 44..75 -308..-277
700 in 200..1000000000000000000, usually 30: 44..75 172..203 -148..-117 -212..-181 236..267 108..139 -116..-85 44..75 -276..-245 -52..-21 140..171 76..107
800 in -1000000000000000000..1300, usually 87: 64..95 -32..-1 256..287 0..31 288..319 -128..-97 128..159 192..223 -192..-161 96..127 224..255 -96..-65
900 in 400..1400, usually -4: 172..203 12..43 -84..-53 -52..-21 -116..-85 -212..-181 268..299 12..43 12..43 -276..-245 -52..-21 172..203
1000 in 500..1000000000000000000, usually -22: -20..11 -276..-245 140..171 -276..-245 -148..-117 204..235 44..75 76..107 -116..-85 -244..-213 -20..11 44..75
1100 in -1000000000000000000..1600, usually -7: 148..179 -44..-13 116..147 -140..-109 20..51 -204..-173 -108..-77 116..147 52..83 276..307 -300..-269 -268..-237
1200 in 700..1700, usually -18: -20..11 -84..-53 140..171 -52..-21 268..299 -148..-117 -148..-117 -180..-149 -84..-53 76..107 140..171 -52..-21
1300 in 800..1000000000000000000, usually -11: 172..203 -148..-117 -52..-21 -52..-21 -20..11 -212..-181 -308..-277 -84..-53 172..203 12..43 76..107 108..139
1400 in -1000000000000000000..1900, usually -124: -88..-57 72..103 -216..-185 -248..-217 40..71 -120..-89 -184..-153 -88..-57 -216..-185 -280..-249 -120..-89 -56..-25
1500 in 1000..2000, usually 47: -84..-53 172..203 204..235 -308..-277 204..235 -276..-245 -148..-117 140..171 -180..-149 268..299 204..235 -84..-53
1600 in 1100..1000000000000000000, usually -17: 300..331 44..75 -308..-277 -180..-149 -180..-149 76..107 -276..-245 172..203 -52..-21 -116..-85 -20..11 108..139
1700 in -1000000000000000000..2200, usually -34: -164..-133 284..315 -228..-197 -292..-261 220..251 156..187 -292..-261 -68..-37 -292..-261 252..283 92..123 -100..-69
1800 in 1300..2300, usually -115: -116..-85 140..171 -52..-21 -276..-245 -148..-117 -84..-53 -116..-85 -308..-277 -212..-181 -116..-85 -244..-213 268..299
1900 in 1400..1000000000000000000, usually -110: 140..171 -180..-149 -276..-245 -116..-85 236..267 12..43 236..267 -276..-245 -148..-117 -212..-181 -148..-117 -148..-117
2000 in -1000000000000000000..2500, usually -9: 16..47 -112..-81 -144..-113 176..207 -208..-177 272..303 48..79 -272..-241 176..207 112..143 -112..-81 -80..-49
2100 in 1600..2600, usually 133: 204..235 268..299 -244..-213 172..203 268..299 -276..-245 -116..-85 -308..-277 140..171 172..203 140..171 204..235
2200 in 1700..1000000000000000000, usually 39: 108..139 -148..-117 -212..-181 140..171 -212..-181 268..299 108..139 -116..-85 140..171 44..75 -84..-53 236..267
2300 in -1000000000000000000..2800, usually -53: 164..195 260..291 -220..-189 -316..-285 164..195 -252..-221 -156..-125 -124..-93 36..67 -220..-189 260..291 -124..-93
2400 in 1900..2900, usually -78: -20..11 -84..-53 -148..-117 -148..-117 -52..-21 -308..-277 -148..-117 -244..-213 236..267 108..139 268..299 -116..-85
2500 in 2000..1000000000000000000, usually 95: 108..139 204..235 204..235 -20..11 -52..-21 140..171 -308..-277 -244..-213 172..203 108..139 -244..-213 236..267
2600 in -1000000000000000000..3100, usually 67: -104..-73 216..247 -136..-105 248..279 -168..-137 -8..23 88..119 56..87 -200..-169 248..279 184..215 88..119
2700 in 2200..3200, usually 71: -52..-21 -308..-277 -180..-149 12..43 268..299 140..171 140..171 44..75 44..75 268..299 140..171 -84..-53
2800 in 2300..1000000000000000000, usually -44: -276..-245 -308..-277 -20..11 268..299 -52..-21 -180..-149 172..203 268..299 -212..-181 -84..-53 -84..-53 12..43
2900 in -1000000000000000000..3400, usually 46: 236..267 268..299 -20..11 -20..11 140..171 44..75 -148..-117 -276..-245 -276..-245 108..139 12..43 44..75
3000 in 2500..3500, usually 23: 44..75 -148..-117 76..107 -84..-53 268..299 -308..-277 -148..-117 -116..-85 268..299 204..235 12..43 76..107
3100 in 2600..1000000000000000000, usually 67: 204..235 12..43 172..203 12..43 -84..-53 140..171 -308..-277 -308..-277 268..299 172..203 -116..-85 76..107
3200 in -1000000000000000000..3700, usually 115: -224..-193 32..63 160..191 224..255 96..127 192..223 288..319 -256..-225 192..223 -256..-225 224..255 -96..-65
3300 in 2800..3800, usually -150: -244..-213 -212..-181 140..171 -308..-277 12..43 -52..-21 -308..-277 -244..-213 108..139 -308..-277 -212..-181 140..171
3400 in 2900..1000000000000000000, usually 38: 12..43 -52..-21 -148..-117 -244..-213 -20..11 268..299 108..139 236..267 140..171 76..107 12..43 -148..-117
3500 in -1000000000000000000..4000, usually 167: 180..211 -268..-237 -236..-205 148..179 180..211 244..275 276..307 180..211 148..179 84..115 -172..-141 212..243
3600 in 3100..4100, usually 88: 108..139 -116..-85 140..171 44..75 12..43 140..171 -52..-21 44..75 -276..-245 108..139 268..299 268..299
3700 in 3200..1000000000000000000, usually -13: -116..-85 -148..-117 140..171 -20..11 -276..-245 108..139 204..235 -148..-117 140..171 204..235 -308..-277 -212..-181
3800 in -1000000000000000000..4300, usually -90: 136..167 104..135 -184..-153 72..103 -216..-185 72..103 -216..-185 8..39 -280..-249 -184..-153 -280..-249 -152..-121
3900 in 3400..4400, usually -88: -84..-53 108..139 -52..-21 -180..-149 -148..-117 -276..-245 268..299 -148..-117 -148..-117 76..107 -244..-213 -20..11
4000 in 3500..1000000000000000000, usually 61: 12..43 204..235 140..171 204..235 76..107 -52..-21 -148..-117 -244..-213 44..75 172..203 -116..-85 44..75
4100 in -1000000000000000000..4600, usually -46: 28..59 -260..-229 60..91 -228..-197 -100..-69 -36..-5 -132..-101 60..91 -132..-101 124..155 -100..-69 -36..-5
4200 in 3700..4700, usually 97: -84..-53 44..75 -308..-277 172..203 268..299 268..299 140..171 -244..-213 12..43 236..267 236..267 -52..-21
4300 in 3800..1000000000000000000, usually 9: 76..107 -180..-149 -148..-117 -84..-53 108..139 140..171 -244..-213 140..171 -84..-53 -52..-21 236..267 44..75
4400 in -1000000000000000000..4900, usually -73: -144..-113 -16..15 -208..-177 -304..-273 16..47 -16..15 -16..15 -144..-113 -304..-273 -144..-113 -48..-17 48..79
4500 in 4000..5000, usually -65: 44..75 -52..-21 -276..-245 236..267 -20..11 -148..-117 300..331 -212..-181 -52..-21 -244..-213 -20..11 -212..-181
4600 in 4100..1000000000000000000, usually -9: -116..-85 -116..-85 -212..-181 236..267 172..203 108..139 -244..-213 -180..-149 12..43 -116..-85 108..139 204..235
4700 in -1000000000000000000..5200, usually -12: 36..67 -220..-189 -28..3 -284..-253 132..163 100..131 -124..-93 -188..-157 260..291 -60..-29 -124..-93 196..227
4800 in 4300..5300, usually 37: -52..-21 -276..-245 -116..-85 44..75 -180..-149 -116..-85 236..267 268..299 236..267 236..267 -276..-245 108..139
4900 in 4400..1000000000000000000, usually 165: -244..-213 76..107 -308..-277 204..235 108..139 236..267 236..267 140..171 -148..-117 236..267 140..171 204..235
5000 in -1000000000000000000..5500, usually 94: 280..311 88..119 -200..-169 -296..-265 24..55 -136..-105 184..215 -136..-105 248..279 280..311 56..87 216..247
5100 in 4600..5600, usually -115: -180..-149 -308..-277 -180..-149 -180..-149 172..203 172..203 -276..-245 -276..-245 -116..-85 12..43 -52..-21 -52..-21
5200 in 4700..1000000000000000000, usually -1: 204..235 268..299 -180..-149 -180..-149 -148..-117 12..43 -180..-149 204..235 140..171 44..75 -180..-149 12..43
5300 in -1000000000000000000..5800, usually -88: -308..-277 -180..-149 76..107 268..299 -148..-117 -276..-245 -52..-21 108..139 -148..-117 -20..11 -180..-149 -84..-53
5400 in 4900..5900, usually -14: 236..267 140..171 -84..-53 -84..-53 172..203 140..171 -308..-277 -244..-213 -20..11 -244..-213 -148..-117 12..43
5500 in 5000..1000000000000000000, usually -1: -84..-53 140..171 -308..-277 -212..-181 -148..-117 268..299 268..299 108..139 12..43 -116..-85 -20..11 44..75
5600 in -1000000000000000000..6100, usually -31: 32..63 192..223 -160..-129 96..127 -128..-97 224..255 -160..-129 -64..-33 224..255 -256..-225 -224..-193 -32..-1
5700 in 5200..6200, usually -30: -308..-277 268..299 -52..-21 -116..-85 44..75 44..75 -148..-117 -20..11 12..43 -308..-277 -116..-85 12..43
5800 in 5300..1000000000000000000, usually -124: -212..-181 -116..-85 -148..-117 -276..-245 -180..-149 -180..-149 268..299 -20..11 -180..-149 -276..-245 140..171 44..75
5900 in -1000000000000000000..6400, usually -27: 20..51 -172..-141 212..243 -76..-45 20..51 -140..-109 -108..-77 52..83 148..179 -140..-109 -236..-205 20..51
6000 in 5500..6500, usually -51: 140..171 -212..-181 -244..-213 -212..-181 -180..-149 172..203 12..43 -20..11 236..267 -84..-53 -308..-277 108..139
6100 in 5600..1000000000000000000, usually 25: 140..171 -116..-85 -180..-149 -244..-213 108..139 204..235 204..235 140..171 -84..-53 -20..11 -180..-149 76..107
6200 in -1000000000000000000..6700, usually -15: 40..71 -56..-25 -120..-89 -88..-57 -248..-217 136..167 40..71 -88..-57 200..231 -152..-121 8..39 40..71
6300 in 5800..6800, usually -27: -52..-21 -20..11 236..267 -116..-85 108..139 -180..-149 -212..-181 -148..-117 236..267 -20..11 -308..-277 172..203
