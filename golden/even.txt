-2387 in -3287..1000000000000000000, usually -106: -260..-133 -132..-5 -260..-133 -132..-5 -132..-5 -260..-133 -132..-5 -260..-133 -132..-5 -132..-5 -260..-133 -260..-133 -132..-5 -132..-5 -132..-5 -260..-133
-502 in -685..-343, usually 2: -55..-40 -39..-24 41..56 -103..-88 -39..-24 -23..-8 25..40 -87..-72 -7..8 25..40 57..72 57..72 73..88 -23..-8 41..56 -71..-56
-2116 in -2172..-2070, usually 38: 31..38 31..38 23..30 39..46 23..30 23..30 39..46 39..46 -8..-1 39..46 39..46 -40..-33 31..38 39..46 39..46 39..46
-1228 in -1310..-1151, usually -3: -2..5 -10..-3 -328 -2..5 -10..-3 -2..5 78 -10..-3 -2..5 -2..5 -2..5 -10..-3 -10..-3 -10..-3 -83 -10..-3
-1197 in -1377..-1033, usually -14: -4..11 149..164 117..132 -148..-133 -164..-149 92..100 101..116 -68..-53 117..132 -180..-165 -4..11 76..91 -20..-5 -164..-149 -116..-101 -148..-133
-2056 in -22056..15603, usually 16547: 15612..17659 11516..13563 13564..15611 15612..17659 15612..17659 15612..17659 15612..17659 15612..17659 8672..9467 15612..17659 15612..17659 15612..17659 15612..17659 15612..17659 15612..17659 13564..15611
2985 in 2973..2994, usually -2: -2 -3 -2 0 -3 -3 -4 -3 0 -2 -1 -2 -3 1 -1 1
-2413 in -2416..-2410, usually 0: 0 -1 0 0 0 0 -1 -1 0 -1 0 0 0 -1 0 0
424 in -1000000000000000000..986, usually -482: -424..-361 -744..-681 -680..-617 88..151 -680..-617 -680..-617 -296..-233 -616..-553 -616..-553 -616..-553 435..498 -616..-553 -232..-169 -296..-233 -680..-617 152..215
1849 in 1870..1000000000000000000, usually 70: 72 72 70 70 62 72 65 67 73 63 71 71 73 61 69 71
843 in 780..1000000000000000000, usually -60: -55..-48 -63..-56 -63..-56 -63..-56 -63..-56 -63..-56 -63..-56 -63..-56 -63..-56 -39..-32 -63..-56 -63..-56 -47..-40 -63..-56 -63..-56 -39..-32
-1056 in -1452..-697, usually -361: -332..-301 -268..-237 -396..-365 -364..-333 -268..-237 -396..-365 -396..-365 -332..-301 -396..-365 -396..-365 -396..-365 -364..-333 -364..-333 -268..-237 -396..-365 -364..-333
2985 in 2836..3119, usually 113: 119..134 11..26 71..86 -149..-134 119..134 103..118 103..118 103..118 119..134 119..134 43..58 103..118 119..134 119..134 119..134 103..118
-2698 in -2711..-2689, usually 9: 8 9 7 9 9 9 1 9 9 9 9 7 8 9 8 9
-1946 in -1000000000000000000..-1666, usually -414: -422..-391 -422..-391 -422..-391 -422..-391 -422..-391 -390..-359 -422..-391 -422..-391 -422..-391 -422..-391 -422..-391 -422..-391 -422..-391 -422..-391 -390..-359 -422..-391
1359 in 1236..1441, usually -117: -123..-108 -123..-108 -123..-108 -123..-108 -123..-108 -75..-60 -123..-108 -59..-44 -123..-108 -123..-108 -123..-108 -123..-108 -59..-44 -123..-108 -123..-108 -107..-92
2409 in -1000000000000000000..2800, usually -376: -425..-362 -425..-362 -425..-362 -425..-362 -425..-362 -425..-362 -425..-362 -297..-234 -425..-362 -425..-362 -361..-298 -361..-298 -425..-362 -361..-298 -425..-362 -425..-362
-233 in -253..1000000000000000000, usually 1: 0..1 2..3 0..1 2..3 -6..-5 0..1 4..5 -10..-9 -2..-1 4..5 -2..-1 -8..-7 2..3 6..7 4..5 -8..-7
-2267 in -2294..-2248, usually -4: -7..-6 -5..-4 -7..-6 -5..-4 -5..-4 -7..-6 -3..-2 -5..-4 -5..-4 -3..-2 -5..-4 -5..-4 -7..-6 -5..-4 -7..-6 -3..-2
-749 in -946..1000000000000000000, usually -13: -5..26 -37..-6 -69..-38 -5..26 -5..26 -101..-70 27..58 -101..-70 -37..-6 -69..-38 -101..-70 27..58 -5..26 -37..-6 -5..26 -37..-6
1457 in 1442..1000000000000000000, usually -15: -15..-14 -15..-14 -15..-14 -15..-14 -15..-14 -15..-14 -15..-14 -15..-14 -11..-10 -15..-14 -15..-14 -15..-14 -15..-14 -15..-14 -15..-14 -15..-14
-25192010415603712 in -25192010415603739..-25192010415603691, usually -26: -27..-24 -27..-24 -27..-24 -27..-24 -27..-24 -27..-24 -27..-24 -27..-24 -27..-24 -27..-24 -23..-20 -27..-24 -27..-24 -27..-24 -27..-24 -108
-440 in -1000000000000000000..-376, usually 43: -56..-49 33..40 57..64 49..56 -8..-1 -64..-57 57..64 24..31 24..31 41..48 57..64 57..64 57..64 57..64 33..40 -16..-9
-313 in -1213..556, usually -13: -132..-5 124..251 -4..123 -3600 -4..123 -4..123 -260..-133 124..251 -260..-133 124..251 -132..-5 -388..-261 -4..123 -516..-389 358..485 -260..-133
