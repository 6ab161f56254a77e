14284855068065792 in -1000000000000000000..14284855068065794, usually 0: -2 0 2 2 -2 0 0 2 -2 -1 -1 3 1 0 0 2
-1534 in -1537..-1531, usually 0: 0 0 0 0 0 0 0 0 0 0 0 0 0 0 0 0
-1588 in -1590..-1586, usually 0: -1 -1 -1 -1 -1 -1 -1 -1 70002 0 0 0 0 -1 -1 -1
2548 in 2540..2556, usually 8: 6 8 8 6 8 7 8 8 8 9 8 8 8 8 8 8
2739 in 2633..2833, usually 91: 85..86 93 89 91 94 91 92 94 92 93 89 81..82 91 89 92 92
-382 in -418..-353, usually -35: -36 -35 -34 -36 -36 -34 -36 -36 -36 -33 -144 -37 -34 -36 -36 -34
-250 in -1000000000000000000..1000000000000000000, usually 103: 107 116 100 100 89 107 27 110 100 -500 83 115 110 2 106 118
-188 in -1881..1405, usually 1554: 1514..1529 1578..1579 1582..1583 1570..1573 1187..1250 1554..1561 1554..1561 1514..1529 1592..1593 1578..1579 1498..1513 1574..1577 1482..1497 1514..1529 1546..1553 1570..1573
2576 in -3647..7450, usually -5855: 74874 -5999..-5968 -3535..-3408 -5583..-5456 -6224 -6199..-6192 4875 -6095..-6064 -6191..-6184 -5583..-5456 -5967..-5904 -5999..-5968 -5903..-5840 -6063..-6032 -5903..-5840 -5071..-4944
2807 in 5246..12517, usually 9535: 9687..9694 9711 8711..8838 9263..9326 9671..9678 -26829 9703..9710 9327..9390 9199..9262 9455..9486 9663..9670 9455..9486 9663..9670 9095..9198 9695..9702 9631..9646
940 in -10272..10383, usually -10170: 9444 -10572..-10445 -10892..-10829 -7884..-7629 79443 -10316..-10189 -11084..-11053 -11084..-11053 -10572..-10445 -10188..-9933 -10892..-10829 -10572..-10445 -10828..-10765 -2764..-2509 -10828..-10765 79443
2809 in -5111..1000000000000000000, usually -5198: -3056..-2801 -5104..-4849 -7408..-7281 6416..6671 -31680 4624..4879 -5872..-5617 -2800..-2545 -7856..-7841 -7024..-6897 -6640..-6385 -7024..-6897 -7921 5136..5391 -5104..-4849 -752..-497
-1556 in -1000000000000000000..133953, usually 105365: 125270..127317 127318..128341 -76268..-72173 67092..71187 -88556..-84461 134230..134485 125270..127317 9748..13843 121174..123221 -999999999999998444..-999999999999998189 -555500..-551405 1000000000000001556 128342..129365 1000000000000001556 125270..127317 1000000000000001556
2864 in -946940..862660, usually -942713: -942636..-941613 -933420..-929325 -941612..-939565 -917036..-908845 -941612..-939565 -947756..-946733 -3799216 -948780..-947757 -939564..-937517 -900652..-892461 -949804..-948781 -917036..-908845 -942636..-941613 -945708..-944685 -946732..-945709 -948780..-947757
-2646 in -1975277..1940273, usually -41029: -137623..-72088 -1972632 -6551..58984 -72087..-6552 -268695..-203160 -268695..-203160 -6551..58984 124521..190056 2012919 -268695..-203160 58985..124520 -137623..-72088 -268695..-203160 124521..190056 124521..190056 -137623..-72088
-1464 in -1403869..1206500, usually -532282: -550437..-517670 -550437..-517670 -550437..-517670 -550437..-517670 -550437..-517670 -550437..-517670 -550437..-517670 -550437..-517670 -550437..-517670 -550437..-517670 -550437..-517670 -550437..-517670 -550437..-517670 -550437..-517670 -550437..-517670 -550437..-517670
428 in -22464499..1000000000000000000, usually -4668352: -19319199..-18794912 1652321..2176608 4798049..5322336 5846625..6370912 -6211999..-5687712 10040929..10565216 -18270623..-17746336 -16697759..-16173472 -20367775..-19843488 -15124895..-14600608 -969119..-444832 -4639135..-4114848 11089505..11613792 -2017695..-1493408 4798049..5322336 -19319199..-18794912
-2 in -62170503..61416977, usually 10804019: 34298491..36395642 -22324613..-20227462 -41198981..-39101830 56174100..57222675 48978555..51075706 48978555..51075706 -32810373..-30713222 -57976197..-56927622 -54830469..-53781894 13326971..15424122 -1353093..744058 44784251..46881402 25909883..28007034 44784251..46881402 744059..2841210 -16033157..-13936006
203 in -43364540..1000000000000000000, usually -6669616: -12956039..-11907464 -15053191..-14004616 8015481..9064056 2772601..3821176 -14004615..-12956040 675449..1724024 -19247495..-18198920 8015481..9064056 -9810311..-8761736 10112633..11161208 -19247495..-18198920 -1421703..-373128 -19247495..-18198920 -8761735..-7713160 -14004615..-12956040 3821177..4869752
-1673 in -1000000000000000000..219534988, usually -13780887: -40106359..-31717752 -73660791..-65272184 43779721..52168328 10225289..18613896 43779721..52168328 18613897..27002504 -90438007..-82049400 -73660791..-65272184 77334153..85722760 -73660791..-65272184 -132381047..-123992440 77334153..85722760 -123992439..-115603832 -123992439..-115603832 219536662 43779721..52168328
-1786 in -1965089317..1798555940, usually -1875323086: -1797315371..-1763760940 -1923144491..-1914755884 -1906367275..-1897978668 -1950407467..-1948310316 -1881201451..-1864424236 -1897978667..-1881201452 -1914755883..-1906367276 -1847647019..-1830869804 -1830869803..-1797315372 -1931533099..-1923144492 -1629543211..-1562434348 -1830869803..-1797315372 -1797315371..-1763760940 -1960893227..-1958796076 -1797315371..-1763760940 -1965087531..-1962990380
-30715956833550336 in -30715959015652485..-30715955254891842, usually -210359502: -839924869..-772816006 166708091..233816954 -303053957..-235945094 99599227..166708090 -437271685..-370162822 502252411..569361274 502252411..569361274 -907033733..-839924870 300925819..368034682 -1175469189..-1108360326 -8728408596 569361275..636470138 -303053957..-235945094 300925819..368034682 -907033733..-839924870 -705707141..-638598278
1860 in -1000000000000000000..3165037066, usually -331153256: -593758020..-526649157 77330620..144439483 -3680765764..-3613656901 -727975748..-660866885 -526649156..-459540293 -56887108..10221755 10221756..77330619 -459540292..-392431429 -392431428..-325322565 -123995972..-56887109 -593758020..-526649157 -258213700..-191104837 -123995972..-56887109 -459540292..-392431429 -526649156..-459540293 -123995972..-56887109
-873 in -29073043226..1000000000000000000, usually -422861769: -2229496753..-1155754930 991728719..2065470542 3139212367..4212954190 -1155754929..-82013106 -5450722225..-4376980402 -82013105..991728718 991728719..2065470542 -1155754929..-82013106 -82013105..991728718 -4376980401..-3303238578 24614048847..25687790670 -7598205873..-6524464050 24614048847..25687790670 -2229496753..-1155754930 -2229496753..-1155754930 -4376980401..-3303238578
1354 in -57258268037..1000000000000000000, usually -774544495: -1423694543..723789104 2871272753..5018756400 5018756401..7166240048 -16456080079..-14308596432 -14308596431..-12161112784 -10013629135..-7866145488 -18603563727..-16456080080 -5718661839..-3571178192 7166240049..9313723696 45820945713..47968429360 -1423694543..723789104 -18603563727..-16456080080 723789105..2871272752 2871272753..5018756400 5018756401..7166240048 -3571178191..-1423694544
1664 in -21439053611..20385091201, usually -83677605: 5404490325..5941361236 -5332927915..-4796057004 3257006677..3793877588 2720135765..3257006676 3793877589..4330748500 -5869798827..-5332927916 -8554153387..-8017282476 -2111702443..-1574831532 2183264853..2720135764 3793877589..4330748500 3257006677..3793877588 -1574831531..-1037960620 -2648573355..-2111702444 -10164766123..-9627895212 -5332927915..-4796057004 572652117..1109523028
-1643 in -498400290034..463949444157, usually 115704704227: -206342512263..-189162643080 -154802904711..-137623035528 68535394681..85715263864 102895133049..120075002232 442474609321..446769576616 420999772841..429589707432 -378141204103..-360961334920 85715263865..102895133048 463949445801 463949515800 326233432441..343413301624 -275061988999..-257882119816 -171982773895..-154802904712 171614609785..188794478968 463949515800 -1993601153564
66 in -1000000000000000000..1000000000000000000, usually -445407995846: -282599570227 -523056257201 -359283251492 -508067056030 -416106593661 518974516022 -523940901200 -495984196970 518974586021 -514033507399 -476805002322 -352354799502 -481015839280 -492464403445 -489249880096 518974516022
1169 in -1000000000000000000..5138386132096, usually -6153011564198: -5307092960401..-5169654006930 -6818921448593..-6681482495122 4038755875695..4176194829166 -2970630751377..-2833191797906 -2970630751377..-2833191797906 -5032215053457..-4894776099986 -6544043541649..-6406604588178 -7231238309009..-7093799355538 -6956360402065..-6818921448594 -6818921448593..-6681482495122 -7231238309009..-7093799355538 -6544043541649..-6406604588178 -7093799355537..-6956360402066 -5719409820817..-5581970867346 -7093799355537..-6956360402066 -4482459239569..-4345020286098
2440 in -6762198688985..5313827948757, usually -6314272732478: -6624759737953..-6590399999586 -6727838953057..-6719249018466 -5800126017121..-5662687063650 -5112931249761..-4975492296290 -5250370203233..-5112931249762 -6641939607137..-6624759737954 -6075003924065..-5937564970594 -6521680522849..-6487320784482 -6487320784481..-6418601307746 -6075003924065..-5937564970594 -6762198691426 -5800126017121..-5662687063650 -6624759737953..-6590399999586 -6487320784481..-6418601307746 -6736428887649..-6727838953058 -4150858575457..-4013419621986
984 in 5105299275678..17734885548743, usually 5218209159654: 5105299274694..5113889209285 -56158292021637 17734885547760 5655055088582..5792494042053 5113889209286..5122479143877 17734885547760 5191198620614..5208378489797 5105299274694..5113889209285 5174018751430..5191198620613 5148248947654..5156838882245 5517616135110..5586335611845 5105299274693 5586335611846..5655055088581 5122479143878..5131069078469 5174018751430..5191198620613 5242738228166..5277097966533
-2608 in -74627137899195..55969076531522, usually 39901238439447: 6736722558837..8935745814388 39722071392117..41921094647668 37523048136565..39722071392116 51571030023027..52120785836914 39722071392117..41921094647668 -43840812318859..-41641789063308 49372006767475..50471518395250 39722071392117..41921094647668 33125001625461..35324024881012 48272495139699..49372006767474 55831637580659..55969076534130 55007003859827..55144442813298 -54835928596619..-52636905341068 44120117903221..46319141158772 28726955114357..30925978369908 2338676047733..4537699303284
1508 in -217860630232710..174849481700173, usually -22665337332127: -41938769790058..-37540723278955 50420206943126..54818253454229 28429974387606..32828020898709 -41938769790058..-37540723278955 -63929002345578..-59530955834475 -6754397701226..-2356351190123 -90317281412202..-85919234901099 46022160432022..50420206943125 174849481698666 28429974387606..32828020898709 37226067409814..41624113920917 -19948537234538..-15550490723435 -103511420945514..-99113374434411 -77123141878890..-72725095367787 -112307513967722..-107909467456619 -94715327923306..-90317281412203
-1479 in -162783976365502..138836099067457, usually -43648342078191: 1000000000000001479 -145191790319607..-140793743808504 -110007418230775..-105609371719672 70312488724489..74710535235592 138836099138936 -123201557764087..-118803511252984 -127599604275191..-123201557764088 -147390813575159..-145191790319608 -61628906608631..-57230860097528 -999999999999998521 -160584953108471..-160035197294584 -22046488008695..-17648441497592 26332023613449..30730070124552 109894907324425..114292953835528 -26444534519799..-22046488008696 132239029302281..133338540930056
-636 in -4152959142944410..3362500208054569, usually 2068766389745520: 772852949492706..913590437848033 2461702809756642..2602440298111969 3221762719699878..3239354905744293 2180227833045986..2320965321401313 3081025231344550..3116209603433381 1335802902914018..1476540391269345 3349306068521894..3353704115032997 3081025231344550..3116209603433381 2940287742989222..3010656487166885 -2745584259390494..-2604846771035167 -4152959142943775 1758015367980002..1898752856335329 -2323371794324510..-2182634305969183 -71571980639262..69165507716065 3010656487166886..3081025231344549 1476540391269346..1617277879624673
-942 in -8110068473617373..7650447556657793, usually 120523753128394: 3430405571520465..3711880548231120 3430405571520465..3711880548231120 52705850992593..334180827703248 2023030687967185..2304505664677840 3148930594809809..3430405571520464 2304505664677841..2585980641388496 334180827703249..615655804413904 -1917618985981999..-1636144009271344 -510244102428719..-228769125718064 1178605757835217..1460080734545872 -3606468846245935..-3324993869535280 -3887943822956591..-3606468846245936 -4169418799667247..-3887943822956592 1460080734545873..1741555711256528 -3043518892824623..-2762043916113968 -2762043916113967..-2480568939403312
