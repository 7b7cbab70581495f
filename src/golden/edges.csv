alternatives,visitors,current_visitors,current_installs,losing_installs,winning_installs
1,1000,1152,345,261,339
2,10000,10458,313,248,356
3,100000,101475,50737,49466,50533
4,1000000,1004806,120576,118855,121149
5,10000000,10015692,9014122,8996542,9003452
6,100000000,100051188,5002559,4991872,5008134
7,1000000000,1000166724,700116706,699944869,700055127
8,10000000000,10000542127,3000162638,2999822796,3000177207
9,100000000000,100001759962,3000052798,2999788460,3000211546
10,1000000000000,1000005705010,500002852505,499998015130,500001984870
11,1000,1186,142,82,162
12,10000,10598,9538,8876,9117
13,100000,101929,5096,4722,5284
14,1000000,1006222,704355,698112,701884
15,10000000,10020053,3006015,2993988,3006014
16,100000000,100064581,3001937,2992875,3007132
17,1000000000,1000207822,500103911,499933506,500066494
18,10000000000,10000668305,1200080196,1199862534,1200137471
19,100000000000,100002147709,90001932938,89999596461,90000403532
20,1000000000000,1000006897861,50000344893,49999068149,50000931859
21,1000,1222,855,638,758
22,10000,10711,3213,2806,3196
23,100000,102279,3068,2771,3237
24,1000000,1007302,503651,497827,502173
25,10000000,10023394,1202807,1195515,1204492
26,100000000,100074921,90067428,89986837,90013153
27,1000000000,1000239856,50011992,49969663,50030344
28,10000000000,10000767621,7000537334,6999797560,7000202435
29,100000000000,100002455842,30000736752,29999357716,30000642286
30,1000000000000,1000007854500,30000235635,29999241531,30000758479
31,1000,1252,626,433,567
32,10000,10803,1296,1060,1346
33,100000,102566,92309,89572,90419
34,1000000,1008196,50409,49025,50983
35,10000000,10026177,7018323,6993466,7006528
36,100000000,100083591,30025077,29979287,30020717
37,1000000000,1000266872,30008006,29975556,30024453
38,10000000000,10000851842,5000425921,4999772845,5000227155
39,100000000000,100002718497,12000326219,11999532057,12000467950
40,1000000000000,1000008673927,900007806534,899998630805,900001369186
41,1000,1277,63,22,83
42,10000,10883,7618,6792,7204
43,100000,102815,30844,29340,30663
44,1000000,1008975,30269,29221,30789
45,10000000,10028611,5014305,4992713,5007286
46,100000000,100091198,12010943,11984992,12015014
47,1000000000,1000290656,900261590,899956085,900043906
48,10000000000,10000926218,500046310,499898939,500101068
49,100000000000,100002951143,70002065800,69999326811,70000673185
50,1000000000000,1000009401810,300002820543,299997867502,300002132503
51,1000,1300,39,9,59
52,10000,10954,5477,4771,5229
53,100000,103038,12364,11526,12481
54,1000000,1009674,908706,898593,901397
55,10000000,10030800,501540,496774,503236
56,100000000,100098055,70068638,69978471,70021523
57,1000000000,1000312139,300093641,299931819,300068184
58,10000000000,10000993539,300029806,299919622,300080388
59,100000000000,100003162132,50001581066,49999253872,50000746128
60,1000000000000,1000010063169,120001207580,119998464381,120001535627
61,1000,1321,1188,853,939
62,10000,11019,550,402,605
63,100000,103242,72269,69315,70680
64,1000000,1010313,303093,297829,302173
65,10000000,10032806,300984,297441,302570
66,100000000,100104347,50052173,49976191,50023808
67,1000000000,1000331882,120039825,119951003,120049004
68,10000000000,10001055490,9000949941,8999856764,9000143227
69,100000000000,100003356554,5000167827,4999670557,5000329452
70,1000000000000,1000010673400,700007471380,699997806897,700002193099
71,1000,1340,402,236,367
72,10000,11079,332,224,385
73,100000,103431,51715,49246,50753
74,1000000,1010906,121308,118445,121562
75,10000000,10034667,9031200,8995433,9004557
76,100000000,100110194,5005509,4989507,5010502
77,1000000000,1000350247,700245172,699930116,700069878
78,10000000000,10001113178,3000333953,2999778779,3000221225
79,100000000000,100003537780,3000106133,2999739320,3000260690
80,1000000000000,1000011242763,500005621381,499997581328,500002418671
81,1000,1358,162,76,169
82,10000,11136,10022,8853,9138
83,100000,103607,5180,4673,5337
84,1000000,1011461,708022,697777,702217
85,10000000,10036412,3010923,2992964,3007040
86,100000000,100115679,3003470,2991708,3008303
87,1000000000,1000367487,500183743,499923012,500076987
88,10000000000,10001167376,1200140085,1199841626,1200158383
89,100000000000,100003708172,90003337354,89999537210,90000462779
90,1000000000000,1000011778493,50000588924,49998935896,50001064113
91,1000,1374,961,631,764
92,10000,11188,3356,2783,3220
93,100000,103774,3113,2743,3267
94,1000000,1011985,505992,497557,502442
95,10000000,10038060,1204567,1194970,1205039
96,100000000,100120861,90108774,89985277,90014711
97,1000000000,1000383787,50019189,49966161,50033849
98,10000000000,10001218649,7000853054,6999774776,7000225219
99,100000000000,100003869466,30001160839,29999287217,30000712786
