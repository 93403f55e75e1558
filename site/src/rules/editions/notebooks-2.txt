1 has 240 prints, 432e7908224c0bb0
1 gait [147] => gait:walking by [147,150,155]
1 lost_foot at 18.086,6.574 [228] => side:left by [231,232]
1 drink [56] => print:62 by [62,65]
1 order [226,159] => flag:b by [171,229]
1 bolt [136] => print:168 by [168,171,173]
1 faster [181,184] => flag:a by [181,183,186,184,189,193]
1 headcount [] => count:6 by [24,146,142,133,177,226]
2 has 242 prints, 555be1cbe3e1759f
2 gait [160] => gait:running by [160,164,169]
2 lost_foot at 36.708,4.800 [133] => side:right by [144,149]
2 drink [43] => print:57 by [57,55]
2 order [178,159] => flag:b by [176,189]
2 bolt [129] => print:154 by [154,158,161]
2 bolt [127] => print:157 by [157,162,165]
2 faster [169,167] => flag:b by [169,173,178,167,170,174]
2 headcount [] => count:6 by [15,135,134,121,160,219]
3 has 239 prints, 989f195a1efc6daf
3 gait [151] => gait:walking by [151,155,160]
3 lost_foot at 20.928,4.273 [223] => side:right by [226,227]
3 drink [49] => print:69 by [69,65]
3 order [217,102] => flag:b by [113,221]
3 bolt [141] => print:169 by [169,172,175]
3 bolt [109] => print:168 by [168,171,176]
3 faster [180,173] => flag:a by [180,185,189,173,178,183]
3 headcount [] => count:6 by [20,146,152,135,178,222]
4 has 166 prints, 01f2dc6880c9d294
4 gait [139] => gait:running by [139,142,145]
4 lost_foot at 9.254,5.876 [69] => side:left by [72,73]
4 order [122,84] => flag:b by [86,128]
4 bolt [95] => print:131 by [131,133,135]
4 bolt [107] => print:128 by [128,130,132]
4 faster [144,140] => flag:a by [144,147,151,140,143,146]
4 headcount [] => count:4 by [23,117,100,137]
5 has 248 prints, 4cdec2e0565d1468
5 gait [139] => gait:walking by [139,143,145]
5 lost_foot at 17.074,5.052 [17] => side:right by [19,20]
5 drink [37] => print:55 by [55,58]
5 order [219,132] => flag:b by [138,221]
5 bolt [125] => print:157 by [157,159,161]
5 bolt [127] => print:155 by [155,158,160]
5 faster [162,163] => flag:a by [162,165,168,163,167,173]
5 headcount [] => count:6 by [14,132,134,118,167,221]
6 has 233 prints, 2ce458545908e363
6 gait [171] => gait:running by [171,175,179]
6 lost_foot at 45.084,4.634 [183] => side:left by [195,196]
6 drink [29] => print:34 by [34,35]
6 order [98,210] => flag:a by [102,213]
6 bolt [127] => print:154 by [154,157,160]
6 bolt [134] => print:159 by [159,162,164]
6 faster [172,182] => flag:b by [172,177,183,182,186,189]
6 headcount [] => count:6 by [20,144,146,128,168,216]
7 has 232 prints, f18ea2548f6a4e3e
7 gait [208] => gait:running by [208,212,214]
7 lost_foot at 22.786,2.610 [123] => side:left by [130,134]
7 drink [55] => print:71 by [71,74]
7 order [166,114] => flag:b by [124,176]
7 bolt [153] => print:187 by [187,190,193]
7 faster [195,214] => flag:b by [195,200,204,214,217,219]
7 headcount [] => count:5 by [24,157,156,149,195]
8 has 216 prints, d6ba754b8bb710bf
8 gait [142] => gait:walking by [142,144,148]
8 lost_foot at 37.044,3.618 [13] => side:right by [17,18]
8 drink [61] => print:80 by [80,78]
8 order [137,39] => flag:b by [42,142]
8 bolt [140] => print:171 by [171,175,177]
8 bolt [130] => print:181 by [181,184,190]
8 faster [188,187] => flag:a by [188,192,195,187,191,196]
8 headcount [] => count:5 by [26,157,156,139,187]
9 has 218 prints, 8548cf550d52352c
9 gait [199] => gait:running by [199,202,204]
9 lost_foot at 15.692,3.136 [168] => side:left by [170,176]
9 drink [52] => print:68 by [68,66]
9 order [182,101] => flag:b by [110,197]
9 bolt [152] => print:183 by [183,187,190]
9 bolt [154] => print:180 by [180,185,188]
9 faster [205,199] => flag:b by [205,209,213,199,202,204]
9 headcount [] => count:5 by [18,152,153,144,182]
10 has 249 prints, 84bd91673f172cdd
10 gait [136] => gait:walking by [136,140,144]
10 lost_foot at 29.940,5.569 [11] => side:left by [14,15]
10 drink [44] => print:58 by [58,56]
10 order [134,100] => flag:b by [109,147]
10 bolt [133] => print:163 by [163,166,169]
10 faster [174,164] => flag:a by [174,178,181,164,168,171]
10 headcount [] => count:6 by [14,142,145,109,168,222]
11 has 225 prints, b9594a8842e56939
11 gait [117] => gait:walking by [117,121,126]
11 lost_foot at 7.386,5.706 [182] => side:right by [184,185]
11 drink [36] => print:49 by [49,45]
11 order [147,15] => flag:b by [17,161]
11 bolt [104] => print:138 by [138,141,144]
11 faster [166,148] => flag:b by [166,171,175,148,152,156]
11 headcount [] => count:6 by [15,126,135,114,147,204]
12 has 244 prints, 72f0983d452f27ac
12 gait [137] => gait:walking by [137,140,144]
12 lost_foot at 44.269,4.606 [33] => side:left by [40,44]
12 drink [35] => print:54 by [54,50]
12 order [225,138] => flag:b by [149,228]
12 bolt [124] => print:154 by [154,157,160]
12 bolt [99] => print:152 by [152,156,159]
12 faster [164,162] => flag:a by [164,167,172,162,166,169]
12 headcount [] => count:6 by [11,139,135,105,158,221]
13 has 251 prints, 43456273c0ba3db4
13 gait [192] => gait:running by [192,196,199]
13 lost_foot at 32.220,2.834 [134] => side:right by [136,137]
13 drink [62] => print:73 by [73,71]
13 order [26,181] => flag:a by [28,195]
13 bolt [154] => print:178 by [178,180,184]
13 faster [199,198] => flag:a by [199,202,206,198,203,208]
13 headcount [] => count:6 by [23,163,160,146,181,235]
14 has 245 prints, 63a91ab280023339
14 gait [147] => gait:walking by [147,152,156]
14 lost_foot at 8.668,5.412 [1] => side:left by [3,4]
14 drink [16] => print:21 by [21,22]
14 order [155,175] => flag:a by [164,187]
14 bolt [149] => print:176 by [176,178,180]
14 faster [187,186] => flag:b by [187,191,196,186,189,193]
14 headcount [] => count:6 by [14,155,154,132,183,231]
15 has 245 prints, 68aa9bc29ec3b709
15 gait [162] => gait:running by [162,167,171]
15 lost_foot at 29.149,7.069 [12] => side:right by [15,16]
15 drink [32] => print:44 by [44,41]
15 order [83,158] => flag:a by [91,167]
15 bolt [116] => print:152 by [152,154,157]
15 faster [165,158] => flag:a by [165,168,172,158,162,167]
15 headcount [] => count:6 by [15,136,131,119,158,218]
16 has 258 prints, 1241be03d3239d09
16 gait [192] => gait:running by [192,196,200]
16 lost_foot at 35.568,5.808 [231] => side:left by [233,234]
16 drink [218] => print:226 by [226,225]
16 order [103,152] => flag:a by [114,166]
16 bolt [137] => print:173 by [173,177,180]
16 faster [192,195] => flag:a by [192,196,200,195,197,201]
16 headcount [] => count:6 by [16,152,148,136,185,239]
17 has 248 prints, 3bcd6d70d7dd7af3
17 gait [181] => gait:running by [181,185,188]
17 lost_foot at 18.303,3.043 [98] => side:right by [106,110]
17 drink [39] => print:57 by [57,60]
17 order [181,212] => flag:a by [191,215]
17 bolt [132] => print:160 by [160,163,167]
17 bolt [140] => print:165 by [165,169,172]
17 faster [189,193] => flag:a by [189,192,195,193,198,200]
17 headcount [] => count:6 by [13,139,140,105,171,227]
18 has 258 prints, 1848dff287d7800e
18 gait [145] => gait:walking by [145,151,155]
18 lost_foot at 27.917,5.689 [16] => side:left by [18,19]
18 drink [52] => print:64 by [64,66]
18 order [154,9] => flag:b by [8,77]
18 bolt [135] => print:168 by [168,170,174]
18 faster [188,181] => flag:a by [188,192,194,181,186,190]
18 headcount [] => count:6 by [18,145,148,128,176,230]
19 has 243 prints, a8e42049b73611b8
19 gait [183] => gait:running by [183,187,189]
19 lost_foot at 19.600,4.692 [147] => side:left by [163,169]
19 drink [62] => print:72 by [72,73]
19 order [15,220] => flag:a by [18,223]
19 bolt [150] => print:174 by [174,178,179]
19 faster [183,191] => flag:a by [183,187,189,191,195,201]
19 headcount [] => count:6 by [24,152,150,141,185,227]
20 has 234 prints, a3417eced1568cdf
20 gait [162] => gait:running by [162,165,169]
20 lost_foot at 9.086,2.064 [56] => side:right by [71,75]
20 drink [1] => print:6 by [6,7]
20 order [151,89] => flag:b by [96,164]
20 bolt [94] => print:150 by [150,156,159]
20 faster [155,158] => flag:b by [155,160,164,158,161,162]
20 headcount [] => count:6 by [18,140,137,107,160,211]
21 has 249 prints, ed310c4affe7ddd4
21 gait [137] => gait:walking by [137,139,143]
21 lost_foot at 22.072,5.233 [134] => side:left by [147,156]
21 drink [211] => print:216 by [216,217]
21 order [68,42] => flag:b by [46,74]
21 bolt [123] => print:152 by [152,154,157]
21 faster [163,179] => flag:a by [163,166,170,179,185,188]
21 headcount [] => count:6 by [16,129,137,122,157,226]
22 has 228 prints, 6d56fb83f429865b
22 gait [136] => gait:walking by [136,139,143]
22 lost_foot at 20.551,3.919 [206] => side:right by [209,210]
22 drink [49] => print:59 by [59,58]
22 order [104,211] => flag:a by [110,213]
22 bolt [123] => print:155 by [155,158,161]
22 faster [176,181] => flag:a by [176,179,182,181,185,191]
22 headcount [] => count:6 by [23,145,149,128,172,213]
23 has 241 prints, 419bd4793a805ece
23 gait [175] => gait:running by [175,180,183]
23 lost_foot at 9.563,2.486 [231] => side:left by [234,235]
23 drink [34] => print:45 by [45,42]
23 order [156,12] => flag:b by [13,165]
23 bolt [128] => print:157 by [157,160,163]
23 faster [174,178] => flag:b by [174,177,181,178,182,184]
23 headcount [] => count:6 by [13,143,144,122,170,220]
24 has 212 prints, 89e8071593a9f305
24 gait [184] => gait:running by [184,189,194]
24 lost_foot at 20.173,3.087 [104] => side:right by [113,116]
24 drink [55] => print:74 by [74,70]
24 order [107,21] => flag:b by [24,138]
24 bolt [145] => print:173 by [173,176,179]
24 bolt [118] => print:172 by [172,177,180]
24 faster [194,191] => flag:b by [194,198,201,191,195,199]
24 headcount [] => count:5 by [21,123,145,138,175]
25 has 241 prints, d3f102b06ee8c6fa
25 gait [182] => gait:running by [182,186,188]
25 lost_foot at 36.167,5.711 [225] => side:right by [227,228]
25 drink [228] => print:234 by [234,235]
25 order [173,152] => flag:b by [163,185]
25 bolt [113] => print:171 by [171,175,178]
25 faster [185,182] => flag:b by [185,189,193,182,186,188]
25 headcount [] => count:6 by [26,152,155,135,181,224]
26 has 238 prints, 3d4a215c48c0093b
26 gait [126] => gait:walking by [126,130,134]
26 lost_foot at 46.409,5.711 [0] => side:left by [3,4]
26 drink [35] => print:44 by [44,41]
26 order [11,89] => flag:a by [14,95]
26 bolt [115] => print:145 by [145,147,149]
26 faster [167,152] => flag:b by [167,173,176,152,155,158]
26 headcount [] => count:6 by [14,133,135,99,160,213]
27 has 246 prints, a736b21373b00bb5
27 gait [150] => gait:walking by [150,153,157]
27 lost_foot at 2.431,5.574 [0] => side:left by [1,2]
27 drink [60] => print:70 by [70,72]
27 order [147,18] => flag:b by [21,155]
27 bolt [145] => print:179 by [179,183,188]
27 bolt [125] => print:177 by [177,181,185]
27 faster [192,189] => flag:b by [192,197,200,189,193,196]
27 headcount [] => count:6 by [22,156,152,141,182,231]
28 has 189 prints, 68c4558f54a03909
28 gait [136] => gait:running by [136,138,142]
28 lost_foot at 26.228,2.764 [97] => side:right by [109,112]
28 drink [58] => print:64 by [64,66]
28 order [167,21] => flag:b by [24,170]
28 bolt [112] => print:131 by [131,133,135]
28 bolt [98] => print:129 by [129,132,134]
28 faster [137,140] => flag:a by [137,139,141,140,143,147]
28 headcount [] => count:5 by [25,120,109,130,171]
29 has 237 prints, 8210a7a81855a32d
29 gait [184] => gait:running by [184,187,190]
29 lost_foot at 4.228,4.251 [48] => side:right by [50,51]
29 drink [1] => print:6 by [6,7]
29 order [29,222] => flag:a by [32,225]
29 bolt [142] => print:164 by [164,167,170]
29 faster [179,176] => flag:b by [179,183,188,176,182,186]
29 headcount [] => count:6 by [25,150,142,131,173,222]
30 has 248 prints, 4222213fb66face6
30 gait [203] => gait:running by [203,207,208]
30 lost_foot at 51.769,3.969 [218] => side:right by [219,220]
30 drink [66] => print:74 by [74,77]
30 order [184,198] => flag:a by [196,209]
30 bolt [133] => print:184 by [184,188,192]
30 bolt [154] => print:180 by [180,181,185]
30 faster [187,194] => flag:a by [187,190,193,194,198,202]
30 headcount [] => count:6 by [26,153,154,145,191,231]
31 has 200 prints, 723f2a7e9f96fdd9
31 gait [106] => gait:walking by [106,109,111]
31 lost_foot at 23.684,5.160 [8] => side:left by [11,12]
31 drink [158] => print:165 by [165,164]
31 order [74,168] => flag:a by [80,171]
31 bolt [79] => print:118 by [118,121,124]
31 faster [134,126] => flag:b by [134,137,138,126,129,132]
31 headcount [] => count:5 by [12,95,86,120,175]
32 has 198 prints, 503a776af3a33b27
32 gait [113] => gait:walking by [113,116,119]
32 lost_foot at 43.690,5.026 [167] => side:left by [169,170]
32 drink [25] => print:30 by [30,31]
32 order [145,70] => flag:b by [75,154]
32 bolt [94] => print:131 by [131,134,138]
32 faster [146,139] => flag:a by [146,148,150,139,142,145]
32 headcount [] => count:5 by [21,121,97,139,183]
33 has 144 prints, b0b2070d80cfe329
33 gait [123] => gait:running by [123,126,129]
33 lost_foot at 25.217,5.272 [74] => side:right by [79,82]
33 drink [5] => print:10 by [10,11]
33 order [126,5] => flag:b by [8,135]
33 bolt [77] => print:113 by [113,116,118]
33 bolt [86] => print:109 by [109,112,114]
33 faster [117,122] => flag:b by [117,119,123,122,125,128]
33 headcount [] => count:4 by [17,106,83,119]
34 has 241 prints, aa079592b80ccf40
34 gait [146] => gait:walking by [146,149,151]
34 lost_foot at 50.126,5.028 [208] => side:left by [210,211]
34 drink [59] => print:70 by [70,74]
34 order [122,222] => flag:a by [152,224]
34 bolt [138] => print:172 by [172,175,180]
34 bolt [135] => print:164 by [164,167,170]
34 headcount [] => count:6 by [31,148,149,136,174,225]
35 has 190 prints, 8fde7a04da75b23c
35 gait [126] => gait:running by [126,129,131]
35 lost_foot at 21.107,4.028 [159] => side:right by [162,163]
35 drink [147] => print:154 by [154,153]
35 order [3,52] => flag:a by [2,47]
35 bolt [87] => print:109 by [109,112,114]
35 bolt [92] => print:115 by [115,118,119]
35 headcount [] => count:5 by [14,99,90,117,166]
36 has 195 prints, 1ddd1fc35c943c92
36 gait [117] => gait:running by [117,119,122]
36 lost_foot at 50.489,4.304 [142] => side:right by [145,146]
36 drink [149] => print:156 by [156,155]
36 order [179,92] => flag:b by [100,182]
36 bolt [73] => print:115 by [115,118,120]
36 bolt [89] => print:111 by [111,114,116]
36 faster [117,129] => flag:b by [117,119,122,129,131,133]
36 headcount [] => count:5 by [14,101,88,119,170]
37 has 256 prints, 7dfe5c59241087a6
37 gait [174] => gait:running by [174,179,184]
37 lost_foot at 52.188,4.608 [41] => side:left by [47,49]
37 drink [212] => print:218 by [218,219]
37 order [250,123] => flag:b by [126,253]
37 bolt [144] => print:171 by [171,173,177]
37 bolt [138] => print:176 by [176,181,185]
37 faster [174,191] => flag:b by [174,179,184,191,193,197]
37 headcount [] => count:6 by [17,140,144,129,174,235]
38 has 233 prints, c894062c0674e154
38 gait [169] => gait:running by [169,173,176]
38 lost_foot at 3.946,5.293 [227] => side:left by [230,231]
38 drink [221] => print:225 by [225,224]
38 order [92,152] => flag:a by [96,159]
38 bolt [122] => print:156 by [156,159,162]
38 bolt [103] => print:161 by [161,165,170]
38 headcount [] => count:6 by [22,141,143,120,172,215]
39 has 205 prints, c9283c540cb2874a
39 gait [177] => gait:running by [177,181,185]
39 lost_foot at 21.982,2.567 [142] => side:right by [151,155]
39 drink [57] => print:70 by [70,68]
39 order [182,65] => flag:b by [69,193]
39 bolt [132] => print:159 by [159,163,165]
39 bolt [114] => print:166 by [166,170,174]
39 faster [175,177] => flag:a by [175,179,182,177,181,185]
39 headcount [] => count:5 by [21,144,152,135,169]
40 has 233 prints, 974bee7177716034
40 gait [203] => gait:running by [203,208,213]
40 lost_foot at 22.580,5.140 [110] => side:right by [116,122]
40 drink [56] => print:68 by [68,70]
40 order [124,161] => flag:a by [134,167]
40 bolt [166] => print:192 by [192,195,197]
40 bolt [161] => print:194 by [194,199,202]
40 faster [212,193] => flag:a by [212,214,216,193,198,203]
40 headcount [] => count:5 by [19,161,166,146,198]
41 has 138 prints, 9343dddd12c963fa
41 gait [118] => gait:running by [118,121,124]
41 lost_foot at 52.167,5.044 [27] => side:left by [30,31]
41 drink [39] => print:46 by [46,48]
41 order [115,126] => flag:a by [122,133]
41 bolt [75] => print:112 by [112,115,117]
41 bolt [94] => print:114 by [114,116,119]
41 headcount [] => count:4 by [14,104,88,118]
42 has 165 prints, 4e17cce083c4cd3e
42 gait [123] => gait:walking by [123,125,128]
42 lost_foot at 52.346,5.086 [35] => side:left by [37,38]
42 drink [2] => print:9 by [9,8]
42 order [132,14] => flag:b by [17,139]
42 bolt [105] => print:129 by [129,132,134]
42 faster [151,143] => flag:b by [151,153,155,143,146,149]
42 headcount [] => count:4 by [20,110,102,134]
43 has 247 prints, f0d5e136e4919906
43 gait [138] => gait:walking by [138,142,146]
43 lost_foot at 2.762,3.979 [35] => side:left by [36,37]
43 drink [3] => print:9 by [9,8]
43 order [152,165] => flag:a by [164,183]
43 bolt [118] => print:151 by [151,155,158]
43 bolt [129] => print:159 by [159,162,163]
43 faster [166,168] => flag:a by [166,169,172,168,173,177]
43 headcount [] => count:6 by [19,143,141,119,165,221]
44 has 235 prints, ca4d36f5c4feec6a
44 gait [160] => gait:running by [160,164,170]
44 lost_foot at 42.181,3.009 [194] => side:right by [197,198]
44 drink [42] => print:52 by [52,54]
44 order [197,68] => flag:b by [73,200]
44 bolt [118] => print:145 by [145,147,151]
44 faster [161,150] => flag:a by [161,166,169,150,155,160]
44 headcount [] => count:6 by [15,139,132,108,155,210]
45 has 269 prints, bae96889f167cd5b
45 gait [162] => gait:walking by [162,165,168]
45 lost_foot at 31.303,2.684 [10] => side:right by [13,14]
45 drink [19] => print:24 by [24,25]
45 order [120,151] => flag:a by [129,166]
45 bolt [146] => print:178 by [178,181,185]
45 bolt [163] => print:186 by [186,189,191]
45 faster [200,188] => flag:a by [200,204,209,188,193,198]
45 headcount [] => count:6 by [15,166,163,144,193,249]
46 has 197 prints, c0eccee3f268005c
46 gait [124] => gait:walking by [124,127,130]
46 lost_foot at 52.884,6.121 [36] => side:right by [39,40]
46 drink [51] => print:60 by [60,58]
46 order [97,132] => flag:a by [102,137]
46 bolt [113] => print:134 by [134,135,137]
46 faster [144,148] => flag:a by [144,147,150,148,152,155]
46 headcount [] => count:5 by [16,124,114,140,180]
47 has 222 prints, 24858b3aeba2bcbb
47 gait [135] => gait:walking by [135,140,144]
47 lost_foot at 53.183,6.969 [22] => side:right by [25,26]
47 order [85,209] => flag:a by [93,211]
47 bolt [119] => print:151 by [151,154,157]
47 bolt [127] => print:155 by [155,156,158]
47 faster [171,166] => flag:a by [171,173,176,166,170,172]
47 headcount [] => count:6 by [11,130,129,116,161,202]
48 has 240 prints, fe653492b3e907d2
48 gait [143] => gait:walking by [143,146,150]
48 lost_foot at 41.494,3.829 [82] => side:left by [85,89]
48 drink [59] => print:76 by [76,74]
48 order [60,33] => flag:b by [36,64]
48 bolt [136] => print:171 by [171,175,178]
48 faster [182,187] => flag:a by [182,184,188,187,189,193]
48 headcount [] => count:6 by [26,151,152,128,176,221]
49 has 251 prints, 23573873b2917ca4
49 gait [177] => gait:running by [177,181,185]
49 lost_foot at 3.743,4.477 [30] => side:right by [33,34]
49 drink [231] => print:238 by [238,237]
49 order [224,90] => flag:b by [95,227]
49 bolt [129] => print:161 by [161,162,165]
49 bolt [135] => print:163 by [163,164,167]
49 faster [183,182] => flag:a by [183,187,190,182,184,188]
49 headcount [] => count:6 by [19,112,138,128,165,224]
50 has 195 prints, f6e531afd0301dca
50 gait [147] => gait:running by [147,150,151]
50 lost_foot at 27.556,4.444 [93] => side:right by [113,117]
50 drink [54] => print:62 by [62,63]
50 order [131,143] => flag:a by [139,151]
50 bolt [95] => print:131 by [131,134,136]
50 bolt [112] => print:133 by [133,135,138]
50 faster [147,141] => flag:b by [147,150,151,141,144,146]
50 headcount [] => count:5 by [24,113,108,132,180]
51 has 197 prints, c59c1aad8a367426
51 gait [121] => gait:walking by [121,123,126]
51 lost_foot at 36.127,3.720 [183] => side:left by [186,187]
51 drink [46] => print:52 by [52,54]
51 order [133,24] => flag:b by [27,140]
51 bolt [111] => print:134 by [134,136,139]
51 bolt [91] => print:133 by [133,135,138]
51 faster [141,148] => flag:a by [141,144,146,148,152,155]
51 headcount [] => count:5 by [19,117,106,137,182]
52 has 248 prints, 8a312c18c353bf56
52 gait [190] => gait:running by [190,194,199]
52 lost_foot at 16.795,5.150 [220] => side:right by [223,224]
52 drink [61] => print:75 by [75,74]
52 order [106,223] => flag:a by [117,226]
52 bolt [122] => print:179 by [179,181,185]
52 faster [183,192] => flag:b by [183,187,191,192,195,198]
52 headcount [] => count:6 by [22,156,151,144,183,228]
53 has 200 prints, f45b9002394c42da
53 gait [121] => gait:running by [121,124,126]
53 lost_foot at 33.559,2.791 [163] => side:left by [166,167]
53 drink [36] => print:38 by [38,40]
53 order [85,170] => flag:a by [89,173]
53 bolt [68] => print:107 by [107,109,112]
53 faster [126,123] => flag:a by [126,129,132,123,127,131]
53 headcount [] => count:5 by [15,103,81,113,173]
54 has 234 prints, 05a531f9044494ce
54 gait [185] => gait:running by [185,189,194]
54 lost_foot at 19.338,6.634 [143] => side:left by [152,159]
54 drink [8] => print:11 by [11,12]
54 order [151,16] => flag:b by [18,163]
54 bolt [141] => print:168 by [168,170,174]
54 faster [175,184] => flag:a by [175,178,181,184,188,195]
54 headcount [] => count:6 by [23,147,144,134,179,218]
55 has 237 prints, a336540d02502ed0
55 gait [151] => gait:walking by [151,155,158]
55 lost_foot at 49.304,6.487 [229] => side:left by [232,233]
55 drink [48] => print:62 by [62,65]
55 order [196,209] => flag:a by [202,212]
55 bolt [122] => print:166 by [166,170,175]
55 bolt [140] => print:167 by [167,169,173]
55 headcount [] => count:6 by [19,146,144,126,172,224]
56 has 186 prints, 5bb08d18e19774b5
56 gait [89] => gait:walking by [89,91,93]
56 lost_foot at 30.794,4.123 [15] => side:right by [16,17]
56 drink [15] => print:21 by [21,22]
56 order [117,142] => flag:a by [123,145]
56 bolt [87] => print:108 by [108,111,113]
56 faster [122,126] => flag:a by [122,125,129,126,128,131]
56 headcount [] => count:5 by [16,102,88,116,165]
57 has 204 prints, 3c86af21c80b49e5
57 gait [131] => gait:walking by [131,134,138]
57 lost_foot at 20.705,4.175 [86] => side:right by [95,100]
57 drink [40] => print:52 by [52,54]
57 order [137,24] => flag:b by [27,152]
57 bolt [121] => print:152 by [152,157,161]
57 bolt [122] => print:151 by [151,153,156]
57 faster [187,155] => flag:b by [187,192,195,155,159,162]
57 headcount [] => count:5 by [20,150,144,130,177]
58 has 241 prints, aa346c8575a88a90
58 gait [184] => gait:running by [184,185,187]
58 lost_foot at 23.057,4.601 [130] => side:right by [146,153]
58 drink [228] => print:232 by [232,233]
58 order [18,203] => flag:a by [21,206]
58 bolt [125] => print:158 by [158,160,163]
58 bolt [130] => print:164 by [164,168,173]
58 faster [184,172] => flag:a by [184,185,187,172,176,181]
58 headcount [] => count:6 by [15,130,134,122,163,217]
59 has 200 prints, 2d4d76da8a1f891b
59 gait [138] => gait:running by [138,141,143]
59 lost_foot at 40.091,5.249 [18] => side:right by [21,22]
59 drink [36] => print:43 by [43,41]
59 order [111,168] => flag:a by [118,172]
59 bolt [96] => print:121 by [121,123,126]
59 bolt [102] => print:129 by [129,132,136]
59 faster [128,138] => flag:b by [128,131,135,138,141,143]
59 headcount [] => count:5 by [14,105,93,128,179]
60 has 190 prints, 5fa3bc8ab3c43484
60 gait [98] => gait:walking by [98,100,102]
60 lost_foot at 26.997,5.065 [77] => side:left by [104,110]
60 drink [35] => print:40 by [40,42]
60 order [158,76] => flag:b by [80,162]
60 bolt [73] => print:112 by [112,115,117]
60 faster [131,121] => flag:a by [131,133,134,121,123,126]
60 headcount [] => count:5 by [16,104,82,118,160]
