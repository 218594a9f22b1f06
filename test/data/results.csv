sample,site,protein,850,860,870,880,890,900,910,920,930,940,950,960,970,980,990,1000,1010,1020,1030,1040,1050
a1,North,12.3,1.6663,1.6992,1.7333,1.7766,1.8363,1.9128,1.9823,2.0249,2.0497,2.0814,2.1415,2.2233,2.3025,2.3597,2.3855,2.388,2.3759,2.3562,2.3339,2.3193,2.3194
a2,North,14.1,2.0071,2.0421,2.0802,2.128,2.1958,2.2821,2.3598,2.4056,2.4297,2.4626,2.5277,2.6166,2.7038,2.7666,2.7966,2.8008,2.7886,2.767,2.7402,2.7207,2.7188
a2,North,14.1,1.5781,1.6075,1.6406,1.681,1.7381,1.8117,1.8777,1.9163,1.9372,1.9651,2.0206,2.0962,2.1702,2.2238,2.2489,2.2526,2.2425,2.2233,2.2006,2.1844,2.1828
a2,North,14.1,1.9877,2.0221,2.0599,2.107,2.1734,2.2585,2.3355,2.38,2.404,2.4363,2.5007,2.5883,2.6744,2.736,2.7657,2.7695,2.7579,2.7357,2.7099,2.6911,2.6888
a3,North,11.9,1.676,1.705,1.736,1.7745,1.8283,1.8964,1.959,1.9987,2.0218,2.0486,2.1021,2.1755,2.2483,2.3014,2.3261,2.3275,2.3141,2.2936,2.2715,2.2574,2.2572
a4,North,12.3,1.5866,1.6182,1.6529,1.6949,1.7549,1.8296,1.8977,1.9408,1.9649,1.9936,2.0499,2.128,2.2063,2.2646,2.2938,2.2974,2.2863,2.2666,2.2446,2.2303,2.2307
a5,North,13.8,1.5379,1.5663,1.597,1.635,1.6891,1.7585,1.8207,1.8576,1.8758,1.8995,1.9478,2.0166,2.0874,2.1402,2.1686,2.1749,2.1664,2.1486,2.1267,2.1117,2.1108
a6,North,13.3,1.6755,1.706,1.7394,1.7812,1.8385,1.9121,1.979,2.0192,2.0405,2.0664,2.119,2.1942,2.2703,2.3273,2.3568,2.3625,2.353,2.3345,2.3128,2.2978,2.2974
n1,North,13.6,1.7541,1.7809,1.8102,1.8472,1.8991,1.9658,2.0253,2.0595,2.0773,2.1013,2.1489,2.2161,2.283,2.3318,2.357,2.3624,2.3547,2.3389,2.3194,2.3047,2.3035
a7,North,12.0,1.6568,1.6915,1.7499,1.7864,1.8078,1.8648,1.9226,1.9596,1.9802,2.0043,2.0516,2.1176,2.1834,2.2325,2.2571,2.2618,2.2539,2.2385,2.2203,2.2077,2.2086
b1,South,12.4,1.5299,1.557,1.5868,1.6237,1.6755,1.742,1.802,1.839,1.8599,1.8849,1.935,2.0041,2.0718,2.121,2.1439,2.1461,2.1367,2.1192,2.0997,2.0858,2.085
b2,South,12.2,1.504,1.5321,1.5623,1.599,1.6509,1.7165,1.7764,1.813,1.8341,1.8604,1.9113,1.9809,2.0486,2.0981,2.1219,2.1246,2.1153,2.0986,2.0796,2.0674,2.0676
b3,South,12.4,1.77,1.8038,1.8403,1.8856,1.9494,2.0311,2.1048,2.1514,2.178,2.2086,2.2703,2.3568,2.4413,2.5029,2.5307,2.5326,2.5179,2.4948,2.4688,2.4514,2.4505
b4,South,10.8,1.4032,1.4312,1.4618,1.5,1.5519,1.6183,1.6789,1.7197,1.7429,1.7716,1.8259,1.8987,1.9715,2.0223,2.0448,2.0439,2.0296,2.0089,1.9878,1.9747,1.9754
b5,South,11.8,1.9486,1.98,2.0139,2.0557,2.1148,2.1903,2.2578,2.2988,2.3226,2.3548,2.415,2.4949,2.5726,2.6276,2.6522,2.6536,2.6417,2.6218,2.5999,2.5845,2.5843
c1,East,12.9,1.3001,1.3272,1.357,1.3938,1.4461,1.5128,1.5727,1.6095,1.6277,1.6506,1.6982,1.7658,1.8333,1.8834,1.9088,1.9141,1.9061,1.8893,1.8692,1.8548,1.8537
c2,East,11.7,1.3098,1.3362,1.3646,1.4005,1.4501,1.5129,1.5703,1.607,1.6274,1.6502,1.6966,1.7615,1.8264,1.8745,1.8984,1.9028,1.8936,1.877,1.8589,1.8465,1.8462
c3,East,10.0,1.376,1.406,1.4383,1.4773,1.5308,1.5991,1.6626,1.7048,1.7306,1.7605,1.8156,1.8903,1.9642,2.0173,2.0415,2.0417,2.0271,2.0058,1.9849,1.9721,1.9737
c4,East,11.2,1.8203,1.8499,1.8812,1.9208,1.9761,2.0447,2.1077,2.1477,2.169,2.1942,2.2439,2.3157,2.3882,2.443,2.4717,2.4777,2.4681,2.4504,2.43,2.417,2.4173
c5,East,12.0,1.5,1.5,1.5,1.5,1.5,1.5,1.5,1.5,1.5,1.5,1.5,1.5,1.5,1.5,1.5,1.5,1.5,1.5,1.5,1.5,1.5
d1,West,11.0,1.9215,1.955,1.9906,2.0342,2.0949,2.1716,2.2411,2.2853,2.31,2.3385,2.3948,2.4739,2.5544,2.6157,2.6476,2.6549,2.6446,2.6251,2.6037,2.5897,2.5915
d2,West,11.6,2.0228,2.0578,2.0955,2.1425,2.2076,2.29,2.3653,2.4129,2.4408,2.4771,2.5456,2.6353,2.7221,2.7807,2.8066,2.8069,2.7932,2.7715,2.7482,2.7327,2.7333
d3,West,15.1,1.5588,1.5886,1.6211,1.6621,1.7201,1.7941,1.8608,1.9008,1.9222,1.9499,2.0064,2.0836,2.1583,2.2117,2.2368,2.2395,2.2292,2.2097,2.1871,2.1708,2.1691
d4,West,12.5,1.4219,1.4499,1.481,1.5198,1.574,1.6428,1.7056,1.7444,1.7669,1.7946,1.8491,1.923,1.9936,2.0432,2.0656,2.0662,2.055,2.0366,2.0157,2.0014,2.0007
d5,West,12.3,1.6312,1.6625,1.6964,1.7381,1.7969,1.8716,1.9392,1.9807,2.0026,2.0295,2.084,2.1602,2.2372,2.2954,2.3253,2.3303,2.3202,2.3007,2.2781,2.2633,2.2628
k1,Hill,11.0,1.5831,1.6107,1.6409,1.678,1.73,1.797,1.8573,1.8943,1.9158,1.943,1.9955,2.0669,2.1363,2.1856,2.208,2.2087,2.1975,2.1781,2.1575,2.1432,2.1424
k2,Hill,11.8,1.941,1.9748,2.0111,2.0561,2.1193,2.2001,2.2734,2.3168,2.3402,2.3704,2.4301,2.5126,2.5942,2.6549,2.6854,2.6903,2.6803,2.6606,2.6369,2.6197,2.6189
k3,Hill,9.1,1.9161,1.9497,1.9862,2.0313,2.093,2.17,2.2411,2.2868,2.3135,2.3448,2.4051,2.4884,2.5732,2.6361,2.6674,2.671,2.6573,2.6353,2.6121,2.5982,2.6001
k4,Hill,10.9,1.5152,1.5434,1.5742,1.6127,1.6655,1.7337,1.7952,1.8327,1.8537,1.8792,1.9305,2.0007,2.0717,2.1243,2.1499,2.1534,2.1432,2.1248,2.1042,2.0901,2.0898
k5,Hill,10.2,1.8286,1.8601,1.8945,1.9368,1.9958,2.0716,2.1407,2.1834,2.208,2.2388,2.2979,2.3784,2.4592,2.5178,2.5446,2.546,2.5312,2.5084,2.4838,2.4678,2.4675
f1,Mill,11.0,1.8498,1.8791,1.9104,1.9489,2.0021,2.0701,2.1324,2.1729,2.1971,2.225,2.2781,2.3511,2.4226,2.4736,2.4976,2.4993,2.4879,2.469,2.4487,2.4362,2.4374
f2,Mill,10.9,1.8179,1.85,1.8853,1.9284,1.9882,2.0645,2.1341,2.1787,2.2049,2.237,2.2977,2.3805,2.4628,2.5217,2.5481,2.5486,2.5331,2.5093,2.4853,2.4696,2.4702
f3,Mill,10.1,1.5319,1.5584,1.5865,1.6211,1.6678,1.7263,1.7808,1.816,1.8377,1.8635,1.9101,1.9734,2.0361,2.0823,2.105,2.1085,2.0992,2.0844,2.0689,2.0599,2.0628
f4,Mill,10.8,1.9895,2.0228,2.0591,2.1036,2.1654,2.2431,2.3152,2.3608,2.3873,2.4191,2.4809,2.5656,2.6497,2.7112,2.7401,2.7417,2.727,2.7036,2.6796,2.6649,2.6653
f5,Mill,12.0,1.645,1.6752,1.7079,1.7495,1.8059,1.8782,1.9437,1.9844,2.0057,2.0304,2.0815,2.1545,2.2294,2.2866,2.3169,2.3237,2.3148,2.2962,2.2751,2.2605,2.2606
g1,Quay,12.4,1.6252,1.6558,1.6885,1.7295,1.7869,1.8601,1.9265,1.9667,1.9883,2.0153,2.0692,2.1441,2.219,2.2739,2.3025,2.3073,2.2977,2.2794,2.258,2.2431,2.2424
S2,Ford,13.4,1.7319,1.7629,1.7958,1.8369,1.8958,1.97,2.0372,2.0763,2.0948,2.1179,2.1688,2.2422,2.3185,2.3773,2.4103,2.4188,2.4106,2.392,2.3692,2.3526,2.3511
