sample,site,protein,850,854,858,862,866,870,874,878,882,886,890,894,898,902,906,910,914,918,922,926,930,934,938,942,946,950,954,958,962,966,970,974,978,982,986,990,994,998,1002,1006,1010,1014,1018,1022,1026,1030,1034,1038,1042,1046,1050
A1,Ashby,12.06,1.4957,1.509,1.5232,1.5362,1.5506,1.5657,1.5818,1.6,1.6206,1.6452,1.6714,1.7022,1.734,1.7659,1.796,1.8213,1.8413,1.8558,1.8667,1.8758,1.8855,1.898,1.9142,1.9348,1.9589,1.9893,2.0217,2.0563,2.0918,2.1249,2.1561,2.1842,2.2059,2.2231,2.2343,2.2417,2.2451,2.2449,2.2416,2.2367,2.2301,2.2222,2.2134,2.2036,2.1937,2.1852,2.1775,2.1717,2.169,2.1673,2.1703
A101,Ashby,11.02,1.2351,1.2445,1.2546,1.2653,1.2763,1.2872,1.2998,1.3129,1.3288,1.3466,1.3666,1.3890,1.4127,1.4370,1.4591,1.4781,1.4936,1.5047,1.5140,1.5216,1.5294,1.5381,1.5503,1.5650,1.5844,1.6056,1.6303,1.6573,1.6825,1.7094,1.7330,1.7537,1.7713,1.7848,1.7945,1.7998,1.8022,1.8020,1.7995,1.7959,1.7903,1.7848,1.7767,1.7698,1.7628,1.7559,1.7521,1.7465,1.7454,1.7454,1.7485
A102,Ashby,13.40,1.6314,1.6425,1.6536,1.6654,1.6752,1.6891,1.7022,1.7165,1.7340,1.7535,1.7770,1.8016,1.8280,1.8545,1.8788,1.8994,1.9149,1.9274,1.9337,1.9393,1.9473,1.9559,1.9678,1.9829,2.0021,2.0249,2.0505,2.0770,2.1048,2.1327,2.1574,2.1791,2.1993,2.2136,2.2241,2.2313,2.2360,2.2371,2.2363,2.2338,2.2301,2.2255,2.2185,2.2109,2.2043,2.1968,2.1907,2.1859,2.1824,2.1816,2.1833
A102,Ashby,13.40,1.6072,1.6186,1.6305,1.6436,1.6559,1.6685,1.6838,1.6996,1.7192,1.7403,1.7650,1.7931,1.8219,1.8509,1.8771,1.8991,1.9170,1.9290,1.9382,1.9446,1.9523,1.9610,1.9738,1.9903,2.0122,2.0369,2.0642,2.0937,2.1237,2.1537,2.1818,2.2055,2.2263,2.2418,2.2547,2.2628,2.2673,2.2684,2.2687,2.2646,2.2613,2.2554,2.2486,2.2399,2.2316,2.2240,2.2174,2.2123,2.2090,2.2081,2.2103
A103,Ashby,13.29,1.6400,1.6540,1.6675,1.6825,1.6965,1.7125,1.7288,1.7485,1.7694,1.7960,1.8245,1.8568,1.8917,1.9246,1.9567,1.9829,2.0045,2.0184,2.0296,2.0390,2.0480,2.0592,2.0755,2.0968,2.1227,2.1536,2.1880,2.2240,2.2603,2.2968,2.3298,2.3579,2.3811,2.3988,2.4132,2.4198,2.4238,2.4237,2.4208,2.4154,2.4084,2.4007,2.3901,2.3800,2.3700,2.3592,2.3504,2.3441,2.3400,2.3382,2.3404
A104,Ashby,10.95,1.5926,1.6043,1.6141,1.6263,1.6370,1.6490,1.6618,1.6762,1.6928,1.7106,1.7321,1.7548,1.7802,1.8048,1.8276,1.8476,1.8635,1.8765,1.8852,1.8928,1.9008,1.9105,1.9236,1.9397,1.9598,1.9821,2.0074,2.0347,2.0625,2.0888,2.1136,2.1344,2.1526,2.1665,2.1764,2.1825,2.1853,2.1844,2.1823,2.1783,2.1742,2.1673,2.1606,2.1536,2.1473,2.1405,2.1350,2.1316,2.1296,2.1304,2.1333
A105,Ashby,12.55,2.1813,2.1968,2.2108,2.2252,2.2407,2.2573,2.2752,2.2943,2.3181,2.3433,2.3735,2.4065,2.4422,2.4775,2.5100,2.5378,2.5601,2.5763,2.5878,2.5975,2.6086,2.6216,2.6386,2.6612,2.6890,2.7211,2.7577,2.7950,2.8347,2.8706,2.9050,2.9351,2.9605,2.9786,2.9906,2.9987,3.0023,3.0014,2.9975,2.9914,2.9834,2.9750,2.9644,2.9531,2.9426,2.9324,2.9228,2.9161,2.9123,2.9120,2.9136
A106,Ashby,11.82,1.7390,1.7535,1.7683,1.7828,1.7978,1.8144,1.8327,1.8522,1.8749,1.9019,1.9318,1.9647,1.9989,2.0344,2.0673,2.0953,2.1174,2.1344,2.1473,2.1575,2.1687,2.1826,2.2010,2.2236,2.2512,2.2839,2.3200,2.3593,2.3977,2.4360,2.4711,2.5017,2.5262,2.5450,2.5584,2.5656,2.5689,2.5675,2.5630,2.5570,2.5480,2.5379,2.5272,2.5167,2.5046,2.4946,2.4863,2.4800,2.4758,2.4756,2.4792
A107,Ashby,13.68,2.1368,2.1489,2.1623,2.1761,2.1898,2.2050,2.2207,2.2384,2.2603,2.2842,2.3124,2.3428,2.3752,2.4086,2.4384,2.4636,2.4832,2.4966,2.5064,2.5150,2.5228,2.5335,2.5480,2.5679,2.5913,2.6199,2.6508,2.6850,2.7196,2.7539,2.7849,2.8122,2.8348,2.8526,2.8663,2.8733,2.8789,2.8795,2.8767,2.8736,2.8673,2.8596,2.8511,2.8413,2.8321,2.8221,2.8141,2.8065,2.8033,2.8018,2.8043
A108,Ashby,11.38,1.8653,1.8771,1.8897,1.9033,1.9159,1.9311,1.9465,1.9632,1.9827,2.0047,2.0297,2.0579,2.0881,2.1177,2.1459,2.1698,2.1890,2.2032,2.2137,2.2232,2.2335,2.2456,2.2618,2.2808,2.3063,2.3344,2.3654,2.3984,2.4325,2.4639,2.4940,2.5190,2.5407,2.5564,2.5669,2.5736,2.5756,2.5748,2.5714,2.5662,2.5591,2.5506,2.5415,2.5328,2.5240,2.5153,2.5076,2.5033,2.5001,2.5008,2.5034
B101,Brook,11.00,2.0374,2.0503,2.0647,2.0773,2.0921,2.1082,2.1240,2.1428,2.1648,2.1883,2.2157,2.2471,2.2781,2.3108,2.3407,2.3664,2.3871,2.4019,2.4135,2.4237,2.4334,2.4460,2.4617,2.4821,2.5065,2.5363,2.5685,2.6040,2.6401,2.6737,2.7064,2.7348,2.7577,2.7761,2.7891,2.7977,2.8017,2.8016,2.7989,2.7933,2.7871,2.7780,2.7698,2.7602,2.7493,2.7407,2.7337,2.7279,2.7253,2.7263,2.7292
B102,Brook,11.71,1.5121,1.5224,1.5329,1.5427,1.5544,1.5657,1.5787,1.5928,1.6089,1.6272,1.6493,1.6725,1.6979,1.7231,1.7453,1.7651,1.7812,1.7919,1.8007,1.8078,1.8150,1.8242,1.8366,1.8517,1.8708,1.8929,1.9181,1.9447,1.9720,1.9980,2.0225,2.0441,2.0620,2.0756,2.0857,2.0923,2.0948,2.0945,2.0933,2.0897,2.0843,2.0780,2.0711,2.0639,2.0560,2.0494,2.0433,2.0388,2.0365,2.0355,2.0375
B102,Brook,11.71,1.3727,1.3831,1.3927,1.4038,1.4141,1.4256,1.4383,1.4520,1.4670,1.4855,1.5065,1.5289,1.5527,1.5778,1.6003,1.6196,1.6346,1.6458,1.6540,1.6613,1.6679,1.6767,1.6880,1.7036,1.7216,1.7438,1.7669,1.7938,1.8201,1.8456,1.8700,1.8906,1.9078,1.9212,1.9318,1.9374,1.9402,1.9398,1.9387,1.9348,1.9295,1.9236,1.9162,1.9099,1.9019,1.8958,1.8894,1.8850,1.8829,1.8824,1.8836
B103,Brook,11.12,1.4288,1.4407,1.4524,1.4644,1.4764,1.4904,1.5046,1.5206,1.5391,1.5609,1.5836,1.6100,1.6392,1.6667,1.6937,1.7153,1.7335,1.7476,1.7579,1.7664,1.7754,1.7863,1.8006,1.8191,1.8424,1.8685,1.8977,1.9290,1.9608,1.9915,2.0191,2.0436,2.0638,2.0799,2.0894,2.0957,2.0967,2.0965,2.0920,2.0865,2.0797,2.0718,2.0630,2.0540,2.0449,2.0363,2.0305,2.0246,2.0218,2.0220,2.0237
B104,Brook,10.96,1.8248,1.8382,1.8520,1.8647,1.8787,1.8936,1.9087,1.9270,1.9468,1.9698,1.9964,2.0257,2.0565,2.0872,2.1166,2.1415,2.1611,2.1758,2.1868,2.1965,2.2065,2.2194,2.2356,2.2560,2.2805,2.3094,2.3419,2.3762,2.4110,2.4449,2.4748,2.5028,2.5231,2.5400,2.5516,2.5584,2.5611,2.5610,2.5560,2.5508,2.5427,2.5343,2.5244,2.5158,2.5053,2.4962,2.4899,2.4837,2.4809,2.4804,2.4827
B105,Brook,12.12,1.4932,1.5062,1.5184,1.5319,1.5478,1.5641,1.5800,1.5961,1.6127,1.6316,1.6532,1.6788,1.7092,1.7370,1.7636,1.7867,1.8043,1.8180,1.8268,1.8352,1.8432,1.8548,1.8681,1.8868,1.9092,1.9343,1.9638,1.9952,2.0263,2.0567,2.0852,2.1098,2.1296,2.1455,2.1569,2.1636,2.1667,2.1662,2.1650,2.1599,2.1542,2.1470,2.1391,2.1305,2.1214,2.1137,2.1070,2.1014,2.0985,2.0978,2.0996
B106,Brook,11.79,1.4431,1.4560,1.4670,1.4796,1.4925,1.5058,1.5197,1.5360,1.5553,1.5765,1.6012,1.6285,1.6573,1.6854,1.7119,1.7358,1.7533,1.7667,1.7767,1.7864,1.7950,1.8067,1.8224,1.8416,1.8652,1.8918,1.9214,1.9540,1.9864,2.0171,2.0458,2.0699,2.0890,2.1045,2.1141,2.1196,2.1220,2.1196,2.1171,2.1117,2.1037,2.0966,2.0881,2.0787,2.0701,2.0618,2.0551,2.0497,2.0461,2.0470,2.0489
B107,Brook,11.74,1.4222,1.4325,1.4429,1.4550,1.4659,1.4784,1.4923,1.5058,1.5227,1.5425,1.5641,1.5888,1.6144,1.6412,1.6642,1.6844,1.7004,1.7123,1.7202,1.7278,1.7354,1.7437,1.7561,1.7715,1.7905,1.8143,1.8390,1.8659,1.8933,1.9208,1.9460,1.9686,1.9876,2.0035,2.0139,2.0211,2.0246,2.0260,2.0231,2.0194,2.0151,2.0090,2.0020,1.9942,1.9872,1.9804,1.9738,1.9691,1.9672,1.9663,1.9683
C101,Crewe,11.66,1.5133,1.5230,1.5348,1.5451,1.5561,1.5691,1.5802,1.5953,1.6114,1.6297,1.6526,1.6751,1.7011,1.7262,1.7498,1.7694,1.7862,1.7976,1.8058,1.8133,1.8216,1.8306,1.8438,1.8600,1.8795,1.9022,1.9284,1.9566,1.9842,2.0122,2.0362,2.0583,2.0764,2.0899,2.0995,2.1054,2.1072,2.1069,2.1038,2.1003,2.0938,2.0873,2.0782,2.0713,2.0631,2.0562,2.0498,2.0449,2.0426,2.0426,2.0445
C102,Crewe,11.39,1.9413,1.9529,1.9663,1.9784,1.9923,2.0080,2.0225,2.0402,2.0592,2.0827,2.1084,2.1380,2.1679,2.1995,2.2263,2.2511,2.2693,2.2843,2.2955,2.3038,2.3125,2.3245,2.3395,2.3584,2.3821,2.4086,2.4406,2.4730,2.5052,2.5393,2.5684,2.5953,2.6164,2.6340,2.6458,2.6544,2.6575,2.6574,2.6550,2.6509,2.6438,2.6366,2.6273,2.6180,2.6093,2.6009,2.5939,2.5889,2.5855,2.5852,2.5880
C102,Crewe,11.39,1.6393,1.6500,1.6616,1.6725,1.6846,1.6965,1.7115,1.7255,1.7432,1.7640,1.7872,1.8125,1.8384,1.8657,1.8904,1.9112,1.9286,1.9415,1.9500,1.9578,1.9663,1.9759,1.9896,2.0056,2.0263,2.0506,2.0769,2.1064,2.1349,2.1641,2.1900,2.2132,2.2338,2.2486,2.2586,2.2651,2.2677,2.2687,2.2664,2.2621,2.2570,2.2498,2.2415,2.2346,2.2264,2.2184,2.2119,2.2080,2.2054,2.2048,2.2069
C103,Crewe,14.58,1.6407,1.6532,1.6660,1.6787,1.6912,1.7054,1.7222,1.7380,1.7576,1.7810,1.8074,1.8364,1.8670,1.8973,1.9262,1.9500,1.9699,1.9838,1.9927,2.0012,2.0094,2.0208,2.0351,2.0537,2.0775,2.1050,2.1356,2.1691,2.2014,2.2354,2.2655,2.2910,2.3132,2.3299,2.3417,2.3483,2.3516,2.3517,2.3475,2.3432,2.3360,2.3273,2.3183,2.3082,2.2984,2.2885,2.2800,2.2743,2.2704,2.2686,2.2708
C104,Crewe,11.09,1.2387,1.2489,1.2595,1.2709,1.2821,1.2941,1.3081,1.3222,1.3387,1.3570,1.3787,1.4027,1.4286,1.4529,1.4768,1.4976,1.5133,1.5250,1.5347,1.5419,1.5503,1.5605,1.5724,1.5897,1.6090,1.6325,1.6578,1.6860,1.7136,1.7413,1.7665,1.7877,1.8055,1.8199,1.8297,1.8352,1.8385,1.8380,1.8348,1.8309,1.8262,1.8185,1.8107,1.8041,1.7972,1.7894,1.7842,1.7801,1.7775,1.7772,1.7796
C105,Crewe,12.44,1.6703,1.6823,1.6952,1.7082,1.7214,1.7357,1.7515,1.7682,1.7887,1.8114,1.8375,1.8661,1.8971,1.9274,1.9560,1.9805,1.9994,2.0138,2.0230,2.0316,2.0411,2.0529,2.0680,2.0872,2.1126,2.1407,2.1720,2.2041,2.2382,2.2704,2.3012,2.3262,2.3476,2.3630,2.3744,2.3812,2.3848,2.3832,2.3794,2.3751,2.3683,2.3604,2.3512,2.3426,2.3336,2.3247,2.3167,2.3110,2.3074,2.3068,2.3086
C106,Crewe,12.08,1.5901,1.6042,1.6171,1.6312,1.6444,1.6595,1.6762,1.6943,1.7149,1.7389,1.7666,1.7966,1.8302,1.8614,1.8913,1.9164,1.9372,1.9513,1.9617,1.9693,1.9790,1.9902,2.0053,2.0238,2.0471,2.0761,2.1081,2.1422,2.1763,2.2101,2.2424,2.2705,2.2933,2.3117,2.3256,2.3340,2.3387,2.3390,2.3358,2.3317,2.3252,2.3165,2.3071,2.2978,2.2874,2.2776,2.2693,2.2629,2.2600,2.2588,2.2602
D101,Denby,10.56,1.6288,1.6421,1.6564,1.6696,1.6851,1.7003,1.7175,1.7358,1.7573,1.7813,1.8097,1.8394,1.8722,1.9048,1.9352,1.9617,1.9827,1.9992,2.0123,2.0229,2.0354,2.0485,2.0668,2.0900,2.1173,2.1495,2.1854,2.2231,2.2601,2.2955,2.3282,2.3567,2.3785,2.3951,2.4060,2.4130,2.4142,2.4108,2.4057,2.3982,2.3893,2.3790,2.3691,2.3586,2.3493,2.3390,2.3315,2.3260,2.3232,2.3231,2.3253
D102,Denby,13.43,1.7774,1.7889,1.7999,1.8115,1.8238,1.8365,1.8508,1.8662,1.8849,1.9056,1.9287,1.9560,1.9840,2.0128,2.0393,2.0610,2.0767,2.0898,2.0987,2.1057,2.1129,2.1225,2.1362,2.1547,2.1759,2.2017,2.2298,2.2606,2.2912,2.3202,2.3470,2.3700,2.3891,2.4040,2.4136,2.4204,2.4225,2.4212,2.4194,2.4154,2.4096,2.4029,2.3949,2.3868,2.3773,2.3688,2.3616,2.3559,2.3522,2.3512,2.3520
D102,Denby,13.43,2.1587,2.1718,2.1847,2.1972,2.2105,2.2244,2.2404,2.2576,2.2781,2.3018,2.3285,2.3587,2.3895,2.4208,2.4508,2.4752,2.4933,2.5073,2.5165,2.5249,2.5335,2.5449,2.5592,2.5787,2.6038,2.6320,2.6644,2.6970,2.7311,2.7629,2.7944,2.8205,2.8414,2.8573,2.8678,2.8748,2.8779,2.8785,2.8753,2.8699,2.8640,2.8564,2.8475,2.8374,2.8278,2.8189,2.8104,2.8035,2.8005,2.7982,2.7994
