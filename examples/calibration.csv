sample,site,protein,850,854,858,862,866,870,874,878,882,886,890,894,898,902,906,910,914,918,922,926,930,934,938,942,946,950,954,958,962,966,970,974,978,982,986,990,994,998,1002,1006,1010,1014,1018,1022,1026,1030,1034,1038,1042,1046,1050
A1,Ashby,12.06,1.4957,1.509,1.5232,1.5362,1.5506,1.5657,1.5818,1.6,1.6206,1.6452,1.6714,1.7022,1.734,1.7659,1.796,1.8213,1.8413,1.8558,1.8667,1.8758,1.8855,1.898,1.9142,1.9348,1.9589,1.9893,2.0217,2.0563,2.0918,2.1249,2.1561,2.1842,2.2059,2.2231,2.2343,2.2417,2.2451,2.2449,2.2416,2.2367,2.2301,2.2222,2.2134,2.2036,2.1937,2.1852,2.1775,2.1717,2.169,2.1673,2.1703
A1,Ashby,12.06,1.5142,1.5251,1.5359,1.5467,1.5594,1.5708,1.5845,1.599,1.6166,1.6354,1.6578,1.6827,1.7087,1.7346,1.7583,1.7801,1.7958,1.8087,1.8169,1.8249,1.8317,1.8427,1.8552,1.8723,1.8924,1.9168,1.9437,1.9719,2.0002,2.0282,2.054,2.0762,2.0946,2.1084,2.1177,2.1236,2.1261,2.1256,2.1227,2.118,2.1134,2.1069,2.0992,2.0917,2.084,2.0765,2.0699,2.0662,2.0634,2.0628,2.0645
A2,Ashby,10.83,1.4773,1.4886,1.501,1.5139,1.5267,1.5402,1.5561,1.5714,1.5912,1.6125,1.6368,1.6645,1.6936,1.7228,1.7499,1.7738,1.792,1.8062,1.8176,1.8276,1.8374,1.8489,1.8651,1.8848,1.9087,1.9364,1.968,2.0008,2.0329,2.0652,2.0945,2.1194,2.1405,2.1558,2.1665,2.1716,2.1728,2.172,2.1668,2.1611,2.1535,2.144,2.1352,2.1254,2.1166,2.1072,2.1002,2.0962,2.093,2.0933,2.0958
A2,Ashby,10.83,1.4171,1.4277,1.4379,1.4484,1.4604,1.4718,1.4849,1.4986,1.5153,1.5334,1.555,1.5783,1.6029,1.6278,1.6508,1.6708,1.6867,1.6996,1.7095,1.7171,1.7258,1.7368,1.7503,1.7662,1.7872,1.8111,1.8371,1.8657,1.8943,1.9212,1.9467,1.9684,1.986,1.9988,2.0077,2.013,2.0145,2.0126,2.0086,2.0036,1.9974,1.9896,1.9822,1.9732,1.9655,1.9585,1.9527,1.9481,1.9453,1.9452,1.9467
A3,Ashby,13.05,1.3072,1.3175,1.3281,1.3384,1.3494,1.3612,1.3739,1.3881,1.4041,1.4232,1.4446,1.4683,1.4934,1.5186,1.5425,1.562,1.5764,1.5879,1.596,1.6022,1.6088,1.6186,1.6295,1.645,1.6638,1.6867,1.7111,1.7381,1.765,1.7904,1.8144,1.8355,1.8532,1.8661,1.8763,1.8825,1.886,1.8866,1.8854,1.8827,1.8785,1.8728,1.8669,1.859,1.8514,1.845,1.839,1.834,1.8319,1.8306,1.8318
A3,Ashby,13.05,1.6601,1.6725,1.6849,1.6979,1.7109,1.7243,1.7391,1.7558,1.7752,1.797,1.8226,1.85,1.8809,1.9098,1.9376,1.9614,1.9783,1.9922,2.0013,2.008,2.0172,2.0274,2.0415,2.0588,2.0819,2.1081,2.1374,2.1682,2.2005,2.2308,2.2593,2.2837,2.3047,2.3208,2.3319,2.3394,2.3431,2.3448,2.3432,2.3398,2.3345,2.3273,2.3198,2.311,2.3035,2.2951,2.2874,2.2822,2.2795,2.2784,2.2801
A4,Ashby,9.82,1.7141,1.7249,1.7358,1.7475,1.7593,1.7715,1.7846,1.8001,1.8163,1.8355,1.8572,1.8809,1.9064,1.9318,1.9544,1.9757,1.9927,2.0058,2.0148,2.0237,2.0325,2.0431,2.057,2.0734,2.0938,2.1182,2.1443,2.1722,2.2013,2.2287,2.255,2.2772,2.2953,2.31,2.3204,2.3262,2.327,2.3272,2.325,2.3202,2.314,2.3074,2.2998,2.2914,2.2843,2.2779,2.2727,2.2684,2.2671,2.2674,2.2708
A4,Ashby,9.82,1.274,1.2837,1.2952,1.3055,1.3169,1.3294,1.3416,1.356,1.3726,1.3914,1.4125,1.4346,1.4603,1.484,1.5072,1.5272,1.5432,1.5559,1.5652,1.5739,1.5822,1.5925,1.6052,1.622,1.6424,1.6651,1.6912,1.7183,1.7463,1.7727,1.7983,1.8199,1.8376,1.8513,1.8609,1.8669,1.869,1.8683,1.8655,1.8611,1.855,1.8493,1.8416,1.8344,1.8273,1.8208,1.8153,1.8119,1.8094,1.8101,1.8131
A5,Ashby,9.07,1.8746,1.8876,1.9008,1.9139,1.9274,1.9427,1.9584,1.9762,1.9953,2.0178,2.0432,2.072,2.1007,2.1314,2.1591,2.183,2.2035,2.2197,2.2316,2.2417,2.2515,2.2648,2.2792,2.2988,2.3215,2.3482,2.3795,2.4126,2.4466,2.4798,2.511,2.5386,2.5618,2.58,2.5928,2.6011,2.605,2.6051,2.6013,2.5954,2.5882,2.5797,2.5697,2.5605,2.5518,2.5433,2.5365,2.5325,2.5312,2.5314,2.5352
A5,Ashby,9.07,1.8708,1.8854,1.9,1.9156,1.9292,1.9467,1.9634,1.9821,2.0042,2.0291,2.0574,2.0878,2.1205,2.1528,2.1826,2.2103,2.2314,2.2493,2.2621,2.2741,2.2847,2.2977,2.3148,2.3353,2.3619,2.3913,2.4246,2.4615,2.4987,2.5353,2.5686,2.5991,2.6241,2.6443,2.6587,2.6679,2.6717,2.6715,2.667,2.6611,2.6524,2.6437,2.6333,2.6233,2.6133,2.6039,2.5972,2.5921,2.5904,2.5917,2.5949
A6,Ashby,10.25,1.3478,1.3581,1.368,1.3786,1.3898,1.4012,1.4137,1.4274,1.4431,1.4615,1.4824,1.5045,1.5292,1.5533,1.5759,1.5956,1.6111,1.6242,1.6341,1.6422,1.652,1.6627,1.6768,1.6943,1.7159,1.7397,1.767,1.7946,1.8227,1.8504,1.8748,1.8957,1.9128,1.9251,1.9325,1.9365,1.9359,1.9343,1.9284,1.9231,1.9155,1.9078,1.8991,1.8904,1.8827,1.8753,1.8704,1.8662,1.8629,1.8634,1.8648
A6,Ashby,10.25,1.9642,1.9774,1.991,2.0056,2.0195,2.035,2.0528,2.0712,2.0912,2.1155,2.1433,2.1731,2.2049,2.2379,2.2684,2.2946,2.3151,2.3319,2.3452,2.3578,2.3693,2.3839,2.403,2.4255,2.4547,2.4864,2.5227,2.5604,2.5978,2.6343,2.6673,2.6949,2.7178,2.7338,2.744,2.7495,2.7487,2.7451,2.7399,2.7315,2.7218,2.7104,2.6996,2.6878,2.6777,2.6687,2.6597,2.6544,2.6515,2.6517,2.655
A7,Ashby,10.67,1.5866,1.5987,1.6131,1.6257,1.6401,1.6553,1.6709,1.6896,1.7101,1.7326,1.7587,1.7887,1.8193,1.8502,1.8779,1.903,1.9223,1.9368,1.9488,1.9567,1.9658,1.9772,1.9916,2.0104,2.0335,2.0607,2.0911,2.1233,2.1576,2.19,2.2203,2.2474,2.2708,2.2902,2.3022,2.312,2.3165,2.3181,2.3156,2.3123,2.3067,2.2992,2.2918,2.2829,2.2737,2.2657,2.2591,2.2551,2.252,2.252,2.2551
A7,Ashby,10.67,1.7553,1.7692,1.7829,1.7986,1.8132,1.8291,1.8457,1.8652,1.8859,1.9104,1.9389,1.9708,2.0037,2.0354,2.0661,2.092,2.1138,2.1287,2.1405,2.1505,2.16,2.1716,2.1869,2.2068,2.2315,2.2593,2.2925,2.3265,2.362,2.397,2.43,2.4591,2.4833,2.5035,2.5175,2.5275,2.5332,2.5331,2.532,2.5274,2.5225,2.5142,2.5053,2.4963,2.4864,2.4789,2.4709,2.466,2.4632,2.4645,2.4668
A8,Ashby,13.42,1.4118,1.4219,1.4327,1.4438,1.4546,1.4671,1.4792,1.4934,1.5107,1.5303,1.5517,1.5769,1.6017,1.6291,1.653,1.6734,1.6883,1.6999,1.7072,1.713,1.7198,1.7275,1.7393,1.7549,1.7731,1.796,1.8221,1.8483,1.8747,1.9011,1.926,1.9482,1.9667,1.9816,1.9918,1.9991,2.002,2.0037,2.0019,1.9994,1.9953,1.9894,1.9822,1.9757,1.967,1.9607,1.9544,1.9487,1.9454,1.9441,1.9453
A8,Ashby,13.42,1.2192,1.231,1.242,1.2534,1.2649,1.2775,1.2913,1.3068,1.3241,1.3452,1.3678,1.3937,1.421,1.4488,1.4741,1.4953,1.5115,1.5226,1.5314,1.5375,1.5449,1.5536,1.5648,1.582,1.6014,1.6246,1.6512,1.6799,1.7083,1.7364,1.7628,1.7859,1.8048,1.8206,1.8317,1.8391,1.8423,1.8436,1.8423,1.84,1.8351,1.8293,1.8218,1.8141,1.8068,1.7973,1.7912,1.7852,1.782,1.7808,1.7828
A9,Ashby,10.79,1.6777,1.6881,1.7001,1.7114,1.7233,1.7352,1.749,1.7639,1.781,1.8009,1.822,1.8468,1.8719,1.8977,1.9226,1.9434,1.9603,1.9731,1.9828,1.9919,2.0012,2.0125,2.027,2.0451,2.0673,2.0924,2.1214,2.1498,2.1794,2.2067,2.2333,2.2545,2.2717,2.2848,2.2943,2.298,2.3,2.2985,2.2945,2.2898,2.2844,2.278,2.2709,2.2637,2.2559,2.2498,2.2435,2.2404,2.2381,2.2384,2.2408
A9,Ashby,10.79,1.721,1.7332,1.7472,1.7587,1.7738,1.7878,1.8029,1.8208,1.8389,1.8622,1.8878,1.9151,1.9452,1.9738,2.0022,2.026,2.0462,2.0604,2.0713,2.082,2.0926,2.1063,2.1214,2.1435,2.1694,2.1983,2.23,2.2637,2.2967,2.33,2.3584,2.3844,2.4031,2.4185,2.429,2.4347,2.4354,2.4344,2.431,2.4253,2.4185,2.4113,2.4024,2.3942,2.3858,2.3784,2.3719,2.3676,2.365,2.3647,2.3679
A10,Ashby,14.13,1.7651,1.7772,1.7894,1.8023,1.8158,1.8293,1.8456,1.8618,1.8829,1.9051,1.9317,1.961,1.9926,2.0234,2.0518,2.0756,2.0948,2.1072,2.1155,2.123,2.129,2.1401,2.1541,2.1733,2.1953,2.2234,2.2526,2.2845,2.3169,2.3486,2.3777,2.4032,2.423,2.4404,2.4509,2.459,2.4626,2.4642,2.4636,2.4604,2.4547,2.4488,2.4423,2.4337,2.4246,2.4165,2.4077,2.4021,2.3975,2.3964,2.3978
A10,Ashby,14.13,1.6254,1.6382,1.651,1.6632,1.677,1.6907,1.7062,1.7235,1.743,1.7666,1.7924,1.8224,1.854,1.8851,1.913,1.9364,1.9552,1.9682,1.9764,1.9834,1.9912,2.0017,2.0149,2.0342,2.0578,2.0847,2.1143,2.1459,2.1783,2.2092,2.2377,2.2633,2.2841,2.3003,2.312,2.3207,2.3233,2.3244,2.3237,2.3199,2.3169,2.3099,2.3036,2.2943,2.2854,2.2766,2.2686,2.2629,2.2582,2.2569,2.2586
A11,Ashby,13.99,1.8427,1.8543,1.8642,1.876,1.8876,1.8993,1.9129,1.9287,1.946,1.9666,1.9888,2.0147,2.042,2.0691,2.0947,2.1156,2.1316,2.1426,2.1514,2.157,2.1633,2.1723,2.1839,2.1996,2.2194,2.2418,2.2681,2.2954,2.3248,2.353,2.3788,2.4011,2.4214,2.435,2.4461,2.4539,2.4572,2.4586,2.4576,2.4539,2.4494,2.4425,2.4364,2.4283,2.4203,2.4114,2.4042,2.3981,2.3954,2.3934,2.3944
A11,Ashby,13.99,1.8756,1.8876,1.8996,1.9122,1.9267,1.9397,1.9557,1.9722,1.9922,2.0155,2.0419,2.0708,2.1027,2.1333,2.1625,2.1859,2.2043,2.2177,2.2269,2.2333,2.24,2.2507,2.2633,2.2811,2.3029,2.3307,2.3606,2.3926,2.4236,2.4566,2.4848,2.5114,2.5333,2.5505,2.5626,2.5704,2.5754,2.5771,2.5744,2.5712,2.5661,2.5591,2.5517,2.5425,2.5323,2.5235,2.514,2.5088,2.5039,2.5024,2.5038
A12,Ashby,11.06,1.5129,1.5247,1.5358,1.5489,1.5612,1.5752,1.5889,1.6054,1.6227,1.6441,1.6665,1.6934,1.7215,1.7499,1.7751,1.7983,1.8154,1.8301,1.8405,1.8498,1.8596,1.8705,1.8862,1.9052,1.9294,1.956,1.9855,2.0179,2.0485,2.0788,2.1059,2.13,2.1485,2.1633,2.173,2.1781,2.18,2.1783,2.1748,2.1692,2.1635,2.1555,2.147,2.1393,2.1309,2.1233,2.1173,2.1126,2.1098,2.1101,2.1123
A12,Ashby,11.06,1.5586,1.5691,1.5807,1.5913,1.6031,1.6145,1.6289,1.6433,1.6591,1.679,1.7003,1.724,1.75,1.775,1.7984,1.8187,1.8359,1.8489,1.8584,1.8667,1.8746,1.8862,1.9001,1.9174,1.9386,1.9639,1.9912,2.02,2.0482,2.0757,2.1013,2.1222,2.1399,2.1527,2.1619,2.1665,2.1684,2.1673,2.1636,2.1593,2.1527,2.1461,2.1389,2.1308,2.1236,2.1167,2.111,2.1066,2.1043,2.1049,2.1078
B1,Brook,11.60,1.8911,1.9049,1.9188,1.9337,1.9479,1.9629,1.9807,1.9977,2.0195,2.0441,2.0724,2.1024,2.1353,2.1689,2.198,2.2239,2.2445,2.2594,2.2712,2.2819,2.2917,2.3051,2.3222,2.343,2.3699,2.4006,2.4334,2.4685,2.5044,2.5382,2.57,2.5981,2.6203,2.638,2.6497,2.6571,2.6616,2.6612,2.6584,2.6535,2.6477,2.6398,2.6312,2.623,2.6133,2.6049,2.5982,2.5935,2.5907,2.5908,2.5929
B1,Brook,11.60,1.5645,1.5748,1.5859,1.5963,1.6075,1.6193,1.6327,1.6463,1.6636,1.682,1.7034,1.727,1.7513,1.7768,1.7996,1.8188,1.8355,1.8464,1.8554,1.8634,1.8707,1.8803,1.8943,1.9101,1.9309,1.9537,1.9791,2.0057,2.0336,2.0599,2.0837,2.106,2.1227,2.1364,2.1449,2.1506,2.1534,2.1535,2.1509,2.1472,2.1422,2.1367,2.1309,2.1241,2.1169,2.1105,2.1052,2.1014,2.1001,2.1002,2.101
B2,Brook,11.52,1.6898,1.7036,1.7172,1.7314,1.7458,1.761,1.7786,1.7975,1.8193,1.8433,1.8708,1.9023,1.9361,1.9684,1.9984,2.0255,2.0456,2.061,2.0715,2.0816,2.0912,2.103,2.1185,2.1391,2.1639,2.1934,2.2262,2.2621,2.298,2.3331,2.3653,2.3947,2.4185,2.4369,2.4497,2.4575,2.4621,2.462,2.4586,2.4541,2.4466,2.4385,2.4282,2.4184,2.4084,2.3981,2.3906,2.3856,2.3814,2.3815,2.3829
B2,Brook,11.52,1.8658,1.8789,1.8936,1.9065,1.9214,1.9371,1.9525,1.9717,1.9923,2.0173,2.0449,2.0755,2.1076,2.1404,2.1703,2.1962,2.2166,2.2321,2.2424,2.2525,2.2611,2.2737,2.2878,2.309,2.3338,2.3627,2.3955,2.4303,2.467,2.501,2.533,2.5611,2.5838,2.6022,2.6163,2.6238,2.628,2.6278,2.6249,2.6195,2.6127,2.6044,2.594,2.5853,2.5751,2.5656,2.5574,2.5522,2.5488,2.5484,2.5504
B3,Brook,12.10,1.6687,1.6834,1.6982,1.7131,1.7281,1.744,1.7622,1.7827,1.8055,1.8322,1.8621,1.8962,1.9309,1.9675,1.9986,2.0268,2.049,2.0648,2.0767,2.0869,2.0967,2.1104,2.1274,2.1492,2.1768,2.2097,2.2457,2.2831,2.3222,2.3588,2.3939,2.4236,2.4487,2.4684,2.481,2.4887,2.4932,2.4929,2.4895,2.4837,2.4758,2.4664,2.457,2.4456,2.4346,2.4242,2.4151,2.4087,2.4053,2.4037,2.4059
B3,Brook,12.10,1.6899,1.6997,1.7109,1.7228,1.7332,1.7455,1.759,1.775,1.7916,1.8102,1.834,1.8582,1.8846,1.9109,1.9354,1.9561,1.9721,1.9848,1.9938,2.0007,2.0092,2.018,2.032,2.0481,2.0687,2.0927,2.1187,2.1478,2.177,2.2046,2.23,2.2529,2.2712,2.2861,2.2959,2.3011,2.304,2.3043,2.301,2.297,2.2919,2.2849,2.2773,2.2683,2.2608,2.253,2.2466,2.242,2.2391,2.2378,2.2404
B4,Brook,14.55,2.1428,2.1575,2.1731,2.1867,2.2034,2.2188,2.2381,2.2578,2.2812,2.3083,2.3393,2.3748,2.4116,2.4481,2.4814,2.51,2.5318,2.5455,2.5556,2.5633,2.5729,2.5841,2.5997,2.6214,2.6469,2.6787,2.7144,2.7516,2.7892,2.8259,2.8612,2.8902,2.9155,2.9353,2.9488,2.9583,2.9639,2.9654,2.9645,2.9607,2.9561,2.9489,2.9394,2.9283,2.9186,2.9087,2.8987,2.8914,2.8863,2.8842,2.8856
B4,Brook,14.55,1.3164,1.3274,1.3374,1.3489,1.3603,1.3719,1.3847,1.399,1.4169,1.436,1.4588,1.4837,1.5104,1.5364,1.5613,1.5815,1.5966,1.6071,1.6147,1.6204,1.6264,1.6345,1.6465,1.6618,1.6798,1.7032,1.7276,1.7552,1.7827,1.8097,1.8338,1.8549,1.8731,1.8871,1.8978,1.9043,1.9085,1.9094,1.9085,1.9064,1.9018,1.8978,1.8908,1.884,1.8758,1.8683,1.8616,1.8562,1.8526,1.851,1.852
B5,Brook,13.06,2.0112,2.025,2.0387,2.0527,2.0668,2.0825,2.0999,2.1185,2.1403,2.1654,2.1939,2.2253,2.258,2.2922,2.3229,2.3496,2.3695,2.3844,2.3956,2.4043,2.4144,2.4272,2.4432,2.4654,2.4924,2.5241,2.5584,2.594,2.6301,2.6665,2.6981,2.7242,2.7469,2.7644,2.7758,2.7814,2.7851,2.7835,2.7813,2.7756,2.7691,2.7607,2.7515,2.7424,2.7317,2.7218,2.7137,2.7069,2.7021,2.7021,2.7041
B5,Brook,13.06,1.3886,1.3988,1.409,1.4203,1.432,1.4431,1.4556,1.4717,1.4876,1.5067,1.5286,1.5536,1.5799,1.6059,1.6302,1.6499,1.6659,1.6774,1.6865,1.6935,1.7007,1.7096,1.7231,1.7406,1.7607,1.7846,1.8108,1.8399,1.8681,1.8949,1.9195,1.9413,1.9583,1.971,1.9799,1.9852,1.9869,1.9868,1.9846,1.9796,1.9744,1.9686,1.9612,1.9538,1.9456,1.9391,1.9328,1.9279,1.9238,1.9233,1.9243
B6,Brook,14.23,1.4729,1.4846,1.4972,1.509,1.5227,1.5372,1.5523,1.5675,1.5884,1.6117,1.6378,1.6668,1.6979,1.7291,1.7577,1.7809,1.7994,1.8123,1.8205,1.8278,1.835,1.8449,1.8585,1.8762,1.8993,1.9263,1.957,1.9892,2.0213,2.052,2.0812,2.1072,2.1279,2.1444,2.156,2.1635,2.1671,2.1681,2.1659,2.1621,2.1565,2.1494,2.141,2.133,2.124,2.1135,2.1056,2.0979,2.0937,2.0923,2.0935
B6,Brook,14.23,1.646,1.6595,1.675,1.6872,1.7026,1.7189,1.7354,1.7549,1.7775,1.8031,1.8339,1.8668,1.9014,1.9368,1.9681,1.9957,2.017,2.0313,2.0403,2.0477,2.0563,2.0684,2.0826,2.1042,2.13,2.1598,2.195,2.2307,2.2679,2.3036,2.3361,2.3649,2.3886,2.4071,2.4199,2.4289,2.4326,2.4334,2.4322,2.4272,2.4208,2.4135,2.4031,2.3932,2.3826,2.3721,2.3628,2.3548,2.3498,2.3483,2.3494
B7,Brook,13.66,1.5106,1.5221,1.5324,1.5438,1.5545,1.5664,1.5807,1.5948,1.6122,1.6324,1.6541,1.6794,1.707,1.7341,1.7574,1.7785,1.7942,1.8058,1.8142,1.8218,1.8283,1.838,1.8505,1.8682,1.8885,1.9137,1.9403,1.9687,1.9975,2.0251,2.0506,2.0723,2.09,2.1035,2.1124,2.1185,2.1202,2.1199,2.1177,2.113,2.1076,2.1019,2.0939,2.0857,2.0769,2.0696,2.0617,2.0567,2.0531,2.052,2.0538
B7,Brook,13.66,1.6491,1.664,1.6777,1.6925,1.7086,1.7248,1.7424,1.763,1.786,1.812,1.8428,1.8771,1.9139,1.9494,1.9837,2.0109,2.0326,2.0487,2.06,2.0688,2.0784,2.0913,2.1095,2.1322,2.1605,2.1939,2.2298,2.2692,2.3078,2.3453,2.379,2.4089,2.4328,2.4512,2.464,2.4716,2.4733,2.4733,2.4702,2.4647,2.4569,2.4482,2.4384,2.4273,2.4159,2.4051,2.3952,2.3871,2.3828,2.3811,2.3835
B8,Brook,14.02,2.0215,2.0357,2.0501,2.0644,2.0795,2.096,2.1127,2.1325,2.1555,2.1819,2.212,2.2457,2.2818,2.317,2.35,2.3787,2.3992,2.4131,2.4239,2.4326,2.4411,2.4535,2.4682,2.4898,2.5158,2.5474,2.5822,2.6196,2.6572,2.6935,2.7268,2.7565,2.7816,2.8001,2.8139,2.8227,2.8264,2.8271,2.8247,2.82,2.8135,2.8052,2.7956,2.7851,2.7737,2.7626,2.7538,2.746,2.7409,2.7395,2.7412
B8,Brook,14.02,1.817,1.8325,1.8457,1.8585,1.8735,1.8878,1.9051,1.9233,1.9451,1.9702,1.9979,2.0309,2.0643,2.0977,2.1285,2.1544,2.1744,2.1885,2.1976,2.2064,2.2135,2.2248,2.2403,2.2599,2.2851,2.3146,2.3468,2.3817,2.4179,2.4524,2.4844,2.5119,2.5344,2.5529,2.5654,2.5737,2.578,2.5773,2.5767,2.5714,2.5649,2.5584,2.5492,2.5385,2.5286,2.5179,2.5091,2.5027,2.4974,2.4958,2.4972
B9,Brook,10.00,1.7084,1.7207,1.7331,1.7474,1.7614,1.7749,1.7912,1.808,1.8277,1.8496,1.8746,1.9039,1.933,1.9631,1.9907,2.015,2.0342,2.0497,2.0612,2.0709,2.0803,2.0927,2.1077,2.1272,2.1509,2.1781,2.2095,2.2421,2.2763,2.3093,2.3395,2.3655,2.3884,2.405,2.4176,2.4251,2.4278,2.4272,2.4233,2.4181,2.4107,2.402,2.3929,2.3829,2.3736,2.366,2.3595,2.3552,2.3532,2.353,2.3558
B9,Brook,10.00,2.266,2.2795,2.2933,2.306,2.3203,2.3352,2.352,2.3691,2.3901,2.4136,2.4394,2.469,2.5,2.5308,2.5598,2.5843,2.6059,2.6204,2.6323,2.6428,2.6535,2.6668,2.6814,2.702,2.7264,2.7548,2.7866,2.8207,2.8556,2.8902,2.9217,2.95,2.973,2.9898,3.003,3.011,3.0132,3.013,3.0093,3.004,2.9962,2.9864,2.9779,2.9686,2.9583,2.9498,2.9424,2.9376,2.9358,2.9356,2.9393
B10,Brook,11.51,1.7667,1.7813,1.7955,1.8107,1.8256,1.8425,1.86,1.8804,1.9032,1.9292,1.9586,1.992,2.0275,2.0613,2.095,2.1218,2.1437,2.1603,2.1726,2.183,2.194,2.207,2.2236,2.2455,2.2742,2.3055,2.3411,2.3793,2.4178,2.4555,2.4896,2.5198,2.5447,2.5635,2.5777,2.5854,2.5889,2.5884,2.5848,2.5784,2.5719,2.5627,2.5523,2.541,2.5318,2.5209,2.5132,2.5064,2.5036,2.5033,2.5058
B10,Brook,11.51,1.5396,1.5524,1.5647,1.577,1.5898,1.6044,1.6186,1.6359,1.6558,1.6772,1.7026,1.7298,1.7602,1.7883,1.8165,1.8403,1.8577,1.8725,1.8836,1.892,1.9007,1.9118,1.9265,1.9453,1.9687,1.996,2.0258,2.0572,2.09,2.1217,2.1514,2.1754,2.1972,2.2128,2.2247,2.2318,2.2338,2.2341,2.2314,2.226,2.22,2.2115,2.2038,2.1947,2.1856,2.1773,2.1703,2.1647,2.1614,2.1618,2.1641
B11,Brook,10.26,1.6975,1.7085,1.7216,1.7331,1.7451,1.758,1.7739,1.7889,1.8081,1.8282,1.8522,1.8779,1.9053,1.9325,1.9591,1.9821,1.9997,2.0139,2.0247,2.0333,2.0432,2.0551,2.0698,2.0897,2.1114,2.1376,2.1672,2.1982,2.23,2.2599,2.2884,2.3121,2.3334,2.3481,2.3584,2.3646,2.3666,2.3654,2.3618,2.3563,2.3491,2.3402,2.3322,2.3234,2.3144,2.3067,2.3014,2.2956,2.2938,2.2945,2.2972
B11,Brook,10.26,2.0406,2.055,2.0702,2.0848,2.0997,2.1169,2.1345,2.1552,2.1776,2.2035,2.2328,2.2658,2.3004,2.3341,2.3665,2.3936,2.4166,2.4335,2.4479,2.4597,2.4716,2.4855,2.5039,2.5277,2.5548,2.5872,2.6251,2.6629,2.7029,2.741,2.7751,2.8058,2.8304,2.8495,2.8629,2.8706,2.8725,2.871,2.8659,2.8593,2.8497,2.8404,2.8297,2.8183,2.808,2.7985,2.79,2.785,2.7825,2.7828,2.7859
B12,Brook,9.43,1.8935,1.9061,1.918,1.9304,1.9434,1.9565,1.9714,1.9879,2.0063,2.0277,2.0509,2.0769,2.1054,2.1332,2.1587,2.1813,2.1999,2.2138,2.2252,2.2355,2.2455,2.2572,2.2727,2.2915,2.3147,2.3406,2.3706,2.4003,2.4334,2.4636,2.4926,2.517,2.5373,2.553,2.5647,2.5698,2.5727,2.5727,2.5689,2.5638,2.5568,2.5487,2.5398,2.5318,2.5226,2.5158,2.5098,2.5065,2.5056,2.5056,2.5091
B12,Brook,9.43,1.4956,1.5055,1.5151,1.5263,1.5365,1.5475,1.5591,1.5741,1.5884,1.6064,1.6265,1.6469,1.6701,1.6928,1.7145,1.7336,1.7491,1.7607,1.7712,1.7788,1.7876,1.7969,1.81,1.8259,1.8444,1.8667,1.8894,1.9171,1.9429,1.9686,1.9925,2.0134,2.0297,2.0427,2.0519,2.0569,2.0597,2.0592,2.0562,2.0509,2.0452,2.0388,2.031,2.0246,2.0181,2.0114,2.0072,2.0045,2.0031,2.0036,2.0058
C1,Crewe,14.08,2.2027,2.2142,2.2261,2.2366,2.2496,2.2613,2.2765,2.2922,2.3099,2.3325,2.3573,2.3848,2.414,2.4435,2.4693,2.492,2.5089,2.5219,2.5305,2.5374,2.5445,2.554,2.5677,2.5859,2.6076,2.6337,2.6629,2.6939,2.7257,2.7558,2.7827,2.807,2.8261,2.8411,2.8513,2.8577,2.8591,2.8597,2.856,2.8516,2.8443,2.8381,2.8292,2.8193,2.8108,2.8008,2.7922,2.7857,2.7815,2.7796,2.7808
C1,Crewe,14.08,1.896,1.9092,1.9229,1.9353,1.9492,1.9654,1.9809,1.9991,2.0208,2.046,2.0747,2.1063,2.1392,2.1737,2.2037,2.2306,2.2503,2.2638,2.2742,2.2814,2.2907,2.3009,2.3171,2.3376,2.3626,2.3933,2.4265,2.4627,2.4979,2.5334,2.5649,2.5923,2.6143,2.6318,2.6439,2.6502,2.6532,2.6526,2.6494,2.6449,2.6373,2.6291,2.6187,2.6075,2.5959,2.5855,2.576,2.5688,2.563,2.5617,2.5624
C2,Crewe,12.88,1.7649,1.7776,1.7904,1.8034,1.8171,1.832,1.8477,1.8655,1.8855,1.9087,1.9355,1.9649,1.9966,2.0283,2.0568,2.0811,2.0999,2.1143,2.124,2.1315,2.1395,2.1506,2.1651,2.1851,2.2083,2.2355,2.2674,2.2992,2.3331,2.3646,2.3956,2.4216,2.4424,2.4603,2.4714,2.4791,2.4833,2.4847,2.4825,2.478,2.4733,2.466,2.459,2.4498,2.4409,2.4325,2.4237,2.4192,2.4151,2.4146,2.4163
C2,Crewe,12.88,1.4921,1.5038,1.515,1.5279,1.5401,1.5532,1.5667,1.583,1.6024,1.6233,1.6472,1.6739,1.7028,1.7316,1.7566,1.7791,1.7963,1.8094,1.8172,1.825,1.8328,1.8423,1.8554,1.8729,1.8942,1.9194,1.9482,1.977,2.0084,2.0373,2.0638,2.0874,2.1072,2.1219,2.1332,2.1406,2.144,2.1448,2.1439,2.1398,2.1351,2.1298,2.1217,2.1135,2.1064,2.0979,2.0902,2.0858,2.0823,2.0811,2.0832
C3,Crewe,14.35,1.9283,1.9406,1.9531,1.9655,1.9789,1.9935,2.0096,2.0264,2.0468,2.0704,2.0972,2.1276,2.1591,2.1914,2.2211,2.2443,2.2617,2.2746,2.2841,2.2895,2.2972,2.3066,2.3204,2.339,2.363,2.3892,2.4196,2.4517,2.4838,2.5158,2.5447,2.5708,2.5918,2.609,2.6203,2.6283,2.6336,2.635,2.6336,2.6319,2.6262,2.6213,2.6139,2.6049,2.5958,2.587,2.5782,2.572,2.5676,2.5661,2.5665
C3,Crewe,14.35,2.0891,2.1032,2.1162,2.1304,2.1443,2.1597,2.1757,2.1952,2.2168,2.2428,2.2706,2.3035,2.3377,2.3711,2.402,2.427,2.4476,2.4602,2.4696,2.4771,2.4843,2.4946,2.5098,2.5298,2.5547,2.5833,2.6148,2.6496,2.6841,2.7188,2.7494,2.777,2.8003,2.8178,2.8311,2.839,2.8437,2.8456,2.8447,2.8422,2.8378,2.8308,2.8226,2.8144,2.8042,2.7949,2.7854,2.7784,2.7746,2.7723,2.7727
C4,Crewe,9.29,1.4238,1.4352,1.446,1.4563,1.4673,1.4788,1.4915,1.505,1.5219,1.5394,1.5598,1.5825,1.6069,1.6306,1.6529,1.6728,1.6895,1.7023,1.7122,1.7208,1.7298,1.7404,1.7539,1.7697,1.7906,1.8145,1.8399,1.8685,1.8965,1.9233,1.948,1.9703,1.9877,2.0012,2.0106,2.0154,2.0158,2.0141,2.0097,2.0046,1.9974,1.9899,1.9818,1.9726,1.9654,1.9588,1.9524,1.9485,1.9472,1.9485,1.9506
C4,Crewe,9.29,1.3956,1.4063,1.4178,1.4293,1.4412,1.453,1.4674,1.482,1.4985,1.5187,1.5405,1.5652,1.5902,1.6158,1.6399,1.6622,1.6782,1.6923,1.7039,1.7122,1.7224,1.7331,1.7481,1.7667,1.7877,1.8131,1.8413,1.8707,1.9009,1.9307,1.9572,1.9801,1.9986,2.0133,2.0228,2.0284,2.0293,2.0274,2.023,2.0172,2.0097,2.0013,1.9916,1.9836,1.9746,1.9671,1.9616,1.9574,1.9555,1.9553,1.9592
C5,Crewe,13.31,1.8352,1.846,1.8559,1.8664,1.8777,1.8896,1.9022,1.9167,1.9348,1.9532,1.9754,1.9994,2.026,2.0521,2.0768,2.0964,2.1125,2.1235,2.1303,2.137,2.1432,2.1519,2.1642,2.1793,2.1983,2.2204,2.2463,2.2739,2.3018,2.3278,2.3531,2.3753,2.3937,2.4073,2.417,2.4238,2.427,2.4272,2.4252,2.4222,2.417,2.4113,2.4038,2.3962,2.3872,2.3799,2.3723,2.368,2.3638,2.3636,2.3636
C5,Crewe,13.31,0.9719,0.9827,0.9941,1.0056,1.018,1.031,1.0457,1.0617,1.0811,1.1019,1.1261,1.1539,1.1827,1.2122,1.2388,1.2604,1.2777,1.2891,1.2989,1.3056,1.3125,1.3221,1.3355,1.3525,1.3744,1.399,1.427,1.4578,1.4889,1.5183,1.5447,1.5698,1.5898,1.6058,1.6178,1.6246,1.6278,1.6277,1.6259,1.6213,1.6161,1.61,1.6022,1.5929,1.584,1.5758,1.5673,1.5615,1.5577,1.5568,1.5575
C6,Crewe,14.80,1.6992,1.7127,1.726,1.7394,1.753,1.768,1.7844,1.8035,1.8238,1.8495,1.8789,1.91,1.9437,1.9786,2.0101,2.035,2.0557,2.0686,2.0786,2.0866,2.0955,2.1069,2.1235,2.1452,2.1727,2.2042,2.2383,2.2742,2.3111,2.345,2.376,2.4036,2.4259,2.441,2.4522,2.4569,2.4591,2.4575,2.4543,2.4486,2.4416,2.4331,2.4236,2.4134,2.4012,2.3907,2.3813,2.3737,2.368,2.3653,2.3667
C6,Crewe,14.80,1.4611,1.4728,1.4832,1.4954,1.5073,1.5205,1.534,1.5505,1.5687,1.5899,1.6149,1.6427,1.6725,1.7005,1.7282,1.7502,1.7675,1.7796,1.7876,1.7946,1.8025,1.8124,1.8264,1.8457,1.8689,1.895,1.9252,1.9562,1.9883,2.0183,2.0449,2.0685,2.0866,2.0999,2.1092,2.1143,2.1157,2.1145,2.1117,2.106,2.1008,2.093,2.0844,2.0755,2.066,2.0572,2.049,2.0426,2.0374,2.0358,2.0362
C7,Crewe,12.92,2.0148,2.0289,2.0436,2.0586,2.0735,2.0902,2.1085,2.1293,2.1521,2.1772,2.2088,2.2427,2.2801,2.3142,2.3482,2.3763,2.3988,2.4144,2.4274,2.4369,2.4471,2.4609,2.4788,2.503,2.5318,2.5655,2.6037,2.6434,2.6829,2.7196,2.7546,2.785,2.8084,2.826,2.838,2.8448,2.8467,2.845,2.8408,2.834,2.8263,2.8171,2.8073,2.7962,2.7845,2.7732,2.7644,2.7573,2.7526,2.7516,2.7542
C7,Crewe,12.92,1.0442,1.0541,1.0638,1.0747,1.0861,1.0971,1.1098,1.1237,1.1397,1.1581,1.1799,1.2034,1.2288,1.2544,1.2761,1.2964,1.3112,1.3234,1.3312,1.3382,1.3455,1.3554,1.3682,1.3843,1.405,1.4286,1.4546,1.4824,1.5099,1.5366,1.5598,1.581,1.5974,1.6095,1.6184,1.6225,1.6246,1.6239,1.6197,1.6151,1.6106,1.6037,1.5971,1.589,1.5816,1.5737,1.5674,1.5615,1.5592,1.5579,1.5589
C8,Crewe,14.33,1.7022,1.7134,1.7234,1.7349,1.7461,1.7584,1.7714,1.7868,1.8037,1.8243,1.8477,1.8728,1.9013,1.9281,1.9532,1.9749,1.9911,2.0021,2.0096,2.0153,2.0216,2.0301,2.0425,2.0587,2.0797,2.1036,2.1298,2.1586,2.1874,2.2145,2.2401,2.2625,2.2808,2.2952,2.3053,2.3111,2.315,2.3147,2.3132,2.3089,2.3052,2.2987,2.292,2.2835,2.2746,2.2672,2.2602,2.2535,2.2497,2.2477,2.249
C8,Crewe,14.33,1.7075,1.7183,1.7292,1.7411,1.7525,1.7655,1.7779,1.7942,1.8117,1.8332,1.8571,1.8838,1.9112,1.9395,1.9647,1.9859,2.0027,2.0147,2.0222,2.0281,2.0352,2.0436,2.0567,2.0729,2.0944,2.1178,2.145,2.1743,2.205,2.2329,2.2587,2.2815,2.3003,2.3151,2.3247,2.3313,2.3344,2.336,2.3339,2.3292,2.3251,2.3186,2.3111,2.3034,2.2949,2.2863,2.279,2.2722,2.2683,2.2666,2.2673
C9,Crewe,12.43,1.5008,1.5108,1.5221,1.533,1.5442,1.5566,1.5695,1.5842,1.601,1.62,1.642,1.6677,1.6929,1.7182,1.7433,1.7634,1.7799,1.7912,1.8001,1.8068,1.8142,1.8239,1.836,1.8522,1.8723,1.895,1.9226,1.9492,1.9777,2.0051,2.0306,2.0524,2.071,2.0847,2.0953,2.1017,2.1036,2.1044,2.1018,2.0978,2.0931,2.087,2.0803,2.0715,2.0634,2.056,2.0507,2.0454,2.0429,2.0409,2.0438
C9,Crewe,12.43,2.0055,2.0186,2.0325,2.0479,2.0626,2.0773,2.0948,2.1136,2.1351,2.1606,2.188,2.2207,2.2549,2.2869,2.3191,2.3449,2.3663,2.3814,2.3918,2.4008,2.4107,2.4221,2.4392,2.4595,2.4865,2.5158,2.5493,2.5853,2.6218,2.6568,2.6896,2.7178,2.7414,2.7598,2.7719,2.7801,2.7836,2.7845,2.782,2.7765,2.7699,2.7622,2.7524,2.7432,2.7323,2.7226,2.7157,2.7086,2.7057,2.7045,2.7073
C10,Crewe,11.57,1.9187,1.9326,1.9472,1.9606,1.9751,1.99,2.0072,2.0256,2.0476,2.0725,2.1005,2.1315,2.165,2.1976,2.2288,2.2553,2.2759,2.2918,2.3033,2.3118,2.322,2.3339,2.3504,2.3705,2.3963,2.4264,2.4593,2.4954,2.5334,2.5682,2.6008,2.6303,2.6543,2.6733,2.6865,2.6946,2.6972,2.6969,2.6922,2.6865,2.6782,2.669,2.6582,2.6481,2.6367,2.6267,2.6184,2.6109,2.607,2.6063,2.6087
C10,Crewe,11.57,1.8418,1.8523,1.8633,1.8748,1.8871,1.8992,1.9127,1.9282,1.9447,1.9653,1.9881,2.0134,2.0402,2.0674,2.0919,2.1126,2.1301,2.1426,2.1519,2.1585,2.1672,2.1766,2.1898,2.2068,2.2261,2.2508,2.2787,2.3075,2.3369,2.3661,2.3928,2.416,2.4352,2.4505,2.4609,2.4674,2.4698,2.4694,2.4661,2.4611,2.4555,2.4479,2.4376,2.4303,2.4214,2.4127,2.4061,2.401,2.3972,2.3968,2.3982
C11,Crewe,13.20,1.5288,1.5412,1.5541,1.5661,1.5789,1.5927,1.6086,1.6245,1.6434,1.6667,1.6935,1.7209,1.7523,1.7817,1.8104,1.8339,1.8515,1.8649,1.874,1.8824,1.8908,1.9007,1.9162,1.9356,1.9597,1.9875,2.0186,2.051,2.0834,2.1153,2.144,2.1689,2.1887,2.2038,2.2146,2.2208,2.223,2.2226,2.2192,2.2148,2.208,2.2013,2.1925,2.1834,2.1747,2.1655,2.1569,2.1507,2.147,2.1455,2.1468
C11,Crewe,13.20,2.0203,2.0328,2.0462,2.0586,2.0725,2.0883,2.104,2.1221,2.1428,2.1669,2.1946,2.2256,2.2578,2.2904,2.3198,2.3455,2.3646,2.3796,2.3889,2.398,2.4069,2.4186,2.4337,2.4546,2.4802,2.5095,2.5428,2.5781,2.6119,2.6465,2.6771,2.704,2.7252,2.7416,2.7534,2.7599,2.7626,2.7616,2.7586,2.7544,2.7474,2.7386,2.7299,2.72,2.7104,2.6999,2.6922,2.6848,2.6803,2.6796,2.6814
C12,Crewe,11.12,1.7853,1.7985,1.8126,1.8269,1.8415,1.8575,1.8738,1.8924,1.9143,1.9389,1.9673,1.9981,2.0321,2.0658,2.0956,2.1227,2.1441,2.1604,2.1726,2.1834,2.1947,2.2091,2.227,2.2504,2.2785,2.3104,2.3457,2.3844,2.4214,2.4579,2.4902,2.5187,2.5415,2.558,2.5689,2.5753,2.5756,2.573,2.5687,2.5614,2.5521,2.5436,2.5328,2.5218,2.5099,2.5008,2.4937,2.4877,2.4839,2.4832,2.4863
C12,Crewe,11.12,1.7441,1.7558,1.7685,1.7814,1.7932,1.8083,1.8235,1.8394,1.8588,1.8813,1.9059,1.9335,1.9633,1.9923,2.0191,2.0429,2.0621,2.0771,2.0871,2.0971,2.1073,2.12,2.136,2.1571,2.1816,2.2094,2.2424,2.2746,2.309,2.3409,2.3704,2.3948,2.4155,2.43,2.4397,2.445,2.4455,2.4435,2.4391,2.4321,2.425,2.4154,2.4065,2.3974,2.3877,2.3795,2.372,2.3675,2.3644,2.364,2.3658
D1,Denby,14.52,1.6301,1.6415,1.653,1.664,1.6763,1.688,1.7026,1.7168,1.7351,1.7562,1.7797,1.8069,1.8348,1.8626,1.8882,1.909,1.9255,1.9376,1.9446,1.9502,1.9578,1.968,1.9813,1.9979,2.0187,2.044,2.0705,2.1012,2.1305,2.1587,2.185,2.2062,2.2241,2.2386,2.2481,2.2547,2.257,2.2569,2.2558,2.2525,2.2479,2.2421,2.235,2.2268,2.2186,2.2097,2.2034,2.1974,2.1933,2.1913,2.1925
D1,Denby,14.52,1.4943,1.5051,1.5173,1.5292,1.5409,1.5546,1.5688,1.5841,1.6027,1.6238,1.6481,1.676,1.7054,1.7335,1.7602,1.7814,1.7981,1.8107,1.8187,1.8244,1.8322,1.8414,1.8555,1.8732,1.8954,1.9211,1.9488,1.9798,2.0096,2.0387,2.0656,2.0884,2.1072,2.1223,2.1315,2.1382,2.141,2.1408,2.1387,2.1349,2.1307,2.1237,2.1173,2.1091,2.101,2.0919,2.0841,2.0786,2.0746,2.0726,2.0731
D2,Denby,12.40,1.1951,1.2059,1.2174,1.2284,1.2403,1.2518,1.2656,1.281,1.2975,1.3176,1.3407,1.3658,1.3924,1.4188,1.4431,1.4639,1.4803,1.4925,1.5012,1.5081,1.5163,1.5274,1.5392,1.557,1.5776,1.602,1.6299,1.6584,1.6869,1.7158,1.7405,1.7619,1.7804,1.7943,1.8042,1.8095,1.8111,1.8116,1.8082,1.8064,1.8,1.7937,1.7867,1.78,1.7726,1.765,1.7585,1.7533,1.7509,1.7504,1.7528
D2,Denby,12.40,1.8843,1.8979,1.9115,1.9248,1.9387,1.9535,1.9698,1.9875,2.0079,2.031,2.0585,2.0897,2.1208,2.1531,2.182,2.2062,2.2268,2.2412,2.2508,2.2598,2.2696,2.2823,2.2979,2.318,2.3438,2.3727,2.4057,2.4394,2.4739,2.5079,2.5383,2.5649,2.5849,2.6017,2.6132,2.6206,2.6228,2.6231,2.6209,2.6162,2.6098,2.6024,2.5937,2.5845,2.5761,2.5668,2.5599,2.5537,2.5506,2.55,2.5523
D3,Denby,13.43,1.6182,1.6323,1.6467,1.6613,1.6764,1.6918,1.7103,1.7298,1.7526,1.779,1.8092,1.8427,1.8784,1.9138,1.9463,1.9741,1.9949,2.0097,2.0208,2.028,2.0374,2.0479,2.0635,2.0843,2.1098,2.1407,2.1751,2.2114,2.2489,2.285,2.3199,2.3489,2.3747,2.3946,2.4085,2.4183,2.4227,2.4245,2.4223,2.4176,2.4114,2.403,2.3933,2.3816,2.3711,2.3597,2.3505,2.3423,2.3374,2.3367,2.3382
D3,Denby,13.43,1.7969,1.8098,1.824,1.8373,1.8519,1.8671,1.8841,1.9028,1.9238,1.9486,1.9771,2.0098,2.0435,2.0765,2.1072,2.1331,2.1528,2.1683,2.1779,2.1844,2.1928,2.2025,2.2177,2.2371,2.2606,2.2899,2.322,2.3573,2.3931,2.4269,2.4597,2.488,2.512,2.53,2.5435,2.5527,2.5566,2.5569,2.556,2.5519,2.546,2.5372,2.5282,2.5185,2.5079,2.4978,2.4885,2.4817,2.477,2.4759,2.4766
D4,Denby,12.51,1.519,1.5306,1.5421,1.5523,1.5655,1.5782,1.5903,1.6067,1.6239,1.6444,1.6679,1.6933,1.7207,1.7478,1.7735,1.7942,1.8105,1.8233,1.8324,1.8392,1.8473,1.8572,1.8708,1.8879,1.9087,1.9324,1.9596,1.9893,2.0173,2.0468,2.0729,2.0959,2.1155,2.1293,2.1397,2.1472,2.1491,2.1502,2.1468,2.1442,2.1387,2.1323,2.1249,2.1164,2.1083,2.1011,2.0946,2.0898,2.0866,2.0859,2.0871
D4,Denby,12.51,2.1645,2.1776,2.19,2.2048,2.2194,2.2336,2.2511,2.2689,2.2896,2.3134,2.3422,2.3721,2.4053,2.4372,2.4671,2.4928,2.5128,2.5271,2.5371,2.5464,2.5549,2.5678,2.583,2.604,2.6279,2.6567,2.6899,2.7248,2.7595,2.7931,2.8247,2.8522,2.8745,2.8922,2.905,2.9124,2.9164,2.9158,2.9139,2.9087,2.9025,2.8954,2.8864,2.8772,2.8673,2.8575,2.8505,2.8444,2.8409,2.8406,2.8415
D5,Denby,9.08,1.4006,1.4132,1.426,1.4398,1.4536,1.4677,1.4834,1.501,1.5211,1.5438,1.5688,1.5967,1.6272,1.6574,1.6851,1.7094,1.7294,1.747,1.7598,1.7708,1.7818,1.7965,1.8137,1.8362,1.8611,1.8918,1.9247,1.9598,1.9958,2.0289,2.0605,2.0871,2.1085,2.1244,2.1349,2.1401,2.1405,2.138,2.1316,2.1242,2.1149,2.1039,2.0938,2.0834,2.0749,2.0656,2.059,2.0541,2.052,2.0518,2.0554
D5,Denby,9.08,1.4526,1.4628,1.4746,1.4852,1.497,1.5094,1.5227,1.536,1.5533,1.5724,1.5939,1.6188,1.642,1.6683,1.6927,1.7127,1.73,1.7442,1.754,1.7648,1.7747,1.7857,1.8013,1.8191,1.8409,1.8674,1.8947,1.9238,1.9538,1.9829,2.0091,2.0319,2.0494,2.0628,2.0723,2.0762,2.0772,2.0748,2.0696,2.0619,2.0551,2.0456,2.0372,2.0289,2.0208,2.0127,2.0072,2.0034,2.0018,2.0023,2.0051
D6,Denby,12.56,1.6938,1.7049,1.7169,1.7267,1.7388,1.751,1.7642,1.7786,1.7966,1.8161,1.8388,1.8639,1.8899,1.9168,1.9407,1.9625,1.9776,1.9898,1.9977,2.0054,2.0122,2.0217,2.0345,2.0507,2.0709,2.0944,2.1212,2.1489,2.1776,2.2056,2.2307,2.2532,2.2715,2.2852,2.2958,2.3024,2.3051,2.3063,2.3033,2.2996,2.2944,2.2881,2.2815,2.2737,2.2653,2.2578,2.2514,2.2465,2.243,2.243,2.2438
D6,Denby,12.56,1.8289,1.8434,1.857,1.872,1.8852,1.9017,1.9181,1.9368,1.9587,1.983,2.0119,2.0433,2.077,2.1113,2.141,2.1668,2.1875,2.2021,2.2127,2.222,2.2315,2.2428,2.2586,2.2795,2.305,2.3348,2.3678,2.4039,2.4397,2.4748,2.5063,2.5356,2.5583,2.5763,2.589,2.597,2.6013,2.6006,2.5986,2.5941,2.588,2.5802,2.5701,2.5608,2.5506,2.5411,2.5332,2.5262,2.5221,2.5208,2.5238
D7,Denby,9.44,1.8979,1.9085,1.9206,1.9314,1.9436,1.956,1.9698,1.985,2.0023,2.0218,2.0448,2.0697,2.0956,2.1208,2.1457,2.166,2.1844,2.1979,2.2084,2.2179,2.2266,2.238,2.251,2.2681,2.2903,2.3151,2.3421,2.3724,2.4007,2.4311,2.4576,2.4803,2.4995,2.5156,2.5252,2.5315,2.5335,2.5335,2.5298,2.5254,2.5181,2.5108,2.5028,2.4943,2.4865,2.4795,2.4742,2.47,2.4688,2.4698,2.4722
D7,Denby,9.44,1.9458,1.9607,1.9746,1.9904,2.0053,2.0217,2.0392,2.0584,2.0804,2.1047,2.1332,2.164,2.197,2.231,2.2617,2.2887,2.3108,2.3274,2.341,2.3529,2.3643,2.3778,2.3956,2.4185,2.4453,2.4756,2.5123,2.5478,2.5865,2.6232,2.6574,2.6867,2.7112,2.7301,2.7429,2.7513,2.7541,2.753,2.7486,2.7414,2.7341,2.7242,2.7145,2.7031,2.694,2.6848,2.6783,2.6734,2.6712,2.672,2.6752
D8,Denby,11.99,1.8239,1.8354,1.8467,1.8587,1.8703,1.8837,1.8971,1.913,1.9299,1.9507,1.9739,1.9994,2.0273,2.0535,2.0794,2.1002,2.117,2.1291,2.1387,2.147,2.1542,2.1656,2.179,2.1961,2.2182,2.2426,2.271,2.2994,2.3296,2.3582,2.3839,2.4068,2.4244,2.4394,2.4505,2.4559,2.4585,2.459,2.4568,2.4528,2.4478,2.4422,2.4346,2.4266,2.4187,2.4123,2.4052,2.4015,2.3988,2.3978,2.4
D8,Denby,11.99,1.5398,1.5503,1.5605,1.5712,1.5832,1.5948,1.6069,1.6227,1.6388,1.6575,1.6798,1.7036,1.7283,1.7543,1.7771,1.7978,1.8124,1.8245,1.8334,1.8406,1.8481,1.8573,1.87,1.8869,1.9072,1.9306,1.9563,1.9838,2.0111,2.0369,2.0618,2.0823,2.1006,2.1133,2.1235,2.1284,2.1315,2.1318,2.129,2.1261,2.1215,2.1161,2.1091,2.1017,2.095,2.0882,2.0824,2.0776,2.0751,2.0757,2.0773
D9,Denby,9.16,1.6915,1.7033,1.7154,1.7278,1.7408,1.7543,1.7686,1.7841,1.8027,1.824,1.8476,1.8735,1.9014,1.9274,1.9543,1.9759,1.9952,2.0096,2.0208,2.0309,2.041,2.0526,2.0674,2.0859,2.1085,2.1359,2.1636,2.1949,2.2273,2.2575,2.2857,2.3109,2.3324,2.3473,2.3586,2.3658,2.3673,2.367,2.3628,2.3566,2.3492,2.3418,2.3323,2.3244,2.3167,2.3083,2.3022,2.2992,2.297,2.2981,2.3009
D9,Denby,9.16,1.6366,1.6499,1.6621,1.6748,1.6889,1.7021,1.7183,1.7339,1.7546,1.7757,1.801,1.8275,1.8569,1.8859,1.9122,1.9359,1.9551,1.9709,1.9826,1.993,2.0029,2.0164,2.0316,2.0509,2.0756,2.1027,2.1335,2.1659,2.1987,2.2308,2.2611,2.2871,2.3085,2.3255,2.3367,2.3435,2.3453,2.3449,2.3412,2.3342,2.3276,2.319,2.3112,2.3013,2.2918,2.2844,2.2786,2.2745,2.2729,2.2728,2.2769
D10,Denby,14.52,1.4172,1.4288,1.4392,1.4518,1.4651,1.4783,1.4928,1.5087,1.5279,1.5495,1.5745,1.6026,1.6334,1.6627,1.6895,1.712,1.7295,1.741,1.7497,1.7558,1.7634,1.7732,1.7874,1.8048,1.8271,1.8535,1.8823,1.9125,1.9442,1.9746,2.0006,2.0252,2.0448,2.0585,2.0692,2.0758,2.0793,2.0794,2.0782,2.0752,2.0708,2.0641,2.0566,2.0489,2.0397,2.0315,2.0244,2.0175,2.0134,2.012,2.0134
D10,Denby,14.52,1.5553,1.5649,1.5753,1.5859,1.5972,1.6085,1.6212,1.6353,1.652,1.6713,1.6935,1.7177,1.744,1.7696,1.7946,1.8133,1.8289,1.8399,1.8465,1.8528,1.8584,1.8671,1.8793,1.8957,1.915,1.9374,1.9637,1.9904,2.0171,2.0442,2.0669,2.088,2.1054,2.119,2.1275,2.1335,2.136,2.1377,2.1354,2.1324,2.1288,2.1239,2.1167,2.1099,2.1022,2.0948,2.0877,2.0821,2.0791,2.0771,2.0778
D11,Denby,14.74,1.7154,1.7284,1.742,1.7542,1.7681,1.7833,1.7983,1.8163,1.8369,1.8609,1.8884,1.9193,1.9516,1.9841,2.0143,2.0379,2.0567,2.0691,2.0777,2.0837,2.0912,2.101,2.1153,2.1342,2.1582,2.185,2.2156,2.2482,2.2817,2.3133,2.3443,2.3704,2.391,2.4083,2.4213,2.4289,2.4333,2.4346,2.4341,2.4305,2.4272,2.42,2.4124,2.4042,2.3943,2.3848,2.376,2.3691,2.3639,2.3626,2.3637
D11,Denby,14.74,1.5051,1.518,1.53,1.5426,1.5564,1.5696,1.5852,1.6027,1.6225,1.6463,1.6725,1.703,1.7345,1.7667,1.7944,1.819,1.836,1.8489,1.857,1.8636,1.8707,1.88,1.8933,1.9119,1.9345,1.9614,1.9912,2.0229,2.0551,2.0861,2.1155,2.1409,2.1625,2.1783,2.191,2.1982,2.2027,2.2041,2.203,2.2002,2.1972,2.1896,2.1824,2.1738,2.1645,2.1558,2.1466,2.1401,2.1362,2.1337,2.1348
D12,Denby,10.59,1.3597,1.3709,1.3829,1.3954,1.4077,1.4209,1.4355,1.4515,1.4693,1.4914,1.5149,1.5416,1.5694,1.5976,1.6234,1.6464,1.6643,1.6787,1.6899,1.6979,1.7079,1.7193,1.7333,1.7527,1.7759,1.8018,1.8314,1.8629,1.8952,1.9256,1.9534,1.9777,1.9984,2.0134,2.0247,2.0301,2.0321,2.0303,2.0269,2.0215,2.0146,2.0062,1.9973,1.988,1.9796,1.9713,1.9635,1.9597,1.9573,1.9568,1.96
D12,Denby,10.59,1.5534,1.5635,1.5756,1.5866,1.598,1.6096,1.6232,1.6377,1.6541,1.673,1.6941,1.7191,1.744,1.7699,1.793,1.8143,1.8307,1.8427,1.8522,1.8613,1.8701,1.88,1.8939,1.9103,1.9303,1.955,1.9816,2.0103,2.0397,2.0672,2.0929,2.1142,2.1334,2.1472,2.1561,2.1629,2.1639,2.1638,2.1595,2.1544,2.1479,2.14,2.1324,2.1246,2.1167,2.1077,2.1022,2.0987,2.0965,2.096,2.0991
E1,Elton,10.61,1.7242,1.7348,1.7457,1.757,1.769,1.7807,1.7944,1.8084,1.8255,1.8448,1.8665,1.8904,1.9162,1.9407,1.9646,1.985,2.002,2.0136,2.0226,2.0313,2.039,2.0481,2.0605,2.0769,2.0969,2.1185,2.1452,2.1725,2.1997,2.2276,2.2529,2.2747,2.2942,2.3088,2.3197,2.3262,2.3293,2.3305,2.3284,2.324,2.318,2.3117,2.3054,2.2975,2.2904,2.284,2.2783,2.2741,2.2723,2.2712,2.2743
E1,Elton,10.61,1.2306,1.2413,1.2514,1.2616,1.2736,1.285,1.2977,1.3116,1.3282,1.345,1.3662,1.3888,1.4127,1.4371,1.4596,1.4791,1.4947,1.5066,1.515,1.522,1.53,1.5393,1.5507,1.5662,1.5847,1.6072,1.6316,1.6568,1.6834,1.7099,1.7333,1.7552,1.7728,1.7875,1.796,1.803,1.8063,1.8063,1.8043,1.8005,1.7958,1.7898,1.7834,1.7757,1.7687,1.7619,1.7568,1.753,1.7511,1.7516,1.7531
E2,Elton,14.65,1.8134,1.823,1.8351,1.8444,1.8559,1.8679,1.8806,1.8947,1.9116,1.9309,1.9533,1.9788,2.0054,2.0318,2.0557,2.0757,2.0905,2.1006,2.1073,2.1125,2.1176,2.124,2.1351,2.1497,2.1686,2.1889,2.2135,2.2385,2.2665,2.292,2.3161,2.3379,2.3567,2.3711,2.3815,2.3903,2.3945,2.3967,2.3975,2.3948,2.3911,2.3862,2.3798,2.3729,2.3646,2.3578,2.3504,2.3451,2.3416,2.3391,2.3404
E2,Elton,14.65,1.9697,1.9812,1.994,2.0069,2.0196,2.0331,2.0494,2.0675,2.0878,2.1105,2.138,2.1677,2.2002,2.2318,2.2604,2.2844,2.3021,2.3148,2.3218,2.3282,2.3344,2.3434,2.3561,2.373,2.3947,2.421,2.4495,2.4809,2.5132,2.5442,2.5737,2.5997,2.6218,2.6395,2.653,2.6622,2.6677,2.6692,2.6705,2.6674,2.6631,2.6572,2.6499,2.642,2.6326,2.6234,2.6144,2.6075,2.603,2.6014,2.6028
E3,Elton,12.09,1.8218,1.8337,1.8456,1.8566,1.8705,1.883,1.8975,1.913,1.9327,1.9532,1.978,2.0049,2.0339,2.0608,2.088,2.1101,2.129,2.1414,2.1513,2.1591,2.1678,2.1793,2.1948,2.2126,2.2365,2.2622,2.2922,2.3242,2.3548,2.3856,2.4118,2.4361,2.4558,2.4707,2.4801,2.4863,2.4882,2.4878,2.4845,2.4797,2.4733,2.466,2.4586,2.4489,2.4408,2.4328,2.4255,2.4212,2.4178,2.4169,2.4194
E3,Elton,12.09,1.2582,1.2712,1.2838,1.297,1.3101,1.3242,1.3396,1.357,1.3765,1.3989,1.425,1.4534,1.4844,1.5137,1.5428,1.5668,1.5856,1.5998,1.61,1.6194,1.6293,1.6403,1.6557,1.6762,1.7009,1.7294,1.7608,1.7951,1.8287,1.8596,1.8903,1.9151,1.936,1.9506,1.9621,1.9677,1.97,1.9698,1.9661,1.9605,1.9552,1.9461,1.9377,1.9289,1.9193,1.911,1.904,1.8978,1.8948,1.8948,1.8965
E4,Elton,14.87,1.2517,1.2621,1.2722,1.2824,1.2937,1.3048,1.318,1.3323,1.3483,1.3681,1.39,1.4157,1.442,1.4686,1.4911,1.5124,1.5266,1.5371,1.544,1.55,1.5546,1.5612,1.5722,1.5865,1.6056,1.6271,1.6515,1.6782,1.7048,1.7312,1.7566,1.7772,1.7965,1.8105,1.8213,1.8272,1.8316,1.8323,1.8314,1.8282,1.8244,1.8187,1.8112,1.8041,1.7957,1.7877,1.7794,1.7737,1.7695,1.7679,1.7685
E4,Elton,14.87,1.3501,1.3607,1.371,1.3825,1.3931,1.4051,1.4186,1.4327,1.45,1.4698,1.4931,1.5191,1.546,1.5731,1.597,1.618,1.6324,1.6447,1.6507,1.6555,1.6612,1.6687,1.68,1.6942,1.7135,1.7361,1.7619,1.7883,1.8159,1.8439,1.8686,1.8906,1.9097,1.9239,1.9349,1.9424,1.9465,1.9472,1.9453,1.943,1.9383,1.9327,1.9251,1.9173,1.9089,1.901,1.8931,1.8858,1.8823,1.8803,1.8815
E5,Elton,14.20,2.1868,2.201,2.2141,2.2288,2.2429,2.2585,2.2758,2.2942,2.3166,2.3418,2.3718,2.4045,2.4393,2.4739,2.5049,2.5318,2.5521,2.5669,2.5769,2.5841,2.5932,2.6038,2.6182,2.6399,2.6649,2.6948,2.7286,2.7653,2.8013,2.8374,2.8713,2.8987,2.923,2.9409,2.9539,2.9616,2.9655,2.9646,2.9632,2.9588,2.9516,2.9427,2.9329,2.9223,2.9111,2.9007,2.8904,2.8826,2.8776,2.8752,2.8767
E5,Elton,14.20,1.4948,1.5071,1.5191,1.5317,1.545,1.559,1.5743,1.5912,1.6113,1.6337,1.6614,1.6896,1.7212,1.7534,1.782,1.806,1.8242,1.8373,1.8459,1.8538,1.8607,1.8699,1.8844,1.9024,1.9257,1.9528,1.9838,2.0156,2.0484,2.0811,2.1107,2.137,2.1586,2.1746,2.1869,2.1936,2.1968,2.1974,2.1946,2.1907,2.1843,2.1768,2.168,2.1578,2.1476,2.1376,2.1289,2.1217,2.1168,2.1149,2.1163
E6,Elton,14.93,1.8908,1.902,1.9126,1.9231,1.9349,1.9468,1.9596,1.975,1.9921,2.0119,2.0359,2.0613,2.0894,2.1174,2.1415,2.1629,2.1783,2.1894,2.1965,2.202,2.2083,2.2169,2.2296,2.2453,2.2658,2.2897,2.3152,2.3448,2.3723,2.4002,2.4255,2.4471,2.4654,2.4801,2.4897,2.4961,2.4995,2.5001,2.4986,2.4952,2.4905,2.4847,2.478,2.4695,2.4618,2.4535,2.4462,2.4394,2.4361,2.4339,2.435
E6,Elton,14.93,2.0372,2.0514,2.066,2.0815,2.0967,2.1133,2.1311,2.1519,2.1754,2.2024,2.2347,2.2702,2.3085,2.345,2.3794,2.4085,2.4292,2.4432,2.4543,2.4617,2.4707,2.4819,2.4994,2.5211,2.5483,2.5799,2.6169,2.6548,2.6939,2.7317,2.7668,2.7956,2.8216,2.8406,2.8533,2.8623,2.8667,2.8686,2.8652,2.8613,2.8556,2.847,2.8377,2.8271,2.8161,2.8053,2.7942,2.786,2.7798,2.7773,2.7791
E7,Elton,11.14,1.5254,1.5349,1.5454,1.5556,1.5676,1.5782,1.5916,1.6061,1.6228,1.6411,1.6633,1.6862,1.712,1.7366,1.7603,1.7803,1.7953,1.808,1.816,1.8233,1.8301,1.8387,1.8497,1.8646,1.8825,1.9052,1.9296,1.9566,1.9837,2.0114,2.037,2.0589,2.0782,2.0937,2.1035,2.1114,2.1151,2.115,2.1128,2.1086,2.1027,2.0951,2.0878,2.0793,2.0704,2.0635,2.0569,2.0519,2.0493,2.0483,2.05
E7,Elton,11.14,1.7002,1.7107,1.7211,1.7319,1.7426,1.7549,1.7674,1.7823,1.7988,1.8177,1.8388,1.8623,1.8875,1.9129,1.9364,1.9563,1.9725,1.9842,1.9921,1.9993,2.0056,2.0148,2.0255,2.041,2.0597,2.0815,2.1059,2.134,2.1608,2.1875,2.2133,2.236,2.2554,2.2699,2.2814,2.2881,2.2911,2.2917,2.2901,2.2853,2.2786,2.2724,2.264,2.2556,2.2472,2.2394,2.2339,2.2287,2.226,2.2249,2.227
E8,Elton,14.28,1.8896,1.9022,1.9155,1.9284,1.9439,1.9584,1.9742,1.9924,2.0146,2.0394,2.0681,2.0993,2.1331,2.1674,2.1979,2.2238,2.2438,2.2564,2.2662,2.2725,2.2793,2.2895,2.3032,2.3221,2.3451,2.3737,2.4058,2.4396,2.4742,2.5083,2.5409,2.5691,2.5918,2.6103,2.6235,2.634,2.6383,2.6395,2.6376,2.6344,2.6284,2.6201,2.6114,2.6009,2.5901,2.5796,2.5701,2.5625,2.5567,2.5545,2.5561
E8,Elton,14.28,1.4112,1.4221,1.4322,1.4431,1.4545,1.4657,1.4784,1.4938,1.5109,1.5311,1.5537,1.579,1.6057,1.6329,1.657,1.6777,1.6937,1.7044,1.7122,1.7169,1.7223,1.7302,1.7419,1.756,1.7744,1.797,1.8228,1.8492,1.8767,1.9047,1.929,1.9531,1.9716,1.9862,1.9973,2.0041,2.0086,2.008,2.0087,2.0047,2.0004,1.9949,1.9861,1.9787,1.9696,1.9616,1.9531,1.9477,1.9436,1.9406,1.9425
E9,Elton,14.96,1.4889,1.5003,1.5134,1.5258,1.5387,1.5529,1.5679,1.5846,1.6034,1.6276,1.6535,1.6836,1.7148,1.7445,1.7738,1.7963,1.8142,1.827,1.8345,1.84,1.8465,1.8563,1.8684,1.8847,1.9068,1.9321,1.9613,1.9914,2.023,2.0541,2.0821,2.1081,2.1291,2.1455,2.1585,2.1667,2.1718,2.1745,2.1738,2.1712,2.1677,2.1613,2.1545,2.1465,2.137,2.1281,2.1199,2.1125,2.1087,2.1063,2.1078
E9,Elton,14.96,1.4648,1.4747,1.4858,1.4965,1.5071,1.5203,1.5328,1.548,1.5647,1.5848,1.6083,1.633,1.6598,1.687,1.7121,1.732,1.7478,1.7579,1.764,1.7699,1.7754,1.7834,1.794,1.8088,1.8269,1.8498,1.8738,1.9017,1.9283,1.9554,1.9798,2.0023,2.0211,2.0357,2.0457,2.0527,2.0587,2.0596,2.0588,2.057,2.054,2.0489,2.0428,2.0347,2.0281,2.0199,2.0124,2.0071,2.0031,2.0014,2.0016
E10,Elton,12.50,1.4769,1.4883,1.4994,1.5115,1.5228,1.5358,1.5495,1.5644,1.5828,1.6026,1.626,1.6527,1.6793,1.7072,1.7324,1.7535,1.7702,1.7821,1.7907,1.7985,1.8056,1.8153,1.8279,1.8441,1.8647,1.8883,1.9157,1.9445,1.9744,2.0022,2.029,2.0523,2.0724,2.087,2.0971,2.1049,2.1076,2.1081,2.1062,2.1028,2.0971,2.0912,2.0828,2.0754,2.0661,2.0586,2.0516,2.0472,2.044,2.0427,2.0437
E10,Elton,12.50,1.4559,1.4689,1.482,1.4966,1.5104,1.5256,1.5424,1.5604,1.5818,1.6062,1.6347,1.6659,1.6995,1.7315,1.7612,1.7872,1.8071,1.8223,1.8317,1.8412,1.851,1.8619,1.8765,1.8965,1.9211,1.9504,1.9829,2.0171,2.053,2.0874,2.1194,2.1468,2.17,2.1886,2.2016,2.2102,2.2129,2.2135,2.2123,2.2076,2.2006,2.1924,2.1839,2.1739,2.1649,2.1549,2.1463,2.1403,2.1365,2.1357,2.1374
E11,Elton,13.44,1.6025,1.6134,1.6235,1.6335,1.6451,1.6568,1.6705,1.6845,1.7009,1.7194,1.7414,1.766,1.7918,1.8168,1.8402,1.8597,1.8757,1.8862,1.895,1.9008,1.9072,1.9169,1.9287,1.9444,1.9638,1.9873,2.0127,2.0385,2.0666,2.0925,2.1168,2.1374,2.1551,2.1688,2.1783,2.1839,2.1873,2.1879,2.1861,2.1823,2.1791,2.1736,2.1666,2.1592,2.1527,2.1454,2.1393,2.1335,2.1304,2.1293,2.1315
E11,Elton,13.44,1.8348,1.8491,1.8624,1.8766,1.8915,1.9062,1.9232,1.9416,1.9632,1.9881,2.0163,2.0478,2.0819,2.114,2.144,2.1715,2.191,2.2058,2.2149,2.2246,2.2333,2.2448,2.2607,2.2806,2.3065,2.3358,2.3691,2.4039,2.4393,2.4741,2.5046,2.5323,2.5558,2.573,2.5852,2.5931,2.5969,2.5974,2.5954,2.5908,2.585,2.579,2.5707,2.5609,2.5516,2.5423,2.5343,2.5276,2.5235,2.5221,2.5247
E12,Elton,10.97,1.7202,1.7329,1.7454,1.7597,1.7738,1.7885,1.8047,1.8222,1.8436,1.8659,1.8932,1.9226,1.9534,1.9844,2.013,2.0386,2.059,2.074,2.0848,2.0954,2.1054,2.1182,2.1343,2.1552,2.1815,2.2111,2.2441,2.2782,2.3128,2.3458,2.3772,2.4041,2.4263,2.4429,2.454,2.4611,2.4634,2.4626,2.4594,2.454,2.446,2.4368,2.4289,2.4186,2.4093,2.4005,2.3928,2.3888,2.3859,2.3855,2.3883
E12,Elton,10.97,1.1201,1.1312,1.142,1.1546,1.1663,1.1797,1.1945,1.21,1.2286,1.249,1.2722,1.2973,1.3255,1.3524,1.3785,1.3996,1.4184,1.4319,1.441,1.4505,1.4598,1.4708,1.4851,1.5034,1.5252,1.5516,1.5804,1.6106,1.6417,1.6707,1.6988,1.723,1.7422,1.7565,1.7661,1.7727,1.775,1.7745,1.7706,1.7656,1.7599,1.7515,1.7438,1.7352,1.7273,1.7193,1.7132,1.709,1.7052,1.7054,1.7082
