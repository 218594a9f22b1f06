sample,site,protein,850,860,870,880,890,900,910,920,930,940,950,960,970,980,990,1000,1010,1020,1030,1040,1050
N1,North,12.1,1.7555,1.7818,1.8104,1.8458,1.895,1.9581,2.015,2.0502,2.0695,2.0917,2.1376,2.2012,2.2654,2.3139,2.3391,2.3444,2.3364,2.321,2.3028,2.2907,2.2907
N2,North,11.9,1.4845,1.5103,1.5394,1.5741,1.6228,1.6849,1.7409,1.7757,1.7965,1.8225,1.8711,1.9373,2.0015,2.0471,2.0691,2.0706,2.0604,2.0443,2.0262,2.0143,2.0142
N3,North,12.1,1.651,1.6801,1.7116,1.7509,1.8057,1.8757,1.9396,1.9799,2.0038,2.0327,2.0883,2.1633,2.2367,2.2887,2.3115,2.3114,2.2978,2.2772,2.2546,2.24,2.2395
N4,North,12.1,1.8697,1.9024,1.9384,1.9826,2.0432,2.1208,2.1908,2.2347,2.2574,2.2838,2.3381,2.4158,2.4941,2.5549,2.587,2.5962,2.5893,2.5724,2.552,2.5382,2.539
N5,North,11.7,1.8987,1.9298,1.9642,2.0058,2.0646,2.14,2.2088,2.2514,2.2767,2.3088,2.3694,2.4519,2.5315,2.5875,2.6117,2.61,2.5941,2.5696,2.5452,2.5283,2.5277
N6,North,12.0,1.5917,1.6234,1.6574,1.6998,1.7596,1.8355,1.9043,1.948,1.9731,2.005,2.0649,2.1463,2.225,2.2807,2.3067,2.3072,2.2935,2.2712,2.2474,2.2317,2.2313
N7,North,14.7,1.6437,1.6717,1.7022,1.7401,1.7953,1.8661,1.929,1.965,1.9821,2.0052,2.0552,2.1262,2.1965,2.248,2.2737,2.2787,2.2697,2.252,2.2289,2.2113,2.2081
S1,South,11.9,1.6141,1.6417,1.6711,1.7081,1.7598,1.8251,1.8852,1.9215,1.9412,1.9661,2.0142,2.0816,2.1504,2.2016,2.2274,2.2309,2.2208,2.2019,2.1814,2.1676,2.1673
S2,South,12.0,2.0521,2.0872,2.1254,2.172,2.2383,2.3215,2.3977,2.4445,2.4707,2.5018,2.5635,2.6502,2.738,2.8031,2.8356,2.8403,2.8271,2.8039,2.7781,2.7609,2.761
S3,South,12.0,1.5041,1.5346,1.5675,1.6081,1.6656,1.7384,1.8047,1.8454,1.8674,1.8946,1.9483,2.024,2.1013,2.1583,2.1872,2.1902,2.178,2.156,2.1323,2.1168,2.1159
S4,South,12.0,1.4762,1.5025,1.5305,1.5654,1.6149,1.6761,1.7326,1.7675,1.7886,1.8135,1.8619,1.9273,1.992,2.0386,2.0599,2.0621,2.0519,2.0354,2.0173,2.0051,2.0059
S5,South,12.1,1.6939,1.7259,1.7603,1.8033,1.8627,1.9371,2.0052,2.048,2.0734,2.1042,2.1637,2.2431,2.3198,2.3746,2.4009,2.4045,2.3944,2.3771,2.3572,2.344,2.3455
S6,South,12.0,1.6575,1.6888,1.7226,1.7648,1.823,1.8985,1.966,2.0093,2.0332,2.0621,2.1186,2.1974,2.2754,2.3325,2.3593,2.3622,2.3487,2.3273,2.3036,2.2879,2.2876
S7,South,14.6,1.3686,1.401,1.4359,1.4807,1.5439,1.6255,1.6981,1.7405,1.7628,1.7929,1.8547,1.9384,2.0203,2.0778,2.1043,2.1069,2.0946,2.0726,2.0471,2.0279,2.0245
E1,East,12.0,1.9314,1.9655,2.0032,2.0485,2.1126,2.1931,2.2655,2.3107,2.3359,2.3672,2.4277,2.5114,2.5948,2.6563,2.687,2.6924,2.6818,2.6616,2.6389,2.6243,2.6253
E2,East,11.9,1.5167,1.5442,1.5744,1.6125,1.6656,1.7331,1.7944,1.8331,1.8548,1.8803,1.932,2.0034,2.0754,2.1274,2.1521,2.1527,2.139,2.1182,2.0962,2.0813,2.0803
E3,East,12.1,1.7867,1.8208,1.8576,1.9037,1.9675,2.0476,2.1203,2.1664,2.1938,2.2296,2.296,2.383,2.4672,2.525,2.5509,2.5519,2.5387,2.5179,2.4958,2.4808,2.482
E4,East,12.1,1.6809,1.7163,1.7543,1.802,1.8687,1.9538,2.0316,2.0799,2.1092,2.146,2.2158,2.3094,2.4004,2.4636,2.4901,2.4875,2.4683,2.4404,2.4116,2.3932,2.3921
E5,East,12.1,1.8299,1.8646,1.9024,1.9486,2.0135,2.0952,2.1696,2.2145,2.2372,2.2634,2.3184,2.3993,2.4826,2.5481,2.5857,2.5962,2.589,2.5699,2.5477,2.5319,2.5327
E6,East,12.1,1.9985,2.0326,2.0699,2.116,2.1807,2.2619,2.3367,2.3822,2.4077,2.4386,2.5001,2.5849,2.6693,2.7321,2.7633,2.768,2.7558,2.7341,2.7093,2.6939,2.6936
E7,East,12.1,1.6652,1.6974,1.7322,1.7755,1.8356,1.9121,1.9817,2.0254,2.0487,2.0776,2.134,2.2124,2.2912,2.3493,2.379,2.3837,2.3733,2.3531,2.3294,2.3145,2.3148
