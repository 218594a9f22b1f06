sample,site,protein,850,860,870,880,890,900,910,920,930,940,950,960,970,980,990,1000,1010,1020,1030,1040,1050
a8,North,12.05,1.707,1.7348,1.7648,1.802,1.854,1.92,1.9804,2.0184,2.0404,2.067,2.1188,2.1894,2.2581,2.3071,2.3295,2.331,2.3201,2.3023,2.2828,2.2698,2.2698
a9,North,11.19,1.8402,1.8711,1.9041,1.9447,2.0,2.0696,2.1339,2.1763,2.2023,2.2323,2.2879,2.363,2.4366,2.4897,2.5151,2.5179,2.5072,2.4896,2.4709,2.4595,2.4621
a10,North,12.23,1.6979,1.7286,1.7619,1.8031,1.8605,1.9333,1.9998,2.0411,2.0642,2.0921,2.1469,2.223,2.2999,2.3569,2.3853,2.389,2.377,2.3563,2.3338,2.3191,2.3192
a11,North,11.63,1.8172,1.8462,1.8775,1.916,1.9693,2.0367,2.0983,2.1371,2.1606,2.1907,2.2459,2.3196,2.3915,2.4426,2.4657,2.4663,2.4535,2.4342,2.4139,2.4012,2.4022
a12,North,11.07,1.4093,1.436,1.4649,1.5002,1.5491,1.6106,1.6674,1.7041,1.7257,1.7504,1.7978,1.8633,1.9294,1.9788,2.0034,2.0062,1.9953,1.9774,1.959,1.9477,1.9491
a13,North,12.25,1.2314,1.2603,1.2916,1.3304,1.3844,1.4527,1.5153,1.5542,1.5763,1.6028,1.6544,1.7262,1.7982,1.8515,1.8778,1.8811,1.87,1.851,1.8303,1.8166,1.8171
N1,North,13.6,1.7541,1.7809,1.8102,1.8472,1.8991,1.9658,2.0253,2.0595,2.0773,2.1013,2.1489,2.2161,2.283,2.3318,2.357,2.3624,2.3547,2.3389,2.3194,2.3047,2.3035
N2,North,11.2,1.6578,1.6874,1.7187,1.7574,1.8116,1.8781,1.9405,1.9804,2.0053,2.035,2.089,2.1617,2.2323,2.2823,2.3056,2.3075,2.296,2.2787,2.2606,2.2489,2.2509
N3,North,10.7,1.8202,1.8518,1.8859,1.9275,1.9851,2.0578,2.1243,2.1671,2.1938,2.227,2.2866,2.3663,2.444,2.4997,2.5243,2.5245,2.5104,2.489,2.4672,2.4536,2.4557
N4,North,11.7,1.598,1.6271,1.6587,1.6976,1.7518,1.8203,1.8834,1.9236,1.9465,1.973,2.0258,2.0992,2.1722,2.2257,2.2516,2.2529,2.2395,2.2188,2.1964,2.1824,2.1821
N5,North,12.1,1.3449,1.3726,1.4029,1.4405,1.4928,1.5598,1.6203,1.6588,1.6805,1.7083,1.7617,1.8342,1.9062,1.9568,1.979,1.9785,1.9648,1.9443,1.9225,1.9079,1.9072
N6,North,13.5,1.7008,1.7342,1.7703,1.8157,1.8796,1.962,2.0358,2.0796,2.1023,2.1308,2.1896,2.2723,2.3547,2.416,2.447,2.4536,2.4431,2.4231,2.3977,2.3797,2.378
c1,East,12.24,1.587,1.6154,1.6461,1.6838,1.7366,1.8037,1.8645,1.9024,1.9234,1.9492,1.9994,2.069,2.1381,2.189,2.2142,2.2183,2.2091,2.1923,2.1729,2.1599,2.1602
E1,East,11.5,1.5607,1.5918,1.6257,1.6678,1.7262,1.7993,1.8666,1.9099,1.935,1.968,2.0285,2.11,2.1886,2.2446,2.2688,2.2678,2.2523,2.2297,2.2069,2.1924,2.1934
c2,East,10.84,1.8366,1.8674,1.901,1.9426,2.0016,2.0769,2.1452,2.1869,2.2101,2.2395,2.2973,2.3766,2.4543,2.5098,2.5357,2.5372,2.5242,2.5027,2.4788,2.4622,2.4605
c3,East,11.78,1.7103,1.7395,1.7713,1.8104,1.8648,1.9339,1.9969,2.0362,2.0589,2.0869,2.1408,2.2146,2.2877,2.3405,2.3655,2.3676,2.3558,2.3367,2.316,2.3024,2.3029
c4,East,11.99,1.9085,1.9423,1.9787,2.0234,2.0857,2.1645,2.2362,2.2803,2.306,2.3386,2.4005,2.4841,2.5654,2.6234,2.6512,2.655,2.6446,2.626,2.6048,2.5905,2.5912
E2,East,11.1,1.7147,1.7446,1.7772,1.8173,1.8734,1.9434,2.0074,2.0495,2.0732,2.1017,2.1564,2.2315,2.3061,2.3607,2.3867,2.3892,2.3776,2.3586,2.338,2.3256,2.3269
c5,East,10.6,1.5368,1.563,1.5916,1.6266,1.6749,1.7358,1.7922,1.8296,1.8521,1.8778,1.9264,1.9933,2.0597,2.1077,2.1297,2.1299,2.1171,2.0979,2.0786,2.0669,2.068
c6,East,12.9,1.291,1.3175,1.3461,1.382,1.4328,1.4977,1.5565,1.5922,1.6111,1.6345,1.6824,1.7499,1.8178,1.8679,1.8922,1.8945,1.8828,1.8631,1.8414,1.8263,1.8245
c7,East,12.55,1.829,1.8629,1.8995,1.9448,2.0082,2.0888,2.1619,2.2068,2.2307,2.2596,2.3174,2.3989,2.4813,2.5433,2.5759,2.5828,2.573,2.5532,2.5298,2.5135,2.5136
b2,Kırıkkale,12.06,1.7722,1.8061,1.8426,1.888,1.9519,2.0332,2.1071,2.153,2.1799,2.2141,2.2791,2.3666,2.4508,2.5095,2.5353,2.5357,2.5213,2.4986,2.4737,2.4564,2.4558
b3,Kırıkkale,11.67,1.8734,1.9042,1.9378,1.979,2.0365,2.1092,2.1755,2.2166,2.2398,2.2683,2.3237,2.4007,2.4773,2.5336,2.561,2.5644,2.5531,2.5336,2.5122,2.4979,2.4984
b4,Kırıkkale,11.45,1.7235,1.7542,1.7872,1.8277,1.8837,1.9546,2.0191,2.0602,2.0845,2.1137,2.1693,2.2442,2.3171,2.3692,2.394,2.3977,2.3889,2.3729,2.3545,2.3423,2.344
b5,Kırıkkale,10.85,1.7298,1.7613,1.7953,1.8373,1.8954,1.9687,2.036,2.0783,2.103,2.134,2.1918,2.271,2.3497,2.4071,2.4343,2.4364,2.423,2.4016,2.3792,2.365,2.3659
b6,Kırıkkale,12.83,1.8206,1.8555,1.8933,1.9405,2.0071,2.092,2.1687,2.215,2.2395,2.27,2.3319,2.4182,2.5045,2.5683,2.6006,2.6063,2.5948,2.5727,2.5469,2.5285,2.5271
z1,İzmir,11.19,1.8402,1.8711,1.9041,1.9447,2.0,2.0696,2.1339,2.1763,2.2023,2.2323,2.2879,2.363,2.4366,2.4897,2.5151,2.5179,2.5072,2.4896,2.4709,2.4595,2.4621
z2,İzmir,12.23,1.6979,1.7286,1.7619,1.8031,1.8605,1.9333,1.9998,2.0411,2.0642,2.0921,2.1469,2.223,2.2999,2.3569,2.3853,2.389,2.377,2.3563,2.3338,2.3191,2.3192
z3,İzmir,11.63,1.8172,1.8462,1.8775,1.916,1.9693,2.0367,2.0983,2.1371,2.1606,2.1907,2.2459,2.3196,2.3915,2.4426,2.4657,2.4663,2.4535,2.4342,2.4139,2.4012,2.4022
z4,İzmir,11.07,1.4093,1.436,1.4649,1.5002,1.5491,1.6106,1.6674,1.7041,1.7257,1.7504,1.7978,1.8633,1.9294,1.9788,2.0034,2.0062,1.9953,1.9774,1.959,1.9477,1.9491
z5,İzmir,12.25,1.2314,1.2603,1.2916,1.3304,1.3844,1.4527,1.5153,1.5542,1.5763,1.6028,1.6544,1.7262,1.7982,1.8515,1.8778,1.8811,1.87,1.851,1.8303,1.8166,1.8171
