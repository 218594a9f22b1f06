sample,site,protein,850,860,870,880,890,900,910,920,930,940,950,960,970,980,990,1000,1010,1020,1030,1040,1050
c1,East,12.24,1.587,1.6154,1.6461,1.6838,1.7366,1.8037,1.8645,1.9024,1.9234,1.9492,1.9994,2.069,2.1381,2.189,2.2142,2.2183,2.2091,2.1923,2.1729,2.1599,2.1602
a1,North,11.67,1.4121,1.4386,1.4672,1.5025,1.5515,1.6134,1.6702,1.7063,1.7266,1.7499,1.7963,1.8608,1.9257,1.9739,1.9984,2.0023,1.9933,1.977,1.959,1.9472,1.948
b1,South,12.23,1.8736,1.9052,1.9393,1.9816,2.0406,2.1152,2.1837,2.2272,2.2523,2.2818,2.3388,2.4173,2.495,2.5516,2.5791,2.5821,2.5698,2.5492,2.5266,2.5117,2.5119
d1,Hill,11.92,1.9591,1.9932,2.0299,2.0753,2.1386,2.219,2.2918,2.3363,2.362,2.3956,2.4591,2.5443,2.6267,2.6852,2.7125,2.7155,2.7044,2.6851,2.6628,2.6475,2.6477
f1,West,10.58,1.7248,1.7588,1.7951,1.8397,1.9011,1.9782,2.0493,2.0955,2.1245,2.1607,2.2253,2.3106,2.392,2.4486,2.4737,2.4742,2.461,2.4409,2.42,2.407,2.4095
c2,East,10.84,1.8366,1.8674,1.901,1.9426,2.0016,2.0769,2.1452,2.1869,2.2101,2.2395,2.2973,2.3766,2.4543,2.5098,2.5357,2.5372,2.5242,2.5027,2.4788,2.4622,2.4605
a2,North,12.41,1.7002,1.7344,1.7711,1.8168,1.8803,1.9609,2.0342,2.0796,2.1051,2.1365,2.1972,2.2806,2.3629,2.423,2.4528,2.458,2.448,2.4285,2.406,2.3906,2.3911
b2,South,12.06,1.7722,1.8061,1.8426,1.888,1.9519,2.0332,2.1071,2.153,2.1799,2.2141,2.2791,2.3666,2.4508,2.5095,2.5353,2.5357,2.5213,2.4986,2.4737,2.4564,2.4558
d2,Hill,11.51,1.7224,1.754,1.7884,1.8312,1.891,1.9674,2.037,2.0802,2.1051,2.1373,2.1986,2.2819,2.3636,2.4214,2.4467,2.4459,2.4296,2.4055,2.3803,2.3635,2.3628
f2,West,12.9,2.146,2.1792,2.2154,2.2604,2.3241,2.4053,2.4786,2.5227,2.5468,2.5779,2.6391,2.7229,2.8048,2.8638,2.8922,2.8962,2.8852,2.8647,2.8405,2.8232,2.8219
c3,East,11.78,1.7103,1.7395,1.7713,1.8104,1.8648,1.9339,1.9969,2.0362,2.0589,2.0869,2.1408,2.2146,2.2877,2.3405,2.3655,2.3676,2.3558,2.3367,2.316,2.3024,2.3029
a3,North,11.95,1.4443,1.4749,1.5078,1.5486,1.6053,1.6771,1.7421,1.782,1.8044,1.8332,1.8882,1.9631,2.0371,2.0913,2.1183,2.1229,2.1135,2.0959,2.0757,2.0622,2.0628
b3,South,11.67,1.8734,1.9042,1.9378,1.979,2.0365,2.1092,2.1755,2.2166,2.2398,2.2683,2.3237,2.4007,2.4773,2.5336,2.561,2.5644,2.5531,2.5336,2.5122,2.4979,2.4984
d3,Hill,12.11,1.5182,1.5515,1.5875,1.6324,1.6952,1.7751,1.8475,1.8913,1.9162,1.9486,2.011,2.0955,2.1776,2.2362,2.2634,2.2662,2.2543,2.2338,2.2105,2.1943,2.1938
f3,West,12.8,1.7634,1.7945,1.8282,1.8701,1.9294,2.005,2.0734,2.1146,2.138,2.1685,2.2274,2.3069,2.3837,2.438,2.4628,2.4648,2.4533,2.4336,2.411,2.3949,2.3938
c4,East,11.99,1.9085,1.9423,1.9787,2.0234,2.0857,2.1645,2.2362,2.2803,2.306,2.3386,2.4005,2.4841,2.5654,2.6234,2.6512,2.655,2.6446,2.626,2.6048,2.5905,2.5912
a4,North,11.69,1.8607,1.8909,1.9235,1.9639,2.0203,2.0918,2.1569,2.1971,2.2211,2.253,2.3117,2.3899,2.4653,2.518,2.541,2.5409,2.5275,2.5072,2.4855,2.4712,2.4713
b4,South,11.45,1.7235,1.7542,1.7872,1.8277,1.8837,1.9546,2.0191,2.0602,2.0845,2.1137,2.1693,2.2442,2.3171,2.3692,2.394,2.3977,2.3889,2.3729,2.3545,2.3423,2.344
b4,South,11.45,1.515,1.5419,1.5709,1.6064,1.6556,1.7177,1.7746,1.8105,1.8319,1.8575,1.9063,1.9722,2.0361,2.0818,2.1038,2.107,2.0993,2.0851,2.0689,2.0584,2.0597
b4,South,11.45,1.7712,1.8043,1.8402,1.8841,1.945,2.0217,2.0919,2.1363,2.1627,2.1944,2.2547,2.336,2.4151,2.4715,2.4986,2.5026,2.4931,2.4756,2.4556,2.4425,2.4441
d4,Hill,10.25,1.7449,1.7755,1.8086,1.8493,1.9052,1.976,2.0415,2.0845,2.111,2.1426,2.2003,2.2787,2.3552,2.4097,2.434,2.4337,2.4186,2.3968,2.3749,2.3616,2.3632
c5,East,10.6,1.5368,1.563,1.5916,1.6266,1.6749,1.7358,1.7922,1.8296,1.8521,1.8778,1.9264,1.9933,2.0597,2.1077,2.1297,2.1299,2.1171,2.0979,2.0786,2.0669,2.068
a5,North,11.81,1.7689,1.8003,1.834,1.876,1.9347,2.0089,2.0765,2.1184,2.1421,2.1715,2.2288,2.3079,2.3864,2.4434,2.4707,2.4732,2.4607,2.44,2.4173,2.4024,2.4023
b5,South,10.85,1.7298,1.7613,1.7953,1.8373,1.8954,1.9687,2.036,2.0783,2.103,2.134,2.1918,2.271,2.3497,2.4071,2.4343,2.4364,2.423,2.4016,2.3792,2.365,2.3659
d5,Hill,11.7,1.5536,1.5817,1.6122,1.65,1.7031,1.7705,1.8321,1.8705,1.8923,1.9185,1.9704,2.0422,2.1137,2.1652,2.1895,2.1909,2.1785,2.1585,2.137,2.1225,2.1221
c6,East,12.9,1.291,1.3175,1.3461,1.382,1.4328,1.4977,1.5565,1.5922,1.6111,1.6345,1.6824,1.7499,1.8178,1.8679,1.8922,1.8945,1.8828,1.8631,1.8414,1.8263,1.8245
a6,North,12.49,1.9996,2.0309,2.0647,2.1063,2.1644,2.2379,2.3046,2.3456,2.3683,2.3961,2.4508,2.5264,2.6014,2.6568,2.6849,2.6907,2.6826,2.6661,2.6463,2.6326,2.6334
b6,South,12.83,1.8206,1.8555,1.8933,1.9405,2.0071,2.092,2.1687,2.215,2.2395,2.27,2.3319,2.4182,2.5045,2.5683,2.6006,2.6063,2.5948,2.5727,2.5469,2.5285,2.5271
d6,Hill,12.1,1.2861,1.3193,1.3754,1.4105,1.4316,1.4873,1.5435,1.5786,1.5982,1.6228,1.6699,1.7354,1.7996,1.8475,1.8713,1.8741,1.8646,1.8481,1.8288,1.8162,1.8163
c7,East,12.55,1.829,1.8629,1.8995,1.9448,2.0082,2.0888,2.1619,2.2068,2.2307,2.2596,2.3174,2.3989,2.4813,2.5433,2.5759,2.5828,2.573,2.5532,2.5298,2.5135,2.5136
a7,North,12.3,1.6915,1.7206,1.7519,1.7908,1.8451,1.9139,1.9762,2.0147,2.0362,2.062,2.1134,2.1843,2.2552,2.3073,2.3335,2.3382,2.3295,2.3128,2.2933,2.2802,2.2805
d7,Hill,12.1,1.6777,1.7129,1.7724,1.81,1.8328,1.8915,1.952,1.9896,2.0121,2.0394,2.0911,2.1619,2.2311,2.2808,2.3038,2.3057,2.294,2.2758,2.2562,2.243,2.243
a8,North,12.05,1.707,1.7348,1.7648,1.802,1.854,1.92,1.9804,2.0184,2.0404,2.067,2.1188,2.1894,2.2581,2.3071,2.3295,2.331,2.3201,2.3023,2.2828,2.2698,2.2698
a9,North,11.19,1.8402,1.8711,1.9041,1.9447,2.0,2.0696,2.1339,2.1763,2.2023,2.2323,2.2879,2.363,2.4366,2.4897,2.5151,2.5179,2.5072,2.4896,2.4709,2.4595,2.4621
a10,North,12.23,1.6979,1.7286,1.7619,1.8031,1.8605,1.9333,1.9998,2.0411,2.0642,2.0921,2.1469,2.223,2.2999,2.3569,2.3853,2.389,2.377,2.3563,2.3338,2.3191,2.3192
a11,North,11.63,1.8172,1.8462,1.8775,1.916,1.9693,2.0367,2.0983,2.1371,2.1606,2.1907,2.2459,2.3196,2.3915,2.4426,2.4657,2.4663,2.4535,2.4342,2.4139,2.4012,2.4022
a12,North,11.07,1.4093,1.436,1.4649,1.5002,1.5491,1.6106,1.6674,1.7041,1.7257,1.7504,1.7978,1.8633,1.9294,1.9788,2.0034,2.0062,1.9953,1.9774,1.959,1.9477,1.9491
a13,North,12.25,1.2314,1.2603,1.2916,1.3304,1.3844,1.4527,1.5153,1.5542,1.5763,1.6028,1.6544,1.7262,1.7982,1.8515,1.8778,1.8811,1.87,1.851,1.8303,1.8166,1.8171
b1,South,12.23,1.6816,1.7105,1.742,1.7809,1.8351,1.9038,1.9669,2.0071,2.0302,2.0573,2.1097,2.182,2.2536,2.3057,2.3309,2.3337,2.3225,2.3033,2.2827,2.2689,2.2692
