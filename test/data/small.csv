sample,site,protein,850,860,870,880,890,900,910,920,930,940,950,960,970,980,990,1000,1010,1020,1030,1040,1050
N1,North,13.6,1.7541,1.7809,1.8102,1.8472,1.8991,1.9658,2.0253,2.0595,2.0773,2.1013,2.1489,2.2161,2.283,2.3318,2.357,2.3624,2.3547,2.3389,2.3194,2.3047,2.3035
N2,North,11.2,1.6578,1.6874,1.7187,1.7574,1.8116,1.8781,1.9405,1.9804,2.0053,2.035,2.089,2.1617,2.2323,2.2823,2.3056,2.3075,2.296,2.2787,2.2606,2.2489,2.2509
N3,North,10.7,1.8202,1.8518,1.8859,1.9275,1.9851,2.0578,2.1243,2.1671,2.1938,2.227,2.2866,2.3663,2.444,2.4997,2.5243,2.5245,2.5104,2.489,2.4672,2.4536,2.4557
N4,North,11.7,1.598,1.6271,1.6587,1.6976,1.7518,1.8203,1.8834,1.9236,1.9465,1.973,2.0258,2.0992,2.1722,2.2257,2.2516,2.2529,2.2395,2.2188,2.1964,2.1824,2.1821
N5,North,12.1,1.3449,1.3726,1.4029,1.4405,1.4928,1.5598,1.6203,1.6588,1.6805,1.7083,1.7617,1.8342,1.9062,1.9568,1.979,1.9785,1.9648,1.9443,1.9225,1.9079,1.9072
N6,North,13.5,1.7008,1.7342,1.7703,1.8157,1.8796,1.962,2.0358,2.0796,2.1023,2.1308,2.1896,2.2723,2.3547,2.416,2.447,2.4536,2.4431,2.4231,2.3977,2.3797,2.378
N7,North,11.1,1.6504,1.6788,1.7091,1.7457,1.7962,1.8603,1.9188,1.9561,1.9771,2.0021,2.0503,2.1169,2.1839,2.2344,2.2608,2.2659,2.258,2.2419,2.2243,2.2142,2.2155
S1,South,11.6,1.5047,1.5318,1.5605,1.5964,1.6465,1.7093,1.7669,1.8041,1.8251,1.8506,1.8996,1.9666,2.034,2.0829,2.1065,2.1081,2.0964,2.0776,2.0576,2.0452,2.0457
S2,South,13.4,1.7319,1.7629,1.7958,1.8369,1.8958,1.97,2.0372,2.0763,2.0948,2.1179,2.1688,2.2422,2.3185,2.3773,2.4103,2.4188,2.4106,2.392,2.3692,2.3526,2.3511
S3,South,13.0,2.0208,2.0556,2.0932,2.1401,2.206,2.2905,2.366,2.411,2.4343,2.4628,2.5217,2.6058,2.6912,2.7567,2.7909,2.7991,2.7893,2.7686,2.7438,2.7257,2.7249
S4,South,11.2,1.7708,1.8044,1.8402,1.884,1.9447,2.0215,2.092,2.1372,2.1641,2.1949,2.2545,2.3365,2.4171,2.4767,2.5058,2.5091,2.4982,2.4787,2.4575,2.4444,2.4466
S5,South,14.1,1.9332,1.9657,2.001,2.0451,2.1083,2.1888,2.2614,2.3037,2.3247,2.3502,2.4072,2.4875,2.5687,2.6296,2.6614,2.6682,2.6588,2.6382,2.6137,2.5954,2.5931
S6,South,12.7,1.7665,1.7976,1.8313,1.8731,1.9322,2.0063,2.074,2.115,2.1382,2.1673,2.2236,2.3005,2.3773,2.4329,2.4603,2.4648,2.454,2.4343,2.4122,2.3969,2.3961
S7,South,11.0,1.984,2.0166,2.0516,2.0946,2.1533,2.2278,2.2958,2.3398,2.3665,2.3967,2.4547,2.5351,2.6149,2.6741,2.702,2.7053,2.693,2.6722,2.6504,2.6377,2.6397
E1,East,11.5,1.5607,1.5918,1.6257,1.6678,1.7262,1.7993,1.8666,1.9099,1.935,1.968,2.0285,2.11,2.1886,2.2446,2.2688,2.2678,2.2523,2.2297,2.2069,2.1924,2.1934
E2,East,11.1,1.7147,1.7446,1.7772,1.8173,1.8734,1.9434,2.0074,2.0495,2.0732,2.1017,2.1564,2.2315,2.3061,2.3607,2.3867,2.3892,2.3776,2.3586,2.338,2.3256,2.3269
E3,East,10.7,1.6189,1.6458,1.6745,1.7107,1.7595,1.8214,1.8782,1.9149,1.9381,1.9653,2.0157,2.0837,2.1504,2.1979,2.22,2.2205,2.2084,2.1908,2.1727,2.162,2.1639
E4,East,9.7,1.5808,1.607,1.6355,1.6703,1.7176,1.7763,1.8311,1.8684,1.892,1.9181,1.9656,2.0299,2.0939,2.1403,2.1625,2.1648,2.1548,2.1391,2.1238,2.1149,2.1186
E5,East,13.7,1.7593,1.7852,1.8138,1.8497,1.9003,1.9641,2.022,2.0558,2.0737,2.0976,2.1451,2.2106,2.2747,2.3214,2.3451,2.3496,2.3422,2.3265,2.3079,2.2946,2.2938
E6,East,11.7,1.8127,1.848,1.8854,1.9323,1.9978,2.0806,2.1559,2.2034,2.2304,2.2626,2.3257,2.4142,2.5013,2.5664,2.5972,2.5999,2.5856,2.5616,2.5362,2.5195,2.5198
E7,East,13.4,1.8072,1.8408,1.8777,1.9232,1.9876,2.0691,2.1422,2.1847,2.2074,2.238,2.2988,2.3819,2.4646,2.5257,2.5552,2.562,2.5523,2.5334,2.5103,2.4938,2.4933
