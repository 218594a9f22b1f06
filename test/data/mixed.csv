sample,site,protein,850,851,852,853,854,855,856,857,858,859,860,861,862,863,864,865,866,867,868,869,870,871,872,873,874,875,876,877,878,879,880,881,882,883,884,885,886,887,888,889,890,891,892,893,894,895,896,897,898,899,900,901,902,903,904,905,906,907,908,909,910,911,912,913,914,915,916,917,918,919,920,921,922,923,924,925,926,927,928,929,930,931,932,933,934,935,936,937,938,939,940,941,942,943,944,945,946,947,948,949,950,951,952,953,954,955,956,957,958,959,960,961,962,963,964,965,966,967,968,969,970,971,972,973,974,975,976,977,978,979,980,981,982,983,984,985,986,987,988,989,990,991,992,993,994,995,996,997,998,999,1000,1001,1002,1003,1004,1005,1006,1007,1008,1009,1010,1011,1012,1013,1014,1015,1016,1017,1018,1019,1020,1021,1022,1023,1024,1025,1026,1027,1028,1029,1030,1031,1032,1033,1034,1035,1036,1037,1038,1039,1040,1041,1042,1043,1044,1045,1046,1047,1048,1049,1050
N1,North,13.34,1.7002,1.7031,1.7061,1.7093,1.7122,1.7153,1.718,1.7216,1.7244,1.7284,1.7303,1.7344,1.7375,1.741,1.7436,1.7468,1.7505,1.7539,1.7572,1.7607,1.7637,1.7681,1.7719,1.7753,1.7798,1.783,1.7881,1.7922,1.7963,1.8011,1.8057,1.8111,1.8161,1.8214,1.8262,1.8331,1.8384,1.8445,1.8515,1.8577,1.8642,1.8711,1.8784,1.8859,1.8933,1.9002,1.9075,1.9161,1.9238,1.9317,1.9389,1.9462,1.9538,1.961,1.968,1.9748,1.9814,1.9876,1.9944,1.9996,2.0054,2.0104,2.0148,2.0196,2.0238,2.0266,2.0308,2.0337,2.0368,2.0394,2.0416,2.0436,2.0461,2.0478,2.0496,2.0521,2.0534,2.0555,2.057,2.0591,2.0615,2.0638,2.0666,2.0692,2.0724,2.075,2.0794,2.0827,2.0861,2.091,2.0953,2.0997,2.1051,2.1102,2.1165,2.1224,2.1283,2.1345,2.1418,2.1482,2.1559,2.1628,2.1703,2.1778,2.1857,2.1937,2.201,2.209,2.2176,2.2259,2.2342,2.2421,2.2501,2.2581,2.2658,2.274,2.2811,2.2887,2.296,2.3036,2.3097,2.3168,2.3232,2.3295,2.3354,2.3412,2.3463,2.3506,2.3558,2.3602,2.3648,2.3678,2.3718,2.3742,2.3784,2.3809,2.3825,2.385,2.3871,2.3886,2.39,2.3913,2.3919,2.3928,2.3931,2.3934,2.3935,2.3935,2.394,2.3926,2.3923,2.3922,2.3917,2.3908,2.3898,2.389,2.3875,2.386,2.385,2.3836,2.3816,2.3805,2.3788,2.3773,2.3757,2.3733,2.3711,2.3694,2.3675,2.3649,2.3625,2.3608,2.3588,2.3564,2.3548,2.3511,2.3493,2.3473,2.3455,2.3423,2.3405,2.3387,2.337,2.3353,2.3325,2.3312,2.3299,2.3288,2.3274,2.3263,2.325,2.3239,2.3237,2.3231,2.3229,2.3217,2.3224,2.3228,2.3228,2.3236,2.3236
N2,North,12.46,1.6997,1.7033,1.7064,1.7097,1.7127,1.7157,1.7183,1.7212,1.7244,1.728,1.7313,1.7336,1.7375,1.7408,1.7443,1.7474,1.7508,1.7539,1.7572,1.7607,1.7643,1.7676,1.7717,1.7759,1.7794,1.7839,1.7874,1.7921,1.7962,1.8014,1.806,1.8111,1.8161,1.8214,1.8271,1.8325,1.8375,1.8445,1.8509,1.8566,1.8644,1.8709,1.8783,1.8851,1.8926,1.8997,1.9075,1.9146,1.9228,1.9303,1.9377,1.9452,1.9525,1.9601,1.9671,1.9739,1.981,1.9866,1.9929,1.9984,2.0041,2.0093,2.0135,2.0186,2.022,2.0263,2.0298,2.0327,2.0365,2.0388,2.0408,2.0436,2.0458,2.0475,2.0494,2.0519,2.0542,2.0555,2.0581,2.059,2.0612,2.0641,2.0663,2.0693,2.0727,2.0749,2.0787,2.0822,2.0857,2.0902,2.0943,2.0993,2.1048,2.1099,2.1155,2.121,2.1268,2.134,2.1399,2.1468,2.154,2.1608,2.1684,2.1758,2.1836,2.1916,2.1989,2.2073,2.2152,2.2234,2.2317,2.2402,2.2472,2.2564,2.2636,2.2714,2.2791,2.287,2.2944,2.301,2.3081,2.3157,2.3219,2.3277,2.3342,2.34,2.3461,2.3506,2.3556,2.3602,2.3648,2.3688,2.3726,2.3764,2.3789,2.3823,2.3843,2.3868,2.3889,2.3908,2.3914,2.3937,2.3934,2.3947,2.3952,2.3956,2.3963,2.3953,2.3953,2.3956,2.3953,2.3938,2.3932,2.3926,2.3916,2.3897,2.3889,2.3874,2.3858,2.3845,2.3827,2.3808,2.3801,2.3773,2.3752,2.3741,2.3713,2.3691,2.3663,2.3643,2.363,2.36,2.3578,2.3555,2.3533,2.3516,2.3481,2.3458,2.3446,2.3422,2.3401,2.3382,2.3358,2.3342,2.3325,2.331,2.329,2.3272,2.3261,2.3251,2.3241,2.3238,2.3225,2.3225,2.3219,2.322,2.3224,2.3225,2.3223,2.323,2.324
N3,North,10.41,1.7,1.7037,1.7059,1.7093,1.7124,1.7153,1.7183,1.722,1.7252,1.7277,1.7311,1.7339,1.7383,1.7403,1.744,1.747,1.7505,1.7538,1.7572,1.7603,1.7643,1.7676,1.7709,1.7754,1.779,1.783,1.7871,1.7913,1.796,1.7998,1.8052,1.8095,1.8147,1.8196,1.825,1.8307,1.8362,1.8422,1.8483,1.8543,1.8613,1.8677,1.8743,1.8811,1.8878,1.895,1.9017,1.91,1.9165,1.9237,1.9308,1.9381,1.9454,1.9526,1.9591,1.9655,1.9721,1.9779,1.984,1.9891,1.9944,1.9999,2.0048,2.0093,2.0136,2.0178,2.0203,2.0239,2.027,2.0305,2.033,2.0354,2.0375,2.0396,2.0413,2.0442,2.0467,2.0477,2.0496,2.0522,2.0549,2.0571,2.0592,2.0623,2.0646,2.0672,2.0706,2.0738,2.0782,2.0819,2.0859,2.0906,2.0949,2.0998,2.1049,2.1105,2.1158,2.1215,2.1284,2.134,2.1414,2.1479,2.1547,2.1618,2.1692,2.1765,2.1845,2.1923,2.1994,2.2072,2.2149,2.2232,2.2306,2.2386,2.2462,2.2543,2.2616,2.2689,2.277,2.2835,2.2904,2.297,2.3043,2.3102,2.3169,2.3223,2.3283,2.3335,2.339,2.3438,2.3478,2.3526,2.3566,2.3598,2.3638,2.3662,2.3695,2.372,2.3741,2.3767,2.3783,2.3793,2.3808,2.382,2.3825,2.3835,2.3839,2.3834,2.384,2.3838,2.3834,2.3824,2.3818,2.3812,2.3803,2.3791,2.3782,2.3767,2.3752,2.3737,2.3714,2.3703,2.3687,2.3663,2.3645,2.3626,2.3613,2.359,2.3571,2.3545,2.3529,2.3506,2.3482,2.3464,2.3441,2.3416,2.3395,2.3373,2.3357,2.3337,2.3321,2.3305,2.3285,2.3272,2.3256,2.3242,2.3235,2.3219,2.3212,2.32,2.3191,2.3189,2.3185,2.3189,2.3182,2.3179,2.319,2.3193,2.3202,2.3203,2.3213
N4,North,12.43,1.7001,1.7033,1.7061,1.7096,1.7126,1.7158,1.7184,1.7216,1.7249,1.7282,1.7307,1.7344,1.7373,1.7406,1.7436,1.7473,1.7507,1.7535,1.7577,1.7606,1.7645,1.7685,1.7714,1.7751,1.7797,1.7838,1.7879,1.7923,1.7963,1.8013,1.806,1.8111,1.8158,1.8221,1.8268,1.832,1.8381,1.8442,1.8513,1.8577,1.8643,1.8713,1.8781,1.8857,1.8925,1.9007,1.9079,1.9159,1.9224,1.9304,1.9383,1.9458,1.9527,1.9608,1.9676,1.974,1.9807,1.9873,1.9934,1.9995,2.005,2.0104,2.0152,2.019,2.0242,2.0271,2.0312,2.0344,2.0372,2.0408,2.0426,2.0455,2.0476,2.0503,2.0522,2.0545,2.0568,2.0588,2.0611,2.0634,2.066,2.0681,2.0703,2.0739,2.077,2.0807,2.0845,2.0884,2.0923,2.0967,2.1022,2.1073,2.1124,2.1184,2.1241,2.13,2.1366,2.1434,2.1507,2.1575,2.1651,2.172,2.1805,2.1888,2.1961,2.2048,2.2132,2.2215,2.2299,2.2382,2.2466,2.2549,2.263,2.2713,2.2793,2.2876,2.2959,2.3029,2.3106,2.3178,2.3253,2.3317,2.3385,2.3439,2.3509,2.3563,2.3618,2.3664,2.3711,2.3757,2.379,2.3827,2.387,2.3896,2.3928,2.3953,2.3967,2.3992,2.4005,2.4018,2.4023,2.4037,2.4041,2.4052,2.4046,2.4051,2.4046,2.4046,2.4034,2.4027,2.4017,2.4009,2.3994,2.3985,2.3974,2.3945,2.394,2.3922,2.3903,2.3887,2.3867,2.3848,2.3826,2.3803,2.3782,2.3758,2.3731,2.371,2.3692,2.3657,2.3636,2.3616,2.359,2.3565,2.3542,2.3523,2.3491,2.3463,2.3449,2.3426,2.3397,2.3378,2.3366,2.3345,2.3329,2.3302,2.3296,2.3275,2.3265,2.3253,2.3246,2.3237,2.3226,2.322,2.3227,2.3219,2.3218,2.3214,2.3225,2.323,2.3237
N5,North,12.35,1.6999,1.7031,1.7063,1.7101,1.712,1.7155,1.7186,1.7218,1.7247,1.7278,1.7306,1.734,1.7376,1.7402,1.7434,1.7467,1.7503,1.7532,1.7572,1.7602,1.7649,1.7674,1.7709,1.7746,1.7782,1.7833,1.7872,1.7908,1.7956,1.8002,1.8051,1.8092,1.8144,1.8203,1.8256,1.8311,1.8369,1.8431,1.8492,1.8555,1.8619,1.8686,1.8756,1.8826,1.8901,1.8977,1.9047,1.9122,1.9197,1.9269,1.9343,1.9416,1.949,1.9564,1.9632,1.9695,1.9759,1.983,1.9881,1.9937,1.9988,2.0045,2.0087,2.0134,2.0172,2.0216,2.0242,2.0276,2.0305,2.0329,2.0355,2.0379,2.0402,2.0418,2.0444,2.0462,2.0478,2.0501,2.052,2.0547,2.0567,2.0589,2.0618,2.0648,2.0674,2.0712,2.0746,2.0779,2.0818,2.0863,2.0907,2.0955,2.1012,2.1061,2.1112,2.1173,2.1235,2.1298,2.1362,2.1433,2.15,2.1572,2.1646,2.1718,2.1799,2.1874,2.195,2.2032,2.2111,2.2191,2.2267,2.2342,2.2431,2.2505,2.2578,2.2657,2.2728,2.2801,2.2873,2.2945,2.3014,2.3077,2.3136,2.3202,2.3258,2.331,2.3365,2.3415,2.3465,2.35,2.3542,2.3585,2.362,2.3654,2.3679,2.3701,2.3732,2.3754,2.3769,2.379,2.38,2.3808,2.3823,2.3824,2.3833,2.3843,2.3843,2.3841,2.3842,2.3834,2.3831,2.3826,2.3821,2.3813,2.381,2.3795,2.3786,2.3774,2.3766,2.3741,2.3731,2.3715,2.3702,2.369,2.3671,2.3661,2.3638,2.3614,2.3601,2.358,2.356,2.3535,2.3521,2.3496,2.3482,2.3457,2.3443,2.3416,2.3396,2.3376,2.3357,2.3343,2.333,2.3309,2.3294,2.3274,2.3266,2.3248,2.3241,2.323,2.3221,2.3213,2.321,2.3208,2.3207,2.3206,2.3203,2.3215,2.3212,2.3225,2.3235
N6,North,10.95,1.6999,1.7032,1.7065,1.709,1.7121,1.7153,1.7184,1.7222,1.7244,1.728,1.7311,1.7342,1.7373,1.7407,1.7438,1.7464,1.75,1.7536,1.7571,1.7607,1.764,1.7676,1.7713,1.7751,1.7792,1.7835,1.7876,1.7914,1.7956,1.8001,1.8055,1.8093,1.8151,1.82,1.8254,1.8312,1.8369,1.8431,1.8488,1.8555,1.8611,1.8678,1.8749,1.8822,1.8889,1.8963,1.9034,1.9113,1.9183,1.9255,1.9326,1.9397,1.9476,1.9548,1.9608,1.9673,1.9741,1.981,1.986,1.9922,1.9979,2.0028,2.007,2.0117,2.0161,2.0197,2.0228,2.0265,2.0297,2.0327,2.0354,2.0376,2.0403,2.042,2.0446,2.0465,2.049,2.0511,2.053,2.0553,2.057,2.0604,2.0629,2.0655,2.0684,2.0714,2.0754,2.0789,2.083,2.0873,2.0914,2.0958,2.101,2.106,2.1116,2.1178,2.1237,2.13,2.1359,2.1433,2.1496,2.1573,2.1647,2.1716,2.1794,2.187,2.1951,2.2024,2.2107,2.2187,2.2267,2.2345,2.2427,2.2508,2.2584,2.2658,2.2736,2.2814,2.2885,2.2956,2.3024,2.3093,2.316,2.3223,2.3282,2.3341,2.34,2.3444,2.3493,2.3537,2.3579,2.3621,2.3659,2.3697,2.3722,2.3747,2.3783,2.3801,2.3815,2.3828,2.3851,2.3861,2.3874,2.3885,2.3888,2.389,2.3887,2.3892,2.3885,2.3889,2.3877,2.3876,2.3865,2.3848,2.3839,2.3825,2.3816,2.3806,2.3786,2.3769,2.3751,2.3735,2.3723,2.3697,2.3679,2.3652,2.364,2.3623,2.3597,2.3574,2.3555,2.3527,2.3506,2.3482,2.3463,2.3443,2.3422,2.3401,2.3379,2.3361,2.3339,2.3321,2.3309,2.3282,2.327,2.3256,2.3249,2.3237,2.3225,2.3211,2.321,2.3205,2.3193,2.3198,2.3195,2.3194,2.3194,2.3201,2.3212,2.3215,2.3218
N7,North,11.96,1.7002,1.7034,1.7068,1.7089,1.7121,1.7154,1.7183,1.7215,1.7247,1.7278,1.7313,1.7345,1.7369,1.7405,1.7436,1.7466,1.7504,1.7532,1.7575,1.7602,1.7646,1.7678,1.7711,1.7749,1.7792,1.7834,1.7872,1.7918,1.796,1.8003,1.8053,1.81,1.8154,1.8204,1.8261,1.8313,1.8372,1.8433,1.8486,1.8559,1.8618,1.8685,1.8758,1.883,1.8899,1.8969,1.9056,1.9119,1.9198,1.927,1.9347,1.9414,1.9489,1.9557,1.9634,1.97,1.976,1.9827,1.989,1.9939,1.9989,2.0042,2.0092,2.0138,2.0175,2.0213,2.0251,2.0287,2.0309,2.0342,2.0367,2.039,2.0415,2.0436,2.0458,2.0474,2.05,2.0518,2.0542,2.0562,2.0591,2.0611,2.0642,2.0668,2.0701,2.0734,2.0775,2.0805,2.085,2.0898,2.0944,2.099,2.1045,2.1101,2.1151,2.1216,2.1279,2.1348,2.1411,2.1484,2.1555,2.1626,2.1694,2.1773,2.1852,2.1937,2.2014,2.2094,2.2173,2.2259,2.2338,2.2418,2.2498,2.258,2.2657,2.2729,2.2804,2.2881,2.2958,2.3032,2.3091,2.3155,2.3218,2.3281,2.3341,2.3395,2.3443,2.3501,2.3538,2.3587,2.3624,2.3661,2.369,2.3731,2.3754,2.3781,2.3805,2.3819,2.3841,2.3854,2.3863,2.3878,2.3887,2.3893,2.3886,2.3893,2.3896,2.3891,2.3884,2.3884,2.3881,2.3873,2.3863,2.3852,2.3839,2.3831,2.3814,2.3804,2.3789,2.378,2.3759,2.3742,2.3725,2.3707,2.3688,2.3672,2.3645,2.3627,2.3609,2.3588,2.3566,2.3541,2.3528,2.3507,2.348,2.3463,2.3439,2.3421,2.3399,2.3378,2.3355,2.3342,2.3325,2.3303,2.329,2.3271,2.3262,2.3247,2.3235,2.3232,2.3226,2.3212,2.3217,2.3211,2.3206,2.3205,2.3205,2.3206,2.3215,2.3217,2.3229
N8,North,11.74,1.7001,1.7033,1.7061,1.7093,1.7122,1.7149,1.7184,1.721,1.7255,1.7288,1.7311,1.7343,1.7372,1.7408,1.7434,1.7466,1.7508,1.754,1.7571,1.761,1.7639,1.7678,1.7712,1.7756,1.7796,1.7832,1.7877,1.7917,1.7967,1.8015,1.8055,1.8104,1.8156,1.8206,1.8269,1.8322,1.8383,1.8442,1.8505,1.8568,1.8637,1.8704,1.8771,1.8845,1.8921,1.8992,1.9069,1.914,1.9217,1.9293,1.9367,1.9443,1.9509,1.9591,1.9663,1.9727,1.9793,1.9864,1.9922,1.9978,2.0029,2.0085,2.0132,2.0174,2.0215,2.025,2.0291,2.0328,2.0354,2.0378,2.0406,2.0433,2.0454,2.0474,2.0493,2.051,2.0536,2.0553,2.0578,2.06,2.0618,2.0642,2.0667,2.0691,2.0728,2.0753,2.079,2.0827,2.0862,2.0898,2.0947,2.0993,2.1047,2.1091,2.1148,2.1208,2.1268,2.133,2.1395,2.1463,2.153,2.1603,2.1678,2.1746,2.1833,2.1909,2.1983,2.2066,2.2146,2.2233,2.2313,2.2388,2.2473,2.2556,2.2633,2.2716,2.2793,2.2872,2.2944,2.3016,2.3089,2.3159,2.3226,2.3283,2.3349,2.3412,2.3459,2.3525,2.3574,2.3616,2.366,2.3702,2.3734,2.3777,2.3808,2.3836,2.3856,2.3886,2.3901,2.3923,2.3939,2.3953,2.396,2.3966,2.3978,2.3978,2.398,2.3977,2.3978,2.3972,2.3973,2.3955,2.3948,2.3938,2.3929,2.3914,2.3896,2.3893,2.3872,2.3854,2.3832,2.3818,2.38,2.3777,2.3753,2.3734,2.3715,2.3691,2.366,2.364,2.3612,2.3593,2.3571,2.3548,2.3521,2.3495,2.3479,2.3451,2.343,2.3407,2.3387,2.3363,2.3347,2.3328,2.3308,2.3295,2.3281,2.3271,2.3252,2.3244,2.3233,2.323,2.3217,2.3212,2.3216,2.3209,2.3212,2.3213,2.322,2.3227,2.3231
N9,North,9.31,1.7,1.7035,1.7067,1.7094,1.7119,1.7154,1.7181,1.7219,1.7245,1.728,1.7313,1.7339,1.7374,1.7406,1.7434,1.7471,1.7502,1.7535,1.7575,1.7609,1.764,1.7681,1.7711,1.7749,1.7788,1.7828,1.7869,1.7911,1.7953,1.8003,1.8047,1.8093,1.8136,1.8193,1.8242,1.8295,1.8349,1.8412,1.8468,1.8528,1.8593,1.8657,1.8719,1.8789,1.8853,1.8924,1.8991,1.9063,1.9131,1.9203,1.9273,1.9346,1.9414,1.9481,1.9553,1.9613,1.9678,1.9735,1.9797,1.9857,1.9909,1.9961,2.0007,2.0055,2.0097,2.0135,2.0178,2.0214,2.0252,2.0279,2.0308,2.0345,2.0369,2.0393,2.042,2.0446,2.0471,2.0496,2.0525,2.0554,2.0583,2.0607,2.0639,2.0672,2.0701,2.0746,2.0785,2.0823,2.0863,2.0907,2.0954,2.1006,2.1062,2.1115,2.1183,2.1241,2.1308,2.1366,2.1438,2.1508,2.1578,2.165,2.1726,2.1802,2.188,2.1966,2.2046,2.2125,2.2211,2.2293,2.2371,2.2453,2.254,2.2614,2.2693,2.278,2.2855,2.2921,2.3,2.3071,2.314,2.3206,2.3267,2.3338,2.3393,2.345,2.3498,2.355,2.3591,2.3638,2.3677,2.372,2.3749,2.378,2.3806,2.383,2.3854,2.3871,2.388,2.3898,2.3908,2.3921,2.3919,2.3925,2.3922,2.3923,2.3916,2.3913,2.3905,2.3896,2.3883,2.3869,2.3855,2.3844,2.3827,2.3809,2.3796,2.378,2.3757,2.3739,2.3713,2.3694,2.3676,2.365,2.3624,2.3602,2.3582,2.3559,2.3536,2.3518,2.349,2.3467,2.3449,2.3422,2.3405,2.3379,2.3363,2.3335,2.3319,2.3304,2.328,2.3263,2.3248,2.3238,2.3221,2.3209,2.3201,2.3193,2.3184,2.3183,2.3175,2.3166,2.3167,2.3162,2.3165,2.3168,2.3172,2.3182,2.3187,2.319,2.3206
N10,North,10.62,1.7,1.7035,1.7063,1.7089,1.7126,1.7153,1.7188,1.7217,1.7247,1.7274,1.7307,1.734,1.7376,1.7403,1.7436,1.7465,1.7501,1.7532,1.757,1.7608,1.764,1.7677,1.7717,1.7751,1.7793,1.7832,1.787,1.7916,1.7959,1.7993,1.8043,1.8097,1.8141,1.8195,1.8248,1.83,1.8358,1.8413,1.8479,1.8536,1.8601,1.8666,1.8734,1.88,1.887,1.8942,1.9008,1.908,1.9159,1.9229,1.9295,1.9358,1.9439,1.9505,1.9574,1.9637,1.9702,1.9764,1.9824,1.9886,1.9933,1.9986,2.0037,2.0083,2.0124,2.0161,2.02,2.0239,2.0271,2.0299,2.0328,2.0358,2.038,2.0408,2.0434,2.0464,2.0485,2.0508,2.0537,2.0559,2.0594,2.0622,2.065,2.0684,2.0725,2.0757,2.0796,2.0839,2.0891,2.0938,2.0986,2.1039,2.1094,2.1152,2.1217,2.1277,2.1342,2.1412,2.1478,2.1555,2.1627,2.1699,2.1784,2.1857,2.1942,2.2029,2.2104,2.2187,2.2275,2.2355,2.2431,2.2517,2.2598,2.2681,2.2762,2.2839,2.2909,2.2981,2.3054,2.3136,2.32,2.3263,2.3319,2.3385,2.3438,2.3494,2.355,2.3594,2.3639,2.3678,2.3713,2.375,2.3776,2.3802,2.3831,2.3856,2.387,2.3889,2.3899,2.3906,2.3913,2.3919,2.3926,2.3933,2.3925,2.3926,2.3919,2.3913,2.3902,2.3898,2.3888,2.387,2.3858,2.3849,2.3826,2.3816,2.3798,2.3778,2.3766,2.3746,2.3724,2.3703,2.3686,2.3668,2.364,2.3621,2.3597,2.3583,2.356,2.3528,2.3512,2.3496,2.347,2.3449,2.3427,2.3401,2.3387,2.337,2.3342,2.3325,2.331,2.3298,2.3272,2.3262,2.3244,2.323,2.3221,2.321,2.3199,2.3192,2.3191,2.3181,2.318,2.3175,2.3178,2.3181,2.3185,2.3188,2.3198,2.32,2.3215
N11,North,9.51,1.6997,1.7036,1.7065,1.7089,1.7121,1.715,1.7186,1.7217,1.7245,1.7279,1.7304,1.7338,1.7377,1.7404,1.7434,1.7471,1.75,1.7536,1.7572,1.7607,1.7641,1.7675,1.7717,1.7756,1.7789,1.7829,1.7869,1.7912,1.7952,1.8,1.8049,1.8088,1.8142,1.8192,1.8248,1.8303,1.8356,1.8408,1.8469,1.8526,1.8588,1.8652,1.8723,1.8786,1.8857,1.8928,1.8995,1.9069,1.9138,1.92,1.9273,1.9346,1.9419,1.9484,1.9552,1.9612,1.968,1.9742,1.98,1.9854,1.9904,1.9956,2.0009,2.0058,2.0099,2.0137,2.018,2.0208,2.0246,2.0275,2.0303,2.0333,2.0365,2.0387,2.0414,2.0443,2.0459,2.0491,2.0514,2.0538,2.0565,2.0586,2.0616,2.0651,2.0692,2.0725,2.0759,2.0797,2.084,2.0886,2.0934,2.098,2.1031,2.1086,2.1144,2.1203,2.1271,2.1331,2.14,2.1473,2.154,2.161,2.1688,2.1761,2.1839,2.1914,2.1995,2.2073,2.2157,2.2248,2.232,2.2403,2.2479,2.2559,2.264,2.2722,2.2791,2.2865,2.2946,2.3014,2.3085,2.3144,2.3206,2.3269,2.3332,2.3387,2.3444,2.3493,2.354,2.3582,2.3626,2.3657,2.37,2.3731,2.3751,2.3783,2.3807,2.3824,2.3837,2.3855,2.3861,2.388,2.388,2.3882,2.3886,2.3884,2.3886,2.3879,2.387,2.3871,2.3853,2.3846,2.384,2.382,2.3807,2.379,2.3775,2.3764,2.3739,2.3726,2.3699,2.368,2.3658,2.3645,2.3618,2.3601,2.3573,2.3557,2.353,2.3509,2.3485,2.3466,2.3444,2.3425,2.3399,2.3378,2.3358,2.3345,2.332,2.3304,2.3282,2.3267,2.3252,2.3239,2.3225,2.321,2.3202,2.319,2.3184,2.3174,2.3177,2.3165,2.3168,2.3167,2.3168,2.317,2.3177,2.3177,2.3186,2.3195,2.3206
N12,North,10.4,1.6999,1.7032,1.7065,1.7096,1.712,1.7153,1.7187,1.7219,1.7245,1.7279,1.7305,1.7342,1.7374,1.7402,1.7436,1.7471,1.7502,1.7535,1.7577,1.7604,1.7642,1.7673,1.7708,1.7753,1.7791,1.783,1.7865,1.7907,1.7956,1.8005,1.8047,1.8089,1.8135,1.8183,1.8248,1.8291,1.8352,1.8409,1.8477,1.8537,1.8597,1.8665,1.8726,1.8797,1.8863,1.8935,1.901,1.9085,1.9143,1.9222,1.9295,1.9358,1.9432,1.9499,1.9566,1.9631,1.9699,1.9757,1.9816,1.9869,1.9926,1.9977,2.0025,2.0072,2.0112,2.0151,2.0192,2.0229,2.0264,2.0294,2.0327,2.0357,2.0386,2.041,2.0435,2.0466,2.0488,2.0512,2.0544,2.0568,2.0599,2.0631,2.0667,2.0704,2.0735,2.077,2.082,2.0864,2.091,2.0961,2.1015,2.1066,2.1123,2.1185,2.1249,2.1312,2.1381,2.1449,2.1526,2.1596,2.1668,2.1757,2.1827,2.1909,2.1992,2.2078,2.216,2.2237,2.2325,2.2414,2.2494,2.2576,2.2658,2.2741,2.2819,2.29,2.2977,2.3047,2.3123,2.3197,2.3261,2.3323,2.3383,2.3443,2.35,2.355,2.3605,2.3645,2.369,2.3726,2.3767,2.3798,2.3823,2.3856,2.3878,2.3891,2.3914,2.3922,2.3937,2.3941,2.3954,2.3957,2.3958,2.3954,2.3952,2.3943,2.3943,2.3929,2.392,2.3909,2.3906,2.3889,2.3869,2.3852,2.3839,2.3818,2.3802,2.3789,2.3765,2.3741,2.3725,2.3708,2.3686,2.3661,2.3642,2.3619,2.3595,2.3571,2.355,2.3528,2.351,2.3483,2.3462,2.3439,2.3417,2.3397,2.338,2.3358,2.3332,2.3316,2.3299,2.328,2.3266,2.3251,2.3241,2.3227,2.321,2.3207,2.3196,2.3187,2.318,2.3179,2.3176,2.3177,2.3172,2.3174,2.318,2.3191,2.3184,2.3198,2.321
S1,South,14.82,1.7001,1.7035,1.7058,1.7095,1.7123,1.7158,1.7179,1.7221,1.7252,1.728,1.7312,1.734,1.7373,1.7405,1.7442,1.7474,1.7506,1.7539,1.7578,1.761,1.7652,1.7685,1.7723,1.7763,1.7794,1.7844,1.7884,1.793,1.7975,1.8023,1.807,1.812,1.8177,1.8227,1.829,1.8344,1.8411,1.8474,1.8541,1.8612,1.8681,1.8761,1.883,1.8904,1.8981,1.9061,1.9141,1.9223,1.9306,1.9384,1.946,1.9538,1.9624,1.9703,1.9773,1.9844,1.9909,1.9974,2.004,2.0101,2.0156,2.0208,2.0254,2.03,2.0339,2.0373,2.0403,2.0437,2.0461,2.0487,2.0506,2.0529,2.0545,2.0559,2.0579,2.0596,2.0609,2.0629,2.0637,2.0657,2.0681,2.0697,2.0721,2.0745,2.0767,2.0791,2.0832,2.0862,2.0899,2.0943,2.0984,2.1021,2.1077,2.1128,2.1187,2.1237,2.1299,2.1362,2.1426,2.1498,2.1571,2.1635,2.1707,2.1787,2.1866,2.1944,2.2026,2.2113,2.2194,2.2271,2.2357,2.2435,2.2519,2.2601,2.2685,2.2758,2.284,2.2921,2.2999,2.3067,2.3144,2.3213,2.3283,2.3342,2.3407,2.3464,2.3526,2.3574,2.3625,2.3675,2.3719,2.3763,2.3799,2.3834,2.3869,2.3898,2.3927,2.3946,2.3974,2.3988,2.4009,2.4026,2.4032,2.4046,2.405,2.4059,2.4063,2.4063,2.4063,2.4064,2.4059,2.4049,2.4048,2.4039,2.4034,2.4025,2.4016,2.3999,2.3986,2.397,2.3956,2.3938,2.3919,2.3903,2.3885,2.3864,2.3844,2.3824,2.3796,2.3773,2.3744,2.3716,2.37,2.3674,2.3646,2.3617,2.3591,2.3569,2.3546,2.3517,2.3494,2.3468,2.3445,2.3426,2.3402,2.3384,2.3368,2.334,2.3325,2.3309,2.3302,2.3287,2.3275,2.3273,2.326,2.326,2.3257,2.3255,2.3251,2.3259,2.3263
S2,South,14.84,1.7001,1.7031,1.7058,1.7092,1.7119,1.7157,1.7186,1.7218,1.7246,1.728,1.7315,1.7339,1.7379,1.7403,1.7433,1.7475,1.7503,1.7535,1.7571,1.7604,1.7641,1.768,1.7717,1.7753,1.7794,1.7833,1.7878,1.792,1.7968,1.8012,1.8059,1.8114,1.816,1.8215,1.8271,1.8325,1.8396,1.8454,1.8516,1.859,1.8657,1.8728,1.8797,1.8872,1.895,1.9032,1.9103,1.9188,1.9262,1.9344,1.942,1.9495,1.9574,1.9649,1.972,1.9783,1.9857,1.992,1.9981,2.004,2.0096,2.0142,2.0181,2.0233,2.0261,2.0298,2.033,2.0355,2.0384,2.0412,2.0429,2.0454,2.0467,2.0482,2.05,2.052,2.0524,2.0543,2.0566,2.0581,2.0598,2.0622,2.0645,2.066,2.069,2.0718,2.0745,2.0784,2.0822,2.0861,2.0908,2.095,2.0998,2.1053,2.1108,2.1162,2.1217,2.1277,2.1345,2.1412,2.1481,2.1552,2.1632,2.1702,2.1775,2.1848,2.193,2.2008,2.2092,2.2165,2.2245,2.2323,2.2402,2.2482,2.2557,2.2633,2.2705,2.2773,2.2851,2.2923,2.2985,2.3055,2.3115,2.3175,2.3237,2.3291,2.3341,2.3402,2.3446,2.3489,2.3535,2.3577,2.3605,2.3648,2.3673,2.3705,2.3729,2.3749,2.3778,2.3795,2.3807,2.382,2.3833,2.3847,2.3855,2.3867,2.3869,2.3873,2.3879,2.3875,2.3875,2.3884,2.3872,2.3865,2.3866,2.3864,2.385,2.3845,2.3839,2.3824,2.3811,2.3805,2.3792,2.3776,2.3762,2.3746,2.3727,2.3711,2.3695,2.3678,2.366,2.3639,2.3612,2.3594,2.3576,2.3545,2.353,2.3511,2.3488,2.3465,2.3442,2.3424,2.3406,2.3387,2.3363,2.3348,2.333,2.3311,2.3303,2.3285,2.3274,2.3264,2.3259,2.3251,2.3245,2.3247,2.3239,2.3244,2.3243,2.3252,2.325
S3,South,13.64,1.7005,1.7026,1.7064,1.7094,1.7122,1.7153,1.7181,1.7212,1.7243,1.728,1.7314,1.7344,1.7375,1.7409,1.7441,1.747,1.7499,1.7536,1.7566,1.7605,1.7649,1.7677,1.7719,1.7757,1.7798,1.7837,1.7873,1.7923,1.7965,1.8012,1.8056,1.811,1.8158,1.8213,1.8267,1.8325,1.8387,1.8443,1.852,1.8581,1.8645,1.8716,1.8786,1.8858,1.8936,1.9007,1.9089,1.9171,1.9236,1.9316,1.9395,1.9469,1.9543,1.9624,1.9686,1.9756,1.9823,1.9886,1.994,2.0005,2.0051,2.0108,2.0158,2.0194,2.0239,2.0276,2.0311,2.0337,2.0361,2.0394,2.041,2.0439,2.0454,2.0476,2.0495,2.0513,2.0534,2.0555,2.0567,2.0585,2.0613,2.0629,2.0654,2.0681,2.0711,2.075,2.0773,2.0817,2.0854,2.0894,2.0937,2.0987,2.1043,2.1091,2.1145,2.121,2.1266,2.133,2.14,2.1471,2.1535,2.1614,2.1686,2.1765,2.1842,2.1918,2.1999,2.2069,2.2153,2.2237,2.2315,2.2397,2.2479,2.2564,2.2635,2.2714,2.2787,2.287,2.2932,2.3007,2.3073,2.314,2.3201,2.3265,2.3316,2.3382,2.3432,2.3481,2.3532,2.3574,2.3621,2.3656,2.3689,2.3722,2.3746,2.3777,2.3807,2.3823,2.3845,2.3861,2.3877,2.3882,2.3899,2.3906,2.3911,2.3917,2.3912,2.3913,2.3913,2.3912,2.3911,2.3907,2.3897,2.3891,2.3885,2.3871,2.3863,2.3851,2.3838,2.3828,2.3817,2.3799,2.3784,2.3765,2.3753,2.3732,2.3712,2.3697,2.3674,2.3653,2.3633,2.3608,2.3585,2.357,2.3539,2.3519,2.3499,2.348,2.346,2.3432,2.3415,2.3393,2.3376,2.335,2.3333,2.3321,2.33,2.3287,2.3274,2.3265,2.3255,2.3246,2.3239,2.3227,2.3226,2.3226,2.3226,2.3229,2.323,2.3238,2.3246
S4,South,13.39,1.7,1.7033,1.7064,1.7092,1.7125,1.7147,1.7187,1.7215,1.7244,1.728,1.7309,1.7341,1.737,1.74,1.7437,1.7468,1.7501,1.7535,1.7572,1.7605,1.764,1.7679,1.7716,1.7754,1.7799,1.7844,1.7882,1.7923,1.7976,1.8011,1.8062,1.8116,1.8166,1.8224,1.8269,1.8333,1.8395,1.8453,1.852,1.8588,1.8657,1.8722,1.88,1.8874,1.8957,1.9025,1.9102,1.9178,1.9263,1.9336,1.9411,1.9489,1.9564,1.9642,1.9714,1.9785,1.9851,1.9915,1.9979,2.0035,2.0086,2.0145,2.0187,2.0236,2.0279,2.0317,2.035,2.0381,2.0409,2.0444,2.0464,2.048,2.0506,2.0521,2.0548,2.0565,2.0585,2.0608,2.0622,2.0643,2.0674,2.0695,2.0722,2.0747,2.0775,2.0806,2.0847,2.089,2.0927,2.0978,2.102,2.1065,2.1124,2.1176,2.1229,2.1299,2.1361,2.1421,2.1492,2.1566,2.164,2.1716,2.1796,2.1874,2.1955,2.2033,2.212,2.22,2.2285,2.237,2.2455,2.2535,2.2617,2.2701,2.2781,2.2865,2.2939,2.3016,2.3093,2.3163,2.323,2.3309,2.3365,2.3429,2.3488,2.3543,2.3601,2.365,2.3697,2.3739,2.3787,2.3822,2.3859,2.3887,2.3912,2.3941,2.3969,2.3982,2.4004,2.4012,2.4026,2.4038,2.4049,2.4051,2.4057,2.4056,2.4055,2.4051,2.4045,2.4042,2.4035,2.4029,2.4019,2.4009,2.3996,2.3978,2.3961,2.395,2.3935,2.3922,2.3898,2.388,2.3855,2.3845,2.3822,2.38,2.3775,2.375,2.3728,2.3706,2.3685,2.3657,2.3636,2.3607,2.3587,2.3559,2.3536,2.3509,2.3484,2.3463,2.3443,2.3422,2.3393,2.337,2.3356,2.3341,2.3316,2.3302,2.3293,2.3281,2.327,2.3258,2.3249,2.3243,2.3236,2.3239,2.3231,2.3236,2.3244,2.3242,2.3244
S5,South,11.88,1.7003,1.7027,1.7067,1.7096,1.7119,1.7156,1.7184,1.7218,1.7243,1.7275,1.7304,1.7343,1.7382,1.7403,1.7437,1.747,1.7504,1.7534,1.757,1.7607,1.7641,1.7679,1.7708,1.7758,1.7788,1.7831,1.7872,1.7914,1.796,1.801,1.8057,1.8104,1.8151,1.8204,1.826,1.8321,1.8381,1.8437,1.8492,1.8564,1.8629,1.8693,1.8767,1.884,1.891,1.8986,1.9064,1.913,1.921,1.9281,1.9361,1.943,1.9504,1.9577,1.9646,1.9711,1.9777,1.9844,1.9902,1.9953,2.0016,2.0061,2.0111,2.0154,2.02,2.0236,2.0269,2.0304,2.0335,2.0359,2.0386,2.0409,2.0435,2.0453,2.0478,2.0493,2.0514,2.0537,2.0548,2.0575,2.0595,2.062,2.065,2.0675,2.0707,2.0737,2.0771,2.0807,2.0842,2.0882,2.0925,2.0978,2.1027,2.1076,2.1129,2.119,2.1257,2.1318,2.138,2.1443,2.1516,2.159,2.1662,2.174,2.1815,2.1892,2.1969,2.2051,2.2133,2.221,2.2293,2.2376,2.2456,2.2537,2.2609,2.2691,2.2768,2.2838,2.2915,2.299,2.3055,2.3129,2.3187,2.3256,2.3313,2.3368,2.3425,2.3483,2.3521,2.3569,2.3613,2.3653,2.3691,2.3728,2.3754,2.3787,2.3815,2.3833,2.385,2.3868,2.3883,2.3892,2.3908,2.3913,2.3917,2.3923,2.3921,2.3923,2.3919,2.3915,2.3912,2.3908,2.3902,2.3887,2.3882,2.3865,2.3854,2.3848,2.3828,2.3808,2.3788,2.3778,2.3758,2.3735,2.3716,2.3699,2.3678,2.366,2.3635,2.3621,2.3597,2.3567,2.3549,2.3519,2.3502,2.3481,2.3454,2.3439,2.3414,2.3394,2.3373,2.3355,2.3333,2.3319,2.3308,2.3289,2.327,2.3254,2.3248,2.3233,2.3228,2.3217,2.3217,2.3206,2.3217,2.3213,2.3213,2.3216,2.3215,2.3221,2.3229
S6,South,9.48,1.7003,1.7034,1.7059,1.7095,1.7128,1.7152,1.7185,1.7218,1.7243,1.7277,1.7315,1.7342,1.7369,1.7409,1.7437,1.7464,1.7504,1.7534,1.7567,1.7601,1.764,1.7674,1.7714,1.7746,1.7784,1.783,1.7864,1.7899,1.7957,1.7988,1.8045,1.8085,1.8138,1.8188,1.8235,1.8295,1.8342,1.8401,1.8462,1.8516,1.8584,1.8646,1.8707,1.8771,1.8845,1.8907,1.8981,1.9051,1.9121,1.9184,1.9258,1.9325,1.939,1.9461,1.9529,1.9587,1.9651,1.9709,1.977,1.9822,1.9884,1.9931,1.9975,2.0025,2.0059,2.0101,2.0136,2.0176,2.0208,2.0236,2.0265,2.0294,2.0322,2.0348,2.037,2.0393,2.0423,2.0442,2.047,2.049,2.0519,2.055,2.058,2.0606,2.0644,2.0673,2.0712,2.0754,2.0789,2.083,2.088,2.0924,2.0978,2.1033,2.1087,2.1144,2.1199,2.1268,2.1328,2.14,2.1466,2.1531,2.1609,2.1682,2.1763,2.1835,2.1913,2.1997,2.2067,2.2141,2.2228,2.2304,2.2386,2.2463,2.2537,2.2611,2.2687,2.2761,2.2832,2.2902,2.2968,2.3039,2.3099,2.3161,2.3217,2.3269,2.3326,2.3375,2.3423,2.3461,2.3505,2.355,2.3585,2.362,2.3637,2.3671,2.3695,2.3712,2.373,2.3743,2.3758,2.3765,2.3774,2.378,2.3786,2.379,2.3787,2.3785,2.3779,2.3777,2.3769,2.3762,2.375,2.3739,2.3729,2.3719,2.3706,2.3691,2.3676,2.3662,2.364,2.3625,2.36,2.3582,2.3565,2.3548,2.3526,2.3508,2.3491,2.3466,2.3445,2.3426,2.3404,2.3385,2.3368,2.3348,2.3333,2.3308,2.3296,2.3277,2.326,2.3245,2.3228,2.3222,2.3206,2.3197,2.3187,2.3177,2.317,2.316,2.3163,2.3161,2.316,2.3163,2.3158,2.3164,2.3169,2.3169,2.3181,2.3187,2.3203
S7,South,13.43,1.7006,1.7038,1.7062,1.7094,1.7119,1.7155,1.7184,1.7217,1.7249,1.7278,1.7307,1.734,1.7373,1.7409,1.7441,1.7471,1.7502,1.7539,1.7568,1.7606,1.7645,1.7682,1.7714,1.776,1.7797,1.7835,1.7875,1.792,1.7968,1.8005,1.8056,1.8104,1.8158,1.8212,1.8269,1.8326,1.8388,1.8452,1.851,1.8577,1.8646,1.8716,1.879,1.886,1.8933,1.901,1.9089,1.9167,1.9242,1.932,1.9396,1.947,1.955,1.9617,1.9686,1.9759,1.9825,1.9894,1.9953,2.0012,2.0061,2.011,2.0159,2.0202,2.0243,2.0277,2.0314,2.034,2.0363,2.0392,2.0417,2.0442,2.0456,2.047,2.0494,2.0506,2.0522,2.0542,2.0558,2.0576,2.0594,2.0618,2.0636,2.0663,2.069,2.0718,2.0751,2.0788,2.0817,2.0851,2.0894,2.0941,2.0985,2.1041,2.1093,2.1148,2.1208,2.1267,2.1331,2.1392,2.1458,2.1527,2.1604,2.1671,2.1752,2.1831,2.19,2.1974,2.2058,2.2141,2.2216,2.2299,2.2376,2.246,2.2532,2.2607,2.2684,2.2756,2.2834,2.291,2.2977,2.3039,2.3108,2.3176,2.3232,2.3287,2.335,2.3404,2.3448,2.3495,2.3539,2.3582,2.3625,2.3658,2.369,2.3718,2.375,2.3777,2.38,2.3818,2.3837,2.3858,2.3864,2.3877,2.3888,2.3885,2.3896,2.3902,2.3897,2.3897,2.3896,2.3894,2.3892,2.3887,2.3878,2.3871,2.3859,2.3854,2.3849,2.3826,2.3819,2.3802,2.3791,2.3774,2.376,2.3738,2.3719,2.3703,2.3681,2.366,2.3638,2.3617,2.3598,2.357,2.3554,2.3528,2.3502,2.3479,2.3455,2.3441,2.3418,2.3397,2.3374,2.3362,2.3341,2.3326,2.3314,2.3295,2.328,2.3265,2.3259,2.3246,2.3244,2.3233,2.3235,2.3228,2.3229,2.3235,2.3233,2.3235,2.3243
S8,South,14.32,1.7003,1.7034,1.7064,1.7094,1.7125,1.7151,1.7186,1.7218,1.7245,1.7276,1.7316,1.7341,1.7371,1.7404,1.7439,1.7466,1.7507,1.7542,1.7568,1.7609,1.7648,1.7684,1.7723,1.7753,1.7794,1.7844,1.7878,1.7921,1.7964,1.8016,1.8062,1.8122,1.8167,1.8221,1.828,1.8334,1.8404,1.8464,1.8532,1.8597,1.8663,1.8733,1.8809,1.8882,1.8964,1.9041,1.9113,1.9196,1.9276,1.9358,1.9432,1.9511,1.9584,1.966,1.9735,1.9808,1.9866,1.994,2.0003,2.0063,2.0109,2.0161,2.0215,2.0258,2.0289,2.0331,2.0364,2.0396,2.0425,2.0444,2.0467,2.0489,2.0512,2.0528,2.0551,2.0562,2.058,2.06,2.0612,2.064,2.0656,2.0682,2.07,2.0731,2.0759,2.0792,2.0826,2.0861,2.0899,2.0944,2.0988,2.1032,2.1092,2.1144,2.1202,2.1257,2.1323,2.1386,2.1454,2.1519,2.1593,2.167,2.1743,2.1827,2.1898,2.1983,2.2064,2.2139,2.2231,2.2309,2.2392,2.2474,2.2553,2.2635,2.2716,2.2792,2.2868,2.295,2.3027,2.3095,2.3161,2.3231,2.3293,2.3359,2.3416,2.3477,2.353,2.3579,2.3626,2.3676,2.3713,2.3758,2.3793,2.382,2.3851,2.3878,2.3905,2.3929,2.3943,2.3963,2.3975,2.399,2.3996,2.4,2.4001,2.401,2.4014,2.4015,2.4005,2.4008,2.4,2.3996,2.3992,2.3984,2.3968,2.3959,2.3952,2.3934,2.3927,2.3906,2.3889,2.3877,2.3856,2.3847,2.3832,2.3807,2.3783,2.3764,2.374,2.3717,2.3693,2.367,2.3648,2.3624,2.3594,2.3584,2.3548,2.3529,2.3505,2.3478,2.3454,2.3439,2.3418,2.3394,2.3371,2.3354,2.3334,2.332,2.3302,2.329,2.3281,2.3266,2.3257,2.3256,2.325,2.3241,2.324,2.3245,2.3249,2.3243,2.3252
S9,South,11.18,1.7008,1.7039,1.7061,1.7093,1.7124,1.7155,1.7187,1.7221,1.7244,1.7278,1.7313,1.7337,1.7369,1.7409,1.743,1.7468,1.7508,1.7539,1.7573,1.7605,1.7639,1.7681,1.7711,1.7755,1.7785,1.783,1.7868,1.7914,1.7958,1.8,1.8044,1.8096,1.8152,1.8202,1.8255,1.8305,1.8365,1.8429,1.8488,1.8551,1.8621,1.8685,1.8748,1.8821,1.8893,1.8969,1.9031,1.9108,1.9181,1.9251,1.9333,1.9401,1.9471,1.9547,1.9615,1.9676,1.975,1.9808,1.9864,1.9925,1.9973,2.0025,2.0075,2.0123,2.0165,2.0204,2.0237,2.0274,2.0307,2.0331,2.036,2.0389,2.041,2.0436,2.0456,2.0481,2.0506,2.0526,2.0551,2.0568,2.0602,2.0624,2.0655,2.068,2.0714,2.0749,2.0792,2.083,2.0869,2.0915,2.0959,2.1008,2.1068,2.1119,2.1182,2.1242,2.1303,2.1371,2.144,2.1499,2.158,2.1657,2.1728,2.1807,2.1884,2.1961,2.2048,2.2124,2.2211,2.229,2.2375,2.2459,2.2534,2.2619,2.2694,2.2776,2.2851,2.2927,2.2993,2.3074,2.3134,2.3201,2.3263,2.3324,2.3388,2.3437,2.3494,2.3542,2.3588,2.3627,2.3679,2.3707,2.3735,2.3769,2.3802,2.3824,2.3848,2.3868,2.3876,2.3901,2.3906,2.3915,2.3929,2.3923,2.3928,2.3929,2.3924,2.3926,2.3922,2.3917,2.3903,2.3893,2.3881,2.387,2.3858,2.3847,2.3829,2.3816,2.3798,2.3781,2.3764,2.3748,2.3727,2.3704,2.369,2.3666,2.3649,2.3625,2.3599,2.358,2.3556,2.3532,2.3516,2.3492,2.3467,2.3445,2.3425,2.3395,2.3386,2.3361,2.3337,2.3328,2.3309,2.329,2.3275,2.3254,2.3247,2.3235,2.3224,2.321,2.3207,2.3201,2.32,2.3197,2.3197,2.3193,2.3196,2.3203,2.3206,2.3211,2.3223
S10,South,11.24,1.7002,1.703,1.7064,1.7093,1.7122,1.7156,1.7187,1.7217,1.7247,1.7284,1.7311,1.7343,1.7377,1.7407,1.7433,1.7474,1.7503,1.7536,1.7572,1.7609,1.7637,1.7678,1.7716,1.7752,1.7795,1.783,1.7874,1.7916,1.7956,1.8008,1.8051,1.8101,1.8148,1.8203,1.8255,1.8313,1.8366,1.8428,1.8496,1.8555,1.8617,1.8686,1.876,1.8826,1.8895,1.897,1.9041,1.912,1.9187,1.927,1.9339,1.9415,1.9485,1.9548,1.9624,1.9691,1.9758,1.9818,1.9877,1.9936,1.9988,2.0038,2.0091,2.0132,2.0179,2.0218,2.0248,2.0284,2.0316,2.0344,2.0372,2.0393,2.0426,2.0446,2.0467,2.0491,2.0507,2.053,2.0559,2.0585,2.0608,2.0631,2.0667,2.0687,2.0721,2.0757,2.0794,2.0833,2.0872,2.0926,2.097,2.102,2.1069,2.1118,2.1183,2.1243,2.1299,2.1368,2.1432,2.1504,2.1578,2.1647,2.1727,2.1811,2.1886,2.1964,2.2047,2.2127,2.2203,2.2288,2.2373,2.2452,2.2535,2.2614,2.2695,2.2769,2.2852,2.2923,2.3004,2.3073,2.3141,2.3212,2.3275,2.3329,2.3385,2.344,2.3498,2.3547,2.36,2.3641,2.3688,2.372,2.3756,2.3783,2.3816,2.3841,2.3865,2.3879,2.3899,2.3914,2.3927,2.3934,2.394,2.3943,2.3941,2.3949,2.3944,2.3943,2.3937,2.393,2.3925,2.3915,2.3908,2.389,2.388,2.3861,2.3853,2.3828,2.382,2.3798,2.3781,2.3761,2.3743,2.3723,2.3703,2.3683,2.366,2.3632,2.3614,2.3592,2.3574,2.3546,2.3525,2.3503,2.3475,2.3454,2.3437,2.3411,2.3385,2.3371,2.3354,2.3334,2.3314,2.3299,2.3281,2.3264,2.3258,2.3241,2.3228,2.3226,2.3216,2.3211,2.3207,2.3203,2.3193,2.3199,2.3199,2.3202,2.3207,2.3215,2.3222
S11,South,11.31,1.7,1.7035,1.7065,1.7098,1.7123,1.7158,1.7185,1.722,1.7249,1.7276,1.7311,1.7348,1.7369,1.7403,1.745,1.7471,1.7505,1.7535,1.7571,1.7608,1.7642,1.7678,1.7715,1.7752,1.7796,1.7832,1.7878,1.792,1.7964,1.8012,1.8058,1.8107,1.8154,1.8202,1.8267,1.831,1.8379,1.843,1.8493,1.8563,1.8629,1.8695,1.8764,1.8838,1.8904,1.8979,1.9055,1.9128,1.92,1.9275,1.9353,1.9421,1.9495,1.9564,1.9636,1.9705,1.9768,1.9834,1.9897,1.9948,2.0002,2.0048,2.0103,2.0146,2.0189,2.0222,2.0263,2.0298,2.0323,2.0356,2.038,2.04,2.0426,2.0446,2.0469,2.0488,2.0511,2.0525,2.054,2.057,2.0588,2.0613,2.0636,2.0657,2.0692,2.0716,2.0752,2.078,2.0817,2.0857,2.0905,2.0945,2.099,2.1045,2.1098,2.1147,2.1207,2.1264,2.1335,2.1398,2.1465,2.1532,2.1603,2.1676,2.1753,2.1824,2.1901,2.1984,2.2059,2.2145,2.222,2.2304,2.2388,2.2457,2.2545,2.2618,2.27,2.2776,2.2846,2.2919,2.299,2.3065,2.3128,2.3193,2.3257,2.3316,2.3375,2.3431,2.3476,2.3527,2.3579,2.3618,2.3658,2.3699,2.3728,2.3759,2.3791,2.3817,2.3836,2.3853,2.3874,2.3888,2.3907,2.3912,2.3922,2.3922,2.3924,2.3925,2.3924,2.3921,2.392,2.3909,2.3904,2.3895,2.3884,2.3873,2.386,2.3848,2.3829,2.3814,2.3789,2.3782,2.376,2.3742,2.3717,2.3706,2.3676,2.3654,2.3631,2.3607,2.3587,2.3561,2.3542,2.3518,2.3496,2.3475,2.3449,2.3424,2.3409,2.3381,2.3366,2.3342,2.3323,2.3306,2.329,2.3273,2.3261,2.3253,2.3243,2.3227,2.3212,2.3211,2.3208,2.3201,2.3202,2.3199,2.3206,2.321,2.3214,2.322,2.3228
S12,South,10.61,1.6997,1.7028,1.7059,1.7099,1.7126,1.7154,1.7179,1.7215,1.7248,1.7269,1.7312,1.7339,1.737,1.7407,1.7439,1.7472,1.7509,1.7533,1.757,1.7611,1.7642,1.768,1.7718,1.7753,1.7793,1.7832,1.787,1.7908,1.7965,1.8006,1.8048,1.809,1.814,1.8202,1.8244,1.8309,1.8362,1.8421,1.8481,1.8549,1.8612,1.8676,1.8747,1.881,1.8882,1.8951,1.9026,1.9096,1.9167,1.9242,1.9318,1.9383,1.9456,1.9522,1.9593,1.9664,1.972,1.9785,1.9849,1.9899,1.9957,2.0003,2.0052,2.0097,2.0146,2.0183,2.0215,2.0254,2.0279,2.031,2.0336,2.0364,2.0382,2.0407,2.0437,2.0456,2.0484,2.0507,2.0522,2.0548,2.0573,2.0599,2.0629,2.0659,2.0692,2.0724,2.0759,2.0798,2.0833,2.0881,2.0924,2.097,2.1019,2.1074,2.1133,2.1194,2.1253,2.1321,2.1387,2.1454,2.1518,2.159,2.1665,2.1742,2.1817,2.1899,2.1976,2.2056,2.2138,2.2214,2.2297,2.2373,2.246,2.2538,2.2621,2.269,2.2768,2.2844,2.2915,2.2991,2.3058,2.3121,2.3185,2.3252,2.3296,2.3358,2.3417,2.3469,2.351,2.3552,2.3601,2.3641,2.3675,2.3704,2.3738,2.3766,2.3786,2.3809,2.383,2.3837,2.3855,2.3867,2.3876,2.3878,2.388,2.3878,2.3882,2.3882,2.3877,2.3877,2.3867,2.3858,2.3849,2.3837,2.3829,2.3813,2.3798,2.3784,2.3769,2.3753,2.3736,2.3715,2.3698,2.3677,2.3657,2.3638,2.3614,2.3601,2.3582,2.3555,2.3535,2.3505,2.35,2.3467,2.3449,2.3423,2.3405,2.338,2.3361,2.3344,2.3328,2.3306,2.3296,2.3274,2.3263,2.3246,2.3234,2.322,2.3211,2.3202,2.3195,2.3192,2.3189,2.3186,2.319,2.319,2.3187,2.3198,2.3204,2.3211,2.3216
E1,East,10.33,1.7001,1.7057,1.7082,1.71,1.7106,1.7147,1.7187,1.7203,1.7251,1.7286,1.7292,1.7317,1.7386,1.7417,1.7473,1.7461,1.75,1.7564,1.7546,1.7602,1.7638,1.7668,1.7729,1.773,1.7809,1.7808,1.7868,1.7893,1.794,1.8001,1.8043,1.811,1.812,1.819,1.8276,1.8282,1.8352,1.84,1.8464,1.8526,1.8607,1.8666,1.8737,1.8783,1.887,1.8943,1.9037,1.9067,1.9148,1.923,1.9271,1.9363,1.9456,1.9513,1.9558,1.9612,1.9691,1.9762,1.98,1.9884,1.9933,1.9982,2.0013,2.0076,2.01,2.012,2.0184,2.0201,2.0269,2.0306,2.0338,2.0324,2.0378,2.0363,2.0419,2.047,2.0437,2.0479,2.0494,2.0523,2.0587,2.06,2.0634,2.0639,2.0675,2.0752,2.0787,2.0833,2.0883,2.0915,2.0948,2.1,2.1087,2.1112,2.1168,2.1236,2.1306,2.137,2.1452,2.1515,2.1595,2.165,2.1759,2.1816,2.1881,2.1988,2.2073,2.215,2.2234,2.2314,2.2391,2.2471,2.2577,2.2629,2.2694,2.2803,2.2889,2.2957,2.3028,2.3086,2.3147,2.3202,2.3274,2.3332,2.3373,2.3438,2.348,2.3522,2.3575,2.3591,2.3624,2.3692,2.3757,2.3756,2.3795,2.3808,2.3802,2.3845,2.382,2.3884,2.3897,2.3874,2.3867,2.3911,2.3906,2.3859,2.3872,2.3855,2.3874,2.3849,2.3847,2.386,2.3814,2.3838,2.3783,2.3771,2.3783,2.3746,2.3761,2.3708,2.3721,2.37,2.367,2.3671,2.361,2.3563,2.3576,2.357,2.355,2.3501,2.3479,2.3462,2.3431,2.3444,2.3411,2.3371,2.3379,2.3335,2.3345,2.3334,2.3293,2.3275,2.3257,2.3254,2.3238,2.3235,2.3216,2.3216,2.3197,2.3203,2.3166,2.3181,2.3176,2.316,2.3177,2.3168,2.318,2.3189,2.3215,2.3205,2.3227
E2,East,11.79,1.7012,1.7042,1.7079,1.7082,1.7121,1.7126,1.7175,1.7223,1.7256,1.7271,1.7319,1.7355,1.7348,1.7414,1.7434,1.7462,1.7509,1.7538,1.7574,1.7602,1.7644,1.7707,1.7732,1.7735,1.7776,1.7836,1.7886,1.7905,1.7943,1.8037,1.8041,1.8107,1.8168,1.8198,1.8253,1.8317,1.8372,1.8434,1.8494,1.8571,1.8642,1.8707,1.8756,1.8837,1.8889,1.8953,1.9064,1.9158,1.9249,1.9271,1.9387,1.9463,1.9558,1.9596,1.9682,1.974,1.9791,1.9857,1.993,1.999,2.005,2.0055,2.0135,2.0155,2.0235,2.0265,2.0276,2.0332,2.0364,2.0385,2.0439,2.0437,2.0466,2.0488,2.051,2.0525,2.0542,2.0555,2.06,2.0586,2.0652,2.0675,2.0698,2.0695,2.0755,2.0818,2.0817,2.0852,2.0903,2.092,2.0966,2.0983,2.106,2.1149,2.1167,2.1231,2.129,2.1362,2.1419,2.1488,2.1555,2.1644,2.1717,2.177,2.1879,2.1934,2.2029,2.2111,2.2202,2.2284,2.2366,2.2435,2.2514,2.2619,2.2659,2.2778,2.2842,2.293,2.2993,2.3065,2.3135,2.3205,2.3297,2.3325,2.34,2.3454,2.3492,2.3541,2.3595,2.3654,2.3701,2.3738,2.3772,2.3803,2.3826,2.3836,2.3876,2.3908,2.3935,2.3982,2.3967,2.4003,2.3996,2.4012,2.3981,2.4007,2.3994,2.401,2.4023,2.3994,2.3978,2.3971,2.3976,2.3969,2.3922,2.3937,2.3933,2.3886,2.3902,2.3857,2.3872,2.3852,2.3829,2.3798,2.3763,2.3761,2.3732,2.3697,2.3686,2.3656,2.3628,2.3609,2.358,2.3558,2.3547,2.3504,2.3487,2.3487,2.3445,2.3436,2.3399,2.3385,2.3349,2.3337,2.3331,2.3316,2.3284,2.3288,2.3261,2.3246,2.3231,2.3224,2.3211,2.3215,2.3215,2.3233,2.3231,2.3232,2.3188,2.321,2.3232
E3,East,13.26,1.7,1.7066,1.7066,1.7084,1.709,1.7185,1.7207,1.7238,1.7274,1.7283,1.7316,1.7324,1.7367,1.741,1.7444,1.7443,1.7491,1.7541,1.7596,1.7615,1.7647,1.7709,1.775,1.7769,1.7799,1.7838,1.7876,1.7952,1.8004,1.8026,1.8044,1.8123,1.8157,1.8196,1.8267,1.8343,1.8397,1.8462,1.8505,1.8591,1.8658,1.8713,1.8811,1.8865,1.8924,1.9008,1.9101,1.9164,1.9278,1.931,1.9422,1.9486,1.9589,1.964,1.969,1.9766,1.9846,1.9896,1.9978,2.0032,2.0081,2.0111,2.019,2.024,2.0239,2.031,2.0324,2.0357,2.0376,2.0412,2.0441,2.0456,2.0475,2.0517,2.0529,2.0539,2.0552,2.0571,2.06,2.0603,2.0652,2.0658,2.0696,2.0729,2.0762,2.0772,2.0789,2.0838,2.0867,2.0938,2.0976,2.1009,2.1056,2.1115,2.1178,2.1221,2.1293,2.1354,2.1402,2.149,2.1563,2.1625,2.1699,2.1748,2.1854,2.1931,2.1996,2.2107,2.2163,2.2285,2.2353,2.2411,2.2503,2.2589,2.2662,2.2743,2.2818,2.2913,2.2982,2.3034,2.3117,2.3177,2.324,2.3324,2.335,2.3419,2.351,2.3528,2.3579,2.3621,2.3662,2.3697,2.3764,2.377,2.3802,2.3853,2.3856,2.3901,2.3877,2.3941,2.3934,2.3976,2.3936,2.3965,2.399,2.3985,2.3993,2.3986,2.395,2.3986,2.396,2.3953,2.3943,2.396,2.3933,2.3947,2.3904,2.3893,2.3866,2.3904,2.3871,2.3851,2.3801,2.3815,2.3806,2.3769,2.3758,2.372,2.3731,2.3675,2.3643,2.3635,2.3595,2.3605,2.3584,2.3515,2.35,2.3501,2.3489,2.3433,2.3432,2.3394,2.3385,2.3387,2.3341,2.3344,2.3309,2.3285,2.331,2.3276,2.3261,2.3247,2.3277,2.3216,2.3237,2.3238,2.3233,2.3252,2.3232,2.3228,2.3231
E4,East,9.86,1.7018,1.7045,1.7065,1.7108,1.712,1.7137,1.7189,1.72,1.7227,1.7277,1.7306,1.7353,1.738,1.7411,1.7428,1.7481,1.7531,1.7545,1.7562,1.7627,1.7669,1.7685,1.7698,1.7736,1.7817,1.7822,1.7876,1.7908,1.7976,1.8043,1.8059,1.811,1.8123,1.8187,1.8262,1.8308,1.8345,1.8433,1.8498,1.8547,1.8599,1.8676,1.8727,1.8819,1.8879,1.894,1.9024,1.9082,1.9162,1.9228,1.9284,1.9361,1.9445,1.9501,1.9603,1.9661,1.9755,1.9791,1.9841,1.9896,1.9964,1.9994,2.0062,2.0112,2.0158,2.019,2.0236,2.0279,2.0329,2.031,2.0368,2.0377,2.0403,2.0469,2.0479,2.0511,2.0513,2.0535,2.0579,2.0593,2.0628,2.0705,2.0707,2.074,2.0773,2.0815,2.0854,2.0884,2.0926,2.0995,2.1017,2.1085,2.1118,2.1198,2.1247,2.1322,2.1395,2.1493,2.1559,2.1604,2.1686,2.1776,2.1858,2.1921,2.2009,2.209,2.2158,2.225,2.235,2.244,2.2504,2.258,2.267,2.2753,2.2869,2.2923,2.3018,2.3079,2.3152,2.3238,2.3279,2.3349,2.3429,2.3524,2.3547,2.3619,2.3651,2.3711,2.3754,2.3804,2.3862,2.3866,2.3897,2.3939,2.3971,2.3991,2.3993,2.4022,2.4015,2.4053,2.4038,2.4072,2.4056,2.4062,2.4051,2.4058,2.4055,2.4015,2.3995,2.3991,2.4009,2.3969,2.3977,2.3939,2.3928,2.3926,2.3883,2.3861,2.3854,2.3837,2.3796,2.378,2.3783,2.3719,2.3711,2.3701,2.3641,2.3648,2.3576,2.3577,2.356,2.3533,2.3503,2.3493,2.3445,2.3416,2.3421,2.3389,2.3363,2.3338,2.3336,2.3301,2.327,2.3282,2.3247,2.324,2.3214,2.3222,2.3231,2.3229,2.3194,2.3171,2.3206,2.3201,2.32,2.3192,2.3163,2.3193,2.3183,2.3194,2.3223
E5,East,12.96,1.6989,1.7046,1.7062,1.7086,1.714,1.7156,1.7186,1.7214,1.7227,1.728,1.7292,1.7359,1.7378,1.7402,1.7427,1.7466,1.75,1.7531,1.7546,1.758,1.7653,1.7685,1.7726,1.7778,1.7772,1.7845,1.7867,1.7934,1.7968,1.8017,1.8065,1.8106,1.8157,1.8229,1.8247,1.8338,1.8362,1.8461,1.8519,1.8575,1.8649,1.8735,1.8795,1.8875,1.8948,1.9014,1.9107,1.9171,1.925,1.9314,1.9403,1.9496,1.9549,1.9612,1.9689,1.9767,1.9848,1.9915,1.9981,2.002,2.0093,2.0116,2.0207,2.0224,2.0292,2.0301,2.0374,2.0377,2.0411,2.0424,2.0459,2.0474,2.0472,2.0523,2.0545,2.0566,2.0606,2.0602,2.0623,2.0666,2.0654,2.0714,2.0717,2.079,2.0754,2.0825,2.0837,2.0895,2.0941,2.1011,2.1035,2.1109,2.1148,2.1198,2.1287,2.1353,2.1405,2.1448,2.1521,2.161,2.1687,2.1767,2.184,2.1928,2.2018,2.2093,2.218,2.2243,2.233,2.2411,2.2511,2.2601,2.2659,2.2756,2.2831,2.2907,2.2995,2.3088,2.3152,2.3241,2.3306,2.3362,2.3427,2.3483,2.3547,2.3613,2.368,2.3695,2.3754,2.381,2.3842,2.3874,2.3904,2.3929,2.3962,2.3994,2.4026,2.4036,2.4065,2.4062,2.4086,2.4081,2.4083,2.4106,2.4086,2.4064,2.41,2.4095,2.409,2.4064,2.4074,2.4068,2.4036,2.4019,2.4029,2.3986,2.3993,2.396,2.3969,2.3967,2.3893,2.3893,2.3861,2.3806,2.3819,2.379,2.3761,2.373,2.3727,2.3709,2.3665,2.3649,2.3674,2.3609,2.3603,2.3556,2.3527,2.3509,2.348,2.3429,2.3455,2.3397,2.3394,2.3367,2.3352,2.3316,2.3311,2.3299,2.3276,2.3272,2.326,2.3266,2.3237,2.3233,2.3241,2.3227,2.3249,2.3237,2.3223,2.3247,2.3225
E6,East,12.05,1.6998,1.7038,1.7056,1.7103,1.7099,1.7147,1.7165,1.7231,1.7265,1.7279,1.7299,1.735,1.738,1.7397,1.7429,1.7472,1.7521,1.7558,1.7562,1.7601,1.7673,1.7666,1.7702,1.7771,1.7803,1.7845,1.7837,1.7907,1.7957,1.8018,1.8057,1.8099,1.8142,1.8191,1.8278,1.8322,1.8377,1.8421,1.8484,1.8569,1.8636,1.8721,1.878,1.8848,1.8907,1.8993,1.9092,1.9139,1.9181,1.931,1.9369,1.944,1.9531,1.9574,1.9663,1.9723,1.9837,1.9862,1.9933,1.9973,2.001,2.0059,2.0148,2.0176,2.0215,2.0263,2.0261,2.0288,2.0372,2.0385,2.0412,2.0437,2.0457,2.0462,2.0508,2.052,2.0533,2.0536,2.0567,2.0601,2.0616,2.066,2.066,2.0695,2.0767,2.075,2.0815,2.0837,2.0927,2.0939,2.0963,2.1019,2.1111,2.1154,2.119,2.1246,2.13,2.1397,2.1453,2.1517,2.1605,2.168,2.1725,2.1823,2.193,2.1983,2.2061,2.2134,2.2221,2.2295,2.2397,2.2497,2.2535,2.2629,2.2723,2.2824,2.2892,2.2966,2.304,2.3108,2.3157,2.3247,2.3313,2.3374,2.344,2.3518,2.355,2.3565,2.3612,2.3689,2.3723,2.3739,2.3784,2.3825,2.3857,2.3862,2.3911,2.3943,2.3929,2.3959,2.395,2.3986,2.3976,2.4006,2.3994,2.3989,2.3988,2.3975,2.3981,2.3995,2.3966,2.3964,2.3962,2.3963,2.3927,2.3914,2.3916,2.386,2.3877,2.3839,2.3813,2.3809,2.3805,2.3745,2.3759,2.3746,2.3705,2.3665,2.3641,2.3607,2.3598,2.3592,2.3588,2.3546,2.3542,2.351,2.3485,2.3434,2.3414,2.3386,2.3395,2.3395,2.3297,2.3313,2.3308,2.3269,2.3274,2.3275,2.3266,2.3259,2.3236,2.3221,2.321,2.3218,2.3225,2.3227,2.3204,2.3225,2.3223,2.3228,2.3249
E7,East,10.76,1.7,1.7028,1.7083,1.7066,1.7115,1.7161,1.7185,1.7216,1.7245,1.7251,1.7296,1.7358,1.7371,1.7407,1.7452,1.7462,1.7499,1.7531,1.7555,1.7603,1.7632,1.7675,1.7731,1.7772,1.7795,1.7842,1.7886,1.7901,1.7978,1.801,1.8073,1.8092,1.814,1.8194,1.8253,1.8315,1.8334,1.845,1.8479,1.8557,1.8625,1.8674,1.8733,1.882,1.8861,1.8949,1.9022,1.9109,1.9192,1.9253,1.9324,1.9359,1.9467,1.9529,1.9615,1.9662,1.9722,1.9796,1.9875,1.9921,1.9951,1.9991,2.0074,2.0123,2.0155,2.0202,2.0228,2.0277,2.0291,2.0343,2.0375,2.0393,2.0416,2.0419,2.0445,2.0442,2.0475,2.0525,2.0565,2.0563,2.0599,2.0623,2.0643,2.0677,2.0684,2.076,2.0748,2.0817,2.0867,2.0873,2.0951,2.1017,2.1022,2.1112,2.1171,2.1218,2.13,2.1343,2.1395,2.1495,2.1565,2.1624,2.1705,2.1794,2.1872,2.1913,2.2024,2.2069,2.2179,2.2279,2.235,2.242,2.2493,2.2567,2.2667,2.275,2.282,2.2896,2.2947,2.3031,2.3093,2.3193,2.3248,2.3297,2.333,2.3414,2.3463,2.3542,2.3569,2.3582,2.3651,2.3686,2.3709,2.3763,2.3784,2.3785,2.3833,2.3849,2.3879,2.388,2.3878,2.3901,2.3918,2.3908,2.393,2.3914,2.3941,2.3912,2.3914,2.3908,2.3906,2.3897,2.3886,2.3876,2.3847,2.3844,2.3821,2.3809,2.3773,2.3766,2.3762,2.3736,2.3713,2.3699,2.3684,2.3653,2.3635,2.362,2.3585,2.3579,2.3551,2.3534,2.3499,2.3497,2.3471,2.3447,2.3397,2.3394,2.3366,2.3355,2.3338,2.3331,2.332,2.3291,2.3276,2.3244,2.3223,2.323,2.3241,2.3215,2.3186,2.3197,2.3188,2.3188,2.3179,2.3185,2.3204,2.3192,2.3218,2.3208,2.3246
E8,East,10.67,1.7017,1.7023,1.7075,1.7101,1.7125,1.7172,1.7199,1.7265,1.7255,1.7292,1.7312,1.7354,1.7348,1.7417,1.7416,1.7471,1.7523,1.7547,1.7572,1.765,1.7653,1.7674,1.7691,1.7752,1.7798,1.7825,1.7864,1.7906,1.7951,1.7997,1.8055,1.8097,1.8141,1.818,1.8243,1.8304,1.8379,1.8422,1.8481,1.854,1.8594,1.866,1.8743,1.8817,1.8883,1.8983,1.9036,1.9086,1.9141,1.9213,1.9313,1.9399,1.9472,1.9499,1.9604,1.9662,1.9716,1.9771,1.982,1.9887,1.996,2.0002,2.005,2.0083,2.0115,2.0181,2.0231,2.0253,2.0261,2.03,2.0356,2.0367,2.0387,2.0401,2.0438,2.0473,2.0464,2.0535,2.0538,2.0562,2.0548,2.06,2.0633,2.0653,2.0709,2.0738,2.0759,2.0799,2.0872,2.0899,2.0945,2.0976,2.1034,2.1097,2.1149,2.1215,2.1284,2.1327,2.1398,2.1475,2.154,2.1602,2.1705,2.1756,2.1846,2.1939,2.1982,2.2078,2.2151,2.225,2.2329,2.2406,2.249,2.2566,2.2636,2.2733,2.278,2.2853,2.2936,2.3023,2.3096,2.3155,2.3224,2.3291,2.3339,2.3403,2.3449,2.3487,2.3527,2.3583,2.363,2.3657,2.3712,2.3734,2.3761,2.3794,2.3801,2.3831,2.385,2.382,2.3876,2.3896,2.3885,2.3891,2.3917,2.3887,2.3888,2.3903,2.3881,2.3887,2.3889,2.3887,2.3856,2.385,2.3867,2.3828,2.3796,2.3781,2.3763,2.3755,2.3731,2.3695,2.3725,2.3678,2.3625,2.3622,2.3622,2.3619,2.3558,2.3549,2.3514,2.3499,2.3515,2.3485,2.3448,2.3411,2.3401,2.3381,2.3366,2.3332,2.3347,2.3285,2.3269,2.3249,2.327,2.3223,2.3251,2.3216,2.3194,2.3186,2.3208,2.3197,2.3189,2.3182,2.317,2.3188,2.3205,2.3227,2.3188,2.321,2.3214
E9,East,14.08,1.6992,1.705,1.7079,1.7122,1.7139,1.7177,1.7197,1.7221,1.7252,1.7297,1.7292,1.7334,1.7353,1.7384,1.7446,1.7473,1.7479,1.7549,1.7582,1.7609,1.7636,1.77,1.7729,1.7776,1.7778,1.7836,1.7895,1.7933,1.7987,1.8011,1.8075,1.812,1.8184,1.8232,1.8284,1.8323,1.8404,1.8452,1.8522,1.8572,1.8648,1.8739,1.8813,1.888,1.8953,1.9015,1.9118,1.9212,1.9273,1.935,1.9426,1.9496,1.9556,1.9644,1.9723,1.9817,1.9868,1.9915,1.9987,2.0054,2.0089,2.0134,2.0188,2.0233,2.0276,2.0331,2.0318,2.0387,2.0408,2.0446,2.0471,2.0488,2.0505,2.0478,2.0514,2.0566,2.0562,2.0576,2.0577,2.0633,2.0646,2.067,2.069,2.0723,2.0754,2.0803,2.0811,2.0862,2.0879,2.0934,2.0979,2.1017,2.11,2.1155,2.1217,2.1248,2.133,2.1409,2.1437,2.1532,2.1609,2.1663,2.1752,2.1798,2.1907,2.1976,2.2076,2.2156,2.2246,2.2303,2.2406,2.2503,2.2573,2.2607,2.2714,2.2806,2.2874,2.2948,2.2993,2.3087,2.3179,2.3234,2.3299,2.3366,2.3443,2.3468,2.3536,2.3555,2.3614,2.3679,2.3714,2.3767,2.3795,2.3776,2.3828,2.3863,2.3887,2.3908,2.3934,2.396,2.3966,2.3945,2.3971,2.3966,2.3974,2.4002,2.4006,2.4002,2.4011,2.3975,2.3963,2.3958,2.3967,2.3959,2.3964,2.3931,2.3919,2.3914,2.3924,2.3903,2.3868,2.3865,2.3839,2.3847,2.3819,2.3797,2.3759,2.3733,2.3723,2.3695,2.3692,2.3671,2.3661,2.3621,2.359,2.3542,2.3547,2.3512,2.3486,2.3458,2.3451,2.3408,2.3393,2.3379,2.3378,2.3341,2.3329,2.3327,2.3305,2.3258,2.3255,2.3265,2.3235,2.3238,2.3226,2.3244,2.326,2.3243,2.3249,2.3244,2.3266
E10,East,12.78,1.6979,1.7033,1.7063,1.7104,1.7108,1.7154,1.7201,1.7245,1.723,1.7293,1.73,1.7338,1.736,1.7405,1.743,1.7485,1.7517,1.752,1.7542,1.7606,1.7624,1.7673,1.771,1.7732,1.7788,1.7836,1.7858,1.7904,1.7946,1.7997,1.8048,1.8103,1.8197,1.82,1.8286,1.8325,1.8358,1.846,1.8521,1.8573,1.8631,1.872,1.8774,1.8889,1.8909,1.9011,1.909,1.9148,1.9236,1.9306,1.9362,1.9496,1.9561,1.9584,1.9667,1.9752,1.9814,1.9898,1.9939,1.9975,2.0032,2.0085,2.0183,2.0195,2.0196,2.0292,2.03,2.031,2.0348,2.0399,2.0431,2.0436,2.0463,2.0485,2.0485,2.0493,2.0506,2.0544,2.0565,2.0563,2.0616,2.0621,2.0656,2.0669,2.0708,2.0737,2.0743,2.0776,2.0843,2.0858,2.0928,2.0964,2.1027,2.1072,2.1131,2.1199,2.1237,2.1316,2.1349,2.1446,2.1469,2.1564,2.161,2.1717,2.1777,2.1856,2.1929,2.2022,2.2081,2.2167,2.2256,2.2344,2.2398,2.2485,2.2577,2.2656,2.2714,2.2819,2.2879,2.2938,2.301,2.3077,2.314,2.3244,2.3304,2.3351,2.3384,2.3452,2.348,2.3553,2.36,2.3632,2.3699,2.3693,2.3739,2.3761,2.3796,2.3809,2.3836,2.3897,2.3888,2.3885,2.3911,2.3935,2.3941,2.3937,2.3946,2.3922,2.3947,2.3937,2.3952,2.3939,2.3923,2.3905,2.3904,2.3885,2.3879,2.3898,2.3846,2.3835,2.3815,2.3804,2.3819,2.3768,2.376,2.3771,2.3721,2.3732,2.3706,2.3638,2.3634,2.3615,2.3596,2.3559,2.3533,2.3539,2.3528,2.3479,2.3429,2.3404,2.3417,2.3377,2.336,2.3348,2.3334,2.3295,2.3315,2.3246,2.3289,2.3239,2.3243,2.3259,2.3246,2.3221,2.3218,2.3197,2.3224,2.3228,2.3235,2.321,2.3227
E11,East,11.06,1.699,1.7058,1.7082,1.7108,1.7114,1.7177,1.7188,1.7209,1.7257,1.7265,1.7282,1.7339,1.7378,1.737,1.746,1.7466,1.7493,1.7518,1.7568,1.7608,1.7653,1.7687,1.773,1.7783,1.7808,1.7814,1.7858,1.7904,1.7937,1.8006,1.8065,1.8118,1.8147,1.8199,1.8265,1.8306,1.8385,1.8438,1.8492,1.8576,1.8638,1.8665,1.8755,1.8825,1.8901,1.8997,1.9049,1.9109,1.917,1.9261,1.9309,1.9383,1.9462,1.9523,1.9606,1.9682,1.9732,1.9815,1.9868,1.9936,2.0,2.0035,2.0093,2.0119,2.0157,2.0187,2.023,2.0291,2.0282,2.0336,2.037,2.0361,2.04,2.042,2.0433,2.0468,2.0501,2.0542,2.0545,2.0576,2.0619,2.0619,2.0652,2.0685,2.0702,2.0735,2.0771,2.0838,2.0879,2.0915,2.0935,2.0991,2.1045,2.1092,2.1197,2.1223,2.1277,2.1331,2.1395,2.1458,2.1537,2.1641,2.1663,2.1794,2.184,2.1929,2.2015,2.2071,2.2191,2.2241,2.2324,2.2409,2.2469,2.2552,2.2679,2.2722,2.2798,2.2869,2.2965,2.3015,2.3089,2.3171,2.3225,2.3284,2.3328,2.341,2.3469,2.3513,2.3536,2.3593,2.3647,2.3674,2.3704,2.374,2.3771,2.3794,2.3812,2.3826,2.3853,2.388,2.3884,2.3872,2.3913,2.3898,2.3918,2.3923,2.3904,2.3934,2.3894,2.3894,2.3895,2.3876,2.3897,2.3883,2.387,2.3852,2.3819,2.3822,2.3793,2.3784,2.3772,2.3737,2.3708,2.3702,2.3673,2.3676,2.3659,2.3625,2.3581,2.3588,2.355,2.3553,2.348,2.3502,2.3434,2.3468,2.3416,2.3377,2.3382,2.3329,2.3364,2.3303,2.3298,2.3297,2.3282,2.3271,2.3263,2.3245,2.3242,2.3222,2.3228,2.321,2.3183,2.3205,2.3229,2.3197,2.3197,2.3213,2.3209,2.3202,2.3248
E12,East,11.39,1.6989,1.7021,1.7055,1.7088,1.7139,1.7181,1.719,1.7242,1.7253,1.726,1.7279,1.7347,1.7367,1.7401,1.7437,1.7477,1.7503,1.7557,1.7588,1.7613,1.7639,1.7676,1.7719,1.775,1.7801,1.7829,1.7847,1.7927,1.796,1.7999,1.8051,1.8107,1.8172,1.8217,1.8248,1.8313,1.8374,1.8423,1.8487,1.8559,1.8636,1.8708,1.8772,1.8832,1.8868,1.8971,1.9043,1.9111,1.9197,1.926,1.937,1.9429,1.9496,1.955,1.9623,1.9709,1.9758,1.981,1.9851,1.9953,2.0005,2.0035,2.0103,2.0121,2.0173,2.0187,2.0209,2.0287,2.0299,2.0337,2.0338,2.0368,2.0394,2.0441,2.0436,2.048,2.0499,2.0538,2.0528,2.0569,2.0576,2.06,2.0618,2.0658,2.0691,2.0689,2.0741,2.0789,2.0844,2.0857,2.0907,2.0953,2.0983,2.1055,2.1106,2.1174,2.1219,2.1273,2.1334,2.1396,2.1491,2.1544,2.1613,2.1672,2.1776,2.1836,2.1932,2.1993,2.2079,2.2176,2.2242,2.2323,2.2399,2.2472,2.2552,2.2615,2.2724,2.2796,2.2862,2.293,2.2998,2.3054,2.3128,2.321,2.3236,2.3313,2.3391,2.3421,2.3454,2.3507,2.3576,2.36,2.3623,2.3679,2.3685,2.3732,2.375,2.3792,2.3806,2.3825,2.3858,2.386,2.3874,2.3865,2.3881,2.3854,2.3906,2.3859,2.3875,2.3886,2.3864,2.3879,2.3845,2.3873,2.385,2.3795,2.3824,2.3813,2.3781,2.3788,2.3758,2.3738,2.3708,2.3691,2.3708,2.3679,2.3652,2.364,2.3591,2.3599,2.3571,2.3533,2.3515,2.351,2.3467,2.3453,2.3438,2.3415,2.3394,2.3357,2.3344,2.3346,2.3313,2.3291,2.3273,2.327,2.325,2.3258,2.3233,2.3205,2.3231,2.322,2.3208,2.3198,2.3203,2.3191,2.3194,2.3192,2.3225,2.3222,2.3238
W1,West,12.13,1.6981,1.7024,1.708,1.71,1.7125,1.7178,1.7196,1.7213,1.7263,1.7278,1.7341,1.7334,1.7385,1.737,1.7441,1.7473,1.7475,1.7539,1.7586,1.7642,1.7634,1.768,1.7717,1.7751,1.7795,1.7851,1.7868,1.791,1.7986,1.8004,1.8061,1.8093,1.8165,1.8206,1.8244,1.8321,1.8375,1.8412,1.8518,1.8528,1.8609,1.8697,1.8754,1.8827,1.889,1.8959,1.9041,1.9118,1.9184,1.9273,1.9376,1.9415,1.9487,1.9576,1.9625,1.9708,1.9773,1.9811,1.9883,1.9941,1.9986,2.0021,2.0093,2.0149,2.0189,2.021,2.0224,2.0274,2.0282,2.0331,2.0365,2.0405,2.04,2.0414,2.0457,2.0471,2.0499,2.0484,2.0526,2.0525,2.0578,2.0587,2.0637,2.0646,2.0679,2.0691,2.0738,2.0785,2.0836,2.0867,2.0916,2.096,2.0995,2.1058,2.1127,2.1173,2.1214,2.1303,2.1363,2.1436,2.1514,2.1565,2.1646,2.1728,2.1823,2.1899,2.1953,2.2034,2.2116,2.2201,2.2256,2.2359,2.2407,2.2495,2.2608,2.2643,2.2717,2.2815,2.2881,2.2935,2.3013,2.3099,2.3177,2.3204,2.3254,2.3321,2.3379,2.3438,2.3461,2.3508,2.3548,2.3596,2.3607,2.3672,2.3689,2.3726,2.3759,2.3797,2.3784,2.3809,2.3804,2.3852,2.3845,2.3833,2.3818,2.3863,2.3852,2.3869,2.3867,2.3855,2.3868,2.3848,2.3845,2.3857,2.3827,2.3812,2.3808,2.3788,2.3787,2.3771,2.3749,2.3726,2.3716,2.369,2.3676,2.3679,2.3662,2.3619,2.36,2.3583,2.3556,2.3541,2.352,2.3481,2.3475,2.3448,2.3422,2.3449,2.3394,2.3386,2.3372,2.3355,2.3319,2.3288,2.3294,2.3256,2.3252,2.3236,2.3233,2.3233,2.3198,2.3218,2.3205,2.3203,2.3212,2.3186,2.3204,2.3214,2.3215,2.3225,2.3193
W2,West,9.72,1.6985,1.7043,1.7067,1.7103,1.711,1.7167,1.7218,1.722,1.7247,1.7258,1.7306,1.7351,1.7365,1.7409,1.7472,1.7484,1.7513,1.7519,1.7557,1.7636,1.7631,1.7672,1.7734,1.7712,1.779,1.7825,1.7856,1.7919,1.7949,1.7989,1.8048,1.8084,1.8144,1.8169,1.8248,1.8265,1.8336,1.8401,1.8441,1.8532,1.8582,1.8644,1.8741,1.8767,1.8866,1.8933,1.8984,1.9055,1.9141,1.9212,1.9252,1.93,1.9415,1.9476,1.9528,1.9594,1.9642,1.9723,1.9785,1.9851,1.9888,1.9945,2.0007,2.0041,2.0097,2.0167,2.0183,2.0204,2.0241,2.0234,2.0303,2.0329,2.0357,2.0395,2.0418,2.0417,2.0463,2.0492,2.051,2.0559,2.0564,2.0592,2.061,2.0648,2.0692,2.0707,2.0769,2.0781,2.0854,2.0898,2.0926,2.0959,2.1077,2.1063,2.1161,2.1217,2.1299,2.1345,2.1387,2.1496,2.1556,2.1642,2.1696,2.1795,2.1865,2.193,2.2015,2.2086,2.2189,2.2254,2.2338,2.2412,2.2499,2.257,2.2658,2.2756,2.283,2.2861,2.2948,2.2995,2.3085,2.3167,2.3239,2.3277,2.3357,2.3389,2.3456,2.3491,2.3551,2.358,2.36,2.3661,2.3707,2.3732,2.3769,2.3802,2.3802,2.3824,2.3862,2.3836,2.3851,2.3863,2.3891,2.3882,2.385,2.3873,2.3875,2.3869,2.3874,2.3859,2.3828,2.383,2.3844,2.3796,2.3814,2.3797,2.3774,2.376,2.3709,2.3722,2.3672,2.367,2.3661,2.3654,2.3622,2.3601,2.3597,2.3564,2.3522,2.3492,2.3509,2.3479,2.3453,2.3411,2.3381,2.3381,2.3349,2.3343,2.3315,2.3285,2.326,2.3264,2.3251,2.3256,2.3222,2.3218,2.3174,2.3214,2.3182,2.3192,2.3188,2.3154,2.3176,2.3166,2.3176,2.3156,2.3153,2.317,2.3183,2.3203,2.3229
W3,West,12.82,1.7007,1.7009,1.7071,1.7064,1.7117,1.7144,1.7198,1.7206,1.7264,1.7257,1.7328,1.7352,1.7384,1.7404,1.7451,1.7488,1.7506,1.7552,1.7562,1.7601,1.7643,1.7683,1.7732,1.7771,1.7772,1.783,1.7875,1.7878,1.7953,1.7997,1.8053,1.8097,1.8159,1.8177,1.8257,1.8309,1.8374,1.8443,1.8514,1.8577,1.8621,1.8698,1.8785,1.8854,1.8913,1.9025,1.9061,1.9142,1.9208,1.9311,1.9368,1.9438,1.9509,1.9609,1.9675,1.9729,1.9813,1.9843,1.991,1.9975,2.0014,2.0103,2.0128,2.0193,2.0201,2.0256,2.0285,2.032,2.0342,2.0378,2.0407,2.0428,2.0452,2.0446,2.0494,2.0487,2.0505,2.0565,2.0545,2.0554,2.056,2.0611,2.0642,2.0675,2.0702,2.0718,2.0734,2.0814,2.0838,2.0897,2.0922,2.0951,2.1031,2.1091,2.1088,2.1197,2.1236,2.13,2.1351,2.1425,2.1529,2.1583,2.1636,2.1732,2.1793,2.186,2.1928,2.2029,2.209,2.2204,2.2243,2.2339,2.2444,2.2515,2.26,2.2662,2.2752,2.2818,2.2903,2.2936,2.3022,2.3115,2.3164,2.3231,2.3299,2.3342,2.3381,2.3435,2.3512,2.3554,2.3559,2.3579,2.3648,2.3695,2.3732,2.375,2.3778,2.3784,2.3824,2.3844,2.3853,2.3849,2.386,2.3873,2.3891,2.3871,2.389,2.3889,2.3892,2.3879,2.3889,2.3878,2.3867,2.3849,2.3848,2.3834,2.3824,2.3815,2.3803,2.3799,2.3798,2.375,2.3773,2.3718,2.3722,2.3669,2.367,2.3682,2.3622,2.3623,2.3634,2.3604,2.3554,2.353,2.352,2.3492,2.3486,2.3439,2.3413,2.3413,2.3407,2.3351,2.3346,2.3297,2.3347,2.33,2.3312,2.3265,2.3265,2.3243,2.3251,2.321,2.3217,2.3216,2.3198,2.3217,2.3209,2.3239,2.3206,2.3217,2.3222
W4,West,9.8,1.6995,1.7038,1.7084,1.7083,1.7131,1.7166,1.7197,1.7202,1.7244,1.7267,1.7307,1.7338,1.7354,1.7408,1.7439,1.7438,1.7505,1.7549,1.76,1.7586,1.7638,1.7684,1.7729,1.7727,1.7794,1.7824,1.7848,1.7896,1.799,1.8004,1.8048,1.8086,1.8151,1.8196,1.8228,1.8293,1.8369,1.8394,1.8455,1.856,1.8621,1.8648,1.872,1.8802,1.885,1.894,1.9017,1.9074,1.9142,1.9223,1.928,1.9382,1.9419,1.9504,1.9569,1.9653,1.9703,1.9744,1.9819,1.9886,1.9963,1.9968,2.0044,2.007,2.0101,2.0165,2.0169,2.0224,2.0254,2.0308,2.0318,2.0373,2.0391,2.0394,2.0431,2.0455,2.0469,2.0498,2.0547,2.0526,2.0609,2.0624,2.0636,2.0674,2.0698,2.0732,2.0776,2.0809,2.0857,2.09,2.0943,2.0999,2.1057,2.1083,2.1163,2.1216,2.1273,2.1349,2.1382,2.1479,2.1522,2.1634,2.1679,2.1787,2.1851,2.1933,2.2029,2.21,2.2154,2.2243,2.2315,2.242,2.248,2.2565,2.267,2.2744,2.2802,2.2883,2.2945,2.3026,2.3093,2.3138,2.3202,2.3286,2.3324,2.3409,2.3437,2.3504,2.3568,2.3603,2.3637,2.3675,2.3708,2.3771,2.3765,2.3848,2.383,2.3831,2.388,2.3887,2.3906,2.3902,2.392,2.393,2.3949,2.3914,2.3903,2.3903,2.3872,2.3866,2.3891,2.3881,2.3856,2.3823,2.3835,2.3815,2.3807,2.378,2.3766,2.3776,2.3697,2.3695,2.3694,2.3678,2.3647,2.362,2.3608,2.3593,2.3545,2.3531,2.3512,2.3498,2.3463,2.3432,2.3392,2.3398,2.3389,2.3384,2.3346,2.3308,2.3317,2.3284,2.3258,2.3259,2.3209,2.3216,2.323,2.3212,2.3211,2.3197,2.3181,2.3164,2.3156,2.317,2.3165,2.3179,2.3143,2.3202,2.3202,2.3214,2.3228
W5,West,12.93,1.6998,1.7036,1.7086,1.7107,1.7124,1.7137,1.7186,1.7199,1.7253,1.729,1.7306,1.7307,1.7407,1.7407,1.7451,1.7496,1.7505,1.7556,1.7559,1.7603,1.7665,1.7687,1.7724,1.7769,1.7795,1.7839,1.7868,1.7949,1.7972,1.8013,1.8053,1.8098,1.8148,1.8212,1.8282,1.8336,1.8398,1.843,1.8513,1.8573,1.865,1.8702,1.8756,1.8826,1.8909,1.8991,1.9068,1.9133,1.9228,1.9282,1.935,1.9457,1.953,1.959,1.9664,1.9735,1.98,1.9843,1.9925,1.9978,2.0041,2.0071,2.0149,2.0166,2.0195,2.0281,2.0281,2.0332,2.0316,2.035,2.0401,2.0396,2.0413,2.0444,2.0476,2.0475,2.0482,2.0545,2.0543,2.0579,2.0578,2.059,2.0609,2.0642,2.0673,2.0696,2.0747,2.0793,2.0817,2.0884,2.089,2.0952,2.0992,2.1016,2.1115,2.1155,2.1216,2.1278,2.1344,2.1395,2.1481,2.1543,2.1634,2.1666,2.1761,2.1792,2.1925,2.1961,2.2055,2.2155,2.2222,2.2308,2.2398,2.249,2.2536,2.2647,2.27,2.2793,2.2828,2.2907,2.2986,2.307,2.3101,2.319,2.3228,2.3293,2.3368,2.339,2.3411,2.349,2.3565,2.3587,2.3612,2.3675,2.3706,2.37,2.3762,2.3781,2.3801,2.3817,2.3835,2.3833,2.3827,2.3871,2.3875,2.3868,2.3862,2.3882,2.3872,2.3866,2.3893,2.388,2.3889,2.3844,2.3863,2.3844,2.3845,2.3832,2.3824,2.3816,2.3801,2.3773,2.3761,2.372,2.3704,2.3686,2.37,2.3667,2.365,2.363,2.3593,2.3581,2.3545,2.3579,2.352,2.3511,2.3499,2.3451,2.3432,2.3397,2.3384,2.3342,2.335,2.3337,2.3288,2.3281,2.3279,2.3287,2.325,2.3223,2.3248,2.3222,2.3227,2.3227,2.3191,2.3209,2.3207,2.3227,2.3228,2.3211,2.3264
W6,West,10.33,1.7003,1.7019,1.7065,1.7085,1.7125,1.7174,1.7202,1.7195,1.7243,1.7282,1.7307,1.7372,1.7354,1.742,1.7434,1.7463,1.7498,1.7531,1.7588,1.7607,1.7608,1.7687,1.7701,1.7729,1.7793,1.7843,1.7894,1.795,1.7966,1.8016,1.8056,1.8093,1.8137,1.8181,1.8245,1.8309,1.8384,1.8425,1.8466,1.8555,1.858,1.8648,1.8748,1.881,1.8871,1.8929,1.9026,1.9113,1.9149,1.9208,1.9265,1.936,1.9446,1.9493,1.9595,1.961,1.9709,1.9751,1.9811,1.9894,1.9933,1.9963,2.0004,2.0077,2.0082,2.0163,2.0198,2.0239,2.0267,2.0275,2.0285,2.0333,2.0373,2.0397,2.0417,2.0433,2.0469,2.0488,2.0481,2.0526,2.052,2.0578,2.0582,2.0636,2.0685,2.069,2.0757,2.0781,2.0802,2.0859,2.0882,2.0955,2.1013,2.1068,2.1082,2.1157,2.1218,2.1291,2.1375,2.1407,2.148,2.1562,2.1595,2.169,2.1761,2.1849,2.1918,2.2018,2.2082,2.2171,2.2252,2.234,2.2399,2.2465,2.2555,2.2598,2.2712,2.2785,2.2867,2.2937,2.3023,2.308,2.3153,2.3191,2.3238,2.3304,2.3357,2.3427,2.3466,2.351,2.3544,2.3596,2.3637,2.3652,2.3701,2.3716,2.3726,2.3754,2.3777,2.3798,2.3787,2.3826,2.3821,2.3807,2.3821,2.3828,2.3849,2.384,2.3834,2.3804,2.3804,2.3793,2.3789,2.3807,2.378,2.3796,2.3771,2.3762,2.3744,2.3734,2.369,2.3669,2.3648,2.3635,2.3628,2.3606,2.3553,2.3551,2.354,2.3515,2.3496,2.3482,2.3462,2.3422,2.3419,2.3396,2.337,2.3369,2.3309,2.3317,2.3293,2.3287,2.3247,2.3231,2.3234,2.3223,2.322,2.3225,2.3219,2.3194,2.3178,2.3169,2.3189,2.3167,2.3175,2.3167,2.3153,2.3174,2.3211,2.3206,2.3201
W7,West,12.41,1.7003,1.7037,1.7062,1.7087,1.7107,1.7126,1.7187,1.7228,1.7251,1.7278,1.7307,1.7364,1.7368,1.7412,1.7447,1.7458,1.7496,1.7533,1.7568,1.7602,1.7644,1.767,1.7694,1.7749,1.7763,1.7829,1.7885,1.7918,1.7947,1.8006,1.8058,1.8123,1.8189,1.8173,1.8281,1.8354,1.8372,1.8444,1.8539,1.8584,1.8672,1.873,1.8799,1.8843,1.896,1.9034,1.9106,1.9194,1.9246,1.9322,1.9394,1.9511,1.9549,1.9616,1.9705,1.9774,1.9836,1.9891,1.9967,2.0033,2.0052,2.0111,2.0162,2.0249,2.0276,2.0312,2.0362,2.0369,2.0403,2.043,2.0471,2.0479,2.0507,2.0527,2.0549,2.0575,2.0608,2.058,2.066,2.0664,2.0663,2.0682,2.0735,2.0737,2.0768,2.0797,2.0848,2.0858,2.0913,2.0981,2.0993,2.1043,2.1123,2.1152,2.1202,2.1275,2.1322,2.1381,2.1474,2.1539,2.1577,2.1664,2.177,2.1839,2.1911,2.2019,2.2064,2.2155,2.223,2.2327,2.2391,2.2472,2.2554,2.2671,2.2715,2.2792,2.287,2.2978,2.3045,2.3121,2.321,2.3287,2.3344,2.3403,2.3453,2.3511,2.3566,2.3644,2.3684,2.373,2.3785,2.3819,2.3828,2.3883,2.3919,2.3937,2.3984,2.3996,2.4035,2.4032,2.4041,2.4059,2.4065,2.4065,2.4107,2.4077,2.4074,2.4085,2.4082,2.4065,2.4066,2.4038,2.4027,2.4037,2.4029,2.3978,2.398,2.3991,2.3947,2.3938,2.3935,2.3888,2.3872,2.3844,2.3834,2.3818,2.3754,2.3733,2.3749,2.3713,2.3704,2.3655,2.363,2.3615,2.3587,2.3548,2.352,2.3507,2.3434,2.3462,2.3428,2.3398,2.3387,2.3377,2.3317,2.3321,2.3308,2.3279,2.3252,2.3266,2.3268,2.3251,2.3218,2.3233,2.324,2.3214,2.3242,2.3212,2.3219,2.3239,2.3247
W8,West,9.33,1.7013,1.7027,1.7051,1.7088,1.7144,1.7148,1.72,1.7223,1.7224,1.7271,1.732,1.7369,1.7388,1.7385,1.7476,1.7488,1.748,1.7543,1.7582,1.7596,1.7626,1.7668,1.7716,1.7747,1.7773,1.7841,1.7864,1.7892,1.7969,1.8007,1.8064,1.8121,1.8158,1.8196,1.8244,1.8297,1.8334,1.8421,1.8484,1.8558,1.8608,1.8668,1.8749,1.88,1.8877,1.894,1.9038,1.9094,1.9165,1.9238,1.9293,1.9386,1.9453,1.9536,1.9594,1.9666,1.9688,1.9792,1.9849,1.9933,1.9962,1.9994,2.0027,2.0113,2.0162,2.0172,2.018,2.0249,2.0307,2.0343,2.0379,2.0406,2.0413,2.0429,2.0491,2.0501,2.0523,2.0548,2.0569,2.056,2.0618,2.0648,2.0677,2.0733,2.0753,2.0782,2.0785,2.087,2.0902,2.0937,2.0994,2.1033,2.1102,2.1156,2.1214,2.1257,2.1341,2.1406,2.1468,2.1563,2.1638,2.1716,2.1732,2.1853,2.1951,2.2046,2.2085,2.2183,2.2265,2.2334,2.2431,2.2493,2.2596,2.2684,2.277,2.2825,2.2908,2.297,2.3081,2.3155,2.3213,2.3286,2.3354,2.3429,2.3493,2.3532,2.3568,2.3671,2.3687,2.3727,2.3788,2.3823,2.3854,2.3911,2.391,2.3943,2.3976,2.3969,2.4008,2.4011,2.3978,2.4027,2.4037,2.4055,2.4033,2.4043,2.4025,2.4023,2.3979,2.3978,2.3978,2.3968,2.3946,2.3923,2.3918,2.3877,2.3875,2.3848,2.3833,2.38,2.3803,2.3806,2.3752,2.3716,2.3689,2.3679,2.3659,2.3645,2.3588,2.3592,2.3534,2.3498,2.3492,2.3478,2.3459,2.3417,2.3405,2.3391,2.336,2.3355,2.3314,2.33,2.3265,2.3252,2.3243,2.3233,2.322,2.3233,2.3215,2.3178,2.3181,2.319,2.3156,2.318,2.3189,2.3166,2.3164,2.3187,2.3214,2.3222,2.3208
W9,West,10.31,1.7011,1.702,1.7052,1.7084,1.7113,1.7155,1.7183,1.7202,1.7265,1.7283,1.7303,1.7331,1.7353,1.7404,1.7445,1.7457,1.753,1.7521,1.759,1.7627,1.7635,1.77,1.7717,1.7765,1.7776,1.7858,1.7866,1.7933,1.7962,1.8007,1.8067,1.8109,1.8139,1.8203,1.825,1.8318,1.8341,1.843,1.8483,1.8547,1.8612,1.8697,1.8739,1.8812,1.8885,1.8962,1.9013,1.9081,1.9144,1.9251,1.9324,1.9391,1.9484,1.9513,1.9609,1.9662,1.9744,1.9793,1.9848,1.991,1.9936,2.0006,2.0054,2.0086,2.0148,2.0167,2.0216,2.0237,2.0284,2.0321,2.0338,2.0372,2.0382,2.0421,2.0461,2.0478,2.0491,2.0507,2.0535,2.055,2.0611,2.0628,2.0623,2.0682,2.0722,2.0759,2.0772,2.0815,2.0888,2.0928,2.0963,2.1025,2.1067,2.1121,2.1182,2.124,2.1286,2.1376,2.1469,2.1515,2.1568,2.1659,2.1744,2.1795,2.1887,2.1926,2.2018,2.2119,2.2196,2.2281,2.2378,2.246,2.2554,2.2642,2.271,2.2758,2.2835,2.2901,2.3035,2.3062,2.3145,2.3223,2.3286,2.3314,2.3376,2.344,2.3524,2.3517,2.3595,2.3646,2.3658,2.3715,2.3736,2.3777,2.3802,2.3859,2.3858,2.3868,2.3888,2.3907,2.3942,2.3958,2.3932,2.3961,2.3931,2.3944,2.3937,2.3898,2.3934,2.391,2.3895,2.3898,2.3893,2.3886,2.3865,2.3844,2.3848,2.3812,2.3799,2.3767,2.3763,2.3734,2.3712,2.3711,2.3664,2.3665,2.3638,2.3583,2.3583,2.3551,2.355,2.3512,2.3509,2.3487,2.3457,2.3428,2.3421,2.339,2.3368,2.3326,2.3338,2.3303,2.3259,2.3274,2.3257,2.3196,2.3232,2.3221,2.3238,2.3199,2.3206,2.3171,2.3176,2.3181,2.3176,2.3155,2.3199,2.3175,2.3202,2.3205,2.3201
W10,West,10.7,1.6988,1.7052,1.7032,1.7107,1.7137,1.7141,1.7167,1.7216,1.7267,1.7274,1.7313,1.7333,1.7388,1.7401,1.747,1.7467,1.7482,1.7527,1.7574,1.7591,1.7656,1.767,1.7687,1.7762,1.7781,1.7854,1.7873,1.7928,1.7956,1.8008,1.8036,1.8116,1.8149,1.8197,1.8232,1.8314,1.8377,1.8417,1.8487,1.8563,1.8629,1.8659,1.8737,1.8853,1.889,1.8934,1.9017,1.9117,1.9154,1.9242,1.9305,1.9421,1.9467,1.9539,1.9612,1.9649,1.9769,1.9799,1.9889,1.9889,1.9978,2.0022,2.0047,2.0093,2.0134,2.0205,2.0258,2.0268,2.0304,2.0335,2.0352,2.0403,2.0414,2.0457,2.0457,2.0451,2.0483,2.0528,2.0534,2.057,2.0596,2.0648,2.0635,2.0703,2.072,2.0754,2.078,2.0831,2.0854,2.0912,2.0976,2.1011,2.1066,2.11,2.1184,2.1245,2.1312,2.136,2.1409,2.1494,2.1583,2.1654,2.1742,2.1782,2.1894,2.192,2.2011,2.2123,2.2221,2.2267,2.2379,2.2459,2.2534,2.258,2.2685,2.276,2.2846,2.2933,2.2973,2.3049,2.3155,2.3204,2.3261,2.3333,2.3384,2.3433,2.3503,2.3565,2.3604,2.3667,2.3676,2.3737,2.3761,2.3776,2.3813,2.3825,2.3868,2.3866,2.3878,2.3895,2.3919,2.3912,2.3897,2.3923,2.3928,2.3913,2.3937,2.3943,2.394,2.3937,2.39,2.39,2.3908,2.3906,2.3884,2.3855,2.3844,2.383,2.3804,2.3794,2.3746,2.3755,2.3724,2.371,2.3669,2.3677,2.3653,2.3637,2.3603,2.357,2.3534,2.3534,2.3477,2.3484,2.3472,2.3447,2.3431,2.3408,2.3338,2.3338,2.3375,2.3323,2.3311,2.3297,2.3278,2.3252,2.3251,2.3222,2.321,2.3182,2.3207,2.3213,2.3195,2.3187,2.3191,2.3177,2.3186,2.3171,2.3216,2.3213,2.3221
W11,West,10.04,1.701,1.7035,1.7048,1.7086,1.7114,1.7157,1.719,1.7205,1.7254,1.7278,1.7275,1.7345,1.7386,1.7391,1.7442,1.7458,1.7496,1.7518,1.7569,1.7603,1.7641,1.766,1.7702,1.7746,1.7803,1.784,1.7851,1.7904,1.7959,1.8003,1.806,1.8109,1.8142,1.8184,1.8252,1.832,1.8391,1.8445,1.8504,1.8542,1.8616,1.8668,1.8751,1.8826,1.8861,1.8964,1.9031,1.9078,1.9192,1.9248,1.9292,1.9405,1.9461,1.9519,1.9604,1.9657,1.9727,1.9797,1.9872,1.9924,1.9942,1.9999,2.0058,2.0131,2.0126,2.0178,2.0207,2.0259,2.0282,2.0342,2.038,2.0387,2.0396,2.0425,2.0449,2.0487,2.0517,2.0517,2.0554,2.0596,2.0612,2.0637,2.0659,2.0694,2.0751,2.0789,2.0812,2.0869,2.091,2.0999,2.1011,2.1048,2.1097,2.1147,2.1208,2.1292,2.135,2.1436,2.1496,2.1576,2.1626,2.1691,2.1784,2.1882,2.1949,2.2029,2.2094,2.2167,2.2271,2.2352,2.2433,2.2518,2.2595,2.2695,2.272,2.2827,2.2898,2.3001,2.3066,2.3167,2.3216,2.3277,2.3341,2.3416,2.3475,2.3509,2.3546,2.3616,2.3707,2.3715,2.3782,2.3783,2.384,2.3875,2.3894,2.3907,2.3909,2.3905,2.3962,2.3952,2.3982,2.4001,2.3985,2.4021,2.4008,2.3985,2.3988,2.3963,2.3979,2.3963,2.3964,2.3926,2.3923,2.3892,2.3903,2.387,2.386,2.3848,2.3818,2.3781,2.3786,2.3759,2.3738,2.3706,2.3683,2.3703,2.3614,2.3626,2.3568,2.3574,2.3585,2.3528,2.3509,2.3469,2.3446,2.343,2.339,2.3398,2.3343,2.3323,2.3349,2.3308,2.3288,2.3285,2.3266,2.3253,2.3235,2.3237,2.32,2.3205,2.321,2.3198,2.3193,2.3146,2.3162,2.3203,2.3193,2.3194,2.319,2.3202,2.3225
W12,West,12.36,1.7016,1.7024,1.7087,1.7088,1.7123,1.7169,1.7177,1.7202,1.7246,1.7272,1.7302,1.735,1.7358,1.7393,1.7447,1.7454,1.7513,1.7528,1.7573,1.7587,1.7652,1.7684,1.772,1.7756,1.7779,1.7837,1.7884,1.7925,1.7984,1.7998,1.8038,1.8118,1.8182,1.8242,1.8235,1.8315,1.8403,1.8431,1.8508,1.8572,1.8608,1.8714,1.8759,1.8845,1.8928,1.8977,1.9025,1.9123,1.9212,1.9273,1.9345,1.9451,1.9516,1.955,1.9657,1.9714,1.9769,1.9816,1.9923,1.9967,2.0008,2.0086,2.0123,2.0155,2.0206,2.0237,2.0279,2.0303,2.034,2.0349,2.0384,2.0395,2.0432,2.0477,2.0479,2.0482,2.0516,2.0547,2.0538,2.0582,2.0601,2.0621,2.0631,2.068,2.0702,2.0724,2.0761,2.0795,2.0867,2.089,2.0927,2.0962,2.1013,2.1065,2.1118,2.119,2.126,2.1291,2.137,2.1454,2.1527,2.1582,2.1654,2.1725,2.1821,2.1909,2.1989,2.2055,2.2143,2.2185,2.2288,2.2378,2.2445,2.2531,2.2618,2.2663,2.2775,2.2821,2.2886,2.3004,2.3043,2.3101,2.3151,2.3216,2.3313,2.3327,2.3386,2.3436,2.3507,2.3545,2.3609,2.3649,2.3664,2.3738,2.3722,2.3753,2.3789,2.383,2.3802,2.3847,2.3889,2.3878,2.3888,2.3878,2.3906,2.3909,2.3913,2.3893,2.3894,2.3906,2.3878,2.3882,2.3863,2.3873,2.3872,2.3862,2.3848,2.383,2.3794,2.3757,2.3777,2.3762,2.3756,2.3721,2.3702,2.368,2.3677,2.3672,2.364,2.3604,2.3586,2.3571,2.3545,2.3511,2.3538,2.3486,2.3454,2.3444,2.3424,2.3397,2.3372,2.3367,2.3331,2.3299,2.329,2.3285,2.3277,2.3281,2.3263,2.3237,2.3246,2.3214,2.3195,2.3204,2.3204,2.3225,2.3203,2.3229,2.322,2.3241,2.3244
