sample,site,protein,850,851,852,853,854,855,856,857,858,859,860,861,862,863,864,865,866,867,868,869,870,871,872,873,874,875,876,877,878,879,880,881,882,883,884,885,886,887,888,889,890,891,892,893,894,895,896,897,898,899,900,901,902,903,904,905,906,907,908,909,910,911,912,913,914,915,916,917,918,919,920,921,922,923,924,925,926,927,928,929,930,931,932,933,934,935,936,937,938,939,940,941,942,943,944,945,946,947,948,949,950,951,952,953,954,955,956,957,958,959,960,961,962,963,964,965,966,967,968,969,970,971,972,973,974,975,976,977,978,979,980,981,982,983,984,985,986,987,988,989,990,991,992,993,994,995,996,997,998,999,1000,1001,1002,1003,1004,1005,1006,1007,1008,1009,1010,1011,1012,1013,1014,1015,1016,1017,1018,1019,1020,1021,1022,1023,1024,1025,1026,1027,1028,1029,1030,1031,1032,1033,1034,1035,1036,1037,1038,1039,1040,1041,1042,1043,1044,1045,1046,1047,1048,1049,1050
t1,North,,1.7002,1.703,1.7062,1.709,1.7122,1.7151,1.7184,1.7216,1.7243,1.728,1.7307,1.7343,1.7372,1.7407,1.7436,1.7471,1.7503,1.7532,1.7573,1.7605,1.764,1.7679,1.7713,1.7753,1.7793,1.7827,1.7869,1.7911,1.7953,1.7995,1.8048,1.8093,1.8149,1.8193,1.8251,1.8301,1.8362,1.8424,1.8481,1.8547,1.8609,1.8678,1.8751,1.882,1.8895,1.8972,1.9047,1.9121,1.9205,1.9282,1.9364,1.9442,1.9521,1.9603,1.9677,1.9752,1.9826,1.9887,1.9949,2.0007,2.0066,2.0115,2.0161,2.0201,2.0237,2.0272,2.0301,2.0328,2.0342,2.0363,2.0387,2.0406,2.0424,2.0441,2.0458,2.0478,2.0492,2.0511,2.0538,2.0557,2.058,2.0611,2.0636,2.067,2.0692,2.0735,2.0772,2.0811,2.0848,2.0897,2.0942,2.0993,2.1043,2.1097,2.1158,2.1221,2.1282,2.1343,2.1407,2.1483,2.1555,2.1625,2.1708,2.1778,2.1851,2.1937,2.2018,2.2098,2.2174,2.2262,2.2337,2.2422,2.2499,2.2581,2.2661,2.2734,2.2814,2.2891,2.2956,2.3027,2.3093,2.3164,2.3223,2.3284,2.3342,2.3396,2.345,2.3494,2.354,2.3589,2.3632,2.3658,2.3694,2.3734,2.3758,2.3779,2.3802,2.3817,2.3836,2.3852,2.3866,2.3872,2.3876,2.3885,2.389,2.3887,2.3881,2.388,2.3881,2.3873,2.3864,2.3853,2.3849,2.3837,2.3826,2.3808,2.3794,2.378,2.3764,2.3748,2.3726,2.3711,2.3693,2.3671,2.3648,2.3633,2.3613,2.3594,2.3576,2.3549,2.3532,2.351,2.3485,2.3466,2.3445,2.3427,2.3399,2.3382,2.3367,2.3347,2.3326,2.3312,2.3289,2.3277,2.326,2.3243,2.3236,2.3223,2.3214,2.3206,2.3193,2.3193,2.3194,2.3185,2.3191,2.319,2.3187,2.3192,2.3206,2.3211,2.3218
t2,South,,1.6996,1.703,1.7062,1.7091,1.7124,1.715,1.7189,1.7217,1.7247,1.7272,1.7308,1.7344,1.7369,1.7405,1.7433,1.7472,1.7505,1.7533,1.7574,1.7608,1.7641,1.7676,1.7715,1.7745,1.7789,1.7825,1.7872,1.7905,1.7954,1.7997,1.8051,1.8093,1.8139,1.8193,1.8249,1.8301,1.8355,1.8416,1.8478,1.8538,1.8605,1.8675,1.874,1.8804,1.8883,1.8964,1.9038,1.9109,1.9196,1.9273,1.9351,1.9426,1.9511,1.9579,1.9663,1.9732,1.9803,1.987,1.9933,1.9992,2.0051,2.0099,2.0145,2.0184,2.0224,2.0255,2.0292,2.0313,2.0334,2.036,2.0379,2.0404,2.0419,2.0441,2.0459,2.0478,2.0501,2.0524,2.0543,2.0573,2.06,2.0626,2.0651,2.0685,2.0723,2.0761,2.0799,2.0844,2.089,2.0931,2.0981,2.1032,2.1094,2.1147,2.1207,2.1275,2.1337,2.141,2.1476,2.1542,2.1623,2.1698,2.1773,2.1857,2.1936,2.2022,2.21,2.219,2.2272,2.2343,2.2429,2.2515,2.2591,2.2674,2.2758,2.2831,2.2908,2.2983,2.3056,2.3123,2.3196,2.3259,2.3322,2.3379,2.3431,2.3486,2.354,2.3586,2.3629,2.3676,2.3704,2.3744,2.378,2.3806,2.3827,2.3849,2.3869,2.3889,2.3902,2.3909,2.3921,2.3926,2.3927,2.3921,2.393,2.3921,2.3919,2.3918,2.39,2.3903,2.3889,2.3881,2.3862,2.3843,2.3838,2.3815,2.3797,2.3781,2.3762,2.3742,2.3727,2.3704,2.3693,2.3664,2.3647,2.3623,2.3595,2.3581,2.3561,2.354,2.3516,2.3491,2.3469,2.3449,2.3426,2.3403,2.3382,2.3365,2.3345,2.3326,2.3307,2.3293,2.3272,2.326,2.3251,2.3233,2.3227,2.3217,2.3203,2.32,2.319,2.3181,2.3175,2.3177,2.3181,2.3179,2.3182,2.3186,2.3196,2.32,2.3211
t3,North,,1.7001,1.7031,1.7065,1.7094,1.7126,1.7155,1.7187,1.7215,1.7248,1.7282,1.7304,1.7347,1.7373,1.7406,1.7438,1.7473,1.7497,1.753,1.7573,1.7606,1.7637,1.7679,1.7719,1.7754,1.7784,1.7824,1.7871,1.7908,1.7958,1.8,1.8047,1.8091,1.8141,1.8198,1.8246,1.83,1.8359,1.8413,1.8475,1.854,1.8599,1.867,1.8737,1.8807,1.8874,1.8945,1.9017,1.9087,1.916,1.9228,1.9303,1.938,1.9448,1.9519,1.9583,1.9643,1.971,1.9777,1.9832,1.9881,1.9933,1.999,2.0033,2.0079,2.0123,2.0157,2.0198,2.0227,2.0259,2.028,2.0319,2.0337,2.0362,2.0386,2.0402,2.0428,2.0448,2.0474,2.0495,2.0523,2.0543,2.057,2.0596,2.0618,2.0658,2.0683,2.0719,2.0758,2.0799,2.0843,2.0886,2.093,2.0983,2.1034,2.1093,2.1149,2.1205,2.1277,2.1337,2.1405,2.1475,2.1537,2.1615,2.169,2.176,2.1835,2.1918,2.1996,2.2079,2.2154,2.223,2.2313,2.2389,2.2471,2.2547,2.2622,2.2696,2.2766,2.2837,2.2907,2.2976,2.3037,2.3107,2.3166,2.323,2.3277,2.3327,2.3381,2.3429,2.3473,2.3513,2.3549,2.3588,2.3622,2.3651,2.3675,2.37,2.3721,2.3743,2.3754,2.3765,2.3784,2.3792,2.3794,2.3801,2.381,2.3808,2.3812,2.3812,2.3805,2.3801,2.3796,2.3788,2.3778,2.3773,2.3761,2.3747,2.373,2.3719,2.3703,2.3681,2.367,2.3655,2.3641,2.3622,2.3598,2.3584,2.3562,2.3551,2.3522,2.3509,2.3489,2.3462,2.3446,2.3423,2.3408,2.3387,2.3364,2.3345,2.3329,2.3314,2.3296,2.3281,2.3268,2.3254,2.3244,2.3225,2.3214,2.3207,2.3201,2.3193,2.3194,2.3182,2.3186,2.3185,2.3185,2.319,2.3196,2.3198,2.3208,2.3217
t4,East,,1.6995,1.7019,1.7082,1.708,1.715,1.7174,1.715,1.7211,1.726,1.7266,1.7319,1.7338,1.7371,1.7404,1.7447,1.7465,1.7497,1.7543,1.7567,1.7574,1.7659,1.7675,1.7724,1.7771,1.7797,1.7823,1.7885,1.7894,1.7972,1.8021,1.8073,1.8098,1.816,1.8192,1.8255,1.8321,1.8375,1.8442,1.8495,1.8572,1.8646,1.8688,1.8776,1.8832,1.8918,1.8986,1.9081,1.9174,1.9216,1.9306,1.9372,1.9451,1.9515,1.9599,1.9645,1.9728,1.9795,1.985,1.993,1.9984,2.0044,2.0095,2.0118,2.0167,2.022,2.023,2.0293,2.0328,2.0355,2.0395,2.0403,2.0434,2.0443,2.0455,2.049,2.0525,2.0528,2.0531,2.0592,2.0596,2.06,2.0637,2.0647,2.0706,2.0707,2.075,2.0787,2.0824,2.085,2.0877,2.0955,2.098,2.102,2.1105,2.1153,2.1216,2.1274,2.1316,2.1365,2.1458,2.1539,2.1593,2.169,2.1777,2.1826,2.1917,2.2,2.2055,2.2144,2.2249,2.228,2.2406,2.2456,2.2555,2.2631,2.2709,2.2787,2.288,2.2927,2.3032,2.3067,2.3155,2.3199,2.3288,2.3339,2.3395,2.3444,2.3487,2.354,2.3612,2.3618,2.3703,2.372,2.3742,2.376,2.3797,2.3825,2.3858,2.3877,2.3866,2.392,2.3884,2.391,2.393,2.3917,2.3934,2.3936,2.3939,2.3925,2.3942,2.3922,2.3917,2.3923,2.3899,2.3876,2.3887,2.387,2.386,2.386,2.3811,2.3811,2.3812,2.3772,2.3756,2.3754,2.3741,2.3691,2.3668,2.3685,2.3636,2.3603,2.3597,2.3574,2.3539,2.3508,2.3505,2.347,2.3458,2.3426,2.3414,2.3373,2.3358,2.335,2.333,2.3286,2.3286,2.3273,2.3276,2.3282,2.3274,2.3229,2.3232,2.3208,2.3237,2.3238,2.3218,2.3208,2.3208,2.3235,2.3195,2.323
