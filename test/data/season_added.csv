a14,North,10.76,1.8053,1.8336,1.8642,1.9019,1.9533,2.0183,2.0782,2.1174,2.1411,2.1687,2.2206,2.2917,2.362,2.4133,2.4373,2.4385,2.4262,2.4072,2.3879,2.3763,2.378
a15,North,11.56,2.1157,2.1497,2.1864,2.2316,2.2942,2.3733,2.4458,2.492,2.5199,2.5545,2.619,2.7055,2.7895,2.8486,2.875,2.8758,2.8616,2.8398,2.8167,2.802,2.8033
a16,North,11.87,1.5876,1.6183,1.6515,1.6926,1.7494,1.8215,1.8873,1.9286,1.953,1.9835,2.0411,2.1187,2.1942,2.2478,2.2723,2.2741,2.2624,2.2435,2.2227,2.209,2.2098
a17,North,11.59,1.5105,1.5399,1.5718,1.6108,1.665,1.7338,1.797,1.8377,1.8619,1.8909,1.9456,2.0197,2.0922,2.1442,2.1681,2.1693,2.1568,2.1374,2.1168,2.1038,2.1046
a18,North,11.58,1.7928,1.8203,1.8498,1.8862,1.9368,2.0009,2.0594,2.0968,2.1188,2.146,2.1969,2.2662,2.334,2.3827,2.4051,2.4062,2.3948,2.3765,2.3574,2.3451,2.3457
c8,East,11.2,1.6032,1.6318,1.6627,1.7009,1.7537,1.8203,1.8814,1.9201,1.9432,1.9719,2.0253,2.0975,2.1683,2.219,2.2427,2.2441,2.2323,2.2136,2.194,2.1814,2.1824
c9,East,14.38,1.6579,1.6918,1.7287,1.7745,1.8394,1.9223,1.997,2.0418,2.0664,2.0987,2.1623,2.2491,2.3343,2.3951,2.4236,2.4261,2.4131,2.3909,2.3652,2.3472,2.3457
