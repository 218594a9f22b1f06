sample,850,854,858,862,866,870,874,878,882,886,890,894,898,902,906,910,914,918,922,926,930,934,938,942,946,950,954,958,962,966,970,974,978,982,986,990,994,998,1002,1006,1010,1014,1018,1022,1026,1030,1034,1038,1042,1046,1050
truck-1,1.7526,1.7661,1.7797,1.7929,1.8057,1.8211,1.8374,1.8551,1.8762,1.9,1.927,1.9573,1.988,2.0196,2.0485,2.0739,2.0934,2.1088,2.1201,2.1303,2.1404,2.1523,2.1688,2.1884,2.2137,2.2433,2.275,2.3103,2.345,2.3789,2.4108,2.4386,2.4607,2.4775,2.4893,2.497,2.5004,2.4997,2.4963,2.4898,2.4832,2.4744,2.4656,2.4547,2.4466,2.438,2.4304,2.4249,2.422,2.4218,2.424
truck-2,2.0809,2.0947,2.1098,2.1253,2.1411,2.1562,2.175,2.1957,2.2188,2.2453,2.2772,2.3113,2.3475,2.3839,2.4175,2.445,2.4672,2.4818,2.4924,2.5008,2.5096,2.5213,2.5368,2.5574,2.5837,2.6142,2.6493,2.6872,2.7253,2.7627,2.7967,2.8273,2.8517,2.8726,2.8871,2.8974,2.9019,2.9034,2.9025,2.8984,2.8931,2.8842,2.8755,2.8655,2.8542,2.8437,2.8343,2.8269,2.8214,2.8205,2.8226
truck-2,1.9681,1.9813,1.9933,2.0064,2.0204,2.0354,2.0509,2.0687,2.0891,2.1128,2.1404,2.1694,2.2026,2.2346,2.2632,2.288,2.3063,2.3208,2.3291,2.3367,2.3444,2.3535,2.3694,2.3857,2.4091,2.4369,2.4672,2.5007,2.5326,2.566,2.597,2.6233,2.6458,2.6627,2.6758,2.6843,2.6891,2.69,2.6892,2.6863,2.6801,2.6736,2.6651,2.6563,2.6466,2.6373,2.6292,2.6226,2.6184,2.617,2.6188
truck-3,1.4805,1.4905,1.5011,1.5126,1.5254,1.5408,1.5534,1.567,1.5807,1.5967,1.6158,1.6382,1.662,1.6865,1.7096,1.7282,1.7437,1.7552,1.7637,1.7701,1.7772,1.7871,1.7987,1.8136,1.8334,1.8548,1.8802,1.9066,1.9335,1.9598,1.9832,2.0052,2.0216,2.0349,2.0446,2.0493,2.0527,2.0522,2.0498,2.0459,2.0407,2.0344,2.0283,2.02,2.0134,2.006,1.9998,1.9954,1.9928,1.9924,1.994
truck-4,1.5486,1.5594,1.5706,1.582,1.5939,1.6074,1.6209,1.6365,1.6551,1.6744,1.6987,1.7248,1.7525,1.7814,1.8083,1.8299,1.8464,1.8598,1.8696,1.8772,1.8836,1.8937,1.907,1.9232,1.9449,1.9683,1.9975,2.027,2.0587,2.0891,2.1173,2.1421,2.163,2.1791,2.1904,2.1977,2.1996,2.1974,2.1942,2.1878,2.1802,2.171,2.1605,2.1497,2.1393,2.1294,2.1218,2.115,2.1109,2.1092,2.111
truck-5,1.6215,1.6321,1.6418,1.6516,1.6636,1.6757,1.688,1.7032,1.7204,1.7413,1.7636,1.7902,1.8176,1.8438,1.8686,1.8896,1.9048,1.9145,1.921,1.9261,1.9316,1.9388,1.9497,1.9656,1.9846,2.0063,2.0315,2.0594,2.0872,2.1143,2.1383,2.1598,2.1781,2.1919,2.203,2.2098,2.2133,2.2149,2.215,2.2121,2.2081,2.2035,2.1969,2.1892,2.1808,2.1726,2.1656,2.1587,2.1551,2.1525,2.1524
