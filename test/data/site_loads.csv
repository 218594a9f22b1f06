sample,site,protein,850,860,870,880,890,900,910,920,930,940,950,960,970,980,990,1000,1010,1020,1030,1040,1050
t1,North,,1.6206,1.6472,1.6765,1.7124,1.7633,1.8273,1.8854,1.9208,1.9396,1.962,2.0076,2.0724,2.1384,2.1893,2.2161,2.2219,2.2137,2.1977,2.1785,2.1655,2.1657
t2,South,,1.6206,1.6472,1.6765,1.7124,1.7633,1.8273,1.8854,1.9208,1.9396,1.962,2.0076,2.0724,2.1384,2.1893,2.2161,2.2219,2.2137,2.1977,2.1785,2.1655,2.1657
t3,Dock,,1.6206,1.6472,1.6765,1.7124,1.7633,1.8273,1.8854,1.9208,1.9396,1.962,2.0076,2.0724,2.1384,2.1893,2.2161,2.2219,2.2137,2.1977,2.1785,2.1655,2.1657
t4,,,1.6206,1.6472,1.6765,1.7124,1.7633,1.8273,1.8854,1.9208,1.9396,1.962,2.0076,2.0724,2.1384,2.1893,2.2161,2.2219,2.2137,2.1977,2.1785,2.1655,2.1657
t5,mill,pending,1.5246,1.5526,1.5832,1.6214,1.6745,1.742,1.8033,1.84,1.8595,1.8854,1.936,2.0058,2.0744,2.1239,2.1488,2.1541,2.1461,2.1301,2.1109,2.097,2.0968
t5,MILL,,1.3765,1.4029,1.432,1.4679,1.5185,1.5824,1.6404,1.6746,1.6932,1.7181,1.7662,1.8315,1.8963,1.9433,1.9672,1.9716,1.9643,1.9495,1.9311,1.9181,1.9177
t6,North,,1.6007,1.6367,1.6977,1.7352,1.7579,1.8171,1.8773,1.9154,1.9369,1.9642,2.0164,2.0876,2.1573,2.207,2.2308,2.2335,2.2237,2.207,2.1881,2.1761,2.1767
t7,,,1.3399,1.3764,1.4384,1.4771,1.5009,1.5614,1.6237,1.6632,1.6862,1.7138,1.7671,1.8394,1.9109,1.9625,1.987,1.9897,1.9779,1.9597,1.9396,1.926,1.9261
t8,North,,1.683,1.7152,1.7496,1.7929,1.8539,1.9316,2.0013,2.0404,2.0592,2.0856,2.1396,2.2156,2.2927,2.3513,2.3835,2.3927,2.3869,2.3703,2.3484,2.3317,2.3306
t9,North,,1.6208,1.6507,1.6827,1.7218,1.7756,1.8423,1.9042,1.9463,1.9735,2.006,2.063,2.1397,2.2136,2.2666,2.2894,2.2876,2.2718,2.2504,2.2301,2.2183,2.2212
