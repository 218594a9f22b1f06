sample,site,protein,850,860,870,880,890,900,910,920,930,940,950,960,970,980,990,1000,1010,1020,1030,1040,1050
t1,,,1.5433,1.5762,1.612,1.6556,1.7157,1.7917,1.8607,1.9043,1.9303,1.9628,2.0222,2.1025,2.181,2.2384,2.2661,2.2702,2.2597,2.2414,2.2209,2.2085,2.2104
t2,,,1.9689,2.0042,2.0427,2.0902,2.1569,2.2413,2.3174,2.3636,2.3871,2.416,2.4756,2.5605,2.6461,2.7116,2.7456,2.7539,2.745,2.7248,2.7008,2.6839,2.6832
t2,,,1.821,1.8542,1.8904,1.9343,1.9967,2.0753,2.1461,2.1893,2.2116,2.2386,2.2942,2.3729,2.4533,2.5138,2.5459,2.5537,2.5452,2.5266,2.504,2.4878,2.488
t3,,,2.0301,2.0663,2.1105,2.1562,2.2127,2.2911,2.3643,2.4094,2.4347,2.4653,2.5247,2.6078,2.6913,2.7537,2.7856,2.7916,2.7817,2.7625,2.74,2.7253,2.7268
