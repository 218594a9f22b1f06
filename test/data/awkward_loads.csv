sample,site,protein,850,860,870,880,890,900,910,920,930,940,950,960,970,980,990,1000,1010,1020,1030,1040,1050
t1,North,,1.5433,1.5762,1.612,1.6556,1.7157,1.7917,1.8607,1.9043,1.9303,1.9628,2.0222,2.1025,2.181,2.2384,2.2661,2.2702,2.2597,2.2414,2.2209,2.2085,2.2104
t2,North,,1.9689,2.0042,2.0427,2.0902,2.1569,2.2413,2.3174,2.3636,2.3871,2.416,2.4756,2.5605,2.6461,2.7116,2.7456,2.7539,2.745,2.7248,2.7008,2.6839,2.6832
t1,north,,1.9689,2.0042,2.0427,2.0902,2.1569,2.2413,2.3174,2.3636,2.3871,2.416,2.4756,2.5605,2.6461,2.7116,2.7456,2.7539,2.745,2.7248,2.7008,2.6839,2.6832
t3,South,,2.0,2.0,2.0,2.0,2.0,2.0,2.0,2.0,2.0,2.0,2.0,2.0,2.0,2.0,2.0,2.0,2.0,2.0,2.0,2.0,2.0
=1+1,East,,1.5433,1.5762,1.612,1.6556,1.7157,1.7917,1.8607,1.9043,1.9303,1.9628,2.0222,2.1025,2.181,2.2384,2.2661,2.2702,2.2597,2.2414,2.2209,2.2085,2.2104
17,East,sample,1.9689,2.0042,2.0427,2.0902,2.1569,2.2413,2.3174,2.3636,2.3871,2.416,2.4756,2.5605,2.6461,2.7116,2.7456,2.7539,2.745,2.7248,2.7008,2.6839,2.6832
t4,East,,1.6829,1.7193,1.7587,1.8089,1.8799,1.9729,2.0552,2.1021,2.1246,2.1535,2.2164,2.3064,2.3962,2.4637,2.4989,2.5085,2.4986,2.4778,2.4483,2.4264,2.4227
