sample,site,protein,850,860,870,880,890,900,910,920,930,940,950,960,970,980,990,1000,1010,1020,1030,1040,1050
t1,Kırıkkale,,1.5433,1.5762,1.612,1.6556,1.7157,1.7917,1.8607,1.9043,1.9303,1.9628,2.0222,2.1025,2.181,2.2384,2.2661,2.2702,2.2597,2.2414,2.2209,2.2085,2.2104
t2,KIRIKKALE,,1.5433,1.5762,1.612,1.6556,1.7157,1.7917,1.8607,1.9043,1.9303,1.9628,2.0222,2.1025,2.181,2.2384,2.2661,2.2702,2.2597,2.2414,2.2209,2.2085,2.2104
t3,North,,1.5433,1.5762,1.612,1.6556,1.7157,1.7917,1.8607,1.9043,1.9303,1.9628,2.0222,2.1025,2.181,2.2384,2.2661,2.2702,2.2597,2.2414,2.2209,2.2085,2.2104
