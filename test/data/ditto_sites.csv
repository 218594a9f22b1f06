sample,850,860,870,880,890,900,910,920,930,940,950,960,970,980,990,1000,1010,1020,1030,1040,1050,site
t1,1.7573,1.7863,1.8177,1.8565,1.9106,1.979,2.0419,2.0816,2.1054,2.1348,2.1898,2.2643,2.3369,2.3885,2.4116,2.412,2.3989,2.3789,2.3578,2.3441,2.3445,İzmir
t2,1.6394,1.6682,1.6992,1.7378,1.7916,1.8601,1.9223,1.9609,1.9823,2.0078,2.0589,2.1298,2.2006,2.2527,2.2787,2.2826,2.2731,2.2554,2.2352,2.2215,2.2215,"
t3,1.777,1.8092,1.8439,1.8868,1.9464,2.0221,2.0911,2.134,2.1597,2.1932,2.2552,2.3383,2.4185,2.4749,2.4997,2.4999,2.486,2.4647,2.4422,2.4274,2.4281,"
