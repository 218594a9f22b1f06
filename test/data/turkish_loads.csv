sample,site,protein,850,860,870,880,890,900,910,920,930,940,950,960,970,980,990,1000,1010,1020,1030,1040,1050
t1,North,,1.7573,1.7863,1.8177,1.8565,1.9106,1.979,2.0419,2.0816,2.1054,2.1348,2.1898,2.2643,2.3369,2.3885,2.4116,2.412,2.3989,2.3789,2.3578,2.3441,2.3445
t2,KIRIKKALE,,1.6394,1.6682,1.6992,1.7378,1.7916,1.8601,1.9223,1.9609,1.9823,2.0078,2.0589,2.1298,2.2006,2.2527,2.2787,2.2826,2.2731,2.2554,2.2352,2.2215,2.2215
t3,Kirikkale,,1.6394,1.6682,1.6992,1.7378,1.7916,1.8601,1.9223,1.9609,1.9823,2.0078,2.0589,2.1298,2.2006,2.2527,2.2787,2.2826,2.2731,2.2554,2.2352,2.2215,2.2215
t4,İZMİR,,1.7573,1.7863,1.8177,1.8565,1.9106,1.979,2.0419,2.0816,2.1054,2.1348,2.1898,2.2643,2.3369,2.3885,2.4116,2.412,2.3989,2.3789,2.3578,2.3441,2.3445
t5,izmir,,1.7573,1.7863,1.8177,1.8565,1.9106,1.979,2.0419,2.0816,2.1054,2.1348,2.1898,2.2643,2.3369,2.3885,2.4116,2.412,2.3989,2.3789,2.3578,2.3441,2.3445
