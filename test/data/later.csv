sample,site,protein,850,860,870,880,890,900,910,920,930,940,950,960,970,980,990,1000,1010,1020,1030,1040,1050
h1,NORTH,13.2,1.8104,1.8451,1.8827,1.9294,1.9952,2.0784,2.1537,2.1985,2.2242,2.2562,2.3193,2.4058,2.4915,2.5545,2.5852,2.5902,2.5784,2.5568,2.5321,2.5155,2.5149
h2,NORTH,13.0,1.9223,1.956,1.9931,2.0387,2.1022,2.184,2.2587,2.3062,2.3329,2.3648,2.4276,2.5154,2.6023,2.6649,2.6938,2.694,2.6771,2.6506,2.6231,2.6051,2.6045
h3,NORTH,11.9,1.899,1.9323,1.9674,2.0117,2.0731,2.1506,2.2219,2.2676,2.2949,2.3283,2.3903,2.4749,2.5576,2.617,2.6437,2.6439,2.6286,2.605,2.581,2.5656,2.5667
h4,NORTH,12.2,1.5031,1.5308,1.5606,1.5979,1.6497,1.7152,1.775,1.8124,1.8345,1.8627,1.9151,1.9854,2.0542,2.1036,2.1256,2.1268,2.1156,2.0977,2.078,2.0648,2.0651
h5,NORTH,11.9,1.5926,1.6233,1.6563,1.6976,1.7538,1.8255,1.8914,1.9333,1.9574,1.9848,2.0388,2.1147,2.1904,2.2465,2.2748,2.2789,2.2684,2.2492,2.2288,2.216,2.2168
