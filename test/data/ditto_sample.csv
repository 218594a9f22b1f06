sample,850,860,870,880,890,900,910,920,930,940,950,960,970,980,990,1000,1010,1020,1030,1040,1050
t1,1.7573,1.7863,1.8177,1.8565,1.9106,1.979,2.0419,2.0816,2.1054,2.1348,2.1898,2.2643,2.3369,2.3885,2.4116,2.412,2.3989,2.3789,2.3578,2.3441,2.3445
"""",1.2861,1.3193,1.3754,1.4105,1.4316,1.4873,1.5435,1.5786,1.5982,1.6228,1.6699,1.7354,1.7996,1.8475,1.8713,1.8741,1.8646,1.8481,1.8288,1.8162,1.8163
