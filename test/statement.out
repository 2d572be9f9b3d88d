Statement for 2027-04, in yen: 3 half hours

Owner  Sales  Fee  Battery reward  Penalty  Absorbed  Payment
Aoki     531  -26               0     -280        80      305
Baba     803  -40               0     -137         0      626
Chiba    356  -26              79        0         0      409

Owner  Misses caused  Misses softened  Excused kWh
Aoki               2                2        0.000
Baba               2                0       40.000
Chiba              0                3        0.000

Sales to the grid    1,690
Grid's penalty        -417
Net settlement       1,273

Fees                    92
Battery rewards        -79
Absorbed under caps    -80
Aggregator's share     -67
Owners' payments     1,340
