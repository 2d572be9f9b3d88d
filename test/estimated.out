Statement for 2027-04, in yen: 3 half hours

Owner  Sales  Fee  Battery reward  Penalty  Absorbed  Payment
Aoki     714  -35               0        0         0      679
Baba     803  -40               0      -21         0      742
Chiba    356  -26              79       -2         0      407

Owner  Misses caused  Misses softened  Excused kWh
Aoki               0                0        0.000
Baba               1                0       40.000
Chiba              1                1        0.000

Sales to the grid    1,873
Grid's penalty         -23
Net settlement       1,850

Fees                   101
Battery rewards        -79
Absorbed under caps      0
Aggregator's share      22
Owners' payments     1,828

Estimated site  Owner  First             Last              Half hours     kWh
aoki-barn       Aoki   2027-04-10T11:30  2027-04-10T12:30           3  60.000
