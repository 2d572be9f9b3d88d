Correction for 2027-04, in yen

Owner  Sales  Fee  Battery reward  Penalty  Absorbed  Correction  Paid  Now
Aoki    -183    9               0     -280        80        -374   679  305
Baba       0    0               0     -116         0        -116   742  626
Chiba      0    0               0        2         0           2   407  409

Total               Correction   Paid    Now
Net settlement            -577  1,850  1,273
Aggregator's share         -89     22    -67
Owners' payments          -488  1,828  1,340
