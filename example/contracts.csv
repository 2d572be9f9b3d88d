owner,fee_percent,battery_percent,penalty_cap
Aoki,5,0,200
Baba,5,0,
Chiba,7.5,50,1000
