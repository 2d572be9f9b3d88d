site,start,kwh,battery_kwh
aoki-barn,2027-04-10T11:30,8,
aoki-house,2027-04-10T11:30,4,
baba-school,2027-04-10T11:30,34,
chiba-shop,2027-04-10T11:30,15,5
aoki-barn,2027-04-10T12:00,17.5,
aoki-house,2027-04-10T12:00,3,
baba-school,2027-04-10T12:00,0,
chiba-shop,2027-04-10T12:00,10.5,0
aoki-barn,2027-04-10T12:30,19,
aoki-house,2027-04-10T12:30,3,
baba-school,2027-04-10T12:30,47.25,
chiba-shop,2027-04-10T12:30,8,-2
