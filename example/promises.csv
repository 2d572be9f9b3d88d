site,start,kwh
aoki-barn,2027-04-10T11:30,20
aoki-house,2027-04-10T11:30,3
baba-school,2027-04-10T11:30,40
chiba-shop,2027-04-10T11:30,10
aoki-barn,2027-04-10T12:00,20
aoki-house,2027-04-10T12:00,3
baba-school,2027-04-10T12:00,40
chiba-shop,2027-04-10T12:00,10
aoki-barn,2027-04-10T12:30,20
aoki-house,2027-04-10T12:30,3
baba-school,2027-04-10T12:30,40
chiba-shop,2027-04-10T12:30,10
