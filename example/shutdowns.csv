site,from,until,limit_kwh
baba-school,2027-04-10T12:00,2027-04-10T12:30,0
