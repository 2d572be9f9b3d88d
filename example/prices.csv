start,energy,shortage,surplus
2027-04-10T11:30,12.50,30,5
2027-04-10T12:00,10,20,5
2027-04-10T12:30,8,20,4
