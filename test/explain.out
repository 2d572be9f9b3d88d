Half hour from 2027-04-10T11:30, in kWh and yen

Site         Role      Promised  Excused  Metered    Error  By battery  Penalty  Saved
aoki-barn    caused      20.000    0.000    8.000  -12.000       0.000      240      0
aoki-house   softened     3.000    0.000    4.000    1.000       0.000        0      0
baba-school  caused      40.000    0.000   34.000   -6.000       0.000      120      0
chiba-shop   softened    10.000    0.000   15.000    5.000       5.000        0    150

The pool was 12.000 kWh short, for a penalty of 360 yen.
Without the kWh under "By battery", it would have been 17.000 kWh short.
