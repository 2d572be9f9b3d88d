site,owner
aoki-barn,Aoki
aoki-house,Aoki
baba-school,Baba
chiba-shop,Chiba
