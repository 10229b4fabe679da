security,issuer,asset_class,rating,quantity
T-2031,Treasury,government,AAA,2000
ACME-2030,Acme,corporate,A,1200
ACME,Acme,equity,,6000
BOLT-2029,Bolt,corporate,BBB,100
BOLT-2035,Bolt,corporate,BB,50
BOLT,Bolt,equity,,333
COBALT,Cobalt,equity,,500
