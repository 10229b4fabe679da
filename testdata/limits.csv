issuer,limit
Treasury,5000000.00
Acme,1000000.00
Bolt,250000.00
