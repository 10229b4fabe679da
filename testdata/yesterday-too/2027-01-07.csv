security,price,haircut_bp
COBALT,8.00,2000
ACME,50.00,2500
BOLT-X,99.00,900
BOLT,12.37,1750
DUNE,25.00,2000
