security,price,haircut_bp
ACME,50.00,2500
BOLT,12.37,1750
COBALT,8.10,2000
