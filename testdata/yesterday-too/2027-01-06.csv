security,price,haircut_bp
OLD,10.00,2000
BOLT,1.00,1750
