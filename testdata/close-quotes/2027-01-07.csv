security,price,haircut_bp
ACME-2030,1000.001,500
ACME-2035,990.125,500
