security,price,haircut_bp
ACME-2030,1000.00,500
ACME-2035,1000.00,900
ACME,50.00,2500
