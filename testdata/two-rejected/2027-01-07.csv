security,price,haircut_bp
ACME-2030,1000.00,500
ACME-2035,1000.00,399
ACME-W,0.0099,3000
ACME,50.00,2500
