security,price,haircut_bp
ACME-2030,1000.00,500
ACME,2.4575,2500
