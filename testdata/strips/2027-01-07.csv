security,price,haircut_bp
ACME-2030,1000.00,500
BOLT-2028,700.00,500
T-STRIP,0.98765,100
