security,price,haircut_bp
T-2031,995.15625,200
ACME-2030,1000.00,500
BOLT-2029,968.40,300
BOLT-2035,871.25,2000
