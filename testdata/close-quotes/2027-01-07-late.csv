security,price,haircut_bp
ACME-2030,1000.009,500
ACME-2035,990.12500,500
