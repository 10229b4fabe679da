security,price,haircut_bp
ACME-2031,1000,200