security,price,haircut_bp
LONG,20,2000
ACME,30,2000
