security,price,haircut_bp
TTE,60,2000
ACME,30,2000
