security,price,haircut_bp
ACME,50.00,2500
security,haircut_bp,price
B1,1000,450
