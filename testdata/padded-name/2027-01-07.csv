security,price,haircut_bp
ACME ,50.00,2500
