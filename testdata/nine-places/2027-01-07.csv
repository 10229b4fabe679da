security,price,haircut_bp
ACME,10.335,2000
ACME-B,0.019999999,2000
