security,price,haircut_bp
B1,100.00,500
