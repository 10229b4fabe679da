security,price,haircut_bp
B1,900,500
B2,900,500
