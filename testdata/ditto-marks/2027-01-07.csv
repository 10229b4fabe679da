security,price,haircut_bp,note
B1,100.00,500,close
B2,99.00,500,"
B1,10.00,500,"
