security,price,haircut_bp,rating,rating
B1,900,500,A,BB
