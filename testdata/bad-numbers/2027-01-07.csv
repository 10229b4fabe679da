security,price,haircut_bp
B1,N/A,500
B2,100.00,500.0
B3,xxxxxxxxxxxxxxxxxxxxxxxxxxxxxxxxxxxxxxxxx,500
B4,100.00,500
B4,100.000000009,500
B5,"1,250.00",500
