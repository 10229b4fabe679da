security,price,haircut_bp,date,note
B1,100.00,500,2026-12-01,
B2,100.00,500, 2027-01-07 ,"close, ""firm"""
B3,99.50,600,,
B4,100.00,500,07/01/2027,
B5,98.00,500,2027-01-07,
security,price,haircut_bp,date,note
B5,97.00,500,2027-01-06,
B5,96.00,500,2027-01-05,
B6,101.25,400,2027-01-07,
