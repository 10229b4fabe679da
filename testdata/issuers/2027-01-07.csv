security,price,haircut_bp,issuer
T-2031,995.15625,200,Treasury
ACME-2031,1000,2000,Acme
ACME-2033,1000,2000, Acme 
