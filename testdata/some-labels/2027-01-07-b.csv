security,price,haircut_bp,issuer,asset_class
B1,900,500,Bolt,corporate
B2,900,500,Acme,
B3,900,500,,
B4,900,500,Bolt,corporate
B4,900,500,Acme,corporate
