security,issuer,asset_class,rating,price,haircut_bp
B1,Bolt,corporate,BB,900,2000
B2,Bolt,equity,,12,2000
B3,Bolt,corporate,,900,500
B4,Acme,equity,,12,500
B5,Bolt,corporate,A,900,500
B6,Bolt,corporate,A,900,1001
BOLT,Bolt,equity,,12.37,1750
