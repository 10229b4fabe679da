security,price,haircut_bp,issuer,asset_class,rating
LABELLED,1,500,Acme,,
HUGE-LABELLED,92233720368547758.08,500,Bolt,,A
