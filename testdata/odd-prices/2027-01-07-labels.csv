security,price,haircut_bp,issuer,asset_class,rating
LABELLED,1,500,Acme,,
