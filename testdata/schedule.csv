asset_class,rating,min_bp,max_bp
government,AAA,50,400
corporate,A,400,1000
corporate,BBB,800,1500
equity,,1500,3000
