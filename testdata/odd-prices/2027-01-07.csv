security,price,haircut_bp
PLAIN,99.519,500
FREE,0,500
ALMOST-A-CENT,0.009999999,500
ONE-CENT,0.01,500
NEGATIVE-PRICE,-1,500
LARGEST-PRICE,92233720368547758.07999999,500
HUGE-PRICE,92233720368547758.08,500
NEGATIVE-HAIRCUT,10,-500
HUGE-HAIRCUT,10,9223372036854775808
HUGE-NEGATIVE-PRICE,-92233720368547758.09,500
HUGE-NEGATIVE-HAIRCUT,10,-9223372036854775809
