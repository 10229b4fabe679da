haircut_bp,security,price
1750,BOLT,12.37
﻿"haircut_bp","security","price"
500, B1 ,100.00
