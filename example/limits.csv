product,warm_above,frozen_at,max_warm,max_frozen,max_unmonitored,max_gap
Insulin,8,0,2h,0m,1h,30m
Vaccine,8,0,1h,0m,1h,30m
