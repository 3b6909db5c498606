product,warm_above,never_above,frozen_at,max_warm,max_frozen,max_unmonitored,max_gap
Insulin,8,25,0,2h,0m,1h,30m
Vaccine,8,25,0,1h,0m,1h,30m
