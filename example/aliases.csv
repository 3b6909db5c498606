alias,place
MR-FRIDGE-01,Mill Road
TL-0042,Tote 1
TL-0057,Tote 2
