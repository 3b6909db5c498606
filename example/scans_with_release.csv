time,action,product,batch,packs,from,to,by,allows
2027-01-04T08:00:00Z,receive,Insulin,N41,100,,Depot,,
2027-01-04T08:00:00Z,receive,Vaccine,V7,40,,Depot,,
2027-01-04T08:00:00Z,receive,Insulin,N41,6,,Quay Street,,
2027-01-04T08:30:00Z,move,Insulin,N41,30,Depot,Tote 1,,
2027-01-04T08:30:00Z,move,Vaccine,V7,10,Depot,Tote 1,,
2027-01-04T10:30:00Z,move,Insulin,N41,30,Tote 1,Mill Road,,
2027-01-04T10:30:00Z,move,Vaccine,V7,10,Tote 1,Mill Road,,
2027-01-04T11:00:00Z,dispense,Vaccine,V7,1,Mill Road,,,
2027-01-04T11:00:00Z,move,Insulin,N41,8,Mill Road,Tote 2,,
2027-01-04T12:30:00Z,move,Insulin,N41,8,Tote 2,Quay Street,,
2027-01-04T13:00:00Z,release,Insulin,N41,14,Quay Street,,duty pharmacist,"warm 3h, unmonitored 2h"
