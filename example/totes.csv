time,place,celsius
2027-01-04T08:30:00Z,Tote 1,5.0
2027-01-04T09:00:00Z,Tote 1,7.4
2027-01-04T09:30:00Z,Tote 1,11.2
2027-01-04T10:00:00Z,Tote 1,14.5
2027-01-04T10:30:00Z,Tote 1,13.8
2027-01-04T11:15:00Z,Tote 2,6.1
2027-01-04T11:30:00Z,Tote 2,7.7
2027-01-04T12:00:00Z,Tote 2,9.4
2027-01-04T12:30:00Z,Tote 2,10.3
