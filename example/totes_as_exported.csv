time,place,celsius
2027-01-04T08:30:00Z,TL-0042,5.0
2027-01-04T09:00:00Z,TL-0042,7.4
2027-01-04T09:30:00Z,TL-0042,11.2
2027-01-04T10:00:00Z,TL-0042,14.5
2027-01-04T10:30:00Z,TL-0042,13.8
2027-01-04T11:15:00Z,TL-0057,6.1
2027-01-04T11:30:00Z,TL-0057,7.7
2027-01-04T12:00:00Z,TL-0057,9.4
2027-01-04T12:30:00Z,TL-0057,10.3
