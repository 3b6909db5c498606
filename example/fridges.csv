time,place,celsius
2027-01-04T08:00:00Z,Depot,4.1
2027-01-04T08:30:00Z,Depot,4.3
2027-01-04T09:00:00Z,Depot,4.5
2027-01-04T09:30:00Z,Depot,4.2
2027-01-04T10:00:00Z,Depot,4.4
2027-01-04T10:30:00Z,Depot,4.1
2027-01-04T11:00:00Z,Depot,4.3
2027-01-04T11:30:00Z,Depot,4.5
2027-01-04T12:00:00Z,Depot,4.2
2027-01-04T12:30:00Z,Depot,4.4
2027-01-04T13:00:00Z,Depot,4.1
2027-01-04T08:00:00Z,Mill Road,5.2
2027-01-04T08:30:00Z,Mill Road,5.4
2027-01-04T09:00:00Z,Mill Road,5.6
2027-01-04T09:30:00Z,Mill Road,5.3
2027-01-04T10:00:00Z,Mill Road,5.5
2027-01-04T10:30:00Z,Mill Road,5.2
2027-01-04T11:00:00Z,Mill Road,5.4
2027-01-04T11:30:00Z,Mill Road,5.6
2027-01-04T12:00:00Z,Mill Road,5.3
2027-01-04T12:30:00Z,Mill Road,5.5
2027-01-04T13:00:00Z,Mill Road,5.2
2027-01-04T08:00:00Z,Quay Street,3.6
2027-01-04T08:30:00Z,Quay Street,3.8
2027-01-04T09:00:00Z,Quay Street,4.0
2027-01-04T09:30:00Z,Quay Street,3.7
2027-01-04T10:00:00Z,Quay Street,3.9
2027-01-04T10:30:00Z,Quay Street,3.6
2027-01-04T11:00:00Z,Quay Street,3.8
2027-01-04T11:30:00Z,Quay Street,4.0
2027-01-04T12:00:00Z,Quay Street,3.7
2027-01-04T12:30:00Z,Quay Street,3.9
2027-01-04T13:00:00Z,Quay Street,3.6
