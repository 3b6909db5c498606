Stock at 2027-01-04 13:00 UTC: hold 23 packs for review.
146 packs received = 23 to hold + 122 within limits + 1 dispensed + 0 discarded

HOLD FOR REVIEW
Place        Product  Batch  Packs  Over the limit
Mill Road    Vaccine  V7     9      warm 1h30m
Quay Street  Insulin  N41    14     warm 2h30m

DISPENSED WHILE OVER A LIMIT
Time              Scan line  Place      Product  Batch  Packs  Over the limit
2027-01-04 11:00  9          Mill Road  Vaccine  V7     1      warm 1h30m

HOW THE EXPOSURE BUILT UP

9 packs of Vaccine, batch V7, in Mill Road
  warm for 1h30m, OVER the limit of 1h
    2027-01-04 09:00 to 2027-01-04 10:30  Tote 1  1h30m, up to 14.5 °C  total 1h30m

14 packs of Insulin, batch N41, in Quay Street
  warm for 2h30m, OVER the limit of 2h
    2027-01-04 09:00 to 2027-01-04 10:30  Tote 1       1h30m, up to 14.5 °C          total 1h30m
    2027-01-04 11:30 to 2027-01-04 12:30  Tote 2       1h, up to 10.3 °C             total 2h30m
    2027-01-04 12:30                      Quay Street  mixed with packs that had 0m  total 2h30m
  unmonitored for 15m, within the limit of 1h
    2027-01-04 11:00 to 2027-01-04 11:15  Tote 2       15m                           total 15m
    2027-01-04 12:30                      Quay Street  mixed with packs that had 0m  total 15m

1 pack of Vaccine, batch V7, dispensed at 2027-01-04 11:00 (scan line 9) from Mill Road
  warm for 1h30m, OVER the limit of 1h
    2027-01-04 09:00 to 2027-01-04 10:30  Tote 1  1h30m, up to 14.5 °C  total 1h30m
