Orders for 2027-01-06

Item    Through     Forecast  Old  New  Packs  Runs short  Still short
tape    2027-01-15        53    0   40      4  2027-01-11  -
gloves  2027-01-17        40   28   60      5  2027-01-08  2027-01-08
boxes   2027-01-14       150  110   75      3  2027-01-08  2027-01-12
labels  2027-01-16        14    0    0      0  -           -

gloves
  SHORT by 8 on 2027-01-08. No order can arrive before 2027-01-11.

boxes
  SHORT by 35 on 2 days from 2027-01-12 to 2027-01-13. No larger order that the supplier accepts fits the shelf.

labels
  OVERDUE: 20 due on 2027-01-04, not counted until it has a new date.
