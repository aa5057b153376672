Orders for 2027-01-06

Item    Through     Forecast  Old  New  Packs  Runs short  Still short
tape    2027-01-15        53    0   40      4  2027-01-11  -
gloves  2027-01-17        40   28   60      5  2027-01-08  2027-01-08
boxes   2027-01-14       150  110   75      3  2027-01-08  2027-01-12
labels  2027-01-16        14    0    0      0  -           -

tape
  Changed from 0 to 40:
     +33 for demand that comes before these deliveries: 50 due on 2027-01-14
      +7 to make whole packs of 10

gloves
  Changed from 28 to 60:
      -8 for demand that comes before this order could arrive
     +40 to reach the supplier's minimum of 60
  SHORT by 8 on 2027-01-08. No order can arrive before 2027-01-11.

boxes
  Changed from 110 to 75:
     +15 to make whole packs of 25
     -50 to fit the shelf, which has room for 90
  SHORT by 35 on 2 days from 2027-01-12 to 2027-01-13. The shelf has no room for a larger order.

labels
  OVERDUE: 20 due on 2027-01-04, not counted until it has a new date.
