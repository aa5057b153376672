// An item's notes, in the order that they're printed. The LOW line is in safety_stock.tests.
import server/scenarios { CommandResult }
import ../helpers { items_header, safety_header }
import ./running { run_on, steady_sales }

test "one item can have every kind of note, in order" with scenarios {
  items = "{safety_header}\ntape,0,2,4,0,100,20\n"
  sales = steady_sales(["tape"], a_day: 10, to: -1)
  deliveries = "tape,2027-01-04,15\ntape,2027-01-11,105\n"
  report = """
    Orders for 2027-01-06

    Item  Through     Forecast  Safety  Old  New  Packs  Runs short  Still short
    tape  2027-01-14        88      20    0   28      7  2027-01-06  2027-01-06

    tape
      Changed from 0 to 28:
         +50 for not counting what's overdue: 15 due on 2027-01-04; and for demand that comes before these deliveries: 105 due on 2027-01-11
         -20 for demand that comes before this order could arrive
         +20 to keep a safety stock of 20
          +2 to make whole packs of 4
         -24 to fit the shelf, which has room for 30
      SHORT by 20 on 2 days from 2027-01-06 to 2027-01-07. No order can arrive before 2027-01-08.
      SHORT by 2 on 2027-01-10. A larger order would leave no room for the 105 due on 2027-01-11.
      LOW: down to 0 on 2027-01-10, under the safety stock of 20. A larger order would leave no room for the 105 due on 2027-01-11.
      OVERFULL by 5 on 2027-01-11, with the 105 due that day.
      OVERDUE: 15 due on 2027-01-04, not counted until it has a new date.
      If what's overdue comes, the shelf could be overfull by 20 on 2027-01-11.
      EMPTY: none on hand, and no sales on 1 of the last 28 days, so the forecast may be too low.

    """
  expect run_on(items, sales, deliveries) == CommandResult { stdout: report }
}

test "an overdue delivery has its own reason, before any later ones" with scenarios {
  items = "{items_header}\ntape,50,2,10,0,200\ntwine,50,2,10,0,200\nlabels,50,2,10,0,200\n"
  sales = steady_sales(["tape", "twine", "labels"], a_day: 10)
  deliveries = """
    tape,2027-01-04,50
    twine,2027-01-14,50
    twine,2027-01-04,15
    twine,2027-01-01,5
    labels,2027-01-14,50
    """
  report = """
    Orders for 2027-01-06

    Item    Through     Forecast  Old  New  Packs  Runs short  Still short
    tape    2027-01-14        90    0   40      4  2027-01-11  -
    twine   2027-01-14        90    0   30      3  2027-01-11  -
    labels  2027-01-14        90    0   30      3  2027-01-11  -

    tape
      Changed from 0 to 40:
         +40 for not counting what's overdue: 50 due on 2027-01-04
      OVERDUE: 50 due on 2027-01-04, not counted until it has a new date.

    twine
      Changed from 0 to 30:
         +30 for not counting what's overdue: 5 due on 2027-01-01, 15 due on 2027-01-04; and for demand that comes before these deliveries: 50 due on 2027-01-14
      OVERDUE: 5 due on 2027-01-01, not counted until it has a new date.
      OVERDUE: 15 due on 2027-01-04, not counted until it has a new date.

    labels
      Changed from 0 to 30:
         +30 for demand that comes before these deliveries: 50 due on 2027-01-14

    """
  expect run_on(items, sales, deliveries) == CommandResult { stdout: report }
}

test "two reasons that cancel out are given only if the order changes" with scenarios {
  items = "{items_header}\nsame,15,2,1,0,200\npacked,15,2,12,0,200\n"
  sales = steady_sales(["same", "packed"], a_day: 10)
  deliveries = "same,2027-01-18,5\npacked,2027-01-18,5\n"
  report = """
    Orders for 2027-01-06

    Item    Through     Forecast  Old  New  Packs  Runs short  Still short
    same    2027-01-14        90   70   70     70  2027-01-07  2027-01-07
    packed  2027-01-14        90   70   72      6  2027-01-07  2027-01-07

    same
      SHORT by 5 on 2027-01-07. No order can arrive before 2027-01-08.

    packed
      Changed from 70 to 72:
          +5 for demand that comes before these deliveries: 5 due on 2027-01-18
          -5 for demand that comes before this order could arrive
          +2 to make whole packs of 12
      SHORT by 5 on 2027-01-07. No order can arrive before 2027-01-08.

    """
  expect run_on(items, sales, deliveries) == CommandResult { stdout: report }
}

test "a shortage names the delivery that takes the room" with scenarios {
  items = "{items_header}\nlater,10,2,50,0,100\nsmall,10,2,10,0,25\nsome,10,2,10,0,60\n"
  sales = steady_sales(["later", "small", "some"], a_day: 5)
  deliveries = "later,2027-01-16,100\nsmall,2027-01-16,25\nsome,2027-01-13,5\nsome,2027-01-14,60\n"
  report = """
    Orders for 2027-01-06

    Item   Through     Forecast  Old  New  Packs  Runs short  Still short
    later  2027-01-14        45    0    0      0  2027-01-08  2027-01-08
    small  2027-01-14        45   10   20      2  2027-01-08  2027-01-12
    some   2027-01-14        45    0   20      2  2027-01-08  2027-01-12

    later
      SHORT by 35 on 7 days from 2027-01-08 to 2027-01-14. A larger order would leave no room for the 100 due on 2027-01-16.

    small
      Changed from 10 to 20:
         +25 for demand that comes before these deliveries: 25 due on 2027-01-16
          +5 to make whole packs of 10
         -20 to fit the shelf, which has room for 25
      SHORT by 15 on 3 days from 2027-01-12 to 2027-01-14. The shelf has no room for a larger order.

    some
      Changed from 0 to 20:
         +25 for demand that comes before these deliveries: 5 due on 2027-01-13, 60 due on 2027-01-14
          +5 to make whole packs of 10
         -10 to fit the shelf, which has room for 25
      SHORT by 5 on 2027-01-12. A larger order would leave no room for the 60 due on 2027-01-14.

    """
  expect run_on(items, sales, deliveries) == CommandResult { stdout: report }
}

test "a delivery that overfills the shelf during the plan is pointed out" with scenarios {
  items = "{items_header}\nflood,0,0,1,0,50\nexact,20,2,1,0,50\nheap,80,2,1,0,50\n"
  sales = steady_sales(["flood", "exact", "heap"], a_day: 5)
  deliveries = """
    flood,2027-01-06,500
    flood,2027-01-09,10
    flood,2027-01-13,10
    exact,2027-01-08,40
    """
  report = """
    Orders for 2027-01-06

    Item   Through     Forecast  Old  New  Packs  Runs short  Still short
    flood  2027-01-12        35    0    0      0  -           -
    exact  2027-01-14        45    0    0      0  -           -
    heap   2027-01-14        45    0    0      0  -           -

    flood
      OVERFULL by 450 on 2027-01-06, with the 500 due that day.
      OVERFULL by 445 on 2027-01-09, with the 10 due that day.

    """
  expect run_on(items, sales, deliveries) == CommandResult { stdout: report }
}

test "overdue deliveries that wouldn't fit are pointed out" with scenarios {
  items = "{items_header}\nlate,0,0,1,0,50\nfits,0,0,1,0,50\ntwo,30,3,1,0,50\n"
  sales = steady_sales(["late", "fits", "two"], a_day: 5)
  deliveries = """
    late,2027-01-05,50
    fits,2027-01-05,15
    two,2027-01-03,10
    two,2027-01-04,15
    """
  report = """
    Orders for 2027-01-06

    Item  Through     Forecast  Old  New  Packs  Runs short  Still short
    late  2027-01-12        35    0   35     35  2027-01-06  -
    fits  2027-01-12        35   20   35     35  2027-01-06  -
    two   2027-01-15        50    0   20     20  2027-01-12  -

    late
      Changed from 0 to 35:
         +35 for not counting what's overdue: 50 due on 2027-01-05
      OVERDUE: 50 due on 2027-01-05, not counted until it has a new date.
      If what's overdue comes, the shelf could be overfull by 35 on 2027-01-06.

    fits
      Changed from 20 to 35:
         +15 for not counting what's overdue: 15 due on 2027-01-05
      OVERDUE: 15 due on 2027-01-05, not counted until it has a new date.

    two
      Changed from 0 to 20:
         +20 for not counting what's overdue: 10 due on 2027-01-03, 15 due on 2027-01-04
      OVERDUE: 10 due on 2027-01-03, not counted until it has a new date.
      OVERDUE: 15 due on 2027-01-04, not counted until it has a new date.
      If what's overdue comes, the shelf could be overfull by 10 on 2027-01-09.

    """
  expect run_on(items, sales, deliveries) == CommandResult { stdout: report }
}

test "an EMPTY line takes one day with no sales, whatever is due, and comes last" with scenarios {
  items = "{items_header}\ntape,0,2,10,0,200\ntwine,0,2,10,0,200\n"
  sales = steady_sales(["tape", "twine"], a_day: 10, to: -1)
    + "tape,2027-01-05,10\ntwine,2027-01-05,0\ntwine,2027-01-06,5\n"
  deliveries = "twine,2027-01-05,20\ntwine,2027-01-06,90\n"
  report = """
    Orders for 2027-01-06

    Item   Through     Forecast  Old  New  Packs  Runs short  Still short
    tape   2027-01-14        90   90   70      7  2027-01-06  2027-01-06
    twine  2027-01-14        88    0    0      0  -           -

    tape
      Changed from 90 to 70:
         -20 for demand that comes before this order could arrive
      SHORT by 20 on 2 days from 2027-01-06 to 2027-01-07. No order can arrive before 2027-01-08.

    twine
      OVERDUE: 20 due on 2027-01-05, not counted until it has a new date.
      EMPTY: none on hand, and no sales on 1 of the last 28 days, so the forecast may be too low.

    """
  expect run_on(items, sales, deliveries) == CommandResult { stdout: report }
}
