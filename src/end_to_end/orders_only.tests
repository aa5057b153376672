// What --orders-only leaves out, and what it still shows.
import server/scenarios { CommandResult }
import ../helpers { items_header, safety_header }
import ./running { run_on, steady_sales }

test "without --orders-only, an item with nothing to order has its row" with scenarios {
  items = """
    {items_header}
    tape,50,2,10,0,200
    twine,110,2,1,0,200
    """
  sales = steady_sales(["tape", "twine"], a_day: 10)
  report = """
    Orders for 2027-01-06

    Item   Through     Forecast  Old  New  Packs  Runs short  Still short
    tape   2027-01-14        90   40   40      4  2027-01-11  -
    twine  2027-01-14        90    0    0      0  -           -

    """
  expect run_on(items, sales) == CommandResult { stdout: report }
}

test "--orders-only counts the items with nothing to order, and fits the columns to the rest"
    with scenarios {
  items = """
    {items_header}
    corner protectors,500,2,1,0,900
    tape,50,2,10,0,200
    twine,110,2,1,0,200
    gloves,12,5,12,60,120
    fuses,3,2,1,0,20
    """
  sales = steady_sales(["corner protectors", "tape", "twine"], a_day: 10)
    + steady_sales(["gloves"], a_day: 4)
  report = """
    Orders for 2027-01-06
    Not shown: 3 items with nothing to order.

    Item    Through     Forecast  Old  New  Packs  Runs short  Still short
    tape    2027-01-14        90   40   40      4  2027-01-11  -
    gloves  2027-01-17        48   36   60      5  2027-01-09  2027-01-09

    gloves
      Changed from 36 to 60:
          -8 for demand that comes before this order could arrive
         +32 to reach the supplier's minimum of 60
      SHORT by 8 on 2 days from 2027-01-09 to 2027-01-10. No order can arrive before 2027-01-11.

    """
  expect run_on(items, sales, options: "--orders-only") == CommandResult { stdout: report }
}

test "--orders-only goes by New, and an OVERDUE line goes with its item" with scenarios {
  items = """
    {items_header}
    tape,40,2,10,0,200
    labels,30,4,1,0,200
    """
  sales = steady_sales(["tape"], a_day: 10) + steady_sales(["labels"], a_day: 1)
  deliveries = "tape,2027-01-14,50\nlabels,2027-01-04,20\n"
  report = """
    Orders for 2027-01-06
    Not shown: 1 item with nothing to order.

    Item  Through     Forecast  Old  New  Packs  Runs short  Still short
    tape  2027-01-14        90    0   40      4  2027-01-10  -

    tape
      Changed from 0 to 40:
         +40 for demand that comes before these deliveries: 50 due on 2027-01-14

    """
  expect run_on(items, sales, deliveries, "--orders-only") == CommandResult { stdout: report }
}

test "--orders-only prints no count if nothing is left out" with scenarios {
  items = """
    {items_header}
    tape,50,2,10,0,200
    twine,110,2,1,0,200
    """
  sales = steady_sales(["tape", "twine"], a_day: 10)
  report = """
    Orders for 2027-01-06

    Item   Through     Forecast  Safety  Old  New  Packs  Runs short  Still short
    tape   2027-01-14        90      30   40   70      7  2027-01-11  -
    twine  2027-01-14        90      30    0   10     10  -           -

    tape
      Changed from 40 to 70:
         +30 to keep a safety stock of 30

    twine
      Changed from 0 to 10:
         +10 to keep a safety stock of 30

    """
  expect run_on(items, sales, options: "--safety-stock 3d --orders-only")
    == CommandResult { stdout: report }
}

test "the count comes after the WARNING, and a table with no rows has its headings" with scenarios {
  items = """
    {items_header}
    twine,110,2,1,0,200
    fuses,3,2,1,0,20
    """
  sales = steady_sales(["twine"], a_day: 40, from: -14, to: -7)
  report = """
    Orders for 2027-01-06
    WARNING: the sales stop at 2026-12-29, so forecasts may be too low.
    WARNING: the sales only start at 2026-12-23, so forecasts may be too low.
    Not shown: 2 items with nothing to order.

    Item  Through  Forecast  Old  New  Packs  Runs short  Still short

    """
  expect run_on(items, sales, options: "--orders-only") == CommandResult { stdout: report }
}

// Tape's sales alone would be both old and short.
test "the Safety column and the WARNING go by the items that are left out too" with scenarios {
  items = """
    {safety_header}
    tape,50,2,10,0,200,
    twine,110,2,1,0,200,20
    """
  sales = steady_sales(["twine"], a_day: 10) + steady_sales(["tape"], a_day: 40, from: -21, to: -14)
  report = """
    Orders for 2027-01-06
    Not shown: 1 item with nothing to order.

    Item  Through     Forecast  Safety  Old  New  Packs  Runs short  Still short
    tape  2027-01-14        90       0   40   40      4  2027-01-11  -

    """
  expect run_on(items, sales, options: "--orders-only") == CommandResult { stdout: report }
}

test "--orders-only hides no shortage, changed order, low stock or overfull shelf" with scenarios {
  items = """
    {safety_header}
    early,5,2,1,0,50,
    drums,40,2,1,100,50,
    dip,20,2,1,0,50,10
    flood,10,2,1,0,50,
    late,45,2,1,0,50,
    fits,45,2,1,0,50,
    heap,80,2,1,0,50,
    """
  sales = steady_sales(["early", "drums", "dip", "flood", "late", "fits", "heap"], a_day: 5)
  deliveries = """
    early,2027-01-08,40
    dip,2027-01-09,40
    flood,2027-01-08,51
    late,2027-01-05,6
    fits,2027-01-05,5
    """
  report = """
    Orders for 2027-01-06
    Not shown: 2 items with nothing to order.

    Item   Through     Forecast  Safety  Old  New  Packs  Runs short  Still short
    early  2027-01-14        45       0    0    0      0  2027-01-07  2027-01-07
    drums  2027-01-14        45       0    5    0      0  2027-01-14  2027-01-14
    dip    2027-01-14        45      10    0    0      0  -           -
    flood  2027-01-14        45       0    0    0      0  -           -
    late   2027-01-14        45       0    0    0      0  -           -

    early
      SHORT by 5 on 2027-01-07. No order can arrive before 2027-01-08.

    drums
      Changed from 5 to 0:
         +95 to reach the supplier's minimum of 100
        -100 since the shelf has room for 20, less than the supplier will sell
      SHORT by 5 on 2027-01-14. The shelf has no room for a larger order.

    dip
      LOW: down to 5 on 2027-01-08, under the safety stock of 10. Listed deliveries restore it.

    flood
      OVERFULL by 1 on 2027-01-08, with the 51 due that day.

    late
      OVERDUE: 6 due on 2027-01-05, not counted until it has a new date.
      If what's overdue comes, the shelf could be overfull by 1 on 2027-01-06.

    """
  expect run_on(items, sales, deliveries, "--orders-only") == CommandResult { stdout: report }
}

test "--orders-only shows an order that fell to 0, and a shelf that's over by one" with scenarios {
  items = """
    {safety_header}
    drums,80,2,10,300,200,
    early,10,2,10,0,200,
    dip,45,2,10,0,200,20
    flood,100,2,10,0,200,
    late,100,2,10,0,200,
    fits,100,2,10,0,200,
    """
  sales = steady_sales(["drums", "early", "dip", "flood", "late", "fits"], a_day: 10)
  deliveries = """
    early,2027-01-08,70
    dip,2027-01-10,70
    flood,2027-01-07,111
    late,2027-01-05,101
    fits,2027-01-05,100
    """
  report = """
    Orders for 2027-01-06
    Not shown: 1 item with nothing to order.

    Item   Through     Forecast  Safety  Old  New  Packs  Runs short  Still short
    drums  2027-01-14        90       0   10    0      0  2027-01-14  2027-01-14
    early  2027-01-14        90       0   10    0      0  2027-01-07  2027-01-07
    dip    2027-01-14        90      20    0    0      0  -           -
    flood  2027-01-14        90       0    0    0      0  -           -
    late   2027-01-14        90       0    0    0      0  -           -

    drums
      Changed from 10 to 0:
        +290 to reach the supplier's minimum of 300
        -300 since the shelf has room for 140, less than the supplier will sell
      SHORT by 10 on 2027-01-14. The shelf has no room for a larger order.

    early
      Changed from 10 to 0:
         -10 for demand that comes before this order could arrive
      SHORT by 10 on 2027-01-07. No order can arrive before 2027-01-08.

    dip
      LOW: down to 5 on 2027-01-09, under the safety stock of 20. Listed deliveries restore it.

    flood
      OVERFULL by 1 on 2027-01-07, with the 111 due that day.

    late
      OVERDUE: 101 due on 2027-01-05, not counted until it has a new date.
      If what's overdue comes, the shelf could be overfull by 1 on 2027-01-06.

    """
  expect run_on(items, sales, deliveries, "--orders-only") == CommandResult { stdout: report }
}

test "an empty shelf keeps its item in --orders-only, unless it has no space" with scenarios {
  items = """
    {items_header}
    tape,0,2,10,300,200
    twine,100,2,10,0,200
    dropped,0,2,10,0,0
    fuses,1,2,10,0,200
    """
  sales = steady_sales(["twine"], a_day: 10)
    + "tape,2026-12-06,10\ntape,2026-12-07,10\ntape,2026-12-08,10\n"
  report = """
    Orders for 2027-01-06
    Not shown: 3 items with nothing to order.

    Item  Through     Forecast  Old  New  Packs  Runs short  Still short
    tape  2027-01-14         0    0    0      0  -           -

    tape
      EMPTY: none on hand, and no sales on 28 of the last 28 days, so the forecast may be too low.

    """
  expect run_on(items, sales, options: "--orders-only") == CommandResult { stdout: report }
}
