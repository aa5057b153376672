// Safety stocks: where they come from, what they add to an order, and the LOW line.
import server/scenarios { CommandResult }
import ../helpers { items_header, safety_header }
import ./running { run_on, steady_sales }

test "an item's cell gives it a safety stock, even if it never sells" with scenarios {
  items = """
    {safety_header}
    tape,50,2,1,0,200,20
    labels,50,2,1,0,200,
    fuses,1,2,2,0,20,4
    twine,110,2,1,0,200,20
    """
  sales = steady_sales(["tape", "labels", "twine"], a_day: 10)
  report = """
    Orders for 2027-01-06

    Item    Through     Forecast  Safety  Old  New  Packs  Runs short  Still short
    tape    2027-01-14        90      20   40   60     60  2027-01-11  -
    labels  2027-01-14        90       0   40   40     40  2027-01-11  -
    fuses   2027-01-14         0       4    0    4      2  -           -
    twine   2027-01-14        90      20    0    0      0  -           -

    tape
      Changed from 40 to 60:
         +20 to keep a safety stock of 20

    fuses
      Changed from 0 to 4:
          +3 to keep a safety stock of 4
          +1 to make whole packs of 2

    """
  expect run_on(items, sales) == CommandResult { stdout: report }
}

test "the option is for items whose cell is blank" with scenarios {
  items = """
    {safety_header}
    tape,50,2,1,0,200,
    labels,50,2,1,0,200,0
    ink,4,2,1,0,50,2D
    """
  sales = steady_sales(["tape", "labels"], a_day: 10)
    + "ink,2026-12-08,90\nink,2026-12-09,3\nink,2027-01-05,12\nink,2027-01-06,90\n"
  report = """
    Orders for 2027-01-06

    Item    Through     Forecast  Safety  Old  New  Packs  Runs short  Still short
    tape    2027-01-14        90      30   40   70     70  2027-01-11  -
    labels  2027-01-14        90       0   40   40     40  2027-01-11  -
    ink     2027-01-14         5       2    1    3      3  2027-01-13  -

    tape
      Changed from 40 to 70:
         +30 to keep a safety stock of 30

    ink
      Changed from 1 to 3:
          +2 to keep a safety stock of 2

    """
  expect run_on(items, sales, options: "--safety-stock 3d") == CommandResult { stdout: report }
}

test "auto keeps more of uneven sellers" with scenarios {
  items = """
    {items_header}
    bread,30,2,1,0,200
    paint,10,2,1,0,200
    brushes,10,0,1,0,200
    """
  sales = """
    bread,2026-12-12,12
    bread,2026-12-19,12
    bread,2026-12-26,12
    bread,2027-01-02,12
    paint,2027-01-02,20
    brushes,2027-01-02,6
    """
  report = """
    Orders for 2027-01-06
    WARNING: the sales only start at 2026-12-12, so forecasts may be too low.

    Item     Through     Forecast  Safety  Old  New  Packs  Runs short  Still short
    bread    2027-01-14        12       0    0    0      0  -           -
    paint    2027-01-14         5      23    0   18     18  -           -
    brushes  2027-01-12         2       6    0    0      0  -           -

    paint
      Changed from 0 to 18:
         +18 to keep a safety stock of 23

    """
  expect run_on(items, sales, options: "--safety-stock auto") == CommandResult { stdout: report }
}

test "the table has a Safety column just when the option is given or a cell is filled"
    with scenarios {
  (rows, options, is_shown) = each(
    ("a,1,2,1,0,9,\nb,1,2,1,0,9, \n", "", false),
    ("a,1,2,1,0,9,\nb,1,2,1,0,9,0\n", "", true),
    ("a,1,2,1,0,9,\n", "--safety-stock 0", true),
    ("", "--safety-stock AUTO", true),
    ("", "", false),
  )
  ran = run_on("{safety_header}\n{rows}", options: options)
  expect ran.exit_code == 0 and ran.stdout.contains("Safety") == is_shown
}

test "the minimum and the packs come after the safety stock" with scenarios {
  items = """
    {safety_header}
    gloves,12,5,12,100,300,10
    bags,5,2,25,0,300,15
    """
  sales = steady_sales(["gloves"], a_day: 4) + steady_sales(["bags"], a_day: 10)
  deliveries = """
    bags,2027-01-04,30
    bags,2027-01-18,40
    """
  report = """
    Orders for 2027-01-06

    Item    Through     Forecast  Safety  Old  New  Packs  Runs short  Still short
    gloves  2027-01-17        48      10   36  108      9  2027-01-09  2027-01-09
    bags    2027-01-14        90      15   15  100      4  2027-01-06  2027-01-06

    gloves
      Changed from 36 to 108:
          -8 for demand that comes before this order could arrive
         +10 to keep a safety stock of 10
         +62 to reach the supplier's minimum of 100
          +8 to make whole packs of 12
      SHORT by 8 on 2 days from 2027-01-09 to 2027-01-10. No order can arrive before 2027-01-11.

    bags
      Changed from 15 to 100:
         +70 for not counting what's overdue: 30 due on 2027-01-04; and for demand that comes before these deliveries: 40 due on 2027-01-18
         -15 for demand that comes before this order could arrive
         +15 to keep a safety stock of 15
         +15 to make whole packs of 25
      SHORT by 15 on 2 days from 2027-01-06 to 2027-01-07. No order can arrive before 2027-01-08.
      OVERDUE: 30 due on 2027-01-04, not counted until it has a new date.

    """
  expect run_on(items, sales, deliveries) == CommandResult { stdout: report }
}

test "a shelf that's too small for the safety stock is pointed out" with scenarios {
  items = """
    {safety_header}
    boxes,20,2,1,0,74,20
    crates,20,2,25,0,60,20
    drums,95,2,10,100,150,20
    """
  sales = steady_sales(["boxes", "crates", "drums"], a_day: 10)
  report = """
    Orders for 2027-01-06

    Item    Through     Forecast  Safety  Old  New  Packs  Runs short  Still short
    boxes   2027-01-14        90      20   70   74     74  2027-01-08  -
    crates  2027-01-14        90      20   70   50      2  2027-01-08  2027-01-13
    drums   2027-01-14        90      20    0    0      0  -           -

    boxes
      Changed from 70 to 74:
         +20 to keep a safety stock of 20
         -16 to fit the shelf, which has room for 74
      LOW: down to 4 on 2027-01-14, under the safety stock of 20. The shelf has no room for a larger order.

    crates
      Changed from 70 to 50:
         +20 to keep a safety stock of 20
         +10 to make whole packs of 25
         -50 to fit the shelf, which has room for 60
      SHORT by 20 on 2 days from 2027-01-13 to 2027-01-14. The shelf has no room for a larger order.
      LOW: down to 0 on 2027-01-12, under the safety stock of 20. The shelf has no room for a larger order.

    drums
      LOW: down to 5 on 2027-01-14, under the safety stock of 20. The shelf has no room for a larger order.

    """
  expect run_on(items, sales) == CommandResult { stdout: report }
}

test "a later delivery wins over the safety stock, even if the item never sells" with scenarios {
  items = """
    {safety_header}
    tape,50,2,10,0,100,30
    fuses,1,2,1,0,10,5
    """
  sales = steady_sales(["tape"], a_day: 10)
  deliveries = """
    tape,2027-01-16,100
    fuses,2027-07-25,7
    """
  report = """
    Orders for 2027-01-06

    Item   Through     Forecast  Safety  Old  New  Packs  Runs short  Still short
    tape   2027-01-14        90      30    0   50      5  2027-01-11  -
    fuses  2027-01-14         0       5    0    2      2  -           -

    tape
      Changed from 0 to 50:
         +40 for demand that comes before these deliveries: 100 due on 2027-01-16
         +30 to keep a safety stock of 30
         -20 to fit the shelf, which has room for 50
      LOW: down to 10 on 2027-01-14, under the safety stock of 30. A larger order would leave no room for the 100 due on 2027-01-16.

    fuses
      Changed from 0 to 2:
          +4 to keep a safety stock of 5
          -2 to fit the shelf, which has room for 2
      LOW: down to 3 on 2027-01-08, under the safety stock of 5. A larger order would leave no room for the 7 due on 2027-07-25.

    """
  expect run_on(items, sales, deliveries) == CommandResult { stdout: report }
}

test "a placeholder date only takes the room of a safety stock that never sells" with scenarios {
  items = "{safety_header}\nfuses,2,2,1,0,20,10\ntape,50,2,10,0,200,10\n"
  sales = steady_sales(["tape"], a_day: 10)
  deliveries = "fuses,9999-12-31,15\ntape,9999-12-31,200\n"
  report = """
    Orders for 2027-01-06

    Item   Through     Forecast  Safety  Old  New  Packs  Runs short  Still short
    fuses  2027-01-14         0      10    0    3      3  -           -
    tape   2027-01-14        90      10    0   50      5  2027-01-11  -

    fuses
      Changed from 0 to 3:
          +8 to keep a safety stock of 10
          -5 to fit the shelf, which has room for 3
      LOW: down to 5 on 2027-01-08, under the safety stock of 10. A larger order would leave no room for the 15 due on 9999-12-31.

    tape
      Changed from 0 to 50:
         +40 for demand that comes before these deliveries: 200 due on 9999-12-31
         +10 to keep a safety stock of 10

    """
  expect run_on(items, sales, deliveries) == CommandResult { stdout: report }
}

test "nothing is ordered just for a passing dip" with scenarios {
  items = """
    {safety_header}
    tape,45,2,10,0,200,20
    labels,35,2,1,0,200,20
    twine,45,2,1,0,200,20
    """
  sales = steady_sales(["tape", "labels", "twine"], a_day: 10)
  deliveries = """
    tape,2027-01-10,70
    labels,2027-01-10,70
    twine,2027-01-10,64
    """
  report = """
    Orders for 2027-01-06

    Item    Through     Forecast  Safety  Old  New  Packs  Runs short  Still short
    tape    2027-01-14        90      20    0    0      0  -           -
    labels  2027-01-14        90      20    0   25     25  2027-01-09  -
    twine   2027-01-14        90      20    0   15     15  -           -

    tape
      LOW: down to 5 on 2027-01-09, under the safety stock of 20. Listed deliveries restore it.

    labels
      Changed from 0 to 25:
          +5 for demand that comes before these deliveries: 70 due on 2027-01-10
         +20 to keep a safety stock of 20

    twine
      Changed from 0 to 15:
         +15 to keep a safety stock of 20

    """
  expect run_on(items, sales, deliveries) == CommandResult { stdout: report }
}
