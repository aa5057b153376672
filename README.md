# Reorder Quantity Rewrite
Suggests a stockroom's purchase orders, beside those of its old formula, and explains each one that
changes.

The old Python module, legacy/stockroom.py, forecasts demand from each weekday's average over the
last four weeks. Its formula counts every outstanding delivery as though it were on the shelf. This
command calls that module for the forecast and the old order. It then follows each item's stock day
by day, and suggests the smallest order that leaves the least shortage, within the pack size, the
supplier's minimum and the shelf space. Like the old formula, it keeps no safety stock.

## Running it
Building needs Python 3.11 or later and a C compiler. Keep the whole of out/ together.

    stet release -o out/reorder
    out/reorder sample/items.csv sample/sales.csv sample/deliveries.csv --today 2027-01-06

That prints:

    Orders for 2027-01-06

    Item    Through     Forecast  Old  New  Packs  Runs short  Still short
    tape    2027-01-15        53    0   40      4  2027-01-11  -
    gloves  2027-01-17        40   28   60      5  2027-01-08  2027-01-08
    boxes   2027-01-14       150  110   75      3  2027-01-08  2027-01-12
    labels  2027-01-16        14    0    0      0  -           -

    tape
      Changed from 0 to 40:
         +33 for demand that comes before these deliveries: 50 due on 2027-01-14
          +7 to make whole packs of 10

    gloves
      Changed from 28 to 60:
          -8 for demand that comes before this order could arrive
         +40 to reach the supplier's minimum of 60
      SHORT by 8 on 2027-01-08. No order can arrive before 2027-01-11.

    boxes
      Changed from 110 to 75:
         +15 to make whole packs of 25
         -50 to fit the shelf, which has room for 90
      SHORT by 35 on 2 days from 2027-01-12 to 2027-01-13. The shelf has no room for a larger order.

    labels
      OVERDUE: 20 due on 2027-01-04, not counted until it has a new date.

**Through** is the last day that today's order has to cover, and **Forecast** is the demand up to
then. **Runs short** is the first day that's short if nothing is ordered, and **Still short** is the
first with the new order. A dash means none up to that last day.

`--today` is the machine's date unless you give it. `--review-days` is the number of days until the
next order, 7 by default. The command exits with 0 after a report, even one with shortages, with 1
for bad input, and with 2 for a bad option.

| CSV file | Columns | A row is |
|-|-|-|
| Items | sku, on_hand, lead_days, pack_size, minimum, shelf_space | an item, with its stock before today's deliveries and sales |
| Sales | sku, date, sold | a past sale, or a day's total |
| Deliveries | sku, due, quantity | a delivery that hasn't come yet |

Every quantity is a whole number of units, including the minimum and the shelf space. NOTES.md has
the finer rules, and the questions that the spec leaves open.

## What's proved
These hold for any item and any forecast, on every run that gives an answer. An order is *permitted*
if it meets the first two.
- The new quantity is a whole number of packs, and is zero or at least the supplier's minimum.
- If demand is as forecast, the order adds nothing to a shelf beyond its space, on any day up to the
  last outstanding delivery or the end of the plan, whichever is later.
- A delivery counts from the date that it's due. It never covers earlier demand, and nor does the
  new order.
- No permitted order leaves less shortage on any day of the plan, and each smaller one leaves more.
- The list of shortages has just the days of the plan that are short, with the right amounts. So it
  has every shortage that no permitted order can prevent.
- An order has reasons just when it changes, and their amounts add up to the change.

## What's only tested
- The Python module, and that it's asked about the right days and its answers are used as they are.
  The length and range of each answer are checked on every call.
- Reading the files, and printing the report, including its summary of the list of shortages.
- That each reason has the right label and share of the change, and names the right deliveries.
- That no sum overflows, which is also checked as the program runs.

One test compares the whole command with a model that tries every order. By hand, 50,000 items with
a year of daily sales (18 million rows) took 19 seconds and 1.7 GB.
