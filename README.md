# Reorder Quantity Rewrite
Suggests a stockroom's purchase orders, beside those of its old formula, and explains each one that
changes.

The old Python module, legacy/stockroom.py, forecasts demand from each weekday's average over the
last four weeks. Its formula counts every outstanding delivery as though it were on the shelf. This
command calls that module for the forecast and the old order. It then follows each item's stock day
by day, and suggests the smallest order that meets demand and keeps any safety stock, or comes closest
to that, within the pack size, the supplier's minimum and the shelf space.

## Running it
Building needs Python 3.11 or later and a C compiler. Keep the whole of out/ together.

    stet release -o out/reorder
    out/reorder sample/items.csv sample/sales.csv sample/deliveries.csv --today 2027-01-06

That prints:

    Orders for 2027-01-06

    Item    Through     Forecast  Old  New  Packs  Runs short  Still short
    tape    2027-01-15        53    0   40      4  2027-01-11  -
    gloves  2027-01-17        40   28   60      5  2027-01-08  2027-01-08
    boxes   2027-01-14       150  110   75      3  2027-01-08  2027-01-12
    labels  2027-01-16        14    0    0      0  -           -

    tape
      Changed from 0 to 40:
         +33 for demand that comes before these deliveries: 50 due on 2027-01-14
          +7 to make whole packs of 10

    gloves
      Changed from 28 to 60:
          -8 for demand that comes before this order could arrive
         +40 to reach the supplier's minimum of 60
      SHORT by 8 on 2027-01-08. No order can arrive before 2027-01-11.

    boxes
      Changed from 110 to 75:
         +15 to make whole packs of 25
         -50 to fit the shelf, which has room for 90
      SHORT by 35 on 2 days from 2027-01-12 to 2027-01-13. The shelf has no room for a larger order.

    labels
      OVERDUE: 20 due on 2027-01-04, not counted until it has a new date.

**Through** is the last day that today's order has to cover, and **Forecast** is the demand up to
then. **Runs short** is the first day that's short if nothing is ordered, and **Still short** is the
first with the new order. A dash means none up to that last day.

The report also warns of what the buyer may want to ring a supplier about. A SHORT line names the
delivery that takes the room, if a larger order would fit when it came, and two other lines tell of
a shelf that's too full:

    SHORT by 5 on 2027-01-12. A larger order would leave no room for the 60 due on 2027-01-14.
    OVERFULL by 450 on 2027-01-06, with the 500 due that day.
    If what's overdue comes, the shelf could be overfull by 35 on 2027-01-06.

An overdue delivery has its own reason for a changed order, which any later ones follow:

    +30 for not counting what's overdue: 20 due on 2027-01-04; and for demand that comes before these deliveries: 50 due on 2027-01-14

The files can't tell lost sales from no demand. So this is an item's last note if it has none on hand,
has shelf space above 0, and sold nothing on at least one of the 28 days before today:

    EMPTY: none on hand, and no sales on 28 of the last 28 days, so the forecast may be too low.

Each of these that applies goes under the title, in this order. They go by the sales of all the items.

| WARNING | When |
|-|-|
| no sales are dated before today, so every forecast is 0. | No row is dated before today |
| the sales stop at 2026-12-29, so forecasts may be too low. | The latest row before today, even with 0 sold, is more than 7 days before it |
| the sales only start at 2026-12-10, so forecasts may be too low. | The earliest row before today, even with 0 sold, is fewer than 28 days before it |
| sales dated after today, up to 2027-12-31, are not counted. | A sale above 0 is dated after today. The latest such date is given |

`--today` is the machine's date unless you give it. `--review-days` is the number of days until the
next order, 7 by default. The command exits with 0 after a report, even one with shortages or
warnings, with 1 for bad input, and with 2 for a bad option.

| CSV file | Columns | A row is |
|-|-|-|
| Items | sku, on_hand, lead_days, pack_size, minimum, shelf_space, and optionally safety_stock | an item, with its stock before today's deliveries and sales |
| Sales | sku, date, sold | a past sale, or a day's total |
| Deliveries | sku, due, quantity | a delivery that hasn't come yet |

Headings are matched regardless of letter case, spaces, hyphens and underscores, so `Safety Stock` is
`safety_stock`. Two that match the same one of a file's columns stop the run. Any other is ignored.

A row is one line. In any of the three files, a quoted cell that isn't closed on its own line stops
the run, and the message names the file and that line. So a lone `"` can't be used as a ditto mark.
A line after the header that has only commas and spaces is skipped.

Every quantity is a whole number of units, including the minimum and the shelf space. NOTES.md has
the finer rules.

### Safety stock
An item's `safety_stock` cell says how much to keep in hand. `--safety-stock VALUE` sets it for items
with no such cell or a blank one, and is 0 by default.

| Value | Keeps |
|-|-|
| `12` | that many units, from 0 to a trillion |
| `3d` | that many days, from 0 to 365: the sales in the 28 days before today, times the days, over 28, rounded up |
| `auto` | more for uneven sellers. Take each of those 28 days' sales less its weekday's average. Add up the squares, divide by 21 and multiply by the days in the plan. Double the square root, and round up |

If the option is given or any cell is filled, the table has a **Safety** column, in units. The order
aims to have that much left at the close of each *watched day*, from its arrival to **Through**. The
shelf and later deliveries still win, and nothing is ordered just for a dip that listed deliveries
restore by the last day. Either way, a LOW line gives the lowest close:

    boxes
      Changed from 70 to 74:
         +20 to keep a safety stock of 20
         -16 to fit the shelf, which has room for 74
      LOW: down to 4 on 2027-01-14, under the safety stock of 20. The shelf has no room for a larger order.

    tape
      LOW: down to 5 on 2027-01-09, under the safety stock of 20. Listed deliveries restore it.

### Just the orders
`--orders-only` leaves out the items whose **New** is 0, with their notes, and counts them under the
title, after any WARNING:

    Not shown: 3 items with nothing to order.

An item with nothing to order is still shown, and isn't counted, if its order changed, it runs short
or low, a delivery could overfill its shelf, or it has an EMPTY line, since those are always reported.
An OVERDUE line alone doesn't keep an item, so use the full report to chase deliveries. The Safety
column and each WARNING go by all the items, and a bad row of any item stops the run.

## Limits
- **Running out lowers later forecasts,** since a day with an empty shelf counts as a day with no
  demand. The next order is then smaller, and the item may run out again. A safety stock of `auto`
  softens that. The EMPTY line only appears while there's none on hand.
- **One unusual sale raises later forecasts.** For four weeks, a quarter of it is expected every week.
- **A gap in one item's sales can go unnoticed,** since the WARNINGs go by all the items together.
- **A misspelled optional heading can go unnoticed.** A column headed `Saftey Stock` is ignored.
- **A pasted row of sales or deliveries counts twice,** since rows for one item and date are added up.
- **A delivery that came but is still listed counts twice,** once on hand and once as due. After its
  date has passed it's OVERDUE, and only the old formula counts it again.
- **Placeholder dates and lead times are taken literally, and can be slow.** A delivery that's due on
  9999-12-31 keeps its shelf space, and a lead time of 99999 is planned day by day.

## What's proved
These hold for any items that were read and any answers from the old module, on every run that prints
a report. They take demand to be as forecast, and leave out overdue deliveries unless they say
otherwise. The *plan* is the days from today to **Through**, and its *watched days* are those from the
order's arrival on. A day *closes* with what's left after its demand. An order is *permitted* if the
supplier would sell it and the shelf has room for it, as the first two rules below say.

The order:
- The new quantity is a whole number of packs, and is zero or at least the supplier's minimum.
- It adds nothing to a shelf beyond its space, on any day, even after the plan.
- A delivery counts from the date that it's due. It never covers earlier demand, and nor does the
  new order.
- No permitted order leaves less shortage on any day of the plan, so a safety stock never adds to one.
- Nothing is ordered if, with no order, no watched day is short and the last closes with at least the
  safety stock. Any dip under it before then is a *passing dip*.
- In every other case, the order keeps each watched day from being short or closing under the safety
  stock. If no permitted order can, it's the largest permitted one.
- Each smaller permitted order leaves some watched day shorter, or further under the safety stock.
- The safety stock is the item's own, or else the option's, or else 0, and comes to exactly the units
  that the table above says.
- The forecast and the old order are the old module's answers, unchanged. It's asked about the item's
  own sales, stock and deliveries, overdue ones too, and its formula is given just the plan's days.
- Once the files are read, an item is refused only if the old module fails or the plan would run past
  the year 9999.

What's printed:
- The report is all that goes to standard output. Its table is made from one row for each item
  that's shown, in order, with the right figure or date in each column. It has the Safety column just
  when `--safety-stock` is given or an item, shown or not, has its own value.
- Without `--orders-only`, every item is shown. With it, an item is shown just when it has something
  to order, its order changed, a day of the plan is short, a watched day closes under its safety
  stock, a delivery, even an overdue one, could overfill its shelf during the plan, or it has an
  EMPTY line. So an item that's left out is never short during the plan, whether or not what's overdue
  turns up. And if it has shelf space but none on hand, it sold something on each of the last 28 days.
- An item that's shown has the same figures and notes with `--orders-only` as without. Every item is
  either in the table or in the "Not shown" count, and never in both. That line is printed just when
  the count isn't 0.
- Each day of the plan that's still short is within the dates of a SHORT line in the item's notes.
  That line has the right total, number of days, and first and last dates. So every shortage in the
  plan that no permitted order can prevent is reported.
- That line ends with a true cause. It blames the lead time only for days before an order could
  arrive, and the shelf or a delivery only if no larger order is permitted. It blames the shelf if
  the next larger order wouldn't fit on arrival, and otherwise names the delivery that's due on the
  first morning when it wouldn't.
- If a watched day closes under the safety stock, the item has a LOW line, with the lowest close and
  its earliest date. It says that deliveries restore it only for a passing dip, with a later delivery
  due in the plan. Otherwise no larger order is permitted, and it blames the shelf or a delivery as a
  SHORT line does.
- Each day of the plan on which a delivery is due and the shelf is overfull has its OVERFULL line,
  with the right figures.
- If an item's overdue deliveries wouldn't all fit on the plan's fullest morning, a line says so,
  with the right excess and the earliest such date. So whichever of them turn up, and whenever, no
  delivery overfills the shelf during the plan unless the item has one of these two warnings.
- An item's notes have an EMPTY line just when it has none on hand, has shelf space, and sold nothing
  on at least one of the 28 days before today. There's only one, it's last, and its count is right.
- Each WARNING is under the title just when the table above says, in that order and with the right
  date, with or without `--orders-only`.
- Each overdue delivery of an item that's shown has its OVERDUE line, and each order that changes has
  its "Changed from" line.

The reasons, before they're put into words:
- An order has reasons just when it changes, and their amounts add up to the change. Each reason that's
  given is given once, with the right amount. The safety stock, the minimum, the packs and the shelf
  are named only if they apply. That two reasons which cancel out are both given is only tested.
- The safety stock's amount is the fewest units that keep it, less the fewest that meet the watched
  days' demand. A passing dip has none.
- The room that the shelf is said to have is the most units that would fit, whatever the packs and the
  minimum.
- If an item would run short with no order, the deliveries that are called late are just those that
  are overdue or due after its last short day.
- A delivery is only blamed for demand that comes before it if, with no order, some day from today on
  is short before it's due. So an overdue one never is.

### Where the proofs stop
- **After the plan,** it's only proved that the order fits, and which delivery a larger one would
  crowd out. A later shortage or overfull shelf isn't reported until a run whose plan has that day.
  By then a shortage may be too late to prevent, even if a larger order today would have.
- **An item with a safety stock and no demand forecast for a week or more** may be taken never to
  sell. Its order is proved to fit even if it does sell later. But that no larger order would fit, and
  which delivery is in the way, are proved only if the old module forecasts no later demand either.
  That it doesn't is only tested.
- **If an overdue delivery turns up,** it's proved that no day is shorter than was reported, and that
  the shelf is fuller by at most that delivery. The shelf may then be overfull, as the report
  warns for the days of the plan, and the order may be more than was needed.

## What's only tested
- The Python module, and passing values to it and back. The length and range of each answer are
  checked on every call.
- Reading the files, the options and the machine's date, including the headings and a safety stock's
  value, and that each line after a header is one row, or has no data, or stops the run.
- The exit codes.
- Printing the reasons, with the figures and deliveries that they name.
- That the notes have no other lines, the order of their lines, and the table's headings and layout.
- The words after the count in the "Not shown" line, and the closing words of an EMPTY line or a WARNING.
- That an item's notes are headed by its name, and that it looks the same as in the table.
- That late deliveries are blamed only when there are some, which depends on the old formula.
- That no sum overflows, which is also checked as the program runs.
- That a far-off due date usually costs no time. An item is followed past the plan only while its
  order may still be on the shelf. If that would take centuries to sell, it can cost two or three
  seconds for each such item. An item that never sells takes no longer than any other.

A model that tries every order writes whole reports, for up to 100 items, and the command's have to
match them word for word. By hand, 50,000 items with a year of daily sales (18 million rows) took about 33
seconds and 2.1 GB, with or without safety stocks.
