# Reorder Quantity Rewrite
This command tells a stockroom's buyer how much of each item to order today.

The stockroom's old Python module, legacy/stockroom.py, forecasts demand from each weekday's average
over the last four weeks. But its reorder formula counts every outstanding delivery as though it were
already on the shelf. This command keeps the forecast, follows each item's stock day by day, and
suggests the smallest order that meets demand, or comes closest to it, within the pack size, the
supplier's minimum and the shelf space. It prints each new order beside the old one, explains any
difference, and says when the item would run short.

## Running it
Building needs Python 3.11 or later and a C compiler. If you move the program, keep the whole of out/
together.

    stet release -o out/reorder
    out/reorder sample/items.csv sample/sales.csv sample/deliveries.csv --today 2027-01-06

That prints this report:

    Orders for 2027-01-06

    Item    Through     Forecast  Old  New  Packs  Runs short  Still short
    tape    2027-01-15        53    0   40      4  2027-01-11  -
    gloves  2027-01-17        40   28   60      5  2027-01-08  2027-01-08
    boxes   2027-01-14       150  110   75      3  2027-01-08  2027-01-12
    labels  2027-01-16        14    0    0      0  -           -

    tape
      Changed from 0 to 40:
         +33 for demand that comes before these deliveries: 50 due on 2027-01-14
          +7 to make whole packs of 10

    gloves
      Changed from 28 to 60:
          -8 for demand that comes before this order could arrive
         +40 to reach the supplier's minimum of 60
      SHORT by 8 on 2027-01-08. No order can arrive before 2027-01-11.

    boxes
      Changed from 110 to 75:
         +15 to make whole packs of 25
         -50 to fit the shelf, which has room for 90
      SHORT by 35 on 2 days from 2027-01-12 to 2027-01-13. The shelf has no room for a larger order.

    labels
      OVERDUE: 20 due on 2027-01-04, not counted until it has a new date.

### The files
The command takes three CSV files, in this order. Each begins with a header that names its columns.

| File | Columns | Each row is |
|-|-|-|
| Items | sku, on_hand, lead_days, pack_size, minimum, shelf_space, and optionally safety_stock | an item |
| Sales | sku, date, sold | a past sale, or a day's total |
| Deliveries | sku, due, quantity | a delivery that hasn't come yet |

An item's `sku` is its name in all three files, `on_hand` is its stock before today's deliveries and
sales, and `lead_days` is how long an order takes to come. Every quantity is a whole number of units,
including the minimum and the shelf space. Dates are written like 2027-01-06.

Headings are matched regardless of letter case, spaces, hyphens and underscores, so `Safety Stock` is
`safety_stock`. Two headings for the same one of a file's columns stop the run, and any other heading
is ignored. A bad row stops the run too, with a message that names its file and line.

### The options
| Option | What it does |
|-|-|
| `--today DATE` | It sets the day of the order, which is otherwise the machine's date. |
| `--review-days N` | It sets the number of days until the next order, which is otherwise 7. |
| `--safety-stock VALUE` | It sets the safety stock of each item that has none of its own, which is otherwise 0. |
| `--orders-only` | It leaves out the items that need no attention, and counts them in a "Not shown" line. |

With `--orders-only`, an item is left out if it has nothing to order and no notes other than OVERDUE
lines. So use the full report to chase deliveries.

A **safety stock** is stock to keep in hand, in case an item sells more than was forecast. The order
aims to have that much left at the end of each day that it covers. The shelf space and later deliveries
still come first, and nothing is ordered just for a dip that listed deliveries restore by the last day.
You can give it in three ways, in the option or in an item's `safety_stock` cell:
- Write a number of units, such as `12`, if you know how many you want, even of an item that never sells.
- Write a number of days, such as `3d`, to keep more of items that sell faster. That is multiplied by the
  average day's sales over the 28 days before today, and rounded up.
- Write `auto` to keep more of items whose sales vary from week to week, and none of steady ones. It
  takes each of those 28 days' sales less its weekday's average, adds up the squares, divides by 21 and
  multiplies by the lead days plus the review days. It then doubles the square root, and rounds up.

### Reading the report
Today's order has to last until the next one could arrive. The days from today until then are the
item's *plan*, and **Through** is the last of them. **Forecast** is the demand during the plan. **Old**
is the old formula's order, and **New** and **Packs** are the one to place. **Runs short** is the first
day that's short if nothing is ordered, and **Still short** is the first with the new order. A dash
means that no day of the plan is short. If the option or any cell gives a safety stock, even 0, a
**Safety** column shows it in units.

Below the table, an item has any of these notes that apply.

| Note | What it means |
|-|-|
| Changed from | The order differs from the old one, for reasons that add up to the difference. |
| SHORT | Some demand can't be met. The line blames the lead time, the shelf, or a later delivery that needs the room. |
| LOW | The item falls under its safety stock once the order could have come. The line says how far, and why. |
| OVERFULL | A delivery that's due during the plan leaves more than the shelf can hold. |
| OVERDUE | A delivery was due before today, and isn't counted until you give it a new date. |
| If what's overdue comes | The overdue deliveries could overfill the shelf if they turn up after all. |
| EMPTY | The item has shelf space but none on hand, and sold nothing on at least one of the 28 days before today. The line counts those days, since lost sales would have lowered its forecast. |

If the sales file as a whole looks incomplete, these WARNINGs go under the title, in this order.

| The WARNING says | It's printed when |
|-|-|
| no sales are dated before today | No row is dated before today. |
| the sales stop at DATE | The latest row before today, even with 0 sold, is more than 7 days old. |
| the sales only start at DATE | The earliest row before today, even with 0 sold, is fewer than 28 days old. |
| sales dated after today, up to DATE | A sale above 0 is dated after today, and so isn't counted. DATE is the latest. |

NOTES.md has the finer rules.

### Exit codes
| Code | What happened |
|-|-|
| 0 | It printed the help or a report, even one with shortages or WARNINGs. |
| 1 | A file was bad or unreadable, a plan ran past the year 9999, the machine's date couldn't be told, the old module raised an error, or the report couldn't be written. |
| 2 | The command line was wrong, or Python couldn't start. |
| 101 | Python died during a call, or the program met a bug of its own. |

### Limits
- **Running out lowers later forecasts,** since a day with an empty shelf counts as a day with no
  demand. The next order is then smaller, and the item may run out again. A safety stock of `auto`
  softens that. The EMPTY line only appears while there's none on hand.
- **One unusual sale raises later forecasts.** For four weeks, a quarter of it is expected every week.
- **A gap in one item's sales can go unnoticed,** since the WARNINGs go by all the items together.
- **A misspelled optional heading can go unnoticed.** A column headed `Saftey Stock` is ignored.
- **A pasted row of sales or deliveries counts twice,** since rows for one item and date are added up.
- **A delivery that came but is still listed counts twice,** once on hand and once as due. After its
  date has passed it's OVERDUE, and only the old formula counts it again.
- **Placeholder dates and lead times are taken literally, and can be slow.** A lead time of 99999 is
  planned day by day. A delivery that's due on 9999-12-31 keeps its shelf space, which can cost two or
  three seconds for an item whose order would take centuries to sell.
- **Large files take time and memory.** A year of daily sales for 50,000 items (18 million rows) takes
  about 30 seconds and 2.1 GB.

## What's proved
The three rules of SPEC.md are proved:
1. Every new order is a whole number of packs, and is either zero or at least the supplier's minimum.
2. Neither a delivery nor the new order ever covers demand dated before it arrives.
3. A shortage during the plan that no permitted order can prevent is always reported, since every day
   that's still short is within the dates of a SHORT line.

An order is *permitted* if it keeps the first rule and adds nothing to the shelf beyond its space. The
*watched days* run from its arrival to the end of the plan. The proofs hold for any items that were read
and any answers from the old module, on every run that prints a report. They take demand to be as
forecast, and leave out overdue deliveries unless they say otherwise.

These things are also proved about the order:
- It's permitted, even counting deliveries after the plan, and no permitted order leaves less shortage on
  any day of the plan.
- Nothing is ordered if, with no order, no watched day is short and the last ends with at least the
  safety stock. Otherwise the order is the smallest permitted one that keeps every watched day from being
  short or ending under the safety stock, or the largest if none does.
- The safety stock is the item's own, or else the option's, and comes to the units described above.
- The forecast and the old order are the old module's answers about that item, unchanged. An item is
  refused only if that module fails or the plan would run past the year 9999.

These are proved about the report:
- Only the report or the help goes to standard output. Each item that's shown has one row, in order,
  with the right figures and dates.
- The Safety column, each WARNING and an item's EMPTY line appear just when this page says, with the
  right dates and counts.
- An item that's shown never lacks any other note that applies to it. The first line of each has the
  right figures and dates, and a SHORT or LOW line gives a true cause.
- An order has reasons just when it changes. Each is given once, with the right amount, and they add up
  to the change. The safety stock, the minimum, the packs and the shelf are named only if they apply. A
  delivery is blamed for earlier demand only if, with no order, some day before it is short.
- `--orders-only` leaves out just the items that need neither an order nor any note but OVERDUE. It
  counts them exactly, and changes no other item's figures or notes.
- Whether or not overdue deliveries turn up, an item that's left out is never short during the plan, and
  no delivery overfills a shelf during the plan unless the item's notes warn of an overfull shelf.

### Where the proofs stop
- **After the plan,** it's only proved that the order fits, and which delivery a larger one would
  crowd out. A later shortage or overfull shelf isn't reported until a run whose plan has that day.
  By then a shortage may be too late to prevent, even if a larger order today would have.
- **An item with a safety stock and no demand forecast for a week or more** may be taken never to
  sell. Its order is proved to fit even if it does sell later. But that no larger order would fit, and
  which delivery is in the way, are proved only if the old module forecasts no later demand either.
  That it doesn't is only tested.
- **If an overdue delivery turns up,** it's proved that no day is shorter than was reported, and that
  the shelf is fuller by at most that delivery. The shelf may then be overfull, and the order may be
  more than was needed.

## What's only tested
- The Python module is tested, as is passing values to it and back. The length and range of each answer
  are checked on every call.
- Reading the files, the options and the machine's date is tested, and so are the exit codes for a
  report, bad input and a bad option. Those for Python failing to start or dying were only tried by hand.
- Printing the reasons is tested, with the figures and deliveries that they name. So is that two reasons
  which cancel out are both given, and that late deliveries are blamed only when there are some.
- The layout is tested, including the table's headings, the name above an item's notes, their order, that
  there are no other notes, and the closing words of the OVERDUE, EMPTY, WARNING and "Not shown" lines.
- Tests show that no sum overflows, which is also checked as the program runs, and that a far-off due
  date usually costs no time.

A model that tries every order also writes whole reports, for up to 100 items, and the command's have
to match them word for word.
