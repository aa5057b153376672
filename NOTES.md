# Notes

## Open questions for the owner
None.

## Rules that must always hold
1. Every suggested quantity is a whole number of packs, and is either zero or at least the
   supplier's minimum.
2. A delivery never covers demand dated before it arrives.
3. A shortage that no permitted order can prevent is always reported, with a true cause.
4. A suggested order never overfills the shelf, or crowds out a delivery that's on its way.
5. We never run short when a permitted order would have helped, and never buy more than demand and
   the safety stock take.
6. Every order that changes is explained, and the reasons add up to the change.
7. The forecast and the old suggestion are the old module's own. No EMPTY line or WARNING changes a
   figure or the exit code.
8. A report has a row for every item in the items file, except those that `--orders-only` leaves out
   and counts. Every item is either in the table or in the count, and never in both.
9. Each line of a file after its header is read as one row, or is empty of data, or stops the run.
10. No listed delivery overfills the shelf during the plan without the report saying so.
11. No watched day closes under the item's safety stock unless the report says so, with a true cause.
12. A safety stock never adds to a shortage, overfills the shelf or crowds out a delivery.
13. With `--orders-only`, every item with something to order is shown, with the same figures and notes
    as in the full report.
14. No reason says that demand comes before a delivery dated before today.
15. Each EMPTY line and WARNING is printed just when its rule says, with or without `--orders-only`.

A day's *close* is what's left after its demand. The *watched days* run from the order's arrival to
the plan's end. Rules 3 to 5 and 10 to 12 take demand to be as forecast.
- Rules 3 and 5 are about the days that today's order has to cover. A later day is left to the run
  that covers it. Rule 4 is about every day.
- Rules 4, 5, 11 and 12 count the deliveries that are due today or later, and not overdue ones. Rules
  3 and 10 hold whether or not those turn up.

## Other rules
- Demand that can't be met is lost. It doesn't wait for a later delivery.
- An overdue delivery isn't counted: it covers no demand and takes no shelf space until it has a new
  date. If it does turn up, it comes on top of the new order.
- An order looks ahead by the item's lead time plus the review days, which is the *plan*. A later
  shortage is the next order's business, even if a larger order today would have prevented it.
- The order is the smallest permitted one with which no watched day is short or closes under the
  safety stock. If there's none, it's the largest permitted one.
- Nothing is ordered for a *passing dip*: when, with no order, no watched day is short and the last
  closes with at least the safety stock.
- Safety stock is sold like any other, so dipping into it is no shortage.
- A later delivery keeps its space, even if the item then runs short with an empty shelf, or never
  sells and stays under its safety stock.
- The shelf wins over the supplier's minimum. Nothing is ordered, and the shortage is reported.
- A SHORT line that blames the shelf goes by the next larger order that the supplier would sell, and
  the first morning on which that wouldn't fit. If that's after the order's arrival, even after the
  plan, the line names the delivery that's due then.
- Late deliveries share one reason and one amount. It names those that are overdue, and then those due
  after the last day that's short with no order, each by date.
- The safety stock's reason comes just before the minimum's. Its amount is the fewest units that keep
  the safety stock, less the fewest that keep the watched days from being short, and is 0 for a
  passing dip. The minimum, the packs and the shelf work on the larger figure.
- An item has one LOW line if a watched day closes under its safety stock with the new order. It
  gives the lowest close, the earliest on a tie, and a short day closes at 0. Its cause is chosen as
  for a SHORT line that blames the shelf, except for a passing dip, which listed deliveries restore.
- Each day of the plan on which a delivery is due and the morning's stock is above the shelf space
  has an OVERFULL line, with the excess. Stock that's on hand gets none by itself.
- If all of an item's overdue deliveries wouldn't fit on the plan's fullest morning with the new
  order, a line gives the excess and that date, the earliest on a tie.
- An item has an EMPTY line if it has none on hand, has shelf space above 0, and sold nothing on at
  least one of the 28 days before today. It counts the days with no row or a total of 0. Deliveries
  make no difference.
- An item's notes are in this order: the change, SHORT lines, the LOW line, OVERFULL lines by date,
  OVERDUE lines by date, what the overdue deliveries could do, and the EMPTY line.
- The sales file is old if its latest row before today, of any item and even with 0 sold, is more
  than 7 days before today. That, or having no such row, puts a WARNING under the report's title.
- The sales file is short if its earliest row before today, of any item and even with 0 sold, is fewer
  than 28 days before today. Its WARNING gives that date, and comes after the one for an old file.
- A sale above 0 that's dated after today brings a WARNING with the latest such date, after the others.
- Lead times are calendar days. Deliveries come in the morning, before that day's demand, so one
  that's due today counts today, and so does an order with a lead time of 0.
- Shelf space is measured each morning after the deliveries, even those due after the plan ends.
- If a delivery overfills the shelf by itself, an order is still permitted if it will be used up
  before then.
- An order is raised to the minimum or to a whole pack even to prevent a shortage of one unit.
- The forecast ignores sales dated today or later. An item with under four weeks of sales is taken
  to have sold nothing on the other days.
- The old formula is given the same days to cover as the new one, and no safety stock.
- A safety stock is 0 to a trillion units, 0 to 365 days of sales, or `auto`, in any letter case. Its
  number is plain digits, with no sign, and no space before the `d`. Days and `auto` go by the 28
  days before today, and may come to more than a trillion units.
- `--safety-stock` is for items whose cell is blank, or for all if there's no such column. A row with
  fewer cells than its header is a bad row.
- The table has a Safety column just when the option is given or a cell is filled, even with 0.
- `--orders-only` leaves out an item just when its New is 0 and it has no notes other than OVERDUE
  lines. The rest keep their order, and the columns are as wide as they and the headings need.
- The "Not shown" line comes after any WARNING, and only if an item was left out. Its count has no
  commas, like the other figures.
- The Safety column, each WARNING and whatever stops a run go by all the items, shown or not.
- Rows for the same item and date are added up. A delivery of 0 is ignored.
- Columns may come in any order. A heading is matched regardless of letter case and of ASCII spaces,
  hyphens and underscores. Two that match the same used column stop the run, and any other is ignored,
  even if it's repeated. Spaces around a cell are dropped. SKUs have to match exactly.
- A SKU is shown in the notes as it is in the table: without invisible direction marks, and with
  U+FFFD for a control character. So two SKUs that differ only in those look alike.
- Any bad row stops the run, with no report. That includes a repeated item, a negative quantity, and
  a sale or a delivery of an item that isn't listed. Files have to be UTF-8, and one with no rows
  still needs its header.
- A line after the header that has only commas and spaces is skipped, and still counts in line
  numbers. A tab counts as a space, here and around a cell. Before the header, only a blank line is
  skipped.
- A quantity, or an item's total for one date, is at most a trillion, so that sums fit in 64 bits.
  Today and the dates of sales are in Python's years, 1 to 9999, and a plan has to end by then.
