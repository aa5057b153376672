# Notes

## Rules that must always hold
1. Every suggested quantity is a whole number of packs, and is either zero or at least the
   supplier's minimum.
2. A delivery never covers demand dated before it arrives.
3. A shortage that no permitted order can prevent is always reported, with a true cause.
4. A suggested order never overfills the shelf, or crowds out a delivery that's on its way, even to
   keep a safety stock.
5. With or without a safety stock, we never run short when a permitted order would have helped, and
   never buy more than demand and the safety stock take.
6. Every order that changes is explained, and the reasons add up to the change. No reason says that
   demand comes before a delivery dated before today.
7. The forecast and the old suggestion are the old module's own.
8. Every item is either in the table or in the count of those that `--orders-only` leaves out, and never
   in both. That option shows every item with something to order, with the same figures and notes as in
   the full report.
9. Each line of a file after its header is read as one row, or is empty of data, or stops the run.
10. No listed delivery overfills the shelf during the plan without the report saying so.
11. No watched day closes under the item's safety stock unless the report says so, with a true cause.
12. Each EMPTY line and WARNING is printed just when README.md says, with or without `--orders-only`,
    and none changes a figure or the exit code.

README.md defines the *plan*, its *watched days* and a *permitted* order. A day's *close* is what's left
after its demand. Rules 3 to 5, 10 and 11 take demand to be as forecast.
- Rules 3 and 5 are about the days of the plan, and rule 4 is about every day.
- Rules 4, 5 and 11 count the deliveries that are due today or later, and not overdue ones. Rules 3
  and 10 hold whether or not those turn up.

## Other rules
### The order
- Demand that can't be met is lost. It doesn't wait for a later delivery.
- Lead times are calendar days. Deliveries come in the morning, before that day's demand, so one
  that's due today counts today, and so does an order with a lead time of 0.
- An overdue delivery takes no shelf space. If it does turn up, it comes on top of the new order.
- Safety stock is sold like any other, so dipping into it is no shortage.
- An order is raised to the minimum or to a whole pack even to prevent a shortage of one unit.
- Shelf space is measured each morning after the deliveries. A later delivery keeps its space, even if
  the item then runs short with an empty shelf, or never sells and stays under its safety stock.
- If a delivery overfills the shelf by itself, an order is still permitted if it will be used up
  before then.
- The shelf wins over the supplier's minimum. Nothing is ordered, and the shortage is reported.
- The forecast ignores sales dated today or later. An item sold nothing on a day for which it has no row.
- The old formula is given the same days to cover as the new one, and no safety stock.

### The report
- Items keep the order of their file, and the columns are as wide as the headings and the items that
  are shown need.
- The Safety column, each WARNING and whatever stops a run go by all the items, shown or not.
- The "Not shown" line comes after any WARNING, and only if an item was left out. No figure has commas.
- An item's notes come in the order of their table in README.md, with OVERFULL and OVERDUE lines by date.
- Late deliveries share one reason and one amount. It names those that are overdue, and then those due
  after the last day that's short with no order, each by date.
- The safety stock's reason comes just before the minimum's. Its amount is the fewest units that keep
  the safety stock, less the fewest that keep the watched days from being short. It's 0 for a *passing
  dip*, which is one that needs no order. The minimum, the packs and the shelf work on the larger figure.
- The room that a reason gives for the shelf is the most units that would fit, whatever the packs and
  the minimum.
- A SHORT line blames the lead time for days before an order could arrive. For the watched days, it goes
  by the next larger order that the supplier would accept, and the first morning on which that wouldn't
  fit. It blames the shelf if that's on arrival, and otherwise the delivery that's due then, even after
  the plan.
- An item has at most one LOW line. It gives the lowest close of the watched days, the earliest on a tie,
  and a short day closes at 0. Its cause is chosen as for a SHORT line, except for a passing dip, which
  listed deliveries restore.
- Each overfull morning of the plan on which a delivery is due has its own OVERFULL line. Stock that's on
  hand gets none by itself.
- The line on what the overdue deliveries could do adds them all to the plan's fullest morning with the
  new order, the earliest on a tie.
- A SKU is shown in the notes as it is in the table: without invisible direction marks, and with
  U+FFFD for a control character. So two SKUs that differ only in those look alike.

### The files
- Files have to be UTF-8, and one with no rows still needs its header.
- Columns may come in any order, and an ignored heading may be repeated. Only ASCII spaces, hyphens and
  underscores are passed over in a heading.
- Spaces around a cell are dropped. SKUs have to match exactly.
- Bad rows include a repeated item, a negative quantity, a sale or a delivery of an item that isn't
  listed, and a row with fewer cells than its header. There's no report after one.
- A delivery of 0 is ignored, so it's never OVERDUE, though its item still has to be listed.
- A quoted cell has to be closed on its own line, so a lone `"` can't be used as a ditto mark.
- A line after the header that has only commas and spaces is skipped, and still counts in line
  numbers. A tab counts as a space, here and around a cell. Before the header, only a blank line is
  skipped.
- A safety stock is 0 to a trillion units, 0 to 365 days of sales, or `auto`, in any letter case. Its
  number is plain digits, with no sign, and no space before the `d`. Days and `auto` may come to more
  than a trillion units. A blank cell takes the option's value, and a cell with 0 doesn't.
- A quantity, or an item's total for one date, is at most a trillion, so that sums fit in 64 bits.
  Today and the dates of sales are in Python's years, 1 to 9999.
