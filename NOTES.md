# Notes

## Open questions for the owner
SPEC.md leaves these open. Each has the answer that the program takes today.

- **Is demand that can't be met lost, or does it wait?** It's lost. Filling it from a later delivery
  would let that delivery cover demand dated before it arrives.
- **When does an overdue delivery arrive?** Nobody knows, so it covers no demand and takes no shelf
  space, and the report points it out. If it does turn up, it comes on top of the new order, so the
  shelf can be overfilled by up to its quantity, and the order may not have been needed. Keeping
  space for it would mean running short if it never comes. To have it counted, give it a new date.
  For example, 50 units that are one day late can leave 85 on a shelf for 50.
- **How far ahead does an order look?** To the day before the next order could arrive, which is the
  item's lead time plus the days between orders. Later shortages are the next order's business,
  and **Runs short** doesn't show them. So a larger order today could sometimes prevent one that the
  next order can't. With a shelf for 100, a minimum of 80, no lead time and 7 sold a day, it orders
  80. A week later 31 are left, another 80 won't fit, and it reports 18 short. Ordering 100 would
  have avoided that. The alternative is to plan two orders at once, and hold more stock.
- **Should an item run short now, to keep space for a later delivery?** It does. With 10 on hand, 5
  sold a day, two days' lead, packs of 50 and a shelf for 100, a delivery of 100 in ten days means
  no order, and 35 short. The report says that the shelf has no room, though it's empty on those
  days, and doesn't name the delivery. The alternative is to order, and overfill the shelf by 10.
- **Should the report warn of a shelf that a delivery overfills by itself?** It doesn't, even for
  500 units that are due on a shelf for 50.
- **Should it warn when the sales file is out of date?** It doesn't. With no sales in the last four
  weeks, every forecast is 0, and the report has no orders and no shortages.
- **What if the shelf and the supplier's minimum conflict?** The shelf wins. Nothing is ordered, and
  the shortage is reported.

## Rules that must always hold
1. Every suggested quantity is a whole number of packs, and is either zero or at least the
   supplier's minimum.
2. A delivery never covers demand dated before it arrives.
3. A shortage that no permitted order can prevent is always reported.
4. A suggested order never overfills the shelf, or crowds out a delivery that's on its way.
5. We never run short when a permitted order would have helped, and never buy more than that takes.
6. Every order that changes is explained, and the reasons add up to the change.
7. The forecast and the old suggestion are the old module's own.
8. A report has a row for every item in the items file.
9. Each line of a file after its header is read as one row, or is empty of data, or stops the run.

Rules 3 to 5 take demand to be as forecast, and depend on two of the answers above:
- Rules 3 and 5 are about the days that today's order has to cover. A later day is left to the run
  that covers it. Rule 4 is about every day.
- Rules 4 and 5 count the deliveries that are due today or later, and not overdue ones. Rule 3 holds
  whether or not those turn up.

## Other rules
- Lead times are calendar days. Deliveries come in the morning, before that day's demand, so one
  that's due today counts today, and so does an order with a lead time of 0.
- Shelf space is measured each morning after the deliveries, even those due after the plan ends.
- If a delivery overfills the shelf by itself, an order is still permitted if it will be used up
  before then.
- An order is raised to the minimum or to a whole pack even to prevent a shortage of one unit.
- The forecast ignores sales dated today or later. An item with under four weeks of sales is taken
  to have sold nothing on the other days.
- The old formula is given the same days to cover as the new one.
- Rows for the same item and date are added up. A delivery of 0 is ignored.
- Columns may come in any order and letter case, and extra ones are ignored. Those that are used
  can't be repeated. Spaces around a cell are dropped. SKUs have to match exactly.
- A SKU is shown in the notes as it is in the table: without invisible direction marks, and with
  U+FFFD for a control character. So two SKUs that differ only in those look alike.
- Any bad row stops the run, with no report. That includes a repeated item, a negative quantity, and
  a sale or a delivery of an item that isn't listed. Files have to be UTF-8, and one with no rows
  still needs its header.
- A line after the header that has only commas and spaces is skipped, and still counts in line
  numbers. A tab counts as a space, here and around a cell. Before the header, only a blank line is
  skipped.
- A quantity, or an item's total for one date, is at most a trillion, so that sums fit in 64 bits.
  Today and the dates of sales are in Python's years, 1 to 9999, and a plan has to end by then.
