# Reviews
The owner has since decided all twelve points below. The report now warns of a short sales file (2), an
empty shelf (8) and future sales (9), and `Safety Stock` is read as a heading (4). The rest stays, and
README.md gives the limits.

## 2027-01-06, at 19dc8cd
**No bug was found.** Seven things that could hurt a user are listed below, for the owner to decide.

### What was tried
All of it was run on the built program.
- The 23 given cases, which pass.
- A new model, written for this review, that tries every order. Its whole report was the program's on
  1,500 random runs with 30,889 items. They mixed safety stocks, `--orders-only`, lead times and
  shelves of 0, overdue and far-off deliveries, old and future sales, and a leap day.
- About 150 odd files and options: numbers, dates and SKUs in many spellings, ditto marks, byte-order
  marks, line endings, other encodings, a file given twice or cut short, and time zones. Each was read
  as the notes say or stopped the run, but see 4 and 5.
- Links, a pipe as a file, the report piped back in, a full disk, and other Python modules on the path.
- The limits: 200,000 items (3 s), and a trillion units sold or due on every day of the calendar with
  a plan to the year 9999 (6 s at most). Nothing overflowed or panicked.

### For the owner to decide
Unless it says otherwise, today is 2027-01-06, and tape has sold 10 a day for four weeks. It has 50 on
hand, a lead time of 2, packs of 10, no minimum and shelf space for 200, so its order is 40.

1. **`--orders-only` shows some items whose New is 0,** though its ticket leaves them all out. This is
   the open question in NOTES.md. With a minimum of 300, tape is shown for its SHORT line, which
   SPEC.md requires. But it's also shown for just a passing dip (`--safety-stock 20`, and 100 due on
   2027-01-10) or just an OVERFULL line (100 on hand, and 500 due on 2027-01-07). Should those two be
   left out?
2. **Missing sales lower the order, with no WARNING.** With only the last seven days in the sales file,
   tape's order is 0, and `--orders-only` counts it as having nothing to order. The same happens if
   tape's rows stop a month ago and another item's go on. If the whole file stops on 2026-12-30, the
   order is 30. Should a file that covers under four weeks be warned of?
3. **A shortage just after the plan isn't reported until it's too late,** as README.md says. With none
   on hand, a lead time of 0, a minimum of 120 and space for 150, the order is 120, with no warning. A
   week later 50 are left, the minimum doesn't fit, and tape is SHORT by 20. An order of 140 would
   have covered that week. Likewise, 500 due the day after the plan gets no OVERFULL line yet.
4. **A safety stock under a slightly different heading is ignored.** With 100 on hand and 30 under
   `safety_stock`, the order is 20. Under `Safety Stock` it's 0, and the only sign is that the table
   has no Safety column. Should a heading that differs only in a space or a hyphen be read, or refused?
5. **A damaged file can pass for a good one.** With 30 due on 2027-01-08 the order is 10. If that row
   is pasted twice, the two are added up, and the order is 0 with no note. If the file is cut short
   after the 3 of 30, it's read as 3, and the order is 40.
6. **`--orders-only` hides an overdue delivery** if its item has nothing to order, as with 100 on hand
   and 50 due on 2027-01-04. The ticket's cases ask for that, but a buyer who only reads the short
   report won't chase it.
7. **A placeholder due date, such as 9999-12-31, is taken at its word.**
   - It can block a safety stock for good. An item that never sells, with none on hand, space for 200
     and 200 due then, gets no order for a safety stock of 20. Its LOW line does say why.
   - It costs time for each slow seller with large packs. 1,000 items that sell one unit in four
     weeks, each with none on hand and such a delivery, took 22 s with packs of 1,000 and 162 s with
     packs of 10,000. With the deliveries due on 2027-03-01, they took under a second.

## 2027-01-06, a second review, at f110019
**No bug was found.** Five more things are listed for the owner to decide, and 8 matters most.

### What was tried
This looked where the first review didn't. All of it was run on the release that README.md describes.
- Acting on the advice for half a year, with 1,200 items reviewed every 1, 7 or 14 days. Each order was
  listed as a delivery, and each day's sales went into the next run. No shelf overfilled, and a second
  run on the same day never ordered more. A shortage went unreported only after an earlier one had
  lowered the forecast, as in 8.
- 12,000 deliveries files, most of them damaged at random by quotes, commas, line breaks or control
  characters, against a separate reader that takes a line at a time. No row was lost or misread, and
  each refusal had a cause. With several bad lines, the one that's named isn't always the first.
- Odd shapes: 16,384 columns, a million empty rows, 3 million sales of one item, a 40 MB cell, and a
  SKU of 5,000 letters among 50,000 items (each under 3 s). Ten years of sales for 2,000 items took 23 s.
- The release moved, linked, and run with no environment or with closed streams, and 40 runs at once.
- Killing or pausing Python, signals, and replacing a file during a run. Each gave the whole, right
  report or none. If Python dies during a call the exit code is 101, and if it can't start it's 2,
  which README.md gives only for a bad option.

### For the owner to decide
Tape is as in the first review, unless it says otherwise.

8. **Running out lowers the forecast, and the item may never recover.** A day with an empty shelf
   counts as a day with no demand, so the next order is smaller, and the shelf empties again. Each
   report follows the rules, since SPEC.md keeps the old forecast. In both cases here, customers want
   10 a day throughout, and the command is run every Wednesday.
   - Give tape none on hand, a lead time of 14 and space for 1,000, and place every order. They go
     70, 40, 0, 40, 20. By 2027-06-30 the forecast for 21 days has fallen from 210 to 30, and tape is
     counted as having nothing to order. In 26 weeks, 1,270 of 1,820 sales are lost, of which only 140
     came before an order could. Placing the Old orders instead loses 740, so **here the new formula
     does worse than the old.** With `--safety-stock 3d` it loses 780, and with `auto`, 240.
   - With a minimum of 300, tape is SHORT in five reports. From 2027-02-10 its forecast is 0, it has
     no notes, and `--orders-only` leaves it out for good, with its shelf still empty.

   Should an item with none on hand and falling sales be warned of? Should `auto` be the default?
9. **Sales that are dated in the future are dropped with no word.** If December's rows are typed as
   2027-12 by mistake, tape's forecast falls from 90 to 13 and its order to 0. There's no WARNING, since
   January's rows are recent. Should the report count such rows?
10. **A run after the morning's delivery can count it twice.** Say 30 came today, so 80 are on hand, but
    the row that's due today is still listed. The order is 0 with no note, where it should be 10, and
    tape runs short on 2027-01-14. README.md does ask for the stock before today's deliveries, but
    the report never says that it counted one that's due today. Should it?
11. **One unusual sale is taken to repeat every week, at a quarter of its size.** One extra sale of
    1,000 yesterday, with space for 2,000, raises the order from 40 to 290. It has no note, since the
    old formula agrees.
12. **A placeholder lead time is slow,** like the due date in 7. 2,000 items took 9 s with a lead time
    of 9999, and 83 s with 99999. With 365, they took under a second.
