# Reviews

## 2027-01-06, at 19dc8cd
**No bug was found.** Seven things that could hurt a user are listed below, for the owner to decide.

### What was tried
All of it was run on the built program.
- The 23 given cases, which pass.
- A new model, written for this review, that tries every order. Its whole report was the program's on
  1,500 random runs with 30,889 items. They mixed safety stocks, `--orders-only`, lead times and
  shelves of 0, overdue and far-off deliveries, old and future sales, and a leap day.
- About 150 odd files and options: numbers, dates and SKUs in many spellings, ditto marks, byte-order
  marks, line endings, other encodings, a file given twice or cut short, and time zones. Each was read
  as the notes say or stopped the run, but see 4 and 5.
- Links, a pipe as a file, the report piped back in, a full disk, and other Python modules on the path.
- The limits: 200,000 items (3 s), and a trillion units sold or due on every day of the calendar with
  a plan to the year 9999 (6 s at most). Nothing overflowed or panicked.

### For the owner to decide
Unless it says otherwise, today is 2027-01-06, and tape has sold 10 a day for four weeks. It has 50 on
hand, a lead time of 2, packs of 10, no minimum and shelf space for 200, so its order is 40.

1. **`--orders-only` shows some items whose New is 0,** though its ticket leaves them all out. This is
   the open question in NOTES.md. With a minimum of 300, tape is shown for its SHORT line, which
   SPEC.md requires. But it's also shown for just a passing dip (`--safety-stock 20`, and 100 due on
   2027-01-10) or just an OVERFULL line (100 on hand, and 500 due on 2027-01-07). Should those two be
   left out?
2. **Missing sales lower the order, with no WARNING.** With only the last seven days in the sales file,
   tape's order is 0, and `--orders-only` counts it as having nothing to order. The same happens if
   tape's rows stop a month ago and another item's go on. If the whole file stops on 2026-12-30, the
   order is 30. Should a file that covers under four weeks be warned of?
3. **A shortage just after the plan isn't reported until it's too late,** as README.md says. With none
   on hand, a lead time of 0, a minimum of 120 and space for 150, the order is 120, with no warning. A
   week later 50 are left, the minimum doesn't fit, and tape is SHORT by 20. An order of 140 would
   have covered that week. Likewise, 500 due the day after the plan gets no OVERFULL line yet.
4. **A safety stock under a slightly different heading is ignored.** With 100 on hand and 30 under
   `safety_stock`, the order is 20. Under `Safety Stock` it's 0, and the only sign is that the table
   has no Safety column. Should a heading that differs only in a space or a hyphen be read, or refused?
5. **A damaged file can pass for a good one.** With 30 due on 2027-01-08 the order is 10. If that row
   is pasted twice, the two are added up, and the order is 0 with no note. If the file is cut short
   after the 3 of 30, it's read as 3, and the order is 40.
6. **`--orders-only` hides an overdue delivery** if its item has nothing to order, as with 100 on hand
   and 50 due on 2027-01-04. The ticket's cases ask for that, but a buyer who only reads the short
   report won't chase it.
7. **A placeholder due date, such as 9999-12-31, is taken at its word.**
   - It can block a safety stock for good. An item that never sells, with none on hand, space for 200
     and 200 due then, gets no order for a safety stock of 20. Its LOW line does say why.
   - It costs time for each slow seller with large packs. 1,000 items that sell one unit in four
     weeks, each with none on hand and such a delivery, took 22 s with packs of 1,000 and 162 s with
     packs of 10,000. With the deliveries due on 2027-03-01, they took under a second.
