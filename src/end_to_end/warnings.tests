// The WARNINGs under the report's title.
import server/scenarios { CommandResult, run_command, write_file }
import ../helpers { items_header, on_day, sales_header }
import ./running { command, run_on, steady_sales, with_sample }

test "a sales file with no row before today is pointed out" with scenarios {
  items = "{items_header}\ntape,10,0,1,0,50\n"
  sales = "tape,2027-01-06,9\n"
  report = """
    Orders for 2027-01-06
    WARNING: no sales are dated before today, so every forecast is 0.

    Item  Through     Forecast  Old  New  Packs  Runs short  Still short
    tape  2027-01-12         0    0    0      0  -           -

    """
  expect run_on(items, sales) == CommandResult { stdout: report }
}

test "an item that has never sold still gets its row and its notes" with scenarios {
  with_sample(() => {
    write_file("sales", sales_header)
    expect run_command(command).stdout == """
      Orders for 2027-01-06
      WARNING: no sales are dated before today, so every forecast is 0.

      Item    Through     Forecast  Old  New  Packs  Runs short  Still short
      tape    2027-01-15         0    0    0      0  -           -
      gloves  2027-01-17         0    0    0      0  -           -
      boxes   2027-01-14         0    0    0      0  -           -
      labels  2027-01-16         0    0    0      0  -           -

      labels
        OVERDUE: 20 due on 2027-01-04, not counted until it has a new date.

      """
  })
}

test "an old sales file is pointed out, by its latest row before today" with scenarios {
  items = "{items_header}\ntape,10,0,1,0,50\n"
  sales = "tape,2026-12-23,28\ntape,2026-12-29,0\ntape,2027-01-06,9\n"
  report = """
    Orders for 2027-01-06
    WARNING: the sales stop at 2026-12-29, so forecasts may be too low.
    WARNING: the sales only start at 2026-12-23, so forecasts may be too low.

    Item  Through     Forecast  Old  New  Packs  Runs short  Still short
    tape  2027-01-12         7    0    0      0  -           -

    """
  expect run_on(items, sales) == CommandResult { stdout: report }
}

test "sales are old after seven days, and any item's row counts" with scenarios {
  (day, line) = each(
    (-1, ""),
    (-7, ""),
    (-8, "WARNING: the sales stop at 2026-12-29, so forecasts may be too low.\n"),
    (1, "WARNING: the sales stop at 2025-12-02, so forecasts may be too low.\n"),
  )
  future = "WARNING: sales dated after today, up to 9999-12-31, are not counted.\n"
  with_sample(() => {
    rows = "tape,{on_day(-400)},1\nboxes,{on_day(day)},0\nboxes,0001-01-01,1\nlabels,9999-12-31,1"
    write_file("sales", "{sales_header}\n{rows}")
    expect run_command(command).stdout.starts_with("Orders for 2027-01-06\n{line}{future}\n")
  })
}

test "a sales file of one week is pointed out, even if no item is shown" with scenarios {
  items = "{items_header}\ntape,50,2,10,0,200\n"
  sales = steady_sales(["tape"], a_day: 10, from: -7)
  report = """
    Orders for 2027-01-06
    WARNING: the sales only start at 2026-12-30, so forecasts may be too low.
    Not shown: 1 item with nothing to order.

    Item  Through  Forecast  Old  New  Packs  Runs short  Still short

    """
  expect run_on(items, sales, options: "--orders-only") == CommandResult { stdout: report }
}

test "a sales file is short under 28 days, and any item's row counts" with scenarios {
  (day, line) = each(
    (-400, ""),
    (-28, ""),
    (-27, "WARNING: the sales only start at 2026-12-10, so forecasts may be too low.\n"),
    (0, "WARNING: the sales only start at 2027-01-05, so forecasts may be too low.\n"),
  )
  with_sample(() => {
    write_file("sales", "{sales_header}\ntape,{on_day(-1)},1\nboxes,{on_day(day)},0")
    expect run_command(command).stdout.starts_with("Orders for 2027-01-06\n{line}\n")
  })
}

test "sales with a mistyped year are pointed out, by the latest that's above 0" with scenarios {
  items = "{items_header}\ntape,50,2,10,0,200\nfuses,50,2,10,0,200\n"
  sales = steady_sales(["tape"], a_day: 10).replace("2026-12", "2027-12")
    + "tape,2028-01-05,0\nfuses,2026-12-09,0\n"
  report = """
    Orders for 2027-01-06
    WARNING: sales dated after today, up to 2027-12-31, are not counted.

    Item   Through     Forecast  Old  New  Packs  Runs short  Still short
    tape   2027-01-14        13    0    0      0  -           -
    fuses  2027-01-14         0    0    0      0  -           -

    """
  expect run_on(items, sales) == CommandResult { stdout: report }
}

test "a file with only future sales isn't also called short" with scenarios {
  ran = run_on(
    "{items_header}\ntape,50,2,10,0,200\n",
    steady_sales(["tape"], a_day: 10, from: 0, to: 3),
  )
  expect ran.stdout.cut_text("\n\n").0 == """
    Orders for 2027-01-06
    WARNING: no sales are dated before today, so every forecast is 0.
    WARNING: sales dated after today, up to 2027-01-08, are not counted.
    """
}

test "all three warnings come in order, and go by an item that's left out too" with scenarios {
  items = "{items_header}\ntape,20,2,10,0,200\nfuses,50,2,10,0,200\n"
  sales = steady_sales(["tape"], a_day: 10, from: -21, to: -7)
    + "fuses,2026-12-10,0\nfuses,2027-01-07,1\n"
  report = """
    Orders for 2027-01-06
    WARNING: the sales stop at 2026-12-29, so forecasts may be too low.
    WARNING: the sales only start at 2026-12-10, so forecasts may be too low.
    WARNING: sales dated after today, up to 2027-01-07, are not counted.
    Not shown: 1 item with nothing to order.

    Item  Through     Forecast  Old  New  Packs  Runs short  Still short
    tape  2027-01-14        45   25   30      3  2027-01-10  -

    tape
      Changed from 25 to 30:
          +5 to make whole packs of 10

    """
  expect run_on(items, sales, options: "--orders-only") == CommandResult { stdout: report }
}
