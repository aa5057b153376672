// Input that looks odd, and is still read.
import server/scenarios { CommandResult, run_command, write_file }
import ../helpers { deliveries_header, items_header, on_day, sales_header }
import ./running {
  command, run_on, sample_deliveries, sample_items, sample_report, sample_sales, steady_sales,
  with_sample,
}

// A spreadsheet saves a byte-order mark, and ends each line with CR LF.
fn write_as_spreadsheet(file: Str, text: Str) {
  write_file(file, "\u{feff}" + "{text}\n".replace("\n", "\r\n"))
}

test "all three files are read as a spreadsheet saves them" with scenarios {
  items = """
    Shelf Space,Supplier,SKU,Minimum,Pack Size,Lead Days,On Hand
    200,Acme, "tape, red" ,0,10,2,50
    """
  var sales = "Date,Sold,SKU"
  for day in -28..-1 { sales.add("\n{on_day(day)},10,\"tape, red\"") }
  for sold in [4, 6] { sales.add("\n{on_day(-1)},{sold},\"tape, red\"") }
  deliveries = """
    Quantity,Note,Due,note,SKU
    15,,2027-01-08,,"tape, red"
    0,cancelled,2027-01-02,,"tape, red"
    15,,2027-01-08,,"tape, red"
    """
  report = """
    Orders for 2027-01-06

    Item       Through     Forecast  Old  New  Packs  Runs short  Still short
    tape, red  2027-01-14        90   10   10      1  2027-01-14  -

    """
  with_sample(() => {
    write_as_spreadsheet("items", items)
    write_as_spreadsheet("sales", sales)
    write_as_spreadsheet("deliveries", deliveries)
    expect run_command(command) == CommandResult { stdout: report }
  })
}

test "a spreadsheet's empty rows are skipped in each file" with scenarios {
  with_sample(() => {
    write_file("items", "{sample_items.utf8_lossy()},,,,,\n,,,,,\n")
    write_file("sales", "{sample_sales.utf8_lossy()} , ,\r\n")
    write_file("deliveries", sample_deliveries.utf8_lossy().replace("\n", "\n,,\n  \n"))
    expect run_command(command) == CommandResult { stdout: sample_report.utf8_lossy() }
  })
}

test "a heading may have spaces, hyphens or neither in place of an underscore" with scenarios {
  header = each(
    "{items_header},Safety Stock,note",
    "SKU,On Hand,lead-days,PackSize,Minimum,shelf_space,Safety Stock,Safety Stock Notes",
  )
  items = "{header}\ntape,100,2,10,0,200,30,agreed\n"
  report = """
    Orders for 2027-01-06

    Item  Through     Forecast  Safety  Old  New  Packs  Runs short  Still short
    tape  2027-01-14        90      30    0   20      2  -           -

    tape
      Changed from 0 to 20:
         +20 to keep a safety stock of 30

    """
  expect run_on(items, steady_sales(["tape"], a_day: 10)) == CommandResult { stdout: report }
}

test "an item's name can't forge a line of the report" with scenarios {
  with_sample(() => {
    write_file("items", "{items_header}\n\"a\rb\u{1b}\",0,2,1,0,9")
    write_file("sales", "{sales_header}\n\"a\rb\u{1b}\",2026-12-30,4")
    write_file("deliveries", deliveries_header)
    expect run_command(command).stdout.count("\na\u{fffd}b\u{fffd}") == 2
  })
}

test "a name with a direction mark is the same in the table and the notes" with scenarios {
  sku = "a\u{200e}1"
  items = "{items_header}\n{sku},0,0,10,0,100\n,,,,,\n,,,,,\n"
  sales = "{steady_sales([sku], a_day: 5)} , ,\n"
  deliveries = ",,\n  \n{sku},2027-01-08,10\n"
  report = """
    Orders for 2027-01-06

    Item  Through     Forecast  Old  New  Packs  Runs short  Still short
    a1    2027-01-12        35   25   30      3  2027-01-06  -

    a1
      Changed from 25 to 30:
          +5 to make whole packs of 10

    """
  expect run_on(items, sales, deliveries) == CommandResult { stdout: report }
}
