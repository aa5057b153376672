// reorder ITEMS SALES DELIVERIES [--today DATE] [--review-days N] [--safety-stock VALUE]
//   [--orders-only]
//
// Prints each item's suggested order beside the old formula's.
import cli
import glue
import io
import system
import zone
import ./advice { PastEndOfCalendar, ReviewDays, advise }
import ./items { Items, add_deliveries, add_sales, read_items }
import ./old_module { PythonDate }
import ./report { Report }
import ./safety_stock { SafetyStock }
import ./sales_dates { are_sales_dates, sales_dates }

// Suggests today's purchase orders, beside those of the old formula.
data Options {
  items: cli.File,              // CSV: sku, on_hand, lead_days, pack_size, minimum, shelf_space
  sales: cli.File,              // CSV: sku, date, sold
  deliveries: cli.File,         // CSV: sku, due, quantity
  today: PythonDate?,           // the day of the order, if it isn't this machine's date
  review_days: ReviewDays = 7,  // days until the next order
  // units (12), days of sales (3d) or auto, unless ITEMS has the item's safety_stock
  safety_stock: SafetyStock?,
  // leave out items with nothing to order, unless they may be short, low, empty or overfull
  orders_only: Bool,
}

Options is cli.Cli {
  items as "ITEMS",
  sales as "SALES",
  deliveries as "DELIVERIES",
  today as "--today DATE",
  safety_stock as "--safety-stock VALUE"
}

type Failure { message: LogLine }

fn local_date() -> PythonDate {
  local_zone = zone.local(system.time_zone()) catch e {
    fail Failure { message: "can't tell the date, so pass --today: {e}" }
  }

  PythonDate.of(local_zone.to_local(Clock.now()).date) else panic("the clock is past the year 0")
}

fn read_file(file: cli.File) -> Text {
  io.read_text(file.path()) catch e { fail Failure { message: "{e}" } }
}

fn bad_file(file: cli.File, problem: Str) -> Failure {
  Failure { message: "{file}: {system.unquoted_line(problem)}" }
}

fn read_stockroom(options: Options) -> Items {
  items_text = read_file(options.items)
  var items = read_items(items_text) catch e { fail bad_file(options.items, "{e}") }

  sales_text = read_file(options.sales)
  add_sales(edit items, sales_text) catch e { fail bad_file(options.sales, "{e}") }

  deliveries_text = read_file(options.deliveries)
  add_deliveries(edit items, deliveries_text) catch e { fail bad_file(options.deliveries, "{e}") }

  items
}

fn report_on(
  items: Items,
  today: PythonDate,
  review_days: ReviewDays,
  safety_stock: SafetyStock?,
  orders_only: Bool,
) -> Report {
  // Every item has its entry, in order, with the advice that was worked out for it.
  claim if succeeds {
    result.today == today
      and identical(result.entries.map(entry => entry.item), items.values())
      and every entry in result.entries {
        any advise(item, date, days, default_stock) returned advice {
          identical(item, entry.item)
            and date == today
            and days == review_days
            and default_stock == safety_stock
            and advice == entry.advice
        }
      }
  }

  claim if succeeds { are_sales_dates(result.sales_dates, items, today) }
  claim if succeeds {
    result.shows_safety
      == (safety_stock is not none or any _, item in items { item.safety_stock is not none })
  }

  claim if succeeds { result.orders_only == orders_only }
  claim fails == advise failed _

  shows_safety = safety_stock is not none or items.any((_, item) => item.safety_stock is not none)
  var report = Report.new(today, sales_dates(items, today), shows_safety, orders_only)
  for sku, item in items {
    item_advice = advise(item, today, review_days, safety_stock) catch e {
      fail match e {
        PastEndOfCalendar(_) => Failure { message: "{sku}: the plan would run past 9999-12-31" }
        glue.LibraryError(error) => Failure { message: "{sku}: the old module failed: {error}" }
      }
    }

    report.add(item, item_advice)
  }

  report
}

// Nothing is printed until every item has its advice, so a report never lacks an item.
fn run(options: Options) {
  // All that's printed is the report on the items that were read.
  claim if succeeds {
    any report_on(items, today, review_days, safety_stock, orders_only) returned report {
      any read_stockroom(_) returned stockroom { identical(stockroom, items) }
        and today == (options.today else today)
        and review_days == options.review_days
        and safety_stock == options.safety_stock
        and orders_only == options.orders_only
        and any Report.text(printed) returned text {
          identical(printed, report) and io.printed() == text.bytes
        }
    }
  }

  today = options.today else local_date()
  items = read_stockroom(options)
  report = report_on(items, today, options.review_days, options.safety_stock, options.orders_only)
  io.write_stdout(report.text()) catch e {
    fail Failure { message: "the report is incomplete: {e}" }
  }
}

fn main() -> u8 {
  // Nothing but the report, or the help, goes to standard output.
  claim never uses Stdout except [run, cli.read, cli.report]
  claim run.calls.size <= 1

  options = cli.read<Options>("reorder") catch e { return cli.report(e) }
  run(options) catch failure { return io.report(1, "reorder: {failure.message}") }
  0
}
