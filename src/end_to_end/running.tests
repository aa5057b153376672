// Helpers that run the real main, and the real Python module, on a simulated machine.
import server/scenarios { CommandResult, run_command, write_file }
import ../helpers { deliveries_header, on_day, sales_header }
import ../main

pub const sample_items: [u8] = embed "../../sample/items.csv"
pub const sample_sales: [u8] = embed "../../sample/sales.csv"
pub const sample_deliveries: [u8] = embed "../../sample/deliveries.csv"
pub const sample_report: [u8] = embed "../../sample/report.txt"

pub const command = "items sales deliveries --today 2027-01-06"

pub fn with_sample(scene: fn()) {
  files = [("items", sample_items), ("sales", sample_sales), ("deliveries", sample_deliveries)]
  scenarios.run(main.main, autostart: false, files: files, scene)
}

// Runs the command on a whole items file, and on rows of sales and deliveries with no header.
pub fn run_on(
  items: Str,
  sales: Str = "",
  deliveries: Str = "",
  options: Str = "",
  today: Str = "2027-01-06",
) -> CommandResult {
  var ran = CommandResult {}
  with_sample(() => {
    write_file("items", items)
    write_file("sales", "{sales_header}\n{sales}")
    write_file("deliveries", "{deliveries_header}\n{deliveries}")
    ran = run_command("items sales deliveries --today {today} {options}")
  })

  ran
}

pub fn refusal(message: Str) -> CommandResult {
  CommandResult { exit_code: 1, stderr: "reorder: {message}\n" }
}

// Returns rows that sell `a_day` on each of the days in `from..to`. By default those are the last
// four weeks, which makes a forecast of `a_day` and brings no WARNING.
pub fn steady_sales(skus: [Str], a_day: Int, from: Int = -28, to: Int = 0) -> Text {
  var rows = ""
  for sku in skus {
    for day in from..to { rows.add("{sku},{on_day(day)},{a_day}\n") }
  }

  rows
}
