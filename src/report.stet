// Chooses the items to show, and puts the report together from its title, its table and their
// notes, which the modules in report/ write. A report of orders only leaves out the items that need
// no attention, and counts them.
import time { Date }
import unicode
import ./advice { Advice, is_advice_for }
import ./deliveries { overdue_units }
import ./items { Item }
import ./projection {
  Outlook, arriving_on, extra_units, has_extra_deliveries, overdue_deliveries_hide_no_shortage,
  shortage_on, stock_on,
}
import ./report/notes { lines_for, tells_all }
import ./report/rows { columns, is_row_for, row_for }
import ./report/title {
  future_sales_warning, left_out_line, old_sales_warning, sales_warnings, short_sales_warning,
}
import ./risks/empty_shelf { empty_days, may_have_lost_sales }
import ./risks/low_stock { low_stock, runs_low }
import ./risks/overfills { excess_on, overdue_fits, overdue_overfill, overfills }
import ./sales_dates { SalesDates }
import ./sales_history { sold_ago }

// What was added to a report for one item. Only proofs keep these.
pub data Entry { item: Item, advice: Advice, row: List<Text>, lines: List<Text>, is_shown: Bool }

spec fn shown(entries: [Entry]) -> [Entry] { entries.filter(entry => entry.is_shown) }

pub type Report {
  pub readonly today: Date,
  pub readonly sales_dates: SalesDates,
  pub readonly shows_safety: Bool,
  pub readonly orders_only: Bool,
  rows: List<List<Text>>,
  notes: Text = "",
  left_out: Size = 0,
  pub readonly entries: ProofOnly<List<Entry>> = proof_only([]),
}
  // Below the headings, the table has just the shown entries' rows, and the notes are just theirs.
  claim @rows.size > 0 and @rows[1..] == shown(@entries).map(entry => entry.row)
  claim @notes.bytes == shown(@entries).flat_map(entry => notes_text(entry.item.sku, entry.lines))

  // Every item is either in the table or in the count, and never in both.
  claim @left_out == @entries.count(entry => not entry.is_shown)
  claim @rows.size - 1 + @left_out == @entries.size

  // An item is left out just when that's asked for and it has nothing to order or to warn of.
  claim every entry in @entries {
    entry.is_shown
      == (not @orders_only
        or entry.advice.choice.quantity > 0
        or must_be_reported(entry.item, entry.advice, @today))
  }

  claim every entry in @entries {
    is_advice_for(entry.advice, entry.item, @today)
      and is_row_for(entry.row, @shows_safety, entry.item, entry.advice, @today)
      and tells_all(entry.lines, entry.item, entry.advice, @today)
  }

pub fn Report.new(
  today: Date,
  sales_dates: SalesDates,
  shows_safety: Bool = false,
  orders_only: Bool = false,
) -> Report {
  headings = columns(shows_safety).map(column => "{column.heading}")
  Report { today, sales_dates, shows_safety, orders_only, rows: [headings] }
}

pub fn Report.add(edit self, item: Item, advice: Advice) {
  proved require is_advice_for(advice, item, @today)
  claim @today == old @today
    and @sales_dates == old @sales_dates
    and @shows_safety == old @shows_safety
    and @orders_only == old @orders_only
  claim @entries.last() is some(added)
    and identical(@entries, old @entries + [added])
    and identical(added.item, item)
    and added.advice == advice

  // An item's figures and notes are the same whether or not the report is of orders only.
  claim @entries.last() is some(added)
    and added.row == row_for(@shows_safety, item, advice, @today)
    and added.lines == lines_for(item, advice, @today)

  row = row_for(@shows_safety, item, advice, @today)
  lines = lines_for(item, advice, @today)
  is_shown = not @orders_only or needs_attention(item, advice, @today)
  @entries = proof_only(@entries + [Entry { item, advice, row, lines, is_shown }])
  if is_shown {
    @rows.push(row)
    @notes.add(format_notes(item.sku, lines))
  } else {
    @left_out += 1
  }
}

pub fn Report.text(self) -> Text {
  claim any unicode.format_table(rows, _) returned summary {
    warnings = old_sales_warning(@sales_dates.latest, @today)
      + short_sales_warning(@sales_dates.earliest, @today)
      + future_sales_warning(@sales_dates.latest_future)
    rows == @rows
      and result == "Orders for {@today}\n{warnings}{left_out_line(@left_out)}\n{summary}{@notes}"
  }

  summary = unicode.format_table(@rows, columns(@shows_safety).map(column => column.align))
  warnings = sales_warnings(@sales_dates, @today)
  "Orders for {@today}\n{warnings}{left_out_line(@left_out)}\n{summary}{@notes}"
}

spec fn notes_text(sku: Str, lines: [Text]) -> [u8] {
  if lines.is_empty() { return [] }
  "\n{name_line(sku)}".bytes + lines.flat_map(line => "  {line}\n".bytes)
}

fn format_notes(sku: Str, lines: [Text]) -> Text {
  claim result.bytes == notes_text(sku, lines)

  if lines.is_empty() { return "" }
  var notes = "\n{name_line(sku)}"
  for line in lines { notes.add("  {line}\n") }
  notes
}

// A table of one cell, so that a name is made safe to print just as it is in the report's table.
fn name_line(sku: Str) -> Text { unicode.format_table([[sku]], []) }

// Whether the order changes, the item runs short or low, a delivery could overfill the shelf, or an
// empty shelf may have lowered the forecast.
spec fn must_be_reported(item: Item, advice: Advice, today: Date) -> Bool {
  Advice { outlook, choice, .. } = advice
  choice.quantity != advice.old_quantity
    or any day in 0..outlook.planned_days { shortage_on(outlook, choice.quantity, day) > 0 }
    or runs_low(advice)
    or any day in 0..outlook.planned_days {
      outlook.days[day].due > 0 and excess_on(item, advice, day) > 0
    }
    or not overdue_fits(item, advice, today)
    or may_have_lost_sales(item, today)
}

// A changed order, a shortage, low stock and an overfull or empty shelf are always reported, even
// if there's nothing to order.
fn needs_attention(item: Item, advice: Advice, today: Date) -> Bool {
  proved require is_advice_for(advice, item, today)
  claim result == (advice.choice.quantity > 0 or must_be_reported(item, advice, today))

  advice.choice.quantity > 0
    or advice.choice.quantity != advice.old_quantity
    or not advice.shortages_with_order.is_empty()
    or low_stock(item, advice, today) is not none
    or not overfills(item, advice, today).is_empty()
    or overdue_overfill(item, advice, today) is not none
    or empty_days(item, today) is not none
}

// The buyer can trust the short report. An item that it leaves out meets each planned day's demand
// with nothing ordered, whether or not what's overdue turns up.
pub proof fn nothing_left_out_runs_short(report: Report, at: Size, actual: Outlook, day: Size) {
  require at < report.entries.size and not report.entries[at].is_shown
  require day < report.entries[at].advice.outlook.planned_days
  require has_extra_deliveries(actual, report.entries[at].advice.outlook)

  claim shortage_on(actual, 0, day) == 0

  // A short day would have kept the item in the report, and more deliveries make no day shorter.
  overdue_deliveries_hide_no_shortage(actual, report.entries[at].advice.outlook, 0, day)
}

// Nor does an item drop out of it by running out. If one that has a shelf is left out with none on
// hand, it still sold something on each of the last 28 days.
pub proof fn no_idle_shelf_is_left_out(report: Report, at: Size, days_ago: Int) {
  require at < report.entries.size and not report.entries[at].is_shown
  require report.entries[at].item.on_hand == 0 and report.entries[at].item.terms.shelf_space > 0
  require 1 <= days_ago <= 28

  claim sold_ago(report.entries[at].item.sales, report.today, days_ago) > 0

  // That day is one of those that are counted.
  prove range_list(0, 28)[days_ago - 1] == days_ago - 1
}

// The buyer is never surprised by a full shelf. However much of what's overdue turns up, and on
// whichever days, if anything comes on a planned day and the shelf can't hold it, the notes warn.
pub proof fn no_overfill_is_silent(entry: Entry, today: Date, actual: Outlook, day: Size) {
  require is_advice_for(entry.advice, entry.item, today)
  require tells_all(entry.lines, entry.item, entry.advice, today)
  require day < entry.advice.outlook.planned_days
  require has_extra_deliveries(actual, entry.advice.outlook)
  require extra_units(actual, entry.advice.outlook, day) <= overdue_units(entry.item, today)
  require arriving_on(actual, entry.advice.choice.quantity, day) > 0
  require stock_on(actual, entry.advice.choice.quantity, day) > entry.item.terms.shelf_space

  claim any line in entry.lines {
    line.starts_with("OVERFULL by ") or line.starts_with("If what's overdue comes, ")
  }

  Entry { item, advice, .. } = entry
  overdue_deliveries_hide_no_shortage(actual, advice.outlook, advice.choice.quantity, day)
  if overdue_units(item, today) == 0 {
    // Nothing turns up, and the order fits, so a delivery that's due that day is to blame.
    prove excess_on(item, advice, day) > 0
    prove actual.days[day].due == advice.outlook.days[day].due
    prove advice.outlook.days[day].due > 0
  }
}
