// Lays out the advice: a table with a row for each item, and then notes on those that need them.
// A report of orders only leaves out the items that need no attention, and counts them.
import time { Date, days_between }
import unicode
import ./advice { Advice, date_of, is_advice_for }
import ./explanation { Reason, explain, late_deliveries }
import ./items { Item }
import ./projection {
  Outlook, arriving_on, extra_units, has_extra_deliveries, overdue_deliveries_hide_no_shortage,
  shortage_on, stock_on,
}
import ./report/rows { columns, is_row_for, row_for }
import ./report/title {
  future_sales_warning, left_out_line, old_sales_warning, sales_warnings, short_sales_warning,
}
import ./sales_history { sold_ago }
import ./warnings {
  Cause, Low, Overfill, SalesDates, Warning, days_without_sales, empty_days, excess_on, is_accurate,
  is_lowest, is_overfill, is_worst_overfill, low_stock, may_have_lost_sales, overdue_deliveries,
  overdue_fits, overdue_overfill, overdue_units, overfills, runs_low, shortage_warnings, spans,
}

// What was added to a report for one item. Only proofs keep these.
pub data Entry { item: Item, advice: Advice, row: List<Text>, lines: List<Text>, is_shown: Bool }

// A table of one cell, so that a name is made safe to print just as it is in the report's table.
fn name_line(sku: Str) -> Text { unicode.format_table([[sku]], []) }

spec fn notes_text(sku: Str, lines: [Text]) -> [u8] {
  if lines.is_empty() { return [] }
  "\n{name_line(sku)}".bytes + lines.flat_map(line => "  {line}\n".bytes)
}

spec fn shown(entries: [Entry]) -> [Entry] { entries.filter(entry => entry.is_shown) }

// Whether the order changes, the item runs short or low, a delivery could overfill the shelf, or an
// empty shelf may have lowered the forecast.
spec fn must_be_reported(item: Item, advice: Advice, today: Date) -> Bool {
  Advice { outlook, choice, .. } = advice
  choice.quantity != advice.old_quantity
    or any day in 0..outlook.planned_days { shortage_on(outlook, choice.quantity, day) > 0 }
    or runs_low(advice)
    or any day in 0..outlook.planned_days {
      outlook.days[day].due > 0 and excess_on(item, advice, day) > 0
    }
    or not overdue_fits(item, advice, today)
    or may_have_lost_sales(item, today)
}

pub type Report {
  pub readonly today: Date,
  pub readonly sales_dates: SalesDates,
  pub readonly shows_safety: Bool,
  pub readonly orders_only: Bool,
  rows: List<List<Text>>,
  notes: Text = "",
  left_out: Size = 0,
  pub readonly entries: ProofOnly<List<Entry>> = proof_only([]),
}
  // Below the headings, the table has just the shown entries' rows, and the notes are just theirs.
  claim @rows.size > 0 and @rows[1..] == shown(@entries).map(entry => entry.row)
  claim @notes.bytes == shown(@entries).flat_map(entry => notes_text(entry.item.sku, entry.lines))

  // Every item is either in the table or in the count, and never in both.
  claim @left_out == @entries.count(entry => not entry.is_shown)
  claim @rows.size - 1 + @left_out == @entries.size

  // An item is left out just when that's asked for and it has nothing to order or to warn of.
  claim every entry in @entries {
    entry.is_shown
      == (not @orders_only
        or entry.advice.choice.quantity > 0
        or must_be_reported(entry.item, entry.advice, @today))
  }

  claim every entry in @entries {
    is_advice_for(entry.advice, entry.item, @today)
      and is_row_for(entry.row, @shows_safety, entry.item, entry.advice, @today)
      and tells_all(entry.lines, entry.item, entry.advice, @today)
  }

pub fn Report.new(
  today: Date,
  sales_dates: SalesDates,
  shows_safety: Bool = false,
  orders_only: Bool = false,
) -> Report {
  headings = columns(shows_safety).map(column => "{column.heading}")
  Report { today, sales_dates, shows_safety, orders_only, rows: [headings] }
}

pub fn Report.add(edit self, item: Item, advice: Advice) {
  proved require is_advice_for(advice, item, @today)
  claim @today == old @today
    and @sales_dates == old @sales_dates
    and @shows_safety == old @shows_safety
    and @orders_only == old @orders_only
  claim @entries.last() is some(added)
    and identical(@entries, old @entries + [added])
    and identical(added.item, item)
    and added.advice == advice

  // An item's figures and notes are the same whether or not the report is of orders only.
  claim @entries.last() is some(added)
    and added.row == row_for(@shows_safety, item, advice, @today)
    and added.lines == lines_for(item, advice, @today)

  row = row_for(@shows_safety, item, advice, @today)
  lines = lines_for(item, advice, @today)
  is_shown = not @orders_only or needs_attention(item, advice, @today)
  @entries = proof_only(@entries + [Entry { item, advice, row, lines, is_shown }])
  if is_shown {
    @rows.push(row)
    @notes.add(format_notes(item.sku, lines))
  } else {
    @left_out += 1
  }
}

// A changed order, a shortage, low stock and an overfull or empty shelf are always reported, even
// if there's nothing to order.
fn needs_attention(item: Item, advice: Advice, today: Date) -> Bool {
  proved require is_advice_for(advice, item, today)
  claim result == (advice.choice.quantity > 0 or must_be_reported(item, advice, today))

  advice.choice.quantity > 0
    or advice.choice.quantity != advice.old_quantity
    or not advice.shortages_with_order.is_empty()
    or low_stock(item, advice, today) is not none
    or not overfills(item, advice, today).is_empty()
    or overdue_overfill(item, advice, today) is not none
    or empty_days(item, today) is not none
}

fn format_notes(sku: Str, lines: [Text]) -> Text {
  claim result.bytes == notes_text(sku, lines)

  if lines.is_empty() { return "" }
  var notes = "\n{name_line(sku)}"
  for line in lines { notes.add("  {line}\n") }
  notes
}

pub fn Report.text(self) -> Text {
  claim any unicode.format_table(rows, _) returned summary {
    warnings = old_sales_warning(@sales_dates.latest, @today)
      + short_sales_warning(@sales_dates.earliest, @today)
      + future_sales_warning(@sales_dates.latest_future)
    rows == @rows
      and result == "Orders for {@today}\n{warnings}{left_out_line(@left_out)}\n{summary}{@notes}"
  }

  summary = unicode.format_table(@rows, columns(@shows_safety).map(column => column.align))
  warnings = sales_warnings(@sales_dates, @today)
  "Orders for {@today}\n{warnings}{left_out_line(@left_out)}\n{summary}{@notes}"
}

// Whether the line has the warning's figures.
spec fn states(line: Str, warning: Warning) -> Bool {
  Warning { units, short_days, first, last, .. } = warning
  if short_days == 1 { return line.starts_with("SHORT by {units} on {first}. ") }
  line.starts_with("SHORT by {units} on {short_days} days from {first} to {last}. ")
}

spec fn gives_cause(line: Str, cause: Cause, item: Item, today: Date) -> Bool {
  match cause {
    :before_arrival => today.plus_days(item.lead_days) is some(arrival)
      and line.ends_with("No order can arrive before {arrival}.")
    :shelf_space => line.ends_with("The shelf has no room for a larger order.")
    :later_delivery(units, due) =>
      line.ends_with("A larger order would leave no room for the {units} due on {due}.")
    :passing_dip => line.ends_with("Listed deliveries restore it.")
  }
}

spec fn tells_of_change(lines: [Text], advice: Advice) -> Bool {
  ordered = advice.choice.quantity
  ordered == advice.old_quantity or lines.has("Changed from {advice.old_quantity} to {ordered}:")
}

// Whether each short day of the plan is within the dates of a SHORT line whose figures and cause
// are true.
spec fn tells_of_shortages(lines: [Text], item: Item, advice: Advice, today: Date) -> Bool {
  every day in 0..advice.outlook.planned_days {
    shortage_on(advice.outlook, advice.choice.quantity, day) == 0 or any warning: Warning {
      spans(warning, today, day)
        and is_accurate(warning, advice, item.terms, today)
        and any line in lines {
          states(line, warning) and gives_cause(line, warning.cause, item, today)
        }
    }
  }
}

// Whether a watched day that closes under the safety stock brings a LOW line, whose figures and
// cause are true.
spec fn tells_of_low_stock(lines: [Text], item: Item, advice: Advice, today: Date) -> Bool {
  not runs_low(advice) or any low: Low {
    is_lowest(low, advice, item.terms, today) and any line in lines {
      states_low(line, low, advice.outlook.safety_stock)
        and gives_cause(line, low.cause, item, today)
    }
  }
}

spec fn states_low(line: Str, low: Low, safety_stock: Int) -> Bool {
  line.starts_with(
    "LOW: down to {low.close} on {low.date}, under the safety stock of {safety_stock}. "
  )
}

spec fn tells_of_overdue(lines: [Text], item: Item, today: Date) -> Bool {
  every due, units in item.deliveries {
    days_between(today, due) >= 0
      or any line in lines { line.starts_with("OVERDUE: {units} due on {due},") }
  }
}

// Whether each planned day that a delivery leaves overfull has its line, with true figures.
spec fn tells_of_overfills(lines: [Text], item: Item, advice: Advice, today: Date) -> Bool {
  every day in 0..advice.outlook.planned_days {
    advice.outlook.days[day].due == 0 or excess_on(item, advice, day) <= 0 or any full: Overfill {
      days_between(today, full.date) == day
        and is_overfill(full, item, advice, today)
        and lines.has(
          "OVERFULL by {full.excess} on {full.date}, with the {full.units} due that day."
        )
    }
  }
}

spec fn tells_of_overdue_overfill(lines: [Text], item: Item, advice: Advice, today: Date) -> Bool {
  overdue_fits(item, advice, today) or any full: Overfill {
    is_worst_overfill(full, item, advice, today)
      and lines.has(
        "If what's overdue comes, the shelf could be overfull by {full.excess} on {full.date}."
      )
  }
}

// Whether the last line is an EMPTY line with the right count, or else no line is an EMPTY line.
spec fn tells_of_empty_shelf(lines: [Text], item: Item, today: Date) -> Bool {
  if not may_have_lost_sales(item, today) { return never_says_empty(lines) }
  days = days_without_sales(item, today)
  lines.last() is some(last)
    and last.starts_with("EMPTY: none on hand, and no sales on {days} of the last 28 days,")
    and never_says_empty(lines[..lines.size - 1])
}

spec fn never_says_empty(lines: [Text]) -> Bool {
  every line in lines { not line.starts_with("EMPTY") }
}

spec fn tells_all(lines: [Text], item: Item, advice: Advice, today: Date) -> Bool {
  tells_of_change(lines, advice)
    and tells_of_shortages(lines, item, advice, today)
    and tells_of_low_stock(lines, item, advice, today)
    and tells_of_overfills(lines, item, advice, today)
    and tells_of_overdue(lines, item, today)
    and tells_of_overdue_overfill(lines, item, advice, today)
    and tells_of_empty_shelf(lines, item, today)
}

// The buyer is never surprised by a full shelf. However much of what's overdue turns up, and on
// whichever days, if anything comes on a planned day and the shelf can't hold it, the notes warn.
pub proof fn no_overfill_is_silent(entry: Entry, today: Date, actual: Outlook, day: Size) {
  require is_advice_for(entry.advice, entry.item, today)
  require tells_all(entry.lines, entry.item, entry.advice, today)
  require day < entry.advice.outlook.planned_days
  require has_extra_deliveries(actual, entry.advice.outlook)
  require extra_units(actual, entry.advice.outlook, day) <= overdue_units(entry.item, today)
  require arriving_on(actual, entry.advice.choice.quantity, day) > 0
  require stock_on(actual, entry.advice.choice.quantity, day) > entry.item.terms.shelf_space

  claim any line in entry.lines {
    line.starts_with("OVERFULL by ") or line.starts_with("If what's overdue comes, ")
  }

  Entry { item, advice, .. } = entry
  overdue_deliveries_hide_no_shortage(actual, advice.outlook, advice.choice.quantity, day)
  if overdue_units(item, today) == 0 {
    // Nothing turns up, and the order fits, so a delivery that's due that day is to blame.
    prove excess_on(item, advice, day) > 0
    prove actual.days[day].due == advice.outlook.days[day].due
    prove advice.outlook.days[day].due > 0
  }
}

// The buyer can trust the short report. An item that it leaves out meets each planned day's demand
// with nothing ordered, whether or not what's overdue turns up.
pub proof fn nothing_left_out_runs_short(report: Report, at: Size, actual: Outlook, day: Size) {
  require at < report.entries.size and not report.entries[at].is_shown
  require day < report.entries[at].advice.outlook.planned_days
  require has_extra_deliveries(actual, report.entries[at].advice.outlook)

  claim shortage_on(actual, 0, day) == 0

  overdue_deliveries_hide_no_shortage(actual, report.entries[at].advice.outlook, 0, day)
}

// Nor does an item drop out of it by running out. If one that has a shelf is left out with none on
// hand, it still sold something on each of the last 28 days.
pub proof fn no_idle_shelf_is_left_out(report: Report, at: Size, days_ago: Int) {
  require at < report.entries.size and not report.entries[at].is_shown
  require report.entries[at].item.on_hand == 0 and report.entries[at].item.terms.shelf_space > 0
  require 1 <= days_ago <= 28

  claim sold_ago(report.entries[at].item.sales, report.today, days_ago) > 0

  // That day is one of those that are counted.
  prove range_list(0, 28)[days_ago - 1] == days_ago - 1
}

fn lines_for(item: Item, advice: Advice, today: Date) -> List<Text> {
  proved require is_advice_for(advice, item, today)
  claim tells_all(result, item, advice, today)

  change_lines(item, advice, today)
    + shortage_lines(item, advice, today)
    + low_lines(item, advice, today)
    + overfull_lines(item, advice, today)
    + overdue_lines(item, today)
    + overdue_overfill_lines(item, advice, today)
    + empty_shelf_lines(item, today)
}

fn change_lines(item: Item, advice: Advice, today: Date) -> List<Text> {
  proved require is_advice_for(advice, item, today)
  claim tells_of_change(result, advice) and never_says_empty(result)

  steps = explain(item, advice, today)
  if steps.is_empty() { return [] }

  var lines: List<Text> = ["Changed from {advice.old_quantity} to {advice.choice.quantity}:"]
  for step in steps {
    change = if step.change > 0 { "+{step.change}" } else { "{step.change}" }
    lines.push("{change.pad_start(6)} {describe_reason(step.reason, item, advice, today)}")
  }

  lines
}

fn describe_reason(reason: Reason, item: Item, advice: Advice, today: Date) -> Text {
  proved require is_advice_for(advice, item, today)

  match reason {
    :late_deliveries => describe_late_deliveries(item, advice, today)
    :before_arrival => "for demand that comes before this order could arrive"
    :safety_stock => "to keep a safety stock of {advice.outlook.safety_stock}"
    :minimum => "to reach the supplier's minimum of {item.terms.minimum}"
    :whole_packs => "to make whole packs of {item.terms.pack_size}"
    :shelf_space => "to fit the shelf, which has room for {advice.choice.room}"
    :nothing_fits =>
      "since the shelf has room for {advice.choice.room}, less than the supplier will sell"
  }
}

fn describe_late_deliveries(item: Item, advice: Advice, today: Date) -> Text {
  proved require is_advice_for(advice, item, today)

  late = late_deliveries(item, advice, today)
  overdue = late.filter(due => due < today)
  later = late.filter(due => due >= today)
  if overdue.is_empty() { return blame_later(later, item, advice, today) }

  var text = "for not counting what's overdue: {list_deliveries(overdue, item)}"
  if not later.is_empty() { text.add("; and {blame_later(later, item, advice, today)}") }
  text
}

fn blame_later(dates: [Date], item: Item, advice: Advice, today: Date) -> Text {
  // The words are true: with no order, some day from today on is short before each one is due.
  proved require every due in dates {
    any day in 0..days_between(today, due) { shortage_on(advice.outlook, 0, day) > 0 }
  }

  "for demand that comes before these deliveries: {list_deliveries(dates, item)}"
}

fn list_deliveries(dates: [Date], item: Item) -> Text {
  dates.map(due => "{item.deliveries[due]} due on {due}").join(", ")
}

fn shortage_lines(item: Item, advice: Advice, today: Date) -> List<Text> {
  proved require is_advice_for(advice, item, today)
  claim tells_of_shortages(result, item, advice, today) and never_says_empty(result)

  shortage_warnings(item, advice, today).map(warning => shortage_line(warning, item, today))
}

fn shortage_line(warning: Warning, item: Item, today: Date) -> Text {
  claim states(result, warning) and gives_cause(result, warning.cause, item, today)

  dates = if warning.short_days == 1 {
    "{warning.first}"
  } else {
    "{warning.short_days} days from {warning.first} to {warning.last}"
  }

  "SHORT by {warning.units} on {dates}. {describe_cause(warning.cause, item, today)}"
}

fn describe_cause(cause: Cause, item: Item, today: Date) -> Text {
  match cause {
    :before_arrival => "No order can arrive before {date_of(today, item.lead_days)}."
    :shelf_space => "The shelf has no room for a larger order."
    :later_delivery(units, due) =>
      "A larger order would leave no room for the {units} due on {due}."
    :passing_dip => "Listed deliveries restore it."
  }
}

fn low_lines(item: Item, advice: Advice, today: Date) -> List<Text> {
  proved require is_advice_for(advice, item, today)
  claim tells_of_low_stock(result, item, advice, today) and never_says_empty(result)
  claim result.size == if runs_low(advice) { 1 } else { 0 }

  low = low_stock(item, advice, today) else return []
  [low_line(low, advice.outlook.safety_stock, item, today)]
}

fn low_line(low: Low, safety_stock: Size, item: Item, today: Date) -> Text {
  claim states_low(result, low, safety_stock) and gives_cause(result, low.cause, item, today)

  cause = describe_cause(low.cause, item, today)
  "LOW: down to {low.close} on {low.date}, under the safety stock of {safety_stock}. {cause}"
}

fn overfull_lines(item: Item, advice: Advice, today: Date) -> List<Text> {
  claim tells_of_overfills(result, item, advice, today) and never_says_empty(result)

  overfills(item, advice, today)
    .map(full => "OVERFULL by {full.excess} on {full.date}, with the {full.units} due that day.")
}

fn overdue_lines(item: Item, today: Date) -> List<Text> {
  claim tells_of_overdue(result, item, today) and never_says_empty(result)

  overdue_deliveries(item, today).map(
    due => "OVERDUE: {item.deliveries[due]} due on {due}, not counted until it has a new date."
  )
}

fn overdue_overfill_lines(item: Item, advice: Advice, today: Date) -> List<Text> {
  claim tells_of_overdue_overfill(result, item, advice, today) and never_says_empty(result)

  full = overdue_overfill(item, advice, today) else return []
  ["If what's overdue comes, the shelf could be overfull by {full.excess} on {full.date}."]
}

fn empty_shelf_lines(item: Item, today: Date) -> List<Text> {
  claim tells_of_empty_shelf(result, item, today)

  days = empty_days(item, today) else return []
  [
    "EMPTY: none on hand, and no sales on {days} of the last 28 days, so the forecast may be too low.",
  ]
}
