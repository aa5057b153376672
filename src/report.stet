// Lays out the advice: a table with a row for each item, and then notes on those that need them.
import printf
import time { Date }
import unicode { Align }
import ./advice { Advice, Shortage, date_of, is_advice_for }
import ./explanation { Reason, explain, late_deliveries }
import ./items { Item }
import ./warnings { Warning, overdue_deliveries, shortage_warnings }

table Column  | heading: Str  | align: Align {
  item        | "Item"        | :left
  through     | "Through"     | :left
  forecast    | "Forecast"    | :right
  old_order   | "Old"         | :right
  new_order   | "New"         | :right
  packs       | "Packs"       | :right
  runs_short  | "Runs short"  | :left
  still_short | "Still short" | :left
}

pub type Report { today: Date, rows: List<List<Text>>, notes: Text = "" }

pub fn Report.new(today: Date) -> Report {
  Report { today, rows: [Column.all.map(column => "{column.heading}")] }
}

pub fn Report.add(edit self, item: Item, advice: Advice) {
  proved require is_advice_for(advice, item, @today)

  @rows.push(Column.all.map(column => cell(column, item, advice, @today)))

  lines = change_lines(item, advice, @today)
    + shortage_lines(item, advice, @today)
    + overdue_lines(item, @today)
  if lines.is_empty() { return }
  @notes.add("\n{printf.replace_control_chars(item.sku)}\n")
  for line in lines { @notes.add("  {line}\n") }
}

pub fn Report.text(self) -> Text {
  summary = unicode.format_table(@rows, Column.all.map(column => column.align))
  "Orders for {@today}\n\n{summary}{@notes}"
}

fn cell(column: Column, item: Item, advice: Advice, today: Date) -> Text {
  outlook = advice.outlook
  match column {
    :item => item.sku
    :through => "{date_of(today, outlook.planned_days - 1)}"
    :forecast => "{outlook.days[..outlook.planned_days].sum(day => day.demand)}"
    :old_order => "{advice.old_quantity}"
    :new_order => "{advice.choice.quantity}"
    :packs => "{advice.choice.quantity / item.terms.pack_size}"
    :runs_short => first_date(advice.shortages_without_order)
    :still_short => first_date(advice.shortages_with_order)
  }
}

fn first_date(shortages: [Shortage]) -> Text {
  if shortages.first() is some(first) { "{first.date}" } else { "-" }
}

fn change_lines(item: Item, advice: Advice, today: Date) -> List<Text> {
  proved require is_advice_for(advice, item, today)

  steps = explain(item, advice, today)
  if steps.is_empty() { return [] }

  var lines: List<Text> = ["Changed from {advice.old_quantity} to {advice.choice.quantity}:"]
  for step in steps {
    change = if step.change > 0 { "+{step.change}" } else { "{step.change}" }
    lines.push("{change.pad_start(6)} {describe_reason(step.reason, item, advice, today)}")
  }

  lines
}

fn describe_reason(reason: Reason, item: Item, advice: Advice, today: Date) -> Text {
  proved require is_advice_for(advice, item, today)

  match reason {
    :late_deliveries => {
      late = late_deliveries(item, advice, today).map(due => "{item.deliveries[due]} due on {due}")
      "for demand that comes before these deliveries: {late.join(", ")}"
    }
    :before_arrival => "for demand that comes before this order could arrive"
    :minimum => "to reach the supplier's minimum of {item.terms.minimum}"
    :whole_packs => "to make whole packs of {item.terms.pack_size}"
    :shelf_space => "to fit the shelf, which has room for {advice.choice.room}"
    :nothing_fits =>
      "since the shelf has room for {advice.choice.room}, less than the supplier will sell"
  }
}

fn shortage_lines(item: Item, advice: Advice, today: Date) -> List<Text> {
  proved require is_advice_for(advice, item, today)

  shortage_warnings(item, advice, today).map(warning => shortage_line(warning, item, today))
}

fn shortage_line(warning: Warning, item: Item, today: Date) -> Text {
  dates = if warning.short_days == 1 {
    "{warning.first}"
  } else {
    "{warning.short_days} days from {warning.first} to {warning.last}"
  }

  cause = match warning.cause {
    :before_arrival => "No order can arrive before {date_of(today, item.lead_days)}."
    :shelf_space => "The shelf has no room for a larger order."
  }

  "SHORT by {warning.units} on {dates}. {cause}"
}

fn overdue_lines(item: Item, today: Date) -> List<Text> {
  overdue_deliveries(item, today).map(
    due => "OVERDUE: {item.deliveries[due]} due on {due}, not counted until it has a new date."
  )
}
