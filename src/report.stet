// Lays out the advice: a table with a row for each item, and then notes on those that need them.
import printf
import time { Date }
import unicode { Align }
import ./advice { Advice, Shortage, date_of }
import ./items { Item }

table Column  | heading: Str  | align: Align {
  item        | "Item"        | :left
  through     | "Through"     | :left
  forecast    | "Forecast"    | :right
  old_order   | "Old"         | :right
  new_order   | "New"         | :right
  packs       | "Packs"       | :right
  runs_short  | "Runs short"  | :left
  still_short | "Still short" | :left
}

pub type Report { today: Date, rows: List<List<Text>>, notes: Text = "" }

pub fn Report.new(today: Date) -> Report {
  Report { today, rows: [Column.all.map(column => "{column.heading}")] }
}

pub fn Report.add(edit self, item: Item, advice: Advice) {
  @rows.push(Column.all.map(column => cell(column, item, advice, @today)))

  lines = shortage_lines(item, advice, @today) + overdue_lines(item, @today)
  if lines.is_empty() { return }
  @notes.add("\n{printf.replace_control_chars(item.sku)}\n")
  for line in lines { @notes.add("  {line}\n") }
}

pub fn Report.text(self) -> Text {
  summary = unicode.format_table(@rows, Column.all.map(column => column.align))
  "Orders for {@today}\n\n{summary}{@notes}"
}

fn cell(column: Column, item: Item, advice: Advice, today: Date) -> Text {
  outlook = advice.outlook
  match column {
    :item => item.sku
    :through => "{date_of(today, outlook.planned_days - 1)}"
    :forecast => "{outlook.days[..outlook.planned_days].sum(day => day.demand)}"
    :old_order => "{advice.old_quantity}"
    :new_order => "{advice.choice.quantity}"
    :packs => "{advice.choice.quantity / item.terms.pack_size}"
    :runs_short => first_date(advice.shortages_without_order)
    :still_short => first_date(advice.shortages_with_order)
  }
}

fn first_date(shortages: [Shortage]) -> Text {
  if shortages.first() is some(first) { "{first.date}" } else { "-" }
}

fn shortage_lines(item: Item, advice: Advice, today: Date) -> List<Text> {
  shortages = advice.shortages_with_order
  arrival = date_of(today, item.lead_days)
  split = shortages.count(shortage => shortage.date < arrival)
  causes = [
    (shortages[..split], "No order can arrive before {arrival}."),
    (shortages[split..], "No larger order that the supplier accepts fits the shelf."),
  ]

  causes.filter_map(((days, cause)) => "SHORT by {try describe_shortages(days)}. {cause}")
}

fn describe_shortages(shortages: [Shortage]) -> Text? {
  first = try shortages.first()
  last = try shortages.last()
  units = shortages.sum(shortage => shortage.units)
  if shortages.size == 1 { return "{units} on {first.date}" }
  "{units} on {shortages.size} days from {first.date} to {last.date}"
}

fn overdue_lines(item: Item, today: Date) -> List<Text> {
  overdue = item.deliveries.keys().filter(due => due < today).sorted()
  overdue.map(
    due => "OVERDUE: {item.deliveries[due]} due on {due}, not counted until it has a new date."
  )
}
