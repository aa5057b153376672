// The report's table: its columns, and each item's row.
import time { Date, days_between }
import unicode { Align }
import ../advice { Advice, Shortage, is_advice_for }
import ../horizon { date_of }
import ../items { Item }
import ../projection { Outlook, shortage_on }

pub table Column | heading: Str  | align: Align {
  item           | "Item"        | :left
  through        | "Through"     | :left
  forecast       | "Forecast"    | :right
  safety         | "Safety"      | :right
  old_order      | "Old"         | :right
  new_order      | "New"         | :right
  packs          | "Packs"       | :right
  runs_short     | "Runs short"  | :left
  still_short    | "Still short" | :left
}

pub fn columns(shows_safety: Bool) -> List<Column> {
  Column.all.filter(column => shows_safety or column is not :safety)
}

pub spec fn is_row_for(
  row: [Text],
  shows_safety: Bool,
  item: Item,
  advice: Advice,
  today: Date,
) -> Bool {
  row.size == Column.all.size - (if shows_safety { 0 } else { 1 }) and every at, text in row {
    position = if shows_safety or at < Int(Column.safety) { at } else { at + 1 }
    is_cell_for(text, Column.all[position], item, advice, today)
  }
}

pub fn row_for(shows_safety: Bool, item: Item, advice: Advice, today: Date) -> List<Text> {
  proved require is_advice_for(advice, item, today)
  claim is_row_for(result, shows_safety, item, advice, today)

  columns(shows_safety).map(column => cell(column, item, advice, today))
}

spec fn is_cell_for(text: Str, column: Column, item: Item, advice: Advice, today: Date) -> Bool {
  ordered = advice.choice.quantity
  planned = advice.outlook.days[..advice.outlook.planned_days]
  match column {
    :item => text == item.sku
    :through => today.plus_days(planned.size - 1) is some(through) and text == "{through}"
    :forecast => text == "{planned.sum(day => day.demand)}"
    :safety => text == "{advice.outlook.safety_stock}"
    :old_order => text == "{advice.old_quantity}"
    :new_order => text == "{ordered}"
    :packs => text == "{ordered / item.terms.pack_size}"
    :runs_short => is_first_short(text, advice.outlook, 0, today)
    :still_short => is_first_short(text, advice.outlook, ordered, today)
  }
}

fn cell(column: Column, item: Item, advice: Advice, today: Date) -> Text {
  proved require is_advice_for(advice, item, today)
  claim is_cell_for(result, column, item, advice, today)

  outlook = advice.outlook
  match column {
    :item => item.sku
    :through => "{date_of(today, outlook.planned_days - 1)}"
    :forecast => "{outlook.days[..outlook.planned_days].sum(day => day.demand)}"
    :safety => "{outlook.safety_stock}"
    :old_order => "{advice.old_quantity}"
    :new_order => "{advice.choice.quantity}"
    :packs => "{advice.choice.quantity / item.terms.pack_size}"
    :runs_short => first_date(advice.shortages_without_order)
    :still_short => first_date(advice.shortages_with_order)
  }
}

// Whether `text` is the first planned day that an order of `ordered` leaves short, or a dash.
spec fn is_first_short(text: Str, outlook: Outlook, ordered: Int, today: Date) -> Bool {
  if every day in 0..outlook.planned_days { shortage_on(outlook, ordered, day) == 0 } {
    return text == "-"
  }

  any date: Date {
    first = days_between(today, date)
    text == "{date}"
      and 0 <= first < outlook.planned_days
      and shortage_on(outlook, ordered, first) > 0
      and every day in 0..first { shortage_on(outlook, ordered, day) == 0 }
  }
}

fn first_date(shortages: [Shortage]) -> Text {
  if shortages.first() is some(first) { "{first.date}" } else { "-" }
}
