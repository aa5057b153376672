// Reads the stockroom's three CSV files into one record for each item.
import csv
import time { Date }
import ./old_module { PythonDate }
import ./ordering { PackSize, Terms }
import ./units { Units }

pub type Sku = Text where not it.is_empty(), "can't be blank"

pub data Item {
  sku: Sku,
  on_hand: Units,
  lead_days: Size,
  terms: Terms,
  sales: Map<PythonDate, Units> = Map(),  // each date's total
  deliveries: Map<Date, Units> = Map(),   // the outstanding total that's due on each date
}

// In the order of the items file.
pub type Items = Map<Text, Item>

data ItemRow {
  sku: Sku,
  on_hand: Units,
  lead_days: Size,
  pack_size: PackSize,
  minimum: Units,
  shelf_space: Units,
}

// These two have different columns so that neither file can be taken for the other.
data SaleRow { sku: Sku, date: PythonDate, sold: Units }
data DeliveryRow { sku: Sku, due: Date, quantity: Units }

ItemRow is csv.Csv
SaleRow is csv.Csv
DeliveryRow is csv.Csv

pub type BadRow =
  | missing_column(Text)
  | repeated_item(line: Size, sku: Text)
  | unknown_item(line: Size, sku: Text)
  | too_many_units(line: Size)

pub BadRow is Shown {
  fn text(self) -> LogLine {
    match self {
      :missing_column(name) => "the header has no column named {name}"
      :repeated_item(line, sku) => "{sku} is listed twice, on line {line}"
      :unknown_item(line, sku) => "{sku} isn't in the items file, on line {line}"
      :too_many_units(line) => "a day's total is over a trillion units, on line {line}"
    }
  }
}

pub fn read_items(text: Str) -> Items {
  var items = Items(), rows = open_rows<ItemRow>(text)
  while rows.next() {
    row = decode_row<ItemRow>(rows)
    if items.has(row.sku) { fail BadRow.repeated_item(rows.line, row.sku) }
    terms = Terms { pack_size: row.pack_size, minimum: row.minimum, shelf_space: row.shelf_space }
    items[row.sku] = Item { sku: row.sku, on_hand: row.on_hand, lead_days: row.lead_days, terms }
  }

  items
}

pub fn add_sales(edit items: Items, text: Str) {
  var rows = open_rows<SaleRow>(text)
  while rows.next() {
    row = decode_row<SaleRow>(rows)
    edit item = items.get(row.sku) else fail BadRow.unknown_item(rows.line, row.sku)
    edit total = item.sales.get_or_insert(row.date, 0)
    total = Units.of(total + row.sold) else fail BadRow.too_many_units(rows.line)
  }
}

pub fn add_deliveries(edit items: Items, text: Str) {
  var rows = open_rows<DeliveryRow>(text)
  while rows.next() {
    row = decode_row<DeliveryRow>(rows)
    edit item = items.get(row.sku) else fail BadRow.unknown_item(rows.line, row.sku)
    if row.quantity == 0 { continue }  // Nothing is outstanding, so nothing can be late.
    edit total = item.deliveries.get_or_insert(row.due, 0)
    total = Units.of(total + row.quantity) else fail BadRow.too_many_units(rows.line)
  }
}

// The header is checked even if no row follows, or an export that failed would pass for no sales.
fn open_rows<Row: csv.Csv>(text: Str) -> csv.Reader {
  var rows = csv.named_reader(text, ',')
  rows.rename_columns(name => name.trim().lower_ascii())
  for name in csv.column_names<Row>() {
    if not rows.names.has(name) { fail BadRow.missing_column(name) }
  }

  rows
}

fn decode_row<Row: csv.Csv + Owned>(rows: csv.Reader) -> Row {
  rows.decode<Row>(csv.RecordOptions { trim_cells: true })
}
