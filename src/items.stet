// Reads the stockroom's three CSV files into one record for each item.
import csv
import time { Date }
import ./old_module { PythonDate }
import ./ordering { PackSize, Terms }
import ./safety_stock { SafetyStock }
import ./units { Units }

pub type Sku = Text where not it.is_empty(), "can't be blank"

pub data Item {
  sku: Sku,
  on_hand: Units,
  lead_days: Size,
  terms: Terms,
  safety_stock: SafetyStock? = none,
  sales: Map<PythonDate, Units> = Map(),  // each date's total
  deliveries: Map<Date, Units> = Map(),   // the outstanding total that's due on each date
}

// In the order of the items file.
pub type Items = Map<Text, Item>

data ItemRow {
  sku: Sku,
  on_hand: Units,
  lead_days: Size,
  pack_size: PackSize,
  minimum: Units,
  shelf_space: Units,
  safety_stock: SafetyStock?,
}

const optional_columns: [Str] = ["safety_stock"]

// These two have different columns so that neither file can be taken for the other.
data SaleRow { sku: Sku, date: PythonDate, sold: Units }
data DeliveryRow { sku: Sku, due: Date, quantity: Units }

ItemRow is csv.Csv
SaleRow is csv.Csv
DeliveryRow is csv.Csv

pub type BadRow =
  | missing_column(Text)
  | repeated_item(line: Size, sku: Text)
  | unknown_item(line: Size, sku: Text)
  | too_many_units(line: Size)

pub BadRow is Shown {
  fn text(self) -> LogLine {
    match self {
      :missing_column(name) => "the header has no column named {name}"
      :repeated_item(line, sku) => "{sku} is listed twice, on line {line}"
      :unknown_item(line, sku) => "{sku} isn't in the items file, on line {line}"
      :too_many_units(line) => "a day's total is over a trillion units, on line {line}"
    }
  }
}

pub fn read_items(text: Str) -> Items {
  var items = Items()
  for_each_row<ItemRow>(text, (row, line) => {
    if items.has(row.sku) { fail BadRow.repeated_item(line, row.sku) }
    terms = Terms { pack_size: row.pack_size, minimum: row.minimum, shelf_space: row.shelf_space }
    items[row.sku] = Item {
      sku: row.sku,
      on_hand: row.on_hand,
      lead_days: row.lead_days,
      terms,
      safety_stock: row.safety_stock,
    }
  })

  items
}

pub fn add_sales(edit items: Items, text: Str) {
  for_each_row<SaleRow>(text, (row, line) => {
    edit item = items.get(row.sku) else fail BadRow.unknown_item(line, row.sku)
    edit total = item.sales.get_or_insert(row.date, 0)
    total = Units.of(total + row.sold) else fail BadRow.too_many_units(line)
  })
}

pub fn add_deliveries(edit items: Items, text: Str) {
  for_each_row<DeliveryRow>(text, (row, line) => {
    edit item = items.get(row.sku) else fail BadRow.unknown_item(line, row.sku)
    if row.quantity == 0 { return }  // Nothing is outstanding, so nothing can be late.
    edit total = item.deliveries.get_or_insert(row.due, 0)
    total = Units.of(total + row.quantity) else fail BadRow.too_many_units(line)
  })
}

// Passes on each row with its line's number.
fn for_each_row<Row: csv.Csv + Owned>(text: Str, handle: fn(Row, Size) fails BadRow) {
  columns = csv.column_names<Row>()
  trimmed = csv.repair(lines_to_read(text), ',', csv.Leniency { trim_around_quotes: true })
  readable = with_extra_columns_distinct(trimmed, columns)
  var rows = csv.named_reader(readable, ',')
  rows.rename_columns(heading => column_name(heading, columns))

  // The header is checked even if no row follows, or an export that failed would pass for no sales.
  for name in columns {
    if not rows.names.has(name) and not optional_columns.has(name) {
      fail BadRow.missing_column(name)
    }
  }

  options = csv.RecordOptions { allow_missing: optional_columns, trim_cells: true }
  while rows.next() { handle(rows.decode<Row>(options), rows.line) }
}

const no_data = ascii_set(", \t")

// Blanks each line after the header that has no data, since the reader skips and counts blank ones.
//
// A row is one line, but the reader would let a ditto mark open a cell that swallows the next rows.
// So the text ends at the first line with an unpaired quote, which the reader then has to refuse.
fn lines_to_read(text: Str) -> Text {
  var kept = "", is_past_header = false
  for line in text.split('\n') {
    content = line.trim_suffix("\r")
    if not is_past_header or not content.trim_chars(no_data).is_empty() { kept.add(line) }
    kept.push('\n')
    if line.count(`"`) % 2 == 1 { break }
    is_past_header = is_past_header or not content.trim_prefix("\u{feff}").is_empty()
  }

  _ = kept.pop()  // The last part had no line break after it.
  kept
}

// Returns the one of `columns` that the heading matches, or else the heading.
fn column_name(heading: Str, columns: [Text]) -> Text {
  name = heading.trim().lower_ascii()
  letters = without_separators(name)
  columns.first_where(column => without_separators(column) == letters) else name
}

fn without_separators(name: Str) -> Text { name.replace(" ", "").replace("-", "").replace("_", "") }

// The reader refuses any repeated heading, though only those in `columns` would be ambiguous. This
// puts its number before each of the others, if there's a repeat.
fn with_extra_columns_distinct(take text: Text, columns: [Text]) -> Text {
  var header = csv.reader(text, ',')
  _ = header.next()
  names = header.row.map(heading => column_name(heading, columns))
  if Set.of(names).size == names.size { return text }

  var changes = List<csv.Change>()
  for at, heading in header.row {
    if not columns.has(names[at]) { changes.push(:set(header.row_number, at, "{at} {heading}")) }
  }

  csv.with_changes(text, csv.Writer.for_programs(','), changes) catch csv.MissingRow(_) {
    panic("the header was just read")
  }
}
