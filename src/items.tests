import ./helpers { deliveries_header, items_header, on_day, safety_header, sales_header }

fn only_tape() -> Items { read_items("{items_header}\ntape,1,2,3,4,5\n") }

test "columns are found by name, in a file as a spreadsheet saves it" {
  items = read_items(
    "\u{feff}Shelf_Space,note,minimum,pack_size,lead_days,on_hand, SKU\r\n5,\"a, b\",4,3,2,1, tape\r\n"
  )
  terms = Terms { pack_size: 3, minimum: 4, shelf_space: 5 }
  expect items.values() == [Item { sku: "tape", on_hand: 1, lead_days: 2, terms }]
}

test "spaces around a quoted cell are dropped too" {
  space = each(" ", "\t", "  ")
  var items =
    read_items("{items_header}\n{space}\"tape, red\"{space},1,2,3,4,{space}\"5\"{space}\r\n")
  add_deliveries(edit items, "due,{space}\"sku\",quantity\n2027-01-09,{space}\"tape, red\",6")
  expect items["tape, red"].terms.shelf_space == 5
  expect items["tape, red"].deliveries == Map.of_pairs([(on_day(3), 6)])
}

test "stray quotes after spaces never swallow a row" {
  var items = only_tape(), text = "sku, due, quantity, note\n"
  notes = [each(`"`, `"a`, `"a""`), each("", `""`, `"`), each(`"`, `a"`)]
  for note in notes { text.add("tape, 2027-01-09, 1, {note}\n") }
  expect add_deliveries(edit items, text) fails csv.ParseError { line: 2, .. }
}

test "extra columns are ignored even if two have the same heading" {
  var items = only_tape()
  other = each("Name", "name")
  add_deliveries(edit items, "sku,Name,due,quantity,{other}\ntape,Red tape,2027-01-09,6,Acme")
  expect items["tape"].deliveries == Map.of_pairs([(on_day(3), 6)])
}

fn quoted(cell: Str) -> Text { "\"{cell.replace(`"`, `""`)}\"" }

// Each extra column has a position, a heading and a cell. The common headings often repeat.
test "no extra columns change what's read or the line that's blamed, unless they break a line" (
  extras: List<(Size, Bool, Text, Text)>,
) {
  var headings: List<Text> = ["sku", "due", "quantity"]
  var cells: List<Text> = ["tape", "2027-01-09", "6"]
  for (position, is_common, drawn, cell) in extras {
    heading = if is_common { ["note", " Note", "", "a,b"][drawn.size % 4] } else { drawn[..] }
    letters = heading.trim().lower_ascii().replace("_", "").replace("-", "").replace(" ", "")
    if ["sku", "due", "quantity"].has(letters) { continue }
    at = position % (headings.size + 1)
    headings.insert(at, quoted(heading))
    cells.insert(at, quoted(cell))
  }

  var items = only_tape()
  text = "\n{headings.join(",")}\n{cells.join(",")}\n"
  for (line, parts) in [(2, headings), (3, cells)] {
    if parts.any(part => part.has('\n')) {
      expect add_deliveries(edit items, text) fails csv.ParseError { line, kind: :unclosed_quote }
      return
    }
  }

  add_deliveries(edit items, text)
  expect items["tape"].deliveries == Map.of_pairs([(on_day(3), 6)])

  items = Items()
  expect add_deliveries(edit items, text) fails BadRow.unknown_item(3, "tape")
}

test "rows for one date are added up, in any order" {
  var items = only_tape()
  add_sales(edit items, "{sales_header}\ntape,2027-01-05,2\ntape,2027-01-01,7\ntape,2027-01-05,3")
  add_deliveries(edit items, "{deliveries_header}\ntape,2027-01-09,6\ntape,2027-01-09,4")
  expect items["tape"].sales == Map.of_pairs([(on_day(-1), 5), (on_day(-5), 7)])
  expect items["tape"].deliveries == Map.of_pairs([(on_day(3), 10)])
}

test "a delivery of nothing isn't outstanding" {
  var items = only_tape()
  add_deliveries(edit items, "{deliveries_header}\ntape,2027-01-01,0")
  expect items["tape"].deliveries.is_empty()
}

test "a cell that's out of range is refused" {
  (row, column) = each(
    (",1,2,3,4,5", "sku"),
    ("tape,-1,2,3,4,5", "on_hand"),
    ("tape,1,-2,3,4,5", "lead_days"),
    ("tape,1,2,0,4,5", "pack_size"),
    ("tape,1,2,3,,5", "minimum"),
    ("tape,1,2,3,4,1000000000001", "shelf_space"),
  )
  _ = read_items("{items_header}\n{row}") catch csv.RecordError(e) {
    expect e.line == 2 and e.column == column
    return
  }

  panic("the row was accepted")
}

test "a sale needs a date that Python has" {
  var items = only_tape()
  date = each("2027-02-30", "0000-01-01", "5/1/27")
  expect add_sales(edit items, "{sales_header}\ntape,{date},1") fails csv.RecordError {
    line: 2,
    ..,
  }
}

test "an item is listed once, and only listed items are sold or delivered" {
  var items = only_tape()
  expect read_items("{items_header}\ntape,1,2,3,4,5\ntape,1,2,3,4,5") fails BadRow.repeated_item(
    3,
    "tape",
  )
  expect add_sales(edit items, "{sales_header}\nTape,2027-01-01,1") fails BadRow.unknown_item(
    2,
    "Tape",
  )
  expect add_deliveries(
    edit items,
    "{deliveries_header}\nglue,2027-01-09,1",
  ) fails BadRow.unknown_item(2, "glue")
}

test "a day's total has to be in range too" {
  var items = only_tape()
  rows = "tape,2027-01-01,1000000000000\ntape,2027-01-01,1"
  expect add_sales(edit items, "{sales_header}\n{rows}") fails BadRow.too_many_units(3)
  expect add_deliveries(edit items, "{deliveries_header}\n{rows}") fails BadRow.too_many_units(3)
}

test "an empty file, or the wrong one, is refused" {
  var items = only_tape()
  expect add_sales(edit items, "") fails BadRow.missing_column("sku")
  expect add_sales(edit items, "{deliveries_header}\n") fails BadRow.missing_column("date")
}

// The proofs start from what's read, so a row that's lost or altered here would get past them all.
test "any item is read as it's written" (on_hand: Units, lead_days: Size, terms: Terms) {
  row = "{on_hand},{lead_days},{terms.pack_size},{terms.minimum},{terms.shelf_space}"
  expect read_items("{items_header}\ntape,{row}\nglue,{row}").values()
    == ["tape", "glue"].map(sku => Item { sku, on_hand, lead_days, terms })
}

test "any sale and any delivery are kept" (date: PythonDate, due: Date, units: Units) {
  var items = only_tape()
  add_sales(edit items, "{sales_header}\ntape,{date},{units}")
  add_deliveries(edit items, "{deliveries_header}\ntape,{due},{units}")
  expect items["tape"].sales.entry_list().map(sale => (sale.key, sale.value)) == [(date, units)]
  expect items["tape"].deliveries.get(due) == if units == 0 { none } else { units }
}

test "a delivery is kept however long before or after today it's due" {
  var items = only_tape(), rows = "{deliveries_header}\n", expected = Map<Date, Units>()
  for day in -1000..1000 {
    rows.add("tape,{on_day(day)},{day + 1001}\n")
    expected[on_day(day)] = day + 1001
  }

  add_deliveries(edit items, rows)
  expect items["tape"].deliveries == expected
}

test "a row that doesn't line up with its header is refused, and not cut short" {
  var items = only_tape()
  text = each(
    "{deliveries_header}\ntape,2027-01-09,1,000",
    "{deliveries_header},note\ntape,2027-01-09,1,\"unclosed\ntape,2027-01-10,2,",
    "{deliveries_header},note\ntape,2027-01-09,1, \"unclosed\ntape,2027-01-10,2,",
    "{deliveries_header},Quantity\ntape,2027-01-09,1,2",
    "{deliveries_header},quantity,note,note\ntape,2027-01-09,1,2,,",
  )
  expect add_deliveries(edit items, text) fails csv.ParseError { .. }
}

// The line and the quantity of each row that's passed on, and the line that stops the reading.
data Reading { rows: List<(Int, Int)> = [], stopped_at: Int? = none }

fn read_lines(lines: [Text]) -> Reading {
  var reading = Reading {}
  text = "{deliveries_header},note\n{lines.join("")}"
  for_each_row<DeliveryRow>(text, (row, line) => reading.rows.push((line, row.quantity))) catch e {
    reading.stopped_at = match e {
      csv.ParseError(error) => error.line
      csv.RecordError(error) => error.line
      BadRow(_) => panic("the header has every column")
    }
  }

  reading
}

table Piece | written: Str {
  quote     | `"`
  in_quotes | `"a"`
  comma     | ","
  space     | " "
  letter    | "a"
}

// A line is some pieces, which may be the note of a row.
data Line { has_row: Bool, pieces: List<Piece>, has_cr: Bool }

fn expect_a_row_to_a_line(drawn: [Line]) {
  var lines = List<Text>(), expected = Reading {}
  for at, line in drawn {
    row = if line.has_row { "tape,2027-01-09,{at}," } else { "" }
    content = row + line.pieces.map(piece => piece.written).join("")
    text = content + if line.has_cr { "\r\n" } else { "\n" }
    lines.push(text)
    has_data = line.has_row or line.pieces.any(piece => piece is not :comma | :space)
    if expected.stopped_at is not none or not has_data { continue }

    if read_lines([text]).stopped_at is none {
      expected.rows.push((at + 2, at))
    } else {
      expected.stopped_at = at + 2
    }
  }

  expect read_lines(lines) == expected
}

test "each line is one row, or is empty, or stops the run, just as it would by itself" (
  lines: List<Line>,
) {
  expect_a_row_to_a_line(lines)
}

// Drawn lines are seldom all good, so this tries each short note in two rows running.
test "no note changes how another row is read" {
  var notes: List<List<Piece>> = [[]]
  for first in Piece.all {
    notes.push([first])
    for second in Piece.all { notes.push([first, second]) }
  }

  for one in notes {
    for other in notes {
      expect_a_row_to_a_line([one, other, []].map(pieces => Line {
        has_row: true,
        pieces,
        has_cr: false,
      }))
    }
  }
}

test "a line with no data is skipped wherever it is after the header, however wide" (
  parts: List<Bool>,
) {
  empty = parts.map(is_comma => if is_comma { "," } else { " " }).join("")
  for ending in ["\n", "\r\n", "\t\n"] {
    lines = [empty, "tape,2027-01-09,6,", empty, empty, "tape,2027-01-09,7,"]
    expect read_lines(lines.map(line => line + ending) + [empty])
      == Reading { rows: [(3, 6), (6, 7)] }
  }
}

test "only a blank line is skipped before the header" {
  var items = only_tape()
  start = each("", "\n", "\u{feff}", "\u{feff}\r\n\r\n")
  expect add_sales(edit items, "{start},,\n{sales_header}") fails BadRow.missing_column("sku")
}

test "any safety stock is read as it's written, in any column and letter case" (
  given: SafetyStock,
) {
  cell = " {given} ".upper_ascii()
  items =
    read_items(" Safety_Stock,x,x,{items_header}\n{cell},,,tape,1,2,3,4,5\n \t,,,glue,1,2,3,4,5")
  expect items["tape"].safety_stock == given and items["glue"].safety_stock is none
}

test "the safety stock's column can't be repeated, or left off a row" {
  (headings, cells) = each(("safety_stock,Safety_Stock", ",1,1"), ("safety_stock", ""))
  expect read_items("{items_header},{headings}\ntape,1,2,3,4,5{cells}") fails csv.ParseError { .. }
}

test "the other files ignore a safety stock's column" {
  var items = only_tape()
  add_sales(edit items, "{sales_header},safety_stock,safety_stock\ntape,2027-01-05,2,x,y")
  expect items["tape"].sales.size == 1 and items["tape"].safety_stock is none
}

type Respelling = space | hyphen | underscore | capital

// Drops the name's underscores, and then makes each change at its position.
fn respelled(name: Str, changes: [(Size, Respelling)]) -> Text {
  var heading = name.replace("_", "")
  for (position, change) in changes {
    at = position % (heading.size + 1)
    match change {
      :space => heading.insert(at, " ")
      :hyphen => heading.insert(at, "-")
      :underscore => heading.insert(at, "_")
      :capital => heading = heading[..at].upper_ascii() + heading[at..]
    }
  }

  heading
}

const used_columns: [Str] = [
  "sku", "on_hand", "lead_days", "pack_size", "minimum", "shelf_space", "safety_stock", "date",
  "sold", "due", "quantity",
]

// Reads all three files, with a copy of the column `name` under each of `headings` in its place.
fn read_under(name: Str, headings: [Text]) -> Items {
  files = [
    (safety_header, "tape,1,2,3,4,5,6"),
    (sales_header, "tape,2027-01-05,7"),
    (deliveries_header, "tape,2027-01-09,8"),
  ]

  var texts = List<Text>()
  for (names, row) in files {
    cells = row.split(',').list()
    var top = List<Text>(), bottom = List<Text>()
    for at, column in names.split(',').list() {
      top.push(if column == name { headings.join(",") } else { column })
      bottom.grow_by(if column == name { headings.size } else { 1 }, cells[at])
    }

    texts.push("{top.join(",")}\n{bottom.join(",")}")
  }

  var items = read_items(texts[0])
  add_sales(edit items, texts[1])
  add_deliveries(edit items, texts[2])
  items
}

test "any spelling of any column's heading is read the same, and can't be beside another" (
  changes: List<(Size, Respelling)>,
  other_changes: List<(Size, Respelling)>,
) {
  for name in used_columns {
    heading = respelled(name, changes)
    expect read_under(name, [heading]) == read_under(name, [name])
    expect read_under(name, [heading, respelled(name, other_changes)]) fails csv.ParseError {
      line: 1,
      kind: :duplicate_column,
    }
  }
}

test "any other headings are ignored, even if they're spellings of each other" (
  changes: List<(Size, Respelling)>,
) {
  for other in ["", "1", "note", "skus", "safety.stock", "safety_stock_notes"] {
    expect read_under("sku", ["sku", other, respelled(other, changes)])
      == read_under("sku", ["sku"])
  }
}
