import ./helpers { on_day }
import ./units { max_units }

// Each sale is a day and a quantity.
fn units_of(safety_stock: SafetyStock, sold: [(Int, Units)], planned_days: Size = 9) -> Int {
  var sales = Map<PythonDate, Units>()
  for (day, units) in sold { sales[on_day(day)] = units }
  safety_stock.in_units(sales, on_day(0), planned_days)
}

test "a value is units, days or auto, in any letter case" {
  expect SafetyStock.read("0") == :units(0) and SafetyStock.read("012") == :units(12)
  expect SafetyStock.read("1000000000000") == :units(max_units)
  expect SafetyStock.read("0d") == :days(0) and SafetyStock.read("365D") == :days(365)
  expect SafetyStock.read(each("auto", "AUTO", "aUTo")) == :auto
}

test "anything else is refused" {
  numbers = ["1000000000001", "99999999999999999999", "-1", "-0", "+1", "1.5", "1e3", "1_0", "1 0"]
  days = ["366d", "-1d", "+1d", "1.5d", "3 d", "3dd", "3days", "d", "d3"]
  for text in numbers { expect SafetyStock.read(text) is none }
  for text in days { expect SafetyStock.read(text) is none }
  expect SafetyStock.read(each("", "autod", "automatic", "3w")) is none
}

test "any value is read as it's written" (safety_stock: SafetyStock) {
  expect SafetyStock.read("{safety_stock}") == safety_stock
}

test "days go by the 28 days before today, and are rounded up once" {
  sold: List<(Int, Units)> = [(-29, 90), (-28, 3), (-1, 12), (0, 90), (1, 90)]
  expect units_of(:days(0), sold) == 0 and units_of(:days(2), sold) == 2
  expect units_of(:days(28), sold) == 15 and units_of(:days(365), sold) == 196
}

test "auto keeps nothing for an item whose weeks are all alike" {
  expect units_of(:auto, []) == 0
  expect units_of(:auto, [(-29, 5), (-25, 12), (-18, 12), (-11, 12), (-4, 12), (0, 5)]) == 0
}

test "auto keeps more for uneven sales and a longer plan" {
  expect units_of(:auto, [(each(-28, -4, -1), 20)]) == 23
  expect units_of(:auto, [(-4, 20)], planned_days: 36) == 46
}

// With one sale and a plan of seven days, the formula gives just that sale.
test "auto doesn't round up a root that's whole" (sold: Units) {
  expect units_of(:auto, [(-4, sold)], planned_days: 7) == sold
}

// The figure for auto was worked out with Python's exact fractions.
test "the largest sales and the longest plan give exact answers" {
  sold = List<(Int, Units)>.filled_by(28, at => (-1 - at, max_units))
  expect units_of(:days(365), sold) == 365 * max_units
  expect units_of(:auto, sold[..14], planned_days: 3_652_031) == 2_206_665_961_732_013
}

test "days before the calendar began have no sales" {
  sales = Map<PythonDate, Units>.of_pairs([(Date { year: 1, month: 1, day: 1 }, 6)])
  today = Date { year: 1, month: 1, day: 2 }
  expect SafetyStock.days(28).in_units(sales, today, 7) == 6
  expect SafetyStock.auto.in_units(sales, today, 7) == 6
}
