// Reads a safety stock as it's given, and works out how many units it comes to.
import time { Date }
import ./old_module { PythonDate }
import ./units { Units }

pub type DaysOfSales = Int where 0 <= it <= 365

pub type SafetyStock =
  | units(Units)
  | days(DaysOfSales)
  | auto  // more for uneven sellers

pub SafetyStock is Shown {
  fn text(self) -> Text {
    match self {
      :units(units) => "{units}"
      :days(days) => "{days}d"
      :auto => "auto"
    }
  }
}

pub SafetyStock is FromText {
  misfit = "must be 0 to 1000000000000 units, 0d to 365d, or auto"

  fn read(text: Str) -> SafetyStock? {
    value = text.lower_ascii()
    if value == "auto" { return :auto }
    if value.strip_suffix("d") is some(digits) {
      return :days(try DaysOfSales.of(try digits.parse_digits(10)))
    }

    :units(try Units.of(try value.parse_digits(10)))
  }
}

pub fn SafetyStock.in_units(
  self,
  sales: Map<PythonDate, Units>,
  today: Date,
  planned_days: Size,
) -> Size {
  match self {
    :units(units) => units
    :days(days) => (recent_sales(sales, today).sum() * days).ceil_div(28)
    :auto => for_uneven_sales(recent_sales(sales, today), planned_days)
  }
}

// Returns the sales on each of the 28 days before today, starting with yesterday.
fn recent_sales(sales: Map<PythonDate, Units>, today: Date) -> List<Units> {
  List.filled_by(28, at => sold_on(sales, today.plus_days(-1 - at)))
}

// Nothing was sold before the calendar began.
fn sold_on(sales: Map<PythonDate, Units>, day: Date?) -> Units {
  if day is some(date) and PythonDate.of(date) is some(known) { sales.get(known) else 0 } else { 0 }
}

// A weekday's average is a whole number of quarters, so this counts in those, and each square is 16
// times too large. Doubling a root is the same as taking the root of four times as much, which
// leaves 16 * 21 / 4 = 84 to divide by. Rounding that up doesn't change which squares reach it.
fn for_uneven_sales(recent: [Units], planned_days: Size) -> Size {
  require recent.size == 28

  var squares: i128 = 0
  for at, sold in recent {
    weekday = at % 7
    total = recent[weekday] + recent[weekday + 7] + recent[weekday + 14] + recent[weekday + 21]
    quarters = 4 * sold - total
    squares += i128(quarters) * quarters
  }

  root_rounded_up((squares * planned_days + 83) / 84)
}

// A float's square root isn't exact for numbers this large, so this searches by halving.
fn root_rounded_up(square: i128) -> Size {
  require 0 <= square <= i128(1) << 112

  var low: Size = 0, high: Size = 1 << 56
  while low < high {
    middle = (low + high) / 2
    if i128(middle) * middle >= square { high = middle } else { low = middle + 1 }
  }

  low
}
