// Reads a safety stock as it's given, and works out how many units it comes to.
import time { Date }
import ./old_module { PythonDate }
import ./sales_history { days_of_history, recent_sales, sold_ago, weeks_of_history }
import ./units { Units }

pub type DaysOfSales = Int where 0 <= it <= 365

pub type SafetyStock =
  | units(Units)
  | days(DaysOfSales)
  | auto  // more for uneven sellers

pub SafetyStock is Shown {
  fn text(self) -> Text {
    match self {
      :units(units) => "{units}"
      :days(days) => "{days}d"
      :auto => "auto"
    }
  }
}

pub SafetyStock is FromText {
  misfit = "must be 0 to 1000000000000 units, 0d to 365d, or auto"

  fn read(text: Str) -> SafetyStock? {
    value = text.lower_ascii()
    if value == "auto" { return :auto }
    if value.strip_suffix("d") is some(digits) {
      return :days(try DaysOfSales.of(try digits.parse_digits(10)))
    }

    :units(try Units.of(try value.parse_digits(10)))
  }
}

// A day's sales less its weekday's average, in quarters of a unit. Yesterday is at 0.
spec fn deviation(recent: [Int], at: Int) -> Int {
  if recent.size != 28 or not 0 <= at < 28 { return 0 }
  4 * recent[at] - (recent[at % 7] + recent[at % 7 + 7] + recent[at % 7 + 14] + recent[at % 7 + 21])
}

// Whether `units` is at least twice the root of the squares over 21, times the days in the plan.
spec fn covers_unevenness(units: Int, recent: [Int], planned_days: Int) -> Bool {
  sixteenths = range_list(0, 28).sum(at => deviation(recent, at) * deviation(recent, at))
  units >= 0 and units * units * 21 * 16 >= 2 * 2 * sixteenths * planned_days
}

// Whether a safety stock comes to just `units`, which is the least whole number that's enough.
pub spec fn comes_to(
  given: SafetyStock,
  sales: Map<PythonDate, Units>,
  today: Date,
  planned_days: Int,
  units: Int,
) -> Bool {
  recent = range_list(0, 28).map(at => sold_ago(sales, today, at + 1))
  match given {
    :units(stated) => units == stated
    :days(days) => (units - 1) * 28 < recent.sum() * days <= units * 28
    :auto => covers_unevenness(units, recent, planned_days)
      and not covers_unevenness(units - 1, recent, planned_days)
  }
}

pub fn SafetyStock.in_units(
  self,
  sales: Map<PythonDate, Units>,
  today: Date,
  planned_days: Size,
) -> Size {
  claim comes_to(self, sales, today, planned_days, result)

  match self {
    :units(units) => units
    :days(days) => (recent_sales(sales, today).sum() * days).ceil_div(days_of_history)
    :auto => for_uneven_sales(recent_sales(sales, today), planned_days)
  }
}

// The formula for `auto` is worked out for four weeks, and would need new figures for any other
// number.
claim weeks_of_history == 4

// A weekday's average is a whole number of quarters, so this counts in those, and each square is 16
// times too large. Doubling a root is the same as taking the root of four times as much, which
// leaves 16 * 21 / 4 = 84 to divide by. Rounding that up doesn't change which squares reach it.
fn for_uneven_sales(recent: [Units], planned_days: Size) -> Size {
  require recent.size == days_of_history
  claim covers_unevenness(result, recent, planned_days)
  claim not covers_unevenness(result - 1, recent, planned_days)

  var squares: i128 = 0
  for at, sold in recent {
    invariant squares
      == range_list(0, at).sum(past => deviation(recent, past) * deviation(recent, past))

    weekday = at % 7
    total = recent[weekday] + recent[weekday + 7] + recent[weekday + 14] + recent[weekday + 21]
    quarters = 4 * sold - total
    squares += i128(quarters) * quarters
  }

  root_rounded_up((squares * planned_days + 83) / 84)
}

// A float's square root isn't exact for numbers this large, so this searches by halving.
fn root_rounded_up(square: i128) -> Size {
  require 0 <= square <= i128(1) << 112
  claim result * result >= square and (result == 0 or (result - 1) * (result - 1) < square)

  var low: Size = 0, high: Size = 1 << 56
  while low < high {
    // `high` is large enough, and nothing under `low` is.
    invariant low <= high and high * high >= square and (low == 0 or (low - 1) * (low - 1) < square)

    middle = (low + high) / 2
    if i128(middle) * middle >= square { high = middle } else { low = middle + 1 }
  }

  low
}
