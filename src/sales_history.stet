// Looks up what an item sold in the four weeks before today.
import time { Date }
import ./old_module { PythonDate }
import ./units { Units }

// This has to match HISTORY_WEEKS in legacy/stockroom.py, so that safety stocks and warnings go by
// the same sales as the forecast. old_module.tests checks that. Claims spell out 28 days, so that
// they don't share a slip here.
pub const weeks_of_history = 4
pub const days_of_history = 7 * weeks_of_history

pub spec fn sold_ago(sales: Map<PythonDate, Units>, today: Date, days: Int) -> Int {
  date = today.plus_days(-days) else return 0
  if date.year >= 1 { sales.get(date) else 0 } else { 0 }
}

// Returns the sales on each day of the history, starting with yesterday.
pub fn recent_sales(sales: Map<PythonDate, Units>, today: Date) -> List<Units> {
  claim result == range_list(0, 28).map(at => sold_ago(sales, today, at + 1))

  List.filled_by(days_of_history, at => sold_on(sales, today.plus_days(-1 - at)))
}

// Nothing was sold before the calendar began.
fn sold_on(sales: Map<PythonDate, Units>, day: Date?) -> Units {
  if day is some(date) and PythonDate.of(date) is some(known) { sales.get(known) else 0 } else { 0 }
}
