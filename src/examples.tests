// Helpers that several modules' tests share.
import time { Date }

// Returns the date that's `offset` days after the tests' today, which is Wednesday 2027-01-06.
pub fn on_day(offset: Int) -> Date {
  today = Date { year: 2027, month: 1, day: 6 }
  today.plus_days(offset) else panic("the tests stay inside the calendar")
}
