// Follows one item's stock from day to day. Day 0 is today. Deliveries come in the morning, and
// demand that the shelf can't meet on its own day is lost.
import time { Date }
import ./units { Units }

// What's expected on one day: the deliveries that are due, and then the demand.
pub data Day { due: Units, demand: Units }

// What's expected of an item. A new order would come on the day `lead_days`, and has to last until
// the next one could come, on the day `planned_days`. The days in between are the watched days, and
// each should close with the safety stock. Any days after those are there because a later delivery
// may need shelf space.
//
// Nothing happens to an item that never sells between its deliveries, so its days may end by
// skipping from one to the next. `far_dates` has the dates of those last days.
pub data Outlook {
  on_hand: Units,
  days: List<Day>,
  lead_days: Size,
  planned_days: Size,
  safety_stock: Size = 0,
  far_dates: List<Date> = [],
} where lead_days < planned_days <= days.size - far_dates.size

// How many of the days follow on from today with none skipped.
pub fn Outlook.near_days(self) -> Size { @days.size - @far_dates.size }

// How a day goes: the stock after the morning's deliveries, and the demand that it can't meet.
pub data Outcome { stock: Int, shortage: Units }

// Whether `longer` is the outlook with any more days after its last.
pub spec fn extends(longer: Outlook, outlook: Outlook) -> Bool {
  longer.on_hand == outlook.on_hand
    and longer.lead_days == outlook.lead_days
    and outlook.days.is_prefix_of(longer.days)
}

pub spec fn arriving_on(outlook: Outlook, ordered: Int, day: Int) -> Int {
  if not 0 <= day < outlook.days.size { return 0 }
  outlook.days[day].due + if day == outlook.lead_days { ordered } else { 0 }
}

// The stock that's left from the night before `day`, if `ordered` units are ordered today.
pub spec fn left_before(outlook: Outlook, ordered: Int, day: Int) -> Int {
  claim result >= 0

  if not 0 < day <= outlook.days.size { return outlook.on_hand }
  stock = left_before(outlook, ordered, day - 1) + arriving_on(outlook, ordered, day - 1)
  max(stock - outlook.days[day - 1].demand, 0)
}

pub spec fn stock_on(outlook: Outlook, ordered: Int, day: Int) -> Int {
  left_before(outlook, ordered, day) + arriving_on(outlook, ordered, day)
}

pub spec fn shortage_on(outlook: Outlook, ordered: Int, day: Int) -> Int {
  if not 0 <= day < outlook.days.size { return 0 }
  max(outlook.days[day].demand - stock_on(outlook, ordered, day), 0)
}

// What's left after a day's demand.
pub spec fn close_on(outlook: Outlook, ordered: Int, day: Int) -> Int {
  left_before(outlook, ordered, day + 1)
}

// The total shortage from the day `from` up to the day before `to`.
pub spec fn shortage_in(outlook: Outlook, ordered: Int, from: Int, to: Int) -> Int {
  range_list(from, to).sum(day => shortage_on(outlook, ordered, day))
}

pub proof fn shortage_splits(outlook: Outlook, ordered: Int, middle: Int, to: Int) {
  require 0 <= middle <= to
  claim shortage_in(outlook, ordered, 0, to)
    == shortage_in(outlook, ordered, 0, middle) + shortage_in(outlook, ordered, middle, to)

  if middle < to { shortage_splits(outlook, ordered, middle, to - 1) }
}

// Returns how each day goes if `ordered` units are ordered today.
pub fn project(outlook: Outlook, ordered: Units) -> List<Outcome> {
  claim result.size == outlook.days.size
  claim every day, outcome in result {
    outcome.stock == stock_on(outlook, ordered, day)
      and outcome.shortage == shortage_on(outlook, ordered, day)
  }

  var outcomes = List<Outcome>(), left: Int = outlook.on_hand
  for day, expected in outlook.days {
    stock = left + expected.due + if day == outlook.lead_days { ordered } else { 0 }
    outcomes.push(Outcome { stock, shortage: max(expected.demand - stock, 0) })
    left = max(stock - expected.demand, 0)
  }

  outcomes
}

// A delivery never covers demand dated before it arrives: whatever is due or ordered for after a
// day, that day's shortage is the same.
pub proof fn later_deliveries_cover_nothing(
  one: Outlook,
  one_order: Units,
  other: Outlook,
  other_order: Units,
  day: Size,
) {
  require day < one.days.size and day < other.days.size and one.on_hand == other.on_hand
  require every past in 0..=day {
    one.days[past].demand == other.days[past].demand
      and arriving_on(one, one_order, past) == arriving_on(other, other_order, past)
  }

  claim stock_on(one, one_order, day) == stock_on(other, other_order, day)
  claim shortage_on(one, one_order, day) == shortage_on(other, other_order, day)

  if day > 0 {
    later_deliveries_cover_nothing(one, one_order, other, other_order, day - 1)
  }
}

// Nor is anything sold that wasn't there: the demand that's met in the first `days` days, and the
// stock that's left, come to just what was on hand or arrived in them.
pub proof fn only_what_arrived_is_sold(outlook: Outlook, ordered: Units, days: Size) {
  require days <= outlook.days.size

  claim range_list(0, days)
        .sum(day => outlook.days[day].demand - shortage_on(outlook, ordered, day))
      + left_before(outlook, ordered, days)
    == outlook.on_hand + range_list(0, days).sum(day => arriving_on(outlook, ordered, day))

  if days > 0 { only_what_arrived_is_sold(outlook, ordered, days - 1) }
}

// Whether `actual` is the outlook with more deliveries, as when overdue ones turn up on any days.
pub spec fn has_extra_deliveries(actual: Outlook, outlook: Outlook) -> Bool {
  actual.on_hand == outlook.on_hand
    and actual.lead_days == outlook.lead_days
    and actual.days.size == outlook.days.size
    and every day, expected in outlook.days {
      actual.days[day].demand == expected.demand and actual.days[day].due >= expected.due
    }
}

// How much more has come in `actual`, up to and including `day`.
pub spec fn extra_units(actual: Outlook, outlook: Outlook, day: Int) -> Int {
  range_list(0, day + 1).sum(past => arriving_on(actual, 0, past) - arriving_on(outlook, 0, past))
}

// Leaving an overdue delivery out never hides a shortage. If it turns up, no day is any shorter,
// and the shelf is fuller by no more than what has turned up.
pub proof fn overdue_deliveries_hide_no_shortage(
  actual: Outlook,
  outlook: Outlook,
  ordered: Units,
  day: Size,
) {
  require has_extra_deliveries(actual, outlook) and day < outlook.days.size

  claim shortage_on(actual, ordered, day) <= shortage_on(outlook, ordered, day)
  claim 0
    <= stock_on(actual, ordered, day) - stock_on(outlook, ordered, day)
    <= extra_units(actual, outlook, day)

  if day > 0 {
    overdue_deliveries_hide_no_shortage(actual, outlook, ordered, day - 1)
  }
}
