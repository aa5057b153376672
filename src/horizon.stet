// Decides how far ahead to follow an item, and builds its outlook for those days.
//
// That goes past the plan, since an order has to leave room for later deliveries. It's proved in
// proofs/advice.stet that stopping early changes nothing, and in proofs/horizon.stet that skipping
// days doesn't.
part proofs/horizon

import time { Date, days_between }
import ./items { Item }
import ./old_module { OldModule, PythonDate }
import ./ordering { choose, first_misfits_on, fits, fits_on, is_settled, sells_by_end }
import ./projection { Day, Outlook, stock_on }
import ./units { Units }

// Whether the outlook has the item's own figures, with each delivery on the day that it's due.
pub spec fn describes(outlook: Outlook, item: Item, today: Date) -> Bool {
  outlook.on_hand == item.on_hand
    and outlook.lead_days == item.lead_days
    and every day in 0..outlook.near_days() {
      today.plus_days(day) is some(date)
        and outlook.days[day].due == (item.deliveries.get(date) else 0)
    }
    and (outlook.far_dates.is_empty() or skips_only_idle_days(outlook, item, today))
}

pub spec fn has_every_delivery(outlook: Outlook, item: Item, today: Date) -> Bool {
  every date, _ in item.deliveries {
    days_between(today, date) < outlook.near_days() or outlook.far_dates.has(date)
  }
}

// The order has to leave room for the deliveries that are due after the plan, but only until it has
// been sold. One may be dated centuries away, so this looks twice as far each time, until then.
// The safety stock of an item that never sells is never sold, so that skips to its deliveries.
pub fn look_ahead(
  item: Item,
  today: PythonDate,
  planned_days: Size,
  safety_stock: Size,
) -> Outlook {
  require item.lead_days < planned_days
  claim if succeeds {
    describes(result, item, today)
      and result.planned_days == planned_days
      and result.safety_stock == safety_stock
      and (has_every_delivery(result, item, today)
        or is_settled(choose(result, item.terms), result))
  }

  claim if succeeds {
    any OldModule.forecast(sales, first_day, _) returned answer {
      identical(sales, item.sales)
        and first_day == today
        and answer == result.days[..result.near_days()].map(day => day.demand)
    }
  }

  claim fails == OldModule.forecast failed _

  most_days = days_with_every_delivery(item, today, planned_days)
  var days_ahead = planned_days
  loop {
    days_ahead = min(2 * days_ahead, most_days)
    days = expected_days(item, today, OldModule.forecast(item.sales, today, days_ahead))
    outlook = Outlook {
      on_hand: item.on_hand,
      days,
      lead_days: item.lead_days,
      planned_days,
      safety_stock,
    }

    if days_ahead == most_days { return outlook }

    choice = choose(outlook, item.terms)
    if sells_by_end(outlook, min(choice.wanted, choice.room)) { return outlook }

    // With no demand, only a safety stock makes any order wanted. An item that has neither wants 0
    // units, which count as sold, so it has just returned.
    if never_sells(outlook) { return with_far_deliveries(outlook, item, today) }
  }
}

fn days_with_every_delivery(item: Item, today: Date, planned_days: Size) -> Size {
  claim result >= planned_days
  claim every date, _ in item.deliveries { days_between(today, date) < result }
  claim result == planned_days
    or any date, _ in item.deliveries { days_between(today, date) == result - 1 }

  var days = planned_days
  for date, _ in item.deliveries { days = max(days, days_between(today, date) + 1) }
  days
}

// An overdue delivery falls on none of these days, so it counts for nothing.
fn expected_days(item: Item, today: Date, demand: [Units]) -> List<Day> {
  claim result.size == demand.size
  claim every day, expected in result {
    expected.demand == demand[day]
      and today.plus_days(day) is some(date)
      and expected.due == (item.deliveries.get(date) else 0)
  }

  List.filled_by(demand.size, day => Day {
    due: item.deliveries.get(date_of(today, day)) else 0,
    demand: demand[day],
  })
}

// Returns the date of one of an outlook's near days.
pub fn date_of(today: Date, day: Int) -> Date {
  claim today.plus_days(day) == result and days_between(today, result) == day

  today.plus_days(day) else panic("advise refuses a plan that runs past the end of the calendar")
}

// The old module forecasts by weekday, so if a whole week has no demand, no later day has any.
fn never_sells(outlook: Outlook) -> Bool {
  outlook.days.size >= 7 and outlook.days.all(day => day.demand == 0)
}

// Whether the item keeps a safety stock and has a week or more with no demand, and the far days are
// those of all its later deliveries, in order.
spec fn skips_only_idle_days(outlook: Outlook, item: Item, today: Date) -> Bool {
  near_days = outlook.near_days()
  outlook.safety_stock > 0
    and near_days >= 7
    and every expected in outlook.days { expected.demand == 0 }
    and has_every_delivery(outlook, item, today)
    and every at, date in outlook.far_dates {
      days_between(today, date) >= near_days
        and item.deliveries.get(date) == outlook.days[near_days + at].due
        and every earlier in 0..at {
          days_between(today, outlook.far_dates[earlier]) < days_between(today, date)
        }
    }
}

fn with_far_deliveries(near: Outlook, item: Item, today: Date) -> Outlook {
  proved require describes(near, item, today) and near.far_dates.is_empty()
  proved require near.safety_stock > 0 and never_sells(near)
  claim describes(result, item, today) and has_every_delivery(result, item, today)
  claim result.planned_days == near.planned_days and result.safety_stock == near.safety_stock
  claim result.days[..result.near_days()] == near.days

  far_dates =
    item.deliveries.keys().filter(due => days_between(today, due) >= near.days.size).sorted()
  far_days = far_dates.map(due => Day { due: item.deliveries[due], demand: 0 })
  Outlook { ..near, days: near.days + far_days, far_dates }
}
