// Works out one item's order on the calendar, from the old module's forecast.
part proofs/advice

import time { Date, days_between }
import ./deliveries { Delivery, lists_overdue, overdue_deliveries }
import ./items { Item }
import ./old_module { OldModule, PythonDate }
import ./ordering {
  Choice, choose, first_misfits_on, fits, fits_for_good, fits_on, has_true_figures,
  is_cut_only_to_fit, is_permitted, is_settled, sells_by_end,
}
import ./projection { Day, Outlook, extends, project, shortage_in, shortage_on, stock_on }
import ./safety_stock { SafetyStock, comes_to }
import ./units { Units }

// The days from today's order to the next one.
pub type ReviewDays = Int where it >= 1

pub data Shortage { date: Date, units: Units }

pub data Advice {
  outlook: Outlook,
  old_quantity: Int,
  choice: Choice,
  shortages_without_order: List<Shortage>,
  shortages_with_order: List<Shortage>,
  overdue: List<Delivery>,  // the deliveries that the outlook doesn't count, oldest first
}

pub data PastEndOfCalendar {}

const last_date = Date { year: 9999, month: 12, day: 31 }

// Whether the outlook has the item's own figures, with each delivery on the day that it's due.
spec fn describes(outlook: Outlook, item: Item, today: Date) -> Bool {
  outlook.on_hand == item.on_hand
    and outlook.lead_days == item.lead_days
    and every day in 0..outlook.near_days() {
      today.plus_days(day) is some(date)
        and outlook.days[day].due == (item.deliveries.get(date) else 0)
    }
    and (outlook.far_dates.is_empty() or skips_only_idle_days(outlook, item, today))
}

// Whether the item keeps a safety stock and has a week or more with no demand, and the far days are
// those of all its later deliveries, in order.
spec fn skips_only_idle_days(outlook: Outlook, item: Item, today: Date) -> Bool {
  near_days = outlook.near_days()
  outlook.safety_stock > 0
    and near_days >= 7
    and every expected in outlook.days { expected.demand == 0 }
    and has_every_delivery(outlook, item, today)
    and every at, date in outlook.far_dates {
      days_between(today, date) >= near_days
        and item.deliveries.get(date) == outlook.days[near_days + at].due
        and every earlier in 0..at {
          days_between(today, outlook.far_dates[earlier]) < days_between(today, date)
        }
    }
}

spec fn has_every_delivery(outlook: Outlook, item: Item, today: Date) -> Bool {
  every date, _ in item.deliveries {
    days_between(today, date) < outlook.near_days() or outlook.far_dates.has(date)
  }
}

spec fn is_listed(shortages: [Shortage], today: Date, day: Int) -> Bool {
  any shortage in shortages { days_between(today, shortage.date) == day }
}

// Whether these are the days in `from..to` that an order of `ordered` leaves short, in order.
pub spec fn lists_shortages_in(
  shortages: [Shortage],
  outlook: Outlook,
  ordered: Int,
  today: Date,
  from: Int,
  to: Int,
) -> Bool {
  every day in from..to {
    if shortage_on(outlook, ordered, day) > 0 { is_listed(shortages, today, day) }
  }
    and every shortage in shortages {
      day = days_between(today, shortage.date)
      from <= day < to and 0 < shortage.units == shortage_on(outlook, ordered, day)
    }
    and every at, shortage in shortages {
      every earlier in 0..at {
        days_between(today, shortages[earlier].date) < days_between(today, shortage.date)
      }
    }
}

// The same for the whole plan, with the total.
spec fn lists_shortages(
  shortages: [Shortage],
  outlook: Outlook,
  ordered: Int,
  today: Date,
) -> Bool {
  lists_shortages_in(shortages, outlook, ordered, today, 0, outlook.planned_days)
    and shortages.sum(shortage => shortage.units)
      == shortage_in(outlook, ordered, 0, outlook.planned_days)
}

// What the reasons and the report rely on.
pub spec fn is_advice_for(advice: Advice, item: Item, today: Date) -> Bool {
  Advice { outlook, choice, .. } = advice
  describes(outlook, item, today)
    and (has_every_delivery(outlook, item, today) or is_settled(choice, outlook))
    and is_permitted(outlook, item.terms, choice.quantity)
    and has_true_figures(choice, outlook, item.terms)
    and is_cut_only_to_fit(choice, item.terms)
    and lists_shortages(advice.shortages_without_order, outlook, 0, today)
    and lists_shortages(advice.shortages_with_order, outlook, choice.quantity, today)
    and lists_overdue(advice.overdue, item, today)
}

// Where the outlook stops makes no difference. However much further the item is followed, with all
// its deliveries and whatever is sold then, the same orders fit, up to the one that's wanted.
pub proof fn later_days_change_nothing(advice: Advice, item: Item, today: Date, longer: Outlook) {
  require is_advice_for(advice, item, today)
  require advice.outlook.far_dates.is_empty() and longer.far_dates.is_empty()
  require describes(longer, item, today) and extends(longer, advice.outlook)

  claim fits(longer, item.terms, advice.choice.quantity)
  claim every ordered: Units {
    if fits(longer, item.terms, ordered) { fits(advice.outlook, item.terms, ordered) }
  }

  claim every ordered: Units {
    if ordered <= min(advice.choice.wanted, advice.choice.room) {
      fits(longer, item.terms, ordered)
    }
  }

  prove every ordered: Units {
    if ordered <= min(advice.choice.wanted, advice.choice.room) {
      fits(longer, item.terms, ordered)
    }
  } by {
    fits_for_good(longer, advice.outlook, item.terms, ordered)
  }
}

// Nor do the days that are skipped for an item that never sells. An order that fits without them
// fits with them, whatever is sold then. If nothing is, an order that doesn't fit first fails to on
// the same date.
pub proof fn skipped_days_change_nothing(
  daily: Outlook,
  outlook: Outlook,
  item: Item,
  today: Date,
  ordered: Units,
) {
  require fills_in(daily, outlook, item, today)

  claim if fits(outlook, item.terms, ordered) { fits(daily, item.terms, ordered) }
  claim every at in 0..outlook.days.size {
    if has_no_demand(daily) and first_misfits_on(outlook, item.terms, ordered, at) {
      distance(outlook, today, at) < daily.days.size
        and first_misfits_on(daily, item.terms, ordered, distance(outlook, today, at))
    }
  } by {
    is_kept(daily, outlook, item, today, at)
    spec day = distance(outlook, today, at)
    fits_as_on_last_kept(daily, outlook, item, today, ordered, day)
    prove every past in 0..day {
      if first_misfits_on(outlook, item.terms, ordered, at) {
        fits_on(daily, item.terms, ordered, past)
      }
    } by {
      fits_as_on_last_kept(daily, outlook, item, today, ordered, past)
    }
  }

  prove every day in 0..daily.days.size {
    if fits(outlook, item.terms, ordered) { fits_on(daily, item.terms, ordered, day) }
  } by {
    fits_as_on_last_kept(daily, outlook, item, today, ordered, day)
  }
}

pub fn advise(
  item: Item,
  today: PythonDate,
  review_days: ReviewDays,
  default_safety_stock: SafetyStock? = none,
) -> Advice {
  claim if succeeds {
    is_advice_for(result, item, today)
      and result.outlook.planned_days == item.lead_days + review_days
      and result.choice == choose(result.outlook, item.terms)
  }

  // The safety stock is the item's own, or else the default, or else none.
  claim if succeeds {
    given = item.safety_stock else default_safety_stock else :units(0)
    comes_to(given, item.sales, today, item.lead_days + review_days, result.outlook.safety_stock)
  }

  // A shortage that no permitted order can prevent is always reported.
  claim if succeeds {
    every day in 0..result.outlook.planned_days {
      is_listed(result.shortages_with_order, today, day) or any ordered: Units {
        is_permitted(result.outlook, item.terms, ordered)
          and shortage_on(result.outlook, ordered, day) == 0
      }
    }
  }

  // The forecast and the old suggestion are the old module's own.
  claim if succeeds {
    any OldModule.forecast(sales, first_day, _) returned answer {
      identical(sales, item.sales)
        and first_day == today
        and answer == result.outlook.days[..result.outlook.near_days()].map(day => day.demand)
    }
  }

  claim if succeeds {
    any OldModule.suggest_order(planned, on_hand, due) returned answer {
      planned == result.outlook.days[..result.outlook.planned_days].map(day => day.demand)
        and on_hand == item.on_hand
        and due == item.deliveries.values()
        and answer == result.old_quantity
    }
  }

  // No item is refused without cause.
  claim fails
    == (days_between(today, last_date) < item.lead_days + review_days - 1
      or OldModule.forecast failed _
      or OldModule.suggest_order failed _)

  planned_days = item.lead_days.checked_add(review_days) else fail PastEndOfCalendar {}
  if today.plus_days(planned_days - 1) is none { fail PastEndOfCalendar {} }

  given = item.safety_stock else default_safety_stock else :units(0)
  outlook = look_ahead(item, today, planned_days, given.in_units(item.sales, today, planned_days))
  demand = outlook.days[..planned_days].map(day => day.demand)
  old_quantity = OldModule.suggest_order(demand, item.on_hand, item.deliveries.values())

  choice = choose(outlook, item.terms)
  shortages_without_order = shortages(outlook, 0, today)
  shortages_with_order = shortages(outlook, choice.quantity, today)
  overdue = overdue_deliveries(item, today)
  Advice { outlook, old_quantity, choice, shortages_without_order, shortages_with_order, overdue }
}

// The order has to leave room for the deliveries that are due after the plan, but only until it has
// been sold. One may be dated centuries away, so this looks twice as far each time, until then.
// The safety stock of an item that never sells is never sold, so that skips to its deliveries.
fn look_ahead(item: Item, today: PythonDate, planned_days: Size, safety_stock: Size) -> Outlook {
  require item.lead_days < planned_days
  claim if succeeds {
    describes(result, item, today)
      and result.planned_days == planned_days
      and result.safety_stock == safety_stock
      and (has_every_delivery(result, item, today)
        or is_settled(choose(result, item.terms), result))
  }

  claim if succeeds {
    any OldModule.forecast(sales, first_day, _) returned answer {
      identical(sales, item.sales)
        and first_day == today
        and answer == result.days[..result.near_days()].map(day => day.demand)
    }
  }

  claim fails == OldModule.forecast failed _

  most_days = days_with_every_delivery(item, today, planned_days)
  var days_ahead = planned_days
  loop {
    days_ahead = min(2 * days_ahead, most_days)
    days = expected_days(item, today, OldModule.forecast(item.sales, today, days_ahead))
    outlook = Outlook {
      on_hand: item.on_hand,
      days,
      lead_days: item.lead_days,
      planned_days,
      safety_stock,
    }

    if days_ahead == most_days { return outlook }

    choice = choose(outlook, item.terms)
    if sells_by_end(outlook, min(choice.wanted, choice.room)) { return outlook }
    if never_sells(outlook) { return with_far_deliveries(outlook, item, today) }
  }
}

// The old module forecasts by weekday, so if a whole week has no demand, no later day has any.
fn never_sells(outlook: Outlook) -> Bool {
  outlook.days.size >= 7 and outlook.days.all(day => day.demand == 0)
}

fn with_far_deliveries(near: Outlook, item: Item, today: Date) -> Outlook {
  proved require describes(near, item, today) and near.far_dates.is_empty()
  proved require near.safety_stock > 0 and never_sells(near)
  claim describes(result, item, today) and has_every_delivery(result, item, today)
  claim result.planned_days == near.planned_days and result.safety_stock == near.safety_stock
  claim result.days[..result.near_days()] == near.days

  far_dates =
    item.deliveries.keys().filter(due => days_between(today, due) >= near.days.size).sorted()
  far_days = far_dates.map(due => Day { due: item.deliveries[due], demand: 0 })
  Outlook { ..near, days: near.days + far_days, far_dates }
}

fn days_with_every_delivery(item: Item, today: Date, planned_days: Size) -> Size {
  claim result >= planned_days
  claim every date, _ in item.deliveries { days_between(today, date) < result }
  claim result == planned_days
    or any date, _ in item.deliveries { days_between(today, date) == result - 1 }

  var days = planned_days
  for date, _ in item.deliveries { days = max(days, days_between(today, date) + 1) }
  days
}

// An overdue delivery falls on none of these days, so it counts for nothing.
fn expected_days(item: Item, today: Date, demand: [Units]) -> List<Day> {
  claim result.size == demand.size
  claim every day, expected in result {
    expected.demand == demand[day]
      and today.plus_days(day) is some(date)
      and expected.due == (item.deliveries.get(date) else 0)
  }

  List.filled_by(demand.size, day => Day {
    due: item.deliveries.get(date_of(today, day)) else 0,
    demand: demand[day],
  })
}

fn shortages(outlook: Outlook, ordered: Units, today: Date) -> List<Shortage> {
  claim lists_shortages(result, outlook, ordered, today)

  outcomes = project(outlook, ordered)
  var found = List<Shortage>()
  for day in 0..outlook.planned_days {
    // All that's been found is on earlier days, which keeps the list in order.
    invariant every shortage in found {
      past = days_between(today, shortage.date)
      0 <= past < day and 0 < shortage.units == shortage_on(outlook, ordered, past)
    }

    invariant found.sum(shortage => shortage.units) == shortage_in(outlook, ordered, 0, day)

    units = outcomes[day].shortage
    if units > 0 { found.push(Shortage { date: date_of(today, day), units }) }
  }

  found
}

// Returns the date of one of an outlook's near days.
pub fn date_of(today: Date, day: Int) -> Date {
  claim today.plus_days(day) == result and days_between(today, result) == day

  today.plus_days(day) else panic("advise refuses a plan that runs past the end of the calendar")
}
