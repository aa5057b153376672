// Works out one item's order on the calendar, from the old module's forecast.
part proofs/advice

import time { Date, days_between }
import ./deliveries { Delivery, lists_overdue, overdue_deliveries }
import ./horizon { date_of, describes, has_every_delivery, look_ahead }
import ./items { Item }
import ./old_module { OldModule, PythonDate }
import ./ordering {
  Choice, choose, fits, fits_for_good, has_true_figures, is_cut_only_to_fit, is_permitted,
  is_settled,
}
import ./projection { Outlook, extends, project, shortage_in, shortage_on }
import ./safety_stock { SafetyStock, comes_to }
import ./units { Units }

// The days from today's order to the next one.
pub type ReviewDays = Int where it >= 1

pub data Shortage { date: Date, units: Units }

pub data Advice {
  outlook: Outlook,
  old_quantity: Int,
  choice: Choice,
  shortages_without_order: List<Shortage>,
  shortages_with_order: List<Shortage>,
  overdue: List<Delivery>,  // the deliveries that the outlook doesn't count, oldest first
}

pub data PastEndOfCalendar {}

const last_date = Date { year: 9999, month: 12, day: 31 }

// What the reasons and the report rely on.
pub spec fn is_advice_for(advice: Advice, item: Item, today: Date) -> Bool {
  Advice { outlook, choice, .. } = advice
  describes(outlook, item, today)
    and (has_every_delivery(outlook, item, today) or is_settled(choice, outlook))
    and is_permitted(outlook, item.terms, choice.quantity)
    and has_true_figures(choice, outlook, item.terms)
    and is_cut_only_to_fit(choice, item.terms)
    and lists_shortages(advice.shortages_without_order, outlook, 0, today)
    and lists_shortages(advice.shortages_with_order, outlook, choice.quantity, today)
    and lists_overdue(advice.overdue, item, today)
}

pub fn advise(
  item: Item,
  today: PythonDate,
  review_days: ReviewDays,
  default_safety_stock: SafetyStock? = none,
) -> Advice {
  claim if succeeds {
    is_advice_for(result, item, today)
      and result.outlook.planned_days == item.lead_days + review_days
      and result.choice == choose(result.outlook, item.terms)
  }

  // The safety stock is the item's own, or else the default, or else none.
  claim if succeeds {
    given = item.safety_stock else default_safety_stock else :units(0)
    comes_to(given, item.sales, today, item.lead_days + review_days, result.outlook.safety_stock)
  }

  // A shortage that no permitted order can prevent is always reported.
  claim if succeeds {
    every day in 0..result.outlook.planned_days {
      is_listed(result.shortages_with_order, today, day) or any ordered: Units {
        is_permitted(result.outlook, item.terms, ordered)
          and shortage_on(result.outlook, ordered, day) == 0
      }
    }
  }

  // The forecast and the old suggestion are the old module's own.
  claim if succeeds {
    any OldModule.forecast(sales, first_day, _) returned answer {
      identical(sales, item.sales)
        and first_day == today
        and answer == result.outlook.days[..result.outlook.near_days()].map(day => day.demand)
    }
  }

  claim if succeeds {
    any OldModule.suggest_order(planned, on_hand, due) returned answer {
      planned == result.outlook.days[..result.outlook.planned_days].map(day => day.demand)
        and on_hand == item.on_hand
        and due == item.deliveries.values()
        and answer == result.old_quantity
    }
  }

  // No item is refused without cause.
  claim fails
    == (days_between(today, last_date) < item.lead_days + review_days - 1
      or OldModule.forecast failed _
      or OldModule.suggest_order failed _)

  planned_days = item.lead_days.checked_add(review_days) else fail PastEndOfCalendar {}
  if today.plus_days(planned_days - 1) is none { fail PastEndOfCalendar {} }

  given = item.safety_stock else default_safety_stock else :units(0)
  outlook = look_ahead(item, today, planned_days, given.in_units(item.sales, today, planned_days))
  demand = outlook.days[..planned_days].map(day => day.demand)
  old_quantity = OldModule.suggest_order(demand, item.on_hand, item.deliveries.values())

  choice = choose(outlook, item.terms)
  shortages_without_order = shortages(outlook, 0, today)
  shortages_with_order = shortages(outlook, choice.quantity, today)
  overdue = overdue_deliveries(item, today)
  Advice { outlook, old_quantity, choice, shortages_without_order, shortages_with_order, overdue }
}

spec fn is_listed(shortages: [Shortage], today: Date, day: Int) -> Bool {
  any shortage in shortages { days_between(today, shortage.date) == day }
}

// Whether these are the days in `from..to` that an order of `ordered` leaves short, in order.
pub spec fn lists_shortages_in(
  shortages: [Shortage],
  outlook: Outlook,
  ordered: Int,
  today: Date,
  from: Int,
  to: Int,
) -> Bool {
  every day in from..to {
    if shortage_on(outlook, ordered, day) > 0 { is_listed(shortages, today, day) }
  }
    and every shortage in shortages {
      day = days_between(today, shortage.date)
      from <= day < to and 0 < shortage.units == shortage_on(outlook, ordered, day)
    }
    and every at, shortage in shortages {
      every earlier in 0..at {
        days_between(today, shortages[earlier].date) < days_between(today, shortage.date)
      }
    }
}

// The same for the whole plan, with the total.
spec fn lists_shortages(
  shortages: [Shortage],
  outlook: Outlook,
  ordered: Int,
  today: Date,
) -> Bool {
  lists_shortages_in(shortages, outlook, ordered, today, 0, outlook.planned_days)
    and shortages.sum(shortage => shortage.units)
      == shortage_in(outlook, ordered, 0, outlook.planned_days)
}

fn shortages(outlook: Outlook, ordered: Units, today: Date) -> List<Shortage> {
  claim lists_shortages(result, outlook, ordered, today)

  outcomes = project(outlook, ordered)
  var found = List<Shortage>()
  for day in 0..outlook.planned_days {
    // All that's been found is on earlier days, which keeps the list in order.
    invariant every shortage in found {
      past = days_between(today, shortage.date)
      0 <= past < day and 0 < shortage.units == shortage_on(outlook, ordered, past)
    }

    invariant found.sum(shortage => shortage.units) == shortage_in(outlook, ordered, 0, day)

    units = outcomes[day].shortage
    if units > 0 { found.push(Shortage { date: date_of(today, day), units }) }
  }

  found
}
