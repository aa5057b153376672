// Finds the mornings on which a delivery overfills the shelf, or overdue ones could.
import time { Date, days_between }
import ../advice { Advice }
import ../deliveries { lists_overdue, overdue_units }
import ../horizon { date_of }
import ../items { Item }
import ../projection { project, stock_on }

// A morning's stock is `excess` above the shelf space, with the `units_due` that come that day.
pub data Overfill { date: Date, excess: Int, units_due: Int }

// How far a morning's stock is above the shelf space, with the new order.
pub spec fn excess_on(item: Item, advice: Advice, day: Int) -> Int {
  stock_on(advice.outlook, advice.choice.quantity, day) - item.terms.shelf_space
}

// Whether these are the date and the figures of a planned day that a delivery leaves overfull.
pub spec fn is_overfill(full: Overfill, item: Item, advice: Advice, today: Date) -> Bool {
  day = days_between(today, full.date)
  0 <= day < advice.outlook.planned_days
    and 0 < full.units_due == advice.outlook.days[day].due
    and 0 < full.excess == excess_on(item, advice, day)
}

pub fn overfills(item: Item, advice: Advice, today: Date) -> List<Overfill> {
  claim every full in result { is_overfill(full, item, advice, today) }
  claim every day in 0..advice.outlook.planned_days {
    if advice.outlook.days[day].due > 0 and excess_on(item, advice, day) > 0 {
      any full in result { days_between(today, full.date) == day }
    }
  }

  outlook = advice.outlook
  outcomes = project(outlook, advice.choice.quantity)
  var found = List<Overfill>()
  for day in 0..outlook.planned_days {
    units_due = outlook.days[day].due
    excess = outcomes[day].stock - item.terms.shelf_space
    if units_due > 0 and excess > 0 {
      found.push(Overfill { date: date_of(today, day), excess, units_due })
    }
  }

  found
}

// A morning's stock would be `excess` above the shelf space, if all that's overdue had come by
// then.
pub data OverdueOverfill { date: Date, excess: Int }

// Whether nothing is overdue, or all of it would fit on any morning of the plan.
pub spec fn overdue_fits(item: Item, advice: Advice, today: Date) -> Bool {
  overdue_units(item, today) == 0 or every day in 0..advice.outlook.planned_days {
    excess_on(item, advice, day) + overdue_units(item, today) <= 0
  }
}

// Whether this is all that's overdue, added to the earliest of the plan's fullest mornings.
pub spec fn is_worst_overfill(
  full: OverdueOverfill,
  item: Item,
  advice: Advice,
  today: Date,
) -> Bool {
  fullest = days_between(today, full.date)
  0 <= fullest < advice.outlook.planned_days
    and full.excess == excess_on(item, advice, fullest) + overdue_units(item, today)
    and every day in 0..fullest {
      excess_on(item, advice, day) < excess_on(item, advice, fullest)
    }
    and every day in fullest..advice.outlook.planned_days {
      excess_on(item, advice, day) <= excess_on(item, advice, fullest)
    }
}

pub fn overdue_overfill(item: Item, advice: Advice, today: Date) -> OverdueOverfill? {
  proved require lists_overdue(advice.overdue, item, today)
  claim (result is none) == overdue_fits(item, advice, today)
  claim if result is some(full) { is_worst_overfill(full, item, advice, today) }

  units = advice.overdue.sum(delivery => delivery.units)
  if units == 0 { return none }

  outcomes = project(advice.outlook, advice.choice.quantity)
  var fullest = 0
  for day in 1..advice.outlook.planned_days {
    if outcomes[day].stock > outcomes[fullest].stock { fullest = day }
  }

  excess = outcomes[fullest].stock + units - item.terms.shelf_space
  if excess > 0 { OverdueOverfill { date: date_of(today, fullest), excess } } else { none }
}
