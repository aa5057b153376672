// Sums up the shortages that are left, low stock and overdue deliveries, for an item's notes.
part proofs/warnings

import time { Date, days_between }
import ./advice { Advice, Shortage, date_of, is_advice_for, lists_shortages_in }
import ./items { Item }
import ./ordering {
  Terms, first_day_without_room, is_permitted, lasts, needs_no_order, runs_out_of_room_on,
}
import ./projection { Outlook, close_on, project, shortage_in, shortage_on, shortage_splits }
import ./units { Units }

pub type Cause =
  | before_arrival
  | shelf_space                              // A larger order wouldn't fit when it arrives.
  | later_delivery(units: Units, due: Date)  // It would, but would then crowd this out.
  | passing_dip                              // The stock is only low until a delivery comes.

// The short days that have one cause. Some of the days between the first and last may not be short.
pub data ShortageSummary { cause: Cause, units: Int, short_days: Size, first: Date, last: Date }

pub spec fn shortage_spans(summary: ShortageSummary, today: Date, day: Int) -> Bool {
  days_between(today, summary.first) <= day <= days_between(today, summary.last)
}

// Whether the summary has the dates, the number and the total of the short days in `from..to`.
spec fn sums_up_shortages(
  summary: ShortageSummary,
  advice: Advice,
  today: Date,
  from: Int,
  to: Int,
) -> Bool {
  outlook = advice.outlook
  ordered = advice.choice.quantity
  first = days_between(today, summary.first)
  last = days_between(today, summary.last)
  from <= first <= last < to
    and shortage_on(outlook, ordered, first) > 0
    and shortage_on(outlook, ordered, last) > 0
    and every day in from..to {
      shortage_on(outlook, ordered, day) == 0 or first <= day <= last
    }
    and summary.units == shortage_in(outlook, ordered, from, to)
    and summary.short_days
      == range_list(from, to).count(day => shortage_on(outlook, ordered, day) > 0)
}

spec fn falls_on(outlook: Outlook, today: Date, day: Int, date: Date) -> Bool {
  if day < outlook.near_days() { return days_between(today, date) == day }
  outlook.far_dates.get(day - outlook.near_days()) == date
}

// Whether the cause says where the next larger order runs out of room: at its own arrival, or at a
// later delivery's.
spec fn takes_the_room(cause: Cause, advice: Advice, terms: Terms, today: Date) -> Bool {
  Advice { outlook, choice, .. } = advice
  match cause {
    :before_arrival | :passing_dip => false
    :shelf_space => runs_out_of_room_on(outlook, terms, choice.quantity, outlook.lead_days)
    :later_delivery(units, due) => any day in outlook.lead_days + 1..outlook.days.size {
      falls_on(outlook, today, day, due)
        and 0 < units == outlook.days[day].due
        and runs_out_of_room_on(outlook, terms, choice.quantity, day)
    }
  }
}

spec fn is_largest_permitted(advice: Advice, terms: Terms) -> Bool {
  every larger: Units {
    if larger > advice.choice.quantity { not is_permitted(advice.outlook, terms, larger) }
  }
}

// Whether a summary's figures and its cause are true. The shelf or a delivery is only blamed if
// there's no room for any larger order that the supplier would accept.
pub spec fn is_true_shortage_summary(
  summary: ShortageSummary,
  advice: Advice,
  terms: Terms,
  today: Date,
) -> Bool {
  outlook = advice.outlook
  if summary.cause is :before_arrival {
    return sums_up_shortages(summary, advice, today, 0, outlook.lead_days)
  }

  sums_up_shortages(summary, advice, today, outlook.lead_days, outlook.planned_days)
    and is_largest_permitted(advice, terms)
    and takes_the_room(summary.cause, advice, terms, today)
}

pub fn shortage_summaries(item: Item, advice: Advice, today: Date) -> List<ShortageSummary> {
  proved require is_advice_for(advice, item, today)
  claim every summary in result { is_true_shortage_summary(summary, advice, item.terms, today) }
  claim every day in 0..advice.outlook.planned_days {
    if shortage_on(advice.outlook, advice.choice.quantity, day) > 0 {
      any summary in result { shortage_spans(summary, today, day) }
    }
  }

  // No shortage is told twice.
  claim result.sum(summary => summary.units)
    == shortage_in(advice.outlook, advice.choice.quantity, 0, advice.outlook.planned_days)

  outlook = advice.outlook
  proof shortage_splits(outlook, advice.choice.quantity, outlook.lead_days, outlook.planned_days)

  // This is why the shelf can be blamed for any shortage after the order's arrival.
  proof short_after_arrival_means_full(advice, item, today)

  var summaries = List<ShortageSummary>()
  if summarize(advice, today, 0, outlook.lead_days, :before_arrival) is some(summary) {
    summaries.push(summary)
  }

  if summarize(advice, today, outlook.lead_days, outlook.planned_days, :shelf_space)
      is some(summary) {
    summaries.push(ShortageSummary { ..summary, cause: what_takes_the_room(item, advice, today) })
  }

  summaries
}

fn what_takes_the_room(item: Item, advice: Advice, today: Date) -> Cause {
  proved require is_largest_permitted(advice, item.terms)
  claim takes_the_room(result, advice, item.terms, today)

  outlook = advice.outlook
  day = first_day_without_room(outlook, item.terms, advice.choice.quantity)
    else panic("an order is only too small if no larger one fits")
  if day == outlook.lead_days { return :shelf_space }
  far = day - outlook.near_days()
  due = if far < 0 { date_of(today, day) } else { outlook.far_dates[far] }
  :later_delivery(outlook.days[day].due, due)
}

// Sums up the shortages on the days in `from..to`, if there are any.
fn summarize(advice: Advice, today: Date, from: Size, to: Size, cause: Cause) -> ShortageSummary? {
  proved require from <= to <= advice.outlook.planned_days
  proved require lists_shortages_with_order(
    advice.shortages_with_order,
    advice,
    today,
    0,
    advice.outlook.planned_days,
  )
  claim if result is some(summary) {
    summary.cause == cause and sums_up_shortages(summary, advice, today, from, to)
  } else {
    shortage_in(advice.outlook, advice.choice.quantity, from, to) == 0 and every day in from..to {
      shortage_on(advice.outlook, advice.choice.quantity, day) == 0
    }
  }

  shortages =
    advice.shortages_with_order.filter(shortage => from <= days_between(today, shortage.date) < to)
  proof summary_is_true(shortages, advice, today, from, to)
  first = try shortages.first()
  last = try shortages.last()
  units = shortages.sum(shortage => shortage.units)
  ShortageSummary { cause, units, short_days: shortages.size, first: first.date, last: last.date }
}

// The lowest close of the watched days, which is under the safety stock.
pub data Low { cause: Cause, close: Int, date: Date }

// Whether any watched day closes under the safety stock with the new order.
pub spec fn runs_low(advice: Advice) -> Bool {
  any day in advice.outlook.lead_days..advice.outlook.planned_days {
    close_on(advice.outlook, advice.choice.quantity, day) < advice.outlook.safety_stock
  }
}

// Whether this is the earliest of the watched days' lowest closes, with a true cause.
pub spec fn is_lowest(low: Low, advice: Advice, terms: Terms, today: Date) -> Bool {
  outlook = advice.outlook
  ordered = advice.choice.quantity
  lowest = days_between(today, low.date)
  outlook.lead_days <= lowest < outlook.planned_days
    and close_on(outlook, ordered, lowest) == low.close < outlook.safety_stock
    and every day in outlook.lead_days..lowest { close_on(outlook, ordered, day) > low.close }
    and every day in lowest..outlook.planned_days { close_on(outlook, ordered, day) >= low.close }
    and if needs_no_order(outlook) {
      low.cause is :passing_dip
        and ordered == 0
        and any day in lowest + 1..outlook.planned_days { outlook.days[day].due > 0 }
    } else {
      is_largest_permitted(advice, terms) and takes_the_room(low.cause, advice, terms, today)
    }
}

pub fn low_stock(item: Item, advice: Advice, today: Date) -> Low? {
  proved require is_advice_for(advice, item, today)
  claim (result is not none) == runs_low(advice)
  claim if result is some(low) { is_lowest(low, advice, item.terms, today) }

  outlook = advice.outlook
  if outlook.safety_stock == 0 { return none }

  outcomes = project(outlook, advice.choice.quantity)
  var lowest: Int = outlook.lead_days, lowest_close: Int = outlook.safety_stock
  for day in outlook.lead_days..outlook.planned_days {
    invariant every past in outlook.lead_days..day {
      close_on(outlook, advice.choice.quantity, past) >= lowest_close
    }

    invariant lowest_close == outlook.safety_stock
      or (outlook.lead_days <= lowest < day
        and close_on(outlook, advice.choice.quantity, lowest) == lowest_close < outlook.safety_stock
        and every past in outlook.lead_days..lowest {
          close_on(outlook, advice.choice.quantity, past) > lowest_close
        })

    close = max(outcomes[day].stock - outlook.days[day].demand, 0)
    if close < lowest_close {
      lowest = day
      lowest_close = close
    }
  }

  if lowest_close == outlook.safety_stock { return none }

  proof low_means_full_or_passing(advice, item, today)
  proof only_a_delivery_restores(outlook, lowest, outlook.planned_days - 1)
  cause: Cause = if advice.choice.target == 0 {
    :passing_dip
  } else {
    what_takes_the_room(item, advice, today)
  }

  Low { cause, close: lowest_close, date: date_of(today, lowest) }
}

pub fn overdue_deliveries(item: Item, today: Date) -> List<Date> {
  claim every due: Date {
    result.has(due) == (item.deliveries.has(due) and days_between(today, due) < 0)
  }

  item.deliveries.keys().filter(due => due < today).sorted()
}
