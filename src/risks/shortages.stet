// Sums up the shortages that are left with the new order, for an item's SHORT lines.
import time { Date, days_between }
import ../advice { Advice, Shortage, is_advice_for, lists_shortages_in }
import ../items { Item }
import ../ordering { Terms, lasts }
import ../projection { shortage_in, shortage_on, shortage_splits }
import ./causes { Cause, is_largest_permitted, takes_the_room, what_takes_the_room }

// The short days that have one cause. Some of the days between the first and last may not be short.
pub data ShortageSummary { cause: Cause, units: Int, short_days: Size, first: Date, last: Date }

pub spec fn shortage_spans(summary: ShortageSummary, today: Date, day: Int) -> Bool {
  days_between(today, summary.first) <= day <= days_between(today, summary.last)
}

// Whether the summary has the dates, the number and the total of the short days in `from..to`.
spec fn sums_up_shortages(
  summary: ShortageSummary,
  advice: Advice,
  today: Date,
  from: Int,
  to: Int,
) -> Bool {
  outlook = advice.outlook
  ordered = advice.choice.quantity
  first = days_between(today, summary.first)
  last = days_between(today, summary.last)
  from <= first <= last < to
    and shortage_on(outlook, ordered, first) > 0
    and shortage_on(outlook, ordered, last) > 0
    and every day in from..to {
      shortage_on(outlook, ordered, day) == 0 or first <= day <= last
    }
    and summary.units == shortage_in(outlook, ordered, from, to)
    and summary.short_days
      == range_list(from, to).count(day => shortage_on(outlook, ordered, day) > 0)
}

// Whether a summary's figures and its cause are true. The shelf or a delivery is only blamed if
// there's no room for any larger order that the supplier would accept.
pub spec fn is_true_shortage_summary(
  summary: ShortageSummary,
  advice: Advice,
  terms: Terms,
  today: Date,
) -> Bool {
  outlook = advice.outlook
  if summary.cause is :before_arrival {
    return sums_up_shortages(summary, advice, today, 0, outlook.lead_days)
  }

  sums_up_shortages(summary, advice, today, outlook.lead_days, outlook.planned_days)
    and is_largest_permitted(advice, terms)
    and takes_the_room(summary.cause, advice, terms, today)
}

pub fn shortage_summaries(item: Item, advice: Advice, today: Date) -> List<ShortageSummary> {
  proved require is_advice_for(advice, item, today)
  claim every summary in result { is_true_shortage_summary(summary, advice, item.terms, today) }
  claim every day in 0..advice.outlook.planned_days {
    if shortage_on(advice.outlook, advice.choice.quantity, day) > 0 {
      any summary in result { shortage_spans(summary, today, day) }
    }
  }

  // No shortage is told twice.
  claim result.sum(summary => summary.units)
    == shortage_in(advice.outlook, advice.choice.quantity, 0, advice.outlook.planned_days)

  outlook = advice.outlook
  proof shortage_splits(outlook, advice.choice.quantity, outlook.lead_days, outlook.planned_days)

  // This is why the shelf can be blamed for any shortage after the order's arrival.
  proof short_after_arrival_means_full(advice, item, today)

  var summaries = List<ShortageSummary>()
  if summarize(advice, today, 0, outlook.lead_days, :before_arrival) is some(summary) {
    summaries.push(summary)
  }

  if summarize(advice, today, outlook.lead_days, outlook.planned_days, :shelf_space)
      is some(summary) {
    summaries.push(ShortageSummary { ..summary, cause: what_takes_the_room(item, advice, today) })
  }

  summaries
}

// Sums up the shortages on the days in `from..to`, if there are any.
fn summarize(advice: Advice, today: Date, from: Size, to: Size, cause: Cause) -> ShortageSummary? {
  proved require from <= to <= advice.outlook.planned_days
  proved require lists_shortages_with_order(
    advice.shortages_with_order,
    advice,
    today,
    0,
    advice.outlook.planned_days,
  )
  claim if result is some(summary) {
    summary.cause == cause and sums_up_shortages(summary, advice, today, from, to)
  } else {
    shortage_in(advice.outlook, advice.choice.quantity, from, to) == 0 and every day in from..to {
      shortage_on(advice.outlook, advice.choice.quantity, day) == 0
    }
  }

  shortages =
    advice.shortages_with_order.filter(shortage => from <= days_between(today, shortage.date) < to)
  proof summary_is_true(shortages, advice, today, from, to)
  first = try shortages.first()
  last = try shortages.last()
  units = shortages.sum(shortage => shortage.units)
  ShortageSummary { cause, units, short_days: shortages.size, first: first.date, last: last.date }
}

spec fn lists_shortages_with_order(
  shortages: [Shortage],
  advice: Advice,
  today: Date,
  from: Int,
  to: Int,
) -> Bool {
  lists_shortages_in(shortages, advice.outlook, advice.choice.quantity, today, from, to)
}

proof fn short_after_arrival_means_full(advice: Advice, item: Item, today: Date) {
  require is_advice_for(advice, item, today)
  claim lasts(advice.outlook, advice.choice.quantity) or is_largest_permitted(advice, item.terms)
}

// A part of the list of shortages is enough to sum up that part of the plan.
proof fn summary_is_true(shortages: [Shortage], advice: Advice, today: Date, from: Int, to: Int) {
  require from <= to and lists_shortages_with_order(shortages, advice, today, from, to)
  claim shortages.sum(shortage => shortage.units)
    == shortage_in(advice.outlook, advice.choice.quantity, from, to)
  claim shortages.size == range_list(from, to)
    .count(day => shortage_on(advice.outlook, advice.choice.quantity, day) > 0)
  decreases to - from

  if from < to {
    if shortages.last() is some(last) and days_between(today, last.date) == to - 1 {
      summary_is_true(shortages[..shortages.size - 1], advice, today, from, to - 1)
    } else {
      summary_is_true(shortages, advice, today, from, to - 1)
    }
  }
}
