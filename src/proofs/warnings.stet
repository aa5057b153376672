// Why a summary's cause is true, and why a part of the list of shortages is enough to sum up a part
// of the plan.
part of warnings

spec fn lists_shortages_with_order(
  shortages: [Shortage],
  advice: Advice,
  today: Date,
  from: Int,
  to: Int,
) -> Bool {
  lists_shortages_in(shortages, advice.outlook, advice.choice.quantity, today, from, to)
}

proof fn short_after_arrival_means_full(advice: Advice, item: Item, today: Date) {
  require is_advice_for(advice, item, today)
  claim lasts(advice.outlook, advice.choice.quantity) or is_largest_permitted(advice, item.terms)
}

proof fn low_means_full_or_passing(advice: Advice, item: Item, today: Date) {
  require is_advice_for(advice, item, today) and runs_low(advice)
  claim (advice.choice.target == 0) == needs_no_order(advice.outlook)
  claim if advice.choice.target == 0 {
    advice.choice.quantity == 0
  } else {
    is_largest_permitted(advice, item.terms)
  }
}

proof fn only_a_delivery_restores(outlook: Outlook, low: Int, later: Int) {
  require 0 <= low <= later < outlook.days.size
  claim close_on(outlook, 0, later) <= close_on(outlook, 0, low)
    or any day in low + 1..later + 1 { outlook.days[day].due > 0 }

  if low < later { only_a_delivery_restores(outlook, low, later - 1) }
}

proof fn summary_is_true(shortages: [Shortage], advice: Advice, today: Date, from: Int, to: Int) {
  require from <= to and lists_shortages_with_order(shortages, advice, today, from, to)
  claim shortages.sum(shortage => shortage.units)
    == shortage_in(advice.outlook, advice.choice.quantity, from, to)
  claim shortages.size == range_list(from, to)
    .count(day => shortage_on(advice.outlook, advice.choice.quantity, day) > 0)
  decreases to - from

  if from < to {
    if shortages.last() is some(last) and days_between(today, last.date) == to - 1 {
      summary_is_true(shortages[..shortages.size - 1], advice, today, from, to - 1)
    } else {
      summary_is_true(shortages, advice, today, from, to - 1)
    }
  }
}
