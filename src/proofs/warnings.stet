// Why a part of the list of shortages is enough to sum up a part of the plan.
part of warnings

spec fn lists(shortages: [Shortage], advice: Advice, today: Date, from: Int, to: Int) -> Bool {
  lists_shortages_in(shortages, advice.outlook, advice.choice.quantity, today, from, to)
}

proof fn short_after_arrival_means_full(advice: Advice, item: Item, today: Date) {
  require is_advice_for(advice, item, today)
  claim lasts(advice.outlook, advice.choice.quantity) or is_largest_permitted(advice, item.terms)
}

proof fn summary_is_true(shortages: [Shortage], advice: Advice, today: Date, from: Int, to: Int) {
  require from <= to and lists(shortages, advice, today, from, to)
  claim shortages.sum(shortage => shortage.units)
    == shortage_in(advice.outlook, advice.choice.quantity, from, to)
  claim shortages.size == range_list(from, to)
    .count(day => shortage_on(advice.outlook, advice.choice.quantity, day) > 0)
  decreases to - from

  if from < to {
    if shortages.last() is some(last) and days_between(today, last.date) == to - 1 {
      summary_is_true(shortages[..shortages.size - 1], advice, today, from, to - 1)
    } else {
      summary_is_true(shortages, advice, today, from, to - 1)
    }
  }
}
