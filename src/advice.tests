import glue
import ./helpers { Few, advice_for, on_day, steady_item }
import ./ordering { Terms }

fn short(day: Int, units: Units) -> Shortage { Shortage { date: on_day(day), units } }

test "the two formulas agree when no date, pack or limit matters" {
  advice = advice_for(steady_item(12, [(1, 6)]))
  expect advice.old_quantity == 12 and advice.choice.quantity == 12
  expect advice.shortages_without_order == [short(3, 2), short(4, 5), short(5, 5)]
  expect advice.shortages_with_order == []
}

test "a late delivery hides a shortage from the old formula" {
  advice = advice_for(steady_item(12, [(4, 50)]))
  expect advice.old_quantity == 0 and advice.choice.quantity == 8
  expect advice.shortages_without_order == [short(2, 3), short(3, 5)]
}

test "a delivery that's due today counts, and an overdue one doesn't" {
  expect advice_for(steady_item(0, [(0, 30)])).shortages_without_order == []
  overdue = advice_for(steady_item(0, [(-1, 30)]))
  expect overdue.old_quantity == 0 and overdue.choice.quantity == 20
  expect overdue.shortages_with_order == [short(0, 5), short(1, 5)]
}

test "a shelf that's too small leaves a shortage" {
  advice = advice_for(steady_item(10, terms: Terms { pack_size: 6, minimum: 0, shelf_space: 17 }))
  expect advice.choice.quantity == 12
  expect advice.shortages_with_order == [short(4, 3), short(5, 5)]
}

test "a delivery after the plan takes shelf space, but days after the plan aren't reported" {
  terms = Terms { pack_size: 50, minimum: 0, shelf_space: 100 }
  expect advice_for(steady_item(25, [(12, 100)], terms)).choice.quantity == 0
  advice = advice_for(steady_item(25, [(40, 100)], terms))
  expect advice.choice.quantity == 50 and advice.shortages_with_order == []
  expect advice.old_quantity == 0
}

fn days_forecast() -> Int { OldModule.forecast.calls.sum(call => call.args.days) }

test "a far-off delivery takes shelf space for as long as any of the order is left" {
  // The order comes on day 2, and its last five units are sold on day 201.
  terms = Terms { pack_size: 1000, minimum: 0, shelf_space: 1000 }
  expect advice_for(steady_item(10, [(201, 1000), (9000, 1)], terms)).choice.room == 995
  expect advice_for(steady_item(10, [(202, 1000), (9000, 1)], terms)).choice.quantity == 1000
}

test "a delivery with a placeholder date isn't followed to the year 9999" {
  var item = steady_item(10)
  item.deliveries[last_date] = 50
  expect advice_for(item).choice.quantity == 20
  expect days_forecast() <= 31
}

test "a safety stock that never sells leaves room for every delivery, without following each day" {
  var item = steady_item(1, [(-1, 50), (9000, 30), (40, 20)])
  item.sales = Map()
  item.safety_stock = :units(60)
  item.deliveries[last_date] = 7
  expect advice_for(item).choice.quantity == 42
  expect days_forecast() <= 31
}

test "an item that sells once in four weeks isn't taken for one that never sells" {
  var item = Item { ..steady_item(0, [(900, 100)]), lead_days: 0, safety_stock: :units(20) }
  item.sales = Map.of_pairs([(on_day(each(-28..0)), 1)])
  expect advise(item, on_day(0), review_days: 1).choice.quantity >= 20
}

type Small = Int where 0 <= it <= 40

// The work for an item grows with the days that are forecast. Once all its stock could have been
// sold, no later day can matter, and for an item that doesn't sell, none after the plan can.
test "the work depends on how long the stock lasts, and not on when deliveries are due" (
  sold_a_day: Small,
  on_hand: Small,
  deliveries: Few<(Date, Small)>,
  minimum: Small,
  shelf_space: Units,
  safety_stock: Small?,
) {
  var item = steady_item(on_hand, terms: Terms { pack_size: 1, minimum, shelf_space })
  for day in -28..0 { item.sales[on_day(day)] = sold_a_day }
  for (due, units) in deliveries { item.deliveries[due] = units }
  if safety_stock is some(units) { item.safety_stock = :units(units) }

  advice = advice_for(item)
  stock = on_hand + item.deliveries.values().sum() + advice.choice.wanted
  days_to_sell = if sold_a_day == 0 { 0 } else { stock.ceil_div(sold_a_day) }
  expect days_forecast() <= 4 * (advice.outlook.planned_days + days_to_sell)
}

test "a shortage just after the plan is reported on the day of the next order" {
  item = steady_item(30, terms: Terms { pack_size: 1, minimum: 50, shelf_space: 40 })
  expect advice_for(item).shortages_with_order == []

  var later = Item { ..item, on_hand: 10 }
  for day in 0..4 { later.sales[on_day(day)] = 5 }
  expect advise(later, on_day(4), review_days: 4).shortages_with_order.first() == short(6, 5)
}

// If the delivery turns up now, the shelf is overfilled, as the report warns.
test "an overdue delivery takes no shelf space until it has a new date" {
  terms = Terms { pack_size: 1, minimum: 0, shelf_space: 30 }
  expect advice_for(steady_item(10, [(-1, 30)], terms)).choice.quantity == 20
  expect advice_for(steady_item(10, [(2, 30)], terms)).choice.quantity == 0
}

test "a plan may end on the calendar's last day, and no later" {
  today = Date { year: 9999, month: 12, day: 26 }
  expect advise(steady_item(0), today, 4).choice.quantity == 0
  expect advise(steady_item(0), today, each(5, 1 << 56, Int.max_value())) fails PastEndOfCalendar {}
}

test "the old module's answers are used as they are, even if they disagree with the sales" {
  OldModule.forecast.answer_next([0, 9, 0, 4, 0, 1, 70])
  OldModule.suggest_order.answer_next(123)
  advice = advice_for(steady_item(10, [(6, 2), (-1, 3)]))
  expect advice.old_quantity == 123 and advice.choice.quantity == 4

  asked = OldModule.suggest_order.calls[0].args
  expect asked.demand == [0, 9, 0, 4, 0, 1] and asked.on_hand == 10 and asked.outstanding == [2, 3]
}

test "there's no advice if the old module fails" {
  error = glue.LibraryError { message: "broken" }
  if each(true, false) {
    OldModule.forecast.answer_next(error)
  } else {
    OldModule.suggest_order.answer_next(error)
  }

  expect advice_for(steady_item(0)) fails glue.LibraryError { message: "broken" }
}
