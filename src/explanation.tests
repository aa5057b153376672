import ./helpers { advice_for, on_day, steady_item }
import ./ordering { Terms }

fn steps_for(item: Item) -> List<(Reason, Int)> {
  advice = advice_for(item)
  explain(item, advice, on_day(0)).map(step => (step.reason, step.change))
}

test "every reason can apply to one order" {
  item = steady_item(7, [(9, 4)], Terms { pack_size: 4, minimum: 21, shelf_space: 23 })
  expect steps_for(item) == [
    (:late_deliveries, 4),
    (:before_arrival, -3),
    (:minimum, 1),
    (:whole_packs, 3),
    (:nothing_fits, -24),
  ]

  terms = Terms { pack_size: 4, minimum: 25, shelf_space: 27 }
  expect steps_for(Item { ..item, terms, safety_stock: :units(3) }) == [
    (:late_deliveries, 4),
    (:before_arrival, -3),
    (:safety_stock, 3),
    (:minimum, 2),
    (:whole_packs, 3),
    (:nothing_fits, -28),
  ]
}

test "an order that's cut down blames the shelf" {
  item = steady_item(10, terms: Terms { pack_size: 5, minimum: 0, shelf_space: 17 })
  expect steps_for(item) == [(:shelf_space, -5)]
}

test "an order that stays the same needs no reasons, even if they cancel out" {
  expect steps_for(steady_item(12)) == []
  expect steps_for(steady_item(7, [(9, 3)])) == []
}

test "only deliveries that are overdue or come after the last short day are called late" {
  item = steady_item(7, [(20, 1), (5, 50), (3, 2), (-2, 9)])
  advice = advice_for(item)
  expect late_deliveries(item, advice, on_day(0)) == LateDeliveries {
    overdue: [Delivery { due: on_day(-2), units: 9 }],
    later: [Delivery { due: on_day(5), units: 50 }, Delivery { due: on_day(20), units: 1 }],
  }
}
