// Four days that each want 5 units, with 7 on hand and 20 due on day 3.
fn late_delivery() -> Outlook {
  days = [0, 0, 0, 20].map(due => Day { due, demand: 5 })
  Outlook { on_hand: 7, days, lead_days: 2, planned_days: 4 }
}

test "a delivery doesn't make up for the days before it" {
  outcomes = project(late_delivery(), 0)
  expect outcomes.map(outcome => outcome.stock) == [7, 2, 0, 20]
  expect outcomes.map(outcome => outcome.shortage) == [0, 3, 5, 0]
}

test "an order helps from the morning that it comes, and no sooner" {
  outcomes = project(late_delivery(), 6)
  expect outcomes.map(outcome => outcome.stock) == [7, 2, 6, 21]
  expect outcomes.map(outcome => outcome.shortage) == [0, 3, 0, 0]
}

test "selling the last unit isn't a shortage" {
  outlook = Outlook { on_hand: 5, days: [Day { due: 0, demand: 5 }], lead_days: 0, planned_days: 1 }
  expect project(outlook, 0) == [Outcome { stock: 5, shortage: 0 }]
}
