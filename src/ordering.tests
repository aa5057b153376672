import ./projection { Day }

// Five units are wanted each day. An order comes on day 2, and is planned to last through day 5.
fn five_a_day(on_hand: Units, due: [Units] = [0, 0, 0, 0, 0, 0]) -> Outlook {
  days = due.map(units => Day { due: units, demand: 5 })
  Outlook { on_hand, days, lead_days: 2, planned_days: 6 }
}

fn terms(pack_size: PackSize = 1, minimum: Units = 0, shelf_space: Units = 100) -> Terms {
  Terms { pack_size, minimum, shelf_space }
}

test "nothing is ordered when the stock lasts, whatever the minimum" {
  expect choose(five_a_day(30), terms(minimum: 50)).quantity == 0
}

test "nothing is bought for the days before the order comes" {
  expect choose(five_a_day(0), terms()).quantity == 20
}

test "an order bridges the gap before a late delivery" {
  expect choose(five_a_day(10, [0, 0, 0, 0, 50, 0]), terms()).quantity == 10
}

test "an order is raised to the minimum, and then to whole packs" {
  expect choose(five_a_day(29), terms(pack_size: 6)).quantity == 6
  expect choose(five_a_day(29), terms(pack_size: 6, minimum: 24)).quantity == 24
  expect choose(five_a_day(29), terms(pack_size: 6, minimum: 25)).quantity == 30
}

test "an order is cut to the whole packs that fit" {
  expect choose(five_a_day(12), terms(pack_size: 6, shelf_space: 20)).quantity == 18
  expect choose(five_a_day(12), terms(pack_size: 6, shelf_space: 19)).quantity == 12
}

test "nothing is ordered when the minimum doesn't fit" {
  expect choose(five_a_day(10), terms(minimum: 30, shelf_space: 29)).quantity == 0
}

test "an order leaves room for a delivery that's due after the plan" {
  outlook = five_a_day(10, [0, 0, 0, 0, 0, 0, 0, 90])
  expect choose(outlook, terms(minimum: 35)).quantity == 35
  expect choose(outlook, terms(minimum: 36)).quantity == 0
}

test "a delivery that's too large doesn't forbid an order that's gone before it comes" {
  outlook = five_a_day(10, [0, 0, 0, 0, 500, 0])
  expect choose(outlook, terms(pack_size: 5)).quantity == 10
  expect choose(outlook, terms(pack_size: 6)).quantity == 6
}

fn keeping(safety_stock: Size, outlook: Outlook) -> Outlook { Outlook { ..outlook, safety_stock } }

test "an order keeps the safety stock to the last day's close, and no more" {
  expect choose(keeping(7, five_a_day(0)), terms()).quantity == 27
  expect choose(keeping(7, five_a_day(36)), terms()).quantity == 1
  expect choose(keeping(7, five_a_day(37)), terms(minimum: 50)).quantity == 0
}

test "an order keeps the safety stock until a late delivery" {
  expect choose(keeping(7, five_a_day(19, [0, 0, 0, 0, 50, 0])), terms()).quantity == 8
}

test "nothing is ordered for a passing dip, unless the last day closes too low" {
  expect choose(keeping(7, five_a_day(20, [0, 0, 0, 0, 17, 0])), terms()).quantity == 0
  expect choose(keeping(7, five_a_day(20, [0, 0, 0, 0, 16, 0])), terms()).quantity == 7
}

test "a shortage before the order could come doesn't stop a dip from being a passing one" {
  expect choose(keeping(7, five_a_day(0, [0, 0, 5, 50, 0, 0])), terms()).quantity == 0
}

test "the shelf and later deliveries win over the safety stock" {
  expect choose(keeping(7, five_a_day(10)), terms(pack_size: 3, shelf_space: 26)).quantity == 24
  expect choose(keeping(20, five_a_day(10, [0, 0, 0, 0, 0, 0, 0, 90])), terms()).quantity == 35
}
