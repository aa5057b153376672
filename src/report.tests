import ./helpers { Few, advice_for, on_day, steady_item }
import ./ordering { Terms }
import ./units { Units, max_units }

fn printed_report(item: Item) -> Text {
  complete_sales = SalesDates { earliest: on_day(-28), latest: on_day(-1), latest_future: none }
  var report = Report.new(on_day(0), complete_sales)
  report.add(item, advice_for(item))
  report.text()
}

// Returns the printed lines below the item's name.
fn printed_notes(item: Item) -> List<Text> {
  text = printed_report(item)
  notes = text.cut_text("\n\ntape\n").1 else return []
  notes.lines().map(line => "{line.trim()}")
}

test "an item that's in order has no notes" { expect printed_notes(steady_item(12)) == [] }

test "every overdue delivery is pointed out, oldest first, and one that's due today isn't" {
  expect printed_notes(steady_item(50, [(-1, 7), (0, 8), (-30, 9), (-2, 6)])) == [
    "OVERDUE: 9 due on 2026-12-07, not counted until it has a new date.",
    "OVERDUE: 6 due on 2027-01-04, not counted until it has a new date.",
    "OVERDUE: 7 due on 2027-01-05, not counted until it has a new date.",
  ]
}

test "every late delivery is named, and one that's in time isn't" {
  expect printed_notes(steady_item(10, [(9, 3), (3, 1), (7, 2)])) == [
    "Changed from 14 to 19:",
    "+5 for demand that comes before these deliveries: 2 due on 2027-01-13, 3 due on 2027-01-15",
  ]
}

type Small = Int where 1 <= it <= 12
type DueDay = Int where -3 <= it <= 8

// Returns the dates that the notes list after `words`.
fn dates_after(words: Str, notes: [Text]) -> List<Text> {
  line = notes.first_where(note => note.contains(words)) else return []
  rest = line.cut_text(words).1 else panic("the line has the words")
  rest.cut(';').0.split(',').map(delivery => "{delivery.last_bytes(10)}")
}

test "whatever a reason says of a delivery's date is true" (
  on_hand: Small,
  deliveries: Few<(DueDay, Small)>,
) {
  notes = printed_notes(steady_item(on_hand, deliveries.map(((day, units)) => (day, units))))
  for due in dates_after("what's overdue: ", notes) { expect due < "{on_day(0)}" }
  for due in dates_after("before these deliveries: ", notes) { expect due > "{on_day(0)}" }
}

test "the room on the shelf leaves out what's already there" {
  cut_down = steady_item(12, terms: Terms { pack_size: 1, minimum: 0, shelf_space: 19 })
  expect printed_notes(cut_down) == [
    "Changed from 18 to 17:",
    "-1 to fit the shelf, which has room for 17",
    "SHORT by 1 on 2027-01-11. The shelf has no room for a larger order.",
  ]

  nothing_fits = steady_item(12, terms: Terms { pack_size: 1, minimum: 18, shelf_space: 19 })
  expect printed_notes(nothing_fits) == [
    "Changed from 18 to 0:",
    "-18 since the shelf has room for 17, less than the supplier will sell",
    "SHORT by 18 on 4 days from 2027-01-08 to 2027-01-11. The shelf has no room for a larger order.",
  ]
}

test "a day between two short ones isn't counted as short" {
  item = steady_item(12, [(3, 5)], Terms { pack_size: 1, minimum: 30, shelf_space: 20 })
  expect printed_notes(item).last()
    == "SHORT by 13 on 3 days from 2027-01-08 to 2027-01-11. The shelf has no room for a larger order."
}

test "a shortage is blamed on the shelf from the day that an order could arrive" {
  item = steady_item(3, terms: Terms { pack_size: 1, minimum: 0, shelf_space: 4 })
  expect printed_notes(item).last_items(2) == [
    "SHORT by 7 on 2 days from 2027-01-06 to 2027-01-07. No order can arrive before 2027-01-08.",
    "SHORT by 16 on 4 days from 2027-01-08 to 2027-01-11. The shelf has no room for a larger order.",
  ]
}

test "any name is shown in the notes as the table shows it" (start: Text, end: Text) {
  middle = each("a", "\u{200e}", "\u{200f}", "\u{61c}", "\u{202e}", "\u{2028}", "\n", "\u{10ff80}")
  item = Item { ..steady_item(50, [(-1, 7)]), sku: "{start}{middle}{end}" }
  text = printed_report(item)
  [_, _, _, row, _, name, _] = text.lines() else panic("the name broke a line")
  expect row.strip_prefix(name) is some(rest) and rest.trim_start().starts_with("2027-01-11  ")
}

test "a delivery long after the plan is named if it takes the room" {
  terms = Terms { pack_size: 1000, minimum: 0, shelf_space: 1000 }
  expect printed_notes(steady_item(10, [(150, 1), (201, 1000), (9000, 1)], terms)).last()
    == "SHORT by 20 on 4 days from 2027-01-08 to 2027-01-11. "
      + "A larger order would leave no room for the 1000 due on 2027-07-26."
}

test "a delivery that's due on the day that the order comes isn't named" {
  item = steady_item(10, [(2, 15)], Terms { pack_size: 10, minimum: 0, shelf_space: 20 })
  expect printed_notes(item).last()
    == "SHORT by 5 on 2027-01-11. The shelf has no room for a larger order."
}

test "the shelf is blamed if the supplier's smallest order is over a trillion" {
  terms = Terms { pack_size: max_units - 1, minimum: max_units, shelf_space: max_units }
  expect printed_notes(steady_item(25, [(7, 1)], terms)).last()
    == "SHORT by 5 on 2027-01-11. The shelf has no room for a larger order."
}

test "overfull days come between the shortages and the overdue deliveries, to the plan's last day" {
  item = steady_item(5, [(6, 9), (5, 11), (-1, 7), (2, 105)])
  expect printed_notes(item) == [
    "SHORT by 5 on 2027-01-07. No order can arrive before 2027-01-08.",
    "OVERFULL by 5 on 2027-01-08, with the 105 due that day.",
    "OVERFULL by 1 on 2027-01-11, with the 11 due that day.",
    "OVERDUE: 7 due on 2027-01-05, not counted until it has a new date.",
    "If what's overdue comes, the shelf could be overfull by 12 on 2027-01-08.",
  ]
}

test "what's overdue is added to the earliest of the plan's fullest mornings" {
  // There are 95 on days 1 and 4, and more on day 6, which is after the plan.
  expect printed_notes(steady_item(50, [(-9, 6), (1, 50), (4, 15), (6, 15)])).last()
    == "If what's overdue comes, the shelf could be overfull by 1 on 2027-01-07."
}

fn keeping(units: Units, item: Item) -> Item { Item { ..item, safety_stock: :units(units) } }

test "a close that's just the safety stock isn't low, and nor is one before the order could come" {
  expect printed_notes(keeping(7, steady_item(10, [(2, 27)]))) == []
}

test "a LOW line gives the earliest of the lowest closes" {
  expect printed_notes(keeping(7, steady_item(17, [(3, 10), (5, 10)])))
    == ["LOW: down to 2 on 2027-01-08, under the safety stock of 7. Listed deliveries restore it."]
}

test "the LOW line comes between the shortages and the overfull days, and counts nothing overdue" {
  expect printed_notes(keeping(7, steady_item(5, [(-1, 7), (3, 105)]))) == [
    "Changed from 0 to 5:",
    "+10 for not counting what's overdue: 7 due on 2027-01-05; "
      + "and for demand that comes before these deliveries: 105 due on 2027-01-09",
    "-5 for demand that comes before this order could arrive",
    "+7 to keep a safety stock of 7",
    "-7 to fit the shelf, which has room for 5",
    "SHORT by 5 on 2027-01-07. No order can arrive before 2027-01-08.",
    "LOW: down to 0 on 2027-01-08, under the safety stock of 7. "
      + "A larger order would leave no room for the 105 due on 2027-01-09.",
    "OVERFULL by 5 on 2027-01-09, with the 105 due that day.",
    "OVERDUE: 7 due on 2027-01-05, not counted until it has a new date.",
    "If what's overdue comes, the shelf could be overfull by 12 on 2027-01-09.",
  ]
}

test "an item that never sells names the first far-off delivery that a larger order would crowd out" {
  item = Item { ..keeping(60, steady_item(1, [(9000, 30), (40, 20), (400, 85)])), sales: Map() }
  expect printed_notes(item) == [
    "LOW: down to 1 on 2027-01-08, under the safety stock of 60. "
      + "A larger order would leave no room for the 85 due on 2028-02-10.",
  ]
}

test "an EMPTY line goes by just the 28 days before today" {
  (day, is_counted) = each((-29, false), (-28, true), (-1, true), (0, false))
  var item = steady_item(0, [(0, 30)])
  item.sales[on_day(day)] = 0
  line =
    "EMPTY: none on hand, and no sales on 1 of the last 28 days, so the forecast may be too low."
  expect printed_notes(item) == if is_counted { [line] } else { [] }
}
