// Helpers that several modules' tests share.
import time { Date }
import ./advice { Advice, advise }
import ./items { Item }
import ./ordering { Terms }
import ./units { Units }

pub const items_header = "sku,on_hand,lead_days,pack_size,minimum,shelf_space"
pub const safety_header = "{items_header},safety_stock"
pub const sales_header = "sku,date,sold"
pub const deliveries_header = "sku,due,quantity"

pub type Few<T> = List<T> where it.size <= 4

// Returns the date that's `offset` days after the tests' today, which is Wednesday 2027-01-06.
pub fn on_day(offset: Int) -> Date {
  today = Date { year: 2027, month: 1, day: 6 }
  today.plus_days(offset) else panic("the tests stay inside the calendar")
}

// Returns an item that sells five a day and takes two days to come. Each delivery is a day and a
// quantity.
pub fn steady_item(
  on_hand: Units,
  deliveries: [(Int, Units)] = [],
  terms: Terms = Terms { pack_size: 1, minimum: 0, shelf_space: 100 },
) -> Item {
  var item = Item { sku: "tape", on_hand, lead_days: 2, terms }
  for day in -28..0 { item.sales[on_day(day)] = 5 }
  for (day, quantity) in deliveries { item.deliveries[on_day(day)] = quantity }
  item
}

// With two days' lead, this plans for days 0 to 5, which are 2027-01-06 to 2027-01-11.
pub fn advice_for(item: Item) -> Advice { advise(item, on_day(0), review_days: 4) }
