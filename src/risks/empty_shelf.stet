// Tells whether an empty shelf may have lowered an item's forecast, for its EMPTY line.
import time { Date }
import ../items { Item }
import ../sales_history { recent_sales, sold_ago }

pub spec fn days_without_sales(item: Item, today: Date) -> Int {
  range_list(0, 28).count(at => sold_ago(item.sales, today, at + 1) == 0)
}

// The files can't tell a day with an empty shelf from one with no demand.
pub spec fn may_have_lost_sales(item: Item, today: Date) -> Bool {
  item.on_hand == 0 and item.terms.shelf_space > 0 and days_without_sales(item, today) > 0
}

// Returns how many of the last 28 days had no sales, if an empty shelf may be why.
pub fn empty_days(item: Item, today: Date) -> Size? {
  claim (result is not none) == may_have_lost_sales(item, today)
  claim if result is some(days) { days == days_without_sales(item, today) }

  if item.on_hand > 0 or item.terms.shelf_space == 0 { return none }
  days = recent_sales(item.sales, today).count(sold => sold == 0)
  if days > 0 { days } else { none }
}
