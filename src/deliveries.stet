// Picks out an item's outstanding deliveries by when they're due.
import time { Date, days_between }
import ./items { Item }
import ./units { Units }

// All of an item that's due on one date.
pub data Delivery { due: Date, units: Units }

pub spec fn is_outstanding(delivery: Delivery, item: Item) -> Bool {
  item.deliveries.get(delivery.due) == delivery.units
}

pub spec fn overdue_units(item: Item, today: Date) -> Int {
  item.deliveries.entry_list()
    .sum(entry => if days_between(today, entry.key) < 0 { entry.value } else { 0 })
}

// Whether these are just the item's deliveries that were due before today.
pub spec fn lists_overdue(overdue: [Delivery], item: Item, today: Date) -> Bool {
  every delivery: Delivery {
    overdue.has(delivery)
      == (is_outstanding(delivery, item) and days_between(today, delivery.due) < 0)
  } and overdue.sum(delivery => delivery.units) == overdue_units(item, today)
}

pub fn overdue_deliveries(item: Item, today: Date) -> List<Delivery> {
  claim lists_overdue(result, item, today)

  deliveries_where(item, due => due < today)
}

// Returns the deliveries on the dates that are picked, earliest first.
pub fn deliveries_where(item: Item, is_picked: fn(Date) -> Bool) -> List<Delivery> {
  claim every delivery: Delivery {
    result.has(delivery) == (is_outstanding(delivery, item) and is_picked(delivery.due))
  }

  claim result.sum(delivery => delivery.units)
    == item.deliveries.entry_list().sum(entry => if is_picked(entry.key) { entry.value } else { 0 })

  var picked = List<Delivery>()
  for due, units in item.deliveries {
    invariant every delivery: Delivery {
      picked.has(delivery)
        == (is_outstanding(delivery, item)
          and is_picked(delivery.due)
          and not _rest.has(delivery.due))
    }

    if is_picked(due) { picked.push(Delivery { due, units }) }
  }

  picked.sort_by(delivery => delivery.due)
  picked
}
