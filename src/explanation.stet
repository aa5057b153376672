// Accounts for the difference between the old formula's order and the new one.
part proofs/explanation

import time { Date, days_between }
import ./advice { Advice, is_advice_for }
import ./deliveries { Delivery, deliveries_where, is_outstanding }
import ./items { Item }
import ./ordering { Terms, supplier_accepts }
import ./projection { Outlook, shortage_in, shortage_on, shortage_splits }

pub type Reason =
  // The old formula counts deliveries that are overdue, or come after the demand.
  | late_deliveries
  | before_arrival  // It also buys for days that the order is too late for.
  | safety_stock
  | minimum
  | whole_packs
  | shelf_space
  | nothing_fits

pub data Step { reason: Reason, change: Int }

// Whether a step's reason applies to this order, and accounts for just that much of the change.
spec fn is_justified(step: Step, advice: Advice, terms: Terms) -> Bool {
  Advice { outlook, choice, .. } = advice
  match step.reason {
    :late_deliveries =>
      advice.old_quantity + step.change == shortage_in(outlook, 0, 0, outlook.planned_days)
    :before_arrival => step.change == -shortage_in(outlook, 0, 0, outlook.lead_days)
    :safety_stock => outlook.safety_stock > 0 and choice.needed + step.change == choice.target
    :minimum => 0 < choice.target < terms.minimum == choice.target + step.change
    :whole_packs => 0 < step.change < terms.pack_size
      and max(choice.target, terms.minimum) + step.change == choice.wanted
    :shelf_space => choice.wanted + step.change == choice.quantity
      and 0 < choice.quantity <= choice.room < choice.wanted
    :nothing_fits => choice.wanted + step.change == choice.quantity == 0 and every other: Int {
      if 0 < other <= choice.room { not supplier_accepts(terms, other) }
    }
  }
}

// Returns the steps from the old quantity to the new, in the order that they apply.
pub fn explain(item: Item, advice: Advice, today: Date) -> List<Step> {
  proved require is_advice_for(advice, item, today)
  claim result.sum(step => step.change) == advice.choice.quantity - advice.old_quantity
  claim result.is_empty() == (advice.choice.quantity == advice.old_quantity)
  claim every step in result { step.change != 0 and is_justified(step, advice, item.terms) }
  claim every reason: Reason { result.count(step => step.reason == reason) <= 1 }

  choice = advice.choice
  if choice.quantity == advice.old_quantity { return [] }

  short = advice.shortages_without_order.sum(shortage => shortage.units)
  raised = if choice.target == 0 { 0 } else { max(choice.target, item.terms.minimum) }
  shelf_reason: Reason = if choice.quantity == 0 { :nothing_fits } else { :shelf_space }
  proof shortage_splits(advice.outlook, 0, advice.outlook.lead_days, advice.outlook.planned_days)
  proof rounding_adds_part_of_a_pack(item.terms, raised, choice.wanted)
  steps = [
    Step { reason: :late_deliveries, change: short - advice.old_quantity },
    Step { reason: :before_arrival, change: choice.needed - short },
    Step { reason: :safety_stock, change: choice.target - choice.needed },
    Step { reason: :minimum, change: raised - choice.target },
    Step { reason: :whole_packs, change: choice.wanted - raised },
    Step { reason: shelf_reason, change: choice.quantity - choice.wanted },
  ]

  steps.filter(step => step.change != 0)
}

// Whether the item runs short with no order, and a delivery that's due on `day` is overdue or comes
// after all of that.
spec fn is_late(outlook: Outlook, day: Int) -> Bool {
  any short in 0..outlook.planned_days { shortage_on(outlook, 0, short) > 0 }
    and (day < 0
      or every later in day..outlook.planned_days { shortage_on(outlook, 0, later) == 0 })
}

// The deliveries that hid a shortage from the old formula. One that's due by the last short day is
// all sold by then, so only overdue ones and later ones can have.
pub data LateDeliveries { overdue: List<Delivery> = [], later: List<Delivery> = [] }

pub fn late_deliveries(item: Item, advice: Advice, today: Date) -> LateDeliveries {
  proved require is_advice_for(advice, item, today)
  claim every delivery: Delivery {
    day = days_between(today, delivery.due)
    is_blamed = is_outstanding(delivery, item) and is_late(advice.outlook, day)
    result.overdue.has(delivery) == (is_blamed and day < 0)
      and result.later.has(delivery) == (is_blamed and day >= 0)
  }

  last_short = advice.shortages_without_order.last() else return LateDeliveries {}
  prove every day: Int {
    is_late(advice.outlook, day) == (day < 0 or day > days_between(today, last_short.date))
  }

  later = deliveries_where(item, due => due > last_short.date)
  LateDeliveries { overdue: advice.overdue, later }
}
