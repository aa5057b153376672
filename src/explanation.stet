// Accounts for the difference between the old formula's order and the new one.
import time { Date }
import ./advice { Advice }
import ./items { Item }

pub type Reason =
  | late_deliveries  // The old formula counts deliveries that come after the demand.
  | before_arrival   // It also buys for days that the order is too late for.
  | minimum
  | whole_packs
  | shelf_space
  | nothing_fits

pub data Step { reason: Reason, change: Int }

// Returns the steps from the old quantity to the new, in the order that they apply.
pub fn explain(item: Item, advice: Advice) -> List<Step> {
  claim result.sum(step => step.change) == advice.choice.quantity - advice.old_quantity
  claim result.is_empty() == (advice.choice.quantity == advice.old_quantity)
  claim every step in result { step.change != 0 }

  choice = advice.choice
  if choice.quantity == advice.old_quantity { return [] }

  short = advice.shortages_without_order.sum(shortage => shortage.units)
  raised = if choice.needed == 0 { 0 } else { max(choice.needed, item.terms.minimum) }
  shelf_reason: Reason = if choice.quantity == 0 { :nothing_fits } else { :shelf_space }
  steps = [
    Step { reason: :late_deliveries, change: short - advice.old_quantity },
    Step { reason: :before_arrival, change: choice.needed - short },
    Step { reason: :minimum, change: raised - choice.needed },
    Step { reason: :whole_packs, change: choice.wanted - raised },
    Step { reason: shelf_reason, change: choice.quantity - choice.wanted },
  ]

  steps.filter(step => step.change != 0)
}

// Returns the dates of the deliveries that hid a shortage from the old formula. One that's due by
// the last short day is all sold by then, so only later ones and overdue ones can have.
pub fn late_deliveries(item: Item, advice: Advice, today: Date) -> List<Date> {
  last_short = advice.shortages_without_order.last() else return []
  item.deliveries.keys().filter(due => due < today or due > last_short.date).sorted()
}
