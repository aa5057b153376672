// Finds how far an item falls under its safety stock, for its LOW line.
import time { Date, days_between }
import ../advice { Advice, is_advice_for }
import ../horizon { date_of }
import ../items { Item }
import ../ordering { Terms, needs_no_order }
import ../projection { Outlook, close_on, project }
import ./causes { Cause, is_largest_permitted, takes_the_room, what_takes_the_room }

// The lowest close of the watched days, which is under the safety stock.
pub data Low { cause: Cause, close: Int, date: Date }

// Whether any watched day closes under the safety stock with the new order.
pub spec fn runs_low(advice: Advice) -> Bool {
  any day in advice.outlook.lead_days..advice.outlook.planned_days {
    close_on(advice.outlook, advice.choice.quantity, day) < advice.outlook.safety_stock
  }
}

// Whether this is the earliest of the watched days' lowest closes, with a true cause.
pub spec fn is_lowest(low: Low, advice: Advice, terms: Terms, today: Date) -> Bool {
  outlook = advice.outlook
  ordered = advice.choice.quantity
  lowest = days_between(today, low.date)
  outlook.lead_days <= lowest < outlook.planned_days
    and close_on(outlook, ordered, lowest) == low.close < outlook.safety_stock
    and every day in outlook.lead_days..lowest { close_on(outlook, ordered, day) > low.close }
    and every day in lowest..outlook.planned_days { close_on(outlook, ordered, day) >= low.close }
    and if needs_no_order(outlook) {
      low.cause is :passing_dip
        and ordered == 0
        and any day in lowest + 1..outlook.planned_days { outlook.days[day].due > 0 }
    } else {
      is_largest_permitted(advice, terms) and takes_the_room(low.cause, advice, terms, today)
    }
}

pub fn low_stock(item: Item, advice: Advice, today: Date) -> Low? {
  proved require is_advice_for(advice, item, today)
  claim (result is not none) == runs_low(advice)
  claim if result is some(low) { is_lowest(low, advice, item.terms, today) }

  outlook = advice.outlook
  if outlook.safety_stock == 0 { return none }

  outcomes = project(outlook, advice.choice.quantity)
  var lowest: Int = outlook.lead_days, lowest_close: Int = outlook.safety_stock
  for day in outlook.lead_days..outlook.planned_days {
    invariant every past in outlook.lead_days..day {
      close_on(outlook, advice.choice.quantity, past) >= lowest_close
    }

    invariant lowest_close == outlook.safety_stock
      or (outlook.lead_days <= lowest < day
        and close_on(outlook, advice.choice.quantity, lowest) == lowest_close < outlook.safety_stock
        and every past in outlook.lead_days..lowest {
          close_on(outlook, advice.choice.quantity, past) > lowest_close
        })

    close = max(outcomes[day].stock - outlook.days[day].demand, 0)
    if close < lowest_close {
      lowest = day
      lowest_close = close
    }
  }

  if lowest_close == outlook.safety_stock { return none }

  proof low_means_full_or_passing(advice, item, today)
  proof only_a_delivery_restores(outlook, lowest, outlook.planned_days - 1)
  cause: Cause = if advice.choice.target == 0 {
    :passing_dip
  } else {
    what_takes_the_room(item, advice, today)
  }

  Low { cause, close: lowest_close, date: date_of(today, lowest) }
}

proof fn low_means_full_or_passing(advice: Advice, item: Item, today: Date) {
  require is_advice_for(advice, item, today) and runs_low(advice)
  claim (advice.choice.target == 0) == needs_no_order(advice.outlook)
  claim if advice.choice.target == 0 {
    advice.choice.quantity == 0
  } else {
    is_largest_permitted(advice, item.terms)
  }
}

proof fn only_a_delivery_restores(outlook: Outlook, low: Int, later: Int) {
  require 0 <= low <= later < outlook.days.size
  claim close_on(outlook, 0, later) <= close_on(outlook, 0, low)
    or any day in low + 1..later + 1 { outlook.days[day].due > 0 }

  if low < later { only_a_delivery_restores(outlook, low, later - 1) }
}
