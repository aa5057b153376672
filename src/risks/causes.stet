// Why an item is still short or low with the new order.
import time { Date, days_between }
import ../advice { Advice }
import ../horizon { date_of }
import ../items { Item }
import ../ordering { Terms, first_day_without_room, is_permitted, runs_out_of_room_on }
import ../projection { Outlook }
import ../units { Units }

pub type Cause =
  | before_arrival
  | shelf_space                              // A larger order wouldn't fit when it arrives.
  | later_delivery(units: Units, due: Date)  // It would, but would then crowd this out.
  | passing_dip                              // The stock is only low until a delivery comes.

pub spec fn is_largest_permitted(advice: Advice, terms: Terms) -> Bool {
  every larger: Units {
    if larger > advice.choice.quantity { not is_permitted(advice.outlook, terms, larger) }
  }
}

// Whether the cause says where the next larger order runs out of room: at its own arrival, or at a
// later delivery's.
pub spec fn takes_the_room(cause: Cause, advice: Advice, terms: Terms, today: Date) -> Bool {
  Advice { outlook, choice, .. } = advice
  match cause {
    :before_arrival | :passing_dip => false
    :shelf_space => runs_out_of_room_on(outlook, terms, choice.quantity, outlook.lead_days)
    :later_delivery(units, due) => any day in outlook.lead_days + 1..outlook.days.size {
      falls_on(outlook, today, day, due)
        and 0 < units == outlook.days[day].due
        and runs_out_of_room_on(outlook, terms, choice.quantity, day)
    }
  }
}

spec fn falls_on(outlook: Outlook, today: Date, day: Int, date: Date) -> Bool {
  if day < outlook.near_days() { return days_between(today, date) == day }
  outlook.far_dates.get(day - outlook.near_days()) == date
}

pub fn what_takes_the_room(item: Item, advice: Advice, today: Date) -> Cause {
  proved require is_largest_permitted(advice, item.terms)
  claim takes_the_room(result, advice, item.terms, today)

  outlook = advice.outlook
  day = first_day_without_room(outlook, item.terms, advice.choice.quantity)
    else panic("an order is only too small if no larger one fits")
  if day == outlook.lead_days { return :shelf_space }
  far = day - outlook.near_days()
  due = if far < 0 { date_of(today, day) } else { outlook.far_dates[far] }
  :later_delivery(outlook.days[day].due, due)
}
