// Why one projection with no order is enough to tell what any order would do.
part of ordering

spec fn is_unaided(outlook: Outlook, outcomes: [Outcome]) -> Bool {
  outcomes.size == outlook.days.size and every day, outcome in outcomes {
    outcome.stock == stock_on(outlook, 0, day) and outcome.shortage == shortage_on(outlook, 0, day)
  }
}

// How much of an order could be put to use before `day`: the shortage since its arrival.
spec fn usable_before(outlook: Outlook, day: Int) -> Int {
  claim result >= 0
  claim if day >= outlook.lead_days { result == shortage_in(outlook, 0, outlook.lead_days, day) }

  if day <= outlook.lead_days { return 0 }
  usable_before(outlook, day - 1) + shortage_on(outlook, 0, day - 1)
}

// The largest order that fits on `day`, which is the day of its arrival or a later one.
spec fn room_on(outlook: Outlook, terms: Terms, day: Int) -> Int {
  usable_before(outlook, day) + max(terms.shelf_space - stock_on(outlook, 0, day), 0)
}

// From its arrival, an order adds to the stock whatever part of it hasn't been used.
proof fn unused_part_is_added(outlook: Outlook, ordered: Int, day: Int) {
  require ordered >= 0 and 0 <= day < outlook.days.size
  claim stock_on(outlook, ordered, day)
    == stock_on(outlook, 0, day)
      + if day < outlook.lead_days { 0 } else { max(ordered - usable_before(outlook, day), 0) }

  if day > 0 { unused_part_is_added(outlook, ordered, day - 1) }
}

proof fn fits_up_to_room(outlook: Outlook, terms: Terms, ordered: Units, room: Int, tightest: Int) {
  require outlook.lead_days <= tightest < outlook.days.size
  require room >= room_on(outlook, terms, tightest)
  require every day in outlook.lead_days..outlook.days.size { room <= room_on(outlook, terms, day) }
  claim (ordered <= room) == fits(outlook, terms, ordered)

  unused_part_is_added(outlook, ordered, tightest)
}

// The fewest units that keep the safety stock on each day from the order's arrival to before `day`.
spec fn least_safe(outlook: Outlook, day: Int) -> Int {
  claim result >= usable_before(outlook, day)
  claim if outlook.safety_stock == 0 { result == usable_before(outlook, day) }

  if day <= outlook.lead_days { return 0 }
  lack = lack_on(outlook, 0, day - 1)
  if lack == 0 { return least_safe(outlook, day - 1) }
  max(least_safe(outlook, day - 1), usable_before(outlook, day - 1) + lack)
}

proof fn safe_if_it_covers_each_lack(outlook: Outlook, ordered: Int, days: Int) {
  require ordered >= 0 and outlook.lead_days <= days <= outlook.planned_days
  claim (ordered >= least_safe(outlook, days)) == every day in outlook.lead_days..days {
    shortage_on(outlook, ordered, day) == 0
      and close_on(outlook, ordered, day) >= outlook.safety_stock
  }

  if days > outlook.lead_days {
    safe_if_it_covers_each_lack(outlook, ordered, days - 1)
    unused_part_is_added(outlook, ordered, days - 1)
  }
}

// The smaller order does worse on the day that it runs out, or on the one that needs the most.
proof fn too_little_is_worse(outlook: Outlook, smaller: Units, larger: Units, days: Int) {
  require 0 <= days <= outlook.planned_days
  claim if smaller < larger and smaller < least_safe(outlook, days) {
    does_worse(outlook, smaller, larger)
  }

  if days > 0 {
    too_little_is_worse(outlook, smaller, larger, days - 1)
    unused_part_is_added(outlook, smaller, days - 1)
  }
}

proof fn lasts_if_it_covers_the_shortage(outlook: Outlook, ordered: Units, days: Int) {
  require outlook.lead_days <= days <= outlook.planned_days
  claim (ordered >= usable_before(outlook, days))
    == every day in outlook.lead_days..days { shortage_on(outlook, ordered, day) == 0 }

  if days > outlook.lead_days {
    lasts_if_it_covers_the_shortage(outlook, ordered, days - 1)
    unused_part_is_added(outlook, ordered, days - 1)
  }
}

// Whether an order is gone by the end of the outlook, or no delivery comes after that.
pub spec fn stays_fitting(longer: Outlook, outlook: Outlook, ordered: Int) -> Bool {
  is_sold_by_end(outlook, ordered)
    or every day in outlook.days.size..longer.days.size { longer.days[day].due == 0 }
}

proof fn fits_later(longer: Outlook, outlook: Outlook, terms: Terms, ordered: Units, day: Size) {
  require extends(longer, outlook) and outlook.days.size <= day < longer.days.size
  require fits(outlook, terms, ordered) and stays_fitting(longer, outlook, ordered)
  claim fits_on(longer, terms, ordered, day)
  claim if is_sold_by_end(outlook, ordered) {
    stock_on(longer, ordered, day) == stock_on(longer, 0, day)
  }

  if day > outlook.days.size {
    fits_later(longer, outlook, terms, ordered, day - 1)
  } else {
    unused_part_is_added(outlook, ordered, day - 1)
  }
}
