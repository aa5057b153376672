// Why the days between the far deliveries of an item that never sells can be skipped.
part of horizon

// The days that are skipped make no difference. An order that fits without them fits with them,
// whatever is sold then. If nothing is, an order that doesn't fit first fails to on the same date.
pub proof fn skipped_days_change_nothing(
  daily: Outlook,
  outlook: Outlook,
  item: Item,
  today: Date,
  ordered: Units,
) {
  require fills_in(daily, outlook, item, today)

  claim if fits(outlook, item.terms, ordered) { fits(daily, item.terms, ordered) }
  claim every at in 0..outlook.days.size {
    if has_no_demand(daily) and first_misfits_on(outlook, item.terms, ordered, at) {
      distance(outlook, today, at) < daily.days.size
        and first_misfits_on(daily, item.terms, ordered, distance(outlook, today, at))
    }
  } by {
    is_kept(daily, outlook, item, today, at)
    spec day = distance(outlook, today, at)
    fits_as_on_last_kept(daily, outlook, item, today, ordered, day)
    prove every past in 0..day {
      if first_misfits_on(outlook, item.terms, ordered, at) {
        fits_on(daily, item.terms, ordered, past)
      }
    } by {
      fits_as_on_last_kept(daily, outlook, item, today, ordered, past)
    }
  }

  prove every day in 0..daily.days.size {
    if fits(outlook, item.terms, ordered) { fits_on(daily, item.terms, ordered, day) }
  } by {
    fits_as_on_last_kept(daily, outlook, item, today, ordered, day)
  }
}

// Whether `daily` has the outlook's near days, and then every day to the last delivery or beyond.
pub spec fn fills_in(daily: Outlook, outlook: Outlook, item: Item, today: Date) -> Bool {
  describes(outlook, item, today)
    and not outlook.far_dates.is_empty()
    and describes(daily, item, today)
    and daily.far_dates.is_empty()
    and has_every_delivery(daily, item, today)
    and outlook.days[..outlook.near_days()].is_prefix_of(daily.days)
}

pub spec fn has_no_demand(outlook: Outlook) -> Bool {
  every expected in outlook.days { expected.demand == 0 }
}

// How many days from today one of the outlook's days is.
pub spec fn distance(outlook: Outlook, today: Date, at: Int) -> Int {
  if not outlook.near_days() <= at < outlook.days.size { return at }
  days_between(today, outlook.far_dates[at - outlook.near_days()])
}

// The last of the outlook's days that's at most `day` days from today.
spec fn last_kept(outlook: Outlook, today: Date, day: Int) -> Int {
  if day < outlook.near_days() { return day }
  before = last_kept(outlook, today, day - 1)
  if before + 1 < outlook.days.size and distance(outlook, today, before + 1) == day {
    before + 1
  } else {
    before
  }
}

proof fn last_kept_is_last(outlook: Outlook, item: Item, today: Date, day: Size) {
  require describes(outlook, item, today) and not outlook.far_dates.is_empty()
  claim 0 <= last_kept(outlook, today, day) < outlook.days.size
  claim every at in 0..outlook.days.size {
    (at <= last_kept(outlook, today, day)) == (distance(outlook, today, at) <= day)
  }

  if day > 0 { last_kept_is_last(outlook, item, today, day - 1) }
}

// A skipped day has no delivery, and a kept one has the same as in `daily`.
proof fn same_deliveries(daily: Outlook, outlook: Outlook, item: Item, today: Date, day: Size) {
  require fills_in(daily, outlook, item, today) and outlook.near_days() <= day < daily.days.size
  claim daily.days[day].due
    == if last_kept(outlook, today, day) == last_kept(outlook, today, day - 1) {
      0
    } else {
      outlook.days[last_kept(outlook, today, day)].due
    }

  last_kept_is_last(outlook, item, today, day - 1)
  date = date_of(today, day)
  if outlook.far_dates.find(date) is some(at) {
    prove distance(outlook, today, outlook.near_days() + at) == day
  }
}

// A skipped day has the stock of the last day that was kept, less anything that's been sold.
proof fn stock_stands_still(
  daily: Outlook,
  outlook: Outlook,
  item: Item,
  today: Date,
  ordered: Units,
  day: Size,
) {
  require fills_in(daily, outlook, item, today) and day < daily.days.size

  spec kept = last_kept(outlook, today, day)
  claim stock_on(daily, ordered, day) <= stock_on(outlook, ordered, kept)
  claim if has_no_demand(daily) or day < outlook.near_days() {
    stock_on(daily, ordered, day) == stock_on(outlook, ordered, kept)
  }

  claim stock_on(outlook, ordered, kept)
    == stock_on(outlook, 0, kept) + if day < outlook.lead_days { 0 } else { ordered }

  if day >= outlook.near_days() { same_deliveries(daily, outlook, item, today, day) }
  if day > 0 {
    stock_stands_still(daily, outlook, item, today, ordered, day - 1)
  }
}

proof fn fits_as_on_last_kept(
  daily: Outlook,
  outlook: Outlook,
  item: Item,
  today: Date,
  ordered: Units,
  day: Size,
) {
  require fills_in(daily, outlook, item, today) and day < daily.days.size

  spec kept = last_kept(outlook, today, day)
  claim 0 <= kept < outlook.days.size
  claim if fits_on(outlook, item.terms, ordered, kept) { fits_on(daily, item.terms, ordered, day) }
  claim if has_no_demand(daily) and fits_on(daily, item.terms, ordered, day) {
    fits_on(outlook, item.terms, ordered, kept)
  }

  stock_stands_still(daily, outlook, item, today, ordered, day)
  stock_stands_still(daily, outlook, item, today, 0, day)
}

proof fn is_kept(daily: Outlook, outlook: Outlook, item: Item, today: Date, at: Size) {
  require fills_in(daily, outlook, item, today) and at < outlook.days.size

  spec day = distance(outlook, today, at)
  claim 0 <= day < daily.days.size and last_kept(outlook, today, day) == at

  last_kept_is_last(outlook, item, today, day)
}
