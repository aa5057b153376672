// Chooses how much of an item to order. The supplier accepts an order, and then its units are sold
// to customers.
part proofs/ordering

import ./projection {
  Outcome, Outlook, close_on, extends, left_before, project, shortage_in, shortage_on, stock_on,
}
import ./units { Units, max_units }

pub type PackSize = Int where 1 <= it <= max_units

// What limits an order. All three are counted in units.
pub data Terms { pack_size: PackSize, minimum: Units, shelf_space: Units }

// The quantity to order, and the figures that led to it.
pub data Choice {
  needed: Int,  // what would be short from the order's arrival to the end of the plan
  target: Int,  // that, and what it takes to keep the safety stock
  wanted: Int,  // the least that the supplier accepts which covers that
  room: Units,  // the most that the shelf can take
  quantity: Units,
}

pub spec fn supplier_accepts(terms: Terms, ordered: Int) -> Bool {
  ordered % terms.pack_size == 0 and (ordered == 0 or ordered >= terms.minimum)
}

// A shelf may be overfull without the order, and then the order mustn't add to it.
pub spec fn fits_on(outlook: Outlook, terms: Terms, ordered: Int, day: Int) -> Bool {
  stock_on(outlook, ordered, day) <= max(terms.shelf_space, stock_on(outlook, 0, day))
}

pub spec fn fits(outlook: Outlook, terms: Terms, ordered: Int) -> Bool {
  every day in 0..outlook.days.size { fits_on(outlook, terms, ordered, day) }
}

pub spec fn is_permitted(outlook: Outlook, terms: Terms, ordered: Int) -> Bool {
  supplier_accepts(terms, ordered) and fits(outlook, terms, ordered)
}

// Whether an order leaves no day short, from its arrival to the end of the plan.
pub spec fn lasts(outlook: Outlook, ordered: Int) -> Bool {
  every day in outlook.lead_days..outlook.planned_days { shortage_on(outlook, ordered, day) == 0 }
}

// Whether it also leaves none of those days closing under the safety stock.
pub spec fn keeps_safety_stock(outlook: Outlook, ordered: Int) -> Bool {
  lasts(outlook, ordered) and every day in outlook.lead_days..outlook.planned_days {
    close_on(outlook, ordered, day) >= outlook.safety_stock
  }
}

// Whether, with no order, no watched day is short and any dip under the safety stock has passed by
// the last one's close.
pub spec fn needs_no_order(outlook: Outlook) -> Bool {
  lasts(outlook, 0) and close_on(outlook, 0, outlook.planned_days - 1) >= outlook.safety_stock
}

// Whether `target` is the fewest units that keep the safety stock, or is 0 for a passing dip.
spec fn is_target(outlook: Outlook, target: Int) -> Bool {
  if needs_no_order(outlook) { return target == 0 }
  every ordered: Int {
    if ordered >= 0 { (ordered >= target) == keeps_safety_stock(outlook, ordered) }
  }
}

// Whether a choice's figures mean what the reasons for an order say that they do.
pub spec fn has_true_figures(choice: Choice, outlook: Outlook, terms: Terms) -> Bool {
  choice.needed == shortage_in(outlook, 0, outlook.lead_days, outlook.planned_days)
    and every ordered: Units { (ordered >= choice.needed) == lasts(outlook, ordered) }
    and every ordered: Units { (ordered <= choice.room) == fits(outlook, terms, ordered) }
    and is_target(outlook, choice.target)
    and (outlook.safety_stock > 0 or choice.target == choice.needed)
    and 0 <= choice.needed <= choice.target <= choice.wanted
    and supplier_accepts(terms, choice.wanted)
    and every other: Int {
      if choice.target <= other < choice.wanted { not supplier_accepts(terms, other) }
    }
}

// Whether less is ordered than is wanted only when the shelf has no room for more.
pub spec fn is_cut_only_to_fit(choice: Choice, terms: Terms) -> Bool {
  choice.quantity == choice.wanted
    or choice.quantity <= choice.room < choice.wanted and every other: Int {
      if choice.quantity < other <= choice.room { not supplier_accepts(terms, other) }
    }
}

// Returns the smallest permitted order that keeps the safety stock, or else the largest, unless no
// order is needed.
pub fn choose(outlook: Outlook, terms: Terms) -> Choice {
  claim result.quantity % terms.pack_size == 0
  claim result.quantity == 0 or result.quantity >= terms.minimum
  claim is_permitted(outlook, terms, result.quantity)

  // No permitted order does better on any day, so a shortage that's left can't be prevented.
  claim every other: Units {
    if is_permitted(outlook, terms, other) { is_no_worse(outlook, result.quantity, other) }
  }

  // Nothing is bought in vain: each smaller order that's permitted does worse on some watched day.
  claim every other: Units {
    if other < result.quantity and is_permitted(outlook, terms, other) {
      does_worse(outlook, other, result.quantity)
    }
  }

  claim if needs_no_order(outlook) {
    result.quantity == 0
  } else {
    every other: Units {
      if other > result.quantity and is_permitted(outlook, terms, other) {
        keeps_safety_stock(outlook, result.quantity)
      }
    }
  }

  claim has_true_figures(result, outlook, terms) and is_cut_only_to_fit(result, terms)

  unaided = project(outlook, 0)
  needed = units_needed(outlook, unaided, outlook.planned_days)
  room = shelf_room(outlook, terms, unaided)
  target = units_for_safety(outlook, unaided, needed)
  wanted = smallest_accepted(terms, target)
  quantity = if wanted <= room { wanted } else { largest_accepted(terms, room) }

  prove every other: Units {
    if other < quantity and other < target { does_worse(outlook, other, quantity) }
  } by {
    too_little_is_worse(outlook, other, quantity, outlook.planned_days)
  }

  prove every ordered: Units { (ordered >= needed) == lasts(outlook, ordered) } by {
    lasts_if_it_covers_the_shortage(outlook, ordered, outlook.planned_days)
  }

  Choice { needed, target, wanted, room, quantity }
}

// Whether ordering `one` leaves no more shortage than ordering `other`, on each planned day.
pub spec fn is_no_worse(outlook: Outlook, one: Int, other: Int) -> Bool {
  every day in 0..outlook.planned_days {
    shortage_on(outlook, one, day) <= shortage_on(outlook, other, day)
  }
}

// How far a day is from meeting its demand and closing with the safety stock.
spec fn lack_on(outlook: Outlook, ordered: Int, day: Int) -> Int {
  shortage_on(outlook, ordered, day)
    + max(outlook.safety_stock - close_on(outlook, ordered, day), 0)
}

spec fn does_worse(outlook: Outlook, one: Int, other: Int) -> Bool {
  any day in outlook.lead_days..outlook.planned_days {
    lack_on(outlook, one, day) > lack_on(outlook, other, day)
  }
}

// Whether all of an order is sold within the outlook, on days that would otherwise be short.
pub spec fn is_sold_by_end(outlook: Outlook, ordered: Int) -> Bool {
  ordered <= shortage_in(outlook, 0, outlook.lead_days, outlook.days.size)
}

// Whether each order that might be chosen is sold before any later delivery needs its space.
pub spec fn is_settled(choice: Choice, outlook: Outlook) -> Bool {
  is_sold_by_end(outlook, min(choice.wanted, choice.room))
}

pub fn sells_by_end(outlook: Outlook, ordered: Int) -> Bool {
  claim result == is_sold_by_end(outlook, ordered)

  ordered <= units_needed(outlook, project(outlook, 0), outlook.days.size)
}

// An order that fits on the outlook's days fits on every later day too, whatever is sold then, if
// it's gone by then or nothing more is due.
pub proof fn fits_for_good(longer: Outlook, outlook: Outlook, terms: Terms, ordered: Units) {
  require extends(longer, outlook)

  claim if fits(longer, terms, ordered) { fits(outlook, terms, ordered) }
  claim if fits(outlook, terms, ordered) and stays_fitting(longer, outlook, ordered) {
    fits(longer, terms, ordered)
  }

  prove every day in 0..outlook.days.size {
    fits_on(longer, terms, ordered, day) == fits_on(outlook, terms, ordered, day)
  }

  if fits(outlook, terms, ordered) and stays_fitting(longer, outlook, ordered) {
    prove every day in outlook.days.size..longer.days.size {
      fits_on(longer, terms, ordered, day)
    } by {
      fits_later(longer, outlook, terms, ordered, day)
    }
  }
}

// Returns what would be short with no order, from an order's arrival to the day before `until`.
fn units_needed(outlook: Outlook, unaided: [Outcome], until: Size) -> Int {
  proved require is_unaided(outlook, unaided) and outlook.lead_days <= until <= outlook.days.size
  claim result == usable_before(outlook, until)

  var needed = 0
  for day in outlook.lead_days..until { needed += unaided[day].shortage }

  needed
}

// An order has to make up what each watched day lacks, after what it has lost to the days before
// that would otherwise have been short.
fn units_for_safety(outlook: Outlook, unaided: [Outcome], needed: Int) -> Int {
  proved require is_unaided(outlook, unaided)
  proved require needed == usable_before(outlook, outlook.planned_days)
  claim is_target(outlook, result) and result >= needed
  claim result
    == if needs_no_order(outlook) { 0 } else { least_safe(outlook, outlook.planned_days) }
  claim if outlook.safety_stock == 0 { result == needed }

  proof lasts_if_it_covers_the_shortage(outlook, 0, outlook.planned_days)
  prove every ordered: Int {
    if ordered >= 0 {
      (ordered >= least_safe(outlook, outlook.planned_days)) == keeps_safety_stock(outlook, ordered)
    }
  } by {
    safe_if_it_covers_each_lack(outlook, ordered, outlook.planned_days)
  }

  var target = 0, sold = 0, lack = 0
  for day in outlook.lead_days..outlook.planned_days {
    invariant sold == usable_before(outlook, day) and target == least_safe(outlook, day)
    invariant day == outlook.lead_days
      or lack == lack_on(outlook, 0, day - 1)
      or lack <= 0 == lack_on(outlook, 0, day - 1)

    lack = outlook.days[day].demand + outlook.safety_stock - unaided[day].stock
    if lack > 0 { target = max(target, sold + lack) }
    sold += unaided[day].shortage
  }

  // If no day is short and the last lacks nothing, any dip is a passing one.
  if needed == 0 and lack <= 0 { 0 } else { target }
}

// On each day from its arrival, the shelf has to hold what's left of an order. That's all of it
// but what has been sold on days that would otherwise have been short.
fn shelf_room(outlook: Outlook, terms: Terms, unaided: [Outcome]) -> Units {
  proved require is_unaided(outlook, unaided)
  claim every ordered: Units { (ordered <= result) == fits(outlook, terms, ordered) }

  var room: Units = terms.shelf_space, sold = 0
  spec var tightest: Int = outlook.lead_days
  for day in outlook.lead_days..outlook.days.size {
    invariant sold == usable_before(outlook, day)

    // `room` fits every day so far, and one more unit wouldn't fit on the day `tightest`.
    invariant room >= room_on(outlook, terms, tightest)
      and every past in outlook.lead_days..day { room <= room_on(outlook, terms, past) }

    room_today = sold + max(terms.shelf_space - unaided[day].stock, 0)
    if room_today < room {
      room = room_today
      spec tightest = day
    }

    sold += unaided[day].shortage
  }

  prove every ordered: Units { (ordered <= room) == fits(outlook, terms, ordered) } by {
    fits_up_to_room(outlook, terms, ordered, room, tightest)
  }

  room
}

spec fn is_next_accepted(terms: Terms, ordered: Int, larger: Int) -> Bool {
  larger > ordered and supplier_accepts(terms, larger) and every other: Int {
    if ordered < other < larger { not supplier_accepts(terms, other) }
  }
}

pub spec fn first_misfits_on(outlook: Outlook, terms: Terms, ordered: Int, day: Int) -> Bool {
  not fits_on(outlook, terms, ordered, day)
    and every past in 0..day { fits_on(outlook, terms, ordered, past) }
}

// Whether `day` is the first on which the next larger order that the supplier accepts wouldn't fit.
pub spec fn runs_out_of_room_on(outlook: Outlook, terms: Terms, ordered: Int, day: Int) -> Bool {
  any larger: Int {
    is_next_accepted(terms, ordered, larger) and first_misfits_on(outlook, terms, larger, day)
  }
}

pub fn first_day_without_room(outlook: Outlook, terms: Terms, ordered: Units) -> Size? {
  claim if result is some(day) {
    outlook.lead_days <= day < outlook.days.size
      and runs_out_of_room_on(outlook, terms, ordered, day)
  } else {
    any larger: Units { larger > ordered and is_permitted(outlook, terms, larger) }
  }

  // Once an order is on the shelf, only a delivery can leave it without room.
  claim if result is some(day) { day == outlook.lead_days or outlook.days[day].due > 0 }

  // An order that's too large to be Units is too large for any shelf.
  larger = Units.of(smallest_accepted(terms, ordered + 1)) else return outlook.lead_days
  unaided = project(outlook, 0)
  for day, outcome in project(outlook, larger) {
    if outcome.stock > max(terms.shelf_space, unaided[day].stock) { return day }
  }

  none
}

// Returns the smallest order that the supplier accepts and that has at least `needed` units.
fn smallest_accepted(terms: Terms, needed: Int) -> Int {
  require needed >= 0
  claim result >= needed and supplier_accepts(terms, result)
  claim every other: Int {
    if needed <= other < result { not supplier_accepts(terms, other) }
  }

  if needed == 0 { 0 } else { max(needed, terms.minimum).round_up(terms.pack_size) }
}

// Returns the largest order that the supplier accepts and that has at most `room` units.
fn largest_accepted(terms: Terms, room: Units) -> Units {
  claim result <= room and supplier_accepts(terms, result)
  claim every other: Int {
    if result < other <= room { not supplier_accepts(terms, other) }
  }

  whole_packs = room - room % terms.pack_size
  if whole_packs >= terms.minimum { whole_packs } else { 0 }
}
