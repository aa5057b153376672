// Puts an item's notes into words. Each `tells_of_...` says what the notes have to contain, and is
// followed by the function that writes those lines.
import time { Date, days_between }
import ../advice { Advice, is_advice_for }
import ../deliveries { Delivery, lists_overdue }
import ../explanation { LateDeliveries, Reason, explain, late_deliveries }
import ../horizon { date_of }
import ../items { Item }
import ../projection { shortage_on }
import ../risks/causes { Cause }
import ../risks/empty_shelf { days_without_sales, empty_days, may_have_lost_sales }
import ../risks/low_stock { Low, is_lowest, low_stock, runs_low }
import ../risks/overfills {
  OverdueOverfill, Overfill, excess_on, is_overfill, is_worst_overfill, overdue_fits,
  overdue_overfill, overfills,
}
import ../risks/shortages {
  ShortageSummary, is_true_shortage_summary, shortage_spans, shortage_summaries,
}
import ../sales_history { days_of_history }

pub spec fn tells_all(lines: [Text], item: Item, advice: Advice, today: Date) -> Bool {
  tells_of_change(lines, advice)
    and tells_of_shortages(lines, item, advice, today)
    and tells_of_low_stock(lines, item, advice, today)
    and tells_of_overfills(lines, item, advice, today)
    and tells_of_overdue(lines, item, today)
    and tells_of_overdue_overfill(lines, item, advice, today)
    and tells_of_empty_shelf(lines, item, today)
}

pub fn lines_for(item: Item, advice: Advice, today: Date) -> List<Text> {
  proved require is_advice_for(advice, item, today)
  claim tells_all(result, item, advice, today)

  change_lines(item, advice, today)
    + shortage_lines(item, advice, today)
    + low_lines(item, advice, today)
    + overfull_lines(item, advice, today)
    + overdue_lines(item, advice, today)
    + overdue_overfill_lines(item, advice, today)
    + empty_shelf_lines(item, today)
}

// A line's kind is told by the label that it starts with. Each function claims its own label, which
// proves that no other line can pass for an EMPTY line, as `tells_of_empty_shelf` requires.
spec fn all_start_with(lines: [Text], label: Str) -> Bool {
  every line in lines { line.starts_with(label) }
}

spec fn tells_of_change(lines: [Text], advice: Advice) -> Bool {
  ordered = advice.choice.quantity
  ordered == advice.old_quantity or lines.has("Changed from {advice.old_quantity} to {ordered}:")
}

fn change_lines(item: Item, advice: Advice, today: Date) -> List<Text> {
  proved require is_advice_for(advice, item, today)
  claim tells_of_change(result, advice)
  claim never_says_empty(result)  // A reason starts with its amount, so these have no label.

  steps = explain(item, advice, today)
  if steps.is_empty() { return [] }

  var lines: List<Text> = ["Changed from {advice.old_quantity} to {advice.choice.quantity}:"]
  for step in steps {
    change = if step.change > 0 { "+{step.change}" } else { "{step.change}" }
    lines.push("{change.pad_start(6)} {describe_reason(step.reason, item, advice, today)}")
  }

  lines
}

fn describe_reason(reason: Reason, item: Item, advice: Advice, today: Date) -> Text {
  proved require is_advice_for(advice, item, today)

  match reason {
    :late_deliveries => describe_late_deliveries(item, advice, today)
    :before_arrival => "for demand that comes before this order could arrive"
    :safety_stock => "to keep a safety stock of {advice.outlook.safety_stock}"
    :minimum => "to reach the supplier's minimum of {item.terms.minimum}"
    :whole_packs => "to make whole packs of {item.terms.pack_size}"
    :shelf_space => "to fit the shelf, which has room for {advice.choice.room}"
    :nothing_fits =>
      "since the shelf has room for {advice.choice.room}, less than the supplier will sell"
  }
}

fn describe_late_deliveries(item: Item, advice: Advice, today: Date) -> Text {
  proved require is_advice_for(advice, item, today)

  LateDeliveries { overdue, later } = late_deliveries(item, advice, today)
  if overdue.is_empty() { return blame_later(later, advice, today) }

  var text = "for not counting what's overdue: {list_deliveries(overdue)}"
  if not later.is_empty() { text.add("; and {blame_later(later, advice, today)}") }
  text
}

fn blame_later(later: [Delivery], advice: Advice, today: Date) -> Text {
  // The words are true: with no order, some day from today on is short before each one is due.
  proved require every delivery in later {
    any day in 0..days_between(today, delivery.due) { shortage_on(advice.outlook, 0, day) > 0 }
  }

  "for demand that comes before these deliveries: {list_deliveries(later)}"
}

fn list_deliveries(deliveries: [Delivery]) -> Text {
  deliveries.map(delivery => "{delivery.units} due on {delivery.due}").join(", ")
}

// Whether each short day of the plan is within the dates of a SHORT line whose figures and cause
// are true.
spec fn tells_of_shortages(lines: [Text], item: Item, advice: Advice, today: Date) -> Bool {
  every day in 0..advice.outlook.planned_days {
    shortage_on(advice.outlook, advice.choice.quantity, day) == 0 or any summary: ShortageSummary {
      shortage_spans(summary, today, day)
        and is_true_shortage_summary(summary, advice, item.terms, today)
        and any line in lines {
          states_shortage(line, summary) and gives_cause(line, summary.cause, item, today)
        }
    }
  }
}

fn shortage_lines(item: Item, advice: Advice, today: Date) -> List<Text> {
  proved require is_advice_for(advice, item, today)
  claim tells_of_shortages(result, item, advice, today)
  claim all_start_with(result, "SHORT")

  shortage_summaries(item, advice, today).map(summary => shortage_line(summary, item, today))
}

// Whether the line has the summary's figures.
spec fn states_shortage(line: Str, summary: ShortageSummary) -> Bool {
  ShortageSummary { units, short_days, first, last, .. } = summary
  if short_days == 1 { return line.starts_with("SHORT by {units} on {first}. ") }
  line.starts_with("SHORT by {units} on {short_days} days from {first} to {last}. ")
}

fn shortage_line(summary: ShortageSummary, item: Item, today: Date) -> Text {
  claim states_shortage(result, summary) and gives_cause(result, summary.cause, item, today)

  dates = if summary.short_days == 1 {
    "{summary.first}"
  } else {
    "{summary.short_days} days from {summary.first} to {summary.last}"
  }

  "SHORT by {summary.units} on {dates}. {describe_cause(summary.cause, item, today)}"
}

spec fn gives_cause(line: Str, cause: Cause, item: Item, today: Date) -> Bool {
  match cause {
    :before_arrival => today.plus_days(item.lead_days) is some(arrival)
      and line.ends_with("No order can arrive before {arrival}.")
    :shelf_space => line.ends_with("The shelf has no room for a larger order.")
    :later_delivery(units, due) =>
      line.ends_with("A larger order would leave no room for the {units} due on {due}.")
    :passing_dip => line.ends_with("Listed deliveries restore it.")
  }
}

fn describe_cause(cause: Cause, item: Item, today: Date) -> Text {
  match cause {
    :before_arrival => "No order can arrive before {date_of(today, item.lead_days)}."
    :shelf_space => "The shelf has no room for a larger order."
    :later_delivery(units, due) =>
      "A larger order would leave no room for the {units} due on {due}."
    :passing_dip => "Listed deliveries restore it."
  }
}

// Whether a watched day that closes under the safety stock brings a LOW line, whose figures and
// cause are true.
spec fn tells_of_low_stock(lines: [Text], item: Item, advice: Advice, today: Date) -> Bool {
  not runs_low(advice) or any low: Low {
    is_lowest(low, advice, item.terms, today) and any line in lines {
      states_low(line, low, advice.outlook.safety_stock)
        and gives_cause(line, low.cause, item, today)
    }
  }
}

fn low_lines(item: Item, advice: Advice, today: Date) -> List<Text> {
  proved require is_advice_for(advice, item, today)
  claim tells_of_low_stock(result, item, advice, today)
  claim all_start_with(result, "LOW")
  claim result.size == if runs_low(advice) { 1 } else { 0 }

  low = low_stock(item, advice, today) else return []
  [low_line(low, advice.outlook.safety_stock, item, today)]
}

spec fn states_low(line: Str, low: Low, safety_stock: Int) -> Bool {
  line.starts_with(
    "LOW: down to {low.close} on {low.date}, under the safety stock of {safety_stock}. "
  )
}

fn low_line(low: Low, safety_stock: Size, item: Item, today: Date) -> Text {
  claim states_low(result, low, safety_stock) and gives_cause(result, low.cause, item, today)

  cause = describe_cause(low.cause, item, today)
  "LOW: down to {low.close} on {low.date}, under the safety stock of {safety_stock}. {cause}"
}

// Whether each planned day that a delivery leaves overfull has its line, with true figures.
spec fn tells_of_overfills(lines: [Text], item: Item, advice: Advice, today: Date) -> Bool {
  every day in 0..advice.outlook.planned_days {
    advice.outlook.days[day].due == 0 or excess_on(item, advice, day) <= 0 or any full: Overfill {
      days_between(today, full.date) == day
        and is_overfill(full, item, advice, today)
        and lines.has(
          "OVERFULL by {full.excess} on {full.date}, with the {full.units_due} due that day."
        )
    }
  }
}

fn overfull_lines(item: Item, advice: Advice, today: Date) -> List<Text> {
  claim tells_of_overfills(result, item, advice, today)
  claim all_start_with(result, "OVERFULL")

  overfills(item, advice, today).map(
    full => "OVERFULL by {full.excess} on {full.date}, with the {full.units_due} due that day."
  )
}

spec fn tells_of_overdue(lines: [Text], item: Item, today: Date) -> Bool {
  every due, units in item.deliveries {
    days_between(today, due) >= 0
      or any line in lines { line.starts_with("OVERDUE: {units} due on {due},") }
  }
}

fn overdue_lines(item: Item, advice: Advice, today: Date) -> List<Text> {
  proved require lists_overdue(advice.overdue, item, today)
  claim tells_of_overdue(result, item, today)
  claim all_start_with(result, "OVERDUE")

  prove every due, units in item.deliveries {
    days_between(today, due) >= 0 or advice.overdue.has(Delivery { due, units })
  }

  advice.overdue.map(
    late => "OVERDUE: {late.units} due on {late.due}, not counted until it has a new date."
  )
}

spec fn tells_of_overdue_overfill(lines: [Text], item: Item, advice: Advice, today: Date) -> Bool {
  overdue_fits(item, advice, today) or any full: OverdueOverfill {
    is_worst_overfill(full, item, advice, today)
      and lines.has(
        "If what's overdue comes, the shelf could be overfull by {full.excess} on {full.date}."
      )
  }
}

fn overdue_overfill_lines(item: Item, advice: Advice, today: Date) -> List<Text> {
  proved require is_advice_for(advice, item, today)
  claim tells_of_overdue_overfill(result, item, advice, today)
  claim all_start_with(result, "If what's overdue")

  full = overdue_overfill(item, advice, today) else return []
  ["If what's overdue comes, the shelf could be overfull by {full.excess} on {full.date}."]
}

spec fn never_says_empty(lines: [Text]) -> Bool {
  every line in lines { not line.starts_with("EMPTY") }
}

// Whether the last line is an EMPTY line with the right count, or else no line is an EMPTY line.
spec fn tells_of_empty_shelf(lines: [Text], item: Item, today: Date) -> Bool {
  if not may_have_lost_sales(item, today) { return never_says_empty(lines) }
  days = days_without_sales(item, today)
  lines.last() is some(last)
    and last.starts_with("EMPTY: none on hand, and no sales on {days} of the last 28 days,")
    and never_says_empty(lines[..lines.size - 1])
}

fn empty_shelf_lines(item: Item, today: Date) -> List<Text> {
  claim tells_of_empty_shelf(result, item, today)

  days = empty_days(item, today) else return []
  [
    "EMPTY: none on hand, and no sales on {days} of the last {days_of_history} days, so the forecast may be too low.",
  ]
}
