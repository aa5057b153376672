// Compares all that the command prints with a model that tries every order, on small stockrooms.
// The model shares no code with the program, and finds each figure by search.
import random { Rng }
import server/scenarios { CommandResult, run_command, write_file }
import ./helpers { Few, deliveries_header, on_day, safety_header, sales_header }
import ./main

type Small = Int where 0 <= it <= 9
type Positive = Int where 1 <= it <= 9
type Amount = Int where 0 <= it <= 60
type SaleDay = Int where -30 <= it <= 3
type DueDay = Int where -2 <= it <= 20
type FewDays = Int where 0 <= it <= 4
type Safety = units(Amount) | days(FewDays) | auto

// Longer than any plan or delivery takes, and more than any shelf holds or any item wants.
const days_played = 30
const largest_order = 170

data Product {
  week: [Small; 7],  // what it sold in each of the last four weeks, from today's weekday on
  other_sales: Few<(SaleDay, Small)>,
  deliveries: Few<(DueDay, Amount)>,
  on_hand: Amount,
  lead_days: Small,
  pack_size: Positive,
  minimum: Amount,
  shelf_space: Amount,
  safety: Safety?,
}

fn written(safety: Safety?) -> Text {
  match safety {
    none => ""
    some(:units(units)) => "{units}"
    some(:days(days)) => "{days}d"
    some(:auto) => "Auto"
  }
}

fn Product.sales(self) -> List<(Int, Int)> {
  var sales = List<(Int, Int)>()
  for (day, units) in @other_sales { sales.push((day, units)) }
  for day in 0..28 {
    if @week[day % 7] > 0 { sales.push((day - 28, @week[day % 7])) }
  }

  sales
}

fn Product.forecast(self) -> List<Int> {
  sales = @sales().filter(((day, _)) => -28 <= day < 0)
  var demand = List<Int>(), quarters = 0
  for day in 0..days_played {
    quarters += sales.sum(((past, units)) => if (day - past) % 7 == 0 { units } else { 0 })
    demand.push(quarters.ceil_div(4) - demand.sum())
  }

  demand
}

fn Product.safety_units(self, safety: Safety, planned_days: Int) -> Int {
  sales = @sales().filter(((day, _)) => -28 <= day < 0)
  match safety {
    :units(units) => units
    :days(days) => orders_where(n => n * 28 >= sales.sum(sale => sale.1) * days)[0]
    :auto => {
      var squares = 0.0  // Floats hold these small sixteenths exactly.
      for day in -28..0 {
        sold = sales.sum(((past, units)) => if past == day { units } else { 0 })
        weekday = sales.sum(((past, units)) => if (day - past) % 7 == 0 { units } else { 0 })
        squares += (F64(sold) - F64(weekday) / 4.0).powi(2)
      }

      orders_where(n => (F64(n) / 2.0).powi(2) * 21.0 >= squares * F64(planned_days))[0]
    }
  }
}

fn Product.due_on(self, day: Int) -> Int {
  @deliveries.sum(((due, quantity)) => if due == day { quantity } else { 0 })
}

// One day's stock after the deliveries, the customers who left with nothing, and what's left.
data Tally { stock: Int, missed: Int, close: Int = 0 }

// Serves one customer at a time.
fn Product.play(self, demand: [Int], ordered: Int) -> List<Tally> {
  var shelf: Int = @on_hand, tallies = List<Tally>()
  for day, customers in demand {
    shelf += @due_on(day)
    if day == @lead_days { shelf += ordered }
    var tally = Tally { stock: shelf, missed: 0 }
    for _ in 0..customers {
      if shelf > 0 { shelf -= 1 } else { tally.missed += 1 }
    }

    tallies.push(Tally { ..tally, close: shelf })
  }

  tallies
}

// What each order would do to a product. `plays[n]` is for an order of n.
data Trial {
  product: Product,
  planned_days: Int,
  safety: Int,
  demand: List<Int>,
  plays: List<List<Tally>>,
}

fn Trial.new(product: Product, review_days: Int, option: Safety?) -> Trial {
  demand = product.forecast()
  plays = List.filled_by(largest_order + 1, ordered => product.play(demand, ordered))
  planned_days = product.lead_days + review_days
  safety = product.safety_units(product.safety else option else :units(0), planned_days)
  Trial { product, planned_days, safety, demand, plays }
}

fn numbers_where(from: Int, to: Int, is_wanted: fn(Int) -> Bool) -> List<Int> {
  List.filled_by(to - from, at => from + at).filter(n => is_wanted(n))
}

fn orders_where(is_wanted: fn(Int) -> Bool) -> List<Int> {
  numbers_where(0, largest_order + 1, is_wanted)
}

fn Trial.is_accepted(self, ordered: Int) -> Bool {
  ordered % @product.pack_size == 0 and not 0 < ordered < @product.minimum
}

fn Trial.first_misfit(self, ordered: Int) -> Int? {
  for day, tally in @plays[ordered] {
    if tally.stock > @product.shelf_space and tally.stock > @plays[0][day].stock { return day }
  }

  none
}

fn Trial.fits(self, ordered: Int) -> Bool { @first_misfit(ordered) is none }

fn Trial.missed(self, ordered: Int, from: Int, to: Int) -> Int {
  @plays[ordered][from..to].sum(tally => tally.missed)
}

fn Trial.short_days(self, ordered: Int, from: Int, to: Int) -> List<Int> {
  numbers_where(from, to, day => @plays[ordered][day].missed > 0)
}

fn Trial.forecast(self) -> Int { @demand[..@planned_days].sum() }

fn Trial.old_order(self) -> Int {
  max(@forecast() - @product.on_hand - @product.deliveries.sum(pair => pair.1), 0)
}

fn Trial.watched(self, ordered: Int) -> [Tally] {
  @plays[ordered][@product.lead_days..@planned_days]
}

fn Trial.is_safe(self, ordered: Int) -> Bool {
  @watched(ordered).all(tally => tally.missed == 0 and tally.close >= @safety)
}

fn Trial.dip_passes(self) -> Bool {
  @watched(0).all(tally => tally.missed == 0) and @plays[0][@planned_days - 1].close >= @safety
}

fn Trial.best_order(self) -> Int {
  if @safety == 0 { return @order_for_demand() }
  if @dip_passes() { return 0 }
  permitted = orders_where(n => @is_accepted(n) and @fits(n))
  permitted.first_where(n => @is_safe(n)) else permitted[permitted.size - 1]
}

// With no safety stock, it's the smallest order that leaves the least shortage.
fn Trial.order_for_demand(self) -> Int {
  var best = 0
  for ordered in orders_where(n => @is_accepted(n) and @fits(n)) {
    if @missed(ordered, 0, @planned_days) < @missed(best, 0, @planned_days) { best = ordered }
  }

  best
}

fn Trial.first_short(self, ordered: Int) -> Text {
  if @short_days(ordered, 0, @planned_days).first() is some(day) { "{on_day(day)}" } else { "-" }
}

fn Trial.row(self, sku: Str, shows_safety: Bool) -> Text {
  best = @best_order()
  safety = if shows_safety { "{@safety} " } else { "" }
  "{sku} {on_day(@planned_days - 1)} {@forecast()} {safety}{@old_order()} {best} "
    + "{best / @product.pack_size} {@first_short(0)} {@first_short(best)}\n"
}

// Lists the deliveries on the days that are picked.
fn Trial.deliveries_where(self, is_picked: fn(Int) -> Bool) -> List<Text> {
  numbers_where(-2, days_played, day => @product.due_on(day) > 0 and is_picked(day))
    .map(day => "{@product.due_on(day)} due on {on_day(day)}")
}

fn Trial.late_reason(self) -> Text {
  last_short = @short_days(0, 0, @planned_days).last() else days_played
  overdue = @deliveries_where(day => day < 0).join(", ")
  later = @deliveries_where(day => day > last_short).join(", ")
  var parts = List<Text>()
  if overdue != "" { parts.push("for not counting what's overdue: {overdue}") }
  if later != "" {
    parts.push("for demand that comes before these deliveries: {later}")
  }

  parts.join("; and ")
}

fn Trial.reasons(self) -> Text {
  best = @best_order()
  if best == @old_order() { return "" }

  needed = orders_where(n => @missed(n, @product.lead_days, @planned_days) == 0)[0]
  safe = if @dip_passes() { needed } else { orders_where(n => @is_safe(n))[0] }
  raised = orders_where(n => n >= safe and not 0 < n < @product.minimum)[0]
  wanted = orders_where(n => n >= safe and @is_accepted(n))[0]
  room = orders_where(n => not @fits(n))[0] - 1
  shelf_reason = if orders_where(n => 0 < n <= room and @is_accepted(n)).is_empty() {
    "since the shelf has room for {room}, less than the supplier will sell"
  } else {
    "to fit the shelf, which has room for {room}"
  }

  stages: List<(Int, Text)> = [
    (@missed(0, 0, @planned_days), @late_reason()),
    (needed, "for demand that comes before this order could arrive"),
    (safe, "to keep a safety stock of {@safety}"),
    (raised, "to reach the supplier's minimum of {@product.minimum}"),
    (wanted, "to make whole packs of {@product.pack_size}"),
    (best, shelf_reason),
  ]

  var text = "Changed from {@old_order()} to {best}:\n", so_far = @old_order()
  for (quantity, reason) in stages {
    if quantity > so_far { text.add("+{quantity - so_far} {reason}\n") }
    if quantity < so_far { text.add("-{so_far - quantity} {reason}\n") }
    so_far = quantity
  }

  text
}

fn Trial.shortage(self, from: Int, to: Int, cause: Str) -> Text {
  best = @best_order()
  units = @missed(best, from, to)
  match @short_days(best, from, to).map(day => on_day(day)) {
    [] => ""
    [only] => "SHORT by {units} on {only}. {cause}\n"
    dates =>
      "SHORT by {units} on {dates.size} days from {dates[0]} to {dates[dates.size - 1]}. {cause}\n"
  }
}

fn Trial.shelf_cause(self) -> Text {
  best = @best_order()
  larger = orders_where(n => n > best and @is_accepted(n))[0]
  if @first_misfit(larger) is some(day) and day > @product.lead_days {
    "A larger order would leave no room for the {@product.due_on(day)} due on {on_day(day)}."
  } else {
    "The shelf has no room for a larger order."
  }
}

fn Trial.low(self) -> Text {
  closes = @watched(@best_order()).map(tally => tally.close)
  lowest = numbers_where(0, closes.size, at => closes.all(close => close >= closes[at]))[0]
  if closes[lowest] >= @safety { return "" }
  cause = if @dip_passes() { "Listed deliveries restore it." } else { @shelf_cause() }
  "LOW: down to {closes[lowest]} on {on_day(@product.lead_days + lowest)}, "
    + "under the safety stock of {@safety}. {cause}\n"
}

fn Trial.overfull_days(self) -> Text {
  var text = ""
  for day, tally in @plays[@best_order()][..@planned_days] {
    if @product.due_on(day) > 0 and tally.stock > @product.shelf_space {
      text.add("OVERFULL by {tally.stock - @product.shelf_space} on {on_day(day)}, ")
      text.add("with the {@product.due_on(day)} due that day.\n")
    }
  }

  text
}

fn Trial.if_overdue_comes(self) -> Text {
  overdue = @product.due_on(-2) + @product.due_on(-1)
  mornings = @plays[@best_order()][..@planned_days].map(tally => tally.stock)
  fullest = numbers_where(0, @planned_days, day => mornings.all(stock => stock <= mornings[day]))[0]
  excess = mornings[fullest] + overdue - @product.shelf_space
  if overdue == 0 or excess <= 0 { return "" }
  "If what's overdue comes, the shelf could be overfull by {excess} on {on_day(fullest)}.\n"
}

fn Product.empty_shelf(self) -> Text {
  sales = @sales()
  idle = numbers_where(-28, 0, day => not sales.any(((past, units)) => past == day and units > 0))
  if @on_hand != 0 or @shelf_space == 0 or idle.is_empty() { return "" }
  "EMPTY: none on hand, and no sales on {idle.size} of the last 28 days, "
    + "so the forecast may be too low.\n"
}

fn Trial.notes(self, sku: Str) -> Text {
  arrival = @product.lead_days
  var notes = @reasons()
    + @shortage(0, arrival, "No order can arrive before {on_day(arrival)}.")
    + @shortage(arrival, @planned_days, @shelf_cause())
    + @low()
    + @overfull_days()
  for delivery in @deliveries_where(day => day < 0) {
    notes.add("OVERDUE: {delivery}, not counted until it has a new date.\n")
  }

  notes.add(@if_overdue_comes())
  notes.add(@product.empty_shelf())
  if notes.is_empty() { "" } else { "\n{sku}\n{notes}" }
}

// The names run backward, so that a report that's sorted by name won't match.
fn sku_at(at: Int) -> Text { "item{999 - at}" }

fn old_file_warning(products: [Product]) -> Text {
  days = products.flat_map(product => product.sales()).map(sale => sale.0).filter(day => day < 0)
  if days.any(day => day >= -7) { return "" }
  match days.max() {
    some(day) => "WARNING: the sales stop at {on_day(day)}, so forecasts may be too low.\n"
    none => "WARNING: no sales are dated before today, so every forecast is 0.\n"
  }
}

fn short_file_warning(products: [Product]) -> Text {
  days = products.flat_map(product => product.sales()).map(sale => sale.0)
  first = days.min() else return ""
  if not -28 < first < 0 { return "" }
  "WARNING: the sales only start at {on_day(first)}, so forecasts may be too low.\n"
}

fn future_warning(products: [Product]) -> Text {
  sales =
    products.flat_map(product => product.sales()).filter(((day, units)) => day > 0 and units > 0)
  last = sales.map(sale => sale.0).max() else return ""
  "WARNING: sales dated after today, up to {on_day(last)}, are not counted.\n"
}

// With --orders-only, an OVERDUE line is the only note that may go unprinted.
fn Trial.can_be_left_out(self) -> Bool {
  notes = @notes(sku: "")
  @best_order() == 0 and notes.lines().all(line => line.is_empty() or line.starts_with("OVERDUE"))
}

fn expected_count(left_out: Int) -> Text {
  match left_out {
    0 => ""
    1 => "Not shown: 1 item with nothing to order.\n"
    else => "Not shown: {left_out} items with nothing to order.\n"
  }
}

fn expected_report(
  products: [Product],
  review_days: Int,
  option: Safety?,
  orders_only: Bool,
) -> Text {
  shows_safety = option is not none or products.any(product => product.safety is not none)
  heading = if shows_safety { "Safety " } else { "" }
  var rows = "Item Through Forecast {heading}Old New Packs Runs short Still short\n", notes = ""
  var left_out = 0
  for at, product in products {
    trial = Trial(product, review_days, option)
    if orders_only and trial.can_be_left_out() {
      left_out += 1
      continue
    }

    rows.add(trial.row(sku_at(at), shows_safety))
    notes.add(trial.notes(sku_at(at)))
  }

  warnings = old_file_warning(products) + short_file_warning(products) + future_warning(products)
  "Orders for {on_day(0)}\n{warnings}{expected_count(left_out)}\n{rows}{notes}"
}

// The sales and deliveries of different items are mixed together, in no order.
fn write_files(products: [Product]) {
  var items = "", sales = List<Text>(), deliveries = List<Text>(), rng = random.new(0)
  for at, product in products {
    sku = sku_at(at)
    items.add("{sku},{product.on_hand},{product.lead_days},")
    items.add("{product.pack_size},{product.minimum},{product.shelf_space},")
    items.add("{written(product.safety)}\n")
    for (day, units) in product.sales() { sales.push("{sku},{on_day(day)},{units}\n") }
    for (day, units) in product.deliveries { deliveries.push("{sku},{on_day(day)},{units}\n") }
  }

  rng.shuffle(edit sales)
  rng.shuffle(edit deliveries)
  write_file("items", "{safety_header}\n{items}")
  write_file("sales", "{sales_header}\n{sales.join("")}")
  write_file("deliveries", "{deliveries_header}\n{deliveries.join("")}")
}

// The model leaves out only the spaces that line things up, which the sample's test checks.
fn expect_agreement(
  products: [Product],
  review_days: Int,
  option: Safety? = none,
  orders_only: Bool = false,
) {
  expected = expected_report(products, review_days, option, orders_only)
  var options = "--today {on_day(0)} --review-days {review_days}"
  if option is not none { options.add(" --safety-stock {written(option)}") }
  if orders_only { options.add(" --orders-only") }
  scenarios.run(main.main, autostart: false, () => {
    write_files(products)
    ran = run_command("items sales deliveries {options}")
    stdout = ran.stdout.split('\n').map(line => line.words().list().join(" ")).join("\n")
    expect CommandResult { ..ran, stdout } == CommandResult { stdout: expected }
  })
}

test "the report agrees with trying every order" (
  products: Few<Product>,
  review_days: Positive,
  option: Safety?,
) with scenarios {
  expect_agreement(products, review_days, option)
}

test "the report of orders only agrees with trying every order" (
  products: Few<Product>,
  review_days: Positive,
  option: Safety?,
) with scenarios {
  expect_agreement(products, review_days, option, orders_only: true)
}

fn random_product(edit rng: Rng) -> Product {
  var week: [Small; 7] = [0; 7], other_sales = List<(SaleDay, Small)>()
  var deliveries = List<(DueDay, Amount)>()
  most_sold = rng.between(0, 9)
  for edit units in week { units = rng.between(0, most_sold) }
  for _ in 0..rng.below(5) { other_sales.push((rng.between(-30, 1), rng.between(0, 9))) }
  for _ in 0..rng.below(5) { deliveries.push((rng.between(-2, 20), rng.between(0, 15))) }
  Product {
    week,
    other_sales,
    deliveries,
    on_hand: rng.between(0, 20),
    lead_days: rng.between(0, 9),
    pack_size: rng.between(1, 9),
    minimum: rng.between(0, 30),
    shelf_space: rng.between(0, 60),
    safety: none,
  }
}

fn random_safety(edit rng: Rng) -> Safety? {
  match rng.below(5) {
    0 => none
    1 => :auto
    2 => :days(rng.between(0, 4))
    else => :units(rng.between(0, 20))
  }
}

fn random_product_with_safety(edit rng: Rng) -> Product {
  Product { ..random_product(edit rng), safety: random_safety(edit rng) }
}

fn random_unsold_product(edit rng: Rng) -> Product {
  Product { ..random_product(edit rng), week: [0; 7], other_sales: [] }
}

fn stockroom(seed: Int, draw: fn(edit Rng) -> Product) -> List<Product> {
  var rng = random.new(seed), products = List<Product>()
  for _ in 0..100 { products.push(draw(edit rng)) }
  products
}

// Generated values lean toward the ends of their ranges, where limits seldom meet each other.
test "the report agrees on a busy stockroom, whose figures are spread evenly" with scenarios {
  set_time_limit(120s)
  review_days = each(1, 4, 9)
  products = stockroom(seed: review_days, draw: random_product)
  expect_agreement(products, review_days)
}

test "the report agrees on a busy stockroom that keeps safety stocks" with scenarios {
  set_time_limit(120s)
  review_days = each(1, 4, 9)
  products = stockroom(seed: 10 + review_days, draw: random_product_with_safety)
  expect_agreement(products, review_days, :days(2))
}

test "the report agrees on a stockroom where nothing sells" with scenarios {
  set_time_limit(120s)
  review_days = each(1, 4)
  products = stockroom(seed: 20 + review_days, draw: random_unsold_product)
  expect_agreement(products, review_days, :units(25))
}

test "the report of orders only agrees on a busy stockroom" with scenarios {
  set_time_limit(120s)
  review_days = each(1, 4)
  products = stockroom(seed: 30 + review_days, draw: random_product_with_safety)
  expect_agreement(products, review_days, orders_only: true)
}
