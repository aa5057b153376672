// Compares the whole command with a model that tries every order, on small stockrooms.
import server/scenarios { run_command, write_file }
import ./examples { on_day }
import ./main

type Small = Int where 0 <= it <= 9
type Positive = Int where 1 <= it <= 9
type Amount = Int where 0 <= it <= 60
type Offset = Int where -2 <= it <= 20

// Each week sells the same, so the forecast is just that week again.
data World {
  week: [Small; 7],
  deliveries: [(Offset, Amount); 3],
  delivery_count: Int,
  on_hand: Amount,
  lead_days: Small,
  review_days: Positive,
  pack_size: Positive,
  minimum: Amount,
  shelf_space: Amount,
} where 0 <= delivery_count <= 3

// One day's stock after the deliveries, and the customers who left with nothing.
data Tally { stock: Int, missed: Int }

fn World.outstanding(self) -> [(Offset, Amount)] { @deliveries[..@delivery_count] }

fn World.planned_days(self) -> Int { @lead_days + @review_days }

// Serves one customer at a time, for longer than any plan or delivery takes.
fn World.play(self, ordered: Int) -> List<Tally> {
  var shelf: Int = @on_hand, tallies = List<Tally>()
  for day in 0..30 {
    for (due, quantity) in @outstanding() {
      if due == day { shelf += quantity }
    }

    if day == @lead_days { shelf += ordered }
    var tally = Tally { stock: shelf, missed: 0 }
    for _ in 0..@week[day % 7] {
      if shelf > 0 { shelf -= 1 } else { tally.missed += 1 }
    }

    tallies.push(tally)
  }

  tallies
}

fn World.permits(self, ordered: Int) -> Bool {
  if ordered % @pack_size != 0 or 0 < ordered < @minimum { return false }
  without = @play(0)
  for day, tally in @play(ordered) {
    if tally.stock > @shelf_space and tally.stock > without[day].stock { return false }
  }

  true
}

fn World.missed(self, ordered: Int) -> List<Int> {
  @play(ordered)[..@planned_days()].map(tally => tally.missed)
}

fn World.best_order(self) -> Int {
  var best = 0
  for ordered in 1..=100 {
    if @permits(ordered) and @missed(ordered).sum() < @missed(best).sum() { best = ordered }
  }

  best
}

fn World.first_short(self, ordered: Int) -> Text {
  if @missed(ordered).find_where(n => n > 0) is some(day) { "{on_day(day)}" } else { "-" }
}

fn World.write_files(self) {
  var sales = "sku,date,sold\n", deliveries = "sku,due,quantity\n"
  for day in 0..28 { sales.add("x,{on_day(day - 28)},{@week[day % 7]}\n") }
  for (due, quantity) in @outstanding() { deliveries.add("x,{on_day(due)},{quantity}\n") }
  row = "x,{@on_hand},{@lead_days},{@pack_size},{@minimum},{@shelf_space}"
  write_file("items", "sku,on_hand,lead_days,pack_size,minimum,shelf_space\n{row}")
  write_file("sales", sales)
  write_file("deliveries", deliveries)
}

// Returns the number that follows `prefix` on each line that has one there.
fn numbers_after(prefix: Str, lines: [Str]) -> List<Int> {
  lines.filter_map(line => (try (try line.trim().strip_prefix(prefix)).words().first()).to_int())
}

test "the report agrees with trying every order" (world: World) with scenarios {
  var forecast = 0
  for day in 0..world.planned_days() { forecast += world.week[day % 7] }
  old_order = max(forecast - world.on_hand - world.outstanding().sum(pair => pair.1), 0)
  new_order = world.best_order()

  scenarios.run(main.main, autostart: false, () => {
    world.write_files()
    options = "--today {on_day(0)} --review-days {world.review_days}"
    report = run_command("items sales deliveries {options}").stdout
    lines = report.lines()
    expect lines[3].words().list().join(" ")
      == [
        "x {on_day(world.planned_days() - 1)} {forecast} {old_order} {new_order}",
        "{new_order / world.pack_size} {world.first_short(0)} {world.first_short(new_order)}",
      ].join(" ")

    missed = world.missed(new_order)
    by_cause = [missed[..world.lead_days].sum(), missed[world.lead_days..].sum()]
    expect numbers_after("SHORT by", lines) == by_cause.filter(units => units > 0)

    expect report.contains("Changed from") == (new_order != old_order)
    expect numbers_after("", lines).sum() == new_order - old_order
    expect not report.contains("deliveries: \n")
    expect report.contains("OVERDUE") == world.outstanding().any(pair => pair.0 < 0 < pair.1)
  })
}
