// The sample and the options. The command's other tests are in end_to_end/, by subject.
import time
import server/scenarios { CommandResult, run_command }
import ./helpers { items_header }
import ./end_to_end/running { command, run_on, sample_report, steady_sales, with_sample }

test "the sample's report" with scenarios {
  with_sample(() => {
    expect run_command(command) == CommandResult { stdout: sample_report.utf8_lossy() }
  })
}

test "today is the local date unless it's given" with scenarios {
  with_sample(() => {
    date = time.date(Clock.now() + 14h)
    expect run_command("TZ=LINT-14 items sales deliveries").stdout
      .starts_with("Orders for {date}\n")
    expect run_command("TZ=Nowhere items sales deliveries").stderr.contains("pass --today")
  })
}

test "a longer review runs over a leap day" with scenarios {
  items = "{items_header}\nbread,20,3,6,0,100\nfuses,1,3,5,0,20\n"
  sales = """
    bread,2028-01-29,12
    bread,2028-02-05,12
    bread,2028-02-12,12
    bread,2028-02-19,12
    fuses,2028-01-26,3
    """
  report = """
    Orders for 2028-02-23

    Item   Through     Forecast  Old  New  Packs  Runs short  Still short
    bread  2028-03-10        24    4    6      1  2028-03-04  -
    fuses  2028-03-10         3    2    5      1  2028-03-01  -

    bread
      Changed from 4 to 6:
          +2 to make whole packs of 6

    fuses
      Changed from 2 to 5:
          +3 to make whole packs of 5

    """
  expect run_on(items, sales, options: "--review-days 14", today: "2028-02-23")
    == CommandResult { stdout: report }
}

test "a bad option exits with 2" with scenarios {
  options = each(
    "--review-days 0",
    "--today 2027-02-30",
    "--today 0000-01-01",
    "--safety-stock 366d",
    "--safety-stock -1",
    "--safety-stock=",
    "--orders-only=yes",
    "--orders-only yes",
  )
  with_sample(() => {
    expect run_command("items sales deliveries {options}").exit_code == 2
  })
}

test "a bad option is named, and nothing is printed" with scenarios {
  items = "{items_header}\ntape,50,2,10,0,200\n"
  ran = run_on(items, steady_sales(["tape"], a_day: 10), options: "--review-days 0")
  expect ran.exit_code == 2 and ran.stdout == "" and ran.stderr.contains("--review-days")
}
