// Input that stops the run.
import server/scenarios { run_command, write_file }
import ../helpers { deliveries_header, items_header, safety_header, sales_header }
import ./running { command, refusal, run_on, sample_items, steady_sales, with_sample }

test "a missing file is named" with scenarios {
  with_sample(() => {
    expect run_command("items gone deliveries --today 2027-01-06")
      == refusal(`"gone": no such file or folder`)
  })
}

test "a bad file is named, with its line, and nothing is printed" with scenarios {
  (file, text, problem) = each(
    ("items", "{items_header}\ntape,1,2,0,4,5", "pack_size: must be 1 to 1000000000000"),
    ("sales", "{sales_header}\nglue,2027-01-01,1", `"glue" isn't in the items file`),
    ("sales", "{sales_header}\ntape,0000-01-01,1", "date: can't be in the year 0"),
    ("deliveries", "{deliveries_header}\ntape,2027-01-09,1.5", "quantity: must be a whole number"),
  )
  with_sample(() => {
    write_file(file, text)
    expect run_command(command) == refusal("{file}: {problem}, on line 2")
  })
}

test "a bad safety stock is named, with its line" with scenarios {
  items = "{safety_header}\ntape,50,2,1,0,200,20\nlabels,50,2,1,0,200,366d\n"
  problem = "must be 0 to 1000000000000 units, 0d to 365d, or auto"
  expect run_on(items, steady_sales(["tape"], a_day: 10))
    == refusal("items: safety_stock: {problem}, on line 3")
}

test "even a delivery of 0 has to be of a listed item" with scenarios {
  items = "{items_header}\ntape,50,2,10,0,200\n"
  deliveries = "tape,2027-01-08,10\nTape,2027-01-09,0\n"
  expect run_on(items, steady_sales(["tape"], a_day: 10), deliveries)
    == refusal(`deliveries: "Tape" isn't in the items file, on line 3`)
}

test "a bad row stops the run, even if its item would be left out" with scenarios {
  items = "{safety_header}\ntape,50,2,10,0,200,5\ntwine,110,2,1,0,200\n"
  ran = run_on(items, steady_sales(["tape", "twine"], a_day: 10), options: "--orders-only")
  expect ran.exit_code == 1 and ran.stdout == "" and ran.stderr.contains("line 3")
}

test "two spellings of one column stop the run, as a repeat does" with scenarios {
  heading = each("safety_stock", "Safety-Stock")
  items = "{safety_header},{heading}\ntape,100,2,10,0,200,30,5\n"
  expect run_on(items, steady_sales(["tape"], a_day: 10))
    == refusal("items: two columns have the same name, on line 1")
}

test "ditto marks in two rows running stop the run, at the first of them" with scenarios {
  (file, text, line) = each(
    (
      "deliveries",
      "{deliveries_header},supplier\ntape,2027-01-06,5,Acme\ntape,2027-01-07,5,\"\ntape,2027-01-08,25,\"\n",
      3,
    ),
    (
      "items",
      "{items_header},supplier\ntape,0,0,1,0,100,Acme\nglue,0,0,1,0,100,\"\npens,0,0,1,0,100,\"\n",
      3,
    ),
    ("sales", "{sales_header},till\ntape,2027-01-04,20,\"\ntape,2027-01-05,20,\"\n", 2),
  )
  with_sample(() => {
    write_file(file, text)
    expect run_command(command) == refusal("{file}: a quote isn't closed, on line {line}")
  })
}

test "an empty row counts in line numbers" with scenarios {
  with_sample(() => {
    rows = "tape,0,0,1,0,100,Acme\n,,,,,,\nglue,0,0,1,0,100,\"\npens,0,0,1,0,100,\"\n"
    write_file("items", "{items_header},supplier\n{rows}")
    expect run_command(command) == refusal("items: a quote isn't closed, on line 4")
  })
}

test "a plan has to end inside the calendar" with scenarios {
  with_sample(() => {
    expect run_command("{command} --review-days 3000000")
      == refusal(`"tape": the plan would run past 9999-12-31`)
  })
}

test "nothing is printed if a later item has no advice" with scenarios {
  with_sample(() => {
    write_file("items", "{sample_items.utf8_lossy()}glue,0,3000000,1,0,9")
    expect run_command(command) == refusal(`"glue": the plan would run past 9999-12-31`)
  })
}
