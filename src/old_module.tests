// These call the real Python module. test/legacy.py has the tests of its own rules.
import ./helpers { on_day }
import ./sales_history { days_of_history }
import ./units { max_units }

test "the forecast comes from Python" {
  sales = Map<PythonDate, Units>.of_pairs([(on_day(-5), 10), (on_day(-12), 30), (on_day(-7), 4)])
  expect OldModule.forecast(sales, on_day(0), 8) == [1, 0, 10, 0, 0, 0, 0, 1]
}

test "the forecast goes back just as far as the program's own history" {
  (days_ago, is_counted) = each((days_of_history, true), (days_of_history + 1, false))
  sales = Map<PythonDate, Units>.of_pairs([(on_day(-days_ago), 100)])
  expect (OldModule.forecast(sales, on_day(0), 7).sum() > 0) == is_counted
}

test "the largest sales give a forecast that's in range" {
  var sales = Map<PythonDate, Units>()
  for offset in -28..0 { sales[on_day(offset)] = max_units }
  expect OldModule.forecast(sales, on_day(0), 2) == [max_units, max_units]
}

// horizon.stet relies on this to skip the days of an item that never sells.
test "an item with no demand for a week is never forecast to sell" {
  sales = Map<PythonDate, Units>.of_pairs([(on_day(each(-30..9)), each(0, 1))])
  demand = OldModule.forecast(sales, on_day(0), 400)
  expect demand[..7].sum() > 0 or demand.sum() == 0
}

test "the old formula counts every outstanding delivery" {
  expect OldModule.suggest_order([5, 5, 5], 4, [3, 6]) == 2
  expect OldModule.suggest_order([5, 5, 5], 4, [100]) == 0
}

test "Python takes the first and last dates that the port allows" {
  first = Date { year: 1, month: 1, day: 1 }
  last = Date { year: 9999, month: 12, day: 31 }
  sales = Map<PythonDate, Units>.of_pairs([(first, 4), (last, 4)])
  expect OldModule.forecast(sales, first, 2) == [0, 0]
  expect OldModule.forecast(sales, last, 2) == [0, 0]
  expect PythonDate.of(Date { year: 0, month: 12, day: 31 }) is none
}
