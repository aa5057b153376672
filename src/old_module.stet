// Calls the stockroom's old Python module, legacy/stockroom.py. old_module.py answers the port.
import glue
import time { Date }
import ./units { Units }

pub type PythonDate = Date where it.year >= 1, "can't be in the year 0"

pub port OldModule {
  // Returns the demand on each of `days` days, starting with today.
  forecast(sales: Map<PythonDate, Units>, today: PythonDate, days: Size) readonly -> List<Units>
    fails glue.LibraryError
    guarded claim if succeeds { result.size == days }

  // Returns what the old formula would order. It's never told when a delivery is due.
  suggest_order(demand: [Units], on_hand: Units, outstanding: [Units]) readonly -> Int
    fails glue.LibraryError
    guarded claim if succeeds { result >= 0 }
}
