// The lines under the report's title: the WARNINGs, and the count of the items that are left out.
import time { Date, days_between }
import ../sales_dates { SalesDates }
import ../sales_history { days_of_history }

pub fn sales_warnings(dates: SalesDates, today: Date) -> Text {
  old_sales_warning(dates.latest, today)
    + short_sales_warning(dates.earliest, today)
    + future_sales_warning(dates.latest_future)
}

const max_days_without_sales = 7

pub fn old_sales_warning(latest_sale: Date?, today: Date) -> Text {
  claim result.is_empty() == (latest_sale is some(date) and days_between(date, today) <= 7)
  claim if latest_sale is some(date) {
    result.is_empty() or result.starts_with("WARNING: the sales stop at {date},")
  } else {
    result.starts_with("WARNING: no sales ")
  }

  latest =
    latest_sale else return "WARNING: no sales are dated before today, so every forecast is 0.\n"
  if days_between(latest, today) <= max_days_without_sales { return "" }
  "WARNING: the sales stop at {latest}, so forecasts may be too low.\n"
}

pub fn short_sales_warning(earliest_sale: Date?, today: Date) -> Text {
  claim if earliest_sale is some(date) and days_between(date, today) < 28 {
    result.starts_with("WARNING: the sales only start at {date},")
  } else {
    result.is_empty()
  }

  earliest = earliest_sale else return ""
  if days_between(earliest, today) >= days_of_history { return "" }
  "WARNING: the sales only start at {earliest}, so forecasts may be too low.\n"
}

pub fn future_sales_warning(latest_future_sale: Date?) -> Text {
  claim if latest_future_sale is some(date) {
    result.starts_with("WARNING: sales dated after today, up to {date},")
  } else {
    result.is_empty()
  }

  latest = latest_future_sale else return ""
  "WARNING: sales dated after today, up to {latest}, are not counted.\n"
}

pub fn left_out_line(count: Size) -> Text {
  claim if count == 0 { result.is_empty() } else { result.starts_with("Not shown: {count} item") }

  if count == 0 { return "" }
  noun = if count == 1 { "item" } else { "items" }
  "Not shown: {count} {noun} with nothing to order.\n"
}
