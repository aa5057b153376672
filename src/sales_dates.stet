// Finds the dates that show whether the sales file as a whole is complete. The WARNINGs under the
// report's title go by these.
import time { Date }
import ./items { Items }

// Each of these may be any item's.
pub data SalesDates {
  earliest: Date?,       // the first row before today
  latest: Date?,         // the last row before today
  latest_future: Date?,  // the last sale above 0 after today
}

pub spec fn are_sales_dates(dates: SalesDates, items: Items, today: Date) -> Bool {
  is_earliest_sale(dates.earliest, items, today)
    and is_latest_sale(dates.latest, items, today)
    and is_latest_future_sale(dates.latest_future, items, today)
}

// Whether `earliest` is the date of the earliest row of sales before today, even if it has 0 sold,
// or is none if there's no such row.
spec fn is_earliest_sale(earliest: Date?, items: Items, today: Date) -> Bool {
  (earliest is not some(date)
      or date < today and any _, item in items { item.sales.keys().has(date) })
    and every _, item in items {
      every sold_on, _ in item.sales {
        sold_on >= today or earliest is some(first) and sold_on >= first
      }
    }
}

// Whether `latest` is the date of the latest row of sales before today, even if it has 0 sold, or
// is none if there's no such row.
spec fn is_latest_sale(latest: Date?, items: Items, today: Date) -> Bool {
  (latest is not some(date)
      or date < today and any _, item in items { item.sales.keys().has(date) })
    and every _, item in items {
      every sold_on, _ in item.sales {
        sold_on >= today or latest is some(last) and sold_on <= last
      }
    }
}

// Whether `latest` is the latest date after today on which anything was sold, or is none if there's
// no such date.
spec fn is_latest_future_sale(latest: Date?, items: Items, today: Date) -> Bool {
  (latest is not some(date)
      or date > today and any _, item in items {
        any sold_on, sold in item.sales { sold_on == date and sold > 0 }
      })
    and every _, item in items {
      every sold_on, sold in item.sales {
        sold_on <= today or sold == 0 or latest is some(last) and sold_on <= last
      }
    }
}

pub fn sales_dates(items: Items, today: Date) -> SalesDates {
  claim are_sales_dates(result, items, today)

  var earliest: Date? = none, latest: Date? = none, latest_future: Date? = none
  for _, item in items {
    for date, sold in item.sales {
      if date < today {
        if earliest is not some(first) or date < first { earliest = date }
        if latest is not some(last) or date > last { latest = date }
      } else if date > today and sold > 0 {
        if latest_future is not some(last) or date > last { latest_future = date }
      }
    }
  }

  SalesDates { earliest, latest, latest_future }
}
