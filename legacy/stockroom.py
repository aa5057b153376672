"""The stockroom's demand forecast, and its old reorder formula."""

HISTORY_WEEKS = 4


def forecast(sales, today, days):
    """Returns the units that will be wanted on each of `days` days, starting with `today`.

    `sales` has (date, units) pairs. A day's demand is the average for its weekday over the four
    weeks before today. It's the running total that is rounded up, and not each day, so that an
    item that sells once a month isn't forecast to sell every week.
    """
    sold_by_weekday = [0] * 7
    for date, units in sales:
        if 1 <= (today - date).days <= 7 * HISTORY_WEEKS:
            sold_by_weekday[date.weekday()] += units

    demand = []
    sold = forecast_so_far = 0
    for day in range(days):
        sold += sold_by_weekday[(today.weekday() + day) % 7]
        running_total = (sold + HISTORY_WEEKS - 1) // HISTORY_WEEKS
        demand.append(running_total - forecast_so_far)
        forecast_so_far = running_total
    return demand


def suggest_order(demand, on_hand, outstanding):
    """Returns the units to order so as to meet `demand`, a list from `forecast`.

    `outstanding` has the units of each delivery that hasn't come yet. They all count as though
    they were on the shelf already.
    """
    return max(0, sum(demand) - on_hand - sum(outstanding))
