#!/usr/bin/env python3
"""Runs the built program on a large stockroom, and on the largest numbers that it takes."""
import os
import subprocess
from datetime import date, timedelta
from math import isqrt
from pathlib import Path

TRILLION = 10**12


def report_on(today, items, sales, deliveries, *options):
    for name, header, rows in [
        ("items", "sku,on_hand,lead_days,pack_size,minimum,shelf_space", items),
        ("sales", "sku,date,sold", sales),
        ("deliveries", "sku,due,quantity", deliveries),
    ]:
        Path(name).write_text("\n".join([header, *rows]))
    command = [os.environ["PROGRAM"], "items", "sales", "deliveries", "--today", str(today)]
    return subprocess.check_output([*command, *options], text=True, timeout=60)


def table_rows(report):
    return [line.split() for line in report.split("\n\n")[1].splitlines()[1:]]


def many_items():
    today = date(2027, 1, 6)
    skus = [f"item{n}" for n in range(10_000)]
    dates = [str(today - timedelta(days)) for days in range(1, 101)]
    report = report_on(
        today,
        [f"{sku},20,3,10,0,100" for sku in skus],
        [f"{sku},{day},5" for day in dates for sku in skus],
        [f"{sku},2027-01-14,50" for sku in skus],
    )
    rows = table_rows(report)
    assert rows == [[sku, "2027-01-15", "50", "0", "20", "2", "2027-01-10", "-"] for sku in skus]


def few_orders():
    """One item in ten has an order, and the rest have plenty."""
    today = date(2027, 1, 6)
    stock = {f"item{n}": 100 if n % 10 else 0 for n in range(10_000)}
    files = (
        [f"{sku},{on_hand},3,10,0,100" for sku, on_hand in stock.items()],
        [f"{sku},2027-01-05,20" for sku in stock],
        [],
    )
    _, full_table, full_notes = report_on(today, *files).split("\n\n", 2)
    title, table, notes = report_on(today, *files, "--orders-only").split("\n\n", 2)
    assert title.splitlines() == [
        "Orders for 2027-01-06",
        "WARNING: the sales only start at 2027-01-05, so forecasts may be too low.",
        "Not shown: 9000 items with nothing to order.",
    ]
    assert table.splitlines()[1:] == full_table.splitlines()[1::10]
    assert notes == full_notes


def placeholder_dates():
    """Fast, slow and dead items, each with a delivery that's due on the calendar's last day."""
    today = date(2027, 1, 6)
    kinds = [
        (range(1, 29), ["10", "0", "24", "2", "2027-01-06", "2027-01-06"]),
        ([1], ["1", "0", "24", "2", "2027-01-12", "-"]),
        ([], ["0", "0", "0", "0", "-", "-"]),
    ]
    items = {f"item{n}": kinds[n % 3] for n in range(10_000)}
    report = report_on(
        today,
        [f"{sku},0,3,12,24,100" for sku in items],
        [f"{sku},{today - timedelta(back)},1" for sku in items for back in items[sku][0]],
        [f"{sku},{date.max},100" for sku in items],
    )
    rows = table_rows(report)
    assert rows == [[sku, "2027-01-15", *cells] for sku, (_, cells) in items.items()]


def placeholder_dates_with_safety_stock():
    """The same kinds of item. Only the dead ones still have their safety stock on that day."""
    today = date(2027, 1, 6)
    kinds = [(range(1, 29), "27"), ([1], "21"), ([], "10")]
    items = {f"item{n}": kinds[n % 3] for n in range(10_000)}
    report = report_on(
        today,
        [f"{sku},0,3,1,0,100" for sku in items],
        [f"{sku},{today - timedelta(back)},1" for sku in items for back in items[sku][0]],
        [f"{sku},{date.max},90" for sku in items],
        "--safety-stock",
        "20",
    )
    rows = table_rows(report)
    assert [row[5] for row in rows] == [order for _, order in items.values()]
    assert report.count("LOW") == report.count("no room for the 90 due on 9999-12-31") == 3333


def largest_safety_stocks():
    """A trillion units a day for two weeks, with a plan that ends on the calendar's last day."""
    today = date(1, 1, 29)
    days = (date.max - today).days + 1
    auto = isqrt(4 * 28 * (TRILLION // 2) ** 2 * days // 21) + 1
    for value, units in [("auto", auto), ("365d", 365 * TRILLION // 2), (str(TRILLION), TRILLION)]:
        report = report_on(
            today,
            [f"x,0,0,1,0,{TRILLION}"],
            [f"x,{today - timedelta(back)},{TRILLION}" for back in range(1, 15)],
            [],
            *["--review-days", str(days), "--safety-stock", value],
        )
        [row] = table_rows(report)
        demand = str(days * TRILLION // 2)
        assert row[2:6] == [demand, str(units), demand, str(TRILLION)], row


def largest_numbers():
    """A trillion units a day, with a plan that ends on the calendar's last day."""
    today = date(1, 1, 29)
    days = (date.max - today).days + 1
    report = report_on(
        today,
        [f"x,{TRILLION},{days - 7},{TRILLION},{TRILLION},{TRILLION}"],
        [f"x,{today - timedelta(back)},{TRILLION}" for back in range(1, 29)],
        [f"x,{date.max},{TRILLION}"],
    )
    demand = days * TRILLION
    quantities = [str(n) for n in [demand, demand - 2 * TRILLION, TRILLION, 1]]
    rows = table_rows(report)
    assert rows == [["x", "9999-12-31", *quantities, "0001-01-30", "0001-01-30"]], rows


def fullest_shelf():
    """A trillion units are due on every day of the calendar. Half are overdue, and none sell."""
    today = date(5000, 1, 1)
    planned_days = (date.max - today).days + 1
    all_days = date.max.toordinal()
    report = report_on(
        today,
        [f"x,{TRILLION},{planned_days - 7},1,0,{TRILLION}"],
        [],
        [f"x,{date.fromordinal(day)},{TRILLION}" for day in range(1, all_days + 1)],
    )
    assert report.count("OVERFULL") == planned_days
    assert report.count("OVERDUE") == all_days - planned_days
    assert report.endswith(f"could be overfull by {all_days * TRILLION} on 9999-12-31.\n")


many_items()
few_orders()
placeholder_dates()
placeholder_dates_with_safety_stock()
largest_safety_stocks()
largest_numbers()
fullest_shelf()
