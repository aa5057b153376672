#!/usr/bin/env python3
"""Pins down what the old module does by itself, including its fault."""
import sys
import unittest
from datetime import date, timedelta
from pathlib import Path

sys.dont_write_bytecode = True
sys.path.insert(0, str(Path(__file__).resolve().parent.parent / "legacy"))
from stockroom import forecast, suggest_order

TODAY = date(2027, 1, 6)


def sale(days_ago, units):
    return TODAY - timedelta(days_ago), units


class Forecast(unittest.TestCase):
    def test_steady_sales_continue(self):
        sales = [sale(days_ago, 5) for days_ago in range(1, 29)]
        self.assertEqual(forecast(sales, TODAY, 9), [5] * 9)

    def test_each_weekday_has_its_own_average(self):
        sales = [sale(5, 10), sale(12, 30), sale(7, 4)]
        self.assertEqual(forecast(sales, TODAY, 10), [1, 0, 10, 0, 0, 0, 0, 1, 0, 10])

    def test_only_the_four_weeks_before_today_count(self):
        sales = [sale(29, 400), sale(28, 8), sale(1, 4), sale(0, 400), sale(-1, 400)]
        self.assertEqual(forecast(sales, TODAY, 7), [2, 0, 0, 0, 0, 0, 1])

    def test_fractions_carry_over(self):
        self.assertEqual(forecast([sale(7, 1)], TODAY, 29), [1] + [0] * 27 + [1])

    def test_no_sales_mean_no_demand(self):
        self.assertEqual(forecast([], TODAY, 3), [0, 0, 0])


class SuggestOrder(unittest.TestCase):
    def test_orders_what_is_missing(self):
        self.assertEqual(suggest_order([5, 5, 5], 4, []), 11)

    def test_counts_every_delivery_as_on_the_shelf(self):
        self.assertEqual(suggest_order([5, 5, 5], 4, [3, 6]), 2)

    def test_never_goes_below_zero(self):
        self.assertEqual(suggest_order([5], 4, [100]), 0)


unittest.main()
