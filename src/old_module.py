"""The Python side of old_module.stet."""
from datetime import date

import stockroom


def forecast(sales: dict[date, int], today: date, days: int) -> list[int]:
    return stockroom.forecast(sales.items(), today, days)


def suggest_order(demand: list[int], on_hand: int, outstanding: list[int]) -> int:
    return stockroom.suggest_order(demand, on_hand, outstanding)
