"""Finds the cheapest way to buy enough credit, when it comes in lots."""
from bisect import bisect_left
from itertools import accumulate, groupby
from math import lcm
from typing import NamedTuple


class Lot(NamedTuple):
    """Up to `size` parts of credit. It costs `price` to have any of them, and then `rate` for each that's used."""

    size: int
    price: int
    rate: int
    source: object


def cheapest_cover(lots, target, budget):
    """The lots that give `target` for the least cost, or None if that isn't less than the budget.

    Of equally good lots, it favors the earlier.
    """
    common = lcm(*(lot.size for lot in lots))
    lots = sorted(lots, key=lambda lot: lot.price * (common // lot.size) + lot.rate * common)  # by cost per part
    costs = [lot.price + lot.rate * lot.size for lot in lots]
    size_before = [0, *accumulate(lot.size for lot in lots)]
    cost_before = [0, *accumulate(costs)]

    # Once it has passed over a lot, it has no use for those just after it that are no different.
    next_unlike = []
    for _, alike in groupby(lots, key=lambda lot: (lot.size, lot.price, lot.rate)):
        count = len(list(alike))
        next_unlike += [len(next_unlike) + count] * count

    def may_cost_less(at, missing, allowance):
        """Whether the lots from `at` on could give what's missing for less, if they were sold by the part."""
        reach = size_before[at] + missing
        last = bisect_left(size_before, reach) - 1
        if last == len(lots):
            return False
        left = allowance - (cost_before[last] - cost_before[at])
        return costs[last] * (reach - size_before[last]) < left * lots[last].size

    # `cost` pays for every part of the picked lots. Any that aren't needed come off the `dearest` (rate, size). If
    # that's more than it has, the same lots without it are as cheap.
    best, least_costs = None, {}
    waiting = [(0, target, 0, (0, 0), ())]
    while waiting:
        at, missing, cost, dearest, picked = waiting.pop()
        if missing <= 0:
            rate, size = dearest
            cost -= rate * min(size, -missing)
            if cost < budget:
                best, budget = picked, cost
        elif cost < least_costs.get((at, missing, dearest), budget) and may_cost_less(at, missing, budget - cost):
            least_costs[at, missing, dearest] = cost
            waiting.append((next_unlike[at], missing, cost, dearest, picked))
            lot = lots[at]
            if lot.rate:
                dearest = max(dearest, (lot.rate, lot.size))
            waiting.append((at + 1, missing - lot.size, cost + costs[at], dearest, (*picked, lot)))
    return best
