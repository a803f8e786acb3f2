#!/usr/bin/env python3
"""Compares parts of the Python's search with models that try everything. A report seldom shows a slip in these."""
import sys
import unittest
from itertools import product
from pathlib import Path
from random import Random

sys.dont_write_bytecode = True
sys.path.insert(0, str(Path(__file__).resolve().parent.parent / "src"))

from routing.knapsack import Lot, cheapest_cover


def least_cost(lots, target):
    """Tries every number of parts from each lot. Returns None if there aren't enough."""
    costs = {0: 0}
    for lot in lots:
        for (total, cost), piece in product(list(costs.items()), range(1, lot.size + 1)):
            paid = cost + lot.price + piece * lot.rate
            costs[total + piece] = min(paid, costs.get(total + piece, paid))
    return costs.get(target)


class Tests(unittest.TestCase):
    def test_no_cover_is_cheaper(self):
        rng = Random(0)
        for _ in range(5000):
            lots = [
                Lot(rng.randint(1, 7), rng.choice([0, rng.randrange(20)]), rng.choice([0, 0, 1, 2, 3]), at)
                for at in range(rng.randrange(10))
            ]
            target, budget = rng.randint(1, 25), rng.randrange(80)
            least = least_cost(lots, target)
            picked = cheapest_cover(lots, target, budget)
            if least is None or least >= budget:
                self.assertIsNone(picked, (lots, target, budget))
            else:
                self.assertEqual(least_cost(set(picked), target), least, (lots, target, budget))


unittest.main()
