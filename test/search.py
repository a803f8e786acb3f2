#!/usr/bin/env python3
"""Compares parts of the Python's search with models that try everything. A report seldom shows a slip in these."""
import sys
import unittest
from itertools import product
from pathlib import Path
from random import Random
from unittest.mock import patch

sys.dont_write_bytecode = True
sys.path.insert(0, str(Path(__file__).resolve().parent.parent / "src"))

from routing.flow import Course, Flow, Limit, Sort
from routing.knapsack import Lot, cheapest_cover
from routing.quotas import Menu, Quotas, find_quotas
from routing.search import Search


def least_cost(lots, target):
    """Tries every number of parts from each lot. Returns None if there aren't enough."""
    costs = {0: 0}
    for lot in lots:
        for (total, cost), piece in product(list(costs.items()), range(1, lot.size + 1)):
            paid = cost + lot.price + piece * lot.rate
            costs[total + piece] = min(paid, costs.get(total + piece, paid))
    return costs.get(target)


def can_reach(courses, targets):
    """Tries every place for each whole course."""
    choices = [
        [course] if course.may_split else [course._replace(toward={place}) for place in course.toward]
        for course in courses
    ]
    return any(Flow(placed).fill(targets) for placed in product(*choices))


def draw_close_call(rng):
    """Courses, and targets that would take nearly all of their credit even if they could be split."""
    inner, outer, apart = (Limit(number, rng.randint(3, 14)) for number in range(3))
    limits = rng.choice([[()], [(), (outer,)], [(), (outer,), (inner, outer), (apart,)]])
    courses = []
    for number in range(rng.randint(3, 7)):
        toward = frozenset(rng.sample(range(4), rng.randint(2, 3)))
        courses.append(Course(number, rng.randint(2, 9), toward, rng.randrange(8) == 0, rng.choice(limits)))

    flow, targets = Flow(courses), dict.fromkeys(range(4), 0)
    for requirement in rng.choices(range(4), k=100):
        targets[requirement] += flow.send(requirement, 1)
    return courses, {requirement: max(most - rng.randrange(2), 0) for requirement, most in targets.items()}


class Tests(unittest.TestCase):
    def test_no_cover_is_cheaper(self):
        rng = Random(0)
        for _ in range(5000):
            lots = [
                Lot(rng.randint(1, 7), rng.choice([0, rng.randrange(20)]), rng.choice([0, 0, 1, 2, 3]), at)
                for at in range(rng.randrange(10))
            ]
            target, budget = rng.randint(1, 25), rng.randrange(80)
            least = least_cost(lots, target)
            picked = cheapest_cover(lots, target, budget)
            if least is None or least >= budget:
                self.assertIsNone(picked, (lots, target, budget))
            else:
                self.assertEqual(least_cost(set(picked), target), least, (lots, target, budget))

    def test_a_cover_may_be_cheapest_only_once_its_unused_parts_come_off(self):
        # The first lot gives as much as the second, for less. But only the second costs less when it's cut short.
        lots = [Lot(4, 7, 0, "flat"), Lot(4, 0, 2, "by the part"), Lot(7, 21, 0, "large")]
        self.assertEqual([lot.source for lot in cheapest_cover(lots, 9, 99)], ["by the part", "large"])

    def test_a_bundle_has_all_the_credit_of_the_courses_that_it_must_have(self):
        sort = Sort(3, ())
        menu = Menu(requirement=0, target=6, slot=0, whole={sort: [1, 1, 1]}, divisible={}, rooms={sort: ()})
        self.assertEqual(menu.cheapest([0, 1], {0: {sort: range(2, 3)}}, 3).uses, {0: 1, 1: 2})

    def test_the_size_of_a_part_does_not_choose_among_answers(self):
        def cover(size):
            limits = (Limit(0, 14 * size),)
            courses = [
                Course(0, 3 * size, frozenset({0, 2, 4}), True, ()),
                Course(1, 5 * size, frozenset({0, 3, 4}), False, limits),
                Course(2, 9 * size, frozenset({2, 3}), False, ()),
                Course(3, 9 * size, frozenset({1, 2, 4}), False, ()),
                Course(4, 8 * size, frozenset({0, 1, 4}), False, ()),
                Course(5, 4 * size, frozenset({2, 3}), False, ()),
                Course(6, 9 * size, frozenset({1, 2, 3}), True, ()),
                Course(7, 7 * size, frozenset({0, 1, 4}), True, ()),
            ]
            targets = {requirement: credits * size for requirement, credits in enumerate([10, 13, 11, 12, 7])}
            return Search(parts_per_credit=size).cover(courses, targets)

        self.assertEqual(cover(1000), {match: parts * 1000 for match, parts in cover(1).items()})

    def test_the_quotas_end_with_the_first_that_are_exact(self):
        courses = [Course(number, 3, frozenset({0, 1}), False, ()) for number in range(3)]
        self.assertEqual(list(find_quotas(courses, {0: 2, 1: 5})), [Quotas({Sort(3, ()): {0: 1, 1: 2}}, True)])

    @patch("routing.search.trade", lambda courses, targets, start, rng: start)
    def test_the_search_misses_nothing_without_trades(self):
        rng = Random(0)
        for _ in range(2000):
            courses, targets = draw_close_call(rng)
            is_found = Search(parts_per_credit=1).cover(courses, targets) is not None
            self.assertEqual(is_found, can_reach(courses, targets), (courses, targets))


unittest.main()
