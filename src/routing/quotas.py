"""Finds how many whole courses of each sort each requirement should get, to reach its target.

A bundle is some credit that reaches one requirement's target, and splits no course that it mustn't. An answer is a
bundle for each requirement, with nothing used twice. It's far easier to find a mix, in which a requirement may have
half of one bundle and half of another, and if there's no mix, there's no answer. Unlike a flow, a mix pays for the
credit by which whole courses overshoot a target, so there's rarely a mix without an answer.

The search narrows its `ranges`, which are the counts that each requirement may have of each sort, until a mix's counts
are whole numbers.

A limit's room is a resource like any other. A bundle takes from it only the credit that it applies, which may be part
of a whole course.
"""
from collections import Counter, defaultdict
from fractions import Fraction
from math import ceil, floor
from typing import NamedTuple

from .flow import Sort
from .knapsack import Lot, cheapest_cover
from .simplex import Mix


class Quotas(NamedTuple):
    """How many whole courses a mix uses, rounded down."""

    counts: dict[Sort, dict[int, int]]  # by sort, and then by requirement
    is_exact: bool  # If nothing was rounded, they reach the targets.


class Bundle(NamedTuple):
    requirement: int
    counts: dict[Sort, int]  # of whole courses
    uses: dict[int, int]  # by resource

    def is_within(self, ranges):
        return all(self.counts[sort] in allowed for sort, allowed in ranges[self.requirement].items())


class Source(NamedTuple):
    """Where a lot of credit comes from."""

    per_part: tuple[int, ...]  # the resources that each part of it uses
    sort: Sort | None  # These two are for a whole course that a bundle could do without.
    course: int | None


class Menu(NamedTuple):
    """What one requirement's bundles are made from."""

    requirement: int
    target: int
    slot: int  # a resource that each of its bundles uses up, so that it gets just one in all
    whole: dict[Sort, list[int]]  # the resource of each course
    divisible: dict[tuple[int, ...], int]  # the credit that may be split, by the resources that each part of it uses
    rooms: dict[Sort, tuple[int, ...]]  # the resource of each of its limits

    def cheapest(self, prices, ranges, budget):
        """The cheapest bundle that's within the ranges, or None if it doesn't cost less than the budget."""
        counts, uses, lots = {}, Counter([self.slot]), []

        # Of equal costs, it takes the one that wastes least. So size counts too, but never outweighs a cost.
        weight = 1 + sum(sort.parts * len(courses) for sort, courses in self.whole.items())

        def add_lot(size, per_part, sort=None, course=None):
            price = 0 if course is None else weight * prices[course] + size
            lots.append(Lot(size, price, weight * price_of(per_part, prices), Source(per_part, sort, course)))

        # Of equally good courses it favors the larger, since a mix then settles sooner.
        for sort, courses in sorted(self.whole.items(), reverse=True):
            allowed = ranges[self.requirement][sort]
            rooms = self.rooms[sort]
            by_price = sorted(courses, key=prices.__getitem__)
            counts[sort] = fewest = allowed.start
            if fewest:
                uses.update(by_price[:fewest])
                add_lot(fewest * sort.parts, rooms)
            for course in by_price[fewest:allowed[-1]]:
                add_lot(sort.parts, rooms, sort, course)
        for resources, credit in self.divisible.items():
            add_lot(credit, resources)

        picked = cheapest_cover(lots, self.target, weight * (budget - price_of(uses.elements(), prices)))
        if picked is None:
            return None

        missing = self.target
        for lot in sorted(picked, key=lambda lot: (lot.rate, len(lot.source.per_part))):
            per_part, sort, course = lot.source
            if course is not None:
                counts[sort] += 1
                uses[course] += 1
            piece = min(lot.size, missing)
            missing -= piece
            for resource in per_part:
                uses[resource] += piece
        return Bundle(self.requirement, counts, uses)


def price_of(resources, prices):
    return sum([prices[resource] for resource in resources])


def find_quotas(courses, targets):
    """Yields each mix's quotas, and ends at the first that are exact. If none are, the targets can't be reached."""
    stocks, menus = take_stock(courses, targets)

    # One mix serves the whole search, since it takes few steps to go from one set of ranges to the next.
    mix = Mix(stocks)
    waiting = [{menu.requirement: {sort: range(len(each) + 1) for sort, each in menu.whole.items()} for menu in menus}]
    while waiting:
        ranges = waiting.pop()
        if not fill(mix, menus, ranges):
            continue

        averages = average_counts(mix)
        counts = defaultdict(dict)
        for (requirement, sort), average in averages.items():
            counts[sort][requirement] = floor(average)
        uneven = [(sort, average % 1, requirement) for (requirement, sort), average in averages.items() if average % 1]
        yield Quotas(counts, is_exact=not uneven)
        if not uneven:
            return

        # If a requirement has 1 1/2 courses of some sort, then an answer has at most 1, or at least 2.
        sort, _, requirement = max(uneven)
        allowed, cut = ranges[requirement][sort], ceil(averages[requirement, sort])
        for part in range(allowed.start, cut), range(cut, allowed.stop):
            waiting.append(ranges | {requirement: ranges[requirement] | {sort: part}})


def take_stock(courses, targets):
    """Returns how much there is of each resource, and each requirement's menu.

    The first resources are the limits, in order. Alike courses are one resource.
    """
    limits = sorted({limit for course in courses for limit in course.limits})
    rooms = {course.sort: tuple(map(limits.index, course.limits)) for course in courses}
    stocks = [limit.parts for limit in limits] + [1] * len(targets)
    menus = {
        requirement: Menu(requirement, target, slot, defaultdict(list), {}, rooms)
        for slot, (requirement, target) in enumerate(targets.items(), start=len(limits))
    }
    kinds = Counter((course.sort, course.toward, course.may_split) for course in courses)
    for resource, ((sort, toward, may_split), count) in enumerate(kinds.items(), start=len(stocks)):
        stocks.append(count * sort.parts if may_split else count)
        for requirement in toward:
            if may_split:
                menus[requirement].divisible[resource, *rooms[sort]] = count * sort.parts
            else:
                menus[requirement].whole[sort] += [resource] * count
    return stocks, list(menus.values())


def fill(mix, menus, ranges):
    """Improves the mix until each requirement has a bundle's worth. Returns false if the ranges don't allow that."""
    mix.value_only(lambda bundle: bundle.is_within(ranges))
    while mix.worth() < len(menus):
        has_changed = False
        for menu in menus:
            bundle = menu.cheapest(mix.prices, ranges, mix.item_worth())
            if bundle is not None:
                has_changed |= mix.offer(bundle)
        if not has_changed:
            return False
    return True


def average_counts(mix):
    counts = defaultdict(Fraction)
    for bundle, amount in mix.amounts():
        for sort, count in bundle.counts.items():
            counts[bundle.requirement, sort] += amount * count
    return counts
