"""Finds how many whole courses of each size each requirement should get, to reach its target.

A bundle is some credit that reaches one requirement's target, and splits no course that it mustn't. An answer is a
bundle for each requirement, with nothing used twice. It's far easier to find a mix, in which a requirement may have
half of one bundle and half of another, and if there's no mix, there's no answer. Unlike a flow, a mix pays for the
credit by which whole courses overshoot a target, so there's rarely a mix without an answer.

The search narrows its `ranges`, which are the counts that each requirement may have of each size, until a mix's counts
are whole numbers.
"""
from collections import Counter, defaultdict
from fractions import Fraction
from math import ceil, lcm
from typing import NamedTuple

from .simplex import Mix


class Bundle(NamedTuple):
    requirement: int
    counts: dict[int, int]  # of whole courses, by size
    uses: dict[int, int]  # by resource

    def is_within(self, ranges):
        return all(self.counts[size] in allowed for size, allowed in ranges[self.requirement].items())


class Menu(NamedTuple):
    """What one requirement's bundles are made from."""

    requirement: int
    target: int
    slot: int  # a resource that each of its bundles uses up, so that it gets just one in all
    whole: dict[int, list[int]]  # by size, the resource of each course
    divisible: dict[int, int]  # by resource, the credit that may be split

    def cheapest(self, prices, ranges):
        """The cheapest bundle that's within the ranges, or None if there's none at all."""
        options = []
        divisible = sorted(self.divisible, key=prices.__getitem__)
        for total, (cost, picks) in self._cheapest_by_total(prices, ranges).items():
            pieces = {}
            for resource in divisible:
                if total < self.target:
                    pieces[resource] = piece = min(self.divisible[resource], self.target - total)
                    total += piece
                    cost += piece * prices[resource]
            if total >= self.target:
                options.append(((cost, total, sum(pieces.values())), picks, pieces))
        if not options:
            return None

        # Of equal costs, it takes the one that wastes least, and then the one that splits least.
        _, picks, pieces = min(options, key=lambda option: option[0])
        uses = Counter([self.slot, *(resource for picked in picks for resource in picked)])
        uses.update(pieces)
        return Bundle(self.requirement, dict(zip(self.whole, map(len, picks))), uses)

    def _cheapest_by_total(self, prices, ranges):
        """For each total that whole courses can come to, its least cost, and the resources picked of each size."""
        best = {0: (0, ())}
        for size, resources in self.whole.items():
            allowed = ranges[self.requirement][size]
            by_price = sorted(resources, key=prices.__getitem__)
            before, best = best, {}
            for count in allowed:
                picked = by_price[:count]
                price = sum(prices[resource] for resource in picked)
                for total, (cost, picks) in before.items():
                    reached = total + count * size
                    if reached not in best or cost + price < best[reached][0]:
                        best[reached] = (cost + price, (*picks, picked))

                # A total that has reached the target has no use for another course.
                before = {total: way for total, way in before.items() if total + count * size < self.target}
                if not before:
                    break
        return best


def find_quotas(courses, targets):
    """Returns how many whole courses to use, by (requirement, credits), or None if the targets can't be reached."""
    # From here on, credit is counted in whole parts.
    scale = lcm(*(amount.denominator for amount in [*(course.credits for course in courses), *targets.values()]))
    stocks, menus = take_stock(courses, targets, scale)

    # One mix serves the whole search, since it takes few steps to go from one set of ranges to the next.
    mix = Mix(stocks)
    waiting = [{menu.requirement: {size: range(len(each) + 1) for size, each in menu.whole.items()} for menu in menus}]
    while waiting:
        ranges = waiting.pop()
        if not fill(mix, menus, ranges):
            continue

        quotas = average_counts(mix)
        uneven = [(size, quota % 1, requirement) for (requirement, size), quota in quotas.items() if quota % 1]
        if not uneven:
            return {(requirement, Fraction(size, scale)): quota for (requirement, size), quota in quotas.items()}

        # If a requirement has 1 1/2 courses of some size, then an answer has at most 1, or at least 2.
        size, _, requirement = max(uneven)
        allowed, cut = ranges[requirement][size], ceil(quotas[requirement, size])
        for part in range(allowed.start, cut), range(cut, allowed.stop):
            waiting.append(ranges | {requirement: ranges[requirement] | {size: part}})
    return None


def take_stock(courses, targets, scale):
    """Returns how much there is of each resource, and each requirement's menu. Alike courses are one resource."""
    stocks = [1] * len(targets)
    menus = {
        requirement: Menu(requirement, int(target * scale), slot, defaultdict(list), {})
        for slot, (requirement, target) in enumerate(targets.items())
    }
    kinds = Counter((int(course.credits * scale), course.toward, course.may_split) for course in courses)
    for resource, ((size, toward, may_split), count) in enumerate(kinds.items(), start=len(stocks)):
        stocks.append(count * size if may_split else count)
        for requirement in toward:
            if may_split:
                menus[requirement].divisible[resource] = count * size
            else:
                menus[requirement].whole[size] += [resource] * count
    return stocks, list(menus.values())


def fill(mix, menus, ranges):
    """Improves the mix until each requirement has a bundle's worth. Returns false if the ranges don't allow that."""
    mix.value_only(lambda bundle: bundle.is_within(ranges))
    while mix.worth() < len(menus):
        has_changed = False
        for menu in menus:
            bundle = menu.cheapest(mix.prices, ranges)
            if bundle is None:
                return False
            has_changed |= mix.offer(bundle)
        if not has_changed:
            return False
    return True


def average_counts(mix):
    counts = defaultdict(Fraction)
    for bundle, amount in mix.amounts():
        for size, count in bundle.counts.items():
            counts[bundle.requirement, size] += amount * count
    return counts
