"""Finds how many whole courses of each sort each requirement should get, to reach its target.

A bundle is some credit that reaches one requirement's target, and splits no course that it mustn't. An answer is a
bundle for each requirement, with nothing used twice. It's far easier to find a mix, in which a requirement may have
half of one bundle and half of another, and if there's no mix, there's no answer. Unlike a flow, a mix pays for the
credit by which whole courses overshoot a target, so there's rarely a mix without an answer.

The search narrows its `ranges`, which are the counts that each requirement may have of each sort, until a mix's counts
are whole numbers.

Courses are of one sort if they have the same size and the same limits. A limit's room is a resource like any other. A
bundle takes from it only the credit that it applies, which may be part of a whole course.
"""
from collections import Counter, defaultdict
from fractions import Fraction
from math import ceil, lcm
from typing import NamedTuple

from .simplex import Mix


class Sort(NamedTuple):
    size: int
    limits: tuple[int, ...]  # the resource of each


class Bundle(NamedTuple):
    requirement: int
    counts: dict[Sort, int]  # of whole courses
    uses: dict[int, int]  # by resource

    def is_within(self, ranges):
        return all(self.counts[sort] in allowed for sort, allowed in ranges[self.requirement].items())


class Menu(NamedTuple):
    """What one requirement's bundles are made from."""

    requirement: int
    target: int
    slot: int  # a resource that each of its bundles uses up, so that it gets just one in all
    whole: dict[Sort, list[int]]  # the resource of each course
    divisible: dict[tuple[int, ...], int]  # the credit that may be split, by the resources that each part of it uses

    def cheapest(self, prices, ranges):
        """The cheapest bundle that's within the ranges, or None if there's none at all."""
        options = []
        divisible = sorted(self.divisible.items(), key=lambda each: price_of(each[0], prices))
        rates = [price_of(resources, prices) for resources, _ in divisible]
        for total, (cost, picks) in self._cheapest_by_total(prices, ranges).items():
            pieces = {}
            for (resources, credit), rate in zip(divisible, rates):
                if total < self.target:
                    pieces[resources] = piece = min(credit, self.target - total)
                    total += piece
                    cost += piece * rate
            if total >= self.target:
                options.append(((cost, total, sum(pieces.values())), picks, pieces))
        if not options:
            return None

        # Of equal costs, it takes the one that wastes least, and then the one that splits least.
        _, picks, pieces = min(options, key=lambda option: option[0])
        uses = Counter([self.slot, *(resource for _, picked, _ in picks for resource in picked)])
        for resources, piece in [*pieces.items(), *((sort.limits, piece) for sort, _, piece in picks)]:
            for resource in resources:
                uses[resource] += piece
        return Bundle(self.requirement, {sort: len(picked) for sort, picked, _ in picks}, uses)

    def _cheapest_by_total(self, prices, ranges):
        """For each total that whole courses can give, its least cost, and each (sort, resources picked, credit given).

        A course with limits only gives what's still missing after all the credit that costs less, so the sorts go in
        order of what their room costs.
        """
        best = {0: (0, ())}
        for sort in sorted(self.whole, key=lambda sort: (price_of(sort.limits, prices), len(sort.limits))):
            size, limits = sort
            rate = price_of(limits, prices)
            enough = self.target
            if rate:
                enough -= sum(credit for each, credit in self.divisible.items() if price_of(each, prices) < rate)

            by_price = sorted(self.whole[sort], key=prices.__getitem__)
            before, best = best, {}
            for count in ranges[self.requirement][sort]:
                picked = by_price[:count]
                price = price_of(picked, prices)
                for total, (cost, picks) in before.items():
                    piece = max(0, min(count * size, enough - total)) if limits else count * size
                    reached, paid = total + piece, cost + price + piece * rate
                    if reached not in best or paid < best[reached][0]:
                        best[reached] = (paid, (*picks, (sort, picked, piece)))

                # A total that's enough has no use for another course.
                before = {total: way for total, way in before.items() if total + count * size < enough}
                if not before:
                    break
        return best


def price_of(resources, prices):
    return sum([prices[resource] for resource in resources])


def find_quotas(courses, targets):
    """Returns how many whole courses to use, by (credits, limits) and then requirement, or None if nothing will do."""
    # From here on, credit is counted in whole parts.
    limits = sorted({limit for course in courses for limit in course.limits})
    amounts = [each.credits for each in [*courses, *limits]] + list(targets.values())
    scale = lcm(*(amount.denominator for amount in amounts))
    stocks, menus = take_stock(courses, limits, targets, scale)

    # One mix serves the whole search, since it takes few steps to go from one set of ranges to the next.
    mix = Mix(stocks)
    waiting = [{menu.requirement: {sort: range(len(each) + 1) for sort, each in menu.whole.items()} for menu in menus}]
    while waiting:
        ranges = waiting.pop()
        if not fill(mix, menus, ranges):
            continue

        quotas = average_counts(mix)
        uneven = [(sort, quota % 1, requirement) for (requirement, sort), quota in quotas.items() if quota % 1]
        if not uneven:
            found = defaultdict(dict)
            for (requirement, sort), quota in quotas.items():
                found[Fraction(sort.size, scale), tuple(limits[at] for at in sort.limits)][requirement] = quota
            return found

        # If a requirement has 1 1/2 courses of some sort, then an answer has at most 1, or at least 2.
        sort, _, requirement = max(uneven)
        allowed, cut = ranges[requirement][sort], ceil(quotas[requirement, sort])
        for part in range(allowed.start, cut), range(cut, allowed.stop):
            waiting.append(ranges | {requirement: ranges[requirement] | {sort: part}})
    return None


def take_stock(courses, limits, targets, scale):
    """Returns how much there is of each resource, and each requirement's menu.

    The first resources are the limits, in order. Alike courses are one resource.
    """
    stocks = [int(limit.credits * scale) for limit in limits] + [1] * len(targets)
    menus = {
        requirement: Menu(requirement, int(target * scale), slot, defaultdict(list), {})
        for slot, (requirement, target) in enumerate(targets.items(), start=len(limits))
    }
    kinds = Counter(
        (Sort(int(course.credits * scale), tuple(map(limits.index, course.limits))), course.toward, course.may_split)
        for course in courses
    )
    for resource, ((sort, toward, may_split), count) in enumerate(kinds.items(), start=len(stocks)):
        stocks.append(count * sort.size if may_split else count)
        for requirement in toward:
            if may_split:
                menus[requirement].divisible[resource, *sort.limits] = count * sort.size
            else:
                menus[requirement].whole[sort] += [resource] * count
    return stocks, list(menus.values())


def fill(mix, menus, ranges):
    """Improves the mix until each requirement has a bundle's worth. Returns false if the ranges don't allow that."""
    mix.value_only(lambda bundle: bundle.is_within(ranges))
    while mix.worth() < len(menus):
        has_changed = False
        for menu in menus:
            bundle = menu.cheapest(mix.prices, ranges)
            if bundle is None:
                return False
            has_changed |= mix.offer(bundle)
        if not has_changed:
            return False
    return True


def average_counts(mix):
    counts = defaultdict(Fraction)
    for bundle, amount in mix.amounts():
        for sort, count in bundle.counts.items():
            counts[bundle.requirement, sort] += amount * count
    return counts
