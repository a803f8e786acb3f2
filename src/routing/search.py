"""Reaches a target for each requirement, when some courses can't be split.

A flow, which may split anything, settles most cases. If it splits a course that it mustn't, the problem is as hard as
bin covering, and takes a search. That only looks for how many courses of each sort a requirement gets. Flows then say
which ones, so no time goes on trying equal courses in each other's places.

The search misses nothing, but each of its steps is slow. So before each, some quick trades try to finish the job.
"""
from collections import Counter, defaultdict, deque
from functools import cache, partial
from math import gcd
from random import Random

from .flow import Flow
from .placing import place_by_quota, try_places
from .quotas import find_quotas
from .trading import trade


class Search:
    def __init__(self, parts_per_credit):
        self._solve = cache(partial(solve, parts_per_credit))

    def cover(self, courses, targets):
        """Returns the parts for each (course, requirement) that give exactly these targets, or None if none do."""
        courses, targets, matches = place_forced(without_slack_limits(courses, targets), targets)
        for members, wanted in independent_groups(courses, targets):
            answer = self._solve(members, wanted)
            if answer is None:
                return None
            matches |= answer
        return matches


def solve(parts_per_credit, courses, wanted):
    targets = dict(wanted)
    flow = Flow(courses)
    if not flow.fill(targets):
        return None

    whole = [course for course in courses if not course.may_split]
    if all(len(flow.given[course.number]) <= 1 for course in whole):
        return flow.matches()

    courses, targets, factor = coarsened(courses, targets, parts_per_credit)
    rng = Random(0)  # The same files always give the same report.
    for placement in placements(courses, targets, flow, rng):
        if placement.shortfall:
            placement = trade(courses, targets, placement, rng)
        if not placement.shortfall:
            return {match: parts * factor for match, parts in placement.flow.matches().items()}
    return None


def coarsened(courses, targets, parts_per_credit):
    """Returns the courses and targets in as few parts per credit as they allow, and how many old parts make a new one.

    The size of a part sways which of equally good answers the search finds, so it mustn't depend on other courses.
    """
    amounts = [each.parts for course in courses for each in (course, *course.limits)]
    factor = gcd(parts_per_credit, *amounts, *targets.values())

    def divided(each):
        return each._replace(parts=each.parts // factor)

    courses = [divided(course)._replace(limits=tuple(map(divided, course.limits))) for course in courses]
    return courses, {requirement: target // factor for requirement, target in targets.items()}, factor


def placements(courses, targets, flow, rng):
    """Yields a placement for each step of the full search. If the targets can be reached, the last one does so."""
    whole = [course for course in courses if not course.may_split]

    def completed(places):
        at_random = {course.number: rng.choice(sorted(course.toward)) for course in whole}
        return try_places(courses, targets, at_random | places, rng)

    # The first guess puts each course where the flow sent most of it.
    yield completed({each.number: max(given, key=given.get) for each in whole if (given := flow.given[each.number])})

    for quotas in find_quotas(courses, targets):
        placement = completed(place_by_quota(whole, quotas))
        if quotas.is_exact and placement.shortfall:
            raise AssertionError("quotas that needed no rounding reach the targets")
        yield placement


def without_slack_limits(courses, targets):
    """Returns the courses, without any limit that has room for all that the targets could take from it."""
    on_offer = defaultdict(Counter)
    for course in courses:
        for limit in course.limits:
            on_offer[limit].update(dict.fromkeys(targets.keys() & course.toward, course.parts))

    slack = {
        limit for limit, offers in on_offer.items()
        if sum(min(parts, targets[requirement]) for requirement, parts in offers.items()) <= limit.parts
    }
    if not slack:
        return courses
    return [course._replace(limits=tuple(each for each in course.limits if each not in slack)) for course in courses]


def place_forced(courses, targets):
    """Places each course that has just one use left. Returns the courses and targets that remain, and the matches.

    One that has a limit stays, since its room may be better spent on another.
    """
    targets = {requirement: target for requirement, target in targets.items() if target}
    uses = {course.number: targets.keys() & course.toward for course in courses}
    candidates = defaultdict(list)
    for course in courses:
        for requirement in uses[course.number]:
            candidates[requirement].append(course)

    matches = {}
    waiting = deque(courses)
    while waiting:
        course = waiting.popleft()
        if len(uses[course.number]) == 1 and not course.limits:
            requirement = uses[course.number].pop()
            matches[course.number, requirement] = parts = min(course.parts, targets[requirement])
            targets[requirement] -= parts
            if not targets[requirement]:
                del targets[requirement]
                for other in candidates[requirement]:
                    uses[other.number].discard(requirement)
                    waiting.append(other)

    remaining = [course._replace(toward=frozenset(uses[course.number])) for course in courses if uses[course.number]]
    return remaining, targets, matches


def independent_groups(courses, targets):
    """Splits a problem into (courses, targets) that share no course or limit, as tuples, with the smallest first."""
    neighbors = defaultdict(set)
    under_limit = defaultdict(set)
    for course in courses:
        for limit in course.limits:
            under_limit[limit.number] |= course.toward
    for linked in [*(course.toward for course in courses), *under_limit.values()]:
        for requirement in linked:
            neighbors[requirement] |= linked

    group_of, groups = {}, []
    for start in targets:
        if start not in group_of:
            groups.append(([], []))
            waiting = [start]
            while waiting:
                requirement = waiting.pop()
                if requirement not in group_of:
                    group_of[requirement] = groups[-1]
                    waiting += neighbors[requirement]

    for course in courses:
        group_of[min(course.toward)][0].append(course)
    for requirement, target in sorted(targets.items()):
        group_of[requirement][1].append((requirement, target))
    return sorted(((tuple(members), tuple(wanted)) for members, wanted in groups), key=lambda group: len(group[0]))
