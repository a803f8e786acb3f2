"""Credit as a flow from courses to requirements, which are both known by their numbers."""
from collections import defaultdict, deque
from typing import NamedTuple


class Limit(NamedTuple):
    """The most that some courses may give in all."""

    number: int
    parts: int


class Sort(NamedTuple):
    """Whole courses of one sort can stand in for each other, at any requirement that they both fit."""

    parts: int
    limits: tuple[Limit, ...]


class Course(NamedTuple):
    number: int
    parts: int
    toward: frozenset[int]
    may_split: bool
    limits: tuple[Limit, ...]  # Each has all the courses of the one before it.

    @property
    def sort(self):
        return Sort(self.parts, self.limits)


class Move(NamedTuple):
    """Gives a course's credit to `new`, and takes as much of `freed`'s away from `old`.

    If `freed` is the same course, that reassigns an earlier match. If it's another, that makes room within a limit.
    """

    course: int
    new: int
    freed: int | None = None
    old: int | None = None


class Flow:
    """Treats every course as one that may be split."""

    def __init__(self, courses):
        self.spare = {course.number: course.parts for course in courses}
        self.given = {course.number: {} for course in courses}
        self.candidates = defaultdict(list)
        self.limits = {course.number: [limit.number for limit in course.limits] for course in courses}
        self.room = {}
        self.covered = defaultdict(list)

        # Using the least versatile courses first leaves less to reassign later.
        for course in sorted(courses, key=lambda course: len(course.toward)):
            for requirement in course.toward:
                self.candidates[requirement].append(course.number)
            for limit in course.limits:
                self.room[limit.number] = limit.parts
                self.covered[limit.number].append(course.number)

    def matches(self):
        """The credit that's been routed, by course and requirement."""
        return {
            (course, requirement): parts
            for course, given in self.given.items()
            for requirement, parts in given.items()
        }

    def fill(self, targets):
        """Gives each requirement its target. Returns false if there isn't enough credit."""
        return all(self.send(requirement, target) == target for requirement, target in targets.items())

    def send(self, requirement, wanted):
        """Sends up to `wanted` to a requirement, leaving the others' totals alone. Returns how much it sent."""
        sent = 0
        while sent < wanted and (chain := self._find_chain(requirement)):
            amount = min(wanted - sent, *(bound for move in chain for bound in self._bounds(move)))
            for course, new, freed, old in chain:
                self._add(course, new, amount)
                if freed != course:
                    self._spend(course, amount)
                if freed is not None:
                    self._add(freed, old, -amount)
                    if freed != course:
                        self._spend(freed, -amount)
            sent += amount
        return sent

    def _bounds(self, move):
        """The amounts that a move can't be larger than. No other move in its chain draws on them."""
        course, _, freed, old = move
        if freed is not None:
            yield self.given[freed][old]
        if freed != course:
            yield self.spare[course]
            yield from (self.room[limit] for limit in self.limits[course] if limit not in self.limits.get(freed, ()))

    def _spend(self, course, amount):
        self.spare[course] -= amount
        for limit in self.limits[course]:
            self.room[limit] -= amount

    def _add(self, course, requirement, amount):
        given = self.given[course]
        given[requirement] = given.get(requirement, 0) + amount
        if not given[requirement]:
            del given[requirement]

    def _find_chain(self, start):
        """Finds the shortest way to get more credit to `start`, or returns None.

        A chain begins with a course that has credit to spare, and room for it. Each move after that takes away an
        earlier match, which the move before it has made up for.
        """
        moves_from = {start: []}
        queue = deque([start])
        tried_limits = set()
        while queue:
            requirement = queue.popleft()
            donors, swaps = [], []
            for course in self.candidates[requirement]:
                if self.spare[course]:
                    full = next((limit for limit in self.limits[course] if not self.room[limit]), None)
                    if full is None:
                        donors.append(course)
                    elif full not in tried_limits:
                        # Room within the innermost full limit is room within all those around it too.
                        tried_limits.add(full)
                        swaps += [(course, freed) for freed in self.covered[full]]
            if donors:
                # Only split a course once the untouched ones have run out.
                donor = min(donors, key=lambda course: bool(self.given[course].keys() - {requirement}))
                return [Move(donor, requirement), *moves_from[requirement]]

            for course, freed in [(course, course) for course in self.candidates[requirement]] + swaps:
                for old in self.given[freed]:
                    if old not in moves_from:
                        moves_from[old] = [Move(course, requirement, freed, old), *moves_from[requirement]]
                        queue.append(old)
        return None
