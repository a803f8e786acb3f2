"""Credit as a flow from courses to requirements, which are both known by their numbers."""
from collections import defaultdict, deque
from fractions import Fraction
from typing import NamedTuple


class Course(NamedTuple):
    number: int
    credits: Fraction
    toward: frozenset[int]
    may_split: bool

    def is_like(self, other):
        return self._replace(number=other.number) == other


class Flow:
    """Treats every course as one that may be split."""

    def __init__(self, courses):
        self.spare = {course.number: course.credits for course in courses}
        self.given = {course.number: {} for course in courses}
        self.candidates = defaultdict(list)

        # Using the least versatile courses first leaves less to reassign later.
        for course in sorted(courses, key=lambda course: len(course.toward)):
            for requirement in course.toward:
                self.candidates[requirement].append(course.number)

    def matches(self):
        """The credit that's been routed, by course and requirement."""
        return {
            (course, requirement): credits
            for course, given in self.given.items()
            for requirement, credits in given.items()
        }

    def fill(self, targets):
        """Gives each requirement its target. Returns false if there isn't enough credit."""
        return all(self.send(requirement, target) == target for requirement, target in targets.items())

    def send(self, requirement, wanted):
        """Sends up to `wanted` to a requirement, leaving the others' totals alone. Returns how much it sent."""
        sent = Fraction(0)
        while sent < wanted and (chain := self._find_chain(requirement)):
            (donor, receiver), *moves = chain
            amount = min(wanted - sent, self.spare[donor], *(self.given[course][old] for course, old, _ in moves))
            self.spare[donor] -= amount
            self._add(donor, receiver, amount)
            for course, old, new in moves:
                self._add(course, old, -amount)
                self._add(course, new, amount)
            sent += amount
        return sent

    def _add(self, course, requirement, amount):
        given = self.given[course]
        given[requirement] = given.get(requirement, 0) + amount
        if not given[requirement]:
            del given[requirement]

    def _find_chain(self, start):
        """Finds the shortest way to get more credit to `start`, or returns None.

        A chain begins with (course, requirement), for a course that has credit to spare. Each (course, old, new)
        after that reassigns an earlier match, which the step before it has made up for.
        """
        moves_from = {start: []}
        queue = deque([start])
        while queue:
            requirement = queue.popleft()
            donors = [course for course in self.candidates[requirement] if self.spare[course]]
            if donors:
                # Only split a course once the untouched ones have run out.
                donor = min(donors, key=lambda course: bool(self.given[course].keys() - {requirement}))
                return [(donor, requirement), *moves_from[requirement]]

            for course in self.candidates[requirement]:
                for old in self.given[course]:
                    if old not in moves_from:
                        moves_from[old] = [(course, old, requirement), *moves_from[requirement]]
                        queue.append(old)
        return None
