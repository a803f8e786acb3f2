"""Decides which requirements get the credit when there isn't enough for all of them."""
from typing import NamedTuple

from .flow import Flow
from .search import Search


class Requirement(NamedTuple):
    parts: int
    waivable: int


class Plan:
    """The totals promised to requirements so far. Which courses make up each total stays open until the end."""

    def __init__(self, courses, parts_per_credit):
        self.courses = courses
        self.search = Search(parts_per_credit)
        self.promises = {}
        self.matches = {}

    def promise(self, requirement, total):
        """Promises a total, if that can be done without breaking an earlier promise."""
        promises = {**self.promises, requirement: total}

        # Often no whole course has to move, and finding that out takes no search.
        matches = self.search.cover(self._as_placed(requirement), promises)
        if matches is None:
            matches = self.search.cover(self.courses, promises)
        if matches is None:
            return False
        self.promises, self.matches = promises, matches
        return True

    def promise_most(self, requirement, needed):
        """Promises the largest total that it can, up to `needed`. The largest is always a whole number of parts."""
        # Ask for one part more, and then for all that the placement which allowed it can give. Showing that no
        # placement can do better is the slow part, and this way it happens only once.
        total = self.promises.get(requirement, 0)
        while total < needed and self.promise(requirement, total + 1):
            flow = Flow(self._as_placed(requirement))
            flow.fill(self.promises)
            total += 1 + flow.send(requirement, needed - total - 1)
            self.promises[requirement], self.matches = total, flow.matches()

    def _as_placed(self, requirement):
        """The courses, with each that can't be split tied to where it is now, or if it's unused, to `requirement`."""
        places = {course: place for course, place in self.matches}
        return [
            course if course.may_split
            else course._replace(toward=course.toward & {places.get(course.number, requirement)})
            for course in self.courses
        ]


def best_matches(courses, requirements, parts_per_credit):
    """Returns the parts for each (course, requirement).

    Each round below matters more than all those after it. Within a round, an earlier requirement has priority.
    """
    plan = Plan(courses, parts_per_credit)

    # Satisfy requirements, with waivers if need be.
    satisfied, short = [], []
    for number, requirement in enumerate(requirements):
        is_satisfied = plan.promise(number, requirement.parts - requirement.waivable)
        (satisfied if is_satisfied else short).append(number)

    # Do without waivers.
    for number in satisfied:
        plan.promise(number, requirements[number].parts)

    # Shrink the waivers that are left, and then the shortfalls.
    for number in satisfied + short:
        plan.promise_most(number, requirements[number].parts)
    return plan.matches
