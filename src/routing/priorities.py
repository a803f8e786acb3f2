"""Decides which requirements get the credit when there isn't enough for all of them."""
from fractions import Fraction
from typing import NamedTuple

from .flow import Flow


class Requirement(NamedTuple):
    credits: Fraction
    max_waiver: Fraction


class Plan:
    """The totals promised to requirements so far. Which courses make up each total stays open until the end."""

    def __init__(self, courses):
        self.courses = courses
        self.promises = {}
        self.matches = {}

    def promise(self, requirement, total):
        """Promises a total, if that can be done without breaking an earlier promise."""
        promises = {**self.promises, requirement: total}
        flow = Flow(self.courses)
        if not flow.fill(promises):
            return False
        self.promises, self.matches = promises, flow.matches()
        return True

    def promise_most(self, requirement, limit):
        """Promises the largest total that it can, up to `limit`."""
        total = self.promises.get(requirement, 0)
        if total < limit:
            flow = Flow(self.courses)
            flow.fill(self.promises)
            self.promise(requirement, total + flow.send(requirement, limit - total))


def best_matches(courses, requirements):
    """Returns the credit for each (course, requirement).

    Each round below matters more than all those after it. Within a round, an earlier requirement has priority.
    """
    plan = Plan(courses)

    # Satisfy requirements, with waivers if need be.
    satisfied, short = [], []
    for number, requirement in enumerate(requirements):
        is_satisfied = plan.promise(number, requirement.credits - requirement.max_waiver)
        (satisfied if is_satisfied else short).append(number)

    # Do without waivers.
    for number in satisfied:
        plan.promise(number, requirements[number].credits)

    # Shrink the waivers that are left, and then the shortfalls.
    for number in satisfied + short:
        plan.promise_most(number, requirements[number].credits)
    return plan.matches
