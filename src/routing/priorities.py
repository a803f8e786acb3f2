"""Decides which requirements get the credit when there isn't enough for all of them."""
from .flow import Flow


def best_matches(courses, required):
    """Returns the credit for each (course, requirement). An earlier requirement has priority over a later one."""
    # A promise is a total that a requirement will get. Which courses make it up stays open until the end.
    promises = {}

    # Satisfying a later requirement matters more than getting closer to an earlier one that will stay short.
    for requirement, credits in enumerate(required):
        if Flow(courses).fill({**promises, requirement: credits}):
            promises[requirement] = credits

    flow = Flow(courses)
    flow.fill(promises)
    for requirement, credits in enumerate(required):
        if requirement not in promises:
            flow.send(requirement, credits)
    return flow.matches()
