"""Gives each whole course a place, which is the one requirement that it may serve."""
from typing import NamedTuple

from .flow import Flow


class Placement(NamedTuple):
    places: dict[int, int]  # by course
    flow: Flow
    shortfall: int  # how far the flow falls short of the targets in all


def try_places(courses, targets, places, rng):
    """Ties each whole course to its place, and routes as much credit as that allows."""
    flow = Flow([each if each.may_split else each._replace(toward={places[each.number]}) for each in courses])
    order = rng.sample(list(targets), len(targets))  # so that it isn't always the same one that goes short
    return Placement(places, flow, sum(targets[each] - flow.send(each, targets[each]) for each in order))


def place_by_quota(courses, quotas):
    """Returns the requirement for each of the courses that fill the quotas."""
    places = {}
    for sort, wanted in sorted(quotas.counts.items()):
        # A flow of ones into whole numbers splits nothing.
        flow = Flow([each._replace(parts=1, limits=()) for each in courses if each.sort == sort])
        if not flow.fill(wanted):
            raise AssertionError("the quotas were made from these courses")
        places.update(flow.matches().keys())
    return places
