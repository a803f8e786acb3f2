"""Looks for a way to reach the targets by trading whole courses between two requirements at a time.

That's quick, and usually finds a way if there is one. But it can't show that there's none.
"""
from .knapsack import Lot, cheapest_cover
from .placing import try_places

# These two affect how soon a way is found, and which, but never whether one is.
PATIENCE = 4  # how many trades in a row may gain nothing, for each size that whole courses come in
POOL_SIZE = 14  # the most courses in one trade


def trade(courses, targets, start, rng):
    """Returns a placement that falls no further short than `start`, and if possible not at all."""
    whole = [course for course in courses if not course.may_split]
    movable = [course for course in whole if len(course.toward) > 1]
    places, best = start.places, start

    # With few sizes there are few trades worth trying, and the full search is quick.
    patience = PATIENCE * len({course.parts for course in whole})
    misses = 0
    while best.shortfall and misses < patience:
        misses += 1
        course = rng.choice(movable)
        here = places[course.number]
        there = rng.choice(sorted(course.toward - {here}))
        keeper, taker = rng.sample([here, there], 2)
        divided = sum(best.flow.given[each.number].get(keeper, 0) for each in courses if each.may_split)
        traded = redeal(whole, places, keeper, targets[keeper] - divided, taker, rng)

        # A trade that gains nothing is kept too, since it may open the way for one that does.
        moved = [each for each in whole if traded[each.number] != places[each.number]]
        if sorts_at(keeper, moved, traded) == sorts_at(keeper, moved, places):
            places = traded
            continue

        tried = try_places(courses, targets, traded, rng)
        if tried.shortfall < best.shortfall:
            misses = 0
        if tried.shortfall <= best.shortfall:
            places, best = traded, tried
    return best


def sorts_at(requirement, courses, places):
    return sorted(course.sort for course in courses if places[course.number] == requirement)


def redeal(whole, places, keeper, target, taker, rng):
    """Of the courses that they could swap, `keeper` gets the least that reaches its target, and `taker` the rest."""
    pair = {keeper, taker}
    pool = [course for course in whole if places[course.number] in pair and pair <= course.toward]
    pool = rng.sample(pool, min(len(pool), POOL_SIZE))
    places = places | {course.number: taker for course in pool}
    missing = target - sum(course.parts for course in whole if places[course.number] == keeper)

    # If a course costs its size, then the cheapest cover wastes least.
    lots = [Lot(course.parts, course.parts, 0, course.number) for course in pool]
    kept = cheapest_cover(lots, missing, sum(lot.price for lot in lots))
    return places | {lot.source: keeper for lot in (lots if kept is None else kept)}
