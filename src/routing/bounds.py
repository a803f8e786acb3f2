"""Quick ways to see that whole courses can't reach their targets, even though split ones could."""
from .flow import Flow


def is_hopeless(courses, targets):
    whole = [course for course in courses if not course.may_split]
    counts, totals = {}, {}
    for requirement, target in targets.items():
        # Suppose that each requirement got all the credit that may be split, which can only make things easier.
        candidates = [course for course in courses if requirement in course.toward]
        rest = target - sum(course.credits for course in candidates if course.may_split)
        if rest > 0:
            sizes = [course.credits for course in candidates if not course.may_split]
            counts[requirement] = fewest_reaching(sizes, rest)
            totals[requirement] = least_sum_reaching(sizes, rest)

    has_enough_courses = Flow([course._replace(credits=1) for course in whole]).fill(counts)
    return not (has_enough_courses and Flow(whole).fill(totals))


def fewest_reaching(sizes, target):
    """How few of the sizes can add up to the target or more. All of them together must."""
    total = 0
    for count, size in enumerate(sorted(sizes, reverse=True), start=1):
        total += size
        if total >= target:
            return count


def least_sum_reaching(sizes, target):
    """The least sum of some of the sizes that's the target or more. All of them together must reach it."""
    sums = {0}
    for size in sizes:
        sums |= {total + size for total in sums if total < target}
    return min(total for total in sums if total >= target)
