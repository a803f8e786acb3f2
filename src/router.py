"""The Python side of router.stet. It puts every amount over one denominator, so that routing counts whole parts."""
from collections import Counter
from fractions import Fraction
from math import lcm

import stet
from routing.flow import Course, Limit
from routing.priorities import Requirement, best_matches


def from_stet(amount: stet.Fraction) -> Fraction:
    return Fraction(amount.numerator, amount.denominator)


def to_stet(amount: Fraction) -> stet.Fraction:
    return stet.Fraction(amount.numerator, amount.denominator)


def route(offers: list[stet.Offer], needs: list[stet.Need], limits: list[stet.Fraction]) -> list[stet.Match]:
    covered = Counter(number for offer in offers for number in offer.limits)

    amounts = [offer.credits for offer in offers] + [limits[number] for number in covered]
    amounts += [amount for need in needs for amount in (need.credits, need.max_waiver)]
    parts_per_credit = lcm(*(from_stet(amount).denominator for amount in amounts))

    def parts_of(amount):
        return amount.numerator * parts_per_credit // amount.denominator

    def limits_of(offer):
        innermost_first = sorted(offer.limits, key=covered.get)
        return tuple(Limit(number, parts_of(limits[number])) for number in innermost_first)

    courses = [
        Course(number, parts_of(offer.credits), frozenset(offer.toward), offer.may_split, limits_of(offer))
        for number, offer in enumerate(offers)
    ]
    requirements = [Requirement(parts_of(need.credits), parts_of(need.max_waiver)) for need in needs]
    matches = best_matches(courses, requirements, parts_per_credit)
    return [
        stet.Match(offer, need, to_stet(Fraction(parts, parts_per_credit)))
        for (offer, need), parts in sorted(matches.items())
    ]
