"""The Python side of router.stet."""
from collections import Counter
from fractions import Fraction

import stet
from routing.flow import Course, Limit
from routing.priorities import Requirement, best_matches


def from_stet(amount: stet.Fraction) -> Fraction:
    return Fraction(amount.numerator, amount.denominator)


def to_stet(amount: Fraction) -> stet.Fraction:
    return stet.Fraction(amount.numerator, amount.denominator)


def route(offers: list[stet.Offer], needs: list[stet.Need], limits: list[stet.Fraction]) -> list[stet.Match]:
    covered = Counter(number for offer in offers for number in offer.limits)

    def limits_of(offer):
        innermost_first = sorted(offer.limits, key=covered.get)
        return tuple(Limit(number, from_stet(limits[number])) for number in innermost_first)

    courses = [
        Course(number, from_stet(offer.credits), frozenset(offer.toward), offer.may_split, limits_of(offer))
        for number, offer in enumerate(offers)
    ]
    requirements = [Requirement(from_stet(need.credits), from_stet(need.max_waiver)) for need in needs]
    matches = best_matches(courses, requirements)
    return [stet.Match(offer, need, to_stet(credits)) for (offer, need), credits in sorted(matches.items())]
