"""The Python side of router.stet."""
from fractions import Fraction

import stet
from routing.flow import Course
from routing.priorities import Requirement, best_matches


def from_stet(amount: stet.Fraction) -> Fraction:
    return Fraction(amount.numerator, amount.denominator)


def to_stet(amount: Fraction) -> stet.Fraction:
    return stet.Fraction(amount.numerator, amount.denominator)


def route(offers: list[stet.Offer], needs: list[stet.Need]) -> list[stet.Match]:
    courses = [
        Course(number, from_stet(offer.credits), frozenset(offer.toward), offer.may_split)
        for number, offer in enumerate(offers)
    ]
    requirements = [Requirement(from_stet(need.credits), from_stet(need.max_waiver)) for need in needs]
    matches = best_matches(courses, requirements)
    return [stet.Match(offer, need, to_stet(credits)) for (offer, need), credits in sorted(matches.items())]
