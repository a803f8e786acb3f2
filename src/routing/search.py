"""Reaches a target for each requirement, when some courses can't be split.

That's as hard as bin covering, so this is a search. A flow, which may split anything, proposes an answer. If it
splits a course that it mustn't, the search tries one course in and out of one requirement, and asks again.
"""
import sys
from collections import Counter, defaultdict, deque

from .bounds import is_hopeless
from .flow import Flow

# The search goes three calls deeper for each choice, so a long transcript would pass Python's default of 1,000.
sys.setrecursionlimit(2**31 - 1)


class Search:
    def __init__(self):
        self.answers = {}
        self.out_of_reach = defaultdict(list)

    def cover(self, courses, targets):
        """Returns the credit for each (course, requirement) that gives exactly these targets, or None if none does."""
        courses, targets, matches = place_forced(courses, targets)
        for members, wanted in independent_groups(courses, targets):
            answer = self._recall_or_solve(members, wanted)
            if answer is None:
                return None
            matches |= answer
        return matches

    def _recall_or_solve(self, courses, targets):
        if (courses, targets) in self.answers:
            return self.answers[courses, targets]

        # Courses that couldn't reach some targets can't reach higher ones.
        failures = self.out_of_reach[courses]
        wanted = dict(targets)
        if any(all(wanted.get(requirement, 0) >= target for requirement, target in failed) for failed in failures):
            return None

        answer = self._solve(courses, wanted)
        if answer is None:
            failures.append(targets)
        else:
            self.answers[courses, targets] = answer
        return answer

    def _solve(self, courses, targets):
        flow = Flow(courses)
        if not flow.fill(targets):
            return None

        whole = [course for course in courses if not course.may_split]
        if all(len(flow.given[course.number]) <= 1 for course in whole):
            return flow.matches()
        if is_hopeless(courses, targets):
            return None

        # Settling one requirement at a time, beginning with the narrowest, leads to the same subproblems most often.
        choices = Counter(requirement for course in whole for requirement in course.toward)
        requirement = min(choices, key=lambda requirement: (choices[requirement], requirement))
        chosen = max((course for course in whole if requirement in course.toward), key=lambda course: course.credits)

        # Either the chosen course serves that requirement, or none that's like it does.
        placed = [
            course._replace(toward=frozenset([requirement])) if course is chosen else course for course in courses
        ]
        barred = [
            course._replace(toward=course.toward - {requirement}) if course.is_like(chosen) else course
            for course in courses
        ]
        for branch in [placed, barred] if requirement in flow.given[chosen.number] else [barred, placed]:
            matches = self.cover(branch, targets)
            if matches is not None:
                return matches
        return None


def place_forced(courses, targets):
    """Places each course that has just one use left. Returns the courses and targets that remain, and the matches."""
    targets = {requirement: target for requirement, target in targets.items() if target}
    uses = {course.number: targets.keys() & course.toward for course in courses}
    candidates = defaultdict(list)
    for course in courses:
        for requirement in uses[course.number]:
            candidates[requirement].append(course)

    matches = {}
    waiting = deque(courses)
    while waiting:
        course = waiting.popleft()
        if len(uses[course.number]) == 1:
            requirement = uses[course.number].pop()
            matches[course.number, requirement] = credits = min(course.credits, targets[requirement])
            targets[requirement] -= credits
            if not targets[requirement]:
                del targets[requirement]
                for other in candidates[requirement]:
                    uses[other.number].discard(requirement)
                    waiting.append(other)

    remaining = [course._replace(toward=frozenset(uses[course.number])) for course in courses if uses[course.number]]
    return remaining, targets, matches


def independent_groups(courses, targets):
    """Splits a problem into (courses, targets) that share no course, as tuples, with the smallest first."""
    neighbors = defaultdict(set)
    for course in courses:
        for requirement in course.toward:
            neighbors[requirement] |= course.toward

    group_of, groups = {}, []
    for start in targets:
        if start not in group_of:
            groups.append(([], []))
            waiting = [start]
            while waiting:
                requirement = waiting.pop()
                if requirement not in group_of:
                    group_of[requirement] = groups[-1]
                    waiting += neighbors[requirement]

    for course in courses:
        group_of[min(course.toward)][0].append(course)
    for requirement, target in sorted(targets.items()):
        group_of[requirement][1].append((requirement, target))
    return sorted(((tuple(members), tuple(wanted)) for members, wanted in groups), key=lambda group: len(group[0]))
