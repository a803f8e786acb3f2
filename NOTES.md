# Notes

## Open questions about the spec
- **Which requirement wins when there isn't credit for all?** The spec doesn't say. The one that the policy lists first does, even if giving it up would satisfy two later ones.
- **Does a failed retake cancel an earlier pass?** It doesn't. Only attempts with an accepted grade compete under the repeat rule.
- **May a waiver free credit for another requirement?** Only if that other requirement is then satisfied too. A waiver is never created just to bring another requirement closer.
- **Is there a limit on waivers in all?** There isn't. Each requirement has its own limit, so several can be waived at once.
- **Should the repeat with more credit count?** Credit plays no part. The repeat rule is settled before matching, so an A for 2 credits beats a B for 3, even if that leaves a requirement short.
- **Should punctuation tell names apart?** It does, even a curly apostrophe from a straight one. So `MATH-151` isn't a repeat of `MATH 151`: it's refused as unlisted, or counts again if unlisted courses are electives.
- **Should a long search give up?** It doesn't. It runs until it has the best matching, however long that takes.

## Rules that must always hold
1. All of a course's converted credit is accounted for, exactly, as applied, elective or refused.
2. No credit is spent twice.
3. Credit goes only where the policy approves, refused credit goes nowhere, and a course that can't be split serves one requirement.
4. A repeated course counts only as often as the policy permits.
5. A requirement is judged on exact credit, never on a rounded figure.
6. A gap is waived only within the policy's limit, and every waiver is shown.
7. A student isn't left short by a poor match. If moving credit would satisfy a requirement, and cost none that's listed before it, the credit is moved.

## Other rules
- Colleges, courses, calendars, grades and requirements are compared without regard to case, spaces or characters that can't be seen, such as a soft hyphen. A name that has nothing else is blank. A policy that lists one twice is refused, and so is one with an unknown field.
- A policy is refused if a requirement's `max_waiver` is as large as the requirement.
- A calendar that has no ratio stops the run, even on a course that would be refused.
- An attempt with no credits, or with a blank or unlisted grade, is refused. A course is accepted or refused as a whole.
- Of two attempts with equal grades, the later counts. Within one term, the lower row is the later.
- An unlisted elective counts once.
- A requirement never gets more than it needs. The rest of a course that can't be split is elective.
- Extra columns in a transcript are ignored.
- A decimal is rounded half up to two places, and is only shown beside the exact amount. The notes on rounding try two places, then one, then whole credits, and show the first that misleads. They look at the gap before any waiver.
- In those notes, each course is rounded by what it didn't give to other requirements, so a split course is rounded in pieces, and elective credit that could have served counts too. A requirement with no credit gets no note.
