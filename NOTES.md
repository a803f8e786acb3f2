# Notes

## Open questions about the spec
- **Which requirement wins when there isn't credit for all?** The spec doesn't say. The one that the policy lists first does, even if giving it up would satisfy two later ones.
- **Does a failed retake cancel an earlier pass?** It doesn't. Only attempts with an accepted grade compete under the repeat rule.
- **May a waiver free credit for another requirement?** Only if that other requirement is then satisfied too. A waiver is never created just to bring another requirement closer.

## Rules that must always hold
1. All of a course's converted credit is accounted for, exactly, as applied, elective or refused.
2. No credit is spent twice.
3. Credit goes only where the policy approves, refused credit goes nowhere, and a course that can't be split serves one requirement.
4. A repeated course counts only as often as the policy permits.
5. A requirement is judged on exact credit, never on a rounded figure.
6. A gap is waived only within the policy's limit, and every waiver is shown.
7. A student isn't left short by a poor match. If moving credit would satisfy a requirement, and cost none that's listed before it, the credit is moved.
