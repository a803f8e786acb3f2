# Notes

## Open questions about the spec
None.

## Rules that must always hold
1. All of a course's converted credit is accounted for, exactly, as applied, elective or refused.
2. No credit is spent twice.
3. Credit goes only to a requirement that the policy lists for its course, or that its own row's petition names. Refused credit goes nowhere, and a course that can't be split serves one requirement.
4. A repeated course counts only as often as the policy permits.
5. A requirement is judged on exact credit, never on a rounded figure.
6. A gap is waived only within the policy's limit, and every waiver is shown.
7. A student isn't left short by a poor match. If moving credit within the limits would satisfy a requirement, and cost none that's listed before it, the credit is moved.
8. Attempts whose names differ only by ignored marks are one course. Names that README.md's rules tell apart are never merged, unless `same_as` joins them.
9. A grade never loses its plus or minus.
10. No limit on transfer credit is ever passed, by however small a fraction.
11. Credit is refused for a limit only if that limit covers it and has no room left.
12. A limit never leaves a requirement short when keeping other accepted credit instead would satisfy it, and cost none that's listed before it.
13. The report marks as by petition all credit that goes to a requirement which the policy doesn't list for its course, and no other.
14. However fast it's found, the matching is the best one by README.md's goals.
15. If a report is printed, every line of the transcript that holds an attempt has its own row there.
16. Two rows with the same term, college and course never both count, and neither is refused as a repeat of the other.

## Other rules
- Colleges, courses, calendars, grades, requirements and limits are compared without regard to case, spaces or characters that can't be seen, such as a soft hyphen anywhere but in a grade. A name that has nothing else is blank. A policy that lists one twice is refused, unless it's a course within one equivalent, or a college or a grade within one limit. So is a policy with an unknown field.
- A policy that accepts `B-` with two kinds of dash lists that grade twice, and is refused.
- The digits that a mark keeps apart are 0 to 9 in any script. A Roman numeral or a superscript isn't one.
- A policy is refused if a requirement's `max_waiver` is as large as the requirement.
- A calendar that has no ratio stops the run, even on a course that would be refused.
- An attempt with no credits, or with a blank or unlisted grade, is refused. Only a limit refuses part of a course.
- Of two attempts with equal grades, the later counts. If `same_as` joins two in one term, the lower row is the later.
- Two rows for a course in one term stop the run even if an attempt in another term would count in place of both. The message spells the course as the lower row does.
- A retake without an accepted grade never cancels an earlier pass, even under `"latest"`.
- Credit plays no part in choosing which repeat counts. An A for 2 credits beats a B for 3, even if that leaves a requirement short. Nor do limits: the attempt that counts may be one that a limit refuses, and no other takes its place.
- An unlisted course counts once, as an elective or by petition, even if its attempts petition for different requirements. Where unlisted courses are refused, an attempt with no petition is refused for that, and never pushes out one that has a petition.
- A petition with nothing to see in it is blank. One that's only a dash isn't, so it stops the run.
- Limits cover a row that's accepted by petition, like any other.
- When there isn't credit for all, the requirement that's listed first wins, even at the cost of two later ones.
- A waiver frees credit only if that satisfies another requirement, and never just to bring one closer.
- Each requirement has its own limit on waivers, with no limit on waivers in all.
- The search never gives up, and never settles for less than the best.
- A requirement never gets more than it needs. The rest of a course that can't be split is elective, if its limits have room.
- Where several matchings are equally good, terms don't choose among them. So which course a limit refuses can depend on the one that's found, but how much is kept in all can't.
- A limit may name a college that's in no equivalent and on no row. It then covers nothing from that college.
- If several pairs of exceeded limits cross, the message names the first pair in the policy's order.
- Two extra columns in a transcript stop the run if their headings are exactly the same, and aren't empty.
- A quoted cell can't hold a lone carriage return either, since an editor may show that as the end of a line. Blank lines count in a line's number.
- A decimal is rounded half up to two places, and is only shown beside the exact amount. The notes on rounding try two places, then one, then whole credits, and show the first that misleads. They look at the gap before any waiver.
- In those notes, each course is rounded by what it didn't give to other requirements, so a split course is rounded in pieces, and elective credit that could have served counts too. What a limit refused is left out. A requirement with no credit gets no note.
