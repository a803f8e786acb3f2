# Notes

## Open questions about the spec
None.

## Rules that must always hold
1. All of a course's converted credit is accounted for, exactly, as applied, elective or refused. No credit is spent twice.
2. Credit goes only to a requirement that the policy lists for its course, or that its own row's petition names. Refused credit goes nowhere, and a course that can't be split serves one requirement.
3. The report marks as by petition all credit that goes to a requirement which the policy doesn't list for its course, and no other.
4. A repeated course counts only as often as the policy permits. Two rows with the same term, college and course never both count, and neither is refused as a repeat of the other.
5. A requirement is judged on exact credit, never on a rounded figure.
6. A gap is waived only within the policy's limit, and every waiver is shown.
7. The matching is the best one within the limits, by README.md's goals. So a requirement is never left short if moving credit, or keeping other accepted credit instead, would satisfy it and cost none that's listed before it.
8. No limit on transfer credit is ever passed, by however small a fraction. Credit is refused for a limit only if that limit covers it and has no room left.
9. Attempts whose names differ only by ignored marks are one course. Names that README.md's rules tell apart are never merged, unless `same_as` joins them.
10. A grade never loses its plus or minus.
11. If a report is printed, every line of the transcript that holds an attempt has its own row there.

## Other rules
**Names**
- A name or a petition that has only spaces and invisible characters is blank. A petition that's only a dash isn't, so it stops the run.
- The digits that a mark keeps apart are 0 to 9 in any script. A Roman numeral or a superscript isn't one.

**The policy**
- An unknown field stops the run. So does a calendar, an accepted grade or a requirement that's listed twice, such as `B-` with two kinds of dash.
- A limit may list a college or a grade twice. It may also name a college that's in no equivalent and on no row, and then covers nothing from that college.
- A `max_waiver` that's as large as its requirement stops the run. There's no limit on waivers in all.

**The transcript**
- A calendar that has no ratio stops the run, even on a row that would be refused.
- Duplicate rows stop the run even if an attempt in another term would count in place of both. The message spells the course as the lower row does.
- Two extra columns stop the run if their headings are exactly the same, and aren't empty.
- A lone carriage return in a quoted cell stops the run, since an editor may show it as the end of a line.
- Blank lines count in a line's number.

**Repeats**
- Credit plays no part in choosing which repeat counts. An A for 2 credits beats a B for 3, even if that leaves a requirement short.
- Attempts at an unlisted course are repeats even if they petition for different requirements. Where unlisted courses are refused, an attempt with no petition never pushes out one that has a petition.

**Matching and limits**
- A requirement never gets more than it needs, even from a course that can't be split.
- Where several matchings are equally good, terms don't choose among them. So which course a limit refuses can depend on the one that's found, but how much is kept in all can't.
- If several pairs of exceeded limits cross, the message names the first pair in the policy's order.

**Rounding**
- A decimal is rounded half up to two places, and is only shown beside the exact amount.
- The notes on rounding try two places, then one, then whole credits, and show the first that misleads. They look at the gap before any waiver, and a requirement with no credit gets no note.
- In those notes, each course is rounded by what it didn't give to other requirements, so a split course is rounded in pieces, and elective credit that could have served counts too. What a limit refused is left out.
