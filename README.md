# Transfer Credit Matcher

Converts a student's credits between academic calendars and assigns them to degree requirements, in exact fractions. It prints what's satisfied, what remains, where each course went, and where rounding would have hidden or invented a shortfall.

To build it you need Stet, Python 3.11 or later, and a C compiler. Keep the folder main.foreign beside the program, since that's its Python.

    stet build
    tmp/main examples/policy.json examples/transcript.csv

The report begins like this, and examples/report.txt has all of it.

    Satisfied
      Requirement  Needs  Applied       Waived
      Humanities   3      3
      Writing      3      3
      Calculus     10     10
      Arts         3      2 2/3 (2.67)  1/3 (0.33)

    Remaining
      Requirement  Needs  Applied  Short by
      Lab science  9      8        1

    Where rounding each course would mislead
      Requirement  Rounded to     Looks like     Effect
      Calculus     2 places       9.99 of 10.00  invents a gap
      Lab science  whole credits  9 of 9         hides a gap of 1
      Arts         whole credits  3 of 3         hides a gap of 1/3

It exits with 0 once it has printed a report, even if requirements remain. It exits with 2 for a mistake in its input, 3 if the report couldn't be written, and 1 if the matching broke a rule, which would be a bug.

## The files
An amount is written as `4`, `4.5`, `2/3` or `2 2/3`, with a fraction in quotes in JSON. It's taken exactly as written, so `0.667` isn't `2/3`.

The **transcript** is CSV, with a row for each attempt. Its columns are `college`, `course`, `term` (the month it began, as in 2025-01), `calendar`, `credits` and `grade`. It may also have a column `petition`, as under [Petitions](#petitions).

- All seven headings are recognized without regard to case, spaces or invisible characters. Two that name the same one of the seven stop the run with exit 2. Any other heading, even `Petitions`, is an extra column, and is ignored.
- A row is one line. A quoted cell that runs past the end of its line stops the run with exit 2, in any column or heading, even if it's a real note. The message names the line where that cell begins, counting the file's first as 1. So a ditto mark has to be written as `""""`.
- Two rows with the same term, college and course stop the run with exit 2, whatever `times` allows. They could be a lecture and its lab, or a row that was pasted twice, so put the credit on one row or remove the copy. It compares the rows' own [names](#which-names-are-the-same), without `same_as`, and leaves out any row that's refused for its credits, its grade or having no equivalent.

The **policy** is JSON.

| Field | Meaning | Default |
|-|-|-|
| `calendars` | What one credit on each calendar is worth at your college | required |
| `accepted_grades` | The grades that transfer, best first | required |
| `requirements` | Each one's `name` and `credits`, in order of priority | required |
| `equivalents` | Each approved course's `college` and `course`, and the requirements that it may count `toward`. With `[]` it's an elective | required |
| `unlisted_courses` | Whether any other course is `"refused"` or `"elective"`, on a row with no petition | `"refused"` |
| `may_split` | Whether one course's credit may be divided among requirements. An equivalent can have its own | `false` |
| `max_waiver` | The largest gap that's waived in each requirement. A requirement can have its own | `0` |
| `repeats` | Which attempt at a repeated course counts: `"best_grade"`, `"first"` or `"latest"` | `"best_grade"` |
| `limits` | Caps on how much credit transfers, as under [Limits](#limits) | `[]` |

An equivalent can also say how many `times` it may count (1 by default), and list under `same_as` the other names of the same course, such as at another college. Taking one of those is a repeat. A retake without an accepted grade never cancels an earlier pass, even under `"latest"`.

## Which names are the same
In both files, names and grades are compared without their case, spaces and invisible characters. The report shows them as they were written.

A *dash* is any of Unicode's dash punctuation, which includes the plain hyphen, or the minus sign (U+2212). A *mark* is a dash, a period, a comma or an apostrophe (`'`, `‘` or `’`).

- In a college's name or a course's code, marks are ignored. `St. Mary's` is `St Marys`, and `MATH-151` is `MATH 151`. One with nothing to see but marks is blank, and stops the run.
- The exception is marks between two digits. They keep the digits apart, and any run of them is the same as any other. `6.01`, `6-01` and `6 - 01` are one course, `60.1` is another, and `601` is a third. A space alone isn't a mark, so `6 01` is `601`.
- In a grade, every dash is the same as a hyphen, and no mark is ignored. `B−` is `B-`, and never `B`.
- A soft hyphen (U+00AD) may or may not be a minus. So one in any grade, in either file, stops the run with exit 2, even on a row that would be refused. The message says where it is. Other names ignore it.
- In a calendar, a requirement or a limit's name, marks count like any other character.

**Any other difference in spelling makes another course,** unless `same_as` joins them. So `MATH& 141` isn't `MATH 141`, and `Saint Mary's` isn't `St. Mary's`. A repeat under such a spelling counts again if unlisted courses are electives.

One equivalent may name the same course more than once, but two equivalents that name the same course stop the run.

## How credit is matched
Python's `fractions` module routes the credit, and moves earlier matches when that helps. These are its goals. Each outranks those below it, and within each, an earlier requirement outranks the later ones.

1. Satisfy requirements, with waivers if need be.
2. Do without waivers.
3. Make the waivers small.
4. Make the shortfalls small.

Credit that's left over is elective, as far as any limits allow. With splitting allowed, 600 courses take a few seconds. Keeping courses whole takes a search, which has no time limit and never settles for less than the best. Nothing is printed meanwhile.

These times are for drawn students in a 120-credit degree, run four at a time on four cores. They had whole courses at ratios of 1, 0.667 and 0.833. Each course fit free electives and some other requirements, and most students had a limit of 12 on P grades.

| Credits | Requirements | Students | Half took under | Over 10 s | Slowest |
|-|-|-|-|-|-|
| 120 to 135 | 5 | 1,000 | 0.1 s | 0 | 2 s |
| 118 to 121 | 5 | 300 | 0.1 s | 4 | 46 s |
| 120 to 135 | 9 to 12 | 100 | 0.5 s | 6 | stopped at 60 s |

**What stays slow** is an occasional student who has almost exactly the degree's credit, so that thousandths of a credit decide what's best. One in another draw took three minutes. So is an occasional degree of nine or more requirements. And a hundred courses that each fit six requirements can take too long to wait for: none of 12 finished in 30 s.

## Petitions
To approve a course for one student alone, name one requirement in that row's `petition` cell, and leave the other rows' cells blank.

    college,course,term,calendar,credits,grade,petition
    Cascade,JOUR 110,2024-09,quarter,5,B,Writing
    Cascade,WELD 100,2024-09,quarter,3,A,

The row may then count toward that requirement, as well as toward any that its equivalent lists. Credit that goes where the equivalent doesn't list is marked.

    Courses
      Course            Term     Grade  Earned     Converted     Where it went
      Cascade JOUR 110  2024-09  B      5 quarter  3 1/3 (3.33)  3 to Writing (by petition); 1/3 elective
      Cascade WELD 100  2024-09  A      3 quarter  2             refused: no approved equivalent

- The row needs no equivalent, even where unlisted courses are refused. It still needs earned credit and an accepted grade, and the rules on repeats and limits still apply.
- Whether it may be split goes by its equivalent, or with none by the policy's `may_split`. Credit that no requirement takes is elective.
- A petition permits, and doesn't order: the matching neither prefers nor avoids it. One that isn't used, or that names a requirement which the equivalent lists, leaves no mark.
- A petition is for its own row, and not for another attempt at the course. Put it on the attempt that counts.
- A name that isn't one of the policy's requirements stops the run with exit 2, even on a row that would be refused.

## Limits
A policy can cap what transfers.

    "limits": [
      {"name": "All transfer", "credits": 90},
      {"name": "Two-year colleges", "credits": 64, "colleges": ["Cascade"]},
      {"name": "Pass/fail", "credits": 12, "grades": ["P"]}
    ]

Each limit needs a `name`, and `credits`, which is converted credit and may be 0. It *covers* each accepted attempt whose own row matches every list that the limit gives, or all of them if it gives none. Two limits with one name, an empty list, or a grade that isn't accepted stops the run.

*Kept* credit is applied or elective, and the attempts that a limit covers keep at most its `credits` in all.

1. Repeats are decided first, without regard to limits. Refused credit and waivers use no room.
2. Requirements come next. They get the best matching that fits within all the limits, whenever the courses were taken.
3. Then each attempt keeps as much of the rest, as elective, as its limits have room for. The earliest term goes first, and within a term the higher row.
4. The rest is refused. That can be part of a course, even of one that can't be split.

Say that only 8 credits transfer in all, and Writing needs 3. ENGL 111 was taken last, but it comes first since Writing needs it.

    Courses
      Course            Term     Grade  Earned     Converted     Where it went
      Cascade ENGL 111  2025-04  B      5 quarter  3 1/3 (3.33)  3 to Writing; 1/3 refused: over the limit for All transfer
      Cascade GEOG 100  2025-01  A      5 quarter  3 1/3 (3.33)  2 1/3 elective; 1 refused: over the limit for All transfer
      Cascade WELD 100  2025-01  A      3 quarter  2             2 refused: over the limit for All transfer
      Cascade ART 100   2024-09  C      4 quarter  2 2/3 (2.67)  2 2/3 elective

    Limits
      Limit         Allows  Offered         Kept  Room left
      All transfer  8       11 1/3 (11.33)  8     0

`Offered` is all the credit of the attempts that a limit covers. If several limits cover a course and end with no room, the report names the one that allows least, or of equals the first. What they refuse counts under Refused in the totals, and plays no part in the notes on rounding. With three limits, a transcript of up to 60 courses still usually takes a few seconds at most.

**Two exceeded limits that cross aren't handled.** A limit is *exceeded* if it's offered more than it allows. Two limits *cross* if they share an attempt, and each covers one that the other doesn't. Then the run stops with exit 2, and names both. With the three above, that takes a student who is over both 64 and 12, with a P from Cascade, a P from elsewhere and a letter grade from Cascade. No other overlap stops the run.

## What's proved
These hold for every report that's printed, whatever the Python answers. They don't say that a report is printed, or that its matching is the best one. They also assume that the program reads both files correctly, and can tell which names and grades are the same and which petitions are blank. All of that is only tested.

**The policy.** The program uses exactly the ratios, grades, requirements, equivalents and limits that the policy lists. A requirement's own `max_waiver`, or an equivalent's own `may_split`, overrides the general one.

**Which credit counts.**
- No report is printed if a petition names no requirement.
- Two rows with the same term, college and course never both count, and neither is refused as a repeat of the other.
- Every attempt that's read from the transcript is evaluated once. Its converted credit is exactly what was earned times its calendar's ratio.
- An attempt is accepted only if it earned credit, has an accepted grade, and either has a petition or is of a course that the policy takes. The reason for a refusal is the first of those that it lacks, or else that it's a repeat.
- A course counts at most as many `times` as its equivalent allows, or once if it has none. No attempt is refused as a repeat unless that many others count.
- The attempts that count are the first, the latest or the best graded, as the policy says. Of equal grades the later counts, and within a term the lower row is the later.

**Where it goes.**
- A course's converted credit exactly equals what's applied, elective and refused.
- No credit is spent twice: each requirement has exactly what the courses gave it, and no course gives more than it has.
- A refused attempt's credit goes nowhere. Accepted credit goes only to a requirement that the policy lists for its course or that its own row's petition names, and to just one if it may not be split.
- A requirement is met exactly when its gap is zero, and waived exactly when it has a gap that's within its limit. None is satisfied with no credit at all.

**Limits.**
- A limit covers exactly the accepted attempts whose own rows match its lists, and they never keep more than it allows.
- An accepted attempt loses credit only to a limit that covers it and has no room left. No later attempt keeps elective credit under that limit.
- No report is printed if two exceeded limits cross.

**The report.** It's proved which amounts go in each table, except the one on rounding. Turning them into text is only tested: the fractions and decimals, the wording under "Where it went", including "(by petition)", and the layout.
- Each requirement has one row, under Satisfied or Remaining as its exact gap decides, with what it needs, what it got and any gap. So every waiver is shown.
- Each attempt has one row, though the term, grade and earned credit that it shows are only tested. Its destinations are the ones that got its credit, and add up to exactly its converted credit. The totals are the sums over all attempts.
- A destination is marked as by petition exactly if it's a requirement that the course's equivalent doesn't list.
- What a limit refused is a course's last destination. It names the full limit that covers the course and allows least, or of equals the first.
- Each limit has one row, with what it allows, what it was offered, what was kept and the room that's left. With no limits, there's no such table.

**Rounding.** The function that rounds goes to the nearest, with halves going up. The one that looks for misleading rounding only finds a hidden gap where there's a real one, and an invented gap where there's none. It's only tested that the printed notes show what it found, and that none is missing.

**Checked on every run:** a requirement isn't left with a gap while a course that may count toward it has elective credit. Nor is it while such a course has credit that a limit refused, if giving up electives would make room. Both checks skip a course that can't be split and already serves another requirement. If either fails, the run stops with exit 1.

**Only tested:**
- That the Python gives an answer, and that it's the best one. The tests draw transcripts at random, with repeats, refused courses and mixed fractions.
  - Small ones are compared with a model that tries every assignment.
  - So are ones of 20 to 40 courses and a dozen requirements, where each course fits up to three requirements that are neighbors in a hidden order.
  - At that size, where courses fit any three, it's only tested that every requirement is met when that's possible.
  - Ones of 20 to 30 whole courses, which each fit many of six to nine requirements, are compared with a model too, and each has to finish within a minute.
  - A hundred students for a full degree, at decimal ratios, are each built around a best matching, and have to reach its totals within a minute. Two more have 10 seconds each.
  - Quick trades of courses settle most transcripts, so the full search is also compared with a model while they're turned off.
  - With up to three limits, small ones are compared with a model that tries every way of giving any part of each course. So it's tested, and not proved, that a limit never leaves a requirement short when keeping other credit would satisfy it.
  - So are small ones that have petitions, with and without limits.
  - With three limits and up to 60 courses, it's only tested that every requirement is met, within a minute, when there's just enough room.
- That no overlap stops the run unless two exceeded limits cross.
- Decoding the two files, and refusing a policy that contradicts itself. That includes giving each line of the transcript its own row, recognizing its headings, and stopping at a soft hyphen in a grade.
- Which names and grades are the same. Drawn spellings of a course have to count as one course, and different names have to stay apart. Grades are tried with all of Unicode's dashes, other punctuation and symbols.
- The report's text. Every cell of drawn reports is read back, and compared with one that's worked out separately.
- Which requirements get a note on rounding, and the note's figures and wording. They're compared with a model, on transcripts that have split courses and petitions.
