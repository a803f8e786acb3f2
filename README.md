# Transfer Credit Matcher

This command is for someone who evaluates a transfer student's credits. It converts them from other colleges' calendars to yours, and assigns them to degree requirements. It works in exact fractions, because rounding each course can hide a shortfall or invent one. Its report shows what's satisfied, what remains, where each course went, and where rounding would have misled you.

## A first run
To build it you need Stet, Python 3.11 or later, and a C compiler. The program reads two files: a *policy*, which has your college's rules, and one student's *transcript*. Run this from the project's top folder.

```sh
stet build

cat > tmp/policy.json <<'END'
{
  "calendars": {"semester": 1, "quarter": "2/3"},
  "accepted_grades": ["A", "B", "C"],
  "max_waiver": "1/3",
  "requirements": [
    {"name": "Writing", "credits": 3},
    {"name": "Lab science", "credits": 9},
    {"name": "Arts", "credits": 3}
  ],
  "equivalents": [
    {"college": "Cascade", "course": "ENGL 111", "toward": ["Writing"]},
    {"college": "Cascade", "course": "CHEM 161", "toward": ["Lab science"]},
    {"college": "Cascade", "course": "CHEM 162", "toward": ["Lab science"]},
    {"college": "Cascade", "course": "CHEM 163", "toward": ["Lab science"]},
    {"college": "Cascade", "course": "MUSC 140", "toward": ["Arts"]}
  ]
}
END

cat > tmp/transcript.csv <<'END'
college,course,term,calendar,credits,grade
Cascade,ENGL 111,2024-09,quarter,5,A
Cascade,CHEM 161,2024-09,quarter,4,B
Cascade,CHEM 162,2025-01,quarter,4,B
Cascade,CHEM 163,2025-04,quarter,4,A
Cascade,MUSC 140,2025-04,quarter,4,A
Cascade,WELD 100,2025-04,quarter,3,A
END

tmp/main tmp/policy.json tmp/transcript.csv
```

It prints this report.

```text
Satisfied
  Requirement  Needs  Applied       Waived
  Writing      3      3
  Arts         3      2 2/3 (2.67)  1/3 (0.33)

Remaining
  Requirement  Needs  Applied  Short by
  Lab science  9      8        1

Where rounding each course would mislead
  Requirement  Rounded to     Looks like  Effect
  Lab science  whole credits  9 of 9      hides a gap of 1
  Arts         whole credits  3 of 3      hides a gap of 1/3

Courses
  Course            Term     Grade  Earned     Converted     Where it went
  Cascade ENGL 111  2024-09  A      5 quarter  3 1/3 (3.33)  3 to Writing; 1/3 elective
  Cascade CHEM 161  2024-09  B      4 quarter  2 2/3 (2.67)  2 2/3 to Lab science
  Cascade CHEM 162  2025-01  B      4 quarter  2 2/3 (2.67)  2 2/3 to Lab science
  Cascade CHEM 163  2025-04  A      4 quarter  2 2/3 (2.67)  2 2/3 to Lab science
  Cascade MUSC 140  2025-04  A      4 quarter  2 2/3 (2.67)  2 2/3 to Arts
  Cascade WELD 100  2025-04  A      3 quarter  2             refused: no approved equivalent

Totals
  Converted  Applied         Elective    Refused
  16         13 2/3 (13.67)  1/3 (0.33)  2
```

Each chemistry course is worth 2 2/3 credits. Rounded to 3 each, they would seem to meet Lab science, but they're a whole credit short. Arts is short by only 1/3, which this policy waives. The folder examples/ has a longer example, with repeats and a course that fits two requirements.

If you move the program, keep the folder tmp/main.foreign beside it, since that holds its Python.

| Exit code | Meaning |
|-|-|
| 0 | The report was printed, even if requirements remain. |
| 1 | The matching broke a rule, which would be a bug. No report is printed. |
| 2 | The command line or a file has a mistake. This is what "stops the run" means below. A message names the mistake, and no report is printed. |
| 3 | The report couldn't be written. |
| 101 | The program crashed, as it does if its Python process is killed. No report is printed. |

## The policy
The policy is a JSON object with the fields below. An amount is written as `4`, `4.5`, `"2/3"` or `"2 2/3"`. It's taken exactly as written, so `0.667` isn't `"2/3"`.

| Field | Meaning | Default |
|-|-|-|
| `calendars` | What one credit on each calendar is worth at your college | required |
| `accepted_grades` | The grades that transfer, best first | required |
| `requirements` | Each one's `name` and `credits`, in order of priority | required |
| `equivalents` | Each approved course's `college` and `course`, and the requirements that it may count `toward`. With `[]` it's an elective | required |
| `unlisted_courses` | Whether any other course is `"refused"` or `"elective"`, on a row with no petition | `"refused"` |
| `may_split` | Whether one course's credit may be divided among requirements. An equivalent can have its own | `false` |
| `max_waiver` | The largest gap that's waived in each requirement. A requirement can have its own | `0` |
| `repeats` | Which attempt at a repeated course counts: `"best_grade"`, `"first"` or `"latest"` | `"best_grade"` |
| `limits` | Caps on how much credit transfers, as under [Limits](#limits) | `[]` |

An equivalent can also say how many `times` it may count (1 by default), and list under `same_as` the other names of the same course, each with a `college` and a `course`. Taking one of those is a repeat. A retake without an accepted grade never cancels an earlier pass, even under `"latest"`.

## The transcript
The transcript is a CSV file, with a row for each *attempt* at a course.

| Column | Meaning |
|-|-|
| `college` | Where the course was taken |
| `course` | Its code there |
| `term` | The month that it began, as in `2025-01` |
| `calendar` | One of the policy's calendars |
| `credits` | What was earned on that calendar, as in `4`, `4.5`, `2/3` or `2 2/3`. An attempt with 0 is refused |
| `grade` | The grade. An attempt is refused if this is blank, or isn't an accepted grade |
| `petition` | An optional column, as under [Petitions](#petitions) |

- **Headings** are recognized without regard to case, spaces or invisible characters. Two that name the same one of these seven columns stop the run. Any other heading, even `Petitions`, is an extra column, and is ignored.
- **Duplicate rows** have the same term, college and course, and stop the run whatever `times` allows. They could be a lecture and its lab, or a row that was pasted twice, so put the credit on one row or remove the copy. This check compares the rows' own [names](#which-names-are-the-same), without `same_as`, and leaves out any row that's refused for its credits, its grade or having no equivalent.
- **A row is one line.** A quoted cell that runs past the end of its line stops the run, in any column or heading, even if it's a real note. The message names the line where that cell begins, counting the file's first as 1. So a ditto mark (`"`) has to be written as `""""`.

## Which names are the same
In both files, names and grades are compared without their case, spaces and invisible characters. The report shows them as they were written.

A *dash* is any of Unicode's dash punctuation, which includes the plain hyphen, or the minus sign (U+2212). A *mark* is a dash, a period, a comma or an apostrophe (`'`, `‘` or `’`).

- In a college's name or a course's code, marks are ignored. `St. Mary's` is `St Marys`, and `MATH-151` is `MATH 151`. One with nothing to see but marks is blank, and stops the run.
- The exception is marks between two digits. They keep the digits apart, and any run of them is the same as any other. `6.01`, `6-01` and `6 - 01` are one course, `60.1` is another, and `601` is a third. A space alone isn't a mark, so `6 01` is `601`.
- In a grade, every dash is the same as a hyphen, and no mark is ignored. `B−` is `B-`, and never `B`.
- A soft hyphen (U+00AD) may or may not be a minus. So one in any grade, in either file, stops the run, even on a row that would be refused. The message says where it is. Other names ignore it.
- In a calendar, a requirement or a limit's name, marks count like any other character.

**Any other difference in spelling makes another course,** unless `same_as` joins them. So `MATH& 141` isn't `MATH 141`, and `Saint Mary's` isn't `St. Mary's`. A repeat under such a spelling counts again if unlisted courses are electives.

One equivalent may name the same course more than once, but two equivalents that name the same course stop the run.

## How credit is matched
Python's `fractions` module routes the credit, and moves earlier matches when that helps. These are its goals. Each outranks those below it, and within each, an earlier requirement outranks all the later ones together.

1. Satisfy requirements, with waivers if need be.
2. Do without waivers.
3. Make the waivers small.
4. Make the shortfalls small.

So a waiver frees credit only if that satisfies another requirement, and never just to bring one closer. Credit that's left over is elective, as far as any limits allow.

## Petitions
To approve a course for one student alone, name one requirement in that row's `petition` cell, and leave the other rows' cells blank.

    college,course,term,calendar,credits,grade,petition
    Cascade,JOUR 110,2024-09,quarter,5,B,Writing
    Cascade,WELD 100,2024-09,quarter,3,A,

The row may then count toward that requirement, as well as toward any that its equivalent lists. Credit that goes where the equivalent doesn't list is marked.

    Courses
      Course            Term     Grade  Earned     Converted     Where it went
      Cascade JOUR 110  2024-09  B      5 quarter  3 1/3 (3.33)  3 to Writing (by petition); 1/3 elective
      Cascade WELD 100  2024-09  A      3 quarter  2             refused: no approved equivalent

- The row needs no equivalent, even where unlisted courses are refused. It still needs earned credit and an accepted grade, and the rules on repeats and limits still apply.
- Whether it may be split goes by its equivalent, or with none by the policy's `may_split`. Credit that no requirement takes is elective.
- A petition permits, and doesn't order: the matching neither prefers nor avoids it. One that isn't used, or that names a requirement which the equivalent lists, leaves no mark.
- A petition is for its own row, and not for another attempt at the course. Put it on the attempt that counts.
- A name that isn't one of the policy's requirements stops the run, even on a row that would be refused.

## Limits
A policy can cap what transfers.

    "limits": [
      {"name": "All transfer", "credits": 90},
      {"name": "Two-year colleges", "credits": 64, "colleges": ["Cascade"]},
      {"name": "Pass/fail", "credits": 12, "grades": ["P"]}
    ]

Each limit needs a `name`, and `credits`, which is converted credit and may be 0. It *covers* each accepted attempt whose own row matches every list that the limit gives, or all of them if it gives none. Two limits with one name, an empty list, or a grade that isn't accepted stops the run.

*Kept* credit is applied or elective, and the attempts that a limit covers keep at most its `credits` in all.

1. Repeats are decided first, without regard to limits. If a limit then refuses the attempt that counts, no other takes its place. Refused credit and waivers use no room.
2. Requirements come next. They get the best matching that fits within all the limits, whenever the courses were taken.
3. Then each attempt keeps as much of the rest, as elective, as its limits have room for. The earliest term goes first, and within a term the higher row.
4. The rest is refused. That can be part of a course, even of one that can't be split.

Say that only 8 credits transfer in all, and Writing needs 3. ENGL 111 was taken last, but it comes first since Writing needs it.

    Courses
      Course            Term     Grade  Earned     Converted     Where it went
      Cascade ENGL 111  2025-04  B      5 quarter  3 1/3 (3.33)  3 to Writing; 1/3 refused: over the limit for All transfer
      Cascade GEOG 100  2025-01  A      5 quarter  3 1/3 (3.33)  2 1/3 elective; 1 refused: over the limit for All transfer
      Cascade WELD 100  2025-01  A      3 quarter  2             2 refused: over the limit for All transfer
      Cascade ART 100   2024-09  C      4 quarter  2 2/3 (2.67)  2 2/3 elective

    Limits
      Limit         Allows  Offered         Kept  Room left
      All transfer  8       11 1/3 (11.33)  8     0

`Offered` is all the credit of the attempts that a limit covers. If several limits cover a course and end with no room, the report names the one that allows least, or of equals the first. What they refuse counts under Refused in the totals, and plays no part in the notes on rounding.

**Two exceeded limits that cross aren't handled.** A limit is *exceeded* if it's offered more than it allows. Two limits *cross* if they share an attempt, and each covers one that the other doesn't. Then the run stops, and the message names both. With the three above, that takes a student who is over both 64 and 12, with a P from Cascade, a P from elsewhere and a letter grade from Cascade. No other overlap stops the run.

## How long it takes
Most transcripts take less than a second. One of 60 courses under three limits usually takes a few seconds at most, and so does one of 600 courses that may be split.

Keeping courses whole takes a search, which has no time limit and never settles for less than the best matching. Nothing is printed while it runs. It can take minutes or longer in three cases:

- The student has almost exactly the credit that the degree needs, so that thousandths of a credit decide what's best.
- The degree has nine or more requirements.
- The transcript has about a hundred whole courses, and each fits many requirements. Twelve such students were made up, with each course fitting six of twelve requirements, ratios of 1, 0.667 and 0.833, and about as much credit as was needed. Five took under a second, one took 23 s, and six were still running when they were stopped at 30 s.

This table shows how often the first two cases are slow. Its students were made up at random for a 120-credit degree, with whole courses at the same three ratios. Each course fit free electives and some other requirements, and most students had a limit of 12 credits on P grades. All of these times are from four runs at once on four cores.

| Credits | Requirements | Students | Half took under | Over 10 s | Slowest |
|-|-|-|-|-|-|
| 120 to 135 | 5 | 1,000 | 0.1 s | 0 | 2 s |
| 118 to 121 | 5 | 300 | 0.1 s | 4 | 46 s |
| 120 to 135 | 9 to 12 | 100 | 0.5 s | 6 | stopped at 60 s |

## What's proved
Stet's prover has checked the statements in this section for all inputs. They hold for every report that's printed, whatever the Python answers. They don't say that a report is printed, or that its matching is the best one. They also assume that the program reads both files correctly, and can tell which names and grades are the same and which petitions are blank. All of that is only tested.

**The policy.** The program uses exactly the ratios, grades, requirements, equivalents and limits that the policy lists. A requirement's own `max_waiver`, or an equivalent's own `may_split`, overrides the general one.

**Which credit counts.**
- No report is printed if a petition names no requirement.
- Two rows with the same term, college and course never both count, and neither is refused as a repeat of the other.
- Every attempt that's read from the transcript is evaluated once. Its converted credit is exactly what was earned times its calendar's ratio.
- An attempt is accepted only if it earned credit, has an accepted grade, and either has a petition or is of a course that the policy takes. The reason for a refusal is the first of those that it lacks, or else that it's a repeat.
- A course counts at most as many `times` as its equivalent allows, or once if it has none. No attempt is refused as a repeat unless that many others count.
- The attempts that count are the first, the latest or the best graded, as the policy says. Of equal grades the later counts, and within a term the lower row is the later.

**Where it goes.**
- A course's converted credit exactly equals what's applied, elective and refused.
- No credit is spent twice: each requirement has exactly what the courses gave it, and no course gives more than it has.
- A refused attempt's credit goes nowhere. Accepted credit goes only to a requirement that the policy lists for its course or that its own row's petition names, and to just one if it may not be split.
- A requirement is met exactly when its gap is zero, and waived exactly when it has a gap that's within its limit. None is satisfied with no credit at all.

**Limits.**
- A limit covers exactly the accepted attempts whose own rows match its lists, and they never keep more than it allows.
- An accepted attempt loses credit only to a limit that covers it and has no room left. No later attempt keeps elective credit under that limit.
- No report is printed if two exceeded limits cross.

**The report.** It's proved which amounts go in each table, except the one on rounding. Turning them into text is only tested: the fractions and decimals, the wording under "Where it went", including "(by petition)", and the layout.
- Each requirement has one row, under Satisfied or Remaining as its exact gap decides, with what it needs, what it got and any gap. So every waiver is shown.
- Each attempt has one row, though the term, grade and earned credit that it shows are only tested. Its destinations are the ones that got its credit, and add up to exactly its converted credit. The totals are the sums over all attempts.
- A destination is marked as by petition exactly if it's a requirement that the course's equivalent doesn't list.
- What a limit refused is a course's last destination. It names the full limit that covers the course and allows least, or of equals the first.
- Each limit has one row, with what it allows, what it was offered, what was kept and the room that's left. With no limits, there's no such table.

**Rounding.** The function that rounds goes to the nearest, with halves going up. The one that looks for misleading rounding only finds a hidden gap where there's a real one, and an invented gap where there's none. It's only tested that the printed notes show what it found, and that none is missing.

## What's checked on every run
Before it prints a report, the program checks that a requirement isn't left with a gap while a course that may count toward it has elective credit. It checks the same of credit that a limit refused, if giving up electives would make room for it. Both checks skip a course that can't be split and already serves another requirement. If either fails, the program exits with 1.

## What's only tested
**That the matching is the best one is tested, and not proved.** The same goes for whether the Python answers at all, and for the rule that a limit never leaves a requirement short when keeping other credit would satisfy it. The tests make up transcripts at random, with repeats, refused courses and mixed fractions, and find the best answer in another way.

- On small transcripts, with and without limits and petitions, the program is compared with a slow model that tries every assignment. Its search is also compared with such a model while its shortcut, which trades courses between requirements, is turned off.
- Transcripts of 20 to 40 courses are too large for that, so only two patterns are compared with models. In one, each course fits up to three related requirements out of a dozen. In the other, up to 30 whole courses each fit many of six to nine requirements.
- Other large transcripts are built around a known best answer, which the program has to reach. They include students for a full degree at decimal ratios, and students with up to 60 courses under three limits that have just enough room. Each of those has to finish within a minute.

**These jobs are also only tested.**

- Reading the two files is tested with good and bad samples. That covers refusing a policy that contradicts itself, giving each line of the transcript its own row, recognizing headings, and stopping at a soft hyphen in a grade.
- Comparing names is tested with random spellings of a course, which have to count as one course while different names stay apart. Grades are tried with all of Unicode's dashes, other punctuation and symbols.
- Overlapping limits are tried at random, to see that they stop the run only if two exceeded ones cross.
- The report's text is tested by reading back every cell of random reports, and comparing it with one that's worked out separately. That includes which requirements get a note on rounding, and each note's figures and wording.

## Working on the code
To check a change, run `stet prove --thorough` and then `stet test --thorough --scripts`. NOTES.md has the rules that must always hold, and the finer ones that this page leaves out.

A run goes through the modules in src/ in this order.

1. policy.stet and transcript.stet read the files, and compare names by naming.stet.
2. admission.stet converts each attempt's credit, and accepts or refuses it.
3. evaluation.stet asks the Python in router.py and routing/ for a matching. It posts that to a ledger, and ledger.stet refuses any entry that breaks a rule.
4. report.stet turns the ledger into text.

| A test of | Goes in |
|-|-|
| One module | The .tests file beside it |
| A rule, from the two files to the report or the message | That subject's file in src/cases/ |
| Whether the matching is the best | src/matching/, which has a file for each kind of transcript |
| A part of the Python's search | test/search.py |
| The built program's speed, or a very large input | A script in test/ |
