# Reviews

## 2027-01-08, at b8233aa
**No bug found.**

### What was tried
All of it ran through the built program.

- **Answers.** 4,000 drawn transcripts of 5 to 13 rows agreed with a separate model that tries every placement. They mixed repeats, `same_as`, petitions, waivers, split and whole courses, and up to four limits. The model checked each requirement's credit, the refusals, the order of electives, the petition marks, which requirements get a note on rounding, and the stop for limits that cross. On larger transcripts, only the time and the exit code were checked.
- **Input.** Odd amounts, terms and Unicode names, a denominator of 4,990 digits, stray quotes, line endings, other encodings, repeated keys and columns, a file cut short or given twice over, links, pipes, the report as input, and a full disk.
- **Time.** 4,400 drawn transcripts of 20 to 60 courses against a degree of 9 to 12 requirements, and 600 courses that may be split (3 to 5 s).

### For the owner to decide
Each of these follows README.md or NOTES.md, but could hurt a user. The first five give a report with no warning. Unless it says otherwise, each course has 3 credits, and Writing needs 3.

1. **A misspelled college turns a limit off.** With a limit of 1 on `"colleges": ["Xx"]`, a course from `X` keeps all 3. The only sign is an `Offered` of 0. Should a college that's in no equivalent and on no row get a warning?
2. **A column headed `Petition` is ignored.** An unlisted course with `Writing` in that column is "refused: no approved equivalent". Should a heading that differs only in case be read, or stop the run?
3. **A better retake can cancel a petition.** An unlisted course has a B with a petition for Writing, and then an A with none. Where unlisted courses are electives, the B is refused as a repeat, the A is elective, and Writing is short by 3. Under the stricter `"refused"`, the same student satisfies Writing. This is the open question in NOTES.md.
4. **A repeat can lose credit that was already earned.** Under `"latest"`, with a limit of 0 on P grades, an A and then a P keep nothing: the A is a repeat, and the P is over the limit. Likewise, two attempts at an unlisted `TOPICS 290` with petitions for different requirements count once, though both were approved.
5. **The same credit can count twice.** A row that's pasted twice, term and all, gives 6 credits if its equivalent has `"times": 2`. So do `MATH& 141` and `MATH 141`, where unlisted courses are electives.
6. **Two exceeded limits that cross give no report.** With limits of 4 on college X and 4 on P grades, an A from X, a P from X and a P from Y stop the run with exit 2.
7. **An ordinary transcript can take two minutes, with nothing printed meanwhile.** README.md warns of a minute or more, and I haven't shown that the best matching can be found faster, so this isn't counted as a bug. The slow ones have whole courses, and broad requirements that most courses fit, such as free electives. Of 500 such transcripts, with 34 to 52 courses, a decimal ratio and one limit, half took under 0.5 s, 74 took over 5 s, and 5 took over a minute. This writes the worst. It takes about two minutes, or one with a ratio of 2/3 or without the limit.

```python
import json

# Each course's college, calendar and credits, and then the requirements that it fits.
courses = """
Ys2:gj Xq5:gijl Xq5:fj Ys3:bij Xq4:aj Yq1:cj Xq4:eij Ys4:aij Xq5:dfij Xq2:beij Xq4:gij Xq5:cej
Xq2:hijl Yq5:aij Xq5:hijl Yq3:dj Yq4:gijl Yq4:bij Xq4.5:fhij Xq1:aij Xq5:gij Yq4:dgijl Ys3:gijkl
Ys1:bj Yq3:dijl Ys4:gj Xq4:fij Xq5:bij Xq5:bjk Xq3:bij Xq4:fj Xq5:eijk Yq2:eij Xq1:adij
Yq5:fhijl Yq5:eijk Xq1:gij Yq5:aj Xq4:fjl Yq3:cij Xq2:dijl Xq3:fij Yq3:eij Xq4:dj Xq5:egij
Yq2:afjl Yq1:hijl Xq5:bgjl Xq1:abijl Xq4:hijkl Yq5:dijkl Ys4:deij"""
needs = zip("abcdefghijkl", [6, 6, 8, 9, 9, 3, 8, 36, 24, 30, 3, 12])
policy = {
    "calendars": {"s": 1, "q": 0.667}, "accepted_grades": ["A"], "max_waiver": 0.5,
    "requirements": [{"name": name, "credits": credits} for name, credits in needs],
    "limits": [{"name": "Two-year", "credits": 70, "colleges": ["X"]}], "equivalents": [],
}
with open("transcript.csv", "w") as transcript:
    print("college,course,term,calendar,credits,grade", file=transcript)
    for at, course in enumerate(courses.split()):
        row, toward = course.split(":")
        policy["equivalents"].append({"college": row[0], "course": f"C{at}", "toward": list(toward)})
        print(f"{row[0]},C{at},2025-01,{row[1]},{row[2:]},A", file=transcript)
with open("policy.json", "w") as file:
    json.dump(policy, file)
```

## 2027-01-08, at 630671f
**One bug found, which is of time.** No answer was wrong.

### Bug: minutes of search for a matching that's easy to find
**Input.** The script below writes two students for 120-credit degrees. Each has whole courses from three calendars, five requirements of which the last is free electives, and a limit of 12 on P grades.

```python
import json

# The needs of a to e. Then each course's calendar, credits and grade, and the requirements that it
# fits. A best matching gives each course to the first of those.
students = {
    "short": ([9, 8, 9, 30, 64], """
s3A:dae q5P:abcde t4.5A:ebcd s3A:eabc q5A:ead q3A:eabc t5A:dbce s3A:dce t4A:be q1A:eabc t4A:eb
q5A:eacd q2P:bacde s4A:cde q5P:cae q5A:ebcd q4A:abcde q1A:ea q4.5A:eacd s3A:cae t5P:eabc q2A:dabce
t4.5A:ead q2A:ead s1A:eabcd t5A:dabce s4A:ebd s2P:dbce t3A:ebd q4.5P:ebcd q5A:dce q1A:eb q3A:dabce
q3A:abe s1A:bacde t5A:eabc q4A:eacd t3A:dbce q5A:eabcd q4A:eacd s3A:bace s1A:ade q5A:ea t5P:dae
t5A:dbce q5A:eabcd"""),
    "enough": ([12, 3, 3, 24, 78], """
q1A:dabce s3A:ec q4A:dce q5P:eab s1A:eb t3A:eac t4A:ecd s1A:ce t3A:eb t4A:eb q1A:dce s2A:dae
s2A:ade t3A:ebc s1A:eabc q4A:eabd q4A:dbe t1A:ec q1A:eb q2A:eabd q5A:eb q3A:eab q4A:dabce t4P:be
q4.5A:dace q4A:eacd q2A:eac q2A:abcde q3A:ae q4P:ebc t4A:eb s1A:abce q4A:abcde t4A:eabc t3A:eabd
q4A:cbde t5A:ead q2A:ebcd q5A:eabd s3P:eabc q1A:abcde t5A:ebd t3A:dabe q4.5A:eb s4A:eabc s3A:dbe
q4.5P:dace q2A:ade s3A:dbe t4A:eb q4A:ebd s2A:ebcd q5P:abde"""),
}
for student, (needs, courses) in students.items():
    policy = {
        "calendars": {"s": 1, "q": 0.667, "t": 0.833}, "accepted_grades": ["A", "P"],
        "requirements": [{"name": name, "credits": need} for name, need in zip("abcde", needs)],
        "limits": [{"name": "Pass/fail", "credits": 12, "grades": ["P"]}], "equivalents": [],
    }
    with open(f"{student}.csv", "w") as transcript:
        print("college,course,term,calendar,credits,grade", file=transcript)
        for at, course in enumerate(courses.split()):
            row, fits = course.split(":")
            toward = sorted(fits)
            policy["equivalents"].append({"college": row[0], "course": f"C{at}", "toward": toward})
            print(f"{row[0]},C{at},2025-01,{row[0]},{row[1:-1]},{row[-1]}", file=transcript)
    with open(f"{student}.json", "w") as file:
        json.dump(policy, file)
```

**The right answer** is a report within seconds, with these totals.
- `short` has 46 courses. It meets a to d, and e is short by 1.1585. Nothing can do better, since the limit lets it keep only 118.8415 credits.
- `enough` has 53 courses, and meets all five with no waiver.

Seconds would do. A few lines of Python that shuffle the courses and fill each requirement in turn reached those totals in 0.06 s (1,532 shuffles) and 0.001 s (9 shuffles). With `toward = [fits[0]]` in the script, the program confirms both matchings in 0.1 s.

**What the program did.** `tmp/main short.json short.csv` printed nothing for 329 to 406 s in three runs, and `enough` for 111 to 168 s. Both then gave the right totals. With ratios of 2/3 and 5/6 they take 22 s and 4 s, and with splitting or without the limit, 0.1 s.

These two are the worst of their kinds that I found. Of 200 drawn students with 120 to about 135 credits for such a degree, with and without limits, 36 took over 5 s, and 18 of those were stopped at 30 s. Three or four ran at a time, on four cores.

README.md warns that a rare transcript takes "a minute or more", and the last review didn't count its case 7 because it hadn't shown a faster way. I count these because there is one, which settles for no less than the best. I haven't shown that for case 7, or for every slow transcript.

### What else was tried
All of it ran through the built program.

- **Answers on larger transcripts.** In 2,000 drawn ones of 14 to 44 courses and 3 to 8 requirements, each requirement's credit agreed with a separate model that finds every reachable set of totals. They mixed whole and split courses, waivers, petitions, and nested or twin limits, in whole credits or thirds. Four in five had too little credit to meet everything in full.
- **The Python process.** Ctrl-C or a kill during a search leaves nothing running. Killing Python alone prints no report, and exits with 101, which README.md doesn't list. A missing main.foreign gets a plain message. A stray fractions.py, `PYTHONPATH`, an empty environment and a link to the program change nothing.
- **Size.** A policy of 100,000 equivalents takes 0.3 s, and a transcript of 20,000 electives takes 2 s.
- **Input.** Empty lists, nulls, byte-order marks, blank, short and long rows, decimal commas, swapped files, and a name that imitates the report or has terminal escapes.

### For the owner to decide
These go on from the last review's list. Each follows README.md, NOTES.md or the rules of CSV.

8. **Ditto marks can swallow a row.** If two rows running have just `"` in a last column of notes, CSV reads the second row as part of the first one's note. Three courses of 3 credits then total 6, with no warning. Should a cell that seems to hold a whole row stop the run?
9. **A minus that's pasted as a soft hyphen is lost.** Where C is accepted and C- isn't, `C` followed by U+00AD counts as a C. NOTES.md says to ignore that character, but also that a grade never loses its minus. Should it stop the run when it's in a grade?
10. **A lab can push out its lecture.** Two rows with one code, term and grade, for 3 credits and then 1, keep the 1 and refuse the 3 as a repeat. A requirement of 4 is then short by 3. Should a repeat within one term get a warning?
11. **A petition that isn't needed can push out an approved course.** Writing needs 3, and 3 may transfer in all. The first row has a petition for Writing, and the second, from an earlier term, is listed for it. The report shows "3 to Writing (by petition)" and refuses the listed course, so it reads as if the student needed the exception.
