# Reviews

## 2027-01-08, at b8233aa
**No bug found.**

### What was tried
All of it ran through the built program.

- **Answers.** 4,000 drawn transcripts of 5 to 13 rows agreed with a separate model that tries every placement. They mixed repeats, `same_as`, petitions, waivers, split and whole courses, and up to four limits. The model checked each requirement's credit, the refusals, the order of electives, the petition marks, which requirements get a note on rounding, and the stop for limits that cross. On larger transcripts, only the time and the exit code were checked.
- **Input.** Odd amounts, terms and Unicode names, a denominator of 4,990 digits, stray quotes, line endings, other encodings, repeated keys and columns, a file cut short or given twice over, links, pipes, the report as input, and a full disk.
- **Time.** 4,400 drawn transcripts of 20 to 60 courses against a degree of 9 to 12 requirements, and 600 courses that may be split (3 to 5 s).

### For the owner to decide
Each of these follows README.md or NOTES.md, but could hurt a user. The first five give a report with no warning. Unless it says otherwise, each course has 3 credits, and Writing needs 3.

1. **A misspelled college turns a limit off.** With a limit of 1 on `"colleges": ["Xx"]`, a course from `X` keeps all 3. The only sign is an `Offered` of 0. Should a college that's in no equivalent and on no row get a warning?
2. **A column headed `Petition` is ignored.** An unlisted course with `Writing` in that column is "refused: no approved equivalent". Should a heading that differs only in case be read, or stop the run?
3. **A better retake can cancel a petition.** An unlisted course has a B with a petition for Writing, and then an A with none. Where unlisted courses are electives, the B is refused as a repeat, the A is elective, and Writing is short by 3. Under the stricter `"refused"`, the same student satisfies Writing. This is the open question in NOTES.md.
4. **A repeat can lose credit that was already earned.** Under `"latest"`, with a limit of 0 on P grades, an A and then a P keep nothing: the A is a repeat, and the P is over the limit. Likewise, two attempts at an unlisted `TOPICS 290` with petitions for different requirements count once, though both were approved.
5. **The same credit can count twice.** A row that's pasted twice, term and all, gives 6 credits if its equivalent has `"times": 2`. So do `MATH& 141` and `MATH 141`, where unlisted courses are electives.
6. **Two exceeded limits that cross give no report.** With limits of 4 on college X and 4 on P grades, an A from X, a P from X and a P from Y stop the run with exit 2.
7. **An ordinary transcript can take two minutes, with nothing printed meanwhile.** README.md warns of a minute or more, and I haven't shown that the best matching can be found faster, so this isn't counted as a bug. The slow ones have whole courses, and broad requirements that most courses fit, such as free electives. Of 500 such transcripts, with 34 to 52 courses, a decimal ratio and one limit, half took under 0.5 s, 74 took over 5 s, and 5 took over a minute. This writes the worst. It takes about two minutes, or one with a ratio of 2/3 or without the limit.

```python
import json

# Each course's college, calendar and credits, and then the requirements that it fits.
courses = """
Ys2:gj Xq5:gijl Xq5:fj Ys3:bij Xq4:aj Yq1:cj Xq4:eij Ys4:aij Xq5:dfij Xq2:beij Xq4:gij Xq5:cej
Xq2:hijl Yq5:aij Xq5:hijl Yq3:dj Yq4:gijl Yq4:bij Xq4.5:fhij Xq1:aij Xq5:gij Yq4:dgijl Ys3:gijkl
Ys1:bj Yq3:dijl Ys4:gj Xq4:fij Xq5:bij Xq5:bjk Xq3:bij Xq4:fj Xq5:eijk Yq2:eij Xq1:adij
Yq5:fhijl Yq5:eijk Xq1:gij Yq5:aj Xq4:fjl Yq3:cij Xq2:dijl Xq3:fij Yq3:eij Xq4:dj Xq5:egij
Yq2:afjl Yq1:hijl Xq5:bgjl Xq1:abijl Xq4:hijkl Yq5:dijkl Ys4:deij"""
needs = zip("abcdefghijkl", [6, 6, 8, 9, 9, 3, 8, 36, 24, 30, 3, 12])
policy = {
    "calendars": {"s": 1, "q": 0.667}, "accepted_grades": ["A"], "max_waiver": 0.5,
    "requirements": [{"name": name, "credits": credits} for name, credits in needs],
    "limits": [{"name": "Two-year", "credits": 70, "colleges": ["X"]}], "equivalents": [],
}
with open("transcript.csv", "w") as transcript:
    print("college,course,term,calendar,credits,grade", file=transcript)
    for at, course in enumerate(courses.split()):
        row, toward = course.split(":")
        policy["equivalents"].append({"college": row[0], "course": f"C{at}", "toward": list(toward)})
        print(f"{row[0]},C{at},2025-01,{row[1]},{row[2:]},A", file=transcript)
with open("policy.json", "w") as file:
    json.dump(policy, file)
```
