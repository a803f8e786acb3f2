// Petitions, which approve one row for one requirement.
import server/scenarios
import /src/main { expect_report, expect_stop }
import /src/samples {
  policy_of, policy_text, report_text, transcript_text, transcript_with_petitions, writing_fields,
}

test "a petition for no requirement stops the run, even on a refused row" with scenarios {
  rows = transcript_with_petitions([
    "Cascade,ENGL 111,2024-09,quarter,5,B,",
    "Cascade,JOUR 110,2025-01,quarter,5,F,Composition",
  ])
  expect_stop(
    policy_of(writing_fields),
    rows,
    `Cascade JOUR 110: the petition names "Composition", which isn't a requirement`,
  )
}

test "a column of blank petitions leaves the report as it is" with scenarios {
  blank = each("", " ", "\u{a0}\u{200b}")
  rows = transcript_text().lines()[1..].map(row => "{row},{blank}")
  expect_report(policy_text(), transcript_with_petitions(rows.map(row => row[..])), report_text())
}

test "credit is marked as by petition only if the equivalent doesn't allow it" with scenarios {
  rules = policy_of("""
    "requirements": [
      \{"name": "Humanities", "credits": 3},
      \{"name": "Writing", "credits": 3},
      \{"name": "Lab science", "credits": 4}
    ],
    "equivalents": [
      \{"college": "Cascade", "course": "ENGL 111", "toward": ["Humanities", "Writing"]},
      \{"college": "Cascade", "course": "HIST 120", "toward": []},
      \{"college": "Cascade", "course": "CHEM 161", "toward": ["Lab science"]}
    ]
    """)
  rows = transcript_with_petitions([
    "Cascade,ENGL 111,2024-09,quarter,4.5,A,",
    "Cascade,HIST 120,2025-01,quarter,5,B, humanities ",
    "Cascade,CHEM 161,2025-01,quarter,6,C,LAB SCIENCE",
  ])
  expect_report(rules, rows, """
    Satisfied
      Requirement  Needs  Applied  Waived
      Humanities   3      3
      Writing      3      3
      Lab science  4      4

    Remaining
      none

    Where rounding each course would mislead
      none

    Courses
      Course            Term     Grade  Earned         Converted     Where it went
      Cascade ENGL 111  2024-09  A      4 1/2 quarter  3             3 to Writing
      Cascade HIST 120  2025-01  B      5 quarter      3 1/3 (3.33)  3 to Humanities (by petition); 1/3 elective
      Cascade CHEM 161  2025-01  C      6 quarter      4             4 to Lab science

    Totals
      Converted       Applied  Elective    Refused
      10 1/3 (10.33)  10       1/3 (0.33)  0
    """)
}

test "a petition permits, and leaves no mark if it isn't used" with scenarios {
  rules = policy_of("""
    "requirements": [\{"name": "Humanities", "credits": 3}, \{"name": "Arts", "credits": 3}],
    "equivalents": [\{"college": "Cascade", "course": "PHIL 101", "toward": ["Humanities"]}]
    """)
  rows = transcript_with_petitions(["Cascade,PHIL 101,2024-09,quarter,5,B,Arts"])
  expect_report(rules, rows, """
    Satisfied
      Requirement  Needs  Applied  Waived
      Humanities   3      3

    Remaining
      Requirement  Needs  Applied  Short by
      Arts         3      0        3

    Where rounding each course would mislead
      none

    Courses
      Course            Term     Grade  Earned     Converted     Where it went
      Cascade PHIL 101  2024-09  B      5 quarter  3 1/3 (3.33)  3 to Humanities; 1/3 elective

    Totals
      Converted     Applied  Elective    Refused
      3 1/3 (3.33)  3        1/3 (0.33)  0
    """)
}

test "a petition lets in an unlisted course" with scenarios {
  rules = policy_of(writing_fields)
  rows = transcript_with_petitions([
    "Cascade,JOUR 110,2024-09,quarter,5,B,Writing",
    "Cascade,WELD 100,2024-09,quarter,3,A,",
  ])
  expect_report(rules, rows, """
    Satisfied
      Requirement  Needs  Applied  Waived
      Writing      3      3

    Remaining
      none

    Where rounding each course would mislead
      none

    Courses
      Course            Term     Grade  Earned     Converted     Where it went
      Cascade JOUR 110  2024-09  B      5 quarter  3 1/3 (3.33)  3 to Writing (by petition); 1/3 elective
      Cascade WELD 100  2024-09  A      3 quarter  2             refused: no approved equivalent

    Totals
      Converted     Applied  Elective    Refused
      5 1/3 (5.33)  3        1/3 (0.33)  2
    """)
}

test "a course with a petition is split only if it may be" with scenarios {
  rules = policy_of("""
    "may_split": true,
    "requirements": [
      \{"name": "Writing", "credits": 3},
      \{"name": "Humanities", "credits": 2},
      \{"name": "Speech", "credits": 2},
      \{"name": "Arts", "credits": 3}
    ],
    "equivalents": [
      \{"college": "Cascade", "course": "PHIL 101", "toward": ["Humanities"]},
      \{"college": "Cascade", "course": "CMST 220", "toward": ["Speech"], "may_split": false}
    ]
    """)
  rows = transcript_with_petitions([
    "Cascade,PHIL 101,2024-09,quarter,5,B,Writing",
    "Lakeside,JOUR 110,2025-01,semester,1,A,Writing",
    "Cascade,CMST 220,2025-01,quarter,5,A,Arts",
  ])
  expect_report(rules, rows, """
    Satisfied
      Requirement  Needs  Applied  Waived
      Writing      3      3
      Speech       2      2

    Remaining
      Requirement  Needs  Applied       Short by
      Humanities   2      1 1/3 (1.33)  2/3 (0.67)
      Arts         3      0             3

    Where rounding each course would mislead
      none

    Courses
      Course             Term     Grade  Earned      Converted     Where it went
      Cascade PHIL 101   2024-09  B      5 quarter   3 1/3 (3.33)  2 to Writing (by petition); 1 1/3 to Humanities
      Lakeside JOUR 110  2025-01  A      1 semester  1             1 to Writing (by petition)
      Cascade CMST 220   2025-01  A      5 quarter   3 1/3 (3.33)  2 to Speech; 1 1/3 elective

    Totals
      Converted     Applied       Elective      Refused
      7 2/3 (7.67)  6 1/3 (6.33)  1 1/3 (1.33)  0
    """)
}

test "a row with a petition still needs credit and an accepted grade" with scenarios {
  rules = policy_of("""
    "unlisted_courses": "elective",
    "requirements": [\{"name": "Writing", "credits": 3}],
    "equivalents": []
    """)
  rows = transcript_with_petitions([
    "Cascade,JOUR 110,2024-09,quarter,5,D,Writing",
    "Cascade,ENGL 090,2024-09,quarter,0,A,Writing",
    "Cascade,GEOG 100,2025-01,quarter,5,A,",
  ])
  expect_report(rules, rows, """
    Satisfied
      none

    Remaining
      Requirement  Needs  Applied  Short by
      Writing      3      0        3

    Where rounding each course would mislead
      none

    Courses
      Course            Term     Grade  Earned     Converted     Where it went
      Cascade JOUR 110  2024-09  D      5 quarter  3 1/3 (3.33)  refused: grade isn't accepted
      Cascade ENGL 090  2024-09  A      0 quarter  0             refused: no credit earned
      Cascade GEOG 100  2025-01  A      5 quarter  3 1/3 (3.33)  3 1/3 elective

    Totals
      Converted     Applied  Elective      Refused
      6 2/3 (6.67)  0        3 1/3 (3.33)  3 1/3 (3.33)
    """)
}

test "the notes on rounding count credit that goes by petition" with scenarios {
  rules = policy_of("""
    "max_waiver": "1/3",
    "requirements": [\{"name": "Calculus", "credits": 10}, \{"name": "Arts", "credits": 3}],
    "equivalents": [
      \{"college": "Cascade", "course": "MATH 151", "toward": ["Calculus"]},
      \{"college": "Cascade", "course": "MATH 152", "toward": ["Calculus"]}
    ]
    """)
  rows = transcript_with_petitions([
    "Cascade,MATH 151,2024-09,quarter,5,B,",
    "Cascade,MATH 152,2025-01,quarter,5,B,",
    "Cascade,MATH 163,2025-04,quarter,5,A,Calculus",
    "Cascade,DRMA 101,2025-04,quarter,4,A,Arts",
  ])
  expect_report(rules, rows, """
    Satisfied
      Requirement  Needs  Applied       Waived
      Calculus     10     10
      Arts         3      2 2/3 (2.67)  1/3 (0.33)

    Remaining
      none

    Where rounding each course would mislead
      Requirement  Rounded to     Looks like     Effect
      Calculus     2 places       9.99 of 10.00  invents a gap
      Arts         whole credits  3 of 3         hides a gap of 1/3

    Courses
      Course            Term     Grade  Earned     Converted     Where it went
      Cascade MATH 151  2024-09  B      5 quarter  3 1/3 (3.33)  3 1/3 to Calculus
      Cascade MATH 152  2025-01  B      5 quarter  3 1/3 (3.33)  3 1/3 to Calculus
      Cascade MATH 163  2025-04  A      5 quarter  3 1/3 (3.33)  3 1/3 to Calculus (by petition)
      Cascade DRMA 101  2025-04  A      4 quarter  2 2/3 (2.67)  2 2/3 to Arts (by petition)

    Totals
      Converted       Applied         Elective  Refused
      12 2/3 (12.67)  12 2/3 (12.67)  0         0
    """)
}

test "a petition doesn't carry over to a better retake" with scenarios {
  rules = policy_of("""
    "unlisted_courses": "elective",
    "requirements": [\{"name": "Writing", "credits": 3}],
    "equivalents": []
    """)
  rows = transcript_with_petitions([
    "Cascade,JOUR 110,2024-09,semester,3,B,Writing",
    "Cascade,JOUR 110,2025-01,semester,3,A,",
  ])
  expect_report(rules, rows, """
    Satisfied
      none

    Remaining
      Requirement  Needs  Applied  Short by
      Writing      3      0        3

    Where rounding each course would mislead
      none

    Courses
      Course            Term     Grade  Earned      Converted  Where it went
      Cascade JOUR 110  2024-09  B      3 semester  3          refused: repeat of a course that already counts
      Cascade JOUR 110  2025-01  A      3 semester  3          3 elective

    Totals
      Converted  Applied  Elective  Refused
      6          0        3         3
    """)
}

test "a limit covers a row that's accepted by petition" with scenarios {
  rules = policy_of("""
    "limits": [\{"name": "Pass/fail", "credits": 2, "grades": ["P"]}],
    "requirements": [\{"name": "Writing", "credits": 3}],
    "equivalents": []
    """)
  rows = transcript_with_petitions(["Cascade,JOUR 110,2024-09,quarter,5,P,Writing"])
  expect_report(rules, rows, """
    Satisfied
      none

    Remaining
      Requirement  Needs  Applied  Short by
      Writing      3      2        1

    Where rounding each course would mislead
      none

    Courses
      Course            Term     Grade  Earned     Converted     Where it went
      Cascade JOUR 110  2024-09  P      5 quarter  3 1/3 (3.33)  2 to Writing (by petition); 1 1/3 refused: over the limit for Pass/fail

    Limits
      Limit      Allows  Offered       Kept  Room left
      Pass/fail  2       3 1/3 (3.33)  2     0

    Totals
      Converted     Applied  Elective  Refused
      3 1/3 (3.33)  2        0         1 1/3 (1.33)
    """)
}
