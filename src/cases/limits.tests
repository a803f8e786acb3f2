// Limits on how much credit transfers.
import server/scenarios
import /src/main { expect_report, expect_stop }
import /src/samples { policy_limited_by, policy_of, report_text, transcript_of, transcript_text }

test "an empty list of limits leaves the report as it is" with scenarios {
  expect_report(policy_limited_by(""), transcript_text(), report_text())
}

test "a limit's room goes to requirements, and then to the earliest electives" with scenarios {
  rules = policy_of("""
    "unlisted_courses": "elective",
    "requirements": [\{"name": "Writing", "credits": 3}],
    "equivalents": [\{"college": "Cascade", "course": "ENGL 111", "toward": ["Writing"]}],
    "limits": [\{"name": "All transfer", "credits": 8}]
    """)
  rows = transcript_of([
    "Cascade,ENGL 111,2025-04,quarter,5,B",
    "Cascade,GEOG 100,2025-01,quarter,5,A",
    "Cascade,WELD 100,2025-01,quarter,3,A",
    "Cascade,ART 100,2024-09,quarter,4,C",
  ])
  expect_report(rules, rows, """
    Satisfied
      Requirement  Needs  Applied  Waived
      Writing      3      3

    Remaining
      none

    Where rounding each course would mislead
      none

    Courses
      Course            Term     Grade  Earned     Converted     Where it went
      Cascade ENGL 111  2025-04  B      5 quarter  3 1/3 (3.33)  3 to Writing; 1/3 refused: over the limit for All transfer
      Cascade GEOG 100  2025-01  A      5 quarter  3 1/3 (3.33)  2 1/3 elective; 1 refused: over the limit for All transfer
      Cascade WELD 100  2025-01  A      3 quarter  2             2 refused: over the limit for All transfer
      Cascade ART 100   2024-09  C      4 quarter  2 2/3 (2.67)  2 2/3 elective

    Limits
      Limit         Allows  Offered         Kept  Room left
      All transfer  8       11 1/3 (11.33)  8     0

    Totals
      Converted       Applied  Elective  Refused
      11 1/3 (11.33)  3        5         3 1/3 (3.33)
    """)
}

test "a limit covers accepted attempts by their own rows, and the tightest is named"
    with scenarios {
  rules = policy_of("""
    "unlisted_courses": "elective",
    "requirements": [\{"name": "Calculus", "credits": 3}],
    "equivalents": [
      \{
        "college": "St. Mary's", "course": "MATH 151", "toward": ["Calculus"],
        "same_as": [\{"college": "State", "course": "MTH 1"}]
      }
    ],
    "limits": [
      \{"name": "All transfer", "credits": 9},
      \{"name": "Two-year colleges", "credits": 4, "colleges": ["St Marys", "Cascade"]},
      \{"name": "Unaccredited", "credits": 0, "colleges": ["Acme"]}
    ]
    """)
  rows = transcript_of([
    "St. Mary’s,MATH 151,2023-09,semester,3,C",
    "St. Mary’s,BIO 100,2023-09,semester,3,F",
    "St. Mary’s,ART 100,2024-01,semester,3,B",
    "Cascade,GEOG 100,2024-04,quarter,5,A",
    "State,MTH 1,2024-09,semester,3,A",
    "State,PSY 1,2025-01,semester,3,B",
    "Acme,BUS 1,2023-01,semester,2,A",
  ])
  expect_report(rules, rows, """
    Satisfied
      Requirement  Needs  Applied  Waived
      Calculus     3      3

    Remaining
      none

    Where rounding each course would mislead
      none

    Courses
      Course               Term     Grade  Earned      Converted     Where it went
      St. Mary’s MATH 151  2023-09  C      3 semester  3             refused: repeat of a course that already counts
      St. Mary’s BIO 100   2023-09  F      3 semester  3             refused: grade isn't accepted
      St. Mary’s ART 100   2024-01  B      3 semester  3             3 elective
      Cascade GEOG 100     2024-04  A      5 quarter   3 1/3 (3.33)  1 elective; 2 1/3 refused: over the limit for Two-year colleges
      State MTH 1          2024-09  A      3 semester  3             3 to Calculus
      State PSY 1          2025-01  B      3 semester  3             2 elective; 1 refused: over the limit for All transfer
      Acme BUS 1           2023-01  A      2 semester  2             2 refused: over the limit for Unaccredited

    Limits
      Limit              Allows  Offered         Kept  Room left
      All transfer       9       14 1/3 (14.33)  9     0
      Two-year colleges  4       6 1/3 (6.33)    4     0
      Unaccredited       0       2               0     0

    Totals
      Converted       Applied  Elective  Refused
      20 1/3 (20.33)  3        6         11 1/3 (11.33)
    """)
}

test "a limit that's just reached isn't exceeded, so it may cross another" with scenarios {
  rules = policy_of("""
    "unlisted_courses": "elective",
    "requirements": [\{"name": "Lab science", "credits": 8}],
    "equivalents": [
      \{"college": "Cascade", "course": "CHEM 161", "toward": ["Lab science"]},
      \{"college": "Cascade", "course": "CHEM 162", "toward": ["Lab science"]},
      \{"college": "Cascade", "course": "CHEM 163", "toward": ["Lab science"]}
    ],
    "limits": [
      \{"name": "Two-year colleges", "credits": 8, "colleges": ["Cascade"]},
      \{"name": "Pass/fail", "credits": 4, "grades": ["P"]},
      \{"name": "Military", "credits": 30, "colleges": ["Air Force"]}
    ]
    """)
  rows = transcript_of([
    "Cascade,CHEM 161,2024-09,quarter,4,A",
    "Cascade,CHEM 162,2025-01,quarter,4,B",
    "Cascade,CHEM 163,2025-04,quarter,4,P",
    "State,PED 100,2024-01,semester,2,P",
  ])
  expect_report(rules, rows, """
    Satisfied
      Requirement  Needs  Applied  Waived
      Lab science  8      8

    Remaining
      none

    Where rounding each course would mislead
      none

    Courses
      Course            Term     Grade  Earned      Converted     Where it went
      Cascade CHEM 161  2024-09  A      4 quarter   2 2/3 (2.67)  2 2/3 to Lab science
      Cascade CHEM 162  2025-01  B      4 quarter   2 2/3 (2.67)  2 2/3 to Lab science
      Cascade CHEM 163  2025-04  P      4 quarter   2 2/3 (2.67)  2 2/3 to Lab science
      State PED 100     2024-01  P      2 semester  2             1 1/3 elective; 2/3 refused: over the limit for Pass/fail

    Limits
      Limit              Allows  Offered       Kept  Room left
      Two-year colleges  8       8             8     0
      Pass/fail          4       4 2/3 (4.67)  4     0
      Military           30      0             0     30

    Totals
      Converted  Applied  Elective      Refused
      10         8        1 1/3 (1.33)  2/3 (0.67)
    """)
}

test "a limit can't list a grade that isn't accepted" with scenarios {
  rules = policy_of("""
    "requirements": [\{"name": "Writing", "credits": 3}],
    "equivalents": [\{"college": "Cascade", "course": "ENGL 111", "toward": ["Writing"]}],
    "limits": [\{"name": "Pass/fail", "credits": 4, "grades": ["P", "CR"]}]
    """)
  rows = transcript_of(["Cascade,ENGL 111,2024-09,quarter,5,P"])
  expect_stop(
    rules,
    rows,
    `policy: the limit "Pass/fail" lists "CR", which isn't an accepted grade`,
  )
}

test "two exceeded limits that cross stop the run" with scenarios {
  rules = policy_of("""
    "unlisted_courses": "elective",
    "requirements": [\{"name": "Writing", "credits": 3}],
    "equivalents": [\{"college": "Cascade", "course": "ENGL 111", "toward": ["Writing"]}],
    "limits": [
      \{"name": "Two-year colleges", "credits": 4, "colleges": ["Cascade"]},
      \{"name": "Pass/fail", "credits": 4, "grades": ["P"]}
    ]
    """)
  rows = transcript_of([
    "Cascade,ENGL 111,2024-09,quarter,5,P",
    "Cascade,ART 100,2025-01,quarter,5,A",
    "State,PED 100,2025-09,semester,2,P",
  ])
  expect_stop(
    rules,
    rows,
    `the limits "Two-year colleges" and "Pass/fail" are both exceeded, and cover some but not all of each other's courses, which isn't handled`,
  )
}

test "a limit's room goes to the course that no other can stand in for" with scenarios {
  rules = policy_of("""
    "requirements": [
      \{"name": "Writing", "credits": 3},
      \{"name": "Arts", "credits": 3},
      \{"name": "History", "credits": 3}
    ],
    "equivalents": [
      \{"college": "Lakeside", "course": "ENG 101", "toward": ["Writing"]},
      \{"college": "Lakeside", "course": "HIS 210", "toward": ["Writing", "History"]},
      \{"college": "Lakeside", "course": "ART 100", "toward": ["Arts"]},
      \{"college": "Lakeside", "course": "ENG 205", "toward": ["Writing"]}
    ],
    "limits": [\{"name": "Pass/fail", "credits": 3, "grades": ["P"]}]
    """)
  rows = transcript_of([
    "Lakeside,ENG 101,2024-09,semester,3,P",
    "Lakeside,HIS 210,2024-09,semester,3,A",
    "Lakeside,ART 100,2025-01,semester,3,P",
    "Lakeside,ENG 205,2025-09,semester,3,B",
  ])
  expect_report(rules, rows, """
    Satisfied
      Requirement  Needs  Applied  Waived
      Writing      3      3
      Arts         3      3
      History      3      3

    Remaining
      none

    Where rounding each course would mislead
      none

    Courses
      Course            Term     Grade  Earned      Converted  Where it went
      Lakeside ENG 101  2024-09  P      3 semester  3          3 refused: over the limit for Pass/fail
      Lakeside HIS 210  2024-09  A      3 semester  3          3 to History
      Lakeside ART 100  2025-01  P      3 semester  3          3 to Arts
      Lakeside ENG 205  2025-09  B      3 semester  3          3 to Writing

    Limits
      Limit      Allows  Offered  Kept  Room left
      Pass/fail  3       6        3     0

    Totals
      Converted  Applied  Elective  Refused
      12         9        0         3
    """)
}

test "a waiver frees room in a limit, if that satisfies another requirement" with scenarios {
  rules = policy_of("""
    "max_waiver": "1/3",
    "requirements": [
      \{"name": "Writing", "credits": 3},
      \{"name": "Arts", "credits": 3},
      \{"name": "History", "credits": 3}
    ],
    "equivalents": [
      \{"college": "Cascade", "course": "HIST 101", "toward": ["History"]},
      \{"college": "Cascade", "course": "MUSC 140", "toward": ["Arts"]},
      \{"college": "Cascade", "course": "ENGL 111", "toward": ["Writing"]}
    ],
    "limits": [\{"name": "All transfer", "credits": "5 2/3"}]
    """)
  rows = transcript_of([
    "Cascade,HIST 101,2024-09,quarter,5,A",
    "Cascade,MUSC 140,2025-01,quarter,5,A",
    "Cascade,ENGL 111,2025-04,quarter,5,C",
  ])
  expect_report(rules, rows, """
    Satisfied
      Requirement  Needs  Applied       Waived
      Writing      3      3
      Arts         3      2 2/3 (2.67)  1/3 (0.33)

    Remaining
      Requirement  Needs  Applied  Short by
      History      3      0        3

    Where rounding each course would mislead
      Requirement  Rounded to     Looks like  Effect
      Arts         whole credits  3 of 3      hides a gap of 1/3

    Courses
      Course            Term     Grade  Earned     Converted     Where it went
      Cascade HIST 101  2024-09  A      5 quarter  3 1/3 (3.33)  3 1/3 refused: over the limit for All transfer
      Cascade MUSC 140  2025-01  A      5 quarter  3 1/3 (3.33)  2 2/3 to Arts; 2/3 refused: over the limit for All transfer
      Cascade ENGL 111  2025-04  C      5 quarter  3 1/3 (3.33)  3 to Writing; 1/3 refused: over the limit for All transfer

    Limits
      Limit         Allows        Offered  Kept          Room left
      All transfer  5 2/3 (5.67)  10       5 2/3 (5.67)  0

    Totals
      Converted  Applied       Elective  Refused
      10         5 2/3 (5.67)  0         4 1/3 (4.33)
    """)
}

test "credit from outside a limit frees room in it for a later requirement" with scenarios {
  rules = policy_of("""
    "requirements": [
      \{"name": "Humanities", "credits": 2},
      \{"name": "Writing", "credits": 3},
      \{"name": "Speech", "credits": 3}
    ],
    "equivalents": [
      \{
        "college": "Cascade", "course": "HUM 110", "toward": ["Humanities", "Writing"],
        "may_split": true
      },
      \{"college": "State", "course": "ENG 1", "toward": ["Writing"]},
      \{"college": "Cascade", "course": "CMST 220", "toward": ["Speech"]}
    ],
    "limits": [
      \{
        "name": "Cascade pass/fail", "credits": "3 2/3", "colleges": ["Cascade"],
        "grades": ["P"]
      }
    ]
    """)
  rows = transcript_of([
    "Cascade,HUM 110,2024-09,quarter,6,P",
    "Cascade,CMST 220,2025-01,quarter,5,P",
    "State,ENG 1,2025-09,semester,2,P",
  ])
  expect_report(rules, rows, """
    Satisfied
      Requirement  Needs  Applied  Waived
      Humanities   2      2
      Writing      3      3

    Remaining
      Requirement  Needs  Applied     Short by
      Speech       3      2/3 (0.67)  2 1/3 (2.33)

    Where rounding each course would mislead
      none

    Courses
      Course            Term     Grade  Earned      Converted     Where it went
      Cascade HUM 110   2024-09  P      6 quarter   4             2 to Humanities; 1 to Writing; 1 refused: over the limit for Cascade pass/fail
      Cascade CMST 220  2025-01  P      5 quarter   3 1/3 (3.33)  2/3 to Speech; 2 2/3 refused: over the limit for Cascade pass/fail
      State ENG 1       2025-09  P      2 semester  2             2 to Writing

    Limits
      Limit              Allows        Offered       Kept          Room left
      Cascade pass/fail  3 2/3 (3.67)  7 1/3 (7.33)  3 2/3 (3.67)  0

    Totals
      Converted     Applied       Elective  Refused
      9 1/3 (9.33)  5 2/3 (5.67)  0         3 2/3 (3.67)
    """)
}
