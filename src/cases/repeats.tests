// Courses that have more than one row, in different terms or in the same one.
import server/scenarios
import /src/main { expect_report, expect_stop }
import /src/samples { policy_of, transcript_of, writing_fields }

test "the first attempts count, by their terms, as many times as the course may" with scenarios {
  rules = policy_of("""
    "repeats": "first",
    "requirements": [\{"name": "Arts", "credits": 4}],
    "equivalents": [
      \{"college": "Cascade", "course": "MUSC 140", "toward": ["Arts"], "times": 2}
    ]
    """)
  rows = transcript_of([
    "Cascade,MUSC 140,2025-04,quarter,3,A",
    "Cascade,MUSC 140,2024-09,quarter,3,C",
    "Cascade,MUSC 140,2025-01,quarter,3,B",
  ])
  expect_report(rules, rows, """
    Satisfied
      Requirement  Needs  Applied  Waived
      Arts         4      4

    Remaining
      none

    Where rounding each course would mislead
      none

    Courses
      Course            Term     Grade  Earned     Converted  Where it went
      Cascade MUSC 140  2025-04  A      3 quarter  2          refused: repeat of a course that already counts
      Cascade MUSC 140  2024-09  C      3 quarter  2          2 to Arts
      Cascade MUSC 140  2025-01  B      3 quarter  2          2 to Arts

    Totals
      Converted  Applied  Elective  Refused
      6          4        0         2
    """)
}

test "the latest pass counts, and a failed retake doesn't cancel it" with scenarios {
  rules = policy_of("""
    "repeats": "latest",
    "requirements": [\{"name": "Writing", "credits": 3}],
    "equivalents": [\{"college": "Cascade", "course": "ENGL 111", "toward": ["Writing"]}]
    """)
  rows = transcript_of([
    "Cascade,ENGL 111,2024-09,quarter,5,A",
    "Cascade,ENGL 111,2025-01,quarter,5,C",
    "Cascade,ENGL 111,2025-04,quarter,5,F",
  ])
  expect_report(rules, rows, """
    Satisfied
      Requirement  Needs  Applied  Waived
      Writing      3      3

    Remaining
      none

    Where rounding each course would mislead
      none

    Courses
      Course            Term     Grade  Earned     Converted     Where it went
      Cascade ENGL 111  2024-09  A      5 quarter  3 1/3 (3.33)  refused: repeat of a course that already counts
      Cascade ENGL 111  2025-01  C      5 quarter  3 1/3 (3.33)  3 to Writing; 1/3 elective
      Cascade ENGL 111  2025-04  F      5 quarter  3 1/3 (3.33)  refused: grade isn't accepted

    Totals
      Converted  Applied  Elective    Refused
      10         3        1/3 (0.33)  6 2/3 (6.67)
    """)
}

const chemistry_fields = """
  "requirements": [\{"name": "Lab science", "credits": 4}],
  "equivalents": [
    \{
      "college": "Cascade", "course": "CHEM 101", "toward": ["Lab science"],
      "same_as": [\{"college": "Lakeside", "course": "CHM 110"}]
    },
    \{"college": "Cascade", "course": "MUSC 140", "toward": [], "times": 2}
  ]
  """

test "a lab with its lecture's code stops the run, and doesn't push it out" with scenarios {
  rows = transcript_of([
    "Cascade,CHEM 101,2024-09,semester,3,A",
    "Cascade,CHEM 101,2024-09,semester,1,A",
  ])
  expect_stop(
    policy_of(chemistry_fields),
    rows,
    "Cascade CHEM 101 has two rows for 2024-09, so put the credit on one row or remove the copy",
  )
}

test "so does a row that's pasted twice, even if its course may count twice" with scenarios {
  rows =
    transcript_of(["Cascade,MUSC 140,2025-01,quarter,3,A", "Cascade,musc-140,2025-01,quarter,3,A"])
  expect_stop(
    policy_of(chemistry_fields),
    rows,
    "Cascade musc-140 has two rows for 2025-01, so put the credit on one row or remove the copy",
  )
}

test "a row that's refused anyway, or has another name, may share a term" with scenarios {
  rows = transcript_of([
    "Cascade,CHEM 101,2024-09,semester,4,W",
    "Cascade,CHEM 101,2024-09,semester,4,A",
    "Cascade,CHEM 101,2024-09,semester,0,A",
    "Lakeside,CHM 110,2024-09,semester,4,B",
    "Cascade,WELD 100,2024-09,quarter,3,A",
    "Cascade,WELD 100,2024-09,quarter,3,A",
  ])
  expect_report(policy_of(chemistry_fields), rows, """
    Satisfied
      Requirement  Needs  Applied  Waived
      Lab science  4      4

    Remaining
      none

    Where rounding each course would mislead
      none

    Courses
      Course            Term     Grade  Earned      Converted  Where it went
      Cascade CHEM 101  2024-09  W      4 semester  4          refused: grade isn't accepted
      Cascade CHEM 101  2024-09  A      4 semester  4          4 to Lab science
      Cascade CHEM 101  2024-09  A      0 semester  0          refused: no credit earned
      Lakeside CHM 110  2024-09  B      4 semester  4          refused: repeat of a course that already counts
      Cascade WELD 100  2024-09  A      3 quarter   2          refused: no approved equivalent
      Cascade WELD 100  2024-09  A      3 quarter   2          refused: no approved equivalent

    Totals
      Converted  Applied  Elective  Refused
      16         4        0         12
    """)
}

test "a calendar with no ratio is named first, even below a row that's pasted twice"
    with scenarios {
  rules = policy_of(writing_fields)
  rows = transcript_of([
    "Cascade,ENGL 111,2024-09,semester,3,A",
    "Cascade,ENGL 111,2024-09,semester,3,A",
    "Cascade,ART 100,2025-01,trimester,3,F",
  ])
  expect_stop(rules, rows, `Cascade ART 100: the policy has no ratio for the calendar "trimester"`)
}
