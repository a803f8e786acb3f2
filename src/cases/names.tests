// Which colleges, courses and grades the command takes to be the same.
import server/scenarios
import /src/main { expect_report, expect_stop }
import /src/samples { policy_of, transcript_of, writing_fields }

const math_151 = `{"college": "Cascade", "course": "MATH 151", "toward": ["Calculus"]}`

// A policy that only requires 3 credits of Calculus.
fn calculus_policy(equivalents: Str, unlisted: Str = "elective") -> Text {
  fields = """
    "unlisted_courses": "{unlisted}",
    "requirements": [\{"name": "Calculus", "credits": 3}], "equivalents": [{equivalents}]
    """
  policy_of(fields, grades: `"A", "B+", "B", "B-", "C"`)
}

// How the report begins, when that requirement is met.
const calculus_met = """
  Satisfied
    Requirement  Needs  Applied  Waived
    Calculus     3      3

  Remaining
    none

  Where rounding each course would mislead
    none
  """

test "a hyphen doesn't hide a repeat" with scenarios {
  rules = calculus_policy(math_151)
  rows = transcript_of([
    "Cascade,MATH 151,2024-09,semester,3,C",
    "Cascade,MATH-151,2025-01,semester,3,A",
  ])
  expect_report(rules, rows, """
    {calculus_met}

    Courses
      Course            Term     Grade  Earned      Converted  Where it went
      Cascade MATH 151  2024-09  C      3 semester  3          refused: repeat of a course that already counts
      Cascade MATH-151  2025-01  A      3 semester  3          3 to Calculus

    Totals
      Converted  Applied  Elective  Refused
      6          3        0         3
    """)
}

test "a curly apostrophe doesn't hide an approved course" with scenarios {
  rules = calculus_policy(math_151.replace("Cascade", "St. Mary's"))
  rows = transcript_of([
    "St. Mary’s,MATH 151,2024-09,semester,3,B",
    "St Marys,ART 100,2024-09,semester,2,A",
    "St. Mary's,ART–100,2025-01,semester,2,B",
  ])
  expect_report(rules, rows, """
    {calculus_met}

    Courses
      Course               Term     Grade  Earned      Converted  Where it went
      St. Mary’s MATH 151  2024-09  B      3 semester  3          3 to Calculus
      St Marys ART 100     2024-09  A      2 semester  2          2 elective
      St. Mary's ART–100   2025-01  B      2 semester  2          refused: repeat of a course that already counts

    Totals
      Converted  Applied  Elective  Refused
      7          3        2         2
    """)
}

test "marks keep digits apart, and an ampersand isn't a mark" with scenarios {
  rules = calculus_policy(`{"college": "Tech", "course": "6.01", "toward": ["Calculus"]}`)
  rows = transcript_of([
    "Tech,6-01,2024-09,semester,3,A",
    "Tech,6 - 01,2025-01,semester,3,B",
    "Tech,60.1,2025-01,semester,3,A",
    "Tech,601,2025-01,semester,3,A",
    "Tech,MATH& 141,2025-01,quarter,5,A",
    "Tech,MATH 141,2025-04,quarter,5,A",
  ])
  expect_report(rules, rows, """
    {calculus_met}

    Courses
      Course          Term     Grade  Earned      Converted     Where it went
      Tech 6-01       2024-09  A      3 semester  3             3 to Calculus
      Tech 6 - 01     2025-01  B      3 semester  3             refused: repeat of a course that already counts
      Tech 60.1       2025-01  A      3 semester  3             3 elective
      Tech 601        2025-01  A      3 semester  3             3 elective
      Tech MATH& 141  2025-01  A      5 quarter   3 1/3 (3.33)  3 1/3 elective
      Tech MATH 141   2025-04  A      5 quarter   3 1/3 (3.33)  3 1/3 elective

    Totals
      Converted       Applied  Elective        Refused
      18 2/3 (18.67)  3        12 2/3 (12.67)  3
    """)
}

test "a policy may give another spelling under same_as" with scenarios {
  same_as = `"same_as": [{"college": "Cascade", "course": "MATH-151"}]`
  rules = calculus_policy(math_151.replace("}", ", {same_as}}"), unlisted: "refused")
  rows = transcript_of(["Cascade,Math. 151,2024-09,quarter,5,B"])
  expect_report(rules, rows, """
    {calculus_met}

    Courses
      Course             Term     Grade  Earned     Converted     Where it went
      Cascade Math. 151  2024-09  B      5 quarter  3 1/3 (3.33)  3 to Calculus; 1/3 elective

    Totals
      Converted     Applied  Elective    Refused
      3 1/3 (3.33)  3        1/3 (0.33)  0
    """)
}

test "two equivalents that differ only by a mark are listed twice" with scenarios {
  hyphenated = `{"college": "Cascade", "course": "MATH-151", "toward": []}`
  rules = calculus_policy("{math_151}, {hyphenated}")
  rows = transcript_of(["Cascade,MATH 151,2024-09,semester,3,A"])
  expect_stop(rules, rows, "policy: the course Cascade MATH-151 is listed twice")
}

test "a course with nothing but marks is blank" with scenarios {
  rows = transcript_of(["Cascade,--,2024-09,semester,3,A"])
  expect_stop(calculus_policy(math_151), rows, "transcript: course: can't be blank, on line 2")
}

test "a grade's minus may be any dash, and is shown as it was written" with scenarios {
  rules = calculus_policy(math_151)
  rows = transcript_of([
    "Cascade,MATH 151,2024-09,semester,3,B−",
    "Cascade,ART 100,2024-09,semester,2,C–",
    "Cascade,ART 101,2024-09,semester,2,B",
    "Cascade,ART 101,2025-01,semester,2,B–",
  ])
  expect_report(rules, rows, """
    {calculus_met}

    Courses
      Course            Term     Grade  Earned      Converted  Where it went
      Cascade MATH 151  2024-09  B−     3 semester  3          3 to Calculus
      Cascade ART 100   2024-09  C–     2 semester  2          refused: grade isn't accepted
      Cascade ART 101   2024-09  B      2 semester  2          2 elective
      Cascade ART 101   2025-01  B–     2 semester  2          refused: repeat of a course that already counts

    Totals
      Converted  Applied  Elective  Refused
      9          3        2         4
    """)
}

test "a C- whose minus is a soft hyphen stops the run, and doesn't pass as a C" with scenarios {
  expect_stop(
    policy_of(writing_fields),
    transcript_of(["Cascade,ENGL 111,2024-09,semester,3,C\u{ad}"]),
    "transcript: grade: has a soft hyphen (U+00AD), which may or may not be a minus, on line 2",
  )
}
