// Runs the real main, and the real Python, on a simulated machine.
import server/scenarios { CommandResult, run_command, start_command, write_file }
import ./router { Router }
import ./samples {
  policy_limited_by, policy_of, policy_text, policy_with, report_text, transcript_of,
  transcript_text, transcript_with_petitions, writing_fields,
}

// Plays the scene on a machine that has these two files, named "policy" and "transcript".
fn with_files(policy_json: Str, transcript_csv: Str, scene: fn()) {
  scenarios.run(main, autostart: false, () => {
    write_file("policy", policy_json)
    write_file("transcript", transcript_csv)
    scene()
  })
}

// Runs the command on these two files. Most tests want `expect_report` or `expect_stop` instead.
pub fn result_of(policy_json: Str, transcript_csv: Str) -> CommandResult {
  var outcome: CommandResult? = none
  with_files(policy_json, transcript_csv, () => { outcome = run_command("policy transcript") })
  outcome else panic("the scene was played")
}

// Expects success, and exactly these lines. The last is given without its line feed.
pub fn expect_report(policy_json: Str, transcript_csv: Str, lines: Str) {
  expect result_of(policy_json, transcript_csv) == CommandResult { stdout: "{lines}\n" }
}

// Expects a mistake in the input to stop the run with this message, and with no report.
pub fn expect_stop(policy_json: Str, transcript_csv: Str, message: Str) {
  expect result_of(policy_json, transcript_csv)
    == CommandResult { exit_code: 2, stderr: "credit-matcher: {message}\n" }
}

test "the example prints its report" with scenarios {
  expect_report(policy_text(), transcript_text(), report_text())
}

test "a missing file is named, and nothing is printed" with scenarios {
  with_files(policy_text(), transcript_text(), () => {
    expect run_command("policy absent")
      == CommandResult { exit_code: 2, stderr: "credit-matcher: absent: no such file or folder\n" }
  })
}

test "a mistake in a file is named, and nothing is printed" with scenarios {
  expect_stop(
    policy_with(`"2/3"`, "0"),
    transcript_text(),
    `policy: "calendars.quarter": must be more than 0`,
  )
  expect_stop(policy_with(`"P"`, `"A"`), transcript_text(), `policy: the grade "A" is listed twice`)
  expect_stop(
    policy_text(),
    transcript_of(["Cascade,MATH 151,2024-09,quarter,-5,B"]),
    "transcript: credits: must be a number that isn't negative, such as 4, 4.5, 2/3 or 2 2/3, on line 2",
  )
  expect_stop(
    policy_text(),
    transcript_of(["Cascade,MATH 151,2024-09,block,5,B"]),
    `Cascade MATH 151: the policy has no ratio for the calendar "block"`,
  )
}

test "a message calls a file by the name that it was given" with scenarios {
  (arguments, contents) = each(
    ("other transcript", policy_with(`"2/3"`, "0")),
    ("other transcript", policy_with(`"P"`, `"A"`)),
    ("policy other", transcript_of(["Cascade,MATH 151,2024-09,quarter,-5,B"])),
  )
  with_files(policy_text(), transcript_text(), () => {
    write_file("other", contents)
    expect run_command(arguments).stderr.starts_with("credit-matcher: other: ")
  })
}

test "a name can't add a line to the report, or control the terminal" with scenarios {
  forged_course = transcript_of(["Cascade,\"X\u{b}Satisfied\u{1b}[2J\",2024-09,quarter,5,B"])
  expect result_of(policy_text(), forged_course).stdout
    .contains("Cascade X\u{fffd}Satisfied\u{fffd}[2J")

  // Only a name in the policy can have a line feed.
  forged_requirement = policy_with(`"Arts"`, `"Arts\nSatisfied"`)
  expect result_of(forged_requirement, transcript_text()).stdout.contains("Arts\u{fffd}Satisfied")
}

test "a report that can't be written is a failure" with scenarios {
  with_files(policy_text(), transcript_text(), () => {
    process = start_command("policy transcript")
    process.close_output()
    expect process.wait_for_exit(1m) == 3
  })
}

test "a matching that breaks a rule is a failure, and nothing is printed" with scenarios {
  Router.route.answer_next([])
  expect result_of(policy_text(), transcript_text()) == CommandResult {
    exit_code: 1,
    stderr: "credit-matcher: the matching went wrong, so it isn't shown: credit was left elective that a requirement needs\n",
  }
}

const math_151 = `{"college": "Cascade", "course": "MATH 151", "toward": ["Calculus"]}`

// A policy that only requires 3 credits of Calculus.
fn calculus_policy(equivalents: Str, unlisted: Str = "elective") -> Text {
  fields = """
    "unlisted_courses": "{unlisted}",
    "requirements": [\{"name": "Calculus", "credits": 3}], "equivalents": [{equivalents}]
    """
  policy_of(fields, grades: `"A", "B+", "B", "B-", "C"`)
}

// How the report begins, when that requirement is met.
const calculus_met = """
  Satisfied
    Requirement  Needs  Applied  Waived
    Calculus     3      3

  Remaining
    none

  Where rounding each course would mislead
    none
  """

test "a hyphen doesn't hide a repeat" with scenarios {
  rules = calculus_policy(math_151)
  rows = transcript_of([
    "Cascade,MATH 151,2024-09,semester,3,C",
    "Cascade,MATH-151,2025-01,semester,3,A",
  ])
  expect_report(rules, rows, """
    {calculus_met}

    Courses
      Course            Term     Grade  Earned      Converted  Where it went
      Cascade MATH 151  2024-09  C      3 semester  3          refused: repeat of a course that already counts
      Cascade MATH-151  2025-01  A      3 semester  3          3 to Calculus

    Totals
      Converted  Applied  Elective  Refused
      6          3        0         3
    """)
}

test "a curly apostrophe doesn't hide an approved course" with scenarios {
  rules = calculus_policy(math_151.replace("Cascade", "St. Mary's"))
  rows = transcript_of([
    "St. Mary’s,MATH 151,2024-09,semester,3,B",
    "St Marys,ART 100,2024-09,semester,2,A",
    "St. Mary's,ART–100,2025-01,semester,2,B",
  ])
  expect_report(rules, rows, """
    {calculus_met}

    Courses
      Course               Term     Grade  Earned      Converted  Where it went
      St. Mary’s MATH 151  2024-09  B      3 semester  3          3 to Calculus
      St Marys ART 100     2024-09  A      2 semester  2          2 elective
      St. Mary's ART–100   2025-01  B      2 semester  2          refused: repeat of a course that already counts

    Totals
      Converted  Applied  Elective  Refused
      7          3        2         2
    """)
}

test "marks keep digits apart, and an ampersand isn't a mark" with scenarios {
  rules = calculus_policy(`{"college": "Tech", "course": "6.01", "toward": ["Calculus"]}`)
  rows = transcript_of([
    "Tech,6-01,2024-09,semester,3,A",
    "Tech,6 - 01,2025-01,semester,3,B",
    "Tech,60.1,2025-01,semester,3,A",
    "Tech,601,2025-01,semester,3,A",
    "Tech,MATH& 141,2025-01,quarter,5,A",
    "Tech,MATH 141,2025-04,quarter,5,A",
  ])
  expect_report(rules, rows, """
    {calculus_met}

    Courses
      Course          Term     Grade  Earned      Converted     Where it went
      Tech 6-01       2024-09  A      3 semester  3             3 to Calculus
      Tech 6 - 01     2025-01  B      3 semester  3             refused: repeat of a course that already counts
      Tech 60.1       2025-01  A      3 semester  3             3 elective
      Tech 601        2025-01  A      3 semester  3             3 elective
      Tech MATH& 141  2025-01  A      5 quarter   3 1/3 (3.33)  3 1/3 elective
      Tech MATH 141   2025-04  A      5 quarter   3 1/3 (3.33)  3 1/3 elective

    Totals
      Converted       Applied  Elective        Refused
      18 2/3 (18.67)  3        12 2/3 (12.67)  3
    """)
}

test "a policy may give another spelling under same_as" with scenarios {
  same_as = `"same_as": [{"college": "Cascade", "course": "MATH-151"}]`
  rules = calculus_policy(math_151.replace("}", ", {same_as}}"), unlisted: "refused")
  rows = transcript_of(["Cascade,Math. 151,2024-09,quarter,5,B"])
  expect_report(rules, rows, """
    {calculus_met}

    Courses
      Course             Term     Grade  Earned     Converted     Where it went
      Cascade Math. 151  2024-09  B      5 quarter  3 1/3 (3.33)  3 to Calculus; 1/3 elective

    Totals
      Converted     Applied  Elective    Refused
      3 1/3 (3.33)  3        1/3 (0.33)  0
    """)
}

test "two equivalents that differ only by a mark are listed twice" with scenarios {
  hyphenated = `{"college": "Cascade", "course": "MATH-151", "toward": []}`
  rules = calculus_policy("{math_151}, {hyphenated}")
  rows = transcript_of(["Cascade,MATH 151,2024-09,semester,3,A"])
  expect_stop(rules, rows, "policy: the course Cascade MATH-151 is listed twice")
}

test "a course with nothing but marks is blank" with scenarios {
  rows = transcript_of(["Cascade,--,2024-09,semester,3,A"])
  expect_stop(calculus_policy(math_151), rows, "transcript: course: can't be blank, on line 2")
}

test "a grade's minus may be any dash, and is shown as it was written" with scenarios {
  rules = calculus_policy(math_151)
  rows = transcript_of([
    "Cascade,MATH 151,2024-09,semester,3,B−",
    "Cascade,ART 100,2024-09,semester,2,C–",
    "Cascade,ART 101,2024-09,semester,2,B",
    "Cascade,ART 101,2025-01,semester,2,B–",
  ])
  expect_report(rules, rows, """
    {calculus_met}

    Courses
      Course            Term     Grade  Earned      Converted  Where it went
      Cascade MATH 151  2024-09  B−     3 semester  3          3 to Calculus
      Cascade ART 100   2024-09  C–     2 semester  2          refused: grade isn't accepted
      Cascade ART 101   2024-09  B      2 semester  2          2 elective
      Cascade ART 101   2025-01  B–     2 semester  2          refused: repeat of a course that already counts

    Totals
      Converted  Applied  Elective  Refused
      9          3        2         4
    """)
}

test "an empty list of limits leaves the report as it is" with scenarios {
  expect_report(policy_limited_by(""), transcript_text(), report_text())
}

test "a limit's room goes to requirements, and then to the earliest electives" with scenarios {
  rules = policy_of("""
    "unlisted_courses": "elective",
    "requirements": [\{"name": "Writing", "credits": 3}],
    "equivalents": [\{"college": "Cascade", "course": "ENGL 111", "toward": ["Writing"]}],
    "limits": [\{"name": "All transfer", "credits": 8}]
    """)
  rows = transcript_of([
    "Cascade,ENGL 111,2025-04,quarter,5,B",
    "Cascade,GEOG 100,2025-01,quarter,5,A",
    "Cascade,WELD 100,2025-01,quarter,3,A",
    "Cascade,ART 100,2024-09,quarter,4,C",
  ])
  expect_report(rules, rows, """
    Satisfied
      Requirement  Needs  Applied  Waived
      Writing      3      3

    Remaining
      none

    Where rounding each course would mislead
      none

    Courses
      Course            Term     Grade  Earned     Converted     Where it went
      Cascade ENGL 111  2025-04  B      5 quarter  3 1/3 (3.33)  3 to Writing; 1/3 refused: over the limit for All transfer
      Cascade GEOG 100  2025-01  A      5 quarter  3 1/3 (3.33)  2 1/3 elective; 1 refused: over the limit for All transfer
      Cascade WELD 100  2025-01  A      3 quarter  2             2 refused: over the limit for All transfer
      Cascade ART 100   2024-09  C      4 quarter  2 2/3 (2.67)  2 2/3 elective

    Limits
      Limit         Allows  Offered         Kept  Room left
      All transfer  8       11 1/3 (11.33)  8     0

    Totals
      Converted       Applied  Elective  Refused
      11 1/3 (11.33)  3        5         3 1/3 (3.33)
    """)
}

test "a limit covers accepted attempts by their own rows, and the tightest is named"
    with scenarios {
  rules = policy_of("""
    "unlisted_courses": "elective",
    "requirements": [\{"name": "Calculus", "credits": 3}],
    "equivalents": [
      \{
        "college": "St. Mary's", "course": "MATH 151", "toward": ["Calculus"],
        "same_as": [\{"college": "State", "course": "MTH 1"}]
      }
    ],
    "limits": [
      \{"name": "All transfer", "credits": 9},
      \{"name": "Two-year colleges", "credits": 4, "colleges": ["St Marys", "Cascade"]},
      \{"name": "Unaccredited", "credits": 0, "colleges": ["Acme"]}
    ]
    """)
  rows = transcript_of([
    "St. Mary’s,MATH 151,2023-09,semester,3,C",
    "St. Mary’s,BIO 100,2023-09,semester,3,F",
    "St. Mary’s,ART 100,2024-01,semester,3,B",
    "Cascade,GEOG 100,2024-04,quarter,5,A",
    "State,MTH 1,2024-09,semester,3,A",
    "State,PSY 1,2025-01,semester,3,B",
    "Acme,BUS 1,2023-01,semester,2,A",
  ])
  expect_report(rules, rows, """
    Satisfied
      Requirement  Needs  Applied  Waived
      Calculus     3      3

    Remaining
      none

    Where rounding each course would mislead
      none

    Courses
      Course               Term     Grade  Earned      Converted     Where it went
      St. Mary’s MATH 151  2023-09  C      3 semester  3             refused: repeat of a course that already counts
      St. Mary’s BIO 100   2023-09  F      3 semester  3             refused: grade isn't accepted
      St. Mary’s ART 100   2024-01  B      3 semester  3             3 elective
      Cascade GEOG 100     2024-04  A      5 quarter   3 1/3 (3.33)  1 elective; 2 1/3 refused: over the limit for Two-year colleges
      State MTH 1          2024-09  A      3 semester  3             3 to Calculus
      State PSY 1          2025-01  B      3 semester  3             2 elective; 1 refused: over the limit for All transfer
      Acme BUS 1           2023-01  A      2 semester  2             2 refused: over the limit for Unaccredited

    Limits
      Limit              Allows  Offered         Kept  Room left
      All transfer       9       14 1/3 (14.33)  9     0
      Two-year colleges  4       6 1/3 (6.33)    4     0
      Unaccredited       0       2               0     0

    Totals
      Converted       Applied  Elective  Refused
      20 1/3 (20.33)  3        6         11 1/3 (11.33)
    """)
}

test "a limit that's just reached isn't exceeded, so it may cross another" with scenarios {
  rules = policy_of("""
    "unlisted_courses": "elective",
    "requirements": [\{"name": "Lab science", "credits": 8}],
    "equivalents": [
      \{"college": "Cascade", "course": "CHEM 161", "toward": ["Lab science"]},
      \{"college": "Cascade", "course": "CHEM 162", "toward": ["Lab science"]},
      \{"college": "Cascade", "course": "CHEM 163", "toward": ["Lab science"]}
    ],
    "limits": [
      \{"name": "Two-year colleges", "credits": 8, "colleges": ["Cascade"]},
      \{"name": "Pass/fail", "credits": 4, "grades": ["P"]},
      \{"name": "Military", "credits": 30, "colleges": ["Air Force"]}
    ]
    """)
  rows = transcript_of([
    "Cascade,CHEM 161,2024-09,quarter,4,A",
    "Cascade,CHEM 162,2025-01,quarter,4,B",
    "Cascade,CHEM 163,2025-04,quarter,4,P",
    "State,PED 100,2024-01,semester,2,P",
  ])
  expect_report(rules, rows, """
    Satisfied
      Requirement  Needs  Applied  Waived
      Lab science  8      8

    Remaining
      none

    Where rounding each course would mislead
      none

    Courses
      Course            Term     Grade  Earned      Converted     Where it went
      Cascade CHEM 161  2024-09  A      4 quarter   2 2/3 (2.67)  2 2/3 to Lab science
      Cascade CHEM 162  2025-01  B      4 quarter   2 2/3 (2.67)  2 2/3 to Lab science
      Cascade CHEM 163  2025-04  P      4 quarter   2 2/3 (2.67)  2 2/3 to Lab science
      State PED 100     2024-01  P      2 semester  2             1 1/3 elective; 2/3 refused: over the limit for Pass/fail

    Limits
      Limit              Allows  Offered       Kept  Room left
      Two-year colleges  8       8             8     0
      Pass/fail          4       4 2/3 (4.67)  4     0
      Military           30      0             0     30

    Totals
      Converted  Applied  Elective      Refused
      10         8        1 1/3 (1.33)  2/3 (0.67)
    """)
}

test "a limit can't list a grade that isn't accepted" with scenarios {
  rules = policy_of("""
    "requirements": [\{"name": "Writing", "credits": 3}],
    "equivalents": [\{"college": "Cascade", "course": "ENGL 111", "toward": ["Writing"]}],
    "limits": [\{"name": "Pass/fail", "credits": 4, "grades": ["P", "CR"]}]
    """)
  rows = transcript_of(["Cascade,ENGL 111,2024-09,quarter,5,P"])
  expect_stop(
    rules,
    rows,
    `policy: the limit "Pass/fail" lists "CR", which isn't an accepted grade`,
  )
}

test "two exceeded limits that cross stop the run" with scenarios {
  rules = policy_of("""
    "unlisted_courses": "elective",
    "requirements": [\{"name": "Writing", "credits": 3}],
    "equivalents": [\{"college": "Cascade", "course": "ENGL 111", "toward": ["Writing"]}],
    "limits": [
      \{"name": "Two-year colleges", "credits": 4, "colleges": ["Cascade"]},
      \{"name": "Pass/fail", "credits": 4, "grades": ["P"]}
    ]
    """)
  rows = transcript_of([
    "Cascade,ENGL 111,2024-09,quarter,5,P",
    "Cascade,ART 100,2025-01,quarter,5,A",
    "State,PED 100,2025-09,semester,2,P",
  ])
  expect_stop(
    rules,
    rows,
    `the limits "Two-year colleges" and "Pass/fail" are both exceeded, and cover some but not all of each other's courses, which isn't handled`,
  )
}

test "a limit's room goes to the course that no other can stand in for" with scenarios {
  rules = policy_of("""
    "requirements": [
      \{"name": "Writing", "credits": 3},
      \{"name": "Arts", "credits": 3},
      \{"name": "History", "credits": 3}
    ],
    "equivalents": [
      \{"college": "Lakeside", "course": "ENG 101", "toward": ["Writing"]},
      \{"college": "Lakeside", "course": "HIS 210", "toward": ["Writing", "History"]},
      \{"college": "Lakeside", "course": "ART 100", "toward": ["Arts"]},
      \{"college": "Lakeside", "course": "ENG 205", "toward": ["Writing"]}
    ],
    "limits": [\{"name": "Pass/fail", "credits": 3, "grades": ["P"]}]
    """)
  rows = transcript_of([
    "Lakeside,ENG 101,2024-09,semester,3,P",
    "Lakeside,HIS 210,2024-09,semester,3,A",
    "Lakeside,ART 100,2025-01,semester,3,P",
    "Lakeside,ENG 205,2025-09,semester,3,B",
  ])
  expect_report(rules, rows, """
    Satisfied
      Requirement  Needs  Applied  Waived
      Writing      3      3
      Arts         3      3
      History      3      3

    Remaining
      none

    Where rounding each course would mislead
      none

    Courses
      Course            Term     Grade  Earned      Converted  Where it went
      Lakeside ENG 101  2024-09  P      3 semester  3          3 refused: over the limit for Pass/fail
      Lakeside HIS 210  2024-09  A      3 semester  3          3 to History
      Lakeside ART 100  2025-01  P      3 semester  3          3 to Arts
      Lakeside ENG 205  2025-09  B      3 semester  3          3 to Writing

    Limits
      Limit      Allows  Offered  Kept  Room left
      Pass/fail  3       6        3     0

    Totals
      Converted  Applied  Elective  Refused
      12         9        0         3
    """)
}

test "a waiver frees room in a limit, if that satisfies another requirement" with scenarios {
  rules = policy_of("""
    "max_waiver": "1/3",
    "requirements": [
      \{"name": "Writing", "credits": 3},
      \{"name": "Arts", "credits": 3},
      \{"name": "History", "credits": 3}
    ],
    "equivalents": [
      \{"college": "Cascade", "course": "HIST 101", "toward": ["History"]},
      \{"college": "Cascade", "course": "MUSC 140", "toward": ["Arts"]},
      \{"college": "Cascade", "course": "ENGL 111", "toward": ["Writing"]}
    ],
    "limits": [\{"name": "All transfer", "credits": "5 2/3"}]
    """)
  rows = transcript_of([
    "Cascade,HIST 101,2024-09,quarter,5,A",
    "Cascade,MUSC 140,2025-01,quarter,5,A",
    "Cascade,ENGL 111,2025-04,quarter,5,C",
  ])
  expect_report(rules, rows, """
    Satisfied
      Requirement  Needs  Applied       Waived
      Writing      3      3
      Arts         3      2 2/3 (2.67)  1/3 (0.33)

    Remaining
      Requirement  Needs  Applied  Short by
      History      3      0        3

    Where rounding each course would mislead
      Requirement  Rounded to     Looks like  Effect
      Arts         whole credits  3 of 3      hides a gap of 1/3

    Courses
      Course            Term     Grade  Earned     Converted     Where it went
      Cascade HIST 101  2024-09  A      5 quarter  3 1/3 (3.33)  3 1/3 refused: over the limit for All transfer
      Cascade MUSC 140  2025-01  A      5 quarter  3 1/3 (3.33)  2 2/3 to Arts; 2/3 refused: over the limit for All transfer
      Cascade ENGL 111  2025-04  C      5 quarter  3 1/3 (3.33)  3 to Writing; 1/3 refused: over the limit for All transfer

    Limits
      Limit         Allows        Offered  Kept          Room left
      All transfer  5 2/3 (5.67)  10       5 2/3 (5.67)  0

    Totals
      Converted  Applied       Elective  Refused
      10         5 2/3 (5.67)  0         4 1/3 (4.33)
    """)
}

test "credit from outside a limit frees room in it for a later requirement" with scenarios {
  rules = policy_of("""
    "requirements": [
      \{"name": "Humanities", "credits": 2},
      \{"name": "Writing", "credits": 3},
      \{"name": "Speech", "credits": 3}
    ],
    "equivalents": [
      \{
        "college": "Cascade", "course": "HUM 110", "toward": ["Humanities", "Writing"],
        "may_split": true
      },
      \{"college": "State", "course": "ENG 1", "toward": ["Writing"]},
      \{"college": "Cascade", "course": "CMST 220", "toward": ["Speech"]}
    ],
    "limits": [
      \{
        "name": "Cascade pass/fail", "credits": "3 2/3", "colleges": ["Cascade"],
        "grades": ["P"]
      }
    ]
    """)
  rows = transcript_of([
    "Cascade,HUM 110,2024-09,quarter,6,P",
    "Cascade,CMST 220,2025-01,quarter,5,P",
    "State,ENG 1,2025-09,semester,2,P",
  ])
  expect_report(rules, rows, """
    Satisfied
      Requirement  Needs  Applied  Waived
      Humanities   2      2
      Writing      3      3

    Remaining
      Requirement  Needs  Applied     Short by
      Speech       3      2/3 (0.67)  2 1/3 (2.33)

    Where rounding each course would mislead
      none

    Courses
      Course            Term     Grade  Earned      Converted     Where it went
      Cascade HUM 110   2024-09  P      6 quarter   4             2 to Humanities; 1 to Writing; 1 refused: over the limit for Cascade pass/fail
      Cascade CMST 220  2025-01  P      5 quarter   3 1/3 (3.33)  2/3 to Speech; 2 2/3 refused: over the limit for Cascade pass/fail
      State ENG 1       2025-09  P      2 semester  2             2 to Writing

    Limits
      Limit              Allows        Offered       Kept          Room left
      Cascade pass/fail  3 2/3 (3.67)  7 1/3 (7.33)  3 2/3 (3.67)  0

    Totals
      Converted     Applied       Elective  Refused
      9 1/3 (9.33)  5 2/3 (5.67)  0         3 2/3 (3.67)
    """)
}

test "a petition for no requirement stops the run, even on a refused row" with scenarios {
  rows = transcript_with_petitions([
    "Cascade,ENGL 111,2024-09,quarter,5,B,",
    "Cascade,JOUR 110,2025-01,quarter,5,F,Composition",
  ])
  expect_stop(
    policy_of(writing_fields),
    rows,
    `Cascade JOUR 110: the petition names "Composition", which isn't a requirement`,
  )
}

test "a column of blank petitions leaves the report as it is" with scenarios {
  blank = each("", " ", "\u{a0}\u{200b}")
  rows = transcript_text().lines()[1..].map(row => "{row},{blank}")
  expect_report(policy_text(), transcript_with_petitions(rows.map(row => row[..])), report_text())
}

test "credit is marked as by petition only if the equivalent doesn't allow it" with scenarios {
  rules = policy_of("""
    "requirements": [
      \{"name": "Humanities", "credits": 3},
      \{"name": "Writing", "credits": 3},
      \{"name": "Lab science", "credits": 4}
    ],
    "equivalents": [
      \{"college": "Cascade", "course": "ENGL 111", "toward": ["Humanities", "Writing"]},
      \{"college": "Cascade", "course": "HIST 120", "toward": []},
      \{"college": "Cascade", "course": "CHEM 161", "toward": ["Lab science"]}
    ]
    """)
  rows = transcript_with_petitions([
    "Cascade,ENGL 111,2024-09,quarter,4.5,A,",
    "Cascade,HIST 120,2025-01,quarter,5,B, humanities ",
    "Cascade,CHEM 161,2025-01,quarter,6,C,LAB SCIENCE",
  ])
  expect_report(rules, rows, """
    Satisfied
      Requirement  Needs  Applied  Waived
      Humanities   3      3
      Writing      3      3
      Lab science  4      4

    Remaining
      none

    Where rounding each course would mislead
      none

    Courses
      Course            Term     Grade  Earned         Converted     Where it went
      Cascade ENGL 111  2024-09  A      4 1/2 quarter  3             3 to Writing
      Cascade HIST 120  2025-01  B      5 quarter      3 1/3 (3.33)  3 to Humanities (by petition); 1/3 elective
      Cascade CHEM 161  2025-01  C      6 quarter      4             4 to Lab science

    Totals
      Converted       Applied  Elective    Refused
      10 1/3 (10.33)  10       1/3 (0.33)  0
    """)
}

test "a petition permits, and leaves no mark if it isn't used" with scenarios {
  rules = policy_of("""
    "requirements": [\{"name": "Humanities", "credits": 3}, \{"name": "Arts", "credits": 3}],
    "equivalents": [\{"college": "Cascade", "course": "PHIL 101", "toward": ["Humanities"]}]
    """)
  rows = transcript_with_petitions(["Cascade,PHIL 101,2024-09,quarter,5,B,Arts"])
  expect_report(rules, rows, """
    Satisfied
      Requirement  Needs  Applied  Waived
      Humanities   3      3

    Remaining
      Requirement  Needs  Applied  Short by
      Arts         3      0        3

    Where rounding each course would mislead
      none

    Courses
      Course            Term     Grade  Earned     Converted     Where it went
      Cascade PHIL 101  2024-09  B      5 quarter  3 1/3 (3.33)  3 to Humanities; 1/3 elective

    Totals
      Converted     Applied  Elective    Refused
      3 1/3 (3.33)  3        1/3 (0.33)  0
    """)
}

test "a petition lets in an unlisted course" with scenarios {
  rules = policy_of(writing_fields)
  rows = transcript_with_petitions([
    "Cascade,JOUR 110,2024-09,quarter,5,B,Writing",
    "Cascade,WELD 100,2024-09,quarter,3,A,",
  ])
  expect_report(rules, rows, """
    Satisfied
      Requirement  Needs  Applied  Waived
      Writing      3      3

    Remaining
      none

    Where rounding each course would mislead
      none

    Courses
      Course            Term     Grade  Earned     Converted     Where it went
      Cascade JOUR 110  2024-09  B      5 quarter  3 1/3 (3.33)  3 to Writing (by petition); 1/3 elective
      Cascade WELD 100  2024-09  A      3 quarter  2             refused: no approved equivalent

    Totals
      Converted     Applied  Elective    Refused
      5 1/3 (5.33)  3        1/3 (0.33)  2
    """)
}

test "a course with a petition is split only if it may be" with scenarios {
  rules = policy_of("""
    "may_split": true,
    "requirements": [
      \{"name": "Writing", "credits": 3},
      \{"name": "Humanities", "credits": 2},
      \{"name": "Speech", "credits": 2},
      \{"name": "Arts", "credits": 3}
    ],
    "equivalents": [
      \{"college": "Cascade", "course": "PHIL 101", "toward": ["Humanities"]},
      \{"college": "Cascade", "course": "CMST 220", "toward": ["Speech"], "may_split": false}
    ]
    """)
  rows = transcript_with_petitions([
    "Cascade,PHIL 101,2024-09,quarter,5,B,Writing",
    "Lakeside,JOUR 110,2025-01,semester,1,A,Writing",
    "Cascade,CMST 220,2025-01,quarter,5,A,Arts",
  ])
  expect_report(rules, rows, """
    Satisfied
      Requirement  Needs  Applied  Waived
      Writing      3      3
      Speech       2      2

    Remaining
      Requirement  Needs  Applied       Short by
      Humanities   2      1 1/3 (1.33)  2/3 (0.67)
      Arts         3      0             3

    Where rounding each course would mislead
      none

    Courses
      Course             Term     Grade  Earned      Converted     Where it went
      Cascade PHIL 101   2024-09  B      5 quarter   3 1/3 (3.33)  2 to Writing (by petition); 1 1/3 to Humanities
      Lakeside JOUR 110  2025-01  A      1 semester  1             1 to Writing (by petition)
      Cascade CMST 220   2025-01  A      5 quarter   3 1/3 (3.33)  2 to Speech; 1 1/3 elective

    Totals
      Converted     Applied       Elective      Refused
      7 2/3 (7.67)  6 1/3 (6.33)  1 1/3 (1.33)  0
    """)
}

test "a row with a petition still needs credit and an accepted grade" with scenarios {
  rules = policy_of("""
    "unlisted_courses": "elective",
    "requirements": [\{"name": "Writing", "credits": 3}],
    "equivalents": []
    """)
  rows = transcript_with_petitions([
    "Cascade,JOUR 110,2024-09,quarter,5,D,Writing",
    "Cascade,ENGL 090,2024-09,quarter,0,A,Writing",
    "Cascade,GEOG 100,2025-01,quarter,5,A,",
  ])
  expect_report(rules, rows, """
    Satisfied
      none

    Remaining
      Requirement  Needs  Applied  Short by
      Writing      3      0        3

    Where rounding each course would mislead
      none

    Courses
      Course            Term     Grade  Earned     Converted     Where it went
      Cascade JOUR 110  2024-09  D      5 quarter  3 1/3 (3.33)  refused: grade isn't accepted
      Cascade ENGL 090  2024-09  A      0 quarter  0             refused: no credit earned
      Cascade GEOG 100  2025-01  A      5 quarter  3 1/3 (3.33)  3 1/3 elective

    Totals
      Converted     Applied  Elective      Refused
      6 2/3 (6.67)  0        3 1/3 (3.33)  3 1/3 (3.33)
    """)
}

test "the notes on rounding count credit that goes by petition" with scenarios {
  rules = policy_of("""
    "max_waiver": "1/3",
    "requirements": [\{"name": "Calculus", "credits": 10}, \{"name": "Arts", "credits": 3}],
    "equivalents": [
      \{"college": "Cascade", "course": "MATH 151", "toward": ["Calculus"]},
      \{"college": "Cascade", "course": "MATH 152", "toward": ["Calculus"]}
    ]
    """)
  rows = transcript_with_petitions([
    "Cascade,MATH 151,2024-09,quarter,5,B,",
    "Cascade,MATH 152,2025-01,quarter,5,B,",
    "Cascade,MATH 163,2025-04,quarter,5,A,Calculus",
    "Cascade,DRMA 101,2025-04,quarter,4,A,Arts",
  ])
  expect_report(rules, rows, """
    Satisfied
      Requirement  Needs  Applied       Waived
      Calculus     10     10
      Arts         3      2 2/3 (2.67)  1/3 (0.33)

    Remaining
      none

    Where rounding each course would mislead
      Requirement  Rounded to     Looks like     Effect
      Calculus     2 places       9.99 of 10.00  invents a gap
      Arts         whole credits  3 of 3         hides a gap of 1/3

    Courses
      Course            Term     Grade  Earned     Converted     Where it went
      Cascade MATH 151  2024-09  B      5 quarter  3 1/3 (3.33)  3 1/3 to Calculus
      Cascade MATH 152  2025-01  B      5 quarter  3 1/3 (3.33)  3 1/3 to Calculus
      Cascade MATH 163  2025-04  A      5 quarter  3 1/3 (3.33)  3 1/3 to Calculus (by petition)
      Cascade DRMA 101  2025-04  A      4 quarter  2 2/3 (2.67)  2 2/3 to Arts (by petition)

    Totals
      Converted       Applied         Elective  Refused
      12 2/3 (12.67)  12 2/3 (12.67)  0         0
    """)
}

test "ditto marks stop the run, and don't swallow a row" with scenarios {
  rules = policy_of("\"unlisted_courses\": \"elective\", {writing_fields}")
  rows = """
    college,course,term,calendar,credits,grade,notes
    Cascade,ART 100,2024-09,semester,3,A,syllabus on file
    Cascade,GEOG 100,2024-09,semester,3,A,"
    Cascade,ENGL 111,2025-01,semester,3,A,"

    """
  expect_stop(
    rules,
    rows,
    "transcript: a quoted cell runs past the end of line 3, and a row has to be one line",
  )
}

const chemistry_fields = """
  "requirements": [\{"name": "Lab science", "credits": 4}],
  "equivalents": [
    \{
      "college": "Cascade", "course": "CHEM 101", "toward": ["Lab science"],
      "same_as": [\{"college": "Lakeside", "course": "CHM 110"}]
    },
    \{"college": "Cascade", "course": "MUSC 140", "toward": [], "times": 2}
  ]
  """

test "a lab with its lecture's code stops the run, and doesn't push it out" with scenarios {
  rows = transcript_of([
    "Cascade,CHEM 101,2024-09,semester,3,A",
    "Cascade,CHEM 101,2024-09,semester,1,A",
  ])
  expect_stop(
    policy_of(chemistry_fields),
    rows,
    "Cascade CHEM 101 has two rows for 2024-09, so put the credit on one row or remove the copy",
  )
}

test "so does a row that's pasted twice, even if its course may count twice" with scenarios {
  rows =
    transcript_of(["Cascade,MUSC 140,2025-01,quarter,3,A", "Cascade,musc-140,2025-01,quarter,3,A"])
  expect_stop(
    policy_of(chemistry_fields),
    rows,
    "Cascade musc-140 has two rows for 2025-01, so put the credit on one row or remove the copy",
  )
}

test "a row that's refused anyway, or has another name, may share a term" with scenarios {
  rows = transcript_of([
    "Cascade,CHEM 101,2024-09,semester,4,W",
    "Cascade,CHEM 101,2024-09,semester,4,A",
    "Cascade,CHEM 101,2024-09,semester,0,A",
    "Lakeside,CHM 110,2024-09,semester,4,B",
    "Cascade,WELD 100,2024-09,quarter,3,A",
    "Cascade,WELD 100,2024-09,quarter,3,A",
  ])
  expect_report(policy_of(chemistry_fields), rows, """
    Satisfied
      Requirement  Needs  Applied  Waived
      Lab science  4      4

    Remaining
      none

    Where rounding each course would mislead
      none

    Courses
      Course            Term     Grade  Earned      Converted  Where it went
      Cascade CHEM 101  2024-09  W      4 semester  4          refused: grade isn't accepted
      Cascade CHEM 101  2024-09  A      4 semester  4          4 to Lab science
      Cascade CHEM 101  2024-09  A      0 semester  0          refused: no credit earned
      Lakeside CHM 110  2024-09  B      4 semester  4          refused: repeat of a course that already counts
      Cascade WELD 100  2024-09  A      3 quarter   2          refused: no approved equivalent
      Cascade WELD 100  2024-09  A      3 quarter   2          refused: no approved equivalent

    Totals
      Converted  Applied  Elective  Refused
      16         4        0         12
    """)
}

test "a column headed Petition holds petitions" with scenarios {
  rules = policy_of(writing_fields)
  rows = transcript_with_petitions(["Cascade,JOUR 110,2024-09,quarter,5,B,Writing"])
  stdout = result_of(rules, rows).stdout
  expect stdout.contains("3 to Writing (by petition); 1/3 elective")
  expect result_of(rules, rows.replace("petition", "Petition")) == CommandResult { stdout }
}

test "the other headings may have capitals too" with scenarios {
  rules = policy_of(writing_fields)
  row = `Cascade,ENGL 111,2024-09,semester,3,A,"seen, marked ""final"""`
  stdout = result_of(rules, "college,course,term,calendar,credits,grade,notes\n{row}\n").stdout
  expect stdout.contains("3 to Writing")
  expect result_of(rules, "College,COURSE,Term,Calendar,Credits,Grade,Notes\n{row}\n")
    == CommandResult { stdout }
}

test "two headings for one column stop the run" with scenarios {
  rows = "college,course,term,calendar,credits,grade,Grade\nCascade,ENGL 111,2024-09,semester,3,A,F"
  expect_stop(policy_of(writing_fields), rows, `transcript: two headings name the column "grade"`)
}

test "a C- whose minus is a soft hyphen stops the run, and doesn't pass as a C" with scenarios {
  expect_stop(
    policy_of(writing_fields),
    transcript_of(["Cascade,ENGL 111,2024-09,semester,3,C\u{ad}"]),
    "transcript: grade: has a soft hyphen (U+00AD), which may or may not be a minus, on line 2",
  )
}
