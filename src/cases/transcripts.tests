// How the command reads a transcript's rows and headings.
import server/scenarios { CommandResult }
import /src/main { expect_report, expect_stop, result_of }
import /src/samples { policy_of, transcript_of, transcript_with_petitions, writing_fields }

test "a transcript with no rows gets a report" with scenarios {
  rules = policy_of(writing_fields)
  rows = transcript_of([])
  expect_report(rules, rows, """
    Satisfied
      none

    Remaining
      Requirement  Needs  Applied  Short by
      Writing      3      0        3

    Where rounding each course would mislead
      none

    Courses
      none

    Totals
      Converted  Applied  Elective  Refused
      0          0        0         0
    """)
}

test "ditto marks stop the run, and don't swallow a row" with scenarios {
  rules = policy_of("\"unlisted_courses\": \"elective\", {writing_fields}")
  rows = """
    college,course,term,calendar,credits,grade,notes
    Cascade,ART 100,2024-09,semester,3,A,syllabus on file
    Cascade,GEOG 100,2024-09,semester,3,A,"
    Cascade,ENGL 111,2025-01,semester,3,A,"

    """
  expect_stop(
    rules,
    rows,
    "transcript: a quoted cell runs past the end of line 3, and a row has to be one line",
  )
}

test "a column headed Petition holds petitions" with scenarios {
  rules = policy_of(writing_fields)
  rows = transcript_with_petitions(["Cascade,JOUR 110,2024-09,quarter,5,B,Writing"])
  stdout = result_of(rules, rows).stdout
  expect stdout.contains("3 to Writing (by petition); 1/3 elective")
  expect result_of(rules, rows.replace("petition", "Petition")) == CommandResult { stdout }
}

test "the other headings may have capitals too" with scenarios {
  rules = policy_of(writing_fields)
  row = `Cascade,ENGL 111,2024-09,semester,3,A,"seen, marked ""final"""`
  stdout = result_of(rules, "college,course,term,calendar,credits,grade,notes\n{row}\n").stdout
  expect stdout.contains("3 to Writing")
  expect result_of(rules, "College,COURSE,Term,Calendar,Credits,Grade,Notes\n{row}\n")
    == CommandResult { stdout }
}

test "two headings for one column stop the run" with scenarios {
  rows = "college,course,term,calendar,credits,grade,Grade\nCascade,ENGL 111,2024-09,semester,3,A,F"
  expect_stop(policy_of(writing_fields), rows, `transcript: two headings name the column "grade"`)
}
