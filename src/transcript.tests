import ./samples { transcript_of }
import ./spellings { marks }

test "columns come in any order, and others are ignored" {
  [attempt] = read(
    "grade,credits,title,term,calendar,course,college\r\n,4.5,Logic,2025-01,quarter, PHIL 120 ,Cascade\r\n"
  ) else panic("there's one row")
  expect attempt.title() == "Cascade PHIL 120" and "{attempt.credits}" == "4 1/2"
  expect attempt.grade == ""
}

test "a bad cell is refused, with its line and column" {
  (row, name) = each(
    ("Cascade,PHIL 101,2025-01,quarter,-4,A", "credits"),
    ("Cascade,PHIL 101,2025-01,quarter,,A", "credits"),
    ("Cascade,PHIL 101,Fall 2025,quarter,4,A", "term"),
    ("Cascade,,2025-01,quarter,4,A", "course"),
  )
  expect read(transcript_of([row])) fails csv.RecordError { line: 2, column: name, .. }
}

test "a college or a course with nothing to see but marks is refused" {
  (cell, name) = each(("Cascade", "college"), ("PHIL 101", "course"))
  for mark in marks() {
    row = "Cascade,PHIL 101,2025-01,quarter,4,A".replace(cell, "\"{mark} \u{200b}{mark}\"")
    expect read(transcript_of([row])) fails csv.RecordError { line: 2, column: name, .. }
  }
}

test "a file with no header isn't taken for an empty transcript" {
  expect read(transcript_of([])).is_empty()
  expect read(each("", "Cascade,PHIL 101,2025-01,quarter,4,A")) fails _
}
