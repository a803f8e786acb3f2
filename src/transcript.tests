import random
import ./samples { transcript_of }
import ./spellings { characters_in, marks, unseen_kinds }
import ./worlds { one_of }

test "columns come in any order, and others are ignored" {
  [attempt] = read(
    "grade,credits,title,term,calendar,course,college\r\n,4.5,Logic,2025-01,quarter, PHIL 120 ,Cascade\r\n"
  ) else panic("there's one row")
  expect attempt.title() == "Cascade PHIL 120" and "{attempt.credits}" == "4 1/2"
  expect attempt.grade == ""
}

test "a bad cell is refused, with its line and column" {
  (row, name) = each(
    ("Cascade,PHIL 101,2025-01,quarter,-4,A", "credits"),
    ("Cascade,PHIL 101,2025-01,quarter,,A", "credits"),
    ("Cascade,PHIL 101,Fall 2025,quarter,4,A", "term"),
    ("Cascade,,2025-01,quarter,4,A", "course"),
  )
  expect read(transcript_of([row])) fails csv.RecordError { line: 2, column: name, .. }
}

test "a college or a course with nothing to see but marks is refused" {
  (cell, name) = each(("Cascade", "college"), ("PHIL 101", "course"))
  for mark in marks() {
    row = "Cascade,PHIL 101,2025-01,quarter,4,A".replace(cell, "\"{mark} \u{200b}{mark}\"")
    expect read(transcript_of([row])) fails csv.RecordError { line: 2, column: name, .. }
  }
}

test "a file with no header isn't taken for an empty transcript" {
  expect read(transcript_of([])).is_empty()
  expect read(each("", "Cascade,PHIL 101,2025-01,quarter,4,A")) fails _
}

// The courses that are read from a file, or else the complaint about it.
fn courses_in(text: Str) -> Text {
  attempts = read(text) catch e { return "{e}" }
  attempts.map(attempt => attempt.course).join(" ")
}

test "each line has its own attempt, or the first with an open quote is named" (seed: u64) {
  var rng = random.new(seed)
  for _ in 0..20 {
    ending = one_of(edit rng, ["\n", "\r\n"])
    var lines = List<Text>(), courses = List<Text>(), open_lines = List<Int>()
    quoted_column = rng.below(8)
    for row in 0..rng.between(2, 6) {
      if rng.below(4) == 0 { lines.push("") }

      var cells =
        "memo,college,course,term,calendar,credits,grade,notes".split(',').map(cell => copy cell)
      if row > 0 {
        note: Text = one_of(edit rng, ["", "seen", `""`, `""""`, `"seen, marked ""final"""`])
        cells = [note, `"Cascade"`, "C{row}", "2025-01", "quarter", "3", "A", note]
        courses.push("C{row}")
      }

      // Two of these in one column would make a valid cell of all that's between them.
      if rng.below(3) == 0 {
        cells[quoted_column] = `"`
        open_lines.push(lines.size + 1)
      }

      lines.push(cells.join(","))
    }

    text =
      "{one_of(edit rng, ["", "\u{feff}"])}{lines.join(ending)}{one_of(edit rng, ["", ending])}"
    if open_lines.first() is some(line) {
      expect courses_in(text).contains("line {line}")
    } else {
      expect courses_in(text) == courses.join(" ")
    }
  }
}

test "a real note can't have two lines either, whatever ends the first" {
  note = "\"seen{each("\n", "\r\n", "\r")}twice\""
  text = "college,course,term,calendar,credits,grade,notes\nX,C1,2025-01,quarter,3,A,{note}\n"
  expect read(text) fails Ambiguity.open_quote(2)
}

const headings: List<Text> = [
  "college", "course", "term", "calendar", "credits", "grade", "petition",
]

const full_row = "Cascade,JOUR 110,2024-09,quarter,5,B,Writing"

// The heading in any mix of cases, with spaces and characters that can't be seen.
fn retyped(edit rng: random.Rng, heading: Str) -> Text {
  var letters = heading.char_list().map(letter => one_of(edit rng, [letter, letter.upper_ascii()]))
  for _ in 0..rng.below(3) {
    unseen = one_of(edit rng, characters_in(one_of(edit rng, unseen_kinds)))
    if unseen is not '\n' | '\r' { letters.insert(rng.below(letters.size + 1), unseen) }
  }

  typed = letters.map(letter => "{letter}").join("")
  if rng.below(4) == 0 { "\"{typed}\"" } else { typed }
}

test "every column is read however its heading is typed, and can't be given twice" (seed: u64) {
  var rng = random.new(seed)
  header = "\n".repeat(rng.below(3)) + headings.map(heading => retyped(edit rng, heading)).join(",")
  expect read("{header}\n{full_row}") == read("{headings.join(",")}\n{full_row}")

  for heading in headings {
    expect courses_in("{header},{retyped(edit rng, heading)}\n{full_row},")
      == "two headings name the column \"{heading}\""
  }
}

test "any other heading is an extra column, and two of those may differ only in case" {
  other = each("Petitions", "peti-tion", "petition.", "pétition")
  text = "{headings[..6].join(",")},{other},notes,Notes\n{full_row},,"
  expect read(text).map(attempt => attempt.petition) == [""]
}

test "a soft hyphen anywhere in a grade is named, even on a row that would be refused" {
  grade = each("", "A", "B-", "F")
  at = each(0..=grade.size)
  row = "Cascade,PHIL 101,2025-01,quarter,{each(0, 4)},{grade[..at]}\u{ad}{grade[at..]}"
  expect courses_in(transcript_of(["Cascade,ART 100,2025-01,quarter,4,A", row]))
    == "grade: has a soft hyphen (U+00AD), which may or may not be a minus, on line 3"
}
