import random
import ./samples { policy_text, policy_with, transcript_of, transcript_with_petitions }
import ./spellings { respelled }
import ./transcript
import ./worlds { one_of }

// Each row's converted credit, or the reason that it's refused.
fn outcomes(policy: Str, rows: [Str]) -> List<Text> { outcomes_in(policy, transcript_of(rows)) }

fn outcomes_in(policy: Str, text: Str) -> List<Text> {
  admit(Policy.read(policy), transcript.read(text)).map(course => {
    match course.decision {
      :accepted(_) => "{course.credits}"
      :refused(refusal) => "{refusal.name}"
    }
  })
}

fn outcome(row: Str) -> Text { outcomes(policy_text(), [row])[0] }

test outcome {
  "Cascade,MATH 151,2024-09,quarter,5,B"   => "3 1/3"
  "Cascade,MATH 151,2024-09,quarter,4.5,C" => "3"
  "Lakeside,PED 100,2024-09,semester,1,P"  => "1"
  "Cascade,MATH 151,2024-09,quarter,5,C-"  => "grade"
  "Cascade,MATH 151,2024-09,quarter,5,"    => "grade"
  "Cascade,MATH 151,2024-09,quarter,0,A"   => "no_credit"
  "Lakeside,MATH 151,2024-09,quarter,5,A"  => "no_equivalent"
}

test "a calendar with no ratio isn't guessed at" {
  expect outcome("Cascade,MATH 151,2024-09,trimester,5,B") fails UnknownCalendar { .. }
}

fn preferring(rule: Str) -> Text { policy_with("best_grade", rule) }

test "the policy says which attempt counts, whatever the order of the rows" {
  rows: List<Str> = [
    "Cascade,MATH 151,2025-09,quarter,3,B",
    "Cascade,math151,2025-01,quarter,3,A",
    "Cascade,MATH 151,2024-09,quarter,3,C",
  ]
  expect outcomes(preferring("latest"), rows) == ["2", "repeat", "repeat"]
  expect outcomes(preferring("best_grade"), rows) == ["repeat", "2", "repeat"]
  expect outcomes(preferring("first"), rows) == ["repeat", "repeat", "2"]
}

test "of equal grades the later counts, and in one term the lower row is the later" {
  fall = "Cascade,MATH 151,2025-09,quarter,3,B"
  winter = "Cascade,MATH 151,2025-01,quarter,3,B"
  expect outcomes(preferring("best_grade"), [fall, winter]) == ["2", "repeat"]

  at_once: List<Str> = [
    "Cascade,PHIL 101,2025-09,quarter,3,B",
    "Lakeside,PHI 100,2025-09,quarter,3,B",
  ]
  expect outcomes(preferring(each("best_grade", "latest")), at_once) == ["repeat", "2"]
  expect outcomes(preferring("first"), at_once) == ["2", "repeat"]
}

test "an attempt that earns nothing doesn't push out one that does" {
  rows: List<Str> = [
    "Cascade,MATH 151,2024-09,quarter,3,F",
    "Cascade,MATH 151,2025-01,quarter,3,C",
    "Cascade,MATH 151,2025-04,quarter,0,A",
    "Cascade,MATH 151,2025-09,quarter,3,W",
  ]
  expect outcomes(preferring(each("best_grade", "first", "latest")), rows)
    == ["grade", "2", "no_credit", "grade"]
}

test "a repeatable course counts up to its limit" {
  expect outcomes(preferring("first"), [
    "Lakeside,PED 100,2024-09,semester,1,P",
    "Lakeside,PED 100,2025-01,semester,1,P",
    "Lakeside,PED 100,2025-09,semester,1,P",
  ]) == ["1", "1", "repeat"]
}

test "the same course at two colleges is a repeat, but two parts of a sequence aren't" {
  expect outcomes(policy_text(), [
    "Cascade,PHIL 101,2024-09,quarter,3,B",
    "Lakeside,PHI 100,2025-09,semester,3,A",
    "Cascade,MATH 151,2024-09,quarter,3,B",
    "Cascade,MATH 152,2025-01,quarter,3,B",
  ]) == ["repeat", "3", "2", "2"]
}

test "an unlisted elective counts once" {
  lenient = policy_with(`"calendars"`, `"unlisted_courses": "elective", "calendars"`)
  welding = "Cascade,WELD 100,2025-01,quarter,3,A"
  pottery = "Cascade,ART 130,2025-01,quarter,3,A"
  retake = "Cascade,WELD 100,2025-04,quarter,3,A"
  expect outcomes(lenient, [welding, pottery, retake]) == ["repeat", "2", "2"]
}

test "a space that can't be seen doesn't disguise a repeat" {
  lenient = policy_with(`"calendars"`, `"unlisted_courses": "elective", "calendars"`)
  space = each("\u{200b}", "\u{2060}", "\u{feff}")
  expect outcomes(lenient, [
    "Cascade,MATH 151,2024-09,quarter,3,A",
    "Cascade,MATH{space}151,2025-01,quarter,3,B",
  ]) == ["2", "repeat"]
}

test "nor does a soft hyphen, or a mark of text direction" {
  lenient = policy_with(`"calendars"`, `"unlisted_courses": "elective", "calendars"`)
  mark = each("\u{ad}", "\u{200e}")
  expect outcomes(lenient, [
    "Cascade,MATH 151,2024-09,quarter,3,A",
    "Cas{mark}cade,MATH 151,2025-01,quarter,3,B",
  ]) == ["2", "repeat"]
}

test "however both files spell a course, it counts just as often as it may" (seed: u64) {
  var rng = random.new(seed)

  // This course may count twice, and any other once.
  listed = "\"{respelled(edit rng, "St Marys")}\", \"course\": \"{respelled(edit rng, "6.01")}\""
  lenient = preferring("first")
    .replace(`"Lakeside", "course": "PED 100"`, listed)
    .replace(`"calendars"`, `"unlisted_courses": "elective", "calendars"`)

  var rows = List<Text>(), expected = List<Text>(), taken = List<(Str, Str)>()
  for year in 2000..2030 {
    college = one_of(edit rng, ["St Marys", "St Mary"])
    course = one_of(edit rng, ["6.01", "60.1", "601", "MATH 141", "MATH& 141"])
    rows.push(
      "\"{respelled(edit rng, college)}\",\"{respelled(edit rng, course)}\",{year}-01,semester,3,A"
    )

    times = if college == "St Marys" and course == "6.01" { 2 } else { 1 }
    is_repeat = taken.count(earlier => earlier == (college, course)) >= times
    expected.push(if is_repeat { "repeat" } else { "3" })
    taken.push((college, course))
  }

  expect outcomes(lenient, rows.map(row => row[..])) == expected
}

test "duplicates stop the run, however they're spelled and whatever else counts" (seed: u64) {
  var rng = random.new(seed)
  lenient = preferring(one_of(edit rng, ["best_grade", "first", "latest"]))
    .replace(`"calendars"`, `"unlisted_courses": "elective", "calendars"`)
  course = one_of(edit rng, ["PHI 100", "PED 100", "WELD 1.01"])
  var rows = [("2024-09", "A"), ("2025-01", "B"), ("2025-01", "C"), ("2025-09", "A")].map(
    ((term, grade)) => {
      "\"{respelled(edit rng, "Lakeside")}\",\"{respelled(edit rng, course)}\",{term},semester,3,{grade}"
    }
  )

  rng.shuffle(edit rows)
  expect outcomes(lenient, rows.map(row => row[..])) fails Duplicate { .. }
}

test "two rows for an unlisted course are duplicates only if both have a petition" {
  petitioned = "Cascade,WELD 100,2025-01,quarter,3,A,Arts"
  plain = "Cascade,WELD 100,2025-01,quarter,3,A,"
  expect outcomes_in(policy_text(), transcript_with_petitions([plain, petitioned]))
    == ["no_equivalent", "2"]
  expect outcomes_in(
    policy_text(),
    transcript_with_petitions(["{plain}Writing", petitioned]),
  ) fails Duplicate { .. }
}

// The position of the requirement that a petition names, on a row that has this grade.
fn petition_of(cell: Str, grade: Str) -> Size? {
  text = transcript_with_petitions(["Cascade,WELD 100,2025-01,quarter,3,{grade},{cell}"])
  admit(Policy.read(policy_text()), transcript.read(text))[0].petition
}

test "a petition is compared as a requirement's name is, even on a row that's refused" {
  grade = each("A", "F")
  for cell in ["Lab science", " LABSCIENCE ", "lab\u{a0}sci\u{ad}ence"] {
    expect petition_of(cell, grade) == 3
  }

  for cell in ["", " ", "\u{a0}\u{200b}"] { expect petition_of(cell, grade) is none }
  for cell in ["Lab-science", "Lab", "-", "Writing; Arts"] {
    expect petition_of(cell, grade) fails UnknownPetition { .. }
  }
}

// The outcomes of two attempts at a course, with these petitions. The first has the better grade.
fn retaken(unlisted: Str, course: Str, first: Str, second: Str) -> List<Text> {
  policy = policy_with(`"calendars"`, "\"unlisted_courses\": \"{unlisted}\", \"calendars\"")
  outcomes_in(policy, transcript_with_petitions([
    "Cascade,{course},2024-09,quarter,3,A,{first}",
    "Cascade,{course},2025-01,quarter,3,B,{second}",
  ]))
}

// A petition never makes a course count twice, and only lets in its own row.
test retaken {
  "refused", "MATH 151", "", "Arts"        => ["2", "repeat"]
  "refused", "MATH 151", "Writing", "Arts" => ["2", "repeat"]
  "refused", "WELD 100", "Writing", "Arts" => ["2", "repeat"]
  "refused", "WELD 100", "", "Arts"        => ["no_equivalent", "2"]
  "refused", "WELD 100", "Arts", ""        => ["2", "no_equivalent"]
  "elective", "WELD 100", "", "Arts"       => ["2", "repeat"]
  "elective", "WELD 100", "Arts", ""       => ["2", "repeat"]
}
