import ./samples { policy_limited_by, policy_text, policy_with }
import ./spellings { characters_in, dashes, marks, unseen_kinds }

fn complaint(before: Str, after: Str) -> Text { complaint_about(policy_with(before, after)) }

fn complaint_about(policy: Str) -> Text {
  _ = Policy.read(policy) catch e {
    return match e {
      json.Error(error) => error.public_message()
      Inconsistent(problem) => problem.message
    }
  }

  "accepted"
}

test "ratios, grades and equivalents are found, whatever their case and spacing" {
  policy = Policy.read(policy_text())
  expect policy.ratio("Quarter").map(ratio => "{ratio}") == "2/3"
  expect policy.ratio("trimester") is none
  expect policy.grade_rank("a") == 0 and policy.grade_rank("B-") == 4
  expect policy.grade_rank("C-") is none

  course = CourseKey.of("CASCADE", each("engl111", "ENGL  111", "ENGL\u{a0}111"))
  expect policy.equivalent(course)?.toward == [0, 1]
}

test "a ratio that's a JSON number is read exactly" {
  policy = Policy.read(policy_with(`"2/3"`, "0.66666666666666666667"))
  expect policy.ratio("quarter").map(ratio => "{ratio}")
    == "66666666666666666667/100000000000000000000"
}

test "an unlisted course transfers only if the policy says so" {
  welding = CourseKey.of("Cascade", "WELD 100")
  expect Policy.read(policy_text()).equivalent(welding) is none

  lenient = policy_with(`"calendars"`, `"unlisted_courses": "elective", "calendars"`)
  expect Policy.read(lenient).equivalent(welding)?.toward == []
}

test "a policy that contradicts itself is refused" {
  expect complaint(`"quarter"`, `"Semester"`) == `the calendar "Semester" is listed twice`
  expect complaint(`"P"`, `"a"`) == `the grade "a" is listed twice`
  expect complaint(`"name": "Arts"`, `"name": "writing"`)
    == `the requirement "writing" is listed twice`
  expect complaint("MATH 152", "math151") == "the course Cascade math151 is listed twice"
  expect complaint("PHI 100", "PED 100") == "the course Lakeside PED 100 is listed twice"
  expect complaint(`["Arts"]`, `["Art"]`)
    == `Cascade MUSC 140 counts toward "Art", which isn't a requirement`
}

test "one equivalent may name a course more than once" {
  other_name = `{ "college": "Lakeside", "course": "PHI 100" }`
  again = each(other_name, `{ "college": "Cascade", "course": "phil101" }`)
  policy = Policy.read(policy_with(other_name, "{again}, {other_name}"))
  expect policy.equivalents == Policy.read(policy_text()).equivalents
}

test "two equivalents may not name one course, even if they say the same of it" {
  line = `{ "college": "Cascade", "course": "MUSC 140", "toward": ["Arts"] }`
  expect complaint(line, "{line}, {line}") == "the course Cascade MUSC 140 is listed twice"
}

test "a bad value or a misspelled rule is refused" {
  expect complaint(`"2/3"`, "0") == `"calendars.quarter": must be more than 0`
  expect complaint(`"credits": 10`, `"credits": -10`).starts_with(`"requirements[2].credits": must`)
  expect complaint(`"name": "Arts"`, `"name": " "`) == `"requirements[4].name": can't be blank`
  expect complaint(`"calendars"`, `"unlisted": "elective", "calendars"`).contains("unlisted")
}

test "a waiver can't cover a whole requirement" {
  expect complaint(`"max_waiver": "1/3"`, `"max_waiver": 3`)
    == `all of "Humanities" could be waived, so give it a smaller max_waiver`
}

test "a name with nothing to see is blank, so it can't make a blank grade pass" {
  for unseen in characters_in(each(unseen_kinds)) {
    if unseen == '\u{ad}' { continue }  // This has a message of its own, which is tested below.

    expect complaint(`"P"`, json.encode("{unseen}")) == `"accepted_grades[7]": can't be blank`
  }
}

test "a college or a course with nothing to see but marks is blank" {
  (name, field) = each(
    ("Cascade", "equivalents[0].college"),
    ("ENGL 111", "equivalents[0].course"),
    ("Lakeside", "equivalents[1].same_as[0].college"),
    ("PHI 100", "equivalents[1].same_as[0].course"),
  )
  for mark in marks() {
    expect complaint(name, "{mark} \u{200b}{mark}") == "\"{field}\": can't be blank"
  }
}

test "in a calendar or a requirement, each mark is a name of its own" {
  ratios = marks().map(mark => "\"{mark}\": 1").join(", ")
  expect complaint(`"semester": 1`, ratios) == "accepted"

  arts = `{ "name": "Arts", "credits": 3 }`
  lines = marks().map(mark => arts.replace("Arts", "{mark}")).join(", ")
  expect complaint(arts, "{arts}, {lines}") == "accepted"
}

test "a grade keeps its rank, whichever dash each file has" {
  for listed in dashes() {
    policy = Policy.read(policy_with(`-"`, "{listed}\""))
    for minus in dashes() {
      grades: List<Text> = ["A", "A{minus}", "B+", "B", "b \u{200b}{minus}", "C+", "C"]
      for rank, grade in grades { expect policy.grade_rank(grade) == rank }
      expect policy.grade_rank("C{minus}") is none
    }
  }
}

test "in a grade, no sign is ignored, and only a dash is a minus" {
  policy = Policy.read(policy_text())
  all_dashes = dashes()
  for sign in characters_in(each("Punctuation", "Symbol")) {
    expect (policy.grade_rank("A{sign}") is not none) == all_dashes.has(sign)
    expect policy.grade_rank("{sign}A") is none and policy.grade_rank("A-{sign}") is none
  }
}

test "no character that can't be seen makes a grade differ" {
  policy = Policy.read(policy_text())
  for unseen in characters_in(each(unseen_kinds)) { expect policy.grade_rank("A{unseen}-") == 1 }
}

test "a soft hyphen anywhere in a grade is named, in either list of grades" {
  plain = each("", "P", "B-", "F")
  at = each(0..=plain.size)
  grade = "\"{plain[..at]}{each("\u{ad}", `\u00ad`)}{plain[at..]}\""
  problem = "has a soft hyphen (U+00AD), which may or may not be a minus"
  expect complaint(`"P"`, grade) == "\"accepted_grades[7]\": {problem}"
  expect limit_complaint("\{\"name\": \"L\", \"credits\": 1, \"grades\": [\"A\", {grade}]}")
    == "\"limits[0].grades[1]\": {problem}"
}

test "a grade can't get two ranks by having two dashes" {
  for minus in dashes() {
    expect complaint(`"P"`, "\"B{minus}\"") == "the grade \"B{minus}\" is listed twice"
  }
}

// Which of four rows a limit matches, if it gives these lists.
fn matched_by(lists: Str) -> List<Bool> {
  limit = Policy.read(policy_limited_by("\{\"name\": \"L\", \"credits\": 0{lists}}")).limits[0]
  [("St. Mary’s", "B−"), ("St. Mary’s", "B"), ("State", "b-"), ("State", "B")].map(
    ((college, grade)) => limit.matches(college, grade)
  )
}

test matched_by {
  ""                                      => [true, true, true, true]
  `, "colleges": ["Cascade", "st marys"]` => [true, true, false, false]
  `, "colleges": ["State", "STATE"]`      => [false, false, true, true]
  `, "colleges": ["Saint Mary's"]`        => [false, false, false, false]
  `, "grades": ["P", "B–", "B-"]`         => [true, false, true, false]
  `, "colleges": ["St Marys"], "grades": ["B-"]` => [true, false, false, false]
}

fn limit_complaint(limits: Str) -> Text { complaint_about(policy_limited_by(limits)) }

test "a limit that makes no sense is refused, by its name" {
  expect limit_complaint(`{"name": "Two-year", "credits": 1}, {"name": "two- YEAR", "credits": 2}`)
    == `the limit "two- YEAR" is listed twice`
  expect limit_complaint(`{"name": "L", "credits": 1, "colleges": []}`)
    == `the limit "L" has an empty list of colleges`
  expect limit_complaint(`{"name": "L", "credits": 1, "grades": []}`)
    == `the limit "L" has an empty list of grades`
  expect limit_complaint(`{"name": "L", "credits": 1, "grades": ["P", "C-"]}`)
    == `the limit "L" lists "C-", which isn't an accepted grade`
}

test "a limit needs a name and an amount, and has no unknown field or blank college" {
  expect limit_complaint(`{"credits": 1}`).contains("limits[0].name")
  expect limit_complaint(`{"name": "L"}`).contains("limits[0].credits")
  expect limit_complaint(`{"name": "L", "credits": -1}`).starts_with(`"limits[0].credits": must`)
  expect limit_complaint(`{"name": "L", "credits": 1, "college": ["X"]}`).contains("college")
  expect limit_complaint(`{"name": "L", "credits": 1, "colleges": ["-"]}`)
    == `"limits[0].colleges[0]": can't be blank`
}

test "marks count in a limit's name, which may also be a requirement's" {
  expect limit_complaint(`{"name": "Arts", "credits": 1}, {"name": "Art's", "credits": "2 2/3"}`)
    == "accepted"
}
