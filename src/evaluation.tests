import ./fraction { Fraction }
import ./router { Match }
import ./samples { policy_limited_by, policy_text, transcript_of, transcript_with_petitions }

fn evaluated(policy: Str, rows: [Str]) -> Ledger {
  evaluate(Policy.read(policy), transcript.read(transcript_of(rows)))
}

// Lists each match, as in "ENGL 111 gives 3 to Writing".
fn matches(policy: Str, rows: [Str]) -> List<Text> {
  books = evaluated(policy, rows)
  books.shares.map(share => {
    course = books.accounts[share.course].course.attempt.course
    requirement = books.standings[share.requirement].requirement.name
    "{course} gives {books.scale.credits(share.parts)} to {requirement}"
  })
}

const english = "Cascade,ENGL 111,2024-09,quarter,4.5,A"
const long_english = "Cascade,ENGL 111,2024-09,quarter,7,A"
const philosophy = "Cascade,PHIL 101,2025-01,quarter,5,B"

test "a course goes to the first requirement that it satisfies" {
  expect matches(policy_text(), [english]) == ["ENGL 111 gives 3 to Humanities"]
}

test "an earlier match is reassigned when that satisfies another requirement" {
  expect matches(policy_text(), [english, philosophy])
    == ["ENGL 111 gives 3 to Writing", "PHIL 101 gives 3 to Humanities"]
}

test "a course's surplus goes on to another requirement" {
  expect matches(policy_text(), [long_english])
    == ["ENGL 111 gives 3 to Humanities", "ENGL 111 gives 1 2/3 to Writing"]
}

test "credit isn't spent on a requirement that stays short, if it can satisfy a later one" {
  policy = samples.policy_with(`"Humanities", "credits": 3`, `"Humanities", "credits": 6`)
  expect matches(policy, [english]) == ["ENGL 111 gives 3 to Writing"]
}

test "the surplus of a course that may not be split stays elective" {
  (before, after) =
    each((`"may_split": true,`, ""), (`"ENGL 111",`, `"ENGL 111", "may_split": false,`))
  policy = samples.policy_with(before, after)
  expect matches(policy, [long_english]) == ["ENGL 111 gives 3 to Humanities"]
  expect matches(policy, [long_english, philosophy])
    == ["ENGL 111 gives 3 to Writing", "PHIL 101 gives 3 to Humanities"]
}

fn english_worth(semester_credits: Str) -> Text {
  "Cascade,ENGL 111,2024-09,semester,{semester_credits},A"
}

test "waivers are used if they satisfy another requirement" {
  expect matches(policy_text(), [english_worth("5 1/3")])
    == ["ENGL 111 gives 2 2/3 to Humanities", "ENGL 111 gives 2 2/3 to Writing"]
}

test "a waiver isn't created just to bring another requirement closer" {
  expect matches(policy_text(), [english_worth("5")])
    == ["ENGL 111 gives 3 to Humanities", "ENGL 111 gives 2 to Writing"]
}

test "an empty transcript has no matches" { expect matches(policy_text(), []).is_empty() }

// Each row's elective credit, if this much may be kept in all. The first row meets Arts.
fn electives_within(credits: Str) -> List<Text> {
  lenient = policy_limited_by("\{\"name\": \"All\", \"credits\": \"{credits}\"}")
    .replace(`"calendars"`, `"unlisted_courses": "elective", "calendars"`)
  books = evaluated(lenient, [
    "Cascade,MUSC 140,2025-09,semester,4,A",
    "Lakeside,PED 100,2025-01,semester,2,P",
    "Lakeside,PED 101,2025-01,semester,2,A",
  ])
  books.accounts.map(account => "{books.scale.credits(account.elective)}")
}

// Requirements come first, and then the earliest term, and then the higher row.
test electives_within {
  "3"     => ["0", "0", "0"]
  "3 1/7" => ["0", "1/7", "0"]
  "6"     => ["0", "2", "1"]
  "7.999" => ["999/1000", "2", "2"]
  "9"     => ["1", "2", "2"]
}

test "a requirement gets a limit's room, even if that's finer than any other amount" {
  expect matches(policy_limited_by(`{"name": "All", "credits": "1/7"}`), [english])
    == ["ENGL 111 gives 1/7 to Humanities"]
}

fn giving(credits: Str, need: Size) -> Match {
  Match { offer: 0, need, credits: Fraction.read(credits) else panic("that's a number") }
}

// `answer_next` sets the router's next answer, so this doesn't run the Python.
fn complaint_about(take answer: List<Match>) -> Text {
  Router.route.answer_next(answer)
  _ = evaluated(policy_text(), [english]) catch BadRouting(bad) { return bad.reason }
  "accepted"
}

test "a wrong answer from the router is refused" {
  expect complaint_about([giving("3", 0)]) == "accepted"
  expect complaint_about([giving("3", 0), giving("3", 1)]).contains("more credit was spent")
  expect complaint_about([giving("3", 2)]).contains("the policy doesn't allow it")
  expect complaint_about([giving("1/7", 0)]).contains("cut finer")
  expect complaint_about([giving("2", 0)]).contains("left elective")
}

test "so is one that passes a limit by any amount" {
  Router.route.answer_next([giving("3", 0)])
  expect evaluated(policy_limited_by(`{"name": "All", "credits": 2.999999999999999999}`), [
    english,
  ]) fails BadRouting { reason: "more credit was applied than a limit allows" }
}

test "so is one that leaves a limit's room to an elective, and refuses a course that's needed" {
  Router.route.answer_next([])
  policy = policy_limited_by(`{"name": "All", "credits": 1}`)
  expect evaluated(policy, ["Lakeside,PED 100,2024-01,semester,1,P", english]) fails BadRouting {
    reason: "a limit refused credit that a requirement needs, and kept electives",
  }
}

test "so is one that uses a petition for another row, or for another requirement" {
  attempts = transcript.read(transcript_with_petitions([
    "Lakeside,PED 100,2025-01,semester,1,P,Writing",
    "Lakeside,PED 100,2025-09,semester,1,P,Arts",
  ]))
  Router.route.answer_next([giving("1", each(0, 4))])
  expect evaluate(Policy.read(policy_text()), attempts) fails BadRouting {
    reason: "credit was sent where the policy doesn't allow it",
  }
}

test "so is one that leaves credit elective when its petition is needed" {
  attempts =
    transcript.read(transcript_with_petitions(["Lakeside,PED 100,2025-01,semester,1,P,Arts"]))
  Router.route.answer_next([])
  expect evaluate(Policy.read(policy_text()), attempts) fails BadRouting {
    reason: "credit was left elective that a requirement needs",
  }
}
