import ./samples { opened, policy_limited_by, policy_text }

const english = 0
const philosophy = 1
const failed_math = 2

const humanities = 0
const writing = 1
const calculus = 2

// The scale is thirds, so English has 12 parts and philosophy has 10. Humanities and writing each
// need 9.
fn three_courses(policy: Str = policy_text()) -> Ledger {
  opened(policy, [
    "Cascade,ENGL 111,2024-09,quarter,6,A",
    "Cascade,PHIL 101,2024-09,quarter,5,A",
    "Cascade,MATH 151,2024-09,quarter,5,F",
  ])
}

fn thirds(course: Size, requirement: Size, count: u64) -> Share {
  Share { course, requirement, parts: Nat.from_u64(count) }
}

fn Ledger.balances(self) -> List<Text> {
  @accounts.map(
    account => "{account.unplaced} {account.applied} {account.elective} {account.refused}"
  )
}

test "posting applies credit, and the rest of an accepted course can be kept as elective" {
  var ledger = three_courses()
  expect ledger.balances() == ["12 0 0 0", "10 0 0 0", "0 0 0 10"]

  ledger.post(thirds(english, writing, 9))
  ledger.post(thirds(english, humanities, 2))
  for course in 0..3 { ledger.settle(course) }
  expect ledger.balances() == ["0 11 1 0", "0 0 10 0", "0 0 0 10"]
  expect ledger.standings.map(standing => "{standing.gap}") == ["7", "0", "30", "27", "9"]
}

test "credit can't be spent twice, or piled on a requirement that's met" {
  var ledger = three_courses()
  ledger.post(thirds(english, writing, 9))
  expect ledger.post(thirds(english, humanities, 4)) fails :overspent
  expect ledger.post(thirds(philosophy, humanities, 10)) fails :overfilled
}

test "credit can't go where it isn't approved, or come from a refused course" {
  var ledger = three_courses()
  (course, requirement) = each((philosophy, writing), (failed_math, calculus), (3, 0), (0, 5))
  expect ledger.post(thirds(course, requirement, 1)) fails :not_allowed
}

test "a course that may not be split can't serve a second requirement" {
  var ledger = three_courses(samples.policy_with(`"may_split": true`, `"may_split": false`))
  ledger.post(thirds(english, writing, 8))
  expect ledger.post(thirds(english, humanities, 1)) fails :not_allowed
  expect ledger.post(thirds(english, writing, 1)) succeeds
}

fn Ledger.rooms(self) -> List<Text> { @allowances.map(each => "{each.room}") }

test "credit is only kept within the tightest limit that covers it" {
  var ledger = three_courses(policy_limited_by("""
    \{"name": "All", "credits": 6}, \{"name": "Cascade", "credits": 5, "colleges": ["Cascade"]},
    \{"name": "Pass/fail", "credits": 0, "grades": ["P"]}
    """))
  expect ledger.allowances.map(each => "{each.offered}") == ["22", "22", "0"]

  ledger.post(thirds(english, writing, 9))
  expect ledger.post(thirds(philosophy, humanities, 7)) fails :over_limit
  ledger.post(thirds(philosophy, humanities, 2))
  expect ledger.rooms() == ["7", "4", "0"]

  for course in [failed_math, english, philosophy] { ledger.settle(course) }
  expect ledger.balances() == ["0 9 3 0", "0 2 1 7", "0 0 0 10"]
  expect ledger.rooms() == ["3", "0", "0"]
}

test "credit that a limit has refused can't be spent" {
  var ledger = three_courses(policy_limited_by(`{"name": "All", "credits": 1}`))
  ledger.settle(english)
  expect ledger.balances() == ["0 0 3 9", "10 0 0 0", "0 0 0 10"]
  expect ledger.post(thirds(english, writing, 1)) fails :overspent
}
