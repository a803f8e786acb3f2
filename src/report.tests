// Reads the printed report of a drawn world, and works out from the world what each cell should be.
// All that it takes from the ledger is which course gave how much to which requirement.
import random
import ./worlds { Cap, Class, Goal, World, enrolled, one_of }

// A world that's been evaluated, where `given[row][goal]` and `kept[row]` are in the world's parts.
data Outcome { world: World, given: List<List<Int>>, kept: List<Int>, printed: Text }

// Tops up what each row gave, a part at a time, until one more would pass a cap.
fn kept_by_row(world: World, given: [List<Int>]) -> List<Int> {
  covered = world.caps.map(cap => (world.covered(cap), cap.parts))
  var kept = given.map(row => row.sum())
  for at in List.filled_by(kept.size, at => at).sorted_by(at => (world.rows[at].month, at)) {
    while world.refusal(at) is none and kept[at] < world.rows[at].parts {
      kept[at] += 1
      if covered.any(((rows, allows)) => rows.sum(row => kept[row]) > allows) {
        kept[at] -= 1
        break
      }
    }
  }

  kept
}

fn drawn_outcome(
  edit rng: random.Rng,
  has_caps: Bool = false,
  has_petitions: Bool = false,
) -> Outcome {
  goals = List.filled_by(rng.between(1, 6), _ => {
    parts = rng.between(1, 30)
    Goal { parts, waivable: rng.below(min(parts, 6)) }
  })

  all_goals = List.filled_by(goals.size, goal => goal)
  classes = List.filled_by(rng.between(1, 12), _ => Class {
    toward: rng.sample(all_goals, rng.below(min(goals.size, 3) + 1)),
    may_split: rng.below(4) > 0,
    times: one_of(edit rng, [1, 1, 2]),
  })

  // Eighths and 200ths have halves to round at two places, and 20ths at one.
  var world = enrolled(edit rng, goals, classes, List.filled_by(20, size => size + 1))
  world.parts_per_credit = one_of(edit rng, [1, 2, 3, 3, 6, 7, 8, 12, 20, 200])
  if has_petitions { world.draw_petitions(edit rng) }
  if has_caps { world.draw_uncrossed_caps(edit rng) }

  books = world.evaluated()
  var given = List.filled(world.rows.size, List.filled(world.goals.size, 0))
  for share in books.shares {
    given[share.course][share.requirement] += world.parts_of(books, share.parts)
  }

  Outcome { world, given, kept: kept_by_row(world, given), printed: report(books) }
}

// The rows under a title. Each is cut where the headings begin, so a cell in the wrong column
// shows.
fn Outcome.rows_under(self, title: Str, headings: [Str]) -> List<List<Text>> {
  [section] = @printed.split_text("\n\n").filter(part => part.starts_with("{title}\n"))
    else panic("the report has each title once")
  lines = section.lines()
  if lines[1..] == ["  none"] { return [] }

  starts = headings.map(heading => lines[1].find_bytes(heading) else panic("it has each heading"))
  lines[2..].map(line => List.filled_by(starts.size, column => {
    end = min(starts.get(column + 1) else line.size, line.size)
    "{line[min(starts[column], end)..end].trim_end()}"
  }))
}

fn mixed_number(above: Int, below: Int) -> Text {
  whole = above / below
  rest = above % below
  if rest == 0 { return "{whole}" }

  fraction = "{rest / rest.gcd(below)}/{below / rest.gcd(below)}"
  if whole == 0 { fraction } else { "{whole} {fraction}" }
}

fn Outcome.exactly(self, parts: Int) -> Text { mixed_number(parts, @world.parts_per_credit) }

// The nearest number of hundredths, tenths or whole credits, with a half going up.
fn Outcome.nearest(self, parts: Int, places: Int) -> Int {
  scaled = parts * 10.pow(places)
  size = @world.parts_per_credit
  scaled / size + if 2 * (scaled % size) >= size { 1 } else { 0 }
}

fn decimal(digits: Int, places: Int) -> Text {
  one = 10.pow(places)
  if places == 0 { "{digits}" } else { "{digits / one}.{(digits % one).zero_pad(places)}" }
}

fn Outcome.amount(self, parts: Int) -> Text {
  if parts % @world.parts_per_credit == 0 { return @exactly(parts) }
  "{@exactly(parts)} ({decimal(@nearest(parts, 2), 2)})"
}

fn Outcome.applied(self, goal: Int) -> Int { @given.sum(row => row[goal]) }

fn Outcome.expect_requirements(self) {
  var satisfied = List<List<Text>>(), remaining = List<List<Text>>()
  for at, goal in @world.goals {
    gap = goal.parts - @applied(at)
    row: List<Text> = [
      "R{at}",
      @amount(goal.parts),
      @amount(@applied(at)),
      if gap == 0 { "" } else { @amount(gap) },
    ]
    if gap <= goal.waivable { satisfied.push(row) } else { remaining.push(row) }
  }

  expect @rows_under("Satisfied", ["Requirement", "Needs", "Applied", "Waived"]) == satisfied
  expect @rows_under("Remaining", ["Requirement", "Needs", "Applied", "Short by"]) == remaining
}

fn Outcome.kept_under(self, cap: Cap) -> Int { @world.covered(cap).sum(row => @kept[row]) }

fn Outcome.cap_to_name(self, row: Int) -> Int {
  List
      .filled_by(@world.caps.size, at => at)
      .filter(at => @world.covered(@world.caps[at]).has(row))
      .filter(at => @kept_under(@world.caps[at]) == @world.caps[at].parts)
      .min_by(at => (@world.caps[at].parts, at))
    else panic("a full cap covers the row")
}

// What isn't given is elective or over a limit, so these add up to the row's converted credit.
fn Outcome.places_of(self, row: Int) -> Text {
  if @world.refusal(row) is some(reason) { return "refused: {reason}" }

  var places = List<Text>()
  for goal, parts in @given[row] {
    if parts == 0 { continue }

    if @world.class_of(@world.rows[row]).toward.has(goal) {
      places.push("{@exactly(parts)} to R{goal}")
    } else {
      expect @world.rows[row].petition == goal
      places.push("{@exactly(parts)} to R{goal} (by petition)")
    }
  }

  rest = @kept[row] - @given[row].sum()
  if rest != 0 { places.push("{@exactly(rest)} elective") }

  over = @world.rows[row].parts - @kept[row]
  if over != 0 {
    places.push("{@exactly(over)} refused: over the limit for L{@cap_to_name(row)}")
  }

  places.join("; ")
}

fn Outcome.expect_courses(self) {
  var courses = List<List<Text>>()
  for at, row in @world.rows {
    earned = mixed_number(
      row.parts * row.calendar.denominator,
      @world.parts_per_credit * row.calendar.numerator,
    )
    courses.push([
      "{row.college} {row.course()}",
      row.term(),
      row.grade,
      "{earned} {row.calendar.name}",
      @amount(row.parts),
      @places_of(at),
    ])
  }

  expect @rows_under("Courses", ["Course", "Term", "Grade", "Earned", "Converted", "Where it went"])
    == courses
}

fn Outcome.expect_limits(self) {
  if @world.caps.is_empty() {
    expect not @printed.contains("Limits")
    return
  }

  var limits = List<List<Text>>()
  for at, cap in @world.caps {
    kept = @kept_under(cap)
    expect kept <= cap.parts
    amounts = [cap.parts, @world.offered(cap), kept, cap.parts - kept].map(parts => @amount(parts))
    limits.push(["L{at}"] + amounts)
  }

  expect @rows_under("Limits", ["Limit", "Allows", "Offered", "Kept", "Room left"]) == limits
}

fn Outcome.expect_totals(self) {
  converted = @world.rows.sum(row => row.parts)
  refused = converted - @kept.sum()
  applied = @given.sum(row => row.sum())
  expect @rows_under("Totals", ["Converted", "Applied", "Elective", "Refused"])
    == [[converted, applied, converted - applied - refused, refused].map(sum => @amount(sum))]
}

test "the report shows each requirement, waiver, course and limit as it is" (seed: u64) {
  has_caps = each(false, true)
  has_petitions = each(false, true)
  var rng = random.new(seed)
  for _ in 0..3 {
    outcome = drawn_outcome(edit rng, has_caps, has_petitions)
    outcome.expect_requirements()
    outcome.expect_courses()
    outcome.expect_limits()
    outcome.expect_totals()
  }
}

// For each course that could serve the goal, the credit that it kept and didn't give to other
// goals.
fn Outcome.on_hand(self, goal: Int) -> List<Int> {
  var amounts = List<Int>()
  for at, row in @world.rows {
    if @world.refusal(at) is not none { continue }

    elsewhere = @given[at].sum() - @given[at][goal]
    if @world.toward(row).has(goal) and (@world.class_of(row).may_split or elsewhere == 0) {
      amounts.push(@kept[at] - elsewhere)
    }
  }

  amounts
}

fn Outcome.note_on(self, goal: Int) -> List<Text>? {
  if @applied(goal) == 0 { return none }

  needs = @world.goals[goal].parts
  gap = needs - @applied(goal)
  for (places, precision) in [(2, "2 places"), (1, "1 place"), (0, "whole credits")] {
    seems_to_have = @on_hand(goal).sum(parts => @nearest(parts, places))
    seems_to_need = @nearest(needs, places)
    looks = "{decimal(seems_to_have, places)} of {decimal(seems_to_need, places)}"
    if gap > 0 and seems_to_have >= seems_to_need {
      return ["R{goal}", precision, looks, "hides a gap of {@exactly(gap)}"]
    }

    if gap == 0 and seems_to_have < seems_to_need {
      return ["R{goal}", precision, looks, "invents a gap"]
    }
  }

  none
}

// Returns the notes that are about a requirement which shares a course with another.
fn Outcome.expect_notes(self) -> List<List<Text>> {
  goals = List.filled_by(@world.goals.size, goal => goal)
  expect @rows_under("Where rounding each course would mislead", [
    "Requirement", "Rounded to", "Looks like", "Effect",
  ]) == goals.filter_map(goal => @note_on(goal))

  goals
    .filter(goal => @given.any(row => 0 < row[goal] < row.sum()))
    .filter_map(goal => @note_on(goal))
}

test "there's a note on rounding exactly where it would mislead" (seed: u64) {
  has_caps = each(false, true)
  has_petitions = each(false, true)
  var rng = random.new(seed)
  for _ in 0..3 {
    _ = drawn_outcome(edit rng, has_caps, has_petitions).expect_notes()
  }
}

test "the drawn worlds reach each kind of note with a split course" {
  var rng = random.new(1), kinds = Set<Text>()
  for _ in 0..600 {
    for note in drawn_outcome(edit rng).expect_notes() {
      kinds.add("{note[3].cut(' ').0} at {note[1]}")
    }
  }

  expect kinds.keys().sorted() == [
    "hides at 1 place",
    "hides at 2 places",
    "hides at whole credits",
    "invents at 1 place",
    "invents at 2 places",
    "invents at whole credits",
  ]
}
