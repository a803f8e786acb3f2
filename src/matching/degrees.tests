// Draws students who have a whole degree's credit, at ratios that give nearly every set of courses
// a different total, and expects the best matching within seconds.
import random
import ./scoring { expect_totals }
import /src/worlds { Cap, Class, Goal, Row, World, one_of }

const parts_per_credit = 2000
const degree = 120 * parts_per_credit
const free_electives = 4  // the last goal, which every course fits

// From 1 to 5 credits, at a ratio of 1, 0.667 or 0.833.
fn course_size(edit rng: random.Rng) -> Int {
  one_of(edit rng, [2, 4, 6, 6, 8, 8, 9, 10, 10]) * one_of(edit rng, [1000, 667, 833])
}

fn sizes_reaching(edit rng: random.Rng, parts: Int) -> List<Int> {
  var sizes = List<Int>()
  while sizes.sum() < parts { sizes.push(course_size(edit rng)) }
  sizes
}

fn sizes_totaling(edit rng: random.Rng, parts: Int) -> List<Int> {
  loop {
    sizes = sizes_reaching(edit rng, parts)
    if sizes.sum() == parts { return sizes }
  }
}

// Adds a whole course that fits this goal, free electives and about half of the others.
fn add_course(edit world: World, edit rng: random.Rng, goal: Int, parts: Int, take grade: Text) {
  toward = List
    .filled_by(world.goals.size, each => each)
    .filter(each => each == goal or each == free_electives or rng.below(2) == 0)
  class = world.classes.size
  world.classes.push(Class { toward, may_split: false, times: 1 })
  world.rows.push(Row { college: "X", class, month: 0, calendar: :semester, parts, grade })
}

// A student with 120 to 135 credits, and the best totals. The first four goals can be met with
// nothing wasted, so free electives can have all the rest that transfers.
fn graduate(edit rng: random.Rng) -> (World, List<Int>) {
  var needs = List.filled(free_electives, degree)
  while needs.sum() >= degree {
    needs = needs.map(_ => one_of(edit rng, [3, 6, 8, 9, 12, 18, 24, 30, 45]) * parts_per_credit)
  }

  left = degree - needs.sum()
  cap = Cap { parts: 12 * parts_per_credit, colleges: [], grades: ["B"] }
  var world = World {
    parts_per_credit,
    repeats: :first,
    goals: (needs + [left]).map(parts => Goal { parts, waivable: 0 }),
    classes: [],
    rows: [],
    caps: if rng.below(4) == 0 { [] } else { [cap] },
  }

  for goal, need in needs {
    for parts in sizes_totaling(edit rng, need) {
      is_capped = rng.below(6) == 0 and world.offered(cap) + parts <= cap.parts
      add_course(edit world, edit rng, goal, parts, if is_capped { "B" } else { "A" })
    }
  }

  spare = rng.below(10 * parts_per_credit)
  for parts in sizes_reaching(edit rng, left + spare) {
    grade: Text = if rng.below(4) == 0 { "B" } else { "A" }
    add_course(edit world, edit rng, free_electives, parts, grade)
  }

  rng.shuffle(edit world.rows)
  refused = world.caps.sum(each => max(world.offered(each) - each.parts, 0))
  rest = world.rows.sum(row => row.parts) - refused - needs.sum()
  (world, needs + [min(left, rest)])
}

// The time limit is part of this test. Its seeds are fixed, since no search is quick on every
// world.
test "a full degree of whole courses gets its best matching in seconds" {
  set_time_limit(60s)
  var rng = random.new(u64(each(0..100)))
  (world, best) = graduate(edit rng)
  expect_totals(world, best)
}
