// Cases that the drawn worlds hardly ever reach.
import ./capped { best_within_caps }
import ./scoring { expect_totals }
import /src/worlds { Cap, Class, Goal, Row, World }

// Each course is its credits, the goals that it fits, and whether it may be split.
fn world_of(needs: [Int], courses: [(Int, List<Int>, Bool)]) -> World {
  World {
    parts_per_credit: 1,
    repeats: :first,
    goals: needs.map(parts => Goal { parts, waivable: 0 }),
    classes: courses.map(((_, toward, may_split)) => Class { toward, may_split, times: 1 }),
    rows: List.filled_by(courses.size, class => Row {
      college: "X",
      class,
      month: 0,
      calendar: :semester,
      parts: courses[class].0,
      grade: "A",
    }),
  }
}

test "the search goes back on giving a requirement a whole course" {
  world = world_of([6, 4, 7], [(9, [0, 1, 2], true), (3, [0, 1], false), (9, [1, 2], false)])
  expect_totals(world, [6, 4, 7])
}

test "the search has all the credit of two alike courses that may be split" {
  world = world_of([2, 3], [(1, [0, 1], true), (3, [0, 1], false), (1, [0, 1], true)])
  expect_totals(world, [2, 3])
}

// Gives the courses these grades, and caps the credit that has each list of grades.
fn expect_best(take world: World, grades: [Str], caps: [(Int, List<Text>)], totals: [Int]) {
  var limited = world
  for at, edit row in limited.rows { row.grade = grades[at] }
  limited.caps = caps.map(((parts, listed)) => Cap { parts, colleges: [], grades: listed })
  expect best_within_caps(limited) == totals
  expect_totals(limited, totals)
}

test "a trade of room within one limit can't pass a limit inside it" {
  world = world_of([3, 3], [(4, [0], true), (7, [0, 1], true), (7, [0], false)])
  expect_best(world, ["B+", "A", "B"], [(3, ["A", "B+"]), (2, ["A"])], [3, 2])
}

test "if two limits are full, room has to come from the inner one" {
  world = world_of([7, 5], [(6, [0, 1], false), (5, [1], true), (6, [0], false)])
  expect_best(world, ["B+", "B", "A"], [(6, ["A", "B+"]), (4, ["A"])], [6, 5])
}

test "the search spares a limit by using credit that may be split" {
  world = world_of([1, 5], [(5, [0, 1], false), (4, [0, 1], true)])
  expect_best(world, ["A", "B"], [(2, ["A"])], [1, 5])
}

test "the search can cut short a course under either of two limits" {
  world = world_of([1, 3], [(3, [1], false), (7, [0, 1], false), (5, [0, 1], false)])
  expect_best(world, ["B", "A", "B"], [(2, ["A"]), (2, ["B"])], [1, 3])
}
