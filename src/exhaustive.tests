// Compares the evaluation with a slow model, which tries every way of handing out the credit. The
// model counts in a world's parts of a credit, and uses none of the program's code.
import random
import ./matching/scoring { best_of, expect_totals, merit }
import ./worlds { Cap, Class, Goal, World, enrolled, one_of }

fn small_world(edit rng: random.Rng) -> World {
  var goals = List<Goal>(), classes = List<Class>()
  for _ in 0..2 + rng.below(3) {
    parts = 2 + rng.below(8)
    goals.push(Goal { parts, waivable: rng.below(min(parts, 3)) })
  }

  splits_in_three = rng.below(4)
  for _ in 0..1 + rng.below(7) {
    var toward = List<Int>()
    for goal in 0..goals.size {
      if rng.below(5) < 3 { toward.push(goal) }
    }

    may_split = rng.below(3) < splits_in_three
    classes.push(Class { toward, may_split, times: one_of(edit rng, [1, 1, 2]) })
  }

  enrolled(edit rng, goals, classes, [1, 2, 3, 4, 5, 6])
}

// A dozen goals, and 20 to 40 classes. The goals are laid out in a line, in no relation to their
// priority, and each class fits some of three that are side by side there. So a match can still
// push credit along the whole line, but `best_by_sweep` has few goals to keep in mind at once.
fn real_sized_world(edit rng: random.Rng) -> World {
  // Splitting multiplies the model's work, so the worlds that have it are in fewer parts.
  splits_in_eight = one_of(edit rng, [0, 0, 0, 1, 3, 8])
  largest = if splits_in_eight == 0 { 12 } else { 5 }
  sizes = List.filled_by(rng.between(2, 5), _ => rng.between(largest / 3, largest))

  var line = List.filled_by(12, goal => goal), classes = List<Class>()
  rng.shuffle(edit line)
  count = rng.between(20, 40)
  for at in 0..count {
    start = at * (line.size - 2) / count
    classes.push(Class {
      toward: rng.sample(line[start..start + 3], one_of(edit rng, [1, 2, 2, 3, 3])),
      may_split: rng.below(8) < splits_in_eight,
      times: one_of(edit rng, [1, 1, 2]),
    })
  }

  // The goals ask for about as much as there is, so that the choices matter.
  average = sizes.sum() * count / (sizes.size * line.size)
  goals = List.filled_by(line.size, _ => {
    parts = 1 + rng.between(average / 2, average * 3 / 2)
    Goal { parts, waivable: rng.below(min(parts, 3)) }
  })

  enrolled(edit rng, goals, classes, sizes)
}

// Every set of totals that one more indivisible lump of credit could lead to.
fn with_lump(world: World, outcomes: Set<List<Int>>, parts: Int, toward: [Int]) -> Set<List<Int>> {
  var more = copy outcomes
  for totals in outcomes {
    for goal in toward {
      var next = copy totals
      next[goal] = min(totals[goal] + parts, world.goals[goal].parts)
      more.add(next)
    }
  }

  more
}

// The same, for the attempts that count for one more class.
fn with_class(world: World, take before: Set<List<Int>>, at: Int) -> Set<List<Int>> {
  class = world.classes[at]
  var outcomes = before
  for credit in world.counted(at) {
    (lumps, parts) = if class.may_split { (credit, 1) } else { (1, credit) }
    for _ in 0..lumps { outcomes = with_lump(world, outcomes, parts, class.toward) }
  }

  outcomes
}

fn best_of_all(world: World) -> List<Int> {
  var outcomes = Set.of([List.filled(world.goals.size, 0)])
  for class in 0..world.classes.size { outcomes = with_class(world, outcomes, class) }
  best_of(world, outcomes.keys())
}

// Finds the same answer as `best_of_all`. The classes that are still to come can't tell apart two
// outcomes that agree on every goal which they fit, so it only keeps the better of those.
fn best_by_sweep(world: World) -> List<Int> {
  var outcomes = Set.of([List.filled(world.goals.size, 0)])
  for class in 0..world.classes.size {
    open = Set.of(world.classes[class + 1..].flat_map(later => later.toward)).keys()
    var alike = Map<List<Int>, List<List<Int>>>()
    for totals in with_class(world, outcomes, class) {
      alike.get_or_insert(open.map(goal => totals[goal]), []).push(totals)
    }

    outcomes = Set.of(alike.map((_, group) => best_of(world, group)))
  }

  best_of(world, outcomes.keys())
}

// What each goal has been given so far, and how much room each cap has left.
data Tally { totals: List<Int>, rooms: List<Int> }

// Every tally that one more lump could lead to, if any part of it may go to one goal. It counts
// against the caps at these positions.
fn with_capped_lump(
  world: World,
  tallies: Set<Tally>,
  parts: Int,
  toward: [Int],
  caps: [Int],
) -> Set<Tally> {
  var more = copy tallies
  for tally in tallies {
    for goal in toward {
      var next = copy tally
      for _ in 0..parts {
        next.totals[goal] += 1
        for cap in caps { next.rooms[cap] -= 1 }
        if next.totals[goal] > world.goals[goal].parts or next.rooms.has(-1) { break }
        more.add(next)
      }
    }
  }

  more
}

fn best_within_caps(world: World) -> List<Int> {
  var tallies = Set.of([
    Tally { totals: List.filled(world.goals.size, 0), rooms: world.caps.map(cap => cap.parts) },
  ])
  for at, row in world.rows {
    if world.refusal(at) is not none { continue }

    caps = List
      .filled_by(world.caps.size, cap => cap)
      .filter(cap => world.covered(world.caps[cap]).has(at))
    (lumps, parts) = if world.class_of(row).may_split { (row.parts, 1) } else { (1, row.parts) }
    for _ in 0..lumps {
      tallies = with_capped_lump(world, tallies, parts, world.toward(row), caps)
    }
  }

  best_of(world, tallies.keys().map(tally => tally.totals))
}

// Three goals that compete for a few courses, under caps.
fn capped_world(edit rng: random.Rng) -> World {
  goals = List.filled_by(3, _ => Goal { parts: rng.between(3, 8), waivable: rng.below(3) })
  splits_in_four = one_of(edit rng, [0, 0, 1, 2, 4])
  classes = List.filled_by(rng.between(3, 7), _ => Class {
    toward: rng.sample([0, 1, 2], one_of(edit rng, [1, 2, 2, 3])),
    may_split: rng.below(4) < splits_in_four,
    times: one_of(edit rng, [1, 1, 2]),
  })

  var world = enrolled(edit rng, goals, classes, [1, 2, 3, 4, 5, 6])
  world.draw_uncrossed_caps(edit rng)
  world
}

// The sizes of the courses that each goal gets.
type Deal = List<List<Int>>

fn totals_of(world: World, deal: Deal) -> List<Int> {
  var totals = List.filled(world.goals.size, 0)
  for goal, hand in deal { totals[goal] = min(hand.sum(), world.goals[goal].parts) }
  totals
}

// Every way to take some of these sizes, which are sorted, without going on once there's enough.
// Each is what's taken, and what's left.
fn hands(sizes: [Int], enough: Int) -> Set<(List<Int>, List<Int>)> {
  var ways = Set.of([(List<Int>(), List<Int>())])
  for size in sizes {
    var more = Set<(List<Int>, List<Int>)>()
    for (taken, left) in ways {
      more.add((taken, left + [size]))
      if taken.sum() < enough { more.add((taken + [size], left)) }
    }

    ways = more
  }

  ways
}

// The best deal of whole courses, if each fits every goal. Only their sizes matter then, so of the
// deals that leave the same sizes for the later goals, it only keeps the best.
fn best_deal(world: World) -> Deal {
  sizes = List.filled_by(world.classes.size, at => at).flat_map(at => world.counted(at))
  var by_left = Map.of_pairs([(sizes.sorted(), List<List<Int>>())])
  for goal in world.goals {
    var alike = Map<List<Int>, List<Deal>>()
    for stock, deal in by_left {
      for (hand, left) in hands(stock, goal.parts) {
        alike.get_or_insert(left, []).push(deal + [hand])
      }
    }

    by_left = Map.of(alike.entry_list(), entry => (entry.key, best_among(world, entry.value)))
  }

  best_among(world, by_left.values())
}

fn best_among(world: World, deals: [Deal]) -> Deal {
  deals.max_by(deal => merit(world, totals_of(world, deal))) else panic("there's a deal")
}

// A world of 20 to 30 whole courses that each fit most of the goals, and its best totals. Those are
// worked out as if each course fitted every goal. Then each loses some goals that the best deal
// didn't use it for, which can't change what's best.
fn crowded_world(edit rng: random.Rng) -> (World, List<Int>) {
  all_goals = List.filled_by(rng.between(6, 9), goal => goal)
  classes =
    List.filled(rng.between(20, 30), Class { toward: all_goals, may_split: false, times: 1 })
  sizes = rng.sample([6, 8, 9, 10, 12], 3)
  average = sizes.sum() * classes.size / (sizes.size * all_goals.size)
  goals = all_goals.map(_ => {
    Goal { parts: rng.between(average * 2 / 3, average * 3 / 2), waivable: rng.below(4) }
  })

  var world = enrolled(edit rng, goals, classes, sizes)
  var deal = best_deal(world)
  best = totals_of(world, deal)
  for at in 0..world.classes.size {
    [size] = world.counted(at) else panic("each class counts once")
    var toward = rng.sample(all_goals, rng.between(3, 6))
    for goal in all_goals {
      place = deal[goal].find(size) else continue
      _ = deal[goal].remove(place)
      toward.push_unique(goal)
      break
    }

    world.classes[at].toward = toward
  }

  (world, best)
}

test "no other way of handing out the credit is better" (seed: u64) {
  var rng = random.new(seed)
  for _ in 0..10 {
    world = small_world(edit rng)
    best = best_of_all(world)
    expect_totals(world, best)
    expect best_by_sweep(world) == best
  }
}

test "nor is one better that fits within the limits" (seed: u64) {
  var rng = random.new(seed)
  for _ in 0..10 {
    world = capped_world(edit rng)
    expect_totals(world, best_within_caps(world))
  }
}

test "nor is one better that the petitions permit, with or without limits" (seed: u64) {
  var rng = random.new(seed)
  for _ in 0..10 {
    var world = capped_world(edit rng)
    world.draw_petitions(edit rng)
    if rng.below(2) == 0 { world.caps = [] } else { world.draw_uncrossed_caps(edit rng) }
    expect_totals(world, best_within_caps(world))
  }
}

test "nor is one better for 20 to 40 courses and a dozen requirements" (seed: u64) {
  var rng = random.new(seed)
  world = real_sized_world(edit rng)
  expect_totals(world, best_by_sweep(world))
}

// The time limit is part of this test. Its seeds are fixed, since no search is quick on every
// world.
test "nor where each course fits many requirements, and the answer takes seconds" {
  set_time_limit(60s)
  var rng = random.new(u64(each(0..40)))
  (world, best) = crowded_world(edit rng)
  expect_totals(world, best)
}

// Each course is its credits, the goals that it fits, and whether it may be split.
fn world_of(needs: [Int], courses: [(Int, List<Int>, Bool)]) -> World {
  World {
    parts_per_credit: 1,
    repeats: :first,
    goals: needs.map(parts => Goal { parts, waivable: 0 }),
    classes: courses.map(((_, toward, may_split)) => Class { toward, may_split, times: 1 }),
    rows: List.filled_by(courses.size, class => worlds.Row {
      college: "X",
      class,
      month: 0,
      calendar: :semester,
      parts: courses[class].0,
      grade: "A",
    }),
  }
}

// The drawn worlds hardly ever reach these two.
test "the search goes back on giving a requirement a whole course" {
  world = world_of([6, 4, 7], [(9, [0, 1, 2], true), (3, [0, 1], false), (9, [1, 2], false)])
  expect_totals(world, [6, 4, 7])
}

test "the search has all the credit of two alike courses that may be split" {
  world = world_of([2, 3], [(1, [0, 1], true), (3, [0, 1], false), (1, [0, 1], true)])
  expect_totals(world, [2, 3])
}

// Gives the courses these grades, and caps the credit that has each list of grades.
fn expect_best(take world: World, grades: [Str], caps: [(Int, List<Text>)], totals: [Int]) {
  var capped = world
  for at, edit row in capped.rows { row.grade = grades[at] }
  capped.caps = caps.map(((parts, listed)) => Cap { parts, colleges: [], grades: listed })
  expect best_within_caps(capped) == totals
  expect_totals(capped, totals)
}

// Nor do they often reach these four.
test "a trade of room within one limit can't pass a limit inside it" {
  world = world_of([3, 3], [(4, [0], true), (7, [0, 1], true), (7, [0], false)])
  expect_best(world, ["B+", "A", "B"], [(3, ["A", "B+"]), (2, ["A"])], [3, 2])
}

test "if two limits are full, room has to come from the inner one" {
  world = world_of([7, 5], [(6, [0, 1], false), (5, [1], true), (6, [0], false)])
  expect_best(world, ["B+", "B", "A"], [(6, ["A", "B+"]), (4, ["A"])], [6, 5])
}

test "the search spares a limit by using credit that may be split" {
  world = world_of([1, 5], [(5, [0, 1], false), (4, [0, 1], true)])
  expect_best(world, ["A", "B"], [(2, ["A"])], [1, 5])
}

test "the search can cut short a course under either of two limits" {
  world = world_of([1, 3], [(3, [1], false), (7, [0, 1], false), (5, [0, 1], false)])
  expect_best(world, ["B", "A", "B"], [(2, ["A"]), (2, ["B"])], [1, 3])
}
