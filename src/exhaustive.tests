// Compares the evaluation with a slow model, which tries every way of handing out the credit. The
// model counts in a world's parts of a credit, and uses none of the program's code.
import random
import ./verdict { judge }
import ./worlds { Class, Goal, World, enrolled, one_of }

fn small_world(edit rng: random.Rng) -> World {
  var goals = List<Goal>(), classes = List<Class>()
  for _ in 0..2 + rng.below(3) {
    parts = 2 + rng.below(8)
    goals.push(Goal { parts, waivable: rng.below(min(parts, 3)) })
  }

  splits_in_three = rng.below(4)
  for _ in 0..1 + rng.below(7) {
    var toward = List<Int>()
    for goal in 0..goals.size {
      if rng.below(5) < 3 { toward.push(goal) }
    }

    may_split = rng.below(3) < splits_in_three
    classes.push(Class { toward, may_split, times: one_of(edit rng, [1, 1, 2]) })
  }

  enrolled(edit rng, goals, classes, [1, 2, 3, 4, 5, 6])
}

// Every set of totals that one more indivisible lump of credit could lead to.
fn with_lump(world: World, outcomes: Set<List<Int>>, parts: Int, toward: [Int]) -> Set<List<Int>> {
  var more = copy outcomes
  for totals in outcomes {
    for goal in toward {
      var next = copy totals
      next[goal] = min(totals[goal] + parts, world.goals[goal].parts)
      more.add(next)
    }
  }

  more
}

// The same, for the attempts that count for one more class.
fn with_class(world: World, take before: Set<List<Int>>, at: Int) -> Set<List<Int>> {
  class = world.classes[at]
  var outcomes = before
  for credit in world.counted(at) {
    (lumps, parts) = if class.may_split { (credit, 1) } else { (1, credit) }
    for _ in 0..lumps { outcomes = with_lump(world, outcomes, parts, class.toward) }
  }

  outcomes
}

// Of two outcomes, the one with the greater merit is the better.
fn merit(world: World, totals: [Int]) -> List<Int> {
  var satisfied = List<Int>(), met = List<Int>(), if_satisfied = List<Int>()
  for at, goal in world.goals {
    is_satisfied = goal.parts - totals[at] <= goal.waivable
    satisfied.push(if is_satisfied { 1 } else { 0 })
    met.push(if totals[at] == goal.parts { 1 } else { 0 })
    if_satisfied.push(if is_satisfied { totals[at] } else { 0 })
  }

  satisfied + met + if_satisfied + totals
}

fn best_of(world: World, outcomes: [List<Int>]) -> List<Int> {
  outcomes.max_by(totals => merit(world, totals)) else panic("handing out nothing is an outcome")
}

fn best_of_all(world: World) -> List<Int> {
  var outcomes = Set.of([List.filled(world.goals.size, 0)])
  for class in 0..world.classes.size { outcomes = with_class(world, outcomes, class) }
  best_of(world, outcomes.keys())
}

fn expected(world: World, totals: [Int]) -> List<Text> {
  List.filled_by(world.goals.size, at => {
    gap = world.goals[at].parts - totals[at]
    verdict = if gap == 0 {
      "met"
    } else if gap <= world.goals[at].waivable {
      "waived"
    } else {
      "short"
    }

    "{totals[at]} {verdict}"
  })
}

fn actual(world: World) -> List<Text> {
  books = world.evaluated()
  List.filled_by(world.goals.size, at => {
    "{world.parts_of(books, books.standings[at].applied)} {judge(books, at).name}"
  })
}

test "no other way of handing out the credit is better" (seed: u64) {
  var rng = random.new(seed)
  for _ in 0..10 {
    world = small_world(edit rng)
    expect actual(world) == expected(world, best_of_all(world))
  }
}
