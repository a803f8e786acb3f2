// Small worlds with no limits, against a model that tries every way of handing out the credit.
import random
import ./scoring { best_of, expect_totals }
import /src/worlds { Class, Goal, World, enrolled, one_of }

pub fn small_world(edit rng: random.Rng) -> World {
  var goals = List<Goal>(), classes = List<Class>()
  for _ in 0..2 + rng.below(3) {
    parts = 2 + rng.below(8)
    goals.push(Goal { parts, waivable: rng.below(min(parts, 3)) })
  }

  splits_in_three = rng.below(4)
  for _ in 0..1 + rng.below(7) {
    var toward = List<Int>()
    for goal in 0..goals.size {
      if rng.below(5) < 3 { toward.push(goal) }
    }

    may_split = rng.below(3) < splits_in_three
    classes.push(Class { toward, may_split, times: one_of(edit rng, [1, 1, 2]) })
  }

  enrolled(edit rng, goals, classes, [1, 2, 3, 4, 5, 6])
}

// Every set of totals that one more indivisible lump of credit could lead to.
fn with_lump(world: World, outcomes: Set<List<Int>>, parts: Int, toward: [Int]) -> Set<List<Int>> {
  var more = copy outcomes
  for totals in outcomes {
    for goal in toward {
      var next = copy totals
      next[goal] = min(totals[goal] + parts, world.goals[goal].parts)
      more.add(next)
    }
  }

  more
}

// The same, for the attempts that count for one more class.
pub fn with_class(world: World, take before: Set<List<Int>>, at: Int) -> Set<List<Int>> {
  class = world.classes[at]
  var outcomes = before
  for credit in world.counted(at) {
    (lumps, parts) = if class.may_split { (credit, 1) } else { (1, credit) }
    for _ in 0..lumps { outcomes = with_lump(world, outcomes, parts, class.toward) }
  }

  outcomes
}

pub fn best_of_all(world: World) -> List<Int> {
  var outcomes = Set.of([List.filled(world.goals.size, 0)])
  for class in 0..world.classes.size { outcomes = with_class(world, outcomes, class) }
  best_of(world, outcomes.keys())
}

test "no other way of handing out the credit is better" (seed: u64) {
  var rng = random.new(seed)
  for _ in 0..10 {
    world = small_world(edit rng)
    expect_totals(world, best_of_all(world))
  }
}
