// Worlds of a real transcript's size, against a model that sweeps along a line of goals.
import random
import ./exhaustive { best_of_all, small_world, with_class }
import ./scoring { best_of, expect_totals }
import /src/worlds { Class, Goal, World, enrolled, one_of }

// A dozen goals, and 20 to 40 classes. The goals are laid out in a line, in no relation to their
// priority, and each class fits some of three that are side by side there. So a match can still
// push credit along the whole line, but `best_by_sweep` has few goals to keep in mind at once.
fn real_sized_world(edit rng: random.Rng) -> World {
  // Splitting multiplies the model's work, so the worlds that have it are in fewer parts.
  splits_in_eight = one_of(edit rng, [0, 0, 0, 1, 3, 8])
  largest = if splits_in_eight == 0 { 12 } else { 5 }
  sizes = List.filled_by(rng.between(2, 5), _ => rng.between(largest / 3, largest))

  var line = List.filled_by(12, goal => goal), classes = List<Class>()
  rng.shuffle(edit line)
  count = rng.between(20, 40)
  for at in 0..count {
    start = at * (line.size - 2) / count
    classes.push(Class {
      toward: rng.sample(line[start..start + 3], one_of(edit rng, [1, 2, 2, 3, 3])),
      may_split: rng.below(8) < splits_in_eight,
      times: one_of(edit rng, [1, 1, 2]),
    })
  }

  // The goals ask for about as much as there is, so that the choices matter.
  average = sizes.sum() * count / (sizes.size * line.size)
  goals = List.filled_by(line.size, _ => {
    parts = 1 + rng.between(average / 2, average * 3 / 2)
    Goal { parts, waivable: rng.below(min(parts, 3)) }
  })

  enrolled(edit rng, goals, classes, sizes)
}

// Finds the same answer as `best_of_all`. The classes that are still to come can't tell apart two
// outcomes that agree on every goal which they fit, so it only keeps the better of those.
fn best_by_sweep(world: World) -> List<Int> {
  var outcomes = Set.of([List.filled(world.goals.size, 0)])
  for class in 0..world.classes.size {
    open = Set.of(world.classes[class + 1..].flat_map(later => later.toward)).keys()
    var alike = Map<List<Int>, List<List<Int>>>()
    for totals in with_class(world, outcomes, class) {
      alike.get_or_insert(open.map(goal => totals[goal]), []).push(totals)
    }

    outcomes = Set.of(alike.map((_, group) => best_of(world, group)))
  }

  best_of(world, outcomes.keys())
}

test "the sweep agrees with the model that tries everything" (seed: u64) {
  var rng = random.new(seed)
  for _ in 0..10 {
    world = small_world(edit rng)
    expect best_by_sweep(world) == best_of_all(world)
  }
}

test "no matching is better for 20 to 40 courses and a dozen requirements" (seed: u64) {
  var rng = random.new(seed)
  world = real_sized_world(edit rng)
  expect_totals(world, best_by_sweep(world))
}
