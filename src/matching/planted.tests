// Hides a way of meeting every requirement in a real-sized world, and expects it to be found. Here
// a course can fit any of the requirements, which would be too much for the model in
// sweep.tests.
import random
import ./scoring { expect_totals }
import /src/worlds { Cap, Class, Goal, World, enrolled, one_of }

const goal_count = 12

fn planted_world(edit rng: random.Rng) -> World {
  splits_in_eight = one_of(edit rng, [0, 0, 1, 3])
  all_goals = List.filled_by(goal_count, goal => goal)
  classes = List.filled_by(rng.between(20, 40), at => {
    // Its first goal is the one that it's planted in, and the first classes cover every goal.
    var toward: List<Int> = [if at < goal_count { at } else { rng.below(goal_count) }]
    for decoy in rng.sample(all_goals, rng.below(3)) { toward.push_unique(decoy) }
    Class { toward, may_split: rng.below(8) < splits_in_eight, times: one_of(edit rng, [1, 1, 2]) }
  })

  // Each goal needs all that's planted in it, so there's no credit to spare.
  var world = enrolled(edit rng, [], classes, [6, 8, 9, 10, 12])
  var needs = List.filled(goal_count, 0)
  for at, class in classes {
    for credit in world.counted(at) {
      moved = if class.may_split { rng.below(credit) } else { 0 }
      needs[class.toward[0]] += credit - moved
      needs[one_of(edit rng, class.toward)] += moved
    }
  }

  world.goals = needs.map(parts => Goal { parts, waivable: rng.below(min(parts, 3)) })
  world
}

fn expect_all_met(world: World) { expect_totals(world, world.goals.map(goal => goal.parts)) }

test "every requirement is met, if there's a way to meet them all" (seed: u64) {
  set_time_limit(120s)  // Most worlds take a moment, but a rare one takes a long search.
  var rng = random.new(seed)
  expect_all_met(planted_world(edit rng))
}

// The same, with three caps that can't cross, and that have just enough room for what's planted.
// Then some courses grow, and more are added, up to 60 rows.
fn planted_world_with_caps(edit rng: random.Rng) -> World {
  var world = planted_world(edit rng)
  all = Cap { parts: 0, colleges: [], grades: [] }
  at_x = Cap { ..all, colleges: ["X"] }
  at_y = Cap { ..all, colleges: ["Y"] }
  best_at_x = Cap { ..at_x, grades: ["A"] }
  caps: List<Cap> = one_of(edit rng, [
    [all, at_x, best_at_x],
    [best_at_x, all, at_y],
    [at_y, best_at_x, Cap { ..at_x, grades: ["B"] }],
  ])
  world.caps = caps.map(cap => Cap { ..cap, parts: world.offered(cap) })

  for edit row in world.rows {
    if row.parts > 0 and rng.below(8) == 0 { row.parts = 12 }
  }

  for _ in 0..rng.between(1, 60 - world.rows.size) {
    toward = rng.sample(List.filled_by(goal_count, goal => goal), rng.between(1, 3))
    world.rows.push(worlds.passed_row(edit rng, world.classes.size, one_of(edit rng, [6, 9, 10])))
    world.classes.push(Class { toward, may_split: false, times: 1 })
  }

  world
}

// The time limit is part of this test. Its seeds are fixed, since no search is quick on every
// world.
test "every requirement is met, if three limits have just enough room for that" {
  set_time_limit(60s)
  var rng = random.new(u64(each(0..20)))
  expect_all_met(planted_world_with_caps(edit rng))
}
