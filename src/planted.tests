// Hides a way of meeting every requirement in a real-sized world, and expects it to be found. Here
// a course can fit any of the requirements, which would be too much for the model in
// exhaustive.tests.
import random
import ./worlds { Class, Goal, World, enrolled, one_of }

const goal_count = 12

fn planted_world(edit rng: random.Rng) -> World {
  splits_in_eight = one_of(edit rng, [0, 0, 1, 3])
  all_goals = List.filled_by(goal_count, goal => goal)
  classes = List.filled_by(rng.between(20, 40), at => {
    // Its first goal is the one that it's planted in, and the first classes cover every goal.
    var toward: List<Int> = [if at < goal_count { at } else { rng.below(goal_count) }]
    for decoy in rng.sample(all_goals, rng.below(3)) { toward.push_unique(decoy) }
    Class { toward, may_split: rng.below(8) < splits_in_eight, times: one_of(edit rng, [1, 1, 2]) }
  })

  // Each goal needs all that's planted in it, so there's no credit to spare.
  var world = enrolled(edit rng, [], classes, [6, 8, 9, 10, 12])
  var needs = List.filled(goal_count, 0)
  for at, class in classes {
    for credit in world.counted(at) {
      moved = if class.may_split { rng.below(credit) } else { 0 }
      needs[class.toward[0]] += credit - moved
      needs[one_of(edit rng, class.toward)] += moved
    }
  }

  world.goals = needs.map(parts => Goal { parts, waivable: rng.below(min(parts, 3)) })
  world
}

test "every requirement is met, if there's a way to meet them all" (seed: u64) {
  set_time_limit(120s)  // Most worlds take a moment, but a rare one takes a long search.
  var rng = random.new(seed)
  world = planted_world(edit rng)
  books = world.evaluated()
  expect books.standings.map(standing => world.parts_of(books, standing.applied))
    == world.goals.map(goal => goal.parts)
}
