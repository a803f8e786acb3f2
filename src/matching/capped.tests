// Small worlds with limits and petitions, against a model that tries every way of giving any part
// of each course.
import random
import ./scoring { best_of, expect_totals }
import /src/worlds { Class, Goal, World, enrolled, one_of }

// Three goals that compete for a few courses, under caps.
fn capped_world(edit rng: random.Rng) -> World {
  goals = List.filled_by(3, _ => Goal { parts: rng.between(3, 8), waivable: rng.below(3) })
  splits_in_four = one_of(edit rng, [0, 0, 1, 2, 4])
  classes = List.filled_by(rng.between(3, 7), _ => Class {
    toward: rng.sample([0, 1, 2], one_of(edit rng, [1, 2, 2, 3])),
    may_split: rng.below(4) < splits_in_four,
    times: one_of(edit rng, [1, 1, 2]),
  })

  var world = enrolled(edit rng, goals, classes, [1, 2, 3, 4, 5, 6])
  world.draw_uncrossed_caps(edit rng)
  world
}

// What each goal has been given so far, and how much room each cap has left.
data Tally { totals: List<Int>, rooms: List<Int> }

// Every tally that one more lump could lead to, if any part of it may go to one goal. It counts
// against the caps at these positions.
fn with_capped_lump(
  world: World,
  tallies: Set<Tally>,
  parts: Int,
  toward: [Int],
  caps: [Int],
) -> Set<Tally> {
  var more = copy tallies
  for tally in tallies {
    for goal in toward {
      var next = copy tally
      for _ in 0..parts {
        next.totals[goal] += 1
        for cap in caps { next.rooms[cap] -= 1 }
        if next.totals[goal] > world.goals[goal].parts or next.rooms.has(-1) { break }
        more.add(next)
      }
    }
  }

  more
}

pub fn best_within_caps(world: World) -> List<Int> {
  var tallies = Set.of([
    Tally { totals: List.filled(world.goals.size, 0), rooms: world.caps.map(cap => cap.parts) },
  ])
  for at, row in world.rows {
    if world.refusal(at) is not none { continue }

    caps = List
      .filled_by(world.caps.size, cap => cap)
      .filter(cap => world.covered(world.caps[cap]).has(at))
    (lumps, parts) = if world.class_of(row).may_split { (row.parts, 1) } else { (1, row.parts) }
    for _ in 0..lumps {
      tallies = with_capped_lump(world, tallies, parts, world.toward(row), caps)
    }
  }

  best_of(world, tallies.keys().map(tally => tally.totals))
}

test "no matching that fits within the limits is better" (seed: u64) {
  var rng = random.new(seed)
  for _ in 0..10 {
    world = capped_world(edit rng)
    expect_totals(world, best_within_caps(world))
  }
}

test "no matching that the petitions permit is better, with or without limits" (seed: u64) {
  var rng = random.new(seed)
  for _ in 0..10 {
    var world = capped_world(edit rng)
    world.draw_petitions(edit rng)
    if rng.below(2) == 0 { world.caps = [] } else { world.draw_uncrossed_caps(edit rng) }
    expect_totals(world, best_within_caps(world))
  }
}
